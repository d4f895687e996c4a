// The size that a file is compared with.
import server/scenarios { run_command, wait, write_file }
import ../main { with_calendar }
import ./helpers/calendars { calendar, dates, every_day, feed }
import ./helpers/files { deliver }
import ./helpers/openings { live_through, with_monday }
import ./helpers/runs { check, command_line, give, wait_past, watch }
import ./helpers/state { board_has, notices, notices_for }

const ten_bytes_too_small = "TOO SMALL: FILE, 10 bytes, expected at least 5,000"

test "a feed keeps its usual size when its days are changed" with scenarios {
  (size, change, exit_code): (Size, Str, Int) = each(
    (10, ten_bytes_too_small, 1),
    (5000, "on time: FILE, 5,000 bytes, came Wed 17 Mar 09:00:00", 0),
  )

  with_calendar(calendar([feed(`"days": ["tue"]`)]), () => {
    live_through([2, 9, 16], 10_000)
    write_file("calendar.json", calendar([feed(`"days": ["wed"]`)]))
    live_through([17], size)
    expect notices_for(17) == ["11:00:00 waiting -> {change}"]
    expect check().exit_code == exit_code and not board_has("Tue")
  })
}

test "a feed keeps its usual size when `from` is moved, or its dates are skipped" with scenarios {
  week = [1, 2, 3, 4, 5, 6, 7]
  edited = each(feed(every_day, from: "2027-03-08"), feed("{every_day}, \"skip\": {dates(week)}"))
  with_calendar(calendar([feed(every_day)]), () => {
    live_through(week, 10_000)
    write_file("calendar.json", calendar([edited]))
    live_through([8], 10)
    expect notices_for(8) == ["11:00:00 waiting -> {ten_bytes_too_small}"]
    expect not board_has("2027-03-07")
  })
}

test "a size that was accepted as usual outlasts its date's place in the calendar" with scenarios {
  (size, change): (Size, Str) = each(
    (499, "TOO SMALL: FILE, 499 bytes, expected at least 500"),
    (500, "on time: FILE, 500 bytes, came Fri 5 Mar 09:00:00"),
  )

  with_calendar(calendar([feed(every_day)]), () => {
    live_through([1, 2, 3], 10_000)
    live_through([4], 1000)
    _ = give("accept --usual", "2027-03-04 'old columns dropped'")
    write_file("calendar.json", calendar([feed(every_day, from: "2027-03-05")]))
    live_through([5], size)
    expect notices_for(5) == ["11:00:00 waiting -> {change}"]
  })
}

test "a late file for a feed's first date is compared with the nearest later ones" with scenarios {
  with_calendar(calendar([feed(every_day)]), () => {
    live_through([1], none)
    live_through([2, 3, 4, 5, 6, 7, 8], 10_000)
    live_through([9, 10, 11, 12, 13, 14, 15, 16], 30_000)
    for (clock, size) in [("12:00", 10), ("12:10", 5000)] {
      wait_past(16, clock)
      deliver(1, Size(size))
      wait(5m)
      _ = check()
    }

    expect notices_for(1)[1..] == [
      "12:05:00 MISSING -> {ten_bytes_too_small}",
      "12:15:00 TOO SMALL -> LATE: FILE, 5,000 bytes, came Tue 16 Mar 12:10:00, "
        + "expected by Mon 1 Mar 10:00:00",
    ]
  })
}

test "a young feed's tiny files only pass if it has no good one" with scenarios {
  (second, first, third): (Size?, Str, Str) = each(
    (10_000, ten_bytes_too_small, ten_bytes_too_small),
    (none, "LATE: FILE, 10 bytes", "on time: FILE, 10 bytes"),
  )

  with_calendar(calendar([feed(every_day)]), () => {
    live_through([1], none)
    live_through([2], second)
    wait_past(3, "09:00")
    deliver(1, 10)
    live_through([3], 10)
    expect notices_for(1) is [_, late] and late.starts_with("11:00:00 MISSING -> {first}")
    expect notices_for(3) is [timely] and timely.starts_with("11:00:00 waiting -> {third}")
  })
}

// Monday's file has 10,000 bytes, and the rest of the week's are too small. It ends on Friday at
// 11:00.
fn live_through_a_shrunken_week() {
  for (day, clock, size) in [
    (2, "09:00", 1000),
    (3, "09:00", 1000),
    (4, "10:30", 1000),
    (5, "09:00", 400),
  ] {
    wait_past(day, clock)
    deliver(day, Size(size))
  }

  wait_past(5, "11:00")
}

fn expect_a_new_usual_size() {
  expect board_has("4 TOO SMALL")
  expect give("accept --usual", "2027-03-02 'old columns dropped'") == [
    "03-02 TOO SMALL -> accepted: orders_2027-03-02.csv, 1,000 bytes, now the usual size: "
      + "old columns dropped",
    "03-03 TOO SMALL -> on time: orders_2027-03-03.csv, 1,000 bytes, came Wed 3 Mar 09:00:00",
    "03-04 TOO SMALL -> LATE: orders_2027-03-04.csv, 1,000 bytes, came Thu 4 Mar 10:30:00, "
      + "expected by Thu 4 Mar 10:00:00",
  ]

  expect board_has("2027-03-05  TOO SMALL")
  expect give("undo", "2027-03-02")
    == ["03-02 accepted -> TOO SMALL: orders_2027-03-02.csv, 1,000 bytes, expected at least 5,000"]
}

test "--usual lets later files through, and they stay good after an undo" with scenarios {
  with_monday(size: 10_000, scene: () => {
    is_watched = each(false, true)
    if is_watched { _ = watch() }
    live_through_a_shrunken_week()
    if not is_watched { _ = check() }
    expect_a_new_usual_size()
  })
}

test "dates that an earlier `from` adds are compared with later ones, until one is accepted"
    with scenarios {
  with_calendar(calendar([feed(every_day, from: "2027-03-03")]), () => {
    live_through([1], 1000)
    live_through([2], 4000)
    live_through([3, 4], 10_000)
    write_file("calendar.json", calendar([feed(every_day)]))
    _ = check()
    expect notices_for(1) + notices_for(2) == [
      "11:00:00 waiting -> TOO SMALL: FILE, 1,000 bytes, expected at least 5,000",
      "11:00:00 waiting -> TOO SMALL: FILE, 4,000 bytes, expected at least 5,000",
    ]

    expect give("accept --usual", "2027-03-01 'a small start'").size == 2
    expect notices()[4..] == ["#5 03-01 TOO SMALL -> accepted", "#6 03-02 TOO SMALL -> on time"]
  })
}

test "an acceptance can only be undone while the calendar expects its date" with scenarios {
  with_calendar(calendar([feed(every_day)]), () => {
    live_through([1], 10_000)
    live_through([2], 1000)
    _ = give("accept --usual", "2027-03-02 'old columns dropped'")
    wait_past(2, "12:00")
    write_file("calendar.json", calendar([feed(every_day, from: "2027-03-03")]))
    _ = check()
    refused = run_command(command_line("undo", "2027-03-02"))
    expect refused.exit_code == 2 and refused.stderr.contains("expects no delivery")

    write_file("calendar.json", calendar([feed(every_day)]))
    expect give("undo", "2027-03-02") == [
      "03-02 accepted -> TOO SMALL: orders_2027-03-02.csv, 1,000 bytes, expected at least 5,000",
    ]
  })
}
