// What excuses and acceptances do to a delivery, and how long they last.
import io
import server/scenarios { main_host, remove_file, run_command, wait }
import ../main { with_calendar }
import ./helpers/calendars { calendar, every_day, feed }
import ./helpers/files { deliver, path_for }
import ./helpers/openings { live_through, with_monday }
import ./helpers/runs { check, command_line, give, wait_past, watch }
import ./helpers/state { board_has, notices }

test "an excuse that's given in advance outlasts the deadline and a small file" with scenarios {
  (size, undone): (Size?, Text?) = each(
    (none, "MISSING: expected by Tue 2 Mar 10:00:00"),
    (10, "TOO SMALL: orders_2027-03-02.csv, 10 bytes, expected at least 500"),
    (1000, none),
  )

  with_monday(() => {
    _ = watch()
    wait_past(2, "09:00")
    expect give("excuse", "2027-03-02 closed") == ["03-02 waiting -> excused: closed"]
    wait_past(2, "09:30")
    if size is some(delivered) { deliver(2, delivered) }
    wait_past(2, "11:00")
    if undone is some(found) {
      expect notices().size == 2
      expect give("undo", "2027-03-02") == ["03-02 excused -> {found}"]
    } else {
      expect notices()[2..] == ["#3 03-02 excused -> on time"]
    }
  })
}

test "a range passes over what it doesn't apply to, and moves no deadline" with scenarios {
  with_calendar(calendar([feed(`"due_on": "next_working_day"`)]), () => {
    _ = watch()
    wait_past(3, "12:00")
    deliver(3)
    wait_past(5, "11:00")
    expect give("excuse", "2027-03-02..2027-03-04 outage")
      == ["03-02 MISSING -> excused: outage", "03-04 MISSING -> excused: outage"]
    expect board_has("2027-03-01  MISSING  expected by Tue 2 Mar 10:00:00")
    expect run_command(command_line("excuse", "2027-03-02..2027-03-04 outage")).exit_code == 2
    expect give("undo", "2027-02-27..2027-03-07") == [
      "03-02 excused -> MISSING: expected by Wed 3 Mar 10:00:00",
      "03-04 excused -> MISSING: expected by Fri 5 Mar 10:00:00",
    ]
  })
}

// Runs the scene just after Tuesday's file of 300 bytes was found too small.
fn with_small_tuesday(scene: fn()) {
  with_monday(() => {
    wait_past(2, "09:00")
    deliver(2, 300)
    wait_past(2, "09:01")
    expect check().exit_code == 1
    scene()
  })
}

test "an acceptance is for the size that the last check found" with scenarios {
  with_small_tuesday(() => {
    wait_past(2, "09:05")
    deliver(2, 0)
    wait_past(2, "09:10")
    expect give("accept", "2027-03-02 'half day'") == [
      "03-02 TOO SMALL -> accepted: orders_2027-03-02.csv, 300 bytes: half day",
      "03-02 accepted -> TOO SMALL: orders_2027-03-02.csv, 0 bytes, expected at least 500",
    ]
  })
}

test "an acceptance lasts as long as the delivery has that file and size" with scenarios {
  (change, later): (Str, List<Text>) = each(
    ("touch", []),
    ("remove", []),
    ("move on", []),
    ("cut", ["#6 03-02 accepted -> TOO SMALL"]),
    ("replace", ["#6 03-02 accepted -> TOO SMALL"]),
    ("fill", ["#6 03-02 accepted -> LATE"]),
  )

  with_small_tuesday(() => {
    expect give("accept", "2027-03-02 'half day'").size == 1
    expect board_has("Nothing needs attention")
    _ = watch()
    wait_past(3, "09:00")
    deliver(3, 300)
    wait_past(3, "09:01")
    expect board_has("TOO SMALL  orders_2027-03-03.csv, 300 bytes, expected at least 500")
    wait_past(4, "09:00")
    deliver(5, 1000)
    wait(1m)
    main_host().run_function(() => match change {
      "touch" => deliver(2, 300)
      "remove" => io.remove(path_for(2))
      "move on" => io.rename(path_for(2), path_for(4))
      "cut" => deliver(2, 100)
      "replace" => io.save(path_for(2), "x".repeat(300))
      else => deliver(2, 1000)
    })

    wait_past(4, "10:01")
    expect notices()[5..] == later + ["#{6 + later.size} 03-04 waiting -> MISSING"]
  })
}

test "touching an accepted file doesn't hand its delivery to a smaller one beside it"
    with scenarios {
  with_small_tuesday(() => {
    deliver(2, each(100, 300), suffix: "_first_try")
    _ = give("accept", "2027-03-02 'half day'")
    _ = watch("1m")
    wait(1m)
    main_host().run_function(() => {
      upload = io.open_to_write(path_for(2))
      upload.write_at(0, "x")
      wait(each(0s, 5m))
      upload.close()
    })

    wait(1m)
    expect notices().size == 3 and board_has("accepted  orders_2027-03-02.csv, 300 bytes")

    // Once it has gone, the other one is all that the delivery has.
    remove_file("in/orders_2027-03-02.csv")
    wait(2m)
    expect notices()[3..] == ["#4 03-02 accepted -> TOO SMALL"]
  })
}

test "an excuse for an unchecked delivery doesn't hide that its folder can't be read"
    with scenarios {
  with_calendar(calendar([feed(every_day)]), () => main_host().run_function(() => {
    io.remove_tree("in")
    live_through([1], none)
    expect notices() == ["#1 03-01 waiting -> UNCHECKED"]
    expect give("excuse", "2027-03-01 closed") == ["03-01 UNCHECKED -> excused: closed"]
    unread = check()
    expect unread.exit_code == 1 and unread.stdout.contains("Can't check orders")

    io.make_folders("in")
    expect check().exit_code == 0 and notices().size == 2
    expect give("undo", "2027-03-01")
      == ["03-01 excused -> MISSING: expected by Mon 1 Mar 10:00:00"]
  }))
}
