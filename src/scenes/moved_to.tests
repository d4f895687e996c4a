// Files that a loader moves to a second folder.
import io
import server/scenarios { main_host, start_command, wait, write_file }
import ../main { with_calendar }
import ./helpers/calendars { calendar, feed, to_done }
import ./helpers/files { begin_upload, deliver, end_upload, lose_events, move_on, path_for }
import ./helpers/openings { with_monday }
import ./helpers/runs { check, give, wait_past, watch }
import ./helpers/state { board_has, notices, notices_for }

// Runs the scene on Tuesday at 09:00, on the watcher's machine. Monday's file was found on time.
fn with_loader(fields: Str, scene: fn()) {
  with_monday(fields: fields, scene: () => {
    wait_past(2, "09:00")
    main_host().run_function(scene)
  })
}

// Runs the scene as `with_loader` does, with a watcher that only events and timers wake.
fn with_watched_loader(fields: Str, scene: fn()) {
  with_loader(fields, () => {
    _ = start_command("--poll 1h calendar.json state")
    wait(500ms)
    scene()
  })
}

const tuesdays_deadline = "expected by Tue 2 Mar 10:00:00"

test "a file that was moved on with no watcher came when it was moved" with scenarios {
  (clock, notice) = each(
    ("09:05", "on time: FILE, 1,000 bytes, came Tue 2 Mar 09:05:00"),
    ("10:30", "LATE: FILE, 1,000 bytes, came Tue 2 Mar 10:30:00, {tuesdays_deadline}"),
  )

  with_loader(to_done, () => {
    deliver(2, 1000)
    wait_past(2, clock)
    move_on(2)
    wait_past(2, "11:00")
    expect check().exit_code == 0
    expect notices_for(2) == ["11:00:00 waiting -> {notice}"]
  })
}

test "adding moved_to to a feed makes its missing deliveries late" with scenarios {
  with_loader("", () => {
    deliver(2, 1000)
    wait_past(2, "09:05")
    move_on(2)
    wait_past(2, "11:00")
    expect check().exit_code == 1
    write_file("calendar.json", calendar([feed(to_done)]))
    wait_past(2, "11:05")
    expect check().exit_code == 0
    expect notices()[1..] == ["#2 03-02 waiting -> MISSING", "#3 03-02 MISSING -> LATE"]
  })
}

test "feeds may share moved_to, where only a matching file directly in it counts" with scenarios {
  (path, state): (Path, Str) = each(
    ("done/orders_2027-03-02.csv", "on time"),
    ("done/old/orders_2027-03-02.csv", "MISSING"),
    ("done/orders_2027-03-02.csv.gz", "MISSING"),
  )

  feeds = [feed(to_done), feed(to_done, name: "stock", folder: "in2")]
  with_calendar(calendar(feeds), () => main_host().run_function(() => {
    io.make_folders("done/old")
    for day in 1..=2 {
      wait_past(day, "09:01")
      deliver(day, 1000)
      deliver(day, 1000, "in2", "stock")
      if day == 1 { _ = check() }
    }

    wait_past(2, "09:05")
    io.rename(path_for(2), path)
    move_on(2, "in2", "stock")
    wait_past(2, "11:00")
    expect check().exit_code == if state == "MISSING" { 1 } else { 0 }
    expect board_has("orders  2027-03-02  {state}") and board_has("stock   2027-03-02  on time")
  }))
}

test "a good file counts though the other folder can't be read, which the board reports"
    with scenarios {
  (gone, left) = each(("in", "done"), ("done", "in"))
  with_loader(to_done, () => {
    io.remove_tree("./{gone}")
    deliver(2, 1000, left)
    wait_past(3, "11:00")
    expect check().exit_code == 1 and board_has("Can't check orders: {gone}: no such file")
    io.make_folders("./{gone}")
    _ = check()
    expect notices()[1..] == [
      "#2 03-02 waiting -> on time",
      "#3 03-03 waiting -> UNCHECKED",
      "#4 03-03 UNCHECKED -> MISSING",
    ]
  })
}

test "a moved file doesn't count again under another date" with scenarios {
  with_loader(to_done, () => {
    io.rename(path_for(1), path_for(2, "done"))
    wait_past(2, "11:00")
    expect check().exit_code == 1 and board_has("is the file that came for orders 2027-03-01")
  })
}

test "feeds may have more folders and moved_to folders than a round keeps open" with scenarios {
  feeds = List.filled_by(70, number => {
    feed("\"moved_to\": \"done{number % 40}\"", name: "f{number}", folder: "in{number}")
  })

  with_calendar(calendar(feeds), () => {
    for number in 0..70 {
      write_file("in{number}/README", "")
      deliver(1, 1000, "done{number % 40}", "f{number}")
    }

    wait(2h)
    expect check().exit_code == 0
    expect notices() == List.filled_by(70, n => "#{n + 1} f{n} 2027-03-01 waiting -> on time")
  })
}

test "a moved_to that's the feed's own folder changes nothing" with scenarios {
  spelling = each("in", "./in", "in/")
  with_loader("\"moved_to\": \"{spelling}\"", () => {
    _ = watch("1h")
    deliver(2, 1000)
    wait_past(3, "11:00")
    expect notices_for(2)
      == ["09:00:06 waiting -> on time: FILE, 1,000 bytes, came Tue 2 Mar 09:00:01"]
    expect notices()[2..] == ["#3 03-03 waiting -> MISSING"]
  })
}

test "a file that's moved on before it has settled counts, if the feed has moved_to"
    with scenarios {
  (fields, notice) = each(
    (to_done, "09:00:06 waiting -> on time: FILE, 1,000 bytes, came Tue 2 Mar 09:00:01"),
    ("", "10:00:00 waiting -> MISSING: {tuesdays_deadline}"),
  )

  with_watched_loader(fields, () => {
    deliver(2, 1000)
    wait_past(2, "09:00:01")
    move_on(2)
    wait_past(2, "11:00")
    expect notices_for(2) == [notice]
  })
}

test "moving a good or an accepted file on gives no notice" with scenarios {
  (size, state): (Size, Str) = each((1000, "on time"), (300, "accepted"))
  with_watched_loader(to_done, () => {
    deliver(2, size)
    wait_past(2, "09:30")
    if state == "accepted" { _ = give("accept", "2027-03-02 'half day'") }
    earlier = notices()
    wait_past(2, "10:30")
    move_on(2)
    wait_past(2, "12:00")
    expect notices() == earlier and board_has("2027-03-02  {state}")
  })
}

test "a good file replaces a small one of the same name in the other folder" with scenarios {
  is_moved = each(true, false)
  with_watched_loader(to_done, () => {
    deliver(2, 300)
    if is_moved { move_on(2) }
    wait_past(2, "09:30")
    deliver(2, 1000, if is_moved { "in" } else { "done" })
    wait_past(2, "11:00")
    expect notices_for(2) == [
      "09:00:05 waiting -> TOO SMALL: FILE, 300 bytes, expected at least 500",
      "09:30:05 TOO SMALL -> on time: FILE, 1,000 bytes, came Tue 2 Mar 09:30:00",
    ]
  })
}

test "--usual lets through a later file that has been moved on" with scenarios {
  with_calendar(calendar([feed(to_done)]), () => main_host().run_function(() => {
    io.make_folders("done")
    _ = watch("1h")
    for day in 1..=5 {
      if day > 1 { wait_past(day, "09:00") }
      deliver(day, if day <= 3 { 10_000 } else { 1000 })
      wait(1s)
      move_on(day)
    }

    wait_past(5, "11:00")
    expect give("accept --usual", "2027-03-04 'old columns dropped'") == [
      "03-04 TOO SMALL -> accepted: orders_2027-03-04.csv, 1,000 bytes, now the usual size: "
        + "old columns dropped",
      "03-05 TOO SMALL -> on time: orders_2027-03-05.csv, 1,000 bytes, came Fri 5 Mar 09:00:01",
    ]
  }))
}

test "a moved file is kept for the first feed, though a later one settles sooner" with scenarios {
  later = feed(`"settle": "0s"`, name: "more", folder: "done", pattern: `orders_{YYYY-MM-DD}.csv`)
  feeds = [feed(to_done), later]
  with_calendar(calendar(feeds), () => main_host().run_function(() => {
    io.make_folders("done")
    _ = watch("1h")
    deliver(1, 1000)
    move_on(1)
    wait(1m)
    expect notices() == ["#1 03-01 waiting -> on time"]
  }))
}

test "another user's upload that's moved on while it's open only counts whole" with scenarios {
  (size, is_heard) = (each(0, 600), each(true, false))
  with_watched_loader(to_done, () => {
    upload = begin_upload(size, path_for(2))
    wait(1s)
    if not is_heard { lose_events() }
    wait(1s)
    move_on(2)
    wait_past(2, "09:09")
    end_upload(upload, 1000 - size)
    wait(1h)
    expect notices_for(2)
      == ["09:09:05 waiting -> on time: FILE, 1,000 bytes, came Tue 2 Mar 09:09:00"]
  })
}

test "another user's moved file only has the long wait if its writing wasn't seen to end"
    with scenarios {
  (origin, is_heard, clock): (Path, Bool, Str) = each(
    (path_for(2), true, "09:01:05"),
    (path_for(2), false, "09:11:00"),
    // These are renamed into place, and not moved on.
    ("in/orders_2027-03-02.csv.part", false, "09:01:05"),
    ("staging/orders_2027-03-02.csv", false, "09:01:05"),
  )

  with_watched_loader(to_done, () => {
    io.make_folders("staging")
    wait_past(2, "09:00:58")
    begin_upload(1000, origin).close()
    if not is_heard { lose_events() }
    wait_past(2, "09:01")
    io.rename(origin, path_for(2, "done"))
    wait(1h)
    expect notices_for(2)
      == ["{clock} waiting -> on time: FILE, 1,000 bytes, came Tue 2 Mar 09:01:00"]
  })
}

// Runs the scene just after Tuesday's file in "in" was accepted. `rival` is no larger.
fn with_accepted_tuesday(rival: Str, size: Size, scene: fn()) {
  with_loader(to_done, () => {
    deliver(2, 300)
    deliver(2, size, rival, suffix: "_first_try")
    wait(1m)
    _ = check()
    _ = give("accept", "2027-03-02 'half day'")
    scene()
    wait(1m)
    expect check().exit_code == 0 and board_has("accepted  orders_2027-03-02.csv, 300 bytes")
    expect notices().size == 3
  })
}

test "moving an accepted file doesn't hand its delivery to one that's no larger" with scenarios {
  with_accepted_tuesday(each("in", "done"), each(100, 300), () => {
    move_on(2)
    _ = check()
  })
}

test "an accepted file keeps its delivery while its folder can't be read" with scenarios {
  with_accepted_tuesday("in", 100, () => {
    move_on(2)
    io.rename("done", "unmounted")
    wait(1m)
    expect check().exit_code == 1 and board_has("Can't check orders: done")
    io.rename("unmounted", "done")
  })
}

// Moves Tuesday's file on at each point of a check.
fn move_on_during_check() {
  running = start_command("--once calendar.json state")
  wait(1ms * each(0..40))
  move_on(2)
  _ = running.wait_for_exit(10s)
}

test "an accepted file keeps its delivery if it's moved at any point of a check" with scenarios {
  with_accepted_tuesday("in", 100, () => move_on_during_check())
}

test "a good file that's moved at any point of a check is on time" with scenarios {
  with_loader(to_done, () => {
    deliver(2, 1000)
    wait(1m)
    move_on_during_check()
    wait_past(2, "11:00")
    expect check().exit_code == 0 and notices()[1..] == ["#2 03-02 waiting -> on time"]
  })
}

test "a move wakes the watcher, though moved_to has only just been made" with scenarios {
  with_loader(to_done, () => {
    io.remove("done")
    _ = watch()
    deliver(2, 1000)
    upload = io.open_to_write(path_for(2))  // So no check is due for its settling.
    wait_past(2, "09:01")
    io.make_folders("done")
    move_on(2)
    wait(1s)
    upload.close()
    wait(6s)
    expect notices()[1..] == ["#2 03-02 waiting -> on time"]
  })
}
