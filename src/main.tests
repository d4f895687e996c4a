// These tests run the real main on a simulated machine. Its clock starts at 09:00 UTC on Monday,
// March 1, 2027.
import codec
import file_details
import io
import sim
import tasks
import tzdata
import server/scenarios {
  CommandResult, HostProcess, main_host, power_loss, read_file, read_file_bytes, remove_file,
  run_command, set_disk_fault, start_command, wait, write_file,
}
import ./helpers { at }
import ./inbox
import ./scenes/helpers/calendars { calendar, dates, every_day, feed, to_done }
import ./scenes/helpers/files { begin_upload, deliver, end_upload, lose_events, move_on, path_for }
import ./scenes/helpers/openings { live_through, with_monday }
import ./scenes/helpers/runs { check, command_line, give, wait_past, watch }
import ./scenes/helpers/state { board_has, notices, notices_for, state_files }

// Runs the scene on a machine that has this calendar.json, and a folder "in".
pub fn with_calendar(text: Str, scene: fn()) {
  scenarios.run(main, autostart: false, files: [("calendar.json", text), ("in/README", "")], scene)
}

test "a check prints the board, and exits with 1 if anything needs attention" with scenarios {
  with_calendar(calendar([feed(`"grace": "1h30m", "due_on": "next_day"`)]), () => {
    board = """
      Checked 2027-03-01 09:00:00 UTC
      Nothing needs attention

      FEED    DATE        STATE    DETAILS
      orders  2027-03-01  waiting  expected by Tue 2 Mar 11:30:00
      orders  2027-03-02  waiting  expected by Wed 3 Mar 11:30:00

      """
    expect check() == CommandResult { stdout: board }
    expect read_file("state/board.txt") == board
    wait(27h)
    expect check().exit_code == 1
  })
}

test "deadlines and the board are in the calendar's zone" with scenarios {
  with_calendar(calendar([feed()], zone: "Asia/Tokyo"), () => {
    expect check().stdout.starts_with("Checked 2027-03-01 18:00:00 JST\n1 MISSING\n")
  })
}

test "a second copy is refused while a watcher runs" with scenarios {
  with_calendar(calendar([feed()]), () => {
    _ = watch()
    expect check()
      == CommandResult { exit_code: 3, stderr: "nevercame: another nevercame is using state\n" }
  })
}

const excuse_tuesday = `excuse calendar.json state orders 2027-03-02 "supplier was closed"`

const tuesday_excused =
  "2027-03-02T11:00:00+00:00 #3 orders 2027-03-02 MISSING -> excused: supplier was closed\n"

test "with no watcher, an excuse stops the alarm until a file comes" with scenarios {
  with_monday(() => {
    wait_past(2, "10:30")
    expect check().exit_code == 1
    wait_past(2, "11:00")
    expect run_command(excuse_tuesday) == CommandResult { stdout: tuesday_excused }
    expect board_has("Nothing needs attention") and board_has("excused  supplier was closed\n")
    wait_past(2, "11:01")
    expect check().exit_code == 0
    wait_past(2, "15:00")
    deliver(2, 1000)
    wait(1m)
    _ = check()
    expect notices()[3..] == ["#4 03-02 excused -> LATE"]
  })
}

test "a command goes by the last check, and then checks the folders" with scenarios {
  with_monday(() => {
    wait_past(3, "11:00")
    expect give("excuse", "2027-03-03 closed") == [
      "03-03 waiting -> excused: closed",
      "03-02 waiting -> MISSING: expected by Tue 2 Mar 10:00:00",
    ]
  })
}

// Each of these is refused on Tuesday at 11:00, when Tuesday is missing.
fn expect_refusals() {
  cases: List<(Text, Text)> = [
    (command_line("accept", "2027-03-02 fine"), "MISSING"),
    (command_line("accept --usual", "2027-03-01..2027-03-02 fine"), "one date only"),
    (command_line("excuse", "2027-03-01 closed"), "on time"),
    (command_line("undo", "2027-03-02"), "MISSING"),
    (command_line("excuse", "2027-02-28 closed"), "expects no delivery"),
    (command_line("excuse", "2027-02-30 closed"), "must be a date"),
    (command_line("excuse", "2027-03-02.. closed"), "must be a date"),
    (command_line("excuse", "2027-03-02..2027-03-04 closed"), "next working day"),
    (command_line("excuse", "2027-03-03..2027-03-02 closed"), "backward"),
    ("excuse calendar.json state order 2027-03-02 closed", "no feed called order"),
    (command_line("excuse", "2027-03-02 ' '"), "can't be blank"),
    (command_line("excuse", "2027-03-02 'two\nlines'"), "control character"),
    ("--once {excuse_tuesday}", "--once"),
  ]

  (ledger, log) = (read_file_bytes("state/ledger"), read_file("state/notices.log"))
  for (line, why) in cases {
    outcome = run_command(line)
    expect outcome.exit_code == 2 and outcome.stdout == "" and outcome.stderr.contains(why)
    expect read_file_bytes("state/ledger") == ledger and read_file("state/notices.log") == log
  }
}

test "a refused command says why, and doesn't even check the folders" with scenarios {
  with_monday(() => {
    wait_past(2, "10:30")
    _ = check()
    deliver(3, 1000)
    wait_past(2, "11:00")
    expect_refusals()
  })
}

test "a command creates nothing if there's no ledger" with scenarios {
  with_calendar(calendar([feed()]), () => main_host().run_function(() => {
    has_folder = each(false, true)
    if has_folder { io.make_folders("state") }
    expect run_command(excuse_tuesday)
      == CommandResult { exit_code: 3, stderr: "nevercame: there's no ledger in state\n" }
    expect if has_folder { io.list_names("state").is_empty() } else { not io.exists("state") }
  }))
}

test "a watcher still needs both operands" with scenarios {
  with_calendar(calendar([feed()]), () => {
    outcome = run_command(each("", "--once calendar.json"))
    expect outcome.exit_code == 2
      and outcome.stderr.contains("too few arguments for CALENDAR STATE")
  })
}

// Runs the scene just after Tuesday's file of 300 bytes was found too small.
fn with_small_tuesday(scene: fn()) {
  with_monday(() => {
    wait_past(2, "09:00")
    deliver(2, 300)
    wait_past(2, "09:01")
    expect check().exit_code == 1
    scene()
  })
}

test "an acceptance is for the size that the last check found" with scenarios {
  with_small_tuesday(() => {
    wait_past(2, "09:05")
    deliver(2, 0)
    wait_past(2, "09:10")
    expect give("accept", "2027-03-02 'half day'") == [
      "03-02 TOO SMALL -> accepted: orders_2027-03-02.csv, 300 bytes: half day",
      "03-02 accepted -> TOO SMALL: orders_2027-03-02.csv, 0 bytes, expected at least 500",
    ]
  })
}

test "an acceptance lasts as long as the delivery has that file and size" with scenarios {
  (change, later): (Str, List<Text>) = each(
    ("touch", []),
    ("remove", []),
    ("move on", []),
    ("cut", ["#6 03-02 accepted -> TOO SMALL"]),
    ("replace", ["#6 03-02 accepted -> TOO SMALL"]),
    ("fill", ["#6 03-02 accepted -> LATE"]),
  )

  with_small_tuesday(() => {
    expect give("accept", "2027-03-02 'half day'").size == 1
    expect board_has("Nothing needs attention")
    _ = watch()
    wait_past(3, "09:00")
    deliver(3, 300)
    wait_past(3, "09:01")
    expect board_has("TOO SMALL  orders_2027-03-03.csv, 300 bytes, expected at least 500")
    wait_past(4, "09:00")
    deliver(5, 1000)
    wait(1m)
    main_host().run_function(() => match change {
      "touch" => deliver(2, 300)
      "remove" => io.remove(path_for(2))
      "move on" => io.rename(path_for(2), path_for(4))
      "cut" => deliver(2, 100)
      "replace" => io.save(path_for(2), "x".repeat(300))
      else => deliver(2, 1000)
    })

    wait_past(4, "10:01")
    expect notices()[5..] == later + ["#{6 + later.size} 03-04 waiting -> MISSING"]
  })
}

test "touching an accepted file doesn't hand its delivery to a smaller one beside it"
    with scenarios {
  with_small_tuesday(() => {
    deliver(2, each(100, 300), suffix: "_first_try")
    _ = give("accept", "2027-03-02 'half day'")
    _ = watch("1m")
    wait(1m)
    main_host().run_function(() => {
      upload = io.open_to_write(path_for(2))
      upload.write_at(0, "x")
      wait(each(0s, 5m))
      upload.close()
    })

    wait(1m)
    expect notices().size == 3 and board_has("accepted  orders_2027-03-02.csv, 300 bytes")

    // Once it has gone, the other one is all that the delivery has.
    remove_file("in/orders_2027-03-02.csv")
    wait(2m)
    expect notices()[3..] == ["#4 03-02 accepted -> TOO SMALL"]
  })
}

// Monday's file has 10,000 bytes, and the rest of the week's are too small. It ends on Friday at
// 11:00.
fn live_through_a_shrunken_week() {
  for (day, clock, size) in [
    (2, "09:00", 1000),
    (3, "09:00", 1000),
    (4, "10:30", 1000),
    (5, "09:00", 400),
  ] {
    wait_past(day, clock)
    deliver(day, Size(size))
  }

  wait_past(5, "11:00")
}

fn expect_a_new_usual_size() {
  expect board_has("4 TOO SMALL")
  expect give("accept --usual", "2027-03-02 'old columns dropped'") == [
    "03-02 TOO SMALL -> accepted: orders_2027-03-02.csv, 1,000 bytes, now the usual size: "
      + "old columns dropped",
    "03-03 TOO SMALL -> on time: orders_2027-03-03.csv, 1,000 bytes, came Wed 3 Mar 09:00:00",
    "03-04 TOO SMALL -> LATE: orders_2027-03-04.csv, 1,000 bytes, came Thu 4 Mar 10:30:00, "
      + "expected by Thu 4 Mar 10:00:00",
  ]

  expect board_has("2027-03-05  TOO SMALL")
  expect give("undo", "2027-03-02")
    == ["03-02 accepted -> TOO SMALL: orders_2027-03-02.csv, 1,000 bytes, expected at least 5,000"]
}

test "--usual lets later files through, and they stay good after an undo" with scenarios {
  with_monday(size: 10_000, scene: () => {
    is_watched = each(false, true)
    if is_watched { _ = watch() }
    live_through_a_shrunken_week()
    if not is_watched { _ = check() }
    expect_a_new_usual_size()
  })
}

const usual_files: List<Text> = ["board.txt", "ledger", "lock", "notices.log"]

// Runs the scene on Tuesday at 11:00, with a running watcher that has found Tuesday missing.
fn with_watched_tuesday(scene: fn(HostProcess)) {
  with_monday(() => {
    watcher = watch("1h")
    wait_past(2, "11:00")
    scene(watcher)
  })
}

test "a running watcher acts on a command at once, and no crash after it undoes that"
    with scenarios {
  with_watched_tuesday(watcher => {
    expect run_command(excuse_tuesday) == CommandResult { stdout: tuesday_excused }
    expect Clock.now() < at(2, "11:00:01")
    expect watcher.stdout().ends_with(tuesday_excused) and board_has("Nothing needs attention")
    if each(true, false) { watcher.signal(:kill) } else { power_loss() }
    _ = watch("1h")
    expect board_has("excused  supplier was closed\n") and state_files() == usual_files
    wait_past(2, "15:00")
    deliver(2, 1000)
    wait(6s)
    expect notices()[2..] == ["#3 03-02 MISSING -> excused", "#4 03-02 excused -> LATE"]
  })
}

test "a running watcher refuses the same commands" with scenarios {
  with_watched_tuesday(watcher => {
    expect_refusals()
    expect state_files() == usual_files and watcher.stderr() == ""
  })
}

test "a running watcher goes by the calendar that it has" with scenarios {
  with_watched_tuesday(_ => {
    write_file("calendar.json", each("half an edit", calendar([feed(`"skip": ["2027-03-02"]`)])))
    expect run_command(excuse_tuesday) == CommandResult { stdout: tuesday_excused }
  })
}

test "an excuse that's given in advance outlasts the deadline and a small file" with scenarios {
  (size, undone): (Size?, Text?) = each(
    (none, "MISSING: expected by Tue 2 Mar 10:00:00"),
    (10, "TOO SMALL: orders_2027-03-02.csv, 10 bytes, expected at least 500"),
    (1000, none),
  )

  with_monday(() => {
    _ = watch()
    wait_past(2, "09:00")
    expect give("excuse", "2027-03-02 closed") == ["03-02 waiting -> excused: closed"]
    wait_past(2, "09:30")
    if size is some(delivered) { deliver(2, delivered) }
    wait_past(2, "11:00")
    if undone is some(found) {
      expect notices().size == 2
      expect give("undo", "2027-03-02") == ["03-02 excused -> {found}"]
    } else {
      expect notices()[2..] == ["#3 03-02 excused -> on time"]
    }
  })
}

test "a range passes over what it doesn't apply to, and moves no deadline" with scenarios {
  with_calendar(calendar([feed(`"due_on": "next_working_day"`)]), () => {
    _ = watch()
    wait_past(3, "12:00")
    deliver(3)
    wait_past(5, "11:00")
    expect give("excuse", "2027-03-02..2027-03-04 outage")
      == ["03-02 MISSING -> excused: outage", "03-04 MISSING -> excused: outage"]
    expect board_has("2027-03-01  MISSING  expected by Tue 2 Mar 10:00:00")
    expect run_command(command_line("excuse", "2027-03-02..2027-03-04 outage")).exit_code == 2
    expect give("undo", "2027-02-27..2027-03-07") == [
      "03-02 excused -> MISSING: expected by Wed 3 Mar 10:00:00",
      "03-04 excused -> MISSING: expected by Fri 5 Mar 10:00:00",
    ]
  })
}

test "commands that are started together all succeed, whatever else is running" with scenarios {
  set_time_limit(120s)
  with_monday(() => {
    beside = each("nothing", "watcher", "--once")
    if beside == "watcher" { _ = watch("1h") }
    wait_past(4, "11:00")
    if beside != "watcher" { _ = check() }
    sim.set_max_delay(200ms)
    outcomes = simulate(only: [], () => tasks.map_index(4, number => if number < 3 {
      run_command(command_line("excuse", "2027-03-0{number + 2} closed"))
    } else if beside == "--once" {
      check()
    } else {
      CommandResult {}
    }))

    for number, outcome in outcomes[..3] {
      expect outcome.exit_code == 0
        and outcome.stdout.lines() is [line]
        and line.ends_with("2027-03-0{number + 2} MISSING -> excused: closed")
    }

    expect notices().size == 7 and board_has("Nothing needs attention")
    expect state_files() == usual_files
  })
}

test "of two commands for one delivery, just one succeeds" with scenarios {
  with_watched_tuesday(_ => {
    sim.set_max_delay(200ms)
    outcomes = simulate(only: [], () => tasks.map_index(2, _ => run_command(excuse_tuesday)))
    expect outcomes.map(outcome => outcome.exit_code).sorted() == [0, 2]
    expect notices()[2..] == ["#3 03-02 MISSING -> excused"]
  })
}

test "a command that gets no turn in 10 seconds is withdrawn" with scenarios {
  with_watched_tuesday(watcher => {
    watcher.signal(:stop)
    outcome = run_command(excuse_tuesday)
    expect outcome.exit_code == 3 and outcome.stderr.contains("won't happen")
    expect at(2, "11:00:10") < Clock.now() < at(2, "11:00:11")
    watcher.signal(:cont)
    wait(2h)
    expect notices().size == 2 and state_files() == usual_files
  })
}

test "a command that's killed while it waits never happens" with scenarios {
  with_watched_tuesday(watcher => {
    watcher.signal(:stop)
    command = start_command(excuse_tuesday)
    wait(1s)
    command.signal(:kill)
    watcher.signal(:cont)
    wait(1s)
    expect notices().size == 2 and state_files() == usual_files
  })
}

test "a command that the watcher is slow to finish says that it may still happen" with scenarios {
  with_watched_tuesday(_ => {
    set_disk_fault(:stalled("in"))
    outcome = run_command(excuse_tuesday)
    expect outcome.exit_code == 3 and outcome.stderr.contains("may still happen")
    set_disk_fault(:ok)
    wait(1s)
    expect notices()[2..] == ["#3 03-02 MISSING -> excused"] and state_files() == usual_files
  })
}

test "a waiting command does the work itself if the watcher dies" with scenarios {
  with_watched_tuesday(watcher => {
    watcher.signal(:stop)
    command = start_command(excuse_tuesday)
    wait(500ms)
    watcher.signal(:kill)
    expect command.wait_for_exit(1s) == 0 and command.stdout() == tuesday_excused
    expect state_files() == usual_files
  })
}

test "a change that the watcher can't save isn't saved later either" with scenarios {
  with_watched_tuesday(watcher => {
    main_host().run_function(() => file_details.chmod("state/ledger", 0o444))
    outcome = run_command(excuse_tuesday)
    expect outcome.exit_code == 3 and outcome.stderr.contains("nothing was changed")
    main_host().run_function(() => file_details.chmod("state/ledger", 0o644))
    wait(2h)
    expect notices().size == 2 and board_has("1 MISSING") and watcher.exit_code() is none
  })
}

test "a command that can't update the board fails, and says that its change is saved"
    with scenarios {
  with_watched_tuesday(watcher => {
    if each(false, true) { watcher.signal(:kill) }
    remove_file("state/board.txt")
    write_file("state/board.txt/obstacle", "")
    outcome = run_command(excuse_tuesday)
    expect outcome.exit_code == 3 and outcome.stderr.contains("the change is saved")
    expect outcome.stdout == tuesday_excused
  })
}

test "whatever fails, a command takes all or none, and what it says of that is true"
    with scenarios {
  set_time_limit(120s)
  with_monday(() => {
    wait_past(3, "11:00")
    _ = check()
    if each(false, true) { _ = watch("1h") }

    // A jump of the date looks just like time passing, and rightly changes the verdicts.
    outcome = simulate(except: [:clock_jump], () => {
      run_command(command_line("excuse", "2027-03-02..2027-03-03 outage"))
    })

    wait(1s)
    power_loss()
    code = check().exit_code
    excused = notices().filter(line => line.ends_with("-> excused"))
    expect (code, excused) == (1, [])
      or (code, excused) == (0, ["#4 03-02 MISSING -> excused", "#5 03-03 MISSING -> excused"])
    if outcome.exit_code == 0 or outcome.stderr.contains("the change is saved") { expect code == 0 }
    if outcome.stderr.contains("nothing was changed") { expect code == 1 }
  })
}

test "a watcher that gets no events still acts on a command at once" with scenarios {
  with_monday(() => {
    main_host().edit_disk(disk => disk.max_watches = each(0, 1))
    _ = watch()
    wait_past(2, "11:00")
    expect give("excuse", "2027-03-02 closed") == ["03-02 MISSING -> excused: closed"]
    expect Clock.now() < at(2, "11:00:01")
  })
}

test "a request can be read by another user's watcher, whatever the umask" with scenarios {
  with_watched_tuesday(watcher => {
    watcher.signal(:stop)
    main_host().edit_disk(disk => disk.default_umask = each(0o077, 0))
    _ = start_command(excuse_tuesday)
    wait(1s)
    name = state_files().first_where(inbox.is_request) else panic("no request")
    main_host().run_function(() => {
      expect file_details.metadata("state/{name}", follow: false)?.mode == 0o644
    })
  })
}

// Runs the scene on Tuesday at 09:00, on the watcher's machine. Monday's file was found on time.
fn with_loader(fields: Str, scene: fn()) {
  with_monday(fields: fields, scene: () => {
    wait_past(2, "09:00")
    main_host().run_function(scene)
  })
}

const tuesdays_deadline = "expected by Tue 2 Mar 10:00:00"

test "a file that was moved on with no watcher came when it was moved" with scenarios {
  (clock, notice) = each(
    ("09:05", "on time: FILE, 1,000 bytes, came Tue 2 Mar 09:05:00"),
    ("10:30", "LATE: FILE, 1,000 bytes, came Tue 2 Mar 10:30:00, {tuesdays_deadline}"),
  )

  with_loader(to_done, () => {
    deliver(2, 1000)
    wait_past(2, clock)
    move_on(2)
    wait_past(2, "11:00")
    expect check().exit_code == 0
    expect notices_for(2) == ["11:00:00 waiting -> {notice}"]
  })
}

test "adding moved_to to a feed makes its missing deliveries late" with scenarios {
  with_loader("", () => {
    deliver(2, 1000)
    wait_past(2, "09:05")
    move_on(2)
    wait_past(2, "11:00")
    expect check().exit_code == 1
    write_file("calendar.json", calendar([feed(to_done)]))
    wait_past(2, "11:05")
    expect check().exit_code == 0
    expect notices()[1..] == ["#2 03-02 waiting -> MISSING", "#3 03-02 MISSING -> LATE"]
  })
}

test "feeds may share moved_to, where only a matching file directly in it counts" with scenarios {
  (path, state): (Path, Str) = each(
    ("done/orders_2027-03-02.csv", "on time"),
    ("done/old/orders_2027-03-02.csv", "MISSING"),
    ("done/orders_2027-03-02.csv.gz", "MISSING"),
  )

  feeds = [feed(to_done), feed(to_done, name: "stock", folder: "in2")]
  with_calendar(calendar(feeds), () => main_host().run_function(() => {
    io.make_folders("done/old")
    for day in 1..=2 {
      wait_past(day, "09:01")
      deliver(day, 1000)
      deliver(day, 1000, "in2", "stock")
      if day == 1 { _ = check() }
    }

    wait_past(2, "09:05")
    io.rename(path_for(2), path)
    move_on(2, "in2", "stock")
    wait_past(2, "11:00")
    expect check().exit_code == if state == "MISSING" { 1 } else { 0 }
    expect board_has("orders  2027-03-02  {state}") and board_has("stock   2027-03-02  on time")
  }))
}

test "a good file counts though the other folder can't be read, which the board reports"
    with scenarios {
  (gone, left) = each(("in", "done"), ("done", "in"))
  with_loader(to_done, () => {
    io.remove_tree("./{gone}")
    deliver(2, 1000, left)
    wait_past(3, "11:00")
    expect check().exit_code == 1 and board_has("Can't check orders: {gone}: no such file")
    io.make_folders("./{gone}")
    _ = check()
    expect notices()[1..] == [
      "#2 03-02 waiting -> on time",
      "#3 03-03 waiting -> UNCHECKED",
      "#4 03-03 UNCHECKED -> MISSING",
    ]
  })
}

test "a moved file doesn't count again under another date" with scenarios {
  with_loader(to_done, () => {
    io.rename(path_for(1), path_for(2, "done"))
    wait_past(2, "11:00")
    expect check().exit_code == 1 and board_has("is the file that came for orders 2027-03-01")
  })
}

test "feeds may have more folders and moved_to folders than a round keeps open" with scenarios {
  feeds = List.filled_by(70, number => {
    feed("\"moved_to\": \"done{number % 40}\"", name: "f{number}", folder: "in{number}")
  })

  with_calendar(calendar(feeds), () => {
    for number in 0..70 {
      write_file("in{number}/README", "")
      deliver(1, 1000, "done{number % 40}", "f{number}")
    }

    wait(2h)
    expect check().exit_code == 0
    expect notices() == List.filled_by(70, n => "#{n + 1} f{n} 2027-03-01 waiting -> on time")
  })
}

test "a moved_to that's the feed's own folder changes nothing" with scenarios {
  spelling = each("in", "./in", "in/")
  with_loader("\"moved_to\": \"{spelling}\"", () => {
    _ = watch("1h")
    deliver(2, 1000)
    wait_past(3, "11:00")
    expect notices_for(2)
      == ["09:00:06 waiting -> on time: FILE, 1,000 bytes, came Tue 2 Mar 09:00:01"]
    expect notices()[2..] == ["#3 03-03 waiting -> MISSING"]
  })
}

// Runs the scene as `with_loader` does, with a watcher that only events and timers wake.
fn with_watched_loader(fields: Str, scene: fn()) {
  with_loader(fields, () => {
    _ = start_command("--poll 1h calendar.json state")
    wait(500ms)
    scene()
  })
}

test "a file that's moved on before it has settled counts, if the feed has moved_to"
    with scenarios {
  (fields, notice) = each(
    (to_done, "09:00:06 waiting -> on time: FILE, 1,000 bytes, came Tue 2 Mar 09:00:01"),
    ("", "10:00:00 waiting -> MISSING: {tuesdays_deadline}"),
  )

  with_watched_loader(fields, () => {
    deliver(2, 1000)
    wait_past(2, "09:00:01")
    move_on(2)
    wait_past(2, "11:00")
    expect notices_for(2) == [notice]
  })
}

test "moving a good or an accepted file on gives no notice" with scenarios {
  (size, state): (Size, Str) = each((1000, "on time"), (300, "accepted"))
  with_watched_loader(to_done, () => {
    deliver(2, size)
    wait_past(2, "09:30")
    if state == "accepted" { _ = give("accept", "2027-03-02 'half day'") }
    earlier = notices()
    wait_past(2, "10:30")
    move_on(2)
    wait_past(2, "12:00")
    expect notices() == earlier and board_has("2027-03-02  {state}")
  })
}

test "a good file replaces a small one of the same name in the other folder" with scenarios {
  is_moved = each(true, false)
  with_watched_loader(to_done, () => {
    deliver(2, 300)
    if is_moved { move_on(2) }
    wait_past(2, "09:30")
    deliver(2, 1000, if is_moved { "in" } else { "done" })
    wait_past(2, "11:00")
    expect notices_for(2) == [
      "09:00:05 waiting -> TOO SMALL: FILE, 300 bytes, expected at least 500",
      "09:30:05 TOO SMALL -> on time: FILE, 1,000 bytes, came Tue 2 Mar 09:30:00",
    ]
  })
}

test "--usual lets through a later file that has been moved on" with scenarios {
  with_calendar(calendar([feed(to_done)]), () => main_host().run_function(() => {
    io.make_folders("done")
    _ = watch("1h")
    for day in 1..=5 {
      if day > 1 { wait_past(day, "09:00") }
      deliver(day, if day <= 3 { 10_000 } else { 1000 })
      wait(1s)
      move_on(day)
    }

    wait_past(5, "11:00")
    expect give("accept --usual", "2027-03-04 'old columns dropped'") == [
      "03-04 TOO SMALL -> accepted: orders_2027-03-04.csv, 1,000 bytes, now the usual size: "
        + "old columns dropped",
      "03-05 TOO SMALL -> on time: orders_2027-03-05.csv, 1,000 bytes, came Fri 5 Mar 09:00:01",
    ]
  }))
}

test "a moved file is kept for the first feed, though a later one settles sooner" with scenarios {
  later = feed(`"settle": "0s"`, name: "more", folder: "done", pattern: `orders_{YYYY-MM-DD}.csv`)
  feeds = [feed(to_done), later]
  with_calendar(calendar(feeds), () => main_host().run_function(() => {
    io.make_folders("done")
    _ = watch("1h")
    deliver(1, 1000)
    move_on(1)
    wait(1m)
    expect notices() == ["#1 03-01 waiting -> on time"]
  }))
}

test "another user's upload that's moved on while it's open only counts whole" with scenarios {
  (size, is_heard) = (each(0, 600), each(true, false))
  with_watched_loader(to_done, () => {
    upload = begin_upload(size, path_for(2))
    wait(1s)
    if not is_heard { lose_events() }
    wait(1s)
    move_on(2)
    wait_past(2, "09:09")
    end_upload(upload, 1000 - size)
    wait(1h)
    expect notices_for(2)
      == ["09:09:05 waiting -> on time: FILE, 1,000 bytes, came Tue 2 Mar 09:09:00"]
  })
}

test "another user's moved file only has the long wait if its writing wasn't seen to end"
    with scenarios {
  (origin, is_heard, clock): (Path, Bool, Str) = each(
    (path_for(2), true, "09:01:05"),
    (path_for(2), false, "09:11:00"),
    // These are renamed into place, and not moved on.
    ("in/orders_2027-03-02.csv.part", false, "09:01:05"),
    ("staging/orders_2027-03-02.csv", false, "09:01:05"),
  )

  with_watched_loader(to_done, () => {
    io.make_folders("staging")
    wait_past(2, "09:00:58")
    begin_upload(1000, origin).close()
    if not is_heard { lose_events() }
    wait_past(2, "09:01")
    io.rename(origin, path_for(2, "done"))
    wait(1h)
    expect notices_for(2)
      == ["{clock} waiting -> on time: FILE, 1,000 bytes, came Tue 2 Mar 09:01:00"]
  })
}

// Runs the scene just after Tuesday's file in "in" was accepted. `rival` is no larger.
fn with_accepted_tuesday(rival: Str, size: Size, scene: fn()) {
  with_loader(to_done, () => {
    deliver(2, 300)
    deliver(2, size, rival, suffix: "_first_try")
    wait(1m)
    _ = check()
    _ = give("accept", "2027-03-02 'half day'")
    scene()
    wait(1m)
    expect check().exit_code == 0 and board_has("accepted  orders_2027-03-02.csv, 300 bytes")
    expect notices().size == 3
  })
}

test "moving an accepted file doesn't hand its delivery to one that's no larger" with scenarios {
  with_accepted_tuesday(each("in", "done"), each(100, 300), () => {
    move_on(2)
    _ = check()
  })
}

test "an accepted file keeps its delivery while its folder can't be read" with scenarios {
  with_accepted_tuesday("in", 100, () => {
    move_on(2)
    io.rename("done", "unmounted")
    wait(1m)
    expect check().exit_code == 1 and board_has("Can't check orders: done")
    io.rename("unmounted", "done")
  })
}

// Moves Tuesday's file on at each point of a check.
fn move_on_during_check() {
  running = start_command("--once calendar.json state")
  wait(1ms * each(0..40))
  move_on(2)
  _ = running.wait_for_exit(10s)
}

test "an accepted file keeps its delivery if it's moved at any point of a check" with scenarios {
  with_accepted_tuesday("in", 100, () => move_on_during_check())
}

test "a good file that's moved at any point of a check is on time" with scenarios {
  with_loader(to_done, () => {
    deliver(2, 1000)
    wait(1m)
    move_on_during_check()
    wait_past(2, "11:00")
    expect check().exit_code == 0 and notices()[1..] == ["#2 03-02 waiting -> on time"]
  })
}

test "a move wakes the watcher, though moved_to has only just been made" with scenarios {
  with_loader(to_done, () => {
    io.remove("done")
    _ = watch()
    deliver(2, 1000)
    upload = io.open_to_write(path_for(2))  // So no check is due for its settling.
    wait_past(2, "09:01")
    io.make_folders("done")
    move_on(2)
    wait(1s)
    upload.close()
    wait(6s)
    expect notices()[1..] == ["#2 03-02 waiting -> on time"]
  })
}

const ten_bytes_too_small = "TOO SMALL: FILE, 10 bytes, expected at least 5,000"

test "a feed keeps its usual size when its days are changed" with scenarios {
  (size, change, exit_code): (Size, Str, Int) = each(
    (10, ten_bytes_too_small, 1),
    (5000, "on time: FILE, 5,000 bytes, came Wed 17 Mar 09:00:00", 0),
  )

  with_calendar(calendar([feed(`"days": ["tue"]`)]), () => {
    live_through([2, 9, 16], 10_000)
    write_file("calendar.json", calendar([feed(`"days": ["wed"]`)]))
    live_through([17], size)
    expect notices_for(17) == ["11:00:00 waiting -> {change}"]
    expect check().exit_code == exit_code and not board_has("Tue")
  })
}

test "a feed keeps its usual size when `from` is moved, or its dates are skipped" with scenarios {
  week = [1, 2, 3, 4, 5, 6, 7]
  edited = each(feed(every_day, from: "2027-03-08"), feed("{every_day}, \"skip\": {dates(week)}"))
  with_calendar(calendar([feed(every_day)]), () => {
    live_through(week, 10_000)
    write_file("calendar.json", calendar([edited]))
    live_through([8], 10)
    expect notices_for(8) == ["11:00:00 waiting -> {ten_bytes_too_small}"]
    expect not board_has("2027-03-07")
  })
}

test "a size that was accepted as usual outlasts its date's place in the calendar" with scenarios {
  (size, change): (Size, Str) = each(
    (499, "TOO SMALL: FILE, 499 bytes, expected at least 500"),
    (500, "on time: FILE, 500 bytes, came Fri 5 Mar 09:00:00"),
  )

  with_calendar(calendar([feed(every_day)]), () => {
    live_through([1, 2, 3], 10_000)
    live_through([4], 1000)
    _ = give("accept --usual", "2027-03-04 'old columns dropped'")
    write_file("calendar.json", calendar([feed(every_day, from: "2027-03-05")]))
    live_through([5], size)
    expect notices_for(5) == ["11:00:00 waiting -> {change}"]
  })
}

test "a late file for a feed's first date is compared with the nearest later ones" with scenarios {
  with_calendar(calendar([feed(every_day)]), () => {
    live_through([1], none)
    live_through([2, 3, 4, 5, 6, 7, 8], 10_000)
    live_through([9, 10, 11, 12, 13, 14, 15, 16], 30_000)
    for (clock, size) in [("12:00", 10), ("12:10", 5000)] {
      wait_past(16, clock)
      deliver(1, Size(size))
      wait(5m)
      _ = check()
    }

    expect notices_for(1)[1..] == [
      "12:05:00 MISSING -> {ten_bytes_too_small}",
      "12:15:00 TOO SMALL -> LATE: FILE, 5,000 bytes, came Tue 16 Mar 12:10:00, "
        + "expected by Mon 1 Mar 10:00:00",
    ]
  })
}

test "a young feed's tiny files only pass if it has no good one" with scenarios {
  (second, first, third): (Size?, Str, Str) = each(
    (10_000, ten_bytes_too_small, ten_bytes_too_small),
    (none, "LATE: FILE, 10 bytes", "on time: FILE, 10 bytes"),
  )

  with_calendar(calendar([feed(every_day)]), () => {
    live_through([1], none)
    live_through([2], second)
    wait_past(3, "09:00")
    deliver(1, 10)
    live_through([3], 10)
    expect notices_for(1) is [_, late] and late.starts_with("11:00:00 MISSING -> {first}")
    expect notices_for(3) is [timely] and timely.starts_with("11:00:00 waiting -> {third}")
  })
}

const new_york = "TZ=America/New_York"

fn two_feeds(from: Str = "2027-03-01") -> List<Text> {
  [feed(every_day, from: from), feed(every_day, name: "stock", from: from)]
}

// Runs the scene on a machine whose zone is UTC, with two feeds and no zone in the calendar.
fn with_no_zone(scene: fn()) { with_calendar(calendar(two_feeds(), zone: none), scene) }

// `setting` is empty, or sets TZ.
fn excuse_stock(setting: Str) -> CommandResult {
  run_command("{setting} excuse calendar.json state stock 2027-03-01 closed")
}

test "a later run's own TZ doesn't make a late file on time" with scenarios {
  with_no_zone(() => {
    live_through([1], none)
    wait_past(1, "11:30")
    deliver(1, 1000)
    wait_past(1, "11:35")
    late = "11:35:00 MISSING -> LATE: FILE, 1,000 bytes, came Mon 1 Mar 11:30:00, "
      + "expected by Mon 1 Mar 10:00:00"
    if each(true, false) {
      expect excuse_stock(new_york).stdout.lines() is [first, second]
        and first.ends_with("stock 2027-03-01 MISSING -> excused: closed")
        and second.contains("orders 2027-03-01 MISSING -> LATE")
    } else {
      expect check(new_york).exit_code == 1 and board_has("stock   2027-03-01  MISSING")
    }

    expect notices_for(1)[1..] == [late]
  })
}

test "a state folder keeps the TZ of its first run" with scenarios {
  with_no_zone(() => {
    wait_past(1, "11:00")
    expect check(new_york).exit_code == 0 and notices() == []
    wait_past(1, "11:30")
    deliver(1, 1000)
    wait_past(1, "11:35")
    expect check().exit_code == 0 and board_has("stock   2027-03-01  waiting")
    expect notices_for(1)
      == ["06:35:00 waiting -> on time: FILE, 1,000 bytes, came Mon 1 Mar 06:30:00"]
  })
}

table Shell | setting: Str {
  unset     | ""
  empty     | "TZ="
  west      | "TZ=America/New_York"
  east      | "TZ=:Asia/Tokyo"
  rule      | "TZ=CET-1"
  unknown   | "TZ=Mars/Olympus"
}

// Three hours pass, a file may come, and then there's a run.
type RunKind = once | watcher | command
data Run { shell: Shell, kind: RunKind, delivers: Bool }
type Runs = List<Run> where 1 <= it.size <= 3

// Gives the run in one state folder, and returns its exit code, its notices and its board's rows.
fn outcome_in(state: Str, kind: RunKind, shell: Shell) -> (Int?, List<Text>, List<Text>) {
  operands = "calendar.json {state}"
  exit_code: Int? = match kind {
    :once => run_command("{shell.setting} --once {operands}").exit_code
    :command => run_command("{shell.setting} excuse {operands} stock 2027-03-01 closed").exit_code
    :watcher => {
      watcher = start_command("{shell.setting} {operands}")
      wait(1s)
      watcher.signal(:term)
      watcher.wait_for_exit(1s)
    }
  }

  log = (read_file("{state}/notices.log") else "").lines().map(line => copy line[19..])
  rows = (read_file("{state}/board.txt") else "").lines()[1..].map(line => copy line)
  (exit_code, log, rows)
}

test "whatever TZ later runs have, they all do as if they had the first one's" (runs: Runs)
    with scenarios {
  set_time_limit(120s)
  (first, kind) = each((Shell.unset, RunKind.once), (:west, :watcher), (:east, :once))
  with_no_zone(() => {
    wait(1m)
    expect outcome_in("mixed", kind, first) == outcome_in("steady", kind, first)
    for run in runs {
      wait(3h)
      if run.delivers { deliver(1, 1000) }
      wait(1m)
      expect outcome_in("mixed", run.kind, run.shell) == outcome_in("steady", run.kind, first)
    }
  })
}

fn is_checked_in(abbreviation: Str) -> Bool { board_has(" {abbreviation}\n") }

test "a zone in the calendar wins, and no TZ is kept by a run that has one, or by a command"
    with scenarios {
  with_no_zone(() => {
    in_paris = calendar(two_feeds(), zone: "Europe/Paris")
    write_file("calendar.json", in_paris)
    expect check(new_york).exit_code <= 1 and is_checked_in("CET")
    write_file("calendar.json", calendar(two_feeds(), zone: none))
    expect excuse_stock(new_york).exit_code == 0 and is_checked_in("EST")
    expect check("TZ=Asia/Tokyo").exit_code == 1 and is_checked_in("JST")
    write_file("calendar.json", in_paris)
    expect check().exit_code == 1 and is_checked_in("CET")
    write_file("calendar.json", calendar(two_feeds(), zone: none))
    expect check().exit_code == 1 and is_checked_in("JST")
  })
}

test "a TZ that's no zone is refused, and isn't kept" with scenarios {
  with_no_zone(() => {
    refused = check("TZ=Mars/Olympus")
    expect refused.exit_code == 2 and refused.stderr.starts_with("nevercame: TZ: ")
    expect not main_host().run_function(() => io.exists("state"))
    expect check(new_york).exit_code == 0 and is_checked_in("EST")

    write_file("/usr/share/zoneinfo/America/New_York", "damaged")
    expect check() is CommandResult { exit_code: 2, stderr, .. }
      and stderr.contains("the state folder's TZ")
  })
}

test "with no TZ kept but the lack of one, the machine's zone applies" with scenarios {
  with_no_zone(() => {
    expect check().exit_code == 0 and is_checked_in("UTC")
    write_file("/etc/localtime", tzdata.tzif("Asia/Tokyo") else panic("no such zone"))
    expect check(new_york).exit_code == 1 and is_checked_in("JST")
  })
}

// The last build that kept no TZ saved this. Its one file came for Wednesday 2027-01-06, with
// 10,000 bytes.
const earlier_ledger =
  "bmV2ZXJjYW1lCo2vc0SGeFIJXVRoGJ2OuavtYsJ5BhqaY5wfxfRZrF1u+BiCKwgQzRlYUUZvcmRlcnNiRm9yZGVy"
    + "c4K4FfqbGVhRGVlRAWAEZIIrCBDNGVhRRm9yZGVyc4NZMYlL1ovgHgBoLcljZAbB+s+FKwjfMK1C2F38+hlYUVVv"
    + "cmRlcnNfMjAyNy0wMS0wNi5jc3Yelt6cXXZkBsJ5BhqaY5wfxfRZrF1u+BgZECeCKwgQzRlfUUZvcmRlcnODWTGJ"
    + "S9aL4B4ACBGa8GQGwHLo"

test "an earlier build's good file stays good, sets the usual size, and leaves the TZ to be kept"
    with scenarios {
  with_no_zone(() => {
    write_file("state/ledger", codec.from_base64(earlier_ledger) else panic("not Base64"))
    deliver(1, 10)
    wait(1m)
    _ = check(new_york)
    expect notices_for(1) == ["04:01:00 waiting -> {ten_bytes_too_small}"]

    write_file("calendar.json", calendar(two_feeds(from: "2027-01-06"), zone: none))
    expect check().exit_code == 1 and is_checked_in("EST")
    expect run_command(command_line("excuse", "2027-01-06 closed")).stderr.contains("is LATE")
  })
}
