// How a command is carried out or refused, by itself or by a running watcher.
import file_details
import io
import sim
import tasks
import server/scenarios {
  CommandResult, HostProcess, main_host, power_loss, read_file, read_file_bytes, remove_file,
  run_command, set_disk_fault, start_command, wait, write_file,
}
import ../helpers { at }
import ../inbox
import ../main { with_calendar }
import ./helpers/calendars { calendar, every_day, feed }
import ./helpers/files { deliver }
import ./helpers/openings { with_monday }
import ./helpers/runs { check, command_line, give, wait_past, watch }
import ./helpers/state { board_has, notices, state_files }

const excuse_tuesday = `excuse calendar.json state orders 2027-03-02 "supplier was closed"`

const tuesday_excused =
  "2027-03-02T11:00:00+00:00 #3 orders 2027-03-02 MISSING -> excused: supplier was closed\n"

const usual_files: List<Text> = ["board.txt", "ledger", "lock", "notices.log"]

// Runs the scene on Tuesday at 11:00, with a running watcher that has found Tuesday missing.
fn with_watched_tuesday(scene: fn(HostProcess)) {
  with_monday(() => {
    watcher = watch("1h")
    wait_past(2, "11:00")
    scene(watcher)
  })
}

test "with no watcher, an excuse stops the alarm until a file comes" with scenarios {
  with_monday(() => {
    wait_past(2, "10:30")
    expect check().exit_code == 1
    wait_past(2, "11:00")
    expect run_command(excuse_tuesday) == CommandResult { stdout: tuesday_excused }
    expect board_has("Nothing needs attention") and board_has("excused  supplier was closed\n")
    wait_past(2, "11:01")
    expect check().exit_code == 0
    wait_past(2, "15:00")
    deliver(2, 1000)
    wait(1m)
    _ = check()
    expect notices()[3..] == ["#4 03-02 excused -> LATE"]
  })
}

test "a command goes by the last check, and then checks the folders" with scenarios {
  with_monday(() => {
    wait_past(3, "11:00")
    expect give("excuse", "2027-03-03 closed") == [
      "03-03 waiting -> excused: closed",
      "03-02 waiting -> MISSING: expected by Tue 2 Mar 10:00:00",
    ]
  })
}

// Each of these is refused on Tuesday at 11:00, when Tuesday is missing.
fn expect_refusals() {
  cases: List<(Text, Text)> = [
    (command_line("accept", "2027-03-02 fine"), "MISSING"),
    (command_line("accept --usual", "2027-03-01..2027-03-02 fine"), "one date only"),
    (command_line("excuse", "2027-03-01 closed"), "on time"),
    (command_line("undo", "2027-03-02"), "MISSING"),
    (command_line("excuse", "2027-02-28 closed"), "expects no delivery"),
    (command_line("excuse", "2027-02-30 closed"), "must be a date"),
    (command_line("excuse", "2027-03-02.. closed"), "must be a date"),
    (command_line("excuse", "2027-03-02..2027-03-04 closed"), "next working day"),
    (command_line("excuse", "2027-03-03..2027-03-02 closed"), "backward"),
    ("excuse calendar.json state order 2027-03-02 closed", "no feed called order"),
    (command_line("excuse", "2027-03-02 ' '"), "can't be blank"),
    (command_line("excuse", "2027-03-02 'two\nlines'"), "control character"),
    ("--once {excuse_tuesday}", "--once"),
  ]

  (ledger, log) = (read_file_bytes("state/ledger"), read_file("state/notices.log"))
  for (line, why) in cases {
    outcome = run_command(line)
    expect outcome.exit_code == 2 and outcome.stdout == "" and outcome.stderr.contains(why)
    expect read_file_bytes("state/ledger") == ledger and read_file("state/notices.log") == log
  }
}

test "a refused command says why, and doesn't even check the folders" with scenarios {
  with_monday(() => {
    wait_past(2, "10:30")
    _ = check()
    deliver(3, 1000)
    wait_past(2, "11:00")
    expect_refusals()
  })
}

test "a command creates nothing if there's no ledger" with scenarios {
  with_calendar(calendar([feed()]), () => main_host().run_function(() => {
    has_folder = each(false, true)
    if has_folder { io.make_folders("state") }
    expect run_command(excuse_tuesday)
      == CommandResult { exit_code: 3, stderr: "nevercame: there's no ledger in state\n" }
    expect if has_folder { io.list_names("state").is_empty() } else { not io.exists("state") }
  }))
}

test "a running watcher acts on a command at once, and no crash after it undoes that"
    with scenarios {
  with_watched_tuesday(watcher => {
    expect run_command(excuse_tuesday) == CommandResult { stdout: tuesday_excused }
    expect Clock.now() < at(2, "11:00:01")
    expect watcher.stdout().ends_with(tuesday_excused) and board_has("Nothing needs attention")
    if each(true, false) { watcher.signal(:kill) } else { power_loss() }
    _ = watch("1h")
    expect board_has("excused  supplier was closed\n") and state_files() == usual_files
    wait_past(2, "15:00")
    deliver(2, 1000)
    wait(6s)
    expect notices()[2..] == ["#3 03-02 MISSING -> excused", "#4 03-02 excused -> LATE"]
  })
}

test "a running watcher refuses the same commands" with scenarios {
  with_watched_tuesday(watcher => {
    expect_refusals()
    expect state_files() == usual_files and watcher.stderr() == ""
  })
}

test "a running watcher goes by the calendar that it has" with scenarios {
  with_watched_tuesday(_ => {
    write_file("calendar.json", each("half an edit", calendar([feed(`"skip": ["2027-03-02"]`)])))
    expect run_command(excuse_tuesday) == CommandResult { stdout: tuesday_excused }
  })
}

test "a watcher that gets no events still acts on a command at once" with scenarios {
  with_monday(() => {
    main_host().edit_disk(disk => disk.max_watches = each(0, 1))
    _ = watch()
    wait_past(2, "11:00")
    expect give("excuse", "2027-03-02 closed") == ["03-02 MISSING -> excused: closed"]
    expect Clock.now() < at(2, "11:00:01")
  })
}

test "a request can be read by another user's watcher, whatever the umask" with scenarios {
  with_watched_tuesday(watcher => {
    watcher.signal(:stop)
    main_host().edit_disk(disk => disk.default_umask = each(0o077, 0))
    _ = start_command(excuse_tuesday)
    wait(1s)
    name = state_files().first_where(inbox.is_request) else panic("no request")
    main_host().run_function(() => {
      expect file_details.metadata("state/{name}", follow: false)?.mode == 0o644
    })
  })
}

test "commands that are started together all succeed, whatever else is running" with scenarios {
  set_time_limit(120s)
  with_monday(() => {
    beside = each("nothing", "watcher", "--once")
    if beside == "watcher" { _ = watch("1h") }
    wait_past(4, "11:00")
    if beside != "watcher" { _ = check() }
    sim.set_max_delay(200ms)
    outcomes = simulate(only: [], () => tasks.map_index(4, number => if number < 3 {
      run_command(command_line("excuse", "2027-03-0{number + 2} closed"))
    } else if beside == "--once" {
      check()
    } else {
      CommandResult {}
    }))

    for number, outcome in outcomes[..3] {
      expect outcome.exit_code == 0
        and outcome.stdout.lines() is [line]
        and line.ends_with("2027-03-0{number + 2} MISSING -> excused: closed")
    }

    expect notices().size == 7 and board_has("Nothing needs attention")
    expect state_files() == usual_files
  })
}

test "of two commands for one delivery, just one succeeds" with scenarios {
  with_watched_tuesday(_ => {
    sim.set_max_delay(200ms)
    outcomes = simulate(only: [], () => tasks.map_index(2, _ => run_command(excuse_tuesday)))
    expect outcomes.map(outcome => outcome.exit_code).sorted() == [0, 2]
    expect notices()[2..] == ["#3 03-02 MISSING -> excused"]
  })
}

test "a command that gets no turn in 10 seconds is withdrawn" with scenarios {
  with_watched_tuesday(watcher => {
    watcher.signal(:stop)
    outcome = run_command(excuse_tuesday)
    expect outcome.exit_code == 3 and outcome.stderr.contains("won't happen")
    expect at(2, "11:00:10") < Clock.now() < at(2, "11:00:11")
    watcher.signal(:cont)
    wait(2h)
    expect notices().size == 2 and state_files() == usual_files
  })
}

test "a command that's killed while it waits never happens" with scenarios {
  with_watched_tuesday(watcher => {
    watcher.signal(:stop)
    command = start_command(excuse_tuesday)
    wait(1s)
    command.signal(:kill)
    watcher.signal(:cont)
    wait(1s)
    expect notices().size == 2 and state_files() == usual_files
  })
}

test "a command that the watcher is slow to finish says that it may still happen" with scenarios {
  with_watched_tuesday(_ => {
    set_disk_fault(:stalled("in"))
    outcome = run_command(excuse_tuesday)
    expect outcome.exit_code == 3 and outcome.stderr.contains("may still happen")
    set_disk_fault(:ok)
    wait(1s)
    expect notices()[2..] == ["#3 03-02 MISSING -> excused"] and state_files() == usual_files
  })
}

test "a waiting command does the work itself if the watcher dies" with scenarios {
  with_watched_tuesday(watcher => {
    watcher.signal(:stop)
    command = start_command(excuse_tuesday)
    wait(500ms)
    watcher.signal(:kill)
    expect command.wait_for_exit(1s) == 0 and command.stdout() == tuesday_excused
    expect state_files() == usual_files
  })
}

test "a change that the watcher can't save isn't saved later either" with scenarios {
  with_watched_tuesday(watcher => {
    main_host().run_function(() => file_details.chmod("state/ledger", 0o444))
    outcome = run_command(excuse_tuesday)
    expect outcome.exit_code == 3 and outcome.stderr.contains("nothing was changed")
    main_host().run_function(() => file_details.chmod("state/ledger", 0o644))
    wait(2h)
    expect notices().size == 2 and board_has("1 MISSING") and watcher.exit_code() is none
  })
}

test "a command that can't update the board fails, and says that its change is saved"
    with scenarios {
  with_watched_tuesday(watcher => {
    if each(false, true) { watcher.signal(:kill) }
    remove_file("state/board.txt")
    write_file("state/board.txt/obstacle", "")
    outcome = run_command(excuse_tuesday)
    expect outcome.exit_code == 3 and outcome.stderr.contains("the change is saved")
    expect outcome.stdout == tuesday_excused
  })
}

test "whatever fails, a command takes all or none, and what it says of that is true"
    with scenarios {
  set_time_limit(120s)
  with_monday(() => {
    wait_past(3, "11:00")
    _ = check()
    if each(false, true) { _ = watch("1h") }

    // A jump of the date looks just like time passing, and rightly changes the verdicts.
    outcome = simulate(except: [:clock_jump], () => {
      run_command(command_line("excuse", "2027-03-02..2027-03-03 outage"))
    })

    wait(1s)
    power_loss()
    code = check().exit_code
    excused = notices().filter(line => line.ends_with("-> excused"))
    expect (code, excused) == (1, [])
      or (code, excused) == (0, ["#4 03-02 MISSING -> excused", "#5 03-03 MISSING -> excused"])
    if outcome.exit_code == 0 or outcome.stderr.contains("the change is saved") { expect code == 0 }
    if outcome.stderr.contains("nothing was changed") { expect code == 1 }
  })
}

test "a command first prints the notices that are owed, and its reason may start with a dash"
    with scenarios {
  with_calendar(calendar([feed(every_day)]), () => {
    write_file("state/notices.log/obstacle", "")
    wait_past(1, "11:00")
    expect check().exit_code == 3
    main_host().run_function(() => io.remove_tree("state/notices.log"))
    expect give("excuse", "2027-03-01 -- -closed") == [
      "03-01 waiting -> MISSING: expected by Mon 1 Mar 10:00:00",
      "03-01 MISSING -> excused: -closed",
    ]

    expect notices() == ["#1 03-01 waiting -> MISSING", "#2 03-01 MISSING -> excused"]
  })
}
