// Each change reaches the log, through failures, crashes and rotations.
import file_details
import io
import tasks
import server/scenarios {
  CommandResult, main_host, power_loss, read_file, read_file_bytes, remove_file, run_command, wait,
  write_file,
}
import ../main { with_calendar }
import ./helpers/calendars { calendar, every_day, feed }
import ./helpers/files { deliver }
import ./helpers/openings { live_through }
import ./helpers/runs { check, command_line, wait_past, watch }
import ./helpers/state { board_has, log_text, notices, saved_ledger, state_files }

// Two deadlines pass, and then `troubled_check` runs.
fn expect_one_notice_each(troubled_check: fn() -> CommandResult) {
  with_calendar(calendar([feed()]), () => {
    deliver(1)
    wait(1m)
    _ = check()
    wait(50h)

    // A run that couldn't list the folder may save that, and then fail before it prints a board.
    troubled = troubled_check()
    was_unchecked = saved_ledger().entries.any((_, entry) => entry.verdict is :unchecked(_))
    expect troubled.stdout.is_empty()
      or troubled.stdout.contains("Can't check orders") == was_unchecked

    expect check().exit_code == 1
    power_loss()
    expect check().exit_code == 1
    changes: List<Text> = if was_unchecked {
      [
        "#2 03-02 waiting -> UNCHECKED",
        "#3 03-03 waiting -> UNCHECKED",
        "#4 03-02 UNCHECKED -> MISSING",
        "#5 03-03 UNCHECKED -> MISSING",
      ]
    } else {
      ["#2 03-02 waiting -> MISSING", "#3 03-03 waiting -> MISSING"]
    }

    expect notices() == ["#1 03-01 waiting -> on time"] + changes
  })
}

test "whatever fails, each change gets exactly one notice" with scenarios {
  // A jump of the date looks just like time passing, and rightly changes the verdicts.
  expect_one_notice_each(() => simulate(except: [:clock_jump], () => check()))
}

test "each change gets one notice if the folder fails, and then the log" with scenarios {
  expect_one_notice_each(
    () => simulate(
      replay: "error(Fs.list, 1, failed(other)), error(Disk.read_at_yielding, 1, failed(other))",
      () => check(),
    )
  )
}

test "a notice whose sync failed is written again, though it reads back" with scenarios {
  expect_one_notice_each(
    () => simulate(
      replay: "error(Disk.sync_yielding, 4, failed(other)), "
        + "error(Disk.truncate_and_reopen, 1, failed(other)), late_power_loss(after_failed_sync, 1)",
      () => check(),
    )
  )
}

test "two runs at once don't repeat a notice" with scenarios {
  with_calendar(calendar([feed()]), () => {
    wait(2h)
    outcomes = simulate(only: [], () => tasks.map_index(2, _ => check()))
    expect outcomes.any(outcome => outcome.exit_code == 1)
    expect outcomes.all(outcome => outcome.exit_code == 1 or outcome.stderr.contains("is using"))
    expect notices() == ["#1 03-01 waiting -> MISSING"]
  })
}

test "the log can be rotated, and nothing is said again" with scenarios {
  with_calendar(calendar([feed()]), () => {
    wait(2h)
    _ = check()
    remove_file("state/notices.log")
    wait(24h)
    _ = check()
    expect notices() == ["#2 03-02 waiting -> MISSING"]
  })
}

// Leaves two verdicts saved and their notices unwritten, and returns what the log should get.
fn stop_before_notices() -> Text {
  wait(26h)
  _ = check()
  owed = read_file("state/notices.log") else panic("no log")
  main_host().run_function(() => io.remove_tree("state"))
  write_file("state/notices.log/obstacle", "")
  expect check().exit_code == 3
  main_host().run_function(() => io.remove_tree("state/notices.log"))
  owed
}

test "whatever part of the notices a crash left, the log has each one once" with scenarios {
  with_calendar(calendar([feed()]), () => {
    owed = stop_before_notices()
    older = each("", "A line from before\n")
    kept = each(0, 9, owed.size / 2, owed.size - 9, owed.size)
    write_file("state/notices.log", "{older}{owed[..kept]}")
    _ = check()
    expect read_file("state/notices.log") == "{older}{owed}"
  })
}

test "a line that someone added to the log after a crash is kept" with scenarios {
  with_calendar(calendar([feed()]), () => {
    log = "{stop_before_notices()}I've phoned them\n"
    write_file("state/notices.log", log)
    _ = check()
    expect read_file("state/notices.log") == log
  })
}

test "a notice is printed even if the board can't be written" with scenarios {
  with_calendar(calendar([feed()]), () => {
    write_file("state/board.txt/obstacle", "")
    watcher = watch("5m")
    wait(70m)
    expect notices() == ["#1 03-01 waiting -> MISSING"]
    expect watcher.stdout() == read_file("state/notices.log")
    main_host().run_function(() => io.remove_tree("state/board.txt"))
    wait(6m)
    expect watcher.stdout() == read_file("state/notices.log")
  })
}

// Renames the log, and puts one in its place that has these permissions. The simulated disk only
// enforces an owner's, so test/other_users.py tries a log that's another user's.
fn rotate_log(contents: Str, mode: Int) {
  io.rename("state/notices.log", "state/notices.log.1", durable: false)
  io.save("state/notices.log", contents)
  file_details.chmod("state/notices.log", mode)
}

// Returns what's in the files that have been set aside.
fn logs_set_aside() -> List<Text> {
  names = io.list_names("state").filter(
    name => name.starts_with("notices.log") and name is not ("notices.log" | "notices.log.1")
  )
  names.map(name => read_file("state/{name}") else panic("not a file")).sorted()
}

test "a log that the watcher may not read is set aside, and a new one is started" with scenarios {
  with_calendar(calendar([feed(every_day)]), () => main_host().run_function(() => {
    watcher = watch("1h")
    wait_past(2, "09:00")
    first_log = read_file("state/notices.log")
    rotate_log("kept\n", 0o040)
    deliver(2, 1000)
    wait_past(2, "09:00:07")
    expect board_has("2027-03-02  on time") and notices() == ["#2 03-02 waiting -> on time"]
    expect read_file("state/notices.log.1") == first_log and logs_set_aside() == ["kept\n"]
    expect watcher.stderr().lines() is [line] and line.contains("notices.log")

    wait_past(3, "09:00")
    rotate_log("kept too\n", 0o040)
    deliver(3, 1000)
    wait_past(3, "09:00:07")
    expect notices() == ["#3 03-03 waiting -> on time"]
    expect logs_set_aside() == ["kept\n", "kept too\n"]
  }))
}

test "whatever fails, and whatever then becomes of the log, no notice is lost" with scenarios {
  set_time_limit(120s)
  with_calendar(calendar([feed()]), () => {
    wait(2h)
    _ = check()
    main_host().run_function(() => file_details.chmod("state/notices.log", 0o040))
    wait(48h)

    // A jump of the date looks just like time passing, and rightly changes the verdicts.
    _ = simulate(except: [:clock_jump], () => check())
    mode = each(0o644, 0o040)
    main_host().run_function(() => if io.exists("state/notices.log") { rotate_log("", mode) })
    expect check().exit_code == 1
    power_loss()

    names = state_files().filter(name => name.starts_with("notices.log"))
    logs = names.map(name => (read_file_bytes("state/{name}") else panic("no file")).utf8_lossy())
    count = saved_ledger().notice_count
    expect count >= 3
    for number in 1..=count {
      expect logs.any(log => log.lines().any(line => {
        line.contains(" #{number} orders ") and log.contains("{line}\n")
      }))
    }
  })
}

test "a log is only set aside for a notice, and gets the lowest number that's free" with scenarios {
  with_calendar(calendar([feed(every_day)]), () => main_host().run_function(() => {
    live_through([1], none)
    rotate_log("second\n", 0o040)
    write_file("state/notices.log.unreadable-1", "first\n")
    write_file("state/notices.log.unreadable-3", "third\n")
    expect check().stderr == "" and log_text() == "second\n"
    expect logs_set_aside() == ["first\n", "third\n"]

    expect run_command(command_line("excuse", "2027-03-01 closed")).exit_code == 0
    expect notices() == ["#2 03-01 MISSING -> excused"]
    expect [1, 2, 3].filter_map(number => read_file("state/notices.log.unreadable-{number}"))
      == ["first\n", "second\n", "third\n"]
  }))
}
