// A scene runs the real main on a simulated machine, whose clock starts at 09:00 UTC on Monday,
// March 1, 2027. This file has those about the command line. The others are in scenes/, with a file
// for each subject, and the helpers that they share are in scenes/helpers/.
import server/scenarios { CommandResult, read_file, run_command, wait }
import ./scenes/helpers/calendars { calendar, feed }
import ./scenes/helpers/runs { check, watch }

// Runs the scene on a machine that has this calendar.json, and a folder "in".
pub fn with_calendar(text: Str, scene: fn()) {
  scenarios.run(main, autostart: false, files: [("calendar.json", text), ("in/README", "")], scene)
}

test "a check prints the board, and exits with 1 if anything needs attention" with scenarios {
  with_calendar(calendar([feed(`"grace": "1h30m", "due_on": "next_day"`)]), () => {
    board = """
      Checked 2027-03-01 09:00:00 UTC
      Nothing needs attention

      FEED    DATE        STATE    DETAILS
      orders  2027-03-01  waiting  expected by Tue 2 Mar 11:30:00
      orders  2027-03-02  waiting  expected by Wed 3 Mar 11:30:00

      """
    expect check() == CommandResult { stdout: board }
    expect read_file("state/board.txt") == board
    wait(27h)
    expect check().exit_code == 1
  })
}

test "a second copy is refused while a watcher runs" with scenarios {
  with_calendar(calendar([feed()]), () => {
    _ = watch()
    expect check()
      == CommandResult { exit_code: 3, stderr: "nevercame: another nevercame is using state\n" }
  })
}

test "a watcher still needs both operands" with scenarios {
  with_calendar(calendar([feed()]), () => {
    outcome = run_command(each("", "--once calendar.json"))
    expect outcome.exit_code == 2
      and outcome.stderr.contains("too few arguments for CALENDAR STATE")
  })
}
