// Runs the program, and lets time pass.
import server/scenarios { CommandResult, HostProcess, run_command, start_command, wait }
import ../../helpers { at }
import ./state { log_text }

// Waits until just after this time on a day in March, since the disk's clock is a little behind.
pub fn wait_past(day: Int, clock: Str) { wait(at(day, clock) + 100ms - Clock.now()) }

// Runs --once. `setting` is a variable to set, as in "TZ=UTC".
pub fn check(setting: Str = "") -> CommandResult {
  run_command("{setting} --once calendar.json state")
}

// Starts a watcher. The long poll leaves it to events and timers to wake it.
pub fn watch(poll: Str = "24h") -> HostProcess {
  watcher = start_command("--poll {poll} calendar.json state")
  wait(1s)
  watcher
}

pub fn command_line(verb: Str, rest: Str) -> Text { "{verb} calendar.json state orders {rest}" }

// Gives a command that has to succeed, and returns its notices as in "03-02 MISSING -> excused: …".
pub fn give(verb: Str, rest: Str) -> List<Text> {
  outcome = run_command(command_line(verb, rest))
  expect outcome.exit_code == 0 and outcome.stderr == ""
  expect log_text().ends_with(outcome.stdout)
  outcome.stdout.lines().map(line => copy (line.cut_text(" orders 2027-").1 else line))
}
