// nevercame [--once] [--poll DURATION] CALENDAR STATE
import cli
import io
import settings
import sockets
import ./calendar { Calendar, CalendarFile }
import ./judging
import ./ledger { Ledger }
import ./store { DamagedLedger, InUse }
import ./watcher { Watcher }

// What's proved of a feed's check holds for the whole program, since nothing else gives a verdict
// or a day off.
claim never uses Ledger.judge except [judging.judge_feed]
claim never uses Ledger.set_entered except [judging.judge_feed]
claim never uses judging.judge_feed except [Watcher.check_feed]

// Reports which expected files are on time, late, too small or missing.
data Options {
  calendar: cli.File,  // the JSON file that lists the expected deliveries
  state: cli.File,     // the folder for board.txt, notices.log and the ledger
  once: Bool,          // check once, print the board and exit
  poll: Poll = 30s,    // the longest time between two checks of the folders
}

type Poll = Duration where it > 0s, "must be more than 0s"

// How long a round has to finish after a signal. One that's killed is finished by the next run.
const stop_grace = 10s

Options is cli.Cli {
  calendar as "CALENDAR", state as "STATE", poll as "--poll DURATION"
}

fn load_calendar() -> Calendar {
  Calendar.of(settings.load(() => {
    settings.read_json<CalendarFile>(cli.given<Options>().calendar.path())
  }))
}

fn check_once(edit watcher: Watcher) -> u8 {
  board = watcher.run_round().board
  io.write_stdout(board.text)
  if board.needs_attention { 1 } else { 0 }
}

fn run(options: Options) -> u8 {
  var watcher = Watcher.open(load_calendar(), options.state.path())
  if options.once { return check_once(edit watcher) }
  (_, received) =
    sockets.until_signal([:int, :term, :hup], stop_grace, () => watcher.watch(options.poll))
  if received is some(signal) { Signals.exit_with_signal(signal) }
  0
}

fn main() -> u8 {
  options = cli.read<Options>("nevercame") catch e { return cli.report(e) }
  state = options.state.path().display()
  run(options) catch e {
    match e {
      cli.Error(mistake) => cli.report(mistake)
      settings.Invalid(mistake) => io.report(2, "nevercame: {mistake}")
      InUse(_) => io.report(3, "nevercame: another nevercame is using {state}")
      DamagedLedger(_) => io.report(3, "nevercame: the ledger in {state} is damaged")
      io.Error(failure) => io.report(3, "nevercame: {failure}")
    }
  }
}
