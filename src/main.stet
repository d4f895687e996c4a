// nevercame [--once] [--poll DURATION] CALENDAR STATE
// nevercame excuse CALENDAR STATE FEED DATES REASON
// nevercame accept [--usual] CALENDAR STATE FEED DATES REASON
// nevercame undo CALENDAR STATE FEED DATES
import cli
import io
import settings
import sockets
import system
import ./calendar { CalendarFile }
import ./commands { Command, Places }
import ./inbox
import ./judging { Judge }
import ./ledger { Ledger }
import ./requests { Reply, Request }
import ./store { DamagedLedger, InUse, Store }
import ./watcher { Watcher }
import ./zones

// What's proved of a feed's check holds for the whole program, since nothing else gives a verdict
// or a day off.
claim never uses Ledger.judge except [Judge.judge_feed]
claim never uses Ledger.set_entered except [Judge.judge_feed]
claim never uses Judge.judge_feed except [Watcher.check_feed]
claim never uses Ledger.sign except [Request.apply]

// Reports which expected files are on time, late, too small or missing.
// A command's DATES is one date, or FIRST..LAST.
data Options {
  calendar: cli.File?,  // the JSON file that lists the expected deliveries
  state: cli.File?,     // the folder for board.txt, notices.log and the ledger
  once: Bool,           // check once, print the board and exit
  poll: Poll = 30s,     // the longest time between two checks of the folders
  command: Command?,
} where command is none or not once, "--once doesn't go with a command"

type Poll = Duration where it > 0s, "must be more than 0s"

// How long a round has to finish after a signal. One that's killed is finished by the next run.
const stop_grace = 10s

Options is cli.Cli {
  calendar as "CALENDAR", state as "STATE", poll as "--poll DURATION", command as "COMMAND"
}

// A command has its own CALENDAR and STATE.
fn Options.places(self) -> Places {
  if @command is some(command) { return command.places() }
  (some(calendar_file), some(state_folder)) = (@calendar, @state)
    else fail cli.invalid("nevercame", "too few arguments for CALENDAR STATE: expected 2")
  Places { calendar: calendar_file.path(), state: state_folder.path() }
}

fn load_calendar() -> CalendarFile {
  settings.load(() => settings.read_json<CalendarFile>(cli.given<Options>().places().calendar))
}

fn check_once(edit watcher: Watcher) -> u8 {
  board = watcher.run_round().board
  io.write_stdout(board.text)
  if board.needs_attention { 1 } else { 0 }
}

fn sign_off(request: Request, folder: Path) -> u8 {
  if not store.has_ledger(folder) {
    return complain(3, "there's no ledger in {folder.display()}")
  }

  reply = match inbox.await_turn(folder, request) {
    :over(answer) => answer
    :own(opened) => {
      // The calendar is only read here, since a running watcher goes by the one that it has.
      var watcher = Watcher.open(load_calendar(), opened)
      watcher.carry_out(request)
    }
  }

  report(reply)
}

fn report(reply: Reply) -> u8 {
  io.write_stdout(reply.notices.map(line => "{line}\n").join("")) catch e {
    return complain(3, "the change is saved, but its notices can't be printed: {e}")
  }

  match reply.ending {
    :done => 0
    :refused(why) => complain(2, why)
    :not_saved(why) => complain(3, "nothing was changed: {why}")
    :maybe_saved(why) => complain(3, "the change may or may not be saved: {why}")
    :unfinished(why) => complain(3, "the change is saved, but the check after it failed: {why}")
  }
}

fn complain(code: u8, message: Str) -> u8 {
  io.report(code, "nevercame: {system.unquoted_line(message)}")
}

fn run(options: Options, folder: Path) -> u8 {
  if options.command is some(command) { return sign_off(command.request(), folder) }
  file = load_calendar()
  zones.check_early(file.zone, folder)
  var watcher = Watcher.open(file, Store.open(folder))
  watcher.keep_tz()  // A command doesn't, since it may be given from anyone's shell.
  if options.once { return check_once(edit watcher) }
  (_, received) =
    sockets.until_signal([:int, :term, :hup], stop_grace, () => watcher.watch(options.poll))
  if received is some(signal) { Signals.exit_with_signal(signal) }
  0
}

fn main() -> u8 {
  options = cli.read<Options>("nevercame") catch e { return cli.report(e) }
  folder = options.places().state catch e { return cli.report(e) }
  state = folder.display()
  run(options, folder) catch e {
    match e {
      cli.Error(mistake) => cli.report(mistake)
      settings.Invalid(mistake) => io.report(2, "nevercame: {mistake}")
      InUse(_) => io.report(3, "nevercame: another nevercame is using {state}")
      DamagedLedger(_) => io.report(3, "nevercame: the ledger in {state} is damaged")
      io.Error(failure) => io.report(3, "nevercame: {failure}")
    }
  }
}
