// The watcher and its event loop, which waits until there's a reason to run a round or to serve a
// command.
part watcher/rounds, watcher/round_rules, watcher/serving

import io
import tasks
import time { Date }
import ./calendar { Calendar, CalendarFile, Feed }
import ./folders { Listing, Scanners }
import ./hints { Hints }
import ./inbox
import ./judging { Check, Judge }
import ./ledger { Ledger }
import ./reports { Board, FolderProblem }
import ./requests { Ending, Reply, Request }
import ./store { Store }
import ./tz { Tz }
import ./verdicts { Arrival, Delivery, FileId }
import ./zones

pub type Watcher {
  calendar: Calendar,
  own_tz: Tz?,  // this run's TZ, if the calendar's zone came from that
  store: Store,
  book: Ledger,
  hints: Hints,
  scanners: Scanners = Scanners.new(),
  unprinted: List<Text> = [],  // notices that are in the log
}
  claim @store.can_track(@book)
  claim every method { @book.builds_on(old @book) }

pub fn Watcher.open(file: CalendarFile, take store: Store) -> Watcher {
  proved require store.saved is none

  book = store.load()
  choice = zones.choose(file.zone, book.tz)
  calendar = Calendar.of(file, choice.zone)
  Watcher { calendar, own_tz: choice.own_tz, store, book, hints: Hints.open() }
}

// Has later runs go by this one's TZ, if its zone came from that. The next round saves it.
pub fn Watcher.keep_tz(edit self) {
  if @own_tz is some(first) { @book.keep_tz(first) }
}

// Runs rounds until the task is canceled, with at most `poll` between one and the next.
pub fn Watcher.watch(edit self, poll: Duration) {
  while not tasks.is_canceled() {
    // The watches begin before the listings, so that no file can come unseen between the two.
    @hints.follow(@calendar.feeds, @store.folder)

    // A listing that was cut short by a signal would look like a folder that can't be read.
    next_change = tasks.uncanceled(forever, () => @take_turn())
    pause = if next_change is some(moment) { min(poll, moment - Clock.now()) } else { poll }
    open_files = @scanners.open_files()
    _ = tasks.race(() => @await_news(pause), () => hints.await_close(open_files))
  }
}

// Returns when an event or a command calls for a round, or when the time is up.
fn Watcher.await_news(edit self, timeout: Duration) {
  if @hints.is_following(@store.folder) {
    @hints.wait(@calendar.feeds, timeout)
  } else {
    _ = tasks.race(() => @hints.wait(@calendar.feeds, timeout), () => inbox.poll(@store.folder))
  }
}

// Runs one round, which is a command's if one is waiting, and returns when the next is due. A round
// goes by the events that were read just before it, so a second command has to wait for the next.
fn Watcher.take_turn(edit self) -> Moment? {
  ending = @serve_command()
  var next_change: Moment? = none
  if ending is not some(:done | :unfinished(_)) {
    next_change = @run_round().next_change catch e {
      // A full disk may be just what's stopping the exports, so this is no time to give up.
      Log.line("can't save, and will try again: {e}")
      none
    }

    @print_notices()
  }

  if ending is none { next_change } else { Clock.now() }
}

fn Watcher.print_notices(edit self) {
  for notice in replace(edit @unprinted, []) { Console.print(notice) }
  _ = Stdout.flush()  // Whoever gave a command may stop the watcher as soon as it has answered.
}
