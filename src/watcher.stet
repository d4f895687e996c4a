// The watcher works in rounds. Each checks every folder, judges every feed and publishes the
// result.
import io
import tasks
import time { Date }
import ./calendar { Calendar, Feed }
import ./folders { Listing, Scanner }
import ./hints { Hints }
import ./inbox
import ./judging { Check }
import ./ledger { Ledger }
import ./reports { Board, FolderProblem }
import ./requests { Ending, Reply, Request }
import ./store { Store }
import ./verdicts { Arrival, Delivery, FileId }

// Feeds that share a folder share its listing. Each listing keeps its folder open, so a round holds
// no more than this many.
const max_listings = 64

pub type Watcher {
  calendar: Calendar,
  store: Store,
  book: Ledger,
  hints: Hints,
  scanners: Map<Text, Scanner> = Map(),  // by the feed's name
  unprinted: List<Text> = [],            // notices that are in the log
}
  claim @store.can_track(@book)
  claim every method { @book.builds_on(old @book) }

pub data Round { board: Board, next_change: Moment? }

pub fn Watcher.open(take calendar: Calendar, take store: Store) -> Watcher {
  proved require store.saved is none

  book = store.load()
  Watcher { calendar, store, book, hints: Hints.open() }
}

// Runs rounds until the task is canceled, with at most `poll` between one and the next.
pub fn Watcher.watch(edit self, poll: Duration) {
  while not tasks.is_canceled() {
    // The watches begin before the listings, so that no file can come unseen between the two.
    @hints.follow(@calendar.feeds, @store.folder)

    // A listing that was cut short by a signal would look like a folder that can't be read.
    next_change = tasks.uncanceled(forever, () => @take_turn())
    pause = if next_change is some(moment) { min(poll, moment - Clock.now()) } else { poll }
    if @hints.is_following(@store.folder) {
      @hints.wait(@calendar.feeds, pause)
    } else {
      _ = tasks.race(() => @hints.wait(@calendar.feeds, pause), () => inbox.poll(@store.folder))
    }
  }
}

// Runs one round, which is a command's if one is waiting, and returns when the next is due. A round
// goes by the events that were read just before it, so a second command has to wait for the next.
fn Watcher.take_turn(edit self) -> Moment? {
  ending = @serve_command()
  var next_change: Moment? = none
  if ending is not some(:done | :unfinished(_)) {
    next_change = @run_round().next_change catch e {
      // A full disk may be just what's stopping the exports, so this is no time to give up.
      Log.line("can't save, and will try again: {e}")
      none
    }

    @print_notices()
  }

  if ending is none { next_change } else { Clock.now() }
}

// Returns none if no command was waiting.
fn Watcher.serve_command(edit self) -> Ending? {
  taken = try (inbox.take_next(@store.folder) catch e {
    Log.line("can't look for commands: {e}")
    none
  })

  reply = @carry_out(taken.request)
  @print_notices()
  taken.answer(reply) catch e { Log.line("can't answer a command: {e}") }
  reply.ending
}

fn Watcher.print_notices(edit self) {
  for notice in replace(edit @unprinted, []) { Console.print(notice) }
  _ = Stdout.flush()  // Whoever gave a command may stop the watcher as soon as it has answered.
}

// Makes an operator's change, and then runs a round.
pub fn Watcher.carry_out(edit self, request: Request) -> Reply {
  // It's only done once the change is saved, a check has followed, and no notice is still owed.
  claim if result.ending is :done {
    Watcher.run_round returned _ and @store.has_saved(@book) and @book.outbox.is_empty()
  }

  // A command that's refused or can't be saved leaves nothing for a later round to save.
  claim if result.ending is :refused(_) | :not_saved(_) | :maybe_saved(_) {
    identical(@book, old @book)
  }

  claim if result.ending is :refused(_) {
    Store.save never called and Watcher.run_round never called
  }

  // The change is made to a copy, so that no later round can save one that has failed.
  var signed = copy @book
  request.apply(edit signed, @calendar, Clock.now()) catch e {
    return Reply { ending: :refused(e.why) }
  }

  @store.save(signed) catch e { return Reply { ending: @take_back(e) } }
  @book = signed
  ending: Ending = {
    _ = @run_round()
    Ending.done
  } catch e {
    Ending.unfinished("{e}")
  }

  Reply { ending, notices: @unprinted }
}

// Only a failure of an unknown kind can come after the ledger's file was replaced.
fn Watcher.take_back(edit self, failure: io.Error) -> Ending {
  if failure.reason == :other {
    @store.save(@book) catch _ { return :maybe_saved("{failure}") }
  }

  :not_saved("{failure}")
}

pub fn Watcher.run_round(edit self) -> Round {
  claim every feed in (old @calendar).feeds { was_checked(feed) }
  claim follows_listings(@book, old @book)
  claim if succeeds { @store.has_saved(@book) and @book.outbox.is_empty() }

  began = Clock.now()
  var problems = List<FolderProblem>(), changes = List<Moment>()
  var listings = Map<Text, Listing>(), awaited = Set<FileId>()
  var unsure = Map<Text, List<Arrival>>()

  // A file that matches several feeds goes to the first, so they're taken in the calendar's order.
  feeds = copy @calendar.feeds
  for feed in feeds {
    invariant follows_listings(@book, old @book)
    invariant every folder, listed in listings { listed.path.display() == folder }

    folder = feed.folder.display()
    if not listings.has(folder) {
      if listings.size == max_listings { listings.clear() }
      listings[folder] = folders.list(feed.folder)
    }

    check = @check_feed(feed, listings[folder], edit awaited)
    if judging.next_change(@book, feed, check) is some(moment) { changes.push(moment) }
    if check.outcome is :failed(reason) { problems.push(FolderProblem { feed: feed.name, reason }) }
    unsure[feed.name] = check.unsure
  }

  @store.commit(edit @book, @calendar.zone, edit @unprinted)
  board = reports.board(@calendar, @book, problems, unsure, began)
  @store.show(board.text)
  Round { board, next_change: changes.min() }
}

// Judges the feed's deliveries by a listing of its folder.
fn Watcher.check_feed(edit self, feed: Feed, listing: Listing, edit awaited: Set<FileId>) -> Check {
  proved require listing.path.display() == feed.folder.display()
  spec today = feed.schedule.date_at(listing.began)
  claim result.began == listing.began
  claim every date: Date {
    if judging.is_expected(old @book, feed, today, date) {
      judging.is_judged(@book, feed, result, date)
    }
  }

  claim every delivery: Delivery {
    if @book.declares_missing(old @book, delivery) {
      is_absent(@book, delivery, feed, listing, result)
    }
  }

  claim every delivery: Delivery {
    if @book.verdict(delivery).is_satisfied() and not (old @book).verdict(delivery).is_satisfied() {
      has_come(@book, delivery, feed, listing, result)
    }
  }

  dates = judging.open_dates(@book, feed, listing.began)
  edit scanner = @scanners.get_or_insert(feed.name, Scanner.new())
  check = scanner.check(listing, feed, dates, @hints.news_in(feed.folder), edit awaited)
  judging.judge_feed(edit @book, feed, check)
  check
}

spec fn was_checked(feed: Feed) -> Bool {
  any Watcher.check_feed(_, checked, _, _) returned _ { identical(checked, feed) }
}

// Whether each delivery that has become missing or good since then did so by a listing.
spec fn follows_listings(book: Ledger, earlier: Ledger) -> Bool {
  book.builds_on(earlier) and every delivery: Delivery {
    (not book.declares_missing(earlier, delivery)
        or any Watcher.check_feed(_, feed, listing, _) returned check {
          is_absent(book, delivery, feed, listing, check)
        })
      and (not book.verdict(delivery).is_satisfied()
        or earlier.verdict(delivery).is_satisfied()
        or any Watcher.check_feed(_, feed, listing, _) returned check {
          has_come(book, delivery, feed, listing, check)
        })
  }
}

// Whether the feed's own folder was listed after the delivery's deadline, and each name in it that
// has the delivery's date was looked at and ruled out.
spec fn is_absent(
  book: Ledger,
  delivery: Delivery,
  feed: Feed,
  listing: Listing,
  check: Check,
) -> Bool {
  deadline = feed.schedule.deadline(delivery.date)
  delivery.feed == feed.name
    and listing.path.display() == feed.folder.display()
    and listing.is_readable()
    and listing.began > deadline
    and every name in listing.names() {
      if feed.pattern.date_in(name) == delivery.date {
        folders.was_no_file(name) or any sighting in check.sightings(delivery.date) {
          sighting.may_be_of(name) and book.rules_out(sighting, delivery, deadline)
        }
      }
    }
}

// Whether the delivery's file is a complete one in the feed's own folder, with the delivery's date
// in its name.
spec fn has_come(
  book: Ledger,
  delivery: Delivery,
  feed: Feed,
  listing: Listing,
  check: Check,
) -> Bool {
  delivery.feed == feed.name
    and listing.path.display() == feed.folder.display()
    and book.verdict(delivery).file() is some(file)
    and file.size >= feed.sizes.min_bytes
    and any sighting in check.sightings(delivery.date) {
      sighting is :finished(seen)
        and sighting.is_finished(file)
        and folders.is_complete(seen, delivery.date, listing, feed)
    }
}
