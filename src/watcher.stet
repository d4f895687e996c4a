// The watcher works in rounds. Each checks every folder, judges every feed and publishes the
// result.
import io
import tasks
import time { Date }
import ./calendar { Calendar, CalendarFile, Feed }
import ./folders { Listing, Scanner }
import ./hints { Hints }
import ./inbox
import ./judging { Check, Judge }
import ./ledger { Ledger }
import ./reports { Board, FolderProblem }
import ./requests { Ending, Reply, Request }
import ./store { Store }
import ./tz { Tz }
import ./verdicts { Arrival, Delivery, FileId }

// Feeds that share a folder share its listing. Each listing keeps its folder open, so a round holds
// no more than this many.
const max_listings = 64

pub type Watcher {
  calendar: Calendar,
  store: Store,
  book: Ledger,
  hints: Hints,
  scanners: Map<(Text, Text), Scanner> = Map(),  // by the feed's name and the folder's path
  unprinted: List<Text> = [],                    // notices that are in the log
}
  claim @store.can_track(@book)
  claim every method { @book.builds_on(old @book) }

pub data Round { board: Board, next_change: Moment? }

// A TZ that it keeps is saved with the first verdicts that go by it.
pub fn Watcher.open(file: CalendarFile, take store: Store, may_keep_tz: Bool) -> Watcher {
  proved require store.saved is none

  var book = store.load()
  calendar = Calendar.of(file, book.tz)
  if may_keep_tz and file.zone is none { book.keep_tz(Tz.of_this_run()) }
  Watcher { calendar, store, book, hints: Hints.open() }
}

// Runs rounds until the task is canceled, with at most `poll` between one and the next.
pub fn Watcher.watch(edit self, poll: Duration) {
  while not tasks.is_canceled() {
    // The watches begin before the listings, so that no file can come unseen between the two.
    @hints.follow(@calendar.feeds, @store.folder)

    // A listing that was cut short by a signal would look like a folder that can't be read.
    next_change = tasks.uncanceled(forever, () => @take_turn())
    pause = if next_change is some(moment) { min(poll, moment - Clock.now()) } else { poll }
    var open_files = List<Path>()
    for _, scanner in @scanners { open_files.extend(scanner.open_files) }
    _ = tasks.race(() => @await_news(pause), () => hints.await_close(open_files))
  }
}

// Returns when an event or a command calls for a round, or when the time is up.
fn Watcher.await_news(edit self, timeout: Duration) {
  if @hints.is_following(@store.folder) {
    @hints.wait(@calendar.feeds, timeout)
  } else {
    _ = tasks.race(() => @hints.wait(@calendar.feeds, timeout), () => inbox.poll(@store.folder))
  }
}

// Runs one round, which is a command's if one is waiting, and returns when the next is due. A round
// goes by the events that were read just before it, so a second command has to wait for the next.
fn Watcher.take_turn(edit self) -> Moment? {
  ending = @serve_command()
  var next_change: Moment? = none
  if ending is not some(:done | :unfinished(_)) {
    next_change = @run_round().next_change catch e {
      // A full disk may be just what's stopping the exports, so this is no time to give up.
      Log.line("can't save, and will try again: {e}")
      none
    }

    @print_notices()
  }

  if ending is none { next_change } else { Clock.now() }
}

// Returns none if no command was waiting.
fn Watcher.serve_command(edit self) -> Ending? {
  taken = try (inbox.take_next(@store.folder) catch e {
    Log.line("can't look for commands: {e}")
    none
  })

  reply = @carry_out(taken.request)
  @print_notices()
  taken.answer(reply) catch e { Log.line("can't answer a command: {e}") }
  reply.ending
}

fn Watcher.print_notices(edit self) {
  for notice in replace(edit @unprinted, []) { Console.print(notice) }
  _ = Stdout.flush()  // Whoever gave a command may stop the watcher as soon as it has answered.
}

// Makes an operator's change, and then runs a round.
pub fn Watcher.carry_out(edit self, request: Request) -> Reply {
  // It's only done once the change is saved, a check has followed, and no notice is still owed.
  claim if result.ending is :done {
    Watcher.run_round returned _ and @store.has_saved(@book) and @book.outbox.is_empty()
  }

  // A command that's refused or can't be saved leaves nothing for a later round to save.
  claim if result.ending is :refused(_) | :not_saved(_) | :maybe_saved(_) {
    identical(@book, old @book)
  }

  claim if result.ending is :refused(_) {
    Store.save never called and Watcher.run_round never called
  }

  // The change is made to a copy, so that no later round can save one that has failed.
  var signed = copy @book
  request.apply(edit signed, @calendar, Clock.now()) catch e {
    return Reply { ending: :refused(e.why) }
  }

  @store.save(signed) catch e { return Reply { ending: @take_back(e) } }
  @book = signed
  ending: Ending = {
    _ = @run_round()
    Ending.done
  } catch e {
    Ending.unfinished("{e}")
  }

  Reply { ending, notices: @unprinted }
}

// Only a failure of an unknown kind can come after the ledger's file was replaced.
fn Watcher.take_back(edit self, failure: io.Error) -> Ending {
  if failure.reason == :other {
    @store.save(@book) catch _ { return :maybe_saved("{failure}") }
  }

  :not_saved("{failure}")
}

pub fn Watcher.run_round(edit self) -> Round {
  claim every feed in (old @calendar).feeds { was_checked(feed) }
  claim follows_listings(@book, old @book)
  claim if succeeds { @store.has_saved(@book) and @book.outbox.is_empty() }

  began = Clock.now()
  var problems = List<FolderProblem>(), changes = List<Moment>()
  var listings = Map<Text, Listing>(), awaited = Set<FileId>()
  var unsure = Map<Text, List<Arrival>>(), judge = Judge.new()

  // A file that matches several feeds goes to the first, so they're taken in the calendar's order.
  feeds = copy @calendar.feeds
  for feed in feeds {
    invariant follows_listings(@book, old @book)

    list_folders(feed, @book, edit listings)
    spec earlier = @book
    check = @check_feed(feed, listings, edit awaited, edit judge)

    // What earlier feeds' listings showed still stands.
    prove @book.builds_on(earlier)
    prove every delivery: Delivery {
      if earlier.declares_missing(old @book, delivery) { was_found_absent(@book, delivery) }
    }

    prove every delivery: Delivery {
      if earlier.verdict(delivery).is_satisfied()
          and not (old @book).verdict(delivery).is_satisfied() {
        was_found_good(@book, delivery)
      }
    }

    prove every delivery: Delivery {
      if @book.verdict(delivery).is_satisfied() and not earlier.verdict(delivery).is_satisfied() {
        was_found_good(@book, delivery)
      }
    }

    if judging.next_change(@book, feed, check) is some(moment) { changes.push(moment) }
    if check.folder_error is some(reason) {
      problems.push(FolderProblem { feed: feed.name, reason })
    }

    unsure[feed.name] = check.unsure
  }

  @store.commit(edit @book, @calendar.zone, edit @unprinted)
  board = reports.board(@calendar, @book, problems, unsure, began)
  @store.show(board.text)
  Round { board, next_change: changes.min() }
}

spec fn are_by_path(listings: Map<Text, Listing>) -> Bool {
  every path, listing in listings { listing.path.display() == path }
}

// Lists those of the feed's folders that the round has no listing of.
fn list_folders(feed: Feed, book: Ledger, edit listings: Map<Text, Listing>) {
  proved require are_by_path(listings)
  claim are_by_path(listings)

  wanted = feed.folders()
  if listings.size + wanted.count(folder => not listings.has(folder.display())) > max_listings {
    listings.clear()
  }

  for folder in wanted {
    if not listings.has(folder.display()) { listings[folder.display()] = folders.list(folder) }
  }

  // A file that's moved from now on may be found in neither folder. If it's an accepted one, a
  // smaller file would take its place for good. So it's looked for by name where it would go.
  if feed.moved_to is some(second) {
    edit listing = listings[second.display()]
    for name in judging.accepted_names(book, feed, listing.began) { listing.include(name) }
  }
}

// Judges the feed's deliveries by the listings of its folders.
fn Watcher.check_feed(
  edit self,
  feed: Feed,
  listings: Map<Text, Listing>,
  edit awaited: Set<FileId>,
  edit judge: Judge,
) -> Check {
  proved require are_by_path(listings)
  claim any folder in feed.folders() { listings.get(folder.display())?.began == result.began }
  claim every date: Date {
    if judging.is_expected(old @book, feed, feed.schedule.date_at(result.began), date) {
      judging.is_judged(@book, feed, result, date)
    }
  }

  // No file is passed over in either folder, even if the other can't be read.
  claim is_covered(feed.folder, old @book, feed, listings, result)
  claim if feed.moved_to is some(second) { is_covered(second, old @book, feed, listings, result) }

  claim every delivery: Delivery {
    if @book.declares_missing(old @book, delivery) {
      is_absent(@book, delivery, feed, listings, result)
    }
  }

  claim every delivery: Delivery {
    if @book.verdict(delivery).is_satisfied() and not (old @book).verdict(delivery).is_satisfied() {
      has_come(@book, delivery, feed, listings, result)
    }
  }

  // The check goes by its older listing. So a file that a move hides from both came after the check
  // began, and couldn't have counted yet. Files are looked at in the order that they're moved in.
  first = listings[feed.folder.display()]
  last = listings[(feed.moved_to else feed.folder).display()]
  began = min(first.began, last.began)
  dates = judging.open_dates(@book, feed, began)
  var check = @scan(first, began, feed, dates, edit awaited)
  if feed.moved_to is not none {
    check = check.join(@scan(last, began, feed, dates, edit awaited))
  }

  prove folders.covers(check, first, feed, dates)
  prove folders.covers(check, last, feed, dates)
  prove every date: Date {
    every sighting in check.sightings(date) {
      if sighting is :finished(file) {
        folders.is_complete(file, date, first, began, feed)
          or folders.is_complete(file, date, last, began, feed)
      }
    }
  }

  judge.judge_feed(edit @book, feed, check)

  prove every delivery: Delivery {
    if @book.declares_missing(old @book, delivery) {
      is_absent_from(feed.folder, @book, delivery, feed, listings, check)
    }
  }

  check
}

fn Watcher.scan(
  edit self,
  listing: Listing,
  began: Moment,
  feed: Feed,
  dates: Set<Date>,
  edit awaited: Set<FileId>,
) -> Check {
  proved require began <= listing.began
  claim identical(@book, old @book)
  claim result.began == began
  claim (result.folder_error is none) == listing.is_readable()
  claim folders.covers(result, listing, feed, dates)
  claim every date: Date {
    every sighting in result.sightings(date) {
      if sighting is :finished(file) { folders.is_complete(file, date, listing, began, feed) }
    }
  }

  edit scanner = @scanners.get_or_insert((feed.name, listing.path.display()), Scanner.new())
  scanner.check(listing, began, feed, dates, @hints.news_in(listing.path), edit awaited)
}

// Whether the check has looked at each name in the folder that has an open delivery's date.
spec fn is_covered(
  folder: Path,
  book: Ledger,
  feed: Feed,
  listings: Map<Text, Listing>,
  check: Check,
) -> Bool {
  listings.get(folder.display()) is some(listing)
    and listing.path.display() == folder.display()
    and folders.covers(check, listing, feed, judging.open_dates(book, feed, check.began))
}

spec fn was_checked(feed: Feed) -> Bool {
  any Watcher.check_feed(_, checked, _, _, _) returned _ { identical(checked, feed) }
}

// Whether each delivery that has become missing or good since then did so by a listing.
spec fn follows_listings(book: Ledger, earlier: Ledger) -> Bool {
  book.builds_on(earlier) and every delivery: Delivery {
    (not book.declares_missing(earlier, delivery) or was_found_absent(book, delivery))
      and (not book.verdict(delivery).is_satisfied()
        or earlier.verdict(delivery).is_satisfied()
        or was_found_good(book, delivery))
  }
}

spec fn was_found_absent(book: Ledger, delivery: Delivery) -> Bool {
  any Watcher.check_feed(_, feed, listings, _, _) returned check {
    is_absent(book, delivery, feed, listings, check)
  }
}

spec fn was_found_good(book: Ledger, delivery: Delivery) -> Bool {
  any Watcher.check_feed(_, feed, listings, _, _) returned check {
    has_come(book, delivery, feed, listings, check)
  }
}

// Whether the delivery's file is absent from the feed's own folder, and from any `moved_to`.
spec fn is_absent(
  book: Ledger,
  delivery: Delivery,
  feed: Feed,
  listings: Map<Text, Listing>,
  check: Check,
) -> Bool {
  delivery.feed == feed.name
    and is_absent_from(feed.folder, book, delivery, feed, listings, check)
    and if feed.moved_to is some(second) {
      is_absent_from(second, book, delivery, feed, listings, check)
    }
}

// Whether the folder was listed after the delivery's deadline, and each name in it that has the
// delivery's date was looked at and ruled out.
spec fn is_absent_from(
  folder: Path,
  book: Ledger,
  delivery: Delivery,
  feed: Feed,
  listings: Map<Text, Listing>,
  check: Check,
) -> Bool {
  deadline = feed.schedule.deadline(delivery.date)
  listings.get(folder.display()) is some(listing)
    and listing.path.display() == folder.display()
    and listing.is_readable()
    and listing.began > deadline
    and every name in listing.names() {
      if feed.pattern.date_in(name) == delivery.date {
        folders.was_no_file(name) or any sighting in check.sightings(delivery.date) {
          sighting.may_be_of(name) and book.rules_out(sighting, delivery, deadline)
        }
      }
    }
}

// Whether the delivery's file is a complete one in one of the feed's folders, with the delivery's
// date in its name.
spec fn has_come(
  book: Ledger,
  delivery: Delivery,
  feed: Feed,
  listings: Map<Text, Listing>,
  check: Check,
) -> Bool {
  delivery.feed == feed.name
    and book.verdict(delivery).file() is some(file)
    and file.size >= feed.sizes.min_bytes
    and any sighting in check.sightings(delivery.date) {
      sighting is :finished(seen)
        and sighting.is_finished(file)
        and seen.date == delivery.date
        and (is_complete_in(feed.folder, seen, feed, listings, check)
          or (feed.moved_to is some(second)
            and is_complete_in(second, seen, feed, listings, check)))
    }
}

spec fn is_complete_in(
  folder: Path,
  file: Arrival,
  feed: Feed,
  listings: Map<Text, Listing>,
  check: Check,
) -> Bool {
  listings.get(folder.display()) is some(listing)
    and listing.path.display() == folder.display()
    and check.began <= listing.began
    and folders.is_complete(file, file.date, listing, check.began, feed)
}
