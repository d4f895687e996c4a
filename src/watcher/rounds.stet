// A round checks every folder, judges every feed and publishes the result.
part of watcher

// Feeds that share a folder share its listing. Each listing keeps its folder open, so a round holds
// no more than this many.
const max_listings = 64

pub data Round { board: Board, next_change: Moment? }

pub fn Watcher.run_round(edit self) -> Round {
  claim every feed in (old @calendar).feeds { was_checked(feed) }
  claim follows_listings(@book, old @book)
  claim if succeeds { @store.has_saved(@book) and @book.outbox.is_empty() }

  began = Clock.now()
  findings = @check_feeds()
  @store.commit(edit @book, @calendar.zone, edit @unprinted)
  board = reports.board(@calendar, @book, findings.problems, findings.unsure, began)
  @store.show(board.text)
  Round { board, next_change: findings.changes.min() }
}

// A file that matches several feeds goes to the first, so they're taken in the calendar's order.
fn Watcher.check_feeds(edit self) -> Findings {
  claim every feed in (old @calendar).feeds { was_checked(feed) }
  claim follows_listings(@book, old @book)

  var listings = Map<Text, Listing>(), awaited = Set<FileId>(), judge = Judge.new()
  var findings = Findings {}
  feeds = copy @calendar.feeds
  for feed in feeds {
    invariant follows_listings(@book, old @book)

    list_folders(feed, @book, edit listings)
    spec earlier = @book
    check = @check_feed(feed, listings, edit awaited, edit judge)
    findings.add(feed, check, @book)

    // What earlier feeds' listings showed still stands, and this feed's are added.
    prove @book.builds_on(earlier)
    prove absences_were_found(@book, old @book, earlier)
    prove good_files_were_found(@book, old @book, earlier)
    prove good_files_were_found(@book, earlier, @book)
  }

  findings
}

// What a round's checks found that isn't in the ledger.
type Findings {
  problems: List<FolderProblem> = [],
  unsure: Map<Text, List<Arrival>> = Map(),  // by the feeds' names
  changes: List<Moment> = [],                // when a verdict could change by itself
}

fn Findings.add(edit self, feed: Feed, check: Check, book: Ledger) {
  if check.folder_error is some(reason) {
    @problems.push(FolderProblem { feed: feed.name, reason })
  }

  @unsure[feed.name] = check.unsure
  if judging.next_change(book, feed, check) is some(moment) { @changes.push(moment) }
}

// Lists those of the feed's folders that the round has no listing of.
fn list_folders(feed: Feed, book: Ledger, edit listings: Map<Text, Listing>) {
  proved require are_by_path(listings)
  claim are_by_path(listings)

  wanted = feed.folders()
  if listings.size + wanted.count(folder => not listings.has(folder.display())) > max_listings {
    listings.clear()
  }

  for folder in wanted {
    if not listings.has(folder.display()) { listings[folder.display()] = folders.list(folder) }
  }

  // A file that's moved from now on may be found in neither folder. If it's an accepted one, a
  // smaller file would take its place for good. So it's looked for by name where it would go.
  if feed.moved_to is some(second) {
    edit listing = listings[second.display()]
    for name in judging.accepted_names(book, feed, listing.began) { listing.include(name) }
  }
}

// Judges the feed's deliveries by the listings of its folders.
fn Watcher.check_feed(
  edit self,
  feed: Feed,
  listings: Map<Text, Listing>,
  edit awaited: Set<FileId>,
  edit judge: Judge,
) -> Check {
  proved require are_by_path(listings)
  claim any folder in feed.folders() { listings.get(folder.display())?.began == result.began }
  claim every date: Date {
    if judging.is_expected(old @book, feed, feed.schedule.date_at(result.began), date) {
      judging.is_judged(@book, feed, result, date)
    }
  }

  // No file is passed over in either folder, even if the other can't be read.
  claim is_covered(feed.folder, old @book, feed, listings, result)
  claim if feed.moved_to is some(second) { is_covered(second, old @book, feed, listings, result) }

  claim every delivery: Delivery {
    if @book.declares_missing(old @book, delivery) {
      is_absent(@book, delivery, feed, listings, result)
    }
  }

  claim every delivery: Delivery {
    if @book.verdict(delivery).is_satisfied() and not (old @book).verdict(delivery).is_satisfied() {
      has_come(@book, delivery, feed, listings, result)
    }
  }

  // The check goes by its older listing. So a file that a move hides from both came after the check
  // began, and couldn't have counted yet. Files are looked at in the order that they're moved in.
  first = listings[feed.folder.display()]
  last = listings[(feed.moved_to else feed.folder).display()]
  began = min(first.began, last.began)
  dates = judging.open_dates(@book, feed, began)
  var check = @scanners.of(feed, first.path)
    .check(first, began, feed, dates, @hints.news_in(first.path), edit awaited)
  if feed.moved_to is not none {
    moved = @scanners.of(feed, last.path)
      .check(last, began, feed, dates, @hints.news_in(last.path), edit awaited)
    check = check.join(moved)
  }

  prove folders.covers(check, first, feed, dates)
  prove folders.covers(check, last, feed, dates)
  prove every date: Date {
    every sighting in check.sightings(date) {
      if sighting is :finished(file) {
        folders.is_complete(file, date, first, began, feed)
          or folders.is_complete(file, date, last, began, feed)
      }
    }
  }

  judge.judge_feed(edit @book, feed, check)

  prove every delivery: Delivery {
    if @book.declares_missing(old @book, delivery) {
      is_absent_from(feed.folder, @book, delivery, feed, listings, check)
    }
  }

  check
}
