// A round checks every folder, judges every feed and publishes the result.
part of watcher

// Feeds that share a folder share its listing. Each listing keeps its folder open, so a round holds
// no more than this many.
const max_listings = 64

pub data Round { board: Board, next_change: Moment? }

pub fn Watcher.run_round(edit self) -> Round {
  claim every feed in (old @calendar).feeds { was_checked(feed) }
  claim follows_listings(@book, old @book)
  claim if succeeds { @store.has_saved(@book) and @book.outbox.is_empty() }

  began = Clock.now()
  var problems = List<FolderProblem>(), changes = List<Moment>()
  var listings = Map<Text, Listing>(), awaited = Set<FileId>()
  var unsure = Map<Text, List<Arrival>>(), judge = Judge.new()

  // A file that matches several feeds goes to the first, so they're taken in the calendar's order.
  feeds = copy @calendar.feeds
  for feed in feeds {
    invariant follows_listings(@book, old @book)

    list_folders(feed, @book, edit listings)
    spec earlier = @book
    check = @check_feed(feed, listings, edit awaited, edit judge)

    // What earlier feeds' listings showed still stands.
    prove @book.builds_on(earlier)
    prove every delivery: Delivery {
      if earlier.declares_missing(old @book, delivery) { was_found_absent(@book, delivery) }
    }

    prove every delivery: Delivery {
      if earlier.verdict(delivery).is_satisfied()
          and not (old @book).verdict(delivery).is_satisfied() {
        was_found_good(@book, delivery)
      }
    }

    prove every delivery: Delivery {
      if @book.verdict(delivery).is_satisfied() and not earlier.verdict(delivery).is_satisfied() {
        was_found_good(@book, delivery)
      }
    }

    if judging.next_change(@book, feed, check) is some(moment) { changes.push(moment) }
    if check.folder_error is some(reason) {
      problems.push(FolderProblem { feed: feed.name, reason })
    }

    unsure[feed.name] = check.unsure
  }

  @store.commit(edit @book, @calendar.zone, edit @unprinted)
  board = reports.board(@calendar, @book, problems, unsure, began)
  @store.show(board.text)
  Round { board, next_change: changes.min() }
}

// Lists those of the feed's folders that the round has no listing of.
fn list_folders(feed: Feed, book: Ledger, edit listings: Map<Text, Listing>) {
  proved require are_by_path(listings)
  claim are_by_path(listings)

  wanted = feed.folders()
  if listings.size + wanted.count(folder => not listings.has(folder.display())) > max_listings {
    listings.clear()
  }

  for folder in wanted {
    if not listings.has(folder.display()) { listings[folder.display()] = folders.list(folder) }
  }

  // A file that's moved from now on may be found in neither folder. If it's an accepted one, a
  // smaller file would take its place for good. So it's looked for by name where it would go.
  if feed.moved_to is some(second) {
    edit listing = listings[second.display()]
    for name in judging.accepted_names(book, feed, listing.began) { listing.include(name) }
  }
}

// Judges the feed's deliveries by the listings of its folders.
fn Watcher.check_feed(
  edit self,
  feed: Feed,
  listings: Map<Text, Listing>,
  edit awaited: Set<FileId>,
  edit judge: Judge,
) -> Check {
  proved require are_by_path(listings)
  claim any folder in feed.folders() { listings.get(folder.display())?.began == result.began }
  claim every date: Date {
    if judging.is_expected(old @book, feed, feed.schedule.date_at(result.began), date) {
      judging.is_judged(@book, feed, result, date)
    }
  }

  // No file is passed over in either folder, even if the other can't be read.
  claim is_covered(feed.folder, old @book, feed, listings, result)
  claim if feed.moved_to is some(second) { is_covered(second, old @book, feed, listings, result) }

  claim every delivery: Delivery {
    if @book.declares_missing(old @book, delivery) {
      is_absent(@book, delivery, feed, listings, result)
    }
  }

  claim every delivery: Delivery {
    if @book.verdict(delivery).is_satisfied() and not (old @book).verdict(delivery).is_satisfied() {
      has_come(@book, delivery, feed, listings, result)
    }
  }

  // The check goes by its older listing. So a file that a move hides from both came after the check
  // began, and couldn't have counted yet. Files are looked at in the order that they're moved in.
  first = listings[feed.folder.display()]
  last = listings[(feed.moved_to else feed.folder).display()]
  began = min(first.began, last.began)
  dates = judging.open_dates(@book, feed, began)
  var check = @scan(first, began, feed, dates, edit awaited)
  if feed.moved_to is not none {
    check = check.join(@scan(last, began, feed, dates, edit awaited))
  }

  prove folders.covers(check, first, feed, dates)
  prove folders.covers(check, last, feed, dates)
  prove every date: Date {
    every sighting in check.sightings(date) {
      if sighting is :finished(file) {
        folders.is_complete(file, date, first, began, feed)
          or folders.is_complete(file, date, last, began, feed)
      }
    }
  }

  judge.judge_feed(edit @book, feed, check)

  prove every delivery: Delivery {
    if @book.declares_missing(old @book, delivery) {
      is_absent_from(feed.folder, @book, delivery, feed, listings, check)
    }
  }

  check
}

fn Watcher.scan(
  edit self,
  listing: Listing,
  began: Moment,
  feed: Feed,
  dates: Set<Date>,
  edit awaited: Set<FileId>,
) -> Check {
  proved require began <= listing.began
  claim identical(@book, old @book)
  claim result.began == began
  claim (result.folder_error is none) == listing.is_readable()
  claim folders.covers(result, listing, feed, dates)
  claim every date: Date {
    every sighting in result.sightings(date) {
      if sighting is :finished(file) { folders.is_complete(file, date, listing, began, feed) }
    }
  }

  edit scanner = @scanners.get_or_insert((feed.name, listing.path.display()), Scanner.new())
  scanner.check(listing, began, feed, dates, @hints.news_in(listing.path), edit awaited)
}
