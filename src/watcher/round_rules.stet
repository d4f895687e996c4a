// The terms that a round's claims are written in. None of this runs.
part of watcher

spec fn are_by_path(listings: Map<Text, Listing>) -> Bool {
  every path, listing in listings { listing.path.display() == path }
}

// Whether the check has looked at each name in the folder that has an open delivery's date.
spec fn is_covered(
  folder: Path,
  book: Ledger,
  feed: Feed,
  listings: Map<Text, Listing>,
  check: Check,
) -> Bool {
  listings.get(folder.display()) is some(listing)
    and listing.path.display() == folder.display()
    and folders.covers(check, listing, feed, judging.open_dates(book, feed, check.began))
}

spec fn was_checked(feed: Feed) -> Bool {
  any Watcher.check_feed(_, checked, _, _, _) returned _ { identical(checked, feed) }
}

// Whether each delivery that has become missing or good since then did so by a listing.
spec fn follows_listings(book: Ledger, earlier: Ledger) -> Bool {
  book.builds_on(earlier)
    and absences_were_found(book, earlier, book)
    and good_files_were_found(book, earlier, book)
}

// These two are about the deliveries that changed from one ledger to a later one, `until`.
spec fn absences_were_found(book: Ledger, from: Ledger, until: Ledger) -> Bool {
  every delivery: Delivery {
    if until.declares_missing(from, delivery) { was_found_absent(book, delivery) }
  }
}

spec fn good_files_were_found(book: Ledger, from: Ledger, until: Ledger) -> Bool {
  every delivery: Delivery {
    if until.verdict(delivery).is_satisfied() and not from.verdict(delivery).is_satisfied() {
      was_found_good(book, delivery)
    }
  }
}

spec fn was_found_absent(book: Ledger, delivery: Delivery) -> Bool {
  any Watcher.check_feed(_, feed, listings, _, _) returned check {
    is_absent(book, delivery, feed, listings, check)
  }
}

spec fn was_found_good(book: Ledger, delivery: Delivery) -> Bool {
  any Watcher.check_feed(_, feed, listings, _, _) returned check {
    has_come(book, delivery, feed, listings, check)
  }
}

// Whether the delivery's file is absent from the feed's own folder, and from any `moved_to`.
spec fn is_absent(
  book: Ledger,
  delivery: Delivery,
  feed: Feed,
  listings: Map<Text, Listing>,
  check: Check,
) -> Bool {
  delivery.feed == feed.name
    and is_absent_from(feed.folder, book, delivery, feed, listings, check)
    and if feed.moved_to is some(second) {
      is_absent_from(second, book, delivery, feed, listings, check)
    }
}

// Whether the folder was listed after the delivery's deadline, and each name in it that has the
// delivery's date was looked at and ruled out.
spec fn is_absent_from(
  folder: Path,
  book: Ledger,
  delivery: Delivery,
  feed: Feed,
  listings: Map<Text, Listing>,
  check: Check,
) -> Bool {
  deadline = feed.schedule.deadline(delivery.date)
  listings.get(folder.display()) is some(listing)
    and listing.path.display() == folder.display()
    and listing.is_readable()
    and listing.began > deadline
    and every name in listing.names() {
      if feed.pattern.date_in(name) == delivery.date {
        folders.was_no_file(name) or any sighting in check.sightings(delivery.date) {
          sighting.may_be_of(name) and book.rules_out(sighting, delivery, deadline)
        }
      }
    }
}

// Whether the delivery's file is a complete one in one of the feed's folders, with the delivery's
// date in its name.
spec fn has_come(
  book: Ledger,
  delivery: Delivery,
  feed: Feed,
  listings: Map<Text, Listing>,
  check: Check,
) -> Bool {
  delivery.feed == feed.name
    and book.verdict(delivery).file() is some(file)
    and file.size >= feed.sizes.min_bytes
    and any sighting in check.sightings(delivery.date) {
      sighting is :finished(seen)
        and sighting.is_finished(file)
        and seen.date == delivery.date
        and (is_complete_in(feed.folder, seen, feed, listings, check)
          or (feed.moved_to is some(second)
            and is_complete_in(second, seen, feed, listings, check)))
    }
}

spec fn is_complete_in(
  folder: Path,
  file: Arrival,
  feed: Feed,
  listings: Map<Text, Listing>,
  check: Check,
) -> Bool {
  listings.get(folder.display()) is some(listing)
    and listing.path.display() == folder.display()
    and check.began <= listing.began
    and folders.is_complete(file, file.date, listing, check.began, feed)
}
