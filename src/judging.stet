// Judges all of a feed's deliveries against one check of its folders.
import time { Date }
import ./calendar { Feed }
import ./history { History }
import ./ledger { Ledger, Span }
import ./verdicts { Arrival, Case, Delivery, Evidence, Sighting }

// A direct check of a feed's folders.
pub data Check {
  began: Moment,                               // read before the folders are
  by_date: Map<Date, List<Sighting>> = Map(),  // what's in the folders that could be listed
  folder_error: Text? = none,                  // what went wrong, if one couldn't
  next_settled: Moment? = none,                // when the next settling file will be finished
  unsure: List<Arrival> = [],                  // the settling files that may still be open
}

pub spec fn Check.sightings(self, date: Date) -> [Sighting] {
  if @by_date.get(date) is some(found) { found } else { [] }
}

// Adds the check of the feed's second folder, which began at the same time. The files are left in
// the order of their names, as in one folder, so that a move can't change which of them wins a tie.
pub fn Check.join(take self, other: Check) -> Check {
  claim result.began == @began
  claim (result.folder_error is none) == (@folder_error is none and other.folder_error is none)

  // No file is lost or made up, even if one of the folders can't be read.
  claim every date: Date {
    every sighting: Sighting {
      result.sightings(date).has(sighting)
        == (@sightings(date).has(sighting) or other.sightings(date).has(sighting))
    }
  }

  Check {
    began: @began,
    by_date: join_sightings(take @by_date, other.by_date),
    folder_error: @folder_error else other.folder_error,
    next_settled: [@next_settled, other.next_settled].filter_map(moment => moment).min(),
    unsure: (@unsure + other.unsure).sorted_by(file => file.name[..]),
  }
}

spec fn has_sighting(by_date: Map<Date, List<Sighting>>, date: Date, sighting: Sighting) -> Bool {
  by_date.get(date) is some(found) and found.has(sighting)
}

fn join_sightings(
  take by_date: Map<Date, List<Sighting>>,
  more: Map<Date, List<Sighting>>,
) -> Map<Date, List<Sighting>> {
  claim every date: Date {
    every sighting: Sighting {
      has_sighting(result, date, sighting)
        == (has_sighting(old by_date, date, sighting) or has_sighting(more, date, sighting))
    }
  }

  for date, found in more {
    invariant every other: Date {
      every sighting: Sighting {
        has_sighting(by_date, other, sighting)
          == (has_sighting(old by_date, other, sighting)
            or (not _rest.has(other) and has_sighting(more, other, sighting)))
      }
    }

    edit joined = by_date.get_or_insert(date, [])
    joined.extend(found)
    joined.sort_by(sighting => sighting.name() else "")
  }

  by_date
}

// Whether a check on `today` has to judge this date. That's each working day from the feed's first
// to the next one after today, unless it has gone by as a day off.
pub spec fn is_expected(book: Ledger, feed: Feed, today: Date, date: Date) -> Bool {
  date >= feed.schedule.from
    and feed.schedule.works_on(date)
    and not book.was_day_off(Delivery { feed: feed.name, date })
    and every between: Date {
      not (today < between < date and feed.schedule.works_on(between))
    }
}

// Returns the feed's deliveries from its first to the next working day's, whose file may come
// early.
pub fn deliveries(book: Ledger, feed: Feed, now: Moment) -> List<Delivery> {
  spec today = feed.schedule.date_at(now)
  claim every delivery: Delivery {
    result.has(delivery)
      == (delivery.feed == feed.name and is_expected(book, feed, today, delivery.date))
  }

  schedule = feed.schedule
  last = schedule.working_day_after(schedule.date_at(now))
  dates = schedule.from.through(last)
    .filter(date => schedule.expects(date))
    .filter(date => not book.was_day_off(Delivery { feed: feed.name, date }))
  prove every date: Date { dates.has(date) == is_expected(book, feed, today, date) }
  dates.map(date => Delivery { feed: feed.name, date })
}

// Returns the dates whose files a check has to look at.
pub fn open_dates(book: Ledger, feed: Feed, now: Moment) -> Set<Date> {
  spec today = feed.schedule.date_at(now)
  claim every date: Date {
    result.has(date)
      == (is_expected(book, feed, today, date)
        and not book.verdict(Delivery { feed: feed.name, date }).is_satisfied())
  }

  open = deliveries(book, feed, now).filter(delivery => not book.verdict(delivery).is_satisfied())
  Set.of(open.map(delivery => delivery.date))
}

pub fn accepted_names(book: Ledger, feed: Feed, now: Moment) -> List<Text> {
  deliveries(book, feed, now)
    .filter(delivery => book.state(delivery) == :accepted)
    .filter_map(delivery => copy (try book.verdict(delivery).file()).name)
}

// A long ledger is too slow to search for each feed's history, so a judge finds them all at once,
// and keeps them up to date as it judges. It searches again if anything else changes the ledger.
pub type Judge {
  histories: Map<Text, History> = Map(),  // by the feeds' names
  revision: Int? = none,                  // the ledger's, when the histories last matched it
}

pub fn Judge.new() -> Judge { Judge {} }

// Dates are taken in order, so that each file is compared with those before it, even when they're
// all found at once, and of those after it only with what previous checks found.
pub fn Judge.judge_feed(edit self, edit book: Ledger, feed: Feed, check: Check) {
  spec today = feed.schedule.date_at(check.began)
  claim book.builds_on(old book) and book.counts_changes_since(old book)

  // Every expected date is judged, however long ago the last check was, and nothing else is.
  claim every date: Date {
    if is_expected(old book, feed, today, date) { is_judged(book, feed, check, date) }
  }

  claim every delivery: Delivery {
    (delivery.feed == feed.name and is_expected(old book, feed, today, delivery.date))
      or book.entries.get(delivery) == (old book).entries.get(delivery)
  }

  // A date only becomes a day off once it's past, and only if the feed didn't work on it.
  claim every delivery: Delivery {
    if book.was_day_off(delivery) and not (old book).was_day_off(delivery) {
      delivery.feed == feed.name
        and delivery.date < today
        and not feed.schedule.works_on(delivery.date)
    }
  }

  // Each change of verdict rests on what the check found for that delivery's own date.
  claim every delivery: Delivery {
    if book.verdict(delivery) != (old book).verdict(delivery) {
      is_borne_out(book, feed, check, delivery)
    }
  }

  if @revision != book.revision { @histories = history.by_feed(book) }
  edit past = @histories.get_or_insert(feed.name, History.new())
  expected = deliveries(book, feed, check.began)
  for at, delivery in expected {
    invariant book.builds_on(old book) and book.counts_changes_since(old book)
    invariant identical(book.entered, (old book).entered)
    invariant every done in expected[..at] { is_judged(book, feed, check, done.date) }
    invariant every other: Delivery {
      expected.has(other) or book.entries.get(other) == (old book).entries.get(other)
    }

    invariant every other: Delivery {
      if book.verdict(other) != (old book).verdict(other) { is_borne_out(book, feed, check, other) }
    }

    if not book.verdict(delivery).is_satisfied() {
      spec earlier = book
      book.judge(feed.name, Case {
        date: delivery.date,
        deadline: feed.schedule.deadline(delivery.date),
        min_size: feed.sizes.minimum(past.sizes_for(delivery.date)),
        now: check.began,
        evidence: check.evidence_for(delivery.date),
      })

      past.update(delivery.date, book.entries[delivery])
      prove every other: Delivery {
        if other != delivery and is_borne_out(earlier, feed, check, other) {
          is_borne_out(book, feed, check, other)
        }
      }

      prove if book.verdict(delivery) != (old book).verdict(delivery) {
        is_borne_out(book, feed, check, delivery)
      } by {
        cases book.verdict(delivery) == earlier.verdict(delivery)
      }
    }
  }

  prove every delivery: Delivery {
    if delivery.feed == feed.name and is_expected(old book, feed, today, delivery.date) {
      book.entries.has(delivery)
    }
  }

  prove every delivery: Delivery {
    if (old book).entries.has(delivery) { book.entries.has(delivery) }
  }

  prove every delivery: Delivery {
    if book.was_day_off(delivery) { (old book).was_day_off(delivery) }
  }

  until = feed.schedule.date_at(check.began)
  book.set_entered(feed.name, Span { from: feed.schedule.from, until })
  @revision = book.revision
}

// Whether the delivery is good, or else is entered with the calendar's deadline, and isn't waiting
// after that unless a file that came in time has yet to settle.
pub spec fn is_judged(book: Ledger, feed: Feed, check: Check, date: Date) -> Bool {
  entry = book.entries.get(Delivery { feed: feed.name, date }) else return false
  entry.verdict.is_satisfied()
    or (entry.deadline == feed.schedule.deadline(date)
      and (entry.verdict is not :waiting
        or check.began <= entry.deadline
        or any sighting in check.sightings(date) {
          sighting is :settling(file) and file.at <= entry.deadline
        }))
}

// Whether the check gives grounds for the delivery's verdict.
pub spec fn is_borne_out(book: Ledger, feed: Feed, check: Check, delivery: Delivery) -> Bool {
  entry = book.entries.get(delivery) else return false
  sightings = check.sightings(delivery.date)
  match entry.verdict {
    :missing(_, _) => entry.deadline == feed.schedule.deadline(delivery.date)
      and check.began > entry.deadline
      and check.folder_error is none
      and every sighting in sightings { book.rules_out(sighting, delivery, entry.deadline) }
    :on_time(file) | :late(file) => file.size >= feed.sizes.min_bytes
      and any sighting in sightings { sighting.is_finished(file) }
    else => true
  }
}

// Returns the next moment at which a verdict could change with no change to the folder, because a
// deadline has passed or a file has settled.
pub fn next_change(book: Ledger, feed: Feed, check: Check) -> Moment? {
  var moments = List<Moment>()
  for date in open_dates(book, feed, check.began) {
    deadline = feed.schedule.deadline(date)
    if deadline >= check.began { moments.push(deadline + 1ms) }
  }

  if check.next_settled is some(moment) { moments.push(moment) }
  moments.min()
}

fn Check.evidence_for(self, date: Date) -> Evidence {
  Evidence { sightings: @by_date.get(date) else [], folder_error: @folder_error }
}

// A delivery is judged on all that was found for it, even if one of two folders can't be read.
pub proof fn no_sighting_is_withheld(check: Check, date: Date) {
  claim every sighting in check.sightings(date) { check.evidence_for(date).sightings.has(sighting) }
}
