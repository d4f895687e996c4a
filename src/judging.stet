// Judges all of a feed's deliveries against one check of its folder.
import time { Date }
import ./calendar { Feed }
import ./ledger { Ledger, Span }
import ./verdicts { Case, Delivery, Evidence, Sighting }

// A direct check of a feed's folder. `began` is read before the folder is.
pub data Check { began: Moment, outcome: Outcome }

pub type Outcome = listed(Map<Date, List<Sighting>>) | failed(reason: Text)

// Returns the feed's deliveries from its first to the next working day's, whose file may come
// early.
pub fn deliveries(book: Ledger, feed: Feed, now: Moment) -> List<Delivery> {
  schedule = feed.schedule
  last = schedule.working_day_after(schedule.date_at(now))
  schedule.from.through(last)
    .filter(date => schedule.expects(date))
    .map(date => Delivery { feed: feed.name, date })
    .filter(delivery => not book.was_day_off(delivery))
}

// Returns the dates whose files a check has to look at.
pub fn open_dates(book: Ledger, feed: Feed, now: Moment) -> Set<Date> {
  open = deliveries(book, feed, now).filter(delivery => not book.verdict(delivery).is_satisfied())
  Set.of(open.map(delivery => delivery.date))
}

// Dates are taken in order, so that each file is compared with those before it, even when they're
// all found at once.
pub fn judge_feed(edit book: Ledger, feed: Feed, check: Check) {
  var accepted = List<Size>()
  for delivery in deliveries(book, feed, check.began) {
    if not book.verdict(delivery).is_satisfied() {
      book.judge(feed.name, Case {
        date: delivery.date,
        deadline: feed.schedule.deadline(delivery.date),
        min_size: feed.sizes.minimum(accepted),
        now: check.began,
        evidence: check.evidence_for(delivery.date),
      })
    }

    if book.verdict(delivery) is :on_time(file) | :late(file) { accepted.push(file.size) }
  }

  today = feed.schedule.date_at(check.began)
  book.set_entered(feed.name, Span { from: feed.schedule.from, until: today })
}

// Returns the next moment at which a verdict could change with no change to the folder, because a
// deadline has passed or a file has settled.
pub fn next_change(book: Ledger, feed: Feed, check: Check) -> Moment? {
  var moments = List<Moment>()
  for date in open_dates(book, feed, check.began) {
    deadline = feed.schedule.deadline(date)
    if deadline >= check.began { moments.push(deadline + 1ms) }
    :listed(sightings) = check.evidence_for(date) else continue
    for sighting in sightings {
      if sighting is :settling(file) { moments.push(file.at + feed.settle) }
    }
  }

  moments.min()
}

fn Check.evidence_for(self, date: Date) -> Evidence {
  match @outcome {
    :listed(by_date) => :listed(by_date.get(date) else [])
    :failed(reason) => :failed(reason)
  }
}
