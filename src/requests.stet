// An operator's command, and the deliveries that it takes.
import bytes { Bytes }
import time { Date }
import ./calendar { Calendar, Feed }
import ./judging
import ./ledger { Ledger }
import ./sign_offs { Action }
import ./verdicts { Delivery }

// Both ends are included.
pub data Request is Bytes { action: Action, feed: Text, first: Date, last: Date }

pub data Refused { why: Text }

// `notices` has the lines that went into the log on the request's account.
pub data Reply is Bytes { ending: Ending, notices: List<Text> = [] }

pub type Ending =
  | done
  | refused(why: Text)
  | not_saved(why: Text)
  | maybe_saved(why: Text)
  | unfinished(why: Text)  // The change is saved, but the check after it failed.

// Takes each of the request's deliveries that its action applies to, by what the last check found.
pub fn Request.apply(self, edit book: Ledger, calendar: Calendar, now: Moment) {
  claim if fails { identical(book, old book) }
  claim book.keeps_findings(old book)
  claim book.builds_on(old book) and book.counts_changes_since(old book)
  claim every delivery: Delivery {
    book.entries.get(delivery) == (old book).entries.get(delivery)
      or (@covers(old book, delivery) and book.sign_off(delivery) == @action.sign_off())
  }

  feed = calendar.feeds.first_where(known => known.name == @feed)
    else fail Refused { why: "the calendar has no feed called {@feed}" }
  chosen = @choose(book, feed, now)
  for delivery in chosen {
    invariant book.keeps_findings(old book)
    invariant book.builds_on(old book) and book.counts_changes_since(old book)
    invariant every other: Delivery {
      book.entries.get(other) == (old book).entries.get(other)
        or (chosen.has(other) and book.sign_off(other) == @action.sign_off())
    }

    book.sign(delivery, feed.schedule.deadline(delivery.date), @action, now)
  }
}

spec fn Request.covers(self, book: Ledger, delivery: Delivery) -> Bool {
  delivery.feed == @feed
    and @first <= delivery.date <= @last
    and @action.applies_to(book.state(delivery))
}

// Returns them in order of date.
fn Request.choose(self, book: Ledger, feed: Feed, now: Moment) -> List<Delivery> {
  proved require feed.name == @feed
  claim if succeeds {
    every delivery in result { @covers(book, delivery) }
  }

  if @first > @last {
    fail Refused { why: "{@first}..{@last} is a backward range" }
  }

  latest = feed.schedule.working_day_after(feed.schedule.date_at(now))
  if @last > latest {
    fail Refused { why: "{@last} is after {latest}, the next working day of {@feed}" }
  }

  expected =
    judging.deliveries(book, feed, now).filter(delivery => @first <= delivery.date <= @last)
  chosen = expected.filter(delivery => @action.applies_to(book.state(delivery)))
  if not chosen.is_empty() { return chosen }
  dates = if @first == @last { "{@first}" } else { "{@first}..{@last}" }
  why = match expected {
    [] => "{@feed} expects no delivery for {dates}"
    [only] => "{@feed} {only.date} is {book.state(only).label}"
    else => "it applies to none of the deliveries of {@feed} for {dates}"
  }

  fail Refused { why: "nothing to {@action.verb()}: {why}" }
}
