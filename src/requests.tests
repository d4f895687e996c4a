import zone { Zone }
import ./helpers { at, march, orders_feed }
import ./judging { Check, Judge }
import ./verdicts { Arrival, Sighting }

// What a check on Friday the 5th leaves, if only Wednesday's file has come.
fn fridays_book() -> Ledger {
  var book = Ledger.new()
  file = Arrival { name: "f", date: march(3), id: :born(1, 0), size: 9, at: at(3, "05:00") }
  found = Map.of_pairs([(march(3), List.filled(1, Sighting.finished(file)))])
  Judge.new().judge_feed(edit book, orders_feed(), Check { began: at(5, "05:00"), by_date: found })

  book.clear_outbox()
  book
}

// Gives a command on Monday the 8th, and returns its notices' days and earlier states.
fn give(edit book: Ledger, action: Action, first: Int, last: Int, feed: Str = "orders") -> Text {
  calendar = Calendar { feeds: [orders_feed()], zone: Frozen.of(Zone.new_utc()) }
  request = Request { action, feed, first: march(first), last: march(last) }
  request.apply(edit book, calendar, at(8, "12:00"))
  changes = book.outbox.map(notice => "{notice.delivery.date.day} {notice.was.name}").join(", ")
  book.clear_outbox()
  changes
}

test "a range takes what it applies to in order, and a date that no check has reached is waiting" {
  var book = fridays_book()
  expect give(edit book, :excuse("outage"), 2, 9)
    == "2 missing, 4 missing, 5 waiting, 8 waiting, 9 waiting"
  expect give(edit book, :undo, 1, 4) == "2 excused, 4 excused"
  expect book.entries[Delivery { feed: "orders", date: march(9) }].deadline == at(9, "06:30")
}

test "a refusal says why, and changes nothing" {
  (feed, first, last, why) = each(
    ("order", 1, 1, "the calendar has no feed called order"),
    ("orders", 2, 1, "2027-03-02..2027-03-01 is a backward range"),
    ("orders", 1, 10, "2027-03-10 is after 2027-03-09, the next working day of orders"),
    ("orders", 3, 3, "nothing to excuse: orders 2027-03-03 is on time"),
    ("orders", 6, 6, "nothing to excuse: orders expects no delivery for 2027-03-06"),
    ("orders", 6, 7, "nothing to excuse: orders expects no delivery for 2027-03-06..2027-03-07"),
  )

  var book = fridays_book()
  expect give(edit book, :excuse("outage"), first, last, feed) fails Refused { why }
  expect book == fridays_book()
}
