import ./helpers { at, march }
import ./verdicts { Arrival }

// Judges the delivery for a day at 07:00, after its deadline. The folder has one file for that day,
// which came at 05:00, or none.
fn Ledger.see(edit self, feed: Str, day: Int, id: FileId?, size: Size = 90) -> Verdict {
  var sightings = List<Sighting>()
  if id is some(known) {
    sightings.push(:finished(Arrival {
      name: "f",
      date: march(day),
      id: known,
      size,
      at: at(day, "05:00"),
    }))
  }

  @judge(feed, Case {
    date: march(day),
    deadline: at(day, "06:30"),
    min_size: 50,
    now: at(day, "07:00"),
    evidence: Evidence { sightings },
  })

  @verdict(Delivery { feed, date: march(day) })
}

test "a file that has counted once doesn't count for another day or another feed" {
  var ledger = Ledger.new()
  _ = ledger.see("a", 1, :born(7, 100), size: each(0, 90))
  (feed, day) = each(("a", 2), ("b", 1))
  expect ledger.see(feed, day, :born(7, 100))
    == :missing(at(day, "07:00"), :used("f", Delivery { feed: "a", date: march(1) }))
}

test "a small file stays with its delivery after another has replaced it" {
  var ledger = Ledger.new()
  expect ledger.see("a", 1, :born(7, 100), size: 0) is :too_small(_, _)
  expect ledger.see("a", 1, :born(8, 100), size: each(1, 90)).file()?.id == :born(8, 100)
  expect ledger.see("a", 2, :born(7, 100))
    == :missing(at(2, "07:00"), :used("f", Delivery { feed: "a", date: march(1) }))
}

test "a new file counts even if it has an old one's inode" {
  var ledger = Ledger.new()
  expect ledger.see("a", 1, :born(7, 100)) is :on_time(_)
  expect ledger.see("a", 2, :born(7, 200)) is :on_time(_)
}

test "a small file can grow into its own delivery" {
  var ledger = Ledger.new()
  expect ledger.see("a", 1, :born(7, 100), size: 0) is :too_small(_, _)
  expect ledger.see("a", 1, :born(7, 100)) is :on_time(_)
}

test "each change of state gives one notice" {
  var ledger = Ledger.new()
  for _ in 0..2 { _ = ledger.see("a", 1, none) }
  for _ in 0..2 { _ = ledger.see("a", 1, :born(7, 100)) }
  expect ledger.outbox.map(notice => (notice.number, notice.was, notice.entry.verdict.state()))
    == [(1, State.waiting, State.missing), (2, State.missing, State.late)]
}

const monday = Delivery { feed: "a", date: march(1) }

// Gives a command for Monday at 06:45.
fn Ledger.order(edit self, action: Action) { @sign(monday, at(1, "06:30"), action, at(1, "06:45")) }

fn Ledger.changes(self) -> List<Text> {
  @outbox.map(notice => "{notice.was.label} -> {notice.entry.state().label}")
}

test "an excused delivery is judged with no notices, and undo shows what was found" {
  (id, found): (FileId?, Str) = each((none, "MISSING"), (FileId.born(7, 100), "TOO SMALL"))
  var ledger = Ledger.new()
  ledger.order(:excuse("closed"))
  _ = ledger.see("a", 1, id, size: 10)
  ledger.order(:undo)
  expect ledger.changes() == ["waiting -> excused", "excused -> {found}"]
}

test "a good file ends an excuse, and is late if the delivery was found missing meanwhile" {
  (was_missing, good) = each((false, "on time"), (true, "LATE"))
  var ledger = Ledger.new()
  ledger.order(:excuse("closed"))
  if was_missing { _ = ledger.see("a", 1, none) }
  _ = ledger.see("a", 1, :born(7, 100))
  expect ledger.changes() == ["waiting -> excused", "excused -> {good}"]
  expect ledger.sign_off(monday) is none
}

test "a small file that comes for an excused delivery can't count for another" {
  var ledger = Ledger.new()
  ledger.order(:excuse("closed"))
  _ = ledger.see("a", 1, :born(7, 100), size: 10)
  expect ledger.see("a", 2, :born(7, 100)) == :missing(at(2, "07:00"), :used("f", monday))
}

test "while an accepted file is open, a larger one still takes its place" {
  (size, state) = each((10, State.accepted), (11, State.too_small), (50, State.on_time))
  var ledger = Ledger.new()
  _ = ledger.see("a", 1, :born(7, 100), size: 10)
  ledger.order(:accept("half day", false))
  other = Arrival { name: "g", date: march(1), id: :born(8, 100), size, at: at(1, "06:00") }
  ledger.judge("a", Case {
    date: march(1),
    deadline: at(1, "06:30"),
    min_size: 50,
    now: at(1, "08:00"),
    evidence: Evidence { sightings: [:open("f"), :finished(other)] },
  })

  expect ledger.state(monday) == state
}
