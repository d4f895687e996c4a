import ./helpers { at, march, orders_feed }
import ./schedule { Weekday }
import ./sign_offs { Action }
import ./sizes { SizeRule }
import ./verdicts { State }

fn file(day: Int, size: Size, arrived: Moment) -> Arrival {
  Arrival { name: "f{day}", date: march(day), id: :born(day, 0), size, at: arrived }
}

fn check_with(files: [Arrival], now: Moment) -> Check {
  var by_date = Map<Date, List<Sighting>>()
  for each_file in files {
    by_date.get_or_insert(each_file.date, []).push(:finished(each_file))
  }

  Check { began: now, by_date }
}

// Judges the feed, and returns each delivery's day and state.
fn judge(edit book: Ledger, feed: Feed, files: [Arrival], now: Moment) -> Text {
  Judge.new().judge_feed(edit book, feed, check_with(files, now))
  deliveries(book, feed, now)
    .map(delivery => "{delivery.date.day} {book.verdict(delivery).state().name}")
    .join(", ")
}

test "every deadline since the last check is judged" {
  var book = Ledger.new()
  expect judge(edit book, orders_feed(), [], at(1, "05:00")) == "1 waiting, 2 waiting"
  files = [file(1, 100, at(1, "06:00")), file(2, 100, at(7, "12:00")), file(4, 49, at(4, "06:00"))]
  expect judge(edit book, orders_feed(), files, at(8, "06:00"))
    == "1 on_time, 2 late, 3 missing, 4 too_small, 5 missing, 8 waiting, 9 waiting"
  expect open_dates(book, orders_feed(), at(8, "06:00")) == Set.of([3, 4, 5, 8, 9].map(march))
}

test "small files never become the usual size" {
  var book = Ledger.new()
  files = [1, 2, 3, 4, 5].map(day => file(day, if day == 1 { 100 } else { 9 }, at(day, "06:00")))
  expect judge(edit book, orders_feed(), files, at(5, "07:00"))
    == "1 on_time, 2 too_small, 3 too_small, 4 too_small, 5 too_small, 8 waiting"

  // Moving the first date forward doesn't change that.
  var feed = orders_feed()
  feed.schedule.from = march(4)
  expect judge(edit book, feed, files, at(5, "08:00")) == "4 too_small, 5 too_small, 8 waiting"
}

test "a late file counts toward the usual size, and one for the first date is held to it" {
  var book = Ledger.new()
  files = [file(1, 1, at(3, "06:00")), file(2, 1000, at(3, "06:00"))]
  expect judge(edit book, orders_feed(), files[1..], at(3, "06:10"))
    == "1 missing, 2 late, 3 waiting, 4 waiting"
  expect judge(edit book, orders_feed(), [file(3, 499, at(3, "06:00"))], at(3, "06:20"))
    == "1 missing, 2 late, 3 too_small, 4 waiting"
  expect judge(edit book, orders_feed(), files, at(3, "06:25"))
    == "1 too_small, 2 late, 3 too_small, 4 waiting"
}

test "a file may come a working day early, and no earlier" {
  var book = Ledger.new()
  files = [file(2, 100, at(1, "05:00")), file(3, 100, at(1, "05:00"))]
  expect judge(edit book, orders_feed(), files, at(1, "06:00")) == "1 waiting, 2 on_time"
  expect book.entries.size == 2
}

test "new working days count from the last check on, and a new holiday counts for any date" {
  var book = Ledger.new(), feed = orders_feed()
  feed.schedule.days = [:mon]
  expect judge(edit book, feed, [], at(9, "05:00")) == "1 missing, 8 missing, 15 waiting"
  feed.schedule.days = [:mon, :tue]
  feed.schedule.holidays.add(march(1))
  expect judge(edit book, feed, [], at(9, "07:00")) == "8 missing, 9 missing, 15 waiting"
}

test "dates before the first are judged once it's moved back" {
  var book = Ledger.new(), feed = orders_feed()
  feed.schedule.from = march(3)
  expect judge(edit book, feed, [], at(3, "07:00")) == "3 missing, 4 waiting"
  expect judge(edit book, orders_feed(), [], at(3, "08:00"))
    == "1 missing, 2 missing, 3 missing, 4 waiting"
}

test "a clock that ran ahead doesn't use up the notices of later days" {
  var book = Ledger.new()
  _ = judge(edit book, orders_feed(), [], at(20, "12:00"))
  expect judge(edit book, orders_feed(), [], at(1, "05:00")) == "1 waiting, 2 waiting"
  book.clear_outbox()
  _ = judge(edit book, orders_feed(), [], at(1, "07:00"))
  expect book.outbox.map(notice => notice.entry.verdict.state()) == [State.missing]
}

// A file for one of the first ten days, which arrives at some hour of the first two weeks.
data Upload { day: Int where 1 <= it <= 10, hour: Int where 0 <= it < 336, is_empty: Bool }

fn Upload.moment(self) -> Moment { at(1, "00:00") + 1h * @hour }

// What the spec says of a day, given all the files that have come.
fn model_state(day: Int, uploads: [Upload], now: Moment) -> State {
  came = uploads.filter(upload => upload.day == day and upload.moment() <= now)
  deadline = at(day, "06:30")
  if came.any(upload => not upload.is_empty and upload.moment() <= deadline) { return :on_time }
  if came.any(upload => not upload.is_empty) { return :late }
  if not came.is_empty() { return :too_small }
  if now > deadline { :missing } else { :waiting }
}

test "however seldom it checks, the verdicts match a simple model" (
  uploads: List<Upload>,
  gaps: List<u8>,
) {
  var book = Ledger.new(), now = at(1, "00:00")
  for gap in gaps.first_items(6) {
    now += 1h * (Int(gap) % 100)
    var files = List<Arrival>()
    for number, upload in uploads {
      if upload.moment() > now { continue }
      size: Size = if upload.is_empty { 0 } else { 100 }
      files.push(Arrival { ..file(upload.day, size, upload.moment()), id: :born(number, 0) })
    }

    Judge.new().judge_feed(edit book, orders_feed(), check_with(files, now))
    for day in [1, 2, 3, 4, 5, 8, 9, 10, 11, 12] {
      if at(day, "00:00") > now { break }
      delivery = Delivery { feed: "orders", date: march(day) }
      state = model_state(day, uploads, now)
      expect book.verdict(delivery).state() == state
      notice = book.outbox.last_where(each_notice => each_notice.delivery == delivery)
      expect (notice.map(last => last.entry.verdict.state()) else State.waiting) == state
    }

    expect not book.entries.any((delivery, _) => delivery.date.weekday() > 5)
  }
}

// Monday's file has 1,000 bytes. Tuesday's has 100, and is accepted as the usual size.
fn with_new_usual_size(feed: Feed) -> Ledger {
  var book = Ledger.new()
  _ = judge(
    edit book,
    feed,
    [file(1, 1000, at(1, "06:00")), file(2, 100, at(2, "06:00"))],
    at(2, "07:00"),
  )
  book.sign_day(2, :accept("fewer columns", true))
  book
}

fn Ledger.sign_day(edit self, day: Int, action: Action) {
  @sign(Delivery { feed: "orders", date: march(day) }, at(day, "06:30"), action, at(day, "07:00"))
}

test "a new usual size is for later dates only, and min_bytes still applies" {
  (min_bytes, least): (Size, Size) = each((1, 50), (80, 80))
  feed = Feed { ..orders_feed(), sizes: SizeRule { min_bytes, min_percent: 50 } }
  var book = with_new_usual_size(feed)
  files = [
    file(2, 100, at(2, "06:00")),
    file(3, least - 1, at(3, "06:00")),
    file(4, least, at(4, "06:00")),
  ]
  _ = judge(edit book, feed, files, at(4, "07:00"))
  expect [2, 3, 4].map(day => book.state(Delivery { feed: "orders", date: march(day) }))
    == [State.accepted, State.too_small, State.on_time]
}

test "a new usual size ends with its acceptance" {
  var book = with_new_usual_size(orders_feed())
  var files: List<Arrival> = [file(3, 100, at(3, "06:00"))]
  if each(true, false) { book.sign_day(2, :undo) } else { files.push(file(2, 99, at(3, "06:00"))) }
  expect judge(edit book, orders_feed(), files, at(3, "07:00"))
    == "1 on_time, 2 too_small, 3 too_small, 4 waiting"
}

// What can happen between two checks of a daily feed, whose first twelve deadlines have passed.
type Day = Int where 1 <= it <= 12

type Event =
  | deliver(first: Day, last: Day, size: u16)
  | accept_usual(Day)
  | accept(Day)
  | undo(Day)
  | start_on(Day)
  | drop_weekday(Weekday)
  | skip(Day)
  | restore_calendar

type Events = List<Event> where it.size <= 16

fn daily_feed() -> Feed {
  var feed = orders_feed()
  feed.schedule.days = copy Weekday.all
  feed
}

fn order_for(day: Int) -> Delivery { Delivery { feed: "orders", date: march(day) } }

// Returns the sizes that README.md compares a day's file with. It knows nothing of the calendar.
// `previous` is the ledger before the check.
fn model_sizes(day: Int, book: Ledger, previous: Ledger) -> List<Size> {
  var sizes = List<Size>()
  for earlier in 1..day {
    size = book.verdict(order_for(earlier)).file()?.size else continue
    if book.sign_off(order_for(earlier)) is some(:accepted(_, true)) { sizes = [size] }
    if book.state(order_for(earlier)) is :on_time | :late { sizes.push(size) }
  }

  if not sizes.is_empty() { return sizes }
  for later in day + 1..=12 {
    if previous.verdict(order_for(later)) is :on_time(file) | :late(file) { sizes.push(file.size) }
  }

  copy sizes.first_items(7)
}

fn Ledger.try_to_sign(edit self, day: Int, action: Action) {
  if action.applies_to(@state(order_for(day))) { @sign_day(day, action) }
}

fn expect_usual_sizes(events: [Event]) {
  now = at(12, "12:00")
  var book = Ledger.new(), feed = daily_feed(), files = Map<Int, Arrival>()
  var kept_judge = Judge.new()
  keeps_judge = each(false, true)
  _ = judge(edit book, feed, [], now)
  for number, event in events {
    match event {
      :deliver(first, last, size) => for day in first..=max(first, last) {
        files[day] = Arrival { ..file(day, Size(size) * day, now), id: :born(day, number) }
      }
      :accept_usual(day) => book.try_to_sign(day, :accept("why", true))
      :accept(day) => book.try_to_sign(day, :accept("why", false))
      :undo(day) => book.try_to_sign(day, :undo)
      :start_on(day) => feed.schedule.from = march(day)
      :drop_weekday(dropped) => feed.schedule.days = Weekday.all.filter(day => day != dropped)
      :skip(day) => feed.schedule.holidays.add(march(day))
      :restore_calendar => feed = daily_feed()
    }

    previous = copy book
    if not keeps_judge { kept_judge = Judge.new() }
    kept_judge.judge_feed(edit book, feed, check_with(files.values(), now))
    for day, delivered in files {
      (was, verdict) = (previous.verdict(order_for(day)), book.verdict(order_for(day)))
      if was.is_satisfied() or not open_dates(previous, feed, now).has(march(day)) { continue }
      least = feed.sizes.minimum(model_sizes(day, book, previous))
      expect verdict.is_satisfied() == (delivered.size >= least)
      if verdict != was and verdict is :too_small_after_missing(_, shown, _) {
        expect shown == least
      }
    }
  }
}

test "however the calendar is edited, each file is held to the feed's usual size" (events: Events) {
  // Few drawn runs would get as far as a small file that's accepted.
  start: List<Event> = each([], [:deliver(3, 4, 1000), :deliver(5, 5, 100), :accept_usual(5)])
  expect_usual_sizes(start + events)
}

fn failed_check(reason: Str, now: Moment) -> Check { Check { began: now, folder_error: reason } }

fn join_either_way(first: Check, second: Check) -> Check {
  if each(true, false) { first.join(second) } else { second.join(first) }
}

test "two folders are judged as one, however the files are split between them" (
  uploads: List<(Upload, Bool)>,
) {
  now = at(15, "00:00")
  var files = List<Arrival>(), stayed = List<Arrival>(), moved = List<Arrival>()
  for number, (upload, is_moved) in uploads {
    // Many files tie, both in size and in time.
    size: Size = if upload.is_empty { 0 } else { 100 }
    made = file(upload.day % 3 + 1, size, at(upload.hour % 2 + 2, "06:00"))
    named = Arrival { ..made, name: number.zero_pad(9), id: :born(number, 0) }
    files.push(named)
    if is_moved { moved.push(named) } else { stayed.push(named) }
  }

  var as_one = Ledger.new(), as_two = Ledger.new()
  Judge.new().judge_feed(edit as_one, orders_feed(), check_with(files, now))
  Judge.new()
    .judge_feed(edit as_two, orders_feed(), check_with(stayed, now).join(check_with(moved, now)))
  expect as_two.entries == as_one.entries
}

test "if one of two folders can't be read, the other's files count, and nothing is missing" {
  var book = Ledger.new()
  now = at(3, "07:00")
  listed = check_with([file(1, 100, at(1, "06:00")), file(2, 9, at(2, "06:00"))], now)
  Judge.new()
    .judge_feed(edit book, orders_feed(), join_either_way(listed, failed_check("gone", now)))
  expect [1, 2, 3, 4].map(day => book.state(Delivery { feed: "orders", date: march(day) }))
    == [State.on_time, State.too_small, State.unchecked, State.waiting]
}

test "of two folders that can't be read, the first is reported" {
  now = at(1, "07:00")
  expect failed_check("in", now).join(failed_check("done", now)) == failed_check("in", now)
}

test "two folders' settling files are all waited for" {
  empty = check_with([], at(1, "05:00"))
  (first, second) = (file(1, 100, at(1, "04:55")), file(2, 100, at(1, "04:56")))
  sooner = Check { ..empty, next_settled: at(1, "05:05"), unsure: [first] }
  later = Check { ..empty, next_settled: at(1, "05:06"), unsure: [second] }
  expect join_either_way(sooner, later) == Check { ..sooner, unsure: [first, second] }
  expect join_either_way(empty, later) == later
}
