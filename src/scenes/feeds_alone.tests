// Whatever another feed's files and sign-offs are, a feed has to get the notices that it would get
// alone. So a drawn week is watched three times over: by a calendar with both feeds, and by one for
// each, which has no other feed's sizes to mix up with its own.
import server/scenarios { read_file, run_command, write_file }
import ../helpers { march }
import ../main { with_calendar }
import ./helpers/calendars { calendar, every_day, feed }
import ./helpers/files { deliver }
import ./helpers/runs { wait_past }

// Each is too small by the size above it. An empty file is too small by any, so its notice shows
// the minimum that it was held to.
table Bulk | bytes: Size {
  large    | 10_000
  medium   | 1000
  small    | 100
  empty    | 0
}

table Order    | words: Str       | reason: Str {
  accept_usual | "accept --usual" | "why"
  accept       | "accept"         | "why"
  excuse       | "excuse"         | "why"
  undo         | "undo"           | ""
}

// One feed's file for one date, and the commands for that delivery, on that day and the next.
data Export { bulk: Bulk, days_late: Int where 0 <= it <= 2, orders: [Order?; 2] }

// `exports` is in the calendar's order. A day with no check has no commands either.
data Day { exports: [Export; 2], is_checked: Bool }

// The feed that's beside "orders".
table Neighbor | name_in_calendar: Str {
  unlike       | "stock"
  longer       | "orders_eu"
  capitalized  | "Orders"
}

// A watcher has the calendar WATCHER.json and the state folder WATCHER. One is called "both", and
// the others after their feeds.
fn exit_code_of(watcher: Str, verb: Str, rest: Str = "") -> Int {
  run_command("{verb} {watcher}.json {watcher} {rest}").exit_code
}

fn check_by(watcher: Str) { expect exit_code_of(watcher, "--once") is 0 | 1 }

fn give_order(order: Order, name: Str, day: Int, other: Str) {
  rest = "{name} {march(day)} {order.reason}"
  exit_code = exit_code_of("both", order.words, rest)
  expect exit_code is 0 | 2 and exit_code_of(name, order.words, rest) == exit_code

  // A command that isn't refused ends with a check of every feed.
  if exit_code == 0 { check_by(other) }
}

// Returns the feed's notices, without their times and numbers.
fn notices_by(watcher: Str, name: Str) -> List<Text> {
  log = read_file("{watcher}/notices.log") else panic("no log")
  log.lines().filter_map(line => copy (try line.cut_text(" {name} 2027-").1))
}

// Files come at 09:00, and checks and commands at 11:00.
fn live_through_day(today: Int, week: [Day], names: [Str; 2]) {
  wait_past(today, "09:00")
  for day in 1..=today {
    for place, export in week[day - 1].exports {
      if day + export.days_late == today { deliver(day, export.bulk.bytes, feed: names[place]) }
    }
  }

  wait_past(today, "11:00")
  if not week[today - 1].is_checked and today < week.size { return }
  for watcher in ["both", names[0], names[1]] { check_by(watcher) }
  for day in max(today - 1, 1)..=today {
    for place, export in week[day - 1].exports {
      order = export.orders[today - day] else continue
      give_order(order, names[place], day, other: names[1 - place])
    }
  }
}

test "whatever their sizes and sign-offs, two feeds get the notices that each would get alone" (
  week: [Day; 7],
  neighbor: Neighbor,
  is_orders_first: Bool,
) with scenarios {
  set_time_limit(120s)
  other = neighbor.name_in_calendar
  names = if is_orders_first { ["orders", other] } else { [other, "orders"] }
  with_calendar("", () => {
    write_file("both.json", calendar(names.map(name => feed(every_day, name))))
    for name in names { write_file("{name}.json", calendar([feed(every_day, name)])) }
    for today in 1..=week.size { live_through_day(today, week, names) }
    for name in names {
      alone = notices_by(name, name)
      expect not alone.is_empty() and notices_by("both", name) == alone
    }
  })
}
