import tzdata
import ./helpers { at, march, orders_feed }
import ./judging { Check, Judge }
import ./verdicts { Sighting }

fn file(day: Int, size: Size, clock: Str) -> Arrival {
  Arrival { name: "f{day}.csv", date: march(day), id: :born(day, 0), size, at: at(day, clock) }
}

fn orders_calendar() -> Calendar {
  Calendar { feeds: [orders_feed()], zone: Frozen.of(Zone.new_utc()) }
}

fn board_after(sightings: [(Int, Sighting)], problems: [FolderProblem], now: Moment) -> Board {
  var book = Ledger.new()
  by_date = Map.of(sightings, ((day, sighting)) => (march(day), List.filled(1, sighting)))
  Judge.new().judge_feed(edit book, orders_feed(), Check { began: now, by_date })
  board(orders_calendar(), book, problems, Map(), now)
}

test "the board has the latest deliveries, and older ones that need attention" {
  sightings: List<(Int, Sighting)> = [
    (2, :finished(file(2, 4000, "06:00"))),
    (3, :finished(file(3, 4000, "06:10"))),
    (4, :finished(file(4, 4100, "11:00"))),
    (5, :finished(file(5, 1, "06:00"))),
    (8, :finished(Arrival { ..file(8, 4000, "06:00"), id: :born(4, 0) })),
    (9, :open("f9.csv")),
    (10, :unreadable("f10.csv: denied")),
  ]

  shown = board_after(sightings, [], at(10, "12:00"))
  expect shown.needs_attention
  expect shown.text == """
    Checked 2027-03-10 12:00:00 UTC
    1 TOO SMALL
    3 MISSING
    1 UNCHECKED

    FEED    DATE        STATE      DETAILS
    orders  2027-03-01  MISSING    expected by Mon 1 Mar 06:30:00
    orders  2027-03-03  on time    f3.csv, 4,000 bytes, came Wed 3 Mar 06:10:00
    orders  2027-03-04  LATE       f4.csv, 4,100 bytes, came Thu 4 Mar 11:00:00, expected by Thu 4 Mar 06:30:00
    orders  2027-03-05  TOO SMALL  f5.csv, 1 byte, expected at least 2,000
    orders  2027-03-08  MISSING    expected by Mon 8 Mar 06:30:00, and f8.csv is the file that came for orders 2027-03-04
    orders  2027-03-09  MISSING    expected by Tue 9 Mar 06:30:00, and f9.csv is still being written
    orders  2027-03-10  UNCHECKED  expected by Wed 10 Mar 06:30:00, but can't read f10.csv: denied
    orders  2027-03-11  waiting    expected by Thu 11 Mar 06:30:00

    """
}

test "only a waiting row names an unsure file, which is the first of its own feed and date" {
  var book = Ledger.new()
  now = at(2, "06:00")
  Judge.new().judge_feed(edit book, orders_feed(), Check { began: now })
  first = Arrival { ..file(2, 9, "05:55"), name: "a\nb" }
  unsure: Map<Text, List<Arrival>> = Map.of_pairs([
    ("orders", [file(1, 9, "23:59"), file(2, 9, "05:56"), first]),
    ("refunds", [file(3, 9, "00:00")]),
  ])

  expect board(orders_calendar(), book, [], unsure, now).text.lines()[4..] == [
    "orders  2027-03-01  MISSING  expected by Mon 1 Mar 06:30:00",
    "orders  2027-03-02  waiting  expected by Tue 2 Mar 06:30:00, "
      + "and a\u{fffd}b is here but may still be open",
    "orders  2027-03-03  waiting  expected by Wed 3 Mar 06:30:00",
  ]
}

test "a folder that can't be checked needs attention before any deadline" {
  expect not board_after([], [], at(1, "05:00")).needs_attention
  shown = board_after([], [FolderProblem { feed: "orders", reason: "in: gone" }], at(1, "05:00"))
  expect shown.needs_attention and shown.text.contains("\nCan't check orders: in: gone\n")
}

test "a folder's name can't add a line to the board" {
  shown = board_after([], [FolderProblem { feed: "orders", reason: "a\nb: gone" }], at(1, "05:00"))
  expect shown.text.contains("\nCan't check orders: a\u{fffd}b: gone\n")
}

test "a notice is in local time, and a file's name can't add a line to it" {
  notice = Notice {
    number: 3,
    at: at(1, "07:00"),
    delivery: Delivery { feed: "orders", date: march(1) },
    was: :missing,
    entry: Entry {
      deadline: at(1, "06:30"),
      verdict: :too_small(Arrival { ..file(1, 0, "07:00"), name: "a\nb" }, 1),
    },
  }

  expect notice_line(notice, tzdata.load("Europe/Oslo") else panic("no such zone"))
    == "2027-03-01T08:00:00+01:00 #3 orders 2027-03-01 MISSING -> TOO SMALL: "
      + "a\u{fffd}b, 0 bytes, expected at least 1"
}

test "an excused row gives its reason, needs no attention and leaves the board with age" {
  var book = Ledger.new()
  now = at(10, "12:00")
  Judge.new().judge_feed(edit book, orders_feed(), Check { began: now })
  for delivery in judging.deliveries(book, orders_feed(), now) {
    book.sign(delivery, now, :excuse("on strike"), now)
  }

  shown = board(orders_calendar(), book, [], Map(), now)
  expect not shown.needs_attention
  expect shown.text.lines()[4] == "orders  2027-03-03  excused  on strike"
}
