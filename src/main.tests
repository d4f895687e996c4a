// These tests run the real main on a simulated machine. Its clock starts at 09:00 UTC on Monday,
// March 1, 2027.
import codec
import io
import tzdata
import server/scenarios {
  CommandResult, main_host, read_file, run_command, start_command, wait, write_file,
}
import ./scenes/helpers/calendars { calendar, dates, every_day, feed }
import ./scenes/helpers/files { deliver }
import ./scenes/helpers/openings { live_through, with_monday }
import ./scenes/helpers/runs { check, command_line, give, wait_past, watch }
import ./scenes/helpers/state { board_has, notices, notices_for }

// Runs the scene on a machine that has this calendar.json, and a folder "in".
pub fn with_calendar(text: Str, scene: fn()) {
  scenarios.run(main, autostart: false, files: [("calendar.json", text), ("in/README", "")], scene)
}

test "a check prints the board, and exits with 1 if anything needs attention" with scenarios {
  with_calendar(calendar([feed(`"grace": "1h30m", "due_on": "next_day"`)]), () => {
    board = """
      Checked 2027-03-01 09:00:00 UTC
      Nothing needs attention

      FEED    DATE        STATE    DETAILS
      orders  2027-03-01  waiting  expected by Tue 2 Mar 11:30:00
      orders  2027-03-02  waiting  expected by Wed 3 Mar 11:30:00

      """
    expect check() == CommandResult { stdout: board }
    expect read_file("state/board.txt") == board
    wait(27h)
    expect check().exit_code == 1
  })
}

test "deadlines and the board are in the calendar's zone" with scenarios {
  with_calendar(calendar([feed()], zone: "Asia/Tokyo"), () => {
    expect check().stdout.starts_with("Checked 2027-03-01 18:00:00 JST\n1 MISSING\n")
  })
}

test "a second copy is refused while a watcher runs" with scenarios {
  with_calendar(calendar([feed()]), () => {
    _ = watch()
    expect check()
      == CommandResult { exit_code: 3, stderr: "nevercame: another nevercame is using state\n" }
  })
}

test "a watcher still needs both operands" with scenarios {
  with_calendar(calendar([feed()]), () => {
    outcome = run_command(each("", "--once calendar.json"))
    expect outcome.exit_code == 2
      and outcome.stderr.contains("too few arguments for CALENDAR STATE")
  })
}

// Monday's file has 10,000 bytes, and the rest of the week's are too small. It ends on Friday at
// 11:00.
fn live_through_a_shrunken_week() {
  for (day, clock, size) in [
    (2, "09:00", 1000),
    (3, "09:00", 1000),
    (4, "10:30", 1000),
    (5, "09:00", 400),
  ] {
    wait_past(day, clock)
    deliver(day, Size(size))
  }

  wait_past(5, "11:00")
}

fn expect_a_new_usual_size() {
  expect board_has("4 TOO SMALL")
  expect give("accept --usual", "2027-03-02 'old columns dropped'") == [
    "03-02 TOO SMALL -> accepted: orders_2027-03-02.csv, 1,000 bytes, now the usual size: "
      + "old columns dropped",
    "03-03 TOO SMALL -> on time: orders_2027-03-03.csv, 1,000 bytes, came Wed 3 Mar 09:00:00",
    "03-04 TOO SMALL -> LATE: orders_2027-03-04.csv, 1,000 bytes, came Thu 4 Mar 10:30:00, "
      + "expected by Thu 4 Mar 10:00:00",
  ]

  expect board_has("2027-03-05  TOO SMALL")
  expect give("undo", "2027-03-02")
    == ["03-02 accepted -> TOO SMALL: orders_2027-03-02.csv, 1,000 bytes, expected at least 5,000"]
}

test "--usual lets later files through, and they stay good after an undo" with scenarios {
  with_monday(size: 10_000, scene: () => {
    is_watched = each(false, true)
    if is_watched { _ = watch() }
    live_through_a_shrunken_week()
    if not is_watched { _ = check() }
    expect_a_new_usual_size()
  })
}

const ten_bytes_too_small = "TOO SMALL: FILE, 10 bytes, expected at least 5,000"

test "a feed keeps its usual size when its days are changed" with scenarios {
  (size, change, exit_code): (Size, Str, Int) = each(
    (10, ten_bytes_too_small, 1),
    (5000, "on time: FILE, 5,000 bytes, came Wed 17 Mar 09:00:00", 0),
  )

  with_calendar(calendar([feed(`"days": ["tue"]`)]), () => {
    live_through([2, 9, 16], 10_000)
    write_file("calendar.json", calendar([feed(`"days": ["wed"]`)]))
    live_through([17], size)
    expect notices_for(17) == ["11:00:00 waiting -> {change}"]
    expect check().exit_code == exit_code and not board_has("Tue")
  })
}

test "a feed keeps its usual size when `from` is moved, or its dates are skipped" with scenarios {
  week = [1, 2, 3, 4, 5, 6, 7]
  edited = each(feed(every_day, from: "2027-03-08"), feed("{every_day}, \"skip\": {dates(week)}"))
  with_calendar(calendar([feed(every_day)]), () => {
    live_through(week, 10_000)
    write_file("calendar.json", calendar([edited]))
    live_through([8], 10)
    expect notices_for(8) == ["11:00:00 waiting -> {ten_bytes_too_small}"]
    expect not board_has("2027-03-07")
  })
}

test "a size that was accepted as usual outlasts its date's place in the calendar" with scenarios {
  (size, change): (Size, Str) = each(
    (499, "TOO SMALL: FILE, 499 bytes, expected at least 500"),
    (500, "on time: FILE, 500 bytes, came Fri 5 Mar 09:00:00"),
  )

  with_calendar(calendar([feed(every_day)]), () => {
    live_through([1, 2, 3], 10_000)
    live_through([4], 1000)
    _ = give("accept --usual", "2027-03-04 'old columns dropped'")
    write_file("calendar.json", calendar([feed(every_day, from: "2027-03-05")]))
    live_through([5], size)
    expect notices_for(5) == ["11:00:00 waiting -> {change}"]
  })
}

test "a late file for a feed's first date is compared with the nearest later ones" with scenarios {
  with_calendar(calendar([feed(every_day)]), () => {
    live_through([1], none)
    live_through([2, 3, 4, 5, 6, 7, 8], 10_000)
    live_through([9, 10, 11, 12, 13, 14, 15, 16], 30_000)
    for (clock, size) in [("12:00", 10), ("12:10", 5000)] {
      wait_past(16, clock)
      deliver(1, Size(size))
      wait(5m)
      _ = check()
    }

    expect notices_for(1)[1..] == [
      "12:05:00 MISSING -> {ten_bytes_too_small}",
      "12:15:00 TOO SMALL -> LATE: FILE, 5,000 bytes, came Tue 16 Mar 12:10:00, "
        + "expected by Mon 1 Mar 10:00:00",
    ]
  })
}

test "a young feed's tiny files only pass if it has no good one" with scenarios {
  (second, first, third): (Size?, Str, Str) = each(
    (10_000, ten_bytes_too_small, ten_bytes_too_small),
    (none, "LATE: FILE, 10 bytes", "on time: FILE, 10 bytes"),
  )

  with_calendar(calendar([feed(every_day)]), () => {
    live_through([1], none)
    live_through([2], second)
    wait_past(3, "09:00")
    deliver(1, 10)
    live_through([3], 10)
    expect notices_for(1) is [_, late] and late.starts_with("11:00:00 MISSING -> {first}")
    expect notices_for(3) is [timely] and timely.starts_with("11:00:00 waiting -> {third}")
  })
}

const new_york = "TZ=America/New_York"

fn two_feeds(from: Str = "2027-03-01") -> List<Text> {
  [feed(every_day, from: from), feed(every_day, name: "stock", from: from)]
}

// Runs the scene on a machine whose zone is UTC, with two feeds and no zone in the calendar.
fn with_no_zone(scene: fn()) { with_calendar(calendar(two_feeds(), zone: none), scene) }

// `setting` is empty, or sets TZ.
fn excuse_stock(setting: Str) -> CommandResult {
  run_command("{setting} excuse calendar.json state stock 2027-03-01 closed")
}

test "a later run's own TZ doesn't make a late file on time" with scenarios {
  with_no_zone(() => {
    live_through([1], none)
    wait_past(1, "11:30")
    deliver(1, 1000)
    wait_past(1, "11:35")
    late = "11:35:00 MISSING -> LATE: FILE, 1,000 bytes, came Mon 1 Mar 11:30:00, "
      + "expected by Mon 1 Mar 10:00:00"
    if each(true, false) {
      expect excuse_stock(new_york).stdout.lines() is [first, second]
        and first.ends_with("stock 2027-03-01 MISSING -> excused: closed")
        and second.contains("orders 2027-03-01 MISSING -> LATE")
    } else {
      expect check(new_york).exit_code == 1 and board_has("stock   2027-03-01  MISSING")
    }

    expect notices_for(1)[1..] == [late]
  })
}

test "a state folder keeps the TZ of its first run" with scenarios {
  with_no_zone(() => {
    wait_past(1, "11:00")
    expect check(new_york).exit_code == 0 and notices() == []
    wait_past(1, "11:30")
    deliver(1, 1000)
    wait_past(1, "11:35")
    expect check().exit_code == 0 and board_has("stock   2027-03-01  waiting")
    expect notices_for(1)
      == ["06:35:00 waiting -> on time: FILE, 1,000 bytes, came Mon 1 Mar 06:30:00"]
  })
}

table Shell | setting: Str {
  unset     | ""
  empty     | "TZ="
  west      | "TZ=America/New_York"
  east      | "TZ=:Asia/Tokyo"
  rule      | "TZ=CET-1"
  unknown   | "TZ=Mars/Olympus"
}

// Three hours pass, a file may come, and then there's a run.
type RunKind = once | watcher | command
data Run { shell: Shell, kind: RunKind, delivers: Bool }
type Runs = List<Run> where 1 <= it.size <= 3

// Gives the run in one state folder, and returns its exit code, its notices and its board's rows.
fn outcome_in(state: Str, kind: RunKind, shell: Shell) -> (Int?, List<Text>, List<Text>) {
  operands = "calendar.json {state}"
  exit_code: Int? = match kind {
    :once => run_command("{shell.setting} --once {operands}").exit_code
    :command => run_command("{shell.setting} excuse {operands} stock 2027-03-01 closed").exit_code
    :watcher => {
      watcher = start_command("{shell.setting} {operands}")
      wait(1s)
      watcher.signal(:term)
      watcher.wait_for_exit(1s)
    }
  }

  log = (read_file("{state}/notices.log") else "").lines().map(line => copy line[19..])
  rows = (read_file("{state}/board.txt") else "").lines()[1..].map(line => copy line)
  (exit_code, log, rows)
}

test "whatever TZ later runs have, they all do as if they had the first one's" (runs: Runs)
    with scenarios {
  set_time_limit(120s)
  (first, kind) = each((Shell.unset, RunKind.once), (:west, :watcher), (:east, :once))
  with_no_zone(() => {
    wait(1m)
    expect outcome_in("mixed", kind, first) == outcome_in("steady", kind, first)
    for run in runs {
      wait(3h)
      if run.delivers { deliver(1, 1000) }
      wait(1m)
      expect outcome_in("mixed", run.kind, run.shell) == outcome_in("steady", run.kind, first)
    }
  })
}

fn is_checked_in(abbreviation: Str) -> Bool { board_has(" {abbreviation}\n") }

test "a zone in the calendar wins, and no TZ is kept by a run that has one, or by a command"
    with scenarios {
  with_no_zone(() => {
    in_paris = calendar(two_feeds(), zone: "Europe/Paris")
    write_file("calendar.json", in_paris)
    expect check(new_york).exit_code <= 1 and is_checked_in("CET")
    write_file("calendar.json", calendar(two_feeds(), zone: none))
    expect excuse_stock(new_york).exit_code == 0 and is_checked_in("EST")
    expect check("TZ=Asia/Tokyo").exit_code == 1 and is_checked_in("JST")
    write_file("calendar.json", in_paris)
    expect check().exit_code == 1 and is_checked_in("CET")
    write_file("calendar.json", calendar(two_feeds(), zone: none))
    expect check().exit_code == 1 and is_checked_in("JST")
  })
}

test "a TZ that's no zone is refused, and isn't kept" with scenarios {
  with_no_zone(() => {
    refused = check("TZ=Mars/Olympus")
    expect refused.exit_code == 2 and refused.stderr.starts_with("nevercame: TZ: ")
    expect not main_host().run_function(() => io.exists("state"))
    expect check(new_york).exit_code == 0 and is_checked_in("EST")

    write_file("/usr/share/zoneinfo/America/New_York", "damaged")
    expect check() is CommandResult { exit_code: 2, stderr, .. }
      and stderr.contains("the state folder's TZ")
  })
}

test "with no TZ kept but the lack of one, the machine's zone applies" with scenarios {
  with_no_zone(() => {
    expect check().exit_code == 0 and is_checked_in("UTC")
    write_file("/etc/localtime", tzdata.tzif("Asia/Tokyo") else panic("no such zone"))
    expect check(new_york).exit_code == 1 and is_checked_in("JST")
  })
}

// The last build that kept no TZ saved this. Its one file came for Wednesday 2027-01-06, with
// 10,000 bytes.
const earlier_ledger =
  "bmV2ZXJjYW1lCo2vc0SGeFIJXVRoGJ2OuavtYsJ5BhqaY5wfxfRZrF1u+BiCKwgQzRlYUUZvcmRlcnNiRm9yZGVy"
    + "c4K4FfqbGVhRGVlRAWAEZIIrCBDNGVhRRm9yZGVyc4NZMYlL1ovgHgBoLcljZAbB+s+FKwjfMK1C2F38+hlYUVVv"
    + "cmRlcnNfMjAyNy0wMS0wNi5jc3Yelt6cXXZkBsJ5BhqaY5wfxfRZrF1u+BgZECeCKwgQzRlfUUZvcmRlcnODWTGJ"
    + "S9aL4B4ACBGa8GQGwHLo"

test "an earlier build's good file stays good, sets the usual size, and leaves the TZ to be kept"
    with scenarios {
  with_no_zone(() => {
    write_file("state/ledger", codec.from_base64(earlier_ledger) else panic("not Base64"))
    deliver(1, 10)
    wait(1m)
    _ = check(new_york)
    expect notices_for(1) == ["04:01:00 waiting -> {ten_bytes_too_small}"]

    write_file("calendar.json", calendar(two_feeds(from: "2027-01-06"), zone: none))
    expect check().exit_code == 1 and is_checked_in("EST")
    expect run_command(command_line("excuse", "2027-01-06 closed")).stderr.contains("is LATE")
  })
}
