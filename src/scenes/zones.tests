// The time zone that deadlines go by.
import codec
import io
import tzdata
import server/scenarios {
  CommandResult, main_host, read_file, run_command, start_command, wait, write_file,
}
import ../main { with_calendar }
import ./helpers/calendars { calendar, every_day, feed }
import ./helpers/files { deliver }
import ./helpers/openings { live_through }
import ./helpers/runs { check, command_line, wait_past }
import ./helpers/state { board_has, notices, notices_for }

test "deadlines and the board are in the calendar's zone" with scenarios {
  with_calendar(calendar([feed()], zone: "Asia/Tokyo"), () => {
    expect check().stdout.starts_with("Checked 2027-03-01 18:00:00 JST\n1 MISSING\n")
  })
}

const new_york = "TZ=America/New_York"

fn two_feeds(from: Str = "2027-03-01") -> List<Text> {
  [feed(every_day, from: from), feed(every_day, name: "stock", from: from)]
}

// Runs the scene on a machine whose zone is UTC, with two feeds and no zone in the calendar.
fn with_no_zone(scene: fn()) { with_calendar(calendar(two_feeds(), zone: none), scene) }

// `setting` is empty, or sets TZ.
fn excuse_stock(setting: Str) -> CommandResult {
  run_command("{setting} excuse calendar.json state stock 2027-03-01 closed")
}

test "a later run's own TZ doesn't make a late file on time" with scenarios {
  with_no_zone(() => {
    live_through([1], none)
    wait_past(1, "11:30")
    deliver(1, 1000)
    wait_past(1, "11:35")
    late = "11:35:00 MISSING -> LATE: FILE, 1,000 bytes, came Mon 1 Mar 11:30:00, "
      + "expected by Mon 1 Mar 10:00:00"
    if each(true, false) {
      expect excuse_stock(new_york).stdout.lines() is [first, second]
        and first.ends_with("stock 2027-03-01 MISSING -> excused: closed")
        and second.contains("orders 2027-03-01 MISSING -> LATE")
    } else {
      expect check(new_york).exit_code == 1 and board_has("stock   2027-03-01  MISSING")
    }

    expect notices_for(1)[1..] == [late]
  })
}

test "a state folder keeps the TZ of its first run" with scenarios {
  with_no_zone(() => {
    wait_past(1, "11:00")
    expect check(new_york).exit_code == 0 and notices() == []
    wait_past(1, "11:30")
    deliver(1, 1000)
    wait_past(1, "11:35")
    expect check().exit_code == 0 and board_has("stock   2027-03-01  waiting")
    expect notices_for(1)
      == ["06:35:00 waiting -> on time: FILE, 1,000 bytes, came Mon 1 Mar 06:30:00"]
  })
}

table Shell | setting: Str {
  unset     | ""
  empty     | "TZ="
  west      | "TZ=America/New_York"
  east      | "TZ=:Asia/Tokyo"
  rule      | "TZ=CET-1"
  unknown   | "TZ=Mars/Olympus"
}

// Three hours pass, a file may come, and then there's a run.
type RunKind = once | watcher | command
data Run { shell: Shell, kind: RunKind, delivers: Bool }
type Runs = List<Run> where 1 <= it.size <= 3

// Gives the run in one state folder, and returns its exit code, its notices and its board's rows.
fn outcome_in(state: Str, kind: RunKind, shell: Shell) -> (Int?, List<Text>, List<Text>) {
  operands = "calendar.json {state}"
  exit_code: Int? = match kind {
    :once => run_command("{shell.setting} --once {operands}").exit_code
    :command => run_command("{shell.setting} excuse {operands} stock 2027-03-01 closed").exit_code
    :watcher => {
      watcher = start_command("{shell.setting} {operands}")
      wait(1s)
      watcher.signal(:term)
      watcher.wait_for_exit(1s)
    }
  }

  log = (read_file("{state}/notices.log") else "").lines().map(line => copy line[19..])
  rows = (read_file("{state}/board.txt") else "").lines()[1..].map(line => copy line)
  (exit_code, log, rows)
}

test "whatever TZ later runs have, they all do as if they had the first one's" (runs: Runs)
    with scenarios {
  set_time_limit(120s)
  (first, kind) = each((Shell.unset, RunKind.once), (:west, :watcher), (:east, :once))
  with_no_zone(() => {
    wait(1m)
    expect outcome_in("mixed", kind, first) == outcome_in("steady", kind, first)
    for run in runs {
      wait(3h)
      if run.delivers { deliver(1, 1000) }
      wait(1m)
      expect outcome_in("mixed", run.kind, run.shell) == outcome_in("steady", run.kind, first)
    }
  })
}

fn is_checked_in(abbreviation: Str) -> Bool { board_has(" {abbreviation}\n") }

test "a zone in the calendar wins, and no TZ is kept by a run that has one, or by a command"
    with scenarios {
  with_no_zone(() => {
    in_paris = calendar(two_feeds(), zone: "Europe/Paris")
    write_file("calendar.json", in_paris)
    expect check(new_york).exit_code <= 1 and is_checked_in("CET")
    write_file("calendar.json", calendar(two_feeds(), zone: none))
    expect excuse_stock(new_york).exit_code == 0 and is_checked_in("EST")
    expect check("TZ=Asia/Tokyo").exit_code == 1 and is_checked_in("JST")
    write_file("calendar.json", in_paris)
    expect check().exit_code == 1 and is_checked_in("CET")
    write_file("calendar.json", calendar(two_feeds(), zone: none))
    expect check().exit_code == 1 and is_checked_in("JST")
  })
}

test "a TZ that's no zone is refused, and isn't kept" with scenarios {
  with_no_zone(() => {
    refused = check("TZ=Mars/Olympus")
    expect refused.exit_code == 2 and refused.stderr.starts_with("nevercame: TZ: ")
    expect not main_host().run_function(() => io.exists("state"))
    expect check(new_york).exit_code == 0 and is_checked_in("EST")

    write_file("/usr/share/zoneinfo/America/New_York", "damaged")
    expect check() is CommandResult { exit_code: 2, stderr, .. }
      and stderr.contains("the state folder's TZ")
  })
}

test "with no TZ kept but the lack of one, the machine's zone applies" with scenarios {
  with_no_zone(() => {
    expect check().exit_code == 0 and is_checked_in("UTC")
    write_file("/etc/localtime", tzdata.tzif("Asia/Tokyo") else panic("no such zone"))
    expect check(new_york).exit_code == 1 and is_checked_in("JST")
  })
}

// The last build that kept no TZ saved this. Its one file came for Wednesday 2027-01-06, with
// 10,000 bytes.
const earlier_ledger =
  "bmV2ZXJjYW1lCo2vc0SGeFIJXVRoGJ2OuavtYsJ5BhqaY5wfxfRZrF1u+BiCKwgQzRlYUUZvcmRlcnNiRm9yZGVy"
    + "c4K4FfqbGVhRGVlRAWAEZIIrCBDNGVhRRm9yZGVyc4NZMYlL1ovgHgBoLcljZAbB+s+FKwjfMK1C2F38+hlYUVVv"
    + "cmRlcnNfMjAyNy0wMS0wNi5jc3Yelt6cXXZkBsJ5BhqaY5wfxfRZrF1u+BgZECeCKwgQzRlfUUZvcmRlcnODWTGJ"
    + "S9aL4B4ACBGa8GQGwHLo"

test "an earlier build's good file stays good, sets the usual size, and leaves the TZ to be kept"
    with scenarios {
  with_no_zone(() => {
    write_file("state/ledger", codec.from_base64(earlier_ledger) else panic("not Base64"))
    deliver(1, 10)
    wait(1m)
    _ = check(new_york)
    expect notices_for(1)
      == ["04:01:00 waiting -> TOO SMALL: FILE, 10 bytes, expected at least 5,000"]

    write_file("calendar.json", calendar(two_feeds(from: "2027-01-06"), zone: none))
    expect check().exit_code == 1 and is_checked_in("EST")
    expect run_command(command_line("excuse", "2027-01-06 closed")).stderr.contains("is LATE")
  })
}
