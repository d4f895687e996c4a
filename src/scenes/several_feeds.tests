// Feeds that share files or folders.
import server/scenarios { main_host, wait, write_file }
import ../main { with_calendar }
import ./helpers/calendars { any_suffix, calendar, feed }
import ./helpers/files { deliver }
import ./helpers/runs { check, watch }
import ./helpers/state { notices }

test "a file that matches two feeds goes to the first, and the next file to the other"
    with scenarios {
  feeds = [feed(pattern: any_suffix), feed(name: "more", pattern: `*{YYYY-MM-DD}*`)]
  with_calendar(calendar(feeds), () => {
    _ = watch()
    deliver(1)
    wait(2h)
    deliver(1, suffix: "_b")
    wait(6s)
    expect notices() == [
      "#1 03-01 waiting -> on time",
      "#2 more 2027-03-01 waiting -> MISSING",
      "#3 more 2027-03-01 MISSING -> LATE",
    ]
  })
}

// One of several feeds that share the folder "in".
data Rival { folder: Spelling, settle_seconds: Int where 0 <= it <= 20, matches: Bool = true }

table Spelling | path: Str {
  plain        | "in"
  dotted       | "./in"
  slashed      | "in/"
}

// Delivers one file to a running watcher. The feeds are named by their places in the calendar.
fn expect_notices_among(rivals: [Rival], expected: [Text]) {
  feeds = List.filled_by(rivals.size, number => {
    rival = rivals[number]
    pattern = if rival.matches { `orders_{YYYY-MM-DD}*` } else { `refunds_{YYYY-MM-DD}*` }
    feed("\"settle\": \"{rival.settle_seconds}s\"", "{number}", rival.folder.path, pattern)
  })

  with_calendar(calendar(feeds), () => {
    _ = watch()
    deliver(1)
    wait(21s)
    expect notices() == copy expected
  })
}

test "a file goes to the first feed that it matches, though a later one settles sooner"
    with scenarios {
  rivals = [
    Rival { folder: :plain, settle_seconds: 20 },
    Rival { folder: :plain, settle_seconds: 5 },
  ]
  expect_notices_among(rivals, ["#1 0 2027-03-01 waiting -> on time"])
}

test "a file goes to the first feed that it matches, however the folder is spelled" with scenarios {
  rivals = [
    Rival { folder: :plain, settle_seconds: 5, matches: false },
    Rival { folder: :dotted, settle_seconds: 5 },
    Rival { folder: :plain, settle_seconds: 5 },
  ]

  expect_notices_among(rivals, ["#1 1 2027-03-01 waiting -> on time"])
}

type Rivals = List<Rival> where 1 <= it.size <= 6

test "among any feeds, a file goes to the first that it matches" (rivals: Rivals) with scenarios {
  set_time_limit(120s)
  expected: List<Text> = match rivals.find_where(rival => rival.matches) {
    some(first) => ["#1 {first} 2027-03-01 waiting -> on time"]
    none => []
  }

  expect_notices_among(rivals, expected)
}

test "feeds may come back to more folders than a round keeps open" with scenarios {
  feeds = List.filled_by(140, number => {
    feed(name: "{number}", folder: "in{number % 70}", pattern: "{number}_\{YYMMDD}")
  })

  with_calendar(calendar(feeds), () => {
    for number in 0..140 { write_file("in{number % 70}/{number}_270301", "abc") }
    wait(2h)
    expect check().exit_code == 0
    expect notices() == List.filled_by(140, n => "#{n + 1} {n} 2027-03-01 waiting -> on time")
  })
}

test "each feed is judged by its own folder, and follows its own files" with scenarios {
  feeds = [feed(), feed(name: "more", folder: "other", pattern: `*{YYYY-MM-DD}*`)]
  with_calendar(calendar(feeds), () => {
    write_file("other/README", "")
    _ = watch()

    // With the disk's clock ahead, a file only settles if it's remembered from check to check.
    main_host().edit_disk(disk => disk.time += 86_400_000_000_000)
    deliver(1, folder: "other")
    wait(2h)
    expect notices() == ["#1 more 2027-03-01 waiting -> on time", "#2 03-01 waiting -> MISSING"]
  })
}
