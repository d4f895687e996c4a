// When a file is finished, and when it's taken to have come.
import file_details
import io
import unix { FakeWatch }
import server/scenarios { main_host, move_clock, read_file, run_command, wait }
import ../helpers { at }
import ../main { with_calendar }
import ./helpers/calendars { calendar, feed, to_done }
import ./helpers/files { begin_upload, deliver, end_upload, lose_events, move_on, path_for }
import ./helpers/openings { with_own_account }
import ./helpers/runs { command_line, wait_past, watch }
import ./helpers/state { board_has, notices, notices_for }

test "a file that's closed in time is on time, though no check comes before the deadline"
    with scenarios {
  with_calendar(calendar([feed()]), () => {
    main_host().edit_disk(disk => disk.max_watches = 0)
    _ = watch("30s")
    main_host().run_function(() => {
      upload = io.open_to_write(path_for(1))
      upload.add("abc")
      wait(at(1, "09:59:40") - Clock.now())
    })

    wait(1m)
    expect notices() == ["#1 03-01 waiting -> on time"]
  })
}

test "an upload is on time exactly if it's closed by the deadline, whenever the checks come"
    with scenarios {
  set_time_limit(120s)

  // It begins 60.5 seconds before its deadline.
  (until_write, until_close) = (each(0s, 28s, 60s, 61s), each(0s, 1s, 32s, 45s))
  poll = each("7s", "30s", "45s")

  // With another user's file and no events, nothing could tell that it's open.
  (is_own, has_events) = each((true, true), (true, false), (false, true))
  with_calendar(calendar([feed()]), () => {
    if not has_events { main_host().edit_disk(disk => disk.max_watches = 0) }
    wait(at(1, "09:58:58.500") - Clock.now())
    _ = watch(poll)
    main_host().run_function(() => {
      upload = if is_own { io.open_to_write(path_for(1)) } else { begin_upload(0) }
      wait(until_write)
      upload.add("abc")
      wait(until_close)
      upload.close()
    })

    expected: List<Text> = if Clock.now() <= at(1, "10:00") {
      ["#1 03-01 waiting -> on time"]
    } else {
      ["#1 03-01 waiting -> MISSING", "#2 03-01 MISSING -> LATE"]
    }

    wait(1m)
    expect notices() == expected
  })
}

test "a file settles from its close, though its last write was long before" with scenarios {
  with_calendar(calendar([feed()]), () => {
    _ = watch("30s")
    main_host().run_function(() => {
      upload = io.open_to_write(path_for(1))
      wait(1s)
      upload.add("first")
      wait(6s)
      upload.close()  // The simulated disk is slow to report the close of a file that's dropped.
    })

    wait(1s)
    expect notices() == []
    main_host().run_function(() => {
      upload = io.open_to_write(path_for(1))
      upload.add("later")
      upload.close()
    })

    wait(6s)
    expect board_has("on time  orders_2027-03-01.csv, 10 bytes")
  })
}

test "the watcher's own file that's closed long after its write settles from that close"
    with scenarios {
  with_own_account("", () => {
    _ = watch("30s")
    wait_past(1, "09:01")
    upload = io.open_to_write(path_for(1))
    upload.add("x".repeat(600))
    wait_past(1, "09:01:50")
    upload.close()
    wait_past(1, "09:01:52")
    end_upload(io.open_to_write(path_for(1)), 400)
    wait(1h)
    expect notices_for(1)
      == ["09:01:57 waiting -> on time: FILE, 1,000 bytes, came Mon 1 Mar 09:01:52"]
  })
}

test "a file settles even if the clock is set back meanwhile" with scenarios {
  with_calendar(calendar([feed()]), () => {
    _ = watch()
    deliver(1)
    wait(1s)
    move_clock(-2h)
    wait(15s)
    expect notices() == ["#1 03-01 waiting -> on time"]
  })
}

// A writer opens the file, adds a byte and closes it, after these pauses in seconds. The first is
// shorter than the settling time.
data Visit {
  until_open: Int where 0 <= it <= 4,
  until_write: Int where 0 <= it <= 12,
  until_close: Int where 0 <= it <= 12,
}

type Visits = List<Visit> where 1 <= it.size <= 4

fn expect_to_settle_after(visits: [Visit]) {
  with_calendar(calendar([feed()]), () => {
    _ = watch(each("7s", "24h"))

    // A file that's there already gives no event when it's opened.
    if each(false, true) {
      deliver(1, 0)
      wait(1m)
    }

    earlier = notices()
    for visit in visits {
      wait(1s * visit.until_open)
      main_host().run_function(() => {
        upload = io.open_to_write(path_for(1))
        wait(1s * visit.until_write)
        upload.add("x")
        wait(1s * visit.until_close)
        upload.close()
      })
    }

    wait(4900ms)
    expect notices() == earlier
    wait(200ms)
    expect board_has("on time  orders_2027-03-01.csv, {visits.size} byte")
  })
}

test "a file that's written in parts only counts whole, the settling time after its last close" (
  visits: Visits,
) with scenarios {
  set_time_limit(120s)
  expect_to_settle_after(visits)
}

test "a file that's closed during a check settles from that close" with scenarios {
  // The second close comes just as the check for the first one's settling begins.
  expect_to_settle_after([
    Visit { until_open: 0, until_write: 0, until_close: 0 },
    Visit { until_open: 1, until_write: 1, until_close: 3 },
  ])
}

// Puts an empty export in place, whose writes and closes are reported under its name in another
// folder. So the watcher only hears what a test reports.
fn link_silent_export() {
  io.make_folders("staging")
  io.save("staging/export", "")
  file_details.make_hard_link("staging/export", path_for(1))
}

// The folder "in" has the first watch.
fn report_close() {
  FakeWatch.new().emit(1, :closed_after_write, false, 0, "orders_2027-03-01.csv")
}

test "a file counts soon after its close, though that was reported while it was still open"
    with scenarios {
  closed = each("09:10:00", "09:11:00")
  with_own_account("", () => {
    _ = watch("1h")
    link_silent_export()
    wait_past(1, "09:09:59.500")
    writer = io.open_to_write("staging/export")
    writer.add("x".repeat(2000))
    report_close()
    wait_past(1, closed)
    writer.close()
    wait(4900ms)
    expect notices() == ["#1 03-01 waiting -> TOO SMALL"]
    wait(2s)
    expect notices()[1..] == ["#2 03-01 TOO SMALL -> on time"] and board_has("2,000 bytes")
    io.remove(path_for(1))
    wait(2h)
    expect notices().size == 2
  })
}

// What can make a check find a file open.
type Prompt = reported_close | lost_events | restart | move_to_done | command
data Hold { prompt: Prompt, pause_ms: Int where 100 <= it <= 20_000 }
type Holds = List<Hold> where 1 <= it.size <= 3

test "whatever found a file open, the watcher idles until it's closed, and needs no event for that" (
  holds: Holds,
) with scenarios {
  set_time_limit(120s)
  with_own_account(to_done, () => {
    io.make_folders("done")
    var watcher = watch()
    link_silent_export()
    wait(6s)
    writer = io.open_to_write("staging/export")
    writer.add("abc")
    report_close()
    for hold in holds {
      match hold.prompt {
        :reported_close => report_close()
        :lost_events => lose_events()
        :restart => {
          watcher.signal(:kill)
          watcher = watch()
        }
        :move_to_done => if io.exists(path_for(1)) { move_on(1) }
        :command => _ = run_command(command_line("undo", "2027-03-01"))
      }

      wait(1ms * hold.pause_ms)
    }

    wait(1s)
    board = read_file("state/board.txt")
    wait(10s)
    expect read_file("state/board.txt") == board  // It has the time of the last check.
    writer.close()
    wait(4900ms)
    expect notices() == ["#1 03-01 waiting -> TOO SMALL"]
    wait(2s)
    expect notices()[1..] == ["#2 03-01 TOO SMALL -> on time"]
  })
}
