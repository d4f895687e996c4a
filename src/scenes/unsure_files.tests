// Another user's files, of which Linux won't say whether they're open.
import file_details
import io
import sim
import server/scenarios { HostProcess, main_host, read_file, wait }
import ../main { with_calendar }
import ./helpers/calendars { calendar, every_day, feed }
import ./helpers/files { as_another_user, begin_upload, end_upload, lose_events, path_for }
import ./helpers/openings { with_own_account }
import ./helpers/runs { check, wait_past, watch }
import ./helpers/state { board_has, notices, notices_for }

test "another user's upload that stalls isn't taken for a finished file" with scenarios {
  with_calendar(calendar([feed()]), () => {
    _ = watch("1m")
    main_host().run_function(() => {
      upload = io.open_to_write(path_for(1))
      file_details.chown(path_for(1), 2000, 2000)
      main_host().edit_disk(disk => disk.user = 1000)
      expect io.is_open_for_writing(path_for(1)) is none
      upload.add("first")
      wait(10m)
      expect notices() == []
      upload.add("later")
    })

    wait(6s)
    expect notices() == ["#1 03-01 waiting -> on time"]
    expect board_has("10 bytes")
  })
}

test "another user's export isn't judged while it has yet to write anything" with scenarios {
  with_calendar(calendar([feed(each("", `"min_bytes": 0`))]), () => {
    _ = watch("1m")
    main_host().run_function(() => {
      upload = begin_upload(0)
      wait(10m)
      expect notices() == []
      upload.add("abc")
      upload.close()
    })

    wait(6s)
    expect notices() == ["#1 03-01 waiting -> on time"]
  })
}

test "another user's empty file is judged once it's closed, or linked into place" with scenarios {
  with_calendar(calendar([feed()]), () => {
    _ = watch()
    main_host().run_function(() => if each(true, false) {
      begin_upload(0).close()
    } else {
      begin_upload(0, "in/upload").close()
      wait(1s)
      file_details.make_hard_link("in/upload", path_for(1))
    })

    wait(6s)
    expect notices() == ["#1 03-01 waiting -> TOO SMALL"]
  })
}

const unsure_row = "orders  2027-03-01  waiting  expected by Mon 1 Mar 10:00:00, "
  + "and orders_2027-03-01.csv is here but may still be open\n"

test "another user's stalled upload doesn't pass under --once" with scenarios {
  with_own_account("", () => {
    upload = begin_upload(600)
    wait_past(1, "09:01")
    expect check().exit_code == 0 and notices() == [] and board_has(unsure_row)
    wait_past(1, "09:03")
    end_upload(upload, 400)
    wait_past(1, "09:12")
    expect check().exit_code == 0 and notices() == [] and board_has(unsure_row)
    wait_past(1, "09:14")
    expect check().exit_code == 0
    expect notices_for(1)
      == ["09:14:00 waiting -> on time: FILE, 1,000 bytes, came Mon 1 Mar 09:03:00"]
  })
}

test "another user's stalled upload doesn't pass after a start or lost events" with scenarios {
  with_own_account("", () => {
    was_running = each(false, true)
    if was_running { _ = watch("30s") }
    upload = begin_upload(600)
    wait_past(1, "09:01")
    if was_running { lose_events() } else { _ = watch("30s") }
    wait_past(1, "09:03")
    end_upload(upload, 400)
    wait(20m)
    expect notices_for(1)
      == ["09:03:05 waiting -> on time: FILE, 1,000 bytes, came Mon 1 Mar 09:03:00"]
  })
}

// What can happen while an upload is open. All the pauses together are shorter than ten minutes.
type Incident = write | change_mode | start_or_stop | run_once | lose_events
data Episode { pause_seconds: Int where 0 <= it <= 99, incident: Incident }
type Episodes = List<Episode> where it.size <= 5

fn expect_to_count_whole(episodes: [Episode]) {
  with_own_account(each("", `"settle": "0s"`), () => {
    var watcher: HostProcess? = if each(false, true) { watch("1m") } else { none }
    upload = begin_upload(0)
    var size = 400
    for episode in episodes {
      wait(1s * episode.pause_seconds)
      match episode.incident {
        :write => {
          upload.add("x")
          size += 1
        }
        :change_mode => as_another_user(() => file_details.chmod(path_for(1), 0o664))
        :start_or_stop => if watcher.take() is some(running) {
          running.signal(:kill)
        } else {
          watcher = watch("1m")
        }
        :run_once => if watcher is none { expect check().exit_code == 0 }
        :lose_events => lose_events()
      }
    }

    wait(90s)
    expect notices() == []
    end_upload(upload, 400)
    wait(10m + 1s)
    if watcher is none { _ = check() }
    expect notices_for(1) is [notice] and notice.contains("waiting -> on time: FILE, {size} bytes")
  })
}

test "whatever the watcher misses of another user's upload, it only counts whole" (
  episodes: Episodes,
) with scenarios {
  set_time_limit(120s)
  expect_to_count_whole(episodes)
}

test "another user's export isn't judged for having its mode set before it writes" with scenarios {
  expect_to_count_whole([Episode { pause_seconds: 1, incident: :change_mode }])
}

test "an unsure file that came in time keeps its delivery waiting past the deadline"
    with scenarios {
  with_own_account("", () => {
    wait_past(1, "09:55")
    begin_upload(1000).close()
    wait_past(1, "09:56")
    _ = watch("1h")
    wait_past(1, "10:01")
    expect board_has(unsure_row) and board_has("Nothing needs attention")
    wait(1h)
    expect notices_for(1)
      == ["10:05:00 waiting -> on time: FILE, 1,000 bytes, came Mon 1 Mar 09:55:00"]
  })
}

test "an unsure file that changes after the deadline is missing, and then late" with scenarios {
  with_own_account("", () => {
    wait_past(1, "09:55")
    upload = begin_upload(600)
    wait_past(1, "10:01")
    expect check().exit_code == 0 and notices() == [] and board_has(unsure_row)
    wait_past(1, "10:03")
    end_upload(upload, 400)
    wait_past(1, "10:04")
    expect check().exit_code == 1
    wait_past(1, "10:14")
    expect check().exit_code == 0
    expect notices_for(1) == [
      "10:04:00 waiting -> MISSING: expected by Mon 1 Mar 10:00:00, "
        + "and FILE is still being written",
      "10:14:00 MISSING -> LATE: FILE, 1,000 bytes, came Mon 1 Mar 10:03:00, "
        + "expected by Mon 1 Mar 10:00:00",
    ]
  })
}

test "an unsure file waits for the longer of the two times, and the watcher's own doesn't"
    with scenarios {
  (is_own, fields, settle) = each(
    (true, "", 5s),
    (false, "", 10m),
    (false, `"settle_unsure": "30s"`, 30s),
    (false, `"settle": "2m", "settle_unsure": "0s"`, 2m),
  )

  with_own_account(fields, () => {
    if is_own { io.save(path_for(1), "abc") } else { begin_upload(3).close() }
    wait(settle - 1s)
    expect check().exit_code == 0 and notices() == [] and board_has(unsure_row) != is_own
    wait(2s)
    expect check().exit_code == 0 and notices() == ["#1 03-01 waiting -> on time"]
  })
}

test "another user's file settles as soon as ever, if its writing was seen to end" with scenarios {
  (ending, size, sets_mode) = (each("close", "rename", "link"), each(0, 1000), each(false, true))
  with_own_account(`"min_bytes": 0`, () => {
    _ = watch()
    begin_upload(size, "in/upload").close()
    wait_past(1, "09:01")
    as_another_user(() => match ending {
      "rename" => io.rename("in/upload", path_for(1))
      "link" => file_details.make_hard_link("in/upload", path_for(1))
      else => begin_upload(size).close()
    })

    if sets_mode {
      wait(1s)
      as_another_user(() => file_details.chmod(path_for(1), 0o664))
    }

    wait(1h)
    expect notices_for(1) is [notice]
      and notice.starts_with("09:01:0{if sets_mode { 6 } else { 5 }} waiting -> on time")
  })
}

test "a close that was seen before events were lost no longer counts" with scenarios {
  with_own_account("", () => {
    _ = watch()
    wait_past(1, "09:01")
    begin_upload(1000).close()
    wait(2s)
    lose_events()
    wait(1h)
    expect notices_for(1)
      == ["09:11:00 waiting -> on time: FILE, 1,000 bytes, came Mon 1 Mar 09:01:00"]
  })
}

test "an unsure file that came in time is on time, though a late one is finished first"
    with scenarios {
  with_own_account("", () => {
    wait_past(1, "09:55")
    begin_upload(1000).close()
    wait_past(1, "09:56")
    _ = watch()
    wait_past(1, "10:02")
    begin_upload(1000, path_for(1, suffix: "_again")).close()
    wait(1h)
    expect notices_for(1)
      == ["10:05:00 waiting -> on time: FILE, 1,000 bytes, came Mon 1 Mar 09:55:00"]
  })
}

test "an unsure file settles from its close, though its last write was long before" with scenarios {
  with_own_account("", () => {
    upload = begin_upload(600)
    wait_past(1, "09:01")
    _ = watch()
    wait_past(1, "09:03")
    upload.close()
    wait(2s)
    begin_upload(400).close()
    wait(1h)
    expect notices_for(1)
      == ["09:03:07 waiting -> on time: FILE, 1,000 bytes, came Mon 1 Mar 09:03:02"]
  })
}

test "a close doesn't vouch for what another machine writes after it" with scenarios {
  with_own_account(`"min_bytes": 100`, () => {
    _ = watch("1m")
    wait_past(1, "09:01")
    begin_upload(10).close()
    wait_past(1, "09:02:30")
    main_host()
      .edit_disk(disk => disk.files["in/orders_2027-03-01.csv"] = copy "x".repeat(600).bytes)
    wait(8m)
    expect notices() == ["#1 03-01 waiting -> TOO SMALL"]
    end_upload(begin_upload(0), 400)
    wait(6s)
    expect notices_for(1)[1..]
      == ["09:10:35 TOO SMALL -> on time: FILE, 1,000 bytes, came Mon 1 Mar 09:10:30"]
  })
}

test "a new file isn't taken for a link if it's changed at any point of a check" with scenarios {
  with_own_account(`"settle": "0s"`, () => {
    _ = watch()
    upload = begin_upload(0)
    wait(1ms * each(0..20))
    sets_mode = each(false, true)
    if sets_mode {
      as_another_user(() => file_details.chmod(path_for(1), 0o664))
    } else {
      upload.add("x".repeat(600))
    }

    wait(1m)
    expect notices() == []
    end_upload(upload, if sets_mode { 1000 } else { 400 })
    wait(1s)
    expect notices_for(1) is [notice] and notice.contains("on time: FILE, 1,000 bytes")
  })
}

test "another user's empty marker counts, though it's linked within a tick of the disk's clock"
    with scenarios {
  with_own_account(`"min_bytes": 0`, () => {
    _ = watch()
    sim.set_max_delay(0ms)
    begin_upload(0, "in/upload").close()
    as_another_user(() => file_details.make_hard_link("in/upload", path_for(1)))
    metadata = file_details.metadata_of(io.open(path_for(1)))
    expect metadata.changed == metadata.modified
    wait(6s)
    expect notices() == ["#1 03-01 waiting -> on time"]
  })
}

test "the watcher runs no check while another user's file is heard to be open" with scenarios {
  with_own_account(every_day, () => {
    _ = watch("1h")
    wait_past(1, "09:01")
    upload = begin_upload(600)
    wait_past(1, "09:01:10")
    board = read_file("state/board.txt") else panic("no board")
    wait_past(1, "09:09")
    expect board_has(board)  // It has the time of the last check.
    end_upload(upload, 400)
    wait_past(1, "09:09:07")
    expect notices_for(1)
      == ["09:09:05 waiting -> on time: FILE, 1,000 bytes, came Mon 1 Mar 09:09:00"]
  })
}
