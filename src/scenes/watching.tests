// What wakes a running watcher, and what it outlasts.
import io
import system
import server/scenarios { main_host, read_file, set_disk_fault, wait, write_file }
import ../helpers { at }
import ../main { with_calendar }
import ./helpers/calendars { calendar, feed }
import ./helpers/files { deliver, path_for }
import ./helpers/runs { watch }
import ./helpers/state { board_has, notices }

test "a running watcher reports each change as it happens" with scenarios {
  with_calendar(calendar([feed()]), () => {
    watcher = watch()
    wait(59m + 58s)
    expect notices() == []
    wait(2s)
    expect notices() == ["#1 03-01 waiting -> MISSING"]

    deliver(1, 0)
    wait(4s)
    expect notices().size == 1
    wait(2s)
    deliver(1)
    wait(6s)
    expect notices()[1..] == ["#2 03-01 MISSING -> TOO SMALL", "#3 03-01 TOO SMALL -> LATE"]
    expect watcher.stdout() == read_file("state/notices.log")
    expect board_has("2027-03-01  LATE")

    watcher.signal(:term)
    expect watcher.wait_for_exit(1s) == 143 and watcher.stderr() == ""
  })
}

test "a signal lets the check in progress finish, and raises no false alarm" with scenarios {
  with_calendar(calendar([feed()]), () => {
    watcher = watch()
    main_host().edit_disk(disk => disk.files["in/orders_2027-03-01.csv"] = copy "abc".bytes)
    set_disk_fault(:slow(100ms))

    // The deadline starts a check, which the slow disk draws out.
    wait(at(1, "10:00") - Clock.now() + 50ms + 100ms * each(0..8))
    watcher.signal(each(:term, :int, :hup))
    _ = watcher.wait_for_exit(11s)
    set_disk_fault(:ok)
    expect notices() == ["#1 03-01 waiting -> on time"]
  })
}

test "a file that comes just before the deadline is on time, with no false alarm" with scenarios {
  with_calendar(calendar([feed()]), () => {
    _ = watch()
    wait(59m + 57s)
    deliver(1)
    wait(10s)
    expect notices() == ["#1 03-01 waiting -> on time"]
  })
}

test "a file that's renamed into place wakes the watcher" with scenarios {
  with_calendar(calendar([feed()]), () => {
    _ = watch()
    upload = each("in/orders_2027-03-01.csv.part", "staging/orders_2027-03-01.csv")
    write_file(upload, "abc")
    wait(1m)
    expect notices() == []
    main_host().run_function(() => io.rename(system.any_path(upload), path_for(1)))
    wait(6s)
    expect notices() == ["#1 03-01 waiting -> on time"]
  })
}

test "a folder that can't be watched is polled" with scenarios {
  with_calendar(calendar([feed()]), () => {
    main_host().edit_disk(disk => disk.max_watches = 0)
    _ = watch("1m")
    deliver(1)
    wait(50s)
    expect notices() == []
    wait(10s)
    expect notices() == ["#1 03-01 waiting -> on time"]
  })
}

test "a file that gave no event is found by the check at its deadline" with scenarios {
  with_calendar(calendar([feed()]), () => {
    _ = watch()
    main_host().edit_disk(disk => disk.files["in/orders_2027-03-01.csv"] = copy "abc".bytes)
    wait(59m)
    expect notices() == []
    wait(2m)
    expect notices() == ["#1 03-01 waiting -> on time"]
  })
}

test "a folder that's replaced is watched again" with scenarios {
  with_calendar(calendar([feed()]), () => {
    _ = watch("1m")
    main_host().run_function(() => io.remove_tree("in"))
    wait(1s)
    write_file("in/README", "")
    wait(61s)
    deliver(1)
    wait(6s)
    expect notices() == ["#1 03-01 waiting -> on time"]
  })
}

test "a watcher outlasts a full disk, and then writes what it owes" with scenarios {
  with_calendar(calendar([feed()]), () => {
    watcher = watch("5m")
    set_disk_fault(:full)
    wait(70m)
    expect notices() == [] and watcher.stderr().contains("can't save, and will try again")
    set_disk_fault(:ok)
    wait(6m)
    expect notices() == ["#1 03-01 waiting -> MISSING"]
  })
}
