// The state that each delivery gets, and the file that it gets it by.
import file_details
import io
import server/scenarios { main_host, wait, write_file }
import ../main { with_calendar }
import ./helpers/calendars { calendar, feed }
import ./helpers/files { deliver, path_for }
import ./helpers/runs { check }
import ./helpers/state { notices }

test "the deadlines that pass between two runs are all judged, once" with scenarios {
  with_calendar(calendar([feed()], holidays: [4]), () => {
    _ = check()
    deliver(1)
    wait(72h)
    deliver(2)
    deliver(4)  // This is a holiday.
    deliver(5, 49)
    wait(48h)
    for _ in 0..2 {
      expect check().exit_code == 1
      expect notices() == [
        "#1 03-01 waiting -> on time",
        "#2 03-02 waiting -> LATE",
        "#3 03-03 waiting -> MISSING",
        "#4 03-05 waiting -> TOO SMALL",
      ]
    }
  })
}

test "yesterday's file doesn't satisfy today's, if it's touched, renamed or linked" with scenarios {
  with_calendar(calendar([feed()]), () => {
    deliver(1)
    wait(1m)
    _ = check()
    wait(24h)
    main_host().run_function(() => match each("touch", "rename", "link") {
      "touch" => deliver(1)
      "rename" => io.rename(path_for(1), path_for(2))
      else => file_details.make_hard_link(path_for(1), path_for(2))
    })

    wait(2h)
    _ = check()
    expect notices() == ["#1 03-01 waiting -> on time", "#2 03-02 waiting -> MISSING"]
  })
}

test "a delivery is unchecked, and not missing, until its folder can be read" with scenarios {
  with_calendar(calendar([feed(folder: "mount")]), () => {
    wait(2h)
    expect check().stdout.contains("Can't check orders: mount: no such file or folder")
    write_file("mount/README", "")
    _ = check()
    expect notices() == ["#1 03-01 waiting -> UNCHECKED", "#2 03-01 UNCHECKED -> MISSING"]
  })
}

test "a missing delivery doesn't turn on time when its small file is let through" with scenarios {
  with_calendar(calendar([feed(`"min_bytes": 50`)]), () => {
    deliver(1, 5, "staging")
    wait(2h)
    _ = check()
    main_host().run_function(() => {
      io.remove_tree("in")
      io.rename("staging", "in")  // The file keeps its time, from before the deadline.
    })

    _ = check()
    write_file("calendar.json", calendar([feed()]))
    _ = check()
    expect notices() == [
      "#1 03-01 waiting -> MISSING",
      "#2 03-01 MISSING -> TOO SMALL",
      "#3 03-01 TOO SMALL -> LATE",
    ]
  })
}
