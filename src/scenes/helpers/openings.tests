// How scenes begin, where several subjects share a beginning.
import io
import server/scenarios { main_host, wait }
import ../../main { with_calendar }
import ./calendars { any_suffix, calendar, feed }
import ./files { deliver }
import ./runs { check, wait_past }
import ./state { notices, notices_for }

// Runs the scene just after a check has found Monday's file on time. Names may have a suffix, and
// there's an empty folder "done".
pub fn with_monday(scene: fn(), fields: Str = "", size: Size = 1000) {
  with_calendar(calendar([feed(fields, pattern: any_suffix)]), () => {
    main_host().run_function(() => io.make_folders("done"))
    deliver(1, size)
    wait(1m)
    expect check().exit_code == 0
    scene()
  })
}

// Runs the scene on the watcher's machine, where the watcher isn't root. Only March 1 may get
// notices.
pub fn with_own_account(fields: Str, scene: fn()) {
  with_calendar(calendar([feed(fields, pattern: any_suffix)]), () => {
    main_host().edit_disk(disk => disk.user = 1000)
    main_host().run_function(scene)
    expect notices_for(1).size == notices().size
  })
}

// Each day's file comes at 09:00, unless the size is none, and --once runs at 11:00.
pub fn live_through(days: [Int], size: Size?) {
  for day in days {
    wait_past(day, "09:00")
    if size is some(delivered) { deliver(day, delivered) }
    wait_past(day, "11:00")
    _ = check()
  }
}
