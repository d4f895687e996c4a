// What the ledger remembers, and what becomes of one that's damaged.
import bytes
import server/scenarios {
  CommandResult, power_loss, read_file_bytes, remove_file, wait, write_file,
}
import ../main { with_calendar }
import ./helpers/calendars { any_suffix, calendar, feed }
import ./helpers/files { deliver }
import ./helpers/runs { check, watch }
import ./helpers/state { ledger_bytes, notices, saved_ledger }

test "a restart remembers a file that changed no state" with scenarios {
  with_calendar(calendar([feed(`"min_bytes": 50`, pattern: any_suffix)]), () => {
    watcher = watch()
    deliver(1, 10)
    wait(1m)
    deliver(1, 20, suffix: "_again")
    wait(1m)
    watcher.signal(:kill)
    power_loss()
    remove_file("in/orders_2027-03-01.csv")
    remove_file("in/orders_2027-03-01_again.csv")
    expect check().stdout.contains("TOO SMALL  orders_2027-03-01_again.csv, 20 bytes")
    expect notices() == ["#1 03-01 waiting -> TOO SMALL"]
  })
}

test "a restart remembers a day off, on which nothing else changed" with scenarios {
  with_calendar(calendar([feed(`"days": ["fri"]`)]), () => {
    watcher = watch("1h")
    wait(24h)
    watcher.signal(:kill)
    power_loss()
    write_file("calendar.json", calendar([feed(`"days": ["mon", "tue", "fri"]`)]))
    wait(2h)
    _ = check()
    expect notices() == ["#1 03-02 waiting -> MISSING"]
  })
}

test "a check that finds nothing new doesn't rewrite the ledger" with scenarios {
  with_calendar(calendar([feed()]), () => {
    _ = watch("1m")
    remove_file("state/ledger")
    wait(10m)
    expect read_file_bytes("state/ledger") is none
  })
}

const damaged_ledger = CommandResult {
  exit_code: 3,
  stderr: "nevercame: the ledger in state is damaged\n",
}

test "a ledger that was cut short is refused, and left as it is" (kept: u16) with scenarios {
  with_calendar(calendar([feed()]), () => {
    wait(2h)
    _ = check()
    saved = ledger_bytes()
    damaged = saved[..each(0, Int(kept) % saved.size)]
    write_file("state/ledger", damaged)
    expect check() == damaged_ledger
    expect read_file_bytes("state/ledger") == copy damaged
  })
}

test "a changed letter in the ledger doesn't make a missing delivery go away" with scenarios {
  with_calendar(calendar([feed(`"days": ["mon"]`)]), () => {
    wait(26h)
    expect check().exit_code == 1
    var saved = ledger_bytes()

    // The feed's name is saved with the dates that have gone by, and then with the first delivery.
    rest = (saved.find_bytes("orders") else panic("no feed")) + 1
    saved[rest + (saved[rest..].find_bytes("orders") else panic("no delivery"))] = 'n'
    write_file("state/ledger", saved)
    expect check() == damaged_ledger
  })
}

test "a ledger with any byte changed is refused, and left as it is" with scenarios {
  set_time_limit(120s)
  flipped: u8 = each(1, 128, 255)
  with_calendar(calendar([feed()]), () => {
    deliver(1)
    wait(26h)
    _ = check()
    saved = ledger_bytes()
    for position in 0..saved.size {
      var damaged = copy saved
      damaged[position] ^= flipped
      write_file("state/ledger", damaged)
      expect check() == damaged_ledger
      expect read_file_bytes("state/ledger") == damaged
    }
  })
}

test "a ledger that an earlier build saved, with no checksum, is still read" with scenarios {
  with_calendar(calendar([feed()]), () => {
    deliver(1)
    wait(2h)
    _ = check()
    write_file("state/ledger", bytes.encode(saved_ledger()))
    remove_file("in/orders_2027-03-01.csv")
    expect check().exit_code == 0
    expect notices() == ["#1 03-01 waiting -> on time"]
  })
}
