// What the calendar's fields do, and the mistakes in them that are refused.
import server/scenarios { wait, write_file }
import ../main { with_calendar }
import ./helpers/calendars { calendar, dates, every_day, feed }
import ./helpers/files { deliver }
import ./helpers/openings { live_through }
import ./helpers/runs { check, wait_past }
import ./helpers/state { board_has, notices, notices_for }

test "a feed can work on holidays, and skip dates of its own" with scenarios {
  fields = `"works_holidays": true, "skip": ["2027-03-01"], "days": ["mon", "thu"]`
  with_calendar(calendar([feed(fields)], holidays: [4]), () => {
    wait(120h)
    _ = check()
    expect notices() == ["#1 03-04 waiting -> MISSING"]
  })
}

test "the calendar sets how small a file may be" with scenarios {
  // The day before, a file of 1,000 bytes came.
  (fields, minimum) = each(
    ("", 500),
    (`"min_percent": 90`, 900),
    (`"min_percent": 10`, 100),
    (`"min_percent": 0`, 1),
    (`"min_bytes": 700`, 700),
    (`"min_bytes": 30, "min_percent": 1`, 30),
  )

  with_calendar(calendar([feed(fields)]), () => {
    deliver(1, 1000)
    deliver(2, minimum - 1)
    wait(1m)
    _ = check()
    deliver(2, minimum)
    wait(1m)
    _ = check()
    expect notices() == [
      "#1 03-01 waiting -> on time",
      "#2 03-02 waiting -> TOO SMALL",
      "#3 03-02 TOO SMALL -> on time",
    ]
  })
}

test "the calendar sets how long a file takes to settle" with scenarios {
  with_calendar(calendar([feed(`"settle": "10m"`)]), () => {
    deliver(1)
    wait(9m + 59s)
    _ = check()
    expect notices() == []
    wait(2s)
    _ = check()
    expect notices() == ["#1 03-01 waiting -> on time"]
  })
}

test "a mistake in the calendar is refused, and named" with scenarios {
  (text, message) = each(
    (calendar([feed(`"grace": "-1s"`)]), "must be a length of time"),
    (calendar([feed(`"settle_unsure": "soon"`)]), "settle_unsure"),
    (calendar([feed(`"moved_to": 5`)]), "moved_to must be a string"),
    (calendar([feed(`"moved_to": ""`)]), "moved_to isn't valid"),
    (calendar([feed(`"moved_to": null`)]), "moved_to is null"),
    (calendar([feed(`"days": []`)]), "needs at least one day"),
    (calendar([feed(`"min_percent": 101`)]), "must be 0 to 100"),
    (calendar([feed(`"grase": "1h"`)]), "grase"),
    (calendar([feed(pattern: "orders_*.csv")]), "must be a file name with one date in it"),
    (calendar([feed()], zone: "Mars"), "there's no time zone Mars"),
    (calendar([feed(name: " ")]), "can't be blank"),
    (calendar([feed(folder: "b", pattern: `{YYMMDD}`), feed()]), "two feeds with the same name"),
  )

  with_calendar(text, () => {
    outcome = check()
    expect outcome.exit_code == 2
    expect outcome.stderr.contains(message)
  })
}

test "a renamed feed gets neither the old name's files nor its usual size" with scenarios {
  with_calendar(calendar([feed(every_day)]), () => {
    live_through([1], 10_000)
    wait_past(2, "08:00")
    renamed = feed(every_day, name: "sales", pattern: `orders_{YYYY-MM-DD}.csv`)
    write_file("calendar.json", calendar([renamed]))
    live_through([2], 10)
    expect notices()[1..]
      == ["#2 sales 2027-03-01 waiting -> MISSING", "#3 sales 2027-03-02 waiting -> on time"]
    expect board_has("is the file that came for orders 2027-03-01") and not board_has("\norders")
    expect check().exit_code == 1
  })
}

test "skipping the day on which a missing delivery was due makes it wait again" with scenarios {
  fields = "{every_day}, \"due_on\": \"next_working_day\""
  with_calendar(calendar([feed(fields)]), () => {
    live_through([1, 2], none)
    write_file("calendar.json", calendar([feed("{fields}, \"skip\": {dates([2])}")]))
    wait_past(2, "11:05")
    expect check().exit_code == 0
    wait_past(2, "12:00")
    deliver(1, 1000)
    wait_past(2, "12:05")
    _ = check()
    expect notices_for(1) == [
      "11:00:00 waiting -> MISSING: expected by Tue 2 Mar 10:00:00",
      "11:05:00 MISSING -> waiting: expected by Wed 3 Mar 10:00:00",
      "12:05:00 waiting -> on time: FILE, 1,000 bytes, came Tue 2 Mar 12:00:00",
    ]
  })
}
