// What the calendar's fields do, and the mistakes in them that are refused.
import server/scenarios { wait }
import ../main { with_calendar }
import ./helpers/calendars { calendar, feed }
import ./helpers/files { deliver }
import ./helpers/runs { check }
import ./helpers/state { notices }

test "a feed can work on holidays, and skip dates of its own" with scenarios {
  fields = `"works_holidays": true, "skip": ["2027-03-01"], "days": ["mon", "thu"]`
  with_calendar(calendar([feed(fields)], holidays: [4]), () => {
    wait(120h)
    _ = check()
    expect notices() == ["#1 03-04 waiting -> MISSING"]
  })
}

test "the calendar sets how small a file may be" with scenarios {
  // The day before, a file of 1,000 bytes came.
  (fields, minimum) = each(
    ("", 500),
    (`"min_percent": 90`, 900),
    (`"min_percent": 10`, 100),
    (`"min_percent": 0`, 1),
    (`"min_bytes": 700`, 700),
    (`"min_bytes": 30, "min_percent": 1`, 30),
  )

  with_calendar(calendar([feed(fields)]), () => {
    deliver(1, 1000)
    deliver(2, minimum - 1)
    wait(1m)
    _ = check()
    deliver(2, minimum)
    wait(1m)
    _ = check()
    expect notices() == [
      "#1 03-01 waiting -> on time",
      "#2 03-02 waiting -> TOO SMALL",
      "#3 03-02 TOO SMALL -> on time",
    ]
  })
}

test "the calendar sets how long a file takes to settle" with scenarios {
  with_calendar(calendar([feed(`"settle": "10m"`)]), () => {
    deliver(1)
    wait(9m + 59s)
    _ = check()
    expect notices() == []
    wait(2s)
    _ = check()
    expect notices() == ["#1 03-01 waiting -> on time"]
  })
}

test "a mistake in the calendar is refused, and named" with scenarios {
  (text, message) = each(
    (calendar([feed(`"grace": "-1s"`)]), "must be a length of time"),
    (calendar([feed(`"settle_unsure": "soon"`)]), "settle_unsure"),
    (calendar([feed(`"moved_to": 5`)]), "moved_to must be a string"),
    (calendar([feed(`"moved_to": ""`)]), "moved_to isn't valid"),
    (calendar([feed(`"moved_to": null`)]), "moved_to is null"),
    (calendar([feed(`"days": []`)]), "needs at least one day"),
    (calendar([feed(`"min_percent": 101`)]), "must be 0 to 100"),
    (calendar([feed(`"grase": "1h"`)]), "grase"),
    (calendar([feed(pattern: "orders_*.csv")]), "must be a file name with one date in it"),
    (calendar([feed()], zone: "Mars"), "there's no time zone Mars"),
    (calendar([feed(name: " ")]), "can't be blank"),
    (calendar([feed(folder: "b", pattern: `{YYMMDD}`), feed()]), "two feeds with the same name"),
  )

  with_calendar(text, () => {
    outcome = check()
    expect outcome.exit_code == 2
    expect outcome.stderr.contains(message)
  })
}
