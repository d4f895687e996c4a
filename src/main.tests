// These tests run the real main on a simulated machine.
import server/scenarios { CommandResult, run_command }

// A calendar with one feed, whose optional fields are added to the required ones.
fn calendar_with(fields: Str = "") -> Text {
  `{"zone": "UTC", "holidays": ["2027-03-04"], "feeds": [{"name": "orders", "folder": "in",`
    + `"pattern": "orders_{YYYYMMDD}*.csv", "from": "2027-03-01", "due": "10:00"`
    + (if fields.is_empty() { "" } else { ", {fields}" })
    + "}]}"
}

fn with_calendar(text: Str, scene: fn()) {
  scenarios.run(main, autostart: false, files: [("calendar.json", text), ("in/README", "")], scene)
}

test "a calendar is read" with scenarios {
  with_calendar(calendar_with(`"grace": "1h30m", "due_on": "next_day"`), () => {
    expect run_command("calendar.json").stdout.contains("by 2027-03-02T11:30:00")
  })
}

test "a mistake in the calendar is refused, and named" with scenarios {
  (right, wrong, message) = each(
    (`"due"`, `"grace": "-1s", "due"`, "must be a length of time"),
    (`"due"`, `"days": [], "due"`, "needs at least one day"),
    (`"due"`, `"min_percent": 101, "due"`, "must be 0 to 100"),
    (`"due"`, `"grase": "1h", "due"`, "grase"),
    (`{YYYYMMDD}`, "", "must be a file name with one date in it"),
    (`"UTC"`, `"Mars"`, "there's no time zone Mars"),
    (`"orders"`, `" "`, "can't be blank"),
    (
      `[{`,
      `[{"name": "orders", "folder": "b", "pattern": "{YYMMDD}", "from": "2027-03-01",`
        + `"due": "10:00"}, {`,
      "two feeds with the same name",
    ),
  )

  with_calendar(calendar_with().replace(right, wrong), () => {
    outcome = run_command("calendar.json")
    expect outcome.exit_code == 2
    expect outcome.stderr.contains(message)
  })
}
