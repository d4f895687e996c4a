// Helpers that several modules' tests share.
import time { Date, TimeOfDay }
import zone { Zone }
import ./calendar { Feed }
import ./pattern { Pattern }
import ./schedule { Schedule }
import ./sizes { SizeRule }

// Returns a day in March 2027, which begins on a Monday. The simulated clock starts at 09:00 UTC on
// the 1st.
pub fn march(day: Int) -> Date { Date.of(2027, 3, day) else panic("not a day in March") }

pub fn at(day: Int, clock: Str) -> Moment {
  march(day).at(TimeOfDay.parse(clock) else panic("not a time of day"))
}

// Monday to Friday from March 1, due at 06:00 UTC with half an hour's grace.
pub fn weekday_schedule() -> Schedule {
  Schedule {
    from: march(1),
    days: [:mon, :tue, :wed, :thu, :fri],
    holidays: Set(),
    due: time.time_of_day(at(1, "06:00")),
    due_on: :same_day,
    grace: 30m,
    zone: Frozen.of(Zone.new_utc()),
  }
}

// Files such as in/orders_20270301.csv, on the weekday schedule.
pub fn orders_feed() -> Feed {
  Feed {
    name: "orders",
    folder: "in",
    moved_to: none,
    pattern: Pattern.read(`orders_{YYYYMMDD}*.csv`) else panic("not a pattern"),
    schedule: weekday_schedule(),
    sizes: SizeRule { min_bytes: 1, min_percent: 50 },
    settle: 5s,
    settle_unsure: 10m,
  }
}
