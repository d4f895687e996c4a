// Which dates a feed delivers for, and when each delivery is due.
import time { Date, TimeOfDay }
import zone { Zone }

pub table Weekday | number: Int {
  mon             | 1
  tue             | 2
  wed             | 3
  thu             | 4
  fri             | 5
  sat             | 6
  sun             | 7
}

pub type Weekdays = List<Weekday> where not it.is_empty(), "needs at least one day"

// The day on which a file is due, counted from the date in its name.
pub type DueOn = same_day | next_day | next_working_day

pub data Schedule {
  from: Date,
  days: Weekdays,
  holidays: Set<Date>,
  due: TimeOfDay,
  due_on: DueOn,
  grace: Duration,
  zone: Frozen<Zone>,
}

pub fn Schedule.expects(self, date: Date) -> Bool {
  claim result == (date >= @from and @works_on(date))

  date >= @from and @is_working_day(date)
}

// Weekdays are declared from Monday on.
pub spec fn Schedule.works_on(self, date: Date) -> Bool {
  not @holidays.has(date) and any day in @days { Int(day) + 1 == date.weekday() }
}

pub fn Schedule.date_at(self, moment: Moment) -> Date { @zone.to_local(moment).date }

// Returns the last moment at which the file for this date is on time.
pub fn Schedule.deadline(self, date: Date) -> Moment {
  due_date = match @due_on {
    :same_day => date
    :next_day => day_after(date)
    :next_working_day => @working_day_after(date)
  }

  // When the clocks change, the later reading is the one that raises no false alarm.
  due = match @zone.to_moment(zone.LocalTime { date: due_date, time: @due }) {
    :unique(moment) | :ambiguous(_, moment) | :skipped(_, moment) => moment
  }

  due + @grace
}

pub fn Schedule.working_day_after(self, date: Date) -> Date {
  claim result > date and @works_on(result)
  claim every between: Date { not (date < between < result and @works_on(between)) }

  var next = day_after(date)
  while not @is_working_day(next) { next = day_after(next) }
  next
}

fn Schedule.is_working_day(self, date: Date) -> Bool {
  @days.any(day => day.number == date.weekday()) and not @holidays.has(date)
}

fn day_after(date: Date) -> Date {
  claim result > date and every between: Date { not (date < between < result) }

  date.plus_days(1) else panic("the calendar ends with 9999")
}
