import time { Date }
import tzdata
import ./helpers { at, march, weekday_schedule }

fn in_zone(name: Str, due: Str) -> Schedule {
  Schedule {
    ..weekday_schedule(),
    due: time.time_of_day(at(1, due)),
    grace: 0s,
    zone: Frozen.of(tzdata.load(name) else panic("no such zone")),
  }
}

test "nothing is expected on a weekend or a holiday, or before the first date" {
  schedule = Schedule { ..weekday_schedule(), from: march(2), holidays: Set.of([march(4)]) }
  expected = march(1).through(march(9)).filter(date => schedule.expects(date))
  expect expected == [march(2), march(3), march(5), march(8), march(9)]
}

test "Friday's file is due on Friday, on Saturday or after the long weekend" {
  var schedule = Schedule { ..weekday_schedule(), holidays: Set.of([march(8)]) }
  expect schedule.deadline(march(5)) == at(5, "06:30")
  schedule.due_on = :next_day
  expect schedule.deadline(march(5)) == at(6, "06:30")
  schedule.due_on = :next_working_day
  expect schedule.deadline(march(5)) == at(9, "06:30")
}

test "dates and deadlines are local" {
  tokyo = in_zone("Asia/Tokyo", "06:00")
  expect tokyo.deadline(march(2)) == at(1, "21:00")
  expect tokyo.date_at(at(1, "15:00")) == march(2)
}

test "a due time that the clocks skip or repeat is taken at its later reading" {
  london = in_zone("Europe/London", "01:30")
  expect london.deadline(march(28)) == at(28, "01:30")
  autumn = Date.of(2027, 10, 31) else panic("not a date")
  expect london.deadline(autumn) == autumn.start_of_day() + 90m
}

test "each weekday stands for its own dates" {
  day = each(Weekday.all)
  schedule = Schedule { ..weekday_schedule(), days: [day] }
  expected = march(1).through(march(7)).filter(date => schedule.expects(date))
  expect expected.map(date => zone.format("%a", date.start_of_day()).lower_ascii()) == [day.name]
}

// A check stops at the next working day, so it relies on this to miss no deadline.
test "no deadline comes before its date, in any zone or season" {
  schedule = in_zone(
    each("Pacific/Kiritimati", "Pacific/Pago_Pago", "America/Havana", "America/Santiago"),
    each("00:00", "23:59"),
  )

  for date in march(1).through(Date.of(2028, 2, 29) else panic("not a date")) {
    expect schedule.date_at(schedule.deadline(date)) >= date
  }
}
