import time
import ./timing { moment_of }

// A day and a time in March 2027, in UTC. The 1st is a Monday.
fn march(day_and_time: Str) -> Int {
  moment = time.parse("2027-03-{day_and_time.replace(" ", "T")}:00Z") else panic("not a time")
  moment.ms() / 1000
}

const in_utc = Hours.working(LocalClock {})

test "a time outside working hours is put off until they next begin" {
  (due, expected) = each(
    ("01 08:59", "01 09:00"),
    ("01 09:00", "01 09:00"),
    ("01 16:59", "01 16:59"),
    ("01 17:00", "02 09:00"),
    ("05 16:59", "05 16:59"),
    ("05 17:00", "08 09:00"),
    ("06 11:00", "08 09:00"),
    ("07 23:59", "08 09:00"),
  )
  expect in_utc.next(march(due)) == march(expected)
  expect Hours.anytime.next(march(due)) == march(due)
}

test "what's due at the start stays there" {
  start = march("07 20:00")
  expect in_utc.soonest(start, start) == start
  expect in_utc.soonest(start + 60, start) == march("08 09:00")
}

test "the day of the week is the clock's own" {
  (minutes, due, expected) = each((780, "07 20:30", "07 20:30"), (-570, "06 02:30", "08 18:30"))
  expect Hours.working(LocalClock { last_offset: minutes * 60 }).next(march(due)) == march(expected)
}

// A clock whose offset changes twice, at least three days apart, and at any minute of the week.
data Changing { quarter_hours: [i8; 3], first: u16, gap: u16 }

fn Changing.minutes_ahead(self, time: Int) -> Int {
  first = march("01 00:00") + Int(@first) % 10_080 * 60
  second = first + 3 * day + Int(@gap) % 10_080 * 60
  15 * Int(@quarter_hours[if time < first { 0 } else if time < second { 1 } else { 2 }])
}

test "it's the first minute at which the clock shows a working time, however the clock changes" (
  changing: Changing,
  hours_in: u8,
) {
  (from, due) = (march("01 00:00"), march("01 00:00") + Int(hours_in) * hour)
  var expected = due
  loop {
    shown = moment_of(expected + changing.minutes_ahead(expected) * 60)
    if time.date(shown).weekday() <= 5 and 9 <= time.time_of_day(shown).hour < 17 { break }
    expected += 60
  }

  clock = read_clock(from, from + 4 * week, at => changing.minutes_ahead(at))
  expect Hours.working(clock).next(due) == expected
}

test "a clock's changes are found to the minute" {
  change = march("28 01:00")
  expect read_clock(march("25 09:07"), change, at => if at < change { 0 } else { 60 })
    == LocalClock { periods: [Period { until: change, offset: 0 }], last_offset: hour }
}
