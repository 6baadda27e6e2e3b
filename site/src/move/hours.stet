// Working hours: Monday to Friday, from 09:00 until just before 17:00. Times are in seconds since
// 1970.

const hour = 3600
const day = 86_400
const week = 604_800

pub type WholeMinutes = Int where it % 60 == 0

// Until this time, a clock is `offset` ahead of UTC.
pub data Period { until: WholeMinutes, offset: WholeMinutes }

// A time is in the first period that hasn't ended. After them all, the clock has `last_offset`.
pub data LocalClock { periods: List<Period> = [], last_offset: WholeMinutes = 0 }

// When a plan's steps can be taken.
pub type Hours = anytime | working(LocalClock)

pub spec fn Hours.allows(self, time: Int) -> Bool {
  :working(clock) = self else return true
  clock.is_working(time)
}

// Whether `time` is the first that the hours allow, from `due` on.
pub spec fn Hours.is_first(self, time: Int, due: Int) -> Bool {
  due <= time and @allows(time) and every sooner in due..time { not @allows(sooner) }
}

// What's due at the start stays there, at any hour.
pub fn Hours.soonest(self, due: Int, start: Int) -> Int {
  if due <= start { due } else { @next(due) }
}

pub fn Hours.next(self, due: Int) -> Int {
  claim @is_first(result, due)
  claim if self is :anytime { result == due }
  claim result == due or result % 60 == 0

  :working(clock) = self else return due
  clock.next_working(due)
}

pub spec fn LocalClock.is_working(self, time: Int) -> Bool {
  offset = @periods.first_where(period => time < period.until)?.offset else @last_offset
  is_working_time(time + offset)
}

// January 1, 1970 was a Thursday, which is day 3 of a week that starts with Monday as 0.
spec fn is_working_time(local: Int) -> Bool {
  (local.floor_div(day) + 3).floor_mod(7) < 5 and 9 * hour <= local.floor_mod(day) < 17 * hour
}

fn LocalClock.next_working(self, due: Int) -> Int {
  claim due <= result and @is_working(result)
  claim every sooner in due..result { not @is_working(sooner) }
  claim result == due or result % 60 == 0

  var time = due
  for index, period in @periods {
    invariant due <= time and (time == due or time % 60 == 0)
    invariant every earlier in 0..index { @periods[earlier].until <= time }
    invariant every sooner in due..time { not @is_working(sooner) }

    if time >= period.until { continue }
    opening = next_working_time(time + period.offset) - period.offset
    if opening < period.until { return opening }
    time = period.until
  }

  next_working_time(time + @last_offset) - @last_offset
}

fn next_working_time(local: Int) -> Int {
  claim local <= result and is_working_time(result)
  claim every sooner in local..result { not is_working_time(sooner) }
  claim result == local or result % 60 == 0

  since_monday = (local + 3 * day).floor_mod(week)
  if since_monday >= 4 * day + 17 * hour { return local - since_monday + week + 9 * hour }
  since_midnight = since_monday % day
  if since_midnight >= 17 * hour { return local - since_midnight + day + 9 * hour }
  max(local, local - since_midnight + 9 * hour)
}

// No place changes its clocks twice in so short a time.
const minutes_between_readings = 3 * 24 * 60

// Finds when a clock changes between two times. `minutes_ahead` says how far it's ahead of UTC.
pub fn read_clock(from: Int, to: Int, minutes_ahead: fn(Int) -> Int) -> LocalClock {
  var periods = List<Period>(), minute = from / 60, ahead = minutes_ahead(from)
  while minute * 60 < to {
    var next = minute + minutes_between_readings
    if minutes_ahead(next * 60) != ahead {
      while next - minute > 1 {
        middle = (minute + next) / 2
        if minutes_ahead(middle * 60) == ahead { minute = middle } else { next = middle }
      }

      periods.push(Period { until: next * 60, offset: ahead * 60 })
      ahead = minutes_ahead(next * 60)
    }

    minute = next
  }

  LocalClock { periods, last_offset: ahead * 60 }
}
