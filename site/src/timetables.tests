// The settings that the tests of a plan's steps share.
import ./dns/record { Ttl }
import ./move/hours { Hours, LocalClock }
import ./move/plan { Settings }
import ./move/timing { Handover }

pub const hour = 3600
pub const day = 86_400

// The page's own settings, with a start at 09:00 on day 1.
pub const usual = Settings {
  start: 9 * hour,
  switch: none,
  handover: :both_hosts,
  short_ttl: 300,
  registry_ttl: 2 * day,
  margin: hour,
  is_signed: false,
}

pub table Margin | seconds: Ttl {
  zero           | 0
  short          | 900
  long           | 604_800
}

// Day 1 is a Thursday in UTC, so with these offsets the start can be at any hour of the week.
pub fn working(hours_ahead: Int) -> Hours {
  :working(LocalClock { last_offset: hours_ahead * hour })
}

// With no `hours_ahead`, steps are taken at any hour.
pub data Timetable { handover: Handover, switch_hours: u8?, margin: Margin, hours_ahead: i8? }

pub fn Timetable.settings(self) -> Settings {
  Settings {
    ..usual,
    handover: @handover,
    switch: @switch_hours.map(hours => Int(hours) * hour),
    margin: @margin.seconds,
    hours: @hours_ahead.map(ahead => working(ahead)) else :anytime,
  }
}
