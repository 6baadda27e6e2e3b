// The settings that the tests of a plan's steps share.
import ./dns/record { Ttl }
import ./move/plan { Settings }
import ./move/timing { Handover }

pub const hour = 3600
pub const day = 86_400

// The page's own settings, with a start at 09:00 on day 1.
pub const usual = Settings {
  start: 9 * hour,
  switch: none,
  handover: :both_hosts,
  short_ttl: 300,
  registry_ttl: 2 * day,
  margin: hour,
  is_signed: false,
}

pub table Margin | seconds: Ttl {
  zero           | 0
  short          | 900
  long           | 604_800
}

pub data Timetable { handover: Handover, switch_hours: u8?, margin: Margin }

pub fn Timetable.settings(self) -> Settings {
  Settings {
    ..usual,
    handover: @handover,
    switch: @switch_hours.map(hours => Int(hours) * hour),
    margin: @margin.seconds,
  }
}
