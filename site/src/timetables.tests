// The settings that the tests of a plan share, and the plans that those give.
import ./agenda { Entry }
import ./dns/record { Ttl }
import ./helpers { all_intended }
import ./move/hours { Hours, LocalClock }
import ./move/plan { Plan }
import ./move/review { Review }
import ./move/settings { Settings }
import ./move/timing { Handover }
import ./warnings

pub const hour = 3600
pub const day = 86_400

// The page's own settings, with a start at 09:00 on day 1.
pub const usual = Settings {
  start: 9 * hour,
  switch: none,
  handover: :both_hosts,
  short_ttl: 300,
  registry_ttl: 2 * day,
  margin: hour,
  is_signed: false,
}

pub fn plan_of(review: Review, settings: Settings) -> Plan {
  plan.make(review, settings) else panic("it's settled")
}

pub fn steps_of(review: Review, settings: Settings) -> List<Entry> {
  agenda.entries(plan_of(review, settings), review)
}

// The warnings of a plan whose settled list is as it was at the start.
pub fn warnings_of(made: Plan, review: Review) -> List<Text> {
  warnings.about(made, review, has_list_changed: false)
}

// The plan for these lists, with every difference marked as intended.
pub fn plan_for(old_lines: Str, new_lines: Str, settings: Settings) -> Plan {
  plan_of(all_intended(old_lines, new_lines), settings)
}

pub table Margin | seconds: Ttl {
  zero           | 0
  short          | 900
  long           | 604_800
}

// Day 1 is a Thursday in UTC, so with these offsets the start can be at any hour of the week.
pub fn working(hours_ahead: Int) -> Hours {
  :working(LocalClock { last_offset: hours_ahead * hour })
}

// With no `hours_ahead`, steps are taken at any hour.
pub data Timetable { handover: Handover, switch_hours: u8?, margin: Margin, hours_ahead: i8? }

pub fn Timetable.settings(self) -> Settings {
  Settings {
    ..usual,
    handover: @handover,
    switch: @switch_hours.map(hours => Int(hours) * hour),
    margin: @margin.seconds,
    hours: @hours_ahead.map(ahead => working(ahead)) else :anytime,
  }
}
