// The plan's times, as the reader's device shows them.
import locale
import ../move/timing { moment_of }

pub fn day_text(seconds: Int) -> Text {
  moment = moment_of(seconds)
  "{locale.moment_date(moment, :short_weekday)}, {locale.moment_date(moment, :medium)}"
}

pub fn time_text(seconds: Int) -> Text { locale.moment_time(moment_of(seconds)) }

// Each time gets its own offset, since the clocks may change while a plan runs.
pub fn offset_text(seconds: Int) -> Text {
  minutes = (locale.utc_offset(moment_of(seconds)) else 0s).ms() / 60_000
  if minutes == 0 { return "UTC" }
  sign = if minutes < 0 { "-" } else { "+" }
  "UTC{sign}{minutes.abs() / 60}"
    + (if minutes % 60 == 0 { "" } else { ":{(minutes.abs() % 60).zero_pad(2)}" })
}

pub fn short_text(seconds: Int) -> Text {
  "{locale.moment_date(moment_of(seconds), :month_and_day)}, {time_text(seconds)}"
}

pub fn full_text(seconds: Int) -> Text {
  "{day_text(seconds)}, {time_text(seconds)} {offset_text(seconds)}"
}
