// All that a plan depends on, apart from the two lists and what's been decided about them.
import ../dns/record { Ttl }
import ./hours { Hours }
import ./past { Served }
import ./timing { Due, Handover, Time }

// With no `switch`, it's as soon as the lowered TTLs have taken hold, and any DS record and old
// mail records are forgotten. `margin` is added to each wait. `is_signed` is whether the old zone
// uses DNSSEC.
pub data Settings {
  start: Time,
  switch: Time?,
  handover: Handover,
  short_ttl: Ttl,
  registry_ttl: Ttl,
  margin: Ttl,
  is_signed: Bool,
  remembered: Remembered = Remembered {},
  earlier: List<Served> = [],
  hours: Hours = :anytime,
}

// A switch that was shown before, at the start or else last of all. None is suggested sooner than
// it.
pub data Remembered { switch: Due = 0, is_from_start: Bool = false }
