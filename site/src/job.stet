// What the technician has entered, as it's saved in the browser. All the rest is worked out from
// it.
import json { Json }
import ./dns/name { Name }
import ./dns/record { Ttl }
import ./example
import ./move/groundwork { Groundwork }
import ./move/plan { Due, Time }
import ./move/review { Decisions }
import ./move/timing { Handover }
import ./reading/reader
import ./reading/values { Style }

pub table Side | title: Str | noun: Str {
  leaving      | "Old host" | "old list"
  arriving     | "New host" | "new list"
}

// With no style, the list's own look decides.
pub data Paste { text: Text = "", style: Style? = none }

// The page chooses whatever is none here.
pub data Schedule {
  start: Time? = none,
  switch: Time? = none,
  handover: Handover? = none,
  short_ttl: Ttl = 300,
  registry_ttl: Ttl = 172_800,
  margin: Ttl = 3600,
  is_in_working_hours: Bool = false,
}

pub data Job {
  domain: Text = "",
  old_list: Paste = Paste {},
  new_list: Paste = Paste {},
  decisions: Decisions = Decisions {},
  schedule: Schedule = Schedule {},
  // What the technician was told to do at the start. It's none until a plan is shown for that
  // start.
  asked: Groundwork? = none,
}

pub Job is Json

pub fn sample() -> Job {
  Job {
    domain: example.domain,
    old_list: Paste { text: example.old_list },
    new_list: Paste { text: example.new_list },
  }
}

pub fn Job.list(self, side: Side) -> edit Paste {
  if side is :leaving { @old_list } else { @new_list }
}

pub fn Job.is_sample(self) -> Bool {
  @old_list.text == example.old_list and @new_list.text == example.new_list
}

// The groundwork that the technician is taken to follow, once this has been shown at this time.
pub fn Job.asked_after(self, shown: Groundwork, now: Int) -> Groundwork {
  // After the start, nothing that's remembered changes.
  claim if @asked is some(asked) and @schedule.start is some(start) and start <= now {
    result == Groundwork { ..asked, switch: asked.switch else result.switch }
  }

  asked = @asked else return shown
  if @schedule.start is some(start) and now < start { return shown }
  if asked.switch is not none or not shown.beyond(asked).is_empty() { return asked }
  Groundwork { ..asked, switch: shown.switch }
}

// The switch that's remembered, if it's later than the soonest that a plan allows for.
pub fn Job.switch_later_than(self, soonest: Due?) -> Due? {
  remembered = try @asked?.switch
  if remembered > try soonest { remembered } else { none }
}

// The domain that was typed, or if none was, the one that a zone file names.
pub fn Job.domain_name(self) -> Name? {
  if @domain.is_blank() {
    return reader.guess_domain(@old_list.text) else reader.guess_domain(@new_list.text)
  }

  typed = try name.parse_complete(@domain.trim())
  if typed.labels.is_empty() or typed.labels.has("*") { none } else { typed }
}

expect Job { domain: " Example.COM. " }.domain_name()?.text() == "example.com"
expect Job { ..sample(), domain: "" }.domain_name()?.text() == "hartleys.example"

expect Job { domain: each("", ".", "@", "*.example.com", "https://example.com") }.domain_name()
  is none
