// What the technician has entered, as it's saved in the browser. All the rest is worked out from
// it.
import json { Json }
import ./dns/name { Name }
import ./dns/record { Ttl }
import ./example
import ./move/groundwork { Groundwork }
import ./move/plan { Time }
import ./move/review { Decisions }
import ./move/timing { Handover }
import ./reading/reader
import ./reading/values { Style }

pub table Side | title: Str | noun: Str {
  leaving      | "Old host" | "old list"
  arriving     | "New host" | "new list"
}

// With no style, the list's own look decides.
pub data Paste { text: Text = "", style: Style? = none }

// The page chooses whatever is none here.
pub data Schedule {
  start: Time? = none,
  switch: Time? = none,
  handover: Handover? = none,
  short_ttl: Ttl = 300,
  registry_ttl: Ttl = 172_800,
  margin: Ttl = 3600,
}

pub data Job {
  domain: Text = "",
  old_list: Paste = Paste {},
  new_list: Paste = Paste {},
  decisions: Decisions = Decisions {},
  schedule: Schedule = Schedule {},
  // What the technician was told to do at the start. It's none until a plan is shown for that
  // start.
  asked: Groundwork? = none,
}

pub Job is Json

pub fn sample() -> Job {
  Job {
    domain: example.domain,
    old_list: Paste { text: example.old_list },
    new_list: Paste { text: example.new_list },
  }
}

pub fn Job.list(self, side: Side) -> edit Paste {
  if side is :leaving { @old_list } else { @new_list }
}

pub fn Job.is_sample(self) -> Bool {
  @old_list.text == example.old_list and @new_list.text == example.new_list
}

// Whether a plan that's shown at this time is the one that the technician will be taken to follow.
pub fn Job.can_ask(self, now: Int) -> Bool {
  @asked is none or (@schedule.start is some(start) and now < start)
}

// The domain that was typed, or if none was, the one that a zone file names.
pub fn Job.domain_name(self) -> Name? {
  if @domain.is_blank() {
    return reader.guess_domain(@old_list.text) else reader.guess_domain(@new_list.text)
  }

  typed = try name.parse_complete(@domain.trim())
  if typed.labels.is_empty() or typed.labels.has("*") { none } else { typed }
}

expect Job { domain: " Example.COM. " }.domain_name()?.text() == "example.com"
expect Job { ..sample(), domain: "" }.domain_name()?.text() == "hartleys.example"

expect Job { domain: each("", ".", "@", "*.example.com", "https://example.com") }.domain_name()
  is none
