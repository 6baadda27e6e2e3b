// All that's saved in the browser: what the technician has entered, and a logbook of what the page
// has shown. The rest is worked out from those.
import format { Flat }
import json { Json }
import ./dns/name { Name }
import ./dns/record { Ttl }
import ./example
import ./move/logbook { Logbook }
import ./move/review { Decisions }
import ./move/timing { Handover, Time }
import ./reading/reader
import ./reading/values { Style }

pub table Side | title: Str | noun: Str {
  leaving      | "Old host" | "old list"
  arriving     | "New host" | "new list"
}

// With no style, the list's own look decides.
pub data Paste { text: Text = "", style: Style? = none }

// The page chooses whatever is none here.
pub data Schedule {
  start: Time? = none,
  switch: Time? = none,
  handover: Handover? = none,
  short_ttl: Ttl = 300,
  registry_ttl: Ttl = 172_800,
  margin: Ttl = 3600,
  is_in_working_hours: Bool = false,
}

pub data Job {
  domain: Text = "",
  old_list: Paste = Paste {},
  new_list: Paste = Paste {},
  decisions: Decisions = Decisions {},
  schedule: Schedule = Schedule {},
  logbook: Flat<Logbook> = Flat(Logbook()),
}

pub Job is Json

pub fn sample() -> Job {
  Job {
    domain: example.domain,
    old_list: Paste { text: example.old_list },
    new_list: Paste { text: example.new_list },
  }
}

pub fn Job.list(self, side: Side) -> edit Paste {
  if side is :leaving { @old_list } else { @new_list }
}

pub fn Job.is_sample(self) -> Bool {
  @old_list.text == example.old_list and @new_list.text == example.new_list
}

// The domain that was typed, or if none was, the one that a zone file names.
pub fn Job.domain_name(self) -> Name? {
  if @domain.is_blank() {
    return reader.guess_domain(@old_list.text) else reader.guess_domain(@new_list.text)
  }

  typed = try name.parse_complete(@domain.trim())
  if typed.labels.is_empty() or typed.labels.has("*") { none } else { typed }
}

expect Job { domain: " Example.COM. " }.domain_name()?.text() == "example.com"
expect Job { ..sample(), domain: "" }.domain_name()?.text() == "hartleys.example"

expect Job { domain: each("", ".", "@", "*.example.com", "https://example.com") }.domain_name()
  is none
