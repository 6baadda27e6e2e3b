// What the technician has entered, as it's saved in the browser. All the rest is worked out from
// it.
import json { Json }
import ./dns/name { Name }
import ./dns/record { Record, Ttl }
import ./example
import ./move/groundwork { Groundwork, RecordSet }
import ./move/history { History }
import ./move/plan { Plan }
import ./move/review { Decisions }
import ./move/settings { Remembered }
import ./move/timing { Handover, Time }
import ./reading/reader
import ./reading/values { Style }

pub table Side | title: Str | noun: Str {
  leaving      | "Old host" | "old list"
  arriving     | "New host" | "new list"
}

// With no style, the list's own look decides.
pub data Paste { text: Text = "", style: Style? = none }

// The page chooses whatever is none here.
pub data Schedule {
  start: Time? = none,
  switch: Time? = none,
  handover: Handover? = none,
  short_ttl: Ttl = 300,
  registry_ttl: Ttl = 172_800,
  margin: Ttl = 3600,
  is_in_working_hours: Bool = false,
}

pub data Job {
  domain: Text = "",
  old_list: Paste = Paste {},
  new_list: Paste = Paste {},
  decisions: Decisions = Decisions {},
  schedule: Schedule = Schedule {},
  // What the technician was told to do at the start. It's none until a plan is shown for that
  // start.
  asked: Groundwork? = none,
  history: History? = none,
}

pub Job is Json

pub fn sample() -> Job {
  Job {
    domain: example.domain,
    old_list: Paste { text: example.old_list },
    new_list: Paste { text: example.new_list },
  }
}

pub fn Job.list(self, side: Side) -> edit Paste {
  if side is :leaving { @old_list } else { @new_list }
}

pub fn Job.is_sample(self) -> Bool {
  @old_list.text == example.old_list and @new_list.text == example.new_list
}

// The groundwork that the technician is taken to follow, once this has been shown at this time.
pub fn Job.asked_after(self, shown: Groundwork, now: Int) -> Groundwork {
  // After the start, nothing that's remembered changes.
  claim if @asked is some(asked) and @schedule.start is some(start) and start <= now {
    result == Groundwork { ..asked, switch: asked.switch else result.switch }
  }

  asked = @asked else return shown
  if @schedule.start is some(start) and now < start { return shown }
  if asked.switch is not none or not shown.beyond(asked).is_empty() { return asked }
  Groundwork { ..asked, switch: shown.switch }
}

// Whether a plan has been shown for the start that's set, and that start has passed.
fn Job.has_begun(self, now: Int) -> Bool {
  @asked is not none and @schedule.start is some(start) and start <= now
}

// The groundwork that the plan counts on, and that wasn't asked for.
pub fn Job.overdue(self, plan: Plan) -> Groundwork {
  needed = groundwork.of(plan)
  needed.beyond(@asked?.in_time_for(plan) else needed)
}

// The settled records that have changed since the switch.
pub fn Job.unswitched(self, settled: [Record], now: Int) -> List<RecordSet> {
  if @has_begun(now) { @history?.unswitched(settled, now) else [] } else { [] }
}

pub fn Job.has_changed_since_start(self, settled: [Record], now: Int) -> Bool {
  @has_begun(now) and @history?.has_changed_since_start(settled, now) == true
}

// The history once this plan has been on the screen, with its steps or held back.
pub fn Job.history_after(self, plan: Plan, settled: [Record], now: Int) -> History? {
  switch = plan.past.timing.switch
  fresh = History { switch, records: settled }
  if not @has_begun(now) {
    // A new start doesn't take back a switch, unless that was for another domain.
    history = @history else return fresh
    if not history.records.any(it => it.name.is_within(plan.past.zone.domain)) { return fresh }
    return History { ..history.showing(switch, settled, now), since_start: [], is_reloaded: false }
  }

  if not @overdue(plan).is_empty() or not @unswitched(settled, now).is_empty() { return @history }
  @history?.showing(switch, settled, now) else fresh
}

// The history once the plan's switch has been set. A time that's typed is taken at its word, but
// one that the page chooses can only bring a change into service if it's still to come.
pub fn Job.history_after_setting(self, plan: Plan, settled: [Record], now: Int) -> History? {
  (history, switch) = (try @history, plan.past.timing.switch)
  if @schedule.switch is none and switch <= now { return history }
  history.showing(switch, if @overdue(plan).is_empty() { settled } else { history.records }, now)
}

// The switch that's remembered, if it's later than the soonest that the plan allows for. That's the
// one from the start, or the one that was last shown if an earlier one would have passed.
pub fn Job.remembered_switch(self, plan: Plan, now: Int) -> Remembered? {
  spec due = max(plan.lead_up.soonest_switch, result?.switch else 0)
  claim if @asked?.switch is some(first) { first <= due }
  claim if @has_begun(now) and @schedule.switch is none and @history is some(history) {
    every suggested: Int {
      if plan.past.timing.hours.is_first(suggested, due) {
        now < suggested or history.switch <= suggested
      }
    }
  }

  first = max(plan.lead_up.soonest_switch, @asked?.switch else 0)
  if @has_begun(now) and @schedule.switch is none and @history?.switch is some(last) {
    suggested = plan.past.timing.hours.next(first)
    if suggested < last and suggested <= now { return Remembered { switch: last } }
  }

  if first > plan.lead_up.soonest_switch {
    Remembered { switch: first, is_from_start: true }
  } else {
    none
  }
}

// The domain that was typed, or if none was, the one that a zone file names.
pub fn Job.domain_name(self) -> Name? {
  if @domain.is_blank() {
    return reader.guess_domain(@old_list.text) else reader.guess_domain(@new_list.text)
  }

  typed = try name.parse_complete(@domain.trim())
  if typed.labels.is_empty() or typed.labels.has("*") { none } else { typed }
}

expect Job { domain: " Example.COM. " }.domain_name()?.text() == "example.com"
expect Job { ..sample(), domain: "" }.domain_name()?.text() == "hartleys.example"

expect Job { domain: each("", ".", "@", "*.example.com", "https://example.com") }.domain_name()
  is none
