// What the page has shown of a plan. It can't see the hosts, so it takes it that the technician did
// as was shown, and holds the plan back if that has come to count on anything else.
import json { Json }
import ../dns/record { Record }
import ./groundwork { Asked, Groundwork, RecordSet }
import ./past { Served }
import ./plan { Plan }
import ./settings { Remembered }
import ./switches { Switches }
import ./timing { Due }

// Each is none until a plan has been shown: `asked` for the start that's set, and `switches` for
// any start, since a new one doesn't take back a switch that has been made.
pub type Logbook { asked: Asked? = none, switches: Switches? = none }
pub Logbook is Json { switches as "history" }

pub fn Logbook.new() -> Logbook { Logbook {} }

// Why a plan is held back: groundwork that it only asked for after its start, or settled records
// that have changed since its switch.
pub data Hold { overdue: Groundwork?, unswitched: List<RecordSet> }

// Returns none if the plan's steps can be shown.
pub fn Logbook.hold(self, plan: Plan, settled: [Record], now: Int) -> Hold? {
  overdue = @overdue(plan)
  unswitched: List<RecordSet> = if @has_begun(plan, now) {
    @switches?.unswitched(settled, now) else []
  } else {
    []
  }

  if overdue is none and unswitched.is_empty() { none } else { Hold { overdue, unswitched } }
}

fn Logbook.overdue(self, plan: Plan) -> Groundwork? {
  undone = try @asked?.overdue(plan)
  if undone.is_empty() { none } else { undone }
}

// Whether a plan has been shown for this plan's start, and that start has passed.
fn Logbook.has_begun(self, plan: Plan, now: Int) -> Bool {
  @asked is not none and plan.past.timing.start <= now
}

pub fn Logbook.has_list_changed(self, plan: Plan, settled: [Record], now: Int) -> Bool {
  @has_begun(plan, now) and @switches?.has_changed_since_start(settled, now) == true
}

// The records that an earlier switch may have put into service, and that are no longer settled.
pub fn Logbook.earlier(self) -> List<Served> { @switches?.earlier else [] }

// The switch that's remembered, if it's later than the soonest that the plan allows for. That's the
// one from the start, or the one that was last shown if an earlier one would have passed.
pub fn Logbook.remembered_switch(self, plan: Plan, now: Int) -> Remembered? {
  spec due = max(plan.lead_up.soonest_switch, result?.switch else 0)
  claim if @asked?.suggested_switch is some(first) { first <= due }
  claim if @has_begun(plan, now) and not plan.is_switch_typed() and @switches is some(last) {
    every suggested: Int {
      if plan.past.timing.hours.is_first(suggested, due) {
        now < suggested or last.switch <= suggested
      }
    }
  }

  soonest = plan.lead_up.soonest_switch
  first = max(soonest, @asked?.suggested_switch else 0)
  if @has_begun(plan, now) and not plan.is_switch_typed() and @switches?.switch is some(last) {
    suggested = plan.past.timing.hours.next(first)
    if suggested < last and suggested <= now { return Remembered { switch: last } }
  }

  if first > soonest { Remembered { switch: first, is_from_start: true } } else { none }
}

// A start that has just been set has asked for nothing yet, so the next plan that's shown is taken
// to be the one that's begun then.
pub fn Logbook.note_new_start(edit self) { @asked = none }

// The logbook once this plan has been on the screen, with its steps or held back.
pub fn Logbook.after_showing(self, plan: Plan, settled: [Record], now: Int) -> Logbook {
  // After the start, nothing that was asked for changes.
  claim if @asked is some(asked) and plan.past.timing.start <= now {
    result.asked is some(after)
      and after
        == Asked { ..asked, suggested_switch: asked.suggested_switch else after.suggested_switch }
  }

  switch = plan.past.timing.switch
  if @asked is some(asked) and @has_begun(plan, now) {
    is_held_back = @hold(plan, settled, now) is not none
    return Logbook {
      asked: with_suggested_switch(asked, plan),
      switches: if is_held_back { @switches } else { showing(@switches, switch, settled, now) },
    }
  }

  // A switch that was made for another domain has no bearing on this one.
  is_same_domain = @switches?.records.any(it => it.name.is_within(plan.past.zone.domain)) == true
  shown = showing(if is_same_domain { @switches } else { none }, switch, settled, now)
  Logbook {
    asked: groundwork.asked_by(plan),
    switches: Switches { ..shown, since_start: [], is_reloaded: false },
  }
}

fn showing(switches: Switches?, switch: Due, settled: [Record], now: Int) -> Switches {
  switches?.showing(switch, settled, now) else Switches { switch, records: settled }
}

// A move that was saved with no suggested switch takes that of the first plan to need no more.
fn with_suggested_switch(asked: Asked, plan: Plan) -> Asked {
  if asked.suggested_switch is not none { return asked }
  if not groundwork.of(plan).beyond(asked.work.value).is_empty() { return asked }
  Asked { ..asked, suggested_switch: plan.lead_up.soonest_switch }
}

// The logbook once the plan's switch has been set. A time that's typed is taken at its word, but
// one that the page chooses can only bring a change into service if it's still to come.
pub fn Logbook.after_setting_switch(self, plan: Plan, settled: [Record], now: Int) -> Logbook {
  switch = plan.past.timing.switch
  last = @switches else return self
  if not plan.is_switch_typed() and switch <= now { return self }

  // While groundwork is overdue, no step is shown that would put the settled records into service.
  records = if @overdue(plan) is none { settled } else { last.records }
  Logbook { asked: @asked, switches: last.showing(switch, records, now) }
}
