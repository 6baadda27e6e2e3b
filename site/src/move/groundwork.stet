// What a plan's times count on having been done at its start, and how much of that wasn't asked for
// then.
import format { Flat }
import json { Json }
import ../dns/name { Name }
import ../dns/record { Kind, Record, Ttl }
import ./mail/mail_steps { MailEdit }
import ./plan { Plan }
import ./timing { Due }

// A name's records of one kind, which share a TTL.
pub data RecordSet { name: Name, kind: Kind }

// The TTLs of `lowered` are set to `short_ttl`, and the domain `ds_of` loses its DS record.
pub data Groundwork {
  lowered: List<RecordSet>,
  short_ttl: Ttl,
  ds_of: Name? = none,
  mail: List<MailEdit> = [],
}

pub Groundwork is Json

pub fn Groundwork.is_empty(self) -> Bool {
  @lowered.is_empty() and @ds_of is none and @mail.is_empty()
}

pub fn of(plan: Plan) -> Groundwork {
  claim result.short_ttl == plan.past.timing.short_ttl
  claim every record in plan.past.lowered { result.lowers(record, result.short_ttl) }
  claim every set in result.lowered {
    any record in plan.past.lowered { record.name == set.name and record.value.kind == set.kind }
  }

  claim result.ds_of
    == (if plan.lead_up.ds_forgotten is none { none } else { some(plan.past.zone.domain) })
  claim result.mail == plan.lead_up.mail_steps.flat_map(step => step.edits())

  sets = plan.past.lowered.map(record => RecordSet { name: record.name, kind: record.value.kind })
  Groundwork {
    lowered: Set.of(sets).keys(),
    short_ttl: plan.past.timing.short_ttl,
    ds_of: if plan.lead_up.ds_forgotten is none { none } else { plan.past.zone.domain },
    mail: plan.lead_up.mail_steps.flat_map(step => step.edits()),
  }
}

// Whether someone who did this groundwork has left the record's TTL at `ttl` or less.
spec fn Groundwork.lowers(self, record: Record, ttl: Int) -> Bool {
  @short_ttl <= ttl
    and any set in @lowered { set.name == record.name and set.kind == record.value.kind }
}

// The part of this groundwork that's still undone by someone who did just what was asked.
pub fn Groundwork.beyond(self, asked: Groundwork) -> Groundwork {
  claim result.short_ttl == @short_ttl
  claim every set: RecordSet {
    result.lowered.has(set)
      == (@lowered.has(set) and (@short_ttl < asked.short_ttl or not asked.lowered.has(set)))
  }

  done = Set.of(asked.lowered)
  Groundwork {
    ..self,
    lowered: @lowered.filter(set => @short_ttl < asked.short_ttl or not done.has(set)),
    ds_of: if @ds_of == asked.ds_of { none } else { @ds_of },
    mail: @mail.filter(it => not asked.mail.has(it)),
  }
}

// The groundwork that a plan asked for at its start, and the times that it gave for that.
pub data Asked {
  work: Flat<Groundwork>,
  // The switch that the work allows for. A move that was saved by an older page has none.
  suggested_switch: Due? = none,
  // When all that the mail steps replace has expired, if the second was put off to working hours.
  late_mail_ready: Due? = none,
}

pub Asked is Json { suggested_switch as "switch" }

pub fn asked_by(plan: Plan) -> Asked {
  claim result.work.value == of(plan) and result.suggested_switch == plan.lead_up.soonest_switch

  is_put_off = plan.lead_up.mail_steps.any(step => step.at > step.due)
  Asked {
    work: Flat(of(plan)),
    suggested_switch: plan.lead_up.soonest_switch,
    late_mail_ready: if is_put_off { plan.lead_up.mail_ready } else { none },
  }
}

// The groundwork that the plan counts on, and that wasn't asked for in time.
pub fn Asked.overdue(self, plan: Plan) -> Groundwork { of(plan).beyond(@in_time_for(plan)) }

// A second mail step that was put off is no use to a plan that counts on its being taken sooner.
fn Asked.in_time_for(self, plan: Plan) -> Groundwork {
  spec is_hurried = @is_hurried_by(plan)
  claim result.lowered == @work.value.lowered
    and result.short_ttl == @work.value.short_ttl
    and result.ds_of == @work.value.ds_of
  claim every line: MailEdit {
    result.mail.has(line) == (@work.value.mail.has(line) and not (line.is_second and is_hurried))
  }

  work = @work.value
  ready = @late_mail_ready else return work
  if plan.risks_mail() or ready <= plan.past.timing.switch { return work }
  Groundwork { ..work, mail: work.mail.filter(it => not it.is_second) }
}

spec fn Asked.is_hurried_by(self, plan: Plan) -> Bool {
  @late_mail_ready is some(ready) and plan.past.timing.switch < ready and not plan.risks_mail()
}

// Nothing is overdue just if all that it counts on was done by someone who did what was asked.
pub proof fn nothing_is_asked_too_late(plan: Plan, asked: Asked) {
  spec work = asked.work.value
  claim asked.overdue(plan).is_empty()
    == ((plan.lead_up.ds_forgotten is none or work.ds_of == plan.past.zone.domain)
      and (every step in plan.lead_up.mail_steps {
        every line in step.edits() {
          work.mail.has(line) and not (line.is_second and asked.is_hurried_by(plan))
        }
      })
      and every record in plan.past.lowered { work.lowers(record, plan.past.timing.short_ttl) })
}
