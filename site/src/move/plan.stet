// Turns a settled review into times: when to switch, and when each old server can go.
import ../dns/answer { ask }
import ../dns/name { Name }
import ../dns/record { Ttl }
import ../dns/zone { Zone, is_hosts_own }
import ./changes
import ./last_check
import ./mail/mail_steps
import ./outdated { outdated_records }
import ./past { Past }
import ./retiring { Retirement, Usage, closing_due, is_complete, is_needed, is_sound }
import ./review { Review }
import ./servers { behind, named_by }
import ./settings { Settings }
import ./strays { misleads }
import ./switching { LeadUp, follows, is_gone_by_switch }
import ./timing { unknown_ttl }

part plan_rules

pub type Plan {
  pub readonly past: Past,
  pub readonly lead_up: LeadUp,
  // The time of the last check. The outdated records, and those that led to a server that's going,
  // have all expired by then.
  pub readonly complete: Int,
  pub readonly retirements: List<Retirement>,
  // The old servers that have to stay on, with the records that still need them.
  pub readonly survivors: List<Usage>,
  // When the old DNS service can be closed, if it's being left.
  pub readonly dns_closes: Int?,
  // The wait that was added to each retirement, and to closing the DNS service.
  pub readonly margin: Ttl,
}
  claim @past.timing.allows(@complete)
  // Each of these steps is within the hours, and couldn't come a minute sooner.
  claim every step in @lead_up.mail_steps { @past.timing.is_first(step.at, step.due) }
  claim every it in @retirements {
    @past.timing.is_first_shutdown(it.at, it.due, @margin, @complete)
  }
  claim if @dns_closes is some(closing) {
    @past.timing.is_first_shutdown(closing, closing_due(@past.timing, @margin), @margin, @complete)
  }
  // Only working hours put a shutdown off.
  claim if @past.timing.hours is :anytime {
    (every it in @retirements { it.at == it.due })
      and (@dns_closes is none or @dns_closes == closing_due(@past.timing, @margin))
  }

// Each rule in these claims is spelled out in plan_rules.stet.
pub fn make(review: Review, settings: Settings) -> Plan? {
  claim (result is none) == not review.is_settled()
  claim if result is some(plan) { plan.is_for(review, settings) }
  claim if result is some(plan) { plan.waits_for_old_records(review, settings) }
  claim if result is some(plan) { plan.waits_for_earlier_switches(settings) }
  claim if result is some(plan) { plan.spares_settled_servers(review) }
  claim if result is some(plan) { plan.spares_name_servers(review) }
  claim if result is some(plan) { plan.accounts_for_every_server(review, settings) }
  claim if result is some(plan) { plan.retires_promptly(review, settings) }
  claim if result is some(plan) { plan.closes_dns_in_time(settings) }
  claim if result is some(plan) { plan.outlasts_changed_answers(review) }
  claim if result is some(plan) { plan.outlasts_stray_aliases(review, settings) }
  claim if result is some(plan) { plan.waits_for_the_ds_record(settings) }
  claim if result is some(plan) { plan.suggests_the_first_switch(settings) }
  claim if result is some(plan) { plan.changes_mail_before_the_switch(settings) }
  claim if result is some(plan) { plan.waits_for_replaced_mail(review, settings) }
  claim if result is some(plan) { plan.removes_only_by_mail_steps(settings) }

  if not review.is_settled() { return none }
  usages = retiring.usages(review.old_zone)
  leaving = retiring.leaving(usages, review, settings)
  outdated = outdated_records(review)
  scheduled = mail_steps.schedule(review, settings)
  steps = scheduled else []

  affected = outdated + leaving.flat_map(usage => copy usage.records)
  past = switching.prepare(review.old_zone, affected, steps, settings)
  expiries = leaving.map(usage => retiring.expiry_of(usage, past))
  complete = last_check.time(review, outdated, expiries, steps, past)

  (timing, margin) = (past.timing, settings.margin)
  retirements = expiries.map(expiry => expiry.retirement(timing, margin, complete))
  closing = timing.shutdown_time(closing_due(timing, margin), margin, complete)

  // Without these steps, the claims take a long search.
  prove every usage in leaving { retirements.any(it => it.usage.server == usage.server) }
  prove every it in retirements {
    is_complete(it.usage, review.old_zone) and is_sound(it.usage, review.old_zone)
  }

  prove every it in retirements {
    every record in it.usage.records {
      past.is_forgotten_by(record, it.at - margin)
        and past.is_forgotten_by(record, it.due - margin)
        and past.is_forgotten_by(record, complete)
    }
  }

  // Putting steps off keeps their order, so no name server goes before the DNS service.
  prove every it in retirements {
    if timing.name_servers_forgotten() <= it.due - margin { closing <= it.at }
  } by {
    timing.shutdowns_keep_order(
      closing,
      closing_due(timing, margin),
      it.at,
      it.due,
      margin,
      complete,
    )
  }

  Plan {
    lead_up: switching.lead_up(past, scheduled, settings),
    complete,
    retirements,
    survivors: retiring.surviving(usages, review, settings),
    dns_closes: if settings.handover is :same_servers { none } else { closing },
    margin,
    past,
  }
}

// No step comes later than this, so the device's clock needn't be read any further. Four steps in a
// row can be put off, each by less than a week.
pub fn horizon(old_zone: Zone, settings: Settings) -> Int {
  ttls = old_zone.records.map(record => record.ttl) + settings.earlier.map(it => it.record.ttl)
  longest = max(unknown_ttl, ttls.max() else 0)
  before_switch = 2 * longest + settings.registry_ttl
  after_switch = settings.registry_ttl + 2 * longest + settings.margin
  latest_set = max(max(settings.start, settings.switch else 0), settings.remembered.switch)
  latest_set + before_switch + after_switch + 28 * 86_400
}

pub spec fn Plan.shuts_down_at(self, time: Int) -> Bool {
  @dns_closes == time or any it in @retirements { it.at == time }
}

// Whether `check` is the time of the check for all that's switched off at `time`. One of its own is
// at least a margin sooner, and is the first that the hours allow once all of that can be checked.
pub spec fn Plan.is_check_for(self, check: Int, time: Int) -> Bool {
  opaque
  if @complete <= time { return check == @complete }
  (timing, closing) = (@past.timing, closing_due(@past.timing, @margin))
  check <= time - @margin
    and (if timing.hours is :anytime { check == time - @margin })
    and (every it in @retirements { it.at != time or it.due - @margin <= check })
    and (@dns_closes != time or closing - @margin <= check)
    and ((any it in @retirements { it.at == time and timing.is_first(check, it.due - @margin) })
      or (@dns_closes == time and timing.is_first(check, closing - @margin)))
}

// All that's switched off at this time, before the last check, shares one check. That's due a
// margin before the last of them was.
pub fn Plan.check_before(self, time: Int) -> Int {
  proved require @shuts_down_at(time) and time < @complete
  claim @is_check_for(result, time) and @past.timing.allows(result) and result <= time

  var dues = @retirements.filter(it => it.at == time).map(it => it.due)
  if @dns_closes == time { dues.push(closing_due(@past.timing, @margin)) }
  @past.timing.step_time((dues.max() else panic("something is switched off then")) - @margin)
}

pub fn Plan.is_switch_typed(self) -> Bool { @lead_up.reason is :typed(_) }

// Whether the kept mail can go astray, because a sender may remember a record that had to go first.
pub fn Plan.risks_mail(self) -> Bool {
  @lead_up.mail_ready is not some(time) or @past.timing.switch < time
}

// Whether one of the old name servers is a server that stays on, or that's retired after this time.
pub fn Plan.needs_name_server(self, name: Name, time: Int) -> Bool {
  claim (not result) == every record in @past.zone.name_servers() {
    every server in behind(record, @past.zone) {
      record.value.target != name
        or ((every usage in @survivors { usage.server != server })
          and every it in @retirements { it.usage.server != server or it.at <= time })
    }
  }

  @past.zone.name_servers().any(record => {
    record.value.target == name and behind(record, @past.zone).any(server => {
      @survivors.any(it => it.server == server)
        or @retirements.any(it => it.usage.server == server and it.at > time)
    })
  })
}
