// Turns a settled review into times: when to switch, and when each old server can go.
import ../dns/answer { ask }
import ../dns/name { Name }
import ../dns/record { Record, Ttl }
import ../dns/zone { Zone, is_hosts_own }
import ./changes
import ./mail/mail_steps { MailStep }
import ./outdated { absence_ttl, any_was_absent, outdated_records }
import ./past { Past }
import ./retiring { Retirement, Usage, is_complete, is_sound, records_naming }
import ./review { Review }
import ./servers { Server, behind, named_by, served_ttl }
import ./settings { Settings }
import ./strays { misleads }
import ./timing { Due, Timing, unknown_ttl, whole_minute }

pub type Plan {
  pub readonly past: Past,
  // When the TTLs from before the lowering have all run out.
  pub readonly ready: Int,
  // When resolvers have forgotten the DS record, if it has to be removed at the start.
  pub readonly ds_forgotten: Int?,
  // The changes that the kept mail needs at the old host, other than any that the switch overtakes.
  pub readonly mail_steps: List<MailStep>,
  // When the records that those replace have all expired. It's none if they can't be made.
  pub readonly mail_ready: Due?,
  // The switch that the groundwork and the hours allow for, whichever was chosen or is remembered.
  pub readonly soonest_switch: Due,
  // Whether the switch is the suggested one, and would be sooner but for working hours.
  pub readonly is_switch_put_off: Bool,
  // The time of the last check. The outdated records, and those that led to a server that's going,
  // have all expired by then.
  pub readonly complete: Int,
  pub readonly retirements: List<Retirement>,
  // The old servers that have to stay on, with the records that still need them.
  pub readonly survivors: List<Usage>,
  // When the old DNS service can be closed, if it's being left.
  pub readonly dns_closes: Int?,
  // The wait that was added to each retirement, and to closing the DNS service.
  pub readonly margin: Ttl,
}
  claim @past.timing.allows(@complete)
  // Each of these steps is within the hours, and couldn't come a minute sooner.
  claim every step in @mail_steps { @past.timing.is_first(step.at, step.due) }
  claim every it in @retirements {
    @past.timing.is_first_shutdown(it.at, it.due, @margin, @complete)
  }
  claim if @dns_closes is some(closing) {
    @past.timing.is_first_shutdown(closing, closing_due(@past.timing, @margin), @margin, @complete)
  }
  // Only working hours put a shutdown off.
  claim if @past.timing.hours is :anytime {
    (every it in @retirements { it.at == it.due })
      and (@dns_closes is none or @dns_closes == closing_due(@past.timing, @margin))
  }

pub fn make(review: Review, settings: Settings) -> Plan? {
  claim (result is none) == not review.is_settled()

  // No server goes until every old record that leads to it is forgotten, with the margin to spare.
  // Nor does the last check come sooner, since it stands for every server that goes after it.
  claim if result is some(plan) {
    every retirement in plan.retirements {
      every record in review.old_zone.records {
        if behind(record, review.old_zone).has(retirement.usage.server) {
          plan.past.is_forgotten_by(record, retirement.at - settings.margin)
            and plan.past.is_forgotten_by(record, retirement.due - settings.margin)
            and plan.past.is_forgotten_by(record, plan.complete)
        }
      }
    }
  }

  // The same goes for each record that names it, if an earlier switch put that into service.
  claim if result is some(plan) {
    every it in plan.retirements {
      plan.past.has_outlived_earlier(it.usage.server, it.forgotten)
        and it.forgotten <= it.at - settings.margin
        and it.forgotten <= plan.complete
    }
  }

  // Nor does one go while any settled record names it.
  claim if result is some(plan) {
    every retirement in plan.retirements {
      every record in review.settled.records {
        not named_by(record, review.settled.domain).has(retirement.usage.server)
      }
    }
  }

  // A server that's also one of the domain's name servers goes no sooner than the DNS service does,
  // and never if that stays.
  claim if result is some(plan) {
    every retirement in plan.retirements {
      every record in review.old_zone.records {
        if is_hosts_own(record, review.old_zone.domain)
            and behind(record, review.old_zone).has(retirement.usage.server) {
          plan.dns_closes is some(closing) and closing <= retirement.at
        }
      }
    }
  }

  // Every other old server is retired, unless it's only a name server. One that's needed is listed.
  claim if result is some(plan) {
    every record in review.old_zone.records {
      every server in behind(record, review.old_zone) {
        is_own = is_hosts_own(record, review.old_zone.domain)
        if is_needed(server, review, settings) {
          (is_own and plan.dns_closes is none) or plan.survivors.any(it => it.server == server)
        } else {
          is_own or plan.retirements.any(it => it.usage.server == server)
        }
      }
    }
  }

  // It waits for just the records that lead to it, and is due as soon as they and the margin allow.
  claim if result is some(plan) {
    every retirement in plan.retirements {
      is_complete(retirement.usage, review.old_zone)
        and is_sound(retirement.usage, review.old_zone)
        and retiring.is_prompt(retirement, plan.past, settings.margin)
    }
  }

  // By the last check, every old record that a changed answer was made of is forgotten.
  claim if result is some(plan) {
    every change in review.changes {
      answer = ask(review.old_zone, change.name, change.topic)
      every record in answer.aliases + answer.records {
        plan.past.is_forgotten_by(record, plan.complete)
      }
    }
  }

  // So is an old alias that leads away from its name's settled answers. After a suggested switch at
  // a host that can be edited, that lasts only for the lowered TTL.
  claim if result is some(plan) {
    every name in review.asked {
      every topic in changes.topics_to_ask(review.old_zone, review.settled) {
        if review.old_zone.alias_for(name, topic) is some(alias)
            and misleads(alias, name, topic, review.settled) {
          plan.past.is_forgotten_by(alias, plan.complete)
            and if settings.switch is none and settings.handover is not :new_host_only {
              plan.past.is_forgotten_by(alias, plan.past.timing.switch + settings.short_ttl)
            }
        }
      }
    }
  }

  claim if result is some(plan) {
    due = plan.past.timing.name_servers_forgotten() + settings.margin
    match plan.dns_closes {
      some(closing) => settings.handover is not :same_servers
        and due <= closing
        and if settings.hours is :anytime { closing < due + 60 }
      none => settings.handover is :same_servers
    }
  }

  // A signed zone that changes its name servers loses its DS record, and the suggested switch waits
  // until nobody has that.
  claim if result is some(plan) {
    due = settings.start + settings.registry_ttl
    is_at_risk = settings.is_signed and settings.handover is not :same_servers
    match plan.ds_forgotten {
      some(time) => is_at_risk
        and due <= time < due + 60
        and if settings.switch is none { time <= plan.past.timing.switch }
      none => not is_at_risk
    }
  }

  // The suggested switch is never sooner than the one that's remembered, nor later without cause.
  claim if result is some(plan) and settings.switch is none {
    settings.hours.is_first(
      plan.past.timing.switch,
      max(plan.soonest_switch, settings.remembered_switch),
    )
  }

  // No mail step comes after the switch. The suggested switch never puts the mail at risk, unless
  // its records can't be changed first.
  claim if result is some(plan) {
    (every step in plan.mail_steps { step.at <= plan.past.timing.switch })
      and if settings.switch is none { plan.risks_mail() == (plan.mail_ready is none) }
  }

  // If the mail isn't at risk, no step is left out, and all that they replace is forgotten by the
  // switch.
  claim if result is some(plan) and not plan.risks_mail() {
    mail_steps.schedule(review, settings) is some(steps) and every step in steps {
      plan.mail_steps.has(step)
        and every record in step.replaced { is_gone_by_switch(record, step, plan.past) }
    }
  }

  // A record only counts as removed at the start if a mail step removes it then.
  claim if result is some(plan) {
    every record in plan.past.removed {
      any step in plan.mail_steps { step.at == settings.start and step.removed.has(record) }
    }
  }

  claim if result is some(plan) {
    follows(plan.past, review.old_zone, settings) and plan.margin == settings.margin
  }

  if not review.is_settled() { return none }
  (domain, stays) = (review.old_zone.domain, settings.handover is :same_servers)
  usages = retiring.usages(review.old_zone)
  leaving = usages.filter(usage => {
    not usage.is_only_name_server(domain) and still_needed(usage, review, settings).is_empty()
  })

  outdated = outdated_records(review)
  scheduled = mail_steps.schedule(review, settings)
  steps = scheduled else []
  affected = outdated + leaving.flat_map(usage => copy usage.records)
  past = prepare(review.old_zone, affected, steps, settings)
  (timing, margin) = (past.timing, settings.margin)
  due = leaving.map(usage => retiring.retire(usage, past, margin))
  expired = max(completion(outdated, due, past), absence_forgotten(review, steps, past))
  complete = timing.step_time(whole_minute(expired))
  closing = timing.shutdown_time(closing_due(timing, margin), margin, complete)
  retirements =
    due.map(it => Retirement { ..it, at: timing.shutdown_time(it.due, margin, complete) })

  survivors = usages
    .filter(usage => not (stays and usage.is_only_name_server(domain)))
    .map(usage => Usage { ..usage, records: still_needed(usage, review, settings) })
    .filter(usage => not usage.records.is_empty())

  // Without these steps, the claims take a long search.
  prove every usage in usages {
    if is_needed(usage.server, review, settings)
        and not (stays and usage.is_only_name_server(domain)) {
      survivors.any(it => it.server == usage.server)
    }
  }

  prove every usage in leaving { retirements.any(it => it.usage.server == usage.server) }
  prove every retirement in retirements { is_complete(retirement.usage, review.old_zone) }
  prove every it in retirements {
    every record in it.usage.records {
      past.is_forgotten_by(record, it.at - margin)
        and past.is_forgotten_by(record, it.due - margin)
        and past.is_forgotten_by(record, complete)
    }
  }

  // Putting steps off keeps their order, so no name server goes before the DNS service.
  prove every it in retirements {
    if timing.name_servers_forgotten() <= it.due - margin { closing <= it.at }
  } by {
    timing.shutdowns_keep_order(
      closing,
      closing_due(timing, margin),
      it.at,
      it.due,
      margin,
      complete,
    )
  }

  Plan {
    ready: ready_time(past.lowered, past.zone, settings),
    ds_forgotten: ds_forgotten(settings),
    mail_steps: steps.filter(step => step.at <= past.timing.switch),
    mail_ready: if scheduled is none { none } else { mail_ready(steps, past.zone, settings) },
    soonest_switch: soonest_switch(past.lowered, steps, past.zone, settings),
    is_switch_put_off: settings.switch is none
      and timing.switch > switch_at_any_hour(past, steps, settings),
    complete,
    retirements,
    survivors,
    dns_closes: if stays { none } else { closing },
    margin,
    past,
  }
}

// No step comes later than this, so the device's clock needn't be read any further. Four steps in a
// row can be put off, each by less than a week.
pub fn horizon(old_zone: Zone, settings: Settings) -> Int {
  ttls = old_zone.records.map(record => record.ttl) + settings.earlier.map(it => it.record.ttl)
  longest = max(unknown_ttl, ttls.max() else 0)
  before_switch = 2 * longest + settings.registry_ttl
  after_switch = settings.registry_ttl + 2 * longest + settings.margin
  latest_set = max(max(settings.start, settings.switch else 0), settings.remembered_switch)
  latest_set + before_switch + after_switch + 28 * 86_400
}

fn closing_due(timing: Timing, margin: Ttl) -> Int {
  whole_minute(timing.name_servers_forgotten() + margin)
}

pub spec fn Plan.shuts_down_at(self, time: Int) -> Bool {
  @dns_closes == time or any it in @retirements { it.at == time }
}

// Whether `check` is the time of the check for all that's switched off at `time`. One of its own is
// at least a margin sooner, and is the first that the hours allow once all of that can be checked.
pub spec fn Plan.is_check_for(self, check: Int, time: Int) -> Bool {
  opaque
  if @complete <= time { return check == @complete }
  (timing, closing) = (@past.timing, closing_due(@past.timing, @margin))
  check <= time - @margin
    and (if timing.hours is :anytime { check == time - @margin })
    and (every it in @retirements { it.at != time or it.due - @margin <= check })
    and (@dns_closes != time or closing - @margin <= check)
    and ((any it in @retirements { it.at == time and timing.is_first(check, it.due - @margin) })
      or (@dns_closes == time and timing.is_first(check, closing - @margin)))
}

// All that's switched off at this time, before the last check, shares one check. That's due a
// margin before the last of them was.
pub fn Plan.check_before(self, time: Int) -> Int {
  proved require @shuts_down_at(time) and time < @complete
  claim @is_check_for(result, time) and @past.timing.allows(result) and result <= time

  var dues = @retirements.filter(it => it.at == time).map(it => it.due)
  if @dns_closes == time { dues.push(closing_due(@past.timing, @margin)) }
  @past.timing.step_time((dues.max() else panic("something is switched off then")) - @margin)
}

// Whether the kept mail can go astray, because a sender may remember a record that had to go first.
pub fn Plan.risks_mail(self) -> Bool { @mail_ready is not some(time) or @past.timing.switch < time }

// Whether one of the old name servers is a server that stays on, or that's retired after this time.
pub fn Plan.needs_name_server(self, name: Name, time: Int) -> Bool {
  claim (not result) == every record in @past.zone.name_servers() {
    every server in behind(record, @past.zone) {
      record.value.target != name
        or ((every usage in @survivors { usage.server != server })
          and every it in @retirements { it.usage.server != server or it.at <= time })
    }
  }

  @past.zone.name_servers().any(record => {
    record.value.target == name and behind(record, @past.zone).any(server => {
      @survivors.any(it => it.server == server)
        or @retirements.any(it => it.usage.server == server and it.at > time)
    })
  })
}

// Whoever was given the record before the step has forgotten it by the switch.
spec fn is_gone_by_switch(record: Record, step: MailStep, past: Past) -> Bool {
  every asked_at: Int {
    if asked_at <= (if past.removed.has(record) { past.timing.start } else { step.at }) {
      past.timing.expiry(asked_at, served_ttl(record, past.zone), past.lowered.has(record))
        <= past.timing.switch
    }
  }
}

// The times that the claims above speak of are those of the real zone and the real settings.
spec fn follows(past: Past, old_zone: Zone, settings: Settings) -> Bool {
  timing = past.timing
  identical(past.zone, old_zone)
    and (timing.start, timing.handover) == (settings.start, settings.handover)
    and timing.hours == settings.hours
    and past.earlier == settings.earlier
    and (timing.short_ttl, timing.registry_ttl) == (settings.short_ttl, settings.registry_ttl)
    and (every record in old_zone.name_servers() { timing.name_server_ttl >= record.ttl })
    and (if settings.switch is some(switch) { timing.switch == max(settings.start, switch) })
    and (if settings.handover is :new_host_only {
      past.lowered.is_empty() and past.removed.is_empty()
    })
}

// A settled record names the server, or it's one of the name servers and they're staying.
pub spec fn is_needed(server: Server, review: Review, settings: Settings) -> Bool {
  (any record in review.settled.records { named_by(record, review.settled.domain).has(server) })
    or (settings.handover is :same_servers and any record in review.old_zone.records {
      is_hosts_own(record, review.old_zone.domain) and behind(record, review.old_zone).has(server)
    })
}

// The records that need a server after the move. If the name servers stay, so do their machines.
fn still_needed(usage: Usage, review: Review, settings: Settings) -> List<Record> {
  claim if is_complete(usage, review.old_zone) and is_sound(usage, review.old_zone) {
    result.is_empty() == not is_needed(usage.server, review, settings)
  }

  stays = settings.handover is :same_servers
  records_naming(usage.server, review.settled)
    + usage.records.filter(record => stays and is_hosts_own(record, review.old_zone.domain))
}

// `affected` are the old records that the move has to wait for.
fn prepare(zone: Zone, affected: [Record], steps: [MailStep], settings: Settings) -> Past {
  proved require settings.handover is not :new_host_only or steps.is_empty()
  proved require every step in steps { step.is_for(zone, settings) }
  claim follows(result, zone, settings)
  claim every record in result.removed {
    any step in steps {
      step.at == settings.start and step.removed.has(record) and step.replaced.has(record)
    }
  }

  claim if mail_ready(steps, zone, settings) <= result.timing.switch {
    every step in steps {
      step.at <= result.timing.switch
        and every record in step.replaced { is_gone_by_switch(record, step, result) }
    }
  }

  claim if settings.switch is none {
    soonest = soonest_switch(result.lowered, steps, zone, settings)
    settings.hours.is_first(result.timing.switch, max(soonest, settings.remembered_switch))
  }

  claim if settings.switch is none and settings.handover is not :new_host_only {
    every record in affected {
      if zone.records.has(record) and not is_hosts_own(record, zone.domain) {
        result.is_forgotten_by(record, result.timing.switch + settings.short_ttl)
      }
    }
  }

  removed = steps.filter(step => not step.is_second).flat_map(step => step.removed_for_good())
  repointed = steps.filter(step => step.is_second).flat_map(step => copy step.replaced)
  waited_for = affected + repointed
  lowered: List<Record> = if settings.handover is :new_host_only {
    []
  } else {
    to_lower(zone, waited_for, removed, settings.short_ttl)
  }

  // A second step comes after the lowering, which has shortened the TTLs of all that it replaces.
  prove every step in steps {
    every record in step.replaced {
      not step.is_second
        or (waited_for.has(record)
          and zone.records.has(record)
          and not is_hosts_own(record, zone.domain))
    }
  }

  prove every step in steps {
    every record in step.replaced {
      not step.is_second
        or removed.has(record)
        or lowered.has(record)
        or served_ttl(record, zone) <= settings.short_ttl
    }
  }

  soonest = soonest_switch(lowered, steps, zone, settings)
  suggested = settings.hours.next(max(soonest, settings.remembered_switch))
  timing = Timing {
    start: settings.start,
    switch: max(settings.start, settings.switch else suggested),
    handover: settings.handover,
    short_ttl: settings.short_ttl,
    registry_ttl: settings.registry_ttl,
    name_server_ttl: name_server_ttl(zone),
    hours: settings.hours,
  }

  Past { zone, timing, lowered, removed, earlier: settings.earlier }
}

fn to_lower(zone: Zone, affected: [Record], removed: [Record], short_ttl: Ttl) -> List<Record> {
  claim every record in affected {
    if zone.records.has(record) and not is_hosts_own(record, zone.domain) {
      result.has(record) or removed.has(record) or served_ttl(record, zone) <= short_ttl
    }
  }

  sets = Set.of(affected.map(record => (copy record.name, record.value.kind)))
  zone.records.filter(record => {
    sets.has((copy record.name, record.value.kind))
      and served_ttl(record, zone) > short_ttl
      and not is_hosts_own(record, zone.domain)
      and not removed.has(record)
  })
}

fn soonest_switch(lowered: [Record], steps: [MailStep], zone: Zone, settings: Settings) -> Due {
  ready = max(ready_time(lowered, zone, settings), ds_forgotten(settings) else 0)
  settings.hours.next(max(ready, mail_ready(steps, zone, settings)))
}

fn switch_at_any_hour(past: Past, steps: [MailStep], settings: Settings) -> Due {
  on_time = steps.map(step => MailStep { ..step, at: step.due })
  soonest =
    soonest_switch(past.lowered, on_time, past.zone, Settings { ..settings, hours: :anytime })
  max(soonest, settings.remembered_switch)
}

fn mail_ready(steps: [MailStep], zone: Zone, settings: Settings) -> Int {
  claim every step in steps { step.is_over_by(result, zone, settings) }

  whole_minute(steps.map(step => step.expired(zone, settings)).max() else 0)
}

fn ready_time(lowered: [Record], zone: Zone, settings: Settings) -> Int {
  whole_minute(settings.start + (lowered.map(record => served_ttl(record, zone)).max() else 0))
}

// Anyone who still has the DS record would reject the new name servers' answers.
fn ds_forgotten(settings: Settings) -> Int? {
  if not settings.is_signed or settings.handover is :same_servers { return none }
  whole_minute(settings.start + settings.registry_ttl)
}

fn completion(outdated: [Record], retirements: [Retirement], past: Past) -> Int {
  claim every retirement in retirements { result >= retirement.forgotten }
  claim every record in outdated {
    every time: Int {
      if time >= result { past.is_forgotten_by(record, time) }
    }
  }

  var latest = past.timing.last_old_answer()
  for retirement in retirements { latest = max(latest, retirement.forgotten) }
  for record in outdated { latest = max(latest, past.forgotten(record)) }
  latest
}

// When "there's no such record" is forgotten, for each answer that's new. One that the first mail
// step gives is new from the start, and the second step's time allows for that.
fn absence_forgotten(review: Review, steps: [MailStep], past: Past) -> Int {
  is_awaited = match steps.first() {
    some(step) =>
      any_was_absent(changes.between(step.zone, review.settled, also: review.asked), step.zone)
    none => any_was_absent(review.changes, past.zone)
  }

  latest = steps.map(step => step.at).max() else 0
  if not is_awaited { return latest }
  max(latest, past.timing.forgotten(absence_ttl(past.zone), is_lowered: false))
}

fn name_server_ttl(zone: Zone) -> Ttl {
  claim every record in zone.name_servers() { result >= record.ttl }

  zone.name_servers().max_by(record => record.ttl)?.ttl else unknown_ttl
}
