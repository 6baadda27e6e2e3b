// What's done ahead of the switch, when the switch comes, and why it comes then.
import ../dns/record { Record, Ttl }
import ../dns/zone { Zone, is_hosts_own }
import ./mail/mail_steps { MailStep }
import ./past { Past }
import ./servers { served_ttl }
import ./settings { Settings }
import ./timing { Due, Timing, unknown_ttl, whole_minute }

pub data LeadUp {
  // When resolvers have forgotten the DS record, if it has to be removed at the start.
  ds_forgotten: Int?,
  // The changes that the kept mail needs at the old host, other than any that the switch overtakes.
  mail_steps: List<MailStep>,
  // When the records that those replace have all expired. It's none if they can't be made.
  mail_ready: Due?,
  // The switch that the groundwork and the hours allow for, whichever was chosen or is remembered.
  soonest_switch: Due,
  reason: Reason,
}

// Why the switch comes when it does. Of several reasons, it's the first here.
pub type Reason =
  | typed(Haste)
  // It would be sooner but for working hours, even if that's by way of the second mail step.
  | working_hours
  | suggested_at_start
  | last_shown
  | ds_record
  | mail_records
  | nothing_to_lower
  | long_ttls

// What a typed switch doesn't wait for.
pub data Haste { is_before_start: Bool, is_before_ttls: Bool, is_before_ds: Bool }

// `scheduled` is none if the mail steps can't be made.
pub fn lead_up(past: Past, scheduled: List<MailStep>?, settings: Settings) -> LeadUp {
  claim if result.mail_ready is some(time) { time <= result.soonest_switch }

  steps = scheduled else []
  soonest = soonest_switch(past.lowered, steps, past.zone, settings)
  LeadUp {
    ds_forgotten: ds_forgotten(settings),
    mail_steps: steps.filter(step => step.at <= past.timing.switch),
    mail_ready: if scheduled is none { none } else { mail_ready(steps, past.zone, settings) },
    soonest_switch: soonest,
    reason: reason_for(past, soonest, steps, settings),
  }
}

fn reason_for(past: Past, soonest: Due, steps: [MailStep], settings: Settings) -> Reason {
  claim (result is :typed(_)) == (settings.switch is not none)

  if settings.switch is some(typed) {
    return :typed(Haste {
      is_before_start: typed < settings.start,
      is_before_ttls: typed < ttls_ready(past.lowered, past.zone, settings),
      is_before_ds: ds_forgotten(settings) is some(forgotten) and typed < forgotten,
    })
  }

  switch = past.timing.switch
  if switch > switch_at_any_hour(past, steps, settings) { return :working_hours }
  if switch > soonest {
    return if settings.remembered.is_from_start { :suggested_at_start } else { :last_shown }
  }

  if ds_forgotten(settings) == switch { return :ds_record }
  if not steps.is_empty() and mail_ready(steps, past.zone, settings) == switch {
    return :mail_records
  }

  if past.lowered.is_empty() { :nothing_to_lower } else { :long_ttls }
}

// Chooses the TTLs to lower and the switch's time. `affected` are the old records that the move has
// to wait for.
pub fn prepare(zone: Zone, affected: [Record], steps: [MailStep], settings: Settings) -> Past {
  proved require settings.handover is not :new_host_only or steps.is_empty()
  proved require every step in steps { step.is_for(zone, settings) }
  claim follows(result, zone, settings)
  claim every record in result.removed {
    any step in steps {
      step.at == settings.start and step.removed.has(record) and step.replaced.has(record)
    }
  }

  claim if mail_ready(steps, zone, settings) <= result.timing.switch {
    every step in steps {
      step.at <= result.timing.switch
        and every record in step.replaced { is_gone_by_switch(record, step, result) }
    }
  }

  claim if settings.switch is none {
    soonest = soonest_switch(result.lowered, steps, zone, settings)
    settings.hours.is_first(result.timing.switch, max(soonest, settings.remembered.switch))
  }

  claim if settings.switch is none and settings.handover is not :new_host_only {
    every record in affected {
      if zone.records.has(record) and not is_hosts_own(record, zone.domain) {
        result.is_forgotten_by(record, result.timing.switch + settings.short_ttl)
      }
    }
  }

  removed = steps.filter(step => not step.is_second).flat_map(step => step.removed_for_good())
  repointed = steps.filter(step => step.is_second).flat_map(step => copy step.replaced)
  waited_for = affected + repointed
  lowered: List<Record> = if settings.handover is :new_host_only {
    []
  } else {
    to_lower(zone, waited_for, removed, settings.short_ttl)
  }

  // A second step comes after the lowering, which has shortened the TTLs of all that it replaces.
  prove every step in steps {
    every record in step.replaced {
      not step.is_second
        or (waited_for.has(record)
          and zone.records.has(record)
          and not is_hosts_own(record, zone.domain))
    }
  }

  prove every step in steps {
    every record in step.replaced {
      not step.is_second
        or removed.has(record)
        or lowered.has(record)
        or served_ttl(record, zone) <= settings.short_ttl
    }
  }

  soonest = soonest_switch(lowered, steps, zone, settings)
  suggested = settings.hours.next(max(soonest, settings.remembered.switch))
  timing = Timing {
    start: settings.start,
    switch: max(settings.start, settings.switch else suggested),
    handover: settings.handover,
    short_ttl: settings.short_ttl,
    registry_ttl: settings.registry_ttl,
    name_server_ttl: name_server_ttl(zone),
    hours: settings.hours,
  }

  Past { zone, timing, lowered, removed, earlier: settings.earlier }
}

// The times that a plan's claims speak of are those of the real zone and the real settings.
pub spec fn follows(past: Past, old_zone: Zone, settings: Settings) -> Bool {
  timing = past.timing
  identical(past.zone, old_zone)
    and (timing.start, timing.handover) == (settings.start, settings.handover)
    and timing.hours == settings.hours
    and past.earlier == settings.earlier
    and (timing.short_ttl, timing.registry_ttl) == (settings.short_ttl, settings.registry_ttl)
    and (every record in old_zone.name_servers() { timing.name_server_ttl >= record.ttl })
    and (if settings.switch is some(switch) { timing.switch == max(settings.start, switch) })
    and (if settings.handover is :new_host_only {
      past.lowered.is_empty() and past.removed.is_empty()
    })
}

// Whoever was given the record before the step has forgotten it by the switch.
pub spec fn is_gone_by_switch(record: Record, step: MailStep, past: Past) -> Bool {
  every asked_at: Int {
    if asked_at <= (if past.removed.has(record) { past.timing.start } else { step.at }) {
      past.timing.expiry(asked_at, served_ttl(record, past.zone), past.lowered.has(record))
        <= past.timing.switch
    }
  }
}

fn to_lower(zone: Zone, affected: [Record], removed: [Record], short_ttl: Ttl) -> List<Record> {
  claim every record in affected {
    if zone.records.has(record) and not is_hosts_own(record, zone.domain) {
      result.has(record) or removed.has(record) or served_ttl(record, zone) <= short_ttl
    }
  }

  sets = Set.of(affected.map(record => (copy record.name, record.value.kind)))
  zone.records.filter(record => {
    sets.has((copy record.name, record.value.kind))
      and served_ttl(record, zone) > short_ttl
      and not is_hosts_own(record, zone.domain)
      and not removed.has(record)
  })
}

fn soonest_switch(lowered: [Record], steps: [MailStep], zone: Zone, settings: Settings) -> Due {
  ready = max(ttls_ready(lowered, zone, settings), ds_forgotten(settings) else 0)
  settings.hours.next(max(ready, mail_ready(steps, zone, settings)))
}

fn switch_at_any_hour(past: Past, steps: [MailStep], settings: Settings) -> Due {
  on_time = steps.map(step => MailStep { ..step, at: step.due })
  soonest =
    soonest_switch(past.lowered, on_time, past.zone, Settings { ..settings, hours: :anytime })
  max(soonest, settings.remembered.switch)
}

fn mail_ready(steps: [MailStep], zone: Zone, settings: Settings) -> Int {
  claim every step in steps { step.is_over_by(result, zone, settings) }

  whole_minute(steps.map(step => step.expired(zone, settings)).max() else 0)
}

// When the TTLs from before the lowering have all run out.
fn ttls_ready(lowered: [Record], zone: Zone, settings: Settings) -> Int {
  whole_minute(settings.start + (lowered.map(record => served_ttl(record, zone)).max() else 0))
}

// Anyone who still has the DS record would reject the new name servers' answers.
fn ds_forgotten(settings: Settings) -> Int? {
  if not settings.is_signed or settings.handover is :same_servers { return none }
  whole_minute(settings.start + settings.registry_ttl)
}

fn name_server_ttl(zone: Zone) -> Ttl {
  claim every record in zone.name_servers() { result >= record.ttl }

  zone.name_servers().max_by(record => record.ttl)?.ttl else unknown_ttl
}
