// What `make` claims of every plan. These say what must be so, and never how it's worked out.
part of plan

// The rules below speak of the real zone and the real settings.
spec fn Plan.is_for(self, review: Review, settings: Settings) -> Bool {
  follows(@past, review.old_zone, settings)
    and @margin == settings.margin
    and @is_switch_typed() == (settings.switch is not none)
}

// No server goes until every old record that leads to it is forgotten, with the margin to spare.
// Nor does the last check come sooner, since it stands for every server that goes after it.
spec fn Plan.waits_for_old_records(self, review: Review, settings: Settings) -> Bool {
  every retirement in @retirements {
    every record in review.old_zone.records {
      if behind(record, review.old_zone).has(retirement.usage.server) {
        @past.is_forgotten_by(record, retirement.at - settings.margin)
          and @past.is_forgotten_by(record, retirement.due - settings.margin)
          and @past.is_forgotten_by(record, @complete)
      }
    }
  }
}

// A server also waits for each record that names it, if an earlier switch put that into service.
spec fn Plan.waits_for_earlier_switches(self, settings: Settings) -> Bool {
  every it in @retirements {
    @past.has_outlived_earlier(it.usage.server, it.forgotten)
      and it.forgotten <= it.at - settings.margin
      and it.forgotten <= @complete
  }
}

// No server goes while any settled record names it.
spec fn Plan.spares_settled_servers(self, review: Review) -> Bool {
  every retirement in @retirements {
    every record in review.settled.records {
      not named_by(record, review.settled.domain).has(retirement.usage.server)
    }
  }
}

// A server that's also one of the domain's name servers goes no sooner than the DNS service does,
// and never if that stays.
spec fn Plan.spares_name_servers(self, review: Review) -> Bool {
  every retirement in @retirements {
    every record in review.old_zone.records {
      if is_hosts_own(record, review.old_zone.domain)
          and behind(record, review.old_zone).has(retirement.usage.server) {
        @dns_closes is some(closing) and closing <= retirement.at
      }
    }
  }
}

// Every other old server is retired, unless it's only a name server. One that's needed is listed.
spec fn Plan.accounts_for_every_server(self, review: Review, settings: Settings) -> Bool {
  every record in review.old_zone.records {
    every server in behind(record, review.old_zone) {
      is_own = is_hosts_own(record, review.old_zone.domain)
      if is_needed(server, review, settings) {
        (is_own and @dns_closes is none) or @survivors.any(it => it.server == server)
      } else {
        is_own or @retirements.any(it => it.usage.server == server)
      }
    }
  }
}

// A server waits for just the records that lead to it, and is due as soon as they and the margin
// allow.
spec fn Plan.retires_promptly(self, review: Review, settings: Settings) -> Bool {
  every retirement in @retirements {
    is_complete(retirement.usage, review.old_zone)
      and is_sound(retirement.usage, review.old_zone)
      and retiring.waits_no_longer(retirement.usage, retirement.forgotten, @past)
      and retirement.forgotten <= retirement.due - settings.margin < retirement.forgotten + 60
  }
}

// The old DNS service closes just if it's being left, once nobody remembers its name servers.
spec fn Plan.closes_dns_in_time(self, settings: Settings) -> Bool {
  due = @past.timing.name_servers_forgotten() + settings.margin
  match @dns_closes {
    some(closing) => settings.handover is not :same_servers
      and due <= closing
      and if settings.hours is :anytime { closing < due + 60 }
    none => settings.handover is :same_servers
  }
}

// By the last check, every old record that a changed answer was made of is forgotten.
spec fn Plan.outlasts_changed_answers(self, review: Review) -> Bool {
  every change in review.changes {
    answer = ask(review.old_zone, change.name, change.topic)
    every record in answer.aliases + answer.records { @past.is_forgotten_by(record, @complete) }
  }
}

// So is an old alias that leads away from its name's settled answers. After a suggested switch at
// a host that can be edited, that lasts only for the lowered TTL.
spec fn Plan.outlasts_stray_aliases(self, review: Review, settings: Settings) -> Bool {
  every name in review.asked {
    every topic in changes.topics_to_ask(review.old_zone, review.settled) {
      if review.old_zone.alias_for(name, topic) is some(alias)
          and misleads(alias, name, topic, review.settled) {
        @past.is_forgotten_by(alias, @complete)
          and if settings.switch is none and settings.handover is not :new_host_only {
            @past.is_forgotten_by(alias, @past.timing.switch + settings.short_ttl)
          }
      }
    }
  }
}

// A signed zone that changes its name servers loses its DS record, and the suggested switch waits
// until nobody has that.
spec fn Plan.waits_for_the_ds_record(self, settings: Settings) -> Bool {
  due = settings.start + settings.registry_ttl
  is_at_risk = settings.is_signed and settings.handover is not :same_servers
  match @lead_up.ds_forgotten {
    some(time) => is_at_risk
      and due <= time < due + 60
      and if settings.switch is none { time <= @past.timing.switch }
    none => not is_at_risk
  }
}

// The suggested switch is never sooner than the one that's remembered, nor later without cause.
spec fn Plan.suggests_the_first_switch(self, settings: Settings) -> Bool {
  if settings.switch is none {
    settings.hours.is_first(
      @past.timing.switch,
      max(@lead_up.soonest_switch, settings.remembered.switch),
    )
  }
}

// No mail step comes after the switch. The suggested switch never puts the mail at risk, unless
// its records can't be changed first.
spec fn Plan.changes_mail_before_the_switch(self, settings: Settings) -> Bool {
  (every step in @lead_up.mail_steps { step.at <= @past.timing.switch })
    and if settings.switch is none { @risks_mail() == (@lead_up.mail_ready is none) }
}

// If the mail isn't at risk, no step is left out, and all that they replace is forgotten by the
// switch.
spec fn Plan.waits_for_replaced_mail(self, review: Review, settings: Settings) -> Bool {
  if not @risks_mail() {
    mail_steps.schedule(review, settings) is some(steps) and every step in steps {
      @lead_up.mail_steps.has(step)
        and every record in step.replaced { is_gone_by_switch(record, step, @past) }
    }
  }
}

// A record only counts as removed at the start if a mail step removes it then.
spec fn Plan.removes_only_by_mail_steps(self, settings: Settings) -> Bool {
  every record in @past.removed {
    any step in @lead_up.mail_steps { step.at == settings.start and step.removed.has(record) }
  }
}
