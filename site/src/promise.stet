// The page's main promise, from the reviewed lists right through to the steps that are shown.
import ./agenda { Entry, entries, names_server, old_name_server_text }
import ./dns/name { Name }
import ./dns/zone { is_hosts_own }
import ./move/listing
import ./move/plan { Plan, make }
import ./move/retiring { Retirement }
import ./move/review { Review }
import ./move/servers { Server, behind, named_by }
import ./move/settings { Settings }

// Nobody can be sent to the server at this time, by a settled record or a remembered one.
spec fn is_unused(server: Server, time: Int, review: Review, plan: Plan) -> Bool {
  (every record in review.settled.records {
    not named_by(record, review.settled.domain).has(server)
  })
    and every record in review.old_zone.records {
      if behind(record, review.old_zone).has(server) {
        if is_hosts_own(record, review.old_zone.domain) {
          plan.dns_closes is not none and plan.past.timing.name_servers_forgotten() <= time
        } else {
          plan.past.is_forgotten_by(record, time)
        }
      }
    }
}

spec fn is_unused_name_server(name: Name, time: Int, review: Review, plan: Plan) -> Bool {
  every record in review.old_zone.name_servers() {
    if record.value.target == name {
      every server in behind(record, review.old_zone) { is_unused(server, time, review, plan) }
    }
  }
}

// Whatever a step lists to be switched off has been out of use for the whole of the safety margin.
pub proof fn no_step_cuts_anyone_off(
  review: Review,
  settings: Settings,
  plan: Plan,
  step: Entry,
  item: Text,
) {
  require make(review, settings) is some(made) and identical(made, plan)
  require entries(plan, review).has(step) and step.phase is :retire and step.items.has(item)

  // That is, none of these runs out of memory.
  require every record in review.old_zone.records { behind(record, review.old_zone) returns _ }
  require every record in review.settled.records {
    named_by(record, review.settled.domain) returns _
  }

  require every it in plan.retirements { it.usage.server.text() returns _ }
  require every name in listing.name_server_names(review.old_zone) {
    old_name_server_text(name, review.old_zone) returns _
      and plan.needs_name_server(name, step.at) returns _
  }

  spec since = step.at - settings.margin
  claim (any retirement in plan.retirements {
    names_server(item, retirement) and is_unused(retirement.usage.server, since, review, plan)
  })
    or any name in listing.name_server_names(review.old_zone) {
      item == old_name_server_text(name, review.old_zone)
        and is_unused_name_server(name, since, review, plan)
    }

  // The step either closes the DNS service or retires servers.
  prove step.closes_dns(plan) or step.has_only_due_servers(plan)
  prove step.closes_dns(plan) or any retirement in plan.retirements {
    retirement.at == step.at and names_server(item, retirement)
  }

  // A server that it retires is unused,
  prove every retirement in plan.retirements {
    if retirement.at == step.at { is_unused(retirement.usage.server, since, review, plan) }
  }

  // and so is a name server that it closes.
  if step.closes_dns(plan) {
    prove any name in listing.name_server_names(review.old_zone) {
      item == old_name_server_text(name, review.old_zone)
        and not plan.needs_name_server(name, step.at)
    }

    name = listing.name_server_names(review.old_zone).first_where(it => {
      item == old_name_server_text(it, review.old_zone) and not plan.needs_name_server(it, step.at)
    }) else return

    closed_is_unused(review, settings, plan, name, step.at)
  }
}

proof fn closed_is_unused(
  review: Review,
  settings: Settings,
  plan: Plan,
  name: Name,
  closing: Int,
) {
  require make(review, settings) is some(made) and identical(made, plan)
  require plan.dns_closes == closing and not plan.needs_name_server(name, closing)
  claim is_unused_name_server(name, closing - settings.margin, review, plan)

  prove identical(plan.past.zone, review.old_zone)
  prove every record in review.old_zone.name_servers() {
    review.old_zone.records.has(record) and is_hosts_own(record, review.old_zone.domain)
  }
}

// No step falls outside the hours, other than those at the start and a switch that was typed.
pub proof fn steps_keep_to_the_hours(review: Review, settings: Settings, plan: Plan, step: Entry) {
  require make(review, settings) is some(made) and identical(made, plan)
  require entries(plan, review).has(step)
  claim settings.hours.allows(step.at)
    or if step.phase is :switch { settings.switch is not none } else { step.at <= settings.start }
}
