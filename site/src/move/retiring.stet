// Which old servers can go, and when.
import ../dns/name { Name }
import ../dns/record { Record, Ttl }
import ../dns/zone { Zone, is_hosts_own }
import ./past { Past }
import ./review { Review }
import ./servers { Server, behind, named_by }
import ./settings { Settings }
import ./timing { Timing, whole_minute }

// A server, and the records that send people to it.
pub data Usage { server: Server, records: List<Record> }

// Such a server needs no step of its own, since it goes or stays with the old DNS service.
pub fn Usage.is_only_name_server(self, domain: Name) -> Bool {
  @records.all(record => is_hosts_own(record, domain))
}

// Every server that the zone sends people to, with all the records that lead there.
pub fn usages(zone: Zone) -> List<Usage> {
  claim every usage in result { is_complete(usage, zone) and is_sound(usage, zone) }
  claim every record in zone.records {
    every server in behind(record, zone) {
      any usage in result { usage.server == server }
    }
  }

  leads = zone.records.map(record => (copy record, behind(record, zone)))
  Set.of(leads.flat_map(lead => copy lead.1)).keys().map(server => {
    Usage { server, records: leads.filter(lead => lead.1.has(server)).map(lead => copy lead.0) }
  })
}

pub spec fn is_complete(usage: Usage, zone: Zone) -> Bool {
  every record in zone.records {
    if behind(record, zone).has(usage.server) { usage.records.has(record) }
  }
}

pub spec fn is_sound(usage: Usage, zone: Zone) -> Bool {
  every record in usage.records {
    zone.records.has(record) and behind(record, zone).has(usage.server)
  }
}

fn records_naming(server: Server, zone: Zone) -> List<Record> {
  claim every record in result { zone.records.has(record) }
  claim every record in zone.records {
    result.has(record) == named_by(record, zone.domain).has(server)
  }

  zone.records.filter(record => named_by(record, zone.domain).has(server))
}

// A settled record names the server, or it's one of the name servers and they're staying.
pub spec fn is_needed(server: Server, review: Review, settings: Settings) -> Bool {
  (any record in review.settled.records { named_by(record, review.settled.domain).has(server) })
    or (settings.handover is :same_servers and any record in review.old_zone.records {
      is_hosts_own(record, review.old_zone.domain) and behind(record, review.old_zone).has(server)
    })
}

// The records that need a server after the move. If the name servers stay, so do their machines.
fn still_needed(usage: Usage, review: Review, settings: Settings) -> List<Record> {
  claim if is_complete(usage, review.old_zone) and is_sound(usage, review.old_zone) {
    result.is_empty() == not is_needed(usage.server, review, settings)
  }

  stays = settings.handover is :same_servers
  records_naming(usage.server, review.settled)
    + usage.records.filter(record => stays and is_hosts_own(record, review.old_zone.domain))
}

// The old servers that need a step to retire them.
pub fn leaving(all: [Usage], review: Review, settings: Settings) -> List<Usage> {
  all.filter(usage => {
    not usage.is_only_name_server(review.old_zone.domain)
      and still_needed(usage, review, settings).is_empty()
  })
}

// Those that have to stay on, with the records that still need them.
pub fn surviving(all: [Usage], review: Review, settings: Settings) -> List<Usage> {
  proved require every usage in all {
    is_complete(usage, review.old_zone) and is_sound(usage, review.old_zone)
  }

  claim every usage in all {
    if is_needed(usage.server, review, settings)
        and not (settings.handover is :same_servers
          and usage.is_only_name_server(review.old_zone.domain)) {
      result.any(it => it.server == usage.server)
    }
  }

  stays = settings.handover is :same_servers
  all
    .filter(usage => not (stays and usage.is_only_name_server(review.old_zone.domain)))
    .map(usage => Usage { ..usage, records: still_needed(usage, review, settings) })
    .filter(usage => not usage.records.is_empty())
}

// A server that's leaving, and when the last answer that leads to it expires.
pub data Expiry { usage: Usage, forgotten: Int }

pub fn expiry_of(usage: Usage, past: Past) -> Expiry {
  claim result.usage == usage
  claim every record in usage.records {
    every time: Int {
      if time >= result.forgotten { past.is_forgotten_by(record, time) }
    }
  }

  claim past.has_outlived_earlier(usage.server, result.forgotten)
  claim waits_no_longer(usage, result.forgotten, past)

  var forgotten = max(past.timing.last_old_answer(), past.earlier_forgotten(usage.server))
  for record in usage.records { forgotten = max(forgotten, past.forgotten(record)) }
  Expiry { usage, forgotten }
}

// A second sooner, an old answer could still be given, or one that leads to the server remembered.
pub spec fn waits_no_longer(usage: Usage, forgotten: Int, past: Past) -> Bool {
  past.timing.switch <= forgotten
    and (forgotten == past.timing.last_old_answer()
      or not past.has_outlived_earlier(usage.server, forgotten - 1)
      or any record in usage.records { not past.is_forgotten_by(record, forgotten - 1) })
}

// `due` adds the margin to `forgotten`. The step is `at` that time, unless working hours put it
// off.
pub data Retirement { usage: Usage, forgotten: Int, due: Int, at: Int }

pub fn Expiry.retirement(self, timing: Timing, margin: Ttl, last_check: Int) -> Retirement {
  proved require last_check % 60 == 0 and timing.allows(last_check)
  claim result.usage == @usage and result.forgotten == @forgotten
  claim @forgotten <= result.due - margin < @forgotten + 60 and result.due % 60 == 0
  claim timing.is_first_shutdown(result.at, result.due, margin, last_check) and result.at % 60 == 0
  claim result.due <= result.at and if timing.hours is :anytime { result.at == result.due }

  due = whole_minute(@forgotten + margin)
  at = timing.shutdown_time(due, margin, last_check)
  Retirement { usage: @usage, forgotten: @forgotten, due, at }
}

// When the old DNS service is due to close, if it's being left.
pub fn closing_due(timing: Timing, margin: Ttl) -> Int {
  whole_minute(timing.name_servers_forgotten() + margin)
}
