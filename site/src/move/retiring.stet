// Which old servers can go, and when. The claims here are the plan's main promise.
import ../dns/name { Name }
import ../dns/record { Record, Ttl }
import ../dns/zone { Zone, is_hosts_own }
import ./past { Past }
import ./servers { Server, behind, named_by }
import ./timing { whole_minute }

// A server, and the records that send people to it.
pub data Usage { server: Server, records: List<Record> }

// Such a server needs no step of its own, since it goes or stays with the old DNS service.
pub fn Usage.is_only_name_server(self, domain: Name) -> Bool {
  @records.all(record => is_hosts_own(record, domain))
}

// `forgotten` is when the last answer that leads to the server expires, and `due` adds the margin.
// Its step is `at` that time, unless working hours put it off.
pub data Retirement { usage: Usage, forgotten: Int, due: Int, at: Int }

// Every server that the zone sends people to, with all the records that lead there.
pub fn usages(zone: Zone) -> List<Usage> {
  claim every usage in result { is_complete(usage, zone) and is_sound(usage, zone) }
  claim every record in zone.records {
    every server in behind(record, zone) {
      any usage in result { usage.server == server }
    }
  }

  leads = zone.records.map(record => (copy record, behind(record, zone)))
  Set.of(leads.flat_map(lead => copy lead.1)).keys().map(server => {
    Usage { server, records: leads.filter(lead => lead.1.has(server)).map(lead => copy lead.0) }
  })
}

pub spec fn is_complete(usage: Usage, zone: Zone) -> Bool {
  every record in zone.records {
    if behind(record, zone).has(usage.server) { usage.records.has(record) }
  }
}

pub spec fn is_sound(usage: Usage, zone: Zone) -> Bool {
  every record in usage.records {
    zone.records.has(record) and behind(record, zone).has(usage.server)
  }
}

pub fn records_naming(server: Server, zone: Zone) -> List<Record> {
  claim every record in result { zone.records.has(record) }
  claim every record in zone.records {
    result.has(record) == named_by(record, zone.domain).has(server)
  }

  zone.records.filter(record => named_by(record, zone.domain).has(server))
}

// The server is due to go in the first minute after its last record is forgotten and the margin has
// passed.
pub spec fn is_prompt(retirement: Retirement, past: Past, margin: Int) -> Bool {
  forgotten = retirement.forgotten
  past.timing.switch <= forgotten <= retirement.due - margin < forgotten + 60
    and (forgotten == past.timing.last_old_answer()
      or not past.has_outlived_earlier(retirement.usage.server, forgotten - 1)
      or any record in retirement.usage.records { not past.is_forgotten_by(record, forgotten - 1) })
}

pub fn retire(usage: Usage, past: Past, margin: Ttl) -> Retirement {
  claim result.usage == usage and result.due % 60 == 0
  claim every record in usage.records { past.is_forgotten_by(record, result.due - margin) }
  claim every record in usage.records {
    every time: Int {
      if time >= result.forgotten { past.is_forgotten_by(record, time) }
    }
  }

  claim past.has_outlived_earlier(usage.server, result.forgotten)
  claim is_prompt(result, past, margin)

  var forgotten = max(past.timing.last_old_answer(), past.earlier_forgotten(usage.server))
  for record in usage.records { forgotten = max(forgotten, past.forgotten(record)) }

  due = whole_minute(forgotten + margin)
  Retirement { usage, forgotten, due, at: due }
}
