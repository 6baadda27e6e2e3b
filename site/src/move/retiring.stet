// Which old servers can go, and when. The claims here are the plan's main promise.
import json { Json }
import ../dns/name { Name }
import ../dns/record { Record, Ttl }
import ../dns/zone { Zone, is_hosts_own }
import ./plan { Due }
import ./servers { Server, behind, named_by, served_ttl }
import ./timing { Timing, whole_minute }

// A server, and the records that send people to it.
pub data Usage { server: Server, records: List<Record> }

// Such a server needs no step of its own, since it goes or stays with the old DNS service.
pub fn Usage.is_only_name_server(self, domain: Name) -> Bool {
  @records.all(record => is_hosts_own(record, domain))
}

// `forgotten` is when the last answer that leads to the server expires, and `due` adds the margin.
// Its step is `at` that time, unless working hours put it off.
pub data Retirement { usage: Usage, forgotten: Int, due: Int, at: Int }

// Every server that the zone sends people to, with all the records that lead there.
pub fn usages(zone: Zone) -> List<Usage> {
  claim every usage in result { is_complete(usage, zone) and is_sound(usage, zone) }
  claim every record in zone.records {
    every server in behind(record, zone) {
      any usage in result { usage.server == server }
    }
  }

  leads = zone.records.map(record => (copy record, behind(record, zone)))
  Set.of(leads.flat_map(lead => copy lead.1)).keys().map(server => {
    Usage { server, records: leads.filter(lead => lead.1.has(server)).map(lead => copy lead.0) }
  })
}

pub spec fn is_complete(usage: Usage, zone: Zone) -> Bool {
  every record in zone.records {
    if behind(record, zone).has(usage.server) { usage.records.has(record) }
  }
}

pub spec fn is_sound(usage: Usage, zone: Zone) -> Bool {
  every record in usage.records {
    zone.records.has(record) and behind(record, zone).has(usage.server)
  }
}

pub fn records_naming(server: Server, zone: Zone) -> List<Record> {
  claim every record in result { zone.records.has(record) }
  claim every record in zone.records {
    result.has(record) == named_by(record, zone.domain).has(server)
  }

  zone.records.filter(record => named_by(record, zone.domain).has(server))
}

// A record that's no longer settled, but that an earlier switch may have put into service. It's
// given out until the next one.
pub data Served { record: Record, since: Due }
pub Served is Json

// What the old host was serving, the records whose TTLs were lowered there at the start, and those,
// such as aliases, that were removed then. Only a move that's switched again has any `earlier`.
pub data Past {
  zone: Zone,
  timing: Timing,
  lowered: List<Record>,
  removed: List<Record>,
  earlier: List<Served>,
}

// Whenever a resolver could have been given the record, it has forgotten it by this time.
pub spec fn Past.is_forgotten_by(self, record: Record, time: Int) -> Bool {
  (every asked_at: Int {
    if asked_at <= (if @removed.has(record) { @timing.start } else { @timing.last_old_answer() }) {
      @timing.expiry(asked_at, served_ttl(record, @zone), @lowered.has(record)) <= time
    }
  })
    // The registry hands out a domain's name servers too.
    and if is_hosts_own(record, @zone.domain) { @timing.name_servers_forgotten() <= time }
}

pub fn Past.forgotten(self, record: Record) -> Int {
  claim every time: Int {
    if time >= result { @is_forgotten_by(record, time) }
  }

  claim not @is_forgotten_by(record, result - 1)

  ttl = served_ttl(record, @zone)

  // Someone who asks at the start is given the whole of the old TTL.
  prove @timing.expiry(@timing.start, ttl, @lowered.has(record)) == @timing.start + ttl
  by_ttl = if @removed.has(record) {
    @timing.start + ttl
  } else {
    @timing.forgotten(ttl, is_lowered: @lowered.has(record))
  }

  if is_hosts_own(record, @zone.domain) {
    max(by_ttl, @timing.name_servers_forgotten())
  } else {
    by_ttl
  }
}

// Lowering TTLs at the start doesn't reach a record that's only put into service after that.
fn Past.is_lowered(self, served: Served) -> Bool {
  (name, kind) = (served.record.name, served.record.value.kind)
  served.since < @timing.start and @lowered.any(it => it.name == name and it.value.kind == kind)
}

// Whoever an earlier switch's records sent to the server has forgotten them by this time.
pub spec fn Past.has_outlived_earlier(self, server: Server, time: Int) -> Bool {
  every served in @earlier {
    if named_by(served.record, @zone.domain).has(server) {
      every asked_at: Int {
        if asked_at <= @timing.switch {
          @timing.expiry(asked_at, served.record.ttl, @is_lowered(served)) <= time
        }
      }
    }
  }
}

fn Past.earlier_forgotten(self, server: Server) -> Int {
  claim every time: Int {
    if time >= result { @has_outlived_earlier(server, time) }
  }

  claim result == @timing.switch or not @has_outlived_earlier(server, result - 1)

  var latest = @timing.switch
  for served in @earlier {
    invariant latest == @timing.switch or not @has_outlived_earlier(server, latest - 1)

    if named_by(served.record, @zone.domain).has(server) {
      (ttl, is_lowered) = (served.record.ttl, @is_lowered(served))
      forgotten = @timing.forgotten_after(@timing.switch, ttl, is_lowered)

      // Someone who asks at the start, or at the switch, remembers it for longest.
      prove forgotten == max(
        @timing.expiry(@timing.start, ttl, is_lowered),
        @timing.expiry(@timing.switch, ttl, is_lowered),
      )
      latest = max(latest, forgotten)
    }
  }

  latest
}

// The server is due to go in the first minute after its last record is forgotten and the margin has
// passed.
pub spec fn Past.is_prompt(self, retirement: Retirement, margin: Int) -> Bool {
  forgotten = retirement.forgotten
  @timing.switch <= forgotten <= retirement.due - margin < forgotten + 60
    and (forgotten == @timing.last_old_answer()
      or not @has_outlived_earlier(retirement.usage.server, forgotten - 1)
      or any record in retirement.usage.records { not @is_forgotten_by(record, forgotten - 1) })
}

pub fn Past.retire(self, usage: Usage, margin: Ttl) -> Retirement {
  claim result.usage == usage and result.due % 60 == 0
  claim every record in usage.records { @is_forgotten_by(record, result.due - margin) }
  claim every record in usage.records {
    every time: Int {
      if time >= result.forgotten { @is_forgotten_by(record, time) }
    }
  }

  claim @has_outlived_earlier(usage.server, result.forgotten)
  claim @is_prompt(result, margin)

  var forgotten = max(@timing.last_old_answer(), @earlier_forgotten(usage.server))
  for record in usage.records { forgotten = max(forgotten, @forgotten(record)) }

  due = whole_minute(forgotten + margin)
  Retirement { usage, forgotten, due, at: due }
}
