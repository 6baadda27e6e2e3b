// What has been given out before the switch, and when the last resolver forgets each record of it.
import json { Json }
import ../dns/record { Record }
import ../dns/zone { Zone, is_hosts_own }
import ./servers { Server, named_by, served_ttl }
import ./timing { Due, Timing }

// A record that's no longer settled, but that an earlier switch may have put into service. It's
// given out until the next one.
pub data Served { record: Record, since: Due }
pub Served is Json

// What the old host was serving, the records whose TTLs were lowered there at the start, and those,
// such as aliases, that were removed then. Only a move that's switched again has any `earlier`.
pub data Past {
  zone: Zone,
  timing: Timing,
  lowered: List<Record>,
  removed: List<Record>,
  earlier: List<Served>,
}

// Whenever a resolver could have been given the record, it has forgotten it by this time.
pub spec fn Past.is_forgotten_by(self, record: Record, time: Int) -> Bool {
  (every asked_at: Int {
    if asked_at <= (if @removed.has(record) { @timing.start } else { @timing.last_old_answer() }) {
      @timing.expiry(asked_at, served_ttl(record, @zone), @lowered.has(record)) <= time
    }
  })
    // The registry hands out a domain's name servers too.
    and if is_hosts_own(record, @zone.domain) { @timing.name_servers_forgotten() <= time }
}

pub fn Past.forgotten(self, record: Record) -> Int {
  claim every time: Int {
    if time >= result { @is_forgotten_by(record, time) }
  }

  claim not @is_forgotten_by(record, result - 1)

  ttl = served_ttl(record, @zone)

  // Someone who asks at the start is given the whole of the old TTL.
  prove @timing.expiry(@timing.start, ttl, @lowered.has(record)) == @timing.start + ttl
  by_ttl = if @removed.has(record) {
    @timing.start + ttl
  } else {
    @timing.forgotten(ttl, is_lowered: @lowered.has(record))
  }

  if is_hosts_own(record, @zone.domain) {
    max(by_ttl, @timing.name_servers_forgotten())
  } else {
    by_ttl
  }
}

// Lowering TTLs at the start doesn't reach a record that's only put into service after that.
fn Past.is_lowered(self, served: Served) -> Bool {
  (name, kind) = (served.record.name, served.record.value.kind)
  served.since < @timing.start and @lowered.any(it => it.name == name and it.value.kind == kind)
}

// Whoever an earlier switch's records sent to the server has forgotten them by this time.
pub spec fn Past.has_outlived_earlier(self, server: Server, time: Int) -> Bool {
  every served in @earlier {
    if named_by(served.record, @zone.domain).has(server) {
      every asked_at: Int {
        if asked_at <= @timing.switch {
          @timing.expiry(asked_at, served.record.ttl, @is_lowered(served)) <= time
        }
      }
    }
  }
}

pub fn Past.earlier_forgotten(self, server: Server) -> Int {
  claim every time: Int {
    if time >= result { @has_outlived_earlier(server, time) }
  }

  claim result == @timing.switch or not @has_outlived_earlier(server, result - 1)

  var latest = @timing.switch
  for served in @earlier {
    invariant latest == @timing.switch or not @has_outlived_earlier(server, latest - 1)

    if named_by(served.record, @zone.domain).has(server) {
      (ttl, is_lowered) = (served.record.ttl, @is_lowered(served))
      forgotten = @timing.forgotten_after(@timing.switch, ttl, is_lowered)

      // Someone who asks at the start, or at the switch, remembers it for longest.
      prove forgotten == max(
        @timing.expiry(@timing.start, ttl, is_lowered),
        @timing.expiry(@timing.switch, ttl, is_lowered),
      )
      latest = max(latest, forgotten)
    }
  }

  latest
}
