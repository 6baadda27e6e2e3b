// The machines and services that a zone's records send people to.
import addr
import ../dns/answer { ask, is_told, walk_is_answered }
import ../dns/name { Name }
import ../dns/record { Record, Ttl }
import ../dns/zone { Zone }

pub type Server = address(Text) | host(Name)

pub fn Server.text(self) -> Text {
  match self {
    :address(address) => address
    :host(name) => name.text()
  }
}

// Every machine has these addresses for itself. Takes one as `addr` writes it.
fn is_loopback(address: Str) -> Bool { address.starts_with("127.") or address == "::1" }

fn server_at(address: Str) -> List<Server> {
  if is_loopback(address) { [] } else { [:address(address)] }
}

spec fn has_address(servers: [Server], address: Text) -> Bool {
  is_loopback(address) or servers.has(:address(address))
}

// The servers that a record itself names. Nobody is sent to the name in an SOA or a PTR record.
pub fn named_by(record: Record, domain: Name) -> List<Server> {
  claim if record.value.kind is :a | :aaaa { has_address(result, record.value.text) }
  claim if record.value.kind is :cname | :alias | :mx | :srv | :ns | :https | :svcb | :naptr | :uri
      and record.value.destination() is some(target) {
    target.is_within(domain)
      or target.labels.is_empty()
      or target.is_address()
      or result.has(:host(target))
  }

  claim if record.value.uri_address() is some(address) { has_address(result, address) }
  claim every server in result { server is not :address(address) or not is_loopback(address) }

  value = record.value
  if value.kind is :a | :aaaa { return server_at(value.text) }
  if value.kind is :soa | :ptr { return [] }
  if value.uri_address() is some(address) { return server_at(address) }

  var servers: List<Server> = if value.kind is :https | :svcb { hinted(value.text) } else { [] }
  if value.destination() is some(target)
      and not target.is_within(domain)
      and not target.labels.is_empty()
      and not target.is_address() {
    servers.push(:host(target))
  }

  servers
}

// An HTTPS record can carry addresses of its own, as in "ipv4hint=192.0.2.1,192.0.2.2".
fn hinted(parameters: Str) -> List<Server> {
  var servers = List<Server>()
  for parameter in parameters.words() {
    ("ipv4hint" | "ipv6hint", some(addresses)) = parameter.cut('=') else continue
    for text in addresses.split(',') {
      servers.append(server_at("{addr.parse(text) else continue}"))
    }
  }

  servers
}

// The servers that a record names, and those that it leads to by way of other names in the zone.
pub fn behind(record: Record, zone: Zone) -> List<Server> {
  claim every server in named_by(record, zone.domain) { result.has(server) }
  claim has_all_reached(result, record, zone)

  // A name server's own addresses go out with its NS record, even if a delegation hides them.
  claim if record.value.kind is :ns and record.value.target is some(target) {
    every glue in zone.written_at(target) {
      if glue.value.kind is :a | :aaaa { has_address(result, glue.value.text) }
    }
  }

  Set.of(named_by(record, zone.domain) + reached_from(record, zone) + glue_for(record, zone)).keys()
}

fn glue_for(record: Record, zone: Zone) -> List<Server> {
  if record.value.kind is not :ns { return [] }
  addresses_at(record.value.target else return [], zone)
}

fn addresses_at(name: Name, zone: Zone) -> List<Server> {
  claim every record in zone.written_at(name) {
    if record.value.kind is :a | :aaaa { has_address(result, record.value.text) }
  }

  addresses = zone.written_at(name).filter(record => record.value.kind is :a | :aaaa)
  addresses.flat_map(record => named_by(record, zone.domain))
}

// The servers include the name's other addresses, or all that the answer about the target names.
spec fn has_all_reached(servers: [Server], record: Record, zone: Zone) -> Bool {
  if record.value.kind is :a | :aaaa {
    return every other in zone.written_at(record.name) {
      if other.value.kind is :a | :aaaa { has_address(servers, other.value.text) }
    }
  }

  if record.value.kind is not :soa | :ptr and record.value.destination() is some(target) {
    answer = ask(zone, target, :address)
    every step in answer.aliases + answer.records {
      every server in named_by(step, zone.domain) { servers.has(server) }
    }
  }
}

// Start at a record's target, and follow any number of aliases. The servers that are named by what
// you're told there are behind the record.
pub proof fn aliases_are_followed(zone: Zone, record: Record, walk: [Name], told: Record) {
  require record.value.kind is not :soa | :ptr | :a | :aaaa
  require walk.size > 0 and record.value.destination() == walk[0]
  require every i in 1..walk.size { zone.next_name(walk[i - 1], :address) == walk[i] }
  require is_told(zone, walk[walk.size - 1], told)
  require ask(zone, walk[0], :address) returns _ and behind(record, zone) returns _
  claim every server in named_by(told, zone.domain) { behind(record, zone).has(server) }

  walk_is_answered(zone, walk, told)
}

fn reached_from(record: Record, zone: Zone) -> List<Server> {
  claim has_all_reached(result, record, zone)

  if record.value.kind is :soa | :ptr { return [] }

  // A name's IPv4 and IPv6 addresses are often one machine, so each waits for the other.
  if record.value.kind is :a | :aaaa { return addresses_at(record.name, zone) }

  answer = ask(zone, record.value.destination() else return [], :address)
  (answer.aliases + answer.records).flat_map(step => named_by(step, zone.domain))
}

// A host sends all of a name's records of one kind with one TTL, which may be the longest of them.
pub fn served_ttl(record: Record, zone: Zone) -> Ttl {
  claim result >= record.ttl
  claim every other in zone.records {
    if other.name == record.name and other.value.kind == record.value.kind { result >= other.ttl }
  }

  peers = zone.written_at(record.name).filter(other => other.value.kind == record.value.kind)
  max(record.ttl, peers.max_by(peer => peer.ttl)?.ttl else 0)
}
