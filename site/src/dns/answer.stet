// The answer that a zone gives to a question, once its wildcards and aliases have been followed.
import json { Json }
import ./name { Name }
import ./record { Record, Topic, Value }
import ./zone { Zone }

// What the asker ends up with. It has no TTLs and no route, since those don't change where a name
// leads. A name outside the domain can't be followed any further without asking its own servers.
pub type Outcome =
  | nothing
  | found(List<Value>)
  | outside(Name)
  | delegated(Name, List<Value>)
  | loops

pub Outcome is Json

pub fn Outcome.values(self) -> [Value] {
  if self is :found(values) | :delegated(_, values) { values } else { [] }
}

// `names` starts with the name that was asked about, and each is an alias of the next.
pub data Route { topic: Topic, names: List<Name>, is_loop: Bool } where names.size > 0

pub fn Route.end(self) -> read Name { @names[@names.size - 1] }

pub fn follow(zone: Zone, name: Name, topic: Topic) -> Route {
  claim terminates
  claim result.names[0] == name
  claim every i in 1..result.names.size {
    zone.next_name(result.names[i - 1], topic) == result.names[i]
  }

  // A route stops only where there's no alias, or where it has come back on itself.
  claim match zone.next_name(result.end(), topic) {
    some(next) => result.is_loop and result.names.has(next)
    none => not result.is_loop
  }

  var names: List<Name> = [name]
  while zone.next_name(names[names.size - 1], topic) is some(next) {
    decreases zone.records.count(record => record.value.target is some(it) and not names.has(it))

    if names.has(next) { return Route { topic, names, is_loop: true } }
    names.push(next)
  }

  Route { topic, names, is_loop: false }
}

// `aliases` are the records that were followed, and `records` those that were found at the end.
pub data Answer { route: Route, aliases: List<Record>, records: List<Record>, outcome: Outcome }

pub fn ask(zone: Zone, name: Name, topic: Topic) -> Answer {
  route = follow(zone, name, topic)
  aliases = route.names.filter_map(step => zone.alias_for(step, topic))
  (records, outcome) = conclude(zone, route, topic)
  Answer { route, aliases, records, outcome }
}

// Whether someone who asks for the name's addresses is given this record: its alias, one of its
// addresses, or one of the name servers that it's handed over to.
pub spec fn is_told(zone: Zone, name: Name, record: Record) -> Bool {
  if zone.alias_for(name, :address) is some(alias) { return record == alias }
  if not name.is_within(zone.domain) or not zone.records.has(record) { return false }
  match zone.delegation_of(name) {
    some(cut) => record.name == cut and record.value.kind is :ns
    none => record.name == zone.source_of(name) and record.value.kind is :a | :aaaa
  }
}

// An answer has all that's told at each name along its first name's aliases, even round a loop.
pub proof fn walk_is_answered(zone: Zone, walk: [Name], told: Record) {
  require walk.size > 0 and is_told(zone, walk[walk.size - 1], told)
  require every i in 1..walk.size { zone.next_name(walk[i - 1], :address) == walk[i] }
  require ask(zone, walk[0], :address) returns _

  spec answer = ask(zone, walk[0], :address)
  claim answer.aliases.has(told) or answer.records.has(told)

  stays_on_route(zone, walk, answer.route.names, walk.size - 1)
}

proof fn stays_on_route(zone: Zone, walk: [Name], route: [Name], step: Int) {
  require every i in 1..walk.size { zone.next_name(walk[i - 1], :address) == walk[i] }
  require every name in route {
    if zone.next_name(name, :address) is some(next) { route.has(next) }
  }

  require 0 <= step < walk.size and route.has(walk[0])
  claim route.has(walk[step])

  if step > 0 { stays_on_route(zone, walk, route, step - 1) }
}

pub fn outcome_of(zone: Zone, name: Name, topic: Topic) -> Outcome {
  conclude(zone, follow(zone, name, topic), topic).1
}

// The addresses that the zone gives for a name. It has none for a name in another domain.
pub fn addresses_of(zone: Zone, name: Name) -> List<Text> {
  outcome = outcome_of(zone, name, :address)
  outcome.values().filter(value => value.kind is :a | :aaaa).map(value => copy value.text)
}

pub fn mx_values(zone: Zone, name: Name) -> List<Value> {
  claim if outcome_of(zone, name, :mail) is :found(values) {
    result == values
  } else {
    result.is_empty()
  }

  :found(values) = outcome_of(zone, name, :mail) else return []
  values
}

// The destinations in a name's MX records.
pub fn mail_hosts_of(zone: Zone, name: Name) -> List<Name> {
  mx_values(zone, name).filter_map(value => value.target)
}

fn conclude(zone: Zone, route: Route, topic: Topic) -> (List<Record>, Outcome) {
  end = route.end()
  if route.is_loop { return ([], :loops) }
  if not end.is_within(zone.domain) {
    return ([], if end.is_address() { :nothing } else { :outside(end) })
  }

  if zone.delegation_of(end) is some(cut) {
    records = referral(zone, cut, end)
    return (records, :delegated(end, values_of(records)))
  }

  records = zone.records_for(end).filter(record => record.value.topic() == topic)
  (records, if records.is_empty() { :nothing } else { :found(values_of(records)) })
}

// A host refers the asker to the other name servers. The only address that it gives is such a
// server's own.
fn referral(zone: Zone, cut: Name, name: Name) -> List<Record> {
  servers = zone.written_at(cut).filter(record => record.value.kind is :ns | :ds)
  if not servers.any(record => record.value.target == name) { return servers }
  servers + zone.written_at(name).filter(record => record.value.kind is :a | :aaaa)
}

// The records are in a zone's order, so one that's repeated with another TTL is beside its twin.
fn values_of(records: [Record]) -> List<Value> {
  var values = records.map(record => record.value)
  values.dedup()
  values
}
