// What's wrong with a zone by itself, whatever the other zone says.
import ./answer { follow, outcome_of }
import ./name { Name }
import ./record { Record, Topic }
import ./services { is_trapped }
import ./zone { Zone, source_answers_alike }

pub type Hazard =
  | alias_loop(Name)
  | dead_mail(owner: Name, destination: Name)
  | dead_alias(owner: Name, target: Name)
  | crowded_alias(Name)
  | several_policies(Name)

pub fn find(zone: Zone) -> List<Hazard> {
  claim every record in zone.records {
    if is_caught(zone, record.name) { result.has(:alias_loop(record.name)) }
  }

  claim every record in zone.records {
    if record.value.kind is :mx and record.value.target is some(destination) {
      if finds_no_address(zone, destination) or is_stranded(zone, destination) {
        result.has(:dead_mail(record.name, destination))
      }
    }
  }

  claim every hazard in result { is_warranted(hazard, zone) }

  var found = List<Hazard>()
  for record in zone.records {
    if loop_from(zone, record.name) is not none { found.push_unique(:alias_loop(record.name)) }
    if dead_end(zone, record) is some(hazard) { found.push_unique(hazard) }
    if clash(zone, record) is some(hazard) { found.push_unique(hazard) }
  }

  found
}

// Whether the zone really has what a flag says it has.
spec fn is_warranted(hazard: Hazard, zone: Zone) -> Bool {
  opaque

  match hazard {
    :alias_loop(name) => is_caught(zone, name)
    :dead_mail(owner, destination) => (finds_no_address(zone, destination)
        or is_stranded(zone, destination))
      and any mx in zone.records {
        mx.name == owner and mx.value.kind is :mx and mx.value.target == destination
      }
    :dead_alias(owner, target) => (lacks_address(zone, target) or finds_no_address(zone, target))
      and any alias in zone.records {
        alias.name == owner and alias.value.redirect(:address) == target
      }
    :crowded_alias(name) => any alias in zone.records {
      alias.name == name
        and alias.value.kind is :cname | :alias
        and any other in zone.records { other.name == name and other.value != alias.value }
    }
    :several_policies(name) => any first in zone.records {
      any second in zone.records {
        is_policy_of(name, first) and is_policy_of(name, second) and first.value != second.value
      }
    }
  }
}

// It's handed over to one of some delegations that could only be found through each other.
spec fn is_stranded(zone: Zone, name: Name) -> Bool {
  opaque

  cut_reached(zone, name) is some(cut)
    and any cuts: Set<Name> { cuts.has(cut) and are_shut_in(zone, cuts) }
}

// None of their name servers has glue, and each one's address is missing or could only be had from
// one of these same delegations.
spec fn are_shut_in(zone: Zone, cuts: Set<Name>) -> Bool {
  every record in zone.records {
    if cuts.has(record.name) and record.value.kind is :ns and record.value.target is some(server) {
      (every glue in zone.written_at(server) { glue.value.kind is not :a | :aaaa })
        and (finds_no_address(zone, server)
          or (cut_reached(zone, server) is some(other) and cuts.has(other)))
    }
  }
}

// The delegation at which the name's aliases end, if any.
pub fn cut_reached(zone: Zone, name: Name) -> Name? {
  claim match outcome_of(zone, name, :address) {
    :delegated(end, _) => result is not none and result == zone.delegation_of(end)
    else => result is none
  }

  route = follow(zone, name, :address)
  if route.is_loop or not route.end().is_within(zone.domain) { return none }
  zone.delegation_of(route.end())
}

// Its aliases go round for ever, or end at a name that lacks an address.
spec fn finds_no_address(zone: Zone, name: Name) -> Bool {
  opaque

  route = follow(zone, name, :address)
  route.is_loop or lacks_address(zone, route.end())
}

// Nobody answers for the name, or this host does and has no address or alias there.
spec fn lacks_address(zone: Zone, name: Name) -> Bool {
  if not name.is_within(zone.domain) { return name.is_address() }
  zone.delegation_of(name) is none and every record in zone.records_for(name) {
    record.value.topic() != :address and record.value.redirect(:address) is none
  }
}

spec fn is_policy_of(name: Name, record: Record) -> Bool {
  record.name == name and record.value.topic() == :sender_policy
}

// An ALIAS only redirects questions about addresses, so those can take another route than the rest.
// So can those about HTTPS and SVCB records.
spec fn is_caught(zone: Zone, name: Name) -> Bool {
  opaque

  follow(zone, name, :address).is_loop
    or follow(zone, name, :mail).is_loop
    or is_trapped(zone, name, :https)
    or is_trapped(zone, name, :svcb)
}

// Returns the names that a loop is reached by, ending with the first that's repeated.
pub fn loop_from(zone: Zone, name: Name) -> List<Name>? {
  claim (result is not none) == is_caught(zone, name)

  route_round(zone, name, :address)
    else route_round(zone, name, :mail)
    else services.loop_from(zone, name, :https)
    else services.loop_from(zone, name, :svcb)
}

fn route_round(zone: Zone, name: Name, topic: Topic) -> List<Name>? {
  route = follow(zone, name, topic)
  if route.is_loop { route.names + [try zone.next_name(route.end(), topic)] } else { none }
}

fn leads_nowhere(zone: Zone, destination: Name) -> Bool {
  claim result == (finds_no_address(zone, destination) or is_stranded(zone, destination))

  cut = cut_reached(zone, destination) else return has_no_address(zone, destination)
  is_shut_in(zone, cut)
}

fn has_no_address(zone: Zone, name: Name) -> Bool {
  claim result == finds_no_address(zone, name)

  outcome_of(zone, name, :address) is :nothing | :loops
}

// Gathers the delegations that this one depends on, and stops if one of them can be got into.
fn is_shut_in(zone: Zone, cut: Name) -> Bool {
  claim result == any cuts: Set<Name> { cuts.has(cut) and are_shut_in(zone, cuts) }

  var needed = Set.of([copy cut])
  loop {
    invariant needed.has(cut)
    invariant every cuts: Set<Name> {
      if cuts.has(cut) and are_shut_in(zone, cuts) {
        every it: Name {
          if needed.has(it) { cuts.has(it) }
        }
      }
    }

    others = cuts_needed(zone, needed) else return false
    needed.add(others.first_where(other => not needed.has(other)) else return true)
  }
}

// The delegations in which these ones' name servers could be looked up. Returns none if one of
// those servers can be found without any.
fn cuts_needed(zone: Zone, cuts: Set<Name>) -> List<Name>? {
  claim are_shut_in(zone, cuts) == (result is some(others) and others.all(it => cuts.has(it)))
  claim every wider: Set<Name> {
    if are_shut_in(zone, wider)
        and (every it: Name {
          if cuts.has(it) { wider.has(it) }
        }) {
      result is some(others) and others.all(it => wider.has(it))
    }
  }

  var others = List<Name>()
  for record in zone.records {
    if record.value.kind is not :ns or not cuts.has(record.name) { continue }
    server = record.value.target else continue
    if zone.written_at(server).any(glue => glue.value.kind is :a | :aaaa) { return none }
    if not has_no_address(zone, server) { others.push(try cut_reached(zone, server)) }
  }

  others
}

fn dead_end(zone: Zone, record: Record) -> Hazard? {
  claim if zone.records.has(record) and result is some(hazard) { is_warranted(hazard, zone) }
  claim if record.value.kind is :mx and record.value.target is some(destination) {
    if finds_no_address(zone, destination) or is_stranded(zone, destination) {
      result == :dead_mail(record.name, destination)
    }
  }

  target = try record.value.target
  match record.value.kind {
    :mx if leads_nowhere(zone, target) => :dead_mail(record.name, target)
    :cname if is_missing(zone, target) => :dead_alias(record.name, target)
    :alias if outcome_of(zone, target, :address) is :nothing => :dead_alias(record.name, target)
    else => none
  }
}

fn is_missing(zone: Zone, name: Name) -> Bool {
  if not name.is_within(zone.domain) { return name.is_address() }
  zone.delegation_of(name) is none and zone.records_for(name).is_empty()
}

fn clash(zone: Zone, record: Record) -> Hazard? {
  claim if zone.records.has(record) and result is some(hazard) { is_warranted(hazard, zone) }

  others = zone.written_at(record.name).filter(other => other.value != record.value)
  shares_topic = others.any(other => other.value.topic() == record.value.topic())
  match record.value.kind {
    :cname if not others.is_empty() => :crowded_alias(record.name)
    :alias if shares_topic => :crowded_alias(record.name)
    :txt if shares_topic and record.value.topic() == :sender_policy =>
      :several_policies(record.name)
    else => none
  }
}

// Take any names, each of which is an alias of one of the others or of itself, so that nobody who
// asks about them can get out. Every one of them that has a record is flagged.
pub proof fn every_loop_is_flagged(zone: Zone, trap: [Name], topic: Topic, record: Record) {
  require every name in trap { zone.next_name(name, topic) is some(next) and trap.has(next) }
  require zone.records.has(record) and trap.has(record.name)
  require loop_from(zone, record.name) returns _  // That is, it doesn't run out of memory.
  claim find(zone).has(:alias_loop(record.name))

  // Every topic but addresses takes the same route as mail does.
  asked: Topic = if topic is :address { :address } else { :mail }
  route = follow(zone, record.name, asked)
  stays_trapped(zone, trap, asked, route.names, route.names.size - 1)
}

// A name in such a trap may have no record, but then the wildcard that answers for it is flagged.
pub proof fn wildcard_loops_are_flagged(
  zone: Zone,
  trap: [Name],
  topic: Topic,
  name: Name,
  alias: Record,
) {
  require every caught in trap {
    zone.next_name(caught, topic) is some(next) and trap.has(next)
  }

  require trap.has(name) and zone.alias_for(name, topic) == alias
  require loop_from(zone, alias.name) returns _ and zone.next_name(alias.name, topic) returns _
  claim find(zone).has(:alias_loop(alias.name))

  source_answers_alike(zone, name, alias)
  every_loop_is_flagged(zone, trap + [alias.name], topic, alias)
}

proof fn stays_trapped(zone: Zone, trap: [Name], topic: Topic, names: [Name], step: Int) {
  require every name in trap { zone.next_name(name, topic) is some(next) and trap.has(next) }
  require every i in 1..names.size { zone.next_name(names[i - 1], topic) == names[i] }
  require 0 <= step < names.size and trap.has(names[0])
  claim trap.has(names[step])

  if step > 0 { stays_trapped(zone, trap, topic, names, step - 1) }
}

// If a mail destination isn't flagged, its aliases end at a name that other servers answer for, or
// at one for which the zone really has an address.
pub proof fn unflagged_mail_arrives(zone: Zone, mx: Record, destination: Name) {
  require zone.records.has(mx) and mx.value.kind is :mx and mx.value.target == destination
  require not find(zone).has(:dead_mail(mx.name, destination))

  spec route = follow(zone, destination, :address)
  claim zone.next_name(route.end(), :address) is none
  claim route.end().is_within(zone.domain) or not route.end().is_address()
  claim not route.end().is_within(zone.domain)
    or zone.delegation_of(route.end()) is not none
    or any record in zone.records {
      record.name == zone.source_of(route.end()) and record.value.topic() == :address
    }
}
