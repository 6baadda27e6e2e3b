// Compares two zones by the answers that they give.
import json { Json }
import ../dns/answer { Outcome, outcome_of }
import ../dns/name { Name }
import ../dns/record { Topic }
import ../dns/zone { Zone }

pub data Change { name: Name, topic: Topic, before: Outcome, after: Outcome }
pub Change is Json

// Every name that exists in either zone, or that one of them sends traffic to. Where it could
// matter, "*" is asked under each that exists, since it gets the same answer as any name there that
// neither zone has.
pub fn names_to_ask(first: Zone, second: Zone, also: [Name] = []) -> List<Name> {
  claim every name in first.names { result.has(name) }
  claim every name in second.names { result.has(name) }
  claim has_destinations(result, first) and has_destinations(result, second)

  known = first.names.keys() + second.names.keys()
  needs_stand_ins = answers_for_unlisted(first) or answers_for_unlisted(second)
  stand_ins = known
    .filter(name => needs_stand_ins and not name.is_wildcard())
    .map(name => name.wildcard_below())
  union(known + stand_ins + also, union(destinations(first), destinations(second)))
}

fn union(first: [Name], second: [Name]) -> List<Name> {
  claim every name: Name { result.has(name) == (first.has(name) or second.has(name)) }

  var names = (first + second).sorted()
  names.dedup()
  names
}

// The names include each one in the domain that a record sends mail or other traffic on to.
pub spec fn has_destinations(names: [Name], zone: Zone) -> Bool {
  every record in zone.records {
    if record.value.kind is :mx | :srv | :ns | :https | :svcb | :naptr | :uri
        and record.value.destination() is some(target) {
      names.has(target) or not target.is_within(zone.domain)
    }
  }
}

// A mail server may have only a wildcard's address, and still have to stay when that moves. An
// alias's target needs no asking, since its answers show under the alias.
fn destinations(zone: Zone) -> List<Name> {
  claim has_destinations(result, zone)

  zone.records
    .filter(record => record.value.kind is not :cname | :alias | :soa | :ptr)
    .filter_map(record => record.value.destination())
    .filter(target => target.is_within(zone.domain))
}

fn answers_for_unlisted(zone: Zone) -> Bool {
  zone.names.any(name => name.is_wildcard() or zone.delegation_of(name) is not none)
}

pub fn topics_to_ask(first: Zone, second: Zone) -> List<Topic> {
  // An alias or a delegation has no topic of its own, and shows in these.
  claim result.has(:address) and result.has(:mail)
  claim every record in first.records + second.records {
    if record.value.topic() is some(topic) { result.has(topic) }
  }

  var topics: List<Topic> = [:address, :mail, :sender_policy, :text]
  for record in first.records + second.records {
    if record.value.topic() is some(topic) { topics.push_unique(topic) }
  }

  topics
}

pub fn change_at(from: Zone, to: Zone, name: Name, topic: Topic) -> Change? {
  claim (result is none) == (outcome_of(from, name, topic) == outcome_of(to, name, topic))
  claim if result is some(change) { change.name == name and change.topic == topic }

  (before, after) = (outcome_of(from, name, topic), outcome_of(to, name, topic))
  if before == after { none } else { Change { name, topic, before, after } }
}

// `also` has more names to ask about, which neither zone need have.
pub fn between(from: Zone, to: Zone, also: [Name] = []) -> List<Change> {
  // No change is missed,
  claim every name in names_to_ask(from, to, also: also) {
    every topic in topics_to_ask(from, to) {
      if change_at(from, to, name, topic) is some(change) { result.has(change) }
    }
  }

  // and none is made up.
  claim every change in result {
    change.before == outcome_of(from, change.name, change.topic)
      and change.after == outcome_of(to, change.name, change.topic)
      and change.before != change.after
  }

  topics = topics_to_ask(from, to)
  names_to_ask(from, to, also: also).flat_map(name => changes_at(from, to, name, topics))
}

fn changes_at(from: Zone, to: Zone, name: Name, topics: [Topic]) -> List<Change> {
  claim every topic in topics {
    if change_at(from, to, name, topic) is some(change) { result.has(change) }
  }

  claim every change in result { change_at(from, to, change.name, change.topic) == change }

  topics.filter_map(topic => change_at(from, to, name, topic))
}

pub proof fn order_is_no_difference(
  domain: Name,
  listed: [record.Record],
  shuffled: [record.Record],
) {
  require every it: record.Record { listed.has(it) == shuffled.has(it) }

  // That is, neither runs out of memory.
  require Zone(domain, listed) returns _ and Zone(domain, shuffled) returns _
  claim between(Zone(domain, listed), Zone(domain, shuffled)).is_empty()

  zone.order_never_matters(domain, listed, shuffled)
}

// Returns the name that this change comes from, if it only shows through an alias that both zones
// have. It's decided there. A change of address never counts as inherited, because a name such as
// "mail" may have to stay behind when the name that it's an alias of moves.
pub fn Change.inherited_from(self, from: Zone, to: Zone) -> Name? {
  claim if result is some(target) {
    @topic is not :address
      and from.next_name(@name, @topic) == target
      and to.next_name(@name, @topic) == target
  }

  if @topic is :address { return none }
  target = try from.next_name(@name, @topic)
  if to.next_name(@name, @topic) == target { target } else { none }
}
