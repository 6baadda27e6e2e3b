// A name can keep its answers and still lose its alias. A resolver that remembers the old CNAME
// goes on following it, and gets whatever its target has now.
import ../dns/answer { outcome_of }
import ../dns/name { Name }
import ../dns/record { Record, Topic }
import ../dns/zone { Zone }
import ./changes
import ./review { Review }

// The old CNAME records that would lead to something other than their name's settled answers.
pub fn find(review: Review) -> List<Record> {
  claim are_all_in(result, review)

  topics = changes.topics_to_ask(review.old_zone, review.settled)

  // A loop can run through a target that only a wildcard answers for.
  targets = (review.old_zone.records + review.settled.records)
    .filter(record => record.value.kind is :cname)
    .filter_map(record => record.value.target)
  names = review.asked + targets.filter(target => not review.old_zone.names.has(target))
  names.flat_map(name => topics.filter_map(topic => stray_at(review, name, topic)))
}

// The records include every old alias that misleads. Those that only make a loop are left to tests.
pub spec fn are_all_in(records: [Record], review: Review) -> Bool {
  every name in review.asked {
    every topic in changes.topics_to_ask(review.old_zone, review.settled) {
      if review.old_zone.alias_for(name, topic) is some(alias)
          and misleads(alias, name, topic, review.settled) {
        records.has(alias) and review.old_zone.records.has(alias)
      }
    }
  }
}

// Someone who remembers that the name has this CNAME, and asks afresh about its target, doesn't get
// the name's settled answer.
pub spec fn misleads(alias: Record, name: Name, topic: Topic, settled: Zone) -> Bool {
  alias.value.kind is :cname
    and alias.value.target is some(target)
    and outcome_of(settled, target, topic) != outcome_of(settled, name, topic)
}

fn stray_at(review: Review, name: Name, topic: Topic) -> Record? {
  alias = try cname_for(review.old_zone, name, topic)
  target = try alias.value.target
  settled = outcome_of(review.settled, name, topic)
  if outcome_of(review.settled, target, topic) != settled { return alias }

  is_kept = cname_for(review.settled, name, topic)?.value.target == target
  if is_kept or settled is :loops { return none }
  if can_reach(review, target, name, topic) { alias } else { none }
}

// Whether a resolver could get from one name to the other, by any mix of old and settled aliases.
fn can_reach(review: Review, from: Name, to: Name, topic: Topic) -> Bool {
  var seen = Set<Name>(), waiting: List<Name> = [from]
  while waiting.pop() is some(name) {
    if name == to { return true }
    if seen.has(name) { continue }
    seen.add(name)
    aliases = [cname_for(review.old_zone, name, topic), cname_for(review.settled, name, topic)]
    waiting.append(aliases.filter_map(alias => alias?.value.target))
  }

  false
}

// A host follows an ALIAS itself, so no resolver remembers one.
fn cname_for(zone: Zone, name: Name, topic: Topic) -> Record? {
  alias = try zone.alias_for(name, topic)
  if alias.value.kind is :cname { alias } else { none }
}
