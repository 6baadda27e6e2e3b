// A name can keep its answers and still lose its alias. A resolver that remembers the old CNAME
// goes on following it, and gets whatever its target has now.
import ../dns/answer { outcome_of }
import ../dns/name { Name }
import ../dns/record { Record, Topic }
import ../dns/zone { Zone }
import ./changes
import ./review { Review }

// The old CNAME records that would lead to something other than their name's settled answers.
pub fn find(review: Review) -> List<Record> {
  topics = changes.topics_to_ask(review.old_zone, review.settled)
  review.asked.flat_map(name => topics.filter_map(topic => stray_at(review, name, topic)))
}

fn stray_at(review: Review, name: Name, topic: Topic) -> Record? {
  alias = try cname_for(review.old_zone, name, topic)
  target = try alias.value.target
  is_stray = outcome_of(review.settled, target, topic) != outcome_of(review.settled, name, topic)
  if is_stray { alias } else { none }
}

// A host follows an ALIAS itself, so no resolver remembers one.
fn cname_for(zone: Zone, name: Name, topic: Topic) -> Record? {
  alias = try zone.alias_for(name, topic)
  if alias.value.kind is :cname { alias } else { none }
}
