// Every answer that was compared, including those that are the same.
import ../dns/answer { Outcome, outcome_of }
import ../dns/name { Name }
import ../dns/record { Topic }
import ./changes { Change }
import ./review { Review }

pub table Verdict | label: Str {
  same            | "Same"
  open            | "To decide"
  intended        | "Intended"
  kept            | "Mail kept"
  inherited       | "Follows its alias"
}

pub data Finding { name: Name, topic: Topic, before: Outcome, after: Outcome, verdict: Verdict }

pub fn all(review: Review) -> List<Finding> {
  topics = changes.topics_to_ask(review.old_zone, review.settled)
  review.asked.flat_map(name => about(name, topics, review))
}

// Leaves out the topics on which neither host says more than its answer about addresses does.
pub fn about(name: Name, topics: [Topic], review: Review) -> List<Finding> {
  has_same_addresses = finding(name, :address, review).verdict is :same
  topics.map(topic => finding(name, topic, review)).filter(it => {
    if it.topic is :address { return it.before is not :nothing or it.after is not :nothing }
    it.before is :found(_)
      or it.after is :found(_)
      or (has_same_addresses and it.verdict is not :same)
  })
}

fn finding(name: Name, topic: Topic, review: Review) -> Finding {
  (before, after) =
    (outcome_of(review.old_zone, name, topic), outcome_of(review.settled, name, topic))
  Finding {
    name,
    topic,
    before,
    after,
    verdict: verdict(Change { name, topic, before, after }, review),
  }
}

fn verdict(change: Change, review: Review) -> Verdict {
  if change.before == change.after { return :same }
  if change.inherited_from(review.old_zone, review.settled) is not none { return :inherited }
  if review.kept().has(change) { return :kept }
  if review.decisions.intended.has(change) { :intended } else { :open }
}
