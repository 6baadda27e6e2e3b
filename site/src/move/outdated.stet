// The old answers that the move makes wrong, and how long they can be remembered. One of those may
// be "there's no such record".
import ../dns/answer { ask }
import ../dns/record { Record, Ttl }
import ../dns/zone { Zone }
import ./changes { Change }
import ./review { Review }
import ./servers { served_ttl }
import ./strays
import ./timing { unknown_ttl }

// The old records that could lead someone to an answer other than the settled one.
pub fn outdated_records(review: Review) -> List<Record> {
  claim every change in review.changes {
    answer = ask(review.old_zone, change.name, change.topic)
    every record in answer.aliases + answer.records { result.has(record) }
  }

  claim strays.are_all_in(result, review)

  review.changes.flat_map(change => records_behind(change, review.old_zone)) + strays.find(review)
}

// The old records that a resolver may hold in place of the new answer. An SPF policy is fetched
// together with the name's other TXT records, so those are remembered together.
fn records_behind(change: Change, zone: Zone) -> List<Record> {
  answer = ask(zone, change.name, change.topic)
  is_text = change.topic is :text | :sender_policy
  answer.aliases
    + answer.records
    + zone.records_for(answer.route.end()).filter(record => is_text and record.value.kind is :txt)
}

// How long the answer from before a change can be remembered, even if that was "no such record".
pub fn lifetime_of_old_answer(change: Change, zone: Zone) -> Ttl {
  held = records_behind(change, zone)
  longest = held.map(record => served_ttl(record, zone)).max() else 0
  if was_absent(change, held) { max(longest, absence_ttl(zone)) } else { longest }
}

pub fn any_was_absent(found: [Change], zone: Zone) -> Bool {
  found.any(change => was_absent(change, records_behind(change, zone)))
}

// Whether the old host may have said "there's no such record" to a question that now gets some
// other answer. A host looks an ALIAS up itself, and says that if the target lacks an address.
fn was_absent(change: Change, held: [Record]) -> Bool {
  if change.after is :nothing { return false }
  if change.before is :nothing { return held.all(record => record.value.kind is not :txt) }
  :found(before) = change.before else return held.any(record => record.value.kind is :alias)
  :found(after) = change.after else return true
  after.any(value => before.all(other => other.kind != value.kind))
}

// How long "there's no such record" is remembered, which the SOA record's last number sets.
pub fn absence_ttl(zone: Zone) -> Ttl {
  soa = zone.records.first_where(record => record.value.kind is :soa) else return unknown_ttl
  min(soa.ttl, Ttl.of(soa.value.numbers.last() else unknown_ttl) else unknown_ttl)
}
