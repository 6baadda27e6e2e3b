// What the page shows of a difference, and what it offers to do about it.
import ../dns/record { Record }
import ./areas { Area, area_between }
import ./changes { Change }
import ./comparing { Difference }
import ./copying { Subject }
import ./review { Review }

pub fn area_of(subject: Subject, review: Review) -> Area {
  if review.own_name() == subject.name {
    :mail
  } else {
    area_between(subject, review.old_zone, review.new_zone)
  }
}

// The changes to show for a difference. Once a copy has dealt with it, those are the ones avoided.
pub fn shown_changes(difference: Difference) -> [Change] {
  if is_avoided(difference) { difference.pasted } else { difference.remaining }
}

pub fn is_avoided(difference: Difference) -> Bool {
  if difference.status is :kept { return not difference.pasted.is_empty() }
  difference.status is :mended | :decided(:copied | :kept_both)
}

// Such a copy is nobody's decision, so a second press can't take it back.
pub fn is_copied_for_mail(difference: Difference, review: Review) -> Bool {
  difference.status == :decided(:copied)
    and review.decisions.copies.all(it => it.restoration.subject != difference.subject)
}

// Old and new values can stand side by side if each is a separate permission or proof. A name with
// an underscore holds one key or policy, which a second would spoil.
pub fn can_keep_both(difference: Difference) -> Bool {
  subject = difference.subject
  if subject.topic is not some(:text | :other(:caa)) { return false }
  if subject.name.labels.any(label => label.starts_with("_")) { return false }
  [change] = difference.pasted else return false
  (:found(before), :found(after)) = (change.before, change.after) else return false
  before.any(value => not after.has(value)) and after.any(value => not before.has(value))
}

// The records that a copy has put in the settled zone.
pub fn copied_records(subject: Subject, review: Review) -> List<Record> {
  review.settled.written_at(subject.name).filter(record => subject.covers(record))
}

// Whether an old alias had to be written out, because its target has changed.
pub fn is_pinned(subject: Subject, review: Review) -> Bool {
  if subject.topic is not (none | some(:address)) { return false }
  old_target = review.old_zone.next_name(subject.name, :address)
  old_target is not none and review.settled.next_name(subject.name, :address) != old_target
}
