// Whom a difference would affect, so that the page can say so and put the mail first.
import ../dns/name { Name }
import ../dns/record { Record }
import ../dns/zone { Zone }
import ./changes { Change }
import ./copying { Subject }
import ./review { Difference, Review }

pub table Area | title: Str                    | hint: Str {
  mail         | "Email"                       | "When these are wrong, nobody sees an error. The mail just stops."
  web          | "Websites and apps"           | "Where visitors are sent."
  other        | "Everything else"             | "Proofs of ownership, certificates and other services."
  unlisted     | "Names that neither list has" | "A wildcard or a delegation answers for these at one host, and not in the same way at the other."
}

const mail_labels: List<Text> = [
  "mail", "smtp", "imap", "pop", "pop3", "webmail", "autoconfig", "autodiscover", "mta-sts",
  "_domainkey", "_dmarc", "_mta-sts", "_autodiscover",
  "_imap", "_imaps", "_pop3", "_pop3s", "_smtp", "_smtps", "_submission", "_submissions",
]

pub fn area_of(subject: Subject, review: Review) -> Area {
  if review.own_name == subject.name {
    :mail
  } else {
    area_between(subject, review.old_zone, review.new_zone)
  }
}

pub fn area_between(subject: Subject, old_zone: Zone, new_zone: Zone) -> Area {
  name = subject.name
  carries_mail = not (mail_sent_to(subject, old_zone) + mail_sent_to(subject, new_zone)).is_empty()
  is_listed = not (old_zone.written_at(name).is_empty() and new_zone.written_at(name).is_empty())
  if not is_listed and not carries_mail { return :unlisted }

  own_labels = name.labels[old_zone.domain.labels.size..]
  if carries_mail
      or subject.topic is some(:mail | :sender_policy)
      or own_labels.any(it => mail_labels.has(it)) {
    return :mail
  }

  is_service = own_labels.any(label => label.starts_with("_"))
  if subject.topic is none | some(:address | :other(:https)) and not is_service {
    :web
  } else {
    :other
  }
}

// The names whose mail this zone delivers to the subject's address.
pub fn mail_sent_to(subject: Subject, zone: Zone) -> List<Name> {
  if subject.topic is not (none | some(:address)) { return [] }
  var owners = List<Name>()
  for record in zone.records {
    if record.value.kind is :mx and record.value.target == subject.name {
      owners.push_unique(record.name)
    }
  }

  owners
}

// The changes to show for a difference. Once a copy has dealt with it, those are the ones avoided.
pub fn shown_changes(difference: Difference) -> [Change] {
  if is_avoided(difference) { difference.pasted } else { difference.remaining }
}

pub fn is_avoided(difference: Difference) -> Bool {
  if difference.status is :kept { return not difference.pasted.is_empty() }
  difference.status is :mended | :decided(:copied | :kept_both)
}

// Such a copy is nobody's decision, so a second press can't take it back.
pub fn is_copied_for_mail(difference: Difference, review: Review) -> Bool {
  difference.status == :decided(:copied)
    and review.decisions.copies.all(it => it.restoration.subject != difference.subject)
}

// Old and new values can stand side by side if each is a separate permission or proof. A name with
// an underscore holds one key or policy, which a second would spoil.
pub fn can_keep_both(difference: Difference) -> Bool {
  subject = difference.subject
  if subject.topic is not some(:text | :other(:caa)) { return false }
  if subject.name.labels.any(label => label.starts_with("_")) { return false }
  [change] = difference.pasted else return false
  (:found(before), :found(after)) = (change.before, change.after) else return false
  before.any(value => not after.has(value)) and after.any(value => not before.has(value))
}

// The records that a copy has put in the settled zone.
pub fn copied_records(subject: Subject, review: Review) -> List<Record> {
  review.settled.written_at(subject.name).filter(record => subject.covers(record))
}

// Whether an old alias had to be written out, because its target has changed.
pub fn is_pinned(subject: Subject, review: Review) -> Bool {
  if subject.topic is not (none | some(:address)) { return false }
  old_target = review.old_zone.next_name(subject.name, :address)
  old_target is not none and review.settled.next_name(subject.name, :address) != old_target
}
