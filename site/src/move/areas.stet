// Whom a difference would affect, so that the mail can be put first, and kept.
import ../dns/name { Name }
import ../dns/zone { Zone }
import ./copying { Subject }

pub table Area | title: Str                    | hint: Str {
  mail         | "Email"                       | "When these are wrong, nobody sees an error. The mail just stops."
  web          | "Websites and apps"           | "Where visitors are sent."
  other        | "Everything else"             | "Proofs of ownership, certificates and other services."
  unlisted     | "Names that neither list has" | "A wildcard or a delegation answers for these at one host, and not in the same way at the other."
}

const mail_labels: List<Text> = [
  "mail", "smtp", "imap", "pop", "pop3", "webmail", "autoconfig", "autodiscover", "mta-sts",
  "_domainkey", "_dmarc", "_mta-sts", "_autodiscover",
  "_imap", "_imaps", "_pop3", "_pop3s", "_smtp", "_smtps", "_submission", "_submissions",
]

pub fn area_between(subject: Subject, old_zone: Zone, new_zone: Zone) -> Area {
  name = subject.name
  carries_mail = not (mail_sent_to(subject, old_zone) + mail_sent_to(subject, new_zone)).is_empty()
  is_listed = not (old_zone.written_at(name).is_empty() and new_zone.written_at(name).is_empty())
  if not is_listed and not carries_mail { return :unlisted }

  own_labels = name.labels[old_zone.domain.labels.size..]
  if carries_mail
      or subject.topic is some(:mail | :sender_policy)
      or own_labels.any(it => mail_labels.has(it)) {
    return :mail
  }

  is_service = own_labels.any(label => label.starts_with("_"))
  if subject.topic is none | some(:address | :other(:https)) and not is_service {
    :web
  } else {
    :other
  }
}

// The names whose mail this zone delivers to the subject's address.
pub fn mail_sent_to(subject: Subject, zone: Zone) -> List<Name> {
  if subject.topic is not (none | some(:address)) { return [] }
  var owners = List<Name>()
  for record in zone.records {
    if record.value.kind is :mx and record.value.target == subject.name {
      owners.push_unique(record.name)
    }
  }

  owners
}
