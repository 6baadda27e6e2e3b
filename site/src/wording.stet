// The rules' values, in the words that the page and its downloads use for them.
import ./dns/answer { Outcome }
import ./dns/hazards { Hazard }
import ./dns/name { Name }
import ./dns/record { Record, Topic, Value }
import ./dns/zone { Zone }
import ./move/changes { Change }
import ./move/copying { Subject }
import ./move/mail/mail_steps { MailEdit }

pub fn hazard_title(hazard: Hazard) -> Str {
  match hazard {
    :alias_loop(_) => "Alias loop"
    :dead_mail(_, _) => "Mail leads nowhere"
    :dead_alias(_, _) => "Alias leads nowhere"
    :crowded_alias(_) => "Alias isn't alone"
    :several_policies(_) => "Two SPF policies"
  }
}

pub fn hazard_detail(hazard: Hazard, zone: Zone) -> Text {
  match hazard {
    :alias_loop(name) => loop_text(hazards.loop_from(zone, name) else panic("it was flagged"), zone)
    :dead_mail(owner, destination) if hazards.cut_reached(zone, destination) is not none =>
      "Mail for {owner.text()} is sent to {destination.text()}, whose name servers have no address."
    :dead_mail(owner, destination) if destination.is_address() =>
      "Mail for {owner.text()} is sent to {destination.text()}, which is an address and not a name."
    :dead_mail(owner, destination) =>
      "Mail for {owner.text()} is sent to {destination.text()}, which has no address."
    :dead_alias(owner, target) =>
      "{owner.text()} is an alias of {target.text()}, which has no answer."
    :crowded_alias(name) =>
      "{name.text()} has an alias beside other records, so hosts may answer with either."
    :several_policies(name) => "{name.text()} has more than one, and mail servers then honor none."
  }
}

pub fn hazard_lines(zone: Zone) -> List<Text> {
  hazards.find(zone).map(hazard => "{hazard_title(hazard)}: {hazard_detail(hazard, zone)}")
}

fn loop_text(names: [Name], zone: Zone) -> Text {
  names.map(name => name.relative_to(zone.domain)).join(" → ") + " never reaches an answer."
}

pub fn topic_label(topic: Topic) -> Text {
  match topic {
    :address => "Address"
    :mail => "MX"
    :sender_policy => "SPF"
    :text => "TXT"
    :other(kind) => kind.label()
  }
}

pub fn scope_label(topic: Topic?) -> Text { topic_label(topic else return "Whole name") }

pub fn subject_text(subject: Subject) -> Text {
  "{subject.name.text()} {topic_label(subject.topic else return subject.name.text())}"
}

// A value for reading on the page, without a zone file's quotes and last dots.
pub fn value_text(value: Value) -> Text {
  is_one_text = value.kind is :txt | :spf and value.strings.is_empty()
  if is_one_text and not value.text.is_empty() { return value.text }
  written = value.written()
  if value.target?.labels.is_empty() == false { written.trim_suffix(".") } else { written }
}

pub fn outcome_text(outcome: Outcome) -> Text {
  values = outcome.values().map(value => value_text(value)).join(", ")
  match outcome {
    :nothing => "no answer"
    :found(_) => values
    :outside(name) => "alias of {name.text()}"
    :delegated(_, _) => "ask {values}"
    :loops => "alias loop"
  }
}

pub fn record_text(record: Record, domain: Name) -> Text {
  line_text(record.name, record.value, domain)
}

fn line_text(name: Name, value: Value, domain: Name) -> Text {
  "{name.relative_to(domain)} {value.kind.label()} {value.written()}"
}

pub table mail_step_title(is_second: Bool) -> Str {
  false => "Change the mail records at the old host"
  true  => "Change the MX records at the old host"
}

pub fn mail_edit_text(line: MailEdit, domain: Name) -> Text {
  "{if line.is_added { "Add" } else { "Remove" }} {line_text(line.name, line.value, domain)}"
}

// What a change would mean, in a sentence. `mail_owners` have their mail delivered to its name.
pub fn headline(change: Change, mail_owners: [Name], domain: Name) -> Text {
  is_lost = change.after is :nothing | :loops
  is_new = change.before is :nothing | :loops
  if change.topic is :address and not mail_owners.is_empty() {
    mail = "Mail for {mail_owners.map(owner => owner.text()).join(" and ")}"
    if is_lost { return "{mail} would find no server at this name." }
    return "{mail} would be delivered to {if is_new { "this new address" } else { "a different server" }}."
  }

  if change.after is :loops { return "This name would be caught in a loop of aliases." }
  kind: ChangeKind = if is_lost { :lost } else if is_new { :added } else { :altered }
  sentence = plain_headline(purpose_of(change, domain), kind)
  if change.name.is_wildcard() {
    "{sentence} The * stands for any name that isn't listed."
  } else {
    sentence
  }
}

type ChangeKind = lost | added | altered
type Purpose = address | mail_apps | mail | senders | signing | mail_policy | certificates | other

fn purpose_of(change: Change, domain: Name) -> Purpose {
  if change.name.labels.has("_domainkey") { return :signing }
  if change.name.labels.has("_dmarc") { return :mail_policy }
  is_for_apps = change.name != domain
    and change.name.labels.last() is some("mail" | "autoconfig" | "autodiscover")
  match change.topic {
    :address => if is_for_apps { :mail_apps } else { :address }
    :mail => :mail
    :sender_policy => :senders
    :other(:caa) => :certificates
    else => :other
  }
}

table plain_headline(purpose: Purpose, kind: ChangeKind) -> Str {
  :address or :mail_apps | :lost    => "This name would stop leading anywhere."
  :address or :mail_apps | :added   => "This name would start to lead somewhere."
  :address               | :altered => "Visitors would be sent to a different server."
  :mail_apps             | :altered => "Mail apps would be sent to a different server."
  :mail                  | :lost    => "Mail for this name would lose its destination."
  :mail                  | :added   => "Mail for this name would get a destination."
  :mail                  | :altered => "Mail for this name would be routed differently."
  :senders               | :lost    => "Nothing would say who may send this name's mail, so it may be taken for spam."
  :senders               | _        => "The list of servers that may send this name's mail would change."
  :signing               | :lost    => "Mail that's signed with this DKIM key would fail its check."
  :signing               | :altered => "This DKIM key would change, so mail that's signed with the old one would fail its check."
  :mail_policy           | _        => "The DMARC policy for mail that fails its checks would change."
  :certificates          | _        => "The list of who may issue certificates would change."
  _                      | :lost    => "This answer would be gone."
  _                      | :added   => "This answer would be new."
  _                      | :altered => "This answer would change."
}

// A length of time in full, as in "2 d 1 h" or "5 min".
pub fn duration_text(seconds: Int) -> Text {
  parts = [
    (seconds / 86_400, "d"),
    (seconds / 3600 % 24, "h"),
    (seconds / 60 % 60, "min"),
    (seconds % 60, "s"),
  ]
  shown = parts.filter(((count, _)) => count > 0).map(((count, unit)) => "{count} {unit}")
  if shown.is_empty() { "0 s" } else { shown.join(" ") }
}

expect duration_text(90_061) == "1 d 1 h 1 min 1 s"
expect duration_text(172_800) == "2 d"
