// A slow and plain DNS host, written from RFC 1034 (section 4.3.2) and RFC 4592. It works on bare
// records and calls nothing of Zone's, so that a slip there can't be in both.
import ../helpers { domain }
import ./name { Name }
import ./record { Kind, Record, Value }

// A referral has the records at the delegation, and a match has those that speak for the name.
pub type Reply = outside | referral(List<Record>) | matched(List<Record>)

// Walks down from the domain a label at a time, and tries the wildcard where there's no such label.
pub fn look_up(records: [Record], name: Name) -> Reply {
  var node = domain().labels
  for label in name.labels.strip_prefix(domain().labels) else return :outside {
    exists = records.any(record => record.name.labels.starts_with(node + [copy label]))
    node.push(if exists { label } else { "*" })
    here = records.filter(record => record.name.labels == node)
    if here.any(record => record.value.kind is :ns) { return :referral(here) }
    if not exists { break }
  }

  :matched(records.filter(record => record.name.labels == node))
}

// The alias that's followed for this kind of record. Of several, it's the first in sorted order.
pub fn alias_among(records: [Record], kind: Kind) -> Record? {
  aliases = records.filter(record => record.value.kind is :alias and kind is :a | :aaaa)
  followed = if aliases.is_empty() {
    records.filter(it => it.value.kind is :cname)
  } else {
    aliases
  }

  followed.min_by(record => record.value.target else domain())
}

// Where a name's aliases end, and what the host says there. It's none if they never do.
pub fn resolve(records: [Record], name: Name, kind: Kind) -> (Name, Reply)? {
  var current = name
  for _ in 0..=records.size {
    reply = look_up(records, current)
    :matched(here) = reply else return (current, reply)
    current = alias_among(here, kind)?.value.target else return (current, reply)
  }

  none
}

// Whether a client that asks for HTTPS or SVCB records could be sent on for ever (RFC 9460). With
// more steps than there are records, it has taken one of them twice.
pub fn can_circle(records: [Record], name: Name, kind: Kind) -> Bool {
  var reached: List<Name> = [name]
  for _ in 0..=records.size {
    reached = Set.of(reached.flat_map(it => service_targets(records, it, kind))).keys()
  }

  not reached.is_empty()
}

fn service_targets(records: [Record], name: Name, kind: Kind) -> List<Name> {
  :matched(here) = look_up(records, name) else return []
  if alias_among(here, kind)?.value.target is some(target) { return [target] }
  here
    .filter(record => record.value.kind == kind and record.value.numbers == [0])
    .filter_map(record => record.value.target)
    .filter(target => target.text() != ".")
}

// These zones are all wildcards, delegations and aliases, among names that often nest.
table Label | text: Str {
  a         | "a"
  b         | "b"
  star      | "*"
}

data Path { top: Label?, middle: Label?, bottom: Label? }

fn Path.name(self) -> Name {
  Name { labels: domain().labels + [@top, @middle, @bottom].filter_map(it => "{try it?.text}") }
}

table Service    | kind: Kind | priority: Int {
  https_alias    | :https     | 0
  svcb_alias     | :svcb      | 0
  https_endpoint | :https     | 1
}

type Content =
  | address
  | text
  | name_server(Path)
  | cname(Path)
  | alias(Path)
  | mx(Path)
  | cname_out
  | service(Service, Path?)

pub data Knot { owner: Path, content: Content }

pub fn tangle(knots: [Knot]) -> List<Record> {
  knots.map(knot => {
    name = knot.owner.name()
    value = match knot.content {
      // The text tells whose record it was, should a wrong name answer.
      :address => Value { kind: :a, text: name.text() }
      :text => Value { kind: :txt, text: name.text() }
      :name_server(path) => Value { kind: :ns, target: path.name() }
      :cname(path) => Value { kind: :cname, target: path.name() }
      :alias(path) => Value { kind: :alias, target: path.name() }
      :mx(path) => Value { kind: :mx, numbers: [10], target: path.name() }
      :cname_out => Value { kind: :cname, target: Name { labels: ["net", "example", "a"] } }
      :service(service, path) => Value {
        kind: service.kind,
        numbers: [service.priority],
        target: path?.name() else Name { labels: [] },
      }
    }

    Record { name, value, ttl: 60 }
  })
}

// Every name that a tangle can have, and at each of them a label that it can't.
pub fn names_to_try() -> List<Name> {
  var listed: List<Name> = [domain()]
  for depth in 2..5 {
    for above in listed.filter(name => name.labels.size == depth) {
      for label in Label.all {
        listed.push(Name { labels: above.labels + ["{label.text}"] })
      }
    }
  }

  listed + listed.map(name => Name { labels: name.labels + ["x"] })
}
