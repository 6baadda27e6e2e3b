// Copies old records into the new zone, so that a name answers as it used to.
import json { Json }
import ../dns/answer { ask, follow }
import ../dns/name { Name }
import ../dns/record { Kind, Record, Topic, Value }
import ../dns/zone { Zone }
import ./changes

// What one decision is about. An alias or a delegation takes over a whole name, so it has no topic.
pub data Subject { name: Name, topic: Topic? }
pub Subject is Json

// With `keeps_new`, the old records join the new ones, and don't replace them.
pub data Restoration { subject: Subject, keeps_new: Bool = false }
pub Restoration is Json

pub fn restore(old_zone: Zone, new_zone: Zone, restorations: [Restoration]) -> Zone {
  // Wildcards go first, since another name may be about to take on its wildcard's records.
  wildcards = restorations.filter(it => it.subject.name.is_wildcard())
  others = restorations.filter(it => not it.subject.name.is_wildcard())
  copied = copy_across(old_zone, copy_across(old_zone, new_zone, wildcards), others)
  pin_aliases(old_zone, copied, restorations.filter(it => not it.keeps_new).map(it => it.subject))
}

fn copy_across(old_zone: Zone, zone: Zone, restorations: [Restoration]) -> Zone {
  var edits = Edits {}
  for restoration in restorations {
    subject = restoration.subject
    var records = spelled_out(old_zone, subject.name).filter(record => subject.covers(record))
    if restoration.keeps_new {
      records += spelled_out(zone, subject.name).filter(record => subject.covers(record))
    }

    edits.replace(zone, subject, records)
  }

  edits.applied_to(zone)
}

// Copying an alias back isn't enough if its target has changed, so there the old answer is written
// out in the alias's place. Short routes go first, since mending one may mend those that join it.
fn pin_aliases(old_zone: Zone, take copied: Zone, take subjects: List<Subject>) -> Zone {
  var zone = copied, unpinned = subjects
  loop {
    astray = unpinned.filter(subject => subject.is_astray(old_zone, zone))
    shortest = astray.map(subject => subject.route_length(old_zone)).min() else return zone

    due = astray.filter(it => it.route_length(old_zone) == shortest)
    unpinned.retain(subject => not due.has(subject))
    zone = write_out(old_zone, zone, due)
  }
}

// Gives each subject its old answers, in records that pass through no other name in the domain.
pub fn write_out(old_zone: Zone, zone: Zone, subjects: [Subject]) -> Zone {
  var edits = Edits {}
  for subject in subjects { edits.replace(zone, subject, flattened(old_zone, subject)) }
  edits.applied_to(zone)
}

// Gives a name the addresses that the domain itself used to have.
pub fn lend_addresses(old_zone: Zone, zone: Zone, name: Name) -> Zone {
  addresses = straight_to(old_zone, old_zone.domain, :address, :alias)
  var edits = Edits {}
  edits.replace(zone, Subject { name, topic: :address }, addresses.map(it => Record { ..it, name }))
  edits.applied_to(zone)
}

pub fn Subject.covers(self, record: Record) -> Bool {
  @topic is none or record.value.topic() == @topic
}

fn Subject.route_length(self, zone: Zone) -> Size { follow(zone, @name, :address).names.size }

// Whether the name was an alias, and its addresses still aren't the old ones. Its other topics are
// inherited, and nothing can be written out for a loop.
fn Subject.is_astray(self, old_zone: Zone, zone: Zone) -> Bool {
  if @topic is not (none | some(:address)) or @route_length(old_zone) == 1 { return false }
  changes.change_at(old_zone, zone, @name, :address) is some(change) and change.before is not :loops
}

// The records that speak for a name, under that name even if they're a wildcard's.
fn spelled_out(zone: Zone, name: Name) -> List<Record> {
  delegation = zone.delegation_of(name)
  is_below_cut = delegation is some(cut) and name.is_within(cut)

  // A wildcard's delegation hides its addresses, which would show under a name server's own name.
  hides_addresses = delegation is not none and not is_below_cut
  zone.written_at(if is_below_cut { name } else { zone.source_of(name) })
    .filter(record => not (hides_addresses and record.value.kind is :a | :aaaa))
    .map(record => Record { ..record, name })
}

// Records that give the old answers without passing through any other name in the domain.
fn flattened(old_zone: Zone, subject: Subject) -> List<Record> {
  name = subject.name
  for_addresses = straight_to(old_zone, name, :address, :alias)
  if subject.topic is not none { return for_addresses }

  for_others = straight_to(old_zone, name, :mail, :cname)
  if for_others.any(record => record.value.kind is :cname) { return for_others }
  end = follow(old_zone, name, :mail).end()
  borrowed = old_zone.records_for(end).filter(it => it.value.topic() is not (none | some(:address)))
  for_addresses + borrowed.map(record => Record { ..record, name })
}

// The records at the end of a name's route, or one alias of this kind if other servers have them.
fn straight_to(zone: Zone, name: Name, topic: Topic, kind: Kind) -> List<Record> {
  answer = ask(zone, name, topic)
  if answer.outcome is :outside(target) | :delegated(target, _) {
    alias = answer.aliases.first() else return []
    return [Record { name, value: Value { kind, target }, ttl: alias.ttl }]
  }

  answer.records.map(record => Record { ..record, name })
}

// The records that some names are to have. Rebuilding a zone is slow, so it's done once for all.
type Edits { by_name: Map<Name, List<Record>> = Map() }

// A name that gets a record of its own loses its wildcard's, so those are written out beside it,
// unless they would hide it.
fn Edits.replace(edit self, zone: Zone, subject: Subject, take replacements: List<Record>) {
  edit records = @by_name.get_or_insert(subject.name, spelled_out(zone, subject.name))
  records.retain(record => not subject.covers(record) and not zone.is_takeover(record))
  records.append(replacements)
}

fn Edits.applied_to(self, zone: Zone) -> Zone {
  if @by_name.is_empty() { return zone }
  untouched = zone.records.filter(record => not @by_name.has(record.name))
  Zone(zone.domain, untouched + @by_name.values().flatten())
}
