// "Keep the mail where it is": the copies and changes that leave the mail on its old servers.
import ../dns/answer { follow, outcome_of }
import ../dns/name { Name }
import ../dns/record { Record, Topic, Value }
import ../dns/zone { Zone }
import ./changes
import ./copying { Restoration, Subject }
import ./review { BySubject, by_subject, subject_for }

pub fn is_offered(old_zone: Zone) -> Bool {
  old_zone.records.any(record => record.value.kind is :mx)
}

// The MX records that the host answers with, which no alias or delegation hides.
pub fn mx_records(zone: Zone) -> List<Record> {
  zone.records.filter(
    record => record.value.kind is :mx
      and mx_values(zone, record.name).has(record.value)
      and zone.next_name(record.name, :mail) is none
  )
}

fn mx_values(zone: Zone, name: Name) -> List<Value> {
  :found(values) = outcome_of(zone, name, :mail) else return []
  values
}

fn owners(zone: Zone) -> List<Name> { Set.of(mx_records(zone).map(it => copy it.name)).keys() }

// The destinations within the domain.
pub fn hosts(zone: Zone) -> List<Name> {
  Set.of(mx_records(zone).filter_map(it => it.value.target))
    .keys()
    .filter(name => name.is_within(zone.domain))
}

// Whether each name with MX records of its own has its mail sent to just the same servers, at the
// same priorities.
pub fn sends_alike(old_zone: Zone, settled: Zone) -> Bool {
  owners(old_zone).all(owner => {
    has_all_servers(owner, old_zone, settled) and has_all_servers(owner, settled, old_zone)
  })
}

fn has_all_servers(owner: Name, zone: Zone, other: Zone) -> Bool {
  mx_values(other, owner).all(wanted => {
    mx_values(zone, owner).any(given => {
      given.numbers == wanted.numbers
        and (given.target, wanted.target) is (some(host), some(wanted_host))
        and outcome_of(zone, host, :address) == outcome_of(other, wanted_host, :address)
    })
  })
}

// `restorations` has the technician's own copies too, and `remaining` is what differs after them
// all. Nothing can be decided about a `fixed` subject.
pub data Keeping {
  settled: Zone,
  restorations: List<Restoration>,
  remaining: BySubject,
  fixed: List<Subject>,
}

// A copy can break another answer, so this goes on until no more is called for.
pub fn work_out(
  old_zone: Zone,
  new_zone: Zone,
  pasted: BySubject,
  chosen: [Restoration],
  pasted_names: [Name],
) -> Keeping {
  questions = owners(old_zone).map(name => (copy name, Topic.mail))
    + hosts(old_zone)
      .filter(name => name != old_zone.domain)
      .map(name => (copy name, Topic.address))
  fixed =
    Set.of(questions.map(((name, topic)) => subject_for(name, topic, old_zone, new_zone))).keys()
  var restorations = chosen.list(), due = fixed.filter(subject => pasted.has(subject))
  loop {
    restorations += uncopied(due, restorations).map(subject => Restoration { subject })
    zone = copied(old_zone, new_zone, restorations, fixed)
    found =
      changes.between(old_zone, zone, also: pasted_names + restorations.map(it => it.subject.name))
    remaining = by_subject(found, old_zone, new_zone, zone)
    due = fixed.filter(subject => remaining.has(subject) or is_rerouted(subject, old_zone, zone))
    if uncopied(due, restorations).is_empty() {
      return Keeping { settled: zone, restorations, remaining, fixed }
    }
  }
}

fn uncopied(subjects: [Subject], restorations: [Restoration]) -> List<Subject> {
  done = Set.of(restorations.map(it => copy it.subject))
  subjects.filter(subject => not done.has(subject))
}

fn copied(old_zone: Zone, new_zone: Zone, restorations: [Restoration], fixed: [Subject]) -> Zone {
  zone = copying.restore(old_zone, new_zone, restorations)
  astray = fixed.filter(subject => {
    is_rerouted(subject, old_zone, zone) and restorations.any(it => it.subject == subject)
  })

  copying.write_out(old_zone, zone, astray)
}

// A sender may remember an old answer for a name that a new alias leads to. So the mail's way can
// stop sooner than it did, or skip to its end, but it can't take a new turn.
fn is_rerouted(subject: Subject, old_zone: Zone, zone: Zone) -> Bool {
  topic = subject.topic else Topic.address
  end = follow(old_zone, subject.name, topic).end()
  follow(zone, subject.name, topic).names.any(name => {
    zone.next_name(name, topic) is some(next)
      and next != end
      and next != old_zone.next_name(name, topic)
  })
}

// Whether the copies have failed to keep a fixed subject's answers.
pub fn Keeping.has_failed(self, subject: Subject) -> Bool { @remaining.has(subject) }
