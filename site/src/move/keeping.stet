// "Keep the mail where it is": the copies and changes that leave the mail on its old servers.
import ../dns/answer { follow, mx_values, outcome_of }
import ../dns/name { Name }
import ../dns/policy
import ../dns/record { Record, Topic }
import ../dns/zone { Zone }
import ./changes { Change }
import ./copying { Restoration, Subject }
import ./impact
import ./mail
import ./naming
import ./review { BySubject, by_subject, changes_of, subject_for }

pub fn is_offered(old_zone: Zone) -> Bool {
  old_zone.records.any(record => record.value.kind is :mx)
}

// The MX records that the host answers with, which no alias or delegation hides.
fn mx_records(zone: Zone) -> List<Record> {
  zone.records.filter(
    record => record.value.kind is :mx
      and mx_values(zone, record.name).has(record.value)
      and zone.next_name(record.name, :mail) is none
  )
}

fn owners(zone: Zone) -> List<Name> { Set.of(mx_records(zone).map(it => copy it.name)).keys() }

// The destinations within the domain.
pub fn hosts(zone: Zone) -> List<Name> {
  Set.of(mx_records(zone).filter_map(it => it.value.target))
    .keys()
    .filter(name => name.is_within(zone.domain))
}

// Whether each name with MX records of its own has its mail sent to just the same servers, at the
// same priorities.
pub fn sends_alike(old_zone: Zone, settled: Zone) -> Bool {
  owners(old_zone).all(owner => {
    has_all_servers(owner, old_zone, settled) and has_all_servers(owner, settled, old_zone)
  })
}

fn has_all_servers(owner: Name, zone: Zone, other: Zone) -> Bool {
  mx_values(other, owner).all(wanted => {
    mx_values(zone, owner).any(given => {
      given.numbers == wanted.numbers
        and (given.target, wanted.target) is (some(host), some(wanted_host))
        and outcome_of(zone, host, :address) == outcome_of(other, wanted_host, :address)
    })
  })
}

// `restorations` has the technician's own copies too. `remaining` is what differs after them all,
// before any record is repointed or term added, so that no decision depends on that.
pub data Keeping {
  settled: Zone,
  restorations: List<Restoration>,
  remaining: BySubject,
  // The name that takes over from the domain as a destination.
  own_name: Name?,
  // The addresses that were added to the SPF policy.
  senders: List<Text>,
  // Nothing can be decided about these, and no copy could keep those that have `failed`.
  fixed: List<Subject>,
  failed: List<Subject>,
}

// The two lists and how they differ, with the copies that the technician has `chosen`. Those that
// are `spared` are about to be marked as intended.
pub data Given {
  old_zone: read Zone,
  new_zone: read Zone,
  pasted: read BySubject,
  pasted_names: [Name],
  chosen: [Restoration],
  intended: [Change],
  spared: [Subject],
}

// A copy can break another answer, so this goes on until no more is called for.
pub fn work_out(given: Given) -> Keeping {
  (old_zone, new_zone) = (given.old_zone, given.new_zone)
  var own_name = naming.choose(old_zone, new_zone, new_zone), restorations = given.chosen.list()
  var due = subjects_to_keep(old_zone, new_zone, own_name).filter(it => given.pasted.has(it))
  loop {
    restorations += uncopied(due, restorations).map(subject => Restoration { subject })
    to_keep = subjects_to_keep(old_zone, new_zone, own_name)
    zone = copied(old_zone, new_zone, restorations, to_keep, own_name)

    // If the domain is an ALIAS, a copy can change its addresses too.
    if own_name is none and naming.choose(old_zone, new_zone, zone) is some(name) {
      own_name = name
      continue
    }

    own_subject = own_name.map(name => subject_for(name, :address, old_zone, new_zone))
    fixed = Set.of(to_keep + [copy own_subject].filter_map(it => it)).keys()
    discussed =
      given.pasted_names + restorations.map(it => it.subject.name) + fixed.map(it => it.name)
    remaining =
      by_subject(changes.between(old_zone, zone, also: discussed), old_zone, new_zone, zone)
    due = to_keep.filter(subject => remaining.has(subject) or is_rerouted(subject, old_zone, zone))
      + remaining.keys().filter(it => not fixed.has(it) and given.calls_for_copy(it, remaining))
    if not uncopied(due, restorations).is_empty() { continue }

    failed = fixed.filter(subject => {
      if own_subject != subject { return remaining.has(subject) }
      not naming.has_old_addresses(subject.name, zone, old_zone)
    })

    services = restorations.map(it => it.subject).filter(subject => given.is_email(subject))
    repointed = naming.repoint(old_zone, zone, own_name, services)
    senders = mail.lost_senders(old_zone, repointed)
    settled = policy.allowing(repointed, senders)
    return Keeping { settled, restorations, remaining, own_name, senders, fixed, failed }
  }
}

// Whether a difference that the mail doesn't strictly depend on is to be copied all the same.
fn Given.calls_for_copy(self, subject: Subject, remaining: BySubject) -> Bool {
  left = changes_of(subject, remaining)
  pasted = changes_of(subject, @pasted)
  if subject.name == @old_zone.domain and subject.topic == :address { return false }
  if left.all(change => change.before is :nothing) or not @is_email(subject) { return false }

  // What's left can depend on copies that are still to come, so the pasted changes count too.
  not (@spared.has(subject) or @are_intended(left) or @are_intended(pasted))
}

fn Given.are_intended(self, found: [Change]) -> Bool {
  not found.is_empty() and found.all(change => @intended.has(change))
}

fn Given.is_email(self, subject: Subject) -> Bool {
  impact.area_between(subject, @old_zone, @new_zone) is :mail
}

// Those whose old answers the mail depends on.
fn subjects_to_keep(old_zone: Zone, new_zone: Zone, own_name: Name?) -> List<Subject> {
  var names = hosts(old_zone).filter(name => name != old_zone.domain)
  if own_name is some(name) and naming.has_old_addresses(name, old_zone, old_zone) {
    names.push(name)
  }

  subjects = owners(old_zone).map(name => subject_for(name, :mail, old_zone, new_zone))
    + names.map(name => subject_for(name, :address, old_zone, new_zone))
  Set.of(subjects).keys()
}

fn uncopied(subjects: [Subject], restorations: [Restoration]) -> List<Subject> {
  done = Set.of(restorations.map(it => copy it.subject))
  subjects.filter(subject => not done.has(subject))
}

fn copied(
  old_zone: Zone,
  new_zone: Zone,
  restorations: [Restoration],
  to_keep: [Subject],
  own_name: Name?,
) -> Zone {
  var zone = copying.restore(old_zone, new_zone, restorations)
  if own_name is some(name) and not naming.has_old_addresses(name, old_zone, old_zone) {
    zone = copying.lend_addresses(old_zone, zone, name)
  }

  astray = to_keep.filter(subject => {
    is_rerouted(subject, old_zone, zone) and restorations.any(it => it.subject == subject)
  })

  copying.write_out(old_zone, zone, astray)
}

// A sender may remember an old answer for a name that a new alias leads to. So the mail's way can
// stop sooner than it did, or skip to its end, but it can't take a new turn.
fn is_rerouted(subject: Subject, old_zone: Zone, zone: Zone) -> Bool {
  topic = subject.topic else Topic.address
  end = follow(old_zone, subject.name, topic).end()
  follow(zone, subject.name, topic).names.any(name => {
    zone.next_name(name, topic) is some(next)
      and next != end
      and next != old_zone.next_name(name, topic)
  })
}
