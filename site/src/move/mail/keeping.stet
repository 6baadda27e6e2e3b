// "Keep the mail where it is": the copies and changes that leave the mail on its old servers.
import ../../dns/answer { follow, outcome_of }
import ../../dns/name { Name }
import ../../dns/policy
import ../../dns/record { Topic }
import ../../dns/zone { Zone }
import ../areas
import ../changes { Change }
import ../copying { Restoration, Subject }
import ../review { BySubject, by_subject, changes_of, subject_for }
import ./delivery
import ./naming
import ./risks

pub fn is_offered(old_zone: Zone) -> Bool {
  old_zone.records.any(record => record.value.kind is :mx)
}

// `restorations` has the technician's own copies too. `remaining` is what differs after them all,
// before any record is repointed or term added, so that no decision depends on that.
pub data Keeping {
  settled: Zone,
  restorations: List<Restoration>,
  remaining: BySubject,
  // The name that takes over from the domain as a destination.
  own_name: Name?,
  // The addresses that were added to the SPF policy.
  senders: List<Text>,
  // Nothing can be decided about these, and no copy could keep those that have `failed`.
  fixed: List<Subject>,
  failed: List<Subject>,
}

// The two lists and how they differ, with the copies that the technician has `chosen`. Those that
// are `spared` are about to be marked as intended.
pub data Given {
  old_zone: read Zone,
  new_zone: read Zone,
  pasted: read BySubject,
  pasted_names: [Name],
  chosen: [Restoration],
  intended: [Change],
  spared: [Subject],
}

// An old answer that the mail depends on. Its subject may be the whole name.
data Need { subject: Subject, topic: Topic }

// A copy can break another answer, so this goes on until no more is called for.
pub fn work_out(given: Given) -> Keeping {
  (old_zone, new_zone) = (given.old_zone, given.new_zone)
  var own_name = naming.choose(old_zone, new_zone, new_zone), restorations = given.chosen.list()
  var due = given.needs(own_name).map(it => it.subject).filter(it => given.pasted.has(it))
  loop {
    restorations += uncopied(due, restorations).map(subject => Restoration { subject })
    needs = given.needs(own_name)
    zone = given.copied(restorations, needs, own_name)

    // If the domain is an ALIAS, a copy can change its addresses too.
    if own_name is none and naming.choose(old_zone, new_zone, zone) is some(name) {
      own_name = name
      continue
    }

    discussed = given.pasted_names
      + restorations.map(it => it.subject.name)
      + needs.map(it => it.subject.name)
    found = changes.between(old_zone, zone, also: discussed)
    remaining = by_subject(found, old_zone, new_zone, zone)
    due = needs
        .filter(it => remaining.has(it.subject) or it.is_rerouted(old_zone, zone))
        .map(it => it.subject)
      + remaining.keys()
        .filter(it => not is_lent(it, own_name) and given.calls_for_copy(it, remaining))
    if uncopied(due, restorations).is_empty() {
      return given.finish(zone, restorations, remaining, own_name)
    }
  }
}

// `zone` has had all of the copies.
fn Given.finish(
  self,
  zone: Zone,
  take restorations: List<Restoration>,
  take remaining: BySubject,
  own_name: Name?,
) -> Keeping {
  needs = @needs(own_name)
  var failed = needs
    .filter(it => changes.change_at(@old_zone, zone, it.subject.name, it.topic) is not none)
    .map(it => it.subject)

  // What a copy leaves changed, and the mail doesn't depend on, still has to be decided.
  var fixed = failed + needs.map(it => it.subject).filter(subject => not remaining.has(subject))
  if own_name is some(name) {
    subject = subject_for(name, :address, @old_zone, @new_zone)
    if not naming.has_old_addresses(name, zone, @old_zone) { failed.push(subject) }
    fixed.push(subject)
  }

  repointed = naming.repoint(@old_zone, zone, own_name, services: @mail_services(zone))
  senders = risks.lost_senders(@old_zone, repointed)
  settled = policy.allowing(repointed, senders)
  Keeping { settled, restorations, remaining, own_name, senders, fixed, failed }
}

// The names under Email whose own SRV records the zone answers with.
fn Given.mail_services(self, zone: Zone) -> Set<Name> {
  topic = Topic.other(:srv)
  names = zone.records.filter(it => it.value.kind is :srv).map(it => copy it.name)
  Set.of(names.filter(name => {
    zone.next_name(name, topic) is none
      and outcome_of(zone, name, topic) is :found(_)
      and @is_email(subject_for(name, topic, @old_zone, @new_zone))
  }))
}

// Whether a difference that the mail doesn't strictly depend on is to be copied all the same.
fn Given.calls_for_copy(self, subject: Subject, remaining: BySubject) -> Bool {
  left = changes_of(subject, remaining)
  pasted = changes_of(subject, @pasted)
  if subject.name == @old_zone.domain and subject.topic == :address { return false }
  if left.all(change => change.before is :nothing) or not @is_email(subject) { return false }

  // What's left can depend on copies that are still to come, so the pasted changes count too.
  not (@spared.has(subject) or @are_intended(left) or @are_intended(pasted))
}

fn Given.are_intended(self, found: [Change]) -> Bool {
  not found.is_empty() and found.all(change => @intended.has(change))
}

// Copying the addresses that the mail's own name used to have would only be undone.
fn is_lent(subject: Subject, own_name: Name?) -> Bool {
  own_name == subject.name and subject.topic is none | some(:address)
}

fn Given.is_email(self, subject: Subject) -> Bool {
  areas.area_between(subject, @old_zone, @new_zone) is :mail
}

fn Given.needs(self, own_name: Name?) -> List<Need> {
  var names = delivery.hosts(@old_zone).filter(name => name != @old_zone.domain)
  if own_name is some(name) and naming.has_old_addresses(name, @old_zone, @old_zone) {
    names.push(name)
  }

  delivery.owners(@old_zone).map(name => @need(name, :mail))
    + names.map(name => @need(name, :address))
}

fn Given.need(self, name: Name, topic: Topic) -> Need {
  Need { subject: subject_for(name, topic, @old_zone, @new_zone), topic }
}

fn uncopied(subjects: [Subject], restorations: [Restoration]) -> List<Subject> {
  done = Set.of(restorations.map(it => copy it.subject))
  Set.of(subjects).keys().filter(subject => not done.has(subject))
}

fn Given.copied(self, restorations: [Restoration], needs: [Need], own_name: Name?) -> Zone {
  var zone = copying.restore(@old_zone, @new_zone, restorations)
  if own_name is some(name) and not naming.has_old_addresses(name, @old_zone, @old_zone) {
    zone = copying.lend_addresses(@old_zone, zone, name)
  }

  astray = needs.filter(need => {
    need.is_rerouted(@old_zone, zone) and restorations.any(it => it.subject == need.subject)
  })

  copying.write_out(@old_zone, zone, astray.map(it => it.subject))
}

// A sender may remember an old answer for a name that a new alias leads to. So the mail's way can
// stop sooner than it did, or skip to its end, but it can't take a new turn.
fn Need.is_rerouted(self, old_zone: Zone, zone: Zone) -> Bool {
  end = follow(old_zone, @subject.name, @topic).end()
  follow(zone, @subject.name, @topic).names.any(name => {
    zone.next_name(name, @topic) is some(next)
      and next != end
      and next != old_zone.next_name(name, @topic)
  })
}
