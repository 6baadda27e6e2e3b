// Which old records have to be copied across, so that the mail stays on its old servers.
import ../../dns/answer { follow }
import ../../dns/name { Name }
import ../../dns/record { Topic }
import ../../dns/zone { Zone }
import ../areas
import ../changes { Change }
import ../comparing { BySubject, Lists, Wishes, changes_of }
import ../copying { Restoration, Subject }
import ./delivery
import ./naming

// The new list once it has had all of the copies, which include the technician's own.
pub data Copied {
  zone: Zone,
  restorations: List<Restoration>,
  // What still differs. No record is repointed or term added yet, so no decision depends on that.
  remaining: BySubject,
  // The name that takes over from the domain as a destination.
  own_name: Name?,
  // Nothing can be decided about these, and no copy could keep those that have `failed`.
  fixed: List<Subject>,
  failed: List<Subject>,
}

// An old answer that the mail depends on. Its subject may be the whole name.
data Need { subject: Subject, topic: Topic }

// A copy can break another answer, so this goes on until no more is called for.
pub fn copy_all(lists: Lists, wishes: Wishes) -> Copied {
  old_zone = lists.old_zone
  var own_name = naming.name_if_needed(lists, lists.new_zone), restorations = wishes.copies.list()
  var due = needs_of(lists, own_name).map(it => it.subject).filter(it => lists.pasted.has(it))
  loop {
    restorations += uncopied(due, restorations).map(subject => Restoration { subject })
    needs = needs_of(lists, own_name)
    zone = with_copies(lists, restorations, needs, own_name)

    // If the domain is an ALIAS, a copy can change its addresses too.
    if own_name is none and naming.name_if_needed(lists, zone) is some(name) {
      own_name = name
      continue
    }

    discussed = lists.discussed(restorations) + needs.map(it => it.subject.name)
    remaining = lists.by_subject(changes.between(old_zone, zone, also: discussed), zone)
    unmet = needs.filter(it => remaining.has(it.subject) or it.is_rerouted(old_zone, zone))
    other_email = remaining.keys()
      .filter(it => not is_lent(it, own_name) and is_copied_anyway(it, remaining, lists, wishes))
    due = unmet.map(it => it.subject) + other_email
    if uncopied(due, restorations).is_empty() {
      (fixed, failed) = fixed_and_failed(lists, zone, needs, remaining, own_name)
      return Copied { zone, restorations, remaining, own_name, fixed, failed }
    }
  }
}

// Each name's own MX records, and the addresses of the destinations that stay as they were.
fn needs_of(lists: Lists, own_name: Name?) -> List<Need> {
  owners = delivery.owners(lists.old_zone)
  hosts = naming.lasting_hosts(lists.old_zone, own_name)
  owners.map(name => Need { subject: lists.subject_of(name, :mail), topic: :mail })
    + hosts.map(name => Need { subject: lists.subject_of(name, :address), topic: :address })
}

fn uncopied(subjects: [Subject], restorations: [Restoration]) -> List<Subject> {
  done = Set.of(restorations.map(it => copy it.subject))
  Set.of(subjects).keys().filter(subject => not done.has(subject))
}

fn with_copies(lists: Lists, restorations: [Restoration], needs: [Need], own_name: Name?) -> Zone {
  old_zone = lists.old_zone
  var zone = copying.restore(old_zone, lists.new_zone, restorations)
  if own_name is some(name) and not naming.shared_the_addresses(name, old_zone) {
    zone = copying.lend_addresses(old_zone, zone, name)
  }

  astray = needs.filter(need => {
    need.is_rerouted(old_zone, zone) and restorations.any(it => it.subject == need.subject)
  })

  copying.write_out(old_zone, zone, astray.map(it => it.subject))
}

// A sender may remember an old answer for a name that a new alias leads to. So the mail's way can
// stop sooner than it did, or skip to its end, but it can't take a new turn.
fn Need.is_rerouted(self, old_zone: Zone, zone: Zone) -> Bool {
  end = follow(old_zone, @subject.name, @topic).end()
  follow(zone, @subject.name, @topic).names.any(name => {
    zone.next_name(name, @topic) is some(next)
      and next != end
      and next != old_zone.next_name(name, @topic)
  })
}

// Copying the addresses that the mail's own name used to have would only be undone.
fn is_lent(subject: Subject, own_name: Name?) -> Bool {
  own_name == subject.name and subject.topic is none | some(:address)
}

// Whether a difference that the mail doesn't strictly depend on is to be copied all the same.
fn is_copied_anyway(subject: Subject, remaining: BySubject, lists: Lists, wishes: Wishes) -> Bool {
  left = changes_of(subject, remaining)
  pasted = changes_of(subject, lists.pasted)
  if subject.name == lists.old_zone.domain and subject.topic == :address { return false }
  if left.all(change => change.before is :nothing) or not is_email(subject, lists) { return false }

  // What's left can depend on copies that are still to come, so the pasted changes count too.
  not (wishes.spared.has(subject) or are_intended(left, wishes) or are_intended(pasted, wishes))
}

fn are_intended(found: [Change], wishes: Wishes) -> Bool {
  not found.is_empty() and found.all(change => wishes.intended.has(change))
}

pub fn is_email(subject: Subject, lists: Lists) -> Bool {
  areas.area_between(subject, lists.old_zone, lists.new_zone) is :mail
}

fn fixed_and_failed(
  lists: Lists,
  zone: Zone,
  needs: [Need],
  remaining: BySubject,
  own_name: Name?,
) -> (List<Subject>, List<Subject>) {
  var failed = needs
    .filter(it => changes.change_at(lists.old_zone, zone, it.subject.name, it.topic) is not none)
    .map(it => it.subject)

  // What a copy leaves changed, and the mail doesn't depend on, still has to be decided.
  var fixed = failed + needs.map(it => it.subject).filter(subject => not remaining.has(subject))
  if own_name is some(name) {
    subject = lists.subject_of(name, :address)
    if not naming.has_old_addresses(name, zone, lists.old_zone) { failed.push(subject) }
    fixed.push(subject)
  }

  (fixed, failed)
}
