// "Keep the mail where it is": the copies and changes that leave the mail on its old servers. Start
// at `settle`. What has to change at the old host before the switch is in mail_steps.stet.
import ../../dns/answer { outcome_of }
import ../../dns/name { Name }
import ../../dns/policy
import ../../dns/record { Topic }
import ../../dns/zone { Zone }
import ../changes { Change }
import ../comparing { BySubject, Comparison, Difference, Lists, Wishes, changes_of }
import ./mail_copies { Copied }
import ./naming
import ./risks

pub type KeptMail {
  // The name that the mail has been given, if it needed one.
  pub readonly own_name: Name?,
  // The addresses that were added to the SPF policy, so that the mail can still be sent.
  pub readonly added_senders: List<Text>,
  // The changes that keep the mail where it is, and so need no decision.
  pub readonly changes: List<Change>,
}
  claim every change in @changes { is_about_mail(change, @own_name) }

pub fn is_about_mail(change: Change, own_name: Name?) -> Bool {
  change.topic is :mail | :sender_policy | :other(:srv) or own_name == change.name
}

pub fn is_offered(old_zone: Zone) -> Bool {
  old_zone.records.any(record => record.value.kind is :mx)
}

// Copies the old records that the mail depends on, points it at a name of its own if it needs one,
// and has the SPF policy go on allowing its servers.
pub fn settle(lists: Lists, wishes: Wishes) -> (Comparison, List<Difference>, KeptMail) {
  copied = mail_copies.copy_all(lists, wishes)
  own_name = copied.own_name
  services = mail_services(lists, copied.zone)
  repointed = naming.repoint(lists.old_zone, copied.zone, own_name, services: services)
  added_senders = risks.lost_senders(lists.old_zone, repointed)
  comparison = lists.compare(policy.allowing(repointed, added_senders), copied.restorations)

  differences = list_differences(lists, copied, comparison.remaining, wishes.intended)
  kept = differences
    .filter(it => it.status is not :open)
    .flat_map(it => changes_of(it.subject, comparison.remaining))
    .filter(change => is_about_mail(change, own_name) and not wishes.intended.has(change))
  (comparison, differences, KeptMail { own_name, added_senders, changes: kept })
}

// The names under Email whose own SRV records the zone answers with.
fn mail_services(lists: Lists, zone: Zone) -> Set<Name> {
  topic = Topic.other(:srv)
  names = zone.records.filter(it => it.value.kind is :srv).map(it => copy it.name)
  Set.of(names.filter(name => {
    zone.next_name(name, topic) is none
      and outcome_of(zone, name, topic) is :found(_)
      and mail_copies.is_email(lists.subject_of(name, topic), lists)
  }))
}

// `remaining` is how the settled list differs, which includes what's repointed or added to a
// policy.
fn list_differences(
  lists: Lists,
  copied: Copied,
  remaining: BySubject,
  intended: [Change],
) -> List<Difference> {
  also = remaining.keys() + copied.failed
  lists.differences(copied.remaining, copied.restorations, intended, also: also).map(difference => {
    subject = difference.subject
    is_decidable = difference.has_copy or lists.pasted.has(subject) or copied.remaining.has(subject)
    if is_decidable and not copied.fixed.has(subject) { return difference }
    Difference {
      ..difference,
      status: if copied.failed.has(subject) { :open } else { :kept },
      remaining: changes_of(subject, remaining),
      is_fixed: true,
    }
  })
}
