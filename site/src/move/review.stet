// The differences between two zones, what's been decided about each, and the zone that results.
//
// Nothing here trusts a decision to have had its effect. The settled zone is compared with the old
// one afresh, so whatever a copy fails to mend, or happens to break, is one more open difference.
import json { Json }
import ../dns/name { Name }
import ../dns/record { Topic }
import ../dns/zone { Zone }
import ./changes { Change }
import ./comparing { Choice, Comparison, Difference, Lists, Wishes, changes_of }
import ./copying { Restoration, Subject }
import ./mail/delivery
import ./mail/keeping { KeptMail }

// A decision keeps the answers that it was made about, and lapses if an edit to a list alters them.
pub data Decisions {
  intended: List<Change> = [],
  copies: List<CopyDecision> = [],
  keeps_mail: Bool = false,
}

pub data CopyDecision { restoration: Restoration, pasted: List<Change> }
pub Decisions is Json

pub type Review {
  pub readonly old_zone: Zone,
  pub readonly new_zone: Zone,
  pub readonly settled: Zone,
  pub readonly decisions: Decisions,
  pub readonly asked: List<Name>,
  // These are from the old zone to the settled one, and include those that are inherited.
  pub readonly changes: List<Change>,
  pub readonly differences: List<Difference>,
  // It's none unless the mail is kept.
  pub readonly mail: KeptMail?,
}
  claim every name in @asked {
    every topic in changes.topics_to_ask(@old_zone, @settled) {
      if changes.change_at(@old_zone, @settled, name, topic) is some(change) {
        @changes.has(change)
      }
    }
  }
  claim every name in @asked {
    if changes.change_at(@old_zone, @settled, name, :address) is some(change) {
      @changes.has(change) and change.topic is :address
    }
  }
  claim every name in @old_zone.names { @asked.has(name) }
  claim every name in @settled.names { @asked.has(name) }
  claim changes.has_destinations(@asked, @old_zone) and changes.has_destinations(@asked, @settled)

// Keeping the mail copies none of `spared`.
pub fn Review.new(
  old_zone: Zone,
  new_zone: Zone,
  decisions: Decisions,
  spared: [Subject] = [],
) -> Review {
  claim identical(result.old_zone, old_zone) and identical(result.decisions, decisions)
  claim result.keeps_mail()
    == (decisions.keeps_mail and any record in old_zone.records { record.value.kind is :mx })

  lists = Lists(old_zone, new_zone)
  copies = decisions.copies.filter(it => it.is_current(lists)).map(it => it.restoration)
  wishes = Wishes { copies, intended: decisions.intended, spared }
  (comparison, differences, mail) = settle(lists, wishes, decisions.keeps_mail)
  Comparison { settled, asked, changes: found, .. } = take comparison
  Review { old_zone, new_zone, settled, decisions, asked, changes: found, differences, mail }
}

fn settle(
  lists: Lists,
  wishes: Wishes,
  keeps_mail: Bool,
) -> (Comparison, List<Difference>, KeptMail?) {
  if keeps_mail and keeping.is_offered(lists.old_zone) { return keeping.settle(lists, wishes) }
  settled = copying.restore(lists.old_zone, lists.new_zone, wishes.copies)
  comparison = lists.compare(settled, wishes.copies)
  differences = lists.differences(comparison.remaining, wishes.copies, wishes.intended)
  (comparison, differences, none)
}

pub fn Review.keeps_mail(self) -> Bool { @mail is not none }

// The name that the kept mail has been given, if it needed one.
pub fn Review.own_name(self) -> Name? { @mail?.own_name }

// The changes that keep the mail where it is, and so need no decision.
pub fn Review.kept(self) -> [Change] {
  claim every change in result { @keeps_mail() and keeping.is_about_mail(change, @own_name()) }

  if @mail is some(mail) { mail.changes } else { [] }
}

// Only a settled review is given a plan.
pub fn Review.is_settled(self) -> Bool {
  claim result
    == (@is_mail_safe() and every change in @changes {
      @decisions.intended.has(change)
        or @kept().has(change)
        or change.inherited_from(@old_zone, @settled) is not none
    })

  // Kept mail goes to each server that it did, at that priority, and to no other.
  claim if result and @keeps_mail() {
    every record in @old_zone.records {
      if delivery.is_own_mx(record, @old_zone) {
        delivery.covers(record.name, @settled, @old_zone)
          and delivery.covers(record.name, @old_zone, @settled)
      }
    }
  }

  // Nobody is sent to other addresses unless that was marked as intended for the very name, or it's
  // the name that the mail was given.
  claim if result {
    every name in @asked {
      if changes.change_at(@old_zone, @settled, name, :address) is some(change) {
        @decisions.intended.has(change) or @own_name() == name
      }
    }
  }

  @is_mail_safe() and @changes.all(change => {
    @decisions.intended.has(change)
      or @kept().has(change)
      or change.inherited_from(@old_zone, @settled) is not none
  })
}

// While the mail is kept, it's no excuse that a change to it was once marked as intended.
fn Review.is_mail_safe(self) -> Bool {
  not @keeps_mail() or (@open_count() == 0 and delivery.sends_alike(@old_zone, @settled))
}

pub fn Review.open_count(self) -> Int { @differences.count(it => it.status is :open) }

pub fn Review.difference_for(self, subject: Subject) -> read Difference? {
  @differences.first_where(it => it.subject == subject)
}

pub fn Review.subject_of(self, name: Name, topic: Topic) -> Subject {
  comparing.subject_between(name, topic, @old_zone, @new_zone)
}

// Returns the decisions with this choice made for each subject, or with none for them.
pub fn Review.deciding(self, wanted: [Subject], choice: Choice?) -> Decisions {
  fixed = @differences.filter(it => it.is_fixed).map(it => copy it.subject)
  subjects = wanted.filter(subject => not fixed.has(subject))
  var decisions = @decisions
  decisions.intended.retain(change => not subjects.has(@subject_of(change.name, change.topic)))
  decisions.copies.retain(it => not subjects.has(it.restoration.subject))
  if choice is some(:copied | :kept_both) {
    for difference in @differences.filter(it => subjects.has(it.subject)) {
      restoration = Restoration { subject: difference.subject, keeps_new: choice == :kept_both }
      decisions.copies.push(CopyDecision { restoration, pasted: difference.pasted })
    }
  }

  if choice is some(:intended | :kept_both) {
    for difference in Review(@old_zone, @new_zone, decisions, spared: subjects).differences {
      if not subjects.has(difference.subject) { continue }
      decisions.intended.extend(difference.remaining)

      // This keeps it from being copied for the mail's sake, whatever else is.
      if @keeps_mail() and choice == :intended {
        decisions.intended.extend(difference.pasted.filter(it => not difference.remaining.has(it)))
      }
    }
  }

  decisions
}

fn CopyDecision.is_current(self, lists: Lists) -> Bool {
  subject = @restoration.subject
  subject.name.is_within(lists.old_zone.domain) and @pasted == changes_of(subject, lists.pasted)
}
