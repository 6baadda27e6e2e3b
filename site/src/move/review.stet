// The differences between two zones, what's been decided about each, and the zone that results.
//
// Nothing here trusts a decision to have had its effect. The settled zone is compared with the old
// one afresh, so whatever a copy fails to mend, or happens to break, is one more open difference.
import json { Json }
import ../dns/name { Name }
import ../dns/record { Topic }
import ../dns/zone { Zone }
import ./changes { Change }
import ./copying { Restoration, Subject }
import ./mail/delivery
import ./mail/keeping { Given, Keeping }

// A decision keeps the answers that it was made about, and lapses if an edit to a list alters them.
pub data Decisions {
  intended: List<Change> = [],
  copies: List<CopyDecision> = [],
  keeps_mail: Bool = false,
}

pub data CopyDecision { restoration: Restoration, pasted: List<Change> }
pub Decisions is Json

pub type Choice = intended | copied | kept_both

// A difference is `mended` when some other copy has done away with it, and `kept` when keeping the
// mail has settled it.
pub type Status = open | decided(Choice) | mended | kept

// `pasted` is how the new list changes the subject's answers, and `remaining` how the settled one
// still does.
pub data Difference {
  subject: Subject,
  status: Status,
  pasted: List<Change>,
  remaining: List<Change>,
  has_copy: Bool,
  // It can't be decided, because the mail is kept.
  is_fixed: Bool = false,
}

pub type Review {
  pub readonly old_zone: Zone,
  pub readonly new_zone: Zone,
  pub readonly settled: Zone,
  pub readonly decisions: Decisions,
  pub readonly asked: List<Name>,
  // These are from the old zone to the settled one, and include those that are inherited.
  pub readonly changes: List<Change>,
  pub readonly differences: List<Difference>,
  pub readonly keeps_mail: Bool,
  // The name that the kept mail has been given, if it needed one.
  pub readonly own_name: Name?,
  // The addresses that were added to the SPF policy, so that the kept mail can still be sent.
  pub readonly added_senders: List<Text>,
  // The changes that keep the mail where it is, and so need no decision.
  pub readonly kept: List<Change>,
}
  claim every change in @kept { is_about_mail(change, @own_name) }
  claim @keeps_mail or (@kept.is_empty() and @own_name is none)
  claim every name in @asked {
    every topic in changes.topics_to_ask(@old_zone, @settled) {
      if changes.change_at(@old_zone, @settled, name, topic) is some(change) {
        @changes.has(change)
      }
    }
  }
  claim every name in @asked {
    if changes.change_at(@old_zone, @settled, name, :address) is some(change) {
      @changes.has(change) and change.topic is :address
    }
  }
  claim every name in @old_zone.names { @asked.has(name) }
  claim every name in @settled.names { @asked.has(name) }
  claim changes.has_destinations(@asked, @old_zone) and changes.has_destinations(@asked, @settled)

// Keeping the mail copies none of `spared`.
pub fn Review.new(
  old_zone: Zone,
  new_zone: Zone,
  decisions: Decisions,
  spared: [Subject] = [],
) -> Review {
  claim identical(result.old_zone, old_zone) and identical(result.decisions, decisions)
  claim result.keeps_mail
    == (decisions.keeps_mail and any record in old_zone.records { record.value.kind is :mx })

  pasted_changes = changes.between(old_zone, new_zone)
  pasted = by_subject(pasted_changes, old_zone, new_zone, new_zone)
  chosen =
    decisions.copies.filter(it => it.is_current(old_zone.domain, pasted)).map(it => it.restoration)

  pasted_names = pasted_changes.map(it => it.name)
  keeps_mail = decisions.keeps_mail and keeping.is_offered(old_zone)
  mail: Keeping? = if keeps_mail {
    keeping.work_out(Given {
      old_zone,
      new_zone,
      pasted,
      pasted_names,
      chosen,
      intended: decisions.intended,
      spared,
    })
  } else {
    none
  }

  restorations = mail?.restorations else chosen
  settled = mail?.settled else copying.restore(old_zone, new_zone, chosen)

  // A copy may have removed a name, which a wildcard could then answer for.
  discussed = pasted_names + restorations.map(it => it.subject.name)
  asked = changes.names_to_ask(old_zone, settled, also: discussed)
  settled_changes = changes.between(old_zone, settled, also: discussed)
  remaining = by_subject(settled_changes, old_zone, new_zone, settled)
  differences = match mail {
    some(it) => list_with_mail(it, pasted, remaining, decisions.intended)
    none => list_differences(pasted, remaining, restorations, decisions.intended)
  }

  own_name = mail?.own_name
  kept: List<Change> = if keeps_mail {
    kept_changes(own_name, differences, remaining, decisions.intended)
  } else {
    []
  }

  Review {
    old_zone,
    new_zone,
    settled,
    decisions,
    asked,
    changes: settled_changes,
    differences,
    keeps_mail,
    own_name,
    added_senders: mail?.senders else [],
    kept,
  }
}

// Only a settled review is given a plan.
pub fn Review.is_settled(self) -> Bool {
  claim result
    == (@is_mail_safe() and every change in @changes {
      @decisions.intended.has(change)
        or @kept.has(change)
        or change.inherited_from(@old_zone, @settled) is not none
    })

  // Kept mail goes to each server that it did, at that priority, and to no other.
  claim if result and @keeps_mail {
    every record in @old_zone.records {
      if delivery.is_own_mx(record, @old_zone) {
        delivery.covers(record.name, @settled, @old_zone)
          and delivery.covers(record.name, @old_zone, @settled)
      }
    }
  }

  // Nobody is sent to other addresses unless that was marked as intended for the very name, or it's
  // the name that the mail was given.
  claim if result {
    every name in @asked {
      if changes.change_at(@old_zone, @settled, name, :address) is some(change) {
        @decisions.intended.has(change) or @own_name == name
      }
    }
  }

  @is_mail_safe() and @changes.all(change => {
    @decisions.intended.has(change)
      or @kept.has(change)
      or change.inherited_from(@old_zone, @settled) is not none
  })
}

// While the mail is kept, it's no excuse that a change to it was once marked as intended.
fn Review.is_mail_safe(self) -> Bool {
  not @keeps_mail or (@open_count() == 0 and delivery.sends_alike(@old_zone, @settled))
}

pub fn Review.open_count(self) -> Int { @differences.count(it => it.status is :open) }

pub fn Review.difference_for(self, subject: Subject) -> read Difference? {
  @differences.first_where(it => it.subject == subject)
}

pub fn Review.subject_of(self, name: Name, topic: Topic) -> Subject {
  subject_for(name, topic, @old_zone, @new_zone)
}

// Returns the decisions with this choice made for each subject, or with none for them.
pub fn Review.deciding(self, wanted: [Subject], choice: Choice?) -> Decisions {
  fixed = @differences.filter(it => it.is_fixed).map(it => copy it.subject)
  subjects = wanted.filter(subject => not fixed.has(subject))
  var decisions = @decisions
  decisions.intended.retain(change => not subjects.has(@subject_of(change.name, change.topic)))
  decisions.copies.retain(it => not subjects.has(it.restoration.subject))
  if choice is some(:copied | :kept_both) {
    for difference in @differences.filter(it => subjects.has(it.subject)) {
      restoration = Restoration { subject: difference.subject, keeps_new: choice == :kept_both }
      decisions.copies.push(CopyDecision { restoration, pasted: difference.pasted })
    }
  }

  if choice is some(:intended | :kept_both) {
    for difference in Review(@old_zone, @new_zone, decisions, spared: subjects).differences {
      if not subjects.has(difference.subject) { continue }
      decisions.intended.extend(difference.remaining)

      // This keeps it from being copied for the mail's sake, whatever else is.
      if @keeps_mail and choice == :intended {
        decisions.intended.extend(difference.pasted.filter(it => not difference.remaining.has(it)))
      }
    }
  }

  decisions
}

pub type BySubject = Map<Subject, List<Change>>

fn CopyDecision.is_current(self, domain: Name, pasted: BySubject) -> Bool {
  subject = @restoration.subject
  subject.name.is_within(domain) and @pasted == changes_of(subject, pasted)
}

pub fn changes_of(subject: Subject, all: BySubject) -> List<Change> { all.get(subject) else [] }

// Subjects come from the pasted zones alone, so that they stay put while decisions are made.
pub fn subject_for(name: Name, topic: Topic, old_zone: Zone, new_zone: Zone) -> Subject {
  is_whole = is_taken_over(old_zone, name) or is_taken_over(new_zone, name)
  Subject { name, topic: if is_whole { none } else { topic } }
}

fn is_taken_over(zone: Zone, name: Name) -> Bool {
  zone.delegation_of(name) is not none or zone.records_for(name).any(it => it.value.kind is :cname)
}

pub fn by_subject(found: [Change], old_zone: Zone, new_zone: Zone, compared: Zone) -> BySubject {
  found
    .filter(change => change.inherited_from(old_zone, compared) is none)
    .group_by(change => subject_for(change.name, change.topic, old_zone, new_zone))
}

fn list_differences(
  pasted: BySubject,
  remaining: BySubject,
  restorations: [Restoration],
  intended: [Change],
  also: [Subject] = [],
) -> List<Difference> {
  subjects = Set.of(pasted.keys() + remaining.keys() + restorations.map(it => it.subject) + also)
  subjects.keys().sorted_by(subject => copy subject.name).map(subject => {
    keeps_new = restorations.first_where(it => it.subject == subject)?.keeps_new
    left = changes_of(subject, remaining)
    Difference {
      subject,
      status: status_of(left, left.all(change => intended.has(change)), keeps_new),
      pasted: changes_of(subject, pasted),
      remaining: left,
      has_copy: keeps_new is not none,
    }
  })
}

// `remaining` is how the settled list differs, which includes what keeping the mail has changed.
fn list_with_mail(
  mail: Keeping,
  pasted: BySubject,
  remaining: BySubject,
  intended: [Change],
) -> List<Difference> {
  also = remaining.keys() + mail.failed
  list_differences(pasted, mail.remaining, mail.restorations, intended, also: also)
    .map(difference => {
      subject = difference.subject
      is_decidable = difference.has_copy or pasted.has(subject) or mail.remaining.has(subject)
      if is_decidable and not mail.fixed.has(subject) { return difference }
      Difference {
        ..difference,
        status: if mail.failed.has(subject) { :open } else { :kept },
        remaining: changes_of(subject, remaining),
        is_fixed: true,
      }
    })
}

// The changes that keeping the mail has made, to subjects that are otherwise settled.
fn kept_changes(
  own_name: Name?,
  differences: [Difference],
  remaining: BySubject,
  intended: [Change],
) -> List<Change> {
  differences
    .filter(it => it.status is not :open)
    .flat_map(it => changes_of(it.subject, remaining))
    .filter(change => is_about_mail(change, own_name) and not intended.has(change))
}

fn is_about_mail(change: Change, own_name: Name?) -> Bool {
  change.topic is :mail | :sender_policy | :other(:srv) or own_name == change.name
}

// `keeps_new` is none if nothing was copied.
fn status_of(remaining: [Change], are_intended: Bool, keeps_new: Bool?) -> Status {
  if not are_intended { return :open }
  match keeps_new {
    some(true) => :decided(:kept_both)
    some(false) => :decided(:copied)
    none => if remaining.is_empty() { :mended } else { :decided(:intended) }
  }
}
