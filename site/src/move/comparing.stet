// Compares a zone with the old list, and groups what changes by the decision that it calls for.
import ../dns/name { Name }
import ../dns/record { Topic }
import ../dns/zone { Zone }
import ./changes { Change }
import ./copying { Restoration, Subject }

pub type Choice = intended | copied | kept_both

// A difference is `mended` when some other copy has done away with it, and `kept` when keeping the
// mail has settled it.
pub type Status = open | decided(Choice) | mended | kept

// `pasted` is how the new list changes the subject's answers, and `remaining` how the settled one
// still does.
pub data Difference {
  subject: Subject,
  status: Status,
  pasted: List<Change>,
  remaining: List<Change>,
  has_copy: Bool,
  // It can't be decided, because the mail is kept.
  is_fixed: Bool = false,
}

pub type BySubject = Map<Subject, List<Change>>

pub fn changes_of(subject: Subject, all: BySubject) -> List<Change> { all.get(subject) else [] }

// The two lists as they were pasted, how the new one differs, and the names whose answers do.
pub data Lists {
  old_zone: read Zone,
  new_zone: read Zone,
  pasted: BySubject,
  changed_names: List<Name>,
}

pub fn Lists.new(old_zone: Zone, new_zone: Zone) -> Lists {
  found = changes.between(old_zone, new_zone)
  var lists = Lists { old_zone, new_zone, pasted: Map(), changed_names: found.map(it => it.name) }
  lists.pasted = lists.by_subject(found, new_zone)
  lists
}

pub fn Lists.subject_of(self, name: Name, topic: Topic) -> Subject {
  subject_between(name, topic, @old_zone, @new_zone)
}

// Subjects come from the pasted zones alone, so that they stay put while decisions are made.
pub fn subject_between(name: Name, topic: Topic, old_zone: Zone, new_zone: Zone) -> Subject {
  in_old = subject_in(name, topic, old_zone)
  if in_old.topic is none { in_old } else { subject_in(name, topic, new_zone) }
}

// An alias or a delegation takes over its whole name.
pub fn subject_in(name: Name, topic: Topic, zone: Zone) -> Subject {
  is_whole = zone.delegation_of(name) is not none
    or zone.records_for(name).any(it => it.value.kind is :cname)
  Subject { name, topic: if is_whole { none } else { topic } }
}

// Groups the changes from the old list to `zone`, and leaves out those that are inherited.
pub fn Lists.by_subject(self, found: [Change], zone: Zone) -> BySubject {
  found
    .filter(change => change.inherited_from(@old_zone, zone) is none)
    .group_by(change => @subject_of(change.name, change.topic))
}

// A copy may have removed a name, which a wildcard could then answer for, so these are asked about
// whether or not a zone has them.
pub fn Lists.discussed(self, restorations: [Restoration]) -> List<Name> {
  @changed_names + restorations.map(it => it.subject.name)
}

// What the technician has decided. The subjects that are `spared` are about to be marked as
// intended.
pub data Wishes { copies: [Restoration], intended: [Change], spared: [Subject] }

// How a settled zone differs from the old one, in the answers about the names that were `asked`.
pub data Comparison {
  settled: Zone,
  asked: List<Name>,
  changes: List<Change>,
  remaining: BySubject,
}

pub fn Lists.compare(self, take settled: Zone, restorations: [Restoration]) -> Comparison {
  discussed = @discussed(restorations)
  asked = changes.names_to_ask(@old_zone, settled, also: discussed)
  found = changes.between(@old_zone, settled, also: discussed)
  remaining = @by_subject(found, settled)
  Comparison { settled, asked, changes: found, remaining }
}

// One for each subject that differs or did, that was copied, or that's among `also`.
pub fn Lists.differences(
  self,
  remaining: BySubject,
  restorations: [Restoration],
  intended: [Change],
  also: [Subject] = [],
) -> List<Difference> {
  subjects = Set.of(@pasted.keys() + remaining.keys() + restorations.map(it => it.subject) + also)
  subjects.keys().sorted_by(subject => copy subject.name).map(subject => {
    keeps_new = restorations.first_where(it => it.subject == subject)?.keeps_new
    left = changes_of(subject, remaining)
    Difference {
      subject,
      status: status_of(left, left.all(change => intended.has(change)), keeps_new),
      pasted: changes_of(subject, @pasted),
      remaining: left,
      has_copy: keeps_new is not none,
    }
  })
}

// `keeps_new` is none if nothing was copied.
fn status_of(remaining: [Change], are_intended: Bool, keeps_new: Bool?) -> Status {
  if not are_intended { return :open }
  match keeps_new {
    some(true) => :decided(:kept_both)
    some(false) => :decided(:copied)
    none => if remaining.is_empty() { :mended } else { :decided(:intended) }
  }
}
