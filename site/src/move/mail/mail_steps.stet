// While the mail is kept, its records change at the old host first, so that by the switch no sender
// remembers a way that's about to lead elsewhere. No answer there changes before it has to.
import json { Json }
import ../../dns/answer { follow, outcome_of }
import ../../dns/name { Name }
import ../../dns/policy
import ../../dns/record { Record, Value }
import ../../dns/zone { Zone }
import ../changes
import ../comparing { subject_in }
import ../copying { Restoration }
import ../outdated { lifetime_of_old_answer }
import ../review { Review }
import ../servers { served_ttl }
import ../settings { Settings }
import ../timing { whole_minute }
import ./delivery
import ./naming

// `replaced` are the old records that nobody is given for the mail after this step. A wildcard's
// alias can be one of those without being removed.
pub data MailStep {
  at: Int,
  // When it would be, if working hours didn't put it off.
  due: Int,
  is_second: Bool,
  removed: List<Record>,
  added: List<Record>,
  replaced: List<Record>,
  // What the old host serves after it.
  zone: Zone,
}

// One line of a mail step.
pub data MailEdit { is_second: Bool, is_added: Bool, name: Name, value: Value }
pub MailEdit is Json

pub fn MailStep.edits(self) -> List<MailEdit> {
  claim every record in @removed { result.has(@edit_of(record, false)) }
  claim every record in @added { result.has(@edit_of(record, true)) }

  // In a panel that takes one at a time, an MX record is best changed once its destination is
  // ready.
  lines = @removed.map(it => @edit_of(it, false)) + @added.map(it => @edit_of(it, true))
  Set.of(lines.sorted_by(it => (it.value.kind is :mx, copy it.name))).keys()
}

pub fn MailStep.edit_of(self, record: Record, is_added: Bool) -> MailEdit {
  MailEdit { is_second: @is_second, is_added, name: record.name, value: record.value }
}

// The records that leave no TTL to lower. A repointed MX record or a changed policy does leave one.
pub fn MailStep.removed_for_good(self) -> List<Record> {
  claim every record in result { @replaced.has(record) and @removed.has(record) }

  @replaced.filter(record => {
    is_succeeded = @zone.written_at(record.name).any(it => it.value.kind == record.value.kind)
    @removed.has(record) and (record.value.kind is :cname | :alias or not is_succeeded)
  })
}

// The first step is at the start, and the second only replaces old MX records.
pub spec fn MailStep.is_for(self, old_zone: Zone, settings: Settings) -> Bool {
  if not @is_second { return @at == settings.start }
  every record in @replaced { record.value.kind is :mx and old_zone.records.has(record) }
}

// Returns none if something would have to change first, and can't.
pub fn schedule(review: Review, settings: Settings) -> List<MailStep>? {
  claim if result is some(steps) {
    (review.keeps_mail() and settings.handover is not :new_host_only) or steps.is_empty()
  }

  claim if result is some(steps) {
    every step in steps { step.is_for(review.old_zone, settings) }
  }

  claim if result is some(steps) {
    every step in steps {
      if step.due <= settings.start {
        step.at == step.due
      } else {
        settings.hours.is_first(step.at, step.due)
      }
    }
  }

  mail = review.mail else return some([])
  old_zone = review.old_zone
  unaliased = aliases_that_go(review)
  prepared = policy.allowing(with_final_addresses(review, unaliased), mail.added_senders)
  if is_spoiled(review, prepared, unaliased) { return none }

  repointed = naming.repoint(old_zone, prepared, mail.own_name)
  if missing_from(old_zone, repointed).is_empty() and missing_from(repointed, old_zone).is_empty() {
    return some([])
  }

  if settings.handover is :new_host_only { return none }

  overridden = unaliased
    .filter(name => not has_same_alias(name, old_zone, prepared))
    .filter_map(name => old_zone.alias_for(name, :address))
  awaited = if mail.own_name is some(name) {
    changes.change_at(old_zone, prepared, name, :address)
  } else {
    none
  }

  after_first: read Zone = if awaited is none { repointed } else { prepared }
  removed = missing_from(after_first, old_zone)
  var steps: List<MailStep> = [
    MailStep {
      at: settings.start,
      due: settings.start,
      is_second: false,
      removed,
      added: missing_from(old_zone, after_first),
      replaced: removed + overridden,
      zone: after_first,
    },
  ]

  if awaited is some(change) {
    outdated = missing_from(repointed, prepared)
    due = whole_minute(settings.start + lifetime_of_old_answer(change, old_zone))
    steps.push(MailStep {
      at: settings.hours.soonest(due, settings.start),
      due,
      is_second: true,
      removed: outdated,
      added: missing_from(prepared, repointed),
      replaced: outdated.filter(
        record => record.value.kind is :mx and old_zone.records.has(record)
      ),
      zone: repointed,
    })
  }

  steps
}

pub spec fn MailStep.is_over_by(self, time: Int, old_zone: Zone, settings: Settings) -> Bool {
  @at <= time and every record in @replaced {
    ttl = served_ttl(record, old_zone)
    settings.start + ttl <= time and @at + min(ttl, settings.short_ttl) <= time
  }
}

// When the records that the step replaces have expired, if they were lowered at the start.
pub fn MailStep.expired(self, old_zone: Zone, settings: Settings) -> Int {
  claim @is_over_by(result, old_zone, settings)

  var latest = @at
  for record in @replaced {
    ttl = served_ttl(record, old_zone)
    latest = max(latest, max(settings.start + ttl, @at + min(ttl, settings.short_ttl)))
  }

  latest
}

// The domain's own addresses are left until the switch.
fn lasting_hosts(review: Review) -> List<Name> {
  naming.lasting_hosts(review.old_zone, review.own_name())
}

// An alias beyond one that goes is no longer on the mail's way, and may be the website's.
fn aliases_that_go(review: Review) -> List<Name> {
  passed = lasting_hosts(review).flat_map(name => follow(review.settled, name, :address).names)
  Set.of(passed).keys().filter(name => {
    review.old_zone.alias_for(name, :address) is not none
      and not has_same_alias(name, review.old_zone, review.settled)
  })
}

fn has_same_alias(name: Name, zone: Zone, other: Zone) -> Bool {
  zone.alias_for(name, :address)?.value == other.alias_for(name, :address)?.value
}

// The old zone with those aliases written out, and with the mail's own name.
fn with_final_addresses(review: Review, unaliased: [Name]) -> Zone {
  old_zone = review.old_zone
  subjects = unaliased.map(name => subject_in(name, :address, old_zone))

  // This is done at the old host, so its zone is both where the answers come from and what's
  // edited.
  var zone = copying.write_out(old_zone, old_zone, subjects)
  if review.own_name() is some(name) {
    if not naming.shared_the_addresses(name, old_zone) {
      zone = copying.lend_addresses(old_zone, zone, name)
    } else if zone.written_at(name).is_empty() and not review.settled.written_at(name).is_empty() {
      zone = with_old_records(old_zone, zone, [name])
    }
  }

  // Those names may have cut others off from their wildcard.
  lasting = Set.of(old_way(review) + review.settled.records.map(record => record.name)).keys()
  with_old_records(old_zone, zone, lasting.filter(name => {
    zone.written_at(name).is_empty()
      and changes.change_at(old_zone, zone, name, :address) is not none
  }))
}

fn with_old_records(old_zone: Zone, zone: Zone, names: [Name]) -> Zone {
  copying.restore(old_zone, zone, names.map(name => {
    Restoration { subject: subject_in(name, :address, old_zone) }
  }))
}

// Every name that a sender can be sent to by the old records.
fn old_way(review: Review) -> List<Name> {
  hosts = delivery.hosts(review.old_zone) + lasting_hosts(review)
  Set.of(hosts.flat_map(name => follow(review.old_zone, name, :address).names)).keys()
}

// No record says "nothing", so a wildcard can spoil the changes for a destination that had no
// address.
fn is_spoiled(review: Review, prepared: Zone, unaliased: [Name]) -> Bool {
  old_zone = review.old_zone
  has_dead_alias = unaliased.any(name => outcome_of(old_zone, name, :address) is :nothing)
  (has_dead_alias and old_zone.names.any(name => name.is_wildcard()))
    or (review.own_name() is some(own) and not naming.has_old_addresses(own, prepared, old_zone))
    or old_way(review)
      .any(name => changes.change_at(old_zone, prepared, name, :address) is not none)
}

// The records of `other` that the zone lacks, whatever their TTLs.
fn missing_from(zone: Zone, other: Zone) -> List<Record> {
  other.records.filter(record => zone.written_at(record.name).all(it => it.value != record.value))
}
