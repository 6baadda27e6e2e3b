// A plan as a list of things to do, in words. The page and both downloads show these same entries.
import ./dns/answer { outcome_of }
import ./dns/name { Name }
import ./dns/record { Record }
import ./dns/zone { Zone }
import ./move/listing
import ./move/mail/mail_steps { MailStep }
import ./move/mail/risks
import ./move/plan { Plan }
import ./move/retiring { Retirement, Usage }
import ./move/review { Review }
import ./move/servers { served_ttl }
import ./wording { duration_text, mail_edit_text, mail_step_title }

// Steps that are due at the same minute are taken in this order.
pub type Phase = prepare | switch | check | retire

// `at` is in seconds since 1970.
pub data Entry { at: Int, phase: Phase, title: Text, detail: Text, items: List<Text> = [] }

pub fn entries(plan: Plan, review: Review) -> List<Entry> {
  // Above each step that switches something off, there's its own check, or else the last check.
  claim every index, step in result {
    if step.phase is :retire {
      any earlier in 0..index {
        result[earlier].phase is :check and plan.is_check_for(result[earlier].at, step.at)
      }
    }
  }

  claim every later in 0..result.size {
    every earlier in 0..later { not result[later].is_before(result[earlier]) }
  }

  claim every step in result { step.phase is :switch or plan.past.timing.allows(step.at) }

  // The plan's times take it that these TTLs are lowered, and the switch is made, just when it
  // says.
  claim every record in plan.past.lowered {
    any step in result { step.lowers(record, plan) }
  }

  claim every due in plan.lead_up.mail_steps {
    any step in result { step.changes_mail(due, plan) }
  }

  claim plan.lead_up.ds_forgotten is none or any step in result { step.removes_ds(plan) }
  claim any step in result { step.phase is :switch }
  claim every step in result {
    if step.phase is :switch { step.at == plan.past.timing.switch }
  }

  // Each retirement is shown at its time, and so is the DNS service's closing. Nothing else is.
  claim every retirement in plan.retirements {
    any step in result { step.retires(retirement) }
  }

  claim plan.dns_closes is none or any step in result { step.closes_dns(plan) }
  claim every step in result {
    if step.phase is :retire { step.closes_dns(plan) or step.has_only_due_servers(plan) }
  }

  // The check for a server that goes early lists every name that it served.
  claim every retirement in plan.retirements {
    if retirement.at < plan.complete {
      any step in result { step.checks_names_of(retirement, plan) }
    }
  }

  shutdowns = retirements(plan) + closing(plan)
  checks = checks_for(shutdowns, plan, review)
  var all = preparations(plan) + [switch(plan, review)] + checks + shutdowns

  all.sort_with((a, b) => a.is_before(b))

  // Each shutdown's check sorts ahead of it.
  prove every step in all {
    if step.phase is :retire {
      any check in all {
        check.phase is :check and check.is_before(step) and plan.is_check_for(check.at, step.at)
      }
    }
  }

  all
}

spec fn Entry.lowers(self, record: Record, plan: Plan) -> Bool {
  (timing, zone) = (plan.past.timing, plan.past.zone)
  @phase is :prepare
    and @at == timing.start
    and @title == "Lower these TTLs to {timing.short_ttl} at the old host"
    and @items.has(
      "{record.name.relative_to(zone.domain)} {record.value.kind.label()}, from {served_ttl(record, zone)} to {timing.short_ttl}"
    )
}

spec fn Entry.changes_mail(self, due: MailStep, plan: Plan) -> Bool {
  @phase is :prepare
    and @at == due.at
    and @items == due.edits().map(it => mail_edit_text(it, plan.past.zone.domain))
}

spec fn Entry.removes_ds(self, plan: Plan) -> Bool {
  @at == plan.past.timing.start and @title == "Remove the DS record at the registrar"
}

pub spec fn names_server(item: Str, retirement: Retirement) -> Bool {
  item.starts_with("{retirement.usage.server.text()}, which served ")
}

spec fn Entry.retires(self, retirement: Retirement) -> Bool {
  @phase is :retire
    and @at == retirement.at
    and any item in @items { names_server(item, retirement) }
}

pub spec fn Entry.has_only_due_servers(self, plan: Plan) -> Bool {
  (@title == "Retire {@items.size} old servers" or any retirement in plan.retirements {
    retirement.at == @at and @title == "Retire {retirement.usage.server.text()}"
  })
    and every item in @items {
      any retirement in plan.retirements { retirement.at == @at and names_server(item, retirement) }
    }
}

pub spec fn Entry.closes_dns(self, plan: Plan) -> Bool {
  @phase is :retire
    and @title == "Close the old DNS service"
    and plan.dns_closes == @at
    and every item in @items {
      any name in listing.name_server_names(plan.past.zone) {
        item == old_name_server_text(name, plan.past.zone) and not plan.needs_name_server(name, @at)
      }
    }
}

spec fn Entry.checks_names_of(self, retirement: Retirement, plan: Plan) -> Bool {
  @phase is :check
    and plan.is_check_for(@at, retirement.at)
    and every record in retirement.usage.records { @items.has(record.name.text()) }
}

fn Entry.is_before(self, other: Entry) -> Bool {
  if @at == other.at { Int(@phase) < Int(other.phase) } else { @at < other.at }
}

fn preparations(plan: Plan) -> List<Entry> {
  claim every entry in result { entry.phase is :prepare }
  claim every entry in result {
    entry.at == plan.past.timing.start or any due in plan.lead_up.mail_steps { due.at == entry.at }
  }

  claim every record in plan.past.lowered {
    any step in result { step.lowers(record, plan) }
  }

  claim every due in plan.lead_up.mail_steps {
    any step in result { step.changes_mail(due, plan) }
  }

  claim plan.lead_up.ds_forgotten is none or any step in result { step.removes_ds(plan) }

  (timing, zone) = (plan.past.timing, plan.past.zone)
  var found = List<Entry>()
  if plan.lead_up.ds_forgotten is not none {
    found.push(Entry {
      at: timing.start,
      phase: :prepare,
      title: "Remove the DS record at the registrar",
      detail: "Resolvers may remember it for {duration_text(timing.registry_ttl)}, so leave the old zone"
        + " signed at its host.",
    })
  }

  found.append(
    plan.lead_up.mail_steps.filter(it => not it.is_second).map(it => mail_entry(it, plan))
  )
  if not plan.past.lowered.is_empty() {
    found.push(Entry {
      at: timing.start,
      phase: :prepare,
      title: "Lower these TTLs to {timing.short_ttl} at the old host",
      detail: "Resolvers will then forget an old answer in {duration_text(timing.short_ttl)}. Leave the"
        + " old list on this page as it is, since the plan counts from its longer TTLs. If more"
        + " TTLs are listed here after you've begun, start the plan again.",
      items: Set.of(plan.past.lowered.map(record => {
        "{set_text(record, plan)}, from {served_ttl(record, zone)} to {timing.short_ttl}"
      })).keys(),
    })
  }

  if timing.handover is not :same_servers {
    found.push(Entry {
      at: timing.start,
      phase: :prepare,
      title: "Load the settled list at the new host",
      detail: "Nobody asks the new name servers yet, so this changes nothing for the customer.",
    })
  }

  found + plan.lead_up.mail_steps.filter(it => it.is_second).map(it => mail_entry(it, plan))
}

fn mail_entry(step: MailStep, plan: Plan) -> Entry {
  // Some of the new records only last until the switch, and mustn't outlive the lowered ones.
  ttl = (step.added.map(record => record.ttl) + [plan.past.timing.short_ttl]).min()
    else panic("there's one")
  reason = if step.is_second {
    "Every sender can find the mail's own name by now, so point the MX records at it."
  } else {
    "The mail goes to the same servers as before, but no longer depends on the website."
  }

  Entry {
    at: step.at,
    phase: :prepare,
    title: mail_step_title(step.is_second),
    detail: "{reason} Make the changes together, give each new record a TTL of {ttl}, and leave the old list on this page as it is.",
    items: step.edits().map(it => mail_edit_text(it, plan.past.zone.domain)),
  }
}

fn switch(plan: Plan, review: Review) -> Entry {
  claim result.phase is :switch and result.at == plan.past.timing.switch

  timing = plan.past.timing
  (title, detail) = match timing.handover {
    :same_servers =>
      ("Switch: replace the records with the settled list", "The name servers stay as they are.")
    :both_hosts => (
      "Switch: update the old host, and change the name servers",
      "Replace the old host's records with the settled list, and point its NS records at the new name servers,"
        + " since some resolvers will keep asking it. Then give the registrar the new name servers.",
    )
    :new_host_only => (
      "Switch: change the name servers at the registrar",
      "The old host will go on giving its old answers to resolvers that remember it.",
    )
  }

  new_servers: List<Name> = if timing.handover is :same_servers {
    []
  } else {
    listing.name_server_names(review.settled)
  }

  needs_glue = new_servers.any(name => name.is_within(review.settled.domain))
  glue = " The registrar also keeps the address of each name server within the domain, as a glue"
    + " record. Set that too, even if the name is the same as before."
  Entry {
    at: timing.switch,
    phase: :switch,
    title,
    detail: detail + (if needs_glue { glue } else { "" }) + dropped_mail_names(review),
    items: new_servers.map(name => with_addresses(name, review.settled) else name.text()),
  }
}

fn with_addresses(name_server: Name, zone: Zone) -> Text? {
  addresses = listing.name_server_addresses(name_server, zone)
  if addresses.is_empty() { none } else { "{name_server.text()} at {addresses.join(" and ")}" }
}

// After the switch, a name within the domain may lead to the new host, so it's never given alone.
pub fn old_name_server_text(name: Name, old_zone: Zone) -> Text {
  if not name.is_within(old_zone.domain) { return name.text() }
  with_addresses(name, old_zone) else "{name.text()} at the old host"
}

// A resolver may remember an old MX record for longer than it does the address that goes with it.
fn dropped_mail_names(review: Review) -> Text {
  if review.keeps_mail() { return "" }
  dropped = risks.destinations(review.old_zone).filter(name => {
    outcome_of(review.old_zone, name, :address) is not :nothing
      and outcome_of(review.settled, name, :address) is :nothing
  })

  if dropped.is_empty() { return "" }
  names = dropped.map(name => name.text()).join(" and ")
  " A remembered MX record can still send mail to {names}, which will have no address. To be safe,"
    + " copy that old record across, and remove it in a later move."
}

// Steps that come before the last check get one of their own, which those at the same minute share.
fn checks_for(shutdowns: [Entry], plan: Plan, review: Review) -> List<Entry> {
  proved require every step in shutdowns { plan.shuts_down_at(step.at) }
  claim every check in result { check.phase is :check and plan.past.timing.allows(check.at) }
  claim every step in shutdowns {
    any check in result { check.at <= step.at and plan.is_check_for(check.at, step.at) }
  }

  claim every retirement in plan.retirements {
    if retirement.at < plan.complete and shutdowns.any(step => step.at == retirement.at) {
      any check in result { check.checks_names_of(retirement, plan) }
    }
  }

  var checks: List<Entry> = [last_check(plan, review)], checked = List<Int>()
  for step in shutdowns {
    invariant every time in checked {
      any check in checks { check.at <= time and plan.is_check_for(check.at, time) }
    }

    invariant every retirement in plan.retirements {
      if checked.has(retirement.at) {
        any check in checks { check.checks_names_of(retirement, plan) }
      }
    }

    if step.at < plan.complete and not checked.has(step.at) {
      checks.push(early_check(plan, step.at))
      checked.push(step.at)
    }
  }

  checks
}

fn last_check(plan: Plan, review: Review) -> Entry {
  claim result.phase is :check and result.at == plan.complete

  has_mail = review.settled.records.any(record => record.value.kind is :mx)
  Entry {
    at: plan.complete,
    phase: :check,
    title: "Check that everything works",
    detail: "Every old answer has expired by now. Open the website"
      + (if has_mail { ", and send mail to and from the domain." } else { "." }),
  }
}

// The check for all that's switched off at `due`. Other old answers may still be remembered then.
fn early_check(plan: Plan, due: Int) -> Entry {
  proved require plan.shuts_down_at(due) and due < plan.complete
  claim result.phase is :check and plan.past.timing.allows(result.at)
  claim result.at <= due and plan.is_check_for(result.at, due)
  claim every retirement in plan.retirements {
    if retirement.at == due { result.checks_names_of(retirement, plan) }
  }

  usages = plan.retirements.filter(it => it.at == due).map(it => copy it.usage)
  var going = usages.map(usage => usage.server.text())
  var names = usages.flat_map(usage => users(usage))
  prove every retirement in plan.retirements {
    if retirement.at == due { usages.has(retirement.usage) }
  }

  prove every usage in usages {
    every record in usage.records { names.has(record.name.text()) }
  }

  if plan.dns_closes == due {
    going.push("the old DNS service")
    names.push(plan.past.zone.domain.text())
  }

  items = Set.of(names).keys()
  prove every name in names { items.has(name) }
  Entry {
    at: plan.check_before(due),
    phase: :check,
    title: "Check before switching off",
    detail: "You're about to switch off {going.join(", ")}. The answers that led there have expired, so"
      + " check that each of these names works, unless you meant to drop it.",
    items,
  }
}

fn retirements(plan: Plan) -> List<Entry> {
  claim every retirement in plan.retirements {
    any step in result { step.retires(retirement) }
  }

  claim every step in result { step.phase is :retire and step.has_only_due_servers(plan) }
  claim every step in result { plan.shuts_down_at(step.at) }

  plan.retirements.group_by(retirement => retirement.at).map((at, due) => {
    Entry {
      at,
      phase: :retire,
      title: if due is [only] {
        "Retire {only.usage.server.text()}"
      } else {
        "Retire {due.size} old servers"
      },
      detail: "The last answer that leads {if due.size == 1 { "there" } else { "to them" }} has expired, and no settled record does.",
      items: due.map(retirement => retirement_text(retirement, plan)),
    }
  })
}

fn retirement_text(retirement: Retirement, plan: Plan) -> Text {
  claim names_server(result, retirement)

  usage = retirement.usage
  text = "{usage.server.text()}, which served {users_text(usage)}"
  twin = surviving_twin(usage, plan) else return text
  "{text}. It may be the same machine as {twin}, which must stay on"
}

// An IPv4 and an IPv6 address under one name are often one machine.
fn surviving_twin(usage: Usage, plan: Plan) -> Text? {
  :address(address) = usage.server else return none
  addresses = usage.records.filter(it => it.value.kind is :a | :aaaa).map(it => copy it.value.text)
  addresses.first_where(other => {
    other.has(':') != address.has(':') and plan.survivors.any(it => it.server == :address(other))
  })
}

fn closing(plan: Plan) -> List<Entry> {
  claim result.is_empty() == (plan.dns_closes is none)
  claim every step in result { step.closes_dns(plan) }

  due = plan.dns_closes else return []
  zone = plan.past.zone
  names = listing.name_server_names(zone)
  spared = names
    .filter(name => plan.needs_name_server(name, due))
    .map(name => old_name_server_text(name, zone))
  caution = " Leave {spared.join(" and ")} running, since other records lead there."
  [
    Entry {
      at: due,
      phase: :retire,
      title: "Close the old DNS service",
      detail: "No resolver remembers the old name servers any more."
        + (if spared.is_empty() { "" } else { caution }),
      items: names
        .filter(name => not plan.needs_name_server(name, due))
        .map(name => old_name_server_text(name, zone)),
    },
  ]
}

// The names that send people to a server.
fn users(usage: Usage) -> List<Text> {
  claim every record in usage.records { result.has(record.name.text()) }

  Set.of(usage.records.map(record => record.name.text())).keys()
}

const max_users = 4

fn users_text(usage: Usage) -> Text {
  names = users(usage)
  shown = names.first_items(max_users).join(", ")
  if names.size > max_users { "{shown} and {names.size - max_users} more" } else { shown }
}

fn set_text(record: Record, plan: Plan) -> Text {
  "{record.name.relative_to(plan.past.zone.domain)} {record.value.kind.label()}"
}

pub fn survivor_text(usage: Usage) -> Text {
  "{usage.server.text()} is still used by {users_text(usage)}"
}
