// What the technician should know beside a plan's steps. A warning changes no time, and holds
// nothing back. The page and both downloads show the same ones.
import ./move/mail/risks
import ./move/plan { Plan }
import ./move/review { Review }
import ./wording { duration_text }

// `has_list_changed` is whether the settled records have changed since the start.
pub fn about(plan: Plan, review: Review, has_list_changed: Bool) -> List<Text> {
  signing_warnings(plan)
    + reload_warnings(plan, has_list_changed)
    + name_server_warnings(plan)
    + delegation_warnings(plan)
    + sender_warnings(review)
    + (if review.keeps_mail() { kept_mail_warnings(plan) } else { delivery_warnings(review) })
}

fn signing_warnings(plan: Plan) -> List<Text> {
  timing = plan.past.timing
  if plan.lead_up.ds_forgotten is none { return [] }
  [
    "The old zone is signed with DNSSEC. Remove its DS record at the registrar at least"
      + " {duration_text(timing.registry_ttl)} before the switch, or resolvers will reject the new host's answers.",
  ]
}

// The switch only updates the old host, and the new one was loaded at the start.
fn reload_warnings(plan: Plan, has_list_changed: Bool) -> List<Text> {
  if not has_list_changed or plan.past.timing.handover is :same_servers { return [] }
  ["The settled list has changed since the start. Load it at the new host again before you switch."]
}

// Panels often hide a domain's own NS records.
fn name_server_warnings(plan: Plan) -> List<Text> {
  if plan.retirements.is_empty() or not plan.past.zone.name_servers().is_empty() { return [] }
  going: Text = if plan.retirements is [only] {
    only.usage.server.text()
  } else {
    "any server that the plan retires"
  }

  [
    "The old list has no NS records for {plan.past.zone.domain.text()}, so {going} may be a name server too. Add"
      + " those records to the old list before you retire anything. If the panel hides them, ask the registrar.",
  ]
}

// Resolvers prefer the NS records that a delegated zone gives for itself, and nobody pasted those.
fn delegation_warnings(plan: Plan) -> List<Text> {
  delegations = plan.retirements
    .flat_map(retirement => copy retirement.usage.records)
    .filter(record => record.value.kind is :ns and record.name != plan.past.zone.domain)
  Set.of(delegations.map(record => record.name.text())).keys().map(name => {
    "{name} has a zone of its own, whose TTLs this page can't see. Before you retire its old name"
      + " servers, point the NS records in that zone at any new ones, and wait out its longest TTL."
  })
}

fn sender_warnings(review: Review) -> List<Text> {
  risks.lost_senders(review.old_zone, review.settled).map(address => {
    "The SPF policy no longer allows {address}, which the MX records lead to. If that server sends"
      + " the domain's mail, add it to the policy, or the mail may be rejected."
  })
}

fn kept_mail_warnings(plan: Plan) -> List<Text> {
  if not plan.risks_mail() { return [] }
  cause = if plan.lead_up.mail_ready is none {
    "its records can't be changed at the old host first. To be safe, have the new web server accept"
      + " the mail, or pass it on, until the last check."
  } else {
    "the switch comes before the old mail records have expired. To be safe, let the page choose the time."
  }

  ["Mail can go astray for a while, because {cause}"]
}

fn delivery_warnings(review: Review) -> List<Text> {
  risks.misdeliveries(review.old_zone, review.settled).map(((destination, server)) => {
    "A remembered MX record can send mail to {server}, which {destination.text()} will lead to. To be"
      + " safe, change the MX record in an earlier move, or have that server accept the mail."
  })
}

// The times only hold if the first steps were taken when the plan says, which the page can't see.
pub fn late_start(plan: Plan, now: Int) -> Text? {
  if now <= plan.past.timing.start + 60 { return none }
  "This plan's start has passed. Its times are too early unless you began then"
    + (if plan.past.lowered.is_empty() {
      "."
    } else {
      ", and lowered every TTL as it's listed now."
    })
}
