import ../dns/answer { Outcome, outcome_of }
import ../dns/name { Name }
import ../dns/record { Kind, Topic }
import ../helpers { Line, accept_all, domain, generated_zone, listed, named, zone_of }
import ../timetables { hour, plan_for, plan_of, usual }
import ./review { Decisions }
import ./servers { Server }
import ./timing { Handover, Time }

const minute = 60

// The start is at 0, so that each time says how long after it a step comes.
fn settings(handover: Handover, switch: Time? = none) -> Settings {
  Settings { ..usual, start: 0, switch, handover }
}

fn Plan.times(self) -> List<(Text, Int)> { @retirements.map(it => (it.usage.server.text(), it.at)) }

const old_list = "@ 6h NS ns.old.example. | @ 4h A 192.0.2.1"
const new_list = "@ A 192.0.2.2"

test "there's no plan while a difference is open" {
  expect make(Review(zone_of(old_list), zone_of(new_list), Decisions {}), settings(:both_hosts))
    is none
}

test "once the old TTL has been waited out, only the short one is left" {
  plan = plan_for(old_list, new_list, settings(:both_hosts))
  expect listed(plan.past.lowered) == "@ A 192.0.2.1"
  expect plan.past.timing.switch == 4 * hour
  expect plan.complete == 4 * hour + 5 * minute
  expect plan.times() == [("192.0.2.1", 5 * hour + 5 * minute)]
  expect plan.dns_closes == 53 * hour
}

test "switching early doesn't shorten the old TTL" {
  plan = plan_for(old_list, new_list, settings(:same_servers, switch: hour))
  expect plan.times() == [("192.0.2.1", 5 * hour)]
  expect plan.dns_closes is none
}

test "an old host that can't be edited goes on answering until its name servers are forgotten" {
  plan = plan_for(old_list, new_list, settings(:new_host_only))
  expect plan.past.lowered == [] and plan.past.timing.switch == 0
  expect plan.times() == [("192.0.2.1", (48 + 6 + 4 + 1) * hour)]
  expect plan.dns_closes == (48 + 6 + 1) * hour
}

test "an alias, a mail record or a sibling with a longer TTL holds a server up" {
  longer = each("www 9h CNAME @", "mail 9h MX 10 @", "@ 9h A 192.0.2.9", "@ 9h AAAA 2001:db8::1")
  plan = plan_for("@ 1h A 192.0.2.1 | {longer}", new_list, settings(:same_servers, switch: 0))
  expect plan.times()[0] == ("192.0.2.1", 10 * hour)
}

test "a server that still carries the mail isn't retired" {
  mail = " | @ MX 10 mail | mail A 192.0.2.1"
  plan = plan_for(old_list + mail, new_list + mail, settings(:both_hosts))
  expect plan.retirements == []
  expect plan.survivors.map(it => listed(it.records)) == ["mail A 192.0.2.1"]
}

test "a name server's own machine waits for the registry, or stays if the name servers do" {
  old_lines = "@ 1h NS ns | ns 60 A 192.0.2.1"
  expect plan_for(old_lines, "", settings(:both_hosts)).times() == [("192.0.2.1", 49 * hour)]
  expect plan_for(old_lines, "", settings(:same_servers)).times() == []
}

test "a name server's machine waits for the registry, even if its name is in a delegated part" {
  delegation = "corp NS a.example."
  old_lines = "@ 1h NS ns.corp | ns.corp 60 A 192.0.2.1 | {delegation}"
  expect plan_for(old_lines, delegation, settings(:both_hosts)).times()
    == [("192.0.2.1", 49 * hour)]
  expect plan_for(old_lines, delegation, settings(:same_servers)).times() == []
}

const name_server = "@ 1d NS srv.old.example."
const old_mail = "@ 1h MX 10 srv.old.example."
const new_mail = "@ MX 10 mx.new.example."

test "a mail server that's also a name server goes no sooner than its DNS service" {
  plan = plan_for("{name_server} | {old_mail}", new_mail, settings(:both_hosts))
  expect plan.times() == [("srv.old.example", (1 + 48 + 1) * hour)]
  expect plan.dns_closes == (1 + 48 + 1) * hour
}

test "a mail server that's also a name server stays if the name servers do" {
  plan = plan_for("{name_server} | {old_mail}", new_mail, settings(:same_servers))
  expect plan.times() == []
  expect plan.survivors.map(it => listed(it.records)) == ["@ NS srv.old.example."]
}

test "an old server stays if the new list has it as a name server" {
  old_lines = each(old_mail, name_server)
  plan = plan_for(old_lines, "{name_server} | {new_mail}", settings(:both_hosts))
  expect plan.times() == []
  expect plan.survivors.map(it => listed(it.records)) == ["@ NS srv.old.example."]
}

test "a name server that does nothing else just goes or stays with the DNS service" {
  plan = plan_for(name_server, "", settings(each(Handover.same_servers, :both_hosts)))
  expect plan.times() == [] and plan.survivors == []
}

test "a new name isn't seen everywhere until its absence is forgotten" {
  expect plan_for("@ 9h SOA a b 1 1 1 1 2h", new_list, settings(:same_servers)).complete == 2 * hour
  expect plan_for("", new_list, settings(:same_servers)).complete == 24 * hour
}

test "an ALIAS to another domain may have had no address of the kind that takes its place" {
  at_once = settings(:same_servers, switch: 0)
  expect plan_for("www ALIAS far.example.", "www AAAA ::1", at_once).complete == 24 * hour
  expect plan_for("www CNAME far.example.", "www AAAA ::1", at_once).complete == hour
  expect plan_for("www ALIAS far.example.", "", at_once).complete == hour
}

test "an answer that goes away waits for its own old records, and for no others" {
  kept = "@ 1w A 192.0.2.1"
  dropped =
    each("ftp 2h A 192.0.2.1", "ftp 2h CNAME far.example.", "@ 2h MX 10 @", "@ 2h TXT hello")
  expect plan_for("{kept} | {dropped}", kept, settings(:same_servers, switch: 0)).complete
    == 2 * hour
}

test "seconds are rounded up" {
  expect plan_for("@ 61 A 192.0.2.1", "", settings(:same_servers)).times()
    == [("192.0.2.1", hour + 2 * minute)]
}

fn leads_to(outcome: Outcome, server: Server) -> Bool {
  match outcome {
    :found(values) => values.any(value => server == :address(value.text))
    :outside(name) => server == :host(name)
    else => false
  }
}

// This plays resolvers, and knows only what the plan tells the technician to do.
test "no resolver is sent to a server that has gone" (
  old_lines: List<Line>,
  handover: Handover,
  switch_minutes: u16,
) {
  review = accept_all(generated_zone(old_lines), zone_of("@ A 192.0.2.2"))
  switch = Int(switch_minutes) * minute
  plan = plan_of(review, Settings { ..settings(handover, switch: switch), margin: 0 })
  last_asked = if handover is :new_host_only { switch + 48 * hour } else { switch }
  for spelling in ["@", "www", "mail", "x", "a.www", "x.www", "a.b"] {
    answer = ask(review.old_zone, named(spelling), :address)
    for retirement in plan.retirements.filter(it => leads_to(answer.outcome, it.usage.server)) {
      expect not leads_to(
        outcome_of(review.settled, named(spelling), :address),
        retirement.usage.server,
      )
      for record in answer.aliases + answer.records {
        expect record.ttl <= retirement.at
        expect last_asked
            + (if plan.past.lowered.has(record) { min(record.ttl, 300) } else { record.ttl })
          <= retirement.at
      }
    }
  }
}

test "a new SPF policy waits for the name's other TXT records, which are remembered with it" {
  text = `@ 9h TXT "hello"`
  plan = plan_for(text, text + ` | @ TXT "v=spf1 a"`, settings(:same_servers, switch: 0))
  expect listed(plan.past.lowered) == `@ TXT "hello"` and plan.complete == 9 * hour
}

// What a resolver is told. It asks for one kind of record at a time, and knows nothing of topics.
fn reply(zone: Zone, name: Name, kind: Kind) -> Outcome {
  topics: List<Topic> = match kind {
    :mx => [:mail]
    :txt => [:text, :sender_policy]
    else => [:address]
  }

  outcomes = topics.map(topic => outcome_of(zone, name, topic))
  if outcomes[0] is not :nothing | :found(_) { return outcomes[0] }
  values = outcomes.flat_map(it => it.values().filter(value => value.kind == kind))
  if values.is_empty() { :nothing } else { :found(values) }
}

// Whether the host fetches the addresses from other servers itself, and so may have found none.
fn is_looked_up(zone: Zone, name: Name, kind: Kind) -> Bool {
  answer = ask(zone, name, :address)
  kind is :a | :aaaa
    and answer.outcome is :outside(_) | :delegated(_, _)
    and answer.aliases.any(record => record.value.kind is :alias)
}

const month = 30 * 24 * hour

// "No such record" outlasts every record here, so it's plain when the plan has waited for it.
test "the last check waits for \"no such record\" when an answer is new, and only then" (
  kept: List<Line>,
  dropped: List<Line>,
  added: List<Line>,
) {
  soa = zone_of("@ {month} SOA a b 1 1 1 1 {month}").records
  old_zone = Zone(domain(), generated_zone(kept + dropped).records + soa)
  review = accept_all(old_zone, generated_zone(kept + added))
  plan = plan_of(review, settings(:same_servers, switch: 0))

  var may_be_new = false
  for name in review.asked {
    for kind in [Kind.a, Kind.aaaa, Kind.mx, Kind.txt] {
      (before, after) = (reply(old_zone, name, kind), reply(review.settled, name, kind))
      if before == after or after is :nothing { continue }
      if before is :nothing or is_looked_up(old_zone, name, kind) { expect plan.complete >= month }
      if (before, after) is not (:found(_), :found(_)) { may_be_new = true }
    }
  }

  expect may_be_new or plan.complete < month
}
