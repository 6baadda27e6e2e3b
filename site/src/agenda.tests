import ./dns/answer { Answer, Outcome, ask }
import ./dns/name { Name }
import ./dns/record { Topic }
import ./dns/zone { Zone }
import ./helpers {
  Data, Lifetime, Line, Place, accept_all, all_intended, domain, generated_zone, named, zone_of,
}
import ./lists { new_site, old_site }
import ./move/settings { Settings }
import ./move/timing { Handover }
import ./timeline
import ./timetables { Timetable, day, hour, plan_of, steps_of, usual, working }

// With a start at 0, a short wait for the registry and no margin, the times are easy to work out.
fn brisk(handover: Handover) -> Settings {
  Settings { ..usual, start: 0, handover, registry_ttl: 2 * hour, margin: 0 }
}

fn from_the_switch(old_lines: Str, new_lines: Str, settings: Settings) -> List<Entry> {
  steps_of(all_intended(old_lines, new_lines), settings).filter(it => it.phase is not :prepare)
}

fn titles(handover: Handover) -> List<(Int, Text)> {
  steps_of(all_intended("@ NS ns.example. | @ A 192.0.2.1", "@ A 192.0.2.2"), brisk(handover))
    .map(it => (it.at, copy it.title))
}

expect titles(:same_servers) == [
  (0, "Lower these TTLs to 300 at the old host"),
  (3600, "Switch: replace the records with the settled list"),
  (3900, "Check that everything works"),
  (3900, "Retire 192.0.2.1"),
]

expect titles(:new_host_only) == [
  (0, "Load the settled list at the new host"),
  (0, "Switch: change the name servers at the registrar"),
  (10_800, "Check before switching off"),
  (10_800, "Close the old DNS service"),
  (14_400, "Check that everything works"),
  (14_400, "Retire 192.0.2.1"),
]

test "an address that may be on a machine that stays is pointed out" {
  mail = "mail A 192.0.2.1"
  found = from_the_switch("@ A 192.0.2.1 | @ AAAA 2001:db8::1 | {mail}", mail, brisk(:same_servers))
  expect found.first_where(it => it.phase is :retire)?.items == [
    "2001:db8::1, which served example.com. It may be the same machine as 192.0.2.1, which must stay on",
  ]
}

test "a mail name that's dropped while its MX record may be remembered is pointed out" {
  (old_lines, moved) = ("@ MX 10 mail | mail A 192.0.2.1", "@ MX 10 in.example.")
  warning = "can still send mail to mail.example.com, which will have no address"
  expect from_the_switch(old_lines, moved, brisk(:same_servers))[0].detail.contains(warning)
  expect not from_the_switch(
    old_lines,
    moved + " | mail A 192.0.2.1",
    brisk(:same_servers),
  )[0].detail.contains(warning)
}

const at_once = Settings { ..usual, switch: 9 * hour }

fn schedule(steps: [Entry]) -> List<Text> {
  steps.map(it => {
    clock = "{(it.at % day / hour).zero_pad(2)}:{(it.at % hour / 60).zero_pad(2)}"
    "Day {it.at / day + 1} {clock} {it.title.cut(':').0}"
  })
}

const with_ipv6 = "{new_site} | @ AAAA 2001:db8::7"

test "a plain move has just the one check" {
  expect schedule(from_the_switch(old_site, new_site, usual)) == [
    "Day 1 10:00 Switch",
    "Day 1 10:05 Check that everything works",
    "Day 1 11:05 Retire 203.0.113.10",
    "Day 3 11:00 Close the old DNS service",
  ]
}

test "a dropped name doesn't hold the last check back" {
  expect schedule(from_the_switch("{old_site} | ftp A 203.0.113.10", new_site, usual)) == [
    "Day 1 10:00 Switch",
    "Day 1 10:05 Check that everything works",
    "Day 1 11:05 Retire 203.0.113.10",
    "Day 3 11:00 Close the old DNS service",
  ]
}

test "a server that goes while a new record is still spreading gets its own check" {
  steps = from_the_switch(old_site, with_ipv6, usual)
  expect schedule(steps) == [
    "Day 1 10:00 Switch",
    "Day 1 10:05 Check before switching off",
    "Day 1 11:05 Retire 203.0.113.10",
    "Day 2 10:00 Check that everything works",
    "Day 3 11:00 Close the old DNS service",
  ]
  expect steps[1].items == ["example.com"] and steps[1].detail.contains("203.0.113.10")
}

test "with no margin, the check is at the same minute and is listed first" {
  expect schedule(from_the_switch(old_site, with_ipv6, Settings { ..usual, margin: 0 })) == [
    "Day 1 10:00 Switch",
    "Day 1 10:05 Check before switching off",
    "Day 1 10:05 Retire 203.0.113.10",
    "Day 2 10:00 Check that everything works",
    "Day 3 10:00 Close the old DNS service",
  ]
}

test "after an early switch, a check lists only the names of the server that's about to go" {
  steps = from_the_switch(
    "{old_site} | shop 1d A 203.0.113.25",
    "{new_site} | shop A 198.51.100.8",
    at_once,
  )
  expect schedule(steps) == [
    "Day 1 09:00 Switch",
    "Day 1 10:00 Check before switching off",
    "Day 1 11:00 Retire 203.0.113.10",
    "Day 2 09:00 Check that everything works",
    "Day 2 10:00 Retire 203.0.113.25",
    "Day 3 10:00 Close the old DNS service",
  ]
  expect steps[1].items == ["example.com"] and not steps[1].detail.contains("203.0.113.25")
}

test "a DNS service that closes before the last check gets its own, which lists the domain" {
  steps = from_the_switch(
    "@ NS ns.old.example. | @ 4h A 203.0.113.10",
    "@ NS ns.new.example. | {new_site}",
    Settings { ..usual, handover: :new_host_only },
  )
  expect schedule(steps) == [
    "Day 1 09:00 Switch",
    "Day 3 10:00 Check before switching off",
    "Day 3 11:00 Close the old DNS service",
    "Day 3 14:00 Check that everything works",
    "Day 3 15:00 Retire 203.0.113.10",
  ]
  expect steps[1].items == ["example.com"] and steps[1].detail.contains("the old DNS service")
}

test "the last check waits for an unchanged MX record that led to a server that's going" {
  mail = "@ 9h MX 10 @"
  expect schedule(from_the_switch("{old_site} | {mail}", "{new_site} | {mail}", at_once)) == [
    "Day 1 09:00 Switch",
    "Day 1 18:00 Check that everything works",
    "Day 1 19:00 Retire 203.0.113.10",
    "Day 3 10:00 Close the old DNS service",
  ]
}

test "steps that are due at the same minute share a check, which lists all of their names once" {
  aliases = ["a", "b", "c", "d", "e"].map(name => "{name} CNAME shop").join(" | ")
  steps = from_the_switch(
    "@ NS ns.old.example. | shop A 192.0.2.1 | shop A 192.0.2.2 | {aliases}",
    with_ipv6,
    Settings { ..at_once, registry_ttl: hour },
  )
  expect schedule(steps) == [
    "Day 1 09:00 Switch",
    "Day 1 10:00 Check before switching off",
    "Day 1 11:00 Retire 2 old servers",
    "Day 1 11:00 Close the old DNS service",
    "Day 2 09:00 Check that everything works",
  ]
  expect steps[1].detail.contains("switch off 192.0.2.1, 192.0.2.2, the old DNS service.")
  expect steps[1].items
    == ["a", "b", "c", "d", "e", "shop"].map(name => "{name}.example.com") + ["example.com"]
}

test "a step that's due at the very minute of the last check follows it, and has no other" {
  soa = "@ SOA a b 1 1 1 1 1h"
  settings = Settings { ..usual, handover: :same_servers, short_ttl: 2700, margin: 900 }
  expect schedule(from_the_switch("{soa} | {old_site}", with_ipv6, settings)) == [
    "Day 1 10:00 Switch",
    "Day 1 11:00 Check that everything works",
    "Day 1 11:00 Retire 203.0.113.10",
  ]
}

// Day 1 is a Thursday. The new IPv6 address keeps the last check a day behind the switch.
fn in_working_hours(switch: Int, margin: Int, old_lines: Str = old_site) -> List<Entry> {
  settings = Settings { ..usual, handover: :same_servers, switch, margin, hours: working(0) }
  from_the_switch(old_lines, with_ipv6, settings)
}

test "a step whose own check is put off still comes a margin after it" {
  expect schedule(in_working_hours(20 * hour, hour)) == [
    "Day 1 20:00 Switch",
    "Day 2 09:00 Check before switching off",
    "Day 2 10:00 Retire 203.0.113.10",
    "Day 5 09:00 Check that everything works",
  ]
}

test "so it does if it was itself due in working hours" {
  expect schedule(in_working_hours(day + 8 * hour, hour))[1..3]
    == ["Day 2 09:00 Check before switching off", "Day 2 10:00 Retire 203.0.113.10"]
}

test "a check that's in working hours isn't put off with its step" {
  expect schedule(in_working_hours(16 * hour, hour)) == [
    "Day 1 16:00 Switch",
    "Day 1 16:05 Check before switching off",
    "Day 2 09:00 Retire 203.0.113.10",
    "Day 2 16:00 Check that everything works",
  ]
}

test "a step follows the last check, if that's sooner than a margin after its own" {
  soa = "@ 1d SOA a b 1 1 1 1 {13 * hour + 1800}"
  expect schedule(in_working_hours(20 * hour, hour, "{soa} | {old_site}")) == [
    "Day 1 20:00 Switch",
    "Day 2 09:30 Check that everything works",
    "Day 2 09:30 Retire 203.0.113.10",
  ]
}

test "servers that are put off to one minute share the later of their checks" {
  steps = in_working_hours(16 * hour, hour, "{old_site} | shop {7 * hour + 1800} A 203.0.113.25")
  expect schedule(steps)[1..3]
    == ["Day 1 16:30 Check before switching off", "Day 2 09:00 Retire 2 old servers"]
  expect steps[1].items == ["example.com", "shop.example.com"] and steps.size == 4
}

test "a check that's due at the start stays there, unless the suggested switch is put off" {
  evening = Settings { ..usual, start: 20 * hour, handover: :same_servers, hours: working(0) }
  expect schedule(from_the_switch(old_site, old_site, Settings { ..evening, switch: 0 }))
    == ["Day 1 20:00 Switch", "Day 1 20:00 Check that everything works"]
  expect schedule(from_the_switch(old_site, old_site, evening))
    == ["Day 2 09:00 Switch", "Day 2 09:00 Check that everything works"]
}

fn closing_step(old_lines: Str, new_lines: Str) -> Entry {
  name_servers = "@ NS a.old.example. | @ NS b.old.example."
  from_the_switch("{name_servers} | {old_lines}", new_lines, at_once)
      .first_where(step => step.title == "Close the old DNS service")
    else panic("they change")
}

test "closing the DNS service spares a name server that the settled list still uses" {
  step =
    closing_step("", each("@ NS b.old.example.", "dev NS b.old.example.", "@ MX 1 b.old.example."))
  expect step.items == ["a.old.example"]
  expect step.detail.ends_with(" Leave b.old.example running, since other records lead there.")
}

test "it spares one that an old delegation may still lead to, until that has expired" {
  expect closing_step("dev 1w NS b.old.example.", "").items == ["a.old.example"]

  expired = closing_step("dev 2d NS b.old.example.", "")
  expect expired.items == ["a.old.example", "b.old.example"]
  expect expired.detail == "No resolver remembers the old name servers any more."
}

const all_clear = "Every old answer has expired"

test "the last check waits for an old alias, if it now leads somewhere else" {
  (ftp, written_out) = ("ftp A 192.0.2.1", "www A 192.0.2.1")
  stray = from_the_switch("www 9h CNAME ftp | {ftp}", written_out, usual)[1]
  expect schedule([stray]) == ["Day 1 18:05 Check that everything works"]

  // One with a short TTL holds nothing up, and nor does one that still leads to the same answer.
  short = from_the_switch("www 5m CNAME ftp | {ftp}", written_out, usual)[1]
  harmless = from_the_switch("www 9h CNAME ftp | {ftp}", "{written_out} | {ftp}", usual)[1]
  expect schedule([short, harmless])
    == ["Day 1 10:05 Check that everything works", "Day 1 09:00 Check that everything works"]
  expect [stray, short, harmless].all(it => it.detail.contains(all_clear) and it.items == [])
}

// Whether the step has the technician look at these names before `what` is switched off.
fn Entry.checks(self, what: Str, names: [Text]) -> Bool {
  @title == "Check that everything works"
    or (@phase is :check and @detail.contains(what) and names.all(name => @items.has(name)))
}

test "nothing is switched off until it's been checked, once the answers that led to it expired" (
  old_lines: List<Line>,
  new_lines: List<Line>,
  timetable: Timetable,
) {
  review = accept_all(generated_zone(old_lines), generated_zone(new_lines))
  made = plan_of(review, timetable.settings())
  steps = entries(made, review)
  for retirement in made.retirements {
    (server, records) = (retirement.usage.server.text(), retirement.usage.records)
    retired = steps.find_where(step => step.items.any(item => item.starts_with("{server}, which")))
      else panic("each retirement is a step")
    expect steps[..retired].any(step => {
      step.checks(server, records.map(it => it.name.text()))
        and records.all(record => made.past.forgotten(record) <= step.at)
    })
  }

  if steps.find_where(step => step.title == "Close the old DNS service") is some(closed) {
    expect steps[..closed].any(step => {
      step.checks("the old DNS service", ["example.com"])
        and made.past.timing.last_old_answer() <= step.at
    })
  }
}

// A resolver at the time `now`, which may still have any old record that it was allowed to keep.
// It knows only what the plan has the technician do. "No such record" is tested in move/plan.tests.
data Resolver { review: Review, made: Plan, now: Int }

fn Resolver.may_remember(self, record: Record) -> Bool {
  timing = @made.past.timing
  ttl = served_ttl(record, @review.old_zone)
  latest_ttl = if @made.past.lowered.has(record) { timing.short_ttl } else { ttl }
  @now < timing.start + ttl or @now < timing.last_old_answer() + latest_ttl
}

// Every answer that it could end up with, as it remembers or asks afresh at each name on its way.
// A host follows its own ALIAS records, so a resolver only ever follows a CNAME.
fn Resolver.outcomes(self, name: Name, topic: Topic, passed: [Name] = []) -> List<Outcome> {
  if passed.has(name) { return [:loops] }
  (remembered, fresh) = (ask(@review.old_zone, name, topic), ask(@review.settled, name, topic))
  is_held = if first_cname(remembered) is some(alias) {
    @may_remember(alias)
  } else {
    (remembered.aliases + remembered.records).any(record => @may_remember(record))
  }

  var found = List<Outcome>()
  for answer in if is_held { [fresh, remembered].list() } else { [fresh].list() } {
    if first_cname(answer)?.value.target is some(target) {
      found.append(@outcomes(target, topic, passed: passed + [name]))
    } else {
      found.push(answer.outcome)
    }
  }

  found
}

fn first_cname(answer: Answer) -> Record? {
  first = try answer.aliases.first()
  if first.value.kind is :cname { first } else { none }
}

fn Resolver.expect_settled_answers(self) {
  for spelling in ["@", "www", "mail", "x", "unlisted", "a.www", "x.www", "a.b"] {
    for topic in [Topic.address, Topic.mail, Topic.text, Topic.sender_policy] {
      settled = outcome_of(@review.settled, named(spelling), topic)
      expect @outcomes(named(spelling), topic).filter(it => it != settled) == []
    }
  }
}

fn expect_nobody_astray(review: Review, settings: Settings) {
  made = plan_of(review, settings)
  on_chart = timeline.draw(made).lanes[0].ends else panic("the settled answers do arrive")
  Resolver { review, made, now: on_chart }.expect_settled_answers()
  expect entries(made, review)
      .filter(it => it.detail.contains(all_clear))
      .map(it => (it.at, copy it.title, it.items.size))
    == [(on_chart, "Check that everything works", 0)]

  if settings.switch is none and settings.handover is not :new_host_only {
    now = made.past.timing.switch + settings.short_ttl
    Resolver { review, made, now }.expect_settled_answers()
  }
}

test "no old record leads astray after the all-clear, or once the suggested switch's TTL is up" (
  kept: List<Line>,
  dropped: List<Line>,
  added: List<Line>,
  copied: List<Place>,
  timetable: Timetable,
) {
  (old_zone, new_zone) = (generated_zone(kept + dropped), generated_zone(kept + added))
  names = copied.map(place => named(place.spelling))
  expect_nobody_astray(accept_all(old_zone, new_zone, copying: names), timetable.settings())
}

// Names seldom keep their answers in zones like those above. Here they often do, by another route.
type Role = absent | first_server | second_server | to_www | to_mail | to_unlisted
data Host { before: Role, after: Role, lifetime: Lifetime }
data Hosts { www: Host, mail: Host, wildcard: Host }

table data_for(role: Role) -> Data? {
  :absent        => none
  :first_server  => :address(true)
  :second_server => :address(false)
  :to_www        => :cname(:inside(:www))
  :to_mail       => :cname(:inside(:mail))
  :to_unlisted   => :cname(:unlisted)
}

fn Hosts.zone(self, role: fn(Host) -> Role) -> Zone {
  hosts = [(Place.www, @www), (Place.mail, @mail), (Place.wildcard, @wildcard)]
  generated_zone(hosts.filter_map(((place, host)) => {
    Line { place, lifetime: host.lifetime, data: try data_for(role(host)) }
  }))
}

fn Hosts.review(self, copied: [Place]) -> Review {
  // "No such record" is soon forgotten, so that the wait for it hides no other.
  soa = zone_of("@ SOA a b 1 1 1 1 60").records
  old_zone = Zone(domain(), @zone(it => it.before).records + soa)
  accept_all(old_zone, @zone(it => it.after), copying: copied.map(place => named(place.spelling)))
}

test "nor does an old alias, however a few names are pointed at each other" (
  hosts: Hosts,
  copied: List<Place>,
  timetable: Timetable,
) {
  expect_nobody_astray(hosts.review(copied), timetable.settings())
}

test "an alias is only lowered if it could lead astray, or leads to a server that's going" (
  hosts: Hosts,
  copied: List<Place>,
) {
  review = hosts.review(copied)
  made = plan_of(review, at_once)
  resolver = Resolver { review, made, now: at_once.start }
  for alias in made.past.lowered.filter(record => record.value.kind is :cname) {
    if made.retirements.any(it => it.usage.records.has(alias)) { continue }
    expect ["www", "mail", "x", "unlisted", "x.www", "x.mail"].map(it => named(it)).any(name => {
      answer = ask(review.old_zone, name, :address)
      settled = outcome_of(review.settled, name, :address)
      answer.aliases.has(alias)
        and (answer.outcome != settled
          or resolver.outcomes(name, :address).any(it => it != settled))
    })
  }
}
