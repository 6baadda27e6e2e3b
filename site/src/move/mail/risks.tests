// Generated moves of a domain's mail. What's expected comes from the values that the lists were
// written from, and from the plain host's answers.
import ../../dns/name { Name }
import ../../dns/plain
import ../../dns/record { Record }
import ../../helpers { accept_all, all_intended, named, zone_of }
import ../../timetables { plan_of, usual, warnings_of }
import ../review { Decisions, Review }

// Machines in one network share their first 24 bits, or their first 64.
table Machine | address: Str      | network: Int {
  first       | "192.0.2.1"       | 1
  neighbor    | "192.0.2.2"       | 1
  far         | "198.51.100.1"    | 2
  first_v6    | "2001:db8::1"     | 3
  neighbor_v6 | "2001:db8::2"     | 3
  far_v6      | "2001:db8:0:1::1" | 4
}

fn Machine.is_v6(self) -> Bool { @address.has(':') }

table Host | spelling: Str | full: Str {
  top      | "@"           | "example.com"
  mail     | "mail"        | "mail.example.com"
  unlisted | "unlisted"    | "Unlisted.example.com."
}

// With no machine, `mail` is an alias of the domain. Only a wildcard answers for "unlisted".
data Setup {
  top: Machine,
  mail: Machine?,
  wildcard: Machine,
  mx: Host,
  backup: Host?,
  mail_mx: Host?,
}

fn Setup.lines(self) -> List<Text> {
  var lines: List<Text> = [
    address_line("@", @top),
    @mail.map(machine => address_line("mail", machine)) else "mail CNAME @",
    address_line("*", @wildcard),
    "@ MX 10 {@mx.spelling}",
  ]
  if @backup is some(host) { lines.push("@ MX 20 {host.spelling}") }
  if @mail is not none and @mail_mx is some(host) { lines.push("mail MX 10 {host.spelling}") }
  lines
}

fn address_line(owner: Str, machine: Machine) -> Text {
  "{owner} {if machine.is_v6() { "AAAA" } else { "A" }} {machine.address}"
}

fn machines_at(records: [Record], name: Name) -> List<Machine> {
  (_, :matched(here)) = plain.resolve(records, name, :a) else return []
  Machine.all.filter(machine => here.any(record => record.value.text == machine.address))
}

fn mail_machines(records: [Record], name: Name) -> List<Machine> {
  (_, :matched(here)) = plain.resolve(records, name, :mx) else return []
  here
    .filter_map(record => if record.value.kind is :mx { record.value.target } else { none })
    .flat_map(target => machines_at(records, target))
}

table Qualifier | sign: Str | allows: Bool {
  plain         | ""        | true
  plus          | "+"       | true
  minus         | "-"       | false
  tilde         | "~"       | false
  neutral       | "?"       | false
}

table Width | text: Str | is_v4_wide: Bool | is_v6_wide: Bool {
  exact     | ""        | false            | false
  v4        | "/24"     | true             | false
  v6        | "//64"    | false            | true
  both      | "/24//64" | true             | true
}

type Mechanism = a(Host?, Width) | mx(Host?, Width) | ip(Machine, Bool) | include | all

fn Mechanism.text(self) -> Text {
  match self {
    :a(host, width) => "a{host.map(it => ":{it.full}") else ""}{width.text}"
    :mx(host, width) => "MX{host.map(it => ":{it.full}") else ""}{width.text}"
    :ip(machine, is_wide) => if machine.is_v6() {
      "ip6:{machine.address}{if is_wide { "/64" } else { "" }}"
    } else {
      "ip4:{machine.address}{if is_wide { "/24" } else { "" }}"
    }
    :include => "include:mail.example.com"
    :all => "all"
  }
}

fn Mechanism.covers(self, sender: Machine, records: [Record]) -> Bool {
  (machines, width): (List<Machine>, Width) = match self {
    :a(host, width) => (machines_at(records, named(host?.spelling else "@")), width)
    :mx(host, width) => (mail_machines(records, named(host?.spelling else "@")), width)
    :ip(machine, is_wide) => ([machine], if is_wide { :both } else { :exact })
    :include | :all => return false
  }

  is_wide = if sender.is_v6() { width.is_v6_wide } else { width.is_v4_wide }
  machines.any(it => it == sender or (is_wide and it.network == sender.network))
}

// Every policy ends in "a", so that it often allows a server until that moves.
data Policy { terms: List<(Qualifier, Mechanism)> }

fn Policy.line(self) -> Text {
  "@ TXT \"v=spf1{@terms.map(((qualifier, it)) => " {qualifier.sign}{it.text()}").join("")} a\""
}

// The first term that covers the sender decides (RFC 7208), so one that follows "-all" never does.
fn Policy.allows(self, sender: Machine, records: [Record]) -> Bool {
  for (qualifier, mechanism) in @terms + [(Qualifier.plain, Mechanism.a(none, :exact))] {
    if mechanism is :all and not qualifier.allows { break }
    if mechanism.covers(sender, records) { return qualifier.allows }
  }

  false
}

// The machines that are named by the warnings with these words, once for each time that they are.
fn warned_of(words: Str, old_lines: [Text], new_lines: [Text]) -> List<Machine> {
  review = all_intended(old_lines.join(" | "), new_lines.join(" | "))
  made = plan_of(review, usual)
  warnings = warnings_of(made, review).filter(warning => warning.contains(words))
  Machine.all.flat_map(machine => {
    warnings.filter(it => it.contains("{words} {machine.address},")).map(_ => machine)
  })
}

test "a mail server is warned of just if the old policy allowed it, and the settled one doesn't" (
  setups: List<(Setup, Setup)>,
  old_policy: Policy,
  new_policy: Policy,
) {
  for (before, after) in setups {
    (old_records, settled) =
      (zone_of(before.lines().join(" | ")).records, zone_of(after.lines().join(" | ")).records)
    lost = Machine.all.filter(machine => {
      mail_machines(settled, named("@")).has(machine)
        and old_policy.allows(machine, old_records)
        and not new_policy.allows(machine, settled)
    })

    (old_lines, new_lines) =
      (before.lines() + [old_policy.line()], after.lines() + [new_policy.line()])
    expect warned_of("no longer allows", old_lines, new_lines) == lost
    expect warned_of("no longer allows", old_lines, after.lines()) == []
  }
}

test "while the mail is kept, the policy gains just the servers that it would stop allowing" (
  setups: List<(Setup, Setup)>,
  old_policy: Policy,
  new_policy: Policy,
) {
  for (before, after) in setups {
    old_zone = zone_of((before.lines() + [old_policy.line()]).join(" | "))
    new_zone = zone_of((after.lines() + [new_policy.line()]).join(" | "))
    intended = accept_all(old_zone, new_zone).decisions
    settled = Review(old_zone, new_zone, Decisions { ..intended, keeps_mail: true }).settled.records
    lost = Machine.all.filter(machine => {
      mail_machines(old_zone.records, named("@")).has(machine)
        and old_policy.allows(machine, old_zone.records)
        and not new_policy.allows(machine, settled)
    })

    (words, pasted) = (policy_words(settled), policy_words(new_zone.records))
    expect Set.of(words[1..=lost.size]) == Set.of(lost.map(it => Mechanism.ip(it, false).text()))
    expect words[..1] + words[lost.size + 1..] == pasted
  }
}

fn policy_words(records: [Record]) -> List<Text> {
  records
    .filter(record => record.name == named("@") and record.value.kind is :txt)
    .flat_map(record => record.value.text.words().list().map(word => "{word}"))
}

// Where a sender delivers if it has any of these MX records, and asks `records` for the addresses.
fn deliveries(held: [Record], records: [Record]) -> List<Machine> {
  held
    .filter(record => record.value.kind is :mx)
    .flat_map(record => machines_at(records, record.value.target else panic("an MX has one")))
}

test "a machine is warned of just if a remembered MX record newly brings it mail that it won't get" (
  setups: List<(Setup, Setup)>,
) {
  for (before, after) in setups {
    (old_records, settled) =
      (zone_of(before.lines().join(" | ")).records, zone_of(after.lines().join(" | ")).records)
    surprised = Machine.all.filter(machine => {
      not deliveries(settled, settled).has(machine) and old_records.any(held => {
        deliveries([held], settled).has(machine)
          and not deliveries([held], old_records).has(machine)
      })
    })

    expect Set.of(warned_of("can send mail to", before.lines(), after.lines())) == Set.of(surprised)
  }
}

test "a destination that becomes an alias of another domain's host is warned of by that name" {
  old_zone = zone_of("@ MX 10 @ | @ A 192.0.2.1")
  expect misdeliveries(old_zone, zone_of("@ MX 10 in.example. | @ ALIAS web.example."))
    == [(named("@"), "web.example")]
  expect misdeliveries(old_zone, zone_of("@ MX 10 web.example. | @ ALIAS web.example.")) == []
  expect misdeliveries(zone_of("@ MX 10 old.example."), zone_of("@ MX 10 new.example.")) == []
}

test "a destination that becomes delegated is only warned of by an address that the zone gives it" {
  (old_zone, moved) = (zone_of("@ MX 10 in | in A 192.0.2.1"), "@ MX 10 far.example.")
  expect misdeliveries(old_zone, zone_of("{moved} | in NS ns.example.")) == []
  expect misdeliveries(old_zone, zone_of("{moved} | in NS in | in A 192.0.2.2"))
    == [(named("in"), "192.0.2.2")]
}
