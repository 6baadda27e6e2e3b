// Rehearses generated moves. The technician here sees only the words and times of the steps, and
// the resolvers use the plain host, so nothing that the plan worked out is taken on trust.
import ./agenda { Entry }
import ./dns/name { Name }
import ./dns/plain
import ./dns/record { Record }
import ./helpers { Lifetime, Line, Place, accept_all, domain, named, zone_of }
import ./move/listing
import ./move/settings { Settings }
import ./timetables { Timetable, day, plan_of, warnings_of }

table Pointer | spelling: Str {
  mx          | "MX 10"
  srv         | "SRV 0 0 443"
  cname       | "CNAME"
  alias       | "ALIAS"
  ns          | "NS"
  https       | "HTTPS 1"
}

table Destination | spelling: Str {
  one             | "one.example.net."
  two             | "two.example.net."
  top             | "@"
  www             | "www"
  mail            | "mail"
  unlisted        | "unlisted"
}

// `host` is the name in the URI as a zone file has it, or else its address.
table Link  | uri: Str                              | host: Str {
  plain     | "ftp://one.example.net/pub"           | "one.example.net."
  with_user | "sftp://me:a@b@TWO.example.net.:22"   | "two.example.net."
  inside    | "https://mail.example.com?next=//one.example.net/" | "mail"
  unlisted  | "https://unlisted.example.com#me@www" | "unlisted"
  ipv4      | "http://192.0.2.1:8080/a b"           | "192.0.2.1"
  ipv6      | "http://[2001:DB8:0::1]:8080/"        | "2001:db8::1"
  hostless  | "mailto:me@one.example.net"           | ""
}

// Servers here often have several jobs, and are often reached through other names.
type Row =
  | line(Line)
  | address(Destination, Lifetime, Bool)
  | pointer(Place, Lifetime, Pointer, Destination)
  | name_server(Lifetime, Destination)
  | link(Place, Lifetime, Link)

fn Row.written(self) -> Text {
  match self {
    :line(line) => line.written()
    :address(:one | :two, lifetime, is_first) => Row.address(:mail, lifetime, is_first).written()
    :address(owner, lifetime, is_first) =>
      "{owner.spelling} {lifetime.spelling} A 192.0.2.{if is_first { 1 } else { 3 }}"
    :pointer(place, lifetime, pointer, destination) =>
      "{place.spelling} {lifetime.spelling} {pointer.spelling} {destination.spelling}"
    :name_server(lifetime, destination) => "@ {lifetime.spelling} NS {destination.spelling}"
    :link(place, lifetime, link) => "{place.spelling} {lifetime.spelling} URI 10 1 \"{link.uri}\""
  }
}

data Move {
  kept: List<Row>,
  dropped: List<Row>,
  added: List<Row>,
  copied: List<Place>,
  is_signed: Bool,
}

// `served` is the settled list as it's downloaded, and `staying` is under "Don't switch these off".
data Rehearsal {
  old_records: List<Record>,
  served: List<Record>,
  new_name_servers: List<Record>,
  steps: List<Entry>,
  staying: List<Text>,
  warnings: List<Text>,
  settings: Settings,
}

fn Move.rehearse(self, timetable: Timetable) -> Rehearsal {
  old_zone = zone_of((@kept + @dropped).map(row => row.written()).join(" | "))
  new_zone = zone_of((@kept + @added).map(row => row.written()).join(" | "))
  review = accept_all(old_zone, new_zone, copying: @copied.map(place => named(place.spelling)))
  settings = Settings { ..timetable.settings(), is_signed: @is_signed }
  made = plan_of(review, settings)
  Rehearsal {
    old_records: old_zone.records,
    served: listing.final_records(review, timetable.handover),
    new_name_servers: new_zone.records.filter(is_name_server),
    steps: agenda.entries(made, review),
    staying: made.survivors.map(usage => "{agenda.survivor_text(usage).cut(' ').0}"),
    warnings: warnings_of(made, review),
    settings,
  }
}

// The servers that someone who has this record goes on to, if the other answers come from
// `records`.
fn servers_after(record: Record, records: [Record]) -> List<Text> {
  if record.value.kind is :a | :aaaa { return [record.value.text] }
  if Link.all.first_where(it => record.value.text == "\"{it.uri}\"") is some(link) {
    return match link {
      :hostless => []
      :ipv4 | :ipv6 => ["{link.host}"]
      else => servers_at(named(link.host), records)
    }
  }

  target = record.value.target else return []
  glue = records.filter(it => record.value.kind is :ns and it.name == target)
  servers_at(target, records) + addresses_among(glue)
}

fn servers_at(name: Name, records: [Record]) -> List<Text> {
  (end, reply) = plain.resolve(records, name, :a) else return []
  match reply {
    :outside => [end.text()]
    :matched(here) => addresses_among(here)
    :referral(cut) => {
      servers = cut.filter(it => it.value.kind is :ns).filter_map(it => it.value.target)
      servers.filter(server => not server.is_within(domain())).map(server => server.text())
        + addresses_among(records.filter(it => it.name == end and servers.has(end)))
    }
  }
}

fn addresses_among(records: [Record]) -> List<Text> {
  records.filter(record => record.value.kind is :a | :aaaa).map(record => copy record.value.text)
}

fn is_name_server(record: Record) -> Bool { record.name == domain() and record.value.kind is :ns }

fn Rehearsal.step(self, title: Str) -> Entry? {
  @steps.first_where(step => step.title.starts_with(title))
}

fn Rehearsal.switch(self) -> Int { @step("Switch: ")?.at else panic("there's always a switch") }

fn Rehearsal.is_old_host_edited(self) -> Bool {
  @step("Switch: change the name servers at the registrar") is none
}

// When the last resolver stops asking the old name servers, if they're being left.
fn Rehearsal.old_host_left(self) -> Int {
  own_ttl = @old_records.filter(is_name_server).map(it => Int(it.ttl)).max() else day
  if @is_old_host_edited() { return @switch() + max(@settings.registry_ttl, own_ttl) }
  @switch() + @settings.registry_ttl + own_ttl
}

// When the last resolver forgets an old record, whose TTL is only lowered if a step says so.
fn Rehearsal.forgotten(self, record: Record) -> Int {
  if is_name_server(record) { return @old_host_left() }

  set = @old_records.filter(it => it.name == record.name and it.value.kind == record.value.kind)
  ttl = set.map(it => Int(it.ttl)).max() else panic("it's one of them")
  last_given = if @is_old_host_edited() { @switch() } else { @old_host_left() }
  lowering = @step("Lower these TTLs to ") else return last_given + ttl
  short_ttl = lowering.title.words().list()[4].to_int() else panic("the title has the new TTL")
  item =
    "{record.name.relative_to(domain())} {record.value.kind.label()}, from {ttl} to {short_ttl}"
  if not lowering.items.has(item) { return last_given + ttl }

  max(lowering.at + ttl, last_given + short_ttl)
}

fn Rehearsal.retired_by(self, step: Entry) -> List<Text> {
  if step.title.starts_with("Retire ") { return step.items.map(item => "{item.cut(',').0}") }
  if step.title != "Close the old DNS service" { return [] }
  @old_records.filter(is_name_server).flat_map(record => @closed_by(step, record))
}

// A bare name could be taken for the machine that it used to lead to, or the one that it does now.
fn Rehearsal.closed_by(self, step: Entry, name_server: Record) -> List<Text> {
  name = name_server.value.target?.text() else panic("an NS record has a target")
  before = servers_after(name_server, @old_records)
  if step.items.has(name) { return before + servers_after(name_server, @served) }
  if step.items.any(item => item.starts_with("{name} at ")) { before } else { [] }
}

// Any mix of old and settled answers ends with a record of one list or the other, so it's enough to
// try the two apart.
test "no record of any kind, remembered or settled, leads to a server that a step switched off" (
  move: Move,
  timetable: Timetable,
) {
  rehearsal = move.rehearse(timetable)
  (old_records, served) = (rehearsal.old_records, rehearsal.served)
  for step in rehearsal.steps {
    expired_by = step.at - rehearsal.settings.margin
    if step.title == "Close the old DNS service" {
      expect timetable.handover is not :same_servers and rehearsal.old_host_left() <= expired_by
    }

    for server in rehearsal.retired_by(step) {
      expect served.filter(record => servers_after(record, served).has(server)) == []
      for record in old_records.filter(it => servers_after(it, old_records).has(server)) {
        expect rehearsal.forgotten(record) <= expired_by
      }
    }
  }
}

test "each old server is retired once if it's no longer needed, and is otherwise said to stay" (
  move: Move,
  timetable: Timetable,
) {
  rehearsal = move.rehearse(timetable)
  (old_records, served) = (rehearsal.old_records, rehearsal.served)
  retired = rehearsal.steps
    .filter(step => step.title.starts_with("Retire "))
    .flat_map(step => rehearsal.retired_by(step))
  working = old_records.filter(record => not is_name_server(record))
  servers = Set.of(working.flat_map(record => servers_after(record, old_records))).keys()
  expect retired.all(server => servers.has(server))
  for server in servers {
    expect (retired + rehearsal.staying).count(it => it == server) == 1

    // The new list's name servers are spared even if they aren't going to be used. Those that stay
    // keep their machines, wherever their names are pointed later.
    is_needed = (served + rehearsal.new_name_servers).any(
      it => servers_after(it, served).has(server)
    )
      or (timetable.handover is :same_servers
        and old_records.any(
          it => is_name_server(it) and servers_after(it, old_records).has(server)
        ))
    expect rehearsal.staying.has(server) == is_needed
  }

  expect (rehearsal.step("Close the old DNS service") is none)
    == (timetable.handover is :same_servers)
}

// The registry has its own copy of the addresses of a name server that's named within the domain.
fn glue(name_server: Record, records: [Record]) -> List<Text> {
  addresses_among(records.filter(record => record.name == name_server.value.target))
}

test "the registrar is told every address that it needs for the new name servers" (
  move: Move,
  timetable: Timetable,
) {
  if timetable.handover is :same_servers { return }
  rehearsal = move.rehearse(timetable)
  items = rehearsal.step("Switch: ")?.items else panic("there's always a switch")
  for name_server in rehearsal.new_name_servers {
    name = name_server.value.target?.text() else panic("an NS record has a target")
    words = items.map(item => item.words().list()).first_where(it => it[0] == name)
      else panic("each name server is listed")
    expect glue(name_server, rehearsal.served).all(address => words.has(address))
  }
}

test "name servers are only taken to stay if none of them has moved to another address" (
  before: List<Row>,
  after: List<Row>,
  name: Destination,
) {
  [old_zone, new_zone] = [before, after].map(rows => {
    zone_of((rows + [Row.name_server(:hour, name)]).map(row => row.written()).join(" | "))
  }) else panic("there are two")

  if listing.likely_handover(old_zone, new_zone) is not :same_servers { return }
  for name_server in new_zone.records.filter(is_name_server) {
    known = glue(name_server, old_zone.records) + servers_after(name_server, old_zone.records)
    expect glue(name_server, new_zone.records).all(address => known.has(address))
  }
}

test "each delegated zone is warned of just when a step retires one of its name servers" (
  move: Move,
  timetable: Timetable,
) {
  rehearsal = move.rehearse(timetable)
  retired = rehearsal.steps.flat_map(step => rehearsal.retired_by(step))
  losing = rehearsal.old_records.filter(record => {
    record.value.kind is :ns
      and not is_name_server(record)
      and servers_after(record, rehearsal.old_records).any(server => retired.has(server))
  })

  warnings = rehearsal.warnings.filter(warning => warning.contains(" has a zone of its own"))
  expect Set.of(warnings.map(warning => "{warning.cut(' ').0}"))
    == Set.of(losing.map(record => record.name.text()))
}

// The new name servers can't sign with the old keys, so anyone who has the DS record rejects them.
test "no resolver still has a signed zone's DS record when the suggested switch is made" (
  move: Move,
  timetable: Timetable,
) {
  rehearsal = move.rehearse(timetable)
  is_at_risk = move.is_signed and timetable.handover is not :same_servers
  removals = rehearsal.steps.filter(step => step.title == "Remove the DS record at the registrar")
  expect rehearsal.warnings.any(warning => warning.contains("DS record")) == is_at_risk
  if not is_at_risk {
    expect removals == []
    return
  }

  expect removals == [rehearsal.steps[0]] and removals[0].at == rehearsal.settings.start
  if timetable.switch_hours is none {
    expect removals[0].at + rehearsal.settings.registry_ttl <= rehearsal.switch()
  }
}

test "a plan that retires a server asks for the domain's NS records just if the old list lacks them" (
  move: Move,
  timetable: Timetable,
) {
  rehearsal = move.rehearse(timetable)
  is_blind = rehearsal.step("Retire ") is not none and not rehearsal.old_records.any(is_name_server)
  expect rehearsal.warnings.count(warning => warning.contains("may be a name server"))
    == if is_blind { 1 } else { 0 }
}
