import ../helpers { domain, named, zone_of }
import ../reading/reader
import ./plain { Knot }
import ./record { Kind }

fn hazards(lines: Str) -> List<Hazard> { find(zone_of(lines)) }

test "each name that's caught in a loop is flagged" {
  expect hazards("in CNAME a | a CNAME b | b CNAME a | ok CNAME @ | @ A 192.0.2.1")
    == [:alias_loop(named("a")), :alias_loop(named("b")), :alias_loop(named("in"))]
  expect hazards("* CNAME gone") == [:alias_loop(named("*"))]
}

const site = "@ A 203.0.113.10 | www CNAME @"

test "so is a loop of HTTPS or SVCB aliases, with or without CNAMEs in it" {
  kind = each("HTTPS", "SVCB")
  expect hazards("{site} | @ {kind} 0 www") == [:alias_loop(named("@")), :alias_loop(named("www"))]
  expect hazards("a {kind} 0 b | b {kind} 0 a")
    == [:alias_loop(named("a")), :alias_loop(named("b"))]
  expect hazards("* {kind} 0 gone") == [:alias_loop(named("*"))]

  // A client may take any of a name's aliases.
  expect hazards("z {kind} 0 . | z {kind} 0 a | z {kind} 0 z") == [:alias_loop(named("z"))]
}

test "an HTTPS record is only an alias with priority 0 and a target, and only for its own kind" {
  expect hazards("{site} | @ HTTPS {each("1 www", "0 .")}") == []
  expect hazards("a HTTPS 0 b | b SVCB 0 a") == []
}

test "a mail destination with no address is flagged" {
  rest = each(
    "",
    ` | mail TXT "only text"`,
    " | mail CNAME gone",
    " | mail CNAME mail",
    ` | * A 192.0.2.1 | key.mail TXT "hides the wildcard"`,
  )
  expect hazards("@ MX 10 mail" + rest).has(:dead_mail(named("@"), named("mail")))
}

test "so is one that's handed to name servers that nobody can find" {
  rest =
    each("eu NS ns", "eu NS ns.eu", "eu NS ns.eu | mail.eu A 192.0.2.1", `eu NS ns | ns TXT "x"`)
  expect hazards("@ MX 10 mail.eu | {rest}") == [:dead_mail(named("@"), named("mail.eu"))]
}

test "so is one below delegations whose name servers could only be found through each other" {
  lines = "@ A 203.0.113.10 | @ MX 10 mail.eu.example.com. | eu NS ns.us.example.com."
  dead = [Hazard.dead_mail(named("@"), named("mail.eu"))].list()
  expect hazards("{lines} | us NS ns.eu.example.com.") == dead
  expect hazards("{lines} | us NS ns.asia | asia NS {each("ns.eu", "ns.us", "gone")}") == dead

  way_in = each("ns.us A 203.0.113.53", "ns.eu A 203.0.113.53", "us NS ns.example.net.")
  expect hazards("{lines} | us NS ns.eu.example.com. | {way_in}") == []
}

test "a mail destination that leads somewhere isn't" {
  lines = each(
    "@ MX 10 mail | mail AAAA ::1",
    "@ MX 10 mail | * A 192.0.2.1",
    "@ MX 10 mail | mail CNAME in.example.net.",
    "@ MX 10 mail.eu | eu NS ns.example.net.",
    "@ MX 10 mail.eu | eu NS gone | eu NS ns.eu | ns.eu A 192.0.2.1",
    "@ MX 10 mail.eu | eu NS ns | * A 192.0.2.1",
    "@ MX 10 in.example.net.",
    "@ MX 0 .",
  )
  expect hazards(lines) == []
}

test "a backup destination is checked too" {
  expect hazards("@ MX 10 mail | @ MX 20 backup | mail A 192.0.2.1")
    == [:dead_mail(named("@"), named("backup"))]
}

expect hazards("www CNAME gone") == [:dead_alias(named("www"), named("gone"))]
expect hazards(`www CNAME a.example. | www TXT "x"`) == [:crowded_alias(named("www"))]
expect hazards("@ ALIAS a.example. | @ A 192.0.2.1") == [:crowded_alias(named("@"))]
expect hazards("www 60 CNAME a.example. | www 90 CNAME A.example.") == []

expect hazards(`@ TXT "v=spf1 a" | @ TXT "v=spf1 mx" | @ TXT "x"`)
  == [:several_policies(named("@"))]

fn loops(records: [Record], name: Name) -> Bool {
  [Kind.a, Kind.mx].any(kind => plain.resolve(records, name, kind) is none)
    or [Kind.https, Kind.svcb].any(kind => plain.can_circle(records, name, kind))
}

fn lacks_address(records: [Record], name: Name) -> Bool {
  plain.resolve(records, name, :a) is some((_, :matched(here)))
    and here.all(record => record.value.kind is not :a)
}

// Whether a resolver gets as far as someone who may have the name's address. It gives up on a
// delegation that it's already trying to get into.
fn can_look_up(records: [Record], name: Name, trying: [List<Record>] = []) -> Bool {
  match plain.resolve(records, name, :a)?.1 {
    none => false
    some(:outside) => true
    some(:matched(here)) => here.any(record => record.value.kind is :a)
    some(:referral(cut)) => not trying.has(cut) and cut.any(record => {
      server = record.value.target else return false
      has_glue = records.any(it => it.name == server and it.value.kind is :a)
      record.value.kind is :ns
        and (has_glue or can_look_up(records, server, trying: trying + [cut]))
    })
  }
}

// What's wrong with one record, going by the plain host's answers.
fn plain_hazards(records: [Record], record: Record) -> List<Hazard> {
  var found = List<Hazard>()
  if loops(records, record.name) { found.push(:alias_loop(record.name)) }

  target = record.value.target else return found
  others = records.filter(other => other.name == record.name and other != record)
  match record.value.kind {
    :mx => if not can_look_up(records, target) { found.push(:dead_mail(record.name, target)) }
    :cname => {
      if plain.look_up(records, target) is :matched([]) {
        found.push(:dead_alias(record.name, target))
      }

      if not others.is_empty() { found.push(:crowded_alias(record.name)) }
    }
    :alias => {
      if lacks_address(records, target) { found.push(:dead_alias(record.name, target)) }
      if others.any(it => it.value.kind is :a | :alias) { found.push(:crowded_alias(record.name)) }
    }
    else => {}
  }

  found
}

test "the flags are just those that a plain host's answers call for" (knots: List<Knot>) {
  records = plain.tangle(knots)
  found = find(Zone(domain(), records))
  expect Set.of(found) == Set.of(records.flat_map(record => plain_hazards(records, record)))
  expect found.size == Set.of(found).size
}

test "a loop is flagged even if it only runs through names that wildcards answer for" (
  knots: List<Knot>,
) {
  records = plain.tangle(knots)
  is_flagged = find(Zone(domain(), records)).any(hazard => hazard is :alias_loop(_))
  expect is_flagged == plain.names_to_try().any(name => loops(records, name))
}

// Delegations seldom need each other in zones like those above. Here they often do.
table Part | spelling: Str {
  eu       | "eu"
  us       | "us"
  asia     | "asia"
}

type Server = within(Part) | by_alias(Part) | missing | elsewhere

fn Server.spelling(self) -> Text {
  match self {
    :within(part) => "ns.{part.spelling}"
    :by_alias(part) => "to-{part.spelling}"
    :missing => "gone"
    :elsewhere => "ns.example.net."
  }
}

test "mail is flagged just if no chain of delegations leads a resolver to it" (
  servers: [Server; 3],
  more: List<(Part, Server)>,
  glued: Part?,
) {
  var lines: List<Text> = glued.map(part => ["ns.{part.spelling} A 192.0.2.1"].list()) else []
  for index, part in Part.all {
    lines.push("{part.spelling} NS {servers[index].spelling()} | @ MX 10 mail.{part.spelling}")
    lines.push("to-{part.spelling} CNAME ns.{part.spelling}")
  }

  for (part, server) in more.first_items(2) { lines.push("{part.spelling} NS {server.spelling()}") }
  zone = zone_of(lines.join(" | "))
  dead = Part.all
    .map(part => named("mail.{part.spelling}"))
    .filter(it => not can_look_up(zone.records, it))
  expect Set.of(find(zone)) == Set.of(dead.map(name => Hazard.dead_mail(named("@"), name)))
}

test "mail that ends up at an address in place of a name is flagged, in any spelling or zone" (
  bytes: [u8; 4],
  has_dot: Bool,
  is_by_alias: Bool,
  knots: List<Knot>,
) {
  address = bytes.map(byte => "{byte}").join(".") + (if has_dot { "." } else { "" })
  lines = if is_by_alias { "@ MX 10 in\nin CNAME {address}" } else { "@ MX 10 {address}" }
  zone = Zone(domain(), reader.read(lines, domain()).records + plain.tangle(knots))
  expect find(zone).any(hazard => {
    hazard is :dead_mail(_, destination) and not plain.names_to_try().has(destination)
  })
}

// A name may be all digits but for its last label.
expect hazards("@ MX 10 {each("192.0.2.1.example.", "0.2.1.example.")}") == []
