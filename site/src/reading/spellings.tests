// Writes the same records as a zone file, as plain lines and as a table, with each name and value
// spelled in any of the ways that the format allows.
import ../dns/name { Name }
import ../dns/record { Kind, Record, Value }
import ../dns/zone { Zone }
import ../helpers { domain }
import ../move/changes
import ./reader

// `labels` are as they're kept, from the top down. Some of these names look like a type or a TTL.
table Host    | labels: Str   | usual: Str    | unusual: Str {
  top         | ""            | ""            | ""
  www         | "www"         | "www"         | `\119w\w`
  nested      | "eu mail"     | "mail.eu"     | `mail.\101u`
  wildcard    | "*"           | "*"           | `\042`
  service     | "_tcp _sip"   | "_sip._tcp"   | `\_sip._tcp`
  accented    | "xn--caf-dma" | "xn--caf-dma" | "cafe\u{301}"
  dotted      | `jo\046smith` | `jo\046smith` | `jo\.smith`
  like_a_type | "txt"         | "txt"         | `\116xt`
  like_a_ttl  | "60"          | "60"          | `\0540`
}

fn Host.name(self) -> Name {
  Name { labels: domain().labels + @labels.words().list().map(label => "{label}") }
}

table Pointer | kind: Kind | numbers: Str {
  cname       | :cname     | ""
  alias       | :alias     | ""
  ns          | :ns        | ""
  mx          | :mx        | "10"
  srv         | :srv       | "0 5 443"
  ptr         | :ptr       | ""
}

// Each value is given as it's kept, as it may be written anywhere, and as only a panel shows it.
table Plain  | kind: Kind | numbers: Str | kept: Str                      | unusual: Str                         | bare: Str {
  ipv4       | :a         | ""           | "192.0.2.1"                    | "192.0.2.1"                          | "192.0.2.1"
  ipv6       | :aaaa      | ""           | "2001:db8::a"                  | "2001:0DB8:0:0:0:0:0:000A"           | "2001:db8:0::A"
  words      | :txt       | ""           | "Two words"                    | `"Two" " w\111rds"`                  | "Two words"
  dmarc      | :txt       | ""           | "v=DMARC1; p=none"             | `"v=DMARC1; " "p=none"`              | "v=DMARC1; p=none"
  quoting    | :txt       | ""           | `a \034b\034 (c)`              | `"a \"b\" (c)"`                      | `a "b" (c)`
  accents    | :txt       | ""           | `\195\169`                     | `"é"`                                | "é"
  policy     | :txt       | ""           | "v=spf1 a:b.example ~all"      | `"V=SPF1  a:B.example. " "~all"`     | "v=spf1 a:b.example ~all"
  old_policy | :spf       | ""           | "v=spf1 mx -all"               | `"v=spf1 " "MX -all"`                | "v=spf1 mx -all"
  issuer     | :caa       | "0"          | `issue "ca.example"`           | `ISSUE "CA.example"`                 | "issue ca.example"
  account    | :caa       | "0"          | `issue "ca.example; a=7; b=C"` | `ISSUE "CA.example; a=7; b=C"`       | "issue ca.example; a=7; b=C"
  digest     | :tlsa      | "3 1 1"      | "0c72ac70"                     | "0C72 AC70"                          | "0C72AC70"
  hints      | :https     | "1"          | "alpn=h2 ipv6hint=2001:db8::a" | `ipv6hint="2001:DB8:0::A" alpn="h2"` | "ipv6hint=2001:db8::a alpn=h2"
}

// A pointer with no host leads outside the domain.
type Content = pointer(Pointer, Host?) | plain(Plain)
data Fact { owner: Host, content: Content }

fn numbers_in(text: Str) -> List<Int> { text.words().list().filter_map(word => word.to_int()) }

fn Fact.record(self) -> Record {
  value = match @content {
    :pointer(pointer, host) => Value {
      // A CNAME at the top of the domain is read as an ALIAS.
      kind: if pointer is :cname and @owner is :top { :alias } else { pointer.kind },
      numbers: numbers_in(pointer.numbers),
      target: host?.name() else Name { labels: ["net", "example", "far"] },
    }
    :plain(plain) => Value {
      kind: plain.kind,
      numbers: numbers_in(plain.numbers),
      target: if plain.kind is :https { name.root() } else { none },
      text: plain.kept,
    }
  }

  Record { name: @owner.name(), value, ttl: 3600 }
}

type Format = zone_file | lines | table

// Only a panel leaves the last dot off a complete name.
type Length = short | complete | undotted
data NameSpelling { length: Length, is_unusual: Bool, is_upper: Bool }

fn NameSpelling.of(self, host: Host?, format: Format) -> Text {
  dot = if @length is :undotted and format is not :zone_file { "" } else { "." }
  spelled: Text = match host {
    none => "far.example.net{dot}"
    some(:top) => if @length is :short { "@" } else { "example.com{dot}" }
    some(it) => (if @is_unusual { it.unusual } else { it.usual })
      + (if @length is :short { "" } else { ".example.com{dot}" })
  }

  if @is_upper { spelled.upper_ascii() } else { spelled }
}

table Timing  | words: Str | cell: Str {
  seconds     | "3600"     | "3600"
  class_first | "in 60m"   | "1 Hour"
  class_last  | "1H IN"    | "3600 seconds"
}

type ValueSpelling = kept | unusual | bare

// `is_terse` leaves out what can be, such as a repeated name, and `is_spread` uses more lines or
// cells.
data Spelling {
  owner: NameSpelling,
  target: NameSpelling,
  value: ValueSpelling,
  timing: Timing,
  is_terse: Bool,
  is_spread: Bool,
}

// The words of a fact's type, its leading numbers and the rest of its value.
fn Fact.parts(self, how: Spelling, format: Format, all: [Fact]) -> (Text, Text, Text) {
  match @content {
    :pointer(pointer, host) => {
      // A panel's short name with a dot in it is only known for one if a list has that name.
      is_unknown = host is some(:nested | :service) and all.all(it => some(it.owner) != host)
      is_complete = format is not :zone_file and is_unknown and how.target.length is :short
      target = if is_complete {
        NameSpelling { ..how.target, length: :complete }
      } else {
        how.target
      }

      kind: Text = if pointer is :alias and how.value is :unusual {
        "aname"
      } else {
        pointer.kind.label()
      }

      (kind, pointer.numbers, target.of(host, format))
    }
    :plain(plain) => {
      rest: Text = match how.value {
        // At a service's name, a TXT record that's split differently says something else.
        :unusual if @owner is :service and plain.kind is :txt => plain.unusual.replace(`" "`, "")
        :unusual => plain.unusual
        :bare if format is not :zone_file => plain.bare
        else => if plain.kind is :txt | :spf { "\"{plain.kept}\"" } else { plain.kept }
      }

      kind: Text = if how.is_terse { plain.kind.name } else { plain.kind.label() }
      (kind, plain.numbers, if plain.kind is :https { ". {rest}" } else { rest })
    }
  }
}

// `beside` are the facts of the list that this one is compared with.
fn written(rows: [(Fact, Spelling)], format: Format, beside: [Fact] = []) -> Text {
  facts = rows.map(row => row.0)
  var lines: List<Text> = match format {
    :zone_file => ["$ORIGIN Example.COM."]
    :lines => []
    :table => ["Type\tHost\tTTL\tPriority\tWeight\tPort\tValue"]
  }

  for index, (fact, how) in rows {
    (kind, numbers, rest) = fact.parts(how, format, facts + beside)
    owner = how.owner.of(fact.owner, format)
    is_repeat = how.is_terse and index > 0 and facts[index - 1].owner == fact.owner
    start = "{if is_repeat { "" } else { owner }}\t{how.timing.words} {kind}"
    lines.push(match format {
      :zone_file if how.is_spread => "{start} ( {numbers} ; a comment\n  {rest} )\n"
      :zone_file | :lines => "{start} {numbers} {rest}"
      :table => {
        host = if how.is_terse and fact.owner is :top { "" } else { owner }
        value = if how.is_spread and kind is "MX" | "SRV" {
          (numbers.words().list() + ["-", "-"]).first_items(3).join("\t") + "\t{rest}"
        } else {
          "\t\t\t{numbers} {rest}"
        }

        "{kind}\t{host}\t{how.timing.cell}\t{value}"
      }
    })
  }

  lines.join(if format is :table { "\r\n" } else { "\n" })
}

fn read_back(rows: [(Fact, Spelling)], format: Format) -> List<Record> {
  reading = reader.read(written(rows, format), domain())
  expect reading.errors == []
  reading.records
}

test "each format, in any spelling, reads as the records that were written" (
  rows: List<(Fact, Spelling)>,
) {
  for format in Format.all {
    expect read_back(rows, format) == rows.map(row => row.0.record())
  }
}

test "two spellings of a list, in any formats and orders, have no differences" (
  rows: List<(Fact, Spelling, Spelling)>,
  formats: (Format, Format),
) {
  first = read_back(rows.map(row => (row.0, row.1)), formats.0)
  second = read_back(rows.reversed().map(row => (row.0, row.2)), formats.1)
  expect changes.between(Zone(domain(), first), Zone(domain(), second)) == []
}

test "a line reads the same in both lists, whichever other lines each of them has" (
  shared: List<(Fact, Spelling)>,
  extra: List<(Fact, Spelling)>,
  formats: (Format, Format),
) {
  all = shared + extra
  longer = reader.read(written(all, formats.0), domain())
  shorter = reader.read(written(shared, formats.1, beside: all.map(row => row.0)), domain())
  expect longer.beside(shorter, domain()).records == all.map(row => row.0.record())
  expect shorter.beside(longer, domain()).records == shared.map(row => row.0.record())
}

table Margin | text: Str {
  spaces     | "    "
  tab        | "\t"
}

// A first line that starts with a TTL has no name, so that list is refused.
test "a list in any format reads the same when all of it is indented" (
  rows: List<(Fact, Spelling)>,
  margin: Margin,
) {
  for format in Format.all {
    lines = written(rows, format).lines().map(line => "{margin.text}{line}")
    reading = reader.read(lines.join("\n"), domain())
    if lines.first()?.words().list().first() == "60" {
      expect reading.errors.first()?.line == 1
    } else {
      expect reading.errors == [] and reading.records == rows.map(row => row.0.record())
    }
  }
}

test "a plain line reads the same when it's indented, unless its name could be a TTL" (
  rows: List<(Fact, Spelling)>,
  margin: Margin,
) {
  lines = written(rows, :lines).lines().map(line => {
    if line.starts_with("60\t") { "{line}" } else { "{margin.text}{line}" }
  })

  reading = reader.read((["@ 60 TXT first"] + lines).join("\n"), domain())
  expect reading.errors == [] and reading.records[1..] == rows.map(row => row.0.record())
}

// A host makes most of these when it signs its own zone. A DS record is about the zone at its name.
table Signing | kind: Str    | value: Str {
  key         | "DNSKEY"     | "257 3 13 AAAA"
  signature   | "RRSIG"      | "A 13 2 3600 20270401000000 20270301000000 2371 example.com. AAAA"
  next_name   | "NSEC"       | "www A RRSIG"
  next_hash   | "NSEC3"      | "1 0 0 - 2t7b4g4vsa5smi47k61mv5bv1a22bojr A"
  hashing     | "NSEC3PARAM" | "1 0 0 -"
  child_key   | "CDNSKEY"    | "257 3 13 AAAA"
  child_ds    | "CDS"        | "2371 13 2 abab"
  ds          | "ds"         | "2371 13 2 abab"
}

test "any record about the domain's own keys shows that it's signed, and is never carried across" (
  rows: List<(Fact, Spelling)>,
  signing: Signing,
  spelling: NameSpelling,
  format: Format,
) {
  for host in [Host.top, :www] {
    (owner, kind) = (spelling.of(host, format), signing.kind)
    line = if format is :table { "{kind}\t{owner}\t60\t\t\t\t" } else { "{owner} 60 {kind} " }
    reading = reader.read("{written(rows, format)}\n{line}{signing.value}", domain())
    is_subdomains = signing is :ds and host is :www
    expect reading.errors == [] and reading.is_signed == not is_subdomains
    expect reading.records.size == rows.size + (if is_subdomains { 1 } else { 0 })
  }
}

// Comments that could be taken for something else.
table Comment | text: Str {
  plain       | "web server"
  like_soa    | "SOA left out"
  like_text   | "txt and more"
  directive   | "$TTL 5"
  unclosed    | `it's "open (`
  closing     | "1) first"
  parameters  | "a=1; b=2"
  hash        | "see #12"
}

table Opener | text: Str {
  hash       | "# "
  tight_hash | "#"
  semicolon  | "; "
}

// A panel's text with no quotes runs to the end of its line. So, up to a #, do an issuer's
// parameters.
fn takes_comment(fact: Fact, how: Spelling, format: Format, opener: Opener) -> Bool {
  :plain(plain) = fact.content else return true
  is_bare = how.value is :bare and format is not :zone_file
  not is_bare or not (plain.kind is :txt | :spf or (plain.kind is :caa and opener is :semicolon))
}

test "a comment changes no record, above any line or at its end" (
  all: List<(Fact, Spelling)>,
  opener: Opener,
  comment: Comment,
) {
  added = "{opener.text}{comment.text}"
  for format in Format.all {
    rows = all.filter(row => takes_comment(row.0, row.1, format, opener))
    lines = written(rows, format).lines()
    above = "{added}\n{opener.text}\tName\tType\tValue\n"
    reading = reader.read(lines.map(line => "{above}{line} {added}").join("\n"), domain())
    expect reading.errors == [] and reading.records == rows.map(row => row.0.record())
  }
}
