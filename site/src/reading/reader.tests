fn domain() -> Name { Name { labels: ["com", "example"] } }

fn listed(text: Str) -> List<Text> {
  reading = read(text, domain())
  expect reading.errors == []
  reading.records.map(record => {
    "{record.name.relative_to(domain())} {record.ttl} {record.value.kind.label()} {record.value.written()}"
  })
}

fn error_lines(text: Str) -> List<Size> { read(text, domain()).errors.map(error => error.line) }

fn notes(text: Str) -> List<Text> { read(text, domain()).notes.map(note => note.text) }

test "a zone file's shorthand is expanded" {
  text = """
    $ORIGIN example.com.
    $TTL 1h
    @ IN SOA ns admin (
        1 2h 1h ; serial, refresh and retry
        2w 5m )
      IN 4h MX 10 mail
    mail 60 IN A 192.0.2.1
      AAAA 2001:db8::1
    $ORIGIN eu
    www CNAME @
    """
  expect listed(text) == [
    "@ 3600 SOA ns.example.com. admin.example.com. 1 7200 3600 1209600 300",
    "@ 14400 MX 10 mail.example.com.",
    "mail 60 A 192.0.2.1",
    "mail 3600 AAAA 2001:db8::1",
    "www.eu 3600 CNAME eu.example.com.",
  ]
}

test "a panel's list needs no last dots or quotes, and may be indented" {
  text = """
    example.com 300 MX 10 in.mail.example
      _dmarc.example.com auto TXT v=DMARC1; p=none; note="x"
      mx 1 A 192.0.2.1
      300 A 192.0.2.2
    txt 300 A 192.0.2.3 ; not a TXT record
    """
  expect listed(text) == [
    "@ 300 MX 10 in.mail.example.",
    `_dmarc 300 TXT "v=DMARC1; p=none; note=\034x\034"`,
    "mx 300 A 192.0.2.1",
    "mx 300 A 192.0.2.2",
    "txt 300 A 192.0.2.3",
  ]
}

test "an indented line can be for a name that's also a type" {
  expect listed("@ 60 A 192.0.2.1\n  txt 60 A 192.0.2.3\n  txt 60 TXT two words\n  txt TXT b")
    == ["@ 60 A 192.0.2.1", "txt 60 A 192.0.2.3", `txt 60 TXT "two words"`, `txt 86400 TXT "b"`]
  expect listed("@ 60 A 192.0.2.1\n  TXT a note\n  TXT \"a\" \"b\"\n  TXT \"txt\" \"b\"")[1..]
    == [`@ 86400 TXT "a note"`, `@ 86400 TXT "ab"`, `@ 86400 TXT "txtb"`]
}

test "a list that's indented as a whole reads as if it weren't" {
  expect listed("; a comment\n  @ 60 A 192.0.2.1\n\n  in 60 A 192.0.2.2\n  auto A 192.0.2.3")
    == ["@ 60 A 192.0.2.1", "in 60 A 192.0.2.2", "auto 86400 A 192.0.2.3"]
  expect listed("\t$TTL 60\n\t@ MX 10 mail.eu\n\t  A 192.0.2.1")
    == ["@ 60 MX 10 mail.eu.example.com.", "@ 60 A 192.0.2.1"]
}

test "lines that are all indented because they have no names are still refused" {
  expect error_lines("  IN MX 10 mail\n  60 A 192.0.2.1") == [1, 2]
}

test "an SPF record's policy needs no quotes, and a name can still be spf" {
  expect listed("@ 60 SPF v=spf1 mx -all\n  spf 60 TXT v=spf1 a")
    == [`@ 60 SPF "v=spf1 mx -all"`, `spf 60 TXT "v=spf1 a"`]
}

test "a panel's CAA record keeps its parameters without quotes, and can still have a comment" {
  text = each(
    "@ 60 CAA 0 issue ca.example; account=7",
    "Name\tTTL\tType\tValue\n@\t60\tCAA\t0 issue ca.example; account=7",
    `@ 60 CAA 0 issue "ca.example; account=7"; a comment`,
  )
  expect listed(text) == [`@ 60 CAA 0 issue "ca.example; account=7"`]
  expect listed("@ 60 CAA 0 issue ca.example ; a comment") == [`@ 60 CAA 0 issue "ca.example"`]
}

test "a comment has no say in the list's format or its domain" {
  expect listed("# SOA left out\n@ 60 TXT v=spf1 a -all") == [`@ 60 TXT "v=spf1 a -all"`]
  expect guess_domain("$ORIGIN example.com.; ours") == domain()
}

test "a # is only part of a value within quotes, within a word, or in a text that has no quotes" {
  (text, record) = each(
    (`@ 60 TXT "a"# b`, `@ 60 TXT "a"`),
    ("$TTL 60\n@ TXT ticket #12", `@ 60 TXT "ticket#12"`),
    ("$TTL 60\n@ TXT ( a\n b #c )", `@ 60 TXT "ab#c"`),
    ("$TTL 60\n@ TXT ( # the key\n \"a\" # first\n \"#b\" ) # last", `@ 60 TXT "a#b"`),
    ("@ 60 TXT #12", `@ 60 TXT "#12"`),
    ("@ 60 TLSA 3 1 1 0c72 # the key", "@ 60 TLSA 3 1 1 0c72"),
    ("@ 60 URI 1 1 https://example.net/#top", `@ 60 URI 1 1 "https://example.net/#top"`),
    ("Name\tType\tValue\tTTL\n@\tTXT\ta #b\t60 # c", `@ 60 TXT "a #b"`),
    ("Name\tType\tValue\tTTL\n@\tTXT\t\"a #b\" # c\t60", `@ 60 TXT "a #b"`),
  )
  expect listed(text) == [record]
}

test "a spreadsheet's error in a cell isn't taken for a comment" {
  expect error_lines("Type\tName\tValue\nA\t#REF!\t192.0.2.1") == [2]
}

test "a short name with a dot in it is known by its record, wherever in the list that is" {
  expect listed("@ 60 MX 10 mail.eu\nmail.eu 60 A 192.0.2.1")[0]
    == "@ 60 MX 10 mail.eu.example.com."
  expect listed("@ 60 MX 10 mail.eu.\nmail.eu 60 A 192.0.2.1")[0] == "@ 60 MX 10 mail.eu."
  expect listed("@ 60 MX 10 mail.eu")[0] == "@ 60 MX 10 mail.eu."
}

test "a table is read by its headings" {
  text = "Type\tName\tPriority\tContent\tTTL\tActions\r\n"
    + "MX\t@\t10\tin.mail.example\t1 Hour\tEdit\r\n"
    + "A\t\t0\t192.0.2.1\t600 seconds\tEdit\r\n"
    + "TXT\t_dmarc\t-\tv=DMARC1; p=none\tAuto\tEdit\r\n"
  expect listed(text)
    == ["@ 3600 MX 10 in.mail.example.", "@ 600 A 192.0.2.1", `_dmarc 300 TXT "v=DMARC1; p=none"`]
}

test "each line that can't be read is reported, and the others are kept" {
  text = """
    $TTL 300
    www A 192.0.2
    ok A 192.0.2.1
    old DNAME example.net.
    other.example. A 192.0.2.1
    bad..name A 192.0.2.1
      A 192.0.2.2
    $INCLUDE more.zone
    lonely
    @ TXT ( "never closed"
    """
  expect error_lines(text) == [2, 4, 5, 6, 7, 8, 9, 10]
  expect read(text, domain()).records.size == 1
}

test "a missing TTL is taken to be a day, or the list's longest" {
  expect listed("a 60 A 192.0.2.1\nb A 192.0.2.2")[1] == "b 86400 A 192.0.2.2"
  expect listed("a A 192.0.2.1\nb 1w A 192.0.2.2")[0] == "a 604800 A 192.0.2.1"
  expect notes("a A 192.0.2.1") == ["1 record has no TTL, so 86400 seconds is assumed, to be safe."]
}

test "a zone file with no $TTL may be served with the SOA record's last number" {
  expect listed("@ SOA a b 1 2h 1h 4w 1w\nwww A 192.0.2.1")[1] == "www 604800 A 192.0.2.1"
  expect listed("@ SOA a b 1 2h 1h 4w 1h\nwww A 192.0.2.1")[1] == "www 86400 A 192.0.2.1"
}

// Hosts differ. Some repeat the TTL of the record before, and some take the SOA record's.
test "a missing TTL is never taken to be shorter than a host could make it" (
  minimum: Ttl,
  given: List<Ttl?>,
) {
  lines = given.map(ttl => "www {ttl.map(seconds => "{seconds}s") else ""} A 192.0.2.1")
  records = read((["@ SOA a b 1 2 3 4 {minimum}"] + lines).join("\n"), domain()).records[1..].list()
  expect records.size == given.size

  var previous: Ttl = 0
  for index, ttl in given {
    if ttl is some(seconds) {
      expect records[index].ttl == seconds
      previous = seconds
    } else {
      expect records[index].ttl >= max(previous, minimum)
    }
  }
}

test "a zone file's forgotten dot is pointed out" {
  expect notes("$TTL 1h\n@ MX 10 mail.example.com")
    == ["This reads as mail.example.com.example.com. Is a dot missing from the end of the name?"]
  expect notes("$TTL 1h\n@ MX 10 mail.eu") == []
}

expect listed("@ 60 CNAME host.example.net") == ["@ 60 ALIAS host.example.net."]
expect read("@ 60 DNSKEY 257 3 13 AAAA", domain()) == Reading { style: :panel, is_signed: true }

expect read("www 60 CNAME a.b", domain(), style: :zone_file).records[0].value.written()
  == "a.b.example.com."

expect guess_domain("; a comment\n$ORIGIN Example.com.") == domain()
expect guess_domain("example.com. 60 IN SOA a b 1 2 3 4 5") == domain()
expect guess_domain("@ IN SOA a b 1 2 3 4 5") is none
expect guess_domain("@ IN SOA a b 1 2 3 4 5\n$ORIGIN eu.example.com.\nwww A 192.0.2.1") is none

table Opening | line: Str {
  comment     | "; a comment"
  ttl         | "$TTL 1h"
  from_root   | "$ORIGIN ."
  origin      | "$ORIGIN example.com."
}

// Any other guess would quietly give the records at the top to another name.
test "a zone file's domain is that of its SOA record, or isn't guessed" (
  opening: List<Opening>,
  is_named: Bool,
  has_subdomain: Bool,
) {
  origin = opening.last_where(it => it is :from_root | :origin)
  top = if origin == :from_root { "example.com" } else if is_named { "example.com." } else { "@" }
  rest = if has_subdomain { "$ORIGIN eu.example.com.\nwww A 192.0.2.1" } else { "" }
  text = opening.map(it => "{it.line}\n").join("") + "{top} IN SOA a b 1 2 3 4 5\n{rest}"
  expect guess_domain(text) == if top == "@" and origin is none { none } else { some(domain()) }
}

const pieces: List<Text> = [
  " ", " ", "\t", "\n", "\n", "@", "*", ".", "é", "www", "60", "IN", "TXT", "MX", "SOA", "A", "CAA",
  "192.0.2.1", "\"", "\\", "(", ")", ";", "$TTL", "$ORIGIN", "Name\tType\tValue\n", "\nwww TXT ",
  "\n@ MX 10 www",
]

test "any text can be pasted, and what's read from it is in the domain" (
  picks: List<u8>,
  more: Text,
) {
  text = picks.map(pick => pieces[Int(pick) % pieces.size]).join("") + more
  _ = guess_domain(text)
  for record in read(text, domain()).records {
    expect record.name.is_within(domain()) and not record.value.written().is_empty()
  }
}

test "a service's TXT strings stay apart in every format, and one that's too long is still cut" {
  text = each(
    `$TTL 60` + "\n" + `p._tcp TXT ( a=1` + "\n" + `  "b=2" )`,
    `p._tcp 60 TXT "a=1" "b=2"`,
    "Name\tTTL\tType\tValue\np._tcp\t60\tTXT\t" + `"a=1" "b=2"`,
  )
  expect listed(text) == [`p._tcp 60 TXT "a=1" "b=2"`]

  long = "k".repeat(255)
  expect listed("p._tcp 60 TXT \"{long}k\" \"b\"") == ["p._tcp 60 TXT \"{long}\" \"k\" \"b\""]
}
