import ../helpers { Line, brief, domain, generated_zone, named, zone_of }
import ../reading/reader

fn listed(from: Str, to: Str) -> List<Text> {
  between(zone_of(from), zone_of(to)).map(change => {
    "{change.name.relative_to(domain())}: {brief(change.before)} > {brief(change.after)}"
  })
}

test "a zone file and a panel's list of the same records don't differ" {
  file =
    zone_of(`@ MX 10 mail | mail AAAA 2001:db8:0::1 | café CNAME @ | @ TXT "a" "b" | @ TXT "c"`)
  panel = """
    Example.com 60 TXT c
    XN--CAF-DMA.example.com 60 cname EXAMPLE.com
    mail 60 aaaa 2001:DB8::0001
    @ 60 TXT ab
    example.com. 60 MX 10 Mail.Example.Com
    """
  expect between(file, Zone(domain(), reader.read(panel, domain()).records)) == []
}

test "a slip that spoils an SPF policy is a change" {
  spoiled =
    each("v=spf1 ip4:192.0.2.1 -all.", "v=spf1 ip4:192.0.2.1. -all", " v=spf1 ip4:192.0.2.1 -all")
  expect listed(`@ TXT "v=spf1 ip4:192.0.2.1 -all"`, "@ TXT \"{spoiled}\"") != []
}

test "another route to the same answer is no change" {
  expect listed("@ A 192.0.2.1 | www CNAME @", "@ A 192.0.2.1 | www A 192.0.2.1") == []
}

test "the hosts' own name servers are no change, but a delegation's are" {
  expect listed("@ NS a.example. | @ SOA a b 1 2 3 4 5", "@ NS b.example.") == []
  expect listed("dev NS a.example.", "dev NS b.example.")
    .has("dev: refer to a.example. > refer to b.example.")
}

test "the same alias is a change when its target moves" {
  expect listed("@ A 192.0.2.1 | mail CNAME @", "@ A 192.0.2.2 | mail CNAME @")
    == ["@: 192.0.2.1 > 192.0.2.2", "mail: 192.0.2.1 > 192.0.2.2"]
}

test "a record that hides a wildcard changes the names round it" {
  expect listed("* A 192.0.2.1", `* A 192.0.2.1 | key.shop TXT "x"`) == [
    "shop: 192.0.2.1 > nothing",
    "*.shop: 192.0.2.1 > nothing",
    "key.shop: 192.0.2.1 > nothing",
    `key.shop: nothing > "x"`,
    "*.key.shop: 192.0.2.1 > nothing",
  ]
}

test "a URI's host is asked about, even if only a wildcard answers for it" {
  uri = `_ftp._tcp URI 10 1 "ftp://files.example.com/"`
  expect listed("{uri} | * A 192.0.2.1", "{uri} | * A 192.0.2.2")
    .has("files: 192.0.2.1 > 192.0.2.2")
}

test "order, repeats and capitals are never a change" (lines: List<Line>) {
  respelled = (lines.reversed() + lines).map(line => {
    if line.data is :text(_) { line.written() } else { line.written().upper_ascii() }
  })

  expect between(generated_zone(lines), zone_of(respelled.join(" | "))) == []
}

// One zone is the other with a line more, since zones that differ everywhere would hide a miss.
test "if any name's answer differs, that pair of answers is reported" (
  lines: List<Line>,
  extra: Line,
) {
  (from, to) = (generated_zone(lines), generated_zone(lines + [extra]))
  changes = between(from, to)
  for spelling in [
    "@", "x", "x.x", "www", "x.www", "a.www", "x.a.www", "b", "x.b", "x.a.b", "x.mail",
  ] {
    // A topic that neither zone has can only differ by its route, which mail takes too.
    if change_at(from, to, named(spelling), :other(:srv)) is not none {
      expect change_at(from, to, named(spelling), :mail) is not none
    }

    for topic in [Topic.address, :mail, :sender_policy, :text] {
      missed = change_at(from, to, named(spelling), topic) else continue
      expect changes.any(
        change => is_alike(change.before, missed.before) and is_alike(change.after, missed.after)
      )
    }
  }
}

// A referral repeats the name that was asked about, so two of them only match in kind.
fn is_alike(first: Outcome, second: Outcome) -> Bool {
  first == second or (first is :delegated(_, _) and second is :delegated(_, _))
}
