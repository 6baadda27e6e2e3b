import ../helpers { all_intended, listed }

fn strays_of(old_lines: Str, new_lines: Str) -> Text {
  listed(Set.of(find(all_intended(old_lines, new_lines))).keys())
}

test "an alias strays if its target gains an answer of any kind that its own name lacks" {
  gained = each("AAAA ::1", "MX 10 in.example.", "TXT hello", `CAA 0 issue "ca.example"`)
  box = "box A 192.0.2.1"
  expect strays_of("mail CNAME box | {box}", "mail A 192.0.2.1 | {box} | box {gained}")
    == "mail CNAME box.example.com."
}

test "of a chain of aliases, only the one whose own target has moved strays" {
  settled = "mail A 192.0.2.1 | box A 192.0.2.1 | @ A 192.0.2.2"
  expect strays_of("mail CNAME box | box CNAME @ | @ A 192.0.2.1", settled)
    == "box CNAME example.com."
}

test "an ALIAS doesn't stray, since resolvers were only given its addresses" {
  expect strays_of("mail ALIAS @ | @ A 192.0.2.1", "mail A 192.0.2.1 | @ A 192.0.2.2") == ""
}

test "a wildcard's alias strays for a name that only the settled list has" {
  (wildcard, mail) = ("* CNAME @", "mail A 192.0.2.1")
  expect strays_of("{wildcard} | @ A 192.0.2.1", "{wildcard} | @ A 192.0.2.2 | {mail}")
    == "* CNAME example.com."
}

test "an alias that's turned round strays, since the old one and the new one make a loop" {
  expect strays_of("www CNAME web | web A 192.0.2.1", "www A 192.0.2.1 | web CNAME www")
    == "www CNAME web.example.com."
  expect strays_of("* CNAME web | web A 192.0.2.1", "* A 192.0.2.1 | web CNAME unlisted")
    == "* CNAME web.example.com."
}

test "a loop may take several old aliases, and one that both lists have isn't to blame" {
  expect strays_of(
    "a CNAME b | b A 192.0.2.1 | c CNAME d | d CNAME e | e A 192.0.2.1",
    "a A 192.0.2.1 | b CNAME c | c A 192.0.2.1 | d CNAME e | e CNAME a",
  ) == "a CNAME b.example.com. | c CNAME d.example.com."
}

test "there's no loop through an ALIAS, and no harm in one for a name that loops anyway" {
  expect strays_of("www CNAME web | web A 192.0.2.1", "www A 192.0.2.1 | web ALIAS www") == ""
  expect strays_of("a CNAME b | b CNAME a", "a CNAME a | b CNAME b") == ""
}
