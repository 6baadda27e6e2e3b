import ../helpers { zone_of }

fn is_allowed(terms: Str) -> Bool? {
  allows(zone_of("@ A 192.0.2.1 | @ TXT \"v=spf1 {terms}\""), "192.0.2.1")
}

expect allows(zone_of(`@ A 192.0.2.1 | www TXT "v=spf1 a"`), "192.0.2.1") is none
expect is_allowed(each("a", "A:Example.com. -all", "ip4:192.0.2.200/24", "ip4:0.0.0.0/0")) == true

test "a term that needs another domain's answers, or that can't be read, allows nobody" {
  terms = each(
    "",
    "-",
    "a:",
    "a/33",
    "a/x",
    "a:%\{d}",
    "a:far.example",
    "ip6:192.0.2.1",
    "ip4:",
    "ptr",
    "+all",
  )
  expect is_allowed(terms) == false
}

test "a name with no MX record has no mail servers for a policy, though it gets mail" {
  expect is_allowed("mx -all") == false
}
