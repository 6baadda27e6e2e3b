import ../helpers { named, zone_of }

fn hazards(lines: Str) -> List<Hazard> { find(zone_of(lines)) }

test "each name that's caught in a loop is flagged" {
  expect hazards("in CNAME a | a CNAME b | b CNAME a | ok CNAME @ | @ A 192.0.2.1")
    == [:alias_loop(named("a")), :alias_loop(named("b")), :alias_loop(named("in"))]
  expect hazards("* CNAME gone") == [:alias_loop(named("*"))]
}

test "a mail destination with no address is flagged" {
  rest = each(
    "",
    ` | mail TXT "only text"`,
    " | mail CNAME gone",
    " | mail CNAME mail",
    ` | * A 192.0.2.1 | key.mail TXT "hides the wildcard"`,
  )
  expect hazards("@ MX 10 mail" + rest).has(:dead_mail(named("@"), named("mail")))
}

test "a mail destination that leads somewhere isn't" {
  lines = each(
    "@ MX 10 mail | mail AAAA ::1",
    "@ MX 10 mail | * A 192.0.2.1",
    "@ MX 10 mail | mail CNAME in.example.net.",
    "@ MX 10 mail.eu | eu NS ns.example.net.",
    "@ MX 10 in.example.net.",
    "@ MX 0 .",
  )
  expect hazards(lines) == []
}

test "a backup destination is checked too" {
  expect hazards("@ MX 10 mail | @ MX 20 backup | mail A 192.0.2.1")
    == [:dead_mail(named("@"), named("backup"))]
}

expect hazards("www CNAME gone") == [:dead_alias(named("www"), named("gone"))]
expect hazards(`www CNAME a.example. | www TXT "x"`) == [:crowded_alias(named("www"))]
expect hazards("@ ALIAS a.example. | @ A 192.0.2.1") == [:crowded_alias(named("@"))]
expect hazards("www 60 CNAME a.example. | www 90 CNAME A.example.") == []

expect hazards(`@ TXT "v=spf1 a" | @ TXT "v=spf1 mx" | @ TXT "x"`)
  == [:several_policies(named("@"))]
