import ./words { Unreadable }

fn context(style: Style) -> Context {
  Context { origin: Name { labels: ["com", "example"] }, style }
}

fn rewrite(kind: Kind, text: Str, style: Style = :zone_file) -> Text {
  context(style).value(kind, words.split_line(text)).written()
}

expect rewrite(:aaaa, "2001:0DB8:0:0:0:0:0:0001") == "2001:db8::1"
expect rewrite(:mx, "010 Mail") == "10 mail.example.com."
expect rewrite(:mx, "0 .") == "0 ."
expect rewrite(:srv, "0 5 443 @") == "0 5 443 example.com."
expect rewrite(:txt, `"Case" " is \107ept"`) == `"Case is kept"`

expect rewrite(:txt, `"V=SPF1  include:_SPF.Mail.example.  a:%{S} -all"`)
  == `"v=spf1 include:_spf.mail.example a:%{S} -all"`

expect rewrite(:txt, `"v=spf1 a:b.example./24"`) == `"v=spf1 a:b.example/24"`
expect rewrite(:caa, `0 ISSUE "CA.example; account=Ab"`) == `0 issue "ca.example; account=Ab"`
expect rewrite(:https, `1 . port=443 alpn="h2,h3"`) == "1 . alpn=h2,h3 port=443"
expect rewrite(:https, "1 . ipv6hint=0::B,::a,oops") == "1 . ipv6hint=::a,::b,oops"
expect rewrite(:tlsa, "3 1 1 0C72 AC70") == "3 1 1 0c72ac70"

expect rewrite(:soa, "ns admin 7 2h 1h 2w 5m")
  == "ns.example.com. admin.example.com. 7 7200 3600 1209600 300"

test "a panel's names are complete without their last dot, and a zone file's aren't" {
  expect rewrite(:cname, "host.example.net", style: :panel) == "host.example.net."
  expect rewrite(:cname, "host。example。net", style: :panel) == "host.example.net."
  expect rewrite(:cname, "host", style: :panel) == "host.example.com."
  expect rewrite(:cname, `jo\.smith`, style: :panel) == `jo\046smith.example.com.`
  expect rewrite(:cname, "host.example.net") == "host.example.net.example.com."
  expect context(:panel).owner("www.example.com").text() == "www.example.com"
  expect context(:panel).owner("key._domainkey").text() == "key._domainkey.example.com"
  expect context(:zone_file).owner("www.example.com").text() == "www.example.com.example.com"
}

test "a long text is written as strings of 255 bytes" {
  expect rewrite(:txt, "k".repeat(256)) == "\"{"k".repeat(255)}\" \"k\""
}

test "the example for each kind can be read, and reads back the same" {
  for kind in Kind.all {
    written = rewrite(kind, shape(kind).1)
    expect rewrite(kind, written) == written
  }
}

test "a value that doesn't suit its kind is refused" {
  expect rewrite(
    :a,
    each("", "192.0.2", "192.0.2.256", "::1", "192.0.2.1 extra"),
  ) fails Unreadable { .. }
  expect rewrite(:mx, each("mail", "10", "65536 mail", "10 a..b")) fails Unreadable { .. }
}

// RFC 7208 lets a term end in a dot only if it ends in a domain.
table Term  | text: Str                | ends_in_domain: Bool {
  all       | "-all"                   | false
  own       | "a"                      | false
  own_range | "mx/24"                  | false
  ipv4      | "ip4:192.0.2.1"          | false
  ipv6      | "ip6:2001:db8::/32"      | false
  range     | "a:b.example/24"         | false
  host      | "a:b.example"            | true
  mail      | "~mx:b.example"          | true
  include   | "include:_spf.b.example" | true
  reverse   | "?ptr:b.example"         | true
  exists    | "+exists:b.example"      | true
  redirect  | "redirect=b.example"     | true
  reason    | "exp=why.b.example"      | true
}

test "two spellings of an SPF policy read alike just when mail servers would take them alike" (
  terms: List<(Term, Bool)>,
  gaps: [Bool; 3],
) {
  [before, between, after] = gaps.map(is_wide => if is_wide { " " } else { "" }) else panic("three")
  plain = "v=spf1" + terms.map(((term, _)) => " {term.text}").join("")
  dotted = terms.map(((term, has_dot)) => " {between}{term.text}{if has_dot { "." } else { "" }}")
  respelled = "{before}v=spf1{dotted.join("")}{after}".upper_ascii()

  is_alike =
    before.is_empty() and terms.all(((term, has_dot)) => term.ends_in_domain or not has_dot)
  expect (rewrite(:txt, "\"{respelled}\"") == rewrite(:txt, "\"{plain}\"")) == is_alike
}
