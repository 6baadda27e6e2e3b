import ../helpers { named, zone_of }

fn servers_of_a(lines: Str) -> List<Text> {
  zone = zone_of(lines)
  behind(zone.written_at(named("a"))[0], zone).map(server => server.text())
}

expect servers_of_a("a MX 10 b | b CNAME c | c A 192.0.2.1 | c AAAA ::3") == ["192.0.2.1", "::3"]
expect servers_of_a("a CNAME b | b CNAME cdn.example.") == ["cdn.example"]
expect servers_of_a("a NS ns.a | ns.a A 192.0.2.1") == ["192.0.2.1"]
expect servers_of_a("a NS ns.b | b NS b.example. | ns.b A 192.0.2.1") == ["b.example", "192.0.2.1"]
expect servers_of_a("a HTTPS 1 . alpn=h2 ipv6hint=0::2,::3") == ["::2", "::3"]
expect servers_of_a(each("a MX 0 .", `a TXT "192.0.2.1"`, "a CNAME a")) == []

fn servers_of_uri(uri: Str) -> List<Text> { servers_of_a("a URI 10 1 \"{uri}\" | b A 192.0.2.1") }

expect servers_of_uri("ftp://b.example.com") == ["192.0.2.1"]
expect servers_of_uri("ftp://b/") == ["b"]

expect servers_of_uri(each("https://Café.example/é", "https://caf%C3%A9.example"))
  == ["xn--caf-dma.example"]

expect servers_of_uri(each("sip://far.example;transport=tcp", `ftp://far" ".example/`))
  == ["far.example"]

expect servers_of_uri(each("", "file:///pub", "ftp://", "ftp://./", "tel:1")) == []

// These are just inside and outside the ranges that every machine keeps for itself.
table Edge   | text: Str            | is_loopback: Bool {
  below      | "126.255.255.255"    | false
  first      | "127.0.0.0"          | true
  last       | "127.255.255.255"    | true
  above      | "128.0.0.0"          | false
  alike      | "12.7.0.1"           | false
  ipv6       | "0:0:0:0:0:0:0:0001" | true
  ipv6_above | "::10"               | false
  ipv6_alike | "127::1"             | false
}

test "a loopback address is never a server, however a record leads to it, and any other is" {
  edge = Edge.all[each(0..Edge.all.size)]
  (address, is_ipv6) = (edge.text, edge.text.has(':'))
  own = "{if is_ipv6 { "AAAA" } else { "A" }} {address}"
  for lines in [
    "a {own}",
    "a MX 10 b | b CNAME c | c {own}",
    "a NS ns.a | ns.a {own}",
    "a HTTPS 1 . ipv{if is_ipv6 { 6 } else { 4 }}hint={address}",
    "a URI 1 1 \"http://{if is_ipv6 { "[{address}]" } else { "{address}" }}/\"",
  ] {
    expect servers_of_a(lines).size == if edge.is_loopback { 0 } else { 1 }
  }
}
