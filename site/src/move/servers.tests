import ../helpers { named, zone_of }

fn servers_of_a(lines: Str) -> List<Text> {
  zone = zone_of(lines)
  behind(zone.written_at(named("a"))[0], zone).map(server => server.text())
}

expect servers_of_a("a MX 10 b | b CNAME c | c A 192.0.2.1 | c AAAA ::1") == ["192.0.2.1", "::1"]
expect servers_of_a("a CNAME b | b CNAME cdn.example.") == ["cdn.example"]
expect servers_of_a("a NS ns.a | ns.a A 192.0.2.1") == ["192.0.2.1"]
expect servers_of_a("a NS ns.b | b NS b.example. | ns.b A 192.0.2.1") == ["b.example", "192.0.2.1"]
expect servers_of_a("a HTTPS 1 . alpn=h2 ipv6hint=0::1,::2") == ["::1", "::2"]
expect servers_of_a(each("a MX 0 .", `a TXT "192.0.2.1"`, "a CNAME a")) == []

fn servers_of_uri(uri: Str) -> List<Text> { servers_of_a("a URI 10 1 \"{uri}\" | b A 192.0.2.1") }

expect servers_of_uri("ftp://b.example.com") == ["192.0.2.1"]
expect servers_of_uri("ftp://b/") == ["b"]

expect servers_of_uri(each("https://Café.example/é", "https://caf%C3%A9.example"))
  == ["xn--caf-dma.example"]

expect servers_of_uri(each("sip://far.example;transport=tcp", `ftp://far" ".example/`))
  == ["far.example"]

expect servers_of_uri(each("", "file:///pub", "ftp://", "ftp://./", "tel:1")) == []
