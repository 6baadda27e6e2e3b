import ../helpers { brief, domain, named, zone_of }
import ./plain { Knot }
import ./record { Kind }

fn answer(lines: Str, name: Str, topic: Topic = :address) -> Text {
  brief(outcome_of(zone_of(lines), named(name), topic))
}

expect answer("@ A 192.0.2.2 | @ AAAA ::1 | @ 60 A 192.0.2.2 | @ A 192.0.2.1", "@")
  == "192.0.2.1, 192.0.2.2, ::1"

test "aliases are followed to their end, or to the edge of the domain" {
  lines = "a CNAME b | b CNAME @ | @ MX 5 mx | shop CNAME c | c CNAME shops.example."
  expect answer(lines, "a", topic: :mail) == "5 mx.example.com."
  expect answer(lines, "a") == "nothing"
  expect answer(lines, "shop") == "ask shops.example"
  expect ask(zone_of(lines), named("a"), :mail).route.names == [named("a"), named("b"), named("@")]
}

test "an ALIAS borrows its target's addresses, and nothing else" {
  lines = "@ ALIAS web | @ MX 5 mx | web A 192.0.2.1 | web MX 9 other"
  expect answer(lines, "@") == "192.0.2.1"
  expect answer(lines, "@", topic: :mail) == "5 mx.example.com."
}

test "a loop is found, even one that runs through a wildcard or an ALIAS" {
  expect answer("a CNAME a", "a") == "loop"
  expect answer("in CNAME a | a CNAME b | b CNAME a", "in") == "loop"
  expect answer("* CNAME missing", "anything") == "loop"
  expect answer("@ ALIAS www | www CNAME @", "www") == "loop"
}

test "an SPF policy is asked about apart from other text" {
  lines = `@ TXT "v=spf1 -all" | @ TXT "v=spf10"`
  expect answer(lines, "@", topic: :sender_policy) == `"v=spf1 -all"`
  expect answer(lines, "@", topic: :text) == `"v=spf10"`
}

// The zone and the questions are those of RFC 4592, section 2.2.1.
test "wildcards answer as the RFC's example does" {
  lines = `* TXT "wild" | * MX 10 host1 | sub.* TXT "not wild" | host1 A 192.0.2.1`
    + " | _ssh._tcp.host1 SRV 0 0 22 host1 | _ssh._tcp.host2 SRV 0 0 22 host2"
    + " | subdel NS ns.example.net."
  expect answer(lines, "host3", topic: :mail) == "10 host1.example.com."
  expect answer(lines, "host3") == "nothing"
  expect answer(lines, "foo.bar", topic: :text) == `"wild"`
  expect answer(lines, "host1", topic: :mail) == "nothing"
  expect answer(lines, "host2", topic: :mail) == "nothing"
  expect answer(lines, "sub.*", topic: :mail) == "nothing"
  expect answer(lines, "_telnet._tcp.host1", topic: :text) == "nothing"
  expect answer(lines, "host.subdel") == "refer to ns.example.net."
  expect answer(lines, "ghost.*", topic: :mail) == "nothing"
}

test "a delegation hides the aliases under it, and passes on its server's address" {
  lines = "dev NS ns.dev | ns.dev A 192.0.2.1 | app.dev CNAME @ | @ A 192.0.2.2"
  expect answer(lines, "app.dev") == "refer to ns.dev.example.com."
  expect answer(lines, "ns.dev") == "refer to ns.dev.example.com., 192.0.2.1"
}

expect answer("* NS ns.example.net. | * CNAME x", "anything") == "refer to ns.example.net."
expect answer("dev NS ns.example.net. | dev A 192.0.2.1", "dev") == "refer to ns.example.net."

fn plain_outcome(records: [Record], name: Name, kind: Kind) -> Outcome {
  (end, reply) = plain.resolve(records, name, kind) else return :loops
  match reply {
    :outside => :outside(end)
    :matched(here) => {
      found = here.filter(record => record.value.kind == kind)
      if found.is_empty() { :nothing } else { :found(sorted_values(found)) }
    }
    :referral(cut) => {
      servers = cut.filter(record => record.value.kind is :ns)
      is_server = servers.any(record => record.value.target == end)
      glue = records.filter(record => is_server and record.name == end and record.value.kind is :a)
      :delegated(end, sorted_values(servers) + sorted_values(glue))
    }
  }
}

fn sorted_values(records: [Record]) -> List<Value> {
  Set.of(records.map(record => record.value)).keys().sorted_by(value => value.target else domain())
}

test "every name gets the answer that a plain host would give" (knots: List<Knot>) {
  records = plain.tangle(knots)
  zone = Zone(domain(), records)
  for name in plain.names_to_try() {
    expect outcome_of(zone, name, :address) == plain_outcome(records, name, :a)
    expect outcome_of(zone, name, :mail) == plain_outcome(records, name, :mx)
    expect outcome_of(zone, name, :text) == plain_outcome(records, name, :txt)
  }
}
