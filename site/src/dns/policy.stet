// Whom a domain's SPF policy allows to send its mail (RFC 7208), as far as its own zone can tell.
// Only `a`, `mx`, `ip4` and `ip6` terms are followed.
import addr { Addr }
import ./answer { addresses_of, mail_hosts_of, outcome_of }
import ./name
import ./record { Record, Value }
import ./zone { Zone }

// Returns none if the domain has no policy. One that has several is flagged for that, and here any
// of them will do.
pub fn allows(zone: Zone, address: Str) -> Bool? {
  :found(policies) = outcome_of(zone, zone.domain, :sender_policy) else return none
  sender = addr.parse(address) else panic("an address record's text was read as one")
  policies.any(policy => passes(policy.text, sender, zone))
}

// Has the domain's policy allow these addresses, ahead of any term that could refuse them.
pub fn allowing(zone: Zone, addresses: [Text]) -> Zone {
  if addresses.is_empty() { return zone }
  terms = addresses.map(address => "{if address.has(':') { "ip6" } else { "ip4" }}:{address}")
  Zone(zone.domain, zone.records.map(record => {
    if record.name != zone.domain or record.value.topic() != :sender_policy { return record }
    Record { ..record, value: Value { kind: :txt, text: with_terms(record.value.text, terms) } }
  }))
}

// A term that's already among the first isn't repeated.
fn with_terms(policy: Str, terms: [Text]) -> Text {
  rest = policy.strip_prefix("v=spf1") else panic("that's what makes it a policy")
  words = rest.words().list()
  leading = words[..words.find_where(word => word.cut(':').0 is not "ip4" | "ip6") else words.size]
  "v=spf1" + terms.filter(term => not leading.has(term)).map(term => " {term}").join("") + rest
}

test with_terms {
  "v=spf1", ["ip4:192.0.2.1", "ip6:::1"]           => "v=spf1 ip4:192.0.2.1 ip6:::1"
  "v=spf1 ip6:::1 a", ["ip4:192.0.2.1", "ip6:::1"] => "v=spf1 ip4:192.0.2.1 ip6:::1 a"
  "v=spf1 a -all ip6:::1", ["ip6:::1"]             => "v=spf1 ip6:::1 a -all ip6:::1"
}

// The first term that covers the sender decides, so one that was added after "-all" never does.
fn passes(policy: Str, sender: Addr, zone: Zone) -> Bool {
  for term in policy.words() {
    if term[0] is '-' | '~' | '?' {
      if term[1..] == "all" or covers(term[1..], sender, zone) { return false }
    } else if covers(term.trim_prefix("+"), sender, zone) {
      return true
    }
  }

  false
}

// A mechanism is written as in "a", "mx:example.com/24//64" or "ip6:2001:db8::/32".
fn covers(mechanism: Str, sender: Addr, zone: Zone) -> Bool {
  if mechanism.cut(':') is ("ip4" | "ip6", some(range)) {
    return (sender is :v4(_)) == mechanism.starts_with("ip4") and is_in(range, sender)
  }

  (rest, v6_bits) = mechanism.cut_text("//")
  (start, v4_bits) = rest.cut('/')
  (kind, spelling) = start.cut(':')
  host = if spelling is some(it) { name.parse_complete(it) else return false } else { zone.domain }
  addresses: List<Text> = match kind {
    "a" => addresses_of(zone, host)
    "mx" => mail_hosts_of(zone, host).flat_map(it => addresses_of(zone, it))
    else => []
  }

  suffix = (if sender is :v4(_) { v4_bits } else { v6_bits }).map(bits => "/{bits}") else ""
  addresses.any(address => is_in(address + suffix, sender))
}

fn is_in(range: Str, sender: Addr) -> Bool {
  if not range.has('/') { return addr.parse(range) == sender }
  addr.parse_net_masked(range) is some(network) and network.contains_exact(sender)
}
