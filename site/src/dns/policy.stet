// Whom a domain's SPF policy allows to send its mail (RFC 7208), as far as its own zone can tell.
// Only `a`, `mx`, `ip4` and `ip6` terms are followed.
import addr { Addr }
import ./answer { addresses_of, mail_hosts_of, outcome_of }
import ./name
import ./zone { Zone }

// Returns none if the domain has no policy. One that has several is flagged for that, and here any
// of them will do.
pub fn allows(zone: Zone, address: Str) -> Bool? {
  :found(policies) = outcome_of(zone, zone.domain, :sender_policy) else return none
  sender = addr.parse(address) else panic("an address record's text was read as one")
  policies.any(policy => passes(policy.text, sender, zone))
}

// The first term that covers the sender decides, so one that was added after "-all" never does.
fn passes(policy: Str, sender: Addr, zone: Zone) -> Bool {
  for term in policy.words() {
    if term[0] is '-' | '~' | '?' {
      if term[1..] == "all" or covers(term[1..], sender, zone) { return false }
    } else if covers(term.trim_prefix("+"), sender, zone) {
      return true
    }
  }

  false
}

// A mechanism is written as in "a", "mx:example.com/24//64" or "ip6:2001:db8::/32".
fn covers(mechanism: Str, sender: Addr, zone: Zone) -> Bool {
  if mechanism.cut(':') is ("ip4" | "ip6", some(range)) {
    return (sender is :v4(_)) == mechanism.starts_with("ip4") and is_in(range, sender)
  }

  (rest, v6_bits) = mechanism.cut_text("//")
  (start, v4_bits) = rest.cut('/')
  (kind, spelling) = start.cut(':')
  host = if spelling is some(it) { name.parse_complete(it) else return false } else { zone.domain }
  addresses: List<Text> = match kind {
    "a" => addresses_of(zone, host)
    "mx" => mail_hosts_of(zone, host).flat_map(it => addresses_of(zone, it))
    else => []
  }

  suffix = (if sender is :v4(_) { v4_bits } else { v6_bits }).map(bits => "/{bits}") else ""
  addresses.any(address => is_in(address + suffix, sender))
}

fn is_in(range: Str, sender: Addr) -> Bool {
  if not range.has('/') { return addr.parse(range) == sender }
  addr.parse_net_masked(range) is some(network) and network.contains_exact(sender)
}
