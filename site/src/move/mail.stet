// How a move can harm the domain's mail, even if each difference is as it was meant to be.
import ../dns/answer { addresses_of, mail_hosts_of }
import ../dns/policy
import ../dns/zone { Zone }

// The addresses of the domain's mail servers that its SPF policy has stopped allowing to send.
pub fn lost_senders(old_zone: Zone, settled: Zone) -> List<Text> {
  addresses = mail_hosts_of(settled, settled.domain).flat_map(host => addresses_of(settled, host))
  Set.of(addresses).keys().filter(address => {
    policy.allows(old_zone, address) == true and policy.allows(settled, address) == false
  })
}
