// How a move can harm the domain's mail, even if each difference is as it was meant to be.
import ../../dns/answer { addresses_of, mail_hosts_of, outcome_of }
import ../../dns/name { Name }
import ../../dns/policy
import ../../dns/zone { Zone }

// The addresses of the domain's mail servers that its SPF policy has stopped allowing to send.
pub fn lost_senders(old_zone: Zone, settled: Zone) -> List<Text> {
  addresses = mail_hosts_of(settled, settled.domain).flat_map(host => addresses_of(settled, host))
  Set.of(addresses).keys().filter(address => {
    policy.allows(old_zone, address) == true and policy.allows(settled, address) == false
  })
}

// A sender who remembers an MX record that has gone asks afresh where its destination is. Returns
// each such destination with each server that it gains, unless a settled MX record leads there.
pub fn misdeliveries(old_zone: Zone, settled: Zone) -> List<(Name, Text)> {
  receiving = Set.of(destinations(settled).flat_map(name => known_servers(settled, name)))
  destinations(old_zone).flat_map(name => {
    before = known_servers(old_zone, name)
    known_servers(settled, name)
      .filter(server => not before.has(server) and not receiving.has(server))
      .map(server => (copy name, copy server))
  })
}

// The names that the zone's MX records send mail to, even if no host would answer with the record.
pub fn destinations(zone: Zone) -> List<Name> {
  Set.of(zone.records.filter(it => it.value.kind is :mx).filter_map(it => it.value.target)).keys()
}

// A host in another domain stands for its addresses, which the page can't see. A delegated name has
// only the glue addresses that this zone gives it, since its own name says nothing of which server
// it gains. The forecast has to show something there, so `journeys.shown_servers` gives that name.
fn known_servers(zone: Zone, name: Name) -> List<Text> {
  :outside(host) = outcome_of(zone, name, :address) else return addresses_of(zone, name)
  if host.labels.is_empty() { [] } else { [host.text()] }
}
