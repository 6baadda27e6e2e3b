// Mail that's sent to the domain itself would follow the website, so it gets a name of its own.
import ../../dns/answer { follow, mx_values, outcome_of }
import ../../dns/name { Name }
import ../../dns/record { Record, Value }
import ../../dns/zone { Zone }
import ./delivery

// Returns none unless the domain is a destination, and has other addresses in `moved`.
pub fn choose(old_zone: Zone, new_zone: Zone, moved: Zone) -> Name? {
  (domain, hosts) = (old_zone.domain, delivery.hosts(old_zone))
  if not hosts.has(domain) or has_old_addresses(domain, moved, old_zone) { return none }

  mail = Name { labels: domain.labels + ["mail"] }
  has_addresses = outcome_of(old_zone, mail, :address) is not :nothing | :loops
  if has_addresses and has_old_addresses(mail, old_zone, old_zone) { return mail }

  // A name on the mail's way is taken, even if it has no record of its own.
  passed = hosts.flat_map(host => follow(old_zone, host, :address).names)
  var name = mail, number = 1
  while passed.has(name) or is_listed(name, old_zone) or is_listed(name, new_zone) {
    number += 1
    name = Name { labels: domain.labels + ["mail{number}"] }
  }

  name
}

fn is_listed(name: Name, zone: Zone) -> Bool { not zone.written_at(name).is_empty() }

// Whether the zone gives this name just the addresses that the domain itself used to have.
pub fn has_old_addresses(name: Name, zone: Zone, old_zone: Zone) -> Bool {
  outcome_of(zone, name, :address) == outcome_of(old_zone, old_zone.domain, :address)
}

// Points the old list's MX records at the mail's own name, wherever they point at the domain. So it
// does the SRV records of the names in `services`.
pub fn repoint(old_zone: Zone, zone: Zone, own_name: Name?, services: Set<Name> = Set()) -> Zone {
  target = own_name else return zone
  Zone(zone.domain, zone.records.map(record => {
    if record.value.target != zone.domain { return record }
    is_due = match record.value.kind {
      :mx => mx_values(old_zone, record.name).has(record.value)
      :srv => services.has(record.name)
      else => false
    }

    if is_due { Record { ..record, value: Value { ..record.value, target } } } else { record }
  }))
}
