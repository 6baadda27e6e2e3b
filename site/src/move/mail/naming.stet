// Mail that's sent to the domain itself would follow the website, so it gets a name of its own.
import ../../dns/answer { follow, mx_values, outcome_of }
import ../../dns/name { Name }
import ../../dns/record { Record, Value }
import ../../dns/zone { Zone }
import ../comparing { Lists }
import ./delivery

// Returns none unless the domain is a destination, and has other addresses in `moved`.
pub fn name_if_needed(lists: Lists, moved: Zone) -> Name? {
  (old_zone, new_zone) = (lists.old_zone, lists.new_zone)
  (domain, hosts) = (old_zone.domain, delivery.hosts(old_zone))
  if not hosts.has(domain) or has_old_addresses(domain, moved, old_zone) { return none }

  mail = Name { labels: domain.labels + ["mail"] }
  has_addresses = outcome_of(old_zone, mail, :address) is not :nothing | :loops
  if has_addresses and shared_the_addresses(mail, old_zone) { return mail }

  // A name on the mail's way is taken, even if it has no record of its own.
  passed = hosts.flat_map(host => follow(old_zone, host, :address).names)
  var name = mail, number = 1
  while passed.has(name) or is_listed(name, old_zone) or is_listed(name, new_zone) {
    number += 1
    name = Name { labels: domain.labels + ["mail{number}"] }
  }

  name
}

fn is_listed(name: Name, zone: Zone) -> Bool { not zone.written_at(name).is_empty() }

// Whether the zone gives this name just the addresses that the domain itself used to have.
pub fn has_old_addresses(name: Name, zone: Zone, old_zone: Zone) -> Bool {
  outcome_of(zone, name, :address) == outcome_of(old_zone, old_zone.domain, :address)
}

// Whether the name had the domain's addresses in the old list too. If so, the mail's own name only
// has to stay as it was. If not, it has to be lent them.
pub fn shared_the_addresses(name: Name, old_zone: Zone) -> Bool {
  outcome_of(old_zone, name, :address) == outcome_of(old_zone, old_zone.domain, :address)
}

// The destinations whose old addresses stay. The domain's own aren't among them.
pub fn lasting_hosts(old_zone: Zone, own_name: Name?) -> List<Name> {
  var names = delivery.hosts(old_zone).filter(name => name != old_zone.domain)
  if own_name is some(name) and shared_the_addresses(name, old_zone) { names.push(name) }
  names
}

// Points the old list's MX records at the mail's own name, wherever they point at the domain. So it
// does the SRV records of the names in `services`.
pub fn repoint(old_zone: Zone, zone: Zone, own_name: Name?, services: Set<Name> = Set()) -> Zone {
  target = own_name else return zone
  Zone(zone.domain, zone.records.map(record => {
    if record.value.target != zone.domain { return record }
    is_due = match record.value.kind {
      :mx => mx_values(old_zone, record.name).has(record.value)
      :srv => services.has(record.name)
      else => false
    }

    if is_due { Record { ..record, value: Value { ..record.value, target } } } else { record }
  }))
}
