// Where a zone has its mail delivered, and whether another zone has it delivered alike.
import ../../dns/answer { mx_values, outcome_of }
import ../../dns/name { Name }
import ../../dns/record { Record }
import ../../dns/zone { Zone }

// The MX records that the host answers with, which no alias or delegation hides.
fn mx_records(zone: Zone) -> List<Record> {
  claim every record in zone.records { result.has(record) == is_own_mx(record, zone) }

  zone.records.filter(
    record => record.value.kind is :mx
      and mx_values(zone, record.name).has(record.value)
      and zone.next_name(record.name, :mail) is none
  )
}

// The names that have MX records of their own.
pub fn owners(zone: Zone) -> List<Name> {
  claim every record in zone.records {
    if is_own_mx(record, zone) { result.has(record.name) }
  }

  Set.of(mx_records(zone).map(it => copy it.name)).keys()
}

// The destinations of those records that are within the domain.
pub fn hosts(zone: Zone) -> List<Name> {
  Set.of(mx_records(zone).filter_map(it => it.value.target))
    .keys()
    .filter(name => name.is_within(zone.domain))
}

pub spec fn is_own_mx(record: Record, zone: Zone) -> Bool {
  record.value.kind is :mx
    and zone.next_name(record.name, :mail) is none
    and outcome_of(zone, record.name, :mail) is :found(values)
    and values.has(record.value)
}

// For each of the name's MX records in `other`, the zone has one with that priority whose
// destination has the very same addresses.
pub spec fn covers(name: Name, zone: Zone, other: Zone) -> Bool {
  every wanted in mx_values(other, name) {
    any given in mx_values(zone, name) {
      given.numbers == wanted.numbers
        and given.target is some(host)
        and wanted.target is some(wanted_host)
        and outcome_of(zone, host, :address) == outcome_of(other, wanted_host, :address)
    }
  }
}

// Whether each name with MX records of its own has its mail sent to just the same servers, at the
// same priorities.
pub fn sends_alike(old_zone: Zone, settled: Zone) -> Bool {
  claim if result {
    every record in old_zone.records {
      if is_own_mx(record, old_zone) {
        covers(record.name, settled, old_zone) and covers(record.name, old_zone, settled)
      }
    }
  }

  owners(old_zone).all(owner => {
    has_all_servers(owner, old_zone, settled) and has_all_servers(owner, settled, old_zone)
  })
}

fn has_all_servers(owner: Name, zone: Zone, other: Zone) -> Bool {
  claim result == covers(owner, zone, other)

  mx_values(other, owner).all(wanted => {
    mx_values(zone, owner).any(given => {
      given.numbers == wanted.numbers
        and (given.target, wanted.target) is (some(host), some(wanted_host))
        and outcome_of(zone, host, :address) == outcome_of(other, wanted_host, :address)
    })
  })
}
