// The settled records, as they're to be entered at the host that will serve them.
import ../dns/name { Name }
import ../dns/record { Record }
import ../dns/zone { Zone, is_hosts_own }
import ./review { Review }
import ./servers { behind, served_ttl }
import ./timing { Handover }

// If the lists don't say, the name servers are taken to move, since that has the longer waits. So
// are those that keep their names but get new addresses.
pub fn likely_handover(old_zone: Zone, new_zone: Zone) -> Handover {
  staying = name_server_names(old_zone)
  has_moved = staying.any(name => {
    before = name_server_addresses(name, old_zone)
    name_server_addresses(name, new_zone).any(address => not before.has(address))
  })

  if not staying.is_empty() and staying == name_server_names(new_zone) and not has_moved {
    :same_servers
  } else {
    :both_hosts
  }
}

pub fn name_server_names(zone: Zone) -> List<Name> {
  Set.of(zone.name_servers().filter_map(record => record.value.target)).keys()
}

// A zone only has these for a name server that's named within the domain.
pub fn name_server_addresses(name: Name, zone: Zone) -> List<Text> {
  record = zone.name_servers().first_where(it => it.value.target == name) else return []
  behind(record, zone).filter(server => server is :address(_)).map(server => server.text())
}

// Records that are served together get one TTL, which leaves no repeats.
pub fn final_records(review: Review, handover: Handover) -> List<Record> {
  domain = review.settled.domain
  host: read Zone = if handover is :same_servers { review.old_zone } else { review.new_zone }
  zone = Zone(
    domain,
    host.records.filter(record => is_hosts_own(record, domain))
      + review.settled.records.filter(record => not is_hosts_own(record, domain)),
  )
  Zone(domain, zone.records.map(record => Record {
    ..record,
    ttl: served_ttl(record, zone),
  })).records
}

pub table Source | label: Str {
  both           | "In both lists"
  new_list       | "From the new list"
  old_list       | "Copied from the old"
  mail           | "Mail kept"
  wildcard       | "From the new wildcard"
}

pub fn source_of(record: Record, review: Review) -> Source {
  is_old = review.old_zone.written_at(record.name).any(it => it.value == record.value)
  if review.new_zone.written_at(record.name).any(it => it.value == record.value) {
    return if is_old { :both } else { :new_list }
  }

  if review.new_zone.records_for(record.name).any(it => it.value == record.value) {
    :wildcard
  } else if not is_old
      and review.kept().any(it => it.name == record.name and it.topic == record.value.topic()) {
    :mail
  } else {
    :old_list
  }
}

// `comments` go at the top, a line for each.
pub fn zone_file(domain: Name, records: [Record], comments: [Text]) -> Text {
  name_width = records.map(record => record.name.relative_to(domain).size).max() else 0
  ttl_width = records.map(record => "{record.ttl}".size).max() else 0
  lines = records.map(record => {
    name = record.name.relative_to(domain).pad_end(name_width)
    ttl = "{record.ttl}".pad_start(ttl_width)
    "{name} {ttl} IN {record.value.kind.label().pad_end(5)} {record.value.written()}"
  })

  (comments.map(comment => "; {comment}") + ["$ORIGIN {domain.dotted()}"] + lines).join("\n") + "\n"
}
