// One host's records for a domain, and which of them speak for a given name.
import ./name { Name }
import ./record { Record, Topic }

// `names` has every name that exists: those that have records, and all those above them.
pub type Zone {
  pub readonly domain: Name,
  pub readonly records: List<Record>,
  pub readonly names: Set<Name>,
  by_name: Map<Name, List<Record>>,
}
  claim every record in @records { @by_name.has(record.name) and @names.has(record.name) }
  claim every name, group in @by_name { group == @records.filter(record => record.name == name) }

pub fn Zone.new(domain: Name, records: [Record]) -> Zone {
  claim result.domain == domain
  claim every record: Record { result.records.has(record) == records.has(record) }

  indexed(domain, in_order(records))
}

// Lists that have the same records make the very same zone, whatever their order or repeats. So
// nothing that's worked out from a zone can depend on those.
pub proof fn order_never_matters(domain: Name, some_records: [Record], others: [Record]) {
  require every record: Record { some_records.has(record) == others.has(record) }
  claim identical(Zone(domain, some_records), Zone(domain, others))

  same_members_sorted(in_order(some_records), in_order(others), (a, b) => a.is_before(b))
}

fn in_order(records: [Record]) -> List<Record> {
  claim result.strictly_sorted((a, b) => a.is_before(b))
  claim every record: Record { result.has(record) == records.has(record) }

  var sorted = records.list()
  sorted.sort_with((a, b) => a.is_before(b))
  prove is_strict_weak_order(records, (a, b) => a.is_before(b))
  prove sorted.sorted((a, b) => a.is_before(b))
  sorted.dedup()
  sorted
}

fn indexed(domain: Name, take records: List<Record>) -> Zone {
  var names = Set.of([copy domain])
  for record in records {
    for depth in domain.labels.size..record.name.labels.size {
      names.add(record.name.ancestor(depth))
    }
  }

  for record in records { names.add(record.name) }

  by_name = records.group_by(record => record.name)
  Zone { domain: copy domain, records, names, by_name }
}

// The records that are written under exactly this name.
pub fn Zone.written_at(self, name: Name) -> [Record] {
  claim result == @records.filter(record => record.name == name)

  from self

  @by_name.get(name) else return []
}

// Returns the name that hands this one over to other name servers. That's the name itself, one
// above it, or its wildcard.
pub fn Zone.delegation_of(self, name: Name) -> Name? {
  for depth in @domain.labels.size + 1..=name.labels.size {
    above = name.ancestor(depth)
    if @has_name_servers(above) { return above }
  }

  source = @source_of(name)
  if source != name and @has_name_servers(source) { source } else { none }
}

fn Zone.has_name_servers(self, name: Name) -> Bool {
  @written_at(name).any(record => record.value.kind is :ns)
}

// Returns the name whose records speak for this one, which is a wildcard if the name doesn't exist.
// Only the wildcard just below its closest existing ancestor counts (RFC 4592).
pub fn Zone.source_of(self, name: Name) -> Name {
  if @names.has(name) { return name }
  for depth in reverse 0..name.labels.size {
    above = name.ancestor(depth)
    if @names.has(above) { return above.wildcard_below() }
  }

  name
}

// The records that this host answers with. There are none for a name that others answer for.
pub fn Zone.records_for(self, name: Name) -> [Record] {
  if not name.is_within(@domain) or @delegation_of(name) is not none { return [] }
  @written_at(@source_of(name))
}

// Returns the alias that sends this question on to another name, if there is one.
pub fn Zone.alias_for(self, name: Name, topic: Topic) -> Record? {
  @records_for(name).first_where(record => record.value.redirect(topic) is not none)
}

pub fn Zone.next_name(self, name: Name, topic: Topic) -> Name? {
  claim if result is some(next) {
    any record in @records { record.value.target == next }
  }

  (try @alias_for(name, topic)).value.target
}

// Whether the record takes over its whole name, as an alias or a delegation does.
pub fn Zone.is_takeover(self, record: Record) -> Bool {
  record.value.kind is :cname or (record.value.kind is :ns and record.name != @domain)
}

// The records that describe the host itself: its name servers and its SOA.
pub fn is_hosts_own(record: Record, domain: Name) -> Bool {
  record.name == domain and record.value.kind is :ns | :soa
}
