// One host's records for a domain, and which of them speak for a given name.
import ./name { Name }
import ./record { Record, Topic }

// `names` has every name that exists: those that have records, and all those above them.
pub type Zone {
  pub readonly domain: Name,
  pub readonly records: List<Record>,
  pub readonly names: Set<Name>,
  by_name: Map<Name, List<Record>>,
}
  claim every record in @records { @by_name.has(record.name) and @names.has(record.name) }
  claim every name, group in @by_name { group == @records.filter(record => record.name == name) }
  claim has_just_existing(@names, @domain, @records)

spec fn has_just_existing(names: Set<Name>, domain: Name, records: [Record]) -> Bool {
  opaque

  every name: Name {
    names.has(name)
      == (name == domain or any record in records { exists_through(record.name, name, domain) })
  }
}

spec fn exists_through(owner: Name, name: Name, domain: Name) -> Bool {
  owner == name or (owner.is_within(name) and name.labels.size >= domain.labels.size)
}

pub fn Zone.new(domain: Name, records: [Record]) -> Zone {
  claim result.domain == domain
  claim every record: Record { result.records.has(record) == records.has(record) }

  indexed(domain, in_order(records))
}

// Lists that have the same records make the very same zone, whatever their order or repeats. So
// nothing that's worked out from a zone can depend on those.
pub proof fn order_never_matters(domain: Name, some_records: [Record], others: [Record]) {
  require every record: Record { some_records.has(record) == others.has(record) }
  claim identical(Zone(domain, some_records), Zone(domain, others))

  same_members_sorted(in_order(some_records), in_order(others), (a, b) => a.is_before(b))
}

fn in_order(records: [Record]) -> List<Record> {
  claim result.strictly_sorted((a, b) => a.is_before(b))
  claim every record: Record { result.has(record) == records.has(record) }

  var sorted = records.list()
  sorted.sort_with((a, b) => a.is_before(b))
  prove is_strict_weak_order(records, (a, b) => a.is_before(b))
  prove sorted.sorted((a, b) => a.is_before(b))
  sorted.dedup()
  sorted
}

fn indexed(domain: Name, take records: List<Record>) -> Zone {
  var names = Set.of([copy domain])
  for at, record in records {
    invariant has_just_existing(names, domain, records[..at])

    add_with_ancestors(edit names, record.name, domain)
  }

  by_name = records.group_by(record => record.name)
  Zone { domain: copy domain, records, names, by_name }
}

fn add_with_ancestors(edit names: Set<Name>, owner: Name, domain: Name) {
  claim every name: Name {
    names.has(name) == ((old names).has(name) or exists_through(owner, name, domain))
  }

  for depth in domain.labels.size..owner.labels.size {
    invariant every name: Name {
      names.has(name)
        == ((old names).has(name)
          or (owner.is_within(name) and domain.labels.size <= name.labels.size < depth))
    }

    names.add(owner.ancestor(depth))
  }

  names.add(owner)
}

// The records that are written under exactly this name.
pub fn Zone.written_at(self, name: Name) -> [Record] {
  claim result == @records.filter(record => record.name == name)

  from self

  @by_name.get(name) else return []
}

// The NS records of the domain itself.
pub fn Zone.name_servers(self) -> List<Record> {
  @written_at(@domain).filter(record => record.value.kind is :ns)
}

// Returns the name that hands this one over to other name servers. That's the name itself, one
// above it, or its wildcard.
pub fn Zone.delegation_of(self, name: Name) -> Name? {
  spec is_wildcard_cut = @source_of(name) != name and @is_cut(@source_of(name))
  claim (result is not none)
    == (is_wildcard_cut
      or any depth in @domain.labels.size + 1..=name.labels.size { @is_cut(name.ancestor(depth)) })

  // The highest delegation hides those below it.
  claim if result is some(cut) {
    @is_cut(cut)
      and (name.is_within(cut) or cut == @source_of(name))
      and every depth in @domain.labels.size + 1..=name.labels.size {
        if @is_cut(name.ancestor(depth)) { cut.labels.size <= depth }
      }
  }

  for depth in @domain.labels.size + 1..=name.labels.size {
    above = name.ancestor(depth)
    if @has_name_servers(above) { return above }
  }

  source = @source_of(name)
  if source != name and @has_name_servers(source) { source } else { none }
}

pub spec fn Zone.is_cut(self, name: Name) -> Bool {
  any record in @records { record.name == name and record.value.kind is :ns }
}

fn Zone.has_name_servers(self, name: Name) -> Bool {
  claim result == @is_cut(name)

  @written_at(name).any(record => record.value.kind is :ns)
}

// Returns the name whose records speak for this one, which is a wildcard if the name doesn't exist.
// Only the wildcard just below its closest existing ancestor counts (RFC 4592).
pub fn Zone.source_of(self, name: Name) -> Name {
  claim if @names.has(name) { result == name }
  claim every depth in 0..name.labels.size {
    if not @names.has(name) and @is_closest_ancestor(name, depth) {
      result == name.ancestor(depth).wildcard_below()
    }
  }

  // Every name in the domain has such an ancestor.
  claim if name.is_within(@domain) and not @names.has(name) {
    depth = result.labels.size - 1
    @domain.labels.size <= depth < name.labels.size
      and result == name.ancestor(depth).wildcard_below()
  }

  prove @names.has(@domain) by { unfold has_just_existing(@names, @domain, @records) }
  prove if name.is_within(@domain) { name.ancestor(@domain.labels.size) == @domain }
  if @names.has(name) { return name }
  for depth in reverse 0..name.labels.size {
    invariant every deeper in depth..name.labels.size { not @names.has(name.ancestor(deeper)) }

    above = name.ancestor(depth)
    if @names.has(above) { return above.wildcard_below() }
  }

  name
}

pub spec fn Zone.is_closest_ancestor(self, name: Name, depth: Size) -> Bool {
  @names.has(name.ancestor(depth))
    and every deeper in depth + 1..name.labels.size { not @names.has(name.ancestor(deeper)) }
}

// The records that this host answers with. There are none for a name that others answer for.
pub fn Zone.records_for(self, name: Name) -> [Record] {
  spec is_ours = name.is_within(@domain) and @delegation_of(name) is none
  claim every record: Record {
    result.has(record) == (is_ours and @records.has(record) and record.name == @source_of(name))
  }

  if not name.is_within(@domain) or @delegation_of(name) is not none { return [] }
  @written_at(@source_of(name))
}

// Asking about a wildcard by its own name gives the records that it gives to the names it stands
// for.
pub proof fn source_answers_alike(zone: Zone, name: Name, record: Record) {
  require zone.records_for(name).has(record)
  require zone.records_for(record.name) returns _
  claim zone.records_for(record.name) == zone.records_for(name)

  // The names above the wildcard are above this name too, so none of them is delegated.
  if record.name != name {
    depth = record.name.labels.size - 1
    prove every above in 0..=depth { record.name.ancestor(above) == name.ancestor(above) }
  }
}

// Returns the alias that sends this question on to another name, if there is one.
pub fn Zone.alias_for(self, name: Name, topic: Topic) -> Record? {
  @records_for(name).first_where(record => record.value.redirect(topic) is not none)
}

pub fn Zone.next_name(self, name: Name, topic: Topic) -> Name? {
  claim if result is some(next) {
    any record in @records { record.value.target == next }
  }

  claim match result {
    some(next) => any record in @records_for(name) { record.value.redirect(topic) == next }
    none => every record in @records_for(name) { record.value.redirect(topic) is none }
  }

  (try @alias_for(name, topic)).value.target
}

// Whether the record takes over its whole name, as an alias or a delegation does.
pub fn Zone.is_takeover(self, record: Record) -> Bool {
  record.value.kind is :cname or (record.value.kind is :ns and record.name != @domain)
}

// The records that describe the host itself: its name servers and its SOA.
pub fn is_hosts_own(record: Record, domain: Name) -> Bool {
  record.name == domain and record.value.kind is :ns | :soa
}
