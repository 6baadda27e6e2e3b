// An HTTPS or SVCB record with priority 0 is an alias, which a client follows for records of that
// same kind (RFC 9460). A name may have several, and the client takes any of them.
import ./name { Name }
import ./record { Kind }
import ./zone { Zone }

// The names that a client may be sent on to. A target of "." says that there's no such service.
pub fn next_names(zone: Zone, name: Name, kind: Kind) -> List<Name> {
  if zone.next_name(name, :other(kind)) is some(target) { return [target] }
  zone.records_for(name)
    .filter(record => record.value.kind == kind and record.value.numbers == [0])
    .filter_map(record => record.value.target)
    .filter(target => not target.labels.is_empty())
}

// Each of the names is an alias of one of them, so a client could go round them for ever.
pub spec fn is_trap(zone: Zone, names: [Name], kind: Kind) -> Bool {
  every name in names {
    any next in next_names(zone, name, kind) { names.has(next) }
  }
}

pub spec fn is_trapped(zone: Zone, name: Name, kind: Kind) -> Bool {
  any trap: List<Name> { trap.has(name) and is_trap(zone, trap, kind) }
}

// Returns a way from the name that ends by coming back on itself, if there is one.
pub fn loop_from(zone: Zone, name: Name, kind: Kind) -> List<Name>? {
  claim (result is not none) == is_trapped(zone, name, kind)

  var way: List<Name> = [name], cleared = Set<Name>()
  while way.last() is some(end) {
    invariant if way.is_empty() { cleared.has(name) } else { way[0] == name }
    invariant every i in 1..way.size { next_names(zone, way[i - 1], kind).has(way[i]) }
    invariant every it in cleared { not is_trapped(zone, it, kind) }

    match next_names(zone, end, kind).first_where(it => not cleared.has(it)) {
      some(next) if way.has(next) => {
        // The way so far is itself a trap.
        prove every i in 0..way.size {
          any it in next_names(zone, way[i], kind) { way.has(it) }
        }

        return way + [next]
      }
      some(next) => way.push(next)
      none => {
        cleared.add(end)
        way.pop()
      }
    }
  }

  none
}
