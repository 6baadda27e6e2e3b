// The switches that the page has shown. The technician is taken to make each when it was shown,
// with the records that were settled then.
import json { Json }
import ../dns/name { Name }
import ../dns/record { Record, Value }
import ./groundwork { RecordSet }
import ./past { Served }
import ./timing { Due }

pub data Switches {
  // The switch that was last shown, and the settled records that it puts into service.
  switch: Due,
  records: List<Record>,
  // What those have gained or lost since the start. Another whole list could fill the storage.
  since_start: List<Fact> = [],
  // Whether a switch has been made with other records than those at the start.
  is_reloaded: Bool = false,
  // The last switch that has passed, and each record that has left the settled list since one did.
  passed: Due? = none,
  earlier: List<Served> = [],
}

pub Switches is Json

// What a record says, whatever its TTL.
pub data Fact { name: Name, value: Value }
pub Fact is Json

// Whether the records have this fact. An SOA record sends nobody anywhere, so it never counts.
spec fn states(records: [Record], fact: Fact) -> Bool {
  fact.value.kind is not :soa
    and any record in records { record.name == fact.name and record.value == fact.value }
}

fn facts(records: [Record]) -> List<Fact> {
  claim every fact: Fact { result.has(fact) == states(records, fact) }

  records
    .filter(record => record.value.kind is not :soa)
    .map(record => Fact { name: record.name, value: record.value })
}

fn in_just_one(first: [Fact], second: [Fact]) -> List<Fact> {
  claim every fact: Fact { result.has(fact) == (first.has(fact) != second.has(fact)) }

  (in_first, in_second) = (Set.of(first), Set.of(second))
  first.filter(it => not in_second.has(it)) + second.filter(it => not in_first.has(it))
}

spec fn Switches.began_with(self, fact: Fact) -> Bool {
  states(@records, fact) != @since_start.has(fact)
}

fn Switches.changes_since_start(self, settled: [Record]) -> List<Fact> {
  claim every fact: Fact {
    result.has(fact) == (@began_with(fact) != states(settled, fact))
  }

  in_just_one(@since_start, in_just_one(facts(@records), facts(settled)))
}

fn Switches.is_reloaded_by(self, now: Int) -> Bool {
  @is_reloaded or (@switch <= now and not @since_start.is_empty())
}

// Once a change has been switched to, the new host has it, and undoing it is one more change.
pub fn Switches.has_changed_since_start(self, settled: [Record], now: Int) -> Bool {
  claim result
    == (@is_reloaded_by(now) or any fact: Fact { @began_with(fact) != states(settled, fact) })

  @is_reloaded_by(now) or not @changes_since_start(settled).is_empty()
}

spec fn Switches.may_have_served(self, record: Record, now: Int) -> Bool {
  ((@switch <= now or @passed is not none) and @records.has(record))
    or any it in @earlier { it.record == record }
}

// The switches once this one has been shown, with these records.
pub fn Switches.showing(self, switch: Due, settled: [Record], now: Int) -> Switches {
  claim result.switch == switch and result.records == settled
  claim every fact: Fact { result.began_with(fact) == @began_with(fact) }
  claim every record: Record {
    if @may_have_served(record, now) {
      (settled.has(record) and result.passed is not none)
        or any it in result.earlier { it.record == record }
    }
  }

  passed = if @switch <= now { some(@switch) } else { @passed }
  var earlier = @earlier
  if passed is some(since) {
    staying = Set.of(settled)
    dropped = Set.of(@records.filter(record => not staying.has(record)))
    earlier.retain(it => not dropped.has(it.record))
    earlier.append(dropped.keys().map(record => Served { record, since }))
  }

  Switches {
    switch,
    records: settled,
    since_start: @changes_since_start(settled),
    is_reloaded: @is_reloaded_by(now),
    passed,
    earlier,
  }
}

// The record sets that have changed, if the switch has passed. No step has changed them at a host.
pub fn Switches.unswitched(self, settled: [Record], now: Int) -> List<RecordSet> {
  claim every set: RecordSet {
    result.has(set)
      == (@switch <= now and any fact: Fact {
        fact.name == set.name
          and fact.value.kind == set.kind
          and states(@records, fact) != states(settled, fact)
      })
  }

  if now < @switch { return [] }
  changed = in_just_one(facts(@records), facts(settled))
  Set.of(changed.map(fact => RecordSet { name: fact.name, kind: fact.value.kind })).keys()
}
