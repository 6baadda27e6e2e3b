// Shorthand that the tests of the rules share. Every zone here is for example.com.
import ./dns/answer { Outcome }
import ./dns/name { Name }
import ./dns/zone { Zone }
import ./reading/reader

pub fn domain() -> Name { Name { labels: ["com", "example"] } }

pub fn named(spelling: Str) -> Name { name.parse(spelling, domain()) else panic("not a name") }

// Reads a zone file that has a "|" between its lines, and a TTL of an hour unless it says.
pub fn zone_of(lines: Str) -> Zone {
  reading = reader.read("$TTL 1h\n" + lines.replace(" | ", "\n"), domain())
  expect reading.errors == []
  Zone(domain(), reading.records)
}

pub fn brief(outcome: Outcome) -> Text {
  match outcome {
    :nothing => "nothing"
    :found(values) => values.map(value => value.written()).join(", ")
    :outside(name) => "ask {name.text()}"
    :delegated(_, values) => "refer to {values.map(value => value.written()).join(", ")}"
    :loops => "loop"
  }
}
