// Shorthand that the tests of the rules share. Every zone here is for example.com.
import ./dns/answer { Outcome }
import ./dns/name { Name }
import ./dns/record { Record, Topic }
import ./dns/zone { Zone }
import ./move/comparing { Choice, Status }
import ./move/copying { Subject }
import ./move/review { Decisions, Review }
import ./reading/reader

pub fn domain() -> Name { Name { labels: ["com", "example"] } }

pub fn named(spelling: Str) -> Name { name.parse(spelling, domain()) else panic("not a name") }

// Reads a zone file that has a "|" between its lines, and a TTL of an hour unless it says.
pub fn zone_of(lines: Str) -> Zone {
  reading = reader.read("$TTL 1h\n" + lines.replace(" | ", "\n"), domain())
  expect reading.errors == []
  Zone(domain(), reading.records)
}

// Copies the old records of the names in `copying`, and marks as intended every other difference
// that can be.
pub fn accept_all(
  old_zone: Zone,
  new_zone: Zone,
  copying: [Name] = [],
  keeps_mail: Bool = false,
) -> Review {
  fresh = Review(old_zone, new_zone, Decisions { keeps_mail })
  copies = fresh.differences.map(it => it.subject).filter(it => copying.has(it.name))
  var review = choose_all(fresh, copies, :copied)

  // Marking a failed copy as intended takes it back, which reopens whatever it had mended.
  loop {
    open =
      review.differences.filter(it => it.status is :open and not it.is_fixed).map(it => it.subject)
    if open.is_empty() { return review }
    review = choose_all(review, open, :intended)
  }
}

// Reads both lists, and marks every difference as intended.
pub fn all_intended(old_lines: Str, new_lines: Str) -> Review {
  accept_all(zone_of(old_lines), zone_of(new_lines))
}

pub fn choose_all(review: Review, subjects: [Subject], choice: Choice?) -> Review {
  Review(review.old_zone, review.new_zone, review.deciding(subjects, choice))
}

pub fn choose(review: Review, spelling: Str, topic: Topic, choice: Choice?) -> Review {
  choose_all(review, [review.subject_of(named(spelling), topic)], choice)
}

pub fn statuses(review: Review) -> List<(Text, Status)> {
  review.differences.map(it => (it.subject.name.relative_to(domain()), it.status))
}

// Writes records as `zone_of` reads them, without their TTLs.
pub fn listed(records: [Record]) -> Text {
  records
    .map(it => "{it.name.relative_to(domain())} {it.value.kind.label()} {it.value.written()}")
    .join(" | ")
}

pub fn brief(outcome: Outcome) -> Text {
  match outcome {
    :nothing => "nothing"
    :found(values) => values.map(value => value.written()).join(", ")
    :outside(name) => "ask {name.text()}"
    :delegated(_, values) => "refer to {values.map(value => value.written()).join(", ")}"
    :loops => "loop"
  }
}

// Generated zones are made of so few names and values that their records often meet.
pub table Place      | spelling: Str {
  top                | "@"
  www                | "www"
  mail               | "mail"
  wildcard           | "*"
  below_www          | "a.www"
  wildcard_below_www | "*.www"
  deep               | "a.b"
}

pub type Target = inside(Place) | unlisted | elsewhere

pub type Data =
  | address(Bool)
  | ipv6
  | cname(Target)
  | alias(Target)
  | mx(Target)
  | text(Bool)
  | ns(Target)

pub table Lifetime | spelling: Str {
  short            | "60"
  hour             | "1h"
  week             | "1w"
}

pub data Line { place: Place, lifetime: Lifetime, data: Data }

fn Target.spelling(self) -> Str {
  match self {
    :inside(place) => place.spelling
    :unlisted => "unlisted"
    :elsewhere => "host.example.net."
  }
}

pub fn Line.written(self) -> Text {
  value: Text = match @data {
    :address(is_first) => if is_first { "A 192.0.2.1" } else { "A 192.0.2.2" }
    :ipv6 => "AAAA 2001:db8::1"
    :cname(target) => "CNAME {target.spelling()}"
    :alias(target) => "ALIAS {target.spelling()}"
    :mx(target) => "MX 10 {target.spelling()}"
    :text(is_policy) => if is_policy { `TXT "v=spf1 a"` } else { `TXT "hello"` }
    :ns(target) => "NS {target.spelling()}"
  }

  "{@place.spelling} {@lifetime.spelling} {value}"
}

pub fn generated_zone(lines: [Line]) -> Zone {
  zone_of(lines.map(line => line.written()).join(" | "))
}
