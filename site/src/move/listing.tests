import ../helpers { Line, accept_all, domain, generated_zone, listed, named, zone_of }
import ../reading/reader
import ./review { Decisions }

fn unreviewed(old_lines: Str, new_lines: Str) -> Review {
  Review(zone_of(old_lines), zone_of(new_lines), Decisions {})
}

test "the list has the name servers of the host that will serve it" {
  review = unreviewed("@ NS old.example.", "@ NS new.example. | @ A 192.0.2.2")
  expect listed(final_records(review, :both_hosts)) == "@ NS new.example. | @ A 192.0.2.2"
  expect listed(final_records(review, :same_servers)) == "@ NS old.example. | @ A 192.0.2.2"
}

test "records that are served together get their longest TTL, and repeats go" {
  review = unreviewed("", "a 60 A 192.0.2.1 | a 90 A 192.0.2.1 | a 30 A 192.0.2.2 | a 5 AAAA ::1")
  expect final_records(review, :both_hosts).map(record => Int(record.ttl)) == [90, 90, 5]
}

expect likely_handover(zone_of("@ NS a.example."), zone_of("@ 60 NS A.example.")) == :same_servers

expect likely_handover(zone_of("@ NS a.example."), zone_of(each("@ NS b.example.", "")))
  == :both_hosts

expect likely_handover(zone_of(""), zone_of("")) == :both_hosts

test "a zone file reads back as the records that were written" (lines: List<Line>) {
  odd = zone_of(
    `café TXT "say \"é\"; \\" | 60 CAA 0 issue ";" | a\.b SRV 0 0 1 . | @ SOA a b\.c 1 2 3 4 5`
  )
  records = generated_zone(lines).records + odd.records
  reading = reader.read(zone_file(domain(), records, ["a comment"]), domain())
  expect reading.errors == [] and reading.records == records
}

table Owner  | spelling: Str  | keeps_strings: Bool {
  printer    | "p._ipp._tcp"  | true
  capitals   | "_SIP._UDP"    | true
  wildcard   | "*._tcp.eu"    | true
  key        | "k._domainkey" | false
  look_alike | "tcp._tcpx"    | false
}

// Each is given as a zone file writes it. Two of them together spell a third.
table Piece | text: Str {
  empty     | ""
  first     | "a=1"
  second    | "b=2"
  both      | "a=1b=2"
  quoting   | `\034 \034`
}

data Strings { first: Piece, second: Piece?, third: Piece? }

// What those who read the record make of it.
fn Strings.meaning(self, owner: Owner) -> List<Text> {
  texts = [some(@first), @second, @third].filter_map(piece => "{try piece?.text}")
  if owner.keeps_strings { texts } else { [texts.join("")] }
}

fn quoted(texts: [Text]) -> Text { texts.map(text => "\"{text}\"").join(" ") }

test "TXT strings are compared, copied and written as those who read them take them" (
  owner: Owner,
  pairs: List<(Strings, Strings)>,
  is_copied: Bool,
) {
  for (before, after) in pairs {
    [old_zone, new_zone] = [before, after].map(strings => {
      zone_of("{owner.spelling} TXT {quoted(strings.meaning(:printer))}")
    }) else panic("there are two")

    copied: List<Name> = if is_copied { [named(owner.spelling)] } else { [] }
    review = accept_all(old_zone, new_zone, copying: copied)
    expect review.differences.is_empty() == (before.meaning(owner) == after.meaning(owner))

    settled = if is_copied { before } else { after }
    expect zone_file(domain(), final_records(review, :both_hosts), [])
      .ends_with(" IN TXT   {quoted(settled.meaning(owner))}\n")
  }
}
