import ../helpers { Line, domain, generated_zone, listed, zone_of }
import ../reading/reader
import ./review { Decisions }

fn unreviewed(old_lines: Str, new_lines: Str) -> Review {
  Review(zone_of(old_lines), zone_of(new_lines), Decisions {})
}

test "the list has the name servers of the host that will serve it" {
  review = unreviewed("@ NS old.example.", "@ NS new.example. | @ A 192.0.2.2")
  expect listed(final_records(review, :both_hosts)) == "@ NS new.example. | @ A 192.0.2.2"
  expect listed(final_records(review, :same_servers)) == "@ NS old.example. | @ A 192.0.2.2"
}

test "records that are served together get their longest TTL, and repeats go" {
  review = unreviewed("", "a 60 A 192.0.2.1 | a 90 A 192.0.2.1 | a 30 A 192.0.2.2 | a 5 AAAA ::1")
  expect final_records(review, :both_hosts).map(record => Int(record.ttl)) == [90, 90, 5]
}

expect likely_handover(zone_of("@ NS a.example."), zone_of("@ 60 NS A.example.")) == :same_servers

expect likely_handover(zone_of("@ NS a.example."), zone_of(each("@ NS b.example.", "")))
  == :both_hosts

expect likely_handover(zone_of(""), zone_of("")) == :both_hosts

test "a zone file reads back as the records that were written" (lines: List<Line>) {
  odd = zone_of(
    `café TXT "say \"é\"; \\" | 60 CAA 0 issue ";" | a\.b SRV 0 0 1 . | @ SOA a b\.c 1 2 3 4 5`
  )
  records = generated_zone(lines).records + odd.records
  reading = reader.read(zone_file(domain(), records, ["a comment"]), domain())
  expect reading.errors == [] and reading.records == records
}
