import ./helpers { all_intended }
import ./timetables { plan_of, usual }

test "a delegation's old name servers aren't retired without a word about the zone that they serve" {
  old_lines = "@ NS ns.example. | dev 1d NS a.old.example."
  review = all_intended(old_lines, "dev NS a.new.example.")
  expect about(plan_of(review, usual), review, has_list_changed: false) == [
    "dev.example.com has a zone of its own, whose TTLs this page can't see. Before you retire its old"
      + " name servers, point the NS records in that zone at any new ones, and wait out its longest TTL.",
  ]
}
