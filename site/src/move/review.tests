import ../helpers { Line, choose, choose_all, generated_zone, listed, named, statuses, zone_of }

fn review_of(old_lines: Str, new_lines: Str) -> Review {
  Review(zone_of(old_lines), zone_of(new_lines), Decisions {})
}

const shared_server = "@ A 192.0.2.1 | @ MX 10 mail | mail CNAME @"
const moved_server = "@ A 192.0.2.2 | @ MX 10 mail | mail CNAME @"

test "moving the website doesn't decide for the mail that shared its address" {
  moved = choose(review_of(shared_server, moved_server), "@", :address, :intended)
  expect statuses(moved) == [("@", :decided(:intended)), ("mail", :open)]
  expect not moved.is_settled()

  kept = choose(moved, "mail", :address, :copied)
  expect kept.is_settled()
  expect listed(kept.settled.records)
    == "@ A 192.0.2.2 | @ MX 10 mail.example.com."
      + " | mail A 192.0.2.1 | mail MX 10 mail.example.com."
}

test "copying an alias's target mends the alias, and taking that back opens both" {
  copied = choose(review_of(shared_server, moved_server), "@", :address, :copied)
  expect statuses(copied) == [("@", :decided(:copied)), ("mail", :mended)]
  expect statuses(choose(copied, "@", :address, none)) == [("@", :open), ("mail", :open)]
}

test "text that only shows through an alias is decided once" {
  review = review_of(`@ TXT "a" | www CNAME @`, `@ TXT "b" | www CNAME @`)
  expect statuses(review) == [("@", :open)]
  both = choose(review, "@", :text, :kept_both)
  expect statuses(both) == [("@", :decided(:kept_both))] and both.is_settled()
}

test "a decision lapses when the answer that it was about is edited" {
  choice = each(Choice.intended, :copied)
  decided = choose(review_of("@ A 192.0.2.1", "@ A 192.0.2.2"), "@", :address, choice)
  expect statuses(Review(decided.old_zone, zone_of("@ A 192.0.2.3"), decided.decisions))
    == [("@", :open)]
  expect Review(decided.old_zone, zone_of("@ 60 A 192.0.2.2"), decided.decisions).is_settled()
}

test "a copy that can't bring the old answer back leaves its difference open" {
  review = choose(review_of("", "* A 192.0.2.2 | shop A 192.0.2.3"), "shop", :address, :copied)
  shop = review.difference_for(review.subject_of(named("shop"), :address)) else panic("it's listed")
  expect shop.status is :open and shop.has_copy
}

test "copying everything gives back every old answer" (
  old_lines: List<Line>,
  new_lines: List<Line>,
) {
  var review = Review(generated_zone(old_lines), generated_zone(new_lines), Decisions {})
  for _ in 0..6 {
    if review.changes.is_empty() { break }
    review = choose_all(review, review.differences.map(it => it.subject), :copied)
  }

  // No record says "nothing", so a name that has none of its own can't be kept from a wildcard.
  expect review.changes.all(change => change.before is :nothing)
  if not review.old_zone.names.any(name => name.is_wildcard()) { expect review.changes == [] }
}

test "a review is settled just when nothing is listed as open, and can always be finished" (
  old_lines: List<Line>,
  new_lines: List<Line>,
  steps: [(u8, Choice?); 3],
) {
  var review = Review(generated_zone(old_lines), generated_zone(new_lines), Decisions {})
  for (pick, choice) in steps {
    if review.differences.is_empty() { break }
    review =
      choose_all(review, [review.differences[Int(pick) % review.differences.size].subject], choice)
    expect review.is_settled() == (review.open_count() == 0)
  }

  for _ in 0..4 {
    open = review.differences.filter(it => it.status is :open).map(it => it.subject)
    if not open.is_empty() { review = choose_all(review, open, :intended) }
  }

  expect review.is_settled()
}
