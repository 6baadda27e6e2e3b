import ../helpers { accept_all, domain, keeping_mail, listed, named, zone_of }
import ./review { Choice, Decisions, Review, Status }

fn kept(old_lines: Str, new_lines: Str) -> Review {
  Review(zone_of(old_lines), zone_of(new_lines), keeping_mail)
}

fn Review.choose(self, spelling: Str, topic: Topic, choice: Choice?) -> Review {
  Review(@old_zone, @new_zone, @deciding([@subject_of(named(spelling), topic)], choice))
}

fn Review.pressed(self) -> Review {
  Review(@old_zone, @new_zone, Decisions { ..@decisions, keeps_mail: not @decisions.keeps_mail })
}

fn Review.statuses(self) -> List<(Text, Status)> {
  @differences.map(it => (it.subject.name.relative_to(domain()), it.status))
}

fn Review.listed(self) -> Text { listed(@settled.records).replace(".example.com.", "") }

test "MX records and their destinations' addresses are kept, and can't be decided otherwise" {
  old_lines = "@ MX 10 in | in A 192.0.2.1 | shop MX 5 out.example."
  review = kept(old_lines, "@ MX 10 web.example. | in A 192.0.2.2")
  expect review.statuses() == [("@", :kept), ("in", :kept), ("shop", :kept)]
  expect review.listed() == old_lines and review.is_settled()
  expect review.choose("in", :address, :intended).decisions == keeping_mail
}

test "what was decided before is set aside, and is back after a second press" {
  before =
    accept_all(zone_of("@ MX 10 in | in A 192.0.2.1"), zone_of("@ MX 10 in | in A 192.0.2.2"))
  expect before.pressed().listed() == "@ MX 10 in | in A 192.0.2.1"
  expect before.pressed().pressed() == before
}

test "it does nothing once the old list has no MX record" {
  expect kept("mail A 192.0.2.1", "mail A 192.0.2.2").statuses() == [("mail", :open)]
}

test "a destination isn't sent through a new alias, whose target a sender may remember otherwise" {
  (old_lines, web) = ("@ MX 10 in | in A 192.0.2.1", "web A 192.0.2.1")
  review = kept("{old_lines} | web A 192.0.2.2", "@ MX 10 in | in CNAME web | {web}")
  expect review.listed() == "{old_lines} | {web}"
  expect review.statuses() == [("in", :kept), ("web", :open)]

  far = kept(
    "@ MX 10 in | in CNAME a | a A 192.0.2.1",
    "@ MX 10 in | in CNAME a | a CNAME web | {web}",
  )
  expect far.listed() == "@ MX 10 in | a CNAME web | in A 192.0.2.1 | {web}"
}

test "mail that no copy can keep holds the plan back, even if its change was marked as intended" {
  before = accept_all(zone_of("@ MX 10 dead"), zone_of("@ MX 10 dead | * A 192.0.2.2"))
  review = before.pressed()
  expect review.statuses() == [("*", :decided(:intended)), ("dead", :open)]
  expect not review.is_settled() and review.choose("*", :address, :copied).is_settled()
}
