// A signed zone's DS record has to be forgotten before the name servers change.
import test_tabs { BrowserTab, css }
import ./driver { new_site, old_site, open_acme_plan, schedule, set_time }

with test_tabs

fn open_signed() -> BrowserTab {
  open_acme_plan(
    "{old_site} | @ 3600 NS ns.old.example. | @ 3600 DNSKEY 257 3 13 AAAA",
    "{new_site} | @ 3600 NS ns.new.example.",
  )
}

test "the DS record goes first, and the switch waits for the registry's TTL" {
  tab = open_signed()
  expect schedule(tab) == [
    "Mon 9:00 AM Remove the DS record at the registrar",
    "Mon 9:00 AM Lower these TTLs to 300 at the old host",
    "Mon 9:00 AM Load the settled list at the new host",
    "Wed 9:00 AM Switch",
    "Wed 9:05 AM Check that everything works",
    "Wed 10:05 AM Retire 203.0.113.10",
    "Fri 10:00 AM Close the old DNS service",
  ]

  tab.click("They stay the same")
  expect schedule(tab)[..2]
    == ["Mon 9:00 AM Lower these TTLs to 300 at the old host", "Mon 10:00 AM Switch"]
}

test "an earlier switch is told that resolvers may reject the domain" {
  (switch, is_rejected, lingers) = each(
    ("2027-02-01T09:00", true, false),
    ("2027-03-01T09:30", true, true),
    ("2027-03-03T08:59", true, false),
    ("2027-03-03T09:01", false, false),
  )
  tab = open_signed()
  set_time(tab, "Switch", switch)
  expect tab.has_text(css(".settings"), "resolvers may reject the domain") == is_rejected
  expect tab.has_text(css(".settings"), "old answers will linger") == lingers
}
