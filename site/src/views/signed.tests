// A signed zone's DS record has to be forgotten before the name servers change.
import test_tabs { BrowserTab, css, open_tab }
import ../lists { new_host, new_site, old_host, old_site }
import ./driver {
  from_the_switch, intend_all, open_acme_plan, open_move, restart_at_nine, schedule, set_time,
  settled_list, start_at_nine, warnings_about,
}

with test_tabs

pub fn open_signed() -> BrowserTab {
  open_acme_plan(
    "{old_site} | @ 3600 NS ns.old.example. | @ 3600 DNSKEY 257 3 13 AAAA",
    "{new_site} | @ 3600 NS ns.new.example.",
  )
}

test "the DS record goes first, and the switch waits for the registry's TTL" {
  tab = open_signed()
  expect schedule(tab) == [
    "Mon 9:00 AM Remove the DS record at the registrar",
    "Mon 9:00 AM Lower these TTLs to 300 at the old host",
    "Mon 9:00 AM Load the settled list at the new host",
    "Wed 9:00 AM Switch",
    "Wed 9:05 AM Check that everything works",
    "Wed 10:05 AM Retire 203.0.113.10",
    "Fri 10:00 AM Close the old DNS service",
  ]

  tab.click("They stay the same")
  expect schedule(tab)[1] == "Wed 9:00 AM Switch"
  restart_at_nine(tab)
  expect schedule(tab)[..2]
    == ["Mon 9:00 AM Lower these TTLs to 300 at the old host", "Mon 10:00 AM Switch"]
}

test "an earlier switch is told that resolvers may reject the domain" {
  (switch, is_rejected, lingers) = each(
    ("2027-02-01T09:00", true, false),
    ("2027-03-01T09:30", true, true),
    ("2027-03-03T08:59", true, false),
    ("2027-03-03T09:01", false, false),
  )
  tab = open_signed()
  set_time(tab, "Switch", switch)
  expect tab.has_text(css(".settings"), "resolvers may reject the domain") == is_rejected
  expect tab.has_text(css(".settings"), "old answers will linger") == lingers
}

test "the suggested switch waits for the DS record or the long TTLs, whichever lasts longer" {
  tab = open_acme_plan("@ 1d A 203.0.113.10 | @ 3600 DNSKEY 257 3 13 AAAA", new_site)
  expect tab.has_text(css(".settings"), "as soon as the DS record has been forgotten")
  tab.type("The registry's TTL", "6 h")
  restart_at_nine(tab)
  expect schedule(tab)[3] == "Tue 9:00 AM Switch"
  expect tab.has_text(css(".settings"), "as soon as the long TTLs have run out")
  tab.click("They change, and I can't edit the old host's records")
  restart_at_nine(tab)
  expect schedule(tab)[2] == "Mon 3:00 PM Switch"
  expect tab.has_text(css(".settings"), "as soon as the DS record has been forgotten")
}

const own_ds = "@ 86400 DS 2371 13 2 {"ab".repeat(32)}"

test "the domain's own DS record tells that it's signed, and is no difference" {
  tab = open_move("{old_host} | {own_ds}", new_host, domain: "acme.example")
  expect tab.texts(css(".difference .badge")) == ["Address"]
  intend_all(tab)
  start_at_nine(tab)
  expect warnings_about(tab, "DNSSEC").size == 1
  expect tab.texts(css(".prepare li")) == ["@ A, from 3600 to 300"]
  expect schedule(tab)[0] == "Mon 9:00 AM Remove the DS record at the registrar"
  expect from_the_switch(tab) == [
    "Wed 9:00 AM Switch",
    "Wed 9:05 AM Check that everything works",
    "Wed 10:05 AM Retire 203.0.113.10",
    "Fri 10:00 AM Close the old DNS service",
  ]
}

test "in the new list it's only skipped" {
  tab = open_acme_plan(old_host, "{new_host} | {own_ds}")
  expect warnings_about(tab, "DNSSEC") == [] and schedule(tab)[2] == "Mon 10:00 AM Switch"
  expect settled_list(tab) == ["@ NS ns.new.example.", "@ A 198.51.100.7"]
}
