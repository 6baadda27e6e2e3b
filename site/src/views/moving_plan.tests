import test_tabs { BrowserTab, css, wait }
import ./driver { open_example, open_move, open_step, open_plan }

with test_tabs

// The tests' clock starts just after 09:00 UTC on Monday, March 1, 2027.
fn schedule(tab: BrowserTab) -> List<Text> {
  (times, days) = (tab.texts(css(".when b")), tab.texts(css(".when b + small")))
  titles = tab.texts(css(".entry h3"))
  List.filled_by(
    titles.size,
    i => "{days[i][..3]} {times[i].replace("\u{202f}", " ")} {titles[i].cut(':').0}",
  )
}

test "the example's plan waits out the shop's day-long TTL, and keeps the mail's servers" {
  tab = open_plan()
  expect schedule(tab) == [
    "Mon 9:15 AM Lower these TTLs to 300 at the old host",
    "Mon 9:15 AM Load the settled list at the new host",
    "Tue 9:15 AM Switch",
    "Tue 10:15 AM Check that everything works",
    "Tue 10:20 AM Retire 2 old servers",
    "Thu 10:15 AM Close the old DNS service",
  ]
  expect tab.texts(css(".prepare li")) == [
    "@ A, now 14400",
    "@ TXT, now 14400",
    "*.preview A, now 3600",
    "shop A, now 86400",
    "www CNAME, now 14400",
  ]
  expect tab.texts(css(".switch li")) == ["a.newhost.example", "b.newhost.example"]
  expect tab.texts(css(".check li")) == ["mail.hartleys.example, for up to 3 h more"]
  expect tab.texts(css(".survivors li")) == [
    "203.0.113.10 is still used by mail.hartleys.example",
    "hartleys.desk.example is still used by support.hartleys.example",
    "203.0.113.77 is still used by inbound.hartleys.example",
  ]
  expect tab.has_text(css("main"), "It takes 3 d 1 h.")
}

test "an early switch leaves each server to its own old TTL" {
  tab = open_plan()
  tab.type("Switch", "2027-03-01T09:30")
  tab.press("tab")
  expect schedule(tab).filter(line => line.contains("Retire"))
    == ["Mon 11:15 AM Retire 203.0.113.40", "Tue 10:15 AM Retire 203.0.113.25"]
  expect tab.texts(css(".retire li"))[..2] == [
    "203.0.113.40, which served *.preview.hartleys.example",
    "203.0.113.25, which served shop.hartleys.example",
  ]
  expect tab.count(css(".retire li")) == 4
  expect tab.has_text(css(".settings"), "old answers will linger for longer")
  tab.click("Choose the time for me")
  expect schedule(tab)[2] == "Tue 9:15 AM Switch"
}

test "each setting moves the times that depend on it" {
  tab = open_plan()
  tab.type("Lower TTLs to", "30 min")
  tab.type("Safety margin", "None")
  tab.type("The registry's TTL", "1 h")
  expect schedule(tab)[3..] == [
    "Tue 9:45 AM Check before switching off",
    "Tue 9:45 AM Retire 2 old servers",
    "Tue 10:15 AM Check that everything works",
    "Wed 9:15 AM Close the old DNS service",
  ]

  // That's an hour for the registry, a day for the old NS records, and then each record's own TTL.
  tab.click("They change, and I can't edit the old host's records")
  expect schedule(tab).filter(line => line.contains("Retire"))
    == ["Tue 11:15 AM Retire 203.0.113.40", "Wed 10:15 AM Retire 203.0.113.25"]
}

test "a switch before the start is held back to it" {
  tab = open_plan()
  tab.type("Switch", "2027-02-01T09:30")
  tab.press("tab")
  expect schedule(tab)[2] == "Mon 9:15 AM Switch"
  expect tab.has_text(css(".settings"), "The switch can't come before the start.")
}

test "the times stay put on a later visit, until the plan is started afresh" {
  tab = open_plan()
  expect not tab.is_visible("Start from now")
  wait(2h)
  tab.reload()
  open_step(tab, "Plan")
  expect schedule(tab)[2] == "Tue 9:15 AM Switch"
  tab.click("Start from now")
  expect schedule(tab)[2] == "Tue 11:15 AM Switch"
}

test "there's no plan while a difference is open or a line is unread" {
  undecided = open_example()
  open_step(undecided, "Plan")
  expect undecided.is_visible("10 differences are still to decide.")
  undecided.close()

  unread = open_move("@ A 192.0.2.1 | oops", "@ A 192.0.2.1")
  open_step(unread, "Plan")
  expect unread.is_visible("Go to the records") and unread.count(css(".entry")) == 0
}

test "a plan still shows its flags, and warns of DNSSEC if the name servers change" {
  tab = open_move("@ MX 1 gone | @ DNSKEY 257 3 13 AAAA", "@ MX 1 gone")
  open_step(tab, "Plan")
  expect tab.texts(css(".flags b")) == ["Mail leads nowhere."]
  expect tab.has_text(css("main"), "DNSSEC")
  tab.click("They stay the same")
  expect not tab.has_text(css("main"), "DNSSEC")
}
