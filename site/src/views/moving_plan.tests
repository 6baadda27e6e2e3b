import test_tabs { BrowserTab, css, wait }
import ../lists { new_host, new_site, old_host, old_site }
import ./driver {
  chart_ends, copied_checklist, downloaded_calendar, from_the_switch, intend_all, open_acme_plan,
  open_example, open_move, open_plan, open_step, plainly_spaced, reopen_plan, replan,
  restart_at_nine, schedule, set_time, start_at_nine, switch_hint,
}

with test_tabs

test "the example's plan waits out the shop's day-long TTL, and keeps the mail's servers" {
  tab = open_plan()
  expect schedule(tab) == [
    "Mon 9:15 AM Lower these TTLs to 300 at the old host",
    "Mon 9:15 AM Load the settled list at the new host",
    "Tue 9:15 AM Switch",
    "Tue 10:15 AM Check that everything works",
    "Tue 10:20 AM Retire 2 old servers",
    "Thu 10:15 AM Close the old DNS service",
  ]
  expect tab.texts(css(".prepare li")) == [
    "@ A, from 14400 to 300",
    "@ TXT, from 14400 to 300",
    "mail CNAME, from 14400 to 300",
    "*.preview A, from 3600 to 300",
    "shop A, from 86400 to 300",
    "www CNAME, from 14400 to 300",
  ]
  expect tab.texts(css(".switch li")) == ["a.newhost.example", "b.newhost.example"]
  expect tab.texts(css(".check li")) == []
  expect tab.texts(css(".survivors li")) == [
    "203.0.113.10 is still used by mail.hartleys.example",
    "hartleys.desk.example is still used by support.hartleys.example",
    "203.0.113.77 is still used by inbound.hartleys.example",
  ]
  expect tab.has_text(css("main"), "It takes 3 d 1 h.")
}

test "an early switch leaves each server to its own old TTL" {
  tab = open_plan()
  tab.type("Switch", "2027-03-01T09:30")
  tab.press("tab")
  expect schedule(tab).filter(line => line.contains("Retire"))
    == ["Mon 11:15 AM Retire 203.0.113.40", "Tue 10:15 AM Retire 203.0.113.25"]
  expect tab.texts(css(".retire li"))[..2] == [
    "203.0.113.40, which served *.preview.hartleys.example",
    "203.0.113.25, which served shop.hartleys.example",
  ]
  expect tab.count(css(".retire li")) == 4
  expect tab.has_text(css(".settings"), "old answers will linger for longer")
  tab.click("Choose the time for me")
  expect schedule(tab)[2] == "Tue 9:15 AM Switch"
}

test "each setting moves the times that depend on it" {
  tab = open_plan()
  tab.type("Lower TTLs to", "30 min")
  tab.type("Safety margin", "None")
  tab.type("The registry's TTL", "1 h")
  expect schedule(tab)[3..] == [
    "Tue 9:45 AM Check before switching off",
    "Tue 9:45 AM Retire 2 old servers",
    "Tue 10:15 AM Check that everything works",
    "Wed 9:15 AM Close the old DNS service",
  ]

  // That's an hour for the registry, a day for the old NS records, and then each record's own TTL.
  tab.click("They change, and I can't edit the old host's records")
  expect schedule(tab).filter(line => line.contains("Retire"))
    == ["Tue 11:15 AM Retire 203.0.113.40", "Wed 10:15 AM Retire 203.0.113.25"]
}

test "a switch before the start is held back to it" {
  tab = open_plan()
  tab.type("Switch", "2027-02-01T09:30")
  tab.press("tab")
  expect schedule(tab)[2] == "Mon 9:15 AM Switch"
  expect tab.has_text(css(".settings"), "The switch can't come before the start.")
}

test "with no TTLs to lower, the switch is at the start, which can't be put after 2199" {
  tab = open_move(old_host, new_host, domain: "acme.example")
  intend_all(tab)
  open_step(tab, "Plan")
  tab.click("They change, and I can't edit the old host's records")
  start_at_nine(tab)
  expect from_the_switch(tab)[0] == "Mon 9:00 AM Switch"
  expect switch_hint(tab) == "There are no TTLs to lower, so you can switch at once."

  (steps, ends) = (schedule(tab), chart_ends(tab))
  set_time(tab, "Start", "2201-03-01T09:00")
  expect tab.is_visible("Choose a time from 1970 to 2199.")
  expect schedule(tab) == steps and chart_ends(tab) == ends
}

test "a server is listed with four of its names, and a count of the rest" {
  names = ["a", "b", "c", "d", "e"].map(name => "{name} 3600 A 203.0.113.10").join(" | ")
  first_three = "a.acme.example, b.acme.example, c.acme.example"
  tab = open_acme_plan("{old_host} | {names}", new_host)
  expect schedule(tab).has("Mon 11:05 AM Retire 203.0.113.10")
  expect tab.texts(css(".retire li"))[0]
    == "203.0.113.10, which served acme.example, {first_three} and 2 more"

  replan(tab, "{old_host} | {names}", "{new_host} | {names}")
  expect schedule(tab).filter(it => it.contains("Retire")) == []
  expect tab.texts(css(".survivors li"))
    == ["203.0.113.10 is still used by {first_three}, d.acme.example and 1 more"]
}

test "the times stay put on a later visit, until the plan is started afresh" {
  tab = open_plan()
  expect not tab.is_visible("Start from now")
  wait(2h)
  reopen_plan(tab)
  expect schedule(tab)[2] == "Tue 9:15 AM Switch"
  tab.click("Start from now")
  expect schedule(tab)[2] == "Tue 11:15 AM Switch"
}

test "starting afresh keeps a chosen switch that's still to come, and drops one that isn't" {
  (chosen, switch) = each(("2027-03-06T02:00", "Sat 2:00 AM"), ("2027-03-01T10:00", "Tue 11:15 AM"))
  tab = open_plan()
  tab.type("Switch", chosen)
  tab.press("tab")
  wait(2h)
  tab.click("Start from now")
  expect schedule(tab)[2] == "{switch} Switch"
}

const shop = "shop 1d A 192.0.2.3"

test "a plan whose start has passed says that it counts on the TTLs that it lists" {
  tab = open_move("@ 1h A 192.0.2.1 | {shop}", "@ 1h A 192.0.2.2 | {shop}")
  tab.click("This is intended: x.example Address")
  open_step(tab, "Plan")
  expect tab.texts(css(".prepare li")) == ["@ A, from 3600 to 300"]

  wait(5h)
  open_step(tab, "Records")
  tab.type("New host's records", "@ 1h A 192.0.2.2")
  open_step(tab, "Differences")
  tab.click("This is intended: shop.x.example Address")
  open_step(tab, "Plan")
  expect tab.texts(css(".prepare li")) == []
  set_time(tab, "Start", "2027-03-01T10:00")
  expect tab.texts(css(".prepare li")) == ["@ A, from 3600 to 300", "shop A, from 86400 to 300"]

  caution =
    "Its times are too early unless you began then, and lowered every TTL as it's listed now."
  expect tab.has_text(css(".late"), caution)
  expect copied_checklist(tab).contains(caution)
}

test "there's no plan while a difference is open or a line is unread" {
  undecided = open_example()
  open_step(undecided, "Plan")
  expect undecided.is_visible("10 differences are still to decide.")
  undecided.close()

  unread = open_move("@ A 192.0.2.1 | oops", "@ A 192.0.2.1")
  open_step(unread, "Plan")
  expect unread.is_visible("Go to the records") and unread.count(css(".entry")) == 0
}

test "a plan still shows its flags, and warns of DNSSEC if the name servers change" {
  tab = open_move("@ MX 1 gone | @ DNSKEY 257 3 13 AAAA", "@ MX 1 gone")
  open_step(tab, "Plan")
  expect tab.texts(css(".flags b")) == ["Mail leads nowhere."]
  expect tab.has_text(css("main"), "DNSSEC")
  tab.click("They stay the same")
  expect not tab.has_text(css("main"), "DNSSEC")
}

// The website moves, and the old record is copied for the name that's to stay behind.
fn open_leaving_behind(name: Str, old_lines: Str, new_lines: Str) -> BrowserTab {
  tab = open_move(old_lines, new_lines, domain: "acme.example")
  tab.click("Copy the old record: {name}.acme.example")
  tab.click("This is intended: acme.example Address")
  start_at_nine(tab)
  tab
}

// The chart has to agree with the last check, which gives the all-clear and lists no names.
fn expect_all_clear(tab: BrowserTab, time: Str) {
  expect tab.texts(css(".new .ends")).map(text => plainly_spaced(text)) == [time]
  last_check = tab.texts(css(".check .what")).last() else panic("there's always a check")
  expect last_check.contains("Every old answer has expired by now.")
  expect not last_check.contains(".example")
}

const mail_alias = "@ 3600 MX 10 mail | mail 14400 CNAME @"

fn open_mail_staying() -> BrowserTab {
  open_leaving_behind("mail", "{old_site} | {mail_alias}", "{new_site} | {mail_alias}")
}

test "mail that stays behind has its old alias lowered, and the switch waits for that" {
  tab = open_mail_staying()
  expect tab.texts(css(".prepare li")) == ["@ A, from 3600 to 300", "mail CNAME, from 14400 to 300"]
  expect schedule(tab)[2..] == [
    "Mon 1:00 PM Switch",
    "Mon 1:05 PM Check that everything works",
    "Wed 2:00 PM Close the old DNS service",
  ]
  expect_all_clear(tab, "Mar 1, 1:05 PM")
  expect tab.texts(css(".survivors li")) == ["203.0.113.10 is still used by mail.acme.example"]
}

test "after an early switch, the page and both downloads wait out the old alias" {
  tab = open_mail_staying()
  tab.type("Switch", "2027-03-01T10:00")
  tab.press("tab")
  expect tab.texts(css(".prepare li")) == ["@ A, from 3600 to 300", "mail CNAME, from 14400 to 300"]
  expect schedule(tab)[2..] == [
    "Mon 10:00 AM Switch",
    "Mon 1:00 PM Check that everything works",
    "Wed 11:00 AM Close the old DNS service",
  ]
  expect_all_clear(tab, "Mar 1, 1:00 PM")
  expect tab.has_text(css(".settings"), "old answers will linger for longer")

  checklist = copied_checklist(tab)
  expect checklist.contains("\n- mail CNAME, from 14400 to 300\n")
  expect checklist.contains("1:00 PM UTC\n[ ] Check that everything works\nEvery old answer has")

  expect downloaded_calendar(tab)
    .contains("DTSTART:20270301T130000Z\r\nDURATION:PT15M\r\nSUMMARY:Check that everything works")
}

test "if the old host can't be edited, the last check waits out the last alias that it gave" {
  tab = open_leaving_behind(
    "mail",
    "{old_site} | {mail_alias} | @ 3600 NS ns.old.example.",
    "{new_site} | {mail_alias} | @ 3600 NS ns.new.example.",
  )
  tab.click("They change, and I can't edit the old host's records")
  restart_at_nine(tab)
  expect schedule(tab) == [
    "Mon 9:00 AM Load the settled list at the new host",
    "Mon 9:00 AM Switch",
    "Wed 10:00 AM Check before switching off",
    "Wed 11:00 AM Close the old DNS service",
    "Wed 2:00 PM Check that everything works",
  ]
  expect tab.texts(css(".check li")) == ["acme.example"]
  expect_all_clear(tab, "Mar 3, 2:00 PM")
}

test "a wildcard that stays behind has its old alias lowered too" {
  wildcard = "* 14400 CNAME @"
  tab = open_leaving_behind("*", "{old_site} | {wildcard}", "{new_site} | {wildcard}")
  expect tab.texts(css(".prepare li")) == ["@ A, from 3600 to 300", "* CNAME, from 14400 to 300"]
  expect schedule(tab)[2..] == [
    "Mon 1:00 PM Switch",
    "Mon 1:05 PM Check that everything works",
    "Wed 2:00 PM Close the old DNS service",
  ]
  expect_all_clear(tab, "Mar 1, 1:05 PM")
}

test "an old alias that still leads to the right answers isn't lowered or waited for" {
  box = "box 3600 A 203.0.113.25"
  tab = open_move(
    "{old_site} | mail 14400 CNAME box | {box}",
    "{new_site} | mail 3600 A 203.0.113.25 | {box}",
    domain: "acme.example",
  )
  tab.click("This is intended: acme.example Address")
  start_at_nine(tab)
  expect tab.texts(css(".prepare li")) == ["@ A, from 3600 to 300"]
  expect schedule(tab)[2..] == [
    "Mon 10:00 AM Switch",
    "Mon 10:05 AM Check that everything works",
    "Mon 11:05 AM Retire 203.0.113.10",
    "Wed 11:00 AM Close the old DNS service",
  ]
  expect_all_clear(tab, "Mar 1, 10:05 AM")
}

test "a mail server that's also the name server outlasts its DNS service, or stays with it" {
  tab = open_move(
    "@ 86400 NS srv.old.example | @ 3600 MX 10 srv.old.example",
    "@ 3600 MX 10 mx.new.example",
  )
  tab.click("This is intended: x.example MX")
  start_at_nine(tab)
  expect schedule(tab)[2..] == [
    "Mon 10:00 AM Switch",
    "Wed 10:00 AM Check that everything works",
    "Wed 11:00 AM Retire srv.old.example",
    "Wed 11:00 AM Close the old DNS service",
  ]

  tab.click("They stay the same")
  expect schedule(tab)[1..] == ["Mon 10:00 AM Switch", "Mon 10:05 AM Check that everything works"]
  expect tab.texts(css(".survivors li")) == ["srv.old.example is still used by x.example"]
}

test "with only its mail copied, the example lowers that alias within the shop's longer wait" {
  tab = open_example()
  tab.click("Copy the old record: mail.hartleys.example")
  for subject in [
    "s1._domainkey.hartleys.example TXT",
    "inbound.hartleys.example Address",
    "hartleys.example TXT",
  ] {
    tab.click("This is intended: {subject}")
  }

  tab.click("All 6 are intended")
  start_at_nine(tab)
  expect tab.texts(css(".prepare li")).has("mail CNAME, from 14400 to 300")
  expect schedule(tab)[2..] == [
    "Tue 9:00 AM Switch",
    "Tue 10:00 AM Check that everything works",
    "Tue 10:05 AM Retire 4 old servers",
    "Thu 10:00 AM Close the old DNS service",
  ]
  expect_all_clear(tab, "Mar 2, 10:00 AM")
}

// Both hosts call their name server ns1, and run it on the website's machine.
fn open_own_name_server() -> BrowserTab {
  tab = open_move(
    "@ 1h NS ns1 | ns1 1h A 192.0.2.1 | @ 1h A 192.0.2.1",
    "@ 1h NS ns1 | ns1 1h A 192.0.2.2 | @ 1h A 192.0.2.2",
  )
  tab.click("All 2 are intended")
  start_at_nine(tab)
  tab
}

const name_servers_change = "They change, and I can edit the old host's records"

test "a name server that keeps its name but moves to another machine is taken to change" {
  expect open_own_name_server().is_checked(name_servers_change)
}

test "the registrar is given its new address, and it's only closed at its old one" {
  tab = open_own_name_server()
  tab.click(name_servers_change)
  expect tab.texts(css(".switch li")) == ["ns1.x.example at 192.0.2.2"]
  expect tab.has_text(css(".switch"), "glue")
  expect tab.texts(css(".retire li"))
    == ["192.0.2.1, which served x.example, ns1.x.example", "ns1.x.example at 192.0.2.1"]
}

test "a server that only a URI record still leads to stays on" {
  kept = old_site + ` | _ftp._tcp 3600 URI 10 1 "ftp://files.old.example/pub"`
  tab = open_acme_plan("{kept} | ftp 3600 CNAME files.old.example.", kept)
  expect tab.texts(css(".survivors li"))
    .has("files.old.example is still used by _ftp._tcp.acme.example")
  expect schedule(tab).filter(line => line.contains("Retire")) == []
}

const localhost = "localhost 3600 A 127.0.0.1 | localhost 3600 AAAA ::1"

test "localhost is a difference to decide, but isn't a server to retire or to keep on" {
  tab = open_move("{old_site} | {localhost}", new_site, domain: "acme.example")
  tab.click(each("This is intended", "Copy the old record") + ": localhost.acme.example Address")
  tab.click("This is intended: acme.example Address")
  start_at_nine(tab)
  expect schedule(tab).filter(it => it.contains("Retire")) == ["Mon 11:05 AM Retire 203.0.113.10"]
  expect tab.texts(css(".survivors li")) == []
}
