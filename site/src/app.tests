import test_tabs { css, open_tab }
import ./views/driver { in_card, keep_mail, open_plan, open_step, schedule, set_time }

with test_tabs

test "the README's example works as it's shown there" {
  tab = open_tab("/")
  tab.resize(1280, 4000)
  tab.click("New move")
  tab.type("Domain", "acme.example")
  tab.type(
    "Old host's records",
    """
      @    3600 NS ns.old.example.
      @    3600 A  203.0.113.10
      @    3600 MX 10 mail
      mail 3600 A  203.0.113.25
      """,
  )
  tab.type(
    "New host's records",
    """
      @    3600 NS ns.new.example.
      @    3600 A  198.51.100.7
      @    3600 MX 10 mail
      mail 3600 A  198.51.100.7
      """,
  )
  tab.click("Decide 2 differences")
  tab.click(keep_mail)
  expect in_card(tab, "mail.acme.example Address", ".verdict") == ["Mail kept"]
  tab.click("This is intended: acme.example Address")
  tab.click("See the plan")
  set_time(tab, "Start", "2027-03-08T09:00")

  expect schedule(tab) == [
    "Mon 9:00 AM Lower these TTLs to 300 at the old host",
    "Mon 9:00 AM Load the settled list at the new host",
    "Mon 10:00 AM Switch",
    "Mon 10:05 AM Check that everything works",
    "Mon 11:05 AM Retire 203.0.113.10",
    "Wed 11:00 AM Close the old DNS service",
  ]
  expect tab.is_visible("Switch: update the old host, and change the name servers")
  expect tab.texts(css(".entry li")) == [
    "@ A, from 3600 to 300",
    "ns.new.example",
    "203.0.113.10, which served acme.example",
    "ns.old.example",
  ]
  expect tab.texts(css(".survivors li")) == ["203.0.113.25 is still used by mail.acme.example"]
  expect tab.count(css("main .alert")) == 0
}

test "every step fits a phone" {
  tab = open_plan()
  tab.resize(360, 740)
  for step in Step.all {
    open_step(tab, step.label)
    expect not tab.overflows_horizontally(css("html"))
  }
}

test "nothing that's pressed or typed breaks the page" {
  set_time_limit(120s)
  tab = open_plan()
  open_step(tab, each("Differences", "Plan", "All answers"))
  tab.run_random_steps(40)
}

test "a save that can't be read gives way to the example" {
  tab = open_tab("/")
  tab.store(:local, "move", `{"schedule": {"start": -5}}`)
  tab.reload()
  expect tab.value("Domain") == "hartleys.example"
}
