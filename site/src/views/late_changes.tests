// Changes to the settled records once a plan is under way. Dates are in March 2027.
import test_tabs { BrowserTab, css }
import ./driver {
  from_the_switch, new_host, old_host, open_acme_plan, open_step, replan, schedule, set_time,
  wait_until,
}

with test_tabs

const old_lines = "{old_host} | shop 300 A 203.0.113.25"
const shop_staying = "{new_host} | shop 300 A 203.0.113.25"
const shop_moving = "{new_host} | shop 300 A 198.51.100.8"

const mondays_plan: List<Text> = [
  "Mon 10:00 AM Switch",
  "Mon 10:05 AM Check that everything works",
  "Mon 11:05 AM Retire 203.0.113.10",
  "Wed 11:00 AM Close the old DNS service",
]

fn open_on_friday() -> BrowserTab {
  tab = open_acme_plan(old_lines, shop_staying)
  expect from_the_switch(tab) == mondays_plan
  wait_until("05T12:00")
  tab
}

fn expect_held_back(tab: BrowserTab, named: [Text]) {
  expect schedule(tab) == [] and tab.count(css(".chart")) == 0
  expect ["Print", "Add to a calendar", "Copy as a checklist"].all(it => not tab.is_visible(it))
  expect tab.texts(css(".held-back li")) == named
}

test "a change after the switch holds the plan back, until it's undone" {
  tab = open_on_friday()
  replan(tab, old_lines, shop_moving)
  expect_held_back(tab, ["shop A"])
  tab.reload()
  open_step(tab, "Plan")
  expect_held_back(tab, ["shop A"])

  replan(tab, old_lines, shop_staying)
  expect from_the_switch(tab) == mondays_plan
  expect tab.texts(css(".survivors li")) == ["203.0.113.25 is still used by shop.acme.example"]
}

test "so it does with a longer TTL, if the old host can't be edited" {
  longer = old_lines.replace("300", "3600")
  tab = open_acme_plan(longer, shop_staying.replace("300", "3600"))
  tab.click("They change, and I can't edit the old host's records")
  wait_until("05T12:00")
  replan(tab, longer, shop_moving.replace("300", "3600"))
  expect_held_back(tab, ["shop A"])
}

test "a new switch brings the plan back, and it stays once that has passed" {
  tab = open_on_friday()
  replan(tab, old_lines, shop_moving)
  set_time(tab, "Switch", "2027-03-05T13:00")
  for _ in 0..2 {
    expect from_the_switch(tab)[..3] == [
      "Fri 1:00 PM Switch",
      "Fri 1:05 PM Check that everything works",
      "Fri 2:05 PM Retire 2 old servers",
    ]
    wait_until("05T13:30")
    tab.reload()
    open_step(tab, "Plan")
  }

  replan(tab, old_lines, shop_staying)
  expect_held_back(tab, ["shop A"])
}

test "so does a new start" {
  tab = open_on_friday()
  replan(tab, old_lines, shop_moving)
  tab.click("Start from now")
  expect from_the_switch(tab)[2] == "Fri 2:20 PM Retire 2 old servers"
}

test "order, spelling, TTLs and the SOA hold nothing back" {
  tab = open_on_friday()
  replan(
    tab,
    old_lines,
    "SHOP.acme.example. 60 a 203.0.113.25 | @ 1d NS NS.new.example. | @ 2h A 198.51.100.7"
      + " | @ 3600 SOA ns.new.example. admin 7 3600 600 86400 300",
  )
  expect from_the_switch(tab) == mondays_plan
}
