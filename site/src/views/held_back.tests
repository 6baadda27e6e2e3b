// A plan is held back if it counts on something that it only asked for after its start.
import test_tabs { BrowserTab, css, wait }
import ./driver { new_site, old_site, open_acme_plan, open_step, replan, schedule, set_time }

with test_tabs

const old_shop = "shop 86400 A 203.0.113.25"
const old_lines = "{old_site} | {old_shop}"
const shop_staying = "{new_site} | {old_shop}"
const shop_moving = "{new_site} | shop 86400 A 198.51.100.8"

fn open_at_five_past_two() -> BrowserTab {
  tab = open_acme_plan(old_lines, shop_staying)
  expect tab.texts(css(".prepare li")) == ["@ A, now 3600"]
  wait(5h + 5m)
  tab
}

fn expect_held_back(tab: BrowserTab, named: [Text]) {
  expect schedule(tab) == [] and tab.count(css(".chart")) == 0
  expect ["Print", "Add to a calendar", "Copy as a checklist"].all(it => not tab.is_visible(it))
  expect tab.texts(css(".held-back li")) == named
  expect tab.is_visible("Start from now") and tab.is_visible("Safety margin")
}

test "a TTL that's added after the start holds the plan back, until that's undone" {
  tab = open_at_five_past_two()
  first = schedule(tab)
  replan(tab, old_lines, shop_moving)
  expect_held_back(tab, ["shop A"])

  tab.reload()
  open_step(tab, "Plan")
  expect_held_back(tab, ["shop A"])

  replan(tab, old_lines, shop_staying)
  expect schedule(tab) == first and tab.count(css(".chart")) == 1
  expect ["Print", "Add to a calendar", "Copy as a checklist"].all(it => tab.is_visible(it))
}

test "starting from now brings the plan back, with both TTLs to lower" {
  tab = open_at_five_past_two()
  replan(tab, old_lines, shop_moving)
  tab.click("Start from now")
  expect tab.texts(css(".prepare li")) == ["@ A, now 3600", "shop A, now 86400"]
  expect schedule(tab) == [
    "Mon 2:15 PM Lower these TTLs to 300 at the old host",
    "Mon 2:15 PM Load the settled list at the new host",
    "Tue 2:15 PM Switch",
    "Tue 2:20 PM Check that everything works",
    "Tue 3:20 PM Retire 2 old servers",
    "Thu 3:15 PM Close the old DNS service",
  ]
}

test "the same edit before the start holds nothing back, if the plan was seen in time" {
  tab = open_acme_plan(old_lines, shop_staying)
  set_time(tab, "Start", "2027-03-01T09:30")
  replan(tab, old_lines, shop_moving)
  wait(1h)
  tab.reload()
  open_step(tab, "Plan")
  expect tab.texts(css(".prepare li")) == ["@ A, now 3600", "shop A, now 86400"]
}

test "nor does a later edit that adds no TTL to lower" {
  tab = open_at_five_past_two()
  first = schedule(tab)
  hello = `@ 3600 TXT "hello"`
  replan(tab, "{old_lines} | {hello}", "{shop_staying} | {hello}")
  expect schedule(tab) == first
}
