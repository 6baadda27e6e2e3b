// A change to the settled records after the switch holds the plan back, until it has a switch of
// its own. Dates are in March 2027.
import test_tabs { BrowserTab, css, open_tab }
import ../../lists { new_host, old_host }
import ../driver {
  chart_ends, expect_held_back, from_the_switch, load_again, open_acme_plan, open_step,
  reload_warnings, reopen_plan, replan, restart_at_nine, schedule, set_time, wait_until,
}

with test_tabs

pub const old_lines = "{old_host} | shop 300 A 203.0.113.25"
pub const shop_staying = "{new_host} | shop 300 A 203.0.113.25"
pub const shop_moving = "{new_host} | shop 300 A 198.51.100.8"

pub const mondays_plan: List<Text> = [
  "Mon 10:00 AM Switch",
  "Mon 10:05 AM Check that everything works",
  "Mon 11:05 AM Retire 203.0.113.10",
  "Wed 11:00 AM Close the old DNS service",
]

fn open_on_friday() -> BrowserTab {
  tab = open_acme_plan(old_lines, shop_staying)
  expect from_the_switch(tab) == mondays_plan
  wait_until("05T12:00")
  tab
}

test "a change after the switch holds the plan back, until it's undone" {
  tab = open_on_friday()
  replan(tab, old_lines, shop_moving)
  expect_held_back(tab, unswitched: ["shop A"])
  reopen_plan(tab)
  expect_held_back(tab, unswitched: ["shop A"])

  replan(tab, old_lines, shop_staying)
  expect from_the_switch(tab) == mondays_plan
  expect tab.texts(css(".survivors li")) == ["203.0.113.25 is still used by shop.acme.example"]
}

test "so it does with a longer TTL, if the old host can't be edited" {
  longer = old_lines.replace("300", "3600")
  tab = open_acme_plan(longer, shop_staying.replace("300", "3600"))
  tab.click("They change, and I can't edit the old host's records")
  wait_until("05T12:00")
  replan(tab, longer, shop_moving.replace("300", "3600"))
  expect_held_back(tab, unswitched: ["shop A"])
}

test "a new switch brings the plan back, and it stays once that has passed" {
  tab = open_on_friday()
  replan(tab, old_lines, shop_moving)
  set_time(tab, "Switch", "2027-03-05T13:00")
  for _ in 0..2 {
    expect from_the_switch(tab)[..3] == [
      "Fri 1:00 PM Switch",
      "Fri 1:05 PM Check that everything works",
      "Fri 2:05 PM Retire 2 old servers",
    ]
    expect reload_warnings(tab) == [load_again]
    wait_until("05T13:30")
    reopen_plan(tab)
  }

  replan(tab, old_lines, shop_staying)
  expect_held_back(tab, unswitched: ["shop A"])
}

test "letting the page choose again doesn't go back to Monday, or pass a change off as made" {
  tab = open_on_friday()
  replan(tab, old_lines, shop_moving)
  set_time(tab, "Switch", "2027-03-05T13:00")
  wait_until("05T13:30")
  is_edited = each(false, true)
  if is_edited { replan(tab, old_lines, shop_staying) }
  tab.click("Choose the time for me")
  expect tab.value("Switch") == "2027-03-05T13:00"
  expect tab.texts(css(".held-back li")).has("shop A") == is_edited
}

test "a new start brings the plan back too" {
  tab = open_on_friday()
  replan(tab, old_lines, shop_moving)
  tab.click("Start from now")
  expect from_the_switch(tab)[2] == "Fri 2:20 PM Retire 2 old servers"
}

test "a second switch waits out the TTL that the first one gave, and not only the old list's" {
  tab = open_acme_plan(old_lines, shop_staying.replace("300", "86400"))
  wait_until("05T12:00")
  replan(tab, old_lines, shop_moving)
  set_time(tab, each("Switch", "Start"), "2027-03-05T13:00")
  set_time(tab, "Switch", "2027-03-05T14:00")
  for _ in 0..2 {
    expect schedule(tab).filter(it => it.contains("Retire"))
      == ["Fri 3:05 PM Retire 203.0.113.10", "Sat 3:00 PM Retire 203.0.113.25"]
    wait_until("05T14:30")
    reopen_plan(tab)
  }
}

// An earlier version of the page saved this on Friday at 12:00. Its new list had `shop_staying`
// with a TTL of a day until then, when that became `shop_moving`, and a switch was typed for 13:00.
const switched_twice: [u8] = embed "switched_twice.json"

test "a move that an earlier page saved still knows both of its switches" {
  tab = open_tab("/")
  wait_until("05T13:30")
  tab.store(:local, "move", switched_twice.utf8_lossy())
  reopen_plan(tab)
  expect from_the_switch(tab) == [
    "Fri 1:00 PM Switch",
    "Fri 1:05 PM Check before switching off",
    "Fri 2:05 PM Retire 203.0.113.10",
    "Sat 1:00 PM Check that everything works",
    "Sat 2:00 PM Retire 203.0.113.25",
    "Sun 2:00 PM Close the old DNS service",
  ]
  expect reload_warnings(tab) == [load_again]

  replan(tab, old_lines, shop_staying.replace("300", "86400"))
  expect_held_back(tab, unswitched: ["shop A"])
}

test "a new start waits out the TTL that the first switch gave, unless that was another domain's" {
  is_renamed = each(false, true)
  tab = open_acme_plan(old_lines, shop_staying.replace("300", "604800"))
  wait_until("05T12:00")
  if is_renamed { tab.type("Domain", "beta.example") }
  replan(tab, old_lines, shop_moving)
  tab.click("Start from now")
  expect tab.value("Switch") == "2027-03-05T13:15"
  expect tab.texts(css(".retire h3"))[0]
    == if is_renamed { "Retire 2 old servers" } else { "Retire 203.0.113.10" }
  expect tab.texts(css(".lane .name"))[1..3] == ["203.0.113.10", "203.0.113.25"]
  expect chart_ends(tab)[1..3]
    == ["Mar 5, 2:20 PM", if is_renamed { "Mar 5, 2:20 PM" } else { "Mar 12, 2:15 PM" }]
}

test "a new switch doesn't make up for a TTL that was never lowered, or take on that change" {
  shop = "shop 86400 A 203.0.113.25"
  tab = open_acme_plan("{old_host} | {shop}", "{new_host} | {shop}")
  wait_until("05T12:00")
  replan(tab, "{old_host} | {shop}", "{new_host} | shop 86400 A 198.51.100.8")
  expect_held_back(tab, overdue: ["shop A"], unswitched: ["shop A"])
  set_time(tab, "Switch", "2027-03-05T13:00")
  expect_held_back(tab, overdue: ["shop A"])

  replan(tab, "{old_host} | {shop}", "{new_host} | {shop}")
  expect reload_warnings(tab) == []
  expect from_the_switch(tab) == [
    "Fri 1:00 PM Switch",
    "Fri 1:05 PM Check that everything works",
    "Fri 2:05 PM Retire 203.0.113.10",
    "Sun 2:00 PM Close the old DNS service",
  ]
}

test "changing the name servers after all changes the settled list too" {
  tab = open_acme_plan(old_lines, shop_staying)
  tab.click("They stay the same")
  restart_at_nine(tab)
  wait_until("05T12:00")
  tab.click("They change, and I can edit the old host's records")
  expect_held_back(tab, unswitched: ["@ NS"])
  set_time(tab, "Switch", "2027-03-05T13:00")
  expect reload_warnings(tab) == [load_again]
  expect schedule(tab).last() == "Sun 2:00 PM Close the old DNS service"
}

test "two tabs agree on what was shown, and an edit in one holds the other's plan back" {
  tab = open_on_friday()
  other = open_tab("/")
  replan(other, old_lines, shop_moving)
  expect_held_back(tab, unswitched: ["shop A"])
  set_time(other, "Switch", "2027-03-05T13:00")
  expect from_the_switch(tab)[0] == "Fri 1:00 PM Switch" and schedule(tab) == schedule(other)
}

test "a move that was saved with no history takes what it first shows" {
  tab = open_on_friday()
  open_step(tab, "Records")
  (before, some(_)) =
    (tab.stored(:local, "move") else "").cut_text(`,"history":`) else panic("the history is saved")
  tab.store(:local, "move", before + "}")
  reopen_plan(tab)
  expect from_the_switch(tab) == mondays_plan and reload_warnings(tab) == []
  replan(tab, old_lines, shop_moving)
  expect_held_back(tab, unswitched: ["shop A"])
}

test "order, spelling, TTLs and the SOA hold nothing back" {
  tab = open_on_friday()
  replan(
    tab,
    old_lines,
    "SHOP.acme.example. 60 a 203.0.113.25 | @ 1d NS NS.new.example. | @ 2h A 198.51.100.7"
      + " | @ 3600 SOA ns.new.example. admin 7 3600 600 86400 300",
  )
  expect from_the_switch(tab) == mondays_plan and reload_warnings(tab) == []
}
