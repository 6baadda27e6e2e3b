// After the start, the suggested switch never comes before the one from the start, and never moves
// back to a time that has passed.
import test_tabs { BrowserTab, css, wait }
import ../../lists { new_host, old_host }
import ../driver {
  from_the_switch, hours_box, intend_all, open_move, open_step, reopen_plan, schedule, set_time,
  switch_hint, wait_until,
}
import ../working_hours { on_friday, open_ticked, open_with_new_shop, put_off }

with test_tabs

const old_lines = "{old_host} | shop 86400 A 203.0.113.25"
const new_lines = "{new_host} | shop 86400 A 198.51.100.8"

// The start is a day away.
fn open_before_start() -> BrowserTab {
  tab = open_move(old_lines, new_lines, domain: "acme.example")
  intend_all(tab)
  open_step(tab, "Plan")
  set_time(tab, "Start", "2027-03-02T09:00")
  expect schedule(tab)[2] == "Wed 9:00 AM Switch"
  tab
}

fn copy_the_shop(tab: BrowserTab) {
  open_step(tab, "Differences")
  tab.click("Copy the old record: shop.acme.example Address")
  open_step(tab, "Plan")
}

const as_first_suggested: List<Text> = [
  "Wed 9:00 AM Switch",
  "Wed 9:05 AM Check that everything works",
  "Wed 10:05 AM Retire 203.0.113.10",
  "Fri 10:00 AM Close the old DNS service",
]

test "a copy after the start leaves the switch where it was, until the plan is started afresh" {
  tab = open_before_start()
  wait(35h)
  copy_the_shop(tab)
  expect schedule(tab)[2..] == as_first_suggested
  expect tab.has_text(css(".settings"), "That's what was suggested at the start.")

  reopen_plan(tab)
  expect schedule(tab)[2..] == as_first_suggested

  set_time(tab, "Switch", "2027-03-02T21:00")
  expect schedule(tab)[2] == "Tue 9:00 PM Switch"
  tab.click("Choose the time for me")
  expect schedule(tab)[2..] == as_first_suggested

  tab.click("Start from now")
  expect schedule(tab)[2] == "Tue 9:15 PM Switch"
}

test "the same copy before the start brings the switch forward" {
  tab = open_before_start()
  wait(23h + 30m)
  copy_the_shop(tab)
  expect schedule(tab)[2] == "Tue 10:00 AM Switch"
  wait(1h)
  reopen_plan(tab)
  expect schedule(tab)[2] == "Tue 10:00 AM Switch"
}

test "it's the suggested switch that's remembered, even if another was chosen at the start" {
  tab = open_before_start()
  set_time(tab, "Switch", each("2027-03-02T09:30", "2027-03-05T09:00"))
  wait(35h)
  copy_the_shop(tab)
  tab.click("Choose the time for me")
  expect schedule(tab)[2..] == as_first_suggested
}

test "a move that was saved with groundwork but no switch remembers the one that it first shows" {
  tab = open_before_start()
  (before, some(after)) = (tab.stored(:local, "move") else "").cut_text(`,"switch":1804064400`)
    else panic("the switch is saved")
  wait(35h)
  open_step(tab, "Records")
  tab.store(:local, "move", before + after)
  reopen_plan(tab)
  copy_the_shop(tab)
  expect schedule(tab)[2..] == as_first_suggested
}

test "unticking working hours after the start doesn't bring the suggested switch forward" {
  tab = open_with_new_shop()
  wait(80h)
  expect from_the_switch(tab) == on_friday and switch_hint(tab) == put_off
  tab.click(hours_box)
  expect from_the_switch(tab) == ["Fri 9:00 AM Switch", "Sat 9:00 AM Check that everything works"]
  expect switch_hint(tab).starts_with("That's what was suggested at the start.")
}

test "ticking them after the start puts off the switch that's remembered, until that's undone" {
  shop = "shop 1d A 203.0.113.25"
  tab = open_ticked("05T09:00", "{old_host} | {shop}", new_host)
  tab.click(hours_box)
  wait(97h)
  open_step(tab, "Differences")
  tab.click("Copy the old record: shop.acme.example Address")
  open_step(tab, "Plan")
  tab.click(hours_box)
  expect from_the_switch(tab)[0] == "Mon 9:00 AM Switch" and switch_hint(tab) == put_off
  tab.click(hours_box)
  expect from_the_switch(tab)[0] == "Sat 9:00 AM Switch"
}

fn open_ticked_after_the_start() -> BrowserTab {
  tab = open_ticked("05T16:15")
  tab.click(hours_box)
  wait_until("05T16:20")
  tab.click(hours_box)
  tab
}

test "unticking never sends the switch back to a time that has passed" {
  tab = open_ticked_after_the_start()
  wait_until(each("06T12:00", "08T09:01"))
  always(() => tab.value("Switch") == "2027-03-08T09:00", () => tab.click(hours_box))
  for _ in 0..2 {
    expect from_the_switch(tab) == [
      "Mon 9:00 AM Switch",
      "Mon 9:05 AM Check that everything works",
      "Mon 10:05 AM Retire 203.0.113.10",
      "Wed 10:00 AM Close the old DNS service",
    ]
    expect switch_hint(tab).starts_with("That's the time that was last shown")
    reopen_plan(tab)
  }

  set_time(tab, "Switch", "2027-03-05T17:30")
  expect from_the_switch(tab)[0] == "Fri 5:30 PM Switch"
}

test "it does bring it back to one that's still to come" {
  tab = open_ticked_after_the_start()
  wait_until("05T16:25")
  tab.click(hours_box)
  expect from_the_switch(tab)[0] == "Fri 5:15 PM Switch"
  wait_until("08T09:01")
  reopen_plan(tab)
  expect from_the_switch(tab)[0] == "Fri 5:15 PM Switch"
}
