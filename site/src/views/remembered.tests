// After the start, the suggested switch never moves to an earlier time.
import test_tabs { BrowserTab, css, wait }
import ../lists { new_host, old_host }
import ./driver { intend_all, open_move, open_step, schedule, set_time }

with test_tabs

const old_lines = "{old_host} | shop 86400 A 203.0.113.25"
const new_lines = "{new_host} | shop 86400 A 198.51.100.8"

// The start is a day away.
fn open_before_start() -> BrowserTab {
  tab = open_move(old_lines, new_lines, domain: "acme.example")
  intend_all(tab)
  open_step(tab, "Plan")
  set_time(tab, "Start", "2027-03-02T09:00")
  expect schedule(tab)[2] == "Wed 9:00 AM Switch"
  tab
}

fn copy_the_shop(tab: BrowserTab) {
  open_step(tab, "Differences")
  tab.click("Copy the old record: shop.acme.example Address")
  open_step(tab, "Plan")
}

const as_first_suggested: List<Text> = [
  "Wed 9:00 AM Switch",
  "Wed 9:05 AM Check that everything works",
  "Wed 10:05 AM Retire 203.0.113.10",
  "Fri 10:00 AM Close the old DNS service",
]

test "a copy after the start leaves the switch where it was, until the plan is started afresh" {
  tab = open_before_start()
  wait(35h)
  copy_the_shop(tab)
  expect schedule(tab)[2..] == as_first_suggested
  expect tab.has_text(css(".settings"), "That's what was suggested at the start.")

  tab.reload()
  open_step(tab, "Plan")
  expect schedule(tab)[2..] == as_first_suggested

  set_time(tab, "Switch", "2027-03-02T21:00")
  expect schedule(tab)[2] == "Tue 9:00 PM Switch"
  tab.click("Choose the time for me")
  expect schedule(tab)[2..] == as_first_suggested

  tab.click("Start from now")
  expect schedule(tab)[2] == "Tue 9:15 PM Switch"
}

test "the same copy before the start brings the switch forward" {
  tab = open_before_start()
  wait(23h + 30m)
  copy_the_shop(tab)
  expect schedule(tab)[2] == "Tue 10:00 AM Switch"
  wait(1h)
  tab.reload()
  open_step(tab, "Plan")
  expect schedule(tab)[2] == "Tue 10:00 AM Switch"
}

test "it's the suggested switch that's remembered, even if another was chosen at the start" {
  tab = open_before_start()
  set_time(tab, "Switch", each("2027-03-02T09:30", "2027-03-05T09:00"))
  wait(35h)
  copy_the_shop(tab)
  tab.click("Choose the time for me")
  expect schedule(tab)[2..] == as_first_suggested
}

test "a move that was saved with groundwork but no switch remembers the one that it first shows" {
  tab = open_before_start()
  (before, some(after)) = (tab.stored(:local, "move") else "").cut_text(`,"switch":1804064400`)
    else panic("the switch is saved")
  wait(35h)
  open_step(tab, "Records")
  tab.store(:local, "move", before + after)
  tab.reload()
  open_step(tab, "Plan")
  copy_the_shop(tab)
  expect schedule(tab)[2..] == as_first_suggested
}
