// A change to the settled records after the start says to load the new host again.
import test_tabs { BrowserTab }
import ../../lists { new_host, old_host }
import ../driver {
  from_the_switch, intend_all, load_again, open_acme_plan, open_move, open_step, press_keep_mail,
  reload_warnings, reopen_plan, replan, set_time, wait_until,
}
import ./changes_after_the_switch { mondays_plan, old_lines, shop_moving, shop_staying }

with test_tabs

// The start is on Monday 8th at 09:00.
fn open_with_new_mx() -> BrowserTab {
  tab = open_move(
    "{old_host} | @ 3600 MX 10 in.post.example.",
    "{new_host} | @ 3600 MX 10 in.new.example.",
    domain: "acme.example",
  )
  intend_all(tab)
  open_step(tab, "Plan")
  set_time(tab, "Start", "2027-03-08T09:00")
  tab
}

test "a change after the start says to load the new host again, until it's undone" {
  tab = open_with_new_mx()
  wait_until("08T09:30")
  press_keep_mail(tab)
  for _ in 0..2 {
    expect reload_warnings(tab) == [load_again] and from_the_switch(tab) == mondays_plan
    reopen_plan(tab)
  }

  wait_until("08T09:35")
  press_keep_mail(tab)
  expect reload_warnings(tab) == []
}

test "that warning is only for name servers that change, and a new start removes it" {
  tab = open_with_new_mx()
  wait_until("08T09:30")
  press_keep_mail(tab)
  tab.click("They stay the same")
  expect reload_warnings(tab) == []
  tab.click("They change, and I can't edit the old host's records")
  expect reload_warnings(tab) == [load_again]
  tab.click("Start from now")
  expect reload_warnings(tab) == []
}

test "a change that's seen before the start needs no warning" {
  tab = open_with_new_mx()
  wait_until("08T08:30")
  press_keep_mail(tab)
  wait_until("08T09:30")
  reopen_plan(tab)
  expect reload_warnings(tab) == []
}

test "a change that has been switched to has to be undone at the new host too" {
  tab = open_acme_plan(old_lines, shop_moving)
  replan(tab, old_lines, shop_staying)
  expect reload_warnings(tab) == [load_again]
  wait_until("05T12:00")
  replan(tab, old_lines, shop_moving)
  set_time(tab, "Switch", "2027-03-05T13:00")
  expect from_the_switch(tab)[2] == "Fri 2:05 PM Retire 2 old servers"
  expect reload_warnings(tab) == [load_again]
}
