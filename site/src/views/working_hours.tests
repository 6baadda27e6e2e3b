// The box "Only in working hours". Dates are in March 2027, whose 1st is a Monday.
import test_tabs { BrowserTab, css, open_blank_tab, wait }
import ../lists { new_host, old_host }
import ./driver {
  chart_ends, copied_checklist, downloaded_calendar, from_the_switch, hours_box, intend_all,
  open_kept, open_move, open_step, reopen_plan, schedule, set_time, switch_hint,
}

with test_tabs

fn tick_and_start(tab: BrowserTab, start: Str) {
  intend_all(tab)
  open_step(tab, "Plan")
  expect not tab.is_checked(hours_box)
  tab.click(hours_box)
  set_time(tab, "Start", "2027-03-{start}")
}

pub fn open_ticked(start: Str, old_lines: Str = old_host, new_lines: Str = new_host) -> BrowserTab {
  tab = open_move(old_lines, new_lines, domain: "acme.example")
  tick_and_start(tab, start)
  tab
}

fn expect_closing_in_downloads(tab: BrowserTab, in_checklist: Str, in_calendar: Str) {
  expect copied_checklist(tab).contains("{in_checklist}\n[ ] Close the old")
  expect downloaded_calendar(tab)
    .contains("DTSTART:{in_calendar}\r\nDURATION:PT15M\r\nSUMMARY:Close")
}

pub const put_off = "That's as soon as working hours allow."

test "a plan that's already within working hours is the same, ticked or not" {
  tab = open_ticked("01T09:00")
  for _ in 0..2 {
    expect from_the_switch(tab) == [
      "Mon 10:00 AM Switch",
      "Mon 10:05 AM Check that everything works",
      "Mon 11:05 AM Retire 203.0.113.10",
      "Wed 11:00 AM Close the old DNS service",
    ]
    expect switch_hint(tab) == "That's as soon as the long TTLs have run out."
    tab.click(hours_box)
  }
}

test "a Saturday's step goes to Monday, in the chart and both downloads too, until it's unticked" {
  tab = open_ticked("04T09:00")
  for _ in 0..2 {
    expect from_the_switch(tab) == [
      "Thu 10:00 AM Switch",
      "Thu 10:05 AM Check that everything works",
      "Thu 11:05 AM Retire 203.0.113.10",
      "Mon 9:00 AM Close the old DNS service",
    ]
    expect chart_ends(tab) == ["Mar 4, 10:05 AM", "Mar 4, 11:05 AM", "Mar 8, 9:00 AM"]
    expect_closing_in_downloads(tab, "Mon, Mar 8, 2027, 9:00 AM UTC", "20270308T090000Z")
    reopen_plan(tab)
  }

  tab.click(hours_box)
  expect schedule(tab).last() == "Sat 11:00 AM Close the old DNS service"
  expect chart_ends(tab).last() == "Mar 6, 11:00 AM"
}

test "16:59 is in working hours, and 17:00 isn't" {
  tab = open_ticked("01T15:00")
  expect from_the_switch(tab) == [
    "Mon 4:00 PM Switch",
    "Mon 4:05 PM Check that everything works",
    "Tue 9:00 AM Retire 203.0.113.10",
    "Thu 9:00 AM Close the old DNS service",
  ]
  set_time(tab, "Start", "2027-03-01T14:54")
  expect from_the_switch(tab)[2..]
    == ["Mon 4:59 PM Retire 203.0.113.10", "Wed 4:54 PM Close the old DNS service"]
}

test "the start and a typed switch stay on a Sunday night" {
  tab = open_ticked("07T20:00")
  set_time(tab, "Switch", "2027-03-07T22:00")
  expect schedule(tab) == [
    "Sun 8:00 PM Lower these TTLs to 300 at the old host",
    "Sun 8:00 PM Load the settled list at the new host",
    "Sun 10:00 PM Switch",
    "Mon 9:00 AM Check that everything works",
    "Mon 9:00 AM Retire 203.0.113.10",
    "Wed 9:00 AM Close the old DNS service",
  ]
  expect chart_ends(tab) == ["Mar 8, 9:00 AM", "Mar 8, 9:00 AM", "Mar 10, 9:00 AM"]
}

pub fn open_with_new_shop() -> BrowserTab {
  open_ticked(
    "04T16:00",
    `@ 14400 TXT "a" | ` + old_host,
    `@ 14400 TXT "b" | shop 3600 A 198.51.100.8 | ` + old_host,
  )
}

pub const on_friday: List<Text> = ["Fri 9:00 AM Switch", "Mon 9:00 AM Check that everything works"]

test "the suggested switch is put off and says so, and later waits count from then" {
  tab = open_with_new_shop()
  expect from_the_switch(tab) == on_friday and switch_hint(tab) == put_off
  expect tab.value("Switch") == "2027-03-05T09:00"
  tab.click(hours_box)
  expect from_the_switch(tab)[0] == "Thu 8:00 PM Switch"
  expect switch_hint(tab) == "That's as soon as the long TTLs have run out."
}

// Opens the saved move again, on a device in this time zone.
fn open_in(zone: Str) -> BrowserTab {
  tab = open_blank_tab()
  tab.set_time_zone(zone)
  tab.visit("/")
  open_step(tab, "Plan")
  tab
}

test "working hours follow the device's clock when it goes forward" {
  open_ticked("25T09:00").close()
  tab = open_in("Europe/London")
  expect chart_ends(tab).last() == "Mar 29, 9:00 AM"
  expect_closing_in_downloads(tab, "Mon, Mar 29, 2027, 9:00 AM UTC+1", "20270329T080000Z")
}

test "they're those of a clock that's behind UTC, and not by whole hours" {
  open_ticked("25T09:00").close()
  tab = open_in("America/St_Johns")
  expect schedule(tab)[1..3]
    == ["Thu 6:30 AM Load the settled list at the new host", "Thu 9:00 AM Switch"]
}

// The mail's new name takes two hours to be found, from a start on Friday at 16:00.
pub fn open_with_second_mail_step() -> BrowserTab {
  tab = open_kept("@ 3600 MX 10 @ | @ 7200 SOA ns.old.example. admin 1 3600 600 86400 7200", "")
  tick_and_start(tab, "05T16:00")
  tab
}

pub const second_mail_step = "Change the MX records at the old host"

test "the second mail step is put off, and the switch waits for what it replaces" {
  tab = open_with_second_mail_step()
  expect schedule(tab)[3..5] == ["Mon 9:00 AM {second_mail_step}", "Mon 9:05 AM Switch"]
  expect switch_hint(tab) == put_off and not tab.has_text(css("main"), "astray")

  set_time(tab, "Switch", "2027-03-06T12:00")
  expect schedule(tab)[3] == "Sat 12:00 PM Switch" and tab.has_text(css("main"), "astray")
}
