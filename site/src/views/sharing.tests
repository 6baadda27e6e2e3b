import test_tabs { css, open_blank_tab, wait }
import ./driver { copied_checklist, downloaded_calendar, handouts, open_move, open_plan, open_step }

with test_tabs

test "the checklist has the flags, and each time in the reader's own zone" {
  tab = open_move("@ 1h A 192.0.2.1 | @ MX 1 gone", "@ A 192.0.2.2 | @ MX 1 gone")
  tab.click("This is intended: x.example Address")
  open_step(tab, "Plan")
  tab.click("They stay the same")
  tab.close()
  abroad = open_blank_tab()
  abroad.set_time_zone("America/St_Johns")
  abroad.visit("/")
  open_step(abroad, "Plan")
  text = copied_checklist(abroad)
  expect text.contains("! Mail leads nowhere: Mail for x.example is sent to gone.x.example")
  expect text.contains("Mon, Mar 1, 2027, 5:45 AM UTC-3:30\n[ ] Lower these TTLs to 300")
  expect text.contains("Mon, Mar 1, 2027, 7:50 AM UTC-3:30\n[ ] Retire 192.0.2.1")
}

test "the calendar has an event for each step, and each says what must stay on" {
  tab = open_plan()
  lines = downloaded_calendar(tab).split_text("\r\n").map(line => "{line}")
  expect tab.downloads().map(it => it.name) == ["hartleys.example.ics"]
  expect lines.filter_map(line => "{try line.strip_prefix("DTSTART:")}") == [
    "20270301T091500Z", "20270301T091500Z", "20270302T091500Z",
    "20270302T101500Z", "20270302T102000Z", "20270304T101500Z",
  ]
  expect lines.count(line => line.contains("Don't switch off: 203.0.113.10 ")) == 6
}

test "the page, the checklist and the calendar all have a check before switching off" {
  tab = open_move("@ 1h A 192.0.2.1", "@ A 192.0.2.2 | @ AAAA 2001:db8::7")
  tab.click("This is intended: x.example Address")
  open_step(tab, "Plan")
  detail = "You're about to switch off 192.0.2.1. The answers that led there have expired, so"
    + " check that each of these names works, unless you meant to drop it."
  expect tab.texts(css(".entry h3"))[3..6]
    == ["Check before switching off", "Retire 192.0.2.1", "Check that everything works"]
  expect tab.texts(css(".check p"))[0] == detail and tab.texts(css(".check li")) == ["x.example"]

  expect copied_checklist(tab)
    .contains("Mar 1, 2027, 10:20 AM UTC\n[ ] Check before switching off\n{detail}\n- x.example\n")

  event = [
    "DTSTART:20270301T102000Z",
    "DURATION:PT15M",
    "SUMMARY:Check before switching off (x.example)",
    "DESCRIPTION:" + detail.replace(",", `\,`) + `\n- x.example`,
  ]
  expect downloaded_calendar(tab).contains(event.join("\r\n"))
}

test "whatever the page warns of above a plan, so do the checklist and the calendar" {
  tab = open_move("@ A 192.0.2.1 | @ MX 1 gone | @ DNSKEY 257 3 13 AAAA", "@ MX 1 gone")
  tab.click("This is intended: x.example Address")
  open_step(tab, "Plan")
  is_late = each(false, true)
  if is_late { wait(1h) }

  warnings =
    tab.texts(css("main .alert")).map(text => "{text.trim_suffix("Start from now").trim()}")
  expect warnings.size == if is_late { 3 } else { 2 }
  for handout in handouts(tab) {
    expect warnings.all(warning => handout.contains(warning))
    expect handout.contains("start has passed") == is_late
  }
}
