// The plan for a move whose mail is kept.
import test_tabs { BrowserTab, css, wait }
import ../lists { outsourced_mail, panel_mail, shared_mail }
import ./driver {
  handouts, intend_all, keep_mail, open_example, open_kept, open_step, reopen_plan, restart_at_nine,
  schedule, set_time, settled_list, start_at_nine, warnings_about,
}

with test_tabs

pub fn open_kept_plan(old_lines: Str, new_lines: Str) -> BrowserTab {
  tab = open_kept(old_lines, new_lines)
  intend_all(tab)
  start_at_nine(tab)
  tab
}

// The items of the step at this place in the plan, from 1.
fn items(tab: BrowserTab, place: Int) -> List<Text> {
  tab.texts(css(".entry:nth-child({place}) li"))
}

fn all_warnings(tab: BrowserTab) -> List<Text> { tab.texts(css("main .alert.warning")) }

fn expect_warned(tab: BrowserTab, cause: Str) {
  [warning] = warnings_about(tab, "astray") else panic("there's one warning")
  expect warning.starts_with("Mail can go astray for a while, because {cause}")
  expect all_warnings(tab) == [warning]
}

const first_steps: List<Text> = [
  "Mon 9:00 AM Change the mail records at the old host",
  "Mon 9:00 AM Lower these TTLs to 300 at the old host",
  "Mon 9:00 AM Load the settled list at the new host",
]

test "a shared server's mail records change first, and the switch waits for the old ones" {
  tab = open_kept_plan(shared_mail, shared_mail)
  for _ in 0..2 {
    expect schedule(tab)
      == first_steps + [
        "Mon 1:00 PM Switch",
        "Mon 1:05 PM Check that everything works",
        "Wed 2:00 PM Close the old DNS service",
      ]
    expect items(tab, 1) == [
      `Remove @ TXT "v=spf1 a -all"`,
      `Add @ TXT "v=spf1 ip4:203.0.113.10 a -all"`,
      "Remove mail CNAME acme.example.",
      "Add mail A 203.0.113.10",
      `Add mail TXT "v=spf1 a -all"`,
      "Remove @ MX 0 acme.example.",
      "Add @ MX 0 mail.acme.example.",
      "Add mail MX 0 mail.acme.example.",
    ]
    expect items(tab, 2)
      == ["@ A, from 3600 to 300", "@ MX, from 14400 to 300", "@ TXT, from 3600 to 300"]
    expect tab.texts(css(".survivors li")) == ["203.0.113.10 is still used by mail.acme.example"]
    expect all_warnings(tab) == []
    expect tab.has_text(css(".settings"), "as soon as the old mail records have expired")
    reopen_plan(tab)
  }
}

test "after an early switch, the mail step stays, and the last check waits for what it replaced" {
  tab = open_kept_plan(shared_mail, shared_mail)
  set_time(tab, "Switch", "2027-03-01T10:00")
  expect schedule(tab)
    == first_steps + [
      "Mon 10:00 AM Switch",
      "Mon 1:00 PM Check that everything works",
      "Wed 11:00 AM Close the old DNS service",
    ]
  expect_warned(tab, "the switch comes before")
  set_time(tab, "Switch", "2027-03-01T13:00")
  expect all_warnings(tab) == []
}

test "if the old host can't be edited, there's a warning in place of the mail step" {
  tab = open_kept_plan(shared_mail, shared_mail)
  tab.click("They change, and I can't edit the old host's records")
  restart_at_nine(tab)
  expect schedule(tab) == [
    "Mon 9:00 AM Load the settled list at the new host",
    "Mon 9:00 AM Switch",
    "Wed 10:00 AM Check before switching off",
    "Wed 11:00 AM Close the old DNS service",
    "Wed 2:00 PM Check that everything works",
  ]
  expect_warned(tab, "its records can't be changed")
}

pub const no_mail_name = "@ 3600 MX 10 @ | @ 7200 SOA ns.old.example. admin 1 3600 600 86400 7200"

test "the MX record only points at a new name once its absence is forgotten" {
  tab = open_kept_plan(no_mail_name, "")
  expect schedule(tab)
    == first_steps + [
      "Mon 11:00 AM Change the MX records at the old host",
      "Mon 11:05 AM Switch",
      "Mon 11:10 AM Check that everything works",
      "Wed 12:05 PM Close the old DNS service",
    ]
  expect items(tab, 1) == ["Add mail A 203.0.113.10"]
  expect items(tab, 2) == ["@ A, from 3600 to 300", "@ MX, from 3600 to 300"]
  expect items(tab, 4) == ["Remove @ MX 10 acme.example.", "Add @ MX 10 mail.acme.example."]
  expect all_warnings(tab) == []

  for handout in handouts(tab) {
    expect handout.contains("Change the mail records")
      and handout.contains("- Add mail A 203.0.113.10")
    expect handout.contains("Change the MX records")
      and handout.contains("- Add @ MX 10 mail.acme.example.")
  }

  set_time(tab, "Switch", "2027-03-01T10:00")
  expect schedule(tab)
    == first_steps + [
      "Mon 10:00 AM Switch",
      "Mon 11:00 AM Check that everything works",
      "Wed 11:00 AM Close the old DNS service",
    ]
  expect_warned(tab, "the switch comes before")
}

test "mail that's hosted elsewhere needs no step and no warning, whoever can edit the old host" {
  tab = open_kept_plan(outsourced_mail, panel_mail)
  expect schedule(tab)
    == first_steps[1..] + [
      "Mon 10:00 AM Switch",
      "Mon 10:05 AM Check before switching off",
      "Mon 11:05 AM Retire 203.0.113.10",
      "Tue 10:00 AM Check that everything works",
      "Wed 11:00 AM Close the old DNS service",
    ]
  expect all_warnings(tab) == []
  tab.click("They change, and I can't edit the old host's records")
  expect all_warnings(tab) == []
}

test "in the example, only the alias of the mail's name changes first" {
  tab = open_example()
  tab.click(keep_mail)
  intend_all(tab)
  start_at_nine(tab)
  expect items(tab, 1) == [
    "Remove mail CNAME hartleys.example.",
    "Add mail A 203.0.113.10",
    `Add mail TXT "search-verification=9fK2x"`,
    `Add mail TXT "v=spf1 ip4:203.0.113.10 -all"`,
    "Add mail MX 10 mail.hartleys.example.",
  ]
  expect schedule(tab)[..4] == first_steps + ["Tue 9:00 AM Switch"]
}

const with_services = "@ 3600 MX 0 @ | mail 3600 A 203.0.113.10 | _imaps._tcp 3600 SRV 0 0 993 @"
  + " | _pop3s._tcp 3600 SRV 0 0 995 @ | _sip._tcp 3600 SRV 0 0 5060 @"

fn services(tab: BrowserTab) -> List<Text> { settled_list(tab).filter(it => it.contains(" SRV ")) }

test "a mail service that's the same in both lists is repointed, and changes at the switch" {
  tab = open_kept_plan(with_services, with_services)
  expect schedule(tab)[..4] == first_steps + ["Mon 10:00 AM Switch"]
  expect items(tab, 1) == ["Remove @ MX 0 acme.example.", "Add @ MX 0 mail.acme.example."]
  expect items(tab, 2) == [
    "@ A, from 3600 to 300",
    "@ MX, from 3600 to 300",
    "_imaps._tcp SRV, from 3600 to 300",
    "_pop3s._tcp SRV, from 3600 to 300",
  ]
  expect services(tab) == [
    "_imaps._tcp SRV 0 0 993 mail.acme.example.",
    "_pop3s._tcp SRV 0 0 995 mail.acme.example.",
    "_sip._tcp SRV 0 0 5060 acme.example.",
  ]

  open_step(tab, "Differences")
  for name in ["_imaps", "_pop3s"] {
    card = "section[aria-label='Email'] [aria-label='{name}._tcp.acme.example SRV']"
    expect tab.texts(css("{card} .verdict")) == ["Mail kept"]
  }

  expect not tab.has_text(css("main"), "_sip")
  tab.click(keep_mail)
  expect services(tab) == [
    "_imaps._tcp SRV 0 0 993 acme.example.",
    "_pop3s._tcp SRV 0 0 995 acme.example.",
    "_sip._tcp SRV 0 0 5060 acme.example.",
  ]
}
