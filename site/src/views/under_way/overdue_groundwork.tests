// A plan is held back if it counts on groundwork that it only asked for after its start: a TTL to
// lower, a DS record to remove, or a mail step.
import random
import test_tabs { BrowserTab, css, open_tab, wait }
import time
import ../../lists { new_host, new_site, old_host, old_site }
import ../driver {
  expect_held_back, from_the_switch, hours_box, intend_all, open_acme_plan, open_move,
  press_keep_mail, reopen_plan, replan, restart_at_nine, schedule, set_time, start_at_nine,
}
import ../mail_steps { no_mail_name, open_kept_plan }
import ../signed { open_signed }
import ../working_hours { open_with_second_mail_step, second_mail_step }

with test_tabs

const old_shop = "shop 86400 A 203.0.113.25"
const old_lines = "{old_site} | {old_shop}"
const shop_staying = "{new_site} | {old_shop}"
const shop_moving = "{new_site} | shop 86400 A 198.51.100.8"

fn open_at_five_past_two() -> BrowserTab {
  tab = open_acme_plan(old_lines, shop_staying)
  expect tab.texts(css(".prepare li")) == ["@ A, from 3600 to 300"]
  wait(5h + 5m)
  tab
}

test "a TTL that's added after the start holds the plan back, until that's undone" {
  tab = open_at_five_past_two()
  first = schedule(tab)
  replan(tab, old_lines, shop_moving)
  expect_held_back(tab, overdue: ["shop A"], unswitched: ["shop A"])

  reopen_plan(tab)
  expect_held_back(tab, overdue: ["shop A"], unswitched: ["shop A"])

  replan(tab, old_lines, shop_staying)
  expect schedule(tab) == first and tab.count(css(".chart")) == 1
  expect ["Print", "Add to a calendar", "Copy as a checklist"].all(it => tab.is_visible(it))
}

test "starting from now brings the plan back, with both TTLs to lower" {
  tab = open_at_five_past_two()
  replan(tab, old_lines, shop_moving)
  tab.click("Start from now")
  expect tab.texts(css(".prepare li")) == ["@ A, from 3600 to 300", "shop A, from 86400 to 300"]
  expect schedule(tab) == [
    "Mon 2:15 PM Lower these TTLs to 300 at the old host",
    "Mon 2:15 PM Load the settled list at the new host",
    "Tue 2:15 PM Switch",
    "Tue 2:20 PM Check that everything works",
    "Tue 3:20 PM Retire 2 old servers",
    "Thu 3:15 PM Close the old DNS service",
  ]
}

test "the same edit before the start holds nothing back, if the plan was seen in time" {
  tab = open_acme_plan(old_lines, shop_staying)
  set_time(tab, "Start", "2027-03-01T09:30")
  replan(tab, old_lines, shop_moving)
  wait(1h)
  reopen_plan(tab)
  expect tab.texts(css(".prepare li")) == ["@ A, from 3600 to 300", "shop A, from 86400 to 300"]
}

test "nor does an edit between the start and the switch that adds no TTL to lower" {
  tab = open_acme_plan(old_lines, shop_staying)
  wait(55m)
  first = schedule(tab)
  hello = `@ 3600 TXT "hello"`
  replan(tab, "{old_lines} | {hello}", "{shop_staying} | {hello}")
  expect schedule(tab) == first
}

test "an edit before the start is too late if the plan wasn't seen again until after it" {
  is_seen_in_time = each(false, true)
  tab = open_acme_plan(old_lines, shop_staying)
  set_time(tab, "Start", "2027-03-01T09:30")
  tab.hide()
  other = open_tab("/")
  other.type("New host's records", shop_moving.replace(" | ", "\n"))
  intend_all(other)
  wait(if is_seen_in_time { 1m } else { 1h })
  tab.show()
  wait(1h)
  if is_seen_in_time {
    expect tab.texts(css(".prepare li")) == ["@ A, from 3600 to 300", "shop A, from 86400 to 300"]
  } else {
    expect_held_back(tab, overdue: ["shop A"])
  }
}

test "shorter TTLs hold the plan back, and the setting keeps the focus so that it can be undone" {
  tab = open_at_five_past_two()
  first = schedule(tab)
  tab.type("Lower TTLs to", "1 min")
  expect_held_back(tab, overdue: ["@ A"])
  expect tab.is_visible("These TTLs have to be lowered to 60:") and tab.is_focused("Lower TTLs to")
  tab.type("Lower TTLs to", "5 min")
  expect schedule(tab) == first
}

test "a plan that needs more before its start isn't held back even for a moment" {
  tab = open_acme_plan(old_lines, shop_staying)
  set_time(tab, "Start", "2027-03-01T09:30")
  always(() => tab.count(css(".held-back")) == 0, () => tab.type("Lower TTLs to", "1 min"))
}

test "a move that was saved with no record of what it asked for remembers what it first shows" {
  tab = open_tab("/")
  tab.store(:local, "move", `{"domain": "acme.example", "schedule": {"start": 1803880800}}`)
  tab.reload()
  replan(tab, old_lines, shop_staying)
  expect schedule(tab)[0] == "Mon 6:00 AM Lower these TTLs to 300 at the old host"
  replan(tab, old_lines, shop_moving)
  expect_held_back(tab, overdue: ["shop A"], unswitched: ["shop A"])
}

fn expect_ds_overdue(tab: BrowserTab, unswitched: [Text] = []) {
  expect_held_back(tab, unswitched: unswitched)
  expect tab.is_visible("The DS record has to be removed at the registrar.")
}

test "finding after the start that the zone is signed holds the plan back" {
  tab = open_acme_plan(old_site, new_site)
  replan(tab, "{old_site} | @ 3600 DNSKEY 257 3 13 AAAA", new_site)
  expect_ds_overdue(tab)
  tab.click("Start from now")
  expect schedule(tab)[0] == "Mon 9:15 AM Remove the DS record at the registrar"
}

test "so does deciding then that a signed zone's name servers change" {
  tab = open_signed()
  tab.click("They stay the same")
  set_time(tab, "Start", "2027-03-01T08:00")
  tab.click("They change, and I can edit the old host's records")
  expect_ds_overdue(tab, unswitched: ["@ NS"])
  tab.click("They stay the same")
  expect schedule(tab)[1] == "Mon 9:00 AM Switch"
}

test "a signed move that was saved with no record of what it asked for takes its DS step as asked for" {
  tab = open_tab("/")
  tab.store(:local, "move", `{"domain": "acme.example", "schedule": {"start": 1803880800}}`)
  tab.reload()
  replan(tab, "{old_site} | @ 3600 DNSKEY 257 3 13 AAAA", new_site)
  expect schedule(tab)[0] == "Mon 6:00 AM Remove the DS record at the registrar"
  expect schedule(tab)[3] == "Wed 6:00 AM Switch"
}

test "keeping the mail after the start holds the plan back, and names the mail step" {
  mail = "@ 3600 MX 10 mail | mail 14400 CNAME @"
  tab = open_move("{old_host} | {mail}", "{new_host} | {mail}", domain: "acme.example")
  tab.click("Copy the old record: mail.acme.example")
  intend_all(tab)
  start_at_nine(tab)
  first = schedule(tab)
  wait(5h + 5m)
  press_keep_mail(tab)
  expect schedule(tab) == []
  expect tab.texts(css(".overdue b")) == ["Change the mail records at the old host:"]
  expect tab.texts(css(".overdue li")) == [
    "Remove mail CNAME acme.example.",
    "Add mail A 203.0.113.10",
    "Add mail MX 10 mail.acme.example.",
  ]

  press_keep_mail(tab)
  expect schedule(tab) == first
  press_keep_mail(tab)
  tab.click("Start from now")
  expect schedule(tab)[0] == "Mon 2:15 PM Change the mail records at the old host"
  expect schedule(tab)[3] == "Mon 6:15 PM Switch"

  // The alias was to be removed and not lowered, so the first plan now asks for too much.
  wait(1h)
  press_keep_mail(tab)
  expect tab.texts(css(".overdue li")) == ["mail CNAME"]
}

test "so does a second step that wasn't asked for, but not one that an early switch has only hidden" {
  tab = open_kept_plan(no_mail_name, "")
  first = schedule(tab)
  set_time(tab, "Switch", "2027-03-01T10:00")
  tab.click("Choose the time for me")
  expect schedule(tab) == first

  set_time(tab, "Switch", "2027-03-01T10:00")
  restart_at_nine(tab)
  tab.click("Choose the time for me")
  expect tab.texts(css(".overdue b")) == ["Change the MX records at the old host:"]
}

test "after the start, no plan counts on a second mail step being taken sooner than it was asked for" {
  has_started = each(false, true)
  tab = open_with_second_mail_step()
  if has_started { wait(120h) }
  tab.click(hours_box)
  expect from_the_switch(tab)[0]
    == if has_started { "Mon 9:05 AM Switch" } else { "Fri 6:05 PM Switch" }

  set_time(tab, "Switch", "2027-03-06T12:00")
  if has_started {
    expect tab.texts(css(".held-back b")) == ["{second_mail_step}:"] and schedule(tab) == []
    tab.click(hours_box)
    expect schedule(tab)[3] == "Sat 12:00 PM Switch" and tab.has_text(css("main"), "astray")
  } else {
    expect schedule(tab)[3..5] == ["Fri 6:00 PM {second_mail_step}", "Sat 12:00 PM Switch"]
  }
}

table Lowering | label: Str | seconds: Int {
  shortest     | "1 min"    | 60
  usual        | "5 min"    | 300
  longest      | "1 h"      | 3600
}

table Hosts | label: Str {
  same      | "They stay the same"
  editable  | "They change, and I can edit the old host's records"
  locked    | "They change, and I can't edit the old host's records"
}

// What the technician has entered, which alone says what has to be done at the start.
data Entered { is_shop_moving: Bool = false, lowering: Lowering = :usual, hosts: Hosts = :editable }

fn Entered.to_lower(self) -> List<Text> {
  var sets = List<Text>()
  if @hosts is :locked { return sets }
  if @lowering.seconds < 3600 { sets.push("@ A") }
  if @is_shop_moving { sets.push("shop A") }
  sets
}

fn Entered.undone_after(self, begun: Entered) -> List<Text> {
  @to_lower()
    .filter(it => not begun.to_lower().has(it) or @lowering.seconds < begun.lowering.seconds)
}

type Action = edit_shop | lower_to(Lowering) | choose(Hosts) | pass_start | reload | set_start(Bool)

fn draw_action(edit rng: random.Rng) -> Action {
  match rng.below(8) {
    0 | 1 => :edit_shop
    2 => :lower_to(Lowering.all[rng.below(3)])
    3 => :choose(Hosts.all[rng.below(3)])
    4 | 5 => :pass_start
    6 => :reload
    else => :set_start(rng.below(2) == 0)
  }
}

// `begun` is what the technician acts on: the plan as it was at the start, or when that was set.
// `shown` is what was entered when there were last steps, and `switch` is from those steps.
// Opening the page is slow, so there are a few long sessions.
test "whatever is changed and whenever, there are steps just if nothing has come too late for them" {
  set_time_limit(120s)
  var rng = random.new(each(1, 2, 3, 4, 5, 6, 7, 8))
  tab = open_acme_plan(old_lines, shop_staying)
  var entered = Entered {}, begun = Entered {}, has_started = true, hour = 9
  var shown = Entered {}, switch = tab.value("Switch")
  for step in 0..30 {
    match draw_action(edit rng) {
      :edit_shop => {
        entered.is_shop_moving = not entered.is_shop_moving
        replan(tab, old_lines, if entered.is_shop_moving { shop_moving } else { shop_staying })
      }
      :lower_to(lowering) => if entered.hosts is not :locked {
        entered.lowering = lowering
        tab.type("Lower TTLs to", lowering.label)
      }
      :choose(hosts) => {
        entered.hosts = hosts
        tab.click(hosts.label)
      }
      :pass_start => if not has_started {
        wait(1h)
        hour += 1
        has_started = true
      }
      :reload => { reopen_plan(tab) }
      :set_start(is_past) => {
        // The minutes differ each time, so that the field does change.
        set_time(
          tab,
          "Start",
          "2027-03-01T{(if is_past { 8 } else { hour }).zero_pad(2)}:{30 + step}",
        )
        has_started = is_past
        (begun, shown) = (entered, entered)
      }
    }

    if not has_started { begun = entered }
    is_unswitched =
      entered.is_shop_moving != shown.is_shop_moving and switch <= time.format(Clock.now())
    if entered.undone_after(begun).is_empty() and not is_unswitched {
      (shown, switch) = (entered, tab.value("Switch"))
      expect tab.texts(css(".prepare li")).map(it => "{it.cut(',').0}") == entered.to_lower()
      expect tab.count(css(".entry.switch")) == 1 and tab.count(css(".held-back")) == 0
    } else {
      unswitched: List<Text> = if is_unswitched { ["shop A"] } else { [] }
      expect_held_back(tab, overdue: entered.undone_after(begun), unswitched: unswitched)
    }
  }
}
