// A plan is held back if it counts on something that it only asked for after its start.
import test_tabs { BrowserTab, css, wait }
import ./driver { new_site, old_site, open_acme_plan, open_step, replan, schedule, set_time }

with test_tabs

const old_shop = "shop 86400 A 203.0.113.25"
const old_lines = "{old_site} | {old_shop}"
const shop_staying = "{new_site} | {old_shop}"
const shop_moving = "{new_site} | shop 86400 A 198.51.100.8"

fn open_at_five_past_two() -> BrowserTab {
  tab = open_acme_plan(old_lines, shop_staying)
  expect tab.texts(css(".prepare li")) == ["@ A, now 3600"]
  wait(5h + 5m)
  tab
}

fn expect_held_back(tab: BrowserTab, named: [Text]) {
  expect schedule(tab) == [] and tab.count(css(".chart")) == 0
  expect ["Print", "Add to a calendar", "Copy as a checklist"].all(it => not tab.is_visible(it))
  expect tab.texts(css(".held-back li")) == named
  expect tab.is_visible("Start from now") and tab.is_visible("Safety margin")
}

test "a TTL that's added after the start holds the plan back, until that's undone" {
  tab = open_at_five_past_two()
  first = schedule(tab)
  replan(tab, old_lines, shop_moving)
  expect_held_back(tab, ["shop A"])

  tab.reload()
  open_step(tab, "Plan")
  expect_held_back(tab, ["shop A"])

  replan(tab, old_lines, shop_staying)
  expect schedule(tab) == first and tab.count(css(".chart")) == 1
  expect ["Print", "Add to a calendar", "Copy as a checklist"].all(it => tab.is_visible(it))
}

test "starting from now brings the plan back, with both TTLs to lower" {
  tab = open_at_five_past_two()
  replan(tab, old_lines, shop_moving)
  tab.click("Start from now")
  expect tab.texts(css(".prepare li")) == ["@ A, now 3600", "shop A, now 86400"]
  expect schedule(tab) == [
    "Mon 2:15 PM Lower these TTLs to 300 at the old host",
    "Mon 2:15 PM Load the settled list at the new host",
    "Tue 2:15 PM Switch",
    "Tue 2:20 PM Check that everything works",
    "Tue 3:20 PM Retire 2 old servers",
    "Thu 3:15 PM Close the old DNS service",
  ]
}

test "the same edit before the start holds nothing back, if the plan was seen in time" {
  tab = open_acme_plan(old_lines, shop_staying)
  set_time(tab, "Start", "2027-03-01T09:30")
  replan(tab, old_lines, shop_moving)
  wait(1h)
  tab.reload()
  open_step(tab, "Plan")
  expect tab.texts(css(".prepare li")) == ["@ A, now 3600", "shop A, now 86400"]
}

test "nor does a later edit that adds no TTL to lower" {
  tab = open_at_five_past_two()
  first = schedule(tab)
  hello = `@ 3600 TXT "hello"`
  replan(tab, "{old_lines} | {hello}", "{shop_staying} | {hello}")
  expect schedule(tab) == first
}

table Lowering | label: Str | seconds: Int {
  shortest     | "1 min"    | 60
  usual        | "5 min"    | 300
  longest      | "1 h"      | 3600
}

table Hosts | label: Str {
  same      | "They stay the same"
  editable  | "They change, and I can edit the old host's records"
  locked    | "They change, and I can't edit the old host's records"
}

// What the technician has entered, which alone says what has to be done at the start.
data Entered { is_shop_moving: Bool = false, lowering: Lowering = :usual, hosts: Hosts = :editable }

fn Entered.to_lower(self) -> List<Text> {
  var sets = List<Text>()
  if @hosts is :locked { return sets }
  if @lowering.seconds < 3600 { sets.push("@ A") }
  if @is_shop_moving { sets.push("shop A") }
  sets
}

fn Entered.undone_after(self, begun: Entered) -> List<Text> {
  @to_lower()
    .filter(it => not begun.to_lower().has(it) or @lowering.seconds < begun.lowering.seconds)
}

type Action = edit_shop | lower_to(Lowering) | choose(Hosts) | pass_start | reload | set_start(Bool)

// `begun` is what the technician acts on: the plan as it was at the start, or when that was set.
test "whatever is changed and whenever, there are steps just if all their groundwork was asked for" (
  actions: [Action; 8],
) {
  set_time_limit(120s)
  tab = open_acme_plan(old_lines, shop_staying)
  var entered = Entered {}, begun = Entered {}, has_started = true, hour = 9
  for step, action in actions {
    match action {
      :edit_shop => {
        entered.is_shop_moving = not entered.is_shop_moving
        replan(tab, old_lines, if entered.is_shop_moving { shop_moving } else { shop_staying })
      }
      :lower_to(lowering) => if entered.hosts is not :locked {
        entered.lowering = lowering
        tab.type("Lower TTLs to", lowering.label)
      }
      :choose(hosts) => {
        entered.hosts = hosts
        tab.click(hosts.label)
      }
      :pass_start => {
        wait(1h)
        hour += 1
        has_started = true
      }
      :reload => {
        tab.reload()
        open_step(tab, "Plan")
      }
      :set_start(is_past) => {
        // The minutes differ each time, so that the field does change.
        set_time(
          tab,
          "Start",
          "2027-03-01T{(if is_past { 8 } else { hour }).zero_pad(2)}:{30 + step}",
        )
        has_started = is_past
        begun = entered
      }
    }

    if not has_started { begun = entered }
    if entered.undone_after(begun).is_empty() {
      expect tab.texts(css(".prepare li")).map(it => "{it.cut(',').0}") == entered.to_lower()
      expect tab.count(css(".entry.switch")) == 1 and tab.count(css(".held-back")) == 0
    } else {
      expect_held_back(tab, entered.undone_after(begun))
    }
  }
}
