// Generated sessions, in which the technician changes things and takes each step when it's shown.
// What the hosts serve is worked out from those steps alone.
import random
import test_tabs { BrowserTab, css, wait }
import time
import ../../lists { new_host, old_host }
import ../../move/timing { moment_of, seconds_of }
import ../driver {
  downloaded_calendar, hours_box, intend_all, open_acme_plan, open_step, reopen_plan, set_time,
}

with test_tabs

const hour = 3600
const site_address = "203.0.113.10"
const shop_address = "203.0.113.25"

// The old list's shop has no TTL to lower, so no groundwork holds a plan back.
table Shop | address: Str   | ttl: Int {
  staying  | "203.0.113.25" | 300
  moving   | "198.51.100.8" | 300
  lasting  | "203.0.113.25" | 604_800
}

fn Shop.list(self) -> Text { "{new_host} | shop {@ttl} A {@address}" }

// `serving` has each address that's given out, with its TTL.
data Hosts { serving: List<(Text, Int)>, remembered_until: Map<Text, Int> = Map() }

fn Hosts.switch(edit self, at: Int, shop: Shop) {
  for (address, ttl) in @serving {
    @remembered_until[address] = max(at + ttl, @remembered_until.get(address) else 0)
  }

  @serving = [(shop.address, shop.ttl)]
}

fn Hosts.can_retire(self, address: Str, at: Int) -> Bool {
  @serving.all(it => it.0 != address) and (@remembered_until.get(address) else 0) <= at
}

// `shown` and `switch` are from the plan that was last shown. `loaded` is what the new host is
// given at the start, and it's given another list before each switch that warns of that.
data Technician {
  hosts: Hosts = Hosts { serving: [(site_address, 300), (shop_address, 300)] },
  entered: Shop = :staying,
  shown: Shop = :staying,
  loaded: Shop = :staying,
  has_reloaded: Bool = false,
  start: Int = 0,
  switch: Int = 0,
  is_switch_due: Bool = false,
}

fn now() -> Int { seconds_of(Clock.now()) }

fn Technician.pass(edit self, length: Duration) {
  wait(length)
  if @is_switch_due and @switch <= now() {
    @hosts.switch(@switch, @shown)
    @is_switch_due = false
    if @shown.address != @loaded.address { @has_reloaded = true }
  }
}

// The time and the text of each step.
fn steps_in_calendar(tab: BrowserTab) -> List<(Int, Text)> {
  downloaded_calendar(tab).split_text("DTSTART:").list()[1..].map(event => {
    at = time.parse("{event[..4]}-{event[4..6]}-{event[6..11]}:{event[11..13]}:00Z")
    (seconds_of(at else panic("that's no time")), "{event}")
  })
}

// `has_set_time` is whether the start or the switch has just been set.
fn Technician.read_plan(edit self, tab: BrowserTab, has_set_time: Bool = false) {
  is_too_late = @switch <= now() and @entered.address != @shown.address and not has_set_time
  is_held_back = tab.count(css(".held-back")) == 1
  if not is_held_back { @read_steps(tab) }
  expect is_held_back == is_too_late
}

fn Technician.read_steps(edit self, tab: BrowserTab) {
  steps = steps_in_calendar(tab)
  (switch, _) = steps.first_where(it => it.1.contains("SUMMARY:Switch")) else panic("there's one")
  expect switch >= @switch or switch > now()
  (@shown, @switch, @is_switch_due) = (@entered, switch, now() < switch)

  if now() < steps[0].0 or @start != steps[0].0 {
    (@loaded, @start, @has_reloaded) = (@entered, steps[0].0, false)
  }

  is_stale = @loaded.address != @entered.address or @has_reloaded
  expect steps.all(it => it.1.contains("Load it at the new host again") == is_stale)

  var hosts = copy @hosts
  if @is_switch_due { hosts.switch(switch, @shown) }
  for (at, text) in steps {
    for address in [site_address, shop_address] {
      if text.contains("- {address}\\, which served") {
        expect hosts.can_retire(address, at - hour)
      }
    }
  }
}

type Action =
  | edit_shop(Shop, is_seen: Bool)
  | pass(Duration)
  | reload
  | set(Text)
  | toggle_hours
  | let_page_choose

fn draw_action(edit rng: random.Rng) -> Action {
  match rng.below(13) {
    0..=2 => :edit_shop(Shop.all[rng.below(Shop.all.size)], rng.below(3) > 0)
    3..=5 => :pass([20m, 2h, 9h, 50h][rng.below(4)])
    6 => :reload
    7 | 8 => :set("Switch")
    9 => :set("Start")
    10 | 11 => :toggle_hours
    else => :let_page_choose
  }
}

// Opening the page is slow, so there are a few long sessions.
test "whatever is changed and whenever, no step retires a server that an answer can lead to" {
  set_time_limit(180s)
  (seed, shop) = each(
    (1, Shop.staying),
    (2, Shop.lasting),
    (3, Shop.staying),
    (4, Shop.lasting),
    (11, Shop.staying),
  )
  var rng = random.new(seed), technician = Technician { entered: shop, shown: shop }
  tab = open_acme_plan("{old_host} | shop 300 A {shop_address}", shop.list())
  technician.read_plan(tab)
  for step in 0..30 {
    // Chromium drops the downloads that come after ten in one second.
    if step % 8 == 7 { technician.pass(1100ms) }
    var has_set_time = false
    match draw_action(edit rng) {
      :edit_shop(edited, is_seen) => {
        technician.entered = edited
        open_step(tab, "Records")
        tab.type("New host's records", edited.list().replace(" | ", "\n"))
        intend_all(tab)
        if not is_seen { technician.pass(2h) }
        open_step(tab, "Plan")
      }
      :pass(length) => technician.pass(length)
      :reload => { reopen_plan(tab) }
      :set(field) => {
        // The minutes differ each time, so that the field does change.
        set_time(tab, field, time.format(moment_of(now() + (21 + step) * 60))[..16])
        has_set_time = true
      }
      :toggle_hours => tab.click(hours_box)
      :let_page_choose => if tab.is_visible("Choose the time for me") {
        tab.click("Choose the time for me")
        has_set_time = tab.value("Switch") > time.format(Clock.now())
      }
    }

    technician.read_plan(tab, has_set_time: has_set_time)
  }
}
