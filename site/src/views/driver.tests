// Steps that the page's tests share.
import test_tabs { BrowserTab, css, open_tab, wait }
import time
import ../lists { new_host, old_host }

pub fn open_step(tab: BrowserTab, label: Str) { tab.click(css(".step-name", text: label)) }

// Opens the page with these lists, which have a "|" between their lines.
pub fn open_move(old_lines: Str, new_lines: Str, domain: Str = "x.example") -> BrowserTab {
  tab = open_tab("/")
  tab.resize(1280, 4000)
  tab.type("Domain", domain)
  tab.type("Old host's records", old_lines.replace(" | ", "\n"))
  tab.type("New host's records", new_lines.replace(" | ", "\n"))
  open_step(tab, "Differences")
  tab
}

// The window is tall so that every difference is drawn.
pub fn open_example() -> BrowserTab {
  tab = open_tab("/")
  tab.resize(1280, 4000)
  open_step(tab, "Differences")
  tab
}

pub fn in_card(tab: BrowserTab, title: Str, part: Str) -> List<Text> {
  tab.texts(css("article[aria-label='{title}'] {part}"))
}

pub const hours_box = "Only in working hours"
pub const keep_mail = "Keep the mail where it is"

// Decides the example as its technician would: the sites move, and the mail stays where it is.
pub fn settle_example(tab: BrowserTab) {
  tab.click("Copy all 3")
  tab.click("Copy the old record: support.hartleys.example")
  tab.click("All 4 are intended")
  tab.click("Keep both: hartleys.example TXT")
}

pub fn open_plan() -> BrowserTab {
  tab = open_example()
  settle_example(tab)
  open_step(tab, "Plan")
  tab
}

// The tests' clock starts just after 09:00 UTC on Monday, March 1, 2027.
pub fn schedule(tab: BrowserTab) -> List<Text> {
  (times, days) = (tab.texts(css(".when b")), tab.texts(css(".when b + small")))
  titles = tab.texts(css(".entry h3"))
  List.filled_by(
    titles.size,
    i => "{days[i][..3]} {plainly_spaced(times[i])} {titles[i].cut(':').0}",
  )
}

pub fn switch_hint(tab: BrowserTab) -> Text { tab.texts(css(".settings > small"))[0] }

// When each lane of the chart ends.
pub fn chart_ends(tab: BrowserTab) -> List<Text> {
  tab.texts(css(".ends")).map(text => plainly_spaced(text))
}

pub fn from_the_switch(tab: BrowserTab) -> List<Text> {
  steps = schedule(tab)
  steps[steps.find_where(it => it.ends_with("Switch")) else panic("there's a plan")..]
}

// Waits until just after a time in March 2027, such as "05T12:00".
pub fn wait_until(day_and_time: Str) {
  due = time.parse("2027-03-{day_and_time}:01Z") else panic("that's no time")
  if Clock.now() < due { wait(due - Clock.now()) }
}

pub fn set_time(tab: BrowserTab, label: Str, time: Str) {
  tab.type(label, time)
  tab.press("tab")
}

pub fn start_at_nine(tab: BrowserTab) {
  open_step(tab, "Plan")
  set_time(tab, "Start", "2027-03-01T09:00")
}

// It's past nine, so a change only brings the switch forward once the start has been set anew.
pub fn restart_at_nine(tab: BrowserTab) {
  set_time(tab, "Start", "2027-03-01T08:00")
  set_time(tab, "Start", "2027-03-01T09:00")
}

// Marks every open difference as intended.
pub fn intend_all(tab: BrowserTab) {
  open_step(tab, "Differences")
  while tab.texts(css(".difference.open h3")).first() is some(name) {
    scope = tab.texts(css(".difference.open .badge"))[0]
    tab.click("This is intended: {name}{if scope == "Whole name" { "" } else { " {scope}" }}")
  }
}

// Opens the plan for a move of acme.example that starts at 09:00, with every difference intended.
pub fn open_acme_plan(old_lines: Str, new_lines: Str) -> BrowserTab {
  tab = open_move(old_lines, new_lines, domain: "acme.example")
  intend_all(tab)
  start_at_nine(tab)
  tab
}

// Replaces both lists, marks every difference as intended, and goes back to the plan.
pub fn replan(tab: BrowserTab, old_lines: Str, new_lines: Str) {
  open_step(tab, "Records")
  tab.type("Old host's records", old_lines.replace(" | ", "\n"))
  tab.type("New host's records", new_lines.replace(" | ", "\n"))
  intend_all(tab)
  open_step(tab, "Plan")
}

// Presses the button that keeps the mail, and goes back to the plan.
pub fn press_keep_mail(tab: BrowserTab) {
  open_step(tab, "Differences")
  tab.click(keep_mail)
  open_step(tab, "Plan")
}

pub fn reopen_plan(tab: BrowserTab) {
  tab.reload()
  open_step(tab, "Plan")
}

// Opens a move of acme.example whose website and name servers change, and keeps its mail.
pub fn open_kept(old_lines: Str, new_lines: Str) -> BrowserTab {
  tab = open_move("{old_host} | {old_lines}", "{new_host} | {new_lines}", domain: "acme.example")
  tab.click(keep_mail)
  tab
}

// The settled list's table, without its TTLs and sources.
pub fn settled_list(tab: BrowserTab) -> List<Text> {
  open_step(tab, "Settled list")
  cells = tab.texts(css("tbody td"))
  List.filled_by(cells.size / 5, row => cells[row * 5..row * 5 + 3].join(" "))
}

// A browser puts a narrow space before AM and PM.
pub fn plainly_spaced(text: Str) -> Text { text.replace("\u{202f}", " ") }

// Presses a button that downloads just one file, and returns that file's text.
fn download(tab: BrowserTab, button: Str) -> Text {
  earlier = tab.downloads().size
  tab.click(button)
  [file] = tab.downloads()[earlier..] else panic("one file is downloaded")
  file.body.utf8_lossy()
}

pub fn downloaded_zone_file(tab: BrowserTab) -> Text {
  open_step(tab, "Settled list")
  download(tab, "Download the zone file")
}

// The calendar file, with its long lines unfolded.
pub fn downloaded_calendar(tab: BrowserTab) -> Text {
  download(tab, "Add to a calendar").replace("\r\n ", "")
}

pub fn copied_checklist(tab: BrowserTab) -> Text {
  tab.click("Copy as a checklist")
  plainly_spaced(tab.copied() else "")
}

// The checklist and the calendar, in which the plan's sentences can be looked for.
pub fn handouts(tab: BrowserTab) -> List<Text> {
  [copied_checklist(tab), downloaded_calendar(tab).replace(`\,`, ",")]
}

// The warnings that have these words, each of which has to be in both downloads too.
pub fn warnings_about(tab: BrowserTab, words: Str) -> List<Text> {
  warnings = tab.texts(css("main .alert.warning")).filter(warning => warning.contains(words))
  for handout in handouts(tab) {
    expect warnings.all(warning => handout.contains(warning))
    expect handout.contains(words) == not warnings.is_empty()
  }

  warnings
}

// `overdue` is the groundwork that's named as too late, and `unswitched` the records that are named
// as changed since the switch.
pub fn expect_held_back(tab: BrowserTab, overdue: [Text] = [], unswitched: [Text] = []) {
  expect schedule(tab) == [] and tab.count(css(".chart")) == 0
  expect ["Print", "Add to a calendar", "Copy as a checklist"].all(it => not tab.is_visible(it))
  expect tab.texts(css(".overdue li")) == overdue and tab.texts(css(".unswitched li")) == unswitched
  expect tab.count(css(".held-back li")) == overdue.size + unswitched.size
  expect tab.is_visible("Start from now") and tab.is_visible("Safety margin")
}

pub const load_again =
  "The settled list has changed since the start. Load it at the new host again before you switch."

pub fn reload_warnings(tab: BrowserTab) -> List<Text> { warnings_about(tab, "since the start") }
