// Steps that the page's tests share.
import test_tabs { BrowserTab, css, open_tab }

pub fn open_step(tab: BrowserTab, label: Str) { tab.click(css(".step-name", text: label)) }

// Opens the page with these lists, which have a "|" between their lines.
pub fn open_move(old_lines: Str, new_lines: Str, domain: Str = "x.example") -> BrowserTab {
  tab = open_tab("/")
  tab.resize(1280, 4000)
  tab.type("Domain", domain)
  tab.type("Old host's records", old_lines.replace(" | ", "\n"))
  tab.type("New host's records", new_lines.replace(" | ", "\n"))
  open_step(tab, "Differences")
  tab
}

// The window is tall so that every difference is drawn.
pub fn open_example() -> BrowserTab {
  tab = open_tab("/")
  tab.resize(1280, 4000)
  open_step(tab, "Differences")
  tab
}

// Decides the example as its technician would: the sites move, and the mail stays where it is.
pub fn settle_example(tab: BrowserTab) {
  tab.click("Copy all 3")
  tab.click("Copy the old record: support.hartleys.example")
  tab.click("All 4 are intended")
  tab.click("Keep both: hartleys.example TXT")
}

pub fn open_plan() -> BrowserTab {
  tab = open_example()
  settle_example(tab)
  open_step(tab, "Plan")
  tab
}
