import test_tabs { css }
import ./driver { chart_ends, open_move, open_plan, open_step }

with test_tabs

test "each lane ends when the list of things to do says" {
  tab = open_plan()
  expect tab.texts(css(".lane .name")) == [
    "The settled answers", "203.0.113.40", "203.0.113.25", "The old name servers",
    "203.0.113.10", "hartleys.desk.example", "203.0.113.77",
  ]
  expect chart_ends(tab) == [
    "Mar 2, 10:15 AM", "Mar 2, 10:20 AM", "Mar 2, 10:20 AM", "Mar 4, 10:15 AM",
    "Stays on", "Stays on", "Stays on",
  ]
}

test "a server's bars are drawn to scale" {
  // It serves for 10 hours, lingers for 1 and has 1 of margin, and the chart is 13 hours wide.
  tab = open_move("@ 10h A 192.0.2.1", "@ A 192.0.2.2")
  tab.click("This is intended: x.example Address")
  open_step(tab, "Plan")
  tab.click("They stay the same")
  tab.type("Lower TTLs to", "1 h")
  expect tab.texts(css(".tick")) == ["−10 h", "−8 h", "−6 h", "−4 h", "−2 h", "Switch", "+2 h"]

  track = tab.bounding_box(css(".new .track"))
  hour = track.width / 13.0
  for (stretch, from, hours) in [
    ("serving", 0.0, 10.0), ("lingering", 10.0, 1.0), ("margin", 11.0, 1.0),
    ("arriving", 10.0, 1.0), ("settled", 11.0, 2.0),
  ] {
    bar = tab.bounding_box(css(".bar.{stretch}"))
    expect (bar.x - track.x - from * hour).abs() < 1.0 and (bar.width - hours * hour).abs() < 1.0
  }
}

test "a move that changes nothing still has a chart" {
  same = "@ NS ns.example | @ TXT hello"
  tab = open_move(same, same)
  open_step(tab, "Plan")
  expect tab.texts(css(".lane .name")) == ["The settled answers"]
}
