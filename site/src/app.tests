import test_tabs { css, open_tab }
import ./views/driver { open_plan, open_step }

with test_tabs

test "every step fits a phone" {
  tab = open_plan()
  tab.resize(360, 740)
  for step in Step.all {
    open_step(tab, step.label)
    expect not tab.overflows_horizontally(css("html"))
  }
}

test "nothing that's pressed or typed breaks the page" {
  set_time_limit(120s)
  tab = open_plan()
  open_step(tab, each("Differences", "Plan", "All answers"))
  tab.run_random_steps(40)
}

test "a save that can't be read gives way to the example" {
  tab = open_tab("/")
  tab.store(:local, "move", `{"schedule": {"start": -5}}`)
  tab.reload()
  expect tab.value("Domain") == "hartleys.example"
}
