// Generated plans in working hours, judged from their steps by someone with a calendar.
import time
import ./agenda { Entry }
import ./helpers { Line, accept_all, generated_zone }
import ./mail_moves { MailMove }
import ./move/plan
import ./move/review { Review }
import ./move/settings { Settings }
import ./move/timing { moment_of }
import ./timetables { Timetable, hour, steps_of, working }

data Office { hours_ahead: Int, start: Int }

fn Office.is_open(self, at: Int) -> Bool {
  shown = moment_of(at + @hours_ahead * hour)
  time.date(shown).weekday() <= 5 and 9 <= time.time_of_day(shown).hour < 17
}

fn Office.opens(self, from: Int) -> Int {
  var at = from
  while not @is_open(at) { at = (at / hour + 1) * hour }
  at
}

fn Office.takes(self, due: Int) -> Int {
  if due == @start { due } else { @opens(due) }
}

fn time_of(steps: [Entry], title: Str) -> Int? {
  steps.first_where(step => step.title.starts_with(title))?.at
}

// What a step switches off, in the words that its check uses.
fn going(step: Entry) -> List<Text> {
  if step.title == "Close the old DNS service" { return ["the old DNS service"] }
  step.items.map(item => "{item.cut(',').0}")
}

fn expect_put_off(review: Review, timetable: Timetable, hours_ahead: Int) {
  settings = Settings { ..timetable.settings(), hours: working(hours_ahead) }
  made = plan.make(review, settings) else return
  (steps, office) = (agenda.entries(made, review), Office { hours_ahead, start: settings.start })
  for step in steps {
    is_as_set = if step.phase is :switch {
      settings.switch is not none
    } else {
      step.at == settings.start
    }

    expect is_as_set or office.is_open(step.at)
    expect step.at <= plan.horizon(review.old_zone, settings)
  }

  switch = time_of(steps, "Switch") else panic("there's always one")
  usual = steps_at_any_hour(review, settings)
  usual_switch = time_of(usual, "Switch") else panic("there's always one")
  expect (made.lead_up.reason is :working_hours) == (switch != usual_switch)
  if settings.switch is not none {
    expect switch == usual_switch
  } else if time_of(usual, "Change the MX") is some(due) and office.takes(due) != due {
    expect time_of(steps, "Change the MX") == office.takes(due)
    expect office.opens(usual_switch)
      <= switch
      <= office.opens(max(usual_switch, office.takes(due) + settings.short_ttl))
  } else {
    expect switch == office.opens(usual_switch)
  }

  from_switch = steps_at_any_hour(review, Settings { ..settings, switch })
  expect_after_switch(steps, from_switch, office, settings.margin)
}

fn steps_at_any_hour(review: Review, settings: Settings) -> List<Entry> {
  steps_of(review, Settings { ..settings, hours: :anytime })
}

// `usual` are the steps that would follow the same switch at any hour.
fn expect_after_switch(steps: [Entry], usual: [Entry], office: Office, margin: Int) {
  last_check = office.takes(time_of(usual, "Check that") else panic("there's always one"))
  expect time_of(steps, "Check that") == last_check

  var checks = Map<Int, Int>()
  for due in usual.filter(step => step.phase is :retire) {
    own_check = office.takes(due.at - margin)
    var expected = office.takes(due.at)
    while expected < last_check and expected < own_check + margin {
      expected = office.opens(expected + 60)
    }

    for what in going(due) {
      expect steps.first_where(it => it.phase is :retire and going(it).has(what))?.at == expected
    }

    if expected < last_check {
      checks[expected] = max(own_check, checks.get(expected) else 0)
    }
  }

  expect steps.filter(it => it.title == "Check before switching off").map(it => it.at)
    == checks.values().sorted()
}

test "each step is in working hours, and waits no longer than it has to" (
  old_lines: List<Line>,
  new_lines: List<Line>,
  timetable: Timetable,
  hours_ahead: i8,
) {
  review = accept_all(generated_zone(old_lines), generated_zone(new_lines))
  expect_put_off(review, timetable, hours_ahead)
}

test "so it is while the mail is kept" (
  moves: [MailMove; 4],
  timetable: Timetable,
  hours_ahead: i8,
) {
  for move in moves { expect_put_off(move.review(), timetable, hours_ahead) }
}
