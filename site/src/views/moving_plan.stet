// The last step: what to do, and when.
import icons { Icon }
import ../agenda { Entry, Phase }
import ../dns/name { Name }
import ../job { Schedule }
import ../move/groundwork { Groundwork, RecordSet }
import ../move/logbook { Hold }
import ../move/plan { Plan }
import ../move/timing { Time, seconds_of }
import ../session
import ../steps
import ../warnings
import ../wording { duration_text, mail_edit_text, mail_step_title }
import ./chart { PlanChart }
import ./clock
import ./flags { Flags }
import ./plan_settings { PlanSettings }
import ./sharing { Sharing }

const quarter_hour = 900

pub view MovingPlan() {
  // The start is saved when the plan is first seen, so that its times don't slide from day to day.
  task fix_start {
    run while session.is_ready_to_plan and session.current.schedule.start is none

    start_from_now()
  }

  <Flags zone={session.comparison.settled} label="Flags in the settled list"/>
  if session.moving_plan is some(shown) {
    <Ready shown={shown}/>
  } else if not session.is_ready_to_plan {
    <NotReady/>
  }
}

fn start_from_now() {
  start = Time.of((seconds_of(Clock.now()) / quarter_hour + 1) * quarter_hour)
  chosen = session.current.schedule
  is_to_come = (chosen.switch, start) is (some(switch), some(time)) and switch >= time
  session.set_start(Schedule {
    ..chosen,
    start,
    switch: if is_to_come { chosen.switch } else { none },
  })
}

view NotReady() {
  open_count = session.comparison.open_count()

  <div class="empty">
    <Icon name={icons.calendar_clock}/>
    <h2>"The plan comes once everything is settled"</h2>
    if session.unread_count > 0 {
      <p>
        "A line that wasn't read could be a server that's still needed. Mend it, or put ; before it."
      </p>
      <button class="primary" on.click={steps.go_to(:records)}>"Go to the records"</button>
    } else {
      <p>"{open_count.with_noun("difference is", "differences are")} still to decide."</p>
      <button class="primary" on.click={steps.go_to(:differences)}>"Go to the differences"</button>
    }
  </div>
}

view Ready(shown: Plan) {
  live entries = agenda.entries(shown, session.comparison)
  live length = (@entries.last()?.at else shown.complete) - shown.past.timing.start
  live has_steps = session.hold is none

  task remember {
    restart on session.current

    // A plan that's only drawn in a hidden tab has asked nobody for anything.
    while not Window.is_visible() { _ = await Window.next_frame() }
    session.note_shown()
  }

  if session.hold is some(hold) {
    <HeldBack hold={hold} domain={shown.past.zone.domain}/>
  } else {
    <header class="row">
      <hgroup>
        <h2>"The plan for {shown.past.zone.domain.text()}"</h2>
        <p>
          "It takes {duration_text(@length)}. If you start or switch late, enter the real time, and the rest will follow."
        </p>
      </hgroup>
      <Sharing shown={shown}/>
    </header>
    <LateNotice shown={shown}/>
  }
  for warning in session.plan_warnings {
    <p class="alert warning">{warning}</p>
  }
  if @has_steps { <PlanChart shown={shown}/> }
  <div class="plan">
    <PlanSettings shown={shown}/>
    <div class="stack">
      <Survivors shown={shown}/>
      if @has_steps {
        <ol class="agenda sheet" aria-label="Things to do">
          for index, entry in @entries key index { <AgendaItem entry={entry}/> }
        </ol>
      }
    </div>
  </div>
}

view HeldBack(hold: Hold, domain: Name) {
  <section class="held-back sheet stack" role="status">
    <h2>"The plan for {domain.text()} is held back"</h2>
    if not hold.unswitched.is_empty() {
      <p>"Its switch has passed, so no step has made your later changes at either host."</p>
      <div class="unswitched">
        <b>"These settled records have changed since the switch was last shown:"</b>
        <RecordSets sets={hold.unswitched} domain={domain}/>
      </div>
    }
    if hold.overdue is some(overdue) {
      <Overdue overdue={overdue} domain={domain}/>
    } else {
      <p>"Set the switch to when you'll make these changes, start again, or undo them."</p>
    }
    <div><button class="primary" on.click={start_from_now()}>"Start from now"</button></div>
  </section>
}

view Overdue(overdue: Groundwork, domain: Name) {
  <div class="overdue stack">
    <p>
      "Its start has passed, and its times would now count on work that you weren't asked to do then."
    </p>
    if overdue.ds_of is not none {
      <p><b>"The DS record has to be removed at the registrar."</b></p>
    }
    for is_second, lines in overdue.mail.group_by(it => it.is_second) {
      <div>
        <b>"{mail_step_title(is_second)}:"</b>
        <ul class="mono">
          for index, line in lines key index { <li>{mail_edit_text(line, domain)}</li> }
        </ul>
      </div>
    }
    if not overdue.lowered.is_empty() {
      <div>
        <b>"These TTLs have to be lowered to {overdue.short_ttl}:"</b>
        <RecordSets sets={overdue.lowered} domain={domain}/>
      </div>
    }
    <p>
      "Start again, or undo the change. If you've already done this, set the start to when you did."
    </p>
  </div>
}

view RecordSets(sets: [RecordSet], domain: Name) {
  <ul class="mono">
    for index, set in sets key index {
      <li>"{set.name.relative_to(domain)} {set.kind.label()}"</li>
    }
  </ul>
}

view LateNotice(shown: Plan) {
  var now = Clock.now()

  task tick {
    loop {
      await sleep(1m)
      @now = Clock.now()
    }
  }

  if warnings.late_start(shown, seconds_of(@now)) is some(warning) {
    <p class="alert late">
      <span>
        "{warning} "
        <button class="link" on.click={start_from_now()}>"Start from now"</button>
      </span>
    </p>
  }
}

view Survivors(shown: Plan) {
  if not shown.survivors.is_empty() {
    <section class="survivors">
      <h3>"Don't switch these off"</h3>
      <ul>
        for index, usage in shown.survivors key index { <li>{agenda.survivor_text(usage)}</li> }
      </ul>
    </section>
  }
}

view AgendaItem(entry: Entry) {
  <li class="entry {entry.phase.name}">
    <div class="when">
      <b>{clock.time_text(entry.at)}</b>
      <small>{clock.day_text(entry.at)}</small>
      <small>{clock.offset_text(entry.at)}</small>
    </div>
    <span class="marker"><PhaseIcon phase={entry.phase}/></span>
    <div class="what">
      <h3>{entry.title}</h3>
      <p>{entry.detail}</p>
      if not entry.items.is_empty() {
        <ul>
          for index, item in entry.items key index { <li>{item}</li> }
        </ul>
      }
    </div>
  </li>
}

view PhaseIcon(phase: Phase) {
  match phase {
    :prepare => <Icon name={icons.package_open}/>
    :switch => <Icon name={icons.truck}/>
    :check => <Icon name={icons.check}/>
    :retire => <Icon name={icons.power}/>
  }
}
