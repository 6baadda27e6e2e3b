// The second step, where each difference is decided.
import icons { Icon }
import widgets/toasts
import ../move/areas { Area }
import ../move/comparing { Choice, Difference }
import ../move/copying { Subject }
import ../move/impact
import ../move/mail/keeping
import ../session
import ../steps
import ./difference_card { DifferenceCard }
import ./flags { Flags }
import ./forecast { Forecast }

pub view Differences() {
  live by_area =
    session.comparison.differences.group_by(it => impact.area_of(it.subject, session.comparison))

  <div class="differences">
    <aside>
      <Progress/>
      <Forecast/>
      <Flags zone={session.comparison.settled} label="Flags in the settled list"/>
    </aside>
    <div>
      if keeping.is_offered(session.comparison.old_zone) { <KeepMail/> }
      for area in Area.all {
        if @by_area.get(area) is some(differences) {
          <Group area={area} differences={differences}/>
        }
      }
      if @by_area.is_empty() {
        <div class="empty">
          <Icon name={icons.equal}/>
          <h2>"Both hosts give the same answers"</h2>
          <p>"Order, spelling, TTLs and the hosts' own name servers don't count as differences."</p>
        </div>
      }
      if session.is_ready_to_plan { <footer><Onward/></footer> }
    </div>
  </div>
}

view KeepMail() {
  live is_on = session.comparison.keeps_mail()

  <section class="keep-mail sheet" aria-label="Keeping the mail">
    <button aria-pressed={@is_on} on.click={session.keep_mail(not @is_on)}>
      <Icon name={if @is_on { icons.mail_check } else { icons.mail }}/>"Keep the mail where it is"
    </button>
    <p class="muted">
      if @is_on {
        "The mail stays on its old servers, whatever else moves. Press again to take that back."
      } else {
        "If only the website is moving, this settles the differences that the mail depends on."
      }
    </p>
  </section>
}

view Progress() {
  live total = session.comparison.differences.size
  live decided = @total - session.comparison.open_count()

  if @total > 0 {
    <div class="progress">
      <h2 role="status">"{@decided} of {@total} settled"</h2>
      <progress aria-label="Differences settled" value={@decided} max={@total}></progress>
    </div>
  }
}

view Onward() {
  <button on.click={steps.go_to(:settled)}>"See the settled list"</button>
  <button class="primary" on.click={steps.go_to(:plan)}>
    "See the plan" <Icon name={icons.arrow_right}/>
  </button>
}

view Group(area: Area, differences: [Difference]) {
  live open = differences.filter(it => it.status is :open and not it.is_fixed).map(it => it.subject)

  <section class="group" aria-label={area.title}>
    <header>
      <hgroup><h2>{area.title}</h2><p>{area.hint}</p></hgroup>
      if @open.size > 1 {
        <div class="row">
          // A change to the mail is the one that goes unnoticed, so each is accepted by itself.
          if area is not :mail {
            <button class="small" on.click={decide_all(@open, :intended)}>
              "All {@open.size} are intended"
            </button>
          }
          <button class="small" on.click={decide_all(@open, :copied)}>
            "Copy all {@open.size}"
          </button>
        </div>
      }
    </header>
    for difference in differences key difference.subject row_height 220 {
      <DifferenceCard difference={difference}/>
    }
  </section>
}

action decide_all(subjects: List<Subject>, choice: Choice) {
  restart if running

  session.decide(subjects, choice)
  if await toasts.show_with_button("{subjects.size} differences decided.", "Undo") {
    session.decide(subjects, none)
  }
}
