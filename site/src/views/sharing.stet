// The ways to take the plan away from the page.
import browser
import icons { Icon }
import widgets/toasts
import ../agenda
import ../handouts { Handout }
import ../move/plan { Plan }
import ../move/timing { seconds_of }
import ../session
import ../warnings
import ../wording
import ./clock

pub view Sharing(shown: Plan) {
  <div class="row end screen-only">
    <button class="ghost" on.click={Window.print()}><Icon name={icons.printer}/>"Print"</button>
    <button class="ghost" on.click={download_calendar(handout(shown))}>
      <Icon name={icons.calendar_plus}/>"Add to a calendar"
    </button>
    <button class="primary" on.click={copy_text(handout(shown))}>
      <Icon name={icons.clipboard_list}/>"Copy as a checklist"
    </button>
  </div>
}

fn handout(shown: Plan) -> Handout {
  late = warnings.late_start(shown, seconds_of(Clock.now()))
  Handout {
    domain: shown.past.zone.domain.text(),
    entries: agenda.entries(shown, session.comparison),
    cautions: wording.hazard_lines(session.comparison.settled)
      + [late].filter_map(warning => warning)
      + session.plan_warnings
      + shown.survivors.map(usage => "Don't switch off: {agenda.survivor_text(usage)}."),
  }
}

fn download_calendar(given: Handout) {
  Files.download(File([given.calendar(seconds_of(Clock.now()))], "{given.domain}.ics"))
}

action copy_text(given: Handout) {
  skip if running

  if await Clipboard.write(given.text(time => clock.full_text(time))) {
    toasts.show("The plan is on the clipboard.", kind: :success)
  } else {
    toasts.show("This browser wouldn't copy it. Try Print.", kind: :error)
  }
}
