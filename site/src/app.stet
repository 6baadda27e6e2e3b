import icons { Icon }
import widgets/dialog
import widgets/tabs
import widgets/toasts
import ./session
import ./steps { Step }
import ./views/answers { Answers }
import ./views/differences { Differences }
import ./views/masthead { Masthead }
import ./views/moving_plan { MovingPlan }
import ./views/records { Records }
import ./views/settled { Settled }

view Page() {
  <div class="page">
    <Masthead/>
    <tabs.Tabs
      id="steps"
      aria-label="Steps"
      items={Step.all}
      selected={steps.current}
      on.select={steps.go_to(value)}
    >
      view label(step) { <StepLabel step={step}/> }
    </tabs.Tabs>
    <main>
      <tabs.Panel id="steps">
        if steps.current is :records { <Records/> } else { <Results/> }
      </tabs.Panel>
    </main>
    <dialog.ConfirmDialog/>
    <toasts.ToastList/>
  </div>
}

view StepLabel(step: Step) {
  <span class="step-name">{step.label}</span>
  if step is :differences and session.can_compare and session.comparison.open_count() > 0 {
    " "
    <span class="badge warning">{session.comparison.open_count()}</span>
  }
}

// The steps that need something to compare.
view Results() {
  if not session.can_compare {
    <div class="empty">
      <Icon name={icons.clipboard_paste}/>
      <h2>"There's nothing to compare yet"</h2>
      <p>"Enter the domain, and paste the old host's records."</p>
      <button class="primary" on.click={steps.go_to(:records)}>"Go to the records"</button>
    </div>
    return
  }

  if session.unread_count > 0 {
    <p class="alert danger">
      "{session.unread_count.with_noun("line", "lines")} of the records couldn't be read, so these answers may be wrong."
    </p>
  }
  match steps.current {
    :records => {}
    :differences => <Differences/>
    :settled => <Settled/>
    :plan => <MovingPlan/>
    :answers => <Answers/>
  }
}
