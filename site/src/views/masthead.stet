// The top of the page, which says what it's for and which domain is moving.
import icons { Icon }
import widgets/dialog
import ../job { Job }
import ../session
import ../steps

pub view Masthead() {
  live is_mistyped = session.domain is none and not session.current.domain.is_blank()

  <header class="masthead">
    <hgroup>
      <h1><Icon name={icons.signpost}/>"Before the Domain Moves"</h1>
      <p>
        "Compare two hosts by the answers they'd give, so the website moves and the email survives."
      </p>
    </hgroup>
    <div class="job">
      <label>
        "Domain"
        <input
          id="domain"
          autocapitalize="none"
          autocomplete="off"
          spellcheck="false"
          placeholder={session.domain?.text() else "example.com"}
          aria-invalid={@is_mistyped}
          value={session.current.domain}
          on.input={session.set_domain(value)}
        />
      </label>
      <button on.click={start_over(Job {})}><Icon name={icons.plus}/>"New move"</button>
      <button class="ghost" on.click={start_over(job.sample())}>"Example"</button>
    </div>
  </header>
}

action start_over(next: Job) {
  skip if running

  has_work = session.current != job.sample() and session.current != (Job {})
  detail = "The lists and decisions that are here now will be lost."
  if has_work
      and not await dialog.confirm(
        "Start over?",
        detail: detail,
        accept: "Start over",
        is_destructive: true,
      ) {
    return
  }

  session.replace_job(next)
  steps.go_to(:records)
}
