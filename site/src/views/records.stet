// The first step, where the two lists are pasted.
import icons { Icon }
import uploads
import extra/code_view { CodeField, Mark }
import widgets/dialog
import widgets/toasts
import ../job { Side }
import ../reading/reader { Reading, Remark }
import ../reading/values
import ../session
import ../steps
import ./flags { Flags }
import ./forecast { Forecast }

// A zone of this size would have some twenty thousand records.
const max_file_bytes = 1_000_000

pub view Records() {
  if session.can_compare {
    <Summary/>
  } else {
    <Welcome/>
  }
  <div class="lists">
    <ListEditor side={:leaving}/>
    <ListEditor side={:arriving}/>
  </div>
}

view Welcome() {
  <hgroup class="welcome">
    if session.domain is not none {
      <h2>"Paste each host's records"</h2>
    } else if session.current.domain.is_blank() {
      <h2>"Enter the domain, and paste each host's records"</h2>
    } else {
      <h2>"Enter just the domain, as in example.com"</h2>
    }
    <p>"They stay in this browser, and nothing is sent anywhere."</p>
  </hgroup>
}

view Summary() {
  live open_count = session.comparison.open_count()

  <section class="summary">
    <header>
      <hgroup>
        <h2>"If you switched now"</h2>
        if session.current.is_sample() {
          <p>
            "This is an example: a bakery whose website and mail share a server. Choose New move to paste your own."
          </p>
        }
      </hgroup>
      <button class="primary" on.click={steps.go_to(:differences)}>
        if @open_count > 0 {
          "Decide {@open_count.with_noun("difference", "differences")}"
        } else {
          "Continue"
        }
        <Icon name={icons.arrow_right}/>
      </button>
    </header>
    <Forecast/>
  </section>
}

view ListEditor(side: Side) {
  live saved = session.current.list(side)
  live reading = session.reading(side)
  live is_read = session.domain is not none
  var text = session.current.list(side).text

  // The field edits a var of its own, which is kept in step with the saved text in both directions.
  task save {
    restart on @text

    if @text != @saved.text { session.set_text(side, @text) }
  }

  task load {
    restart on @saved.text

    @text = @saved.text
  }

  <section class="list-editor side-{side.name}" aria-label={side.title}>
    <header>
      <h2>{side.title}</h2>
      if @is_read {
        <span class="muted count">{@reading.records.size.with_noun("record", "records")}</span>
      }
      <StylePicker side={side} guessed={@reading.style}/>
      <uploads.FileButton
        class="ghost small"
        aria-label="Open a file as the {side.noun}"
        multiple={false}
        on.files={for file in value { open_file(side, file) }}
      >
        <Icon name={icons.folder_open}/>
        "Open"
      </uploads.FileButton>
    </header>
    <uploads.DropZone on.files={if value.first() is some(file) { open_file(side, file) }}>
      <CodeField
        aria-label="{side.title}'s records"
        placeholder="Paste a zone file, a table from\na control panel, or lines such as\n\n@    3600  MX  10 mail\nmail 3600  A   192.0.2.1"
        value={edit @text}
        marks={if @is_read { error_marks(@text, @reading) } else { [] }}
      />
    </uploads.DropZone>
    if @is_read {
      <Remarks remarks={@reading.errors} is_error={true}/>
      <Flags zone={session.zone_at(side)} label="Flags in the {side.noun}"/>
      <Remarks remarks={@reading.notes} is_error={false}/>
    }
  </section>
}

view StylePicker(side: Side, guessed: values.Style) {
  live chosen = session.current.list(side).style

  <select
    aria-label="How to read the {side.noun}"
    value={@chosen}
    on.change={session.set_style(side, value)}
  >
    <option value="">
      if @chosen is not none or session.current.list(side).text.is_blank() {
        "Detect the format"
      } else if guessed is :zone_file {
        "Detected: zone file"
      } else {
        "Detected: panel's list"
      }
    </option>
    <option value="zone_file">"Zone file (a.b is in the domain)"</option>
    <option value="panel">"Panel's list (a.b is complete)"</option>
  </select>
}

const max_remarks = 8

view Remarks(remarks: [Remark], is_error: Bool) {
  if not remarks.is_empty() {
    <ul class="remarks" class.errors={is_error}>
      for index, remark in remarks.first_items(max_remarks) key index {
        <li><b>"Line {remark.line}: "</b>{remark.text}</li>
      }
      if remarks.size > max_remarks { <li>"And {remarks.size - max_remarks} more."</li> }
    </ul>
  }
}

fn error_marks(text: Str, reading: Reading) -> List<Mark> {
  lines = text.lines()
  reading.errors.filter_map(error => Mark {
    line: error.line,
    start: 0,
    end: (try lines.get(error.line - 1)).size,
  })
}

action open_file(side: Side, file: File) {
  queue if running

  contents = if Files.size(file) <= max_file_bytes { await Files.read_text(file) } else { none }
  text = contents else return toasts.show("That isn't a text file of 1 MB or less.", kind: :error)
  is_empty = session.current.list(side).text.is_blank() or session.current.is_sample()
  if is_empty
      or await dialog.confirm("Replace the {side.noun} with this file?", accept: "Replace") {
    session.set_text(side, text)
  }
}
