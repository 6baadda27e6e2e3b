// Every name's answers at the old host and in the settled list, and a way to ask about any other.
import fields
import extra/data_table { DataTable }
import ../dns/name { Name }
import ../move/changes
import ../move/survey { Finding, Verdict }
import ../reading/values { Context }
import ../session
import ../wording
import ./flags { Flags }
import ./route { Comparison }

data Row { name: Text, topic: Text, before: Text, after: Text, verdict: Text }
pub Row is fields.Fields

pub view Answers() {
  var typed = ""
  live domain = session.comparison.settled.domain

  fn look_up(name: Str) {
    @typed = name
    Window.focus("lookup")
  }

  <Flags zone={session.comparison.settled} label="Flags in the settled list"/>
  <section class="sheet stack">
    <label>
      "Look up any name, even one that neither list has"
      <input
        id="lookup"
        class="mono"
        placeholder="www"
        autocapitalize="none"
        spellcheck="false"
        value={edit @typed}
      />
    </label>
    if name_in(@domain, @typed.trim()) is some(name) {
      <Lookup name={name}/>
    } else if not @typed.is_blank() {
      <p class="muted">"That isn't a name in {@domain.text()}."</p>
    }
  </section>
  <div class="sheet"><AnswerTable on.choose={look_up(value)}/></div>
}

view Lookup(name: Name) {
  (from, to) = (session.comparison.old_zone, session.comparison.settled)
  findings = survey.about(name, changes.topics_to_ask(from, to), session.comparison)

  if findings.is_empty() {
    <p class="muted">"Neither host has any answer for {name.text()}."</p>
  }
  for index, finding in findings key index {
    <div class="lookup">
      <p>
        <b class="mono">{name.text()}</b>
        " {wording.topic_label(finding.topic)}: {if finding.verdict is :same { "the same" } else { "differs" }}"
      </p>
      <Comparison from={from} to={to} name={name} topic={finding.topic} to_label="Settled list"/>
    </div>
  }
}

fn name_in(domain: Name, spelling: Str) -> Name? {
  found = Context { origin: domain, style: :panel }.owner(spelling) catch _ { return none }
  if found.is_within(domain) { found } else { none }
}

view AnswerTable(on.choose: Text) {
  live rows = survey.all(session.comparison).map(finding => row_for(finding))
  live columns = [
    data_table.column("name", "Name", cell_class: "mono"),
    data_table.column("topic", "Asked for", filter: true),
    data_table.column("before", "Old host", cell_class: "mono wrap"),
    data_table.column("after", "Settled list", cell_class: "mono wrap"),
    data_table.column("verdict", "Verdict", filter: true),
  ]
  live table = data_table.table(@rows, row => "{row.name} {row.topic}", @columns)

  <DataTable table={@table} label="All answers">
    view cell(row, field) {
      match field {
        "name" => <button class="link" on.click={on.choose(row.name)}>{row.name}</button>
        "verdict" => <span
          class="badge"
          class.warning={row.verdict == Verdict.open.label}
          class.primary={row.verdict == Verdict.intended.label}
        >
          {row.verdict}
        </span>
        else => "{@table.cell_text(row, field)}"
      }
    }
  </DataTable>
}

fn row_for(finding: Finding) -> Row {
  Row {
    name: finding.name.relative_to(session.comparison.settled.domain),
    topic: wording.topic_label(finding.topic),
    before: wording.outcome_text(finding.before),
    after: wording.outcome_text(finding.after),
    verdict: finding.verdict.label,
  }
}
