// The settled records, as a table to type into a panel or as a zone file to import.
import browser
import fields
import icons { Icon }
import extra/code_view { Code }
import extra/data_table { DataTable }
import ../dns/record { Record }
import ../move/listing { Source }
import ../session
import ../steps
import ../wording
import ./flags { Flags }

data Row { name: Text, kind: Text, ttl: Int, value: Text, source: Text }
pub Row is fields.Fields

pub view Settled() {
  var is_file = false
  live domain = session.comparison.settled.domain
  live file_name = "{@domain.text()}.zone"
  live file_text = listing.zone_file(@domain, session.settled_records, warnings())

  if session.comparison.open_count() > 0 {
    <p class="alert warning">
      <span>
        "This is a draft, with {undecided_text()}. "
        <button class="link" on.click={steps.go_to(:differences)}>"Go to the differences"</button>
      </span>
    </p>
  }
  <Flags zone={session.comparison.settled} label="Flags in the settled list"/>
  <header class="row">
    <hgroup>
      <h2>"The settled list"</h2>
      <p>"The new host's records, with the old ones that you copied across."</p>
    </hgroup>
    <div class="segmented end" role="group" aria-label="Show as">
      <button aria-pressed={not @is_file} on.click={@is_file = false}>"Table"</button>
      <button aria-pressed={@is_file} on.click={@is_file = true}>"Zone file"</button>
    </div>
    <button class="primary" on.click={Files.download(File([@file_text], @file_name))}>
      <Icon name={icons.download}/>"Download the zone file"
    </button>
  </header>
  if @is_file {
    <Code text={@file_text} title={@file_name}/>
  } else {
    <div class="sheet"><RecordTable records={session.settled_records}/></div>
  }
}

fn undecided_text() -> Text {
  "{session.comparison.open_count().with_noun("difference", "differences")} still to decide"
}

// The file leaves the page, so it carries the page's warnings with it.
fn warnings() -> List<Text> {
  var lines = List<Text>()
  if session.comparison.open_count() > 0 { lines.push("DRAFT: {undecided_text()}.") }
  if session.unread_count > 0 {
    lines.push("DRAFT: some pasted lines couldn't be read, and are left out.")
  }

  lines + wording.hazard_lines(session.comparison.settled)
}

view RecordTable(records: [Record]) {
  live rows = records.map(record => row_for(record))
  live columns = [
    data_table.column("name", "Name", cell_class: "mono"),
    data_table.column("kind", "Type", filter: true),
    data_table.column("value", "Value", cell_class: "mono wrap"),
    data_table.column("ttl", "TTL"),
    data_table.column("source", "Source", filter: true),
  ]
  live table = data_table.table(@rows, row => "{row.name} {row.kind} {row.value}", @columns)

  <DataTable table={@table} label="Settled records">
    view cell(row, field) {
      match field {
        "source" => <span class="badge" class.warning={row.source == Source.old_list.label}>
          {row.source}
        </span>
        "ttl" => "{row.ttl}"
        else => "{@table.cell_text(row, field)}"
      }
    }
  </DataTable>
}

fn row_for(record: Record) -> Row {
  Row {
    name: record.name.relative_to(session.comparison.settled.domain),
    kind: record.value.kind.label(),
    ttl: record.ttl,
    value: record.value.written(),
    source: listing.source_of(record, session.comparison).label,
  }
}
