// Generated tables, with any columns in any order.
import ../helpers { domain }
import ./reader { Reading }

// Each column has two things that its cell could say.
table Column | heading: Str | usual: Str | other: Str {
  name       | "Name"       | "www"      | "shop"
  host       | "Host"       | "www"      | "mail"
  ttl        | "TTL"        | "60"       | "90"
  seconds    | "TTL (sec)"  | "60"       | "90"
  minutes    | "Ttl in min" | "60"       | "90"
  priority   | "Priority"   | "10"       | "20"
  weight     | "Weight"     | "5"        | "6"
  port       | "Port"       | "443"      | "993"
  service    | "Service"    | "_sip"     | "imap"
  protocol   | "Protocol"   | "tcp"      | "_udp"
  target     | "Points to"  | "a.test"   | "b.test"
  status     | "Status"     | "Active"   | "Disabled"
  unheaded   | ""           | "yes"      | "no"
}

table Row | value: Str  | numbers: Str {
  a       | "192.0.2.1" | ""
  txt     | "hello"     | ""
  mx      | "mail"      | "priority"
  srv     | "mail"      | "priority weight port"
}

fn Row.read(self, columns: [Column], altered: Int? = none) -> Reading {
  headings = columns.map(it => it.heading).join("\t").trim_end()
  cells = List.filled_by(columns.size, at => {
    if at == altered { columns[at].other } else { columns[at].usual }
  })

  reader.read("Type\tValue\t{headings}\n{@name}\t{@value}\t{cells.join("\t")}", domain())
}

test "each cell of a table has its say in the record, or else its column is named" (
  row: Row,
  before: List<Column>,
  after: List<Column>,
) {
  needed = Column.all.filter(it => it is :name or row.numbers.contains(it.name))
  columns = before.first_items(3) + needed + after.first_items(3)
  reading = row.read(columns)
  expect reading.errors.any(it => it.line == 1) == columns.has(:minutes)
  if not reading.errors.is_empty() { return }

  // The page only lists the first few notes.
  note = reading.notes.first()?.text else ""
  for at, column in columns {
    is_read = row.read(columns, altered: at).records != reading.records
    expect note.contains("column {at + 3}") == not is_read
    expect is_read or note.contains(column.heading)
  }
}
