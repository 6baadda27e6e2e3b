// Generated tables, with any columns in any order.
import ../helpers { domain }
import ./reader { Reading }

// Each column has two things that its cell could say.
table Column | heading: Str | usual: Str | other: Str {
  name       | "Name"       | "www"      | "shop"
  host       | "Host"       | "www"      | "mail"
  ttl        | "TTL"        | "60"       | "90"
  seconds    | "TTL (sec)"  | "60"       | "90"
  minutes    | "Ttl in min" | "60"       | "90"
  priority   | "Priority"   | "10"       | "20"
  weight     | "Weight"     | "5"        | "6"
  port       | "Port"       | "443"      | "993"
  service    | "Service"    | "_sip"     | "imap"
  protocol   | "Protocol"   | "tcp"      | "_udp"
  target     | "Points to"  | "a.test"   | "b.test"
  status     | "Status"     | "Active"   | "Disabled"
  unheaded   | ""           | "yes"      | "no"
}

table Row | value: Str  | numbers: Str {
  a       | "192.0.2.1" | ""
  txt     | "hello"     | ""
  mx      | "mail"      | "priority"
  srv     | "mail"      | "priority weight port"
}

fn Row.read(self, columns: [Column], altered: Int? = none) -> Reading {
  headings = columns.map(it => it.heading).join("\t").trim_end()
  cells = List.filled_by(columns.size, at => {
    if at == altered { columns[at].other } else { columns[at].usual }
  })

  reader.read("Type\tValue\t{headings}\n{@name}\t{@value}\t{cells.join("\t")}", domain())
}

test "each cell of a table has its say in the record, or else its column is named" (
  row: Row,
  before: List<Column>,
  after: List<Column>,
) {
  needed = Column.all.filter(it => it is :name or row.numbers.contains(it.name))
  columns = before.first_items(3) + needed + after.first_items(3)
  reading = row.read(columns)
  expect reading.errors.any(it => it.line == 1) == columns.has(:minutes)
  if not reading.errors.is_empty() { return }

  // The page only lists the first few notes.
  note = reading.notes.first()?.text else ""
  for at, column in columns {
    is_read = row.read(columns, altered: at).records != reading.records
    expect note.contains("column {at + 3}") == not is_read
    expect is_read or note.contains(column.heading)
  }
}

fn srv_name(service: Str, protocol: Str, name: Str) -> Text {
  text = "Type\tService\tProtocol\tName\tValue\nSRV\t{service}\t{protocol}\t{name}\t0 0 993 mail"
  reader.read(text, domain()).records[0].name.relative_to(domain())
}

test "an SRV row's name is its service, protocol and name together" {
  (service, protocol) = each(("_imaps", "_tcp"), ("imaps", "TCP"), ("_imaps._tcp", "-"))
  for top in ["@", "", "-", "example.com", "example.com."] {
    expect srv_name(service, protocol, top) == "_imaps._tcp"
  }

  for name in ["eu", "eu.example.com", "eu.example.com.", "_IMAPS._tcp.eu"] {
    expect srv_name(service, protocol, name) == "_imaps._tcp.eu"
  }
}

expect srv_name("", "", "_imaps._tcp") == "_imaps._tcp"

test "one note names the columns that aren't read, ahead of any others" {
  text = "Name\tType\tValue\tStatus\tPriority\tWeight\t\n"
    + "@\tCNAME\thost.example.net\t\t0\t-\t\n"
    + "www\tA\t192.0.2.1\t\t0\t70\tEdit"
  expect reader.read(text, domain()).notes[0].text
    == "These columns aren't read: “Status” (column 4), column 7, “Weight” (column 6) in A rows."
}
