// Finds the parts of a record in a row of a control panel's table, by the table's headings.
import ../dns/record { Kind, Ttl }
import ./comments
import ./entries { Entry, kind_named, parse_ttl }
import ./unquoted
import ./words { Word, refuse }

type Heading = owner | kind | value | ttl | priority | weight | port | service | protocol

table heading(text: Str) -> Heading? {
  "name" or "host" or "hostname" or "host name" or "record name" => :owner
  "type" or "record type" => :kind
  "value" or "data" or "content" or "points to" or "target" => :value
  "ttl" or "ttl (seconds)" or "ttl (sec)" or "ttl (s)" => :ttl
  "priority" or "prio"    => :priority
  "weight"                => :weight
  "port"                  => :port
  "service"               => :service
  "protocol"              => :protocol
  else                    => none
}

table is_read_for(column: Heading, kind: Kind?) -> Bool {
  :owner or :kind or :value or :ttl | _                       => true
  :priority or :weight or :port     | some(:mx) or some(:srv) => true
  :service or :protocol             | some(:srv)              => true
  _                                 | _                       => false
}

// The columns of a table that was copied from a panel or a spreadsheet, with tabs between them.
// `places` has the one that's read for each heading, which is the first if there are several.
pub type Columns { titles: List<Text>, places: Map<Heading, Int> }

// Returns none unless the line is a row of headings.
pub fn Columns.from_line(line: Str) -> Columns? {
  titles = line.split('\t').list().map(cell => "{comments.before(cell, :in_cell).trim()}")
  var places = Map<Heading, Int>()
  for at, title in titles {
    if heading(title.lower_ascii()) is some(it) and not places.has(it) { places[it] = at }
  }

  needed: List<Heading> = [:owner, :kind, :value]
  if needed.all(it => places.has(it)) { Columns { titles, places } } else { none }
}

// A TTL in some other unit could be far longer than it would be taken for.
pub fn Columns.refuse_unknown_ttl(self) {
  for title in @titles {
    if title.lower_ascii().contains("ttl") and heading(title.lower_ascii()) is none {
      refuse(
        "“{title}” isn't a heading that this page knows. Put TTLs under “TTL”, in seconds or as in 1h."
      )
    }
  }
}

// The columns whose headings are unknown, or say again what an earlier one does.
pub fn Columns.never_read(self) -> List<Text> {
  var found = List<Text>()
  for at, title in @titles {
    if not title.is_empty() and not @places.any((_, place) => place == at) {
      found.push("“{title}” (column {at + 1})")
    }
  }

  found
}

// The other columns in which this row has something that isn't read. A panel may fill those with 0.
pub fn Columns.unread_in(self, line: Str) -> List<Text> {
  cells = line.split('\t').list()
  type_word = @cell(cells, :kind)
  var found = List<Text>()
  for at, cell in cells {
    if (@titles.get(at) else "").is_empty() and not cell.is_blank() {
      found.push("column {at + 1}")
    }
  }

  for column, at in @places {
    if not is_read_for(column, kind_named(type_word)) and @cell(cells, column) is not "" | "0" {
      found.push("“{@titles[at]}” (column {at + 1}) in {type_word.upper_ascii()} rows")
    }
  }

  found
}

fn Columns.cell(self, cells: [Str], wanted: Heading) -> Text {
  at = @places.get(wanted) else return ""
  whole = cells.get(at) else ""
  text = (if wanted is :value { whole } else { comments.before(whole, :in_cell) }).trim()
  if text == "-" { "" } else { text }
}

pub fn Columns.entry(self, line: Str) -> Entry {
  cells = line.split('\t').list()
  type_word = @cell(cells, :kind)
  if type_word.is_empty() {
    refuse("This row has no type. Its cells need tabs between them.")
  }

  kind = kind_named(type_word)
  Entry {
    owner: @owner(cells, kind),
    ttl: @ttl(cells),
    type_word,
    words: @value_words(cells, kind),
  }
}

// A panel may show an SRV record's service and protocol apart from its name, or in it as well.
fn Columns.owner(self, cells: [Str], kind: Kind?) -> Text {
  name = @cell(cells, :owner)
  service = [Heading.service, :protocol]
    .filter(column => is_read_for(column, kind) and not @cell(cells, column).is_empty())
    .map(column => "_{@cell(cells, column).trim_prefix("_")}")
    .join(".")
  if name is "" | "@" {
    return if service.is_empty() { "@" } else { service }
  }

  is_whole = service.is_empty() or "{name}.".lower_ascii().starts_with("{service}.".lower_ascii())
  if is_whole { name } else { "{service}.{name}" }
}

fn Columns.ttl(self, cells: [Str]) -> Ttl? {
  text = @cell(cells, :ttl)
  if text.lower_ascii() is "" | "automatic" | "default" { return none }
  parse_ttl(text) else refuse("“{text}” isn't a TTL. Write it in seconds, or as in 1h.")
}

fn Columns.value_words(self, cells: [Str], kind: Kind?) -> List<Word> {
  value = @cell(cells, :value)
  if not is_read_for(:priority, kind) { return unquoted.split_cell(value, kind) }
  words.split_line(
    "{@cell(cells, :priority)} {@cell(cells, :weight)} {@cell(cells, :port)} {value}"
  )
}
