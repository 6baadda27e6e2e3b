// Reads a pasted list of records. A line that can't be read is reported, and the rest still are.
import ../dns/name { Name }
import ../dns/record { Record, Ttl, Value }
import ./comments
import ./durations
import ./entries { Entry }
import ./statements { Gatherer }
import ./tables { Columns }
import ./values { Context, Style }
import ./words { Statement, Unreadable, Word, refuse }

// What a record's TTL is taken to be when the list doesn't say, unless it has a longer one.
pub const assumed_ttl = 86_400

pub data Remark { line: Size, text: Text }

// An error is a line that was left out. A note is about one that may not mean what its author did.
pub data Reading {
  style: Style,
  records: List<Record> = [],
  errors: List<Remark> = [],
  notes: List<Remark> = [],
  is_signed: Bool = false,
  // The line and the position in `records` of each whose target is only presumed to be complete.
  undotted: List<(Size, Size)> = [],
}

pub fn read(text: Str, domain: Name, style: Style? = none) -> Reading {
  lines = clean_lines(text)
  chosen = style else guess_style(lines.filter(line => comments.has_content(line)))
  var reader = Reader {
    domain,
    context: Context { origin: domain, style: chosen },
    reading: Reading { style: chosen },
  }

  for index, line in lines {
    number = index + 1
    start = reader.gatherer.unfinished?.line else number
    reader.read_line(number, line) catch Unreadable(error) {
      reader.reading.errors.push(Remark { line: start, text: error.reason })
    }
  }

  reader.finish()
}

// Text that's copied from a web page often has a byte order mark or non-breaking spaces.
fn clean_lines(text: Str) -> List<Text> {
  lines = text.trim_prefix("\u{feff}").lines().map(line => line.replace("\u{a0}", " "))
  margin = margin_of(lines.filter(line => comments.has_content(line)))
  lines.map(line => "{line.trim_prefix(margin)}")
}

// A list from an email or a ticket may be indented as a whole. If its first line has no name, the
// indentation is what says so.
fn margin_of(lines: [Text]) -> Text {
  first = lines.first() else return ""
  margin = first.trim_suffix(first.trim_start())
  lacks_owner = first.words().list().first() is some(word) and entries.is_ttl_or_class(word)
  if lacks_owner or lines.any(line => not line.starts_with(margin)) { "" } else { margin }
}

// Only a zone file has directives, or an SOA record in a line of its own.
fn guess_style(lines: [Text]) -> Style {
  if lines.any(line => Columns.from_line(line) is not none) { return :panel }
  if lines.any(line => line.starts_with("$") or is_soa(line)) { :zone_file } else { :panel }
}

fn is_soa(line: Str) -> Bool {
  entry = entries.from_words(words.split_line(line), has_owner: true) catch _ { return false }
  entry.type_word.lower_ascii() == "soa"
}

// Returns the domain that a zone file says it's for. An $ORIGIN below a record may be a subdomain.
pub fn guess_domain(text: Str) -> Name? {
  var is_below_record = false
  for line in clean_lines(text).filter(it => comments.has_content(it)) {
    [first, second, ..] = comments.before(line, :in_text).words().list() else continue
    if not first.starts_with("$") { is_below_record = true }
    spelling = if first.lower_ascii() == "$origin" and not is_below_record {
      second
    } else if is_soa(line) {
      first
    } else {
      ""
    }

    if name.parse_complete(spelling) is some(found) and found.labels.size > 1 { return found }
  }

  none
}

type Reader {
  domain: Name,
  context: Context,
  reading: Reading,
  gatherer: Gatherer = Gatherer(),
  columns: Columns? = none,
  default_ttl: Ttl? = none,
  last_owner: Name? = none,
  // The line and the position in `reading.records` of each record that has no TTL.
  without_ttl: List<(Size, Size)> = [],
  // The columns of a table that aren't read, each with the line where that was first seen.
  unread_columns: Map<Text, Size> = Map(),
}

fn Reader.read_line(edit self, number: Size, line: Str) {
  if not comments.has_content(line) { return }
  if Columns.from_line(line) is some(columns) {
    @columns = columns
    columns.refuse_unknown_ttl()
    @leave_out(number, columns.never_read())
  } else if @columns?.entry(line) is some(entry) {
    @add(number, entry)
    @leave_out(number, @columns?.unread_in(line) else [])
  } else {
    @read_statement(@gatherer.add(number, line, @context) else return)
  }
}

fn Reader.leave_out(edit self, line: Size, columns: [Text]) {
  for column in columns { _ = @unread_columns.get_or_insert(column, line) }
}

fn Reader.read_statement(edit self, statement: Statement) {
  if statement.words[0].text.starts_with("$") { return @obey(statement.words) }
  @add(statement.line, entries.from_statement(statement, @context))
}

fn Reader.obey(edit self, directive: [Word]) {
  argument = directive.get(1)?.text else ""
  match directive[0].text.upper_ascii() {
    "$ORIGIN" => {
      // The first $ORIGIN of a file often lacks its last dot.
      @context.origin = Context { ..@context, style: :panel }.owner(argument)
    }
    "$TTL" => @default_ttl = durations.parse(argument) else refuse("“{argument}” isn't a TTL.")
    else => refuse("{directive[0].text} isn't followed here. Paste the records that it stands for.")
  }
}

fn Reader.add(edit self, line: Size, entry: Entry) {
  owner = @owner_of(entry)
  if entry.is_for_signing(is_at_top: owner == @domain) {
    @reading.is_signed = true
    return
  }

  var value = @context.value(entry.kind(), entry.words)
  if not owner.is_within(@domain) { refuse("{owner.text()} isn't in {@domain.text()}.") }
  if value.kind is :txt { value.strings = values.separate_strings(owner, entry.words) }
  if value.kind is :cname and owner == @domain {
    value.kind = :alias
    @note(line, "A CNAME can't stand at the top of a domain, so this is read as an ALIAS.")
  }

  ttl = entry.ttl else @default_ttl
  if ttl is none { @without_ttl.push((line, @reading.records.size)) }
  if @context.style is :panel and not entry.words.any(word => word.text.ends_with(".")) {
    @reading.undotted.push((line, @reading.records.size))
  }

  name = if value.kind is :soa { @domain } else { owner }
  @note_missing_dot(line, name)
  if value.target is some(target) { @note_missing_dot(line, target) }
  @reading.records.push(Record { name, value, ttl: ttl else assumed_ttl })
}

fn Reader.owner_of(edit self, entry: Entry) -> Name {
  // If this name can't be read, the lines under it mustn't go to the one before.
  previous = @last_owner.take()
  owner = match entry.owner {
    some(spelling) => @context.owner(spelling)
    none => previous else refuse("This line is indented, but has no name above it to belong to.")
  }

  @last_owner = owner
  owner
}

const common_endings: List<Text> = ["com", "net", "org", "io"]

// A name such as mail.example.net.example.com nearly always comes from a dot that was left off.
fn Reader.note_missing_dot(edit self, line: Size, found: Name) {
  [ending, _, ..] = (found.labels.strip_prefix(@domain.labels) else return) else return
  if common_endings.has(ending) or @domain.labels.first() == ending {
    @note(line, "This reads as {found.text()}. Is a dot missing from the end of the name?")
  }
}

fn Reader.note(edit self, line: Size, text: Str) { @reading.notes.push(Remark { line, text }) }

// A list may have lost a name's records and still point at it, so the other list is asked too.
pub fn Reading.beside(self, other: Reading, domain: Name) -> Reading {
  var reading = self
  reading.complete_short_targets(owners(other.records), domain, "the other list")
  reading
}

fn owners(records: [Record]) -> Set<Name> { Set.of(records.map(record => copy record.name)) }

// In a panel's list, "mail.eu" could be a complete name or a short one. It's short if it's among
// the names that are known from `source`.
fn Reading.complete_short_targets(edit self, known: Set<Name>, domain: Name, source: Str) {
  for (line, position) in copy @undotted {
    target = @records[position].value.target else continue
    own = Name { labels: domain.labels + target.labels }
    if not target.is_within(domain) and known.has(own) {
      text = "This is read as {own.text()}, which {source} has. End it with a dot if it isn't."
      @notes.push(Remark { line, text })
      @records[position].value.target = own
    }
  }
}

fn Reader.finish(edit self) -> Reading {
  @reading.complete_short_targets(owners(@reading.records), @domain, "the list")
  if @gatherer.unfinished?.line is some(line) {
    @reading.errors.push(Remark { line, text: "A bracket is opened here and never closed." })
  }

  if @without_ttl.first() is some((line, _)) {
    longest = @reading.records.map(longest_ttl_in).max() else assumed_ttl
    for (_, position) in @without_ttl { @reading.records[position].ttl = longest }
    count = @without_ttl.size.with_noun("record has", "records have")
    @note(line, "{count} no TTL, so {longest} seconds is assumed, to be safe.")
  }

  // This note goes first, since the page only lists a few.
  if @unread_columns.values().min() is some(line) {
    subject = if @unread_columns.size == 1 { "This column isn't" } else { "These columns aren't" }
    text = "{subject} read: {@unread_columns.keys().join(", ")}."
    @reading.notes.insert(0, Remark { line, text })
  }

  @reading
}

// A zone file that has no $TTL may take its default from the SOA record's last number.
fn longest_ttl_in(record: Record) -> Ttl {
  if record.value.kind is not :soa { return record.ttl }
  max(record.ttl, Ttl.of(record.value.numbers[4]) else panic("it was read as a TTL"))
}
