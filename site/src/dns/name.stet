// Domain names. Every spelling of a name is read into the same value, so the rest of the page can
// compare names with `==`.
import json { Json }
import unicode
import ./escapes
import ./punycode

const max_label_bytes = 63
const max_name_bytes = 253

// The labels run from the top down, so www.example.com is ["com", "example", "www"], and a sorted
// list has each name just before those under it.
pub data Name { labels: List<Text> }
pub Name is Ordered
pub Name is Json

pub fn root() -> Name { Name { labels: [] } }

// Reads a name as a zone file has it: "@" is the origin, a name that ends in a dot is complete, and
// any other is under the origin.
pub fn parse(typed: Str, origin: Name) -> Name? {
  spelling = plain_spelling(typed)
  if spelling == "@" { return origin }
  if spelling == "." { return root() }

  var parts = escapes.split_at_dots(spelling)
  is_complete = parts.size > 1 and parts.last() == ""
  if is_complete { parts.pop() }

  var name = if is_complete { root() } else { origin }
  for _, part in reverse parts { name.labels.push(try read_label(part)) }
  if name.labels.sum(label => label.size + 1) > max_name_bytes + 1 { return none }
  name
}

// Reads a name that's complete, whether or not it ends in a dot.
pub fn parse_complete(spelling: Str) -> Name? {
  if plain_spelling(spelling) == "@" { none } else { parse(spelling, root()) }
}

// Browsers read wide letters and dots as plain ones, and skip all that's invisible but the joiners.
pub fn plain_spelling(typed: Str) -> Text {
  if typed.bytes.all(byte => byte < 128) { return typed }
  var kept = ""
  for char in typed.chars {
    is_joiner = char is '\u{200c}' | '\u{200d}'
    if is_joiner or not unicode.is_default_ignorable(char) { kept.push_char(char) }
  }

  unicode.nfkc(kept).replace("。", ".")
}

const plain = ascii_set_where(c => c is 'a'..='z' | '0'..='9' | '-' | '_' | '*' | '/')
const allowed = ascii_set_where(c => c is 'a'..='z' | 'A'..='Z' | '0'..='9' | '-' | '_' | '*' | '/')

fn read_label(spelling: Str) -> Text? {
  // Punctuation that nobody escaped is far more likely to be a slip than a name.
  has_slip = spelling.bytes.any(byte => byte < 128 and not allowed.has(byte))
  if has_slip and not spelling.has('\\') { return none }

  bytes = (try escapes.decode(to_ascii(spelling))).lower_ascii()
  if not (1 <= bytes.size <= max_label_bytes) { return none }
  escapes.encode(bytes, byte => plain.has(byte))
}

fn to_ascii(label: Str) -> Text {
  if label.bytes.all(byte => byte < 128) { return label }
  "xn--" + punycode.encode(unicode.nfc(unicode.lower_simple(label)))
}

// A name is within itself, too.
pub fn Name.is_within(self, domain: Name) -> Bool { @labels.starts_with(domain.labels) }

pub fn Name.is_wildcard(self) -> Bool { @labels.last() == "*" }

// An address such as 192.0.2.1 can be written where a name goes, but no server answers for it.
pub fn Name.is_address(self) -> Bool {
  @labels.size == 4 and @labels.all(label => label.bytes.all(byte => byte.is_digit()))
}

pub fn Name.wildcard_below(self) -> Name { Name { labels: @labels + ["*"] } }

// Returns the name that's made of this one's top `depth` labels.
pub fn Name.ancestor(self, depth: Size) -> Name { Name { labels: @labels.first_items(depth) } }

// The name as people write it, with no dot at the end.
pub fn Name.text(self) -> Text {
  if @labels.is_empty() { "." } else { @labels.reversed().join(".") }
}

// The name as a zone file writes it in full, with a dot at the end.
pub fn Name.dotted(self) -> Text { @labels.reversed().join(".") + "." }

// The shortest spelling in a zone file for `origin`.
pub fn Name.relative_to(self, origin: Name) -> Text {
  own = @labels.strip_prefix(origin.labels) else return @dotted()
  if own.is_empty() { "@" } else { own.reversed().join(".") }
}
