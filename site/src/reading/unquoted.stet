// How far a value runs if it has no quotes, and may have a ; or a # in it.
//
// - A panel shows a text as it is. It runs to the end of its line or cell, and is one string.
// - Any other text, as in a zone file or in brackets, is words up to a ;. A # doesn't end it.
// - A panel's CAA issuer keeps its parameters, which follow a ;.
import ../dns/record { Kind }
import ./comments
import ./entries
import ./values { Context }
import ./words { Scanner, Statement, Word, closing, opening }

// Returns the words of a line, up to any comment. `begun` has those of its statement's earlier
// lines.
pub fn split_line(
  line: Str,
  begun: Statement,
  is_first_line: Bool,
  context: Context,
) -> List<Word> {
  quoted = if is_first_line and context.style is :panel { with_quotes(line, context) } else { none }
  var scanner = Scanner { line: quoted else line }, found = List<Word>()
  while scanner.next(:in_text) is some(word) {
    could_be_comment = not word.is_quoted and comments.starts_at(word.text, 0, :between_words)
    if could_be_comment and not is_in_text(begun, found, context) { break }
    found.push(word)
  }

  found
}

// Returns the words of a table's cell, for a record of this kind, up to any comment.
pub fn split_cell(value: Str, kind: Kind?) -> List<Word> {
  if kind is some(:txt | :spf) and not value.starts_with("\"") { return [Word { text: value }] }
  words.split_line(if kind is some(:caa) { with_quoted_issuer(value) } else { value })
}

// Whether the next word would be part of a text that has no quotes. One that comes straight after
// an opening bracket isn't, since comments often do.
fn is_in_text(begun: Statement, in_line: [Word], context: Context) -> Bool {
  if in_line.last() == opening { return false }
  so_far = begun.words + in_line.filter(word => word != opening and word != closing)
  entry = entries.from_statement(Statement { ..begun, words: so_far }, context) catch _ {
    return false
  }

  entries.kind_named(entry.type_word) is some(:txt | :spf)
    and not entry.words.any(word => word.is_quoted)
}

// A panel's line as a zone file would have it, or none if that's as it stands.
fn with_quotes(line: Str, context: Context) -> Text? {
  named = with_quoted_value(line, has_owner: true)
  if not line[0].is_space() { return named }
  has_owner = entries.starts_with_owner(words.split_line(named else line), context) catch _ {
    false
  }

  if has_owner { named } else { with_quoted_value(line, has_owner: false) }
}

// The value is the last of `count` parts, after the name, the TTL, IN and the type, or some of
// them.
fn with_quoted_value(line: Str, has_owner: Bool) -> Text? {
  before_comment = comments.before(line, :in_text)
  for count in (if has_owner { 3 } else { 2 })..=5 {
    parts = line.words_n(count)
    if parts.size < count or before_comment.words().list().size < count { break }
    (type_word, text) = (parts[count - 2], parts[count - 1].trim())
    if entries.is_ttl_or_class(type_word) { continue }

    // "spf" is often a name too, so it's only taken for the type if a policy follows.
    is_policy = type_word.lower_ascii() == "spf" and text.lower_ascii().starts_with("v=spf1")
    is_text = is_policy or type_word.lower_ascii() == "txt"
    if is_text and text[0] is not '"' | '(' {
      return "{line.trim_end().trim_suffix(text)}\"{text.replace("\"", `\"`)}\""
    }

    // A comment has a space before it, and an issuer's parameters don't.
    if type_word.lower_ascii() == "caa" and before_comment.trim_end() == before_comment {
      return line.trim_end().trim_suffix(text) + with_quoted_issuer(text)
    }

    break
  }

  none
}

// Takes a CAA record's value, and quotes one such as "0 issue ca.example; account=7".
fn with_quoted_issuer(value: Str) -> Text {
  [flags, tag, issuer] = comments.before(value, :in_issuer).trim_end().words_n(3) else return value
  if issuer.has('"') or not issuer.has(';') { value } else { "{flags} {tag} \"{issuer}\"" }
}
