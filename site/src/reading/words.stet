// Splits pasted text into statements, and those into words.

// A word keeps its backslashes, and loses its quotes.
pub data Word { text: Text, is_quoted: Bool = false }

// `line` is where the statement starts, counting from 1.
pub data Statement { line: Size, is_indented: Bool, words: List<Word> }

// Says why some text couldn't be read, in a sentence for the person who pasted it.
pub data Unreadable { reason: Text }

pub fn refuse(reason: Str) -> never { fail Unreadable { reason } }

// Returns the words of one line, up to any comment. Each bracket is a word of its own. A word that
// starts with # starts a comment, unless those before it have begun a text that has no quotes.
pub fn split_line(line: Str, is_in_bare_text: fn([Word]) -> Bool = has_no_text) -> List<Word> {
  var words = List<Word>(), at = 0
  while at < line.size and line[at] != ';' {
    if line[at] == '#' and not is_in_bare_text(words) { break }
    start = at
    if line[at].is_space() {
      at += 1
    } else if line[at] is '(' | ')' {
      at += 1
      words.push(Word { text: line[start..at] })
    } else if line[at] == '"' {
      at = find_unescaped(line, start + 1, byte => byte == '"') + 1
      if at > line.size { refuse("A quote is opened here and never closed.") }
      words.push(Word { text: line[start + 1..at - 1], is_quoted: true })
    } else {
      at = find_unescaped(line, start, byte => byte.is_space() or byte is ';' | '"' | '(' | ')')
      words.push(Word { text: line[start..at] })
    }
  }

  words
}

pub fn has_no_text(_: [Word]) -> Bool { false }

// For text that isn't split into words, a comment starts at one of these that follows a space.
pub fn before_comment(text: Str, openers: Str) -> Str {
  for at in 1..text.size {
    if openers.has(text[at]) and text[at - 1].is_space() { return text[..at].trim_end() }
  }

  text
}

// Returns the line's size if there's no such byte.
fn find_unescaped(line: Str, from: Int, is_wanted: fn(u8) -> Bool) -> Int {
  var at = from
  while at < line.size and not is_wanted(line[at]) {
    at += if line[at] == '\\' { 2 } else { 1 }
  }

  min(at, line.size)
}

const opening = Word { text: "(" }
const closing = Word { text: ")" }

// Gathers lines into statements. One goes on past the end of its line while a bracket is open.
pub type Gatherer { pub readonly unfinished: Statement? = none, depth: Int = 0 }

pub fn Gatherer.new() -> Gatherer { Gatherer {} }

// Returns the statement that this line finishes, if any. A failure drops the unfinished one.
pub fn Gatherer.add(
  edit self,
  number: Size,
  line: Str,
  is_bare_text: fn(Statement) -> Bool,
) -> Statement? {
  is_indented = line.get(0)?.is_space() == true
  var statement = @unfinished.take() else Statement { line: number, is_indented, words: [] }
  var depth = replace(edit @depth, 0)
  words = split_line(line, is_in_bare_text: before => {
    earlier = statement.words + before.filter(word => word != opening and word != closing)
    before.last() != opening and is_bare_text(Statement { ..statement, words: earlier })
  })

  for word in take words {
    if word == opening {
      depth += 1
    } else if word == closing {
      if depth == 0 { refuse("A bracket is closed here that was never opened.") }
      depth -= 1
    } else {
      statement.words.push(word)
    }
  }

  if depth == 0 {
    return if statement.words.is_empty() { none } else { statement }
  }

  @unfinished = statement
  @depth = depth
  none
}

fn texts(line: Str) -> List<Text> { split_line(line).map(word => word.text) }

expect texts(`@	TXT "a; b""c \" d" ; a comment`) == ["@", "TXT", "a; b", `c \" d`]
expect texts(`a\;b (c)`) == [`a\;b`, "(", "c", ")"]
expect texts(`@ TXT "open`) fails Unreadable { .. }

test "brackets carry a statement over several lines" {
  var gatherer = Gatherer()
  expect gatherer.add(4, "@ SOA ( a ; first", _ => false) is none
  statement = gatherer.add(5, `  ")" )`, _ => false) else panic("the bracket was closed")
  expect statement.line == 4 and not statement.is_indented
  expect statement.words.map(word => word.text) == ["@", "SOA", "a", ")"]
}
