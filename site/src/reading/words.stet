// Splits a line into words.
import ./comments { Place }

// A word keeps its backslashes, and loses its quotes.
pub data Word { text: Text, is_quoted: Bool = false }

// Each bracket is a word of its own.
pub const opening = Word { text: "(" }
pub const closing = Word { text: ")" }

// The words of a record or a directive. `line` is where it starts, counting from 1.
pub data Statement { line: Size, is_indented: Bool, words: List<Word> }

// Says why some text couldn't be read, in a sentence for the person who pasted it.
pub data Unreadable { reason: Text }

pub fn refuse(reason: Str) -> never { fail Unreadable { reason } }

// Returns the words of one line, up to any comment.
pub fn split_line(line: Str) -> List<Word> {
  var scanner = Scanner { line }, words = List<Word>()
  while scanner.next(:between_words) is some(word) { words.push(word) }
  words
}

pub data Scanner { line: Str, at: Int = 0 }

// Returns none at the end of the line, or at what's a comment in this place.
pub fn Scanner.next(edit self, place: Place) -> Word? {
  line = @line
  while @at < line.size and line[@at].is_space() { @at += 1 }
  if @at == line.size or comments.starts_at(line, @at, place) { return none }

  start = @at
  if line[start] == '"' {
    @at = find_unescaped(line, start + 1, at => line[at] == '"') + 1
    if @at > line.size { refuse("A quote is opened here and never closed.") }
    return Word { text: line[start + 1..@at - 1], is_quoted: true }
  }

  @at = if line[start] is '(' | ')' {
    start + 1
  } else {
    find_unescaped(line, start, at => ends_word(line, at))
  }

  Word { text: line[start..@at] }
}

fn ends_word(line: Str, at: Int) -> Bool {
  line[at].is_space() or line[at] is '"' | '(' | ')' or comments.starts_at(line, at, :in_text)
}

// Returns the line's size if there's no such byte.
fn find_unescaped(line: Str, from: Int, is_wanted: fn(Int) -> Bool) -> Int {
  var at = from
  while at < line.size and not is_wanted(at) {
    at += if line[at] == '\\' { 2 } else { 1 }
  }

  min(at, line.size)
}

fn texts(line: Str) -> List<Text> { split_line(line).map(word => word.text) }

expect texts(`@	TXT "a; b""c \" d" ; a comment`) == ["@", "TXT", "a; b", `c \" d`]
expect texts(`a\;b (c)`) == [`a\;b`, "(", "c", ")"]
expect texts(`@ TXT "open`) fails Unreadable { .. }
