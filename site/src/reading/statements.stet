// Gathers lines into statements. One goes on past the end of its line while a bracket is open.
import ../dns/name
import ./unquoted
import ./values { Context }
import ./words { Statement, closing, opening, refuse }

pub type Gatherer { pub readonly unfinished: Statement? = none, depth: Int = 0 }

pub fn Gatherer.new() -> Gatherer { Gatherer {} }

// Returns the statement that this line finishes, if any. A failure drops the unfinished one.
pub fn Gatherer.add(edit self, number: Size, line: Str, context: Context) -> Statement? {
  is_indented = line.get(0)?.is_space() == true
  var statement = @unfinished.take() else Statement { line: number, is_indented, words: [] }
  var depth = replace(edit @depth, 0)
  found = unquoted.split_line(line, statement, is_first_line: depth == 0, context: context)
  for word in take found {
    if word == opening {
      depth += 1
    } else if word == closing {
      if depth == 0 { refuse("A bracket is closed here that was never opened.") }
      depth -= 1
    } else {
      statement.words.push(word)
    }
  }

  if depth == 0 {
    return if statement.words.is_empty() { none } else { statement }
  }

  @unfinished = statement
  @depth = depth
  none
}

test "brackets carry a statement over several lines" {
  context = Context { origin: name.root(), style: :zone_file }
  var gatherer = Gatherer()
  expect gatherer.add(4, "@ SOA ( a ; first", context) is none
  statement = gatherer.add(5, `  ")" )`, context) else panic("the bracket was closed")
  expect statement.line == 4 and not statement.is_indented
  expect statement.words.map(word => word.text) == ["@", "SOA", "a", ")"]
}
