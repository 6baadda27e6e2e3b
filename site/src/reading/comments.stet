// Where a comment starts. No other file knows the marks that can start one.

// `between_words` is where a line's next word would start. A # is no comment within a word or a
// text that has no quotes, which is `in_text`, and so is a line that may yet turn out to have one.
// A cell may have a spreadsheet's "#REF!", and a CAA record's issuer may have "; account=7".
pub table Place | takes_semicolon: Bool | takes_hash: Bool | needs_space: Bool {
  between_words | true                  | true             | false
  in_text       | true                  | false            | false
  in_cell       | true                  | true             | true
  in_issuer     | false                 | true             | true
}

const marks = ascii_set(";#")

// Whether a comment starts at this byte, which isn't within quotes.
pub fn starts_at(text: Str, at: Int, place: Place) -> Bool {
  is_mark = (text[at] == ';' and place.takes_semicolon) or (text[at] == '#' and place.takes_hash)
  is_mark and (not place.needs_space or (at > 0 and text[at - 1].is_space()))
}

// The text up to its comment. This knows nothing of quotes, so split a value into words instead.
pub fn before(text: Str, place: Place) -> Str {
  var from = 0
  while text.bytes[from..].find_in(marks) is some(offset) {
    if starts_at(text, from + offset, place) { return text[..from + offset] }
    from += offset + 1
  }

  text
}

// Whether the line has anything but spaces and a comment.
pub fn has_content(line: Str) -> Bool {
  not line.is_blank() and not starts_at(line.trim_start(), 0, :between_words)
}

test before {
  "a#b #c;d ;e", :in_text   => "a#b #c"
  "a#b;c ;d #e", :in_cell   => "a#b;c "
  "#REF! #a", :in_cell      => "#REF! "
  "a#b;c ;d #e", :in_issuer => "a#b;c ;d "
}

expect not has_content(each("", " \t", "; a", "  #a")) and has_content("a ; b")
