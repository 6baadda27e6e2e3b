// The plan as text for a ticket, and as a calendar file (RFC 5545).
import time
import ./agenda { Entry }
import ./move/timing { moment_of }

// `cautions` are what must be known at every step, such as which servers have to stay on.
pub data Handout { domain: Text, entries: List<Entry>, cautions: List<Text> }

pub fn Handout.text(self, time_text: fn(Int) -> Text) -> Text {
  var parts: List<Text> = ["Moving plan for {@domain}"]
  if not @cautions.is_empty() {
    parts.push(@cautions.map(caution => "! {caution}").join("\n"))
  }

  for entry in @entries {
    parts.push("{time_text(entry.at)}\n[ ] {entry.title}\n{body(entry)}")
  }

  parts.join("\n\n") + "\n"
}

fn body(entry: Entry) -> Text {
  ([copy entry.detail] + entry.items.map(item => "- {item}")).join("\n")
}

// An event's id has the time that the file was made, so that a later file never half replaces it.
pub fn Handout.calendar(self, now: Int) -> Text {
  cautions = @cautions.map(caution => "\n\n{caution}").join("")
  var lines: List<Text> = [
    "BEGIN:VCALENDAR",
    "VERSION:2.0",
    "PRODID:-//Before the Domain Moves//EN",
  ]
  for index, entry in @entries {
    lines.append([
      "BEGIN:VEVENT",
      "UID:{now}-{index}@{escaped(@domain)}",
      "DTSTAMP:{stamp(now)}",
      "DTSTART:{stamp(entry.at)}",
      "DURATION:PT15M",
      "SUMMARY:{escaped("{entry.title} ({@domain})")}",
      "DESCRIPTION:{escaped(body(entry) + cautions)}",
      "END:VEVENT",
    ])
  }

  lines.push("END:VCALENDAR")
  lines.map(line => folded(line) + "\r\n").join("")
}

fn stamp(seconds: Int) -> Text {
  time.format(moment_of(seconds)).replace("-", "").replace(":", "").replace(".000", "")
}

fn escaped(text: Str) -> Text {
  text.replace(`\`, `\\`).replace(";", `\;`).replace(",", `\,`).replace("\n", `\n`)
}

// A line has at most 75 bytes, and goes on in lines that start with a space.
fn folded(line: Str) -> Text {
  var pieces = List<Text>(), rest = line
  while not rest.is_empty() {
    piece = rest.first_bytes(74)
    pieces.push(piece)
    rest = rest[piece.size..]
  }

  pieces.join("\r\n ")
}

expect stamp(1_803_892_500) == "20270301T091500Z"
expect escaped("a, b; c\\\nd") == `a\, b\; c\\\nd`

test "a folded line is short, and unfolds to what it was" (words: Text) {
  line = words.replace("\r", "").repeat(9)
  expect folded(line).split_text("\r\n").all(piece => piece.size <= 75)
  expect folded(line).replace("\r\n ", "") == line
}
