fn domain() -> Name { Name { labels: ["com", "example"] } }

fn read_in_full(spelling: Str) -> Text? { parse(spelling, domain())?.dotted() }

test "every spelling of a name reads as the same name" {
  spelling = each("www", "WWW", "www.example.com.", "wWw.Example.COM.", `\119ww`, `\087\ww`)
  expect parse(spelling, domain()) == Name { labels: ["com", "example", "www"] }
}

test "an accented name is the same as its ASCII spelling" {
  spelling = each("café", "CAFÉ", "cafe\u{301}", "XN--CAF-DMA")
  expect read_in_full(spelling) == "xn--caf-dma.example.com."
}

test "wide letters and dots, and the invisible breaks in a panel's long names, spell the same name" {
  spelling = each("ｍａｉｌ.eu", "mail．eu", "mail。eu", "mail.\u{200b}eu", "ma\u{ad}il.eu\u{200e}")
  expect read_in_full(spelling) == "mail.eu.example.com."
}

test "a joiner is part of a name, as is a letter that has no simple capital" {
  expect read_in_full("می\u{200c}خواهم") != read_in_full("میخواهم")
  expect read_in_full("straße") == "xn--strae-oqa.example.com."
}

expect read_in_full("@") == "example.com."
expect read_in_full(".") == "."
expect read_in_full(`\052`) == "4.example.com."
expect read_in_full(`\042`) == "*.example.com."
expect read_in_full(`jo\.smith`) == `jo\046smith.example.com.`
expect read_in_full("example.com") == "example.com.example.com."

test "what isn't a name is refused" {
  spelling = each("", "a..b", ".a", "a b", "http://a", "a,b", `a\`, `a\25`, `a\256`)
  expect read_in_full(spelling) is none
}

test "a label has at most 63 bytes, and a name 253" {
  expect read_in_full("a".repeat(63)) is not none
  expect read_in_full("a".repeat(64)) is none
  expect parse_complete("a.".repeat(126) + "a") is not none
  expect parse_complete("a.".repeat(126) + "ab") is none
}

test "a name is within a domain only by whole labels" {
  expect domain().is_within(domain())
  expect parse_complete("a.b.example.com")?.is_within(domain()) == true
  expect parse_complete("badexample.com")?.is_within(domain()) == false
}

test "a name reads back from each way of writing it" (spelling: Text) {
  name = parse(spelling, domain()) else return
  expect parse(name.dotted(), domain()) == name
  expect parse(name.relative_to(domain()), domain()) == name
  expect parse(name.dotted().upper_ascii(), domain()) == name
}
