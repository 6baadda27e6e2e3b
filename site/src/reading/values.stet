// Reads what a record says, so that two spellings of the same value come out equal.
import addr
import ../dns/escapes
import ../dns/name { Name }
import ../dns/record { Kind, Value, cut_to_fit, printable }
import ./durations
import ./words { Word, refuse }

// How to read a name that doesn't end in a dot. A zone file adds the origin to every such name. A
// control panel's list shows most names in full, and just leaves the last dot off.
pub type Style = zone_file | panel

pub data Context { origin: Name, style: Style }

// Reads the name that a record is for.
pub fn Context.owner(self, spelling: Str) -> Name {
  if @style is :panel and name.parse_complete(spelling) is some(complete) {
    if complete.is_within(@origin) { return complete }
  }

  name.parse(spelling, @origin) else refuse("“{spelling}” isn't a name.")
}

// Reads a name that a record leads to.
fn Context.target(self, spelling: Str) -> Name {
  has_dot = escapes.split_at_dots(name.plain_spelling(spelling)).size > 1
  is_complete = @style is :panel and has_dot
  found = if is_complete { name.parse_complete(spelling) } else { name.parse(spelling, @origin) }
  found else refuse("“{spelling}” isn't a name.")
}

// How many numbers a kind's value starts with, and an example to show when one can't be read.
table shape(kind: Kind) -> (Size, Str) {
  :a                              => (0, "192.0.2.1")
  :aaaa                           => (0, "2001:db8::1")
  :ns or :alias or :cname or :ptr => (0, "host.example.net.")
  :mx                             => (1, "10 mail.example.net.")
  :txt or :spf                    => (0, `"some text"`)
  :srv                            => (3, "0 5 443 host.example.net.")
  :caa                            => (1, `0 issue "ca.example"`)
  :https or :svcb                 => (1, "1 . alpn=h2")
  :naptr                          => (2, `10 0 "s" "SIP+D2U" "" _sip._udp.example.net.`)
  :tlsa or :ds                    => (3, "3 1 1 0c72ac70")
  :sshfp                          => (2, "4 2 0c72ac70")
  :uri                            => (2, `10 1 "https://example.net/"`)
  :hinfo                          => (0, `"CPU" "system"`)
  :loc                            => (0, "52 22 N 4 53 E 0m")
  :soa                            => (0, "ns.example.net. admin.example.net. 1 2h 1h 2w 1h")
}

pub fn Context.value(self, kind: Kind, words: [Word]) -> Value {
  (number_count, example) = shape(kind)
  numbers = words.first_items(number_count).filter_map(word => small_number(word.text))
  if numbers.size == number_count and words.size > number_count {
    if @with_rest(Value { kind, numbers }, words[number_count..]) is some(value) { return value }
  }

  refuse("The value of this {kind.label()} record should look like: {example}")
}

fn small_number(text: Str) -> Int? { Int(try u16.of(try text.parse_digits(10))) }

// Adds the words that follow a value's leading numbers.
fn Context.with_rest(self, start: Value, rest: [Word]) -> Value? {
  match (start.kind, rest) {
    (:a | :aaaa, [word]) => Value { ..start, text: try address(start.kind, word.text) }
    (:ns | :alias | :cname | :ptr | :mx | :srv, [word]) => Value {
      ..start,
      target: @target(word.text),
    }
    (:txt | :spf, _) => Value { ..start, text: tidy_policy(try joined(rest)) }
    (:caa, [tag, text]) => Value { ..start, text: try authorization(tag, text) }
    (:https | :svcb, [word, ..]) => Value {
      ..start,
      target: @target(word.text),
      text: parameters(rest[1..]),
    }
    (:naptr, [_, _, _, word]) => Value {
      ..start,
      target: @target(word.text),
      text: try each_quoted(rest[..3]),
    }
    (:tlsa | :ds | :sshfp, _) => Value { ..start, text: (try joined(rest)).lower_ascii() }
    (:uri | :hinfo, _) => Value { ..start, text: try each_quoted(rest) }
    (:loc, _) => Value { ..start, text: rest.map(word => word.text).join(" ") }
    (:soa, [server, mailbox, _, _, _, _, _]) => Value {
      kind: :soa,
      numbers: try timers(rest[2..]),
      target: @target(server.text),
      text: @target(mailbox.text).dotted(),
    }
    else => none
  }
}

fn address(kind: Kind, text: Str) -> Text? {
  parsed = try addr.parse(text)
  if (parsed is :v4(_)) == (kind is :a) { "{parsed}" } else { none }
}

// At a service's name, each string of a TXT record is a setting of its own (RFC 6763). Returns
// those strings, if there are several.
pub fn separate_strings(owner: Name, words: [Word]) -> List<Text> {
  if not owner.labels.any(label => label is "_tcp" | "_udp") { return [] }
  strings = words.flat_map(word => cut_to_fit(joined([word]) else panic("it was read as a value")))
  if strings.size > 1 { strings } else { [] }
}

// Where any other text is cut into strings makes no difference to those who read it.
fn joined(words: [Word]) -> Text? {
  var text = ""
  for word in words { text.add(printable(try escapes.decode(word.text))) }
  text
}

fn each_quoted(words: [Word]) -> Text? {
  var strings = List<Text>()
  for word in words { strings.push("\"{try joined([word])}\"") }
  strings.join(" ")
}

// An SPF policy is a list of names and addresses, whose case and spacing mean nothing. A text with
// a space in front isn't a policy at all.
fn tidy_policy(text: Str) -> Text {
  if text.cut(' ').0.lower_ascii() != "v=spf1" { return text }
  text.words().list().map(term => tidy_term(term)).join(" ")
}

// Case does matter in a macro. A last dot may follow a name, but anywhere else it voids the policy.
fn tidy_term(term: Str) -> Text {
  if term.has('%') { return term }
  lower = term.lower_ascii()
  (start, range) = lower.cut('/')
  has_name =
    (start.has(':') or start.has('=')) and not start.contains("ip4:") and not start.contains("ip6:")
  if not has_name { return lower }
  start.trim_suffix(".") + (range.map(it => "/{it}") else "")
}

fn authorization(tag: Word, text: Word) -> Text? {
  property = (try joined([tag])).lower_ascii()
  var value = try joined([text])
  if property is "issue" | "issuewild" {
    (issuer, _) = value.cut(';')
    value = issuer.lower_ascii() + value[issuer.size..]
  }

  "{property} \"{value}\""
}

// An HTTPS record's parameters may come in any order, with or without quotes.
fn parameters(words: [Word]) -> Text {
  var pairs = List<Text>()
  for word in words {
    if word.is_quoted and edit pairs.last() is some(pair) {
      pair.add(word.text)
    } else {
      pairs.push(word.text)
    }
  }

  pairs.map(pair => tidy_hints(pair)).sorted().join(" ")
}

// So may the addresses in a hint, each in any of its spellings.
fn tidy_hints(pair: Str) -> Text {
  (key, some(addresses)) = pair.cut('=') else return pair
  if key is not "ipv4hint" | "ipv6hint" { return pair }
  tidied = addresses.split(',').list().map(text => "{addr.parse(text) else return "{text}"}")
  "{key}={tidied.sorted().join(",")}"
}

// An SOA record's serial number, and then its four durations.
fn timers(words: [Word]) -> List<Int>? {
  var numbers: List<Int> = [try words[0].text.parse_digits(10)]
  for word in words[1..] { numbers.push(try durations.parse(word.text)) }
  numbers
}
