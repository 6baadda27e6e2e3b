// A DNS record, in the one form that all of its spellings are read into.
import addr
import json { Json }
import ./escapes
import ./name { Name }

// A TTL is how many seconds an answer may be remembered. RFC 2181 sets its limit.
pub type Ttl = Int where 0 <= it <= 2_147_483_647

// An `alias` is a host's own ALIAS or ANAME record, which borrows only its target's addresses.
pub type Kind =
  | soa
  | ns
  | a
  | aaaa
  | alias
  | cname
  | mx
  | txt
  | spf
  | srv
  | caa
  | https
  | svcb
  | ptr
  | naptr
  | tlsa
  | sshfp
  | ds
  | hinfo
  | loc
  | uri

pub fn Kind.label(self) -> Text { @name.upper_ascii() }

// What a record says. Most kinds are written in this order, as an MX is with "10 mail.example.com."
// and a CAA with `0 issue "ca.example"`.
pub data Value {
  kind: Kind,
  numbers: List<Int> = [],
  target: Name? = none,
  text: Text = "",
  // A TXT record's strings, if it has several and each has a meaning of its own.
  strings: List<Text> = [],
}

pub Value is Json

pub data Record { name: Name, value: Value, ttl: Ttl }
pub Record is Json

// The most bytes that DNS carries in one string of a TXT record.
const max_string_bytes = 255

// Writes bytes as they're kept in a Value's text, and as they go between a zone file's quotes.
pub fn printable(bytes: [u8]) -> Text {
  escapes.encode(bytes, byte => byte is ' '..='~' and byte is not '"' | '\\')
}

// The value as a zone file has it.
pub fn Value.written(self) -> Text {
  numbers = @numbers.map(number => "{number}")
  target = @target?.dotted() else ""
  parts: List<Text> = match @kind {
    :txt | :spf => @txt_strings().map(string => "\"{string}\"")
    :soa => [target, @text] + numbers
    :naptr => numbers + [@text, target]
    else => numbers + [target, @text]
  }

  parts.filter(part => not part.is_empty()).join(" ")
}

fn Value.txt_strings(self) -> List<Text> {
  if @strings.is_empty() { cut_to_fit(@text) } else { @strings }
}

// The strings that DNS needs to carry this text.
pub fn cut_to_fit(text: Str) -> List<Text> {
  bytes = escapes.decode(text) else panic("a value's text always comes from `printable`")
  if bytes.is_empty() { return [""] }
  var strings = List<Text>()
  for chunk in bytes.chunks(max_string_bytes) { strings.push(printable(chunk)) }
  strings
}

// Records go by name, then by kind, and then by what they say.
pub fn Record.is_before(self, other: Record) -> Bool {
  if @name != other.name { return @name < other.name }
  (mine, theirs) = (@value, other.value)
  if mine.kind != theirs.kind { return Int(mine.kind) < Int(theirs.kind) }
  if mine.numbers != theirs.numbers { return mine.numbers < theirs.numbers }
  if mine.target != theirs.target {
    first = mine.target else return true
    return theirs.target is some(second) and first < second
  }

  if mine.text != theirs.text { return mine.text < theirs.text }
  if mine.strings != theirs.strings { mine.strings < theirs.strings } else { @ttl < other.ttl }
}

// No two records tie, so any set of them has just one order.
pub proof fn order_is_total(a: Record, b: Record, c: Record) {
  claim (a.is_before(b) or b.is_before(a)) == (a != b)
  claim not (a.is_before(b) and b.is_before(a))
  claim if a.is_before(c) { a.is_before(b) or b.is_before(c) }
}

// What can be asked about a name. IPv4 and IPv6 addresses are one topic, since they should move
// together. An SPF policy is a topic apart from other TXT records, since it's about mail.
pub type Topic = address | mail | sender_policy | text | other(Kind)
pub Topic is Json

// Returns none for the kinds that only say where to ask, or that describe the host itself.
pub fn Value.topic(self) -> Topic? {
  match @kind {
    :soa | :ns | :cname => none
    :a | :aaaa | :alias => :address
    :mx => :mail
    :txt => if @text == "v=spf1" or @text.starts_with("v=spf1 ") { :sender_policy } else { :text }
    else => :other(@kind)
  }
}

// Returns the name that a question on this topic is sent on to, if this value is an alias.
pub fn Value.redirect(self, topic: Topic) -> Name? {
  if @kind is :cname or (@kind is :alias and topic is :address) { @target } else { none }
}

// The name that the value points at. A URI record has it in its text, where it's always complete.
pub fn Value.destination(self) -> Name? {
  claim if @kind is not :uri { result == @target }

  if @kind is not :uri { return @target }
  host = try host_in(@text)
  if addr.parse(host) is none { name.parse_complete(host) } else { none }
}

// A URI record may have an address in place of a name.
pub fn Value.uri_address(self) -> Text? {
  if @kind is :uri { "{try addr.parse(try host_in(@text))}" } else { none }
}

const host_ends = ascii_set("/?#")

// Takes a URI in quotes, such as "ftp://user@host:21/path". The url library would refuse one that
// clients put up with, such as one with a space in its path, and its server would then be retired.
fn host_in(quoted: Str) -> Text? {
  uri = (try escapes.decode(quoted.replace(`" "`, "").replace(`"`, ""))).utf8_lossy()
  authority = (try uri.cut_text("//").1).cut_in(host_ends).0
  host_and_port = authority.cut_last('@').1 else authority
  if host_and_port.strip_prefix("[") is some(bracketed) { return bracketed.cut(']').0 }
  host_and_port.cut(':').0.cut(';').0.trim().percent_decode()
}
