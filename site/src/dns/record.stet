// A DNS record, in the one form that all of its spellings are read into.
import json { Json }
import ./escapes
import ./name { Name }

// A TTL is how many seconds an answer may be remembered. RFC 2181 sets its limit.
pub type Ttl = Int where 0 <= it <= 2_147_483_647

// An `alias` is a host's own ALIAS or ANAME record, which borrows only its target's addresses.
pub type Kind =
  | soa
  | ns
  | a
  | aaaa
  | alias
  | cname
  | mx
  | txt
  | spf
  | srv
  | caa
  | https
  | svcb
  | ptr
  | naptr
  | tlsa
  | sshfp
  | ds
  | hinfo
  | loc
  | uri

pub fn Kind.label(self) -> Text { @name.upper_ascii() }

// What a record says. Most kinds are written in this order, as an MX is with "10 mail.example.com."
// and a CAA with `0 issue "ca.example"`.
pub data Value { kind: Kind, numbers: List<Int> = [], target: Name? = none, text: Text = "" }
pub Value is Json

pub data Record { name: Name, value: Value, ttl: Ttl }

// The most bytes that DNS carries in one string of a TXT record.
const max_string_bytes = 255

// Writes bytes as they're kept in a Value's text, and as they go between a zone file's quotes.
pub fn printable(bytes: [u8]) -> Text {
  escapes.encode(bytes, byte => byte is ' '..='~' and byte is not '"' | '\\')
}

// The value as a zone file has it.
pub fn Value.written(self) -> Text {
  numbers = @numbers.map(number => "{number}")
  target = @target?.dotted() else ""
  parts: List<Text> = match @kind {
    :txt | :spf => [quoted_strings(@text)]
    :soa => [target, @text] + numbers
    :naptr => numbers + [@text, target]
    else => numbers + [target, @text]
  }

  parts.filter(part => not part.is_empty()).join(" ")
}

fn quoted_strings(text: Str) -> Text {
  bytes = escapes.decode(text) else panic("a value's text always comes from `printable`")
  if bytes.is_empty() { return `""` }
  var strings = List<Text>()
  for chunk in bytes.chunks(max_string_bytes) { strings.push("\"{printable(chunk)}\"") }
  strings.join(" ")
}
