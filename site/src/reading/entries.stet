// Finds the parts of a record among the words of a line: its name, TTL, type and value.
import ../dns/record { Kind, Ttl }
import ./durations
import ./values { Context }
import ./words { Statement, Word, refuse }

// An entry with no owner belongs to the same name as the one before it.
pub data Entry { owner: Text?, ttl: Ttl?, type_word: Text, words: List<Word> }

// A host makes these for itself when it signs a zone, so they're never carried across.
const signing_types: List<Text> = [
  "rrsig", "nsec", "nsec3", "nsec3param", "dnskey", "cds", "cdnskey",
]

// The domain's own DS record is kept by the registry. A subdomain's is part of this zone.
pub fn Entry.is_for_signing(self, is_at_top: Bool) -> Bool {
  signing_types.has(@type_word.lower_ascii()) or (is_at_top and kind_named(@type_word) == :ds)
}

pub fn Entry.kind(self) -> Kind {
  kind_named(@type_word) else refuse("“{@type_word}” isn't a type of record that this page knows.")
}

pub fn kind_named(word: Str) -> Kind? {
  lower = word.lower_ascii()
  if lower == "aname" { :alias } else { Kind.from_name(lower) }
}

pub fn from_statement(statement: Statement, context: Context) -> Entry {
  // A list that isn't a zone file may be indented for no reason.
  inherits = statement.is_indented
    and (context.style is :zone_file or not starts_with_owner(statement.words, context))
  from_words(statement.words, has_owner: not inherits)
}

// Reads "[name] [TTL] [IN] TYPE value", where the TTL and IN may come in either order.
pub fn from_words(all: [Word], has_owner: Bool) -> Entry {
  owner: Text? = if has_owner { all.first()?.text } else { none }
  var ttl: Ttl? = none
  for at in (if has_owner { 1 } else { 0 })..all.size {
    text = all[at].text
    if ttl is none and parse_ttl(text) is some(seconds) {
      ttl = seconds
    } else if text.lower_ascii() != "in" {
      return Entry { owner, ttl, type_word: text, words: all[at + 1..] }
    }
  }

  refuse("A record needs a name, a type and a value, as in: www A 192.0.2.1")
}

// Whether the word can come between a record's name and its type.
pub fn is_ttl_or_class(word: Str) -> Bool {
  word.lower_ascii() == "in" or parse_ttl(word) is not none
}

// Whether the words make sense as a record that starts with its own name.
pub fn starts_with_owner(all: [Word], context: Context) -> Bool {
  entry = from_words(all, has_owner: true) catch _ { return false }
  if is_ttl_or_class(all[0].text) or all[1].is_quoted or entry.words.is_empty() { return false }
  kind = kind_named(entry.type_word) else return false

  // A word such as "txt" is only the name if all the rest is a record.
  if kind_named(all[0].text) is not none {
    _ = context.value(kind, entry.words) catch _ { return false }
  }

  true
}

// Cloudflare shows its automatic TTL of five minutes as "Auto", and exports it as 1.
pub fn parse_ttl(text: Str) -> Ttl? {
  if text.lower_ascii() is "1" | "auto" { 300 } else { durations.parse(text) }
}
