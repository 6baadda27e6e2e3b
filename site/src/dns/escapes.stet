// A zone file's backslashes. "\." is a plain dot, and "\042" is the byte whose decimal code is 42.

// Returns none if an escape is cut short, or is too large for a byte.
pub fn decode(spelling: Str) -> List<u8>? {
  var bytes = List<u8>(), at = 0
  while at < spelling.size {
    if spelling[at] != '\\' {
      bytes.push(spelling[at])
      at += 1
    } else if (try spelling.get(at + 1)).is_digit() {
      code = try (try spelling.slice(at + 1, at + 4)).parse_digits(10)
      bytes.push(try u8.of(code))
      at += 4
    } else {
      bytes.push(spelling[at + 1])
      at += 2
    }
  }

  bytes
}

pub fn encode(bytes: [u8], is_plain: fn(u8) -> Bool) -> Text {
  var spelling = ""
  for byte in bytes {
    spelling.add(if is_plain(byte) { "{Char(byte)}" } else { "\\{Int(byte).zero_pad(3)}" })
  }

  spelling
}

// Splits a name at the dots that aren't escaped.
pub fn split_at_dots(spelling: Str) -> List<Str> {
  var parts = List<Str>(), start = 0, is_escaped = false
  for at, byte in spelling.bytes {
    if byte == '.' and not is_escaped {
      parts.push(spelling[start..at])
      start = at + 1
    }

    is_escaped = byte == '\\' and not is_escaped
  }

  parts.push(spelling[start..])
  parts
}

test "any bytes read back as they were written" (bytes: List<u8>) {
  expect decode(encode(bytes, byte => byte is 'a'..='z' | '0'..='9')) == bytes
}
