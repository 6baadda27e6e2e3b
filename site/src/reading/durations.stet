// TTLs as zone files and control panels write them, such as "3600", "1h30m" and "1 Hour".
import ../dns/record { Ttl }

table unit_seconds(unit: Str) -> Int? {
  "" or "s" or "sec" or "second" or "seconds" => 1
  "m" or "min" or "mins" or "minute" or "minutes" => 60
  "h" or "hr" or "hrs" or "hour" or "hours"   => 3600
  "d" or "day" or "days"                      => 86_400
  "w" or "week" or "weeks"                    => 604_800
  else                                        => none
}

const digits = ascii_set_where(c => c is '0'..='9')
const letters = ascii_set_where(c => c is 'a'..='z')

pub fn parse(spelling: Str) -> Ttl? {
  text = spelling.lower_ascii().replace(" ", "")
  if text.is_empty() { return none }

  var total: Ttl = 0, at = 0
  while at < text.size {
    unit_start = text.bytes.skip(at, digits)
    unit_end = text.bytes.skip(unit_start, letters)
    count = try Ttl.of(try text[at..unit_start].parse_digits(10))
    total = try Ttl.of(total + count * (try unit_seconds(text[unit_start..unit_end])))
    at = unit_end
  }

  total
}

expect parse("3600") == 3600
expect parse("1H30m") == 5400
expect parse("1 Hour") == 3600
expect parse("2w") == 1_209_600
expect parse("2147483647") == 2_147_483_647
expect parse(each("", "IN", "-5", "1y", "1.5h", "2147483648", "9999w", "1é")) is none
