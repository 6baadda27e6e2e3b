// DNS spells a label such as "café" in ASCII, as "xn--caf-dma". The method is RFC 3492's.

const digits = "abcdefghijklmnopqrstuvwxyz0123456789"
const base = 36

// Returns what follows "xn--" in the label's ASCII spelling.
pub fn encode(label: Str) -> Text {
  codes = label.char_list().map(char => Int(char))
  var output = ""
  for char in label.chars {
    if Int(char) < 128 { output.push_char(char) }
  }

  ascii_count = output.size
  if ascii_count > 0 { output.push('-') }

  var done = ascii_count, floor = 128, delta = 0, bias = 72
  while codes.filter(code => code >= floor).min() is some(next) {
    delta += (next - floor) * (done + 1)
    for code in codes {
      if code < next { delta += 1 }
      if code == next {
        output.add(spell_number(delta, bias))
        bias = adapt_bias(delta, done + 1, is_first: done == ascii_count)
        delta = 0
        done += 1
      }
    }

    delta += 1
    floor = next + 1
  }

  output
}

fn spell_number(number: Int, bias: Int) -> Text {
  var output = "", rest = number, weight = base
  loop {
    threshold = (weight - bias).clamp(1, 26)
    if rest < threshold { return output + digit(rest) }
    output.add(digit(threshold + (rest - threshold) % (base - threshold)))
    rest = (rest - threshold) / (base - threshold)
    weight += base
  }
}

fn digit(value: Int) -> Str { digits[value..value + 1] }

fn adapt_bias(delta: Int, count: Int, is_first: Bool) -> Int {
  var rest = delta / (if is_first { 700 } else { 2 }), bias = 0
  rest += rest / count
  while rest > 455 {
    rest /= 35
    bias += base
  }

  bias + base * rest / (rest + 38)
}

expect encode("café") == "caf-dma"
expect encode("bücher") == "bcher-kva"

// These two are from the RFC.
expect encode("他们为什么不说中文") == "ihqwcrb4cv8a8dqg056pqjye"
expect encode("3年B組金八先生") == "3B-ww4c5e180e575a65lsy2b"
