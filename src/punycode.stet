// Writes any text in the letters, digits and hyphens that a domain may have, as RFC 3492 says.

const digits = "abcdefghijklmnopqrstuvwxyz0123456789"

// The ASCII characters come first. Each of the others is then written, in order of code, as the
// number of steps from the last one to its own code and position.
pub fn encode(text: Str) -> Text {
  var encoded = ""
  for character in text.chars {
    if Int(character) < 128 { encoded.push_char(character) }
  }

  ascii_count = encoded.size
  if ascii_count > 0 { encoded.push('-') }

  codes = text.char_list().map(character => Int(character))
  var done = Int(ascii_count), current = 128, steps = 0, bias = 72
  while codes.filter(code => code >= current).min() is some(next) {
    steps += (next - current) * (done + 1)
    for code in codes {
      if code < next { steps += 1 }
      if code != next { continue }
      add_number(edit encoded, steps, bias)
      bias = next_bias(steps, done + 1, is_first: done == ascii_count)
      steps = 0
      done += 1
    }

    steps += 1
    current = next + 1
  }

  encoded
}

// The last digit is the first that's below its threshold.
fn add_number(edit encoded: Text, number: Int, bias: Int) {
  var rest = number, position = 1
  loop {
    threshold = (36 * position - bias).clamp(1, 26)
    if rest < threshold { break }
    encoded.push_char(Char(digits[threshold + (rest - threshold) % (36 - threshold)]))
    rest = (rest - threshold) / (36 - threshold)
    position += 1
  }

  encoded.push_char(Char(digits[rest]))
}

// This is the RFC's `adapt`, with its constants.
fn next_bias(steps: Int, count: Int, is_first: Bool) -> Int {
  var scaled = steps / if is_first { 700 } else { 2 }, bias = 0
  scaled += scaled / count
  while scaled > 455 {
    scaled /= 35
    bias += 36
  }

  bias + 36 * scaled / (scaled + 38)
}

// These are from section 7.1 of the RFC.
expect encode("ليهمابتكلموشعربي؟") == "egbpdaj6bu4bxfgehfvwxn"
expect encode("3年B組金八先生") == "3B-ww4c5e180e575a65lsy2b"
expect encode("Pročprostěnemluvíčesky") == "Proprostnemluvesky-uyb24dma41a"
