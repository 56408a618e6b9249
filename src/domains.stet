// The one form in which a domain is compared and printed.
import smtp
import unicode
import ./punycode

// Returns the form by which mail is delivered, as in xn--bcher-kva.example for bücher.example. A
// domain that has none is refused, since we couldn't tell which other spellings reach it.
pub fn to_ascii(typed: Str) -> Text? {
  // This makes full-width letters and dots into plain ones.
  normal = unicode.nfkc(typed).replace("\u{3002}", ".")
  domain = normal.trim_suffix(".")
  by_smtp(domain) else by_label(domain)
}

// smtp only checks and converts a whole address, whose part before the @ has to be ASCII.
fn by_smtp(domain: Str) -> Text? {
  converted = (try smtp.Address.parse_international("x@{domain}")).with_ascii_domain()
  ascii = converted.as_str().trim_prefix("x@")
  if ascii.is_ascii() { ascii.lower_ascii() } else { none }
}

// smtp converts no domain that has a Persian or an Arabic-Indic digit, even in an xn-- label.
fn by_label(domain: Str) -> Text? {
  if domain.has('_') { return none }  // Only a domain that's all ASCII may have one.
  var labels = List<Text>()
  for label in domain.split('.') { labels.push(try (by_smtp(label) else with_digits(label))) }
  by_smtp(labels.join("."))
}

fn with_digits(label: Str) -> Text? {
  var stand_in = "", lowercase = ""
  for character in label.chars {
    // smtp checks the rest of the label, with a high hamza for each digit. Like a digit, that joins
    // to neither neighbor, and its code is so near that the ASCII form is about as long.
    is_digit = character is '\u{660}'..='\u{669}' | '\u{6f0}'..='\u{6f9}'
    stand_in.push_char(if is_digit { '\u{674}' } else { character })

    // One at a time, since a capital sigma is never the final one in a domain.
    lowercase.add(unicode.lower("{character}"))
  }

  if by_smtp(stand_in) is none or not reads_one_way(label) { return none }
  "xn--{punycode.encode(unicode.nfc(lowercase))}"
}

// Persian digits are laid out as European ones are, and Arabic-Indic ones aren't.
type Direction = left | right | european_digit | arabic_digit | neutral

// This goes by Unicode's Bidi_Class (DerivedBidiClass.txt), whose short names are in brackets. It's
// only meant for the characters that a label may have, since smtp has refused the rest.
fn direction(character: Char) -> Direction {
  if unicode.category(character) is :nonspacing_mark { return :neutral }
  match Int(character) {
    // The hyphen (ES), modifier letters such as primes and tone marks (ON), and the zero-width
    // non-joiner and joiner (BN).
    0x2d | 0x2b9..=0x2ba | 0x2c6..=0x2cf | 0x2ec | 0x200c..=0x200d => :neutral

    // ASCII and Persian digits (EN).
    0x30..=0x39 | 0x6f0..=0x6f9 => :european_digit

    // Arabic-Indic and Hanifi Rohingya digits (AN).
    0x660..=0x669 | 0x10d30..=0x10d39 => :arabic_digit

    // The blocks that Unicode sets aside for scripts that run right to left (R and AL): Hebrew to
    // Arabic Extended-A, mostly historic scripts such as Phoenician, and newer ones such as Adlam.
    0x590..=0x8ff | 0x10800..=0x10fff | 0x1e800..=0x1efff => :right
    else => :left
  }
}

// A label with any text that runs right to left has to begin with such a letter, have no letter
// that runs the other way, and keep to one kind of digit (RFC 5893).
fn reads_one_way(label: Str) -> Bool {
  directions = label.char_list().map(direction)
  has_arabic_digit = directions.has(:arabic_digit)
  if not has_arabic_digit and not directions.has(:right) { return true }
  directions[0] == :right
    and not directions.has(:left)
    and not (has_arabic_digit and directions.has(:european_digit))
}
