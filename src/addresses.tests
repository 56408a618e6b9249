import random

fn spelled(text: Str) -> Text? { "{try Address.read(text)}" }

test "spellings of one address are equal" {
  typed = each("ann@example.com", "Ann@EXAMPLE.com", " ann@example.com\u{a0}", "ann@example.com.")
  expect spelled(typed) == "ann@example.com"
}

expect spelled("RENE\u{301}@example.com") == "ren\u{e9}@example.com"

test "an address is the same however its domain or its accents are written" {
  (one, other) = each(
    ("ann@bücher.example", "ann@xn--bcher-kva.example"),
    ("ann@example.com", "ann@\u{ff45}xample.com"),
    ("ann@example.com", "ann@example\u{3002}com"),
    ("\u{130}pek@example.com", "I\u{307}pek@example.com"),
  )
  expect spelled(one) is not none and spelled(one) == spelled(other)
}

// Folding the case of the first would give the second, which is another domain.
expect spelled("ann@βόλος.gr") != spelled("ann@βόλοσ.gr")

test "addresses that may be different mailboxes stay apart" {
  typed = each("a.nn@example.com", "ann+news@example.com", "o'neil@example.com")
  expect spelled(typed) == typed
}

expect spelled("ann@straße.de") == "ann@xn--strae-oqa.de"

test "what isn't a bare address is refused" {
  typed = each(
    "",
    "ann",
    "ann@",
    "@example.com",
    "ann@bob@example.com",
    "ann@example..com",
    "ann@example.com..",
    "ann@bücher..example",
    "ann@example.com-",
    "<ann@example.com>",
    "Ann ann@example.com",
    "mailto:ann@example.com",
    "ann\u{200b}@example.com",
    "ann\u{1b}@example.com",
    "ann@bü\u{ad}cher.example",
    "ann@bob\u{ff20}example.com",
    "ann@☃.example",
  )
  expect Address.read(typed) is none
}

// The last is the Greek varia, which Unicode counts as another way to type a backtick.
const quotes = "'`‘’“”\u{1fef}"

test "after any space, an address may begin with whatever a mailbox may hold, except a quote" {
  space = each("", " \t\u{a0}")
  for code in 0..0x10000 {
    character = Char.of(u32(code)) else continue
    if character.is_space() { continue }
    is_quote = quotes.contains("{character}")
    may_hold = Address.read("a{character}nn@example.com") is not none
    may_begin = Address.read("{space}{character}ann@example.com") is not none
    expect may_begin == (may_hold and not is_quote)
    if is_quote { expect may_hold }
  }
}

test "a domain has only letters, digits, hyphens and dots, and underscores if it's in ASCII" {
  character = Char(u8(each(0..128)))
  label = each("example", "bücher")
  is_allowed = character is 'a'..='z' | 'A'..='Z' | '0'..='9' | '-' | '.'
    or (character == '_' and label.is_ascii())
  expect (Address.read("ann@{label}.c{character}m") is not none) == is_allowed
}

test "an unusual domain that mail can reach is accepted" {
  typed = each("ann@localhost", "ann@163.com", "ann@a--b.example", "ann@[192.0.2.1]")
  expect spelled(typed) == typed
}

test "an address reads back as itself" (mailbox: Text, domain: Text) {
  address = Address.read("{mailbox}@{domain}") else return
  expect Address.read("{address}") == address
}

// Parts of a domain, each with the form by which mail is delivered (RFC 3492).
const labels: List<(Text, Text)> = [
  ("example", "example"),
  ("mail-2", "mail-2"),
  ("bücher", "xn--bcher-kva"),
  ("straße", "xn--strae-oqa"),
  ("βόλος", "xn--nxasmm1c"),
  ("βόλοσ", "xn--nxasmq6b"),
  ("例え", "xn--r8jz45g"),
  ("пример", "xn--e1afmkfd"),
  ("ایران", "xn--mgba3a4f16a"),
  ("ا۰۱۲۳۴۵۶۷۸۹", "xn--mgb61bdefghijkl"),
  ("ا٠١٢٣٤٥٦٧٨٩", "xn--mgb8idefghijkl"),
  ("ای۲-4ران", "xn---4-btdc3cwhn4byi"),
  ("ایران٢\u{64e}", "xn--mgba3a4fub2hz5a"),
  ("אב٢", "xn--4dbc94b"),
  ("می\u{200c}خواهم۱", "xn--mgbn2ecje63gvil80r"),
  ("۲۴", "xn--fmbe"),
  ("bücher۲", "xn--bcher-kva008h"),
  ("βόλος۳", "xn--nxasmm1c385a"),
]

const dots: List<Text> = [".", "\u{3002}", "\u{ff0e}", "\u{ff61}"]

// Writes each character in one of the ways that a keyboard or another system might.
fn retyped(edit rng: random.Rng, text: Str, is_domain: Bool) -> Text {
  var typed = ""
  for character in text.chars {
    typed.add(match rng.below(4) {
      // A capital sigma stands for the ordinary one, and never for the final one.
      0 if character != 'ς' => "{unicode.upper_char(character)}"
      1 => unicode.nfd("{character}")
      2 if is_domain and character is '!'..='~' =>
        "{Char.of(u32(Int(character) + 0xfee0)) else panic("ASCII has full-width forms")}"
      else => "{character}"
    })
  }

  if rng.below(2) == 0 { unicode.nfc(typed) } else { typed }
}

test "however an address is typed, it's read as the mailbox that mail would reach" {
  var rng = random.new(each(0..1000))
  mailbox = each("ann", "rené", "i\u{307}pek")
  var typed = retyped(edit rng, mailbox, is_domain: false) + "@"
  var delivered = List<Text>()
  for position in 0..=rng.below(3) {
    if position > 0 { typed.add(dots[rng.below(dots.size)]) }
    (label, ascii) = labels[rng.below(labels.size)]
    typed.add(retyped(edit rng, if rng.below(2) == 0 { label } else { ascii }, is_domain: true))
    delivered.push(ascii)
  }

  if rng.below(2) == 0 { typed.add(dots[rng.below(dots.size)]) }
  expect spelled(typed) == "{mailbox}@{delivered.join(".")}"
}

test "a domain may have Persian or Arabic-Indic digits" {
  expect spelled("ann@ایران۲۴.com") == "ann@xn--mgba3a4f16ahhoa.com"
  expect spelled("ann@ایران٢٤.com") == "ann@xn--mgba3a4fugma73e.com"
}

test "a domain with such digits is refused if it isn't valid" {
  label = each(
    "ایران۲٤",
    "ایران2٤",
    "۲۴ایران",
    "٢٤",
    "shop٢٤",
    "ایرانshop۲",
    "-ایران۲",
    "ایران۲-",
    "ab--۲",
    "a_b۲",
    "a_b.ایران۲",
    "\u{301}۲",
    "☃۲",
    "ایران۲\u{200c}ا",
    "ایران۲.",
    "ایران۲&list=news",
  )
  expect Address.read("ann@{label}.com") is none
}

test "a label with such digits may be 63 bytes long once it's in ASCII, and no longer" {
  expect spelled("ann@{"ا".repeat(53)}۲.com")?.size == "ann@.com".size + 63
  expect spelled("ann@{"ا".repeat(54)}۲.com") is none
}
