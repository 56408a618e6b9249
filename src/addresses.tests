fn spelled(text: Str) -> Text? { "{try Address.read(text)}" }

test "spellings of one address are equal" {
  typed = each("ann@example.com", "Ann@EXAMPLE.com", " ann@example.com\u{a0}", "ann@example.com.")
  expect spelled(typed) == "ann@example.com"
}

expect spelled("RENE\u{301}@example.com") == "ren\u{e9}@example.com"

test "an address is the same however its domain or its accents are written" {
  (one, other) = each(
    ("ann@bücher.example", "ann@xn--bcher-kva.example"),
    ("ann@example.com", "ann@\u{ff45}xample.com"),
    ("ann@example.com", "ann@example\u{3002}com"),
    ("\u{130}pek@example.com", "I\u{307}pek@example.com"),
  )
  expect spelled(one) is not none and spelled(one) == spelled(other)
}

// Folding the case of the first would give the second, which is another domain.
expect spelled("ann@βόλος.gr") != spelled("ann@βόλοσ.gr")

test "addresses that may be different mailboxes stay apart" {
  typed = each("a.nn@example.com", "ann+news@example.com", "o'neil@example.com", "ann@straße.de")
  expect spelled(typed) == typed
}

test "what isn't a bare address is refused" {
  typed = each(
    "",
    "ann",
    "ann@",
    "@example.com",
    "ann@bob@example.com",
    "ann@example..com",
    "ann@example.com..",
    "<ann@example.com>",
    "Ann ann@example.com",
    "mailto:ann@example.com",
    "ann\u{200b}@example.com",
    "ann\u{1b}@example.com",
  )
  expect Address.read(typed) is none
}

test "an address reads back as itself" (mailbox: Text, domain: Text) {
  address = Address.read("{mailbox}@{domain}") else return
  expect Address.read("{address}") == address
}
