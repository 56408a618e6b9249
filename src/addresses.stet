// Email addresses, each with one spelling, so that an unsubscribe can't be missed because a form
// and an import wrote the address differently.
import smtp
import unicode

pub type Address { spelling: Text }

pub Address is Ordered

pub Address is Shown {
  fn text(self) -> Text { @spelling }
}

pub Address is FromText {
  misfit = "must be an email address"

  // Ignores case, surrounding space, how accents were typed, and how the domain is written. Tags
  // and dots before the @ are kept, since only the mail provider knows what they mean.
  fn read(text: Str) -> Address? {
    (typed_mailbox, some(typed_domain)) = unicode.trim(text).cut('@') else return none
    mailbox = unicode.nfc(unicode.fold_simple(unicode.nfd(typed_mailbox)))
    domain = try ascii_domain(typed_domain)
    if mailbox.is_empty() or begins_with_quote(mailbox) { return none }
    spelling = "{mailbox}@{domain}"
    if spelling.chars.any(is_forbidden) { return none }
    Address { spelling }
  }
}

// Returns the form by which mail is delivered, as in xn--bcher-kva.example for bücher.example. A
// domain that has none is refused, since we couldn't tell which other spellings reach it.
fn ascii_domain(typed: Str) -> Text? {
  // This makes full-width letters and dots into plain ones.
  normal = unicode.nfkc(typed).replace("\u{3002}", ".")
  domain = normal.trim_suffix(".")

  // smtp only checks and converts a whole address, whose part before the @ has to be ASCII.
  converted = (try smtp.Address.parse_international("x@{domain}")).with_ascii_domain()
  ascii = converted.as_str().trim_prefix("x@")
  if ascii.is_ascii() { ascii.lower_ascii() } else { none }
}

// A spreadsheet may put one in front of an address, which would then pass for somebody else's.
fn begins_with_quote(mailbox: Str) -> Bool {
  ["'", "`", "‘", "’", "“", "”"].any(quote => mailbox.starts_with(quote))
}

// With one of these, as in "<ann@example.com>", a second spelling would reach the same mailbox.
fn is_forbidden(character: Char) -> Bool {
  character is '<' | '>' | '(' | ')' | ',' | ';' | ':' | '"' | '\\'
    or character.is_space()
    or character.is_unsafe_to_print()
    or unicode.is_default_ignorable(character)
}
