// Email addresses, each with one spelling, so that an unsubscribe can't be missed because a form
// and an import wrote the address differently.
import unicode
import ./domains

pub type Address { spelling: Text }

pub Address is Ordered

pub Address is Shown {
  fn text(self) -> Text { @spelling }
}

pub Address is FromText {
  misfit = "must be an email address"

  // Ignores case, surrounding space, how accents were typed, and how the domain is written. Tags
  // and dots before the @ are kept, since only the mail provider knows what they mean.
  fn read(text: Str) -> Address? {
    (typed_mailbox, some(typed_domain)) = unicode.trim(text).cut('@') else return none
    mailbox = unicode.nfc(unicode.fold_simple(unicode.nfd(typed_mailbox)))
    domain = try domains.to_ascii(typed_domain)
    if mailbox.is_empty() or begins_with_quote(mailbox) { return none }
    spelling = "{mailbox}@{domain}"
    if spelling.chars.any(is_forbidden) { return none }
    Address { spelling }
  }
}

// A spreadsheet may put one in front of an address, which would then pass for somebody else's.
fn begins_with_quote(mailbox: Str) -> Bool {
  ["'", "`", "‘", "’", "“", "”"].any(quote => mailbox.starts_with(quote))
}

// With one of these, as in "<ann@example.com>", a second spelling would reach the same mailbox.
fn is_forbidden(character: Char) -> Bool {
  character is '<' | '>' | '(' | ')' | ',' | ';' | ':' | '"' | '\\'
    or character.is_space()
    or character.is_unsafe_to_print()
    or unicode.is_default_ignorable(character)
}
