// Email addresses, each with one spelling, so that an unsubscribe can't be missed because a form
// and an import wrote the address differently.
import unicode

pub type Address { spelling: Text }

pub Address is Ordered

pub Address is Shown {
  fn text(self) -> Text { @spelling }
}

pub Address is FromText {
  misfit = "must be an email address"

  // Ignores case, surrounding space, how accents were typed, and a dot that ends the domain. Tags
  // and dots before the @ are kept, since only the mail provider knows what they mean.
  fn read(text: Str) -> Address? {
    spelling = unicode.nfc(unicode.fold_simple(unicode.trim(text).trim_suffix(".")))
    (mailbox, some(domain)) = spelling.cut('@') else return none
    if mailbox.is_empty() or domain.has('@') or domain.split('.').has("") { return none }
    if spelling.chars.any(is_forbidden) { return none }
    Address { spelling }
  }
}

// With one of these, as in "<ann@example.com>", a second spelling would reach the same mailbox.
fn is_forbidden(character: Char) -> Bool {
  character is '<' | '>' | '(' | ')' | ',' | ';' | ':' | '"' | '\\'
    or character.is_space()
    or character.is_unsafe_to_print()
    or unicode.is_default_ignorable(character)
}
