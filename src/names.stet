// The names of tickets, styles, operations, stations and carts.

pub type Name = Text where is_name(it)

// A name has no space or colon, since those separate the parts of a request. A lone "-" is
// kept to mean "none".
fn is_name(text: Str) -> Bool {
  1 <= text.size <= 40
    and text != "-"
    and text.bytes.all(c => c is 'a'..='z' | 'A'..='Z' | '0'..='9' | '-' | '_' | '.' | '/')
}
