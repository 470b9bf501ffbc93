// Names that clients choose. Each has just one spelling, and none can hold a space or a line break.

pub type Name = Text where is_name(it)

fn is_name(text: Str) -> Bool {
  1 <= text.size <= 40 and text.bytes.all(c => c is 'a'..='z' | '0'..='9' | '-' | '_' | '.')
}

pub type Symbol = Text where is_symbol(it)

fn is_symbol(text: Str) -> Bool {
  1 <= text.size <= 20 and text.bytes.all(c => c is 'A'..='Z' | '0'..='9' | '-' | '.')
}
