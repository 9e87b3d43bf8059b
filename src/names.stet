// The names that messages and settings use. Each is checked once, where it's read.

pub const max_name_size = 32

pub type Name = Text where is_name(it)

// There's no upper case, so that one thing can't go by two spellings.
fn is_name(text: Str) -> Bool {
  1 <= text.size <= max_name_size and text.bytes.all(c => c is 'a'..='z' | '0'..='9' | '-')
}
