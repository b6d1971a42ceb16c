// The kinds of character that make tells apart.

pub const key_characters = ascii_set_where(c => c is 'A'..='Z' | 'a'..='z' | '0'..='9' | '_')

// make drops blanks around a key or a joining backslash, and any of the spaces before a value. To
// it, a no-break space is a letter like any other.
pub const blanks = ascii_set(" \t")
pub const spaces = ascii_set(" \t\r\u{b}\u{c}")

// A value from the command line may have a line break too.
pub const spaces_and_breaks = ascii_set(" \t\r\u{b}\u{c}\n")

pub fn is_key(text: Str) -> Bool {
  not text.is_empty() and text.skip(0, key_characters) == text.size
}
