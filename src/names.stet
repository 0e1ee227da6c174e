// The names of layers, drawings, batches and formats.

// A name becomes part of a path, so it has no dots or slashes.
pub type Name = Text where is_name(it)

pub fn is_name(word: Str) -> Bool { not word.is_empty() and word.char_list().all(is_name_char) }

fn is_name_char(c: Char) -> Bool {
  if Int(c) < 128 { return c is 'a'..='z' | 'A'..='Z' | '0'..='9' | '_' | '-' }
  not c.is_space() and not c.is_unsafe_to_print()
}

test is_name {
  "A"          => true
  "2027-01_3a" => true
  "リテイク1"  => true
  ""           => false
  ".."         => false
  "a/b"        => false
  "a\u{3000}b" => false
  "a\u{202e}"  => false
}
