// The names of layers, drawings, batches and formats.

// A name becomes part of a path, so it has no dots or slashes. It may have a wide ＃, which starts
// a comment in the text files, since the record of an earlier build can hold such a name.
pub type Name = Text where is_name(it)

pub fn is_name(word: Str) -> Bool { not word.is_empty() and word.char_list().all(is_name_char) }

fn is_name_char(c: Char) -> Bool {
  if Int(c) < 128 { return c is 'a'..='z' | 'A'..='Z' | '0'..='9' | '_' | '-' }
  not c.is_space() and not c.is_unsafe_to_print()
}

// A path can be split into its names in only one way.
pub proof fn ends_at_a_slash(name: Name, rest: [u8], other: Name, other_rest: [u8]) {
  require name + "/" + rest == other + "/" + other_rest

  claim name == other and rest == other_rest

  has_no_slash(name)
  has_no_slash(other)
}

proof fn has_no_slash(name: Name) { claim not name.bytes.has('/') }

test is_name {
  "A"          => true
  "2027-01_3a" => true
  "リテイク1"  => true
  ""           => false
  ".."         => false
  "a/b"        => false
  "a\u{3000}b" => false
  "a\u{202e}"  => false
}
