// Names as people type or paste them.
import unicode

// Unicode doesn't count this as white space, but it's pasted between words as the others are.
const zero_width_space = "\u{200b}"

// A name with one ordinary space for each run of spaces, of whatever kind, and none at either end.
pub fn tidy(typed: Str) -> Text {
  if is_plain(typed) { return typed }
  unicode.words(typed.replace(zero_width_space, " ")).join(" ")
}

// Most names have nothing to tidy, and towns are compared thousands of times for each change.
fn is_plain(name: Str) -> Bool {
  var is_in_word = false
  for byte in name.bytes {
    if not (byte is '!'..='~' or (byte == ' ' and is_in_word)) { return false }
    is_in_word = byte != ' '
  }

  is_in_word
}

// What's the same in every spelling of one name.
pub fn key_of(name: Str) -> Text { unicode.name_key(tidy(name)) }

// Whether two towns, two venues or two people have one name.
pub fn is_same_name(a: Str, b: Str) -> Bool {
  claim result == are_one_name(a, b)

  a == b or key_of(a) == key_of(b)
}

// Capitals, and the kind or number of spaces, don't make another name. The claims are held to this.
pub spec fn are_one_name(a: Str, b: Str) -> Bool {
  opaque

  unicode.name_key(tidy(a)) == unicode.name_key(tidy(b))
}
