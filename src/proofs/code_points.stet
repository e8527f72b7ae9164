// The claims describe a text by its code points, but the code compares bytes and reads Chars. These
// lemmas say that those agree, which the prover only uses where a step says so.

// No other text has this one's code points. So a text that has the right ones is the right text,
// and a lookup by its bytes finds all that a claim on its code points calls for.
pub proof fn identify(text: Str) {
  claim every other: Text { (utf8_chars(other) == utf8_chars(text)) == (other == text) }
}

pub proof fn chars_have_their_codes(text: Str) {
  spec chars = text.chars.remaining()

  claim chars.size == utf8_chars(text).size
  claim every at in 0..chars.size { Int(chars[at]) == utf8_chars(text)[at] }
}
