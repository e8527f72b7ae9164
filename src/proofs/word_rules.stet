// Lemmas about the bytes and the keystrokes of a word.

part of word_rules

// All the bytes of a character are in a word, or none of them is. The same goes for a cut.
pub proof fn bytes_go_together(keyboard: Keyboard, text: Str, at: Int) {
  require 0 <= at < text.size, text.is_boundary(at)

  spec end = at + utf8_width(text[at])

  claim utf8_whole(text, at) and text.is_boundary(end)
  claim every byte in at..end {
    is_in_a_word(keyboard, text, byte) == is_in_a_word(keyboard, text, at)
  }

  claim every byte in at..end {
    is_in_a_cut(keyboard, text, byte) == is_in_a_cut(keyboard, text, at)
  }

  utf8_chars_cut(text, at)
  utf8_rest(text[at..])
  prove utf8_whole(text, at)
  if end < text.size { utf8_rest(text[at..][end - at..]) }
}

pub proof fn korean_types_itself(keyboard: Keyboard, word: Str) {
  require utf8_chars(word).all(code => is_korean(code))

  claim keystrokes_of(keyboard, word) == spelled(word)

  code_points.chars_have_their_codes(word)

  flat_map_same(
    word.chars.remaining(),
    char => keystrokes_of_char(keyboard, char),
    utf8_chars(word),
    code => spelling(code),
  )
}
