// Leaves out the invisible marks that tell a balloon where its lines may break. Words are found in
// what's left, and their offsets are then taken back to the text as it was given.

part proofs/invisible_marks

import ./keyboard { Keyboard }
import ./proofs/code_points
import ./word_rules { is_visible, visible_offsets, visible_offsets_from, visible_text }
import ./words { Span }

// Returns a text without its invisible marks.
pub fn strip(keyboard: Keyboard, given: Str) -> Text {
  claim result == visible_text(keyboard, given)

  proof code_points.chars_have_their_codes(given)
  proof code_points.identify(visible_text(keyboard, given))
  if given.chars.all(char => not is_invisible(keyboard, char)) { return given }  // This saves time.

  var visible = ""
  for char in given.chars {
    invariant utf8_chars(visible) + utf8_chars(_rest).filter(code => is_visible(keyboard, code))
      == utf8_chars(visible_text(keyboard, given))

    if not is_invisible(keyboard, char) { visible.push_char(char) }
  }

  visible
}

// Returns, for each byte of the visible text, its offset in the text as it was given.
pub fn given_offsets(keyboard: Keyboard, given: Str) -> List<Size> {
  claim result == visible_offsets(keyboard, given)
  claim result.size == visible_text(keyboard, given).size

  proof offsets_lead_to_the_visible_bytes(keyboard, given, 0)
  var found = List<Size>(), at: Size = 0
  while given.decode_char(at) is some((char, size)) {
    invariant found + visible_offsets_from(keyboard, given, at) == visible_offsets(keyboard, given)

    if not is_invisible(keyboard, char) {
      spec before = found
      for byte in at..at + size {
        invariant found == before + range_list(at, byte)

        found.push(byte)
      }
    }

    at += size
  }

  found
}

// A soft hyphen or a word joiner that has a key is a keystroke like any other.
fn is_invisible(keyboard: Keyboard, char: Char) -> Bool {
  char is '\u{ad}' | '\u{2060}' and keyboard.letter(char) is none
}
