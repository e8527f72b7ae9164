// Leaves out the invisible marks that tell a balloon where its lines may break. Words are found in
// what's left, and their offsets are then taken back to the text as it was given.

import ./keyboard { Keyboard }

// Returns a text without its invisible marks.
pub fn text(keyboard: Keyboard, given: Str) -> Text {
  if given.chars.all(char => not is_invisible(keyboard, char)) { return given }  // This saves time.

  var visible = ""
  for char in given.chars {
    if not is_invisible(keyboard, char) { visible.push_char(char) }
  }

  visible
}

// Returns, for each byte of the visible text, its offset in the text as it was given.
pub fn offsets(keyboard: Keyboard, given: Str) -> List<Size> {
  var found = List<Size>(), at: Size = 0
  while given.decode_char(at) is some((char, size)) {
    if not is_invisible(keyboard, char) {
      for byte in at..at + size { found.push(byte) }
    }

    at += size
  }

  found
}

// A soft hyphen or a word joiner that has a key is a keystroke like any other.
fn is_invisible(keyboard: Keyboard, char: Char) -> Bool {
  char is '\u{ad}' | '\u{2060}' and keyboard.letter(char) is none
}
