// Asks a real word list for its suggestions, for the tests.

import hangul { Key, Keyboard, WordList }
import ./two_set

// Returns each suggestion as its range of bytes and its replacement, as in "0-5 내일, 6-11 학교".
// The keyboard is the standard one, with any extra rows.
pub fn offers(list: Str, text: Str, endings: Str = "", extra_rows: [Key] = []) -> Text {
  keyboard = Keyboard.new(two_set.rows() + extra_rows)
  suggestions = WordList.with_endings(keyboard, list, endings).suggest(text)
  if endings.is_empty() {
    expect WordList.new(keyboard, list).suggest(text) == suggestions
  }

  suggestions.map(it => "{it.start}-{it.end} {it.replacement}").join(", ")
}
