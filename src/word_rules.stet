// What the rules in NOTES.md say about a word, for the claims to use. Like spelling.stet, this
// calls none of the code that it judges.

import ./keyboard { Keyboard }
import ./spelling { is_korean, is_standalone, spelled, spelling }

// Returns the simple letters on the keys that type a word. Korean stands for its own letters, and a
// character with no key stands for itself.
pub spec fn keystrokes_of(keyboard: Keyboard, word: Str) -> [Int] {
  word.chars.remaining().flat_map(char => keystrokes_of_char(keyboard, char))
}

spec fn keystrokes_of_char(keyboard: Keyboard, char: Char) -> [Int] {
  spelling(if is_korean(Int(char)) { Int(char) } else { keyboard.types(char) })
}

// The word is one simple standalone letter, alone or repeated.
pub spec fn repeats_one_letter(word: Str) -> Bool {
  letters = spelled(word)
  letters.size > 0 and is_standalone(letters[0]) and letters.all(letter => letter == letters[0])
}

// The two words aren't both Latin, both Korean or both mixed.
pub spec fn differ_in_kind(a: Str, b: Str) -> Bool {
  has_korean(a) != has_korean(b) or has_korean(a) and has_latin(a) != has_latin(b)
}

pub spec fn has_korean(word: Str) -> Bool {
  word.chars.remaining().any(char => is_korean(Int(char)))
}

// Apostrophes belong to neither language.
pub spec fn has_latin(word: Str) -> Bool {
  word.chars.remaining().any(char => not is_korean(Int(char)) and not is_apostrophe(char))
}

spec fn is_apostrophe(char: Char) -> Bool { Int(char) is 0x27 | 0x2019 }
