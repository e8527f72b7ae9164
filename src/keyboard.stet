// The table that says which Korean letter each key types.

import ./letters { Letter }
import ./spelling

// One row of a keyboard table.
pub data Key {
  key: Char,  // What the key types in Latin mode. A shifted key, such as R, has a row of its own.
  letter: Char,  // What it types in Korean mode: one of the 19 initial consonants or the 21 vowels.
}

// Why a table was refused. Each case has the index of the first row that's at fault.
pub type BadTable =
  | not_a_letter(Size)     // The row's letter is neither an initial consonant nor a vowel.
  | conflicting_key(Size)  // An earlier row gives the same key another letter.

pub type Keyboard { letters: Map<Char, Letter> }

// Checks a keyboard table, and copies it.
export fn Keyboard.new(rows: [Key]) -> Keyboard fails BadTable {
  claim succeeds == (rows.all(row => has_a_letter(row)) and is_consistent(rows))

  // A refusal names the first faulty row. If that row has both faults, it's :not_a_letter.
  claim if fails :not_a_letter(index) {
    is_sound_before(rows, index) and not has_a_letter(rows[index])
  }

  claim if fails :conflicting_key(index) {
    is_sound_before(rows, index) and has_a_letter(rows[index]) and conflicts(rows, index)
  }

  claim if succeeds {
    every row in rows { result.types(row.key) == Int(row.letter) }
  }

  claim if succeeds {
    every key: Char {
      (result.letter(key) is not none) == rows.any(row => row.key == key)
    }
  }

  var letters = Map<Char, Letter>()
  for index, row in rows {
    letter = Letter.of(row.letter) else fail :not_a_letter(index)
    if letters.get(row.key) is some(earlier) and earlier != letter { fail :conflicting_key(index) }
    letters[row.key] = letter
  }

  Keyboard { letters }
}

internal fn Keyboard.letter(self, key: Char) -> Letter? { @letters.get(key) }

// Returns the code of the character that a key types in Korean mode.
internal spec fn Keyboard.types(self, key: Char) -> Int {
  if @letter(key) is some(letter) { Int(letter.char()) } else { Int(key) }
}

spec fn has_a_letter(row: Key) -> Bool {
  spelling.is_initial(Int(row.letter)) or spelling.is_vowel(Int(row.letter))
}

// An earlier row gives this row's key another letter.
spec fn conflicts(rows: [Key], index: Int) -> Bool {
  require 0 <= index < rows.size

  any earlier in 0..index {
    rows[earlier].key == rows[index].key and rows[earlier].letter != rows[index].letter
  }
}

// The table has a row at this index, and none of the rows before it is faulty.
spec fn is_sound_before(rows: [Key], index: Int) -> Bool {
  0 <= index < rows.size
    and every earlier in 0..index { has_a_letter(rows[earlier]) and not conflicts(rows, earlier) }
}

spec fn is_consistent(rows: [Key]) -> Bool {
  every a in rows {
    every b in rows { a.key != b.key or a.letter == b.letter }
  }
}
