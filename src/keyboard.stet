// The table that says which Korean letter each key types.

import ./letters { Letter }

// One row of a keyboard table.
pub data Key {
  key: Char,  // What the key types in Latin mode. A shifted key, such as R, has a row of its own.
  letter: Char,  // What it types in Korean mode: one of the 19 initial consonants or the 21 vowels.
}

// Why a table was refused. Each case has the index of the first row that's at fault.
pub type BadTable =
  | not_a_letter(Size)     // The row's letter is neither an initial consonant nor a vowel.
  | conflicting_key(Size)  // An earlier row gives the same key another letter.

pub type Keyboard { letters: Map<Char, Letter> }

// Checks a keyboard table, and copies it.
export fn Keyboard.new(rows: [Key]) -> Keyboard fails BadTable {
  claim succeeds == (rows.all(row => Letter.of(row.letter) is not none) and is_consistent(rows))
  claim if succeeds {
    every row in rows { result.types(row.key) == Int(row.letter) }
  }

  claim if succeeds {
    every key: Char {
      (result.letter(key) is not none) == rows.any(row => row.key == key)
    }
  }

  var letters = Map<Char, Letter>()
  for index, row in rows {
    letter = Letter.of(row.letter) else fail :not_a_letter(index)
    if letters.get(row.key) is some(earlier) and earlier != letter { fail :conflicting_key(index) }
    letters[row.key] = letter
  }

  Keyboard { letters }
}

internal fn Keyboard.letter(self, key: Char) -> Letter? { @letters.get(key) }

// Returns the code of the character that a key types in Korean mode.
internal spec fn Keyboard.types(self, key: Char) -> Int {
  if @letter(key) is some(letter) { Int(letter.char()) } else { Int(key) }
}

spec fn is_consistent(rows: [Key]) -> Bool {
  every a in rows {
    every b in rows { a.key != b.key or a.letter == b.letter }
  }
}
