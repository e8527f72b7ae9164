// The letters of modern Korean, and how they join. A letter is the character that shows it standing
// alone, from ㄱ (U+3131) to ㅣ (U+3163).

import ./spelling

// A consonant that can begin a syllable. These are the ones that a key can type.
pub type Consonant = Char where is_consonant(it)
pub type Vowel = Char where is_vowel(it)

// What one keystroke types.
pub type Letter = consonant(Consonant) | vowel(Vowel)

// A consonant that can end a syllable, which may be a compound such as ㄺ.
pub type Final = Char where is_final(it)

// A consonant that has a tense form.
pub type Plain = Consonant where is_plain(it)

// A consonant whose tense form can end a syllable.
pub type PlainFinal = Plain where is_plain_final(it)

// Both lists are in Unicode's order, which gives each syllable its number.
const initials: [Char; 19] = [
  'ㄱ', 'ㄲ', 'ㄴ', 'ㄷ', 'ㄸ', 'ㄹ', 'ㅁ', 'ㅂ', 'ㅃ', 'ㅅ', 'ㅆ', 'ㅇ', 'ㅈ', 'ㅉ', 'ㅊ', 'ㅋ',
  'ㅌ', 'ㅍ', 'ㅎ',
]

const finals: [Char; 27] = [
  'ㄱ', 'ㄲ', 'ㄳ', 'ㄴ', 'ㄵ', 'ㄶ', 'ㄷ', 'ㄹ', 'ㄺ', 'ㄻ', 'ㄼ', 'ㄽ', 'ㄾ', 'ㄿ', 'ㅀ', 'ㅁ',
  'ㅂ', 'ㅄ', 'ㅅ', 'ㅆ', 'ㅇ', 'ㅈ', 'ㅊ', 'ㅋ', 'ㅌ', 'ㅍ', 'ㅎ',
]

const vowel_count = 21
const final_choices = 28  // A syllable ends in one of the finals, or in none.

pub fn is_consonant(char: Char) -> Bool { initials.has(char) }
pub fn is_vowel(char: Char) -> Bool { char is 'ㅏ'..='ㅣ' }
pub fn is_final(char: Char) -> Bool { finals.has(char) }
pub fn is_plain(char: Char) -> Bool { char is 'ㄱ' | 'ㄷ' | 'ㅂ' | 'ㅅ' | 'ㅈ' }
pub fn is_plain_final(char: Char) -> Bool { char is 'ㄱ' | 'ㅅ' }
pub fn is_standalone(char: Char) -> Bool { char is 'ㄱ'..='ㅣ' }
pub fn is_syllable(char: Char) -> Bool { char is '가'..='힣' }

pub fn Letter.of(char: Char) -> Letter? {
  if is_consonant(char) { :consonant(char) } else if is_vowel(char) { :vowel(char) } else { none }
}

pub fn Letter.char(self) -> Char {
  match self {
    :consonant(char) => char
    :vowel(char) => char
  }
}

pub table tense(plain: Plain) -> Consonant {
  'ㄱ' => 'ㄲ'
  'ㄷ' => 'ㄸ'
  'ㅂ' => 'ㅃ'
  'ㅅ' => 'ㅆ'
  'ㅈ' => 'ㅉ'
}

pub table join_vowels(first: Vowel, second: Vowel) -> Vowel? {
  'ㅗ' | 'ㅏ' => 'ㅘ'
  'ㅗ' | 'ㅐ' => 'ㅙ'
  'ㅗ' | 'ㅣ' => 'ㅚ'
  'ㅜ' | 'ㅓ' => 'ㅝ'
  'ㅜ' | 'ㅔ' => 'ㅞ'
  'ㅜ' | 'ㅣ' => 'ㅟ'
  'ㅡ' | 'ㅣ' => 'ㅢ'
  _    | _    => none
}

table split_vowel(vowel: Vowel) -> (Vowel?, Vowel) {
  'ㅘ' => ('ㅗ', 'ㅏ')
  'ㅙ' => ('ㅗ', 'ㅐ')
  'ㅚ' => ('ㅗ', 'ㅣ')
  'ㅝ' => ('ㅜ', 'ㅓ')
  'ㅞ' => ('ㅜ', 'ㅔ')
  'ㅟ' => ('ㅜ', 'ㅣ')
  'ㅢ' => ('ㅡ', 'ㅣ')
  else => (none, vowel)
}

// ㄲ and ㅆ aren't compounds. A vowel takes all of one, unless the draft knows that it's a pair.
pub table join_finals(first: Final, second: Consonant) -> Final? {
  'ㄱ' | 'ㅅ' => 'ㄳ'
  'ㄴ' | 'ㅈ' => 'ㄵ'
  'ㄴ' | 'ㅎ' => 'ㄶ'
  'ㄹ' | 'ㄱ' => 'ㄺ'
  'ㄹ' | 'ㅁ' => 'ㄻ'
  'ㄹ' | 'ㅂ' => 'ㄼ'
  'ㄹ' | 'ㅅ' => 'ㄽ'
  'ㄹ' | 'ㅌ' => 'ㄾ'
  'ㄹ' | 'ㅍ' => 'ㄿ'
  'ㄹ' | 'ㅎ' => 'ㅀ'
  'ㅂ' | 'ㅅ' => 'ㅄ'
  _    | _    => none
}

// Returns what's left of a final without its last consonant, and that consonant.
pub table split_final(final: Final) -> (Final?, Consonant) {
  'ㄳ' => ('ㄱ', 'ㅅ')
  'ㄵ' => ('ㄴ', 'ㅈ')
  'ㄶ' => ('ㄴ', 'ㅎ')
  'ㄺ' => ('ㄹ', 'ㄱ')
  'ㄻ' => ('ㄹ', 'ㅁ')
  'ㄼ' => ('ㄹ', 'ㅂ')
  'ㄽ' => ('ㄹ', 'ㅅ')
  'ㄾ' => ('ㄹ', 'ㅌ')
  'ㄿ' => ('ㄹ', 'ㅍ')
  'ㅀ' => ('ㄹ', 'ㅎ')
  'ㅄ' => ('ㅂ', 'ㅅ')
  else => (none, final)
}

// Returns the one character that shows these letters as a syllable.
pub fn syllable(initial: Consonant, vowel: Vowel, final: Final?) -> Char {
  claim spelling.is_syllable(Int(result))
  claim spelling.initial_of(Int(result)) == Int(initial)
  claim spelling.vowel_of(Int(result)) == Int(vowel)
  claim spelling.has_final(Int(result)) == (final is not none)
  claim if final is some(letter) { spelling.final_of(Int(result)) == Int(letter) }

  row = initials.find(initial) else never
  column = Int(vowel) - Int('ㅏ')
  final_number = if final is some(letter) { 1 + (finals.find(letter) else never) } else { 0 }
  Char.of(u32(Int('가') + (row * vowel_count + column) * final_choices + final_number)) else never
}

// Appends the simple letters of a character, so that 뷁 adds ㅂㅜㅔㄹㄱ. A character that isn't
// Korean is added as it is.
pub fn spell(edit text: Text, char: Char) {
  claim utf8_chars(text) == utf8_chars(old text) + spelling.spelling(Int(char))

  if not is_syllable(char) { return spell_letter(edit text, char) }

  number = Int(char) - Int('가')
  (row, final_number) = (number / final_choices / vowel_count, number % final_choices)
  column = number / final_choices % vowel_count
  text.push_char(initials[row])
  spell_letter(edit text, Char.of(u32(Int('ㅏ') + column)) else never)
  if final_number > 0 { spell_letter(edit text, finals[final_number - 1]) }
}

fn spell_letter(edit text: Text, letter: Char) {
  claim utf8_chars(text) == utf8_chars(old text) + spelling.parts(Int(letter))

  (first, last): (Char?, Char) = if is_vowel(letter) {
    split_vowel(letter)
  } else if is_final(letter) {
    split_final(letter)
  } else {
    (none, letter)
  }

  if first is some(part) { text.push_char(part) }
  text.push_char(last)
}
