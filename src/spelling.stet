// What it means for text to have certain letters, for the claims to use. This is written from the
// Unicode standard, and shares nothing with the code that it judges. A character is its code point.

part proofs/spelling

// Returns the simple letters of a text, in order.
pub spec fn spelled(text: [u8]) -> [Int] { utf8_chars(text).flat_map(code => spelling(code)) }

// Returns the simple letters of a character, so that 뷁 gives ㅂ, ㅜ, ㅔ, ㄹ and ㄱ. A character
// that isn't Korean stands for itself.
pub spec fn spelling(code: Int) -> [Int] {
  if not is_syllable(code) { return parts(code) }
  [initial_of(code)]
    + parts(vowel_of(code))
    + if has_final(code) { parts(final_of(code)) } else { [] }
}

// The same, but with each tense consonant as its plain one twice, so that 깎 gives ㄱ, ㄱ, ㅏ, ㄱ
// and ㄱ.
pub spec fn spelled_plainly(text: [u8]) -> [Int] {
  utf8_chars(text).flat_map(code => plain_spelling(code))
}

pub spec fn plain_spelling(code: Int) -> [Int] {
  if not is_syllable(code) { return plain_parts(code) }
  plain_parts(initial_of(code))
    + parts(vowel_of(code))
    + if has_final(code) { plain_parts(final_of(code)) } else { [] }
}

// Some letters, spelled both ways. The top of draft.stet says why the claims need both.
pub spec data Letters { exact: [Int], plain: [Int] }

pub spec fn letters_in(text: [u8]) -> Letters {
  Letters { exact: spelled(text), plain: spelled_plainly(text) }
}

pub spec fn letters_of(code: Int) -> Letters {
  Letters { exact: spelling(code), plain: plain_spelling(code) }
}

pub spec fn Letters.then(self, next: Letters) -> Letters {
  Letters { exact: @exact + next.exact, plain: @plain + next.plain }
}

// Both are the same letters in the same order, though a pair may be spelled the other way.
pub spec fn same_letters(a: Letters, b: Letters, has_pair: Bool) -> Bool {
  a.plain == b.plain and (has_pair or a.exact == b.exact)
}

// The same, except that `rest` lacks one or more of the last letters.
pub spec fn fewer_letters(rest: Letters, all: Letters, has_pair: Bool) -> Bool {
  is_shorter_start(rest.plain, all.plain) and (has_pair or is_shorter_start(rest.exact, all.exact))
}

spec fn is_shorter_start(start: [Int], whole: [Int]) -> Bool {
  start.is_prefix_of(whole) and start.size < whole.size
}

pub spec fn is_one_syllable(text: [u8]) -> Bool { utf8_chars(text) is [code] and is_syllable(code) }
pub spec fn shows_final(text: [u8]) -> Bool { utf8_chars(text) is [code] and has_final(code) }

// The letter can be typed without settling any of the characters that are shown.
pub spec fn has_room(shown: [Int], letter: Int) -> Bool {
  shown.is_empty() or joins(shown[0], letter)
}

// A character and the letter after it make one character. Standalone consonants never do.
pub spec fn joins(shown: Int, letter: Int) -> Bool {
  if has_final(shown) { return make_a_compound(final_of(shown), letter) }
  if is_syllable(shown) {
    return make_a_compound(vowel_of(shown), letter) or is_final(letter)
  }

  if is_vowel(shown) { make_a_compound(shown, letter) } else { is_vowel(letter) }
}

// With double presses on, this letter makes a pair with the last one that's shown.
pub spec fn makes_a_pair(shown: [Int], letter: Int) -> Bool {
  if shown.size != 1 { return false }
  if has_final(shown[0]) {
    return final_of(shown[0]) == letter and letter is 'ㄱ' | 'ㅅ'
  }

  shown[0] == letter and is_plain(letter)
}

spec fn make_a_compound(first: Int, second: Int) -> Bool {
  any compound in 0x3131..=0x3163 { parts(compound) == [first, second] }
}

pub spec fn initial_of(syllable: Int) -> Int { initial_at((syllable - 0xAC00) / 588) }
pub spec fn vowel_of(syllable: Int) -> Int { 0x314F + (syllable - 0xAC00) / 28 % 21 }
pub spec fn final_of(syllable: Int) -> Int { final_at((syllable - 0xAC00) % 28) }

// Any consonant can begin a syllable, except for a compound such as ㄳ.
pub spec fn is_initial(code: Int) -> Bool { 0x3131 <= code <= 0x314E and parts(code).size == 1 }

spec fn is_final(code: Int) -> Bool {
  0x3131 <= code <= 0x314E and code is not ('ㄸ' | 'ㅃ' | 'ㅉ')
}

pub spec fn is_plain(code: Int) -> Bool { code is 'ㄱ' | 'ㄷ' | 'ㅂ' | 'ㅅ' | 'ㅈ' }
pub spec fn is_vowel(code: Int) -> Bool { 0x314F <= code <= 0x3163 }
pub spec fn is_syllable(code: Int) -> Bool { 0xAC00 <= code <= 0xD7A3 }
pub spec fn is_standalone(code: Int) -> Bool { 0x3131 <= code <= 0x3163 }
pub spec fn is_korean(code: Int) -> Bool { is_standalone(code) or is_syllable(code) }
pub spec fn has_final(code: Int) -> Bool { is_syllable(code) and (code - 0xAC00) % 28 != 0 }

pub spec fn parts(letter: Int) -> [Int] {
  match letter {
    'ㅘ' => ['ㅗ', 'ㅏ']
    'ㅙ' => ['ㅗ', 'ㅐ']
    'ㅚ' => ['ㅗ', 'ㅣ']
    'ㅝ' => ['ㅜ', 'ㅓ']
    'ㅞ' => ['ㅜ', 'ㅔ']
    'ㅟ' => ['ㅜ', 'ㅣ']
    'ㅢ' => ['ㅡ', 'ㅣ']
    'ㄳ' => ['ㄱ', 'ㅅ']
    'ㄵ' => ['ㄴ', 'ㅈ']
    'ㄶ' => ['ㄴ', 'ㅎ']
    'ㄺ' => ['ㄹ', 'ㄱ']
    'ㄻ' => ['ㄹ', 'ㅁ']
    'ㄼ' => ['ㄹ', 'ㅂ']
    'ㄽ' => ['ㄹ', 'ㅅ']
    'ㄾ' => ['ㄹ', 'ㅌ']
    'ㄿ' => ['ㄹ', 'ㅍ']
    'ㅀ' => ['ㄹ', 'ㅎ']
    'ㅄ' => ['ㅂ', 'ㅅ']
    else => [letter]
  }
}

// Like `parts`, but it splits a tense consonant too.
pub spec fn plain_parts(letter: Int) -> [Int] {
  match letter {
    'ㄲ' => ['ㄱ', 'ㄱ']
    'ㄸ' => ['ㄷ', 'ㄷ']
    'ㅃ' => ['ㅂ', 'ㅂ']
    'ㅆ' => ['ㅅ', 'ㅅ']
    'ㅉ' => ['ㅈ', 'ㅈ']
    else => parts(letter)
  }
}

spec fn initial_at(index: Int) -> Int {
  match index {
    0 => 'ㄱ'
    1 => 'ㄲ'
    2 => 'ㄴ'
    3 => 'ㄷ'
    4 => 'ㄸ'
    5 => 'ㄹ'
    6 => 'ㅁ'
    7 => 'ㅂ'
    8 => 'ㅃ'
    9 => 'ㅅ'
    10 => 'ㅆ'
    11 => 'ㅇ'
    12 => 'ㅈ'
    13 => 'ㅉ'
    14 => 'ㅊ'
    15 => 'ㅋ'
    16 => 'ㅌ'
    17 => 'ㅍ'
    else => 'ㅎ'
  }
}

spec fn final_at(index: Int) -> Int {
  match index {
    1 => 'ㄱ'
    2 => 'ㄲ'
    3 => 'ㄳ'
    4 => 'ㄴ'
    5 => 'ㄵ'
    6 => 'ㄶ'
    7 => 'ㄷ'
    8 => 'ㄹ'
    9 => 'ㄺ'
    10 => 'ㄻ'
    11 => 'ㄼ'
    12 => 'ㄽ'
    13 => 'ㄾ'
    14 => 'ㄿ'
    15 => 'ㅀ'
    16 => 'ㅁ'
    17 => 'ㅂ'
    18 => 'ㅄ'
    19 => 'ㅅ'
    20 => 'ㅆ'
    21 => 'ㅇ'
    22 => 'ㅈ'
    23 => 'ㅊ'
    24 => 'ㅋ'
    25 => 'ㅌ'
    26 => 'ㅍ'
    else => 'ㅎ'
  }
}
