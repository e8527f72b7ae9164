import ./keyboard { Key }
import /tests/helpers/alphabet
import /tests/helpers/two_set

fn words_in(text: Str, extra_rows: [Key] = []) -> List<Text> {
  spans = find(Keyboard.new(two_set.rows() + extra_rows), text)
  spans.map(span => "{span.of(text)}")
}

test "spaces, digits and punctuation separate words" {
  expect words_in("").is_empty()
  expect words_in("...dkssud, 100원!ㅋㅋ\nPC방") == ["dkssud", "원", "ㅋㅋ", "PC방"]
}

test "no emoji, space, invisible character, digit or symbol is taken for a letter" {
  keyboard = two_set.keyboard()
  name = each("Emoji", "White_Space", "Default_Ignorable_Code_Point", "N", "P", "S")
  for range in (unicode.property_ranges(name) else never).chunks(2) {
    for code in range[0]..=range[1] {
      char = Char.of(u32(code)) else never
      text = "{char}a {char}{char}ㄱ"
      expect find(keyboard, text).map(span => span.of(text)) == ["a", "ㄱ"]
    }
  }
}

test "every middle dot separates words, unless it's a key" {
  dot = each(
    '\u{b7}',
    '\u{2022}',
    '\u{2027}',
    '\u{2219}',
    '\u{22c5}',
    '\u{30fb}',
    '\u{318d}',
    '\u{ff65}',
  )
  text = "{dot}a{dot}{dot}ㄱ'{dot}\u{301}가{dot}"
  expect words_in(text) == ["a", "ㄱ", "가"]
  expect words_in(text, [Key { key: dot, letter: 'ㅏ' }]) == [text]
}

test "an accent or an inner apostrophe doesn't split a word" {
  expect words_in("café cafe\u{301}s") == ["café", "cafe\u{301}s"]
  expect words_in("'don't' 애ㅜ’ㅅ a''b") == ["don't", "애ㅜ’ㅅ", "a", "b"]
}

test "a combining mark that isn't on a letter is no part of a word" {
  expect words_in("\u{301}a \u{301}\u{301} b'\u{301}c") == ["a", "b", "c"]
  expect words_in("a\u{301}\u{302}'b") == ["a\u{301}\u{302}'b"]
}

test "punctuation is part of a word if it's a key" {
  expect words_in("r;d") == ["r", "d"]
  expect words_in("r;d", [Key { key: ';', letter: 'ㅘ' }]) == ["r;d"]
}

test "every syllable has the same keystrokes as the keys that type it" {
  keyboard = two_set.keyboard()
  for number in 0..two_set.syllable_count {
    keys = two_set.keys_of(number)
    expect keystrokes(keyboard, two_set.syllable(number)) == keystrokes(keyboard, keys)
  }

  expect keystrokes(keyboard, "뷁ㄳㅘR'é") == "ㅂㅜㅔㄹㄱㄱㅅㅗㅏㄲ'é"
}

fn normalized(word: Str) -> Text { normalize(two_set.keyboard(), word) }

test normalized {
  "\u{1112}\u{1161}\u{11ab}" => "한"
  "ㅎㅏㄴ"                   => "ㅎㅏㄴ"
  "don’t"                    => "don't"
}

test "no change of case or normal form changes what a character is listed as" {
  keyboard = two_set.keyboard()
  for code in 0..=0x10FFFF {
    word = normalize(keyboard, "{Char.of(u32(code)) else continue}")
    for form in [capitalize(word), unicode.upper(word), unicode.lower(word), unicode.nfd(word)] {
      expect fold(normalize(keyboard, form)) == fold(word)
    }
  }
}

// Changing the case of the decomposed form leaves each accent on its own letter. It also reaches a
// title case that takes several characters, as that of ᾷ does.
test "nor does it change what a letter is listed as with any accent on it" {
  keyboard = two_set.keyboard()
  for code in 0..=0x10FFFF {
    letter = "{Char.of(u32(code)) else continue}"
    if unicode.upper(letter) == unicode.lower(letter) { continue }
    for accent in 0x300..=0x36F {
      word = unicode.nfd("{letter}{Char.of(u32(accent)) else never}")
      key = fold(normalize(keyboard, word))
      for form in [capitalize(word), unicode.upper(word), unicode.lower(word)] {
        expect fold(normalize(keyboard, form)) == key
      }
    }
  }
}

test "folding leaves an ending or a tail as it is, after any character" {
  keyboard = two_set.keyboard()
  for code in 0..=0x10FFFF {
    stem = normalize(keyboard, "{Char.of(u32(code)) else continue}")
    key = fold(stem)
    for suffix in ["가", "ㄱ", "ㅏ"] {
      expect fold(normalize(keyboard, stem + suffix)) == key + suffix
    }

    expect key.chars.map(is_korean).last() == stem.chars.map(is_korean).last()
  }
}

test "folding leaves every Korean character as it is" {
  for char, _ in alphabet.letters_of {
    expect fold(normalized("A{char}{char}ㄱ")) == "a{char}{char}ㄱ"
  }
}

test fold {
  "Don’t"  => "don't"
  "CAFÉ"   => "café"
  "ㅇㅏ안" => "ㅇㅏ안"
}

// Returns a K for each letter that's shown in Korean, and an L for each of the others.
fn modes_in(word: Str) -> Text {
  keyboard = Keyboard.new(two_set.rows() + [Key { key: ';', letter: 'ㅘ' }])
  modes(keyboard, word).map(is_korean => if is_korean { "K" } else { "L" }).join("")
}

test modes_in {
  "don't"   => "LLLLL"
  "애ㅜ'ㅅ" => "KKKLK"
  "PC방"    => "LLKKK"
  "ㄱ;ㅇ"   => "KLLK"
}

test is_sound_effect {
  "ㅋ"     => true
  "ㅠㅠㅠ" => true
  "ㅊㅁㅅ" => false
  "하하"   => false
  "zzz"    => false
}
