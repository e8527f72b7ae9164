import hangul { Key, Keyboard, Suggestion, WordList }
import ./helpers/suggester { offers }
import ./helpers/two_set
import ./helpers/typist { typed, typed_in_modes }

test "a word in either wrong mode is found, at its offset in bytes" {
  expect offers("안녕\nhello\n", "야, dkssud! ㅗ디ㅣㅐ?") == "5-11 안녕, 13-25 hello"
}

test "only whole listed words are offered" {
  expect offers("", "dkssud") == ""
  expect offers("안녕", "") == ""
  expect offers("안녕", "dkssudgktpdy dkssu édkssud") == ""
  expect offers("원", "100dnjs") == "3-7 원"
}

test "a word that touches an emoji is still found" {
  heart = "\u{2764}\u{fe0f}"
  expect offers("안녕", "{heart}dkssud{heart}dkssud") == "6-12 안녕, 18-24 안녕"
  expect offers("{heart}안녕", "dkssud") == "0-6 안녕"
}

test "an emoji or a blank separates words, even if Unicode calls it a letter" {
  gap = each("\u{2139}\u{fe0f}", "\u{3164}")  // These are ℹ️ and the Hangul filler.
  expect offers("안녕", "dkssud{gap}dkssud") == "0-6 안녕, {6 + gap.size}-{12 + gap.size} 안녕"
  expect offers("안녕{gap}", "dkssud") == "0-6 안녕"
}

test "ㆍ separates words as a middle dot does, in the text and in the list" {
  expect offers(each("사과\n배", "사과ㆍ배"), "tkrhkㆍqo") == "0-5 사과, 8-10 배"
}

test "ㆍ is part of a word if it's a key" {
  keyboard = Keyboard.new(two_set.rows() + [Key { key: 'ㆍ', letter: 'ㅏ' }])
  expect WordList.new(keyboard, "사과 배 가 hㆍt")
      .suggest("tkrhkㆍqo rㆍ ㅗㅏㅅ")
      .map(it => it.replacement)
    == ["가", "hㆍt"]
}

test "a listed word is left alone, whatever its case" {
  expect offers("해", "go") == "0-2 해"
  expect offers("해 go", "go Go GO 해") == ""
}

test "a word is listed in capitals too, even if they spell it differently" {
  expect offers("ㅡㅁㄴㄴㄸ ㅑㅣㅑㅏ", "MASSE ILIK") == "0-5 ㅡㅁㄴㄴㄸ, 6-10 ㅑㅣㅑㅏ"
  expect offers("ㅡㅁㄴㄴㄸ ㅑㅣㅑㅏ maße ılık", "MASSE ILIK") == ""
}

test "a Greek word is listed in title case too, though its accent then comes after its iota" {
  (small, title) = each(
    ("\u{1fb7}'rk", "\u{1fbc}\u{342}'rk"),
    ("\u{1fc7}'rk", "\u{1fcc}\u{342}'rk"),
    ("\u{1ff7}'rk", "\u{1ffc}\u{342}'rk"),
  )
  expect offers("가", title) == "6-8 가"
  expect offers("가 {small}", title) == ""
  expect offers("가 {title}", small) == ""
}

test "in capitals, a Greek letter keeps its accent and doesn't pass it to its iota" {
  listed = each("\u{1fb7}'rk", "\u{1fbc}\u{342}'rk")
  (right, misplaced) = ("\u{391}\u{342}\u{399}", "\u{391}\u{399}\u{342}")
  expect offers(listed, "{right}'까 {misplaced}'까") == "0-10 {right}'RK"
  expect offers("가 {listed}", "{right}'RK") == ""
  expect offers("가 {listed}", "\u{3b1}\u{1fd6}'rk") == "6-8 가"  // αῖ is another word.
}

test "shift counts only where the table says so" {
  expect offers("또 도 안녕", "Eh eh DKSSUD") == "0-2 또, 0-2 도, 3-5 도, 6-12 안녕"
}

test "a word that's typed with Caps Lock on is repaired" {
  expect offers("고마워 학교 했어", "RHAKDNJ GKRRY GOtDJ") == "0-7 고마워, 8-13 학교, 14-19 했어"
}

test "a word that an editor gave a capital is repaired" {
  expect offers("고마워", "Rhakdnj") == "0-7 고마워"
  expect offers("가자 됐어", "Rkwk EhoTdj") == "0-4 가자, 5-11 됐어"
}

test "repairs come by reading first, and each comes once" {
  expect offers("잘 짤", "WKF Wkf wkf") == "0-3 짤, 0-3 잘, 4-7 짤, 4-7 잘, 8-11 잘"
}

test "Caps Lock is only allowed for if at least half of the letters from A to Z are capitals" {
  expect offers("따 깎 따따요", "eK rKr eK따요") == "0-2 따, 7-15 따따요"
}

test "Caps Lock is missed if most of a word's keys are shifted" {
  expect offers("껐", "rJt RjT") == "4-7 껐"
}

test "a reading has the same repairs as a word that's written that way" {
  expect offers("PC방 the", "pcQKD Tㅗㄷ") == "0-5 PC방, 6-13 The, 6-13 the"
}

test "only a capital from A to Z has another reading, whatever its normal form" {
  keyboard = Keyboard.new(two_set.rows() + [Key { key: 'é', letter: 'ㄱ' }])
  expect WordList.new(keyboard, "가").suggest("Ék E\u{301}k éK")
    == [Suggestion { start: 9, end: 12, replacement: "가" }]
}

test "a small letter isn't read as a capital, and a listed word is spared in every reading" {
  expect offers("또 까자 해 go", "eh rkwk GO Go") == ""
}

test "sound effects are left alone" {
  expect offers("z zzz bb", "ㅋ ㅋㅋㅋ ㅠㅠ") == ""
  expect offers("gee ㅎㄷㄷ", "ㅎㄷㄷ") == ""
  expect offers("안 왘 PC왘", "ㅇㅏㄴ 와ㅋ PC와ㅋ") == ""
}

test "a sound effect of several letters has to be listed, and one letter is never a word" {
  expect offers("gee a I", "ㅎㄷㄷ ㅁ ㅑ") == "0-9 gee"
}

test "standalone letters can still be a wrong mode, or a repair" {
  expect offers("cat ho", "ㅊㅁㅅ ㅙ") == "0-9 cat, 10-13 ho"
  expect offers("ㅋㅋㅋ", "zzz") == "0-3 ㅋㅋㅋ"
}

test "a word may mix the modes, or have an apostrophe" {
  expect offers("안녕하세요", "dkssud하세요") == "0-15 안녕하세요"
  expect offers("PC방", "PCqkd ㅖㅊ방") == "0-5 PC방, 6-15 PC방"
  expect offers("don't", "애ㅜ’ㅅ don’t") == "0-12 don't"
}

test "a word before a closing quote is repaired, and so is the particle after it" {
  expect offers("안녕 이라고", "‘dkssud’이라고") == "3-9 안녕"
  expect offers("고마워 라고", "'RHAKDNJ'FKRH") == "1-8 고마워, 9-13 라고"
}

test "a word isn't cut at an apostrophe if it's listed or has a repair" {
  expect offers("don't don 애 do's", "애ㅜ’ㅅ do's") == "0-12 don't"
  expect offers("애 do's", "DO’S") == ""
  expect offers("가 까 가'가", "RK'RK") == "0-5 가'가"
}

test "each part of a word is spared or repaired as a word of its own" {
  expect offers("해 go zz 가", "go'ㅋㅋ’rk'Rk") == "12-14 가, 15-17 가"
}

test "half of a contraction may get an offer, unless the whole word around it is listed" {
  expect offers("애", "do's") == "0-2 애"
  expect offers("애 do's", "‘do's’ ‘do's’라고") == "14-16 애"
}

test "‘, ´ and a backtick aren't apostrophes" {
  expect offers("do's 애", "do\u{2018}s do\u{b4}s do\u{60}s do\u{2019}s")
    == "0-2 애, 7-9 애, 13-15 애"
}

test "an entry in the list is never cut" {
  expect offers("안녕'이라고", "dkssud dlfkrh") == ""
  expect offers("애 do's", "do") == "0-2 애"
}

test "a word is only cut at an apostrophe that has no key of its own" {
  (keyed, unkeyed) = each(('\'', '’'), ('’', '\''))
  word_list =
    WordList.new(Keyboard.new(two_set.rows() + [Key { key: keyed, letter: 'ㅜ' }]), "가 구")
  expect word_list.suggest("rk{keyed}rk").is_empty()
  expect word_list.suggest("rk{unkeyed}r{keyed}").map(it => it.replacement) == ["가", "구"]
}

test "a mixed word is repaired when its modes were swapped" {
  expect offers("PC방 T셔츠 비타민C", "ㅖㅊqkd ㅆtucm qlxkalsㅊ")
    == "0-9 PC방, 10-17 T셔츠, 18-28 비타민C"
}

test "every word that fits is offered once, in the list's order" {
  expect offers("us US us", "ㅕㄴ") == "0-6 us, 0-6 US"
}

test "a list may come from any editor" {
  list = "\u{feff}안녕\r\n\r\n  \u{1112}\u{1161}\u{11ab}\t52\r\n"
  expect offers(list, "dkssud gks 한") == "0-6 안녕, 7-10 한"
}

test "suggestions follow the supplied table" {
  keyboard = Keyboard.new([Key { key: '1', letter: 'ㄱ' }, Key { key: ';', letter: 'ㅘ' }])
  expect WordList.new(keyboard, "과").suggest("rhk 1;")
    == [Suggestion { start: 4, end: 6, replacement: "과" }]
}

test "punctuation that has a key is part of the word before it" {
  keyboard = Keyboard.new(two_set.rows() + [Key { key: ',', letter: 'ㅈ' }])
  expect WordList.new(keyboard, "나 낮 안녕").suggest("나, dkssud,")
    == [Suggestion { start: 0, end: 4, replacement: "낮" }]
}

test "a repair has a straight apostrophe" { expect offers("don’t", "애ㅜ’ㅅ") == "0-12 don't" }

test "a curled apostrophe that has its own key isn't taken for a straight one" {
  rows = [Key { key: '’', letter: 'ㅜ' }, Key { key: '\'', letter: 'ㅏ' }] + two_set.rows()
  word_list = WordList.new(Keyboard.new(rows), "구 가 눈 s's")
  expect word_list.suggest("r’ r' s’s").map(it => it.replacement) == ["구", "가"]
}

test "a repair keeps the capitals that shift left a trace of" {
  expect offers("the", "솓 쏟 쏘ㄸ") == "0-3 the, 4-7 The, 8-14 THE"
  expect offers("the The", "쏟") == "0-3 The"
  expect offers("go", "해 ㅎㅒ") == "0-3 go, 4-10 GO"
}

test "a listed capital has to be typed if shift changes that key" {
  expect offers("Paris Seoul", "ㅔㅁ갼 ㅖㅁ갼 ㄴ대ㅕㅣ") == "10-19 Paris, 20-32 Seoul"
}

test "any Korean word that's typed in Latin mode is repaired" (
  first: two_set.SyllableNumber,
  rest: List<two_set.SyllableNumber>,
) {
  numbers = [first] + rest
  (word, keys) = (numbers.map(two_set.syllable).join(""), numbers.map(two_set.keys_of).join(""))
  expect offers(word, "({keys}) {word}") == "1-{1 + keys.size} {word}"
}

test "any Korean word is repaired despite an automatic capital or Caps Lock" (
  first: two_set.SyllableNumber,
  rest: List<two_set.SyllableNumber>,
) {
  numbers = [first] + rest
  (word, keys) = (numbers.map(two_set.syllable).join(""), numbers.map(two_set.keys_of).join(""))
  capitalized = keys[..1].upper_ascii() + keys[1..]
  expect offers(word, capitalized) == "0-{keys.size} {word}"

  locked = two_set.with_caps_lock(keys)
  if suggests_caps_lock(locked) { expect offers(word, locked) == "0-{keys.size} {word}" }
}

fn suggests_caps_lock(word: Str) -> Bool {
  word.bytes.count(key => key is 'A'..='Z') >= max(1, word.bytes.count(key => key is 'a'..='z'))
}

type LatinLetter = Char where it is 'a'..='z' | 'A'..='Z'

test "any Latin word that's typed in Korean mode is repaired" (rest: List<LatinLetter>) {
  // Two different letters come first, so that the word isn't a sound effect.
  word = each("ab", "ak", "ha", "hk") + Text.from_chars(rest)
  mistyped = typed(word)
  expect offers(word, "({mistyped}) {word}") == "1-{1 + mistyped.size} {word}"
}

// A key, the mode that the writer meant it for, and the mode that it was typed in.
data Press { key: LatinLetter, is_meant_korean: Bool, is_typed_korean: Bool }

test "a word is repaired whichever of its keys were in the wrong mode" (rest: List<Press>) {
  // The first two letters differ, so that the word isn't a sound effect.
  presses = [
    Press { key: 'r', is_meant_korean: each(false, true), is_typed_korean: each(false, true) },
    Press { key: 'k', is_meant_korean: each(false, true), is_typed_korean: each(false, true) },
  ] + rest
  (keys, keyboard) = (Text.from_chars(presses.map(press => press.key)), two_set.keyboard())
  meant = typed_in_modes(keys, keyboard, at => presses[at].is_meant_korean)
  mistyped = typed_in_modes(keys, keyboard, at => presses[at].is_typed_korean)
  (found, range) = (offers(meant, mistyped), "0-{mistyped.size}")
  if mistyped == meant {
    expect found == ""
  } else if suggests_caps_lock(mistyped) {
    // Its first key may then have been shifted, which adds the same word with capitals.
    capitals: List<Text> = ["R{meant.trim_prefix("r")}", meant.upper_ascii()]
    expect found == "{range} {meant}"
      or capitals.any(it => found == "{range} {meant}, {range} {it}")
  } else {
    expect found == "{range} {meant}"
  }
}
