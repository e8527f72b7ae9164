import hangul { BadEnding, Composer, Key, Keyboard, Update, WordList }
import unicode
import ./helpers/suggester { offers }
import ./helpers/two_set

const shy = '\u{ad}'   // A soft hyphen.
const wj = '\u{2060}'  // A word joiner.

test "an invisible mark doesn't split a listed word" {
  expect offers("rocket 개", "ro{shy}cket ro{wj}cket") == ""
}

test "a suggestion covers the invisible marks inside its word, and none outside" {
  expect offers("고마워", "rhak{wj}dnj") == "0-10 고마워"
  expect offers("고마워", "{wj}rhak{wj}{shy}dnj{wj}!") == "3-15 고마워"
  expect offers("고마워", "{shy}{wj} {wj}") == ""
}

test "an invisible mark beside an apostrophe changes neither the word nor its parts" {
  expect offers("do's 애 안녕", "do{wj}'{wj}s") == ""
  expect offers("do's 애 안녕", "‘{wj}dkssud{wj}’{wj}이라고") == "6-12 안녕"
  expect offers("안녕 이라고", "dkssud{shy}’{shy}dlfkrh") == "0-6 안녕, 13-19 이라고"
}

test "an invisible mark splits neither a letter from its accent nor the parts of a syllable" {
  expect offers("roé 개", "ro{shy}e{shy}\u{301}") == ""
  expect offers("\u{1112}{wj}\u{1161}{wj}\u{11ab}", "gks") == "0-3 한"
}

test "a listed word is read and offered without its invisible marks" {
  expect offers("ro{shy}cket", "개찯ㅅ 찯ㅅ") == "0-9 rocket"
}

test "so is an ending, and a refused entry starts at its first visible character" {
  expect offers("학교", "gkrrydptj gkrrydp", "에{wj}서") == "0-9 학교에서"
  expect offers("학교", "", "에 {shy}ㅋ{shy}ㅋ") fails BadEnding { offset: 6 }
}

test "other blanks still separate words" {
  expect offers("사과 배", "tkrhk\u{200b}qo") == "0-5 사과, 8-10 배"

  word_list = WordList.new(two_set.keyboard(), "사과 배")
  for range in (unicode.property_ranges("Default_Ignorable_Code_Point") else never).chunks(2) {
    for code in range[0]..=range[1] {
      // A combining mark, such as a variation selector, belongs to the letter before it.
      char = Char.of(u32(code)) else never
      if code is 0xAD | 0x2060 or unicode.category(char) is :nonspacing_mark { continue }
      expect word_list.suggest("tkrhk{char}qo").map(it => it.replacement) == ["사과", "배"]
    }
  }
}

test "a soft hyphen or a word joiner that has a key is a keystroke, and the other is invisible" {
  soft_hyphen = [Key { key: shy, letter: 'ㅏ' }]
  expect offers("가", "r{shy}", extra_rows: soft_hyphen) == "0-3 가"
  expect offers("가", "r{wj}{shy}{wj}", extra_rows: soft_hyphen) == "0-6 가"
  expect offers("가", "r{shy}{wj}{shy}", extra_rows: [Key { key: wj, letter: 'ㅏ' }]) == "0-6 가"
}

test "typing a soft hyphen or a word joiner ends the syllable, and keeps the character" {
  key = each(shy, wj)
  var composer = Composer.new(two_set.keyboard())
  expect composer.press('r') == Update { settled: "", forming: "ㄱ" }
  expect composer.press(key) == Update { settled: "ㄱ{key}", forming: "" }
}
