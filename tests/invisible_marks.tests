import hangul { BadEnding, Composer, Key, Keyboard, Update, WordList }
import unicode
import ./helpers/two_set

// Puts a soft hyphen for each [S], and a word joiner for each [J].
fn marked(text: Str) -> Text { text.replace("[S]", "\u{ad}").replace("[J]", "\u{2060}") }

// Returns each suggestion as its range of bytes and its replacement.
fn offers(list: Str, text: Str, endings: Str = "", extra_rows: [Key] = []) -> Text {
  WordList.with_endings(Keyboard.new(two_set.rows() + extra_rows), marked(list), marked(endings))
    .suggest(marked(text))
    .map(it => "{it.start}-{it.end} {it.replacement}")
    .join(", ")
}

test "a mark doesn't split a listed word" {
  expect offers("rocket 개", "ro[S]cket ro[J]cket") == ""
}

test "a suggestion covers the marks inside its word, and none outside" {
  expect offers("고마워", "rhak[J]dnj") == "0-10 고마워"
  expect offers("고마워", "[J]rhak[J][S]dnj[J]!") == "3-15 고마워"
  expect offers("고마워", "[S][J] [J]") == ""
}

test "a mark beside an apostrophe changes neither the word nor its parts" {
  expect offers("do's 애 안녕", "do[J]'[J]s") == ""
  expect offers("do's 애 안녕", "‘[J]dkssud[J]’[J]이라고") == "6-12 안녕"
  expect offers("안녕 이라고", "dkssud[S]’[S]dlfkrh") == "0-6 안녕, 13-19 이라고"
}

test "a mark doesn't keep an accent from its letter, or the parts of a syllable apart" {
  expect offers("roé 개", "ro[S]e[S]\u{301}") == ""
  expect offers("\u{1112}[J]\u{1161}[J]\u{11ab}", "gks") == "0-3 한"
}

test "a listed word is read and offered without its marks" {
  expect offers("ro[S]cket", "개찯ㅅ 찯ㅅ") == "0-9 rocket"
}

test "so is an ending, and a refused entry starts at its first visible character" {
  expect offers("학교", "gkrrydptj gkrrydp", "에[J]서") == "0-9 학교에서"
  expect offers("학교", "", "에 [S]ㅋ[S]ㅋ") fails BadEnding { offset: 6 }
}

test "other blanks still separate words" {
  expect offers("사과 배", "tkrhk\u{200b}qo") == "0-5 사과, 8-10 배"

  word_list = WordList.new(two_set.keyboard(), "사과 배")
  for range in (unicode.property_ranges("Default_Ignorable_Code_Point") else never).chunks(2) {
    for code in range[0]..=range[1] {
      // A combining mark, such as a variation selector, belongs to the letter before it.
      char = Char.of(u32(code)) else never
      if code is 0xAD | 0x2060 or unicode.category(char) is :nonspacing_mark { continue }
      expect word_list.suggest("tkrhk{char}qo").map(it => it.replacement) == ["사과", "배"]
    }
  }
}

test "a mark that has a key is a keystroke, and the other mark is still invisible" {
  soft_hyphen = [Key { key: '\u{ad}', letter: 'ㅏ' }]
  expect offers("가", "r[S]", extra_rows: soft_hyphen) == "0-3 가"
  expect offers("가", "r[J][S][J]", extra_rows: soft_hyphen) == "0-6 가"
  expect offers("가", "r[S][J][S]", extra_rows: [Key { key: '\u{2060}', letter: 'ㅏ' }]) == "0-6 가"
}

test "typing a mark ends the syllable, and keeps the mark" {
  mark = each('\u{ad}', '\u{2060}')
  var composer = Composer.new(two_set.keyboard())
  expect composer.press('r') == Update { settled: "", forming: "ㄱ" }
  expect composer.press(mark) == Update { settled: "ㄱ{mark}", forming: "" }
}
