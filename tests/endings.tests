import hangul { BadEnding, Key, Keyboard, WordList }
import unicode
import ./helpers/alphabet
import ./helpers/invisible_runs { InvisibleRuns }
import ./helpers/two_set

// Returns the offset at which a text of endings is refused.
fn refusal(endings: Str, keyboard: Keyboard = two_set.keyboard()) -> Size? {
  _ = WordList.with_endings(keyboard, "학교", endings) catch BadEnding(bad) { return bad.offset }
  none
}

test refusal {
  ""                => none
  "에\nㅂ니다\ns\n" => 4
  "ㅋㅋ"            => 0
  "ㄳ"              => 0
  "ㅘ"              => 0
  "s"               => 0
  "-에 -에 ㄲ"      => none
  "ㅋ 요ㅋ"         => 4
  "에'서"           => 0
  "에\u{301}"       => 0
}

test "an entry is judged in its composed form, and its offset is in the text as it was given" {
  expect refusal(unicode.nfd("에서")) is none
  expect refusal("\u{feff}{unicode.nfd("에서")}\r\ns") == 17
}

test "endings are split as words are, so punctuation that has a key is part of an entry" {
  expect refusal("에ㆍ은,7ㅋ") is none
  expect refusal("은 -에", Keyboard.new([Key { key: '-', letter: 'ㅏ' }])) == 4
}

const pieces: List<Text> = ["에", "ㅋ", " 서", " ㅋ", " ", "s", "’", "\u{301}", "\u{1112}\u{1161}"]
type Piece = Int where 0 <= it < 9

test "invisible marks only move a refusal" (drawn: List<Piece>, invisible: InvisibleRuns) {
  text = drawn.map(piece => pieces[piece]).join("")
  expect refusal(invisible.put_in(text))
    == refusal(text).map(offset => invisible.moved_start(text, offset))
}

test "the only letters that are entries by themselves are syllables and simple standalone ones" {
  keyboard = Keyboard.new([])
  for code in 0..=0xFFFF {
    char = Char.of(u32(code)) else continue
    if not unicode.is_letter(char) or char is 'ℹ' | 'ㆍ' or unicode.is_default_ignorable(char) {
      continue
    }

    is_entry = char is '가'..='힣' or alphabet.letters_of.get(char) == "{char}"
    expect (refusal("{char}", keyboard) is none) == is_entry
  }
}
