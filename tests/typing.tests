import hangul { Composer, Key, Keyboard, Update }
import ./helpers/two_set
import ./helpers/typist { expect_formed_and_retraced, press_all, typed }

test "each keystroke reports what it settled and what's still forming" {
  var composer = Composer.new(two_set.keyboard())
  expect composer.press('e') == Update { settled: "", forming: "ㄷ" }
  expect composer.press('k') == Update { settled: "", forming: "다" }
  expect composer.press('f') == Update { settled: "", forming: "달" }
  expect composer.press('r') == Update { settled: "", forming: "닭" }
  expect composer.press('i') == Update { settled: "달", forming: "갸" }
  expect composer.forming() == "갸"
  expect composer.press('!') == Update { settled: "갸!", forming: "" }
  expect composer.settle() == Update { settled: "", forming: "" }
}

test typed {
  "dkssudgktpdy"          => "안녕하세요"
  "rhoscksgdk?! dhoEh..." => "괜찮아?! 왜또..."
  "zhkd!! zzz bb"         => "쾅!! ㅋㅋㅋ ㅠㅠ"
  "3ro\né😀r k"           => "3개\né😀ㄱ ㅏ"
}

test "settling a syllable keeps a sound effect out of it" {
  expect typed("dhkzz") == "왘ㅋ"
  expect typed("zzzbb") == "ㅋㅋ큐ㅠ"

  var composer = Composer.new(two_set.keyboard())
  expect press_all(edit composer, "dhk") == ""
  expect composer.settle().settled == "와"
  expect composer.press('z') == Update { settled: "", forming: "ㅋ" }
}

// Types the keys, and returns what's forming after each backspace, until one isn't used.
fn unwound(keyboard: Keyboard, keys: Str) -> List<Text> {
  var composer = Composer.new(keyboard), steps = List<Text>()
  _ = press_all(edit composer, keys)
  while composer.backspace() is some(update) {
    expect update.settled == ""
    steps.push(update.forming)
  }

  steps
}

test "backspace removes one keystroke at a time" {
  keyboard = two_set.keyboard()
  expect unwound(keyboard, "qnpfr") == ["뷀", "붸", "부", "ㅂ", ""]
  expect unwound(keyboard, "RkR") == ["까", "ㄲ", ""]
  expect unwound(keyboard, "ml") == ["ㅡ", ""]
  expect unwound(keyboard, "dO") == ["ㅇ", ""]
}

test "backspace never reaches settled text" {
  keyboard = two_set.keyboard()
  expect unwound(keyboard, "").is_empty()
  expect unwound(keyboard, "gks ").is_empty()
  expect unwound(keyboard, "zzz") == [""]
  expect unwound(keyboard, "ekfrk") == ["ㄱ", ""]
}

test "a compound vowel that has its own key is one keystroke" {
  keyboard = Keyboard.new(two_set.rows() + [Key { key: ';', letter: 'ㅘ' }])
  expect unwound(keyboard, "r;d") == ["과", "ㄱ", ""]
  expect unwound(keyboard, "rhkd") == ["과", "고", "ㄱ", ""]
}

test "every syllable can be typed, and backspace retraces each of its keystrokes" {
  var composer = Composer.new(two_set.keyboard())
  for number in 0..two_set.syllable_count {
    expect_formed_and_retraced(edit composer, two_set.keys_of(number), two_set.syllable(number))
  }
}

fn expect_round_trip(numbers: [two_set.SyllableNumber]) {
  keys = numbers.map(two_set.keys_of).join("")
  expect typed(keys) == numbers.map(two_set.syllable).join("")
}

test "every final keeps its place before every initial" {
  for final in 0..28 {
    for initial in 0..19 { expect_round_trip([final, initial * 588]) }
  }
}

test "any run of syllables comes out as it was meant" (numbers: List<two_set.SyllableNumber>) {
  expect_round_trip(numbers)
}
