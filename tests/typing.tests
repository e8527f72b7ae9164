import hangul { Composer, Update }
import ./two_set

// Presses the keys in order, and returns all the text that they settle.
fn press_all(edit composer: Composer, keys: Str) -> Text {
  var text = ""
  for key in keys.chars { text.add(composer.press(key).settled) }
  text
}

fn typed(keys: Str) -> Text {
  var composer = Composer.new(two_set.keyboard())
  text = press_all(edit composer, keys)
  text + composer.settle().settled
}

test "each keystroke reports what it settled and what's still forming" {
  var composer = Composer.new(two_set.keyboard())
  expect composer.press('e') == Update { settled: "", forming: "ㄷ" }
  expect composer.press('k') == Update { settled: "", forming: "다" }
  expect composer.press('f') == Update { settled: "", forming: "달" }
  expect composer.press('r') == Update { settled: "", forming: "닭" }
  expect composer.press('i') == Update { settled: "달", forming: "갸" }
  expect composer.forming() == "갸"
  expect composer.press('!') == Update { settled: "갸!", forming: "" }
  expect composer.settle() == Update { settled: "", forming: "" }
}

test typed {
  "dkssudgktpdy"          => "안녕하세요"
  "rhoscksgdk?! dhoEh..." => "괜찮아?! 왜또..."
  "zhkd!! zzz bb"         => "쾅!! ㅋㅋㅋ ㅠㅠ"
  "3ro\né😀r k"           => "3개\né😀ㄱ ㅏ"
}

test "settling a syllable keeps a sound effect out of it" {
  expect typed("dhkzz") == "왘ㅋ"

  var composer = Composer.new(two_set.keyboard())
  expect press_all(edit composer, "dhk") == ""
  expect composer.settle().settled == "와"
  expect composer.press('z') == Update { settled: "", forming: "ㅋ" }
}
