import hangul { Composer, Key, Keyboard, Update }
import ./helpers/two_set
import ./helpers/typist { expect_formed_and_retraced, press_all, typed, typed_with_pairs }

fn doubling() -> Composer { Composer.with_double_presses(two_set.keyboard()) }

test "any of the five pairs at the start of a character" {
  expect typed_with_pairs("rrk eekf qqkd ttkf wwkd rrhkd") == "까 딸 빵 쌀 짱 꽝"
  expect typed_with_pairs("ghkfwwkr rrkarrka") == "활짝 깜깜"
  expect typed_with_pairs("dlqqqj zeek") == "입뻐 ㅋ따"
}

test "ㄱ and ㅅ pair at the end of a syllable" {
  expect typed_with_pairs("dlttek gottdj qkrr rrkrrdk") == "있다 했어 밖 깎아"
}

test "a vowel takes just the second press of a final pair" {
  expect typed_with_pairs("gkrry gottkf rrkrrk") == "학교 햇살 깍가"

  var composer = doubling()
  expect press_all(edit composer, "gkrr") == ""
  expect composer.forming() == "핚"
  expect composer.press('y') == Update { settled: "학", forming: "교" }
}

test "nothing pairs with double presses off" { expect typed("rrk dlttek") == "ㄱ가 잇ㅅ다" }

test "other letters don't pair" {
  expect typed_with_pairs("dkssud ssk ffk rtk kk") == "안녕 ㄴ나 ㄹ라 ㄱ사 ㅏㅏ"
}

test "a consonant that can end the syllable before it does so" {
  expect typed_with_pairs("dlqqjq dhqqk dkeek dkwwk") == "입법 옵바 앋다 앚자"
  expect typed_with_pairs("dh|qqk") == "오빠"
}

// These are the cases in README.md's Limits. It returns the keys of the finals that break a pair.
table finals_that_break(key: Char) -> Str {
  'r'  => "r f"
  'q'  => "f"
  't'  => "r f q t"
  'w'  => "s"
  else => ""
}

test "a pair only needs a settle after a syllable with no final, or with one of a few" {
  key = each('r', 'e', 'q', 't', 'w')
  var composer = doubling()
  for number in 0..two_set.syllable_count {
    keys = two_set.keys_of(number)
    final = keys[two_set.keys_of(number - number % 28).size..]
    is_broken = final.is_empty() or finals_that_break(key).words().has(final)
    meant = press_all(edit composer, "{keys}{key.upper_ascii()}k|")
    for before in [keys, keys.replace("R", "rr").replace("T", "tt")] {
      expect press_all(edit composer, "{before}|{key}{key}k|") == meant
      expect (press_all(edit composer, "{before}{key}{key}k|") != meant) == is_broken
    }
  }
}

test "a press that completed a compound final or a pair doesn't pair with the next" {
  expect typed_with_pairs("ekfrrhrl rkqttk") == "닭고기 값사"
  expect typed_with_pairs("eeek eeeek") == "ㄷㄷ다 ㄷㄷ따"
  expect typed_with_pairs("dlttthtj dltttth qkrrt") == "있소서 있쏘 밖ㅅ"
}

test "a settle keeps two presses apart" {
  expect typed_with_pairs("r|rk r rk dlt|t") == "ㄱ가 ㄱ 가 잇ㅅ"
}

test "a key for a tense consonant never pairs" {
  expect typed_with_pairs("dhQk dlTj Rrk rRk RRk") == "오빠 이써 ㄲ가 ㄱ까 ㄲ까"
  expect typed_with_pairs("dlTt dltT") == "있ㅅ 잇ㅆ"
}

test "two keys for one letter pair with each other" {
  keyboard = Keyboard.new(two_set.rows() + [Key { key: '1', letter: 'ㄱ' }])
  expect typed_with_pairs("r1k qk1r", keyboard) == "까 밖"
}

test "a pair with no vowel is a sound effect, and stays as it was typed" {
  expect typed_with_pairs("rr ee qq tt ww") == "ㄱㄱ ㄷㄷ ㅂㅂ ㅅㅅ ㅈㅈ"
  expect typed_with_pairs("gee eee eeee! rrt rrR") == "ㅎㄷㄷ ㄷㄷㄷ ㄷㄷㄷㄷ! ㄱㄱㅅ ㄱㄱㄲ"
  expect typed_with_pairs("gjfee ee|b") == "헐ㄷㄷ ㄷㄷㅠ"
}

test "a pair shows both of its letters until a vowel joins it" {
  var composer = doubling()
  expect composer.press('e') == Update { settled: "", forming: "ㄷ" }
  expect composer.press('e') == Update { settled: "", forming: "ㄷㄷ" }
  expect composer.press('k') == Update { settled: "", forming: "따" }
}

test "backspace removes one press of a pair" {
  var composer = doubling()
  expect press_all(edit composer, "rrk") == ""
  for forming in ["ㄱㄱ", "ㄱ", ""] {
    expect composer.backspace() == Update { settled: "", forming }
  }

  expect composer.backspace() is none
  expect typed_with_pairs("rrk⌫h rr⌫k rr⌫rk Rk⌫⌫s") == "꼬 가 까 ㄴ"
  expect typed_with_pairs("dltt⌫ dlT⌫ dltt⌫t qkrr⌫t") == "잇 이 있 밗"
}

test "a consonant that backspace leaves standing alone may pair" {
  expect typed_with_pairs("rk⌫rk ekfrk⌫rk dhqk⌫qk gkrry⌫rk") == "까 달까 오빠 학까"
}

test "erasing a stray vowel doesn't give the moved consonant back" {
  expect typed("dksk⌫sud") == "아ㄴ녕"
  expect typed_with_pairs("dlttj⌫ek") == "잇ㅅ다"
}

test "a pair in a sound effect joins the syllable before it, or the vowel after it" {
  expect typed("gjrrr geebb") == "헉ㄱㄱ ㅎㄷ듀ㅠ"
  expect typed_with_pairs("gjrrr geebb") == "헊ㄱ ㅎ뜌ㅠ"
}

test "every syllable can be typed with no key for a tense consonant, and backspace retraces it" {
  rows = two_set.rows().filter(row => row.letter is not ('ㄲ' | 'ㄸ' | 'ㅃ' | 'ㅆ' | 'ㅉ'))
  var composer = Composer.with_double_presses(Keyboard.new(rows))
  for number in 0..two_set.syllable_count {
    var keys = two_set.keys_of(number)
    for key in "REQTW".chars { keys = keys.replace("{key}", "{key}{key}".lower_ascii()) }
    expect_formed_and_retraced(edit composer, keys, two_set.syllable(number))
  }
}
