test syllable {
  'ㄱ', 'ㅏ', none => '가'
  'ㄷ', 'ㅏ', 'ㄺ' => '닭'
  'ㅇ', 'ㅙ', none => '왜'
  'ㅎ', 'ㅣ', 'ㅎ' => '힣'
}

test "splitting a compound final undoes joining it" {
  var compound_count = 0
  for first in finals {
    for second in initials {
      joined = join_finals(first, second) else continue
      expect split_final(joined) == (first, second)
      compound_count += 1
    }
  }

  expect compound_count == 11
}

test "a key can type the 19 initials and the 21 vowels, and nothing else" {
  var accepted = ""
  for code in 0..=0x10FFFF {
    char = Char.of(u32(code)) else continue
    if Letter.of(char) is some(letter) { accepted.push_char(letter.char()) }
  }

  expect accepted
    == "ㄱㄲㄴㄷㄸㄹㅁㅂㅃㅅㅆㅇㅈㅉㅊㅋㅌㅍㅎㅏㅐㅑㅒㅓㅔㅕㅖㅗㅘㅙㅚㅛㅜㅝㅞㅟㅠㅡㅢㅣ"
}
