// Types the letters in order, and returns the settled text with the draft after it in brackets.
fn typed(keystrokes: Str) -> Text {
  var draft = Draft.empty, text = ""
  for char in keystrokes.chars {
    letter = Letter.of(char) else panic("{char} isn't a letter")
    text.add(draft.push(letter))
  }

  if draft is :empty { text } else { "{text}[{draft.shown()}]" }
}

test "letters gather into syllables" {
  expect typed("") == ""
  expect typed("ㅎ") == "[ㅎ]"
  expect typed("ㅎㅏ") == "[하]"
  expect typed("ㅎㅏㄴ") == "[한]"
  expect typed("ㅎㅏㄴㄱㅡㄹ") == "한[글]"
}

test "compound vowels and finals combine" {
  expect typed("ㄱㅗㅐㄴㅊㅏㄴㅎ") == "괜[찮]"
  expect typed("ㅂㅜㅔㄹㄱ") == "[뷁]"
  expect typed("ㅗㅏ") == "[ㅘ]"
  expect typed("ㅇㅗㅏㅣ") == "와[ㅣ]"
  expect typed("ㄷㅏㄹㄱㅅ") == "닭[ㅅ]"
}

test "a vowel takes only the last part of a final" {
  expect typed("ㅎㅏㄴㅏ") == "하[나]"
  expect typed("ㄷㅏㄹㄱㅑㄹ") == "달[걀]"
  expect typed("ㄱㅏㅂㅅㅣ") == "갑[시]"
  expect typed("ㅇㅓㅂㅅㅇㅓ") == "없[어]"
}

test "a tense consonant is one letter" {
  expect typed("ㅇㅣㅆㅓ") == "이[써]"
  expect typed("ㅂㅏㄲㅜ") == "바[꾸]"
  expect typed("ㅎㅏㄱㄱㅛ") == "학[교]"
}

test "ㄸ, ㅃ and ㅉ never end a syllable" {
  consonant = each("ㄸ", "ㅃ", "ㅉ")
  expect typed("ㅇㅏ{consonant}") == "아[{consonant}]"
}

test "sound effects stay as they were typed" {
  expect typed("ㅋㅋㅋ") == "ㅋㅋ[ㅋ]"
  expect typed("ㄱㅅ") == "ㄱ[ㅅ]"
  expect typed("ㄹㅎㅏ") == "ㄹ[하]"
  expect typed("ㅜㅜㅠㅠ") == "ㅜㅜㅠ[ㅠ]"
  expect typed("ㅠㅋ") == "ㅠ[ㅋ]"
  expect typed("ㅎㅓㄹㅋㅋ") == "헐ㅋ[ㅋ]"
}
