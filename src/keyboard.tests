const first_row = Key { key: 'r', letter: 'ㄱ' }

test "a key types the letter in its row" {
  keyboard = Keyboard.new([first_row, Key { key: 'é', letter: 'ㅘ' }])
  expect keyboard.letter('r') == :consonant('ㄱ')
  expect keyboard.letter('é') == :vowel('ㅘ')
  expect keyboard.letter('R') is none
}

test "a row has to give an initial consonant or a vowel" {
  letter = each('a', '가', 'ㄳ', 'ㆍ', '\u{1100}', '\u{3164}')
  expect Keyboard.new([first_row, Key { key: 'x', letter }]) fails :not_a_letter(1)
}

test "a key may be listed twice, but not with two letters" {
  expect Keyboard.new([first_row, first_row]) succeeds
  expect Keyboard.new([first_row, Key { key: 'r', letter: 'ㄴ' }]) fails :conflicting_key(1)
}
