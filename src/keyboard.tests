const first_row = Key { key: 'r', letter: 'ㄱ' }

test "a key types the letter in its row" {
  keyboard = Keyboard.new([first_row, Key { key: 'é', letter: 'ㅘ' }])
  expect keyboard.letter('r') == :consonant('ㄱ')
  expect keyboard.letter('é') == :vowel('ㅘ')
  expect keyboard.letter('R') is none
}

test "a row has to give an initial consonant or a vowel" {
  letter = each('a', '가', 'ㄳ', 'ㆍ', '\u{1100}', '\u{3164}')
  expect Keyboard.new([first_row, Key { key: 'x', letter }]) fails :not_a_letter(1)
}

test "a key may be listed twice, but not with two letters" {
  expect Keyboard.new([first_row, first_row]) succeeds
  expect Keyboard.new([first_row, Key { key: 'r', letter: 'ㄴ' }]) fails :conflicting_key(1)
}

test "a table with two faults is refused for the earlier one" {
  (conflict, no_letter) = (Key { key: 'r', letter: 'ㄴ' }, Key { key: 'x', letter: 'a' })
  expect Keyboard.new([first_row, conflict, no_letter]) fails :conflicting_key(1)
  expect Keyboard.new([first_row, no_letter, conflict]) fails :not_a_letter(1)
  expect Keyboard.new([no_letter, first_row, no_letter]) fails :not_a_letter(0)
  expect Keyboard.new([first_row, first_row, conflict, conflict]) fails :conflicting_key(2)
}

test "a row with both faults is refused for its letter" {
  expect Keyboard.new([first_row, Key { key: 'r', letter: 'ㄳ' }]) fails :not_a_letter(1)
}

test "an empty table is accepted, and has no keys" { expect Keyboard.new([]).letter('r') is none }
