// Compares a composer with a model, on runs that mix keys, backspaces and settles.

import hangul { Composer, Key, Keyboard, Update }
import ./alphabet

// The model just remembers the keystrokes that aren't settled, and looks up what they form.
type Model { rows: List<Key>, pending: List<Char> = [] }

fn formed(keystrokes: [Char]) -> Text? {
  if keystrokes.is_empty() { return "" }
  letters = keystrokes.map(letter => alphabet.letters_of[letter]).join("")
  "{try alphabet.formed_by.get(letters)}"
}

fn Model.forming(self) -> Text { formed(@pending) else panic("the model is stuck") }

fn Model.settle(edit self) -> Update {
  settled = @forming()
  @pending.clear()
  Update { settled, forming: "" }
}

fn Model.backspace(edit self) -> Update? {
  _ = try @pending.pop()
  Update { settled: "", forming: @forming() }
}

fn Model.press(edit self, key: Char) -> Update {
  letter = @rows.first_where(row => row.key == key)?.letter
    else return Update { settled: "{@settle().settled}{key}", forming: "" }

  var settled = ""
  if formed(@pending + [letter]) is none {
    takes_last = alphabet.is_vowel(letter) and not alphabet.is_vowel(@pending[@pending.size - 1])
    moved = @pending.split_off(@pending.size - if takes_last { 1 } else { 0 })
    settled = @settle().settled
    @pending = moved
  }

  @pending.push(letter)
  Update { settled, forming: @forming() }
}

type Step = press(Char) | backspace | settle

fn expect_agreement(rows: [Key], steps: [Step]) {
  var composer = Composer.new(Keyboard.new(rows)), model = Model { rows }
  for step in steps {
    match step {
      :press(key) => expect composer.press(key) == model.press(key)
      :backspace => expect composer.backspace() == model.backspace()
      :settle => expect composer.settle() == model.settle()
    }

    expect composer.forming() == model.forming()
  }

  // This shows any difference in how the last syllable is remembered.
  for _ in 0..=model.pending.size { expect composer.backspace() == model.backspace() }
}

// These make compounds with each other, and ㄸ can't end a syllable.
const busy_letters: List<Char> = "ㄱㄹㅅㄸㅗㅏㅘ".char_list()

test "every short run agrees with the model" {
  rows = busy_letters.map(letter => Key { key: letter, letter })
  choices = busy_letters.map(letter => Step.press(letter)) + [:press(' '), :backspace, :settle]
  start = each("", "ㄱㅏ", "ㄱㅗㅏㄹ").char_list().map(letter => Step.press(letter))
  for number in 0..choices.size.pow(4) {
    run = List.filled_by(4, place => choices[number / choices.size.pow(place) % choices.size])
    expect_agreement(rows, start + run)
  }
}

const key_caps: List<Char> = "abcdefghijklmnopqrstuvwxyzQWERT0123;' é😀".char_list()

type Position = Int where 0 <= it < 40
type Busy = Int where 0 <= it < 7
type Action = busy_pair(Busy, Busy) | letter(Position) | any_key(Char) | backspace | settle

test "any run on any layout agrees with the model" (turn: Position, actions: List<Action>) {
  rows = List.filled_by(40, at => Key {
    key: key_caps[(at + turn) % 40],
    letter: alphabet.key_letters[at],
  })

  keys = Map.of(rows, row => (row.letter, row.key))
  var steps = List<Step>()
  for action in actions {
    match action {
      :busy_pair(first, second) => {
        for at in [first, second] { steps.push(:press(keys[busy_letters[at]])) }
      }
      :letter(at) => steps.push(:press(rows[at].key))
      :any_key(key) => steps.push(:press(key))
      :backspace => steps.push(:backspace)
      :settle => steps.push(:settle)
    }
  }

  expect_agreement(rows, steps)
}
