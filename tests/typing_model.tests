// Compares a composer with a model, on runs that mix keys, backspaces and settles.

import hangul { Composer, Key, Keyboard, Update }
import ./helpers/alphabet

// The model just remembers the keystrokes that aren't settled, and looks up what they form.
type Model { rows: List<Key>, has_double_presses: Bool, pending: List<Keystroke> = [] }
type Keystroke { letter: Char, ends_pair: Bool = false }

fn formed(keystrokes: [Keystroke]) -> Text? {
  if keystrokes.is_empty() { return "" }
  if keystrokes is [first, second] and second.ends_pair { return "{first.letter}{second.letter}" }

  var letters = ""
  for keystroke in keystrokes {
    if keystroke.ends_pair {
      _ = letters.pop()
      letters.push_char(alphabet.tense_of[keystroke.letter])
    } else {
      letters.add(alphabet.letters_of[keystroke.letter])
    }
  }

  "{try alphabet.formed_by.get(letters)}"
}

fn Model.forming(self) -> Text { formed(@pending) else panic("the model is stuck") }

fn Model.settle(edit self) -> Update {
  settled = @forming()
  @pending.clear()
  Update { settled, forming: "" }
}

fn Model.backspace(edit self) -> Update? {
  _ = try @pending.pop()
  Update { settled: "", forming: @forming() }
}

fn Model.pairs(self, letter: Char) -> Bool {
  if not @has_double_presses or @pending.last()?.letter != letter { return false }
  if @pending.size == 1 { return alphabet.tense_of.has(letter) }
  is_whole_final = alphabet.is_vowel(@pending[@pending.size - 2].letter)
  is_whole_final and letter is 'ㄱ' | 'ㅅ'
}

fn Model.press(edit self, key: Char) -> Update {
  letter = @rows.first_where(row => row.key == key)?.letter
    else return Update { settled: "{@settle().settled}{key}", forming: "" }

  keystroke = Keystroke { letter, ends_pair: @pairs(letter) }
  var settled = ""
  if formed(@pending + [keystroke]) is none {
    takes_last =
      alphabet.is_vowel(letter) and not alphabet.is_vowel(@pending[@pending.size - 1].letter)
    moved = @pending.split_off(@pending.size - if takes_last { 1 } else { 0 })
    settled = @settle().settled
    @pending = moved.map(last => Keystroke { letter: last.letter })
  }

  @pending.push(keystroke)
  Update { settled, forming: @forming() }
}

type Step = press(Char) | backspace | settle

fn expect_agreement(rows: [Key], has_double_presses: Bool, steps: [Step]) {
  keyboard = Keyboard.new(rows)
  var composer = if has_double_presses {
    Composer.with_double_presses(keyboard)
  } else {
    Composer.new(keyboard)
  }

  var model = Model { rows, has_double_presses }
  for step in steps {
    match step {
      :press(key) => expect composer.press(key) == model.press(key)
      :backspace => expect composer.backspace() == model.backspace()
      :settle => expect composer.settle() == model.settle()
    }

    expect composer.forming() == model.forming()
  }

  // This shows any difference in how the last syllable is remembered.
  for _ in 0..=model.pending.size { expect composer.backspace() == model.backspace() }
}

// These make compounds with each other, and ㄸ can't end a syllable.
const busy_letters: List<Char> = "ㄱㄹㅅㄸㅗㅏㅘ".char_list()

// Tries every run of four steps that could follow the opening letters.
fn expect_short_runs_agree(letters: [Char], has_double_presses: Bool, opening: Str) {
  rows = letters.map(letter => Key { key: letter, letter })
  choices = letters.map(letter => Step.press(letter)) + [:press(' '), :backspace, :settle]
  start = opening.char_list().map(letter => Step.press(letter))
  for number in 0..choices.size.pow(4) {
    run = List.filled_by(4, place => choices[number / choices.size.pow(place) % choices.size])
    expect_agreement(rows, has_double_presses, start + run)
  }
}

test "every short run agrees with the model" {
  expect_short_runs_agree(busy_letters, each(false, true), each("", "ㄱㅏ", "ㄱㅗㅏㄹ"))
}

test "every short run of pairs agrees with the model" {
  expect_short_runs_agree("ㄱㄲㅅㅂㄷㅈㅏ".char_list(), true, each("", "ㄱㄱㅏ", "ㄱㅏㄱㄱ"))
}

const key_caps: List<Char> = "abcdefghijklmnopqrstuvwxyzQWERT0123;' é😀".char_list()

type Position = Int where 0 <= it < 40
type Busy = Int where 0 <= it < 7

type Action =
  | busy_pair(Busy, Busy)
  | letter(Position)
  | twice(Position)
  | any_key(Char)
  | backspace
  | settle

test "any run on any layout agrees with the model" (turn: Position, actions: List<Action>) {
  rows = List.filled_by(40, at => Key {
    key: key_caps[(at + turn) % 40],
    letter: alphabet.key_letters[at],
  })

  keys = Map.of(rows, row => (row.letter, row.key))
  var steps = List<Step>()
  for action in actions {
    match action {
      :busy_pair(first, second) => {
        for at in [first, second] { steps.push(:press(keys[busy_letters[at]])) }
      }
      :letter(at) => steps.push(:press(rows[at].key))
      :twice(at) => steps.extend([:press(rows[at].key), :press(rows[at].key)])
      :any_key(key) => steps.push(:press(key))
      :backspace => steps.push(:backspace)
      :settle => steps.push(:settle)
    }
  }

  for has_double_presses in [false, true] { expect_agreement(rows, has_double_presses, steps) }
}
