// Turns keys into text with a real composer, for the tests.

import hangul { Composer, Keyboard, Update }
import ./two_set

// Presses the keys in order, and returns the text that they settle. A | is a settle, and a ⌫ is a
// backspace.
pub fn press_all(edit composer: Composer, keys: Str) -> Text {
  var text = ""
  for key in keys.chars {
    update = match key {
      '|' => composer.settle()
      '⌫' => composer.backspace() else panic("nothing is forming")
      else => composer.press(key)
    }

    text.add(update.settled)
  }

  text
}

// Returns all that the keys type on a new composer, with a settle after the last.
pub fn typed(keys: Str, keyboard: Keyboard = two_set.keyboard()) -> Text {
  var composer = Composer.new(keyboard)
  press_all(edit composer, "{keys}|")
}

// The same, with double presses on.
pub fn typed_with_pairs(keys: Str, keyboard: Keyboard = two_set.keyboard()) -> Text {
  var composer = Composer.with_double_presses(keyboard)
  press_all(edit composer, "{keys}|")
}

// Types the keys at some positions in Korean mode, and the others in Latin mode.
pub fn typed_in_modes(keys: Str, keyboard: Keyboard, is_korean_at: fn(Int) -> Bool) -> Text {
  var composer = Composer.new(keyboard), text = ""
  for at, key in keys.char_list() {
    text.add(
      if is_korean_at(at) {
        composer.press(key).settled
      } else {
        "{composer.settle().settled}{key}"
      }
    )
  }

  text + composer.settle().settled
}

// Expects the keys to form the syllable and settle nothing, and then each backspace to show what
// was forming before its key.
pub fn expect_formed_and_retraced(edit composer: Composer, keys: Str, syllable: Str) {
  var earlier = List<Text>()
  for key in keys.chars {
    earlier.push(composer.forming())
    expect composer.press(key).settled == ""
  }

  expect composer.forming() == syllable
  for forming in reverse earlier {
    expect composer.backspace() == Update { settled: "", forming }
  }

  expect composer.backspace() is none
}
