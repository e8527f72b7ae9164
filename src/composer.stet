// Turns keystrokes into settled text and an unfinished syllable.

import ./draft { Draft }
import ./keyboard { Keyboard }
import ./spelling { spelled, spelling }

// What to show after a keystroke.
pub data Update {
  settled: Text,  // Newly finished text, to insert at the cursor. It's never taken back.
  forming: Text,  // The unfinished syllable, or nothing. It replaces the one that was shown before.
}

// The state of typing in one text field.
pub type Composer { keyboard: Keyboard, draft: Draft = :empty }
  claim every method { identical(@keyboard, old @keyboard) }

// Makes a composer, which keeps its own copy of the keyboard.
export fn Composer.new(keyboard: Keyboard) -> Composer {
  claim identical(result.keyboard, keyboard) and result.forming().is_empty()

  Composer { keyboard }
}

// Types a key. One that isn't in the table, such as a space, settles the syllable and then itself.
export fn Composer.press(edit self, key: Char) -> Update {
  // No letter is lost, repeated or moved past another.
  claim spelled(result.settled) + spelled(result.forming)
    == spelled((old self).forming()) + spelling(@keyboard.types(key))
  claim result.forming == @forming()

  letter = @keyboard.letter(key) else {
    var update = @settle()
    update.settled.push_char(key)
    return update
  }

  settled = @draft.push(letter)
  Update { settled: text_of(settled), forming: @forming() }
}

// Removes the last keystroke from the unfinished syllable. If there's no such syllable, it returns
// none, and the caller should delete from its own text.
export fn Composer.backspace(edit self) -> Update? {
  @draft = try @draft.without_last()
  Update { settled: "", forming: @forming() }
}

// Settles the unfinished syllable as it stands. Call this before the cursor moves, the mode changes
// or the field loses the focus.
export fn Composer.settle(edit self) -> Update {
  claim result.settled == (old self).forming()
  claim result.forming.is_empty() and @forming().is_empty()

  settled = @forming()
  @draft = :empty
  Update { settled, forming: "" }
}

// Returns the unfinished syllable, or an empty text if there's none.
export fn Composer.forming(self) -> Text { text_of(@draft.shown()) }

fn text_of(char: Char?) -> Text {
  claim utf8_chars(result) == if char is some(only) { [Int(only)] } else { [] }

  var text = ""
  if char is some(only) { text.push_char(only) }
  text
}
