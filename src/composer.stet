// Turns keystrokes into settled text and an unfinished syllable.

import ./draft { Draft }
import ./keyboard { Keyboard }
import ./spelling {
  fewer_letters, has_room, is_korean, is_one_syllable, is_plain, is_standalone, letters_in,
  letters_of, makes_a_pair, same_letters, shows_final, spelled, spelled_plainly, spelling,
}

// What to show after a keystroke.
pub data Update {
  settled: Text,  // Newly finished text, to insert at the cursor. It's never taken back.
  forming: Text,  // The unfinished syllable, or nothing. It replaces the one that was shown before.
}

// The state of typing in one text field. It's lost if a call that edits it stops, as one does when
// memory runs out. So keep a copy of the last `forming`, to insert before you make a new composer.
pub type Composer { keyboard: Keyboard, has_double_presses: Bool = false, draft: Draft = :empty }
  claim every method {
    identical(@keyboard, old @keyboard) and @has_double_presses == old @has_double_presses
  }
  claim @has_double_presses or not @draft.has_pair()

// Makes a composer, which keeps its own copy of the keyboard.
export fn Composer.new(keyboard: Keyboard) -> Composer {
  claim identical(result.keyboard, keyboard) and result.forming().is_empty()
  claim not result.has_double_presses

  Composer { keyboard }
}

// Makes a composer on which ㄱ, ㄷ, ㅂ, ㅅ or ㅈ twice in a row is a pair, which gives a syllable
// ㄲ, ㄸ, ㅃ, ㅆ or ㅉ. A pair with no vowel stays two letters, as in the sound effect ㄷㄷ.
export fn Composer.with_double_presses(keyboard: Keyboard) -> Composer {
  claim identical(result.keyboard, keyboard) and result.forming().is_empty()
  claim result.has_double_presses

  Composer { keyboard, has_double_presses: true }
}

// Types a key. One that isn't in the table, such as a space, settles the syllable and then itself.
export fn Composer.press(edit self, key: Char) -> Update {
  spec before = (old self).forming()
  spec follows_pair = (old self).ends_in_pair()
  spec is_pair = (old self).pairs_with(key)
  spec is_vowel = (old @keyboard).letter(key) is some(:vowel(_))

  // A key pairs just when double presses are on and the rule for pairs says so.
  claim @ends_in_pair() == is_pair

  // No letter is lost, repeated or moved past another. Only a pair, or a vowel after one, turns
  // plain letters into a tense one or back.
  claim same_letters(
    letters_in(result.settled).then(letters_in(result.forming)),
    letters_in(before).then(letters_of(@keyboard.types(key))),
    has_pair: is_pair or follows_pair and is_vowel,
  )

  claim result.forming == @forming()

  // A letter is always left unfinished, where backspace can reach it. Any other key ends the
  // syllable.
  claim result.forming.is_empty() == (@keyboard.letter(key) is none)

  // A letter joins the unfinished character whenever it can, and settles something only if it
  // can't.
  claim if @keyboard.letter(key) is some(letter) {
    result.settled.is_empty() == (is_pair or has_room(utf8_chars(before), Int(letter.char())))
  }

  // A vowel takes the last consonant of a final, or the second press of a pair, and both halves are
  // whole syllables.
  claim if @keyboard.letter(key) is some(:vowel(vowel)) and shows_final(before) {
    letters = if follows_pair { spelled_plainly(before) } else { spelled(before) }
    is_one_syllable(result.settled)
      and is_one_syllable(result.forming)
      and spelled(result.forming) == [letters[letters.size - 1]] + spelling(Int(vowel))
  }

  // Otherwise a character is settled just as it was shown, and never falls apart into its letters.
  claim if @keyboard.letter(key) is some(letter) {
    if not result.settled.is_empty() and not (is_vowel and shows_final(before)) {
      result.settled == before and utf8_chars(result.forming) == [Int(letter.char())]
    }
  } else {
    utf8_chars(result.settled) == utf8_chars(before) + [Int(key)]
  }

  // A sound effect such as ㅎㄷㄷ or ㅠㅠ stays as it was typed. After standalone letters, a
  // consonant stands alone too, even in a pair, and so does a repeated vowel.
  claim if @keyboard.letter(key) is some(letter)
      and utf8_chars(before).all(code => is_standalone(code)) {
    if not is_vowel or utf8_chars(before) == [Int(letter.char())] {
      utf8_chars(result.settled) + utf8_chars(result.forming)
        == utf8_chars(before) + [Int(letter.char())]
    }
  }

  letter = @keyboard.letter(key) else {
    var update = @settle()
    update.settled.push_char(key)
    return update
  }

  is_paired = @has_double_presses and @draft.pair(letter)
  settled = if is_paired { "" } else { @draft.push(letter) }
  Update { settled, forming: @forming() }
}

// Removes the last keystroke from the unfinished syllable. If there's no such syllable, it returns
// none, and the caller should delete from its own text.
export fn Composer.backspace(edit self) -> Update? {
  claim (result is none) == (old self).forming().is_empty()
  claim if result is none { identical(self, old self) }
  claim if result is some(update) { update.settled.is_empty() and update.forming == @forming() }

  // However the syllable came about, backspace shortens it and changes none of the letters left.
  // Unless it has a pair, a tense consonant in it stays tense.
  claim if result is some(update) {
    fewer_letters(
      letters_in(update.forming),
      letters_in((old self).forming()),
      (old @draft).has_pair(),
    )
  }

  @draft = try @draft.without_last()
  Update { settled: "", forming: @forming() }
}

// Settles the unfinished syllable as it stands. Call this before the cursor moves, the mode changes
// or the field loses the focus.
export fn Composer.settle(edit self) -> Update {
  claim result.settled == (old self).forming()
  claim result.forming.is_empty() and @forming().is_empty()

  settled = @forming()
  @draft = :empty
  Update { settled, forming: "" }
}

// Returns the unfinished syllable, or an empty text if there's none. It's one character, except
// that a pair with no vowel yet is two.
export fn Composer.forming(self) -> Text {
  claim result.is_empty()
    or utf8_chars(result) is [code] and is_korean(code)
    or @ends_in_pair()
      and utf8_chars(result) is [first, second]
      and first == second
      and is_plain(first)

  @draft.shown()
}

// The key would be the second press of a pair.
spec fn Composer.pairs_with(self, key: Char) -> Bool {
  @has_double_presses
    and @keyboard.letter(key) is some(letter)
    and makes_a_pair(utf8_chars(@forming()), Int(letter.char()))
}

// The last keystroke of the unfinished syllable was the second press of a pair.
pub spec fn Composer.ends_in_pair(self) -> Bool {
  claim if result { @has_double_presses }

  @draft.ends_in_pair()
}
