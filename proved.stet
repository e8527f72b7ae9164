// Rules of typing that compare several calls. Each function makes the real calls, and is proved to
// return true.

import ./src/composer { Composer }
import ./src/keyboard { Keyboard }
import ./src/spelling { spelled }

// If a key settled nothing, backspace puts the composer back exactly as it was.
pub fn backspace_undoes_a_key(before: Composer, key: Char) -> ProofOnly<Bool> {
  claim result

  var composer = copy before
  if not composer.press(key).settled.is_empty() { return proof_only(true) }
  update = composer.backspace() else return proof_only(false)
  proof_only(update.forming == before.forming() and identical(composer, before))
}

// Even if a key settled a syllable, backspace removes that key's letters and no others.
pub fn backspace_removes_only_the_key(before: Composer, key: Char) -> ProofOnly<Bool> {
  claim result

  var composer = copy before
  pressed = composer.press(key)
  erased = composer.backspace() else return proof_only(pressed.forming.is_empty())
  proof_only(spelled(pressed.settled) + spelled(erased.forming) == spelled(before.forming()))
}
