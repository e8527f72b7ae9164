// Rules that compare several calls. Each one makes the real calls.

import ./src/composer { Composer }
import ./src/keyboard { Key, Keyboard }
import ./src/proofs/joins
import ./src/spelling { spelled, spelled_plainly }
import ./src/word_list { WordList }
import ./src/word_rules {
  are_the_words_of, as_read, folded, is_built_on, is_ending, is_tail, is_whole_word, keystrokes_of,
}
import ./src/words { Span }

// If a key settled nothing, backspace puts the composer back exactly as it was.
pub fn backspace_undoes_a_key(before: Composer, key: Char) -> ProofOnly<Bool> {
  claim result

  var composer = copy before
  if not composer.press(key).settled.is_empty() { return proof_only(true) }
  update = composer.backspace() else return proof_only(false)
  proof_only(update.forming == before.forming() and identical(composer, before))
}

// Even if a key settled a syllable, backspace removes that key's letters and no others. Only a pair
// may be spelled another way afterward, as when 핚, ㅛ and backspace give 학ㄱ.
pub fn backspace_removes_only_the_key(before: Composer, key: Char) -> ProofOnly<Bool> {
  claim result

  var composer = copy before
  pressed = composer.press(key)
  erased = composer.backspace() else return proof_only(pressed.forming.is_empty())
  proof_only(
    spelled_plainly(pressed.settled) + spelled_plainly(erased.forming)
        == spelled_plainly(before.forming())
      and (before.ends_in_pair()
        or spelled(pressed.settled) + spelled(erased.forming) == spelled(before.forming()))
  )
}

// Any keys that spell a syllable give that one character, and settle nothing on the way. Each press
// is given as its row of the table.
pub fn any_syllable_can_be_typed(rows: [Key], presses: [Key], syllable: Char) -> ProofOnly<Bool> {
  proved require spelling.is_syllable(Int(syllable))
  proved require every press in presses { rows.has(press) }
  proved require letters_of(presses) == spelling.spelling(Int(syllable))

  claim if succeeds { result }

  keyboard = Keyboard.new(rows)
  var composer = Composer.new(keyboard)
  for done, press in presses {
    invariant spelled(composer.forming()) == letters_of(presses[..done])

    spec shown = utf8_chars(composer.forming())
    prove letters_of(presses[..done + 1])
      == letters_of(presses[..done]) + spelling.parts(Int(press.letter))
    prove letters_of(presses) == letters_of(presses[..done + 1]) + letters_of(presses[done + 1..])
    proof if shown.size > 0 {
      spelling.joins_on_the_way(shown[0], Int(press.letter), Int(syllable))
    }

    if not composer.press(press.key).settled.is_empty() { return proof_only(false) }
  }

  spec shown = utf8_chars(composer.forming())
  proof spelling.one_character_has_each_spelling(shown[0], Int(syllable))
  proof_only(utf8_chars(composer.forming()) == [Int(syllable)])
}

spec fn letters_of(presses: [Key]) -> [Int] {
  presses.flat_map(press => spelling.parts(Int(press.letter)))
}

// With double presses on, that still holds, and a tense consonant may also be given as its plain
// one twice. So the table needs no key for it.
pub fn any_syllable_can_be_typed_with_pairs(
  rows: [Key],
  presses: [Key],
  syllable: Char,
) -> ProofOnly<Bool> {
  proved require spelling.is_syllable(Int(syllable))
  proved require every press in presses { rows.has(press) }
  proved require plain_letters_of(presses) == spelling.plain_spelling(Int(syllable))

  claim if succeeds { result }

  keyboard = Keyboard.new(rows)
  var composer = Composer.with_double_presses(keyboard)
  for done, press in presses {
    invariant spelled_plainly(composer.forming()) == plain_letters_of(presses[..done])

    spec shown = utf8_chars(composer.forming())
    prove plain_letters_of(presses[..done + 1])
      == plain_letters_of(presses[..done]) + spelling.plain_parts(Int(press.letter))
    prove plain_letters_of(presses)
      == plain_letters_of(presses[..done + 1]) + plain_letters_of(presses[done + 1..])
    proof if shown.size == 1 {
      spelling.joins_or_pairs_on_the_way(shown[0], Int(press.letter), Int(syllable))
    }

    proof if shown.size == 2 {
      spelling.a_vowel_follows_a_first_pair(shown[0], Int(press.letter), Int(syllable))
    }

    if not composer.press(press.key).settled.is_empty() { return proof_only(false) }
  }

  spec shown = utf8_chars(composer.forming())
  proof if shown.size == 1 {
    spelling.one_syllable_has_each_plain_spelling(shown[0], Int(syllable))
  }

  proof_only(utf8_chars(composer.forming()) == [Int(syllable)])
}

spec fn plain_letters_of(presses: [Key]) -> [Int] {
  presses.flat_map(press => spelling.plain_parts(Int(press.letter)))
}

// Text that's copied from the list is never offered a replacement.
pub proof fn the_list_needs_no_repair(keyboard: Keyboard, list: Str) {
  spec word_list = WordList.new(keyboard, list)

  claim word_list.suggest(list).is_empty()

  joins.every_stem_is_built_on_itself()
  if word_list.suggest(list).first() is some(first) {
    spec span = Span { start: first.start, end: first.end }
    prove is_whole_word(keyboard, list, span.start, span.end)
  }
}

// If a word of the text is in the list, no suggestion covers any byte of it.
pub proof fn a_listed_word_is_left_whole(
  keyboard: Keyboard,
  list: Str,
  entry: Span,
  text: Str,
  word: Span,
) {
  require is_whole_word(keyboard, list, entry.start, entry.end)
  require is_whole_word(keyboard, text, word.start, word.end)
  require folded(as_read(keyboard, list[entry.start..entry.end]))
    == folded(as_read(keyboard, text[word.start..word.end]))

  claim every suggestion in WordList.new(keyboard, list).suggest(text) {
    suggestion.end < word.start or word.end < suggestion.start
  }

  joins.every_stem_is_built_on_itself()
}

// Take a listed word, up to three endings and perhaps a tail. If they make a word of the text, no
// suggestion covers any byte of it.
pub proof fn a_built_word_is_left_whole(
  keyboard: Keyboard,
  list: Str,
  entry: Span,
  endings: Str,
  chosen: [Text],
  tail: Str,
  text: Str,
  word: Span,
) {
  require is_whole_word(keyboard, list, entry.start, entry.end)
  require is_whole_word(keyboard, text, word.start, word.end)

  spec stem = folded(as_read(keyboard, list[entry.start..entry.end]))
  spec body = stem.bytes + joins.joined(chosen)

  require chosen.size <= 3,
    every ending in chosen { is_ending(ending) and has_entry(keyboard, endings, ending) }
  require tail.is_empty()
    or word_rules.ends_in_korean(body) and any letter: Text {
      has_entry(keyboard, endings, letter) and is_tail([letter], tail)
    }

  require folded(as_read(keyboard, text[word.start..word.end])).bytes == body + tail.bytes

  claim if WordList.with_endings(keyboard, list, endings) returns word_list {
    every suggestion in word_list.suggest(text) {
      suggestion.end < word.start or word.end < suggestion.start
    }
  }

  if WordList.with_endings(keyboard, list, endings) returns word_list {
    spec read = as_read(keyboard, text[word.start..word.end])
    prove are_the_words_of(keyboard, word_list.ending_entries(), endings)
    joins.pieces_make_a_built_word(word_list.ending_entries(), stem, chosen, tail)
    prove is_built_on(word_list.ending_entries(), stem, folded(read))
    prove word_list.is_listed(read)
  }
}

spec fn has_entry(keyboard: Keyboard, text: Str, entry: Str) -> Bool {
  any span: Span {
    is_whole_word(keyboard, text, span.start, span.end)
      and entry == as_read(keyboard, text[span.start..span.end])
  }
}

// The claims on `suggest` only allow a repair a tail that passes `is_tail`. Any such tail is
// standalone letters, one for each of its keystrokes.
pub proof fn a_tail_stays_standalone(keyboard: Keyboard, endings: [Text], tail: Str) {
  require is_tail(endings, tail)

  claim utf8_chars(tail).all(code => spelling.is_standalone(code))
  claim utf8_chars(tail) == keystrokes_of(keyboard, tail)

  joins.a_tail_spells_itself(endings, tail)
  word_rules.korean_types_itself(keyboard, tail)
}

// Two suggestions are choices for the same word or part, or else their ranges don't even touch.
pub proof fn suggestions_never_overlap(word_list: WordList, text: Str) {
  spec suggestions = word_list.suggest(text)

  claim every a in suggestions {
    every b in suggestions {
      a.start == b.start and a.end == b.end or a.end < b.start or b.end < a.start
    }
  }
}
