// Rules that compare several calls. Each one makes the real calls.

import ./src/composer { Composer }
import ./src/invisible_marks
import ./src/keyboard { Key, Keyboard }
import ./src/proofs/joins
import ./src/spelling { spelled, spelled_plainly }
import ./src/word_list { Suggestion, WordList, no_offer_touches_a_listed_word, vocabulary }
import ./src/word_rules {
  are_the_words_of, as_read, folded, is_built_on, is_ending, is_given_at, is_tail, is_whole_word,
  keystrokes_of, visible_offsets, visible_text,
}
import ./src/words { Span }

// If a key settled nothing, backspace puts the composer back exactly as it was.
pub fn backspace_undoes_a_key(before: Composer, key: Char) -> ProofOnly<Bool> {
  claim result

  var composer = copy before
  if not composer.press(key).settled.is_empty() { return proof_only(true) }
  update = composer.backspace() else return proof_only(false)
  proof_only(update.forming == before.forming() and identical(composer, before))
}

// Even if a key settled a syllable, backspace removes that key's letters and no others. Only a pair
// may be spelled another way afterward, as when 핚, ㅛ and backspace give 학ㄱ.
pub fn backspace_removes_only_the_key(before: Composer, key: Char) -> ProofOnly<Bool> {
  claim result

  var composer = copy before
  pressed = composer.press(key)
  erased = composer.backspace() else return proof_only(pressed.forming.is_empty())
  proof_only(
    spelled_plainly(pressed.settled) + spelled_plainly(erased.forming)
        == spelled_plainly(before.forming())
      and (before.ends_in_pair()
        or spelled(pressed.settled) + spelled(erased.forming) == spelled(before.forming()))
  )
}

// Any keys that spell a syllable give that one character, and settle nothing on the way. Each press
// is given as its row of the table.
pub fn any_syllable_can_be_typed(rows: [Key], presses: [Key], syllable: Char) -> ProofOnly<Bool> {
  proved require spelling.is_syllable(Int(syllable))
  proved require every press in presses { rows.has(press) }
  proved require letters_pressed(presses) == spelling.spelling(Int(syllable))

  claim if succeeds { result }

  keyboard = Keyboard.new(rows)
  var composer = Composer.new(keyboard)
  for done, press in presses {
    invariant spelled(composer.forming()) == letters_pressed(presses[..done])

    spec shown = utf8_chars(composer.forming())
    prove letters_pressed(presses[..done + 1])
      == letters_pressed(presses[..done]) + spelling.parts(Int(press.letter))
    prove letters_pressed(presses)
      == letters_pressed(presses[..done + 1]) + letters_pressed(presses[done + 1..])
    proof if shown.size > 0 {
      spelling.joins_on_the_way(shown[0], Int(press.letter), Int(syllable))
    }

    if not composer.press(press.key).settled.is_empty() { return proof_only(false) }
  }

  spec shown = utf8_chars(composer.forming())
  proof spelling.one_character_has_each_spelling(shown[0], Int(syllable))
  proof_only(utf8_chars(composer.forming()) == [Int(syllable)])
}

spec fn letters_pressed(presses: [Key]) -> [Int] {
  presses.flat_map(press => spelling.parts(Int(press.letter)))
}

// With double presses on, that still holds, and a tense consonant may also be given as its plain
// one twice. So the table needs no key for it.
pub fn any_syllable_can_be_typed_with_pairs(
  rows: [Key],
  presses: [Key],
  syllable: Char,
) -> ProofOnly<Bool> {
  proved require spelling.is_syllable(Int(syllable))
  proved require every press in presses { rows.has(press) }
  proved require plain_letters_pressed(presses) == spelling.plain_spelling(Int(syllable))

  claim if succeeds { result }

  keyboard = Keyboard.new(rows)
  var composer = Composer.with_double_presses(keyboard)
  for done, press in presses {
    invariant spelled_plainly(composer.forming()) == plain_letters_pressed(presses[..done])

    spec shown = utf8_chars(composer.forming())
    prove plain_letters_pressed(presses[..done + 1])
      == plain_letters_pressed(presses[..done]) + spelling.plain_parts(Int(press.letter))
    prove plain_letters_pressed(presses)
      == plain_letters_pressed(presses[..done + 1]) + plain_letters_pressed(presses[done + 1..])
    proof if shown.size == 1 {
      spelling.joins_or_pairs_on_the_way(shown[0], Int(press.letter), Int(syllable))
    }

    proof if shown.size == 2 {
      spelling.a_vowel_follows_a_first_pair(shown[0], Int(press.letter), Int(syllable))
    }

    if not composer.press(press.key).settled.is_empty() { return proof_only(false) }
  }

  spec shown = utf8_chars(composer.forming())
  proof if shown.size == 1 {
    spelling.one_syllable_has_each_plain_spelling(shown[0], Int(syllable))
  }

  proof_only(utf8_chars(composer.forming()) == [Int(syllable)])
}

spec fn plain_letters_pressed(presses: [Key]) -> [Int] {
  presses.flat_map(press => spelling.plain_parts(Int(press.letter)))
}

// Text that's copied from the list is never offered a replacement.
pub proof fn the_list_needs_no_repair(keyboard: Keyboard, list: Str) {
  spec word_list = WordList.new(keyboard, list)

  claim word_list.suggest(list).is_empty()

  if word_list.suggest(list).first() is some(first) {
    prove any span: Span { is_given_at(keyboard, list, span, first.start, first.end) }
  }
}

// If a word of the text is in the list, no suggestion covers any byte of it.
pub proof fn a_listed_word_is_left_whole(
  keyboard: Keyboard,
  list: Str,
  entry: Span,
  text: Str,
  word: Span,
) {
  require is_word_of(keyboard, list, entry), is_word_of(keyboard, text, word)
  require folded(word_at(keyboard, list, entry)) == folded(word_at(keyboard, text, word))

  claim every suggestion in WordList.new(keyboard, list).suggest(text) {
    is_clear_of(keyboard, text, word, suggestion)
  }

  spec word_list = WordList.new(keyboard, list)
  prove vocabulary(word_list).counts_as_listed(word_at(keyboard, list, entry))
  what_counts_as_listed_is_left_whole(word_list, text, word)
}

// Take a listed word, up to three endings and perhaps a tail. If they make a word of the text, no
// suggestion covers any byte of it.
pub proof fn a_built_word_is_left_whole(
  keyboard: Keyboard,
  list: Str,
  entry: Span,
  endings: Str,
  chosen: [Text],
  tail: Str,
  text: Str,
  word: Span,
) {
  require is_word_of(keyboard, list, entry), is_word_of(keyboard, text, word)

  spec stem = folded(word_at(keyboard, list, entry))
  spec body = stem.bytes + joins.joined(chosen)

  require chosen.size <= 3,
    every ending in chosen { is_ending(ending) and has_entry(keyboard, endings, ending) }
  require tail.is_empty()
    or word_rules.ends_in_korean(body) and any letter: Text {
      has_entry(keyboard, endings, letter) and is_tail([letter], tail)
    }

  require folded(word_at(keyboard, text, word)).bytes == body + tail.bytes

  claim if WordList.with_endings(keyboard, list, endings) returns word_list {
    every suggestion in word_list.suggest(text) { is_clear_of(keyboard, text, word, suggestion) }
  }

  if WordList.with_endings(keyboard, list, endings) returns word_list {
    spec read = word_at(keyboard, text, word)
    prove are_the_words_of(keyboard, vocabulary(word_list).endings, visible_text(keyboard, endings))
    joins.pieces_make_a_built_word(vocabulary(word_list).endings, stem, chosen, tail)
    prove is_built_on(vocabulary(word_list).endings, stem, folded(read))
    prove vocabulary(word_list).entries.has(word_at(keyboard, list, entry))
    prove vocabulary(word_list).counts_as_listed(read)
    what_counts_as_listed_is_left_whole(word_list, text, word)
  }
}

proof fn what_counts_as_listed_is_left_whole(word_list: WordList, text: Str, word: Span) {
  spec keyboard = vocabulary(word_list).keyboard

  require is_word_of(keyboard, text, word),
    vocabulary(word_list).counts_as_listed(word_at(keyboard, text, word))

  claim every suggestion in word_list.suggest(text) {
    is_clear_of(keyboard, text, word, suggestion)
  }

  prove every suggestion in word_list.suggest(text) {
    every span: Span {
      if vocabulary(word_list).is_offered_at(text, span, suggestion) {
        span.end < word.start or word.end < span.start
      }
    }
  } by {
    no_offer_touches_a_listed_word(word_list, text, word, span, suggestion)
  }

  invisible_marks.spans_stay_apart(keyboard, text)
}

spec fn has_entry(keyboard: Keyboard, given: Str, entry: Str) -> Bool {
  any span: Span {
    is_word_of(keyboard, given, span) and entry == word_at(keyboard, given, span)
  }
}

// A span's offsets are in the visible text, here and in the next two functions.
spec fn is_word_of(keyboard: Keyboard, given: Str, span: Span) -> Bool {
  is_whole_word(keyboard, visible_text(keyboard, given), span.start, span.end)
}

spec fn word_at(keyboard: Keyboard, given: Str, span: Span) -> Text {
  require is_word_of(keyboard, given, span)

  as_read(keyboard, visible_text(keyboard, given)[span.start..span.end])
}

// In the text as it was given, the suggestion ends before the word or starts after it.
spec fn is_clear_of(keyboard: Keyboard, given: Str, word: Span, suggestion: Suggestion) -> Bool {
  offsets = visible_offsets(keyboard, given)
  word.end <= offsets.size
    and (suggestion.end < offsets[word.start] or offsets[word.end - 1] + 1 < suggestion.start)
}

// The claims on `suggest` only allow a repair a tail that passes `is_tail`. Any such tail is
// standalone letters, one for each of its keystrokes.
pub proof fn a_tail_stays_standalone(keyboard: Keyboard, endings: [Text], tail: Str) {
  require is_tail(endings, tail)

  claim utf8_chars(tail).all(code => spelling.is_standalone(code))
  claim utf8_chars(tail) == keystrokes_of(keyboard, tail)

  joins.a_tail_spells_itself(endings, tail)
  word_rules.korean_types_itself(keyboard, tail)
}

// Two suggestions are choices for the same word or part, or else their ranges don't even touch.
pub proof fn suggestions_never_overlap(word_list: WordList, text: Str) {
  spec suggestions = word_list.suggest(text)

  claim every a in suggestions {
    every b in suggestions {
      a.start == b.start and a.end == b.end or a.end < b.start or b.end < a.start
    }
  }

  invisible_marks.spans_stay_apart(vocabulary(word_list).keyboard, text)
}

// A tool can always make the edit, since a suggestion's range is whole characters of its text.
pub proof fn a_suggestion_covers_whole_characters(word_list: WordList, text: Str) {
  claim every suggestion in word_list.suggest(text) {
    suggestion.start < suggestion.end
      and text.is_boundary(suggestion.start)
      and text.is_boundary(suggestion.end)
  }

  invisible_marks.offsets_lead_to_the_visible_bytes(vocabulary(word_list).keyboard, text, 0)
  invisible_marks.offsets_rise(vocabulary(word_list).keyboard, text, 0)
}

// Putting in a soft hyphen or a word joiner that has no key leaves the visible text as it was.
pub proof fn an_invisible_mark_is_not_seen(
  rows: [Key],
  text: Str,
  at: Size,
  invisible: Char,
  longer: Str,
) {
  require invisible is '\u{ad}' | '\u{2060}', every row in rows { row.key != invisible }
  require text.is_boundary(at)
  require utf8_chars(longer) == utf8_chars(text[..at]) + [Int(invisible)] + utf8_chars(text[at..])

  claim if Keyboard.new(rows) returns keyboard {
    visible_text(keyboard, longer) == visible_text(keyboard, text)
  }

  utf8_chars_cut(text, at)
  if Keyboard.new(rows) returns keyboard {
    utf8_back(visible_text(keyboard, longer), visible_text(keyboard, text))
  }
}

// If two texts differ only in their invisible marks, any word or part has the same offers in both.
pub proof fn invisible_marks_change_no_offer(
  word_list: WordList,
  text: Str,
  other: Str,
  span: Span,
  offer: Suggestion,
  moved: Suggestion,
) {
  spec keyboard = vocabulary(word_list).keyboard

  require visible_text(keyboard, text) == visible_text(keyboard, other)
  require is_given_at(keyboard, text, span, offer.start, offer.end)
  require is_given_at(keyboard, other, span, moved.start, moved.end)
  require moved.replacement == offer.replacement

  claim word_list.suggest(text).has(offer) == word_list.suggest(other).has(moved)

  invisible_marks.offsets_rise(keyboard, text, 0)
  invisible_marks.offsets_rise(keyboard, other, 0)
}
