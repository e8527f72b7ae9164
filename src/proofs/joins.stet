// Lemmas about joining and cutting texts, for the proofs about built words.

import /src/keyboard { Keyboard }
import /src/proofs/code_points
import /src/spelling { is_korean, spelled }
import /src/word_rules { is_built_on, is_built_with, is_run_of_endings, is_tail, keystrokes_of }

// Returns how many bytes the first `count` characters of a text take.
pub spec fn size_of_first(text: [u8], count: Int) -> Int {
  decreases count
  claim 0 <= result <= text.size

  if count <= 0 or text.size == 0 or not utf8_whole(text, 0) { return 0 }
  width = utf8_width(text[0])
  width + size_of_first(text[width..], count - 1)
}

// A text can be cut wherever its characters can.
pub proof fn cut_between(text: [u8], first: [Int], second: [Int]) {
  require is_utf8(text), utf8_chars(text) == first + second
  decreases first.size

  spec at = size_of_first(text, first.size)

  claim text.is_boundary(at) and is_utf8(text[..at]) and is_utf8(text[at..])
  claim utf8_chars(text[at..]) == second
  claim utf8_chars(text[..at]) == first

  if first.size > 0 {
    spec rest = text[utf8_width(text[0])..]
    cut_between(rest, first[1..], second)
  }
}

// A text can be cut after another that it starts with.
pub proof fn cut_after(text: [u8], prefix: [u8]) {
  require is_utf8(text), is_utf8(prefix), text.starts_with(prefix)

  claim text.is_boundary(prefix.size) and is_utf8(text[prefix.size..])
  claim utf8_chars(text) == utf8_chars(prefix) + utf8_chars(text[prefix.size..])

  utf8_match(text, prefix, 0)
  utf8_chars_cut(text, prefix.size)
}

pub proof fn prefixes_end_at_boundaries(text: Str) {
  claim every prefix: Text {
    if text.starts_with(prefix) { text.is_boundary(prefix.size) }
  }
}

pub proof fn spelled_join(first: [u8], second: [u8]) {
  require is_utf8(first)

  claim spelled(first + second) == spelled(first) + spelled(second)
}

pub spec fn is_all_korean(text: [u8]) -> Bool {
  is_utf8(text) and utf8_chars(text).all(code => is_korean(code))
}

pub proof fn endings_are_korean(endings: [Text], text: [u8], count: Int) {
  require is_run_of_endings(endings, text, count)
  decreases count

  claim is_all_korean(text)

  if count > 0 {
    last = endings.first_where(
      it => word_rules.is_ending(it)
        and text.ends_with(it)
        and is_run_of_endings(endings, text[..text.size - it.size], count - 1)
    ) else never
    spec before = text[..text.size - last.size]
    endings_are_korean(endings, before, count - 1)
    utf8_join(before, last)
  }
}

// A tail has one character for each of its keystrokes, and it's the keystroke's own letter.
pub proof fn a_tail_spells_itself(endings: [Text], text: [u8]) {
  require is_tail(endings, text)

  claim is_all_korean(text) and spelled(text) == utf8_chars(text)
}

pub proof fn a_suffix_is_korean(endings: [Text], stem: [u8], word: [u8]) {
  require is_built_on(endings, stem, word)

  claim word.starts_with(stem) and is_all_korean(word[stem.size..])

  prove every at in stem.size..=word.size {
    if is_built_with(endings, stem, word, at) { is_all_korean(word[stem.size..]) }
  } by {
    spec run = word[stem.size..at]
    prove every count in 0..=3 {
      if is_run_of_endings(endings, run, count) { is_all_korean(run) }
    } by {
      endings_are_korean(endings, run, count)
    }

    utf8_join(run, word[at..])
  }
}

// What follows a stem is Korean, so its keystrokes are its own letters.
pub proof fn keystrokes_of_built(keyboard: Keyboard, endings: [Text], stem: Str, word: Str) {
  require is_built_on(endings, stem, word)

  claim word.starts_with(stem)
  claim keystrokes_of(keyboard, word)
    == keystrokes_of(keyboard, stem) + spelled(word.bytes[stem.size..])

  a_suffix_is_korean(endings, stem, word)
  cut_after(word, stem)
  spec suffix = word[stem.size..]
  chars_join(word, stem, suffix)
  word_rules.korean_types_itself(keyboard, suffix)
}

proof fn chars_join(whole: Str, first: Str, second: Str) {
  require utf8_chars(whole) == utf8_chars(first) + utf8_chars(second)

  claim whole.chars.remaining() == first.chars.remaining() + second.chars.remaining()

  code_points.chars_have_their_codes(whole)
  code_points.chars_have_their_codes(first)
  code_points.chars_have_their_codes(second)
}

pub proof fn nothing_is_built_without_endings(endings: [Text]) {
  require endings.is_empty()

  claim every stem: Text {
    every word: Text { is_built_on(endings, stem, word) == (word == stem) }
  }
}

// A word starts with any stem that it's built on. With no endings, that's the whole word.
pub proof fn stems_are_prefixes(endings: [Text], word: Str) {
  claim every stem: Text {
    if is_built_on(endings, stem, word) {
      word.starts_with(stem)
        and word.is_boundary(stem.size)
        and (stem == word or not endings.is_empty())
    }
  }
}

pub spec fn joined(texts: [Text]) -> [u8] {
  last = texts.last() else return []
  joined(texts[..texts.size - 1]) + last.bytes
}

proof fn joined_endings_are_a_run(endings: [Text], chosen: [Text]) {
  require every ending in chosen { word_rules.is_ending(ending) and endings.has(ending) }

  claim is_run_of_endings(endings, joined(chosen), chosen.size)

  if chosen.last() is some(last) { joined_endings_are_a_run(endings, chosen[..chosen.size - 1]) }
}

pub proof fn pieces_make_a_built_word(endings: [Text], stem: [u8], chosen: [Text], tail: [u8]) {
  spec body = stem + joined(chosen)

  require chosen.size <= 3,
    every ending in chosen { word_rules.is_ending(ending) and endings.has(ending) }
  require tail.is_empty() or word_rules.ends_in_korean(body) and is_tail(endings, tail)

  claim is_built_on(endings, stem, body + tail)

  joined_endings_are_a_run(endings, chosen)
}
