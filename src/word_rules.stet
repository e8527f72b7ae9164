// What README.md and NOTES.md say about a word, for the claims to use. Like spelling.stet, this
// calls none of the code that it judges. It looks keys up, which Keyboard.new's claims cover.

part proofs/word_rules

import unicode
import ./keyboard { Keyboard }
import ./proofs/code_points
import ./spelling { is_korean, is_standalone, is_syllable, parts, spelled, spelling }
import ./words { Span }

// Returns a text without its invisible marks. Words are found in this, and not in what was given.
pub spec fn visible_text(keyboard: Keyboard, given: Str) -> Text {
  opaque

  decreases given.size
  claim result.size <= given.size
  claim utf8_chars(result) == utf8_chars(given).filter(code => is_visible(keyboard, code))

  (char, size) = given.decode_char(0) else return ""
  proof utf8_rest(given)
  rest = visible_text(keyboard, given[size..])
  prove utf8_chars(given[..size]) == [Int(char)]
  proof utf8_chars_join(given[..size], rest)
  if is_visible(keyboard, Int(char)) { given[..size] + rest } else { rest }
}

// Only a soft hyphen or a word joiner is invisible, and only if it has no key.
pub spec fn is_visible(keyboard: Keyboard, code: Int) -> Bool {
  match code {
    0xAD => keyboard.letter('\u{ad}') is not none
    0x2060 => keyboard.letter('\u{2060}') is not none
    else => true
  }
}

// Returns the offset of each byte of each visible character.
pub spec fn visible_offsets(keyboard: Keyboard, given: Str) -> [Int] {
  visible_offsets_from(keyboard, given, 0)
}

pub spec fn visible_offsets_from(keyboard: Keyboard, given: Str, from: Int) -> [Int] {
  decreases given.size - from
  claim every at in result { from <= at < given.size }

  if not (0 <= from < given.size) { return [] }
  (char, size) = given.decode_char(from) else return []
  later = visible_offsets_from(keyboard, given, from + size)
  if is_visible(keyboard, Int(char)) { range_list(from, from + size) + later } else { later }
}

// The bytes from `start` to `end` of the given text run from the first character of a span of the
// visible text to its last. So they take in the invisible marks between those, and no others.
pub spec fn is_given_at(keyboard: Keyboard, given: Str, span: Span, start: Int, end: Int) -> Bool {
  offsets = visible_offsets(keyboard, given)
  span.end <= offsets.size and start == offsets[span.start] and end == offsets[span.end - 1] + 1
}

// The bytes from `start` to `end` are a word, and the bytes on either side aren't part of one.
pub spec fn is_whole_word(keyboard: Keyboard, visible: Str, start: Int, end: Int) -> Bool {
  0 <= start < end <= visible.size
    and visible.is_boundary(start)
    and visible.is_boundary(end)
    and not is_in_a_word(keyboard, visible, start - 1)
    and not is_in_a_word(keyboard, visible, end)
    and every at in start..end { is_in_a_word(keyboard, visible, at) }
}

// Letters and keys are always in a word. So is a combining mark that follows a word's character,
// and an apostrophe that follows one and has a letter or a key after it.
pub spec fn is_in_a_word(keyboard: Keyboard, visible: Str, at: Int) -> Bool {
  decreases at + 1

  if not (0 <= at < visible.size) { return false }
  follows_word = is_in_a_word(keyboard, visible, at - 1)

  // A later byte of a character goes with the byte before it.
  (char, size) = visible.decode_char(at) else return follows_word
  is_letter_or_key(keyboard, char)
    or follows_word and is_combining_mark(char)
    or follows_word and is_apostrophe(char) and has_letter_or_key_at(keyboard, visible, at + size)
}

pub spec fn has_letter_or_key_at(keyboard: Keyboard, visible: Str, at: Int) -> Bool {
  0 <= at < visible.size
    and visible.decode_char(at) is some((char, _))
    and is_letter_or_key(keyboard, char)
}

// An emoji or a blank isn't a letter, whatever its category. U+2139 is the only emoji in question.
// Nor is U+318D, which serves as a middle dot.
spec fn is_letter_or_key(keyboard: Keyboard, char: Char) -> Bool {
  keyboard.letter(char) is not none
    or unicode.is_letter(char)
      and Int(char) is not (0x2139 | 0x318D)
      and not unicode.is_default_ignorable(char)
}

spec fn is_combining_mark(char: Char) -> Bool {
  unicode.category(char) is :nonspacing_mark | :spacing_mark
}

// The bytes from `start` to `end` are one of the pieces that are left when a word is cut at each
// apostrophe that has no key. A word without such an apostrophe has no parts.
pub spec fn is_whole_part(
  keyboard: Keyboard,
  visible: Str,
  word: Span,
  start: Int,
  end: Int,
) -> Bool {
  word.start <= start < end <= word.end
    and end - start < word.end - word.start
    and visible.is_boundary(start)
    and visible.is_boundary(end)
    and (start == word.start or is_in_a_cut(keyboard, visible, start - 1))
    and (end == word.end or is_in_a_cut(keyboard, visible, end))
    and every at in start..end { not is_in_a_cut(keyboard, visible, at) }
}

// The byte belongs to an apostrophe that has no key.
pub spec fn is_in_a_cut(keyboard: Keyboard, visible: Str, at: Int) -> Bool {
  decreases at + 1

  if not (0 <= at < visible.size) { return false }
  (char, _) = visible.decode_char(at) else return is_in_a_cut(keyboard, visible, at - 1)
  is_apostrophe(char) and keyboard.letter(char) is none
}

// Returns a word as it's read: composed, and with straight apostrophes unless ’ has a key.
pub spec fn as_read(keyboard: Keyboard, word: Str) -> Text {
  if keyboard.letter('’') is none { unicode.nfc(word).replace("’", "'") } else { unicode.nfc(word) }
}

// The entries are the words of `visible` as they're read, with none added and none left out.
pub spec fn are_the_words_of(keyboard: Keyboard, entries: [Text], visible: Str) -> Bool {
  (every entry in entries {
    any span: Span {
      is_whole_word(keyboard, visible, span.start, span.end)
        and entry == as_read(keyboard, visible[span.start..span.end])
    }
  })
    and every span: Span {
      if is_whole_word(keyboard, visible, span.start, span.end) {
        entries.has(as_read(keyboard, visible[span.start..span.end]))
      }
    }
}

pub spec fn is_ending(entry: [u8]) -> Bool {
  codes = utf8_chars(entry)
  codes.size > 0 and codes.all(code => is_syllable(code))
}

pub spec fn is_tail_letter(entry: [u8]) -> Bool {
  utf8_chars(entry) is [code] and is_standalone(code) and parts(code).size == 1
}

// The word is the stem, then up to three endings, and then perhaps a tail.
pub spec fn is_built_on(endings: [Text], stem: [u8], word: [u8]) -> Bool {
  opaque

  claim if word == stem { result }

  any tail_start in stem.size..=word.size { is_built_with(endings, stem, word, tail_start) }
}

// The same, for a word whose tail starts at this byte. With no tail, that's the word's end.
pub spec fn is_built_with(endings: [Text], stem: [u8], word: [u8], tail_start: Int) -> Bool {
  stem.size <= tail_start <= word.size
    and word[..stem.size] == stem
    and (any count in 0..=3 {
      is_run_of_endings(endings, word[stem.size..tail_start], count)
    })
    and (tail_start == word.size
      or ends_in_korean(word[..tail_start]) and is_tail(endings, word[tail_start..]))
}

pub spec fn is_run_of_endings(endings: [Text], text: [u8], count: Int) -> Bool {
  decreases count

  if count <= 0 { return text.is_empty() }
  any last in endings {
    is_ending(last)
      and text.ends_with(last)
      and is_run_of_endings(endings, text[..text.size - last.size], count - 1)
  }
}

// The text is one tail letter, once or repeated.
pub spec fn is_tail(endings: [Text], text: [u8]) -> Bool {
  codes = utf8_chars(text)
  is_utf8(text)
    and codes.size > 0
    and codes.all(code => code == codes[0])
    and any letter in endings { is_tail_letter(letter) and utf8_chars(letter) == [codes[0]] }
}

pub spec fn ends_in_korean(text: [u8]) -> Bool {
  utf8_chars(text).last() is some(code) and is_korean(code)
}

// The span is a word of a text of endings, and it's neither an ending nor a tail letter.
pub spec fn is_bad_entry(keyboard: Keyboard, visible: Str, span: Span) -> Bool {
  if not is_whole_word(keyboard, visible, span.start, span.end) { return false }
  entry = as_read(keyboard, visible[span.start..span.end])
  not is_ending(entry) and not is_tail_letter(entry)
}

pub spec fn has_no_bad_entry_before(keyboard: Keyboard, visible: Str, offset: Int) -> Bool {
  every span: Span {
    span.start >= offset or not is_bad_entry(keyboard, visible, span)
  }
}

// The first bad entry of the visible text starts at this offset of the text as it was given.
pub spec fn is_first_bad_entry(keyboard: Keyboard, given: Str, offset: Int) -> Bool {
  visible = visible_text(keyboard, given)
  any span: Span {
    is_bad_entry(keyboard, visible, span)
      and has_no_bad_entry_before(keyboard, visible, span.start)
      and visible_offsets(keyboard, given).get(span.start) == offset
  }
}

// A word may be read as it stands, as if Caps Lock was on, or as if an editor gave it a capital.
pub spec fn is_reading_of(reading: Str, word: Str) -> Bool {
  opaque

  capitals = word.bytes.count(byte => is_capital(byte))
  reading == word
    or capitals > 0
      and capitals >= word.bytes.count(byte => is_small(byte))
      and is_case_swapped(reading, word)
    or word.size > 0 and is_capital(word[0]) and reading.bytes == [word[0] + 0x20] + word.bytes[1..]
}

pub spec fn is_case_swapped(reading: Str, word: Str) -> Bool {
  utf8_chars(reading) == utf8_chars(word).map(code => other_case(code))
}

spec fn is_capital(code: Int) -> Bool { 0x41 <= code <= 0x5A }
spec fn is_small(code: Int) -> Bool { 0x61 <= code <= 0x7A }

spec fn other_case(code: Int) -> Int {
  if is_capital(code) { code + 0x20 } else if is_small(code) { code - 0x20 } else { code }
}

// Words count as the same if this is, whatever their case, apostrophes or normal form.
pub spec fn folded(word: Str) -> Text {
  unicode.nfc(unicode.fold_full(in_capitals(word))).replace("’", "'")
}

// A Greek letter with an iota under it is taken apart first, so that it keeps its own accents.
pub spec fn in_capitals(word: Str) -> Text {
  if word.chars.remaining().any(char => 0x1F80 <= Int(char) <= 0x1FFC) {
    return unicode.nfc(unicode.upper(unicode.nfd(word)))
  }

  unicode.upper(word)
}

// A listed word is offered as it stands, or with capitals if they take other keystrokes.
pub spec fn is_form_of(keyboard: Keyboard, form: Str, listed: Str) -> Bool {
  if form == listed { return true }
  if type_alike(keyboard, form, listed) { return false }
  if form.bytes == with_a_capital(listed) { return true }
  form == in_capitals(listed) and every plainer: Text {
    if plainer.bytes == with_a_capital(listed) { not type_alike(keyboard, form, plainer) }
  }
}

pub spec fn type_alike(keyboard: Keyboard, a: Str, b: Str) -> Bool {
  keystrokes_of(keyboard, a) == keystrokes_of(keyboard, b)
}

pub spec fn with_a_capital(word: Str) -> [u8] {
  (first, size) = word.decode_char(0) else return []
  utf8_of(Int(unicode.title_char(first))) + word.bytes[size..]
}

// Returns the simple letters on the keys that type a word. Korean stands for its own letters, and a
// character with no key stands for itself.
pub spec fn keystrokes_of(keyboard: Keyboard, word: Str) -> [Int] {
  word.chars.remaining().flat_map(char => keystrokes_of_char(keyboard, char))
}

spec fn keystrokes_of_char(keyboard: Keyboard, char: Char) -> [Int] {
  spelling(if is_korean(Int(char)) { Int(char) } else { keyboard.types(char) })
}

// The word is one simple standalone letter, alone or repeated.
pub spec fn repeats_one_letter(word: Str) -> Bool {
  letters = spelled(word)
  letters.size > 0 and is_standalone(letters[0]) and letters.all(letter => letter == letters[0])
}

// Returns, for each letter of `keystrokes_of`, whether the word shows it in Korean.
pub spec fn modes_of(keyboard: Keyboard, word: Str) -> [Bool] {
  word.chars.remaining().flat_map(char => modes_of_char(keyboard, char))
}

spec fn modes_of_char(keyboard: Keyboard, char: Char) -> [Bool] {
  keystrokes_of_char(keyboard, char).map(_ => is_korean(Int(char)))
}

spec fn is_apostrophe(char: Char) -> Bool { Int(char) is 0x27 | 0x2019 }
