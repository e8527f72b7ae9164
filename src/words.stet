// Finds the words in a text, and works out how each one was typed.

import unicode
import ./keyboard { Keyboard }
import ./letters
import ./proofs/code_points
import ./spelling { spelled }
import ./word_rules {
  has_letter_or_key_at, is_in_a_cut, is_in_a_word, is_whole_part, is_whole_word,
}

// Where a word or a part is in the visible text, in bytes. That's the text without its invisible
// marks, and it's called `visible` wherever it's passed.
pub data Span { start: Size, end: Size } where start < end

pub fn Span.fits(self, visible: Str) -> Bool {
  @end <= visible.size and visible.is_boundary(@start) and visible.is_boundary(@end)
}

pub fn Span.of(self, visible: Str) -> Str {
  require @fits(visible)

  visible[@start..@end]
}

// Returns each run of letters and of the keyboard's keys. An apostrophe inside one is part of it,
// so that "don't" is one word. A combining mark belongs to the character before it, so the
// variation selector that ends ❤️ doesn't start a word.
pub fn find(keyboard: Keyboard, visible: Str) -> List<Span> {
  claim every span in result { span.fits(visible) }
  claim every span: Span {
    result.has(span) == is_whole_word(keyboard, visible, span.start, span.end)
  }

  claim every i in 1..result.size { result[i - 1].end < result[i].start }

  var spans = List<Span>(), word: Span? = none, at: Size = 0
  while visible.decode_char(at) is some((char, size)) {
    invariant every span in spans { is_whole_word(keyboard, visible, span.start, span.end) }
    invariant every span in spans { span.end < (word?.start else at) }
    invariant covers_words_before(keyboard, visible, spans, word?.start else at)
    invariant if word is some(span) {
      span.fits(visible)
        and span.end <= at
        and every byte in span.start..span.end { is_in_a_word(keyboard, visible, byte) }
    }

    // An apostrophe after the word is waiting to see what comes next.
    invariant if word is some(span) {
      every byte in span.end..at {
        is_in_a_word(keyboard, visible, byte) == has_letter_or_key_at(keyboard, visible, at)
      }
    }

    proof word_rules.bytes_go_together(keyboard, visible, at)
    follows_word = word?.end == at
    if keyboard.letter(char) is not none
        or is_letter(char)
        or follows_word and is_combining_mark(char) {
      word = Span { start: word?.start else at, end: at + size }
    } else if word is some(span) and not (follows_word and is_apostrophe(char)) {
      spans.push(span)
      word = none
    }

    at += size
  }

  proof if at < visible.size { word_rules.bytes_go_together(keyboard, visible, at) }
  if word is some(span) { spans.push(span) }
  prove covers_words_before(keyboard, visible, spans, visible.size)

  spans
}

spec fn covers_words_before(keyboard: Keyboard, visible: Str, spans: [Span], end: Int) -> Bool {
  every byte in 0..end {
    if is_in_a_word(keyboard, visible, byte) {
      any span in spans { span.start <= byte < span.end }
    }
  }
}

// Cuts a word at each apostrophe that has no key, since that may be a closing quote. Returns
// nothing if there's nowhere to cut it.
pub fn parts(keyboard: Keyboard, visible: Str, word: Span) -> List<Span> {
  require word.fits(visible)

  claim every part in result { part.fits(visible) }
  claim every part: Span {
    result.has(part) == is_whole_part(keyboard, visible, word, part.start, part.end)
  }

  claim every i in 1..result.size { result[i - 1].end < result[i].start }

  var spans = List<Span>(), start = word.start, at = word.start
  while at < word.end and visible.decode_char(at) is some((char, size)) {
    invariant word.start <= start <= at <= word.end
      and visible.is_boundary(start)
      and visible.is_boundary(at)
    invariant start == word.start or is_in_a_cut(keyboard, visible, start - 1)
    invariant every byte in start..at { not is_in_a_cut(keyboard, visible, byte) }
    invariant every part: Span {
      spans.has(part)
        == (part.start < start and is_whole_part(keyboard, visible, word, part.start, part.end))
    }

    proof word_rules.bytes_go_together(keyboard, visible, at)
    if is_apostrophe(char) and keyboard.letter(char) is none {
      if start < at { spans.push(Span { start, end: at }) }
      start = at + size
    }

    at += size
  }

  proof if at < visible.size { word_rules.bytes_go_together(keyboard, visible, at) }
  if word.start < start < word.end { spans.push(Span { start, end: word.end }) }
  spans
}

// Unicode also files the emoji ℹ️ under letters, and a few blanks such as the Hangul filler. The
// old vowel ㆍ is a letter too, but writers type it as a middle dot.
fn is_letter(char: Char) -> Bool {
  unicode.is_letter(char) and char is not ('ℹ' | 'ㆍ') and not unicode.is_default_ignorable(char)
}

fn is_combining_mark(char: Char) -> Bool {
  unicode.category(char) is :nonspacing_mark | :spacing_mark
}

fn is_apostrophe(char: Char) -> Bool { char is '\'' | '’' }

// Returns a word in the one form that the functions below expect. Some systems store a syllable as
// separate parts, and editors curl apostrophes. But on a keyboard with a key for ’, such as BÉPO,
// that is what the writer pressed.
pub fn normalize(keyboard: Keyboard, word: Str) -> Text {
  claim result == word_rules.as_read(keyboard, word)

  composed = unicode.nfc(word)
  if keyboard.letter('’') is none { straighten(composed) } else { composed }
}

fn straighten(take word: Text) -> Text {
  claim result == word.replace("’", "'")

  if word.contains("’") { word.replace("’", "'") } else { word }
}

// Returns a text that's the same for a word in any case, with either apostrophe. Capitals come
// first since ß and ı don't fold to what their capitals do, and a change of case can undo the
// normal form.
pub fn fold(word: Str) -> Text {
  claim result == word_rules.folded(word)

  straighten(unicode.nfc(unicode.fold_full(upper(word))))
}

// In capitals, the iota under a Greek letter such as ᾳ becomes a letter of its own. It would take
// any accent that follows, unless the word is decomposed first, which puts the iota last. That's
// slow, so it's only done for the range of letters that may have such an iota.
pub fn upper(word: Str) -> Text {
  claim result == word_rules.in_capitals(word)

  may_have_iota = word.chars.any(char => char is '\u{1f80}'..='\u{1ffc}')
  if may_have_iota { unicode.nfc(unicode.upper(unicode.nfd(word))) } else { unicode.upper(word) }
}

pub fn capitalize(word: Str) -> Text {
  claim result.bytes == word_rules.with_a_capital(word)

  (first, size) = word.decode_char(0) else return ""
  "{unicode.title_char(first)}{word[size..]}"
}

// Returns what else the writer may have meant by a word: what its keys type without Caps Lock, and
// then the word without an editor's automatic capital.
pub fn other_readings(word: Str) -> List<Text> {
  claim every reading: Text {
    (reading == word or result.has(reading)) == word_rules.is_reading_of(reading, word)
  }

  capitals = word.bytes.count(byte => byte is 'A'..='Z')
  if capitals == 0 { return [] }

  var readings = List<Text>()
  if capitals >= word.bytes.count(byte => byte is 'a'..='z') { readings.push(swap_case(word)) }
  if word[0] is 'A'..='Z' { readings.push(word[..1].lower_ascii() + word[1..]) }
  readings
}

fn swap_case(word: Str) -> Text {
  claim every other: Text { (other == result) == word_rules.is_case_swapped(other, word) }

  swapped = Text.from_chars(word.char_list()
    .map(char => if char is 'A'..='Z' { char.lower_ascii() } else { char.upper_ascii() }))
  proof code_points.identify(swapped)
  swapped
}

// Returns the simple Korean letters on the keys that type a word. They're the same for a word and
// for what it becomes in the other mode, such as 안녕 and dkssud.
pub fn keystrokes(keyboard: Keyboard, word: Str) -> Text {
  claim utf8_chars(result) == word_rules.keystrokes_of(keyboard, word)

  var text = ""
  for char in word.chars {
    invariant utf8_chars(text) + word_rules.keystrokes_of(keyboard, _rest)
      == word_rules.keystrokes_of(keyboard, word)

    add_keystrokes(edit text, keyboard, char)
  }

  text
}

// Returns, for each letter of `keystrokes`, whether the word shows it in Korean. A word such as
// PC방 needs both modes, and swapping them gives ㅖㅊqkd.
pub fn modes(keyboard: Keyboard, word: Str) -> List<Bool> {
  claim result == word_rules.modes_of(keyboard, word)

  var in_korean = List<Bool>(), typed = ""
  for char in word.chars {
    invariant in_korean + word_rules.modes_of(keyboard, _rest)
      == word_rules.modes_of(keyboard, word)

    typed.clear()
    add_keystrokes(edit typed, keyboard, char)
    in_korean.grow_by(typed.char_count(), is_korean(char))
  }

  in_korean
}

fn add_keystrokes(edit text: Text, keyboard: Keyboard, char: Char) {
  letter = if is_korean(char) { none } else { keyboard.letter(char) }
  letters.spell(edit text, letter.map(it => it.char()) else char)
}

pub fn is_korean(char: Char) -> Bool { letters.is_standalone(char) or letters.is_syllable(char) }

// Returns true for one standalone letter, alone or repeated, such as ㅋ or ㅠㅠ. A compound counts
// as two different letters, since ㅙ is more likely to be "ho".
pub fn is_sound_effect(word: Str) -> Bool {
  claim result == word_rules.repeats_one_letter(word)

  chars = spell(word).char_list()
  chars is [first, ..] and letters.is_standalone(first) and chars.all(char => char == first)
}

// Returns the simple letters of a word. If it's all Korean, they're its keystrokes on any keyboard.
pub fn spell(word: Str) -> Text {
  claim utf8_chars(result) == spelled(word)

  var text = ""
  for char in word.chars { letters.spell(edit text, char) }

  text
}
