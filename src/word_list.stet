// Suggests repairs for words that were typed in the wrong keyboard mode.

import unicode
import ./keyboard { Keyboard }
import ./word_rules { as_read, differ_in_kind, folded, keystrokes_of, repeats_one_letter }
import ./words

// An offer to replace part of a text. Nothing changes unless the caller makes that replacement.
pub data Suggestion {
  start: Size,  // The offset of the word's first byte.
  end: Size,    // The offset just after its last byte.
  replacement: Text,
}

// The words that a writer is expected to use, in Korean and in the keyboard's other language.
pub type WordList {
  keyboard: Keyboard,
  folded_words: Set<Text> = Set(),
  by_keystrokes: Map<Text, List<Text>> = Map(),
}
  claim every keystrokes, forms in @by_keystrokes {
    every form in forms { keystrokes_of(@keyboard, form) == utf8_chars(keystrokes) }
  }

// Makes a word list from the words in `list`, which may be a file's contents with one on each line.
// It keeps its own copy of them, and of the keyboard.
export fn WordList.new(keyboard: Keyboard, list: Str) -> WordList {
  var word_list = WordList { keyboard }
  for span in words.find(keyboard, list) { word_list.add(words.normalize(keyboard, span.of(list))) }
  word_list
}

fn WordList.add(edit self, word: Str) {
  @folded_words.add(words.fold(word))

  // Shift can change a letter, so "the", "The" and "THE" come out as 솓, 쏟 and 쏘ㄸ. Each is
  // repaired with its own capitals. Where shift leaves no trace, the plainer form is the only one
  // offered.
  var seen = List<Text>()
  for form in [copy word, words.capitalize(word), unicode.upper(word)] {
    if not seen.is_empty() and form == word { continue }  // This saves time on a Korean word.
    keystrokes = words.keystrokes(@keyboard, form)
    if seen.has(keystrokes) { continue }
    @by_keystrokes.get_or_insert(keystrokes, []).push_unique(form)
    seen.push(keystrokes)
  }
}

// Suggests repairs for the words of `text`, in order. If several listed words fit one of them, each
// has a suggestion, and those come in the list's order.
export fn WordList.suggest(self, text: Str) -> List<Suggestion> {
  claim every suggestion in result { @is_fair(suggestion, text) }

  var suggestions = List<Suggestion>()
  for span in words.find(@keyboard, text) {
    for replacement in take @repairs(words.normalize(@keyboard, span.of(text))) {
      suggestions.push(Suggestion { start: span.start, end: span.end, replacement })
    }
  }

  suggestions
}

fn WordList.repairs(self, word: Str) -> List<Text> {
  claim every repair in result { @may_replace(word, repair) }

  if @has(word) or words.is_sound_effect(word) { return [] }
  candidates = @by_keystrokes.get(words.keystrokes(@keyboard, word)) else return []

  // ㅇㅏㄴ has the keystrokes of 안, but the writer kept its letters apart on purpose.
  mode = words.mode(word)
  candidates.filter(candidate => words.mode(candidate) != mode)
}

fn WordList.has(self, word: Str) -> Bool { @folded_words.has(words.fold(word)) }

// The suggestion covers whole characters of the text, and may replace them.
spec fn WordList.is_fair(self, suggestion: Suggestion, text: Str) -> Bool {
  suggestion.start < suggestion.end <= text.size
    and text.is_boundary(suggestion.start)
    and text.is_boundary(suggestion.end)
    and @may_replace(
      as_read(@keyboard, text[suggestion.start..suggestion.end]),
      suggestion.replacement,
    )
}

spec fn WordList.may_replace(self, word: Str, repair: Str) -> Bool {
  not @folded_words.has(folded(word))
    and not repeats_one_letter(word)
    and keystrokes_of(@keyboard, repair) == keystrokes_of(@keyboard, word)
    and differ_in_kind(word, repair)
}
