// Compares suggestions with a model, on drawn tables, lists and texts. All the words of one run
// come from three runs of keys, so that they often match each other.

import hangul { Key, Keyboard, Suggestion, WordList }
import unicode
import ./helpers/alphabet
import ./helpers/invisible_runs { InvisibleRuns }
import ./helpers/two_set
import ./helpers/typist

// The model is given its words already separated, and searches the whole list for each one.
type Model {
  rows: List<Key>,
  listed: List<Text>,
  endings: List<Text> = [],
  tail_letters: List<Text> = [],
}

fn Model.letter(self, key: Char) -> Char? { @rows.first_where(row => row.key == key)?.letter }

fn Model.plain(self, word: Str) -> Text {
  unicode.nfc(word).replace("’", if @letter('’') is none { "'" } else { "’" })
}

fn Model.keystrokes(self, word: Str) -> Text {
  word.chars.map(char => alphabet.letters_of.get(@letter(char) else char) else "{char}").join("")
}

// Returns a K for each letter that a word shows in Korean, and an L for each of the others.
fn Model.modes(self, word: Str) -> Text {
  word.chars
    .map(char => {
      (if alphabet.letters_of.has(char) { "K" } else { "L" }).repeat(
        @keystrokes("{char}").char_count()
      )
    })
    .join("")
}

fn in_capitals(word: Str) -> Text { unicode.upper(word).replace("’", "'") }

fn Model.is_listed(self, word: Str) -> Bool {
  (capitals, keystrokes) = (in_capitals(word), @keystrokes(in_capitals(word)))
  @listed.any(entry => @ways(in_capitals(@plain(entry)), keystrokes).any(it => it.text == capitals))
}

data Way { text: Text, tail_size: Int }

// Returns every way to reach some keystrokes by adding endings, and then a tail, to a word's start.
fn Model.ways(self, start: Str, keystrokes: Str, endings_left: Int = 3) -> List<Way> {
  rest = keystrokes.strip_prefix(@keystrokes(start)) else return []
  if rest.is_empty() { return [Way { text: start, tail_size: 0 }] }

  var ways = List<Way>()
  if endings_left > 0 {
    for ending in @endings {
      ways.append(@ways(start + ending, keystrokes, endings_left - 1))
    }
  }

  follows_korean = @modes(start).ends_with("K")
  if follows_korean and @tail_letters.any(letter => letter.repeat(rest.char_count()) == rest) {
    ways.push(Way { text: start + rest, tail_size: rest.char_count() })
  }

  ways
}

fn Model.is_spared(self, word: Str) -> Bool {
  chars = word.char_list()
  is_simple_letter = alphabet.letters_of.get(chars[0]) == "{chars[0]}"
  is_simple_letter and chars.all(char => char == chars[0]) or @is_listed(word)
}

fn Model.repairs(self, written: Str) -> List<Text> {
  word = @plain(written)
  if @is_spared(word) { return [] }

  var repairs = List<Text>()
  for reading in readings(word) {
    keystrokes = @keystrokes(reading)
    var ranked = List<((Int, Int, Int), Text)>()
    for place, entry in @listed.map(entry => @plain(entry)) {
      forms: List<Text> = [entry, capitalized(entry), unicode.upper(entry)]
      for at, stem in forms {
        typed = @keystrokes(stem)
        if not keystrokes.starts_with(typed) { continue }
        if forms[..at].any(plainer => @keystrokes(plainer) == typed) { continue }
        for way in @ways(stem, keystrokes) {
          ranked.push(((way.tail_size, -typed.char_count(), place), way.text))
        }
      }
    }

    for (_, repair) in ranked.sorted() {
      if @modes(repair) != @modes(reading) { repairs.push_unique(repair) }
    }
  }

  repairs
}

// Returns the suggestions for a word that's written at an offset, or else those for its parts.
fn Model.suggestions(self, written: Str, start: Size) -> List<Suggestion> {
  whole = @offers(written, start)
  if not whole.is_empty() or @is_listed(@plain(written)) { return whole }

  // A blank for each byte of an apostrophe keeps the offsets.
  var cut: Text = written, all = List<Suggestion>(), at = start
  if @letter('\'') is none { cut = cut.replace("'", " ") }
  if @letter('’') is none { cut = cut.replace("’", "   ") }
  for part in cut.split(' ') {
    if not part.is_empty() { all.append(@offers(part, at)) }
    at += part.size + 1
  }

  all
}

fn Model.offers(self, written: Str, start: Size) -> List<Suggestion> {
  @repairs(written).map(replacement => Suggestion { start, end: start + written.size, replacement })
}

fn readings(word: Str) -> List<Text> {
  chars = word.char_list()
  capitals = chars.count(char => char is 'A'..='Z')
  var all: List<Text> = [word]
  if capitals >= max(1, chars.count(char => char is 'a'..='z')) {
    all.push(two_set.with_caps_lock(word))
  }

  if chars[0] is 'A'..='Z' { all.push(word[..1].lower_ascii() + word[1..]) }
  all
}

fn capitalized(word: Str) -> Text {
  chars = word.char_list()
  Text.from_chars([unicode.upper_char(chars[0])] + chars[1..])
}

const pieces: List<Text> = ["r", "k", "h", "t", "R", "k't", "h’r", "é", "ß"]
const layout_keys: List<Char> = "rkhtRKHé'’".char_list()
const layout_letters: List<Char> = "ㄱㅏㅗㅅㄲㅘ".char_list()
const quotes: List<Text> = ["'", "’"]
const gaps: List<Text> = [" ", "\r\n", "-", "7", "… ", "\u{2764}\u{fe0f}", "ㆍ"]

type Piece = Int where 0 <= it < 9
type Stem = List<Piece> where 1 <= it.size <= 4
type StemNumber = Int where 0 <= it < 3
type LetterNumber = Int where 0 <= it < 6
type Gap = Int where 0 <= it < 7

// A drawn layout may leave keys out, share a letter among several, or have a key for a compound.
type Layout = standard | drawn([LetterNumber?; 10])

fn Layout.rows(self) -> List<Key> {
  :drawn(choices) = self else return two_set.rows()
  var rows = List<Key>()
  for at, choice in choices {
    if choice is some(number) {
      rows.push(Key { key: layout_keys[at], letter: layout_letters[number] })
    }
  }

  rows
}

type Mode = latin | korean | korean_then_latin | latin_then_korean | letters_apart
type Shift = as_given | first_letter | all_letters | caps_lock
data Word { stem: StemNumber, mode: Mode, shift: Shift, is_decomposed: Bool, gap: Gap }
type Words = List<Word> where it.size <= 12

fn Word.written(self, keyboard: Keyboard, stems: [Stem; 3], suffix: Str = "") -> Text {
  stem = stems[@stem].map(piece => pieces[piece]).join("") + suffix
  keys = match @shift {
    :as_given => stem
    :first_letter => capitalized(stem)
    :all_letters => unicode.upper(stem)
    :caps_lock => two_set.with_caps_lock(stem)
  }

  text = match @mode {
    :latin => keys
    :korean => typist.typed(keys, keyboard)
    :korean_then_latin => typist.typed_in_modes(keys, keyboard, at => at < 2)
    :latin_then_korean => typist.typed_in_modes(keys, keyboard, at => at >= 1)
    :letters_apart => typist.typed(keys.chars.map(key => "{key}|").join(""), keyboard)
  }

  if @is_decomposed { unicode.nfd(text) } else { text }
}

// Returns the word in each mode, with each use of shift.
fn variants(word: Word) -> List<Word> {
  Mode.all.flat_map(mode => Shift.all.map(shift => Word { ..word, mode, shift }))
}

test "suggestions agree with the model" (
  layout: Layout,
  stems: [Stem; 3],
  listed: Words,
  others: Words,
  invisible: InvisibleRuns,
) {
  keyboard = Keyboard.new(layout.rows())
  model = Model { rows: layout.rows(), listed: listed.map(word => word.written(keyboard, stems)) }
  list = listed.map(word => word.written(keyboard, stems) + gaps[word.gap]).join("")
  texts =
    (others + listed.flat_map(variants)).map(word => (word.written(keyboard, stems), word.gap))
  word_lists = [WordList.new(keyboard, list), WordList.new(keyboard, invisible.put_in(list))]
  expect_agreement(word_lists, model, texts, invisible)
}

const endings: List<Text> = ["가", "각", "가가", "과", "사"]
const tail_letters: List<Text> = ["ㄱ", "ㅏ", "ㄲ"]
const suffix_pieces: List<Text> = ["rk", "r", "k", "rr", "rkrk", "rhk", "tk", "R", "tktkrk"]

type SuffixPiece = Int where 0 <= it < 9
type Suffix = List<SuffixPiece> where it.size <= 5
type FewWords = List<Word> where 1 <= it.size <= 3

test "suggestions agree with the model when there are endings" (
  layout: Layout,
  stems: [Stem; 3],
  listed: FewWords,
  suffix: Suffix,
  lacks_ending: [Bool; 5],
  lacks_tail_letter: [Bool; 3],
  lists_longer_words: Bool,
  invisible: InvisibleRuns,
) {
  keyboard = Keyboard.new(layout.rows())
  keys = suffix.map(piece => suffix_pieces[piece]).join("")
  var model = Model { rows: layout.rows(), listed: [] }
  for at, ending in endings {
    if not lacks_ending[at] { model.endings.push(ending) }
  }

  for at, letter in tail_letters {
    if not lacks_tail_letter[at] { model.tail_letters.push(letter) }
  }

  // A listed word that takes in the start of the suffix gives a second way to the same keystrokes.
  for at, word in listed {
    for mode in [word.mode, :korean] {
      model.listed.push(Word { ..word, mode }.written(keyboard, stems))
    }

    if lists_longer_words {
      model.listed.push(word.written(keyboard, stems, keys.first_bytes(at + 1)))
    }
  }

  texts = listed.flat_map(variants).map(word => (word.written(keyboard, stems, keys), word.gap))
    + model.listed.map(entry => (entry + typist.typed(keys, keyboard), Gap(0)))
  (list, entries) = (model.listed.join(" "), (model.endings + model.tail_letters).join("\n"))
  word_lists = [
    WordList.with_endings(keyboard, list, entries),
    WordList.with_endings(keyboard, invisible.put_in(list), invisible.put_in(entries)),
  ]
  expect_agreement(word_lists, model, texts, invisible)
}

fn expect_agreement(
  word_lists: [WordList],
  model: Model,
  texts: [(Text, Gap)],
  invisible: InvisibleRuns,
) {
  var text = "", expected = List<Suggestion>()
  var previous = "r"
  for (alone, gap) in texts {
    // Each word comes alone, and then after a closing quote that joins it to the one before.
    for written in [alone, "{previous}{quotes[gap % 2]}{alone}"] {
      expected.append(model.suggestions(written, text.size))
      text.add(written + gaps[gap])
    }

    previous = alone
  }

  // Invisible marks in the text move the offsets, and change nothing else.
  moved = expected.map(it => Suggestion {
    ..it,
    start: invisible.moved_start(text, it.start),
    end: invisible.moved_end(text, it.end),
  })

  for word_list in word_lists {
    expect word_list.suggest(text) == expected
    expect word_list.suggest(invisible.put_in(text)) == moved

    // Whatever the model says, a writer who accepts a repair is never asked to change it again.
    for suggestion in expected { expect word_list.suggest(suggestion.replacement).is_empty() }
  }
}
