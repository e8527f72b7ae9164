// The particles and other endings that may follow a word, and the letters that may make its tail.

import ./index { Form, Index }
import ./keyboard { Keyboard }
import ./letters
import ./spelling { spelled }
import ./word_rules { as_read, is_built_on, is_run_of_endings }
import ./words { Span }

const max_endings = 3

// Why a text of endings was refused: one of its entries is neither an ending nor a tail letter.
pub data BadEnding {
  offset: Size,  // The offset of the first byte of the first such entry.
}

pub type Endings {
  by_keystrokes: Index = Index.new(),
  tail_letters: Set<Text> = Set(),
  pub readonly entries: ProofOnly<List<Text>> = proof_only([]),  // Both kinds, as they're read.
}
  // The index and the set hold all that the entries call for, and nothing else.
  claim every form: Form {
    @by_keystrokes.holds(form)
      == (@entries.has(form.text)
        and word_rules.is_ending(form.text)
        and utf8_chars(form.keystrokes) == spelled(form.text))
  }
  claim every entry: Text {
    @tail_letters.has(entry) == (@entries.has(entry) and word_rules.is_tail_letter(entry))
  }

// A stem with its endings and its tail.
pub data Built { text: Text, tail_size: Size }

pub fn Endings.empty() -> Endings {
  claim result.entries.is_empty()

  Endings {}
}

pub fn Endings.read(keyboard: Keyboard, text: Str) -> Endings fails BadEnding {
  claim succeeds == word_rules.has_no_bad_entry_before(keyboard, text, text.size)
  claim if fails BadEnding { offset } { word_rules.is_first_bad_entry(keyboard, text, offset) }
  claim if succeeds { word_rules.are_the_words_of(keyboard, result.entries, text) }

  var endings = Endings.empty()
  spans = words.find(keyboard, text)
  for done, span in spans {
    invariant endings.entries.size == done
    invariant every at in 0..done {
      endings.entries[at] == as_read(keyboard, text[spans[at].start..spans[at].end])
    }

    entry = words.normalize(keyboard, span.of(text))
    if not is_ending(entry) and not is_tail_letter(entry) { fail BadEnding { offset: span.start } }
    endings.add(entry)
  }

  endings
}

fn Endings.add(edit self, entry: Str) {
  claim @entries == old @entries + [entry]

  @entries = proof_only(@entries + [entry])
  if is_ending(entry) {
    @by_keystrokes.add(Form { text: entry, keystrokes: words.spell(entry) })
  }

  if is_tail_letter(entry) { @tail_letters.add(entry) }
}

pub fn Endings.is_empty(self) -> Bool { @by_keystrokes.is_empty() and @tail_letters.is_empty() }

// Returns the words that `keystrokes` make of a stem, if they're typed after it as its endings and
// its tail. A word may come more than once.
pub fn Endings.build(self, stem: Str, keystrokes: Str) -> List<Built> {
  claim every word in result { @builds(stem, keystrokes, word.text) }
  claim every text: Text {
    if @builds(stem, keystrokes, text) { result.any(word => word.text == text) }
  }

  var built = List<Built>()
  for run in @runs(keystrokes) {
    body = stem + run.text
    tail = keystrokes[run.keystrokes.size..]
    if tail.is_empty() or ends_in_korean(body) and @is_tail(tail) {
      built.push(Built { text: body + tail, tail_size: tail.size })
    }
  }

  built
}

// Returns the runs of up to three endings that `keystrokes` start with, and the empty run.
fn Endings.runs(self, keystrokes: Str) -> List<Form> {
  claim every run: Form {
    result.has(run) == any count in 0..=max_endings { @is_run(run, count, keystrokes) }
  }

  var longest: List<Form> = [Form { text: "", keystrokes: "" }]
  var all = copy longest
  for _ in 0..max_endings {
    longest = @with_another_ending(longest, keystrokes)
    all.extend(longest)
  }

  all
}

// The set keeps the runs few, even if the endings can make each one in many ways.
fn Endings.with_another_ending(self, runs: [Form], keystrokes: Str) -> List<Form> {
  var longer = Set<Form>()
  for run in runs {
    for ending in @by_keystrokes.prefixes_of(keystrokes[run.keystrokes.size..]) {
      longer.add(Form {
        text: run.text + ending.text,
        keystrokes: run.keystrokes + ending.keystrokes,
      })
    }
  }

  longer.into_list()
}

fn Endings.is_tail(self, text: Str) -> Bool {
  claim result == word_rules.is_tail(@entries, text)

  (first, size) = text.decode_char(0) else return false
  @tail_letters.has(text[..size]) and text.chars.all(char => char == first)
}

fn ends_in_korean(text: Str) -> Bool {
  claim result == word_rules.ends_in_korean(text)

  text.char_list().last() is some(char) and words.is_korean(char)
}

fn is_ending(entry: Str) -> Bool {
  claim result == word_rules.is_ending(entry)

  chars = entry.char_list()
  not chars.is_empty() and chars.all(char => letters.is_syllable(char))
}

fn is_tail_letter(entry: Str) -> Bool {
  claim result == word_rules.is_tail_letter(entry)

  entry.char_list() is [char] and letters.is_standalone(char) and words.spell(entry) == entry
}

// The word is built on the stem, and what follows the stem has these keystrokes.
pub spec fn Endings.builds(self, stem: [u8], keystrokes: [u8], word: [u8]) -> Bool {
  is_built_on(@entries, stem, word) and spelled(word[stem.size..]) == utf8_chars(keystrokes)
}

// The form is `count` endings with their keystrokes, and `keystrokes` starts with those.
spec fn Endings.is_run(self, run: Form, count: Int, keystrokes: [u8]) -> Bool {
  is_run_of_endings(@entries, run.text, count)
    and utf8_chars(run.keystrokes) == spelled(run.text)
    and keystrokes.starts_with(run.keystrokes)
}
