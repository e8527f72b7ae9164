// The particles and other endings that may follow a word, and the letters that may make its tail.

part proofs/endings

import ./index { Form, Index }
import ./invisible_marks
import ./keyboard { Keyboard }
import ./letters
import ./proofs/code_points
import ./proofs/joins
import ./spelling { spelled }
import ./word_rules { as_read, is_built_on, is_built_with, is_run_of_endings }
import ./words { Span }

const max_endings = 3

// Why a text of endings was refused: one of its entries is neither an ending nor a tail letter.
pub data BadEnding {
  offset: Size,  // The byte offset of the first visible character of the first such entry.
}

pub type Endings {
  by_keystrokes: Index = Index.new(),
  tail_letters: Set<Text> = Set(),
  pub readonly entries: ProofOnly<List<Text>> = proof_only([]),  // Both kinds, as they're read.
}
  // The index and the set hold all that the entries call for, and nothing else.
  claim every form: Form {
    @by_keystrokes.holds(form)
      == (@entries.has(form.text)
        and word_rules.is_ending(form.text)
        and utf8_chars(form.keystrokes) == spelled(form.text))
  }
  claim every entry: Text {
    @tail_letters.has(entry) == (@entries.has(entry) and word_rules.is_tail_letter(entry))
  }
  claim @entries.is_empty() == (@by_keystrokes.is_empty() and @tail_letters.is_empty())

// A stem with its endings and its tail.
pub data Built { text: Text, tail_size: Size }

pub fn Endings.empty() -> Endings {
  claim result.entries.is_empty()

  Endings {}
}

pub fn Endings.read(keyboard: Keyboard, given: Str) -> Endings fails BadEnding {
  spec visible_endings = word_rules.visible_text(keyboard, given)

  claim succeeds
    == word_rules.has_no_bad_entry_before(keyboard, visible_endings, visible_endings.size)
  claim if fails BadEnding { offset } { word_rules.is_first_bad_entry(keyboard, given, offset) }
  claim if succeeds {
    word_rules.are_the_words_of(keyboard, result.entries, visible_endings)
  }

  var endings = Endings.empty()
  visible = invisible_marks.strip(keyboard, given)
  spans = words.find(keyboard, visible)
  for done, span in spans {
    invariant endings.entries.size == done

    // The entries so far are all good.
    invariant every earlier in spans[..done] {
      not word_rules.is_bad_entry(keyboard, visible, earlier)
    }

    invariant every at in 0..done {
      endings.entries[at] == as_read(keyboard, visible[spans[at].start..spans[at].end])
    }

    entry = words.normalize(keyboard, span.of(visible))
    if not is_ending(entry) and not is_tail_letter(entry) {
      // The bad entry is this one, and each entry that starts before it has been tried.
      prove word_rules.is_bad_entry(keyboard, visible, span)
        and every other in spans { other.start >= span.start or spans[..done].has(other) }
      fail BadEnding { offset: invisible_marks.given_offsets(keyboard, given)[span.start] }
    }

    endings.add(entry)
  }

  endings
}

fn Endings.add(edit self, entry: Str) {
  proved require word_rules.is_ending(entry) or word_rules.is_tail_letter(entry)

  claim @entries == old @entries + [entry]

  @entries = proof_only(@entries + [entry])
  keystrokes = words.spell(entry)
  proof code_points.identify(keystrokes)
  if is_ending(entry) { @by_keystrokes.add(Form { text: entry, keystrokes }) }
  if is_tail_letter(entry) { @tail_letters.add(entry) }
}

pub fn Endings.is_empty(self) -> Bool {
  claim result == @entries.is_empty()

  @by_keystrokes.is_empty() and @tail_letters.is_empty()
}

// Returns the words that `keystrokes` make of a stem, if they're typed after it as its endings and
// its tail. A word may come more than once.
pub fn Endings.build(self, stem: Str, keystrokes: Str) -> List<Built> {
  claim every word in result { @builds(stem, keystrokes, word.text) }
  claim every text: Text {
    if @builds(stem, keystrokes, text) { result.any(word => word.text == text) }
  }

  var built = List<Built>()
  runs = @runs(keystrokes)
  for done, run in runs {
    invariant every earlier in runs[..done] {
      if @may_finish(stem, earlier, keystrokes) {
        built.any(word => word.text == finished(stem, earlier, keystrokes))
      }
    }

    body = stem + run.text
    tail = keystrokes[run.keystrokes.size..]
    if tail.is_empty() or ends_in_korean(body) and @is_tail(tail) {
      proof a_finished_run_builds(self, stem, run, keystrokes)
      built.push(Built { text: body + tail, tail_size: tail.size })
    }
  }

  prove every text: Text {
    if @builds(stem, keystrokes, text) {
      any run in runs {
        @may_finish(stem, run, keystrokes) and text == finished(stem, run, keystrokes)
      }
    }
  } by {
    prove every at in stem.size..=text.size {
      if is_built_with(@entries, stem, text, at) {
        any run in runs {
          @may_finish(stem, run, keystrokes) and text == finished(stem, run, keystrokes)
        }
      }
    } by {
      a_built_word_has_a_run(self, stem, keystrokes, text, at)
    }
  }

  built
}

// Returns true if the word is the stem with endings and a tail, or with neither.
pub fn Endings.can_make(self, word: Str, stem: Str) -> Bool {
  claim result == is_built_on(@entries, stem, word)

  suffix = word.strip_prefix(stem) else return false
  @build(stem, words.spell(suffix)).any(built => built.text == word)
}

// Returns the runs of up to three endings that `keystrokes` start with, and the empty run.
fn Endings.runs(self, keystrokes: Str) -> List<Form> {
  claim every run: Form {
    result.has(run) == any count in 0..=max_endings { @is_run(run, count, keystrokes) }
  }

  var longest: List<Form> = [Form { text: "", keystrokes: "" }]
  var all = copy longest
  prove every run: Form { longest.has(run) == @is_run(run, 0, keystrokes) } by {
    utf8_back(run.keystrokes, "")
  }

  for done in 0..max_endings {
    invariant every run: Form { longest.has(run) == @is_run(run, done, keystrokes) }
    invariant every run: Form {
      all.has(run) == any count in 0..=done { @is_run(run, count, keystrokes) }
    }

    longest = @with_another_ending(longest, keystrokes)
    prove every run: Form { longest.has(run) == @is_run(run, done + 1, keystrokes) } by {
      runs_grow_by_an_ending(self, run, done, keystrokes)
    }

    all.extend(longest)
  }

  all
}

// The set keeps the runs few, even if the endings can make each one in many ways.
fn Endings.with_another_ending(self, runs: [Form], keystrokes: Str) -> List<Form> {
  proved require every run in runs { keystrokes.starts_with(run.keystrokes) }

  claim every form: Form {
    result.has(form) == any run in runs { @extends(run, form, keystrokes) }
  }

  var longer = Set<Form>()
  for done, run in runs {
    invariant every form: Form {
      longer.has(form) == any earlier in runs[..done] { @extends(earlier, form, keystrokes) }
    }

    proof joins.cut_after(keystrokes, run.keystrokes)
    next = @by_keystrokes.prefixes_of(keystrokes[run.keystrokes.size..])
    spec before = longer
    for at, ending in next {
      invariant every form: Form {
        longer.has(form)
          == (before.has(form) or any added in next[..at] { is_join(run, added, form) })
      }

      longer.add(Form {
        text: run.text + ending.text,
        keystrokes: run.keystrokes + ending.keystrokes,
      })
    }

    prove every form: Form {
      @extends(run, form, keystrokes) == any added in next { is_join(run, added, form) }
    }
  }

  longer.into_list()
}

fn Endings.is_tail(self, text: Str) -> Bool {
  claim result == word_rules.is_tail(@entries, text)

  (first, _) = text.decode_char(0) else return false
  letter = Text.from_chars([first])
  prove utf8_chars(text).size > 0 and utf8_chars(letter) == [utf8_chars(text)[0]]
  proof code_points.identify(letter)
  proof code_points.chars_have_their_codes(text)
  @tail_letters.has(letter) and text.chars.all(char => char == first)
}

fn ends_in_korean(text: Str) -> Bool {
  claim result == word_rules.ends_in_korean(text)

  text.char_list().last() is some(char) and words.is_korean(char)
}

fn is_ending(entry: Str) -> Bool {
  claim result == word_rules.is_ending(entry)

  chars = entry.char_list()
  not chars.is_empty() and chars.all(char => letters.is_syllable(char))
}

fn is_tail_letter(entry: Str) -> Bool {
  claim result == word_rules.is_tail_letter(entry)

  entry.char_list() is [char]
    and letters.is_standalone(char)
    and words.spell(entry).char_list().size == 1
}

// The word is built on the stem, and what follows the stem has these keystrokes.
pub spec fn Endings.builds(self, stem: [u8], keystrokes: [u8], word: [u8]) -> Bool {
  is_built_on(@entries, stem, word) and spelled(word[stem.size..]) == utf8_chars(keystrokes)
}

// The form is `count` endings with their keystrokes, and `keystrokes` starts with those.
spec fn Endings.is_run(self, run: Form, count: Int, keystrokes: [u8]) -> Bool {
  is_run_of_endings(@entries, run.text, count)
    and utf8_chars(run.keystrokes) == spelled(run.text)
    and keystrokes.starts_with(run.keystrokes)
}

// The longer run is the other and one more ending, whose keystrokes come next.
spec fn Endings.extends(self, run: Form, longer: Form, keystrokes: [u8]) -> Bool {
  opaque

  keystrokes.starts_with(run.keystrokes) and any ending: Form {
    @by_keystrokes.holds(ending)
      and keystrokes[run.keystrokes.size..].starts_with(ending.keystrokes)
      and is_join(run, ending, longer)
  }
}

spec fn is_join(first: Form, second: Form, whole: Form) -> Bool {
  whole.text.bytes == first.text.bytes + second.text.bytes
    and whole.keystrokes.bytes == first.keystrokes.bytes + second.keystrokes.bytes
}

// The keystrokes that the run leaves are none, or a tail that may follow it.
spec fn Endings.may_finish(self, stem: [u8], run: Form, keystrokes: [u8]) -> Bool {
  run.keystrokes.size == keystrokes.size
    or run.keystrokes.size < keystrokes.size
      and word_rules.ends_in_korean(stem + run.text.bytes)
      and word_rules.is_tail(@entries, keystrokes[run.keystrokes.size..])
}

// The stem, the run, and the keystrokes that it leaves as a tail.
spec fn finished(stem: [u8], run: Form, keystrokes: [u8]) -> [u8] {
  stem + run.text.bytes + keystrokes[min(run.keystrokes.size, keystrokes.size)..]
}
