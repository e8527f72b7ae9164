// The particles and other endings that may follow a word, and the letters that may make its tail.

import ./index { Form, Index }
import ./keyboard { Keyboard }
import ./letters
import ./spelling { spelled }
import ./word_rules { as_read, is_whole_word }
import ./words { Span }

// Why a text of endings was refused: one of its entries is neither an ending nor a tail letter.
pub data BadEnding {
  offset: Size,  // The offset of the first byte of the first such entry.
}

pub type Endings {
  by_keystrokes: Index = Index.new(),
  tail_letters: Set<Text> = Set(),
  pub readonly entries: ProofOnly<List<Text>> = proof_only([]),  // Both kinds, as they're read.
}
  // The index and the set hold all that the entries call for, and nothing else.
  claim every form: Form {
    @by_keystrokes.holds(form)
      == (@entries.has(form.text)
        and word_rules.is_ending(form.text)
        and utf8_chars(form.keystrokes) == spelled(form.text))
  }
  claim every entry: Text {
    @tail_letters.has(entry) == (@entries.has(entry) and word_rules.is_tail_letter(entry))
  }

pub fn Endings.empty() -> Endings {
  claim result.entries.is_empty()

  Endings {}
}

pub fn Endings.read(keyboard: Keyboard, text: Str) -> Endings fails BadEnding {
  claim succeeds == word_rules.has_no_bad_entry_before(keyboard, text, text.size)
  claim if fails BadEnding { offset } { word_rules.is_first_bad_entry(keyboard, text, offset) }
  claim if succeeds { word_rules.are_the_words_of(keyboard, result.entries, text) }

  var endings = Endings.empty()
  spans = words.find(keyboard, text)
  for done, span in spans {
    invariant endings.entries.size == done
    invariant every at in 0..done {
      endings.entries[at] == as_read(keyboard, text[spans[at].start..spans[at].end])
    }

    entry = words.normalize(keyboard, span.of(text))
    if not is_ending(entry) and not is_tail_letter(entry) { fail BadEnding { offset: span.start } }
    endings.add(entry)
  }

  endings
}

fn Endings.add(edit self, entry: Str) {
  claim @entries == old @entries + [entry]

  @entries = proof_only(@entries + [entry])
  if is_ending(entry) {
    @by_keystrokes.add(Form { text: entry, keystrokes: words.spell(entry) })
  }

  if is_tail_letter(entry) { @tail_letters.add(entry) }
}

fn is_ending(entry: Str) -> Bool {
  claim result == word_rules.is_ending(entry)

  chars = entry.char_list()
  not chars.is_empty() and chars.all(char => letters.is_syllable(char))
}

fn is_tail_letter(entry: Str) -> Bool {
  claim result == word_rules.is_tail_letter(entry)

  entry.char_list() is [char] and letters.is_standalone(char) and words.spell(entry) == entry
}
