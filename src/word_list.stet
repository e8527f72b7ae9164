// Suggests repairs for words that were typed in the wrong keyboard mode. This file loads the list.
// Each part in word_list/ does one step of suggesting, and calls the next: suggestions.stet,
// offers.stet, repairs.stet and listed.stet. offer_rules.stet says what a fair offer is.

part word_list/suggestions, word_list/offers, word_list/repairs, word_list/listed, proofs/word_list

import ./endings { BadEnding, Built, Endings }
import ./index { Form, Index, has_no_repeats }
import ./invisible_marks
import ./keyboard { Keyboard }
import ./offer_rules { Vocabulary }
import ./proofs/code_points
import ./proofs/joins
import ./spelling { spelled }
import ./word_rules {
  are_the_words_of, as_read, folded, has_no_bad_entry_before, is_built_on, is_first_bad_entry,
  is_form_of, is_given_at, is_reading_of, is_whole_part, is_whole_word, keystrokes_of, modes_of,
  repeats_one_letter, type_alike, visible_text,
}
import ./words { Span }

// The words that a writer is expected to use, in Korean and in the keyboard's other language.
pub type WordList {
  keyboard: Keyboard,
  endings: Endings,
  folded_words: Set<Text> = Set(),
  // The sizes of `folded_words`, which are all that a stem may have.
  folded_sizes: Set<Size> = Set(),
  by_keystrokes: Index = Index.new(),
  entries: ProofOnly<List<Text>> = proof_only([]),  // The words that were listed, as they're read.
}
  claim every entry in @entries { entry.size <= Size.max_items() }
  // The set and the index hold all that the entries call for, and nothing else.
  claim every key: Text {
    @folded_words.has(key) == any entry in @entries { folded(entry) == key }
  }
  claim every key in @folded_words { @folded_sizes.has(key.size) }
  claim every form: Form {
    @by_keystrokes.holds(form)
      == (vocabulary(self).is_stem(form.text) and has_its_keystrokes(@keyboard, form))
  }

// What the claims need to know of a word list. As a method, it would be public to callers too.
pub spec fn vocabulary(list: WordList) -> Vocabulary {
  Vocabulary { keyboard: list.keyboard, entries: list.entries, endings: list.endings.entries }
}

spec fn has_its_keystrokes(keyboard: Keyboard, form: Form) -> Bool {
  utf8_chars(form.keystrokes) == keystrokes_of(keyboard, form.text)
}

// Makes a word list from the words in `list`, which may be a file's contents with one on each line.
// It keeps its own copy of them, and of the keyboard. A soft hyphen (U+00AD) or a word joiner
// (U+2060) that has no key is invisible, and the list is read as if it weren't there.
export fn WordList.new(keyboard: Keyboard, list: Str) -> WordList {
  claim identical(result.keyboard, keyboard)
  claim are_the_words_of(keyboard, result.entries, visible_text(keyboard, list))
  claim result.endings.entries.is_empty()

  WordList.read(keyboard, list, Endings.empty())
}

// Makes a word list whose words may also carry up to three endings, and then a tail such as ㅋㅋㅋ.
// `endings` is read as `list` is. It's refused unless each entry is an ending of whole Korean
// syllables (에서), or a tail letter, which is one standalone letter that isn't a compound (ㅋ).
export fn WordList.with_endings(keyboard: Keyboard, list: Str, endings: Str) -> WordList
    fails BadEnding {
  spec visible_endings = visible_text(keyboard, endings)

  claim succeeds == has_no_bad_entry_before(keyboard, visible_endings, visible_endings.size)
  claim if fails BadEnding { offset } { is_first_bad_entry(keyboard, endings, offset) }
  claim if succeeds {
    identical(result.keyboard, keyboard)
      and are_the_words_of(keyboard, result.entries, visible_text(keyboard, list))
      and are_the_words_of(keyboard, result.endings.entries, visible_endings)
  }

  WordList.read(keyboard, list, Endings.read(keyboard, endings))
}

fn WordList.read(keyboard: Keyboard, given: Str, take endings: Endings) -> WordList {
  claim identical(result.keyboard, keyboard) and identical(result.endings, old endings)
  claim are_the_words_of(keyboard, result.entries, visible_text(keyboard, given))

  var word_list = WordList { keyboard, endings }
  visible = invisible_marks.strip(keyboard, given)
  spans = words.find(keyboard, visible)
  for done, span in spans {
    invariant identical(word_list.keyboard, keyboard) and word_list.entries.size == done
    invariant every at in 0..done {
      word_list.entries[at] == as_read(keyboard, visible[spans[at].start..spans[at].end])
    }

    word_list.add(words.normalize(keyboard, span.of(visible)))
  }

  word_list
}

fn WordList.add(edit self, word: Str) {
  claim @entries == old @entries + [word] and identical(@keyboard, old @keyboard)
  claim identical(@endings, old @endings)

  @entries = proof_only(@entries + [word])
  key = words.fold(word)
  @folded_sizes.add(key.size)
  @folded_words.add(key)
  insert_all(edit @by_keystrokes, forms_of(@keyboard, word))
}

fn insert_all(edit by_keystrokes: Index, take forms: List<Form>) {
  claim every form: Form {
    by_keystrokes.holds(form) == ((old by_keystrokes).holds(form) or (old forms).has(form))
  }

  for added in take forms { by_keystrokes.add(added) }
}

// Shift can change a letter, so "the", "The" and "THE" come out as 솓, 쏟 and 쏘ㄸ. Each is
// repaired with its own capitals. Where shift leaves no trace, the plainer form is the only one
// offered.
fn forms_of(keyboard: Keyboard, word: Str) -> List<Form> {
  claim every form: Form {
    result.has(form)
      == (is_form_of(keyboard, form.text, word) and has_its_keystrokes(keyboard, form))
  }

  var forms = List<Form>()
  add_form(edit forms, keyboard, word)
  add_form(edit forms, keyboard, words.capitalize(word))
  add_form(edit forms, keyboard, words.upper(word))
  forms
}

// Adds a form, unless an earlier one has its keystrokes.
fn add_form(edit forms: List<Form>, keyboard: Keyboard, take text: Text) {
  proved require every form in forms { has_its_keystrokes(keyboard, form) }

  claim every form in forms { has_its_keystrokes(keyboard, form) }
  claim every form: Form {
    forms.has(form)
      == ((old forms).has(form)
        or form.text == old text
          and has_its_keystrokes(keyboard, form)
          and every earlier in old forms { not type_alike(keyboard, form.text, earlier.text) })
  }

  if forms.any(form => form.text == text) { return }  // This saves time on a Korean word.
  keystrokes = words.keystrokes(keyboard, text)
  proof code_points.identify(keystrokes)
  if not forms.any(form => form.keystrokes == keystrokes) { forms.push(Form { text, keystrokes }) }
}
