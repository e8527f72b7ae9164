// Suggests repairs for words that were typed in the wrong keyboard mode.

part proofs/word_list

import ./endings { BadEnding, Built, Endings }
import ./index { Form, Index, has_no_repeats }
import ./keyboard { Keyboard }
import ./offer_rules { Vocabulary }
import ./proofs/joins
import ./proofs/marks
import ./spelling { spelled }
import ./visible
import ./word_rules {
  are_the_words_of, as_read, folded, has_no_bad_entry_before, is_built_on, is_first_bad_entry,
  is_form_of, is_given_at, is_reading_of, is_whole_part, is_whole_word, keystrokes_of, modes_of,
  repeats_one_letter, type_alike, visible_text,
}
import ./words { Span }

// An offer to replace part of a text. Nothing changes unless the caller makes that replacement.
pub data Suggestion {
  start: Size,  // The byte offset of the first visible character of the word, or of a part of it.
  end: Size,    // The offset just after its last visible character.
  replacement: Text,
}

// The words that a writer is expected to use, in Korean and in the keyboard's other language.
pub type WordList {
  keyboard: Keyboard,
  endings: Endings,
  folded_words: Set<Text> = Set(),
  // The sizes of `folded_words`, which are all that a stem may have.
  folded_sizes: Set<Size> = Set(),
  by_keystrokes: Index = Index.new(),
  entries: ProofOnly<List<Text>> = proof_only([]),  // The words that were listed, as they're read.
}
  claim every entry in @entries { entry.size <= Size.max_items() }
  // The set and the index hold all that the entries call for, and nothing else.
  claim every key: Text {
    @folded_words.has(key) == any entry in @entries { folded(entry) == key }
  }
  claim every key in @folded_words { @folded_sizes.has(key.size) }
  claim every form: Form {
    @by_keystrokes.holds(form)
      == (vocabulary(self).is_stem(form.text) and has_its_keystrokes(@keyboard, form))
  }

// Makes a word list from the words in `list`, which may be a file's contents with one on each line.
// It keeps its own copy of them, and of the keyboard. A soft hyphen (U+00AD) or a word joiner
// (U+2060) that has no key is invisible, and the list is read as if it weren't there.
export fn WordList.new(keyboard: Keyboard, list: Str) -> WordList {
  claim identical(result.keyboard, keyboard)
  claim are_the_words_of(keyboard, result.entries, visible_text(keyboard, list))
  claim result.endings.entries.is_empty()

  WordList.read(keyboard, list, Endings.empty())
}

// Makes a word list whose words may also carry up to three endings, and then a tail such as ㅋㅋㅋ.
// `endings` is read as `list` is. It's refused unless each entry is an ending of whole Korean
// syllables (에서), or a tail letter, which is one standalone letter that isn't a compound (ㅋ).
export fn WordList.with_endings(keyboard: Keyboard, list: Str, endings: Str) -> WordList
    fails BadEnding {
  spec visible_endings = visible_text(keyboard, endings)

  claim succeeds == has_no_bad_entry_before(keyboard, visible_endings, visible_endings.size)
  claim if fails BadEnding { offset } { is_first_bad_entry(keyboard, endings, offset) }
  claim if succeeds {
    identical(result.keyboard, keyboard)
      and are_the_words_of(keyboard, result.entries, visible_text(keyboard, list))
      and are_the_words_of(keyboard, result.endings.entries, visible_endings)
  }

  WordList.read(keyboard, list, Endings.read(keyboard, endings))
}

fn WordList.read(keyboard: Keyboard, given: Str, take endings: Endings) -> WordList {
  claim identical(result.keyboard, keyboard) and identical(result.endings, old endings)
  claim are_the_words_of(keyboard, result.entries, visible_text(keyboard, given))

  var word_list = WordList { keyboard, endings }
  list = visible.text(keyboard, given)
  spans = words.find(keyboard, list)
  for done, span in spans {
    invariant identical(word_list.keyboard, keyboard) and word_list.entries.size == done
    invariant every at in 0..done {
      word_list.entries[at] == as_read(keyboard, list[spans[at].start..spans[at].end])
    }

    word_list.add(words.normalize(keyboard, span.of(list)))
  }

  word_list
}

fn WordList.add(edit self, word: Str) {
  claim @entries == old @entries + [word] and identical(@keyboard, old @keyboard)
  claim identical(@endings, old @endings)

  @entries = proof_only(@entries + [word])
  key = words.fold(word)
  @folded_sizes.add(key.size)
  @folded_words.add(key)
  insert_all(edit @by_keystrokes, forms_of(@keyboard, word))
}

fn insert_all(edit by_keystrokes: Index, take forms: List<Form>) {
  claim every form: Form {
    by_keystrokes.holds(form) == ((old by_keystrokes).holds(form) or (old forms).has(form))
  }

  for added in take forms { by_keystrokes.add(added) }
}

// Shift can change a letter, so "the", "The" and "THE" come out as 솓, 쏟 and 쏘ㄸ. Each is
// repaired with its own capitals. Where shift leaves no trace, the plainer form is the only one
// offered.
fn forms_of(keyboard: Keyboard, word: Str) -> List<Form> {
  claim every form: Form {
    result.has(form)
      == (is_form_of(keyboard, form.text, word) and has_its_keystrokes(keyboard, form))
  }

  var forms = List<Form>()
  add_form(edit forms, keyboard, word)
  add_form(edit forms, keyboard, words.capitalize(word))
  add_form(edit forms, keyboard, words.upper(word))
  forms
}

// Adds a form, unless an earlier one has its keystrokes.
fn add_form(edit forms: List<Form>, keyboard: Keyboard, take text: Text) {
  proved require every form in forms { has_its_keystrokes(keyboard, form) }

  claim every form in forms { has_its_keystrokes(keyboard, form) }
  claim every form: Form {
    forms.has(form)
      == ((old forms).has(form)
        or form.text == old text
          and has_its_keystrokes(keyboard, form)
          and every earlier in old forms { not type_alike(keyboard, form.text, earlier.text) })
  }

  if forms.any(form => form.text == text) { return }  // This saves time on a Korean word.
  keystrokes = words.keystrokes(keyboard, text)
  prove every other: Text {
    (utf8_chars(other) == utf8_chars(keystrokes)) == (other == keystrokes)
  } by {
    utf8_back(other, keystrokes)
  }

  if not forms.any(form => form.keystrokes == keystrokes) { forms.push(Form { text, keystrokes }) }
}

// Suggests repairs for the words of `text`, in order. If several listed or built words fit one of
// them, each has a suggestion. Those that fit it as it's written come first, then those that allow
// for Caps Lock, and then for an automatic capital. Within each of those, the shorter tail comes
// first, then the longer stem, and then the list's order. A word that isn't listed or built, and
// has no repair, is cut at its apostrophes, and each part is tried as a word. Invisible marks are
// skipped as they are in the list, but the offsets count them.
export fn WordList.suggest(self, text: Str) -> List<Suggestion> {
  // Each suggestion is a fair one for the visible text, moved to where its word was given. Each
  // fair one is made once.
  claim has_no_repeats(result)
  claim every suggestion in result {
    any word: Span { vocabulary(self).is_offered_at(text, word, suggestion) }
  }

  claim every suggestion: Suggestion {
    every word: Span {
      if vocabulary(self).is_offered_at(text, word, suggestion) { result.has(suggestion) }
    }
  }

  seen = visible.text(@keyboard, text)
  suggestions = @suggest_in_visible(seen)
  proof marks.offsets_lead_to_the_visible_bytes(@keyboard, text, 0)
  proof marks.offsets_rise(@keyboard, text, 0)
  if seen.size == text.size { return suggestions }  // This saves time and memory.

  offsets = visible.offsets(@keyboard, text)
  suggestions.map(it => Suggestion { ..it, start: offsets[it.start], end: offsets[it.end - 1] + 1 })
}

// Does the same for a text that has no invisible marks.
fn WordList.suggest_in_visible(self, text: Str) -> List<Suggestion> {
  // Every suggestion is a fair one, and each fair one is made once.
  claim has_no_repeats(result)
  claim every suggestion in result { vocabulary(self).is_fair(suggestion, text) }
  claim every suggestion: Suggestion {
    if vocabulary(self).is_fair(suggestion, text) { result.has(suggestion) }
  }

  var suggestions = List<Suggestion>()
  spans = words.find(@keyboard, text)
  for done, span in spans {
    // The suggestions so far are for earlier words, so this word's can't repeat one.
    invariant every suggestion in suggestions {
      done > 0 and suggestion.start < spans[done - 1].end
    }

    invariant every suggestion: Suggestion {
      if spans[..done].any(word => vocabulary(self).is_fair_for(suggestion, text, word)) {
        suggestions.has(suggestion)
      }
    }

    @suggest_for(edit suggestions, text, span)
  }

  suggestions
}

// Adds the suggestions for one word of the text, or else for its parts.
fn WordList.suggest_for(self, edit suggestions: List<Suggestion>, text: Str, span: Span) {
  require span.fits(text)
  proved require has_no_repeats(suggestions)
  proved require every suggestion in suggestions { suggestion.start < span.start }

  claim has_no_repeats(suggestions)
  claim every suggestion in suggestions {
    (old suggestions).has(suggestion) or vocabulary(self).is_fair_for(suggestion, text, span)
  }

  claim every suggestion: Suggestion {
    if (old suggestions).has(suggestion) or vocabulary(self).is_fair_for(suggestion, text, span) {
      suggestions.has(suggestion)
    }
  }

  word = words.normalize(@keyboard, span.of(text))
  repairs = @repairs_of_word(word)

  // A word that has a repair is never cut.
  prove if not repairs.is_empty() {
    vocabulary(self).is_repair_of_word(repairs[0], word) and not vocabulary(self).may_cut(word)
  }

  if not repairs.is_empty() { return offer(edit suggestions, span, repairs) }

  parts = words.parts(@keyboard, text, span)
  if parts.is_empty() or @is_listed_or_built(word) { return }
  prove vocabulary(self).may_cut(word)

  // The word has no repair, so each fair suggestion is for one of its parts.
  prove every suggestion: Suggestion {
    if vocabulary(self).is_fair_for(suggestion, text, span) {
      suggestion.start < suggestion.end
        and parts.has(Span { start: suggestion.start, end: suggestion.end })
    }
  }

  for done, part in parts {
    invariant has_no_repeats(suggestions)
    invariant every suggestion in suggestions {
      suggestion.start < if done == 0 { span.start } else { parts[done - 1].end }
    }

    invariant every suggestion in suggestions {
      (old suggestions).has(suggestion) or vocabulary(self).is_fair_for(suggestion, text, span)
    }

    invariant every suggestion in old suggestions { suggestions.has(suggestion) }
    invariant every earlier in parts[..done] {
      every replacement: Text {
        if vocabulary(self)
            .is_repair_of_word(replacement, as_read(@keyboard, text[earlier.start..earlier.end])) {
          suggestions.has(Suggestion { start: earlier.start, end: earlier.end, replacement })
        }
      }
    }

    offer(edit suggestions, part, @repairs_of_word(words.normalize(@keyboard, part.of(text))))
  }
}

fn offer(edit suggestions: List<Suggestion>, span: Span, take repairs: List<Text>) {
  proved require has_no_repeats(suggestions) and has_no_repeats(repairs)
  proved require every suggestion in suggestions { suggestion.start < span.start }

  claim has_no_repeats(suggestions)
  claim every suggestion: Suggestion {
    suggestions.has(suggestion)
      == ((old suggestions).has(suggestion)
        or suggestion.start == span.start
          and suggestion.end == span.end
          and (old repairs).has(suggestion.replacement))
  }

  for done, replacement in take repairs {
    invariant suggestions
      == old suggestions + (old repairs)[..done].map(it => Suggestion {
        start: span.start,
        end: span.end,
        replacement: it,
      })

    suggestions.push(Suggestion { start: span.start, end: span.end, replacement })
  }
}

fn WordList.repairs_of_word(self, word: Str) -> List<Text> {
  claim has_no_repeats(result)
  claim every repair in result { vocabulary(self).is_repair_of_word(repair, word) }
  claim every repair: Text {
    if vocabulary(self).is_repair_of_word(repair, word) { result.has(repair) }
  }

  if @is_listed_or_built(word) or words.is_sound_effect(word) { return [] }
  others = words.other_readings(word)
  prove not vocabulary(self).counts_as_listed(word) and not repeats_one_letter(word)
  prove is_reading_of(word, word)
  prove every repair: Text {
    if vocabulary(self).is_repair_of_reading(repair, word) {
      vocabulary(self).is_repair_of_word(repair, word)
    }
  }

  // This saves time on a word with no capitals.
  if others.is_empty() { return @repairs_of_reading(word) }

  // Shift leaves no trace on most keys, so readings often share a repair.
  var repairs = Set.of(@repairs_of_reading(word))
  for done, reading in others {
    invariant every repair in repairs { vocabulary(self).is_repair_of_word(repair, word) }
    invariant every repair: Text {
      if vocabulary(self).is_repair_of_reading(repair, word)
          or others[..done].any(it => vocabulary(self).is_repair_of_reading(repair, it)) {
        repairs.has(repair)
      }
    }

    prove is_reading_of(reading, word)
    repairs.extend(@repairs_of_reading(reading))
  }

  repairs.into_list()
}

fn WordList.repairs_of_reading(self, reading: Str) -> List<Text> {
  claim has_no_repeats(result)
  claim every repair in result { vocabulary(self).is_repair_of_reading(repair, reading) }
  claim every repair: Text {
    if vocabulary(self).is_repair_of_reading(repair, reading) { result.has(repair) }
  }

  candidates = @candidates(words.keystrokes(@keyboard, reading))
  if candidates.is_empty() { return [] }

  // ㅇㅏㄴ has the keystrokes of 안, but the writer kept its letters apart on purpose.
  modes = words.modes(@keyboard, reading)
  candidates.filter(candidate => words.modes(@keyboard, candidate) != modes)
}

// Returns the listed and built words that have these keystrokes, in the order that they're offered.
fn WordList.candidates(self, keystrokes: Str) -> List<Text> {
  claim has_no_repeats(result)
  claim every text: Text {
    result.has(text)
      == (vocabulary(self).is_candidate(text)
        and keystrokes_of(@keyboard, text) == utf8_chars(keystrokes))
  }

  prove every text: Text {
    if @endings.entries.is_empty() {
      vocabulary(self).is_candidate(text) == vocabulary(self).is_stem(text)
    }
  } by {
    prove every stem: Text { is_built_on(@endings.entries, stem, text) == (text == stem) } by {
      joins.nothing_is_built_without_endings(@endings.entries, stem, text)
    }
  }

  if @endings.is_empty() { return @by_keystrokes.get(keystrokes) }  // This saves time.

  // Longer stems come first, so the first way to a word also has its shortest tail.
  var tail_sizes = Map<Text, Size>()
  stems = @by_keystrokes.prefixes_of(keystrokes)
  for done, stem in stems {
    invariant every text: Text {
      tail_sizes.has(text)
        == any earlier in stems[..done] { @grows_into(earlier, keystrokes, text) }
    }

    proof joins.cut_after(keystrokes, stem.keystrokes)
    built = @endings.build(stem.text, keystrokes[stem.keystrokes.size..])
    prove every text: Text {
      built.any(word => word.text == text) == @grows_into(stem, keystrokes, text)
    }

    add_new(edit tail_sizes, built)
  }

  prove every text: Text {
    (any stem in stems { @grows_into(stem, keystrokes, text) })
      == (vocabulary(self).is_candidate(text)
        and keystrokes_of(@keyboard, text) == utf8_chars(keystrokes))
  } by {
    built_words_grow_from_prefixes(self, keystrokes, text)
  }

  tail_sizes.keys().sorted_by(text => tail_sizes[text])
}

// Adds the words that the map lacks, in order. The others keep their places and their tails.
fn add_new(edit tail_sizes: Map<Text, Size>, built: [Built]) {
  claim every text: Text {
    tail_sizes.has(text) == ((old tail_sizes).has(text) or built.any(word => word.text == text))
  }

  for word in built {
    if not tail_sizes.has(word.text) { tail_sizes[word.text] = word.tail_size }
  }
}

fn WordList.is_listed_or_built(self, word: Str) -> Bool {
  claim result == vocabulary(self).counts_as_listed(word)

  // Folding leaves endings and tails as they are, so they can be found after it.
  key = words.fold(word)
  proof joins.a_stem_is_built_on_itself(@endings.entries, key)
  if @folded_words.has(key) { return true }

  prove every entry in @entries {
    if @endings.entries.is_empty() { not is_built_on(@endings.entries, folded(entry), key) }
  } by {
    joins.nothing_is_built_without_endings(@endings.entries, folded(entry), key)
  }

  if @endings.is_empty() { return false }  // This saves time.
  prove every stem: Text {
    if is_built_on(@endings.entries, stem, key) {
      key.starts_with(stem) and key.is_boundary(stem.size)
    }
  } by {
    joins.a_suffix_is_korean(@endings.entries, stem, key)
    joins.cut_after(key, stem)
  }

  for size in @folded_sizes {
    invariant every stem in @folded_words {
      _rest.has(stem.size) or not is_built_on(@endings.entries, stem, key)
    }

    stem = key.slice(0, size) else continue
    if @folded_words.has(stem) and @endings.can_make(key, stem) { return true }
  }

  prove every stem in @folded_words { not is_built_on(@endings.entries, stem, key) }
  prove every entry in @entries { @folded_words.has(folded(entry)) }
  false
}

// What the claims need to know of a word list. As a method, it would be public to callers too.
pub spec fn vocabulary(list: WordList) -> Vocabulary {
  Vocabulary { keyboard: list.keyboard, entries: list.entries, endings: list.endings.entries }
}

spec fn has_its_keystrokes(keyboard: Keyboard, form: Form) -> Bool {
  utf8_chars(form.keystrokes) == keystrokes_of(keyboard, form.text)
}

// The keystrokes start with the stem's, and the rest of them make this word of it.
spec fn WordList.grows_into(self, stem: Form, keystrokes: Str, word: Str) -> Bool {
  keystrokes.starts_with(stem.keystrokes)
    and @endings.builds(stem.text, keystrokes.bytes[stem.keystrokes.size..], word)
}
