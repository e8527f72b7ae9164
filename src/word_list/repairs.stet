// Finds the repairs of one word.

part of word_list

// Returns the repairs of each reading of a word in turn, or nothing if the word is spared.
fn WordList.repairs_of_word(self, word: Str) -> List<Text> {
  claim has_no_repeats(result)
  claim every repair in result { vocabulary(self).is_repair_of_word(repair, word) }
  claim every repair: Text {
    if vocabulary(self).is_repair_of_word(repair, word) { result.has(repair) }
  }

  if @is_listed_or_built(word) or words.is_sound_effect(word) { return [] }
  others = words.other_readings(word)
  prove not vocabulary(self).counts_as_listed(word) and not repeats_one_letter(word)
  prove is_reading_of(word, word)
  prove every repair: Text {
    if vocabulary(self).is_repair_of_reading(repair, word) {
      vocabulary(self).is_repair_of_word(repair, word)
    }
  }

  // This saves time on a word with no capitals.
  if others.is_empty() { return @repairs_of_reading(word) }

  // Shift leaves no trace on most keys, so readings often share a repair.
  var repairs = Set.of(@repairs_of_reading(word))
  for done, reading in others {
    invariant every repair in repairs { vocabulary(self).is_repair_of_word(repair, word) }
    invariant every repair: Text {
      if vocabulary(self).is_repair_of_reading(repair, word)
          or others[..done].any(it => vocabulary(self).is_repair_of_reading(repair, it)) {
        repairs.has(repair)
      }
    }

    prove is_reading_of(reading, word)
    repairs.extend(@repairs_of_reading(reading))
  }

  repairs.into_list()
}

// Returns the candidates that have a reading's keystrokes, with at least one in the other mode.
fn WordList.repairs_of_reading(self, reading: Str) -> List<Text> {
  claim has_no_repeats(result)
  claim every repair in result { vocabulary(self).is_repair_of_reading(repair, reading) }
  claim every repair: Text {
    if vocabulary(self).is_repair_of_reading(repair, reading) { result.has(repair) }
  }

  candidates = @candidates(words.keystrokes(@keyboard, reading))
  if candidates.is_empty() { return [] }

  // ㅇㅏㄴ has the keystrokes of 안, but the writer kept its letters apart on purpose.
  modes = words.modes(@keyboard, reading)
  candidates.into_filtered(candidate => words.modes(@keyboard, candidate) != modes)
}

// Returns the listed and built words that have these keystrokes, in the order that they're offered.
fn WordList.candidates(self, keystrokes: Str) -> List<Text> {
  claim has_no_repeats(result)
  claim every text: Text {
    result.has(text)
      == (vocabulary(self).is_candidate(text)
        and keystrokes_of(@keyboard, text) == utf8_chars(keystrokes))
  }

  proof candidates_grow_from_prefixes(self, keystrokes)
  if @endings.is_empty() { return @by_keystrokes.get(keystrokes) }  // This saves time.

  // Longer stems come first, so the first way to a word also has its shortest tail.
  var tail_sizes = Map<Text, Size>()
  stems = @by_keystrokes.prefixes_of(keystrokes)
  for done, stem in stems {
    invariant every text: Text {
      tail_sizes.has(text)
        == any earlier in stems[..done] { @grows_into(earlier, keystrokes, text) }
    }

    add_new(edit tail_sizes, @built_on(stem, keystrokes))
  }

  tail_sizes.keys().sorted_by(text => tail_sizes[text])
}

// Returns the words that the keystrokes after a stem's own make of it.
fn WordList.built_on(self, stem: Form, keystrokes: Str) -> List<Built> {
  proved require keystrokes.starts_with(stem.keystrokes)

  claim every text: Text {
    result.any(word => word.text == text) == @grows_into(stem, keystrokes, text)
  }

  @endings.build(stem.text, keystrokes[stem.keystrokes.size..])
}

// Adds the words that the map lacks, in order. The others keep their places and their tails.
fn add_new(edit tail_sizes: Map<Text, Size>, built: [Built]) {
  claim every text: Text {
    tail_sizes.has(text) == ((old tail_sizes).has(text) or built.any(word => word.text == text))
  }

  for word in built {
    if not tail_sizes.has(word.text) { tail_sizes[word.text] = word.tail_size }
  }
}

// The keystrokes start with the stem's, and the rest of them make this word of it.
spec fn WordList.grows_into(self, stem: Form, keystrokes: Str, word: Str) -> Bool {
  keystrokes.starts_with(stem.keystrokes)
    and @endings.builds(stem.text, keystrokes.bytes[stem.keystrokes.size..], word)
}
