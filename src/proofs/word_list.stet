// Lemmas for the proof that trying each listed prefix finds every built word, and that a listed
// word is spared.

part of word_list

// The candidates with some keystrokes are the words that grow from the stems that those start with.
// With no endings, the only candidates are the stems.
proof fn candidates_grow_from_prefixes(list: WordList, keystrokes: Str) {
  spec known = vocabulary(list)

  claim every word: Text {
    (known.is_candidate(word) and keystrokes_of(list.keyboard, word) == utf8_chars(keystrokes))
      == any stem: Form {
        list.by_keystrokes.holds(stem) and list.grows_into(stem, keystrokes, word)
      }
  } by {
    built_words_grow_from_prefixes(list, keystrokes, word)
  }

  claim if known.endings.is_empty() {
    every word: Text { known.is_candidate(word) == known.is_stem(word) }
  }

  if known.endings.is_empty() { joins.nothing_is_built_without_endings(known.endings) }
}

proof fn built_words_grow_from_prefixes(list: WordList, keystrokes: Str, word: Str) {
  spec is_wanted = vocabulary(list).is_candidate(word)
    and keystrokes_of(list.keyboard, word) == utf8_chars(keystrokes)

  claim is_wanted == any stem: Form {
    list.by_keystrokes.holds(stem) and list.grows_into(stem, keystrokes, word)
  }

  prove every stem: Form {
    if list.by_keystrokes.holds(stem) and list.grows_into(stem, keystrokes, word) { is_wanted }
  } by {
    joins.keystrokes_of_built(list.keyboard, list.endings.entries, stem.text, word)
    joins.cut_after(keystrokes, stem.keystrokes)
  }

  prove every text: Text {
    if is_wanted
        and vocabulary(list).is_stem(text)
        and is_built_on(list.endings.entries, text, word) {
      any stem: Form {
        list.by_keystrokes.holds(stem) and list.grows_into(stem, keystrokes, word)
      }
    }
  } by {
    a_stem_is_a_prefix(list, keystrokes, text, word)
  }
}

proof fn a_stem_is_a_prefix(list: WordList, keystrokes: Str, text: Text, word: Str) {
  require vocabulary(list).is_stem(text), is_built_on(list.endings.entries, text, word)
  require keystrokes_of(list.keyboard, word) == utf8_chars(keystrokes)

  claim any stem: Form {
    list.by_keystrokes.holds(stem) and list.grows_into(stem, keystrokes, word)
  }

  joins.keystrokes_of_built(list.keyboard, list.endings.entries, text, word)
  spec first = keystrokes_of(list.keyboard, text)
  joins.cut_between(keystrokes, first, spelled(word.bytes[text.size..]))
  spec stem = Form { text, keystrokes: keystrokes[..joins.size_of_first(keystrokes, first.size)] }
  prove has_its_keystrokes(list.keyboard, stem)
}

pub proof fn no_offer_touches_a_listed_word(
  list: WordList,
  given: Str,
  word: Span,
  span: Span,
  suggestion: Suggestion,
) {
  spec visible = visible_text(list.keyboard, given)

  require is_whole_word(list.keyboard, visible, word.start, word.end)
  require vocabulary(list).counts_as_listed(as_read(list.keyboard, visible[word.start..word.end]))
  require vocabulary(list).is_offered_at(given, span, suggestion)

  claim span.end < word.start or word.end < span.start

  spec found = Offer { span, repair: suggestion.replacement }
  prove not vocabulary(list).is_fair_for(found, visible, word)
  prove every other: Span {
    if is_whole_word(list.keyboard, visible, other.start, other.end) {
      other == word or other.end < word.start or word.end < other.start
    }
  }
}
