// What a fair offer is, for the claims to use. Like word_rules.stet, this calls none of the code
// that it judges. Each term builds on those above it: a stem, a candidate, a repair, and a fair
// offer.

import ./keyboard { Keyboard }
import ./word_list { Offer, Suggestion }
import ./word_rules {
  as_read, folded, is_built_on, is_form_of, is_given_at, is_reading_of, is_whole_part,
  is_whole_word, modes_of, repeats_one_letter, type_alike, visible_text,
}
import ./words { Span }

// All that a word list was made from. The entries and the endings are as they're read.
pub spec data Vocabulary { keyboard: Keyboard, entries: List<Text>, endings: List<Text> }
  where every entry in entries { entry.size <= Size.max_items() }

// The word is listed or built. Each entry is built on itself, with no endings and no tail.
pub spec fn Vocabulary.counts_as_listed(self, word: Str) -> Bool {
  any entry in @entries { is_built_on(@endings, folded(entry), folded(word)) }
}

// A stem is a listed word, perhaps with capitals.
pub spec fn Vocabulary.is_stem(self, form: Str) -> Bool {
  opaque

  any entry in @entries { is_form_of(@keyboard, form, entry) }
}

// A candidate is a stem, alone or with endings and a tail. Nothing else is ever offered.
pub spec fn Vocabulary.is_candidate(self, text: Str) -> Bool {
  opaque

  any stem: Text { @is_stem(stem) and is_built_on(@endings, stem, text) }
}

// A candidate repairs a reading if it has its keystrokes, with at least one in the other mode.
pub spec fn Vocabulary.is_repair_of_reading(self, repair: Str, reading: Str) -> Bool {
  opaque

  @is_candidate(repair)
    and type_alike(@keyboard, repair, reading)
    and modes_of(@keyboard, repair) != modes_of(@keyboard, reading)
}

// A word has the repairs of all its readings, unless it counts as listed or is a sound effect.
pub spec fn Vocabulary.is_repair_of_word(self, repair: Str, word: Str) -> Bool {
  not @counts_as_listed(word) and not repeats_one_letter(word) and any reading: Text {
    is_reading_of(reading, word) and @is_repair_of_reading(repair, reading)
  }
}

// Only a word that doesn't count as listed, and has no repair, is cut into parts.
pub spec fn Vocabulary.may_cut(self, word: Str) -> Bool {
  not @counts_as_listed(word) and every repair: Text { not @is_repair_of_word(repair, word) }
}

// The offer covers the word, or a whole part of it if it's cut, and repairs what it covers.
pub spec fn Vocabulary.is_fair_for(self, offer: Offer, visible: Str, word: Span) -> Bool {
  require word.end <= visible.size, visible.is_boundary(word.start), visible.is_boundary(word.end)

  (start, end) = (offer.span.start, offer.span.end)
  (offer.span == word
      or is_whole_part(@keyboard, visible, word, start, end)
        and @may_cut(as_read(@keyboard, visible[word.start..word.end])))
    and @is_repair_of_word(offer.repair, as_read(@keyboard, visible[start..end]))
}

pub spec fn Vocabulary.is_fair(self, offer: Offer, visible: Str) -> Bool {
  any word: Span {
    is_whole_word(@keyboard, visible, word.start, word.end) and @is_fair_for(offer, visible, word)
  }
}

// The suggestion is a fair offer for this span of the visible text, and has the span's offsets in
// the text as it was given.
pub spec fn Vocabulary.is_offered_at(self, given: Str, span: Span, suggestion: Suggestion) -> Bool {
  is_given_at(@keyboard, given, span, suggestion.start, suggestion.end)
    and @is_fair(Offer { span, repair: suggestion.replacement }, visible_text(@keyboard, given))
}
