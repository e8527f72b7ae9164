// Answers the caller, with offsets in the text as it was given.

part of word_list

// An offer to replace part of a text. Nothing changes unless the caller makes that replacement. Its
// offsets are in the text as it was given, so they count any invisible marks.
pub data Suggestion {
  start: Size,  // The byte offset of the first visible character of the word, or of a part of it.
  end: Size,    // The offset just after its last visible character.
  replacement: Text,
}

// Suggests repairs for the words of `text`, in order. If several listed or built words fit one of
// them, each has a suggestion. Those that fit it as it's written come first, then those that allow
// for Caps Lock, and then for an automatic capital. Within each of those, the shorter tail comes
// first, then the longer stem, and then the list's order. A word that isn't listed or built, and
// has no repair, is cut at its apostrophes, and each part is tried as a word. Invisible marks are
// skipped as they are in the list, but the offsets count them.
export fn WordList.suggest(self, text: Str) -> List<Suggestion> {
  // Each suggestion is a fair offer for the visible text, moved to where its word was given. Each
  // fair offer is made once.
  claim has_no_repeats(result)
  claim every suggestion in result {
    any word: Span { vocabulary(self).is_offered_at(text, word, suggestion) }
  }

  claim every suggestion: Suggestion {
    every word: Span {
      if vocabulary(self).is_offered_at(text, word, suggestion) { result.has(suggestion) }
    }
  }

  visible = invisible_marks.strip(@keyboard, text)
  proof invisible_marks.offsets_lead_to_the_visible_bytes(@keyboard, text, 0)
  proof invisible_marks.offsets_rise(@keyboard, text, 0)
  placed(@offers(visible), @keyboard, text, visible)
}

// Moves each offer from its span of the visible text to its offsets in the text as it was given.
fn placed(
  take offers: List<Offer>,
  keyboard: Keyboard,
  given: Str,
  visible: Str,
) -> List<Suggestion> {
  proved require visible == visible_text(keyboard, given)
  proved require every offer in offers { offer.span.end <= visible.size }

  claim result.size == (old offers).size
  claim every at, offer in old offers { is_placed(keyboard, given, offer, result[at]) }

  // If nothing was left out, no offset moves, and not listing them saves time and memory.
  has_moved = visible.size < given.size
  offsets: List<Size> = if has_moved { invisible_marks.given_offsets(keyboard, given) } else { [] }
  proof invisible_marks.offsets_lead_to_the_visible_bytes(keyboard, given, 0)
  proof invisible_marks.offsets_rise(keyboard, given, 0)

  var suggestions = List<Suggestion>()
  suggestions.reserve(offers.size)
  for done, offer in take offers {
    invariant suggestions.size == done
    invariant every at in 0..done {
      is_placed(keyboard, given, (old offers)[at], suggestions[at])
    }

    Offer { span, repair } = take offer
    start = if has_moved { offsets[span.start] } else { span.start }
    end = if has_moved { offsets[span.end - 1] + 1 } else { span.end }
    suggestions.push(Suggestion { start, end, replacement: repair })
  }

  suggestions
}

spec fn is_placed(keyboard: Keyboard, given: Str, offer: Offer, suggestion: Suggestion) -> Bool {
  is_given_at(keyboard, given, offer.span, suggestion.start, suggestion.end)
    and suggestion.replacement == offer.repair
}
