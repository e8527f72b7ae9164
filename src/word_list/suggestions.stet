// Answers the caller, with offsets in the text as it was given.

part of word_list

// An offer to replace part of a text. Nothing changes unless the caller makes that replacement.
pub data Suggestion {
  start: Size,  // The byte offset of the first visible character of the word, or of a part of it.
  end: Size,    // The offset just after its last visible character.
  replacement: Text,
}

// Suggests repairs for the words of `text`, in order. If several listed or built words fit one of
// them, each has a suggestion. Those that fit it as it's written come first, then those that allow
// for Caps Lock, and then for an automatic capital. Within each of those, the shorter tail comes
// first, then the longer stem, and then the list's order. A word that isn't listed or built, and
// has no repair, is cut at its apostrophes, and each part is tried as a word. Invisible marks are
// skipped as they are in the list, but the offsets count them.
export fn WordList.suggest(self, text: Str) -> List<Suggestion> {
  // Each suggestion is a fair one for the visible text, moved to where its word was given. Each
  // fair one is made once.
  claim has_no_repeats(result)
  claim every suggestion in result {
    any word: Span { vocabulary(self).is_offered_at(text, word, suggestion) }
  }

  claim every suggestion: Suggestion {
    every word: Span {
      if vocabulary(self).is_offered_at(text, word, suggestion) { result.has(suggestion) }
    }
  }

  visible = invisible_marks.strip(@keyboard, text)
  suggestions = @suggest_in_visible(visible)
  proof invisible_marks.offsets_lead_to_the_visible_bytes(@keyboard, text, 0)
  proof invisible_marks.offsets_rise(@keyboard, text, 0)
  if visible.size == text.size { return suggestions }  // This saves time and memory.

  offsets = invisible_marks.given_offsets(@keyboard, text)
  suggestions.map(it => Suggestion { ..it, start: offsets[it.start], end: offsets[it.end - 1] + 1 })
}
