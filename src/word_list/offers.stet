// Walks the visible text, and offers each word or part its repairs.

part of word_list

// Suggests repairs for a text that has no invisible marks.
fn WordList.suggest_in_visible(self, visible: Str) -> List<Suggestion> {
  // Every suggestion is a fair one, and each fair one is made once.
  claim has_no_repeats(result)
  claim every suggestion in result { vocabulary(self).is_fair(suggestion, visible) }
  claim every suggestion: Suggestion {
    if vocabulary(self).is_fair(suggestion, visible) { result.has(suggestion) }
  }

  var suggestions = List<Suggestion>()
  spans = words.find(@keyboard, visible)
  for done, span in spans {
    // The suggestions so far are for earlier words, so this word's can't repeat one.
    invariant every suggestion in suggestions {
      done > 0 and suggestion.start < spans[done - 1].end
    }

    invariant every suggestion: Suggestion {
      if spans[..done].any(word => vocabulary(self).is_fair_for(suggestion, visible, word)) {
        suggestions.has(suggestion)
      }
    }

    @suggest_for(edit suggestions, visible, span)
  }

  suggestions
}

// Adds the suggestions for one word of the text, or else for its parts.
fn WordList.suggest_for(self, edit suggestions: List<Suggestion>, visible: Str, span: Span) {
  require span.fits(visible)
  proved require has_no_repeats(suggestions)
  proved require every suggestion in suggestions { suggestion.start < span.start }

  claim has_no_repeats(suggestions)
  claim every suggestion in suggestions {
    (old suggestions).has(suggestion) or vocabulary(self).is_fair_for(suggestion, visible, span)
  }

  claim every suggestion: Suggestion {
    if (old suggestions).has(suggestion)
        or vocabulary(self).is_fair_for(suggestion, visible, span) {
      suggestions.has(suggestion)
    }
  }

  word = words.normalize(@keyboard, span.of(visible))
  repairs = @repairs_of_word(word)

  // A word that has a repair is never cut.
  prove if not repairs.is_empty() {
    vocabulary(self).is_repair_of_word(repairs[0], word) and not vocabulary(self).may_cut(word)
  }

  if not repairs.is_empty() { return offer(edit suggestions, span, repairs) }

  parts = words.parts(@keyboard, visible, span)
  if parts.is_empty() or @is_listed_or_built(word) { return }
  prove vocabulary(self).may_cut(word)

  // The word has no repair, so each fair suggestion is for one of its parts.
  prove every suggestion: Suggestion {
    if vocabulary(self).is_fair_for(suggestion, visible, span) {
      suggestion.start < suggestion.end
        and parts.has(Span { start: suggestion.start, end: suggestion.end })
    }
  }

  for done, part in parts {
    invariant has_no_repeats(suggestions)
    invariant every suggestion in suggestions {
      suggestion.start < if done == 0 { span.start } else { parts[done - 1].end }
    }

    invariant every suggestion in suggestions {
      (old suggestions).has(suggestion) or vocabulary(self).is_fair_for(suggestion, visible, span)
    }

    invariant every suggestion in old suggestions { suggestions.has(suggestion) }
    invariant every earlier in parts[..done] {
      every replacement: Text {
        if vocabulary(self).is_repair_of_word(
          replacement,
          as_read(@keyboard, visible[earlier.start..earlier.end]),
        ) {
          suggestions.has(Suggestion { start: earlier.start, end: earlier.end, replacement })
        }
      }
    }

    offer(edit suggestions, part, @repairs_of_word(words.normalize(@keyboard, part.of(visible))))
  }
}

fn offer(edit suggestions: List<Suggestion>, span: Span, take repairs: List<Text>) {
  proved require has_no_repeats(suggestions) and has_no_repeats(repairs)
  proved require every suggestion in suggestions { suggestion.start < span.start }

  claim has_no_repeats(suggestions)
  claim every suggestion: Suggestion {
    suggestions.has(suggestion)
      == ((old suggestions).has(suggestion)
        or suggestion.start == span.start
          and suggestion.end == span.end
          and (old repairs).has(suggestion.replacement))
  }

  for done, replacement in take repairs {
    invariant suggestions
      == old suggestions + (old repairs)[..done].map(it => Suggestion {
        start: span.start,
        end: span.end,
        replacement: it,
      })

    suggestions.push(Suggestion { start: span.start, end: span.end, replacement })
  }
}
