// Decides whether a word counts as listed.

part of word_list

fn WordList.is_listed_or_built(self, word: Str) -> Bool {
  claim result == vocabulary(self).counts_as_listed(word)

  // Folding leaves endings and tails as they are, so they can be found after it.
  key = words.fold(word)
  proof joins.a_stem_is_built_on_itself(@endings.entries, key)
  if @folded_words.has(key) { return true }

  prove every entry in @entries {
    if @endings.entries.is_empty() { not is_built_on(@endings.entries, folded(entry), key) }
  } by {
    joins.nothing_is_built_without_endings(@endings.entries, folded(entry), key)
  }

  if @endings.is_empty() { return false }  // This saves time.
  prove every stem: Text {
    if is_built_on(@endings.entries, stem, key) {
      key.starts_with(stem) and key.is_boundary(stem.size)
    }
  } by {
    joins.a_suffix_is_korean(@endings.entries, stem, key)
    joins.cut_after(key, stem)
  }

  for size in @folded_sizes {
    invariant every stem in @folded_words {
      _rest.has(stem.size) or not is_built_on(@endings.entries, stem, key)
    }

    stem = key.slice(0, size) else continue
    if @folded_words.has(stem) and @endings.can_make(key, stem) { return true }
  }

  prove every stem in @folded_words { not is_built_on(@endings.entries, stem, key) }
  prove every entry in @entries { @folded_words.has(folded(entry)) }
  false
}
