// Decides whether a word counts as listed.

part of word_list

fn WordList.is_listed_or_built(self, word: Str) -> Bool {
  claim result == vocabulary(self).counts_as_listed(word)

  // Folding leaves endings and tails as they are, so they can be found after it.
  key = words.fold(word)
  proof joins.stems_are_prefixes(@endings.entries, key)
  if @folded_words.has(key) { return true }
  if @endings.is_empty() { return false }  // This saves time.

  for size in @folded_sizes {
    invariant every stem in @folded_words {
      _rest.has(stem.size) or not is_built_on(@endings.entries, stem, key)
    }

    stem = key.slice(0, size) else continue
    if @folded_words.has(stem) and @endings.can_make(key, stem) { return true }
  }

  prove every stem in @folded_words { not is_built_on(@endings.entries, stem, key) }
  prove every entry in @entries { @folded_words.has(folded(entry)) }
  false
}
