// Lemmas for the proofs that Endings builds every word that it should, and no others.

part of endings

proof fn runs_grow_by_an_ending(endings: Endings, longer: Form, count: Int, keystrokes: Str) {
  require count >= 0

  claim endings.is_run(longer, count + 1, keystrokes) == any run: Form {
    endings.is_run(run, count, keystrokes) and endings.extends(run, longer, keystrokes)
  }

  if endings.is_run(longer, count + 1, keystrokes) {
    a_run_has_a_last_ending(endings, longer, count, keystrokes)
  }
}

proof fn a_run_has_a_last_ending(endings: Endings, longer: Form, count: Int, keystrokes: Str) {
  require count >= 0, endings.is_run(longer, count + 1, keystrokes)

  claim any run: Form {
    endings.is_run(run, count, keystrokes) and endings.extends(run, longer, keystrokes)
  }

  spec text = longer.text.bytes
  last = endings.entries.first_where(
    it => word_rules.is_ending(it)
      and text.ends_with(it)
      and is_run_of_endings(endings.entries, text[..text.size - it.size], count)
  ) else never
  spec before = text[..text.size - last.size]
  joins.spelled_join(before, last)
  joins.cut_between(longer.keystrokes, spelled(before), spelled(last))
  spec at = joins.size_of_first(longer.keystrokes, spelled(before).size)
  spec run = Form { text: longer.text[..before.size], keystrokes: longer.keystrokes[..at] }
  spec ending = Form { text: last, keystrokes: longer.keystrokes[at..] }
  prove endings.by_keystrokes.holds(ending)
  prove endings.is_run(run, count, keystrokes)
}

proof fn a_finished_run_builds(endings: Endings, stem: Str, run: Form, keystrokes: Str) {
  require any count in 0..=max_endings { endings.is_run(run, count, keystrokes) }
  require endings.may_finish(stem, run, keystrokes)

  spec word = finished(stem, run, keystrokes)

  claim endings.builds(stem, keystrokes, word)

  spec tail = keystrokes.bytes[run.keystrokes.size..]
  spec at = stem.size + run.text.size
  prove word[..stem.size] == stem.bytes
    and word[stem.size..at] == run.text.bytes
    and word[at..] == tail
  prove word[..at] == stem.bytes + run.text.bytes and word[stem.size..] == run.text.bytes + tail
  joins.cut_after(keystrokes, run.keystrokes)
  if tail.size > 0 { joins.a_tail_spells_itself(endings.entries, tail) }
}

proof fn a_built_word_has_a_run(endings: Endings, stem: Str, keystrokes: Str, word: Str, at: Int) {
  require endings.builds(stem, keystrokes, word), is_built_with(endings.entries, stem, word, at)

  claim any run: Form {
    (any count in 0..=max_endings { endings.is_run(run, count, keystrokes) })
      and endings.may_finish(stem, run, keystrokes)
      and word.bytes == finished(stem, run, keystrokes)
  }

  spec body = word.bytes[stem.size..at]
  spec tail = word.bytes[at..]
  count =
    range_list(0, 4).first_where(it => is_run_of_endings(endings.entries, body, it)) else never
  if tail.size > 0 { joins.a_tail_spells_itself(endings.entries, tail) }
  prove word.bytes[stem.size..] == body + tail and word.bytes[..at] == stem.bytes + body
  joins.cut_between(keystrokes, spelled(body), utf8_chars(tail))
  spec cut = joins.size_of_first(keystrokes, spelled(body).size)
  utf8_back(keystrokes.bytes[cut..], tail)
  spec run = Form { text: word[stem.size..at], keystrokes: keystrokes[..cut] }
  prove endings.is_run(run, count, keystrokes)
}
