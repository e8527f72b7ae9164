// Drawn ways to put soft hyphens and word joiners in a text, for the other tests.

const runs: List<Text> = ["", "\u{ad}", "\u{2060}", "\u{2060}\u{ad}\u{ad}"]

pub type RunNumber = Int where 0 <= it < 4
pub type Pattern = List<RunNumber> where 1 <= it.size <= 7

// The pattern repeats, and says which run goes before each character and after the last.
pub data InvisibleRuns { pattern: Pattern }

fn InvisibleRuns.after(self, char_count: Size) -> Str { runs[@pattern[char_count % @pattern.size]] }

pub fn InvisibleRuns.put_in(self, text: Str) -> Text {
  var longer: Text = @after(0)
  for done, char in text.char_list() { longer.add("{char}{@after(done + 1)}") }
  longer
}

// Returns where the character that started at this offset starts once the runs are in.
pub fn InvisibleRuns.moved_start(self, text: Str, start: Size) -> Size {
  start + @size_of_first(text[..start].char_count() + 1)
}

// The same, for the end of the character that ended there.
pub fn InvisibleRuns.moved_end(self, text: Str, end: Size) -> Size {
  end + @size_of_first(text[..end].char_count())
}

fn InvisibleRuns.size_of_first(self, run_count: Size) -> Size {
  sizes = @pattern.map(number => runs[number].size)
  run_count / sizes.size * sizes.sum() + sizes[..run_count % sizes.size].sum()
}
