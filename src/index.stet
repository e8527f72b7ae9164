// Finds texts by their keystrokes.

import ./proofs/joins

// A text that may be offered, and the keystrokes that type it.
pub data Form { text: Text, keystrokes: Text }

pub type Index {
  texts: Map<Text, List<Text>> = Map(),
  sizes: Set<Size> = Set(),  // The sizes of the keys in `texts`.
}
  claim every _, texts in @texts { has_no_repeats(texts) }
  claim every keystrokes, _ in @texts { @sizes.has(keystrokes.size) }

pub fn Index.new() -> Index {
  claim every form: Form { not result.holds(form) }

  Index {}
}

pub fn Index.add(edit self, take added: Form) {
  claim every form: Form {
    @holds(form) == ((old self).holds(form) or form == old added)
  }

  @sizes.add(added.keystrokes.size)
  @texts.get_or_insert(added.keystrokes, []).push_unique(added.text)
}

pub fn Index.is_empty(self) -> Bool { @texts.is_empty() }

// Returns the texts that have just these keystrokes, in the order that they were added.
pub fn Index.get(self, keystrokes: Str) -> [Text] {
  claim has_no_repeats(result)
  claim every text: Text { result.has(text) == @holds(Form { text, keystrokes }) }

  @texts.get(keystrokes) else []
}

// Returns the forms that `keystrokes` starts with. The longest come first, and those of one size
// are in the order that they were added. Only sizes that a form has are looked up, since trying
// every prefix of a long word would take quadratic time.
pub fn Index.prefixes_of(self, keystrokes: Str) -> List<Form> {
  claim every form: Form {
    result.has(form) == (@holds(form) and keystrokes.starts_with(form.keystrokes))
  }

  proof joins.prefixes_end_at_boundaries(keystrokes)
  var forms = List<Form>()
  for size in @sizes {
    invariant every form: Form {
      forms.has(form)
        == (@holds(form)
          and keystrokes.starts_with(form.keystrokes)
          and not _rest.has(form.keystrokes.size))
    }

    prefix = keystrokes.slice(0, size) else continue
    forms.append(@get(prefix).map(text => Form { text, keystrokes: prefix }))
  }

  forms.sort_by(form => -form.keystrokes.size)
  forms
}

pub spec fn Index.holds(self, form: Form) -> Bool {
  @texts.get(form.keystrokes) is some(texts) and texts.has(form.text)
}

pub spec fn has_no_repeats<T: Exact>(items: [T]) -> Bool { items.all_distinct(item => item) }
