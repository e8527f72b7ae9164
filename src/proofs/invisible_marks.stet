// Lemmas about how a text and its visible text line up.

part of invisible_marks

proof fn visible_text_join(keyboard: Keyboard, whole: Str, first: Str, second: Str) {
  require whole.bytes == first.bytes + second.bytes

  spec joined = visible_text(keyboard, first).bytes + visible_text(keyboard, second).bytes

  claim visible_text(keyboard, whole).bytes == joined

  utf8_back(visible_text(keyboard, whole), joined)
}

proof fn a_character_is_kept_or_left_out(keyboard: Keyboard, given: Str, at: Int) {
  require 0 <= at < given.size, given.is_boundary(at)

  claim given.decode_char(at) is some((char, size))
    and given.is_boundary(at + size)
    and visible_text(keyboard, given[at..]).bytes
      == given.bytes[at..if is_visible(keyboard, Int(char)) { at + size } else { at }]
        + visible_text(keyboard, given[at + size..]).bytes

  word_rules.bytes_go_together(keyboard, given, at)
  (char, size) = given.decode_char(at) else never
  spec first = given[at..at + size]
  prove utf8_chars(first) == [Int(char)]
  visible_text_join(keyboard, given[at..], first, given[at + size..])
  utf8_back(visible_text(keyboard, first), first)
}

// The visible text has the bytes at the visible offsets, and its characters end where those do.
pub proof fn offsets_lead_to_the_visible_bytes(keyboard: Keyboard, given: Str, from: Int) {
  require given.is_boundary(from)
  decreases given.size - from

  spec visible = visible_text(keyboard, given[from..])
  spec offsets = visible_offsets_from(keyboard, given, from)

  claim offsets.size == visible.size
  claim every at in 0..visible.size { given[offsets[at]] == visible[at] }
  claim every at in 0..visible.size {
    if visible.is_boundary(at + 1) { given.is_boundary(offsets[at] + 1) }
  }

  if from < given.size {
    a_character_is_kept_or_left_out(keyboard, given, from)
    offsets_lead_to_the_visible_bytes(keyboard, given, from + utf8_width(given[from]))
  }
}

// Each offset is further on than the one before, and there's one for every byte if nothing was left
// out.
pub proof fn offsets_rise(keyboard: Keyboard, given: Str, from: Int) {
  require 0 <= from <= given.size
  decreases given.size - from

  spec offsets = visible_offsets_from(keyboard, given, from)

  claim every a in 0..offsets.size {
    every b in a + 1..offsets.size { offsets[a] < offsets[b] }
  }

  claim offsets.size <= given.size - from
  claim if offsets.size == given.size - from {
    every at in 0..offsets.size { offsets[at] == from + at }
  }

  if given.decode_char(from) is some((_, size)) { offsets_rise(keyboard, given, from + size) }
}

// Spans of the visible text that don't touch don't touch in the given text either.
pub proof fn spans_stay_apart(keyboard: Keyboard, given: Str) {
  spec offsets = visible_offsets(keyboard, given)

  claim offsets.size == visible_text(keyboard, given).size
  claim every a: Span {
    every b: Span {
      if a.end < b.start and b.end <= offsets.size { offsets[a.end - 1] + 1 < offsets[b.start] }
    }
  }

  offsets_lead_to_the_visible_bytes(keyboard, given, 0)
  offsets_rise(keyboard, given, 0)
}
