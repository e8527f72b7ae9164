// The syllable that's still being formed, and what each keystroke does to it.
//
// The claims compare Letters, which are spelled in two ways. A pair turns ㄱㄱ into ㄲ and back, so
// it only keeps the plain spelling, in which those are the same. Every other step has to keep the
// exact one too, or a ㄲ from its own key could fall apart and no claim would notice.

import ./letters { Consonant, Final, Letter, Plain, PlainFinal, Vowel }
import ./spelling {
  Letters, fewer_letters, letters_in, letters_of, parts, plain_parts, same_letters, spelled_plainly,
}

pub type Draft =
  | empty
  | consonant(Initial)
  | vowel(Medial)
  | open(Initial, Medial)
  | closed(Initial, Medial, Coda)

// A first consonant as it was typed. ㄲ may come from its own key, or from a pair of ㄱ.
pub type Initial = single(Consonant) | pair(Plain)

// A final as it was typed. A vowel takes all of a ㄲ that came from its own key, and half of a
// pair.
pub type Coda = final(Final) | pair(PlainFinal)

// A vowel as it was typed. A keyboard may have a key for ㅘ, so the vowel alone doesn't say how
// much of it one backspace removes.
pub type Medial { vowel: Vowel, first_half: Vowel? = none }
  claim if @first_half is some(half) { parts(Int(@vowel)) is [first, _] and first == Int(half) }

// Returns the text to show for the draft.
pub fn Draft.shown(self) -> Text {
  claim utf8_chars(result) == @codes()
  claim letters_in(result) == @letters()

  var text = ""
  match self {
    :empty => {}
    :consonant(:single(consonant)) => text.push_char(consonant)
    // With no vowel, a pair may be a sound effect such as ㄷㄷ, which has to stay as typed.
    :consonant(:pair(plain)) => {
      text.push_char(plain)
      text.push_char(plain)
    }
    :vowel(medial) => text.push_char(medial.vowel)
    :open(initial, medial) => text.push_char(letters.syllable(initial.letter(), medial.vowel, none))
    :closed(initial, medial, coda) =>
      text.push_char(letters.syllable(initial.letter(), medial.vowel, coda.letter()))
  }

  text
}

// Adds a letter, and returns the text that this settles.
pub fn Draft.push(edit self, letter: Letter) -> Text {
  spec before = (old self).shown()

  // A vowel after a pair joins its presses into a tense consonant, or takes a final one apart.
  spec has_pair = letter is :vowel(_) and (old self).ends_in_pair()

  // The letter comes after the others, and backspace would remove just it.
  claim same_letters(
    letters_in(result).then(letters_in(@shown())),
    letters_in(before).then(letters_of(Int(letter.char()))),
    has_pair,
  )
  claim @without_last() is some(rest)
    and same_letters(
      letters_in(result).then(letters_in(rest.shown())),
      letters_in(before),
      has_pair,
    )

  claim if not result.is_empty() and not (letter is :vowel(_) and old self is :closed(_, _, _)) {
    result == before and @codes() == [Int(letter.char())]
  }

  claim if result.is_empty() { @without_last() == old self }
  claim result.is_empty() == spelling.has_room(utf8_chars(before), Int(letter.char()))

  (settled, forming) = match letter {
    :consonant(consonant) => @with_consonant(consonant)
    :vowel(vowel) => @with_vowel(vowel)
  }

  self = forming
  settled.shown()
}

// Adds a letter as the second press of a pair. If it doesn't make one, this returns false and
// changes nothing.
pub fn Draft.pair(edit self, letter: Letter) -> Bool {
  claim result == spelling.makes_a_pair(utf8_chars((old self).shown()), Int(letter.char()))
  claim if result { @ends_in_pair() and @without_last() == old self } else { self == old self }
  claim if result {
    spelled_plainly(@shown()) == spelled_plainly((old self).shown()) + [Int(letter.char())]
  }

  :consonant(second) = letter else return false
  self = match self {
    :consonant(:single(first)) if first == second and letters.is_plain(first) =>
      :consonant(:pair(first))
    :closed(initial, medial, :final(first)) if first == second and letters.is_plain_final(first) =>
      :closed(initial, medial, :pair(first))
    else => return false
  }

  true
}

// Returns the draft without its last keystroke, or none if it's empty.
pub fn Draft.without_last(self) -> Draft? {
  claim if result is some(rest) {
    fewer_letters(letters_in(rest.shown()), letters_in(@shown()), @has_pair())
  }

  match self {
    :empty => none
    :consonant(:single(_)) => Draft.empty
    :consonant(:pair(plain)) => :consonant(:single(plain))
    :vowel(medial) => match medial.first_half {
      some(vowel) => :vowel(Medial { vowel })
      none => Draft.empty
    }
    :open(initial, medial) => match medial.first_half {
      some(vowel) => :open(initial, Medial { vowel })
      none => :consonant(initial)
    }
    :closed(initial, medial, coda) => open_or_closed(initial, medial, coda.split().0)
  }
}

// Returns the part that's settled, and the part that's still being formed.
fn Draft.with_consonant(self, consonant: Consonant) -> (Draft, Draft) {
  claim adds(self, :consonant(consonant), result.0, result.1)

  match self {
    :open(initial, medial) if letters.is_final(consonant) =>
      (:empty, :closed(initial, medial, :final(consonant)))
    :closed(initial, medial, :final(final))
      if letters.join_finals(final, consonant) is some(compound) =>
        (:empty, :closed(initial, medial, :final(compound)))
    // Consonants only join at the end of a syllable, so a sound effect such as ㄱㅅ stays apart.
    else => (self, :consonant(:single(consonant)))
  }
}

// Returns the part that's settled, and the part that's still being formed.
fn Draft.with_vowel(self, vowel: Vowel) -> (Draft, Draft) {
  claim adds(self, :vowel(vowel), result.0, result.1)

  fresh = Medial { vowel }
  match self {
    :consonant(initial) => (:empty, :open(initial, fresh))
    :vowel(medial) if medial.joined(vowel) is some(compound) => (:empty, :vowel(compound))
    :open(initial, medial) if medial.joined(vowel) is some(compound) =>
      (:empty, :open(initial, compound))
    :closed(initial, medial, coda) => {
      (kept, moved) = coda.split()
      (open_or_closed(initial, medial, kept), :open(:single(moved), fresh))
    }
    else => (self, :vowel(fresh))
  }
}

fn open_or_closed(initial: Initial, medial: Medial, final: Final?) -> Draft {
  if final is some(letter) {
    :closed(initial, medial, :final(letter))
  } else {
    :open(initial, medial)
  }
}

fn Initial.letter(self) -> Consonant {
  match self {
    :single(consonant) => consonant
    :pair(plain) => letters.tense(plain)
  }
}

fn Coda.letter(self) -> Final {
  match self {
    :final(final) => final
    :pair(plain) => letters.tense(plain)
  }
}

// Returns what's left of the final without its last keystroke, and that keystroke's consonant.
fn Coda.split(self) -> (Final?, Consonant) {
  match self {
    :final(final) => letters.split_final(final)
    :pair(plain) => (plain, plain)
  }
}

fn Medial.joined(self, second: Vowel) -> Medial? {
  Medial { vowel: try letters.join_vowels(@vowel, second), first_half: @vowel }
}

pub spec fn Draft.ends_in_pair(self) -> Bool {
  self is :consonant(:pair(_)) | :closed(_, _, :pair(_))
}

pub spec fn Draft.has_pair(self) -> Bool {
  @ends_in_pair() or self is :open(:pair(_), _) | :closed(:pair(_), _, _)
}

// The characters that are shown. This and `letters` let a proof look at a draft and not its text.
spec fn Draft.codes(self) -> [Int] {
  match self {
    :empty => []
    :consonant(:single(consonant)) => [Int(consonant)]
    :consonant(:pair(plain)) => [Int(plain), Int(plain)]
    :vowel(medial) => [Int(medial.vowel)]
    :open(initial, medial) => [Int(letters.syllable(initial.letter(), medial.vowel, none))]
    :closed(initial, medial, coda) => [
      Int(letters.syllable(initial.letter(), medial.vowel, coda.letter())),
    ]
  }
}

spec fn Draft.letters(self) -> Letters {
  Letters { exact: @exact_letters(), plain: @plain_letters() }
}

spec fn Draft.exact_letters(self) -> [Int] {
  match self {
    :empty | :consonant(_) => @codes()
    :vowel(medial) => parts(Int(medial.vowel))
    :open(initial, medial) => [Int(initial.letter())] + parts(Int(medial.vowel))
    :closed(initial, medial, coda) =>
      [Int(initial.letter())] + parts(Int(medial.vowel)) + parts(Int(coda.letter()))
  }
}

spec fn Draft.plain_letters(self) -> [Int] {
  match self {
    :empty => []
    :consonant(initial) => plain_parts(Int(initial.letter()))
    :vowel(medial) => parts(Int(medial.vowel))
    :open(initial, medial) => plain_parts(Int(initial.letter())) + parts(Int(medial.vowel))
    :closed(initial, medial, coda) => plain_parts(Int(initial.letter()))
      + parts(Int(medial.vowel))
      + plain_parts(Int(coda.letter()))
  }
}

// What it takes for a letter to turn a draft into a settled part and a forming one:
// - The two parts have the draft's letters, and then the new one.
// - After a backspace, they have just the draft's letters.
// - Nothing is settled exactly when the draft has room for the letter.
// - If nothing is settled, a backspace gives the draft back as it was.
spec fn adds(before: Draft, letter: Letter, settled: Draft, forming: Draft) -> Bool {
  code = Int(letter.char())
  has_pair = letter is :vowel(_) and before.ends_in_pair()
  rest = forming.without_last() else return false
  same_letters(
    settled.letters().then(forming.letters()),
    before.letters().then(letters_of(code)),
    has_pair,
  )
    and same_letters(settled.letters().then(rest.letters()), before.letters(), has_pair)
    and (settled is :empty) == spelling.has_room(before.codes(), code)
    and (settled is not :empty or rest == before)
}
