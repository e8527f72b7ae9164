// Lemmas for the proofs that any syllable can be typed.

part of spelling

// While the letters so far are the start of a syllable, the latest one joins those before it.
pub proof fn joins_on_the_way(shown: Int, letter: Int, syllable: Int) {
  require is_korean(shown), is_initial(letter) or is_vowel(letter), is_syllable(syllable)
  require (spelling(shown) + parts(letter)).is_prefix_of(spelling(syllable))

  claim joins(shown, letter)
}

pub proof fn one_character_has_each_spelling(shown: Int, syllable: Int) {
  require is_korean(shown), is_syllable(syllable), spelling(shown) == spelling(syllable)

  claim shown == syllable
}

// If tense consonants may be spelled plainly, the latest letter may make a pair instead.
pub proof fn joins_or_pairs_on_the_way(shown: Int, letter: Int, syllable: Int) {
  require is_korean(shown), is_initial(letter) or is_vowel(letter), is_syllable(syllable)
  require (plain_spelling(shown) + plain_parts(letter)).is_prefix_of(plain_spelling(syllable))

  claim joins(shown, letter) or makes_a_pair([shown], letter)
}

pub proof fn a_vowel_follows_a_first_pair(plain: Int, letter: Int, syllable: Int) {
  require is_plain(plain), is_initial(letter) or is_vowel(letter), is_syllable(syllable)
  require ([plain, plain] + plain_parts(letter)).is_prefix_of(plain_spelling(syllable))

  claim is_vowel(letter)
}

pub proof fn one_syllable_has_each_plain_spelling(shown: Int, syllable: Int) {
  require is_korean(shown), is_syllable(syllable), plain_spelling(shown) == plain_spelling(syllable)

  claim shown == syllable
}
