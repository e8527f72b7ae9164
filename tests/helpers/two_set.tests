// The standard Korean keyboard, KS X 5002, for the other tests.

import hangul { Key, Keyboard }

const keys = "qwertyuiopasdfghjklzxcvbnmQWERTYUIOPASDFGHJKLZXCVBNM"
const letters = "ㅂㅈㄷㄱㅅㅛㅕㅑㅐㅔㅁㄴㅇㄹㅎㅗㅓㅏㅣㅋㅌㅊㅍㅠㅜㅡㅃㅉㄸㄲㅆㅛㅕㅑㅒㅖㅁㄴㅇㄹㅎㅗㅓㅏㅣㅋㅌㅊㅍㅠㅜㅡ"

pub fn rows() -> List<Key> {
  (key_list, letter_list) = (keys.char_list(), letters.char_list())
  List.filled_by(key_list.size, index => Key { key: key_list[index], letter: letter_list[index] })
}

pub fn keyboard() -> Keyboard { Keyboard.new(rows()) }

pub const syllable_count = 11_172
pub type SyllableNumber = Int where 0 <= it < syllable_count

pub fn syllable(number: SyllableNumber) -> Text { "{Char.of(u32(0xAC00 + number)) else never}" }

// The keys of each initial, vowel and final, in Unicode's order. A dash stands for no final.
const initial_keys = "r R s e E f a q Q t T d w W c z x v g"
const vowel_keys = "k o i O j p u P h hk ho hl y n nj np nl b m ml l"
const final_keys = "- r R rt s sw sg e f fr fa fq ft fx fv fg a q qt t T d w c z x v g"

// Returns the keys that a typist presses for a syllable.
pub fn keys_of(number: SyllableNumber) -> Text {
  initial = initial_keys.words().get(number / 588) else never
  vowel = vowel_keys.words().get(number / 28 % 21) else never
  final = final_keys.words().get(number % 28) else never
  "{initial}{vowel}{final.trim_prefix("-")}"
}

// Returns what the same presses type with Caps Lock on. Each key trades places with its shifted
// one.
pub fn with_caps_lock(typed: Str) -> Text {
  key_list = keys.char_list()
  Text.from_chars(
    typed.chars.map(key => key_list.find(key).map(at => key_list[(at + 26) % 52]) else key)
  )
}
