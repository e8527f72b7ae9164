// The Korean alphabet as plain maps, for the models. It shares nothing with the library.

// A slash separates a compound from the simple letters that make it.
const initials = "ㄱ ㄲ ㄴ ㄷ ㄸ ㄹ ㅁ ㅂ ㅃ ㅅ ㅆ ㅇ ㅈ ㅉ ㅊ ㅋ ㅌ ㅍ ㅎ"
const vowels = "ㅏ ㅐ ㅑ ㅒ ㅓ ㅔ ㅕ ㅖ ㅗ ㅘ/ㅗㅏ ㅙ/ㅗㅐ ㅚ/ㅗㅣ ㅛ ㅜ ㅝ/ㅜㅓ ㅞ/ㅜㅔ ㅟ/ㅜㅣ ㅠ ㅡ ㅢ/ㅡㅣ ㅣ"

const finals =
  "ㄱ ㄲ ㄳ/ㄱㅅ ㄴ ㄵ/ㄴㅈ ㄶ/ㄴㅎ ㄷ ㄹ ㄺ/ㄹㄱ ㄻ/ㄹㅁ ㄼ/ㄹㅂ ㄽ/ㄹㅅ ㄾ/ㄹㅌ ㄿ/ㄹㅍ ㅀ/ㄹㅎ "
    + "ㅁ ㅂ ㅄ/ㅂㅅ ㅅ ㅆ ㅇ ㅈ ㅊ ㅋ ㅌ ㅍ ㅎ"

fn entries(line: Str) -> List<(Char, Text)> {
  line.words().map(entry => (entry.char_list()[0], "{entry.split('/').last() else never}"))
}

fn syllables() -> List<(Char, Text)> {
  final_choices = [Text()] + entries(finals).map(entry => entry.1)
  var all = List<(Char, Text)>()
  for (_, initial) in entries(initials) {
    for (_, vowel) in entries(vowels) {
      for final in final_choices {
        all.push((Char.of(u32(0xAC00 + all.size)) else never, "{initial}{vowel}{final}"))
      }
    }
  }

  all
}

// The 40 letters that a key can type.
pub const key_letters: List<Char> = (entries(initials) + entries(vowels)).map(entry => entry.0)

// Every Korean character, and its simple letters.
pub const letters_of: Map<Char, Text> =
  Map.of_pairs(entries(initials) + entries(vowels) + entries(finals) + syllables())

// The character that typing some letters should form. A compound final never forms on its own.
pub const formed_by: Map<Text, Char> =
  Map.of(entries(initials) + entries(vowels) + syllables(), entry => (entry.1, entry.0))

// The consonants that may pair, and what each pair gives.
pub const tense_of: Map<Char, Char> =
  Map.of_pairs([('ㄱ', 'ㄲ'), ('ㄷ', 'ㄸ'), ('ㅂ', 'ㅃ'), ('ㅅ', 'ㅆ'), ('ㅈ', 'ㅉ')])

pub fn is_vowel(letter: Char) -> Bool { vowels.contains("{letter}") }
