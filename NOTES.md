# Notes

## Rules that must always hold
1. Every letter that I type appears once, in the order that I typed it. A pair counts as both of its
   letters, as ㅘ counts as ㅗ and ㅏ.
2. Backspace in an unfinished syllable removes my last keystroke, and nothing else.
3. A vowel takes only the last part of a final consonant, and the rest stays where it was.
4. Any Korean syllable can be typed, and comes out as one character.
5. My sound effects, such as ㅋㅋㅋ, ㄱㅅ and ㅠㅠ, stay as I typed them.
6. A suggestion never changes my text. Only the tool does, when I accept one.
7. I'm only offered a listed or built word that takes the keystrokes of one of my word's readings,
   and I'm offered every such repair, once.
8. If my word is listed or built, whatever its case or normal form, no suggestion covers any of it.
9. A suggestion covers a whole word or a whole part, and two suggestions cover the same bytes or
   don't overlap.
10. A repair's tail stays standalone letters, one for each of its keystrokes.
11. With double presses on, I can type any syllable that has a tense consonant without a key for that
    consonant.
12. With double presses off, nothing pairs.
13. Putting in a soft hyphen or a word joiner that has no key never changes which words get offers, or
    what they're offered.

## Other rules
- Backspace never takes back settled text. 닭 and ㅏ give 달가, and backspace then gives 달ㄱ.
- Standalone consonants never join, so ㄱㅅ doesn't become ㄳ. The two halves of a compound vowel do,
  so ㅗㅏ becomes ㅘ.
- Keystrokes that can form a syllable do, even if they were meant as a sound effect. So 와ㅋ comes out
  as 왘, and 슬픔ㅠㅠ as 슬프뮤ㅠ, unless the tool settles in between.
- A tense consonant from its own key is a single letter. It moves whole, and never pairs.
- With double presses on, ㄱ, ㄷ, ㅂ, ㅅ or ㅈ twice in a row is a pair, which gives ㄲ, ㄸ, ㅃ, ㅆ or ㅉ in a
  syllable. It's the letter that counts and not the key, and a settle keeps two presses apart.
  - If the first press began a new character, any of the five may pair.
  - If it became a syllable's whole final, only ㄱ and ㅅ do. A vowel straight after takes just the
    second press, so 핚 and ㅛ give 학교.
  - A press that completed a compound final or a pair doesn't pair with the next, so ㄷㄷㄷㅏ gives ㄷㄷ다.
- A pair that no vowel follows stays two letters, unless it's a syllable's final. So ㄷㄷ is kept, and a
  standalone ㄸ needs its own key.
- Backspace removes one press of a pair, so 까 goes back to ㄱㄱ and then ㄱ, and 있 to 잇.
- A consonant that backspace leaves standing alone may pair, even if a vowel had taken it from a
  final. So after 달가 and backspace, ㄱ and ㅏ give 달까.
- Suggestions know nothing of double presses, so the keystrokes of 까 are always ㄲ and ㅏ.
- Keyboards are two-set: a key for a compound final such as ㄳ is refused. A key for a compound vowel
  is allowed, and one backspace removes all of it.
- A refused table names its first faulty row. A row with both faults is refused for its letter.
- In typing, shift and Caps Lock mean nothing by themselves. R and r are different keys in the table.
- A soft hyphen (U+00AD) or a word joiner (U+2060) that has no key is *invisible*. The text, the list and
  the endings are read as if it weren't there, so the rules below are about the visible characters.
  - Offsets count the bytes of the text as it was given.
  - A suggestion runs from the first visible character of its word or part to the last. It covers the
    invisible ones between those, and none outside. Its replacement has none.
  - A refused entry starts at its first visible character.
- A word, in the text or the list, is a run of letters and table keys, with any apostrophes inside
  it and any combining marks on its letters. Digits, hyphens, emoji, blanks such as U+200B and the
  Hangul filler (U+3164), and all else separate words.
- ㆍ (U+318D) is a middle dot, so it separates words too, unless it's a key.
- Punctuation that has a key is part of a word, even at its start or end.
- A word of the text that isn't listed, and has no repair in any reading, is cut at every ' and ’ that
  has no key of its own, so a key for ' doesn't stop a cut at ’. Each part is then a word of its own,
  with its own readings, and is spared if it's listed or is a sound effect. Entries are never cut.
- Only whole words and whole parts match, so 학교에 has to be listed or built.
- A text of endings is split and read as the list is. Each entry is an ending, made only of whole
  syllables (에서), or a tail letter, which is one standalone letter from ㄱ to ㅣ that isn't a compound
  (ㅋ, ㄲ, ㅠ). Entries may repeat. Any other entry refuses the whole text, and the refusal gives the
  byte offset where the first such entry starts, in the text as it was given.
- A built word is a listed word in either language (its stem), then up to three endings in any order,
  repeats allowed, and then perhaps a tail. Grammar isn't checked, and endings or a tail alone are no
  word.
- A tail is one tail letter, once or repeated any number of times. It may only follow a Korean
  syllable or standalone letter, so PC를ㅋ can be built and PCㅋ can't.
- A built word counts as listed, so it's offered no replacement and isn't cut.
- A word counts as listed whatever its case, the curl of its apostrophes or its Unicode normal form.
  Words with the same capitals count as one, so listing "maße" also spares MASSE and "masse".
- In capitals, a Greek letter with an iota under it keeps its own accents. So ᾷ, ᾼ͂ and Α͂Ι are one word,
  and ΑΙ͂ is another.
- A word's keystrokes are those of its composed form (NFC), so e with a combining accent is the key
  é. A ’ counts as ', unless the table has a key for it.
- A word has up to three readings, which are made from its composed form:
  1. As it's written.
  2. With the case of each of its letters A to Z swapped, if it has a capital among them, and at
     least as many capitals as small letters.
  3. With its first character made small, if that's a capital from A to Z.
- A word's repairs come by reading first. Within a reading, the shorter tail comes first, then the
  stem with more keystrokes, and then the stem's place in the list. One that can be reached in several
  ways comes once, at its earliest place. Each covers the word as it's written.
- A built repair is spelled piece by piece, so wlsWkzzz is offered 진짜ㅋㅋㅋ, and never 진짴ㅋㅋ.
- A repair, or its stem, may be a listed word with its first letter or all its letters in capitals, if
  the reading's keystrokes show that shift was held: 쏟 gives "The", and Tㅗㄷ gives "The" and "the".
- A repair has straight apostrophes, unless ’ has a key. So 애ㅜ’ㅅ is offered "don't", even if the list
  has "don’t".
- A repair puts at least one keystroke in the other mode. So ㅖㅊqkd is offered PC방, but ㅇㅏㄴ isn't
  offered 안.
- The sound effects that are spared suggestions are one standalone letter, alone or repeated, and any
  that's listed. Other runs of letters can be English in the wrong mode: ㅊㅁㅅ is "cat".
- A lone compound such as ㅙ doesn't count as a sound effect, since it's also "ho".
