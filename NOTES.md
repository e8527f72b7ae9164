# Notes

## Rules that must always hold
1. Every letter that I type appears once, in the order that I typed it. A pair counts as both of its
   letters, as ㅘ counts as ㅗ and ㅏ.
2. Backspace in an unfinished syllable removes my last keystroke, and nothing else. That's one press of
   a pair, or all of a compound vowel that has its own key. It never takes back settled text.
3. A vowel takes only the last part of a final consonant, and the rest stays where it was.
4. Any Korean syllable can be typed, and comes out as one character. With double presses on, it needs no
   key for a tense consonant. With them off, nothing pairs.
5. My sound effects, such as ㅋㅋㅋ, ㄱㅅ and ㅠㅠ, stay as I typed them, unless their keystrokes can form
   a syllable.
6. A suggestion never changes my text. Only the tool does, when I accept one.
7. I'm only offered a listed or built word that takes the keystrokes of one of my word's readings, with
   at least one of them in the other mode. I'm offered every such repair, once.
8. If my word is listed or built, whatever its case, its normal form or the curl of its apostrophes, no
   suggestion covers any of it.
9. A suggestion covers a whole word or a whole part, and two suggestions cover the same bytes or
   don't overlap.
10. A built repair is spelled piece by piece, and its tail stays standalone letters, one for each of its
    keystrokes. So wlsWkzzz is offered 진짜ㅋㅋㅋ, and never 진짴ㅋㅋ.
11. The text, the list and the endings are read as if their invisible marks weren't there. So putting
    one in never changes which words get offers, or what they're offered, and no replacement has one.

## Other rules
These are the ones that neither SPEC.md nor README.md gives.

### Typing
- The two halves of a compound vowel join even with no consonant, so ㅗㅏ becomes ㅘ.
- A tense consonant from its own key is a single letter. It moves whole, and never pairs.
- In a pair it's the letter that counts and not the key, and a settle keeps two presses apart.
- A press that completed a compound final or a pair doesn't pair with the next, so ㄷㄷㄷㅏ gives ㄷㄷ다.
- A consonant that backspace leaves standing alone may pair, even if a vowel had taken it from a
  final. So after 달가 and backspace, ㄱ and ㅏ give 달까.
- A table's row that has no usable letter and also contradicts an earlier row is refused for its letter.

### Words
- A word, in the text, the list or the endings, is a run of letters and table keys, with any apostrophes
  inside it and any combining marks on its letters. Punctuation that has a key counts even at its start
  or end. Digits, hyphens, emoji, blanks such as U+200B and the Hangul filler (U+3164), the middle dot
  ㆍ (U+318D) and all else separate words, unless they have keys.
- Only a word of the text is ever cut into parts, and never an entry. Each of ' and ’ needs a key of its
  own to stop a cut.
- Words with the same capitals count as one, so listing "maße" also spares MASSE and "masse". In
  capitals, a Greek letter with an iota under it keeps its own accents. So ᾷ, ᾼ͂ and Α͂Ι are one word,
  and ΑΙ͂ is another.
- A word's readings and keystrokes are those of its composed form (NFC), so e with a combining accent
  is the key é. A ’ counts as ', unless the table has a key for it.
- Undoing Caps Lock swaps the case of the letters A to Z, and of no others.

### Built words and repairs
- A text of endings may repeat an entry.
- A built word starts with a listed word in either language, which is its stem. Its endings come in any
  order, and may repeat. Endings or a tail alone are no word.
- A tail may only follow a Korean syllable or standalone letter, so PC를ㅋ can be built and PCㅋ can't.
- A word's repairs come by reading first: as it's written, then with Caps Lock undone, and then with its
  first capital made small. Within a reading, the shorter tail comes first, then the stem with more
  keystrokes, and then the stem's place in the list. One that can be reached in several ways comes at
  its earliest place.
