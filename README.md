# hangul
A library for C that assembles keystrokes into Korean syllables, and suggests repairs for words
that were typed in the wrong keyboard mode. Your program keeps the window and the text, and supplies
the keyboard table, the word list and any endings.

## Build it and try it
```sh
stet release --lib c hangul.stet -o dist/c
cc -O2 -iquote dist/c hosts/c/letterer.c dist/c/libhangul.a -pthread -o dist/letterer
printf 'ekfrif zzz\nWhat? \tdkssud\nekfrifdms rhakdnjdyzz\n' |
  dist/letterer hosts/c/words.txt hosts/c/endings.txt
```
```text
달걀 ㅋㅋㅋ
쫌ㅅ? dkssud
  쫌ㅅ -> What?
  dkssud -> 안녕?
ekfrifdms rhakdnjdyzz
  ekfrifdms -> 달걀은?
  rhakdnjdyzz -> 고마워요ㅋㅋ?
```
The letterer prints each line of keystrokes as a balloon. Tab switches its mode, backspace works,
and in Korean mode `|` ends a syllable early. In Latin mode `|` types itself.

The second file is optional. It lists endings, such as 은 and 에서, and tail letters, such as ㅋ, and
hosts/c/endings.txt is a starter. A listed word with up to three endings, and then perhaps one tail
letter any number of times, is a *built* word. It counts as listed, and can be offered as a repair.
If the file has any other kind of entry, the letterer gives its byte offset and exits with 1.

With `--double`, given before any files, pressing ㄱ, ㄷ, ㅂ, ㅅ or ㅈ twice makes a *pair*, which gives a
syllable ㄲ, ㄸ, ㅃ, ㅆ or ㅉ without shift. A pair with no vowel stays two letters, as a sound effect.
```sh
echo 'rrhkd wwkd dlttek gkrry gee' | dist/letterer --double
```
```text
꽝 짱 있다 학교 ㅎㄷㄷ
```

## Call it from C
Save this as hosts/c/example.c, and compile it as you did the letterer. two_set.h has the table of
the standard keyboard, and dist/c/hangul.h describes each call.
```c
#include <stdio.h>
#include <string.h>
#include "hangul.h"
#include "two_set.h"

static hangul_Str str(const char *text) { return (hangul_Str){text, strlen(text)}; }

int main(void) {
  hangul_KeyboardOrBadTable keyboard = hangul_Keyboard_new(two_set);
  if (keyboard.kind != hangul_KeyboardOrBadTable_ok) return 1;

  hangul_Composer composer;
  hangul_Composer_new(&keyboard.ok, &composer);
  for (const char *key = "ekfri"; *key; key++) {
    hangul_Update update = hangul_Composer_press(&composer, *key);
    printf("%.*s[%.*s]\n", (int)update.settled.size, update.settled.data,
           (int)update.forming.size, update.forming.data);  // [ㄷ] [다] [달] [닭] 달[갸]
    hangul_drop_Update(&update);
  }

  hangul_WordList words;
  hangul_WordList_new(&keyboard.ok, str("안녕\nhello\n"), &words);
  hangul_SuggestionList found = hangul_WordList_suggest(&words, str("dkssud!"));
  for (size_t i = 0; i < found.size; i++) {
    const hangul_Suggestion *offer = &found.data[i];
    printf("bytes %d to %d: %.*s?\n", (int)offer->start, (int)offer->end,
           (int)offer->replacement.size, offer->replacement.data);  // bytes 0 to 6: 안녕?
  }

  hangul_drop_SuggestionList(&found);
  hangul_drop_WordList(&words);
  hangul_drop_Composer(&composer);
  hangul_drop_Keyboard(&keyboard.ok);
}
```

| Call | What it does |
|-|-|
| `Keyboard_new` | Checks your table. A row gives a key's Latin character, and the Korean letter that it types: one of the 19 initial consonants or 21 vowels. |
| `Composer_with_double_presses` | Takes the place of `Composer_new`, and makes a composer with double presses on. Its `forming` is two letters while a pair waits for its vowel, so `rrk` shows ㄱ, ㄱㄱ and 까. |
| `Composer_press` | Types a key in Korean mode. Insert `settled`, and draw `forming` after it. A key that isn't in the table ends the syllable and types itself. |
| `Composer_backspace` | Removes the last keystroke of the unfinished syllable. If it gives none, delete from your own text. |
| `Composer_settle` | Ends the syllable. Call it before the cursor moves or the mode changes, or to get 와ㅋ and not 왘. |
| `Composer_forming` | Gives the unfinished syllable again, for a redraw. |
| `WordList_new` | Reads a list of words, in both languages. Half a million Korean words took 0.5 s and 190 MB, and as many Latin ones 0.8 s and 300 MB. |
| `WordList_with_endings` | Does the same with a text of endings too, so that gkrrydptj is offered 학교에서. Each entry has to be whole syllables, or one standalone letter that isn't a compound. Otherwise it fails with a `BadEnding`, whose `offset` is the byte where the first bad entry starts. 200 endings add nothing noticeable to the time or the memory. |
| `WordList_suggest` | Offers replacements for ranges of bytes in a text. It allows for Caps Lock and an automatic capital, so RHAKDNJ and Rhakdnj are both offered 고마워. If the writer accepts one, make the edit yourself and ask again, since the offsets may have moved. |

A soft hyphen (U+00AD) or a word joiner (U+2060) is *invisible*, unless your table has a key for it. The
text, the list and the endings are read as if it weren't there, but offsets still count it. A suggestion
covers the marks inside its word, so accepting it removes them.

Text is UTF-8, with no zero byte after it, and a key is a code point. Free each result with its
`hangul_drop_` function. Invalid UTF-8, an invalid code point or a lack of memory aborts the process,
unless the call is inside `hangul_TRY`, as the letterer shows. Half of a UTF-16 surrogate pair is an
invalid code point, so join the halves of an emoji first. Use a composer from one thread at a time.

### If a call on a composer stops
**A composer is lost once a press, a backspace or a settle on it has stopped** inside `hangul_TRY`. The
call may have been half done, so it may hold the wrong syllable, and what it settled is never handed
over. Don't use it again, even to ask what's forming, and don't free it. To carry on without losing the
writer's syllable:
1. Keep your keyboard. After each call that returns an update, copy its `forming` into a buffer of your
   own. It's at most 6 bytes.
2. When a call stops, insert that copy into your text, as if it had been settled. Then empty the copy,
   so that another stop doesn't insert it again.
3. Make a new composer, with double presses if the old one had them.
4. If a press ran out of memory, press that key again. Don't repeat a backspace, since you would then
   delete the whole syllable.

The syllable ends there, so 닭 and a ㅑ that stopped give 닭ㅑ, and not 달갸. If you gave `hangul_TRY` a
heap, all that was made with it is lost too, so make the keyboard outside it. With `NULL` for the heap,
the lost composer's memory leaks.

## Limits

### In typing
- A sound effect can have the keystrokes of a syllable, and then the syllable is formed. ㅋㅋㅋㅠㅠ comes
  out as ㅋㅋ큐ㅠ, 와ㅋ as 왘 and 슬픔ㅠㅠ as 슬프뮤ㅠ, unless you call `Composer_settle` in between. So give
  writers a way to do that. Double presses add more cases: 헉ㄱㄱ becomes 헊ㄱ, and ㅎㄷㄷㅠㅠ becomes ㅎ뜌ㅠ.
- Erasing a stray vowel doesn't give back the consonant that it moved, since the syllable before is
  already settled. `dksk`, a backspace and `sud` give 아ㄴ녕, and not 안녕.
- Double presses miss many everyday words, since a first press that can end the syllable before it does
  so. `dhqqk` gives 옵바 for 오빠, `wlswwk` 짅자 for 진짜, and `qjfttj` 벐서 for 벌써. Of 40 common words
  with a tense consonant, 20 were like these. After another syllable, one that starts with a tense
  consonant needs shift, or a settle before it, in just these cases:
  - any of the five, after any syllable with no final
  - ㄲ after the final ㄱ or ㄹ
  - ㅃ after the final ㄹ
  - ㅆ after the final ㄱ, ㄹ, ㅂ or ㅅ
  - ㅉ after the final ㄴ
- A standalone ㄲ needs shift too, since `rr` stays ㄱㄱ.

### In suggestions
- Suggestions know nothing of double presses. `rrk` in Latin mode isn't offered 까, and "error" in
  Korean mode becomes ㄷ깩, which isn't offered "error".
- A listed capital has to be typed if shift changes that key. "paris" in Korean mode isn't offered
  Paris, since p types ㅔ and P types ㅖ. But "seoul" is offered Seoul, since s and S both type ㄴ.
- Caps Lock is missed if most of a word's keys are shifted. 껐 is `RjT`, which Caps Lock turns into
  `rJt`, and that gets no offer.
- Unless it's listed, a sound effect is only spared suggestions if it's one letter, alone or repeated.
  So list the others, or ㅎㄷㄷ may be offered "gee". And ㅁ and ㅑ are never offered "a" and "I".
- Endings have a price, since grammar isn't checked. An unlisted word may be offered a listed one with
  an ending, as "windy" may be offered win요. And a word in the wrong mode is spared if it happens to
  be built: with 재 listed and the ending 가, 재가 isn't offered "work". Nor is 내ㅜ offered "son", with
  내 listed and the tail letter ㅜ.
- A mixed tail such as ㅋㅋㅠㅠ stops a repair, so `rhakdnjzzbb` isn't offered 고마워ㅋㅋㅠㅠ. So does the
  dash ー (U+30FC), which counts as a letter of the word.
- Endings are split as words are, with no warning. So the ending `(으)로` is read as two endings, 으 and
  로, and `gkrrydm` is offered 학교으. Write `으로 로` instead.
- Punctuation that has a key in your table, as on Dvorak's, is part of a word. If the comma types ㅈ,
  "나," may be offered 낮, and a word in the wrong mode gets no repair before a comma.
- A closing quote can't be told from an apostrophe. So a word that isn't listed and has no repair is
  cut at each one that has no key, which finds 안녕 in ‘dkssud’이라고. But half of an unlisted
  contraction may get an offer: do's may be offered 애 for "do". A listed contraction is cut too if a
  quote joins it to a particle, as in ‘do's’라고, since the whole of that isn't listed.
- Only ' and ’ are apostrophes. ‘, ´ and a backtick separate words, so a listed do's that's written
  with one of them may be offered 애 for "do".

## What's proved
These hold for every keyboard table, sequence of keys, word list, text of endings and text. The claims
take their terms from src/spelling.stet, src/word_rules.stet and src/offer_rules.stet, which are written
apart from the code.

**Tables**
- A table is refused exactly when a row has no usable letter or contradicts an earlier one. The
  refusal names the first such row, and its fault. Otherwise each key types the letter in its row.

**Typing**
- A keystroke adds its own letters at the end, and no letter is lost, repeated or reordered. A pair
  counts as both of its letters.
- A letter joins the unfinished character whenever it can. On a new composer, any keys that spell a
  syllable give that one character.
- A character is settled just as it was shown, unless a vowel takes a consonant from it.
- Backspace after a letter removes that key's letters and no others. If the key had settled nothing,
  the composer is exactly as it was before the key. Any other backspace in an unfinished syllable
  also removes letters only from its end.
- A vowel after a final consonant takes just its last part, and leaves two whole syllables.
- A consonant typed after standalone letters stands alone too, even if it makes a pair, and a repeated
  standalone vowel stays apart. So ㄱㅅ, ㅎㄷㄷ and ㅠㅠ are kept. A sound effect can still join a syllable
  before it or a vowel after it, as Limits says.

**Double presses**
- The rules of typing hold with them on or off. With them off, nothing ever pairs.
- With them on, a second press makes a pair in just two cases: the unfinished character is that same
  ㄱ, ㄷ, ㅂ, ㅅ or ㅈ alone, or its whole final is that same ㄱ or ㅅ.
- A vowel after a final pair takes just its second press, so 핚 and ㅛ give 학교.
- On a new composer, any one syllable can be typed with pairs in place of its tense consonants, even if
  the table has no keys for those. That isn't so straight after another syllable, which may take the
  first press as its final: `wlswwk` gives 짅자, and not 진짜.

**Invisible marks**
- The text, the list and the endings are read without their invisible marks, and with every other
  character. The rules below are about what's left.
- Putting one in a text never changes which words get offers, or what they're offered.
- Offsets are in the text as you gave it. A suggestion runs from the first visible character of its word
  or part to the last, and never cuts a character. A refused entry starts at its first visible character.

**Endings**
- A text of endings is refused exactly when an entry is neither an ending nor a tail letter, and the
  refusal gives the offset of the first such entry. Otherwise all its entries are used, and no others.

**Suggestions**
- A word is cut at its apostrophes that have no key exactly when it isn't listed or built, and has no
  repair. Each part is then treated as a word of its own.
- Two suggestions cover the same bytes or don't touch. Each covers one whole word or one whole part.
- An offer is a word from your list, perhaps with up to three of your endings and a tail. Its first
  letter or all its letters may be made capitals, if that takes other keystrokes. Your list is read in
  composed form (NFC), with ' for ’ unless ’ has a key.
- An offer has the keystrokes of one of the word's *readings*, and at least one keystroke is in the
  other mode. The readings are the word as it's written, with its first capital made small if it starts
  with one, and with Caps Lock undone if at least half of its letters A to Z are capitals.
- An offer's tail follows a Korean character, and is one of your tail letters, standing alone, once
  for each of its keystrokes.
- No suggestion covers a listed or built word or any part of it. Nor does one cover a word that's one
  standalone Korean letter, alone or repeated, such as ㅋㅋㅋ, unless the letter is a compound such as ㅙ.
- Every other word gets all the offers that these rules allow, and gets each of them once.

No call panics on valid arguments. Suggestions can't apply themselves, since the call only reads
your text and never sees a composer.

### Where the proofs stop
- They're about calls that return, so they don't cover running out of memory.
- They trust Stet's unicode package for what a letter, a mark, a capital and the composed form are.
  Keystrokes are compared in that form, with apostrophes as NOTES.md says. They also rest on a few
  claims of Stet's library that are assumed and not proved.
- A "word" of the text, or an entry in your list or endings, is a run of letters, as NOTES.md says. It
  takes in an inner apostrophe, and any punctuation that has a key in your table. So ‘do's’라고 is one
  word, and listing "e-mail" lists two.
- To see if a word is listed or built, the library first evens out its case and normal form, by a
  formula that the claims repeat, as they do the one for a word in capitals. It's only tested that the
  formula does ignore case and normal form: on every character alone, and on every letter that has a
  case with each accent from U+0300 to U+036F. That it leaves endings and tails as they are is only
  tested too, after every character.

## What's only tested
- That a run of several syllables comes out as it was meant, with double presses off. The tests type
  every final consonant before every initial, and drawn runs.
- That Limits lists just the cases in which a pair can't follow a syllable. The test tries each pair
  after every syllable.
- Whole runs that mix keys, backspaces and settles, against a model, on drawn layouts, with double
  presses on and off.
- The order of suggestions, against a model, on drawn tables, lists, endings and mixed words, with
  invisible marks and without. Those tests also check that no replacement has such a mark, and that an
  accepted repair is never offered another.
- That no emoji, blank, digit or symbol is taken for a letter. The test tries every one.
- Carrying on from a lost composer. The test fails each allocation of some typing in turn.
- The C interface, the table in two_set.h and the letterer, which also runs on half a million words,
  with 200 endings and without, with `--double`, with a word joiner between every two characters, and
  on a tail of a million letters.

Characters and UTF-8 from C are checked on every call.
