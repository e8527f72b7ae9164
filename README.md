# hangul
This is a library for C programs in which people type Korean, such as a tool for lettering comics. It
assembles keystrokes into syllables, and it suggests repairs for words that were typed in the wrong
keyboard mode. Your program keeps the window and the text, and supplies the keyboard table and a list
of words.

Korean is typed one letter at a time, and the letters gather into syllables. A syllable has an initial
consonant and a vowel, and may end in a consonant, which is called its *final*. So 달 is ㄷ, ㅏ and the
final ㄹ. A final may be a *compound* of two consonants, as in 닭, and a vowel may be one too, as in 과.
A letter that's in no syllable, as in the sound effect ㅋㅋㅋ, is *standalone*.

The last syllable that was typed is still *forming*, since the next key may change it. The text before
it is *settled*, and the library never changes that. For example, a vowel takes the last consonant of a
final, so ㅑ after 닭 settles 달 and leaves 갸 forming.

## Build it and try it
These commands build the library and the *letterer*, a small C program that calls it.
```sh
stet release --lib c hangul.stet -o dist/c
cc -O2 -iquote dist/c hosts/c/letterer.c dist/c/libhangul.a -pthread -o dist/letterer
```

### Type some Korean
The letterer reads keystrokes, and prints the text that each line of them types on the standard Korean
keyboard. There the keys `dkssud` are ㅇ, ㅏ, ㄴ, ㄴ, ㅕ and ㅇ, which make 안녕.
```sh
echo 'dkssud ekfrif zzz' | dist/letterer
```
```text
안녕 달걀 ㅋㅋㅋ
```
Backspace works too. The letterer starts in Korean mode, where `|` settles the syllable early. Tab
switches to Latin mode and back, and in Latin mode every printable key types itself.

### Repair a word
A writer who forgets to leave Latin mode gets `dkssud` in place of 안녕. If you give the letterer a file
of words, it prints its suggestions under the line, and leaves the line as it was. Here `\t` is the tab.
```sh
printf '\tdkssud\n' | dist/letterer hosts/c/words.txt
```
```text
dkssud
  dkssud -> 안녕?
```
It works the other way too. In Korean mode, the keys of "What" are ㅉ, ㅗ, ㅁ and ㅅ, which make 쫌ㅅ.
```sh
echo 'What' | dist/letterer hosts/c/words.txt
```
```text
쫌ㅅ
  쫌ㅅ -> What?
```

### Allow for endings
A second file may list *endings*, which are particles such as 은 and 에서, and *tail letters*, such as
ㅋ. A listed word with up to three endings, and then perhaps a *tail* of one such letter any number of
times, is a *built* word. It counts as listed, and can be offered as a repair. Here only 달걀 and 고마워
are in the list.
```sh
printf '\tekfrifdms rhakdnjdyzz\n' | dist/letterer hosts/c/words.txt hosts/c/endings.txt
```
```text
ekfrifdms rhakdnjdyzz
  ekfrifdms -> 달걀은?
  rhakdnjdyzz -> 고마워요ㅋㅋ?
```
If the file has any other kind of entry, the letterer gives its byte offset and exits with 1.

### Type without shift
The *tense* consonants ㄲ, ㄸ, ㅃ, ㅆ and ㅉ usually need shift. With `--double`, given before any files,
*double presses* are on. Pressing ㄱ, ㄷ, ㅂ, ㅅ or ㅈ twice then makes a *pair*, which gives a syllable
the tense consonant. A pair that's in no syllable stays two letters, as a sound effect.
```sh
echo 'rrhkd wwkd dlttek gkrry gee' | dist/letterer --double
```
```text
꽝 짱 있다 학교 ㅎㄷㄷ
```

## Call it from C
This program types five keys, and prints the settled text of each with the forming syllable in
brackets. Then it asks for a repair. Save it as hosts/c/example.c. two_set.h has the table of the
standard keyboard, and dist/c/hangul.h describes each call.
```c
#include <stdio.h>
#include <string.h>
#include "hangul.h"
#include "two_set.h"

static hangul_Str str(const char *text) { return (hangul_Str){text, strlen(text)}; }

int main(void) {
  hangul_KeyboardOrBadTable keyboard = hangul_Keyboard_new(two_set);
  if (keyboard.kind != hangul_KeyboardOrBadTable_ok) return 1;

  hangul_Composer composer;
  hangul_Composer_new(&keyboard.ok, &composer);
  for (const char *key = "ekfri"; *key; key++) {
    hangul_Update update = hangul_Composer_press(&composer, *key);
    printf("%.*s[%.*s]\n", (int)update.settled.size, update.settled.data,
           (int)update.forming.size, update.forming.data);
    hangul_drop_Update(&update);
  }

  hangul_WordList words;
  hangul_WordList_new(&keyboard.ok, str("안녕\nhello\n"), &words);
  hangul_SuggestionList found = hangul_WordList_suggest(&words, str("dkssud!"));
  for (size_t i = 0; i < found.size; i++) {
    const hangul_Suggestion *offer = &found.data[i];
    printf("bytes %d to %d: %.*s?\n", (int)offer->start, (int)offer->end,
           (int)offer->replacement.size, offer->replacement.data);
  }

  hangul_drop_SuggestionList(&found);
  hangul_drop_WordList(&words);
  hangul_drop_Composer(&composer);
  hangul_drop_Keyboard(&keyboard.ok);
}
```
```sh
cc -O2 -iquote dist/c hosts/c/example.c dist/c/libhangul.a -pthread -o dist/example
dist/example
```
```text
[ㄷ]
[다]
[달]
[닭]
달[갸]
bytes 0 to 6: 안녕?
```

| Call | What it does |
|-|-|
| `Keyboard_new` | Checks your table. A row gives a key's Latin character, and the Korean letter that it types: one of the 19 initial consonants or 21 vowels. A shifted key, such as R, needs a row of its own. |
| `Composer_new` | Makes a *composer*, which holds the forming syllable of one text field. |
| `Composer_with_double_presses` | Takes the place of `Composer_new`, and makes a composer with double presses on. Its `forming` is two letters while a pair waits for its vowel, so `rrk` shows ㄱ, ㄱㄱ and 까. |
| `Composer_press` | Types a key in Korean mode. Insert `settled`, and draw `forming` after it. A key that isn't in the table ends the syllable and types itself. |
| `Composer_backspace` | Removes the last keystroke of the forming syllable. If it gives none, delete from your own text. |
| `Composer_settle` | Ends the syllable. Call it before the cursor moves or the mode changes, or to get 와ㅋ and not 왘. |
| `Composer_forming` | Gives the forming syllable again, for a redraw. |
| `WordList_new` | Reads a list of words, in both languages. Half a million Korean words took 0.5 s and 190 MB, and as many Latin ones 0.8 s and 300 MB. |
| `WordList_with_endings` | Does the same with a text of endings too, so that gkrrydptj is offered 학교에서. Each entry has to be whole syllables, or one standalone letter that isn't a compound. Otherwise it fails with a `BadEnding`, whose `offset` is the byte where the first bad entry starts. 200 endings add nothing noticeable to the time or the memory. |
| `WordList_suggest` | Offers replacements for ranges of bytes in a text. It allows for Caps Lock and an automatic capital, so RHAKDNJ and Rhakdnj are both offered 고마워. If the writer accepts one, make the edit yourself and ask again, since the offsets may have moved. |

A soft hyphen (U+00AD) or a word joiner (U+2060) is an *invisible mark*, unless your table has a key for
it. The text, the list and the endings are read as if it weren't there, but offsets still count it. A
suggestion covers the invisible marks inside its word, so accepting it removes them.

Text is UTF-8, with no zero byte after it, and a key is a code point. Free each result with its
`hangul_drop_` function. Invalid UTF-8, an invalid code point or a lack of memory aborts the process,
unless the call is inside `hangul_TRY`, as the letterer shows. Half of a UTF-16 surrogate pair is an
invalid code point, so join the halves of an emoji first. Use a composer from one thread at a time.

### If a call on a composer stops
**A composer is lost once a press, a backspace or a settle on it has stopped** inside `hangul_TRY`. The
call may have been half done, so it may hold the wrong syllable, and what it settled is never handed
over. Don't use it again, even to ask what's forming, and don't free it. To carry on without losing the
writer's syllable:
1. Keep your keyboard. After each call that returns an update, copy its `forming` into a buffer of your
   own. It's at most 6 bytes.
2. When a call stops, insert that copy into your text, as if it had been settled. Then empty the copy,
   so that another stop doesn't insert it again.
3. Make a new composer, with double presses if the old one had them.
4. If a press ran out of memory, press that key again. Don't repeat a backspace, since you would then
   delete the whole syllable.

The syllable ends there, so 닭 and a ㅑ that stopped give 닭ㅑ, and not 달갸. If you gave `hangul_TRY` a
heap, all that was made with it is lost too, so make the keyboard outside it. With `NULL` for the heap,
the lost composer's memory leaks.

## Limits

### In typing
- A sound effect can have the keystrokes of a syllable, and then the syllable is formed. ㅋㅋㅋㅠㅠ comes
  out as ㅋㅋ큐ㅠ, 와ㅋ as 왘 and 슬픔ㅠㅠ as 슬프뮤ㅠ, unless you call `Composer_settle` in between. So give
  writers a way to do that. Double presses add more cases: 헉ㄱㄱ becomes 헊ㄱ, and ㅎㄷㄷㅠㅠ becomes ㅎ뜌ㅠ.
- Erasing a stray vowel doesn't give back the consonant that it moved, since the syllable before is
  already settled. `dksk`, a backspace and `sud` give 아ㄴ녕, and not 안녕.
- Double presses miss many everyday words, since a first press that can end the syllable before it does
  so. `dhqqk` gives 옵바 for 오빠, `wlswwk` 짅자 for 진짜, and `qjfttj` 벐서 for 벌써. Of 40 common words
  with a tense consonant, 20 were like these. After another syllable, one that starts with a tense
  consonant needs shift, or a settle before it, in just these cases:
  - any of the five, after any syllable with no final
  - ㄲ after the final ㄱ or ㄹ
  - ㅃ after the final ㄹ
  - ㅆ after the final ㄱ, ㄹ, ㅂ or ㅅ
  - ㅉ after the final ㄴ
- A standalone ㄲ needs shift too, since `rr` stays ㄱㄱ.

### In suggestions
- Suggestions know nothing of double presses. `rrk` in Latin mode isn't offered 까, and "error" in
  Korean mode becomes ㄷ깩, which isn't offered "error".
- A listed capital has to be typed if shift changes that key. "paris" in Korean mode isn't offered
  Paris, since p types ㅔ and P types ㅖ. But "seoul" is offered Seoul, since s and S both type ㄴ.
- Caps Lock is missed if most of a word's keys are shifted. 껐 is `RjT`, which Caps Lock turns into
  `rJt`, and that gets no offer.
- Unless it's listed, a sound effect is only spared suggestions if it's one letter, alone or repeated.
  So list the others, or ㅎㄷㄷ may be offered "gee". And ㅁ and ㅑ are never offered "a" and "I".
- Endings have a price, since grammar isn't checked. An unlisted word may be offered a listed one with
  an ending, as "windy" may be offered win요. And a word in the wrong mode is spared if it happens to
  be built: with 재 listed and the ending 가, 재가 isn't offered "work". Nor is 내ㅜ offered "son", with
  내 listed and the tail letter ㅜ.
- A mixed tail such as ㅋㅋㅠㅠ stops a repair, so `rhakdnjzzbb` isn't offered 고마워ㅋㅋㅠㅠ. So does the
  dash ー (U+30FC), which counts as a letter of the word.
- Endings are split as words are, with no warning. So the ending `(으)로` is read as two endings, 으 and
  로, and `gkrrydm` is offered 학교으. Write `으로 로` instead.
- Punctuation that has a key in your table, as on Dvorak's, is part of a word. If the comma types ㅈ,
  "나," may be offered 낮, and a word in the wrong mode gets no repair before a comma.
- A closing quote can't be told from an apostrophe. So a word that isn't listed and has no repair is
  cut at each one that has no key, which finds 안녕 in ‘dkssud’이라고. But half of an unlisted
  contraction may get an offer: do's may be offered 애 for "do". A listed contraction is cut too if a
  quote joins it to a particle, as in ‘do's’라고, since the whole of that isn't listed.
- Only ' and ’ are apostrophes. ‘, ´ and a backtick separate words, so a listed do's that's written
  with one of them may be offered 애 for "do".

## What's proved
These hold for every keyboard table, sequence of keys, word list, text of endings and text. The claims
take their terms from src/spelling.stet, src/word_rules.stet and src/offer_rules.stet, which are written
apart from the code.

**Tables**
- A table is refused exactly when a row has no usable letter or contradicts an earlier one. The
  refusal names the first such row, and its fault. Otherwise each key types the letter in its row.

**Typing**
- A keystroke adds its own letters at the end, and no letter is lost, repeated or reordered. A pair
  counts as both of its letters.
- A letter joins the forming character whenever it can. On a new composer, any keys that spell a
  syllable give that one character.
- A character is settled just as it was shown, unless a vowel takes a consonant from it.
- Backspace after a letter removes that key's letters and no others. If the key had settled nothing,
  the composer is exactly as it was before the key. Any other backspace in a forming syllable
  also removes letters only from its end.
- A vowel after a final consonant takes just its last part, and leaves two whole syllables.
- A consonant typed after standalone letters stands alone too, even if it makes a pair, and a repeated
  standalone vowel stays apart. So ㄱㅅ, ㅎㄷㄷ and ㅠㅠ are kept. A sound effect can still join a syllable
  before it or a vowel after it, as Limits says.

**Double presses**
- The rules of typing hold with them on or off. With them off, nothing ever pairs.
- With them on, a second press makes a pair in just two cases: the forming character is that same
  ㄱ, ㄷ, ㅂ, ㅅ or ㅈ alone, or its whole final is that same ㄱ or ㅅ.
- A vowel after a final pair takes just its second press, so 핚 and ㅛ give 학교.
- On a new composer, any one syllable can be typed with pairs in place of its tense consonants, even if
  the table has no keys for those. That isn't so straight after another syllable, which may take the
  first press as its final: `wlswwk` gives 짅자, and not 진짜.

**Invisible marks**
- The text, the list and the endings are read without their invisible marks, and with every other
  character. The rules below are about what's left.
- Putting one in a text never changes which words get offers, or what they're offered.
- Offsets are in the text as you gave it. A suggestion runs from the first visible character of its word
  or part to the last, and never cuts a character. A refused entry starts at its first visible character.

**Endings**
- A text of endings is refused exactly when an entry is neither an ending nor a tail letter, and the
  refusal gives the offset of the first such entry. Otherwise all its entries are used, and no others.

**Suggestions**
- A word is cut at its apostrophes that have no key exactly when it isn't listed or built, and has no
  repair. Each part is then treated as a word of its own.
- Two suggestions cover the same bytes or don't touch. Each covers one whole word or one whole part.
- An offer is a word from your list, perhaps with up to three of your endings and a tail. Its first
  letter or all its letters may be made capitals, if that takes other keystrokes. Your list is read in
  composed form (NFC), with ' for ’ unless ’ has a key.
- An offer has the keystrokes of one of the word's *readings*, and at least one keystroke is in the
  other mode. The readings are the word as it's written, with its first letter made small if that's a
  capital from A to Z, and with Caps Lock undone if at least half of its letters A to Z are capitals.
- An offer's tail follows a Korean character, and is one of your tail letters, standing alone, once
  for each of its keystrokes.
- No suggestion covers a listed or built word or any part of it. Nor does one cover a word that's one
  standalone Korean letter, alone or repeated, such as ㅋㅋㅋ, unless the letter is a compound such as ㅙ.
- Every other word gets all the offers that these rules allow, and gets each of them once.

No call panics on valid arguments. Suggestions can't apply themselves, since the call only reads
your text and never sees a composer.

### Where the proofs stop
- They're about calls that return, so they don't cover running out of memory.
- They trust Stet's unicode package for what a letter, a combining mark, a capital and the composed
  form are. Keystrokes are compared in that form, with apostrophes as NOTES.md says. They also rest on
  a few claims of Stet's library that are assumed and not proved.
- A "word" of the text, or an entry in your list or endings, is a run of letters, as NOTES.md says. It
  takes in an inner apostrophe, and any punctuation that has a key in your table. So ‘do's’라고 is one
  word, and listing "e-mail" lists two.
- To see if a word is listed or built, the library first evens out its case and normal form, by a
  formula that the claims repeat, as they do the one for a word in capitals. It's only tested that the
  formula does ignore case and normal form: on every character alone, and on every letter that has a
  case with each accent from U+0300 to U+036F. That it leaves endings and tails as they are is only
  tested too, after every character.

## What's only tested
- A run of several syllables comes out as it was meant, with double presses off. The tests type every
  final before every initial consonant, and random runs of syllables.
- Limits lists just the cases in which a pair can't follow a syllable. The test tries each pair after
  every syllable.
- Whole runs that mix keys, backspaces and settles agree with a simple model, on random layouts, with
  double presses on and off.
- Suggestions come in the same order as a model's, on random tables, lists, endings and mixed words,
  with invisible marks and without. Those tests also check that no replacement has an invisible mark,
  and that an accepted repair is never offered another.
- No emoji, blank, digit or symbol is taken for a letter. The test tries every one.
- The steps above carry on from a lost composer. The test fails each allocation of some typing in turn.
- The C interface, the table in two_set.h and the letterer work. The letterer also runs on half a
  million words, with 200 endings and without, with `--double`, with a word joiner between every two
  characters, and on a tail of a million letters.

Characters and UTF-8 from C are checked on every call.

To check it all yourself, run `stet prove --thorough` and then `stet test --thorough --scripts`.
