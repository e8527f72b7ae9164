# Reviews

## 2027-01-09, at 6b0f123 (double presses)
**No bug found.**

### What I tried
All of it went through a release build of the C library, or the letterer.
- Typing, against a model of my own: every run of six from seven keys, backspace and settle, and 3,000
  drawn tables, with double presses on and off. All 9 million answers agreed. So did every syllable,
  and every final before every initial, typed with shift, or with pairs and a settle.
- Suggestions and their order, against another model: 40,000 drawn lists, endings and texts, with
  capitals, quotes, decomposed text and keys for punctuation. All 61,000 offers agreed, once the model
  stopped capitalizing a first ß as Ss, which no rule asks for.
- Size: half a million words loaded in 0.7 s. A tail of a million letters, a million parts, a million
  repeats of a word and two million combining marks each took under 3 s. The slowest was 40,000 listed
  words with the same keystrokes, which loaded in 4 s, and no real list has those.
- From C: bad tables, invalid UTF-8 and code points, empty text, and four threads on one word list.
  AddressSanitizer, on the caller, saw no leak.
- The letterer: README.md's examples, CRLF, a word file that's cut short, linked or a folder, and its
  own output as input. A byte order mark at the start of a list or of the endings does no harm.

### For the owner to decide
These follow the rules as they're written, but could hurt a writer. The worst come first.

1. **Double presses miss many everyday words, with no warning.** README.md gives the limit with 오빠,
   but it applies after every syllable that has no final. It also applies to ㄲ after ㄱ or ㄹ, ㅃ after ㄹ,
   ㅆ after ㄱ, ㄹ, ㅂ or ㅅ, and ㅉ after ㄴ. So `wlswwk` (진짜) gives 짅자, `rkfrrk` (갈까) 갉가, `qjfttj` (벌써)
   벐서, and `djrro` (어깨) 억개. With 진짜 listed, 짅자 is offered nothing. Should suggestions know of pairs?
2. **Sound effects join their neighbors, and more so with double presses.** Unless the tool settles,
   와ㅋ gives 왘, 슬픔ㅠㅠ gives 슬프뮤ㅠ, and ㅋㅋㅋㅠㅠ gives ㅋㅋ큐ㅠ. With double presses, 헉ㄱㄱ (`gjrrr`) also
   gives 헊ㄱ, though it's kept without them, and ㅎㄷㄷㅠㅠ (`geebb`) gives ㅎ뜌ㅠ. This bears on the open
   question in NOTES.md: rule 5 only holds of a pair that stands clear of any syllable and vowel.
3. **Double presses cost English words their repair.** "week" and "error" in Korean mode give ㅈ따 and
   ㄷ깩, and get no offer though they're listed.
4. **A wrong-mode word can get no offer, which a writer takes to mean that it's fine.**
   - A listed capital has to be typed, if shift changes that key. With Paris, OK and Seoul listed,
     "seoul" in Korean mode is offered Seoul, but "paris" and "ok" get nothing.
   - Caps Lock is missed if a word is mostly shifted keys. `rJt` isn't offered 껐.
   - With 재 listed and the ending 가, 재가 isn't offered "work". ㅁ and ㅑ are never offered "a" and "I".
   - If the comma has a key, `dkssud,` isn't offered 안녕.
5. **Entries are split with no warning.** Listing "e-mail" lists "e" and "mail". The ending `(으)로`, as
   dictionaries write it, is accepted as 으 and 로, so `gkrrydm` is offered 학교으.
6. **Good text can get an offer.** With "do's", 라고 and 애 listed, ‘do's’라고 is offered 애 for "do".
   "windy" is offered win요, an unlisted ㅎㄷㄷ "gee", and "나," is offered 낮 if the comma types ㅈ.

## 2027-01-09, at dd33379 (a second look)
**One very small bug, in Greek capitals. None in typing, or in Korean and English words.**

### The bug
**A listed word that starts with ᾷ, ῇ or ῷ doesn't count as listed when its first letter is a capital.**
I had to make this input up, and no comic's list is likely to meet it.
- Input: the list has `ᾷ'rk` (U+1FB7 first) and 가. The text is `ᾼ͂'rk` (U+1FBC U+0342 first), which is
  that word in Unicode's title case. U+1FC7 and U+1FF7 go the same way.
- Right answer: no offer. NOTES.md says that a word counts as listed whatever its case, and rule 8 that
  no suggestion covers any of a listed word. The same word in small letters, or all in capitals, is spared.
- What it did: it cut the word, and offered 가 for `rk`.

### What I tried
I looked where the review above didn't, through a release build of the C library, or the letterer.
- The version before double presses (f6fc996): its two C callers compile unchanged, and its api_test
  passes. With double presses off, both versions gave the same answers to 3 million keys, and the same
  148,000 offers.
- Real layouts: QWERTY, QWERTZ, AZERTY, Dvorak, Colemak, BÉPO, Turkish, Russian and Greek. On each, I typed
  21,000 Korean words with drawn endings and tails, and about 9,000 others, in the wrong mode. Each
  was offered the word that it came from, and no Korean repair was offered another.
- Unicode, against Python's data: every assigned character between two words, and every letter that has
  a case, in each case and decomposed. That found the bug. The other 8,108 forms were spared.
- Ties and time: 512 repairs for one word kept the list's order. Marks that need reordering, 1,000 listed
  laughs that each start the next, 3,000 word lengths and 2 million repeated entries each took under 1 s.
  Two million balloons ran in 13 MB, and README.md's figures for memory are about right.
- From C: each allocation failing in turn inside `hangul_TRY`, in making a keyboard or a list, suggesting
  and a press. Valgrind saw no bad access, and Helgrind no race between four threads that made composers
  and lists from one keyboard. README.md's example works as C and as C++.
- The letterer: Korean lists in CP949 and UTF-16 are refused. A zero byte, a line that isn't UTF-8,
  mistaken arguments and a full disk do no harm to other lines, or are reported.

### For the owner to decide
These follow the rules as they're written, and aren't in the list above. The worst come first.

1. **Erasing a stray vowel leaves a broken word.** The vowel has taken the final, and backspace doesn't give
   it back. `dksk`, backspace and `sud` give 아ㄴ녕, which isn't offered 안녕 though that's listed. With
   double presses, `dlttj`, backspace and `ek` give 잇ㅅ다, and not 있다. SPEC.md's "removes exactly the
   last keystroke" could also mean going back to 안 and 있, but settled text would have to wait for that.
2. **The starter's tail letters hide short English words.** With 내 and 재 listed, "son" and "won" in Korean
   mode (내ㅜ, 재ㅜ) count as built, and get no offer though they're listed. An unlisted "rob" is offered 개ㅠ.
3. **Some common tails stop a repair.** With 고마워 and hello listed, `rhakdnjzzbb` isn't offered
   고마워ㅋㅋㅠㅠ, nor ㅗ디ㅣㅐㅋㅋ "helloㅋㅋ". Nor is `rhakdnj` repaired before the long dash ー (U+30FC),
   which counts as a letter.
4. **A typesetter's characters split a listed word.** With a soft hyphen after its "ro", a listed "rocket"
   is offered 개 for that half. A word joiner (U+2060) inside `rhakdnj` hides it. A listed "do's" is offered
   애 for "do" if its apostrophe is ‘, ´ or a backtick.
5. **A press that runs out of memory can lose a syllable.** Inside `hangul_TRY`, ㅑ after 닭 stopped and
   left 갸 forming, with 달 never handed over. Stet's manual says not to rely on what a stopped call was
   editing, but README.md doesn't tell the caller to make a new composer.
6. **The letterer drops `|` in Latin mode too,** where there's no syllable to end, so `:-|` prints as `:-`.
