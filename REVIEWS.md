# Reviews

## 2027-01-09, at 6b0f123 (double presses)
**No bug found.**

### What I tried
All of it went through a release build of the C library, or the letterer.
- Typing, against a model of my own: every run of six from seven keys, backspace and settle, and 3,000
  drawn tables, with double presses on and off. All 9 million answers agreed. So did every syllable,
  and every final before every initial, typed with shift, or with pairs and a settle.
- Suggestions and their order, against another model: 40,000 drawn lists, endings and texts, with
  capitals, quotes, decomposed text and keys for punctuation. All 61,000 offers agreed, once the model
  stopped capitalizing a first ß as Ss, which no rule asks for.
- Size: half a million words loaded in 0.7 s. A tail of a million letters, a million parts, a million
  repeats of a word and two million combining marks each took under 3 s. The slowest was 40,000 listed
  words with the same keystrokes, which loaded in 4 s, and no real list has those.
- From C: bad tables, invalid UTF-8 and code points, empty text, and four threads on one word list.
  AddressSanitizer, on the caller, saw no leak.
- The letterer: README.md's examples, CRLF, a word file that's cut short, linked or a folder, and its
  own output as input. A byte order mark at the start of a list or of the endings does no harm.

### For the owner to decide
These follow the rules as they're written, but could hurt a writer. The worst come first.

1. **Double presses miss many everyday words, with no warning.** README.md gives the limit with 오빠,
   but it applies after every syllable that has no final. It also applies to ㄲ after ㄱ or ㄹ, ㅃ after ㄹ,
   ㅆ after ㄱ, ㄹ, ㅂ or ㅅ, and ㅉ after ㄴ. So `wlswwk` (진짜) gives 짅자, `rkfrrk` (갈까) 갉가, `qjfttj` (벌써)
   벐서, and `djrro` (어깨) 억개. With 진짜 listed, 짅자 is offered nothing. Should suggestions know of pairs?
2. **Sound effects join their neighbors, and more so with double presses.** Unless the tool settles,
   와ㅋ gives 왘, 슬픔ㅠㅠ gives 슬프뮤ㅠ, and ㅋㅋㅋㅠㅠ gives ㅋㅋ큐ㅠ. With double presses, 헉ㄱㄱ (`gjrrr`) also
   gives 헊ㄱ, though it's kept without them, and ㅎㄷㄷㅠㅠ (`geebb`) gives ㅎ뜌ㅠ. This bears on the open
   question in NOTES.md: rule 5 only holds of a pair that stands clear of any syllable and vowel.
3. **Double presses cost English words their repair.** "week" and "error" in Korean mode give ㅈ따 and
   ㄷ깩, and get no offer though they're listed.
4. **A wrong-mode word can get no offer, which a writer takes to mean that it's fine.**
   - A listed capital has to be typed, if shift changes that key. With Paris, OK and Seoul listed,
     "seoul" in Korean mode is offered Seoul, but "paris" and "ok" get nothing.
   - Caps Lock is missed if a word is mostly shifted keys. `rJt` isn't offered 껐.
   - With 재 listed and the ending 가, 재가 isn't offered "work". ㅁ and ㅑ are never offered "a" and "I".
   - If the comma has a key, `dkssud,` isn't offered 안녕.
5. **Entries are split with no warning.** Listing "e-mail" lists "e" and "mail". The ending `(으)로`, as
   dictionaries write it, is accepted as 으 and 로, so `gkrrydm` is offered 학교으.
6. **Good text can get an offer.** With "do's", 라고 and 애 listed, ‘do's’라고 is offered 애 for "do".
   "windy" is offered win요, an unlisted ㅎㄷㄷ "gee", and "나," is offered 낮 if the comma types ㅈ.
