#!/bin/sh
# Builds the library and its C callers, and runs them. It starts in the package's folder.
set -eu

mkdir -p tmp
work=$(mktemp -d tmp/hosts.XXXXXX)
trap 'rm -rf "$work"' EXIT

stet build --lib c hangul.stet -o "$work"
for program in api_test letterer; do
  cc -O2 -Wall -Wextra -Werror -iquote "$work" "hosts/c/$program.c" "$work/libhangul.a" -pthread \
    -o "$work/$program"
done

"$work/api_test"

# Types the first argument into the tool, and expects it to print the second. Both may have escapes.
# The rest are the tool's own arguments.
prints() {
  keys=$1 expected=$2
  shift 2
  printf '%b' "$keys" | "$work/letterer" "$@" >"$work/printed"
  printf '%b' "$expected" | diff - "$work/printed"
}

# The same, with the sample word list. A third argument is a file of endings.
letters() { prints "$1" "$2" hosts/c/words.txt ${3:+"$3"}; }

# The first examples in README.md.
prints 'dkssud ekfrif zzz\n' '안녕 달걀 ㅋㅋㅋ\n'
letters '\tdkssud\n' 'dkssud\n  dkssud -> 안녕?\n'
letters 'What\n' '쫌ㅅ\n  쫌ㅅ -> What?\n'

letters '' ''
letters 'dkssudgktpdy!\nekfrif zzz' '안녕하세요!\n달걀 ㅋㅋㅋ\n'
letters 'Q W E R T Y U I O P\n' 'ㅃ ㅉ ㄸ ㄲ ㅆ ㅛ ㅕ ㅑ ㅒ ㅖ\n'
letters 'A S D F G H J K L\n' 'ㅁ ㄴ ㅇ ㄹ ㅎ ㅗ ㅓ ㅏ ㅣ\n'
letters 'Z X C V B N M\n' 'ㅋ ㅌ ㅊ ㅍ ㅠ ㅜ ㅡ\n'
letters 'dhkzz dhk|zz\n' '왘ㅋ 와ㅋㅋ\n'
letters 'qnpfr\b\b\bs\n' '분\n'
letters '\bgks 글\b\b\bz\n' 'ㅋ\n'
letters '\tPC\tqkd\n' 'PC방\n'
letters '\t:-|\n' ':-|\n'
letters 'dhk|z\t a|b :-|' '와ㅋ a|b :-|\n'
letters '\tdkssud, \thello zzz\n' 'dkssud, ㅗ디ㅣㅐ ㅋㅋㅋ\n  dkssud -> 안녕?\n  ㅗ디ㅣㅐ -> hello?\n'
letters '\tRHAKDNJ Rhakdnj\n' 'RHAKDNJ Rhakdnj\n  RHAKDNJ -> 고마워?\n  Rhakdnj -> 고마워?\n'
letters '‘\tdkssud\t’dlfkrh\n' '‘dkssud’이라고\n  dkssud -> 안녕?\n'
letters '\tekfrifdms rhakdnjdyzz\n' 'ekfrifdms rhakdnjdyzz\n'
letters '\tekfrifdms rhakdnjdyzz\n' \
  'ekfrifdms rhakdnjdyzz\n  ekfrifdms -> 달걀은?\n  rhakdnjdyzz -> 고마워요ㅋㅋ?\n' hosts/c/endings.txt

# In Latin mode every printable key types itself. In Korean mode so does each that's no letter, but |.
python3 -c 'print(bytes(range(32, 127)).decode())' >"$work/keys"
printf '\t' | cat - "$work/keys" | "$work/letterer" | diff "$work/keys" -
tr -d 'A-Za-z' <"$work/keys" | "$work/letterer" >"$work/printed"
tr -d 'A-Za-z|' <"$work/keys" | diff - "$work/printed"

prints 'wwkd dlttek\n' '짱 있다\n' --double
prints 'wwkd dlttek\n' 'ㅈ장 잇ㅅ다\n'
prints 'dhqqk dh|qqk gee rrk\b\bk ee' '옵바 오빠 ㅎㄷㄷ 가 ㄷㄷ\n' --double
prints 'wlswwk wls|wwk ee' '짅자 진짜 ㄷㄷ\n' --double
prints 'qjfttj qjf|ttj' '벐서 벌써\n' --double
prints 'wwkd \tekfrifdms\n' '짱 ekfrifdms\n  ekfrifdms -> 달걀은?\n' --double hosts/c/words.txt hosts/c/endings.txt
echo 까 >"$work/tense.txt"
prints '\trrk Rk\n' 'rrk Rk\n  Rk -> 까?\n' --double "$work/tense.txt"

printf '에\nㅂ니다\ns\n' >"$work/bad.txt"
status=0
echo rk | "$work/letterer" hosts/c/words.txt "$work/bad.txt" >"$work/printed" 2>"$work/error" || status=$?
test "$status" = 1
test ! -s "$work/printed"
grep -q 'at byte 4 ' "$work/error"

if "$work/letterer" hosts/c/words.txt "$work/missing.txt" </dev/null 2>/dev/null; then exit 1; fi
if "$work/letterer" "$work/missing.txt" </dev/null 2>/dev/null; then exit 1; fi
python3 hosts/c/large_test.py "$work/letterer" "$work/large_list.txt" "$work/large_endings.txt"
