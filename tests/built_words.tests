import hangul { WordList }
import unicode
import ./two_set

const common_endings = "에 에서 에게 엔 은 도 들 만 랑 가 를 요 ㅋ ㅠ ㄴ"

// Returns each suggestion as its range of bytes and its replacement.
fn offers(list: Str, text: Str, endings: Str = common_endings) -> Text {
  WordList.with_endings(two_set.keyboard(), list, endings)
    .suggest(text)
    .map(it => "{it.start}-{it.end} {it.replacement}")
    .join(", ")
}

test "a built word is offered no replacement" {
  expect offers("재 work", "재가", endings: "") == "0-6 work"
  expect offers("재 work", "재가") == ""
}

// A word that isn't built is cut, and then its first part is offered 애.
fn is_built(stem: Str, suffix: Str) -> Bool { offers("애 do'{stem}", "do'{stem}{suffix}") == "" }

test is_built {
  "s", ""             => true
  "s", "가"           => true
  "s", "들에게만"     => true
  "s", "가가가"       => true
  "s", "들에게만은"   => false
  "s", "들에게만ㅠㅠ" => true
  "s", "서"           => false
  "s", "rk"           => false
  "s", "ㄱㅏ"         => false
  "s", "ㅋ"           => false
  "s", "갘"           => false
  "나", "ㅋㅋㅋㅋㅋ"  => true
  "나", "ㅋㅠ"        => false
  "나", "ㅋ요"        => false
  "나", "ㅎ"          => false
  "ㄳ", "ㅋ"          => true
  "ㅋ", "ㅠ"          => true
}

test "a word is built whatever its case, curl or normal form" {
  word = each("do'sé에서ㅋ", "DO’SÉ에서ㅋ", unicode.nfd("Do'sé에서ㅋ"))
  expect offers("애 do'sé", word) == ""
  expect offers("애 do'sé", word, endings: "") == "0-2 애"
}

test "a part that's built is spared" { expect offers("재 work 애", "재가'do") == "7-9 애" }
