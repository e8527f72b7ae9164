import unicode
import ./helpers/suggester { offers }

const common_endings = "에 에서 에게 엔 은 도 들 만 랑 가 를 요 ㅋ ㅠ ㄴ"

test "a word is repaired with its ending" {
  (list, text) = ("내일 학교 친구 가자", "sodlf gkrrydptj clsrnfkd rkwk")
  expect offers(list, text, common_endings) == "0-5 내일, 6-15 학교에서, 16-24 친구랑, 25-29 가자"
  expect offers(list, text) == "0-5 내일, 25-29 가자"
}

test "a repair needs a stem, and has at most three endings" {
  expect offers("친구", "clsrnemfaksdms clsrnemfdprpaksdms dptj zz", common_endings)
    == "0-14 친구들만은"
}

test "a tail is one letter, and stays standalone" {
  expect offers(
    "진짜 슬픔 고마워",
    "wlsWkzzz tmfvmabb RHAKDNJDYZ wlsWkzzbb 진짴ㅋㅋ",
    common_endings,
  ) == "0-8 진짜ㅋㅋㅋ, 9-17 슬픔ㅠㅠ, 18-28 고마워요ㅋ"
}

test "a mixed tail stops a repair, and so does the dash ー" {
  expect offers("고마워", "rhakdnjzzbb rhakdnj\u{30fc} rhakdnjbb", endings: "ㅋ ㅠ")
    == "23-32 고마워ㅠㅠ"
}

test "a built word is offered no replacement, and a stem may be in either language" {
  (list, text) = ("재 work PC 학교", "재가 pc를 ㅖㅊ를 PCfmf 학교dp")
  expect offers(list, text, common_endings) == "13-22 PC를, 23-28 PC를, 29-37 학교에"
  expect offers(list, text) == "0-6 work"
}

test "a tail only follows Korean, and one letter is still spared" {
  expect offers("zzz ㅋㅋ", "zzzz ㅋㅋㅋ", common_endings) == "0-4 ㅋㅋㅋㅋ"
  expect offers("zz", "ㅋㅋ", common_endings) == ""
}

test "repairs come by reading, then by tail, then by stem, and each comes once" {
  expect offers("so 내 내가 잘 짤 학교", "sork Wkfeh gkrrydps", common_endings)
    == "0-4 내가, 0-4 so가, 5-10 짤도, 5-10 잘도, 11-19 학교엔, 11-19 학교에ㄴ"
}

test "a shorter tail leads a longer stem, and equal stems come in the list's order" {
  expect offers("가나 가", "rksks", endings: "난 ㄴ") == "0-5 가난, 0-5 가나ㄴ"
  expect offers("so 내", "sork", common_endings) == "0-4 so가, 0-4 내가"
  expect offers("내 so", "sork", common_endings) == "0-4 내가, 0-4 so가"
}

test "a repair that's reached in several ways comes at its earliest place" {
  expect offers("가 각ㄱ 가ㄱㄱ", "rkrrr", endings: "ㄱ") == "0-5 각ㄱㄱ, 0-5 가ㄱㄱㄱ"
  expect offers("가 가ㄱㄱ 각ㄱ", "rkrrr", endings: "ㄱ") == "0-5 가ㄱㄱㄱ, 0-5 각ㄱㄱ"
}

test "a part is repaired with its ending, and a word that's built or has a repair isn't cut" {
  expect offers("학교 라고 애 do's", "‘gkrrydp’fkrh do's가 do'srk", common_endings)
    == "3-10 학교에, 13-17 라고, 26-32 do's가"
}

test "an ending may be decomposed or repeated" {
  expect offers("학교", "gkrrydptj", endings: unicode.nfd("에서")) == "0-9 학교에서"
  expect offers("학교", "gkrrydpdpdpRR", endings: "-에 ㄲ ".repeat(1000)) == "0-13 학교에에에ㄲㄲ"
}

test "the ending (으)로 is read as two endings" {
  expect offers("학교", "gkrrydm gkrryfh gkrrydmfh", endings: "(으)로")
    == "0-7 학교으, 8-15 학교로, 16-25 학교으로"
}

test "a stem takes the capitals that shift left a trace of" {
  expect offers("the", "솓rk 쏟rk 쏘ㄸrk", common_endings) == "0-5 the가, 6-11 The가, 12-20 THE가"
}

test "an unlisted word may be offered a listed one with an ending" {
  expect offers("win", "windy", common_endings) == "0-5 win요"
  expect offers("win windy", "windy", common_endings) == ""
}

test "a tail letter can hide a word in the wrong mode" {
  expect offers("내 son", "내ㅜ") == "0-6 son"
  expect offers("내 son", "내ㅜ", endings: "ㅜ") == ""
}

test "endings that make a run in many ways don't multiply the work" {
  endings = List.filled_by(200, at => "가".repeat(at + 1)).join(" ")
  expect offers("나", "sk{"rk".repeat(600)}", endings) == "0-1202 나{"가".repeat(600)}"
  expect offers("나", "sk{"rk".repeat(601)}", endings) == ""
}

// A word that isn't built is cut, and then its first part is offered 애.
fn is_built(stem: Str, suffix: Str) -> Bool {
  offers("애 do'{stem}", "do'{stem}{suffix}", common_endings) == ""
}

test is_built {
  "s", ""             => true
  "s", "가"           => true
  "s", "들에게만"     => true
  "s", "가가가"       => true
  "s", "들에게만은"   => false
  "s", "들에게만ㅠㅠ" => true
  "s", "서"           => false
  "s", "rk"           => false
  "s", "ㄱㅏ"         => false
  "s", "ㅋ"           => false
  "s", "갘"           => false
  "나", "ㅋㅋㅋㅋㅋ"  => true
  "나", "ㅋㅠ"        => false
  "나", "ㅋ요"        => false
  "나", "ㅎ"          => false
  "ㄳ", "ㅋ"          => true
  "ㅋ", "ㅠ"          => true
}

test "a word is built whatever its case, curl or normal form" {
  word = each("do'sé에서ㅋ", "DO’SÉ에서ㅋ", unicode.nfd("Do'sé에서ㅋ"))
  expect offers("애 do'sé", word, common_endings) == ""
  expect offers("애 do'sé", word) == "0-2 애"
}

test "a part that's built is spared" {
  expect offers("재 work 애", "재가'do", common_endings) == "7-9 애"
}
