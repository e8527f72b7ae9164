// The standard Korean keyboard, KS X 5002, for the other tests.

import hangul { Key, Keyboard }

const keys = "qwertyuiopasdfghjklzxcvbnmQWERTYUIOPASDFGHJKLZXCVBNM"
const letters = "ㅂㅈㄷㄱㅅㅛㅕㅑㅐㅔㅁㄴㅇㄹㅎㅗㅓㅏㅣㅋㅌㅊㅍㅠㅜㅡㅃㅉㄸㄲㅆㅛㅕㅑㅒㅖㅁㄴㅇㄹㅎㅗㅓㅏㅣㅋㅌㅊㅍㅠㅜㅡ"

pub fn rows() -> List<Key> {
  (key_list, letter_list) = (keys.char_list(), letters.char_list())
  List.filled_by(key_list.size, index => Key { key: key_list[index], letter: letter_list[index] })
}

pub fn keyboard() -> Keyboard { Keyboard.new(rows()) }
