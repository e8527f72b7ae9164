// The table for the standard Korean keyboard, KS X 5002. Shift only changes seven of the letters,
// but every shifted key needs a row, or it would type a Latin capital.
#pragma once
#include "hangul.h"

static const hangul_Key two_set_rows[] = {
  {'q', U'ㅂ'}, {'w', U'ㅈ'}, {'e', U'ㄷ'}, {'r', U'ㄱ'}, {'t', U'ㅅ'},
  {'y', U'ㅛ'}, {'u', U'ㅕ'}, {'i', U'ㅑ'}, {'o', U'ㅐ'}, {'p', U'ㅔ'},
  {'a', U'ㅁ'}, {'s', U'ㄴ'}, {'d', U'ㅇ'}, {'f', U'ㄹ'}, {'g', U'ㅎ'},
  {'h', U'ㅗ'}, {'j', U'ㅓ'}, {'k', U'ㅏ'}, {'l', U'ㅣ'},
  {'z', U'ㅋ'}, {'x', U'ㅌ'}, {'c', U'ㅊ'}, {'v', U'ㅍ'},
  {'b', U'ㅠ'}, {'n', U'ㅜ'}, {'m', U'ㅡ'},
  {'Q', U'ㅃ'}, {'W', U'ㅉ'}, {'E', U'ㄸ'}, {'R', U'ㄲ'}, {'T', U'ㅆ'},
  {'Y', U'ㅛ'}, {'U', U'ㅕ'}, {'I', U'ㅑ'}, {'O', U'ㅒ'}, {'P', U'ㅖ'},
  {'A', U'ㅁ'}, {'S', U'ㄴ'}, {'D', U'ㅇ'}, {'F', U'ㄹ'}, {'G', U'ㅎ'},
  {'H', U'ㅗ'}, {'J', U'ㅓ'}, {'K', U'ㅏ'}, {'L', U'ㅣ'},
  {'Z', U'ㅋ'}, {'X', U'ㅌ'}, {'C', U'ㅊ'}, {'V', U'ㅍ'},
  {'B', U'ㅠ'}, {'N', U'ㅜ'}, {'M', U'ㅡ'},
};

static const hangul_KeySlice two_set = {two_set_rows, sizeof two_set_rows / sizeof *two_set_rows};
