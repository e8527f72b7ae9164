# hangul
A library for C that assembles keystrokes into Korean syllables, and suggests repairs for words
that were typed in the wrong keyboard mode.
