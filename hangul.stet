// Assembles keystrokes into Korean syllables, for a program that keeps the window and the text.

pub module

must not panic
