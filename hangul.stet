// Assembles keystrokes into Korean syllables, for a program that keeps the window and the text.

pub module

must not panic

import ./src/composer
import ./src/keyboard

pub type Key = keyboard.Key
pub type BadTable = keyboard.BadTable
pub type Keyboard = keyboard.Keyboard

pub type Composer = composer.Composer
pub type Update = composer.Update
