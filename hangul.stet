// Assembles keystrokes into Korean syllables, and suggests repairs for words that were typed in the
// wrong keyboard mode. The caller keeps the window and the text.

pub module

must not panic

import ./src/composer
import ./src/endings
import ./src/keyboard
import ./src/word_list

pub type Key = keyboard.Key
pub type BadTable = keyboard.BadTable
pub type Keyboard = keyboard.Keyboard

pub type Composer = composer.Composer
pub type Update = composer.Update

pub type WordList = word_list.WordList
pub type BadEnding = endings.BadEnding
pub type Suggestion = word_list.Suggestion
