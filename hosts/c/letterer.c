// A small lettering tool. It reads keystrokes from standard input, and prints each line as a balloon.
// Tab switches between Korean and Latin mode, and in Korean mode | ends a syllable early.
// With --double, pressing a plain consonant twice types its tense one.
// Given a file of words, it also lists its suggestions under each balloon. A second file
// gives the endings and tail letters that those words may carry.
#include <errno.h>
#include <stdio.h>
#include <stdlib.h>
#include <string.h>

#include "hangul.h"
#include "two_set.h"

enum { DELETE = 0x7f };

// The tool keeps the settled text. The library only keeps the unfinished syllable.
typedef struct {
  char *data;
  size_t size;
} Buffer;

static _Noreturn void die(const char *what, const char *why) {
  fprintf(stderr, "letterer: %s: %s\n", what, why);
  exit(1);
}

static void *resize(void *block, size_t size) {
  void *resized = realloc(block, size ? size : 1);
  if (!resized) die("can't go on", "out of memory");
  return resized;
}

static void append(Buffer *buffer, const char *bytes, size_t size) {
  if (size == 0) return;
  buffer->data = resize(buffer->data, buffer->size + size);
  memcpy(buffer->data + buffer->size, bytes, size);
  buffer->size += size;
}

static void delete_last_character(Buffer *buffer) {
  while (buffer->size > 0 && (buffer->data[--buffer->size] & 0xc0) == 0x80) {}
}

// A tool with a window would also draw update.forming here, underlined, at the cursor.
static void apply(Buffer *balloon, hangul_Update update) {
  append(balloon, update.settled.data, update.settled.size);
  hangul_drop_Update(&update);
}

static void print_balloon(const Buffer *balloon, const hangul_WordList *words) {
  if (balloon->size > 0) fwrite(balloon->data, 1, balloon->size, stdout);
  putchar('\n');

  // Pasted text may not be UTF-8, which would abort the process outside hangul_TRY.
  hangul_Str text = {balloon->data, balloon->size};
  hangul_SuggestionList suggestions;
  if (hangul_TRY(NULL, suggestions = hangul_WordList_suggest(words, text)) != hangul_RETURNED) {
    fprintf(stderr, "letterer: no suggestions: %s\n", hangul_stopped());
    return;
  }

  for (size_t i = 0; i < suggestions.size; i++) {
    const hangul_Suggestion *offer = &suggestions.data[i];
    printf("  %.*s -> %.*s?\n", (int)(offer->end - offer->start), text.data + offer->start,
           (int)offer->replacement.size, offer->replacement.data);
  }
  hangul_drop_SuggestionList(&suggestions);
}

static void letter_balloons(hangul_Composer *composer, const hangul_WordList *words) {
  Buffer balloon = {0};
  bool is_korean = true;
  for (int key; (key = getchar()) != EOF;) {
    if (key == '\b' || key == DELETE) {
      hangul_UpdateOrNone erased = hangul_Composer_backspace(composer);
      if (erased.is_some) apply(&balloon, erased.value);
      else delete_last_character(&balloon);
    } else if (is_korean && key == '|') {
      apply(&balloon, hangul_Composer_settle(composer));
    } else if (is_korean && key >= ' ' && key < DELETE) {
      apply(&balloon, hangul_Composer_press(composer, (uint32_t)key));
    } else {
      apply(&balloon, hangul_Composer_settle(composer));
      if (key == '\n') {
        print_balloon(&balloon, words);
        balloon.size = 0;
      } else if (key == '\t') {
        is_korean = !is_korean;
      } else {
        append(&balloon, &(char){(char)key}, 1);  // This is Latin mode, or a byte of pasted text.
      }
    }
  }

  apply(&balloon, hangul_Composer_settle(composer));
  if (balloon.size > 0) print_balloon(&balloon, words);
  free(balloon.data);
}

static Buffer read_file(const char *path) {
  FILE *file = fopen(path, "rb");
  if (!file) die(path, strerror(errno));

  Buffer contents = {0};
  char chunk[65536];
  for (size_t size; (size = fread(chunk, 1, sizeof chunk, file)) > 0;) append(&contents, chunk, size);
  if (ferror(file)) die(path, strerror(errno));
  fclose(file);
  return contents;
}

// A file with no path is empty.
static hangul_WordList load_words(const hangul_Keyboard *keyboard, const char *word_path, const char *ending_path) {
  Buffer list = word_path ? read_file(word_path) : (Buffer){0};
  Buffer endings = ending_path ? read_file(ending_path) : (Buffer){0};
  hangul_Str list_text = {list.data, list.size}, ending_text = {endings.data, endings.size};
  hangul_WordListOrBadEnding made;
  if (hangul_TRY(NULL, made = hangul_WordList_with_endings(keyboard, list_text, ending_text)) != hangul_RETURNED) {
    die("can't load the words", hangul_stopped());
  }
  free(list.data);
  free(endings.data);

  if (made.kind != hangul_WordListOrBadEnding_ok) {
    char why[100];
    snprintf(why, sizeof why, "the entry at byte %lld is neither an ending nor a tail letter",
             (long long)made.failed.offset);
    die(ending_path, why);
  }
  return made.ok;
}

int main(int argc, char **argv) {
  bool has_double_presses = argc > 1 && strcmp(argv[1], "--double") == 0;
  char **files = argv + 1 + has_double_presses;
  int file_count = argc - 1 - has_double_presses;
  if (file_count > 2) die("usage", "letterer [--double] [WORD_FILE [ENDING_FILE]] < KEYSTROKES");

  hangul_KeyboardOrBadTable keyboard = hangul_Keyboard_new(two_set);
  if (keyboard.kind != hangul_KeyboardOrBadTable_ok) die("can't start", "the keyboard table is bad");

  hangul_Composer composer;
  if (has_double_presses) hangul_Composer_with_double_presses(&keyboard.ok, &composer);
  else hangul_Composer_new(&keyboard.ok, &composer);
  hangul_WordList words = load_words(&keyboard.ok, file_count > 0 ? files[0] : NULL, file_count > 1 ? files[1] : NULL);
  hangul_drop_Keyboard(&keyboard.ok);

  letter_balloons(&composer, &words);
  hangul_drop_WordList(&words);
  hangul_drop_Composer(&composer);
  if (ferror(stdin) || fflush(stdout) != 0 || ferror(stdout)) die("can't finish", "input or output failed");
}
