// Tests what a C caller sees: the structs, who frees them, and what becomes of bad arguments.
#include <stdio.h>
#include <stdlib.h>
#include <string.h>

#include "hangul.h"
#include "two_set.h"

#define EXPECT(condition) expect(condition, #condition, __LINE__)

static void expect(bool is_true, const char *condition, int line) {
  if (is_true) return;
  fprintf(stderr, "api_test.c:%d: failed: %s\n", line, condition);
  exit(1);
}

static bool says(hangul_Text text, const char *expected) {
  return text.size == strlen(expected) && (text.size == 0 || memcmp(text.data, expected, text.size) == 0);
}

// Compares an update, and frees it.
static bool shows(hangul_Update update, const char *settled, const char *forming) {
  bool is_same = says(update.settled, settled) && says(update.forming, forming);
  hangul_drop_Update(&update);
  return is_same;
}

static void test_two_fields_type_apart(const hangul_Keyboard *keyboard) {
  hangul_Composer left, right;
  hangul_Composer_new(keyboard, &left);
  hangul_Composer_new(keyboard, &right);

  EXPECT(shows(hangul_Composer_press(&left, 'r'), "", "ㄱ"));
  EXPECT(shows(hangul_Composer_press(&right, 'z'), "", "ㅋ"));
  EXPECT(shows(hangul_Composer_press(&left, 'k'), "", "가"));
  EXPECT(shows(hangul_Composer_press(&left, 'q'), "", "갑"));
  EXPECT(shows(hangul_Composer_press(&left, 't'), "", "값"));
  EXPECT(shows(hangul_Composer_press(&left, 'l'), "갑", "시"));
  EXPECT(shows(hangul_Composer_press(&right, U'💥'), "ㅋ💥", ""));

  hangul_UpdateOrNone erased = hangul_Composer_backspace(&left);
  EXPECT(erased.is_some && shows(erased.value, "", "ㅅ"));
  EXPECT(!hangul_Composer_backspace(&right).is_some);
  EXPECT(shows(hangul_Composer_settle(&left), "ㅅ", ""));

  hangul_drop_Composer(&left);
  hangul_drop_Composer(&right);
}

static void test_double_presses(const hangul_Keyboard *keyboard) {
  hangul_Composer on, off;
  hangul_Composer_with_double_presses(keyboard, &on);
  hangul_Composer_new(keyboard, &off);

  EXPECT(shows(hangul_Composer_press(&on, 'r'), "", "ㄱ"));
  EXPECT(shows(hangul_Composer_press(&off, 'r'), "", "ㄱ"));
  EXPECT(shows(hangul_Composer_press(&on, 'r'), "", "ㄱㄱ"));
  EXPECT(shows(hangul_Composer_press(&off, 'r'), "ㄱ", "ㄱ"));
  EXPECT(shows(hangul_Composer_press(&on, 'k'), "", "까"));
  EXPECT(shows(hangul_Composer_press(&off, 'k'), "", "가"));

  hangul_drop_Composer(&on);
  hangul_drop_Composer(&off);
}

// How many more allocations succeed before one fails. None fails while this is negative.
static int allocations_left = -1;

static bool may_allocate(void) { return allocations_left < 0 || allocations_left-- > 0; }
static void *allocate(size_t size) { return may_allocate() ? malloc(size) : NULL; }
static void *allocate_zeros(size_t size) { return may_allocate() ? calloc(1, size) : NULL; }
static void *resize(void *block, size_t size) { return may_allocate() ? realloc(block, size) : NULL; }
static const hangul_Allocator allocator = {allocate, allocate_zeros, resize, free};

// What a tool keeps of a text field. Both have a zero byte after them.
typedef struct {
  char text[32], forming[7];
} Field;

// A < is a backspace, which must have a syllable to shorten, and a | is a settle.
static hangul_Update edit(hangul_Composer *composer, char key) {
  if (key == '<') return hangul_Composer_backspace(composer).value;
  return key == '|' ? hangul_Composer_settle(composer) : hangul_Composer_press(composer, (uint32_t)key);
}

static hangul_TryStatus edit_with_allocations(int count, hangul_Composer *composer, char key, hangul_Update *update) {
  allocations_left = count;
  hangul_TryStatus status = hangul_TRY(NULL, *update = edit(composer, key));
  allocations_left = -1;
  return status;
}

static void apply(Field *field, hangul_Update update) {
  EXPECT(update.forming.size < sizeof field->forming);
  if (update.settled.size > 0) strncat(field->text, update.settled.data, update.settled.size);
  field->forming[0] = 0;
  if (update.forming.size > 0) strncat(field->forming, update.forming.data, update.forming.size);
  hangul_drop_Update(&update);
}

// Fails each allocation of the last key in turn, and carries on as README.md says.
static void expect_recovery(const hangul_Keyboard *keyboard, const char *keys, char last, const char *expected) {
  for (int spared = 0;; spared++) {
    Field field = {0};
    hangul_Composer composer;
    hangul_Composer_with_double_presses(keyboard, &composer);
    for (const char *key = keys; *key; key++) apply(&field, edit(&composer, *key));

    hangul_Update update;
    hangul_TryStatus status = edit_with_allocations(spared, &composer, last, &update);
    if (status == hangul_RETURNED) {
      EXPECT(spared > 0);
      hangul_drop_Update(&update);
      hangul_drop_Composer(&composer);
      return;
    }

    EXPECT(status == hangul_OUT_OF_MEMORY);
    memcpy(field.text + strlen(field.text), field.forming, sizeof field.forming);
    field.forming[0] = 0;
    hangul_Composer_with_double_presses(keyboard, &composer);
    if (last != '<') apply(&field, edit(&composer, last));
    apply(&field, hangul_Composer_settle(&composer));
    EXPECT(strcmp(field.text, expected) == 0);
    hangul_drop_Composer(&composer);
  }
}

static void test_a_lost_composer_loses_no_syllable(const hangul_Keyboard *keyboard) {
  expect_recovery(keyboard, "ekfr", 'i', "닭ㅑ");
  expect_recovery(keyboard, "ekfr", '!', "닭!");
  expect_recovery(keyboard, "ekfr", '<', "닭");
  expect_recovery(keyboard, "ekfr", '|', "닭");
  expect_recovery(keyboard, "gee", 'z', "ㅎㄷㄷㅋ");
}

static void test_bad_tables_are_refused(void) {
  hangul_Key rows[] = {{.key = 'r', .letter = U'ㄱ'}, {.key = 'r', .letter = U'ㄴ'}};
  hangul_KeySlice table = {rows, 2};
  hangul_KeyboardOrBadTable made = hangul_Keyboard_new(table);
  EXPECT(made.kind == hangul_KeyboardOrBadTable_failed);
  EXPECT(made.failed.kind == hangul_BadTable_conflicting_key && made.failed.conflicting_key == 1);

  rows[0].letter = U'가';
  made = hangul_Keyboard_new(table);
  EXPECT(made.kind == hangul_KeyboardOrBadTable_failed);
  EXPECT(made.failed.kind == hangul_BadTable_not_a_letter && made.failed.not_a_letter == 0);

  rows[0].key = 0xd800;  // A surrogate isn't a character, so the call never starts.
  EXPECT(hangul_TRY(NULL, hangul_Keyboard_new(table)) != hangul_RETURNED);
}

static void test_suggestions_change_nothing(const hangul_Keyboard *keyboard) {
  char list[] = "안녕\nhello\n";
  hangul_WordList words;
  hangul_WordList_new(keyboard, (hangul_Str){list, strlen(list)}, &words);
  memset(list, 0, sizeof list);  // The library has its own copy.

  char text[] = "야 dkssud";
  hangul_SuggestionList found = hangul_WordList_suggest(&words, (hangul_Str){text, strlen(text)});
  EXPECT(found.size == 1 && found.data[0].start == 4 && found.data[0].end == 10);
  EXPECT(says(found.data[0].replacement, "안녕"));
  EXPECT(strcmp(text, "야 dkssud") == 0);
  hangul_drop_SuggestionList(&found);

  // Text that's cut inside a character is refused, and the list can still be used.
  EXPECT(hangul_TRY(NULL, hangul_WordList_suggest(&words, (hangul_Str){text, 2})) != hangul_RETURNED);
  found = hangul_WordList_suggest(&words, (hangul_Str){"dkssud", 6});
  EXPECT(found.size == 1);
  hangul_drop_SuggestionList(&found);
  hangul_drop_WordList(&words);
}

static void test_endings(const hangul_Keyboard *keyboard) {
  hangul_Str list = {"학교", strlen("학교")};
  char endings[] = "에\nㅋ\nㅂ니다\n";
  hangul_WordListOrBadEnding made = hangul_WordList_with_endings(keyboard, list, (hangul_Str){endings, strlen(endings)});
  EXPECT(made.kind == hangul_WordListOrBadEnding_failed && made.failed.offset == 8);

  made = hangul_WordList_with_endings(keyboard, list, (hangul_Str){endings, 8});
  EXPECT(made.kind == hangul_WordListOrBadEnding_ok);
  memset(endings, 0, sizeof endings);  // The library has its own copy.

  hangul_SuggestionList found = hangul_WordList_suggest(&made.ok, (hangul_Str){"gkrrydpzz", 9});
  EXPECT(found.size == 1 && says(found.data[0].replacement, "학교에ㅋㅋ"));
  hangul_drop_SuggestionList(&found);
  hangul_drop_WordList(&made.ok);
}

int main(void) {
  hangul_use_allocator(&allocator);
  hangul_KeyboardOrBadTable keyboard = hangul_Keyboard_new(two_set);
  EXPECT(keyboard.kind == hangul_KeyboardOrBadTable_ok);

  test_two_fields_type_apart(&keyboard.ok);
  test_double_presses(&keyboard.ok);
  test_a_lost_composer_loses_no_syllable(&keyboard.ok);
  test_bad_tables_are_refused();
  test_suggestions_change_nothing(&keyboard.ok);
  test_endings(&keyboard.ok);
  hangul_drop_Keyboard(&keyboard.ok);
}
