#include "text.h"

#include <ctype.h>
#include <stdbool.h>
#include <stdint.h>
#include <string.h>

#include "allocate.h"

// ---- UTF-8 ----

// Returns the size of the UTF-8 character that the text starts with, or 0 if that isn't valid.
static size_t read_character(const char *text, uint32_t *code) {
  static const uint32_t least_of_size[] = {0, 0, 0x80, 0x800, 0x10000};
  *code = (unsigned char)text[0];
  if (*code < 0x80) return 1;
  if (*code < 0xc0 || *code >= 0xf8) return 0;

  size_t size = *code < 0xe0 ? 2 : *code < 0xf0 ? 3 : 4;
  *code &= 0x7f >> size;
  for (size_t i = 1; i < size; i++) {
    if ((text[i] & 0xc0) != 0x80) return 0;
    *code = *code << 6 | (text[i] & 0x3f);
  }

  bool is_surrogate = 0xd800 <= *code && *code <= 0xdfff;
  return least_of_size[size] <= *code && *code <= 0x10ffff && !is_surrogate ? size : 0;
}

const char *fault_in_text(const char *line, size_t size) {
  for (size_t at = 0, step; at < size; at += step) {
    uint32_t code;
    step = read_character(line + at, &code);
    if (step == 0) return "the text isn't valid UTF-8";
    if (code == 0) return "the text has a zero byte";
    if (code == '\r') return "the text has a carriage return that isn't at the line's end";
  }
  return NULL;
}

// ---- Plain forms ----

// Each of these returns what a character is read as, or NULL if it's read as itself. That's never
// longer than the character, so text can be changed in place.
static const char *plain_space(uint32_t code) {
  switch (code) {
    case '\t': case '\v': case '\f':
    case 0x85: case 0xa0: case 0x1680: case 0x2028: case 0x2029: case 0x202f: case 0x205f: case 0x3000:
    case 0x180e: case 0x200b: case 0x2060: case 0xfeff:  // These have no width. The last is also a byte order mark.
      return " ";
    default: return 0x2000 <= code && code <= 0x200a ? " " : NULL;
  }
}

static const char *plain_mark(uint32_t code) {
  switch (code) {
    case 0xab: case 0xbb: case 0x201c: case 0x201d: case 0x201e: case 0x201f:
      return "\"";
    case 0x2bc: case 0x2018: case 0x2019: case 0x201a: case 0x201b: case 0x2039: case 0x203a:
      return "'";
    case 0xad: case 0x2010: case 0x2011: case 0x2012: case 0x2013: case 0x2014: case 0x2015: case 0x2212:
      return "-";
    case 0x2026: return "...";
    default: return NULL;
  }
}

static const char *plain_space_or_mark(uint32_t code) {
  const char *space = plain_space(code);
  return space ? space : plain_mark(code);
}

// Most text is, so testing for that first saves time.
static bool is_already_plain(char byte) { return ' ' <= byte && byte <= '~'; }

static void respell(char *text, const char *(*plain_form)(uint32_t)) {
  while (is_already_plain(*text)) text++;
  char *end = text;
  while (*text) {
    uint32_t code;
    size_t size = is_already_plain(*text) ? 0 : read_character(text, &code);
    const char *plain = size ? plain_form(code) : NULL;
    if (plain) {
      text += size;
      while (*plain) *end++ = *plain++;
    } else {
      *end++ = *text++;
    }
  }
  *end = 0;
}

void make_spaces_plain(char *text) { respell(text, plain_space); }

char *plain_copy(const char *text) {
  char *plain = or_exit(strdup(text));
  respell(plain, plain_space_or_mark);
  return plain;
}

// ---- Words ----

size_t figure_size(const char *text) {
  size_t size = 0, next = text[0] == '.';
  while (isdigit((unsigned char)text[next])) {
    size = ++next;
    while (ispunct((unsigned char)text[next])) next++;
  }
  return size;
}

char *key_of(const char *word, size_t size) {
  char *key = or_exit(strndup(word, size)), *end = key;
  for (size_t i = 0, figure_end = 0; key[i]; i++) {
    unsigned char byte = key[i];
    if (i >= figure_end) figure_end = i + figure_size(key + i);
    if (i < figure_end || isalnum(byte) || byte >= 0x80) *end++ = tolower(byte);
  }
  *end = 0;
  return key;
}
