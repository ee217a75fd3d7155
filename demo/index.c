#include "index.h"

#include <ctype.h>
#include <stdio.h>
#include <stdlib.h>
#include <string.h>

// ---- Looking things up ----

// Returns the first of the items from `low` up to `high` that isn't before the target, or else `high`.
static inline int64_t bisect(const void *items, size_t item_size, int64_t low, int64_t high, const void *target,
                             bool (*is_before)(const void *item, const void *target)) {
  while (low < high) {
    int64_t middle = low + (high - low) / 2;
    if (is_before((const char *)items + middle * item_size, target)) low = middle + 1;
    else high = middle;
  }
  return low;
}

static bool task_ends_by(const void *task, const void *position) {
  return ((const Task *)task)->end <= *(const int64_t *)position;
}

int64_t index_next_task(const Index *index, int64_t position) {
  int64_t found = bisect(index->tasks, sizeof(Task), 0, index->task_count, &position, task_ends_by);
  return found < index->task_count ? found : not_found;
}

static bool section_ends_by(const void *section, const void *position) {
  return ((const passages_Section *)section)->end <= *(const int64_t *)position;
}

passages_Section index_section_at(const Index *index, int64_t position) {
  int64_t found = bisect(index->sections, sizeof(passages_Section), 0, index->section_count, &position, section_ends_by);
  return index->sections[found];
}

static bool is_less(const void *first, const void *second) { return *(const int64_t *)first < *(const int64_t *)second; }

int64_t index_next_sentence_end(const Index *index, int64_t target) {
  int64_t found = bisect(index->sentence_ends, sizeof(int64_t), 0, index->sentence_count, &target, is_less);
  return found < index->sentence_count ? index->sentence_ends[found] : not_found;
}

static int compare_words(const void *first, const void *second) {
  const Word *a = first, *b = second;
  int order = strcmp(a->key, b->key);
  return order ? order : (a->position > b->position) - (a->position < b->position);
}

static bool sorts_before(const void *first, const void *second) { return compare_words(first, second) < 0; }

// Returns the first of sorted_words, from `low` on, that has this key and isn't before this position.
static int64_t find_entry(const Index *index, int64_t low, char *key, int64_t position) {
  Word target = {.key = key, .position = position};
  int64_t found = bisect(index->sorted_words, sizeof(Word), low, index->word_count, &target, sorts_before);
  return found < index->word_count && strcmp(index->sorted_words[found].key, key) == 0 ? found : not_found;
}

int64_t index_next_position(const Index *index, int64_t word, int64_t target, int64_t *entry) {
  if (word == not_found) return not_found;
  int64_t found = find_entry(index, *entry, index->sorted_words[word].key, target);
  if (found == not_found) return not_found;
  *entry = found;
  return index->sorted_words[found].position;
}

// ---- Characters ----

// Returns the size of the UTF-8 character that the text starts with, or 0 if that isn't valid.
static size_t read_character(const char *text, uint32_t *code) {
  static const uint32_t least_of_size[] = {0, 0, 0x80, 0x800, 0x10000};
  *code = (unsigned char)text[0];
  if (*code < 0x80) return 1;
  if (*code < 0xc0 || *code >= 0xf8) return 0;

  size_t size = *code < 0xe0 ? 2 : *code < 0xf0 ? 3 : 4;
  *code &= 0x7f >> size;
  for (size_t i = 1; i < size; i++) {
    if ((text[i] & 0xc0) != 0x80) return 0;
    *code = *code << 6 | (text[i] & 0x3f);
  }

  bool is_surrogate = 0xd800 <= *code && *code <= 0xdfff;
  return least_of_size[size] <= *code && *code <= 0x10ffff && !is_surrogate ? size : 0;
}

// Returns why a line isn't plain text, or NULL if it is. Its size leaves out the line's end.
static const char *fault_in_text(const char *line, size_t size) {
  for (size_t at = 0, step; at < size; at += step) {
    uint32_t code;
    step = read_character(line + at, &code);
    if (step == 0) return "the text isn't valid UTF-8";
    if (code == 0) return "the text has a zero byte";
    if (code == '\r') return "the text has a carriage return that isn't at the line's end";
  }
  return NULL;
}

// Each of these returns what a character is read as, or NULL if it's read as itself. That's never
// longer than the character, so text can be changed in place.
static const char *plain_space(uint32_t code) {
  switch (code) {
    case '\t': case '\v': case '\f':
    case 0x85: case 0xa0: case 0x1680: case 0x2028: case 0x2029: case 0x202f: case 0x205f: case 0x3000:
    case 0x180e: case 0x200b: case 0x2060: case 0xfeff:  // These have no width. The last is also a byte order mark.
      return " ";
    default: return 0x2000 <= code && code <= 0x200a ? " " : NULL;
  }
}

static const char *plain_mark(uint32_t code) {
  switch (code) {
    case 0xab: case 0xbb: case 0x201c: case 0x201d: case 0x201e: case 0x201f:
      return "\"";
    case 0x2bc: case 0x2018: case 0x2019: case 0x201a: case 0x201b: case 0x2039: case 0x203a:
      return "'";
    case 0xad: case 0x2010: case 0x2011: case 0x2012: case 0x2013: case 0x2014: case 0x2015: case 0x2212:
      return "-";
    case 0x2026: return "...";
    default: return NULL;
  }
}

static void respell(char *text, const char *(*plain_form)(uint32_t)) {
  char *end = text;
  while (*text) {
    bool is_already_plain = ' ' <= *text && *text <= '~';  // Most text is, so this saves time.
    uint32_t code;
    size_t size = is_already_plain ? 0 : read_character(text, &code);
    const char *plain = size ? plain_form(code) : NULL;
    if (plain) {
      text += size;
      while (*plain) *end++ = *plain++;
    } else {
      *end++ = *text++;
    }
  }
  *end = 0;
}

void make_plain(char *text) {
  respell(text, plain_space);
  respell(text, plain_mark);
}

// ---- Building the index ----

static void *or_exit(void *memory) {
  if (memory) return memory;
  fputs("out of memory\n", stderr);
  exit(1);
}

void *grow(void *items, size_t count, size_t item_size) {
  bool is_full = (count & (count - 1)) == 0;  // The capacity doubles at each power of two.
  return is_full ? or_exit(realloc(items, (count ? 2 * count : 1) * item_size)) : items;
}

size_t figure_size(const char *text) {
  size_t size = 0, next = text[0] == '.';
  while (isdigit((unsigned char)text[next])) {
    size = ++next;
    while (ispunct((unsigned char)text[next])) next++;
  }
  return size;
}

static char *plain_copy(const char *text) {
  char *plain = or_exit(strdup(text));
  respell(plain, plain_mark);
  return plain;
}

static char *key_of(const char *text, size_t size) {
  char *key = or_exit(strndup(text, size)), *end = key;
  respell(key, plain_mark);
  for (size_t i = 0, figure_end = 0; key[i]; i++) {
    unsigned char byte = key[i];
    if (i >= figure_end) figure_end = i + figure_size(key + i);
    if (i < figure_end || isalnum(byte) || byte >= 0x80) *end++ = tolower(byte);
  }
  *end = 0;
  return key;
}

static uint64_t hash_text(uint64_t hash, const char *text) {
  do hash = (hash ^ (unsigned char)*text) * 0x100000001b3;
  while (*text++);
  return hash;
}

static passages_Applicability applicability_of(char *list, const char *aircraft) {
  respell(list, plain_mark);
  passages_Applicability applicability = passages_Applicability_inapplicable;
  for (char *name = strtok(list, " ,"); name; name = strtok(NULL, " ,")) {
    if (strcmp(name, aircraft) == 0) return passages_Applicability_applies;
    if (strcmp(name, "?") == 0) applicability = passages_Applicability_uncertain;
  }
  return applicability;
}

static void end_task(Index *index) {
  if (index->task_count > 0) index->tasks[index->task_count - 1].end = index->word_count;
}

// `next` is the next word on the same line, or NULL.
static bool ends_sentence(const char *text, const char *next) {
  if (next && !('A' <= next[0] && next[0] <= 'Z')) return false;

  char *plain = plain_copy(text);
  bool has_stop = strchr(".!?", plain[strlen(plain) - 1]);
  free(plain);
  return has_stop;
}

static bool is_title(const char *text) { return strncmp(text, "= ", 2) == 0; }

// Returns why the line can't be read, or NULL if it was added.
static const char *add_line(Index *index, char *line, size_t size, const char *aircraft) {
  if (size > 0 && line[size - 1] == '\n') line[--size] = 0;
  if (size > 0 && line[size - 1] == '\r') line[--size] = 0;
  const char *fault = fault_in_text(line, size);
  if (fault) return fault;

  respell(line, plain_space);
  line += strspn(line, " ");

  if (is_title(line)) {
    end_task(index);
    index->tasks = grow(index->tasks, index->task_count, sizeof(Task));
    index->tasks[index->task_count++] = (Task){.title = or_exit(strdup(line + 2)), .start = index->word_count};
    return NULL;
  }

  passages_Applicability applicability = passages_Applicability_applies;
  if (line[0] == '[') {
    char *bracket = strchr(line, ']');
    if (!bracket) return "the list of aircraft isn't closed";
    *bracket = 0;
    applicability = applicability_of(line + 1, aircraft);

    line = bracket + 1 + strspn(bracket + 1, " ");
    if (line[0] == '[') return "the list of aircraft is followed by another bracket";
    if (is_title(line)) return "the list of aircraft is followed by a title";
  }

  for (char *text = strtok(line, " "), *next; text; text = next) {
    next = strtok(NULL, " ");
    if (ends_sentence(text, next)) {
      index->sentence_ends = grow(index->sentence_ends, index->sentence_count, sizeof(int64_t));
      index->sentence_ends[index->sentence_count++] = index->word_count;
    }

    Word word = {.text = or_exit(strdup(text)), .key = key_of(text, strlen(text)), .position = index->word_count};
    index->words = grow(index->words, index->word_count, sizeof(Word));
    index->words[index->word_count++] = word;
  }

  index->sections = grow(index->sections, index->section_count, sizeof(passages_Section));
  index->sections[index->section_count++] = (passages_Section){.end = index->word_count, .applicability = applicability};
  return NULL;
}

bool index_load(Index *index, const char *path, const char *aircraft) {
  *index = (Index){.revision = hash_text(0xcbf29ce484222325, aircraft)};
  FILE *file = fopen(path, "r");
  if (!file) return false;

  char *plain_aircraft = plain_copy(aircraft), *line = NULL;
  size_t capacity = 0;
  for (ssize_t size; !index->refusal && (size = getline(&line, &capacity, file)) >= 0;) {
    index->revision = hash_text(index->revision, line);
    index->line_count++;
    index->refusal = add_line(index, line, size, plain_aircraft);
  }

  bool is_whole = !index->refusal && feof(file);
  free(plain_aircraft);
  free(line);
  fclose(file);
  end_task(index);

  index->sorted_words = or_exit(calloc(index->word_count + 1, sizeof(Word)));
  for (int64_t i = 0; i < index->word_count; i++) index->sorted_words[i] = index->words[i];
  qsort(index->sorted_words, index->word_count, sizeof(Word), compare_words);
  if (!is_whole) index_free(index);
  return is_whole;
}

void index_free(Index *index) {
  for (int64_t i = 0; i < index->word_count; i++) {
    free(index->words[i].text);
    free(index->words[i].key);
  }
  for (int64_t i = 0; i < index->task_count; i++) free(index->tasks[i].title);
  free(index->words);
  free(index->sorted_words);
  free(index->tasks);
  free(index->sections);
  free(index->sentence_ends);
}

int64_t index_word_id(const Index *index, const char *text, size_t size) {
  char *key = key_of(text, size);
  int64_t entry = find_entry(index, 0, key, 0);
  free(key);
  return entry;
}
