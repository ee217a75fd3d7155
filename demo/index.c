#include "index.h"

#include <stdlib.h>
#include <string.h>

#include "allocate.h"
#include "text.h"

// ---- Looking things up ----

// Returns the first of the items from `low` up to `high` that isn't before the target, or else `high`.
static inline int64_t bisect(const void *items, size_t item_size, int64_t low, int64_t high, const void *target,
                             bool (*is_before)(const void *item, const void *target)) {
  while (low < high) {
    int64_t middle = low + (high - low) / 2;
    if (is_before((const char *)items + middle * item_size, target)) low = middle + 1;
    else high = middle;
  }
  return low;
}

static bool task_ends_by(const void *task, const void *position) {
  return ((const Task *)task)->end <= *(const int64_t *)position;
}

int64_t index_next_task(const Index *index, int64_t position) {
  int64_t found = bisect(index->tasks, sizeof(Task), 0, index->task_count, &position, task_ends_by);
  return found < index->task_count ? found : not_found;
}

static bool section_ends_by(const void *section, const void *position) {
  return ((const passages_Section *)section)->end <= *(const int64_t *)position;
}

passages_Section index_section_at(const Index *index, int64_t position) {
  int64_t found = bisect(index->sections, sizeof(passages_Section), 0, index->section_count, &position, section_ends_by);
  return index->sections[found];
}

static bool is_less(const void *first, const void *second) { return *(const int64_t *)first < *(const int64_t *)second; }

int64_t index_next_sentence_end(const Index *index, int64_t target) {
  int64_t found = bisect(index->sentence_ends, sizeof(int64_t), 0, index->sentence_count, &target, is_less);
  return found < index->sentence_count ? index->sentence_ends[found] : not_found;
}

static int compare_words(const void *first, const void *second) {
  const Word *a = first, *b = second;
  int order = strcmp(a->key, b->key);
  return order ? order : (a->position > b->position) - (a->position < b->position);
}

static bool sorts_before(const void *first, const void *second) { return compare_words(first, second) < 0; }

// Returns the first of sorted_words, from `low` on, that has this key and isn't before this position.
static int64_t find_entry(const Index *index, int64_t low, char *key, int64_t position) {
  Word target = {.key = key, .position = position};
  int64_t found = bisect(index->sorted_words, sizeof(Word), low, index->word_count, &target, sorts_before);
  return found < index->word_count && strcmp(index->sorted_words[found].key, key) == 0 ? found : not_found;
}

int64_t index_word_id(const Index *index, const char *plain, size_t size) {
  char *key = key_of(plain, size);
  int64_t entry = find_entry(index, 0, key, 0);
  free(key);
  return entry;
}

int64_t index_next_position(const Index *index, int64_t word, int64_t target, int64_t *entry) {
  if (word == not_found) return not_found;
  int64_t found = find_entry(index, *entry, index->sorted_words[word].key, target);
  if (found == not_found) return not_found;
  *entry = found;
  return index->sorted_words[found].position;
}

// ---- Building the index ----

static void end_task(Index *index) {
  if (index->task_count > 0) index->tasks[index->task_count - 1].end = index->word_count;
}

void index_add_task(Index *index, const char *title) {
  end_task(index);
  index->tasks = grow(index->tasks, index->task_count, sizeof(Task));
  index->tasks[index->task_count++] = (Task){.title = or_exit(strdup(title)), .start = index->word_count};
}

void index_add_word(Index *index, const char *written, const char *plain, bool ends_sentence) {
  if (ends_sentence) {
    index->sentence_ends = grow(index->sentence_ends, index->sentence_count, sizeof(int64_t));
    index->sentence_ends[index->sentence_count++] = index->word_count;
  }

  Word word = {.text = or_exit(strdup(written)), .key = key_of(plain, strlen(plain)), .position = index->word_count};
  index->words = grow(index->words, index->word_count, sizeof(Word));
  index->words[index->word_count++] = word;
}

void index_end_section(Index *index, passages_Applicability applicability) {
  index->sections = grow(index->sections, index->section_count, sizeof(passages_Section));
  index->sections[index->section_count++] = (passages_Section){.end = index->word_count, .applicability = applicability};
}

void index_finish(Index *index) {
  end_task(index);
  index->sorted_words = or_exit(calloc(index->word_count + 1, sizeof(Word)));
  for (int64_t i = 0; i < index->word_count; i++) index->sorted_words[i] = index->words[i];
  qsort(index->sorted_words, index->word_count, sizeof(Word), compare_words);
}

void index_free(Index *index) {
  for (int64_t i = 0; i < index->word_count; i++) {
    free(index->words[i].text);
    free(index->words[i].key);
  }
  for (int64_t i = 0; i < index->task_count; i++) free(index->tasks[i].title);
  free(index->words);
  free(index->sorted_words);
  free(index->tasks);
  free(index->sections);
  free(index->sentence_ends);
}
