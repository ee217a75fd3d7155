// A small manual viewer's index, which is kept in memory.
#pragma once
#include "passages.h"

// The word number under which each sentence's last word is also indexed. No other word has it.
enum { sentence_mark = -2 };

// What a lookup returns if there's no such word, task or position. As a word's number, it has no positions.
enum { not_found = -1 };

typedef struct {
  char *text;  // As it's written, with any punctuation.
  char *key;   // What it's looked up by, from `key_of`.
  int64_t position;
} Word;

typedef struct {
  char *title;
  int64_t start, end;
} Task;

typedef struct {
  Word *words;         // In the manual's order.
  Word *sorted_words;  // By key and then by position, so each key's positions are together.
  Task *tasks;
  passages_Section *sections;
  int64_t *sentence_ends;  // The position of each sentence's last word, in order.
  int64_t word_count, task_count, section_count, sentence_count;
  uint64_t revision;
} Index;

// ---- Looking things up ----

// Returns the number by which queries name this plain word, which is that of its first entry in sorted_words.
int64_t index_word_id(const Index *index, const char *plain, size_t size);

// Returns the number of the first task that ends after the position.
int64_t index_next_task(const Index *index, int64_t position);

// Returns the section of a position that the manual has.
passages_Section index_section_at(const Index *index, int64_t position);

// Each of these returns its first position at or after the target. A word is sought from `*entry`, which
// starts as the word's number and is moved on to what's found.
int64_t index_next_position(const Index *index, int64_t word, int64_t target, int64_t *entry);
int64_t index_next_sentence_end(const Index *index, int64_t target);

// ---- Building the index ----

// Start from an Index of zeros, add the manual in order, and finish it before looking anything up. A task
// runs until the next one is added, and a section has the words since the last one ended.
void index_add_task(Index *index, const char *title);
void index_add_word(Index *index, const char *written, const char *plain, bool ends_sentence);
void index_end_section(Index *index, passages_Applicability applicability);
void index_finish(Index *index);

void index_free(Index *index);
