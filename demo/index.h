// A small manual viewer's index, which is built in memory from a text file. README.md gives the
// file's format, and says what a word and a sentence are.
#pragma once
#include "passages.h"

// The word number under which each sentence's last word is also indexed. No other word has it.
enum { sentence_mark = -2 };

// What a lookup returns if there's no such word, task or position. As a word's number, it has no positions.
enum { not_found = -1 };

typedef struct {
  char *text;  // As it's written, with any punctuation.
  char *key;   // Its letters, with A to Z in lower case, and its figures with their marks made plain.
  int64_t position;
} Word;

typedef struct {
  char *title;
  int64_t start, end;
} Task;

typedef struct {
  Word *words;         // In the manual's order.
  Word *sorted_words;  // By key and then by position, so each key's positions are together.
  Task *tasks;
  passages_Section *sections;
  int64_t *sentence_ends;  // The position of each sentence's last word, in order.
  int64_t word_count, task_count, section_count, sentence_count;
  uint64_t revision;
  int64_t line_count;   // How many lines were read.
  const char *refusal;  // What's wrong with the last of them, or NULL.
} Index;

// Returns false if the manual is refused, with `refusal` set, or if it can't be read, with errno set.
// Then there's nothing to search or to free.
bool index_load(Index *index, const char *path, const char *aircraft);
void index_free(Index *index);

// Changes each space and typeset mark to its plain form. Call it on a query before parsing that.
void make_plain(char *text);

// Returns the number by which queries name this word, which is that of its first entry in sorted_words.
int64_t index_word_id(const Index *index, const char *text, size_t size);

// Returns the number of the first task that ends after the position.
int64_t index_next_task(const Index *index, int64_t position);

// Returns the section of a position that the manual has.
passages_Section index_section_at(const Index *index, int64_t position);

// Each of these returns its first position at or after the target. A word is sought from `*entry`, which
// starts as the word's number and is moved on to what's found.
int64_t index_next_position(const Index *index, int64_t word, int64_t target, int64_t *entry);
int64_t index_next_sentence_end(const Index *index, int64_t target);

// Returns the size of the figure that the text starts with, such as 4.5, 1/2, .5 or 10+/-2, or else 0.
size_t figure_size(const char *text);

// Makes room for one more item in an array that has `count`, or exits.
void *grow(void *items, size_t count, size_t item_size);
