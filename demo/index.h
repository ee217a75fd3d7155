// A small manual viewer's index, which is built in memory from a text file.
//
// In the file, a line that begins with "= " is the title of a new task. A line that begins with a
// list such as "[K100 K200]" applies only to those aircraft, and one with "[?]" may or may not apply.
// Any line may be indented, and a list may have commas.
//
// A sentence ends at a word whose last character is ".", "!" or "?", if that word ends its line or the
// next begins with A to Z.
#pragma once
#include "passages.h"

// The word number under which each sentence's last word is also indexed. No other word has it.
enum { sentence_mark = -2 };

typedef struct {
  char *text;  // As it's written, with any punctuation.
  char *key;   // Its letters in lower case, and its figures with their marks.
  int64_t position;
} Word;

typedef struct {
  char *title;
  int64_t start, end;
} Task;

typedef struct {
  Word *words;         // In the manual's order.
  Word *sorted_words;  // By key and then by position, so each key's positions are together.
  Task *tasks;
  passages_Section *sections;
  int64_t *sentence_ends;  // The position of each sentence's last word, in order.
  int64_t word_count, task_count, section_count, sentence_count;
  uint64_t revision;
} Index;

// Returns false, with errno set, if the file can't be read.
bool index_load(Index *index, const char *path, const char *aircraft);
void index_free(Index *index);

// Changes each kind of space to a plain one. Call it on a query before dividing that into words.
void make_plain(char *text);

// Returns the number by which queries name this word, or -1 if the manual doesn't have it.
int64_t index_word_id(const Index *index, const char *text, size_t size);

// Returns the size of the figure that the text starts with, such as 4.5, 1/2, .5 or 10+/-2, or else 0.
size_t figure_size(const char *text);

// Makes room for one more item in an array that has `count`, or exits.
void *grow(void *items, size_t count, size_t item_size);
