#include "manual_file.h"

#include <stdio.h>
#include <stdlib.h>
#include <string.h>

#include "text.h"

// The rest of a line, in two forms. The plain one is parsed, and the written one is kept to be printed.
// No typeset mark stands for a space, a bracket or an equals sign, so the two divide up alike.
typedef struct {
  char *written, *plain;
} Line;

static bool is_title(const char *text) { return strncmp(text, "= ", 2) == 0; }

// Returns what follows the list of aircraft that the text starts with, or NULL if that isn't closed.
static char *after_list(char *text) {
  char *bracket = strchr(text, ']');
  return bracket ? bracket + 1 + strspn(bracket + 1, " ") : NULL;
}

static passages_Applicability applicability_of(char *names, const char *aircraft) {
  passages_Applicability applicability = passages_Applicability_inapplicable;
  for (char *name = strtok(names, " ,"); name; name = strtok(NULL, " ,")) {
    if (strcmp(name, aircraft) == 0) return passages_Applicability_applies;
    if (strcmp(name, "?") == 0) applicability = passages_Applicability_uncertain;
  }
  return applicability;
}

// Reads the list of aircraft that the line starts with, and moves past it. Returns why it can't, or NULL.
static const char *read_list(Line *line, const char *aircraft, passages_Applicability *applicability) {
  char *rest = after_list(line->plain), *names = line->plain + 1;
  if (!rest) return "the list of aircraft isn't closed";
  if (rest[0] == '[') return "the list of aircraft is followed by another bracket";
  if (is_title(rest)) return "the list of aircraft is followed by a title";

  *strchr(names, ']') = 0;
  *applicability = applicability_of(names, aircraft);
  *line = (Line){.written = after_list(line->written), .plain = rest};
  return NULL;
}

// Returns the word that the text starts with, and moves on to the next one or the line's end.
static char *take_word(char **text) {
  char *word = *text;
  while (**text && **text != ' ') ++*text;
  while (**text == ' ') *(*text)++ = 0;
  return word;
}

static bool ends_sentence(const char *word, const char *rest_of_line) {
  bool is_at_a_break = !rest_of_line[0] || ('A' <= rest_of_line[0] && rest_of_line[0] <= 'Z');
  return is_at_a_break && strchr(".!?", word[strlen(word) - 1]);
}

static void add_words(Index *index, Line line) {
  while (line.plain[0]) {
    char *written = take_word(&line.written), *plain = take_word(&line.plain);
    index_add_word(index, written, plain, ends_sentence(plain, line.plain));
  }
}

// Adds a title, or else a section of text. Returns why it can't, or NULL.
static const char *add_line(Index *index, Line line, const char *aircraft) {
  if (is_title(line.plain)) {
    index_add_task(index, line.written + 2);
    return NULL;
  }

  passages_Applicability applicability = passages_Applicability_applies;
  const char *fault = line.plain[0] == '[' ? read_list(&line, aircraft, &applicability) : NULL;
  if (fault) return fault;

  add_words(index, line);
  index_end_section(index, applicability);
  return NULL;
}

// Checks the bytes of a line as the file has them, and then adds it. Returns why it can't, or NULL.
static const char *read_line(Index *index, char *bytes, size_t size, const char *aircraft) {
  if (size > 0 && bytes[size - 1] == '\n') bytes[--size] = 0;
  if (size > 0 && bytes[size - 1] == '\r') bytes[--size] = 0;
  const char *fault = fault_in_text(bytes, size);
  if (fault) return fault;

  make_spaces_plain(bytes);
  char *written = bytes + strspn(bytes, " "), *plain = plain_copy(written);
  fault = add_line(index, (Line){.written = written, .plain = plain}, aircraft);
  free(plain);
  return fault;
}

static uint64_t hash_text(uint64_t hash, const char *text) {
  do hash = (hash ^ (unsigned char)*text) * 0x100000001b3;
  while (*text++);
  return hash;
}

bool load_manual(Index *index, const char *path, const char *aircraft, Refusal *refusal) {
  *index = (Index){.revision = hash_text(0xcbf29ce484222325, aircraft)};
  *refusal = (Refusal){0};
  FILE *file = fopen(path, "r");
  if (!file) return false;

  char *plain_aircraft = plain_copy(aircraft), *line = NULL;
  size_t capacity = 0;
  for (ssize_t size; !refusal->reason && (size = getline(&line, &capacity, file)) >= 0;) {
    index->revision = hash_text(index->revision, line);
    refusal->line_number++;
    refusal->reason = read_line(index, line, size, plain_aircraft);
  }

  bool is_whole = !refusal->reason && feof(file);
  free(plain_aircraft);
  free(line);
  fclose(file);

  if (is_whole) index_finish(index);
  else index_free(index);
  return is_whole;
}
