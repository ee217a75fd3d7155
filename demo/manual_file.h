// Builds an index from a text file. README.md gives the file's format, and says what a sentence is.
#pragma once
#include "index.h"

typedef struct {
  int64_t line_number;
  const char *reason;  // What's wrong with that line, or NULL.
} Refusal;

// Returns false if the manual is refused, with a reason, or if it can't be read, with errno set. Then
// there's nothing to search or to free.
bool load_manual(Index *index, const char *path, const char *aircraft, Refusal *refusal);
