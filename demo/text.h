// How the demo reads characters and spells words. README.md gives the rules.
#pragma once
#include <stddef.h>

// Returns why a line isn't plain text, or NULL if it is. Its size leaves out the line's end.
const char *fault_in_text(const char *line, size_t size);

// Changes each kind of space to a plain one, and leaves typeset marks as they're written.
void make_spaces_plain(char *text);

// Returns a copy, which the caller frees, with each space and typeset mark in its plain form. A query, an
// aircraft's name and each line of a manual all go through this before they're parsed.
char *plain_copy(const char *text);

// Returns the size of the figure that plain text starts with, such as 4.5, 1/2, .5 or 10+/-2, or else 0.
size_t figure_size(const char *text);

// Returns what a plain word is indexed under, which the caller frees. That's its letters, with A to Z in
// lower case, and its figures with their marks.
char *key_of(const char *word, size_t size);
