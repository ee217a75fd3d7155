// Searches a manual from the command line, and prints the passages a page at a time.
#include <ctype.h>
#include <errno.h>
#include <stdio.h>
#include <stdlib.h>
#include <string.h>

#include "index.h"

static const char usage[] =
    "usage: search MANUAL AIRCRAFT QUERY [PAGE_SIZE]\n"
    "A query is a word, a \"quoted phrase\", or one of these:\n"
    "  (any QUERY...)\n"
    "  (near MAX_WORDS QUERY...)\n"
    "  (order MAX_WORDS QUERY...)\n"
    "  (without MARGIN WANTED UNWANTED...)\n";

static _Noreturn void refuse(const char *reason) {
  fprintf(stderr, "%s\n%s", reason, usage);
  exit(2);
}

// ---- Building a query ----

// Each of these reads from the start of *text, and moves it past what was read.
static bool read_prefix(const char **text, const char *prefix) {
  while (isspace((unsigned char)**text)) ++*text;
  if (strncmp(*text, prefix, strlen(prefix)) != 0) return false;
  *text += strlen(prefix);
  return true;
}

static int64_t read_number(const char **text) {
  char *end;
  errno = 0;
  int64_t number = strtoll(*text, &end, 10);
  if (end == *text || errno || figure_size(end - 1) > 1) refuse("expected a number");
  *text = end;
  return number;
}

// A delimiter that's inside a figure doesn't end the word.
static int64_t read_word(const Index *index, const char **text, const char *delimiters) {
  size_t size = 0;
  while ((*text)[size] && !strchr(delimiters, (*text)[size])) {
    size_t figure = figure_size(*text + size);
    size += figure ? figure : 1;
  }
  if (size == 0) refuse("expected a word");
  *text += size;
  return index_word_id(index, *text - size, size);
}

// The lists are this program's own, so their `capacity` stays 0.
static passages_Query read_query(const Index *index, const char **text, int depth);

static void read_part(const Index *index, const char **text, int depth, passages_QueryList *parts) {
  passages_Query part = read_query(index, text, depth + 1);
  parts->data = grow(parts->data, parts->size, sizeof part);
  parts->data[parts->size++] = part;
}

static passages_Query read_query(const Index *index, const char **text, int depth) {
  if (depth > passages_max_query_depth) refuse("the query is nested too deeply");

  passages_Query query;
  passages_QueryList *parts;
  if (read_prefix(text, "(any ")) {
    query = (passages_Query){.kind = passages_Query_any_of, .any_of = {0}};
    parts = &query.any_of;
  } else if (read_prefix(text, "(near ")) {
    query = (passages_Query){.kind = passages_Query_near, .near = {.max_words = read_number(text)}};
    parts = &query.near.parts;
  } else if (read_prefix(text, "(order ")) {
    query = (passages_Query){.kind = passages_Query_in_order, .in_order = {.max_words = read_number(text)}};
    parts = &query.in_order.parts;
  } else if (read_prefix(text, "(without ")) {
    query = (passages_Query){.kind = passages_Query_without, .without = {.margin = read_number(text)}};
    read_part(index, text, depth, &query.without.wanted);
    parts = &query.without.unwanted;
  } else if (read_prefix(text, "\"")) {
    passages_IntList words = {0};
    while (!read_prefix(text, "\"")) {
      words.data = grow(words.data, words.size, sizeof(int64_t));
      words.data[words.size++] = read_word(index, text, " \t\n\"");
    }
    return (passages_Query){.kind = passages_Query_phrase, .phrase = words};
  } else {
    return (passages_Query){.kind = passages_Query_word, .word = read_word(index, text, " \t\n\"()")};
  }

  while (!read_prefix(text, ")")) read_part(index, text, depth, parts);
  return query;
}

static void free_query(passages_Query query);

static void free_parts(passages_QueryList parts) {
  for (size_t i = 0; i < parts.size; i++) free_query(parts.data[i]);
  free(parts.data);
}

static void free_query(passages_Query query) {
  switch (query.kind) {
    case passages_Query_phrase: free(query.phrase.data); break;
    case passages_Query_any_of: free_parts(query.any_of); break;
    case passages_Query_near: free_parts(query.near.parts); break;
    case passages_Query_in_order: free_parts(query.in_order.parts); break;
    case passages_Query_without: free_parts(query.without.wanted); free_parts(query.without.unwanted); break;
  }
}

// ---- Searching ----

static void print_passage(const Index *index, const passages_Passage *passage) {
  printf("%s%s\n ", index->tasks[passage->task].title, passage->is_uncertain ? " (CHECK APPLICABILITY)" : "");
  size_t next = 0, next_gap = 0;
  for (int64_t at = passage->start; at < passage->end; at++) {
    // This text is for another aircraft. The word after it is always part of the passage.
    if (next_gap < passage->left_out.size && passage->left_out.data[next_gap].start == at) {
      fputs(" [...]", stdout);
      at = passage->left_out.data[next_gap++].end;
    }

    bool is_highlight = next < passage->highlights.size && passage->highlights.data[next] == at;
    printf(is_highlight ? " *%s*" : " %s", index->words[at].text);
    next += is_highlight;
  }
  putchar('\n');
}

static bool print_pages(Index *index, const passages_Query *query, int64_t page_size) {
  passages_TokenOrNone token = {.is_some = false};
  do {
    passages_PageOrProblem result = passages_search(index, query, page_size, token);
    if (result.kind == passages_PageOrProblem_failed) {
      passages_Str message = passages_Problem_message(result.failed);
      fprintf(stderr, "%.*s\n", (int)message.size, message.data);
      return false;
    }

    passages_PassageList found = result.ok.passages;
    if (found.size == 0) puts("No passages match.");
    for (size_t i = 0; i < found.size; i++) print_passage(index, &found.data[i]);
    token = result.ok.next;
    passages_drop_Page(&result.ok);
    if (token.is_some) puts("-- next page --");
  } while (token.is_some);
  return true;
}

int main(int count, char **args) {
  if (count < 4 || count > 5) refuse("expected three or four arguments");
  const char *size_text = count == 5 ? args[4] : "10";
  int64_t page_size = read_number(&size_text);
  if (*size_text) refuse("expected a number");

  Index index;
  if (!index_load(&index, args[1], args[2])) {
    perror(args[1]);
    return 1;
  }

  const char *text = args[3];
  passages_Query query = read_query(&index, &text, 1);
  if (text[strspn(text, " \t\n")]) refuse("unexpected text after the query");

  bool succeeded = print_pages(&index, &query, page_size);
  if (fflush(stdout) != 0 || ferror(stdout)) {
    fputs("couldn't write the passages\n", stderr);
    succeeded = false;
  }

  free_query(query);
  index_free(&index);
  return succeeded ? 0 : 1;
}
