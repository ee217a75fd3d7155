// Searches a manual from the command line, and prints the passages or excerpts a page at a time.
#include <ctype.h>
#include <errno.h>
#include <stdio.h>
#include <stdlib.h>
#include <string.h>

#include "allocate.h"
#include "index.h"
#include "manual_file.h"
#include "text.h"

static const char usage[] =
    "usage: search [--excerpts REACH] MANUAL AIRCRAFT QUERY [PAGE_SIZE]\n"
    "A query is a word, a \"quoted phrase\", or one of these:\n"
    "  (any QUERY...)\n"
    "  (near MAX_WORDS QUERY...)\n"
    "  (order MAX_WORDS QUERY...)\n"
    "  (without MARGIN WANTED UNWANTED...)\n";

static _Noreturn void refuse(const char *reason) {
  fprintf(stderr, "%s\n%s", reason, usage);
  exit(2);
}

// ---- Building a query ----

// Each of these reads from the start of *text, and moves it past what was read.
static bool read_prefix(const char **text, const char *prefix) {
  while (isspace((unsigned char)**text)) ++*text;
  if (strncmp(*text, prefix, strlen(prefix)) != 0) return false;
  *text += strlen(prefix);
  return true;
}

static int64_t read_number(const char **text) {
  char *end;
  errno = 0;
  int64_t number = strtoll(*text, &end, 10);
  if (end == *text || errno) refuse("expected a number");

  // If a figure goes on from the last digit, as in 4.5 or 1/2, it's a word. Otherwise (near 4.5 mm) would be
  // read as a count of 4 and the words .5 and mm.
  if (figure_size(end - 1) > 1) refuse("expected a number");
  *text = end;
  return number;
}

static int64_t number_argument(const char *text) {
  int64_t number = read_number(&text);
  if (*text) refuse("expected a number");
  return number;
}

// A delimiter that's inside a figure doesn't end the word.
static int64_t read_word(const Index *index, const char **text, const char *delimiters) {
  size_t size = 0;
  while ((*text)[size] && !strchr(delimiters, (*text)[size])) {
    size_t figure = figure_size(*text + size);
    size += figure ? figure : 1;
  }
  if (size == 0) refuse("expected a word");
  *text += size;
  return index_word_id(index, *text - size, size);
}

// The lists are this program's own, so their `capacity` stays 0.
static passages_Query read_query(const Index *index, const char **text, int depth);

static void read_part(const Index *index, const char **text, int depth, passages_QueryList *parts) {
  passages_Query part = read_query(index, text, depth + 1);
  parts->data = grow(parts->data, parts->size, sizeof part);
  parts->data[parts->size++] = part;
}

static passages_Query read_query(const Index *index, const char **text, int depth) {
  if (depth > passages_max_query_depth) refuse("the query is nested too deeply");

  passages_Query query;
  passages_QueryList *parts;
  if (read_prefix(text, "(any ")) {
    query = (passages_Query){.kind = passages_Query_any_of, .any_of = {0}};
    parts = &query.any_of;
  } else if (read_prefix(text, "(near ")) {
    query = (passages_Query){.kind = passages_Query_near, .near = {.max_words = read_number(text)}};
    parts = &query.near.parts;
  } else if (read_prefix(text, "(order ")) {
    query = (passages_Query){.kind = passages_Query_in_order, .in_order = {.max_words = read_number(text)}};
    parts = &query.in_order.parts;
  } else if (read_prefix(text, "(without ")) {
    query = (passages_Query){.kind = passages_Query_without, .without = {.margin = read_number(text)}};
    read_part(index, text, depth, &query.without.wanted);
    parts = &query.without.unwanted;
  } else if (read_prefix(text, "\"")) {
    passages_IntList words = {0};
    while (!read_prefix(text, "\"")) {
      words.data = grow(words.data, words.size, sizeof(int64_t));
      words.data[words.size++] = read_word(index, text, " \n\"");
    }
    return (passages_Query){.kind = passages_Query_phrase, .phrase = words};
  } else {
    return (passages_Query){.kind = passages_Query_word, .word = read_word(index, text, " \n\"()")};
  }

  while (!read_prefix(text, ")")) read_part(index, text, depth, parts);
  return query;
}

static void free_query(passages_Query query);

static void free_parts(passages_QueryList parts) {
  for (size_t i = 0; i < parts.size; i++) free_query(parts.data[i]);
  free(parts.data);
}

static void free_query(passages_Query query) {
  switch (query.kind) {
    case passages_Query_phrase: free(query.phrase.data); break;
    case passages_Query_any_of: free_parts(query.any_of); break;
    case passages_Query_near: free_parts(query.near.parts); break;
    case passages_Query_in_order: free_parts(query.in_order.parts); break;
    case passages_Query_without: free_parts(query.without.wanted); free_parts(query.without.unwanted); break;
  }
}

// ---- Searching ----

static void print_excerpt(const Index *index, const passages_Excerpt *excerpt) {
  printf("%s%s\n ", index->tasks[excerpt->task].title, excerpt->is_uncertain ? " (CHECK APPLICABILITY)" : "");
  if (excerpt->is_start_cut) fputs(" ...", stdout);
  size_t next = 0, next_gap = 0, next_doubt = 0;
  for (int64_t at = excerpt->start; at < excerpt->end; at++) {
    // This text is for another aircraft. The word after it is always part of the excerpt.
    if (next_gap < excerpt->left_out.size && excerpt->left_out.data[next_gap].start == at) {
      fputs(" [...]", stdout);
      at = excerpt->left_out.data[next_gap++].end;
    }

    const passages_Span *doubt = next_doubt < excerpt->uncertain.size ? &excerpt->uncertain.data[next_doubt] : NULL;
    if (doubt && doubt->start == at) fputs(" [?", stdout);

    bool is_highlight = next < excerpt->highlights.size && excerpt->highlights.data[next] == at;
    printf(is_highlight ? " *%s*" : " %s", index->words[at].text);
    next += is_highlight;

    if (doubt && doubt->end == at + 1) {
      fputs(" ?]", stdout);
      next_doubt++;
    }
  }
  puts(excerpt->is_end_cut ? " ..." : "");
}

// A passage is printed like an excerpt that has no cut ends or uncertain ranges.
static void print_passage(const Index *index, const passages_Passage *passage) {
  print_excerpt(index, &(passages_Excerpt){.task = passage->task, .start = passage->start, .end = passage->end,
                                           .highlights = passage->highlights, .left_out = passage->left_out,
                                           .is_uncertain = passage->is_uncertain});
}

typedef struct {
  Index *index;
  passages_Query query;
  bool wants_excerpts;
  int64_t reach, page_size;
} Request;

// What's left to know of a page once it has been printed.
typedef struct {
  bool has_failed;
  passages_Problem problem;
  size_t size;
  passages_TokenOrNone next;
} Printed;

static Printed print_passages(const Request *request, passages_TokenOrNone token) {
  passages_PageOrProblem result = passages_search(request->index, &request->query, request->page_size, token);
  if (result.kind == passages_PageOrProblem_failed) return (Printed){.has_failed = true, .problem = result.failed};

  Printed printed = {.size = result.ok.passages.size, .next = result.ok.next};
  for (size_t i = 0; i < printed.size; i++) print_passage(request->index, &result.ok.passages.data[i]);
  passages_drop_Page(&result.ok);
  return printed;
}

static Printed print_excerpts(const Request *request, passages_TokenOrNone token) {
  passages_ExcerptPageOrProblem result =
      passages_search_excerpts(request->index, &request->query, sentence_mark, request->reach, request->page_size, token);
  if (result.kind == passages_ExcerptPageOrProblem_failed) return (Printed){.has_failed = true, .problem = result.failed};

  Printed printed = {.size = result.ok.excerpts.size, .next = result.ok.next};
  for (size_t i = 0; i < printed.size; i++) print_excerpt(request->index, &result.ok.excerpts.data[i]);
  passages_drop_ExcerptPage(&result.ok);
  return printed;
}

// Returns false if the library reports a problem.
static bool print_pages(const Request *request) {
  passages_TokenOrNone token = {.is_some = false};
  for (;;) {
    Printed page = request->wants_excerpts ? print_excerpts(request, token) : print_passages(request, token);
    if (page.has_failed) {
      passages_Str message = passages_Problem_message(page.problem);
      fprintf(stderr, "%.*s\n", (int)message.size, message.data);
      return false;
    }

    if (page.size == 0) puts("No passages match.");
    if (!page.next.is_some) return true;
    puts("-- next page --");
    token = page.next;
  }
}

int main(int count, char **args) {
  Index index;
  Request request = {.index = &index, .wants_excerpts = count > 1 && strcmp(args[1], "--excerpts") == 0};
  if (request.wants_excerpts) {
    request.reach = number_argument(count > 2 ? args[2] : "");
    count -= 2, args += 2;
  }

  if (count < 4 || count > 5) refuse("expected three or four arguments");
  request.page_size = count == 5 ? number_argument(args[4]) : 10;

  Refusal refusal;
  if (!load_manual(&index, args[1], args[2], &refusal)) {
    if (refusal.reason) fprintf(stderr, "%s: line %lld: %s\n", args[1], (long long)refusal.line_number, refusal.reason);
    else perror(args[1]);
    return 1;
  }

  char *plain_query = plain_copy(args[3]);
  const char *text = plain_query;
  request.query = read_query(&index, &text, 1);
  if (text[strspn(text, " \n")]) refuse("unexpected text after the query");
  free(plain_query);

  bool succeeded = print_pages(&request);
  if (fflush(stdout) != 0 || ferror(stdout)) {
    fputs("couldn't write the passages\n", stderr);
    succeeded = false;
  }

  free_query(request.query);
  index_free(&index);
  return succeeded ? 0 : 1;
}
