// Tests that a range's cost doesn't depend on how much of the manual is outside it.
#include <stdio.h>
#include <stdlib.h>

#include "passages.h"

#define CHECK(condition) \
  ((condition) ? (void)0 : (fprintf(stderr, "line %d: %s\n", __LINE__, #condition), exit(1)))

// The manual is "nut a." over and over, and all of it applies.
enum { nut, a, mark };
static int64_t word_count, task_size, calls;
static const int64_t words[] = {nut, a, mark};

uint64_t passages_Viewer_revision(passages_Manual manual) { return (void)manual, calls++, 0; }

passages_NextTask passages_Viewer_next_task(passages_Manual manual, int64_t position) {
  (void)manual, calls++;
  if (position >= word_count) return (passages_NextTask){.kind = passages_NextTask_no_more};
  int64_t id = position / task_size;
  return (passages_NextTask){.kind = passages_NextTask_task, .task = {id, id * task_size, (id + 1) * task_size}};
}

passages_SectionAt passages_Viewer_section_at(passages_Manual manual, int64_t position) {
  (void)manual, (void)position, calls++;
  passages_Section section = {word_count, passages_Applicability_applies};
  return (passages_SectionAt){.kind = passages_SectionAt_section, .section = section};
}

passages_OpenCursor passages_Viewer_open_cursor(passages_Manual manual, int64_t word) {
  (void)manual, calls++;
  return (passages_OpenCursor){.kind = passages_OpenCursor_opened, .opened = (void *)&words[word]};
}

passages_Advance passages_Viewer_advance(passages_Cursor cursor, int64_t target) {
  calls++;
  bool is_there = (target % 2 == 0) == (*(const int64_t *)cursor == nut);
  int64_t at = is_there ? target : target + 1;
  if (at >= word_count) return (passages_Advance){.kind = passages_Advance_no_more};
  return (passages_Advance){.kind = passages_Advance_at, .at = at};
}

void passages_Viewer_close_cursor(passages_Cursor cursor) { (void)cursor, calls++; }

// Each call has to give this many results for the manual's middle two words, with few calls to the viewer.
static void check_middle(passages_Query *query, size_t count) {
  passages_Range range = {word_count / 2, word_count / 2 + 2};
  passages_TokenOrNone token = {.is_some = false};

  calls = 0;
  passages_PageOrProblem found = passages_search_in_range(NULL, query, &range, 1, token);
  CHECK(found.kind == passages_PageOrProblem_ok && calls < 100);
  CHECK(found.ok.passages.size == count && !found.ok.next.is_some);
  CHECK(count == 0 || found.ok.passages.data[0].start == range.start);
  passages_drop_Page(&found.ok);

  calls = 0;
  passages_ExcerptPageOrProblem shown = passages_search_excerpts_in_range(NULL, query, &range, mark, INT64_MAX, 1, token);
  CHECK(shown.kind == passages_ExcerptPageOrProblem_ok && calls < 100);
  CHECK(shown.ok.excerpts.size == count && !shown.ok.next.is_some);
  for (size_t i = 0; i < count; i++) {
    const passages_Excerpt *excerpt = &shown.ok.excerpts.data[i];
    CHECK(excerpt->start == range.start && excerpt->end == range.end && !excerpt->is_start_cut && !excerpt->is_end_cut);
  }
  passages_drop_ExcerptPage(&shown.ok);
}

static void test_layout(int64_t tasks, int64_t words_per_task) {
  word_count = tasks * words_per_task, task_size = words_per_task;

  // The phrase never matches, though its word is everywhere, so only the range's end stops its search.
  passages_Query word = {.kind = passages_Query_word, .word = nut};
  passages_Query phrase = {.kind = passages_Query_phrase, .phrase = {(int64_t[]){nut, nut}, 2, 0}};
  check_middle(&word, 1);
  check_middle(&phrase, 0);
  check_middle(&(passages_Query){.kind = passages_Query_without, .without = {{&word, 1, 0}, {&phrase, 1, 0}, 9}}, 1);
}

int main(void) {
  test_layout(100000, 2);
  test_layout(1, 200000);
}
