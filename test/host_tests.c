// Tests what only a real C caller shows: a large manual, threads, failed reads and a small stack.
#include <pthread.h>
#include <stdio.h>
#include <stdlib.h>
#include <time.h>

#include "passages.h"

#define CHECK(condition) \
  ((condition) ? (void)0 : (fprintf(stderr, "line %d: %s\n", __LINE__, #condition), exit(1)))

// ---- A generated manual ----

// Low-numbered words are common. Sections don't line up with tasks.
enum { word_count = 20000000, vocabulary = 4096, task_size = 1000, section_size = 137 };

static uint16_t text[word_count];
static int32_t postings[word_count];
static int32_t postings_start[vocabulary + 1];

static void generate_manual(void) {
  static int32_t counts[vocabulary];
  uint64_t state = 1;
  for (int at = 0; at < word_count; at++) {
    state = state * 6364136223846793005 + 1442695040888963407;
    text[at] = (state >> 52) >> ((state >> 32) % 13);
    counts[text[at]]++;
  }
  for (int word = 0; word < vocabulary; word++) postings_start[word + 1] = postings_start[word] + counts[word];
  for (int at = 0; at < word_count; at++) postings[postings_start[text[at] + 1] - counts[text[at]]--] = at;
}

static passages_Applicability applicability_at(int64_t at) {
  int64_t section = at / section_size;
  if (section % 7 == 3) return passages_Applicability_inapplicable;
  return section % 11 == 5 ? passages_Applicability_uncertain : passages_Applicability_applies;
}

// One caller's view of the manual.
typedef struct {
  int64_t offset;        // The position of the manual's first word.
  int64_t failing_read;  // Which read fails, counting from 1, or 0 for none.
  int64_t reads, open_cursors;
} View;

typedef struct {
  View *view;
  const int32_t *next, *end;
  int64_t last_answer;
} Cursor;

static bool read_fails(View *view) { return ++view->reads == view->failing_read; }

uint64_t passages_Viewer_revision(passages_Manual manual) { return ((View *)manual)->offset; }

passages_NextTask passages_Viewer_next_task(passages_Manual manual, int64_t position) {
  View *view = manual;
  if (read_fails(view)) return (passages_NextTask){.kind = passages_NextTask_unreadable};
  int64_t id = position < view->offset ? 0 : (position - view->offset) / task_size;
  if (id >= word_count / task_size) return (passages_NextTask){.kind = passages_NextTask_no_more};
  int64_t start = view->offset + id * task_size;
  return (passages_NextTask){.kind = passages_NextTask_task, .task = {id, start, start + task_size}};
}

passages_SectionAt passages_Viewer_section_at(passages_Manual manual, int64_t position) {
  View *view = manual;
  if (read_fails(view)) return (passages_SectionAt){.kind = passages_SectionAt_unreadable};
  int64_t at = position - view->offset, end = (at / section_size + 1) * section_size;
  passages_Section section = {view->offset + (end < word_count ? end : word_count), applicability_at(at)};
  return (passages_SectionAt){.kind = passages_SectionAt_section, .section = section};
}

passages_OpenCursor passages_Viewer_open_cursor(passages_Manual manual, int64_t word) {
  View *view = manual;
  if (read_fails(view)) return (passages_OpenCursor){.kind = passages_OpenCursor_unreadable};
  Cursor *cursor = malloc(sizeof *cursor);
  CHECK(cursor);
  *cursor = (Cursor){view, postings + postings_start[word], postings + postings_start[word + 1], -1};
  view->open_cursors++;
  return (passages_OpenCursor){.kind = passages_OpenCursor_opened, .opened = cursor};
}

passages_Advance passages_Viewer_advance(passages_Cursor handle, int64_t target) {
  Cursor *cursor = handle;
  CHECK(target > cursor->last_answer);
  if (read_fails(cursor->view)) return (passages_Advance){.kind = passages_Advance_unreadable};

  // Gallops, with steps that double until they overshoot and then halve.
  int64_t at = target - cursor->view->offset, step = 1;
  for (; step <= cursor->end - cursor->next && cursor->next[step - 1] < at; step *= 2) cursor->next += step;
  while (step /= 2) {
    if (step <= cursor->end - cursor->next && cursor->next[step - 1] < at) cursor->next += step;
  }

  cursor->last_answer = cursor->next == cursor->end ? INT64_MAX : cursor->view->offset + *cursor->next;
  if (cursor->next == cursor->end) return (passages_Advance){.kind = passages_Advance_no_more};
  return (passages_Advance){.kind = passages_Advance_at, .at = cursor->last_answer};
}

void passages_Viewer_close_cursor(passages_Cursor cursor) {
  ((Cursor *)cursor)->view->open_cursors--;
  free(cursor);
}

// ---- Helpers ----

#define LIST(type, ...) {(type[]){__VA_ARGS__}, sizeof((type[]){__VA_ARGS__}) / sizeof(type), 0}
#define WORD(id) {.kind = passages_Query_word, .word = id}
#define PHRASE(...) {.kind = passages_Query_phrase, .phrase = LIST(int64_t, __VA_ARGS__)}
#define NEAR(words, ...) {.kind = passages_Query_near, .near = {words, LIST(passages_Query, __VA_ARGS__)}}
#define IN_ORDER(words, ...) {.kind = passages_Query_in_order, .in_order = {words, LIST(passages_Query, __VA_ARGS__)}}
#define WITHOUT(wanted, unwanted, margin) \
  {.kind = passages_Query_without, .without = {LIST(passages_Query, wanted), LIST(passages_Query, unwanted), margin}}

static const passages_TokenOrNone from_the_start = {.is_some = false};
static const passages_Query nested = WITHOUT(NEAR(30, PHRASE(1, 2), WORD(40)), PHRASE(0, 3), 20);

static passages_Page search(View *view, const passages_Query *query, int64_t size, passages_TokenOrNone token) {
  passages_PageOrProblem result = passages_search(view, query, size, token);
  CHECK(result.kind == passages_PageOrProblem_ok && view->open_cursors == 0);
  return result.ok;
}

static passages_Page timed_search(const char *name, View *view, const passages_Query *query) {
  clock_t start = clock();
  passages_Page page = search(view, query, INT64_MAX, from_the_start);
  printf("%s: %zu passages, %lld reads, %.1f ms\n", name, page.passages.size, (long long)view->reads,
         1000.0 * (clock() - start) / CLOCKS_PER_SEC);
  return page;
}

// Checks that `moved` is the same passage, in a view with this offset.
static void check_same(const passages_Passage *passage, const passages_Passage *moved, int64_t offset) {
  CHECK(moved->task == passage->task && moved->is_uncertain == passage->is_uncertain);
  CHECK(moved->start - offset == passage->start && moved->end - offset == passage->end);
  CHECK(moved->highlights.size == passage->highlights.size);
  for (size_t i = 0; i < moved->highlights.size; i++) {
    CHECK(moved->highlights.data[i] - offset == passage->highlights.data[i]);
  }
  CHECK(moved->left_out.size == passage->left_out.size);
  for (size_t i = 0; i < moved->left_out.size; i++) {
    CHECK(moved->left_out.data[i].start - offset == passage->left_out.data[i].start);
    CHECK(moved->left_out.data[i].end - offset == passage->left_out.data[i].end);
  }
}

// ---- Tests ----

// The tightest matches of two words are the places where one follows the other, with neither between.
static void test_against_a_scan(const char *name, int first, int second, int64_t max_words, int64_t max_reads) {
  View view = {0};
  passages_Page page = timed_search(name, &view, &(passages_Query)NEAR(max_words, WORD(first), WORD(second)));
  CHECK(page.passages.size > 0 && view.reads <= max_reads);

  size_t count = 0;
  int64_t previous = -1, last_uncertain = -1, words_since = 0;
  passages_Span gaps[task_size];  // The inapplicable text since `previous`.
  size_t gap_count = 0;
  for (int64_t at = 0; at < word_count; at++) {
    passages_Applicability applicability = applicability_at(at);
    if (at % task_size == 0) previous = -1, gap_count = 0;
    if (applicability == passages_Applicability_uncertain) last_uncertain = at;
    if (applicability == passages_Applicability_inapplicable) {
      if (gap_count == 0 || gaps[gap_count - 1].end != at) gaps[gap_count++].start = at;
      gaps[gap_count - 1].end = at + 1;
      continue;
    }

    words_since++;
    if (text[at] != first && text[at] != second) continue;
    if (previous >= 0 && text[previous] != text[at] && words_since < max_words) {
      passages_Passage expected = {
          at / task_size, previous, at + 1, LIST(int64_t, previous, at), last_uncertain >= previous, {gaps, gap_count, 0}};
      CHECK(count < page.passages.size);
      check_same(&expected, &page.passages.data[count++], 0);
    }
    previous = at, words_since = 0, gap_count = 0;
  }

  CHECK(count == page.passages.size);
  passages_drop_Page(&page);
}

// A search that didn't jump inside a task would read each of the common word's places there.
static void test_order_jumps(const char *name, const passages_Query *query, int rare) {
  View view = {0};
  passages_Page page = timed_search(name, &view, query);
  CHECK(page.passages.size > 0 && view.reads <= 16 * (postings_start[rare + 1] - postings_start[rare]));
  passages_drop_Page(&page);
}

// The phrase's words are in nearly every task, but seldom together. Even if it's listed first, it
// should only be sought in the tasks that have the rare word.
static void test_either_order_jumps(void) {
  passages_Query phrase = PHRASE(0, 1, 2, 3), rare = WORD(4000);
  View rare_first = {0}, phrase_first = {0};
  passages_Page one = timed_search("a rare word near a phrase", &rare_first, &(passages_Query)NEAR(500, rare, phrase));
  passages_Page other =
      timed_search("a phrase near a rare word", &phrase_first, &(passages_Query)NEAR(500, phrase, rare));
  CHECK(one.passages.size > 0 && other.passages.size == one.passages.size);
  CHECK(phrase_first.reads <= 3 * rare_first.reads);
  passages_drop_Page(&one);
  passages_drop_Page(&other);
}

typedef struct {
  const passages_Page *whole;
  int64_t page_size, offset;
} Paging;

static void *check_pages(void *argument) {
  const Paging *paging = argument;
  View view = {.offset = paging->offset};
  passages_TokenOrNone token = from_the_start;
  size_t count = 0;
  do {
    passages_Page page = search(&view, &nested, paging->page_size, token);
    CHECK(count + page.passages.size <= paging->whole->passages.size);
    for (size_t i = 0; i < page.passages.size; i++) {
      check_same(&paging->whole->passages.data[count++], &page.passages.data[i], paging->offset);
    }
    token = page.next;
    passages_drop_Page(&page);
  } while (token.is_some);

  CHECK(count == paging->whole->passages.size);
  return NULL;
}

// The last thread's manual ends at the largest position that there is.
static void test_pages_on_several_threads(void) {
  passages_Page whole = timed_search("nested query", &(View){0}, &nested);
  CHECK(whole.passages.size > 1000);

  Paging pagings[] = {{&whole, 1, 0}, {&whole, 10, 0}, {&whole, 999, 1}, {&whole, 7, INT64_MAX - word_count}};
  pthread_t threads[4];
  for (int i = 0; i < 4; i++) CHECK(pthread_create(&threads[i], NULL, check_pages, &pagings[i]) == 0);
  for (int i = 0; i < 4; i++) CHECK(pthread_join(threads[i], NULL) == 0);
  passages_drop_Page(&whole);
}

static void test_each_read_failing(void) {
  View counted = {0};
  passages_Page page = search(&counted, &nested, 20, from_the_start);
  passages_drop_Page(&page);

  for (int64_t read = 1; read <= counted.reads; read++) {
    View view = {.failing_read = read};
    passages_PageOrProblem result = passages_search(&view, &nested, 20, from_the_start);
    CHECK(result.kind == passages_PageOrProblem_failed && result.failed == passages_Problem_unreadable);
    CHECK(view.open_cursors == 0);
  }
}

// ---- Excerpts ----

// About one word in 14 is this one, so it serves as the sentence mark.
enum { mark = 1 };

static passages_ExcerptPage excerpts(View *view, const passages_Query *query, int64_t reach, int64_t size,
                                     passages_TokenOrNone token) {
  passages_ExcerptPageOrProblem result = passages_search_excerpts(view, query, mark, reach, size, token);
  CHECK(result.kind == passages_ExcerptPageOrProblem_ok && view->open_cursors == 0);
  return result.ok;
}

static bool is_edge(int64_t at, const passages_Passage *passage) {
  bool is_own = passage->start / section_size <= at / section_size && at / section_size <= (passage->end - 1) / section_size;
  return text[at] == mark && (applicability_at(at) == passages_Applicability_applies || is_own);
}

// Steps from a passage's first or last word, and returns the last word that it's widened to.
static int64_t widen(const passages_Passage *passage, int step, int64_t reach) {
  int64_t last = step < 0 ? passage->start : passage->end - 1;
  for (int64_t at = last + step; reach > 0 && at >= 0 && at / task_size == passage->task; at += step) {
    if (applicability_at(at) == passages_Applicability_inapplicable) continue;
    if (is_edge(step < 0 ? at : last, passage)) break;
    last = at, reach--;
  }
  return last;
}

typedef struct {
  const passages_Query *query;
  const passages_Page *whole;
  int64_t reach, page_size, offset, reads;
} Excerpting;

// The excerpts have to hold the search's passages, and end where a scan from each of those does.
static void *check_excerpts(void *argument) {
  Excerpting *job = argument;
  View view = {.offset = job->offset};
  passages_TokenOrNone token = from_the_start;
  size_t count = 0;
  int64_t previous_end = 0;
  do {
    passages_ExcerptPage page = excerpts(&view, job->query, job->reach, job->page_size, token);
    for (size_t i = 0; i < page.excerpts.size; i++) {
      const passages_Excerpt *excerpt = &page.excerpts.data[i];
      int64_t first = INT64_MAX, last = -1;
      bool is_start_cut = false, is_end_cut = false;
      for (size_t j = 0; j < excerpt->passages.size; j++) {
        CHECK(count < job->whole->passages.size);
        const passages_Passage *passage = &job->whole->passages.data[count++];
        check_same(passage, &excerpt->passages.data[j], job->offset);
        int64_t back = widen(passage, -1, job->reach), ahead = widen(passage, 1, job->reach);
        first = back < first ? back : first, last = ahead > last ? ahead : last;
        is_start_cut |= widen(passage, -1, INT64_MAX) < excerpt->start - job->offset;
        is_end_cut |= widen(passage, 1, INT64_MAX) >= excerpt->end - job->offset;
      }
      CHECK(previous_end <= first && excerpt->start - job->offset == first && excerpt->end - job->offset == last + 1);
      CHECK(excerpt->is_start_cut == is_start_cut && excerpt->is_end_cut == is_end_cut);
      previous_end = last + 1;
    }
    token = page.next;
    passages_drop_ExcerptPage(&page);
  } while (token.is_some);

  CHECK(count == job->whole->passages.size);
  job->reads = view.reads;
  return NULL;
}

// The last thread's manual ends at the largest position that there is.
static void test_excerpts_on_several_threads(const passages_Query *query) {
  View view = {0};
  passages_Page whole = search(&view, query, INT64_MAX, from_the_start);
  Excerpting jobs[] = {{query, &whole, 10, INT64_MAX, 0, 0}, {query, &whole, 0, 99, 0, 0}, {query, &whole, 3, 10, 1, 0},
                       {query, &whole, INT64_MAX, 7, INT64_MAX - word_count, 0}};
  pthread_t threads[4];
  for (int i = 0; i < 4; i++) CHECK(pthread_create(&threads[i], NULL, check_excerpts, &jobs[i]) == 0);
  for (int i = 0; i < 4; i++) CHECK(pthread_join(threads[i], NULL) == 0);

  // Only a few marks are within 10 words of a passage.
  CHECK(jobs[0].reads <= view.reads + 5 * (int64_t)whole.passages.size);
  passages_drop_Page(&whole);
}

static void test_each_excerpt_read_failing(void) {
  View counted = {0};
  passages_ExcerptPage page = excerpts(&counted, &nested, 30, 20, from_the_start);
  passages_drop_ExcerptPage(&page);

  for (int64_t read = 1; read <= counted.reads; read++) {
    View view = {.failing_read = read};
    passages_ExcerptPageOrProblem result = passages_search_excerpts(&view, &nested, mark, 30, 20, from_the_start);
    CHECK(result.kind == passages_ExcerptPageOrProblem_failed && result.failed == passages_Problem_unreadable);
    CHECK(view.open_cursors == 0);
  }
}

// ---- Ranges ----

// Ranges of every size, with ends anywhere in a task, have to give the whole list's passages that are inside them.
static void test_ranges(const passages_Query *query, int64_t offset) {
  passages_Page whole = search(&(View){0}, query, INT64_MAX, from_the_start);
  for (int64_t size = word_count; size > 0; size /= 3) {
    int64_t start = (word_count - size) / 2, end = start + size;
    passages_Range range = {offset + start, offset + end};
    View view = {.offset = offset};
    passages_PageOrProblem found = passages_search_in_range(&view, query, &range, INT64_MAX, from_the_start);
    passages_ExcerptPageOrProblem shown =
        passages_search_excerpts_in_range(&view, query, &range, mark, INT64_MAX, INT64_MAX, from_the_start);
    CHECK(found.kind == passages_PageOrProblem_ok && shown.kind == passages_ExcerptPageOrProblem_ok);
    CHECK(view.open_cursors == 0 && view.reads <= 100 + size);

    size_t count = 0;
    for (size_t i = 0; i < whole.passages.size; i++) {
      if (whole.passages.data[i].start < start || whole.passages.data[i].end > end) continue;
      CHECK(count < found.ok.passages.size);
      check_same(&whole.passages.data[i], &found.ok.passages.data[count++], offset);
    }
    CHECK(count == found.ok.passages.size);

    for (size_t i = 0; i < shown.ok.excerpts.size; i++) {
      CHECK(range.start <= shown.ok.excerpts.data[i].start && shown.ok.excerpts.data[i].end <= range.end);
      count -= shown.ok.excerpts.data[i].passages.size;
    }
    CHECK(count == 0);
    passages_drop_Page(&found.ok);
    passages_drop_ExcerptPage(&shown.ok);
  }
  passages_drop_Page(&whole);
}

// ---- Stack ----

static void *check_deepest_query(void *unused) {
  static passages_Query levels[passages_max_query_depth + 1] = {WORD(4000)}, unwanted = WORD(4001);
  for (int i = 1; i <= passages_max_query_depth; i++) {
    passages_Exclusion exclusion = {{&levels[i - 1], 1, 0}, {&unwanted, 1, 0}, INT64_MAX};
    levels[i] = (passages_Query){.kind = passages_Query_without, .without = exclusion};
  }

  passages_Page page = search(&(View){0}, &levels[passages_max_query_depth - 1], 100, from_the_start);
  CHECK(page.passages.size == 100);
  passages_drop_Page(&page);

  passages_ExcerptPage widened = excerpts(&(View){0}, &levels[passages_max_query_depth - 1], 9, 100, from_the_start);
  CHECK(widened.excerpts.size == 100);
  passages_drop_ExcerptPage(&widened);

  // Here the nesting is on the unwanted side, and every level looks across its task's uncertain text.
  static passages_Query doubts[passages_max_query_depth] = {WORD(0)}, common = WORD(0);
  for (int i = 1; i < passages_max_query_depth; i++) {
    passages_Exclusion exclusion = {{&common, 1, 0}, {&doubts[i - 1], 1, 0}, INT64_MAX};
    doubts[i] = (passages_Query){.kind = passages_Query_without, .without = exclusion};
  }

  passages_Range range = {0, 10 * task_size};
  passages_PageOrProblem found =
      passages_search_in_range(&(View){0}, &doubts[passages_max_query_depth - 1], &range, INT64_MAX, from_the_start);
  CHECK(found.kind == passages_PageOrProblem_ok);
  passages_drop_Page(&found.ok);

  passages_PageOrProblem result = passages_search(&(View){0}, &levels[passages_max_query_depth], 1, from_the_start);
  CHECK(result.kind == passages_PageOrProblem_failed && result.failed == passages_Problem_query_too_deep);
  return unused;
}

// README.md quotes this size.
static void test_deepest_query_on_a_small_stack(void) {
  pthread_attr_t attributes;
  pthread_t thread;
  CHECK(pthread_attr_init(&attributes) == 0 && pthread_attr_setstacksize(&attributes, 256 << 10) == 0);
  CHECK(pthread_create(&thread, &attributes, check_deepest_query, NULL) == 0);
  CHECK(pthread_join(thread, NULL) == 0);
}

int main(void) {
  generate_manual();
  test_against_a_scan("two common words", 0, 1, 10, word_count / 4);
  test_against_a_scan("a common word and a rare one", 0, 4000, 10, 10000);
  test_against_a_scan("two words anywhere in a task", 300, 301, INT64_MAX, 200000);
  test_order_jumps("a phrase that ends in a rare word", &(passages_Query)PHRASE(0, 4000), 4000);
  test_order_jumps("a common word before a rare one", &(passages_Query)IN_ORDER(10, WORD(0), WORD(4000)), 4000);
  test_either_order_jumps();
  test_pages_on_several_threads();
  test_each_read_failing();
  test_excerpts_on_several_threads(&nested);
  test_excerpts_on_several_threads(&(passages_Query)NEAR(10, WORD(0), WORD(2)));
  test_excerpts_on_several_threads(&(passages_Query)NEAR(10, WORD(0), WORD(4000)));
  test_each_excerpt_read_failing();
  test_ranges(&nested, INT64_MAX - word_count);
  test_ranges(&(passages_Query)NEAR(10, WORD(0), WORD(2)), 0);
  test_deepest_query_on_a_small_stack();
}
