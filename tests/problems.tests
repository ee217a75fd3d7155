// Bad requests, and a viewer that fails or answers badly.

import ../passages { search }
import ../problem { Problem }
import ../query { Query, max_query_depth }
import ../viewer { Cursor, Task, Viewer }
import ./builders { between, in_order, near, phrase, without, word }
import ./calls { excerpt_page, passage_page, search_all }
import ./fake_viewer { FakeCursor, FakeViewer, manual, parse_manual, sentence_mark, word_id }
import ./outlines { found, found_excerpts }

with Viewer = FakeViewer {}

type Nesting = choice | ordered | wanted | unwanted

table nested(query: Query, nesting: Nesting) -> Query {
  _ | :choice   => :any_of([query])
  _ | :ordered  => in_order(2, [query])
  _ | :wanted   => without(query, word("z"), 1)
  _ | :unwanted => without(word("a"), query, 1)
}

// ---- Requests ----

test "a bad query is refused before the viewer is asked anything" {
  empty = each(phrase(""), :any_of([]), near(1, []), in_order(1, []))
  expect search_all(near(5, [word("a"), empty])) fails Problem.empty_query
  expect search_all(near(each(0, Int.min_value()), [word("a")])) fails Problem.bad_max_words
  expect search_all(without(word("a"), empty, 0)) fails Problem.empty_query
  expect search_all(without(word("a"), word("b"), -1)) fails Problem.bad_margin
  expect Viewer.next_task never called
}

test "a page has to have room for a passage" {
  expect search(manual(), word("a"), each(0, -1), none) fails Problem.bad_page_size
}

test "a bad request for excerpts is refused before the viewer is asked anything" {
  expect excerpt_page(word("nut"), each(-1, Int.min_value()), 1) fails Problem.bad_reach
  expect excerpt_page(word("nut"), 1, 0) fails Problem.bad_page_size
  expect excerpt_page(phrase(""), 1, 1) fails Problem.empty_query
  expect Viewer.next_task never called
}

test "a bad range is refused before the viewer is asked anything" {
  part = each(between(-1, 4), between(5, 4), between(-1, -1), between(0, Int.min_value()))
  expect passage_page(word("nut"), range: part) fails Problem.bad_range
  expect Viewer.revision never called
}

test "a request with several faults is refused for its range, page size, reach, query or token" {
  Viewer.words = parse_manual("1 2 1 2 1 2")
  Viewer.edition = 7
  (empty, nut) = (phrase(""), Query.word(1))
  token = passage_page(nut, 1).next else panic("there are three passages")
  (range, page_size, query, problem) = each(
    (between(5, 4), 0, empty, Problem.bad_range),
    (between(0, 6), 0, empty, Problem.bad_page_size),
    (between(0, 6), 1, empty, Problem.empty_query),
    (between(0, 6), 1, nut, Problem.stale_token),
    (between(3, 3), 1, empty, Problem.empty_query),
    (between(3, 3), 1, nut, Problem.stale_token),
  )

  expect passage_page(query, page_size, token, range) fails failure and failure == problem
  expect excerpt_page(query, 9, page_size, token, range) fails failure and failure == problem
  expect excerpt_page(query, -1, page_size, token, range) fails failure
    and failure == if problem is :bad_range | :bad_page_size { problem } else { :bad_reach }
}

test "a query may be as deep as the limit, and no deeper" {
  var query = phrase("a b")
  for _ in 1..max_query_depth { query = near(2, [query]) }
  expect found("a b", query) == ["1@0 A B"]
  expect search_all(near(2, [query])) fails Problem.query_too_deep
}

test "each way of nesting a query counts as one level" {
  nesting = each(Nesting.all)
  var query = word("a")
  for _ in 1..max_query_depth { query = nested(query, nesting) }
  expect found("a", query) succeeds
  expect search_all(nested(query, nesting)) fails Problem.query_too_deep
}

// ---- The viewer ----

test "a task that overlaps the one before is an error" {
  Viewer.words = parse_manual("nut nut nut")
  Viewer.next_task.answer_next(:task(Task { id: 1, start: 0, end: 2 }))
  Viewer.next_task.answer_next(:task(Task { id: 2, start: 1, end: 3 }))
  expect search_all(word("nut")) fails Problem.bad_task
}

test "a task with no words is passed over" {
  Viewer.words = parse_manual("~ nut deleted | nut")
  Viewer.next_task.answer_next(:task(Task { id: 1, start: 2, end: 2 }))
  expect search_all(word("nut")).map(passage => (passage.task, passage.start)) == [(2, 2)]
}

test "a cursor that can't be opened is an error" {
  Viewer.open_cursor.answer_next(:unreadable)
  expect found("nut", word("nut")) fails Problem.unreadable
}

test "a cursor that fails or stops short is an error, and is still closed" {
  Viewer.words = parse_manual("~ x | torque limit")
  (answer, problem) = each(
    (Viewer.advance.unreadable, Problem.unreadable),
    (:at(0), :bad_position),
    (:at(-1), :bad_position),
  )

  Viewer.advance.answer_next(answer)
  expect search_all(phrase("torque limit")) fails failure and failure == problem
  expect Viewer.cursors.size == 1 and not Viewer.cursors[0].is_open
}

test "a mark's cursor that can't be opened is an error, and the others are closed" {
  // The query's cursor is opened first.
  Viewer.cursors = [FakeCursor { handle: Cursor(7), word: word_id("nut") }]
  Viewer.open_cursor.answer_next(:opened(Cursor(7)))
  Viewer.open_cursor.answer_next(:unreadable)
  expect found_excerpts("nut a.", word("nut"), 1) fails Problem.unreadable
  expect Viewer.open_cursor.calls[1].args.word == sentence_mark and not Viewer.cursors[0].is_open
}

test "a mark's cursor that fails or stops short is an error, and is still closed" {
  (answer, problem) =
    each((Viewer.advance.unreadable, Problem.unreadable), (:at(-1), :bad_position))

  // The query's cursor finds its passage, and looks for a smaller one, before a mark is read.
  Viewer.advance.answer_next(:at(0))
  Viewer.advance.answer_next(:no_more)
  Viewer.advance.answer_next(answer)
  expect found_excerpts("nut a.", word("nut"), 1) fails failure and failure == problem
  expect Viewer.cursors.map(cursor => (cursor.word, cursor.is_open))
    == [(word_id("nut"), false), (sentence_mark, false)]
}
