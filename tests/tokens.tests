// Where a token leads, and which requests take it.

import ../passages { search, search_excerpts, search_excerpts_in_range }
import ../problem { Problem }
import ../query { Query }
import ../range { whole_manual }
import ../token { Token }
import ../viewer { Viewer }
import ./builders { between, in_order, near, phrase, three_tasks, without, word }
import ./calls { excerpt_page, passage_page }
import ./fake_viewer { FakeViewer, manual, parse_manual, word_id }
import ./outlines { spans_of }

with Viewer = FakeViewer {}

test "a page has a token only if more passages follow" {
  Viewer.words = parse_manual("nut nut | x nut | x")
  first = search(manual(), word("nut"), 2, none)
  expect first.passages.map(passage => passage.start) == [0, 1]
  second = search(manual(), word("nut"), 1, first.next)
  expect second.passages.map(passage => passage.start) == [3] and second.next is none
}

test "an exclusion looks back past the start of its page" {
  Viewer.words = parse_manual("a x b x c c a")
  query = Query.any_of([word("a"), word("b"), without(word("c"), word("a"), 4)])
  first = search(manual(), query, 1, none)
  expect search(manual(), query, 9, first.next).passages.map(passage => passage.start) == [2, 6]
}

// A caller may have stored these, so their numbers mustn't change. Word 2 serves as the mark.
test "a stored token still works, however often it's used" {
  Viewer.words = parse_manual("1 2 1 2 1 2")
  Viewer.edition = 7
  (nut, range) = (Query.word(1), between(0, 6))
  stored = Token { position: 2, check: 972917683116750881 }
  expect passage_page(nut, 1).next == stored
  expect passage_page(nut, 1, none, range).next
    == Token { position: 2, check: 13093676232702178375 }
  expect search_excerpts(manual(), nut, 2, 9, 1, none).next
    == Token { position: 2, check: 16474760631564047978 }
  expect search_excerpts_in_range(manual(), nut, range, 2, 9, 1, none).next
    == Token { position: 2, check: 8287937733765890956 }

  for _ in 0..2 {
    page = passage_page(nut, 9, stored)
    expect spans_of(page.passages) == [(2, 3), (4, 5)] and page.next is none
  }
}

// ---- Stale tokens ----

test "a token is refused for another query or revision, or if it's damaged" {
  Viewer.words = parse_manual("a b a b")
  parts: List<Query> = [word("a"), word("b")]
  token = search(manual(), near(2, parts), 1, none).next else panic("there are three passages")
  for other in [near(3, parts), in_order(2, parts), near(2, [word("a")]), phrase("a b")] {
    expect search(manual(), other, 1, token) fails Problem.stale_token
  }

  damaged = Token { ..token, position: each(token.position + 1, -1) }
  expect search(manual(), near(2, parts), 1, damaged) fails Problem.stale_token
  expect search(manual(), near(2, parts), 1, token) succeeds
  Viewer.edition += 1
  expect search(manual(), near(2, parts), 1, token) fails Problem.stale_token
}

test "an excerpt's token is refused for another query or revision, or if it's damaged" {
  Viewer.words = parse_manual("nut a nut b. nut c.")
  token = excerpt_page(word("nut"), 1, 1).next else panic("there are two excerpts")
  expect excerpt_page(phrase("nut"), 1, 1, token) fails Problem.stale_token
  expect excerpt_page(word("nut"), 1, 1, Token { ..token, position: 2 }) fails Problem.stale_token
  Viewer.edition += 1
  expect excerpt_page(word("nut"), 1, 1, token) fails Problem.stale_token
}

test "an excerpt's token is refused with another reach or mark, and by the other call" {
  Viewer.words = parse_manual("nut a nut b. nut c.")
  nut = word("nut")
  token = excerpt_page(nut, 1, 1).next else panic("there are two excerpts")
  expect excerpt_page(nut, 9, 1, token) fails Problem.stale_token
  expect search_excerpts(manual(), nut, word_id("b"), 1, 1, token) fails Problem.stale_token
  expect search(manual(), nut, 1, token) fails Problem.stale_token
  expect excerpt_page(
    nut,
    1,
    1,
    search(manual(), nut, each(1, 2), none).next,
  ) fails Problem.stale_token
}

test "a token is refused with another range, or with none" {
  Viewer.words = parse_manual(three_tasks)
  nut = word("nut")
  token = passage_page(nut, 1, range: between(2, 6)).next else panic("there are two passages")
  expect passage_page(
    nut,
    1,
    token,
    range: each(between(2, 8), between(0, 6), between(4, 4)),
  ) fails Problem.stale_token
  expect search(manual(), nut, 1, token) fails Problem.stale_token
  expect search_excerpts(manual(), nut, 2, 6, 1, token) fails Problem.stale_token

  unranged = search(manual(), nut, 1, none).next
  expect passage_page(
    nut,
    1,
    unranged,
    range: each(between(2, 6), whole_manual),
  ) fails Problem.stale_token
}

test "an excerpt's token is refused with another range, with none, and by a search" {
  Viewer.words = parse_manual(three_tasks)
  nut = word("nut")
  token = excerpt_page(nut, 9, 1, range: between(2, 6)).next else panic("there are two excerpts")
  expect excerpt_page(
    nut,
    9,
    1,
    token,
    range: each(between(2, 8), between(0, 6)),
  ) fails Problem.stale_token
  expect excerpt_page(nut, 9, 1, token) fails Problem.stale_token
  expect passage_page(nut, 1, token, range: between(2, 6)) fails Problem.stale_token

  other = each(excerpt_page(nut, 9, 1).next, passage_page(nut, 1, range: between(2, 6)).next)
  expect excerpt_page(nut, 9, 1, other, range: between(2, 6)) fails Problem.stale_token
}
