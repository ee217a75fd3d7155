// What a search of part of a manual gives.

import ../passages { ExcerptPage, Page }
import ../problem { Problem }
import ../viewer { Viewer }
import ./builders { between, near, phrase, three_tasks, without, word }
import ./calls { excerpt_page, excerpts_in_pages, passage_page, passages_in_pages, search_all }
import ./fake_viewer { FakeViewer, manual, parse_manual }
import ./outlines { found_excerpts, outline, outlines_in, spans_of }

with Viewer = FakeViewer {}

test "a range gives its own passages, and a token only if more follow inside it" {
  Viewer.words = parse_manual(three_tasks)
  whole = passage_page(word("nut"), range: between(2, 6))
  expect spans_of(whole.passages) == [(2, 3), (4, 5)] and whole.next is none

  first = passage_page(word("nut"), 1, range: between(2, 6))
  second = passage_page(word("nut"), 1, first.next, range: between(2, 6))
  expect first.passages == whole.passages[..1] and first.next is not none
  expect second.passages == whole.passages[1..] and second.next is none
}

test "a passage has to be wholly inside the range" {
  Viewer.words = parse_manual("nut a limit b nut c limit")
  query = near(3, [word("nut"), word("limit")])
  whole = passage_page(query, range: between(0, Int.max_value()))
  expect spans_of(whole.passages) == [(0, 3), (2, 5), (4, 7)]
    and whole.passages == search_all(query)

  part = passage_page(query, 1, range: each(between(1, 6), between(2, 5)))
  expect spans_of(part.passages) == [(2, 5)] and part.next is none
  expect passage_page(query, range: between(3, 6)) == Page { passages: [], next: none }
}

test "text outside the range still excludes a passage, or flags it" {
  query = without(word("nut"), word("nose"), 1)
  Viewer.words = parse_manual(each("nose nut x", "x nut nose"))
  expect passage_page(query, range: between(1, 2)).passages == []
  Viewer.words = parse_manual(each("( nose ) nut x", "x nut ( x ) x x nose"))
  expect passage_page(query, range: between(1, 2)).passages.map(passage => passage.is_uncertain)
    == [true]
}

test "a range that's empty or past the manual's end has no passages" {
  Viewer.words = parse_manual(three_tasks)
  part = each(between(4, 4), between(50, 60), between(Int.max_value(), Int.max_value()))
  expect passage_page(word("nut"), range: part) == Page { passages: [], next: none }
}

// ---- Excerpts ----

test "a range gives its own excerpts, and a token only if more follow inside it" {
  Viewer.words = parse_manual(three_tasks)
  whole = excerpt_page(word("nut"), 9, range: between(2, 6))
  expect whole.excerpts.map(outline) == ["2-4", "4-6"] and whole.next is none

  first = excerpt_page(word("nut"), 9, 1, range: between(2, 6))
  second = excerpt_page(word("nut"), 9, 1, first.next, range: between(2, 6))
  expect first.excerpts == whole.excerpts[..1] and first.next is not none
  expect second.excerpts == whole.excerpts[1..] and second.next is none
}

test "a range's excerpts list their inapplicable and uncertain words" {
  text = "a. nut [ 400 ] limit 450. ( nut limit 430. ) | nut limit."
  expect outlines_in(text, phrase("nut limit"), between(1, 8)) == ["1-5 [2-3]", "5-8 (5-8)?"]
}

test "a passage that's partly outside the range adds nothing to an excerpt" {
  query = near(4, [word("nut"), word("limit")])
  [whole] =
    found_excerpts("nut a. b limit c. d nut e.", query, 9) else panic("the passages overlap")
  expect outline(whole) == "0-8" and whole.passages.size == 2

  [front] = excerpt_page(query, 9, range: between(0, 5)).excerpts else panic("there's one passage")
  expect outline(front) == "0-5"
    and spans_of(front.passages) == [(0, 4)]
    and front.highlights == [0, 3]
  [back] = excerpt_page(query, 9, range: between(2, 8)).excerpts else panic("there's one passage")
  expect outline(back) == "2-8" and spans_of(back.passages) == [(3, 7)]
}

test "an excerpt is cut where the range ends inside its sentence" {
  text = "a. do not tighten nut when hot. b."
  expect outlines_in(text, word("nut"), between(3, 7)) == ["~3-7"]
  expect outlines_in(text, word("nut"), between(1, 5)) == ["1-5~"]
  expect outlines_in(text, word("nut"), between(1, 7)) == ["1-7"]
  expect outlines_in("( a. ) nut ( b. ) c.", word("nut"), between(1, 3)) == ["~1-3~ (2-3)?"]
}

test "inapplicable words at a range's ends aren't shown, and don't hide a sentence's edge" {
  part = between(each(1..=3), each(5..=7))
  expect outlines_in("a. [ x x ] nut b [ x x ] | c", word("nut"), part) == ["3-5"]
  expect outlines_in("a [ x x. ] nut b [ x. x ] c", word("nut"), part) == ["~3-5~"]
}

test "a range that's empty or past the manual's end has no excerpts, and a bad one is refused" {
  Viewer.words = parse_manual(three_tasks)
  expect excerpt_page(word("nut"), 9, range: each(between(4, 4), between(50, 60)))
    == ExcerptPage { excerpts: [], next: none }
  expect excerpt_page(
    word("nut"),
    9,
    range: each(between(-1, 4), between(5, 4)),
  ) fails Problem.bad_range
}

test "an exclusion among uncertain sections gives the same flags in pages and in a range" {
  Viewer.words = parse_manual("nut ( nose ) ( nut ) ( nut nose ) x")
  (query, range) = (without(word("nut"), word("nose"), 9), between(1, 4))
  passages = passages_in_pages(query, none, _ => 1)
  expect spans_of(passages) == [(0, 1), (2, 3)] and passages.all(passage => passage.is_uncertain)
  expect passage_page(query, 1, none, range) == Page { passages: passages[1..], next: none }

  [whole] = excerpts_in_pages(query, 1, none, _ => 1) else panic("the passages are joined")
  expect outline(whole) == "0-4~ (1-2) (2-3) (3-4)?" and whole.highlights == [0, 2]
  [part] = excerpts_in_pages(query, 1, range, _ => 1) else panic("there's one passage")
  expect outline(part) == "~1-4~ (1-2) (2-3) (3-4)?" and part.highlights == [2]
}
