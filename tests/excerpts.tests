// How passages are widened, joined and cut.

import ../passages { ExcerptPage, search_excerpts }
import ../viewer { Viewer }
import ./builders { near, phrase, without, word }
import ./calls { excerpt_page }
import ./fake_viewer { FakeViewer, manual, word_id }
import ./outlines { found_excerpts, outline, outlines, spans_of }

with Viewer = FakeViewer {}

test "an excerpt is a passage's sentence, and is cut where the reach falls short" {
  text = "a b. do not tighten nut to limit 450 nm. c d."
  query = near(3, [word("nut"), word("limit")])
  [excerpt] =
    found_excerpts(text, query, each(3, Int.max_value())) else panic("there's one passage")
  expect outline(excerpt) == "2-10" and excerpt.task == 1
  expect spans_of(excerpt.passages) == [(5, 8)] and excerpt.highlights == [5, 7]
  expect outlines(text, query, 2) == ["~3-10"]
  expect outlines(text, query, 0) == ["~5-8~"]
  expect search_excerpts(manual(), query, word_id("z"), 9, 1, none).excerpts.map(outline)
    == ["0-12"]
}

test "an excerpt steps over inapplicable words and their marks, and stays in its task" {
  text = "a | [ b. ] nut limit [ 400 nm. ] 450 nm [ c ] | d."
  expect outlines(text, phrase("nut limit"), each(2, 9)) == ["2-8 [4-6]"]
  expect outlines(text, phrase("nut limit"), 1) == ["2-7~ [4-6]"]
}

test "an excerpt goes on past other uncertain sections' marks, and lists each section" {
  [excerpt] = found_excerpts(
    "nut limit ( 400 nm. ) ( 450 nm. ) lock it. e.",
    phrase("nut limit"),
    9,
  ) else panic("there's one passage")
  expect outline(excerpt) == "0-8 (2-4) (4-6)?" and not excerpt.passages[0].is_uncertain
}

test "an excerpt stops at the marks in its passage's own uncertain section" {
  expect outlines("a. ( b. nut limit 430. c. ) d.", phrase("nut limit"), 9) == ["2-5 (2-5)?"]
}

test "a flagged passage flags its excerpt" {
  expect outlines("nut. ( nose )", without(word("nut"), word("nose"), 1), 9) == ["0-1?"]
}

test "an end is cut if any passage's sentence goes on, though the nearest one's doesn't" {
  expect outlines("nut ( nut. a ) b.", word("nut"), 1) == ["0-2~ (1-2)?"]
}

// ---- Joining ----

test "widened passages that share a word are one excerpt, and those that touch are two" {
  reach = each(1, 9)
  excerpts = found_excerpts("nut a nut b. nut c.", word("nut"), reach)
  expect excerpts.map(outline) == ["0-4", "4-6"]
  expect spans_of(excerpts[0].passages) == [(0, 1), (2, 3)] and excerpts[0].highlights == [0, 2]

  first = excerpt_page(word("nut"), reach, 1)
  second = excerpt_page(word("nut"), reach, 1, first.next)
  expect first.excerpts == excerpts[..1] and first.next is not none
  expect second.excerpts == excerpts[1..] and second.next is none
}

test "overlapping passages are one excerpt, which has each highlight once" {
  [excerpt] = found_excerpts("a. nut limit nut. b.", near(2, [word("nut"), word("limit")]), 0)
    else panic("the passages overlap")
  expect outline(excerpt) == "1-4"
  expect spans_of(excerpt.passages) == [(1, 3), (2, 4)] and excerpt.highlights == [1, 2, 3]
}

test "a later passage may join excerpts that were apart, even in pages of one" {
  text = "a. ( nut b. nut c. ) nut d."
  whole = found_excerpts(text, word("nut"), 9)
  expect whole.map(outline) == ["1-7 (1-5)?"] and whole[0].passages.size == 3
  expect excerpt_page(word("nut"), 9, 1) == ExcerptPage { excerpts: whole, next: none }

  short = found_excerpts(text, word("nut"), 1)
  expect short.map(outline) == ["1-3 (1-3)?", "~3-7 (3-5)?"] and short[1].passages.size == 2
}
