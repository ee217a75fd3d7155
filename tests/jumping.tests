// How little a search reads. These tests count its calls to the viewer.

import ../passages { search_excerpts_in_range }
import ../query { max_query_depth }
import ../viewer { Viewer }
import ./builders { between, in_order, near, phrase, without, word }
import ./calls { excerpt_page, passage_page }
import ./fake_viewer { FakeViewer, manual, parse_manual, sentence_mark }
import ./outlines { found, found_excerpts, outline, outlines }

with Viewer = FakeViewer {}

// ---- Over tasks ----

test "tasks that lack one of the words are jumped over" {
  filler = "limit | ".repeat(100)
  expect found("{filler} torque limit | {filler}", phrase("torque limit"))
    == ["101@100 TORQUE LIMIT"]
  expect Viewer.next_task.calls.size == 2 and Viewer.advance.calls.size == 4
}

test "tasks that lack a rare word are jumped over, even if a part before it never matches there" {
  common = each(phrase("torque limit"), without(word("torque"), word("x"), 1))
  query = each(near(9, [common, word("nut")]), in_order(9, [common, word("nut")]))
  filler = "torque x limit | ".repeat(100)
  expect found("{filler} torque limit nut", query).size == 1
  expect Viewer.next_task.calls.size == 2
}

test "tasks that lack a word are jumped over, even if each is an inapplicable section" {
  expect found("{"[ x ] | ".repeat(100)} nut", word("nut")) == ["101@100 NUT"]
  expect Viewer.next_task.calls.size == 2
}

test "inapplicable text is jumped over" {
  expect found("[ {"nut | ".repeat(100)} ] nut", word("nut")) == ["101@100 NUT"]
  expect Viewer.next_task.calls.size == 2 and Viewer.advance.calls.size == 3
}

test "the sections of a task that starts after the range aren't read" {
  Viewer.words = parse_manual("nut ~ x x | nut")
  expect passage_page(word("nut"), range: between(1, each(2, 3))).passages == []
  expect Viewer.section_at never called
}

// ---- Inside a task ----

test "a common word is skipped to where a rare one is" {
  expect found("{"a ".repeat(200)} b", near(2, [word("a"), word("b")])) == ["1@199 A B"]
  expect Viewer.advance.calls.size == 4
}

test "inside one task, every kind of query skips a common word to where a rare one is" {
  (common, rare) = (word("a"), word("b"))
  (query, reads) = each(
    (phrase("a b"), 4),
    (in_order(2, [common, rare]), 4),
    (in_order(2, [:any_of([common, word("z")]), rare]), 5),
    (near(2, [phrase("a b"), common]), 6),
    (without(phrase("a b"), phrase("z a"), 5), 5),
  )

  count = each(10, 300)
  expect found("{"a ".repeat(count)} b", query) == ["1@{count - 1} A B"]
  expect Viewer.advance.calls.size == reads
}

test "inside one task, a phrase or an order skips the common word that follows a rare one" {
  query = each(phrase("b a"), in_order(2, [word("b"), word("a")]))
  filler = "a ".repeat(200)
  expect found("{filler} b {filler}", query) == ["1@200 B A"]
  expect Viewer.advance.calls.size == 3
}

test "a word's places in an inapplicable section aren't visited one by one" {
  filler = "nut limit ".repeat(each(2, 200))
  (query, reads) = each(
    (phrase("nut limit"), 5),
    (near(2, [word("nut"), word("limit")]), 5),
    (without(word("nut"), phrase("limit limit"), 9), 6),
  )

  expect found("nut [ {filler} ] limit", query).size == 1
  expect Viewer.advance.calls.size == reads
}

// ---- Exclusions ----

test "an unwanted word is only read beside a wanted one" {
  filler = "nose ".repeat(200)
  expect found("{filler} x nut x {filler}", without(word("nut"), word("nose"), 1)) == ["1@201 NUT"]
  expect Viewer.advance.calls.size == 3
}

test "the matches in an unwanted one's margin are jumped over" {
  text = "nose {"nut ".repeat(200)}"
  expect found(text, without(word("nut"), word("nose"), 199)) == ["1@200 NUT"]
  expect Viewer.advance.calls.size == 5
}

test "the matches in an unwanted one's margin are jumped over, across uncertain sections" {
  text = "nose {"nut ( nut ) ".repeat(100)}"
  expect found(text, without(word("nut"), word("nose"), 199)) == ["1@200 NUT?"]
  expect Viewer.advance.calls.size == 5
}

test "an uncertain section's unwanted matches aren't visited one by one" {
  filler = "nose ".repeat(each(20, 200))
  (text, margin, size, reads) = each(
    ("( {filler} ) nose nut", 999, 0, 4),
    ("nut ( {filler} ) nose", 999, 0, 4),
    ("nut ( {filler} ) x", 999, 1, 7),
    ("nut ( {filler} ) x", 15, 1, 6),
  )

  expect found(text, without(word("nut"), word("nose"), margin)).size == size
  expect Viewer.advance.calls.size == reads
}

test "exclusions nested to the limit beside uncertain text take a few cursors for each level" {
  var query = word("a")
  for _ in 1..max_query_depth { query = without(word("a"), query, 9) }
  expect found("a ( a ) a ( a ) a", query) succeeds
  expect Viewer.cursors.size <= 3 * max_query_depth
}

// ---- Excerpts ----

test "the marks of tasks that have no passage aren't read, whatever the reach" {
  filler = "limit. a. nut. b. | ".repeat(each(2, 50))
  expect found_excerpts(
    "{filler} a. nut limit b. | {filler}",
    phrase("nut limit"),
    Int.max_value(),
  ).size == 1
  cursor =
    Viewer.cursors.first_where(cursor => cursor.word == sentence_mark) else panic("a mark was read")
  expect Viewer.advance.calls.count(call => call.args.cursor == cursor.handle) == 2
}

test "excerpts jump over tasks and inside them" {
  (tasks, sentences) = ("limit. | ".repeat(100), "limit. ".repeat(100))
  text = "{tasks} {sentences} nut limit. {sentences} | {tasks}"
  expect outlines(text, phrase("nut limit"), 2) == ["200-202"]
  expect Viewer.next_task.calls.size == 2 and Viewer.advance.calls.size == 8
}

test "a page of excerpts stops once no later passage can join it" {
  (sentence, reach) = each(("nut a. ", Int.max_value()), ("nut a b ", 1), ("( nut a b. ) ", 1))
  Viewer.words = parse_manual(sentence.repeat(100))
  expect excerpt_page(word("nut"), reach, 2).excerpts.size == 2
  expect Viewer.advance.calls.size <= 8
}

test "marks are read only in the range, and at the word before it" {
  filler = "( x. ) ".repeat(100)
  Viewer.words = parse_manual("{filler} a. nut b {filler}")
  page = search_excerpts_in_range(
    manual(),
    word("nut"),
    between(101, 103),
    sentence_mark,
    Int.max_value(),
    1,
    none,
  )
  expect page.excerpts.map(outline) == ["101-103~"]
  expect Viewer.advance.calls.all(call => 100 <= call.args.target <= 103)
}
