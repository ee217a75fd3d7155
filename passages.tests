import ./query { Exclusion, max_query_depth }
import ./tests/builders { in_order, near, phrase, range, without, word }
import ./tests/calls { all_excerpts, excerpt_page, passage_page, search_all }
import ./tests/fake_viewer { FakeCursor, FakeViewer, manual, parse_manual, sentence_mark, word_id }
import ./viewer { Cursor, Task, Viewer }

with Viewer = FakeViewer {}

// Searches a manual, and writes each passage as its task, its start and its words. Highlights are
// in capitals, each range to leave out is in brackets, and an uncertain passage ends with a
// question mark.
fn found(text: Str, query: Query) -> List<Text> {
  words = parse_manual(text)
  Viewer.words = words
  search_all(query).map(passage => {
    var shown = words.map(word => word.text)
    for at in passage.highlights { shown[at] = shown[at].upper_ascii() }
    for range in passage.left_out {
      shown[range.start].insert(0, "[")
      shown[range.end - 1].add("]")
    }

    flag = if passage.is_uncertain { "?" } else { "" }
    "{passage.task}@{passage.start} {shown[passage.start..passage.end].join(" ")}{flag}"
  })
}

test "a word is found wherever it's in a task" {
  expect found("nut bolt ~ nut | nut", word("nut")) == ["1@0 NUT", "2@3 NUT"]
  expect found(each("", "bolt"), word("nut")) == []
}

test "a phrase needs its words together and in order" {
  expect found("limit torque torque limit torque the limit", phrase("torque limit"))
    == ["1@2 TORQUE LIMIT"]
}

test "a phrase may repeat a word, and its matches may overlap" {
  expect found("a a a b a", phrase("a a")) == ["1@0 A A", "1@1 A A"]
}

test "a phrase doesn't cross from one task into another" {
  expect found("torque | limit torque limit", phrase("torque limit")) == ["2@2 TORQUE LIMIT"]
}

test "a phrase doesn't use inapplicable text" {
  expect found(each("[ torque limit ]", "torque [ limit ]"), phrase("torque limit")) == []
}

test "a phrase steps over inapplicable text, and touching sections are left out as one" {
  expect found("torque [ a ] [ b ] limit [ c ] value", phrase("torque limit value"))
    == ["1@0 TORQUE [a b] LIMIT [c] VALUE"]
}

test "another aircraft's paragraph doesn't hide mine" {
  text = "install axle nut [ torque limit 400 ] torque limit 450"
  parts: List<Query> = [phrase("axle nut"), phrase("torque limit")]
  expect found(text, near(4, parts)) == ["1@1 AXLE NUT [torque limit 400] TORQUE LIMIT"]
  expect found(text, near(3, parts)) == []
}

test "uncertain words are counted, and aren't left out" {
  (text, parts) = ("nut ( a b ) [ c ] limit", [word("nut"), word("limit")])
  expect found(text, near(4, parts)) == ["1@0 NUT a b [c] LIMIT?"]
  expect found(text, near(3, parts)) == []
}

test "overlapping passages each leave out their own ranges, whole or in pages" {
  query = near(2, [word("nut"), word("limit")])
  expect found("nut [ nut limit ] limit [ a ] nut", query)
    == ["1@0 NUT [nut limit] LIMIT", "1@3 LIMIT [a] NUT"]
  first = search(manual(), query, 1, none)
  second = search(manual(), query, 1, first.next)
  expect first.passages + second.passages == search_all(query) and second.next is none
}

test "a word's places in an inapplicable section aren't visited one by one" {
  filler = "nut limit ".repeat(each(2, 200))
  (query, reads) = each(
    (phrase("nut limit"), 5),
    (near(2, [word("nut"), word("limit")]), 5),
    (without(word("nut"), phrase("limit limit"), 9), 6),
  )

  expect found("nut [ {filler} ] limit", query).size == 1
  expect Viewer.advance.calls.size == reads
}

test "another aircraft's words don't shield a passage from an exclusion" {
  text = each("nose [ a b ] nut", "nut [ a b ] nose")
  query = without(word("nut"), word("nose"), 1)
  expect found(text, query) == []
  expect found("[ nose ] nut", query) == ["1@1 NUT"]
  expect found("nose a [ b ] nut", query) == ["1@3 NUT"]
}

test "a passage with uncertain text is flagged" {
  expect found("torque ( limit ) torque limit ( x )", phrase("torque limit"))
    == ["1@0 TORQUE LIMIT?", "1@2 TORQUE LIMIT"]
}

test "tasks that lack one of the words are jumped over" {
  filler = "limit | ".repeat(100)
  expect found("{filler} torque limit | {filler}", phrase("torque limit"))
    == ["101@100 TORQUE LIMIT"]
  expect Viewer.next_task.calls.size == 2 and Viewer.advance.calls.size == 4
}

test "tasks that lack a rare word are jumped over, even if a part before it never matches there" {
  common = each(phrase("torque limit"), without(word("torque"), word("x"), 1))
  query = each(near(9, [common, word("nut")]), in_order(9, [common, word("nut")]))
  filler = "torque x limit | ".repeat(100)
  expect found("{filler} torque limit nut", query).size == 1
  expect Viewer.next_task.calls.size == 2
}

test "tasks that lack a word are jumped over, even if each is an inapplicable section" {
  expect found("{"[ x ] | ".repeat(100)} nut", word("nut")) == ["101@100 NUT"]
  expect Viewer.next_task.calls.size == 2
}

test "inapplicable text is jumped over" {
  expect found("[ {"nut | ".repeat(100)} ] nut", word("nut")) == ["101@100 NUT"]
  expect Viewer.next_task.calls.size == 2 and Viewer.advance.calls.size == 3
}

test "a cursor that fails or stops short is an error, and is still closed" {
  Viewer.words = parse_manual("~ x | torque limit")
  (answer, problem) = each(
    (Viewer.advance.unreadable, Problem.unreadable),
    (:at(0), :bad_position),
    (:at(-1), :bad_position),
  )

  Viewer.advance.answer_next(answer)
  expect search_all(phrase("torque limit")) fails failure and failure == problem
  expect Viewer.cursors.size == 1 and not Viewer.cursors[0].is_open
}

test "a task that overlaps the one before is an error" {
  Viewer.words = parse_manual("nut nut nut")
  Viewer.next_task.answer_next(:task(Task { id: 1, start: 0, end: 2 }))
  Viewer.next_task.answer_next(:task(Task { id: 2, start: 1, end: 3 }))
  expect search_all(word("nut")) fails Problem.bad_task
}

test "a task with no words is passed over" {
  Viewer.words = parse_manual("~ nut deleted | nut")
  Viewer.next_task.answer_next(:task(Task { id: 1, start: 2, end: 2 }))
  expect search_all(word("nut")).map(passage => (passage.task, passage.start)) == [(2, 2)]
}

test "a cursor that can't be opened is an error" {
  Viewer.open_cursor.answer_next(:unreadable)
  expect found("nut", word("nut")) fails Problem.unreadable
}

test "a part name is found near a phrase, on either side of it" {
  query = near(5, [phrase("axle nut"), phrase("torque limit")])
  expect found("the axle nut has torque limit 40 | torque limit of axle nut", query)
    == ["1@1 AXLE NUT has TORQUE LIMIT", "2@7 TORQUE LIMIT of AXLE NUT"]
  expect found("axle nut has a torque limit", query) == []
}

test "only the tightest passages are returned" {
  expect found("a a x b b a", near(Int.max_value(), [word("a"), word("b")]))
    == ["1@1 A x B", "1@4 B A"]
}

test "nearness stops at a task's end" {
  text = each("a | b", "a [ x | y ] b", "a ~ x | b")
  expect found(text, near(9, [word("a"), word("b")])) == []
}

test "uncertain text between the highlights flags a passage" {
  expect found("a ( x ) b", near(9, [word("a"), word("b")])) == ["1@0 A x B?"]
}

test "parts that are near may share a word, but parts in order may not" {
  expect found("a x a", near(3, [word("a"), word("a")])) == ["1@0 A", "1@2 A"]
  expect found("a x a", in_order(3, [word("a"), word("a")])) == ["1@0 A x A"]
}

test "parts in order can't change places" {
  expect found("b a a x b", in_order(9, [word("a"), word("b")])) == ["1@2 A x B"]
}

test "a choice that contains another choice's match isn't returned" {
  query = Query.any_of([phrase("main gear door"), word("gear"), word("mlg")])
  expect found("main gear door mlg", query) == ["1@1 GEAR", "1@3 MLG"]
}

test "only the choice that was used is highlighted" {
  query = in_order(9, [word("a"), :any_of([word("y"), word("x")]), word("b")])
  expect found("a x y b", query) == ["1@0 A X y B"]
}

test "of two choices that end together, the first listed is highlighted" {
  (long, short) = (phrase("x y"), word("y"))
  expect found("a x y b", in_order(9, [word("a"), :any_of([long, short]), word("b")]))
    == ["1@0 A X Y B"]
  expect found("a x y b", in_order(9, [word("a"), :any_of([short, long]), word("b")]))
    == ["1@0 A x Y B"]
}

test "of two choices that match the same range, the first listed is highlighted" {
  (ends, whole) = (near(3, [word("a"), word("b")]), phrase("a x b"))
  (wanted, shown) = each(([ends, whole], "1@0 A x B"), ([whole, ends], "1@0 A X B"))
  expect found("a x b", :any_of(wanted)) == [shown]
  expect found("a x b", :without(Exclusion { wanted, unwanted: [word("z")], margin: 0 })) == [shown]
}

test "a common word is skipped to where a rare one is" {
  expect found("{"a ".repeat(200)} b", near(2, [word("a"), word("b")])) == ["1@199 A B"]
  expect Viewer.advance.calls.size == 4
}

test "inside one task, every kind of query skips a common word to where a rare one is" {
  (common, rare) = (word("a"), word("b"))
  (query, reads) = each(
    (phrase("a b"), 4),
    (in_order(2, [common, rare]), 4),
    (in_order(2, [:any_of([common, word("z")]), rare]), 5),
    (near(2, [phrase("a b"), common]), 6),
    (without(phrase("a b"), phrase("z a"), 5), 5),
  )

  count = each(10, 300)
  expect found("{"a ".repeat(count)} b", query) == ["1@{count - 1} A B"]
  expect Viewer.advance.calls.size == reads
}

test "inside one task, a phrase or an order skips the common word that follows a rare one" {
  query = each(phrase("b a"), in_order(2, [word("b"), word("a")]))
  filler = "a ".repeat(200)
  expect found("{filler} b {filler}", query) == ["1@200 B A"]
  expect Viewer.advance.calls.size == 3
}

test "an unwanted word is only read beside a wanted one" {
  filler = "nose ".repeat(200)
  expect found("{filler} x nut x {filler}", without(word("nut"), word("nose"), 1)) == ["1@201 NUT"]
  expect Viewer.advance.calls.size == 3
}

test "a passage is excluded by an unwanted match inside it" {
  query = without(near(9, [word("nut"), word("torque")]), word("nose"), 0)
  expect found("nut nose torque | nose nut x torque nose", query) == ["2@4 NUT x TORQUE"]
}

test "an unwanted match has to be wholly inside the margins" {
  text = "nose landing gear and main landing gear"
  query = without(word("gear"), phrase("nose landing gear"), 2)
  expect found(text, query) == ["1@6 GEAR"]
  expect found(text, without(word("gear"), phrase("nose landing gear"), 1)).size == 2
}

test "another task and inapplicable text exclude nothing" {
  text = each("nose | nut", "nut | nose", "[ nose ] nut", "nut [ nose ]", "nose [ x | y ] nut")
  [passage] = found(text, without(word("nut"), word("nose"), Int.max_value()))
    else panic("the passage was excluded")
  expect passage.ends_with("NUT")
}

test "a passage that uncertain text would exclude is kept and flagged" {
  query = without(word("nut"), word("nose"), 3)
  expect found("( nose ) nut | nut ( x ) nose | nut x ( nose )", query) == ["1@1 NUT?", "3@5 NUT?"]
  expect found("( x ) nut", query) == ["1@1 NUT"]

  // Whenever these nuts apply, so does what excludes them.
  expect found(each("( nose nut )", "nose ( nut )"), query) == []
}

test "an unwanted match excludes a passage across uncertain text, in all four calls" {
  nose = word("nose")
  (text, unwanted, margin, nut_at) = each(
    ("nose ( a ) nut", nose, 2, 2),
    ("nut ( a ) nose", nose, 2, 0),
    ("nose ( nose ) nut", nose, 2, 2),
    ("nut ( nose ) nose", nose, 2, 0),
    ("nose ( a ) ( nut )", nose, 2, 2),
    ("nose ( a ) [ b ] ( c ) nut", nose, 3, 4),
    ("nose wheel ( a ) nut", phrase("nose wheel"), 3, 3),
  )

  query = without(word("nut"), unwanted, margin)
  expect found(text, query) == []
  expect outlines(text, query, 9) == []
  expect page_in(query, range(nut_at, nut_at + 1)).passages == []
  expect outlines_in(text, query, range(nut_at, nut_at + 1)) == []
}

test "uncertain text counts toward a margin, and an unwanted match that has some only flags" {
  (nut, nose) = (word("nut"), word("nose"))
  expect found("nose ( a ) nut", without(nut, nose, 1)) == ["1@2 NUT?"]
  expect found("( nose ) a nut", without(nut, nose, 9)) == ["1@2 NUT?"]
  expect found("nose | ( a ) nut", without(nut, nose, 9)) == ["2@2 NUT"]
  expect found("nose ( a ) wheel nut", without(nut, near(3, [nose, word("wheel")]), 9))
    == ["1@3 NUT?"]
}

test "a nested exclusion also reaches across uncertain text" {
  query = Query.any_of([phrase("axle nut"), without(word("nut"), word("nose"), 5)])
  expect found("nose ( a ) axle nut", query) == ["1@2 AXLE NUT"]
}

test "an unwanted match that one passage looked past still excludes a later one in its section" {
  (nut, nose) = (word("nut"), word("nose"))
  expect found("nut ( nose nut ) x", without(nut, nose, 9)) == ["1@0 NUT?"]
  expect found("nut ( nose ) ( nut ) ( nut nose ) x", without(nut, nose, 9))
    == ["1@0 NUT?", "1@2 NUT?"]

  // Only the second nose is near enough to the second nut.
  unwanted = near(9, [nose, word("wheel")])
  expect found("nose x nose nut ( wheel nut ) x", without(nut, unwanted, 3)) == ["1@3 NUT?"]
}

test "an uncertain section's unwanted matches aren't visited one by one" {
  filler = "nose ".repeat(each(20, 200))
  (text, margin, size, reads) = each(
    ("( {filler} ) nose nut", 999, 0, 4),
    ("nut ( {filler} ) nose", 999, 0, 4),
    ("nut ( {filler} ) x", 999, 1, 7),
    ("nut ( {filler} ) x", 15, 1, 6),
  )

  expect found(text, without(word("nut"), word("nose"), margin)).size == size
  expect Viewer.advance.calls.size == reads
}

test "the matches in an unwanted one's margin are jumped over, across uncertain sections" {
  text = "nose {"nut ( nut ) ".repeat(100)}"
  expect found(text, without(word("nut"), word("nose"), 199)) == ["1@200 NUT?"]
  expect Viewer.advance.calls.size == 5
}

test "exclusions nested to the limit beside uncertain text take a few cursors for each level" {
  var query = word("a")
  for _ in 1..max_query_depth { query = without(word("a"), query, 9) }
  expect found("a ( a ) a ( a ) a", query) succeeds
  expect Viewer.cursors.size <= 3 * max_query_depth
}

test "a passage is flagged if it could be excluded once uncertain text is gone" {
  expect found("nose ( a b ) nut", without(word("nut"), word("nose"), 1)) == ["1@3 NUT?"]
  expect found("nut ( a b ) nose", without(word("nut"), word("nose"), 1)) == ["1@0 NUT?"]
  expect found("nose ( a ) wheel nut", without(word("nut"), phrase("nose wheel"), 2))
    == ["1@3 NUT?"]
}

test "that flag needs uncertain text in a margin, and an unwanted word that's in the task" {
  expect found("[ nose ] ( a b ) nut", without(word("nut"), word("nose"), 9)) == ["1@3 NUT"]
  expect found("nose | ( a b ) nut | nose", without(word("nut"), word("nose"), 9)) == ["2@3 NUT"]
  expect found("nose ( a ) b nut", without(word("nut"), word("nose"), 1)) == ["1@3 NUT"]
}

test "a match that needs uncertain text to be gone isn't given" {
  expect found("torque ( a ) limit", phrase("torque limit")) == []
  expect found(
    "nut ( nose ) limit",
    without(near(9, [word("nut"), word("limit")]), word("nose"), 0),
  ) == []
  expect found(
    "not ( a b ) nose nut",
    without(word("nut"), without(word("nose"), word("not"), 1), 1),
  ) == []
}

test "uncertain text beside an exclusion that's three deep can flag the passage" {
  var query = word("d")
  for wanted in ["c", "b", "a"] { query = without(word(wanted), query, 1) }
  expect found("d ( x ) c b a", query) == ["1@4 A?"]
}

test "an uncertain section doesn't exclude a passage in the one beside it" {
  query = without(word("nut"), word("nose"), 3)
  expect found("( nose ) ( nut ) | ( nut ) ( nose )", query) == ["1@1 NUT?", "2@2 NUT?"]
}

test "an exclusion deep in a query can flag the passage" {
  inner = Query.any_of([word("bolt"), without(word("nut"), word("nose"), 1)])
  expect found("( nose ) nut torque", near(2, [word("torque"), inner])) == ["1@1 NUT TORQUE?"]
}

test "an unwanted match that's itself in doubt doesn't exclude" {
  query = without(word("nut"), without(word("nose"), word("not"), 1), 1)
  expect found("( not ) nose nut", query) == ["1@2 NUT?"]
  expect found("not nose nut | nose nut", query) == ["1@2 NUT"]
}

test "the matches in an unwanted one's margin are jumped over" {
  text = "nose {"nut ".repeat(200)}"
  expect found(text, without(word("nut"), word("nose"), 199)) == ["1@200 NUT"]
  expect Viewer.advance.calls.size == 5
}

test "a bad query is refused before the viewer is asked anything" {
  empty = each(phrase(""), :any_of([]), near(1, []), in_order(1, []))
  expect search_all(near(5, [word("a"), empty])) fails Problem.empty_query
  expect search_all(near(each(0, Int.min_value()), [word("a")])) fails Problem.bad_max_words
  expect search_all(without(word("a"), empty, 0)) fails Problem.empty_query
  expect search_all(without(word("a"), word("b"), -1)) fails Problem.bad_margin
  expect Viewer.next_task never called
}

test "a query may be as deep as the limit, and no deeper" {
  var query = phrase("a b")
  for _ in 1..max_query_depth { query = near(2, [query]) }
  expect found("a b", query) == ["1@0 A B"]
  expect search_all(near(2, [query])) fails Problem.query_too_deep
}

type Nesting = choice | ordered | wanted | unwanted

table nested(query: Query, nesting: Nesting) -> Query {
  _ | :choice   => :any_of([query])
  _ | :ordered  => in_order(2, [query])
  _ | :wanted   => without(query, word("z"), 1)
  _ | :unwanted => without(word("a"), query, 1)
}

test "each way of nesting a query counts as one level" {
  nesting = each(Nesting.all)
  var query = word("a")
  for _ in 1..max_query_depth { query = nested(query, nesting) }
  expect found("a", query) succeeds
  expect search_all(nested(query, nesting)) fails Problem.query_too_deep
}

test "a page has a token only if more passages follow" {
  Viewer.words = parse_manual("nut nut | x nut | x")
  first = search(manual(), word("nut"), 2, none)
  expect first.passages.map(passage => passage.start) == [0, 1]
  second = search(manual(), word("nut"), 1, first.next)
  expect second.passages.map(passage => passage.start) == [3] and second.next is none
}

test "an exclusion looks back past the start of its page" {
  Viewer.words = parse_manual("a x b x c c a")
  query = Query.any_of([word("a"), word("b"), without(word("c"), word("a"), 4)])
  first = search(manual(), query, 1, none)
  expect search(manual(), query, 9, first.next).passages.map(passage => passage.start) == [2, 6]
}

test "a token is refused for another query or revision, or if it's damaged" {
  Viewer.words = parse_manual("a b a b")
  parts: List<Query> = [word("a"), word("b")]
  token = search(manual(), near(2, parts), 1, none).next else panic("there are three passages")
  for other in [near(3, parts), in_order(2, parts), near(2, [word("a")]), phrase("a b")] {
    expect search(manual(), other, 1, token) fails Problem.stale_token
  }

  damaged = Token { ..token, position: each(token.position + 1, -1) }
  expect search(manual(), near(2, parts), 1, damaged) fails Problem.stale_token
  expect search(manual(), near(2, parts), 1, token) succeeds
  Viewer.edition += 1
  expect search(manual(), near(2, parts), 1, token) fails Problem.stale_token
}

test "a page has to have room for a passage" {
  expect search(manual(), word("a"), each(0, -1), none) fails Problem.bad_page_size
}

// ---- Excerpts ----

fn found_excerpts(text: Str, query: Query, reach: Int) -> List<Excerpt> {
  Viewer.words = parse_manual(text)
  all_excerpts(query, reach)
}

// Writes an excerpt's range, with a tilde at a cut end. Then come its ranges to leave out in square
// brackets, its uncertain ones in round brackets, and a question mark if it's flagged.
fn outline(excerpt: Excerpt) -> Text {
  var shown = "{excerpt.start}-{excerpt.end}"
  if excerpt.is_start_cut { shown.insert(0, "~") }
  if excerpt.is_end_cut { shown.add("~") }
  for range in excerpt.left_out { shown.add(" [{range.start}-{range.end}]") }
  for range in excerpt.uncertain { shown.add(" ({range.start}-{range.end})") }
  if excerpt.is_uncertain { shown.add("?") }
  shown
}

fn outlines(text: Str, query: Query, reach: Int) -> List<Text> {
  found_excerpts(text, query, reach).map(outline)
}

fn ranges_of(excerpt: Excerpt) -> List<(Int, Int)> {
  excerpt.passages.map(passage => (passage.start, passage.end))
}

test "an excerpt is a passage's sentence, and is cut where the reach falls short" {
  text = "a b. do not tighten nut to limit 450 nm. c d."
  query = near(3, [word("nut"), word("limit")])
  [excerpt] =
    found_excerpts(text, query, each(3, Int.max_value())) else panic("there's one passage")
  expect outline(excerpt) == "2-10" and excerpt.task == 1
  expect ranges_of(excerpt) == [(5, 8)] and excerpt.highlights == [5, 7]
  expect outlines(text, query, 2) == ["~3-10"]
  expect outlines(text, query, 0) == ["~5-8~"]
  expect search_excerpts(manual(), query, word_id("z"), 9, 1, none).excerpts.map(outline)
    == ["0-12"]
}

test "an excerpt steps over inapplicable words and their marks, and stays in its task" {
  text = "a | [ b. ] nut limit [ 400 nm. ] 450 nm [ c ] | d."
  expect outlines(text, phrase("nut limit"), each(2, 9)) == ["2-8 [4-6]"]
  expect outlines(text, phrase("nut limit"), 1) == ["2-7~ [4-6]"]
}

test "an excerpt goes on past other uncertain sections' marks, and lists each section" {
  [excerpt] = found_excerpts(
    "nut limit ( 400 nm. ) ( 450 nm. ) lock it. e.",
    phrase("nut limit"),
    9,
  ) else panic("there's one passage")
  expect outline(excerpt) == "0-8 (2-4) (4-6)?" and not excerpt.passages[0].is_uncertain
}

test "an excerpt stops at the marks in its passage's own uncertain section" {
  expect outlines("a. ( b. nut limit 430. c. ) d.", phrase("nut limit"), 9) == ["2-5 (2-5)?"]
}

test "a flagged passage flags its excerpt" {
  expect outlines("nut. ( nose )", without(word("nut"), word("nose"), 1), 9) == ["0-1?"]
}

test "widened passages that share a word are one excerpt, and those that touch are two" {
  reach = each(1, 9)
  excerpts = found_excerpts("nut a nut b. nut c.", word("nut"), reach)
  expect excerpts.map(outline) == ["0-4", "4-6"]
  expect ranges_of(excerpts[0]) == [(0, 1), (2, 3)] and excerpts[0].highlights == [0, 2]

  first = excerpt_page(word("nut"), reach, 1)
  second = excerpt_page(word("nut"), reach, 1, first.next)
  expect first.excerpts == excerpts[..1] and first.next is not none
  expect second.excerpts == excerpts[1..] and second.next is none
}

test "overlapping passages are one excerpt, which has each highlight once" {
  [excerpt] = found_excerpts("a. nut limit nut. b.", near(2, [word("nut"), word("limit")]), 0)
    else panic("the passages overlap")
  expect outline(excerpt) == "1-4"
  expect ranges_of(excerpt) == [(1, 3), (2, 4)] and excerpt.highlights == [1, 2, 3]
}

test "a later passage may join excerpts that were apart, even in pages of one" {
  text = "a. ( nut b. nut c. ) nut d."
  whole = found_excerpts(text, word("nut"), 9)
  expect whole.map(outline) == ["1-7 (1-5)?"] and whole[0].passages.size == 3
  expect excerpt_page(word("nut"), 9, 1) == ExcerptPage { excerpts: whole, next: none }

  short = found_excerpts(text, word("nut"), 1)
  expect short.map(outline) == ["1-3 (1-3)?", "~3-7 (3-5)?"] and short[1].passages.size == 2
}

test "an end is cut if any passage's sentence goes on, though the nearest one's doesn't" {
  expect outlines("nut ( nut. a ) b.", word("nut"), 1) == ["0-2~ (1-2)?"]
}

test "an excerpt's token is refused with another reach or mark, and by the other call" {
  Viewer.words = parse_manual("nut a nut b. nut c.")
  nut = word("nut")
  token = excerpt_page(nut, 1, 1).next else panic("there are two excerpts")
  expect excerpt_page(nut, 9, 1, token) fails Problem.stale_token
  expect search_excerpts(manual(), nut, word_id("b"), 1, 1, token) fails Problem.stale_token
  expect search(manual(), nut, 1, token) fails Problem.stale_token
  expect excerpt_page(
    nut,
    1,
    1,
    search(manual(), nut, each(1, 2), none).next,
  ) fails Problem.stale_token
}

test "an excerpt's token is refused for another query or revision, or if it's damaged" {
  Viewer.words = parse_manual("nut a nut b. nut c.")
  token = excerpt_page(word("nut"), 1, 1).next else panic("there are two excerpts")
  expect excerpt_page(phrase("nut"), 1, 1, token) fails Problem.stale_token
  expect excerpt_page(word("nut"), 1, 1, Token { ..token, position: 2 }) fails Problem.stale_token
  Viewer.edition += 1
  expect excerpt_page(word("nut"), 1, 1, token) fails Problem.stale_token
}

test "a bad request for excerpts is refused before the viewer is asked anything" {
  expect excerpt_page(word("nut"), each(-1, Int.min_value()), 1) fails Problem.bad_reach
  expect excerpt_page(word("nut"), 1, 0) fails Problem.bad_page_size
  expect excerpt_page(phrase(""), 1, 1) fails Problem.empty_query
  expect Viewer.next_task never called
}

test "a mark's cursor that can't be opened is an error, and the others are closed" {
  // The query's cursor is opened first.
  Viewer.cursors = [FakeCursor { handle: Cursor(7), word: word_id("nut") }]
  Viewer.open_cursor.answer_next(:opened(Cursor(7)))
  Viewer.open_cursor.answer_next(:unreadable)
  expect found_excerpts("nut a.", word("nut"), 1) fails Problem.unreadable
  expect Viewer.open_cursor.calls[1].args.word == sentence_mark and not Viewer.cursors[0].is_open
}

test "a mark's cursor that fails or stops short is an error, and is still closed" {
  (answer, problem) =
    each((Viewer.advance.unreadable, Problem.unreadable), (:at(-1), :bad_position))

  // The query's cursor finds its passage, and looks for a smaller one, before a mark is read.
  Viewer.advance.answer_next(:at(0))
  Viewer.advance.answer_next(:no_more)
  Viewer.advance.answer_next(answer)
  expect found_excerpts("nut a.", word("nut"), 1) fails failure and failure == problem
  expect Viewer.cursors.map(cursor => (cursor.word, cursor.is_open))
    == [(word_id("nut"), false), (sentence_mark, false)]
}

test "the marks of tasks that have no passage aren't read, whatever the reach" {
  filler = "limit. a. nut. b. | ".repeat(each(2, 50))
  expect found_excerpts(
    "{filler} a. nut limit b. | {filler}",
    phrase("nut limit"),
    Int.max_value(),
  ).size == 1
  cursor =
    Viewer.cursors.first_where(cursor => cursor.word == sentence_mark) else panic("a mark was read")
  expect Viewer.advance.calls.count(call => call.args.cursor == cursor.handle) == 2
}

test "excerpts jump over tasks and inside them" {
  (tasks, sentences) = ("limit. | ".repeat(100), "limit. ".repeat(100))
  text = "{tasks} {sentences} nut limit. {sentences} | {tasks}"
  expect outlines(text, phrase("nut limit"), 2) == ["200-202"]
  expect Viewer.next_task.calls.size == 2 and Viewer.advance.calls.size == 8
}

test "a page of excerpts stops once no later passage can join it" {
  (sentence, reach) = each(("nut a. ", Int.max_value()), ("nut a b ", 1), ("( nut a b. ) ", 1))
  Viewer.words = parse_manual(sentence.repeat(100))
  expect excerpt_page(word("nut"), reach, 2).excerpts.size == 2
  expect Viewer.advance.calls.size <= 8
}

// ---- Ranges ----

const three_tasks = "nut a. nut b. | nut c. | nut d."

fn page_in(
  query: Query,
  part: Range,
  page_size: Int = Int.max_value(),
  token: Token? = none,
) -> Page {
  passage_page(query, page_size, token, part)
}

fn spans_of(page: Page) -> List<(Int, Int)> {
  page.passages.map(passage => (passage.start, passage.end))
}

test "a range gives its own passages, and a token only if more follow inside it" {
  Viewer.words = parse_manual(three_tasks)
  whole = page_in(word("nut"), range(2, 6))
  expect spans_of(whole) == [(2, 3), (4, 5)] and whole.next is none

  first = page_in(word("nut"), range(2, 6), 1)
  second = page_in(word("nut"), range(2, 6), 1, first.next)
  expect first.passages == whole.passages[..1] and first.next is not none
  expect second.passages == whole.passages[1..] and second.next is none
}

test "a passage has to be wholly inside the range" {
  Viewer.words = parse_manual("nut a limit b nut c limit")
  query = near(3, [word("nut"), word("limit")])
  whole = page_in(query, range(0, Int.max_value()))
  expect spans_of(whole) == [(0, 3), (2, 5), (4, 7)] and whole.passages == search_all(query)

  part = page_in(query, each(range(1, 6), range(2, 5)), 1)
  expect spans_of(part) == [(2, 5)] and part.next is none
  expect page_in(query, range(3, 6)) == Page { passages: [], next: none }
}

test "text outside the range still excludes a passage, or flags it" {
  query = without(word("nut"), word("nose"), 1)
  Viewer.words = parse_manual(each("nose nut x", "x nut nose"))
  expect page_in(query, range(1, 2)).passages == []
  Viewer.words = parse_manual(each("( nose ) nut x", "x nut ( x ) x x nose"))
  expect page_in(query, range(1, 2)).passages.map(passage => passage.is_uncertain) == [true]
}

test "a range that's empty or past the manual's end has no passages" {
  Viewer.words = parse_manual(three_tasks)
  part = each(range(4, 4), range(50, 60), range(Int.max_value(), Int.max_value()))
  expect page_in(word("nut"), part) == Page { passages: [], next: none }
}

test "a bad range is refused before the viewer is asked anything" {
  part = each(range(-1, 4), range(5, 4), range(-1, -1), range(0, Int.min_value()))
  expect page_in(word("nut"), part) fails Problem.bad_range
  expect Viewer.revision never called
}

test "a token is refused with another range, or with none" {
  Viewer.words = parse_manual(three_tasks)
  nut = word("nut")
  token = page_in(nut, range(2, 6), 1).next else panic("there are two passages")
  expect page_in(
    nut,
    each(range(2, 8), range(0, 6), range(4, 4)),
    1,
    token,
  ) fails Problem.stale_token
  expect search(manual(), nut, 1, token) fails Problem.stale_token
  expect search_excerpts(manual(), nut, 2, 6, 1, token) fails Problem.stale_token

  unranged = search(manual(), nut, 1, none).next
  expect page_in(nut, each(range(2, 6), whole_manual), 1, unranged) fails Problem.stale_token
}

test "the sections of a task that starts after the range aren't read" {
  Viewer.words = parse_manual("nut ~ x x | nut")
  expect page_in(word("nut"), range(1, each(2, 3))).passages == []
  expect Viewer.section_at never called
}

// ---- Excerpts in a range ----

fn excerpt_page_in(
  query: Query,
  part: Range,
  page_size: Int = Int.max_value(),
  token: Token? = none,
) -> ExcerptPage {
  excerpt_page(query, 9, page_size, token, part)
}

fn outlines_in(text: Str, query: Query, part: Range) -> List<Text> {
  Viewer.words = parse_manual(text)
  excerpt_page_in(query, part).excerpts.map(outline)
}

test "a range gives its own excerpts, and a token only if more follow inside it" {
  Viewer.words = parse_manual(three_tasks)
  whole = excerpt_page_in(word("nut"), range(2, 6))
  expect whole.excerpts.map(outline) == ["2-4", "4-6"] and whole.next is none

  first = excerpt_page_in(word("nut"), range(2, 6), 1)
  second = excerpt_page_in(word("nut"), range(2, 6), 1, first.next)
  expect first.excerpts == whole.excerpts[..1] and first.next is not none
  expect second.excerpts == whole.excerpts[1..] and second.next is none
}

test "a range's excerpts list their inapplicable and uncertain words" {
  text = "a. nut [ 400 ] limit 450. ( nut limit 430. ) | nut limit."
  expect outlines_in(text, phrase("nut limit"), range(1, 8)) == ["1-5 [2-3]", "5-8 (5-8)?"]
}

test "a passage that's partly outside the range adds nothing to an excerpt" {
  query = near(4, [word("nut"), word("limit")])
  [whole] =
    found_excerpts("nut a. b limit c. d nut e.", query, 9) else panic("the passages overlap")
  expect outline(whole) == "0-8" and whole.passages.size == 2

  [front] = excerpt_page_in(query, range(0, 5)).excerpts else panic("there's one passage")
  expect outline(front) == "0-5" and ranges_of(front) == [(0, 4)] and front.highlights == [0, 3]
  [back] = excerpt_page_in(query, range(2, 8)).excerpts else panic("there's one passage")
  expect outline(back) == "2-8" and ranges_of(back) == [(3, 7)]
}

test "an excerpt is cut where the range ends inside its sentence" {
  text = "a. do not tighten nut when hot. b."
  expect outlines_in(text, word("nut"), range(3, 7)) == ["~3-7"]
  expect outlines_in(text, word("nut"), range(1, 5)) == ["1-5~"]
  expect outlines_in(text, word("nut"), range(1, 7)) == ["1-7"]
  expect outlines_in("( a. ) nut ( b. ) c.", word("nut"), range(1, 3)) == ["~1-3~ (2-3)?"]
}

test "inapplicable words at a range's ends aren't shown, and don't hide a sentence's edge" {
  part = range(each(1..=3), each(5..=7))
  expect outlines_in("a. [ x x ] nut b [ x x ] | c", word("nut"), part) == ["3-5"]
  expect outlines_in("a [ x x. ] nut b [ x. x ] c", word("nut"), part) == ["~3-5~"]
}

test "marks are read only in the range, and at the word before it" {
  filler = "( x. ) ".repeat(100)
  Viewer.words = parse_manual("{filler} a. nut b {filler}")
  page = search_excerpts_in_range(
    manual(),
    word("nut"),
    range(101, 103),
    sentence_mark,
    Int.max_value(),
    1,
    none,
  )
  expect page.excerpts.map(outline) == ["101-103~"]
  expect Viewer.advance.calls.all(call => 100 <= call.args.target <= 103)
}

test "a range that's empty or past the manual's end has no excerpts, and a bad one is refused" {
  Viewer.words = parse_manual(three_tasks)
  expect excerpt_page_in(word("nut"), each(range(4, 4), range(50, 60)))
    == ExcerptPage { excerpts: [], next: none }
  expect excerpt_page_in(word("nut"), each(range(-1, 4), range(5, 4))) fails Problem.bad_range
}

test "an excerpt's token is refused with another range, with none, and by a search" {
  Viewer.words = parse_manual(three_tasks)
  nut = word("nut")
  token = excerpt_page_in(nut, range(2, 6), 1).next else panic("there are two excerpts")
  expect excerpt_page_in(nut, each(range(2, 8), range(0, 6)), 1, token) fails Problem.stale_token
  expect excerpt_page(nut, 9, 1, token) fails Problem.stale_token
  expect page_in(nut, range(2, 6), 1, token) fails Problem.stale_token

  other = each(excerpt_page(nut, 9, 1).next, page_in(nut, range(2, 6), 1).next)
  expect excerpt_page_in(nut, range(2, 6), 1, other) fails Problem.stale_token
}
