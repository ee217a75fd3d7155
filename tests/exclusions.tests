// What an unwanted match excludes, and when it only flags a passage.

import ../query { Query }
import ../viewer { Viewer }
import ./builders { between, near, phrase, without, word }
import ./calls { passage_page }
import ./fake_viewer { FakeViewer }
import ./outlines { found, outlines, outlines_in }

with Viewer = FakeViewer {}

test "a passage is excluded by an unwanted match inside it" {
  query = without(near(9, [word("nut"), word("torque")]), word("nose"), 0)
  expect found("nut nose torque | nose nut x torque nose", query) == ["2@4 NUT x TORQUE"]
}

test "an unwanted match has to be wholly inside the margins" {
  text = "nose landing gear and main landing gear"
  query = without(word("gear"), phrase("nose landing gear"), 2)
  expect found(text, query) == ["1@6 GEAR"]
  expect found(text, without(word("gear"), phrase("nose landing gear"), 1)).size == 2
}

test "another task and inapplicable text exclude nothing" {
  text = each("nose | nut", "nut | nose", "[ nose ] nut", "nut [ nose ]", "nose [ x | y ] nut")
  [passage] = found(text, without(word("nut"), word("nose"), Int.max_value()))
    else panic("the passage was excluded")
  expect passage.ends_with("NUT")
}

test "another aircraft's words don't shield a passage from an exclusion" {
  text = each("nose [ a b ] nut", "nut [ a b ] nose")
  query = without(word("nut"), word("nose"), 1)
  expect found(text, query) == []
  expect found("[ nose ] nut", query) == ["1@1 NUT"]
  expect found("nose a [ b ] nut", query) == ["1@3 NUT"]
}

// ---- Uncertain text ----

test "a passage that uncertain text would exclude is kept and flagged" {
  query = without(word("nut"), word("nose"), 3)
  expect found("( nose ) nut | nut ( x ) nose | nut x ( nose )", query) == ["1@1 NUT?", "3@5 NUT?"]
  expect found("( x ) nut", query) == ["1@1 NUT"]

  // Whenever these nuts apply, so does what excludes them.
  expect found(each("( nose nut )", "nose ( nut )"), query) == []
}

test "an unwanted match excludes a passage across uncertain text, in all four calls" {
  nose = word("nose")
  (text, unwanted, margin, nut_at) = each(
    ("nose ( a ) nut", nose, 2, 2),
    ("nut ( a ) nose", nose, 2, 0),
    ("nose ( nose ) nut", nose, 2, 2),
    ("nut ( nose ) nose", nose, 2, 0),
    ("nose ( a ) ( nut )", nose, 2, 2),
    ("nose ( a ) [ b ] ( c ) nut", nose, 3, 4),
    ("nose wheel ( a ) nut", phrase("nose wheel"), 3, 3),
  )

  query = without(word("nut"), unwanted, margin)
  expect found(text, query) == []
  expect outlines(text, query, 9) == []
  expect passage_page(query, range: between(nut_at, nut_at + 1)).passages == []
  expect outlines_in(text, query, between(nut_at, nut_at + 1)) == []
}

test "uncertain text counts toward a margin, and an unwanted match that has some only flags" {
  (nut, nose) = (word("nut"), word("nose"))
  expect found("nose ( a ) nut", without(nut, nose, 1)) == ["1@2 NUT?"]
  expect found("( nose ) a nut", without(nut, nose, 9)) == ["1@2 NUT?"]
  expect found("nose | ( a ) nut", without(nut, nose, 9)) == ["2@2 NUT"]
  expect found("nose ( a ) wheel nut", without(nut, near(3, [nose, word("wheel")]), 9))
    == ["1@3 NUT?"]
}

test "an uncertain section doesn't exclude a passage in the one beside it" {
  query = without(word("nut"), word("nose"), 3)
  expect found("( nose ) ( nut ) | ( nut ) ( nose )", query) == ["1@1 NUT?", "2@2 NUT?"]
}

test "an unwanted match that one passage looked past still excludes a later one in its section" {
  (nut, nose) = (word("nut"), word("nose"))
  expect found("nut ( nose nut ) x", without(nut, nose, 9)) == ["1@0 NUT?"]
  expect found("nut ( nose ) ( nut ) ( nut nose ) x", without(nut, nose, 9))
    == ["1@0 NUT?", "1@2 NUT?"]

  // Only the second nose is near enough to the second nut.
  unwanted = near(9, [nose, word("wheel")])
  expect found("nose x nose nut ( wheel nut ) x", without(nut, unwanted, 3)) == ["1@3 NUT?"]
}

test "a passage is flagged if it could be excluded once uncertain text is gone" {
  expect found("nose ( a b ) nut", without(word("nut"), word("nose"), 1)) == ["1@3 NUT?"]
  expect found("nut ( a b ) nose", without(word("nut"), word("nose"), 1)) == ["1@0 NUT?"]
  expect found("nose ( a ) wheel nut", without(word("nut"), phrase("nose wheel"), 2))
    == ["1@3 NUT?"]
}

test "that flag needs uncertain text in a margin, and an unwanted word that's in the task" {
  expect found("[ nose ] ( a b ) nut", without(word("nut"), word("nose"), 9)) == ["1@3 NUT"]
  expect found("nose | ( a b ) nut | nose", without(word("nut"), word("nose"), 9)) == ["2@3 NUT"]
  expect found("nose ( a ) b nut", without(word("nut"), word("nose"), 1)) == ["1@3 NUT"]
}

// ---- Nested exclusions ----

test "a nested exclusion also works across uncertain text" {
  query = Query.any_of([phrase("axle nut"), without(word("nut"), word("nose"), 5)])
  expect found("nose ( a ) axle nut", query) == ["1@2 AXLE NUT"]
}

test "an exclusion deep in a query can flag the passage" {
  inner = Query.any_of([word("bolt"), without(word("nut"), word("nose"), 1)])
  expect found("( nose ) nut torque", near(2, [word("torque"), inner])) == ["1@1 NUT TORQUE?"]
}

test "an unwanted match that's itself in doubt doesn't exclude" {
  query = without(word("nut"), without(word("nose"), word("not"), 1), 1)
  expect found("( not ) nose nut", query) == ["1@2 NUT?"]
  expect found("not nose nut | nose nut", query) == ["1@2 NUT"]
}

test "uncertain text beside an exclusion that's three deep can flag the passage" {
  var query = word("d")
  for wanted in ["c", "b", "a"] { query = without(word(wanted), query, 1) }
  expect found("d ( x ) c b a", query) == ["1@4 A?"]
}
