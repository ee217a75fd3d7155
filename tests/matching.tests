// What words, phrases, groups and choices match, and which words are highlighted.

import ../passages { search }
import ../query { Exclusion, Query }
import ../viewer { Viewer }
import ./builders { between, in_order, near, phrase, without, word }
import ./calls { search_all }
import ./fake_viewer { FakeViewer, manual }
import ./outlines { found }

with Viewer = FakeViewer {}

// ---- Words and phrases ----

test "a word is found wherever it's in a task" {
  expect found("nut bolt ~ nut | nut", word("nut")) == ["1@0 NUT", "2@3 NUT"]
  expect found(each("", "bolt"), word("nut")) == []
}

test "a phrase needs its words together and in order" {
  expect found("limit torque torque limit torque the limit", phrase("torque limit"))
    == ["1@2 TORQUE LIMIT"]
}

test "a phrase may repeat a word, and its matches may overlap" {
  expect found("a a a b a", phrase("a a")) == ["1@0 A A", "1@1 A A"]
}

test "a phrase doesn't cross from one task into another" {
  expect found("torque | limit torque limit", phrase("torque limit")) == ["2@2 TORQUE LIMIT"]
}

// ---- Nearness and order ----

test "a part name is found near a phrase, on either side of it" {
  query = near(5, [phrase("axle nut"), phrase("torque limit")])
  expect found("the axle nut has torque limit 40 | torque limit of axle nut", query)
    == ["1@1 AXLE NUT has TORQUE LIMIT", "2@7 TORQUE LIMIT of AXLE NUT"]
  expect found("axle nut has a torque limit", query) == []
}

test "only the tightest passages are returned" {
  expect found("a a x b b a", near(Int.max_value(), [word("a"), word("b")]))
    == ["1@1 A x B", "1@4 B A"]
}

test "nearness stops at a task's end" {
  text = each("a | b", "a [ x | y ] b", "a ~ x | b")
  expect found(text, near(9, [word("a"), word("b")])) == []
}

test "parts that are near may share a word, but parts in order may not" {
  expect found("a x a", near(3, [word("a"), word("a")])) == ["1@0 A", "1@2 A"]
  expect found("a x a", in_order(3, [word("a"), word("a")])) == ["1@0 A x A"]
}

test "parts in order can't change places" {
  expect found("b a a x b", in_order(9, [word("a"), word("b")])) == ["1@2 A x B"]
}

// ---- Choices ----

test "a choice that contains another choice's match isn't returned" {
  query = Query.any_of([phrase("main gear door"), word("gear"), word("mlg")])
  expect found("main gear door mlg", query) == ["1@1 GEAR", "1@3 MLG"]
}

test "only the choice that was used is highlighted" {
  query = in_order(9, [word("a"), :any_of([word("y"), word("x")]), word("b")])
  expect found("a x y b", query) == ["1@0 A X y B"]
}

test "of two choices that end together, the first listed is highlighted" {
  (long, short) = (phrase("x y"), word("y"))
  expect found("a x y b", in_order(9, [word("a"), :any_of([long, short]), word("b")]))
    == ["1@0 A X Y B"]
  expect found("a x y b", in_order(9, [word("a"), :any_of([short, long]), word("b")]))
    == ["1@0 A x Y B"]
}

test "of two choices that match the same range, the first listed is highlighted" {
  (ends, whole) = (near(3, [word("a"), word("b")]), phrase("a x b"))
  (wanted, shown) = each(([ends, whole], "1@0 A x B"), ([whole, ends], "1@0 A X B"))
  expect found("a x b", :any_of(wanted)) == [shown]
  expect found("a x b", :without(Exclusion { wanted, unwanted: [word("z")], margin: 0 })) == [shown]
}

// ---- Inapplicable text ----

test "a phrase doesn't use inapplicable text" {
  expect found(each("[ torque limit ]", "torque [ limit ]"), phrase("torque limit")) == []
}

test "a phrase steps over inapplicable text, and touching sections are left out as one" {
  expect found("torque [ a ] [ b ] limit [ c ] value", phrase("torque limit value"))
    == ["1@0 TORQUE [a b] LIMIT [c] VALUE"]
}

test "another aircraft's paragraph doesn't hide mine" {
  text = "install axle nut [ torque limit 400 ] torque limit 450"
  parts: List<Query> = [phrase("axle nut"), phrase("torque limit")]
  expect found(text, near(4, parts)) == ["1@1 AXLE NUT [torque limit 400] TORQUE LIMIT"]
  expect found(text, near(3, parts)) == []
}

test "overlapping passages each leave out their own ranges, whole or in pages" {
  query = near(2, [word("nut"), word("limit")])
  expect found("nut [ nut limit ] limit [ a ] nut", query)
    == ["1@0 NUT [nut limit] LIMIT", "1@3 LIMIT [a] NUT"]
  first = search(manual(), query, 1, none)
  second = search(manual(), query, 1, first.next)
  expect first.passages + second.passages == search_all(query) and second.next is none
}

// ---- Uncertain text ----

test "uncertain words are counted, and aren't left out" {
  (text, parts) = ("nut ( a b ) [ c ] limit", [word("nut"), word("limit")])
  expect found(text, near(4, parts)) == ["1@0 NUT a b [c] LIMIT?"]
  expect found(text, near(3, parts)) == []
}

test "a passage with uncertain text is flagged" {
  expect found("torque ( limit ) torque limit ( x )", phrase("torque limit"))
    == ["1@0 TORQUE LIMIT?", "1@2 TORQUE LIMIT"]
}

test "uncertain text between the highlights flags a passage" {
  expect found("a ( x ) b", near(9, [word("a"), word("b")])) == ["1@0 A x B?"]
}

test "a match that needs uncertain text to be gone isn't given" {
  expect found("torque ( a ) limit", phrase("torque limit")) == []
  expect found(
    "nut ( nose ) limit",
    without(near(9, [word("nut"), word("limit")]), word("nose"), 0),
  ) == []
  expect found(
    "not ( a b ) nose nut",
    without(word("nut"), without(word("nose"), word("not"), 1), 1),
  ) == []
}
