import ./layout { read_next }
import ./range { whole_manual }
import ./tests/fake_viewer { FakeViewer, manual, parse_manual, positions, sentence_mark }
import ./viewer { Viewer }

with Viewer = FakeViewer {}

// Widens each "nut" that a search would find in the first nut's task, and returns the words that
// each then has.
fn widened(text: Str, reach: Int) -> List<Text> {
  words = parse_manual(text)
  Viewer.words = words
  nuts = positions(0, words.size).filter(at => {
    words[at].text == "nut"
      and words[at].task is not none
      and words[at].applicability != :inapplicable
  })

  first = nuts.first() else return []
  stretch = read_next(manual(), first, 0)?.stretch else panic("the nut is in a task")

  var marks = Marks(), cursor = WordCursor(manual(), sentence_mark), shown = List<Text>()
  for at in nuts.filter(at => words[at].task == stretch.task) {
    span = marks.widen(edit cursor, stretch, Span { start: at, end: at + 1 }, reach, whole_manual)
    shown.push(words[span.start..span.end].map(inside => inside.text).join(" "))
  }

  shown
}

test "a passage is widened to its sentence, as far as the reach allows" {
  text = "a. b c nut d e. f."
  expect widened(text, each(2, 3, Int.max_value())) == ["b c nut d e"]
  expect widened(text, 1) == ["c nut d"]
  expect widened(text, 0) == ["nut"]
  expect widened("a. nut. b.", 9) == ["nut"]
}

test "a task's ends are edges" {
  expect widened(each("a | b nut c | d.", "~ a | b nut c ~ d."), 9) == ["b nut c"]
}

test "inapplicable words and their marks are stepped over, and are never at an end" {
  expect widened("a [ x ] b [ x. ] nut [ x. ] c [ x ] d", 1) == ["b x nut x c"]
  expect widened("a. [ x ] nut [ x ]", 9) == ["nut"]
}

test "an uncertain mark is an edge only for a passage in its own section" {
  expect widened("a. nut ( b. nut c. ) ( d. ) nut e. f", 9)
    == ["nut b nut c d nut e", "nut c", "nut b nut c d nut e"]
  expect widened("( a. ) ( b nut ) ( c. ) d", 9) == ["a b nut c d"]
  expect widened("( a. b. ) nut ( c. d. )", 1) == ["b nut c"]
}

test "marks aren't read before the reach, or after the sentence" {
  filler = "x. ".repeat(200)
  expect widened("{filler} a nut b. {filler}", 3) == ["a nut b"]
  expect Viewer.advance.calls.size == 4
}
