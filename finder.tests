import ./layout { read_next }
import ./tests/builders { near, phrase, without }
import ./tests/fake_viewer { FakeViewer, manual, parse_manual }
import ./viewer { Viewer }

with Viewer = FakeViewer {}

// Returns the starts of the first task's passages that end within its first `size` words.
fn starts_within(text: Str, query: Query, size: Position) -> List<Int> {
  Viewer.words = parse_manual(text)
  stretch = read_next(manual(), 0, 0)?.stretch else return []
  until = stretch.span.start + min(size, stretch.span.end - stretch.span.start)

  var finder = Finder(manual(), query), starts = List<Int>(), from = stretch.span.start
  while finder.next_passage(stretch, from, until) is some(passage) {
    starts.push(passage.start)
    from = passage.start + 1
  }

  starts
}

test "a passage has to end by the place where the search stops" {
  expect starts_within("a b a b", phrase("a b"), each(0, 1)) == []
  expect starts_within("a b a b", phrase("a b"), each(2, 3)) == [0]
  expect starts_within("a b a b", phrase("a b"), 4) == [0, 2]
}

test "an exclusion still sees its whole margin past that place" {
  text = "nut [ x x ] nose gear door"
  expect starts_within(text, without(phrase("nut"), phrase("nose gear"), 2), 1) == []
  expect starts_within(text, without(phrase("nut"), phrase("nose gear"), 1), 1) == [0]

  nose = without(phrase("nose"), phrase("door"), 2)
  expect starts_within(text, without(phrase("nut"), nose, 1), 1) == [0]
}

test "no kind of query scans the rest of the task" {
  query = each(
    phrase("a b"),
    near(2, [phrase("a"), phrase("b")]),
    :any_of([phrase("a b"), phrase("b a")]),
    without(phrase("a"), phrase("x"), 1),
    without(phrase("a"), phrase("b a"), 3),
  )

  _ = starts_within("a b {"a x b x ".repeat(100)}", query, 2)
  expect Viewer.advance.calls.all(call => call.args.target <= 6)
}
