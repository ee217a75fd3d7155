import ./fake_viewer { FakeViewer, manual, parse_manual }
import ./layout { read_next }
import ./viewer { Viewer }

with Viewer = FakeViewer {}

fn span(start: Position, end: Position) -> Span { Span { start, end } }

fn passage(start: Int, end: Int) -> Passage {
  Passage { task: 1, start, end, highlights: [start, end - 1], is_uncertain: false, left_out: [] }
}

// Links one-word passages, each with its widened span. It returns each chain's span and positions.
fn linked(passages: [(Int, Span)]) -> List<(Span, List<Int>)> {
  var chains = List<Chain>()
  for (at, widened) in passages { link(edit chains, passage(at, at + 1), widened) }
  chains.map(chain => (chain.span, chain.passages.map(passage => passage.start)))
}

test "spans that share a word are linked, and those that touch aren't" {
  expect linked([(1, span(0, 3)), (3, span(2, 5)), (5, span(4, 7)), (8, span(7, 9))])
    == [(span(0, 7), [1, 3, 5]), (span(7, 9), [8])]
}

test "a span may link several chains, or lie inside one" {
  expect linked([
    (0, span(0, 1)),
    (1, span(1, 2)),
    (3, span(2, 4)),
    (5, span(1, 9)),
    (7, span(7, 8)),
  ]) == [(span(0, 1), [0]), (span(1, 9), [1, 3, 5, 7])]
}

test "an excerpt lists each highlight once, and its own part of each kind of section" {
  Viewer.words = parse_manual("( a b ) c [ d ] [ e ] f g ( h ) ( i j )")
  stretch = read_next(manual(), 0, 0)?.stretch else panic("the manual has a task")
  excerpt = Excerpt(stretch, Marks(), span(1, 9), [passage(2, 6), passage(5, 7)])
  expect excerpt.highlights == [2, 5, 6] and excerpt.left_out == [span(3, 5)]
  expect excerpt.uncertain == [span(1, 2), span(7, 8), span(8, 9)] and excerpt.is_uncertain
  expect excerpt.is_start_cut and excerpt.is_end_cut
}
