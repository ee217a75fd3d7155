import ./layout { read_next }
import ./tests/builders { span }
import ./tests/fake_viewer { FakeViewer, manual, parse_manual }
import ./viewer { Viewer }

with Viewer = FakeViewer {}

fn passage(start: Int, end: Int) -> Passage {
  Passage { task: 1, start, end, highlights: [start, end - 1], is_uncertain: false, left_out: [] }
}

test "an excerpt lists each highlight once, and its own part of each kind of section" {
  Viewer.words = parse_manual("( a b ) c [ d ] [ e ] f g ( h ) ( i j )")
  stretch = read_next(manual(), 0, 0)?.stretch else panic("the manual has a task")
  excerpt =
    Excerpt(stretch, Marks(), Chain { span: span(1, 9), passages: [passage(2, 6), passage(5, 7)] })
  expect excerpt.highlights == [2, 5, 6] and excerpt.left_out == [span(3, 5)]
  expect excerpt.uncertain == [span(1, 2), span(7, 8), span(8, 9)] and excerpt.is_uncertain
  expect excerpt.is_start_cut and excerpt.is_end_cut
}
