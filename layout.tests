import ./tests/builders { span }
import ./tests/fake_viewer { FakeViewer, manual, parse_manual }
import ./viewer { Section }

with Viewer = FakeViewer {}

fn layout_at(position: Position) -> Layout {
  read_next(manual(), position, 0) else panic("the manual has such a task")
}

fn stretch_at(position: Position) -> Stretch {
  layout_at(position).stretch else panic("the task has a word to search")
}

test "a task's inapplicable text and its uncertain sections are noted" {
  Viewer.words = parse_manual("a ( b ) c [ d ] [ e ] ( f | g )")
  stretch = stretch_at(0)
  expect stretch.task == 1 and stretch.span == span(0, 6)
  expect stretch.gaps.inside(stretch.span) == [span(3, 5)]
  expect stretch.uncertain == [span(1, 2), span(5, 6)]
}

test "a task is read from its start, wherever the search enters it" {
  Viewer.words = parse_manual("a ~ b | c d e")
  expect stretch_at(each(1..5))
    == Stretch { task: 2, span: span(2, 5), gaps: Gaps(), uncertain: [] }
  expect read_next(manual(), 5, 0) is none
}

test "the search resumes after an inapplicable section that covers several tasks" {
  Viewer.words = parse_manual("[ a | b | c ] d")
  expect layout_at(0) == Layout { stretch: none, task_end: 1, resume_at: 3 }
}

test "a span is uncertain if any of its words is" {
  Viewer.words = parse_manual("a ( b ) c d ( e )")
  stretch = stretch_at(0)
  expect stretch.uncertain_word_in(each(span(1, 2), span(0, 3))) == 1
  expect stretch.uncertain_word_in(span(3, 5)) == 4
  expect stretch.uncertain_word_in(each(span(0, 1), span(2, 4))) is none
}

test "a task that's backward, already passed or overlaps the last is refused" {
  (start, end) = each((5, 5), (8, 7), (4, 5), (3, 9), (-1, 9))
  Viewer.next_task.answer_next(:task(Task { id: 1, start, end }))
  expect read_next(manual(), 5, 4) fails Problem.bad_task
}

test "a section that ends too soon is refused" {
  Viewer.words = parse_manual("a b")
  Viewer.section_at.answer_next(:section(Section { end: 0, applicability: :applies }))
  expect read_next(manual(), 0, 0) fails Problem.bad_section
}

test "a task or a section that can't be read is an error" {
  Viewer.words = parse_manual("a b")
  Viewer.next_task.answer_next(:unreadable)
  expect read_next(manual(), 0, 0) fails Problem.unreadable
  Viewer.section_at.answer_next(:unreadable)
  expect read_next(manual(), 0, 0) fails Problem.unreadable
}

test "a span widens up to the uncertain sections that it doesn't touch" {
  Viewer.words = parse_manual("a ( b ) c ( d e ) f ( g ) h")
  stretch = stretch_at(0)
  expect stretch.up_to_other_sections(span(2, 3)) == span(2, 3)
  expect stretch.up_to_other_sections(span(4, 5)) == span(2, 6)
  expect stretch.up_to_other_sections(span(1, 7)) == span(0, 8)
}

test "a span's first uncertain section is given whole" {
  Viewer.words = parse_manual("a ( b ) c ( d e ) f ( g ) h")
  stretch = stretch_at(0)
  expect stretch.first_uncertain_in(each(span(2, 4), span(4, 8))) == span(3, 5)
  expect stretch.first_uncertain_in(each(span(2, 3), span(7, 8))) is none
}
