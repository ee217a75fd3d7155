// A page's passages, as they're collected from one task after another.

import ./finder { Finder, Passage }
import ./layout { Layout, Position, Stretch, are_between, end_of_manual }
import ./matcher { run_through }
import ./viewer { Manual, Viewer, every_read_worked, gave_task, said }

pub type Draft {
  // No passage that starts before this position belongs on the page.
  pub readonly first: Position,
  pub readonly page_size: Int,
  pub readonly passages: List<Passage> = [],
}
  claim @passages.size <= @page_size
  claim are_in_order(@passages)
  claim every passage in @passages {
    @first <= passage.start and run_through(passage.highlights, passage.start, passage.end)
  }
  claim every method { @first == old @first and @page_size == old @page_size }
  claim every method {
    if succeeds { every_read_worked() }
  }

pub spec fn are_in_order(passages: [Passage]) -> Bool {
  every j in 0..passages.size {
    every i in 0..j { passages[i].start < passages[j].start }
  }
}

pub spec fn start_before(passages: [Passage], position: Int) -> Bool {
  every passage in passages { passage.start < position }
}

// Returns whether the viewer's answers put the passage inside its task, and say that each of its
// words applies, or else is uncertain and the passage is flagged.
pub spec fn is_safe_to_show(
  passage: Passage,
  tasks: [CallOf<Viewer.next_task>],
  sections: [CallOf<Viewer.section_at>],
) -> Bool {
  passage.start < passage.end
    and gave_task(tasks, passage.task, passage.start, passage.end)
    and every at in passage.start..passage.end {
      said(sections, at, :applies) or (said(sections, at, :uncertain) and passage.is_uncertain)
    }
}

spec fn Draft.is_full_before(self, position: Int) -> Bool {
  @passages.size == @page_size and start_before(@passages, position)
}

pub fn Draft.new(first: Position, page_size: Int) -> Draft {
  require page_size >= 1

  Draft { first, page_size }
}

// Collects the page. Like the methods below, it returns the start of the first passage that doesn't
// fit, if there is one.
pub fn Draft.fill(edit self, manual: Manual, edit finder: Finder) -> Position? {
  proved require @passages.is_empty()
  claim terminates
  claim if succeeds {
    every passage in @passages {
      is_safe_to_show(passage, Viewer.next_task.calls, Viewer.section_at.calls)
    }
  }

  claim if succeeds and result is some(next) { @is_full_before(next) }

  var position = @first, last_task_end: Position = 0
  while position < end_of_manual {
    invariant start_before(@passages, last_task_end) and every_read_worked()
    invariant every passage in @passages {
      is_safe_to_show(passage, Viewer.next_task.calls, Viewer.section_at.calls)
    }

    task = layout.read_next(manual, position, last_task_end) else break
    if @add_task(task, edit finder) is some(next) { return next }
    last_task_end = task.task_end
    position = max(task.resume_at, finder.skip_to())
  }

  none
}

fn Draft.add_task(edit self, task: Layout, edit finder: Finder) -> Position? {
  proved require are_between(task.stretches, 0, task.task_end)
  proved require every stretch in task.stretches { start_before(@passages, stretch.span.start) }
  claim every passage in @passages {
    (old @passages).has(passage) or any stretch in task.stretches { passage.is_from(stretch) }
  }

  claim if succeeds and result is some(next) { @is_full_before(next) }

  for done, stretch in task.stretches {
    invariant every i in done..task.stretches.size {
      start_before(@passages, task.stretches[i].span.start)
    }

    if stretch.span.end <= @first { continue }
    if @add_stretch(stretch, edit finder) is some(next) { return next }
  }

  none
}

fn Draft.add_stretch(edit self, stretch: Stretch, edit finder: Finder) -> Position? {
  proved require start_before(@passages, stretch.span.start) and @first < stretch.span.end
  claim every passage in @passages { (old @passages).has(passage) or passage.is_from(stretch) }
  claim if succeeds and result is some(next) { @is_full_before(next) }

  var from: Position = max(stretch.span.start, @first)
  while finder.next_passage(stretch, from) is some(passage) {
    invariant start_before(@passages, from) and @first <= from

    // The token leads straight to a passage, so the last page is never an empty one.
    if @passages.size == @page_size { return Position(passage.start) }
    from = passage.start + 1
    @passages.push(passage)
  }

  none
}
