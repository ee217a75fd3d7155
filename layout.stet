// Divides a manual into the stretches of text that a passage has to stay inside.

import ./contents { Contents, Index, viewer_shows }
import ./problem { Problem }
import ./viewer { Manual, Task, Viewer, gave_task, said }

pub type Position = Int where it >= 0

// No task can hold this position, since a task's end is past its last word.
pub const end_of_manual: Position = Int.max_value()

// The positions from `start` up to, but not including, `end`.
pub data Span { start: Position, end: Position } where start < end

pub spec fn Span.holds(self, inner: Span) -> Bool { @start <= inner.start and inner.end <= @end }

// A longest run of one task's text that has nothing inapplicable in it.
pub type Stretch {
  pub readonly task: Int,
  pub readonly span: Span,
  // Its uncertain sections, in order.
  pub readonly uncertain: List<Span>,
}
  claim every section in @uncertain { @span.holds(section) }
  claim are_in_order(@uncertain)

pub spec fn Stretch.doubts(self, position: Int) -> Bool {
  any section in @uncertain { section.start <= position < section.end }
}

// Returns whether these calls said of each word in the stretch that it applies, or else that it's
// uncertain, and the stretch records that.
pub spec fn Stretch.agrees_with(self, calls: [CallOf<Viewer.section_at>]) -> Bool {
  every at in @span.start..@span.end {
    said(calls, at, :applies) or (said(calls, at, :uncertain) and @doubts(at))
  }
}

// Returns whether the manual has this stretch, with just these uncertain sections.
pub spec fn Stretch.is_in(self, text: Contents) -> Bool {
  text.is_unbroken(@span.start, @span.end)
    and text.task_at(@span.start)?.id == @task
    and not text.go_together(@span.start - 1, @span.start)
    and not text.go_together(@span.end - 1, @span.end)
    and are_uncertain_sections(@uncertain, text, @span.start, @span.end)
}

// Returns whether these are the uncertain sections of a range, cut off at its ends.
spec fn are_uncertain_sections(spans: [Span], text: Contents, start: Int, end: Int) -> Bool {
  (every at in start..end {
    text.is_uncertain(at) == any span in spans { span.start <= at < span.end }
  })
    and every span in spans {
      every at in start..end {
        (text.section_at(at) == text.section_at(span.start)) == (span.start <= at < span.end)
      }
    }
}

spec fn are_in_order(spans: [Span]) -> Bool {
  every i in 0..spans.size {
    every j in i + 1..spans.size { spans[i].end <= spans[j].start }
  }
}

// One task's stretches, in order.
pub data Layout {
  stretches: List<Stretch>,
  task_end: Position,
  // Where to look for the next task. It's past `task_end` if inapplicable text goes on from there.
  resume_at: Position,
}

// Returns whether the manual has these stretches, and no other searchable text in this range.
pub spec fn cover(stretches: [Stretch], text: Contents, start: Int, end: Int) -> Bool {
  (every stretch in stretches { stretch.is_in(text) }) and every at in start..end {
    if text.is_searchable(at) {
      any stretch in stretches { stretch.span.start <= at < stretch.span.end }
    }
  }
}

// Returns whether the stretches follow each other, between these positions.
pub spec fn are_between(stretches: [Stretch], start: Int, end: Int) -> Bool {
  (every stretch in stretches { start <= stretch.span.start and stretch.span.end <= end })
    and every j in 0..stretches.size {
      every i in 0..j { stretches[i].span.end <= stretches[j].span.start }
    }
}

// Reads the first task that ends after `position`, which mustn't start before `earliest_start`.
pub fn read_next(manual: Manual, position: Position, earliest_start: Position) -> Layout? {
  claim if succeeds and result is some(layout) {
    every stretch in layout.stretches {
      gave_task(Viewer.next_task.calls, stretch.task, stretch.span.start, stretch.span.end)
        and stretch.agrees_with(Viewer.section_at.calls)
    }
  }

  claim if succeeds and result is some(layout) {
    are_between(layout.stretches, earliest_start, layout.task_end)
      and earliest_start <= layout.task_end <= layout.resume_at
      and position < layout.task_end
  }

  claim every index: Index {
    if viewer_shows(index)
        and earliest_start <= position
        and index.text.is_task_edge(earliest_start) {
      succeeds and match result {
        some(layout) => cover(layout.stretches, index.text, position, layout.resume_at)
          and index.text.is_task_edge(layout.task_end)
        none => every at in position..end_of_manual { not index.text.is_searchable(at) }
      }
    }
  }

  task = match Viewer.next_task(manual, position) {
    :task(found) => found
    :no_more => return none
    :unreadable => fail Problem.unreadable
  }

  if not earliest_start <= task.start <= task.end or task.end <= position { fail Problem.bad_task }
  read_sections(manual, task)
}

fn read_sections(manual: Manual, task: Task) -> Layout {
  require 0 <= task.start <= task.end
  claim if succeeds {
    every stretch in result.stretches {
      stretch.task == task.id
        and task.start <= stretch.span.start
        and stretch.span.end <= task.end
        and stretch.agrees_with(Viewer.section_at.calls)
    }
  }

  claim if succeeds {
    are_between(result.stretches, task.start, task.end)
      and task.end == result.task_end <= result.resume_at
  }

  claim every index: Index {
    if viewer_shows(index) and index.text.has_task(task) and index.text.is_task_edge(task.start) {
      succeeds and cover(result.stretches, index.text, task.start, result.resume_at)
    }
  }

  var stretches = List<Stretch>(), uncertain = List<Span>()
  var start = task.start, at = task.start, resume_at = task.end
  while at < task.end {
    invariant task.start <= start <= at <= task.end
    invariant are_between(stretches, task.start, start)
    invariant every word in start..at {
      said(Viewer.section_at.calls, word, :applies)
        or (said(Viewer.section_at.calls, word, :uncertain)
          and any section in uncertain { section.start <= word < section.end })
    }

    invariant every index: Index {
      if viewer_shows(index) and index.text.has_task(task) and index.text.is_task_edge(task.start) {
        cover(stretches, index.text, task.start, start)
          and index.text.is_unbroken(start, at)
          and not index.text.go_together(start - 1, start)
          and are_uncertain_sections(uncertain, index.text, start, at)
          and (every later in at..task.end {
            every earlier in start..at {
              index.text.section_at(earlier) != index.text.section_at(later)
            }
          })
          and every after in task.end..resume_at { not index.text.is_searchable(after) }
      }
    }

    :section(section) = Viewer.section_at(manual, at) else fail Problem.unreadable
    if section.end <= at { fail Problem.bad_section }

    end = min(section.end, task.end)
    match section.applicability {
      :applies => {}
      :uncertain => uncertain.push(Span { start: at, end })
      :inapplicable => {
        if start < at {
          stretches.push(Stretch { task: task.id, span: Span { start, end: at }, uncertain })
        }

        uncertain = []
        start = end
        resume_at = max(section.end, task.end)
      }
    }

    at = end
  }

  if start < at {
    stretches.push(Stretch { task: task.id, span: Span { start, end: at }, uncertain })
  }

  Layout { stretches, task_end: task.end, resume_at }
}

// Returns whether any of the span is in an uncertain section.
pub fn Stretch.is_uncertain(self, span: Span) -> Bool {
  claim result
    == any section in @uncertain { section.start < span.end and span.start < section.end }

  @uncertain.get(@count_uncertain_before(span.start)) is some(next) and next.start < span.end
}

// Returns whether an uncertain section has its last word in this range.
pub spec fn Stretch.has_uncertain_end(self, start: Int, end: Int) -> Bool {
  any section in @uncertain { start < section.end <= end }
}

// Returns whether an uncertain section has its first word in this range.
pub spec fn Stretch.has_uncertain_start(self, start: Int, end: Int) -> Bool {
  any section in @uncertain { start <= section.start < end }
}

// Widens the span as far as it can go without taking in another uncertain section.
pub fn Stretch.certain_around(self, span: Span) -> Span {
  proved require @span.holds(span)
  claim @span.holds(result) and result.holds(span)
  claim every at in @span.start..@span.end {
    (result.start <= at) == not @has_uncertain_end(at, span.start)
      and (at < result.end) == not @has_uncertain_start(span.end, at + 1)
  }

  before = @uncertain.get(@count_uncertain_before(span.start) - 1)
  after = @uncertain.get(@uncertain.partition_point(section => section.start < span.end))
  Span { start: before?.end else @span.start, end: after?.start else @span.end }
}

// Returns the first place from which `certain_around` no longer reaches back to `position`.
pub fn Stretch.certain_until(self, position: Position) -> Position {
  claim if position < @span.end { position < result <= @span.end }
  claim every start in @span.start..@span.end {
    (start < result) == not @has_uncertain_end(position, start)
  }

  @uncertain.get(@count_uncertain_before(position))?.end else @span.end
}

fn Stretch.count_uncertain_before(self, position: Position) -> Size {
  @uncertain.partition_point(section => section.end <= position)
}
