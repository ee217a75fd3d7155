// Goes through the tasks that may have results for a page, and jumps over the rest.

import ./finder { Finder }
import ./layout { Position, Stretch }
import ./matcher { ask_before }
import ./paging { Paging }
import ./proofs/first_match { none_ends_before, none_starts_in }
import ./spec/contents { Contents, Index, viewer_shows }
import ./viewer { Manual, Viewer, every_read_worked, gave_task }

pub type Walk {
  pub readonly paging: Paging,
  // It's 0 until a task has been read.
  pub readonly last_task_end: Position = 0,
  // Where to look for the next task.
  resume_at: Position,
}
  claim @paging.first <= @resume_at and @last_task_end <= @resume_at
  claim every method { identical(@paging, old @paging) }
  claim every method {
    if succeeds { every_read_worked() }
  }

// Returns where the page's passages that are still to be found may start.
pub spec fn Walk.unsearched_from(self) -> Int { max(@paging.first, @last_task_end) }

// Returns whether the walk is between tasks, and will pass no searchable word when it resumes.
pub spec fn Walk.is_ready(self, text: Contents) -> Bool {
  text.is_task_edge(@last_task_end)
    and every at in @unsearched_from()..@resume_at { not text.is_searchable(at) }
}

pub fn Walk.new(paging: Paging) -> Walk { Walk { paging, resume_at: paging.first } }

// Returns the next stretch that may have a passage in the range. The finder has to be done with the
// one before.
pub inline fn Walk.next_stretch(edit self, manual: Manual, edit finder: Finder) -> Stretch? {
  spec goal = (old finder).goal()
  spec from = (old self).unsearched_from()

  proved require finder.is_done_by(@last_task_end)
  claim terminates
  claim finder.goal() == goal
  claim if succeeds and result is some(stretch) {
    old @last_task_end <= stretch.span.start < @paging.range.end
      and from < stretch.span.end == @last_task_end
      and finder.is_done_by(stretch.span.start)
      and gave_task(Viewer.next_task.calls, stretch.task, stretch.span.start, stretch.span.end)
      and stretch.agrees_with(Viewer.section_at.calls)
  }

  // No match in the range is passed over.
  claim every index: Index {
    if viewer_shows(index)
        and (old self).is_ready(index.text)
        and (old finder).is_ready(index, ask_before(old @last_task_end)) {
      succeeds and match result {
        some(stretch) => stretch.is_in(index.text)
          and none_starts_in(index.text, goal, from, stretch.span.start)
          and @is_ready(index.text)
          and finder.is_ready(index, ask_before(stretch.span.start))
        none => none_ends_before(index.text, goal, from, @paging.range.end + 1)
      }
    }
  }

  while @resume_at < @paging.range.end {
    decreases @paging.range.end - @resume_at
    invariant identical(@paging, old @paging) and old @last_task_end <= @last_task_end
    invariant finder.goal() == goal and finder.is_done_by(@last_task_end) and every_read_worked()
    invariant every index: Index {
      if viewer_shows(index)
          and (old self).is_ready(index.text)
          and (old finder).is_ready(index, ask_before(old @last_task_end)) {
        @is_ready(index.text)
          and finder.is_ready(index, ask_before(@last_task_end))
          and none_starts_in(index.text, goal, from, @resume_at)
      }
    }

    var position = @resume_at
    if @last_task_end > 0 { position = max(position, finder.skip(@last_task_end)) }
    if position >= @paging.range.end { break }

    task = layout.read_next(manual, position, @last_task_end, @paging.range.end) else break
    (@last_task_end, @resume_at) = (task.task_end, task.resume_at)
    if task.stretch is not none { return take task.stretch }
  }

  none
}
