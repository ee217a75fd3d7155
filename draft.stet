// A page's passages, as they're collected from one task after another.

import ./finder { Finder, Passage }
import ./gaps { covers }
import ./layout { Position, Span, Stretch, end_of_manual, is_true_of }
import ./matcher { ask, ask_before }
import ./paging { Paging }
import ./proofs/first_match
import ./query { Query }
import ./range { Range }
import ./spec/contents { Contents, Index, viewer_shows }
import ./spec/goal { Goal }
import ./spec/meaning { is_tightest }
import ./viewer { Manual, Viewer, allowed, every_read_worked, gave_task }
import ./walk { Walk }

pub type Draft { pub readonly paging: Paging, pub readonly passages: List<Passage> = [] }
  claim @passages.size <= @paging.page_size
  claim starts_rise(@passages)
  claim every passage in @passages {
    @paging.first <= passage.start and passage.end <= @paging.range.end and passage.is_tidy()
  }
  claim every method { identical(@paging, old @paging) }
  claim every method {
    if succeeds { every_read_worked() }
  }

// Returns whether each passage starts after the one before it does. They may overlap.
pub spec fn starts_rise(passages: [Passage]) -> Bool {
  every j in 0..passages.size {
    every i in 0..j { passages[i].start < passages[j].start }
  }
}

pub spec fn start_before(passages: [Passage], position: Int) -> Bool {
  every passage in passages { passage.start < position }
}

// Returns whether the viewer's answers put the passage inside its task, and say that each word
// it leaves out is inapplicable, and that each other applies, or else is uncertain and it's
// flagged.
pub spec fn is_safe_to_show(
  passage: Passage,
  tasks: [CallOf<Viewer.next_task>],
  sections: [CallOf<Viewer.section_at>],
) -> Bool {
  passage.start < passage.end
    and gave_task(tasks, passage.task, passage.start, passage.end)
    and every at in passage.start..passage.end {
      allowed(sections, at, covers(passage.left_out, at), passage.is_uncertain)
    }
}

// Returns whether the passages are all right and in the range, and include each of its tightest
// matches that starts from `from` up to `until`.
pub spec fn lists_all(
  passages: [Passage],
  text: Contents,
  query: Query,
  range: Range,
  from: Int,
  until: Int,
) -> Bool {
  (every passage in passages {
    passage.is_right(text, query) and range.holds(passage.start, passage.end)
  })
    and every span: Span {
      if from <= span.start < until
          and range.holds(span.start, span.end)
          and is_tightest(text, query, span) {
        any passage in passages { passage.start == span.start and passage.end == span.end }
      }
    }
}

pub spec fn has_passage_at(text: Contents, query: Query, range: Range, start: Int) -> Bool {
  any span: Span {
    span.start == start and range.holds(span.start, span.end) and is_tightest(text, query, span)
  }
}

spec fn Draft.is_full_before(self, position: Int) -> Bool {
  @passages.size == @paging.page_size
    and start_before(@passages, position)
    and @paging.first <= position
}

spec fn Draft.is_right_until(self, text: Contents, goal: Goal, position: Int) -> Bool {
  lists_all(@passages, text, goal.query, @paging.range, @paging.first, position)
}

// Returns whether the page has each passage before the one that starts at `next`.
spec fn Draft.stops_at(self, text: Contents, goal: Goal, next: Int) -> Bool {
  @is_right_until(text, goal, next) and has_passage_at(text, goal.query, @paging.range, next)
}

pub fn Draft.new(paging: Paging) -> Draft { Draft { paging } }

// Collects the page. Like `add_stretch`, it returns the start of the first passage that doesn't
// fit, if there is one.
pub fn Draft.fill(edit self, manual: Manual, edit finder: Finder) -> Position? {
  spec goal = (old finder).goal()

  proved require @passages.is_empty() and finder.is_done_by(0)
  claim terminates
  claim if succeeds {
    every passage in @passages {
      is_safe_to_show(passage, Viewer.next_task.calls, Viewer.section_at.calls)
    }
  }

  claim if succeeds and result is some(next) { @is_full_before(next) }
  claim every index: Index {
    if viewer_shows(index) and (old finder).is_ready(index, ask_before(0)) {
      succeeds and match result {
        some(next) => @stops_at(index.text, goal, next)
        none => @is_right_until(index.text, goal, end_of_manual)
      }
    }
  }

  var walk = Walk(@paging)
  loop {
    decreases end_of_manual - walk.last_task_end
    invariant start_before(@passages, walk.last_task_end)
    invariant finder.goal() == goal and finder.is_done_by(walk.last_task_end)
    invariant every passage in @passages {
      is_safe_to_show(passage, Viewer.next_task.calls, Viewer.section_at.calls)
    }

    invariant every index: Index {
      if viewer_shows(index) and (old finder).is_ready(index, ask_before(0)) {
        walk.is_ready(index.text)
          and finder.is_ready(index, ask_before(walk.last_task_end))
          and @is_right_until(index.text, goal, walk.last_task_end)
      }
    }

    stretch = walk.next_stretch(manual, edit finder) else return none
    if @add_stretch(stretch, edit finder) is some(next) { return next }

    // The prover finds this by itself, but takes three times as long.
    prove every passage in @passages {
      is_safe_to_show(passage, Viewer.next_task.calls, Viewer.section_at.calls)
    }
  }
}

fn Draft.add_stretch(edit self, stretch: Stretch, edit finder: Finder) -> Position? {
  spec goal = (old finder).goal()

  proved require start_before(@passages, stretch.span.start) and @paging.first < stretch.span.end
  proved require finder.is_done_by(stretch.span.start) and stretch.span.start < @paging.range.end
  claim finder.goal() == goal
  claim if succeeds and result is none { finder.is_done_by(stretch.span.end) }
  claim every passage in @passages { (old @passages).has(passage) or passage.is_from(stretch) }
  claim if succeeds and result is some(next) { @is_full_before(next) }
  claim every index: Index {
    if is_true_of(index, stretch)
        and (old finder).is_ready(index, ask_before(stretch.span.start))
        and (old self).is_right_until(index.text, goal, stretch.span.start) {
      succeeds and match result {
        some(next) => @stops_at(index.text, goal, next)
        none => @is_right_until(index.text, goal, stretch.span.end)
          and finder.is_ready(index, ask_before(stretch.span.end))
      }
    }
  }

  var from: Position = max(stretch.span.start, @paging.first)
  until: Position = min(stretch.span.end, @paging.range.end)
  while finder.next_passage(stretch, from, until) is some(passage) {
    invariant start_before(@passages, from) and @paging.first <= from and finder.goal() == goal
    invariant finder.keeps_to(stretch)
    invariant every index: Index {
      if is_true_of(index, stretch)
          and (old finder).is_ready(index, ask_before(stretch.span.start))
          and (old self).is_right_until(index.text, goal, stretch.span.start) {
        @is_right_until(index.text, goal, from)
          and finder.is_ready(index, ask(stretch, from, until))
      }
    }

    // The token leads straight to a passage, so the last page is never an empty one.
    if @passages.size == @paging.page_size { return Position(passage.start) }
    from = passage.start + 1
    @passages.push(passage)
  }

  proof first_match.none_is_left(goal, stretch, from, @paging.range.end)
  none
}
