// Reads a manual a task at a time, and notes which of each task's text may not apply.

import ./gaps { Gaps, covers }
import ./problem { Problem }
import ./range { Range }
import ./spec/contents { Contents, Index, viewer_shows }
import ./viewer { Manual, Task, Viewer, allowed, every_read_worked, gave_task }

pub type Position = Int where it >= 0

// No task can hold this position, since a task's end is past its last word.
pub const end_of_manual: Position = Int.max_value()

// The positions from `start` up to, but not including, `end`.
pub data Span { start: Position, end: Position } where start < end

pub spec fn Span.holds(self, inner: Span) -> Bool { @start <= inner.start and inner.end <= @end }

pub spec fn Span.overlaps(self, other: Span) -> Bool { @start < other.end and other.start < @end }

// Returns the least span that holds both.
pub fn Span.joined(self, other: Span) -> Span {
  Span { start: min(@start, other.start), end: max(@end, other.end) }
}

// The text of one task, which a passage has to stay inside.
pub type Stretch {
  pub readonly task: Int,
  pub readonly span: Span,
  // Its inapplicable text.
  pub readonly gaps: Gaps,
  // Its uncertain sections, in order.
  pub readonly uncertain: List<Span>,
}
  claim every at: Int {
    if @gaps.has(at) { @span.start <= at < @span.end }
  }
  claim every section in @uncertain { @span.holds(section) }
  claim spans_are_separate(@uncertain)

pub spec fn Stretch.doubts(self, position: Int) -> Bool {
  any section in @uncertain { section.start <= position < section.end }
}

// Returns whether the span is in the stretch, and neither starts nor ends in a gap.
pub spec fn Stretch.can_show(self, span: Span) -> Bool {
  @span.holds(span) and not @gaps.has(span.start) and not @gaps.has(span.end - 1)
}

// Returns whether a search from one position until another would stay in the stretch.
pub spec fn Stretch.can_search(self, from: Int, until: Int) -> Bool {
  @span.start <= from <= @span.end and @span.start <= until <= @span.end
}

// Returns whether these calls said that each word in a gap is inapplicable, and of each other word
// that it applies, or else that it's uncertain and the stretch records that.
pub spec fn Stretch.agrees_with(self, calls: [CallOf<Viewer.section_at>]) -> Bool {
  every at in @span.start..@span.end { allowed(calls, at, @gaps.has(at), @doubts(at)) }
}

// Returns whether the manual has this stretch, with just these gaps and uncertain sections.
pub spec fn Stretch.is_in(self, text: Contents) -> Bool {
  text.is_in_one_task(@span.start, @span.end)
    and text.task_at(@span.start)?.id == @task
    and (every at: Int {
      if text.share_a_task(@span.start, at) { @span.start <= at < @span.end }
    })
    and (every at in @span.start..@span.end { text.is_searchable(at) == not @gaps.has(at) })
    and are_uncertain_sections(@uncertain, text, @span.start, @span.end)
}

// A stretch's gaps give the same counts as the manual.
pub proof fn counts_agree(text: Contents, stretch: Stretch, start: Int, end: Int) {
  require stretch.is_in(text)
  decreases max(end - start, 0)
  claim if stretch.span.start <= start <= end <= stretch.span.end {
    text.count(start, end) == stretch.gaps.count(start, end)
  }

  if start < end { counts_agree(text, stretch, start, end - 1) }
}

pub proof fn all_counts_agree(stretch: Stretch) {
  claim every text: Contents {
    every start in stretch.span.start..=stretch.span.end {
      every end in start..=stretch.span.end {
        if stretch.is_in(text) { text.count(start, end) == stretch.gaps.count(start, end) }
      }
    }
  }
}

// Returns whether these are the uncertain sections of a range, cut off at its ends.
pub spec fn are_uncertain_sections(spans: [Span], text: Contents, start: Int, end: Int) -> Bool {
  (every at in start..end {
    text.is_uncertain(at) == any span in spans { span.start <= at < span.end }
  })
    and every span in spans {
      every at in start..end {
        (text.section_at(at) == text.section_at(span.start)) == (span.start <= at < span.end)
      }
    }
}

// Returns whether the spans are in order, and share no word.
pub spec fn spans_are_separate(spans: [Span]) -> Bool {
  every i in 0..spans.size {
    every j in i + 1..spans.size { spans[i].end <= spans[j].start }
  }
}

// What there is to search in one task.
pub data Layout {
  // It's none if every word of the task is inapplicable.
  stretch: Stretch?,
  task_end: Position,
  // Where to look for the next task. It's past `task_end` if inapplicable text goes on from there.
  resume_at: Position,
}

// Returns whether the manual has this stretch, and no other searchable text from `start` up to
// where the search resumes.
pub spec fn Layout.accounts_for(self, text: Contents, start: Int) -> Bool {
  (if @stretch is some(stretch) { stretch.is_in(text) }) and every at in start..@resume_at {
    if text.is_searchable(at) {
      @stretch is some(stretch) and stretch.span.start <= at < @task_end
    }
  }
}

// Returns whether the stretch, if there is one, ends with its task and starts no sooner than this.
pub spec fn Layout.follows(self, start: Int) -> Bool {
  start <= @task_end <= @resume_at
    and if @stretch is some(stretch) {
      start <= stretch.span.start and stretch.span.end == @task_end
    }
}

// Reads the first task that ends after `position`, which mustn't start before `earliest_start`. If
// it doesn't start before `until`, it returns none, and reads no sections.
pub fn read_next(
  manual: Manual,
  position: Position,
  earliest_start: Position,
  until: Int = end_of_manual,
) -> Layout? {
  claim if succeeds { every_read_worked() }
  claim if succeeds and result is some(layout) and layout.stretch is some(stretch) {
    gave_task(Viewer.next_task.calls, stretch.task, stretch.span.start, stretch.span.end)
      and stretch.agrees_with(Viewer.section_at.calls)
      and stretch.span.start < until
  }

  claim if succeeds and result is some(layout) {
    layout.follows(earliest_start) and position < layout.task_end
  }

  claim every index: Index {
    if viewer_shows(index)
        and earliest_start <= position
        and index.text.is_task_edge(earliest_start) {
      succeeds and match result {
        some(layout) =>
          layout.accounts_for(index.text, position) and index.text.is_task_edge(layout.task_end)
        none => every at in position..until { not index.text.is_searchable(at) }
      }
    }
  }

  task = match Viewer.next_task(manual, position) {
    :task(found) => found
    :no_more => return none
    :unreadable => fail Problem.unreadable
  }

  if not earliest_start <= task.start <= task.end or task.end <= position { fail Problem.bad_task }
  if task.start >= until { return none }
  read_sections(manual, task)
}

fn read_sections(manual: Manual, task: Task) -> Layout {
  require 0 <= task.start <= task.end
  claim if succeeds and result.stretch is some(stretch) {
    stretch.task == task.id
      and stretch.span.start == task.start
      and stretch.agrees_with(Viewer.section_at.calls)
  }

  claim if succeeds { result.follows(task.start) and result.task_end == task.end }
  claim every index: Index {
    if viewer_shows(index) and index.text.has_task(task) and index.text.is_task_edge(task.start) {
      succeeds and result.accounts_for(index.text, task.start)
    }
  }

  var gaps = Gaps(), uncertain = List<Span>()
  var at = task.start, resume_at = task.end
  while at < task.end {
    invariant task.start <= at <= task.end
    invariant every word: Int {
      if gaps.has(word) { task.start <= word < at }
    }

    invariant every word in task.start..at {
      allowed(Viewer.section_at.calls, word, gaps.has(word), covers(uncertain, word))
    }

    invariant every index: Index {
      if viewer_shows(index) and index.text.has_task(task) and index.text.is_task_edge(task.start) {
        (every word in task.start..at { index.text.is_searchable(word) == not gaps.has(word) })
          and are_uncertain_sections(uncertain, index.text, task.start, at)
          and (every later in at..task.end {
            every earlier in task.start..at {
              index.text.section_at(earlier) != index.text.section_at(later)
            }
          })
          and every after in task.end..resume_at { not index.text.is_searchable(after) }
      }
    }

    :section(section) = Viewer.section_at(manual, at) else fail Problem.unreadable
    if section.end <= at { fail Problem.bad_section }

    end = min(section.end, task.end)
    match section.applicability {
      :applies => {}
      :uncertain => uncertain.push(Span { start: at, end })
      :inapplicable => {
        gaps.add(Span { start: at, end })
        resume_at = max(section.end, task.end)
      }
    }

    at = end
  }

  first_word = gaps.end_of(task.start) else task.start
  if first_word >= task.end {
    return Layout { stretch: none, task_end: task.end, resume_at }
  }

  span = Span { start: task.start, end: task.end }
  Layout {
    stretch: Stretch { task: task.id, span, gaps, uncertain },
    task_end: task.end,
    resume_at,
  }
}

// Returns the position of one of the span's uncertain words, if it has any.
pub fn Stretch.uncertain_word_in(self, span: Span) -> Position? {
  claim match result {
    some(at) => span.start <= at < span.end and @doubts(at)
    none => every at in span.start..span.end { not @doubts(at) }
  }

  section = try @first_uncertain_in(span)
  min(section.end, span.end) - 1
}

// Returns the span's part of each uncertain section that it has words of.
pub fn Stretch.uncertain_inside(self, span: Span) -> List<Span> {
  claim spans_are_separate(result) and every range in result { span.holds(range) }
  claim every at in span.start..span.end { covers(result, at) == @doubts(at) }
  claim every text: Contents {
    if @is_in(text) and @span.holds(span) {
      are_uncertain_sections(result, text, span.start, span.end)
    }
  }

  first = @count_uncertain_before(span.start)
  end = @uncertain.partition_point(section => section.start < span.end)
  @uncertain[first..end].map(section => Span {
    start: max(section.start, span.start),
    end: min(section.end, span.end),
  })
}

// Returns whether an uncertain section has its last word in this range.
pub spec fn Stretch.has_uncertain_end(self, start: Int, end: Int) -> Bool {
  any section in @uncertain { start < section.end <= end }
}

// Returns whether an uncertain section has its first word in this range.
pub spec fn Stretch.has_uncertain_start(self, start: Int, end: Int) -> Bool {
  any section in @uncertain { start <= section.start < end }
}

// Returns whether `bounds` is as far as the span can go without taking in another uncertain
// section.
pub spec fn Stretch.stops_at_other_sections(self, bounds: Span, span: Span) -> Bool {
  @span.holds(bounds) and bounds.holds(span) and every at in @span.start..@span.end {
    (bounds.start <= at) == not @has_uncertain_end(at, span.start)
      and (at < bounds.end) == not @has_uncertain_start(span.end, at + 1)
  }
}

// Widens the span as far as it can go without taking in another uncertain section. The result may
// have uncertain words, but they apply whenever the span's do.
pub fn Stretch.up_to_other_sections(self, span: Span) -> Span {
  proved require @span.holds(span)
  claim @stops_at_other_sections(result, span)

  before = @uncertain.get(@count_uncertain_before(span.start) - 1)
  after = @uncertain.get(@uncertain.partition_point(section => section.start < span.end))
  Span { start: before?.end else @span.start, end: after?.start else @span.end }
}

// Returns whether `span` has words of each uncertain section that `other` does.
pub spec fn Stretch.has_sections_of(self, span: Span, other: Span) -> Bool {
  every section in @uncertain {
    if section.overlaps(other) { section.overlaps(span) }
  }
}

// Returns whether `limits` is as far as this many words of the range go on each side of the span.
pub spec fn Stretch.is_reach(self, limits: Span, span: Span, reach: Int, range: Range) -> Bool {
  @span.holds(limits) and limits.holds(span) and every at in @span.start..=@span.end {
    (limits.start <= at)
        == (@gaps.count(at, span.start) <= reach and @gaps.count(at, range.start) <= 0)
      and (at <= limits.end) == (@gaps.count(span.end, at) <= reach and at <= range.end)
  }
}

// Widens the span by up to this many of the range's words on each side, not counting those in gaps.
// It takes in any gap before the first, even outside the range, so that the word before isn't in
// one.
pub fn Stretch.within_reach(self, span: Span, reach: Int, range: Range) -> Span {
  proved require @span.holds(span) and range.holds(span.start, span.end) and reach >= 0
  claim @is_reach(result, span, reach, range)
  claim result.end <= range.end
  claim every at in result.start..range.start { @gaps.has(at) }

  start = @gaps.go_back(span.start, reach, @span.start)
  Span {
    start: if start < range.start { @gaps.go_back(range.start, 0, start) } else { start },
    end: @gaps.go_ahead(span.end, reach, min(@span.end, range.end)),
  }
}

// Returns the whole of the first uncertain section that the span has words of.
pub fn Stretch.first_uncertain_in(self, span: Span) -> Span? {
  claim if result is some(first) { @uncertain.has(first) and first.overlaps(span) }
  claim every section in @uncertain {
    if section.overlaps(span) { result is some(first) and first.end <= section.end }
  }

  next = try @uncertain.get(@count_uncertain_before(span.start))
  if next.start < span.end { next } else { none }
}

fn Stretch.count_uncertain_before(self, position: Position) -> Size {
  @uncertain.partition_point(section => section.end <= position)
}

// Returns whether the viewer has answered truly of an index that has this stretch.
pub spec fn is_true_of(index: Index, stretch: Stretch) -> Bool {
  viewer_shows(index) and stretch.is_in(index.text)
}
