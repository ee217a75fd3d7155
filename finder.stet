// Turns a query's tightest matches into passages, and decides which of them are uncertain.

import ./gaps { are_apart, covers }
import ./layout { Position, Span, Stretch, is_true_of }
import ./matcher { Ask, Matcher, ask, ask_before, run_through }
import ./problem { Problem }
import ./proofs/certainty { has_an_exclusion }
import ./proofs/first_match { none_ends_before }
import ./query { Query, is_well_formed }
import ./spec/contents { Contents, Index, viewer_shows }
import ./spec/goal { Goal }
import ./spec/meaning { is_in_doubt, is_tightest, matches }
import ./viewer { Manual, every_read_worked }

// A match that has no smaller match inside it.
//
// WARNING: The text from `start` to `end` may include another aircraft's figures. Never show it
// without removing the ranges in `left_out`.
pub data Passage {
  // The id of the task that it's in.
  task: Int,
  // The position of its first word.
  start: Int,
  // The position after its last word.
  end: Int,
  // The positions of the words that make it a match, in rising order.
  highlights: List<Int>,
  // Whether it has text that may not apply to the aircraft, or such text could exclude it.
  is_uncertain: Bool,
  // The ranges that you MUST NOT SHOW. They're just the passage's inapplicable words, in order,
  // with touching ranges joined. Most passages have none.
  left_out: List<Span>,
}

pub fn Passage.span(self) -> Span {
  proved require 0 <= @start < @end

  Span { start: @start, end: @end }
}

// Returns whether the highlights run from the passage's first word to its last, and the ranges to
// leave out lie between them.
pub spec fn Passage.is_tidy(self) -> Bool {
  run_through(@highlights, @start, @end)
    and are_apart(@left_out, @start, @end)
    and every at in @highlights { not covers(@left_out, at) }
}

// Returns whether the passage is inside the stretch, leaves out just its gaps, and is flagged if it
// has any uncertain text.
pub spec fn Passage.is_from(self, stretch: Stretch) -> Bool {
  @task == stretch.task
    and stretch.span.start <= @start < @end <= stretch.span.end
    and (every at in @start..@end { covers(@left_out, at) == stretch.gaps.has(at) })
    and (@is_uncertain or every at in @start..@end { not stretch.doubts(at) })
}

// Returns whether the passage is a tightest match, with its task's id, leaves out just its
// inapplicable words, and is flagged just if it's in doubt.
pub spec fn Passage.is_right(self, text: Contents, query: Query) -> Bool {
  0 <= @start < @end
    and is_tightest(text, query, Span { start: @start, end: @end })
    and text.task_at(@start)?.id == @task
    and (every at in @start..@end { covers(@left_out, at) == not text.is_searchable(at) })
    and @is_uncertain == is_in_doubt(text, query, Span { start: @start, end: @end })
}

pub type Finder {
  possible: Matcher,
  // Only a query with an exclusion needs this, since no other looks outside its passage.
  assured: Matcher?,
}
  claim @possible.goal.standard is :possible
  claim match @assured {
    some(assured) => assured.goal == Goal { query: @possible.goal.query, standard: :assured }
    none => not has_an_exclusion(@possible.goal.query)
  }
  claim every method { @goal() == old @goal() }
  claim every method {
    if succeeds { every_read_worked() }
  }

pub spec fn Finder.goal(self) -> Goal { @possible.goal }

pub spec fn Finder.is_ready(self, index: Index, question: Ask) -> Bool {
  @possible.is_ready(index, question) and is_ready_if_there(@assured, index, question)
}

pub spec fn Finder.keeps_to(self, stretch: Stretch) -> Bool { @possible.keeps_to(stretch) }

pub spec fn Finder.is_done_by(self, position: Int) -> Bool { @possible.is_done_by(position) }

spec fn is_ready_if_there(matcher: Matcher?, index: Index, question: Ask) -> Bool {
  if matcher is some(present) { present.is_ready(index, question) } else { true }
}

// Checks a query and prepares to search for it. This doesn't call the viewer.
pub fn Finder.new(manual: Manual, query: Query) -> Finder {
  claim if is_well_formed(query) { succeeds or fails Problem.query_too_deep } else { fails }
  claim if succeeds {
    result.goal().query == query
      and result.is_done_by(0)
      and every index: Index { result.is_ready(index, ask_before(0)) }
  }

  possible = Matcher(manual, query, :possible)
  assured = if possible.has_exclusion() { Matcher(manual, query, :assured) } else { none }
  Finder { possible, assured }
}

// Returns the stretch's first passage that starts at or after `from`, if it ends by `until`.
// Stretches have to be searched in order, each with one `until`, and `from` has to be past the
// start of the last passage.
pub inline fn Finder.next_passage(
  edit self,
  stretch: Stretch,
  from: Position,
  until: Position,
) -> Passage? {
  proved require stretch.can_search(from, until) and @keeps_to(stretch)
  claim if succeeds { @keeps_to(stretch) and @is_done_by(stretch.span.end) }
  claim if succeeds and result is some(passage) {
    passage.is_from(stretch)
      and from <= passage.start
      and passage.end <= until
      and passage.is_tidy()
  }

  claim every index: Index {
    if is_true_of(index, stretch) and (old self).is_ready(index, ask(stretch, from, until)) {
      succeeds and match result {
        some(passage) => passage.is_right(index.text, @goal().query)
          and none_ends_before(index.text, @goal(), from, passage.end)
          and @is_ready(index, ask(stretch, passage.start + 1, until))
        none => none_ends_before(index.text, @goal(), from, until + 1)
          and @is_ready(index, ask(stretch, from, until))
      }
    }
  }

  next = @possible.next_tightest(stretch, from, until)
  proof @possible.moves_on(stretch)
  found = try next
  span = found.span
  is_uncertain =
    stretch.uncertain_word_in(span) is not none or @could_be_excluded(stretch, span, until)
  Passage {
    task: stretch.task,
    start: span.start,
    end: span.end,
    highlights: found.highlights,
    is_uncertain,
    left_out: stretch.gaps.inside(span),
  }
}

// Once the tasks up to `done` have been searched, returns a position such that those which end by
// it have no passages.
pub fn Finder.skip(edit self, done: Position) -> Position {
  claim if succeeds and (old self).is_done_by(done) { @is_done_by(done) }
  claim every index: Index {
    if viewer_shows(index) and (old self).is_ready(index, ask_before(done)) {
      succeeds
        and none_ends_before(index.text, @goal(), done, result + 1)
        and @is_ready(index, ask_before(done))
    }
  }

  @possible.skip(done)
}

fn Finder.could_be_excluded(edit self, stretch: Stretch, span: Span, until: Position) -> Bool {
  proved require stretch.can_search(span.start, until) and span.end <= until
  claim identical(@possible, old @possible)
  claim every index: Index {
    if is_true_of(index, stretch)
        and is_tightest(index.text, @goal().query, span)
        and is_ready_if_there(old @assured, index, ask(stretch, span.start, until)) {
      succeeds
        and result == not matches(index.text, @goal().query, :assured, span)
        and is_ready_if_there(@assured, index, ask(stretch, span.start, until))
    }
  }

  proof certainty.compare_standards(@goal().query, stretch)
  if stretch.uncertain.is_empty() { return false }
  edit assured = @assured else return false
  not assured.finds_first(stretch, span, until)
}
