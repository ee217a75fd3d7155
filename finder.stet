// Turns a query's tightest matches into passages, and decides which of them are uncertain.

import ./layout { Position, Span, Stretch }
import ./matcher { Matcher, run_through }
import ./query { Query }
import ./viewer { Manual, every_read_worked }

// A match that has no smaller match inside it.
pub data Passage {
  // The id of the task that it's in.
  task: Int,
  // The position of its first word.
  start: Int,
  // The position after its last word.
  end: Int,
  // The positions of the words that make it a match, in rising order.
  highlights: List<Int>,
  // Whether it has text that may not apply to the aircraft, or such text could exclude it.
  is_uncertain: Bool,
}

// Returns whether the passage is inside the stretch, and is flagged if it has any uncertain text.
pub spec fn Passage.is_from(self, stretch: Stretch) -> Bool {
  @task == stretch.task
    and stretch.span.start <= @start < @end <= stretch.span.end
    and (@is_uncertain or every at in @start..@end { not stretch.doubts(at) })
}

pub type Finder {
  possible: Matcher,
  // Only a query with an exclusion needs this, since no other looks outside its passage.
  certain: Matcher?,
}
  claim every method {
    if succeeds { every_read_worked() }
  }

// Checks a query and prepares to search for it. This doesn't call the viewer.
pub fn Finder.new(manual: Manual, query: Query) -> Finder {
  possible = Matcher(manual, query, :possible)
  certain = if possible.has_exclusion() { Matcher(manual, query, :certain) } else { none }
  Finder { possible, certain }
}

// Returns the stretch's first passage that starts at or after `from`. Stretches have to be searched
// in order, and `from` has to be past the start of the last passage.
pub fn Finder.next_passage(edit self, stretch: Stretch, from: Position) -> Passage? {
  proved require stretch.span.start <= from <= stretch.span.end
  claim if succeeds and result is some(passage) {
    passage.is_from(stretch)
      and from <= passage.start
      and run_through(passage.highlights, passage.start, passage.end)
  }

  found = try @possible.next_tightest(stretch, from)
  span = found.span
  is_uncertain = stretch.is_uncertain(span) or @could_be_excluded(stretch, span)
  Passage {
    task: stretch.task,
    start: span.start,
    end: span.end,
    highlights: found.highlights,
    is_uncertain,
  }
}

// Once a stretch has no more passages, the tasks that end by this position have none either.
pub fn Finder.skip_to(self) -> Position { @possible.skip_to() }

fn Finder.could_be_excluded(edit self, stretch: Stretch, span: Span) -> Bool {
  proved require stretch.span.holds(span)

  if stretch.uncertain.is_empty() { return false }
  edit certain = @certain else return false
  not certain.finds_first(stretch, span)
}
