// What it means to widen a passage. These definitions are what excerpts are proved against, so they
// share only data types with them. A passage is given here by its `start` and `end`.

import ../finder { Passage }
import ../layout { Span, Stretch }
import ../query { Query }
import ../range { Range }
import ./contents { Contents }
import ./meaning { is_tightest }

pub spec data Widening { mark: Int, reach: Int, range: Range }

// Returns whether a sentence ends with the word at `at` whenever this passage applies.
pub spec fn Widening.is_edge(self, text: Contents, start: Int, end: Int, at: Int) -> Bool {
  text.has(@mark, at)
    and text.is_searchable(at)
    and (not text.is_uncertain(at)
      or any own in start..end { text.section_at(own) == text.section_at(at) })
}

// Returns whether the word is in a sentence that the passage touches.
pub spec fn Widening.is_in_sentences(self, text: Contents, start: Int, end: Int, at: Int) -> Bool {
  text.is_searchable(at)
    and (every before in at..start {
      text.share_a_task(start, before) and not @is_edge(text, start, end, before)
    })
    and text.share_a_task(start, at)
    and every after in end - 1..at { not @is_edge(text, start, end, after) }
}

// Returns whether the widened passage has this word.
pub spec fn Widening.widens_to(self, text: Contents, start: Int, end: Int, at: Int) -> Bool {
  opaque

  @is_in_sentences(text, start, end, at)
    and @range.holds(at, at + 1)
    and text.count(at, start) <= @reach
    and text.count(end, at + 1) <= @reach
}

// Returns whether the range runs from the first word of the widened passages to their last.
pub spec fn Widening.spans(
  self,
  text: Contents,
  passages: [Passage],
  start: Int,
  end: Int,
) -> Bool {
  (every passage in passages {
    every at: Int {
      if @widens_to(text, passage.start, passage.end, at) { start <= at < end }
    }
  })
    and (any passage in passages { @widens_to(text, passage.start, passage.end, start) })
    and (any passage in passages { @widens_to(text, passage.start, passage.end, end - 1) })
}

// Returns whether nothing that starts at or after `from` is widened to a word before `floor`.
pub spec fn Widening.has_floor(self, text: Contents, from: Int, floor: Int) -> Bool {
  every later: Span {
    every at: Int {
      if from <= later.start and @widens_to(text, later.start, later.end, at) { floor <= at }
    }
  }
}

// Nothing is widened back into an earlier task.
pub proof fn a_task_is_a_floor(rule: Widening, stretch: Stretch) {
  claim every text: Contents {
    if stretch.is_in(text) { rule.has_floor(text, stretch.span.end, stretch.span.end) }
  }
}

// Returns whether none of the range's passages after this position is widened to a word before
// it.
pub spec fn Widening.divides_at(self, text: Contents, query: Query, position: Int) -> Bool {
  every later: Span {
    every at: Int {
      if position <= later.start
          and @range.holds(later.start, later.end)
          and is_tightest(text, query, later)
          and @widens_to(text, later.start, later.end, at) {
        position <= at
      }
    }
  }
}
