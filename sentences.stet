// Finds the sentences that a passage touches, from the marks on their last words.

import ./layout { Position, Span, Stretch }
import ./word_cursor { WordCursor }

// The marks that have been read in one stretch, in order. They're kept because the cursor can't go
// back, and a mark that's an edge for one passage may not be for the next.
pub type Marks {
  all: List<Position> = [],
  // Those outside uncertain sections, which are edges for every passage.
  certain: List<Position> = [],
  // Where reading goes on from.
  unread: Position = 0,
}

pub fn Marks.new() -> Marks { Marks {} }

// Reads the marks that say how far a passage is widened, and returns it widened. Passages have to
// come in order.
pub fn Marks.widen(
  edit self,
  edit cursor: WordCursor,
  stretch: Stretch,
  passage: Span,
  reach: Int,
) -> Span {
  limits = stretch.within_reach(passage, reach)

  // A mark on the word before the limit makes the limit a sentence's start.
  @unread = max(@unread, max(limits.start - 1, stretch.span.start))
  while @unread < limits.end and (@certain.last() else -1) < passage.end - 1 {
    mark = cursor.seek_in(stretch, @unread)
    if mark >= limits.end { break }

    @unread = mark + 1
    @all.push(mark)
    if stretch.uncertain_word_in(Span { start: mark, end: mark + 1 }) is none {
      @certain.push(mark)
    }
  }

  sentences = @sentences_of(stretch, passage)
  stretch.gaps.trim(Span {
    start: max(sentences.start, limits.start),
    end: min(sentences.end, limits.end),
  })
}

// Returns the sentences that the passage touches. Where a mark wasn't read, they seem to go on.
pub fn Marks.sentences_of(self, stretch: Stretch, passage: Span) -> Span {
  nearest = between(@all, stretch, passage)
  if stretch.uncertain.is_empty() { return stretch.gaps.trim(nearest) }

  // A mark in another uncertain section may not be there, so the sentence may go on.
  sure = stretch.certain_around(passage)
  widest = between(@certain, stretch, passage)
  stretch.gaps.trim(Span {
    start: if nearest.start > sure.start { nearest.start } else { widest.start },
    end: if nearest.end <= sure.end { nearest.end } else { widest.end },
  })
}

// Returns a position that no later passage is widened past, once this one has been widened.
pub fn Marks.floor(self, stretch: Stretch, passage: Span, reach: Int) -> Position {
  max(stretch.within_reach(passage, reach).start, between(@certain, stretch, passage).start)
}

// Widens the passage to the nearest of these marks on each side, or else to the stretch's ends.
fn between(marks: [Position], stretch: Stretch, passage: Span) -> Span {
  before = marks.get(marks.partition_point(mark => mark < passage.start) - 1)
  after = marks.get(marks.partition_point(mark => mark < passage.end - 1))
  Span {
    start: if before is some(mark) { mark + 1 } else { stretch.span.start },
    end: if after is some(mark) { mark + 1 } else { stretch.span.end },
  }
}
