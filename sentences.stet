// Finds the sentences that a passage touches, from the marks on their last words.

import ./contents { Index }
import ./matcher { is_true_of }
import ./layout { Position, Span, Stretch }
import ./viewer { every_read_worked }
import ./word_cursor { WordCursor }

// The marks that have been read in one stretch, in order. They're kept because the cursor can't go
// back, and a mark that's an edge for one passage may not be for the next.
pub type Marks {
  all: List<Position> = [],
  // Those outside uncertain sections, which are edges for every passage.
  certain: List<Position> = [],
  // Where reading goes on from.
  unread: Position = 0,
}
  claim rise_until(@all, @unread) and rise_until(@certain, @unread)

spec fn rise_until(marks: [Position], end: Int) -> Bool {
  (every mark in marks { mark < end }) and every j in 0..marks.size {
    every i in 0..j { marks[i] < marks[j] }
  }
}

// Returns whether the marks are on the stretch's words, and the certain ones are told apart.
pub spec fn Marks.are_from(self, stretch: Stretch) -> Bool {
  (every mark in @all {
    stretch.span.start <= mark < stretch.span.end
      and not stretch.gaps.has(mark)
      and (stretch.doubts(mark) or @certain.has(mark))
  }) and every mark in @certain { @all.has(mark) and not stretch.doubts(mark) }
}

// Returns whether the cursor can go on from where reading stopped.
pub spec fn Marks.are_ready(self, index: Index, stretch: Stretch, cursor: WordCursor) -> Bool {
  @unread <= stretch.span.end and cursor.is_ready(index, max(@unread, stretch.span.start))
}

pub fn Marks.new() -> Marks {
  claim every stretch: Stretch { result.are_from(stretch) }

  Marks {}
}

// Reads the marks that say how far a passage is widened, and returns it widened. Passages have to
// come in order.
pub fn Marks.widen(
  edit self,
  edit cursor: WordCursor,
  stretch: Stretch,
  passage: Span,
  reach: Int,
) -> Span {
  proved require stretch.can_show(passage) and reach >= 0 and @are_from(stretch)
  claim terminates
  claim if succeeds {
    @are_from(stretch)
      and stretch.can_show(result)
      and result.holds(passage)
      and every_read_worked()
  }

  claim cursor.word == old cursor.word
  claim every index: Index {
    if is_true_of(index, stretch) and (old self).are_ready(index, stretch, old cursor) {
      succeeds and @are_ready(index, stretch, cursor)
    }
  }

  limits = stretch.within_reach(passage, reach)

  // A mark on the word before the limit makes the limit a sentence's start.
  @unread = max(@unread, max(limits.start - 1, stretch.span.start))
  while @unread < limits.end and (@certain.last() else -1) < passage.end - 1 {
    decreases limits.end - @unread
    invariant @are_from(stretch) and every_read_worked()
    invariant cursor.word == old cursor.word and stretch.span.start <= @unread
    invariant every index: Index {
      if is_true_of(index, stretch) and (old self).are_ready(index, stretch, old cursor) {
        @are_ready(index, stretch, cursor)
      }
    }

    mark = cursor.seek_in(stretch, @unread)
    if mark >= limits.end { break }
    @add(stretch, mark)
  }

  sentences = @sentences_of(stretch, passage)
  stretch.gaps.trim(Span {
    start: max(sentences.start, limits.start),
    end: min(sentences.end, limits.end),
  })
}

fn Marks.add(edit self, stretch: Stretch, mark: Position) {
  proved require @are_from(stretch) and @unread <= mark
  proved require stretch.span.start <= mark < stretch.span.end and not stretch.gaps.has(mark)
  claim @are_from(stretch) and @all == old @all + [mark] and @unread == mark + 1

  @unread = mark + 1
  @all.push(mark)
  if stretch.uncertain_word_in(Span { start: mark, end: mark + 1 }) is none { @certain.push(mark) }
}

// Returns the sentences that the passage touches. Where a mark wasn't read, they seem to go on.
pub fn Marks.sentences_of(self, stretch: Stretch, passage: Span) -> Span {
  proved require stretch.can_show(passage) and @are_from(stretch)
  claim stretch.can_show(result) and result.holds(passage)

  nearest = between(@all, stretch, passage)
  if stretch.uncertain.is_empty() { return stretch.gaps.trim(nearest) }

  // A mark in another uncertain section may not be there, so the sentence may go on.
  sure = stretch.certain_around(passage)
  widest = between(@certain, stretch, passage)
  stretch.gaps.trim(Span {
    start: if nearest.start > sure.start { nearest.start } else { widest.start },
    end: if nearest.end <= sure.end { nearest.end } else { widest.end },
  })
}

// Returns a position that no later passage is widened past, once this one has been widened.
pub fn Marks.floor(self, stretch: Stretch, passage: Span, reach: Int) -> Position {
  proved require stretch.span.holds(passage) and reach >= 0 and @are_from(stretch)

  max(stretch.within_reach(passage, reach).start, between(@certain, stretch, passage).start)
}

// Widens the passage to the nearest of these marks on each side, or else to the stretch's ends.
fn between(marks: [Position], stretch: Stretch, passage: Span) -> Span {
  proved require stretch.span.holds(passage) and rise_until(marks, stretch.span.end)
  proved require every mark in marks { stretch.span.start <= mark }
  claim stretch.span.holds(result) and result.holds(passage)
  claim result.start == stretch.span.start or any mark in marks { mark + 1 == result.start }
  claim result.end == stretch.span.end or any mark in marks { mark + 1 == result.end }
  claim every mark in marks {
    not result.start <= mark < passage.start and not passage.end <= mark + 1 < result.end
  }

  before = marks.get(marks.partition_point(mark => mark < passage.start) - 1)
  after = marks.get(marks.partition_point(mark => mark < passage.end - 1))
  Span {
    start: if before is some(mark) { mark + 1 } else { stretch.span.start },
    end: if after is some(mark) { mark + 1 } else { stretch.span.end },
  }
}
