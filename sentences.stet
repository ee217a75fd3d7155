// Finds the sentences that a passage touches, from the marks on their last words.

part proofs/edges

import ./layout { Position, Span, Stretch, all_counts_agree, counts_agree, is_true_of }
import ./range { Range }
import ./spec/contents { Contents, Index }
import ./spec/widening { Widening }
import ./viewer { every_read_worked }
import ./word_cursor { WordCursor }

// The marks that have been read in one stretch, in order. They're kept because the cursor can't go
// back, and a mark that's an edge for one passage may not be for the next.
pub type Marks {
  all: List<Position> = [],
  // Those outside uncertain sections, which are edges for every passage.
  certain: List<Position> = [],
  // Where reading goes on from.
  unread: Position = 0,
}
  claim rise_until(@all, @unread) and rise_until(@certain, @unread)

spec fn rise_until(marks: [Position], end: Int) -> Bool {
  (every mark in marks { mark < end }) and every j in 0..marks.size {
    every i in 0..j { marks[i] < marks[j] }
  }
}

// Returns whether the marks are on the stretch's words, and the certain ones are told apart.
pub spec fn Marks.are_from(self, stretch: Stretch) -> Bool {
  (every mark in @all {
    stretch.span.start <= mark < stretch.span.end
      and not stretch.gaps.has(mark)
      and (stretch.doubts(mark) or @certain.has(mark))
  }) and every mark in @certain { @all.has(mark) and not stretch.doubts(mark) }
}

// Returns whether the manual has each of the marks.
pub spec fn Marks.are_in(self, text: Contents, mark: Int) -> Bool {
  every at in @all { text.has(mark, at) }
}

// Returns whether the cursor can go on from where reading stopped, and no mark was passed over that
// matters to a passage from this position on.
pub spec fn Marks.are_ready(
  self,
  index: Index,
  stretch: Stretch,
  cursor: WordCursor,
  reach: Int,
  range: Range,
  from: Int,
) -> Bool {
  @unread <= stretch.span.end
    and cursor.is_ready(index, max(@unread, stretch.span.start))
    and @are_in(index.text, cursor.word)
    and @have_all(index.text, stretch, Widening { mark: cursor.word, reach, range }, from)
}

spec fn Marks.have_all(self, text: Contents, stretch: Stretch, rule: Widening, from: Int) -> Bool {
  every at in stretch.span.start..@unread {
    if text.has(rule.mark, at)
        and not stretch.gaps.has(at)
        and rule.range.start <= at
        and stretch.gaps.count(at + 1, from) <= rule.reach {
      @all.has(at)
    }
  }
}

// Returns whether reading has got to the passage's reach or the range's end, or to a mark that's
// surely an edge for it.
spec fn Marks.go_past(self, stretch: Stretch, passage: Span, reach: Int, range: Range) -> Bool {
  (any mark in @certain { passage.end - 1 <= mark })
    or every at in @unread..min(stretch.span.end, range.end) {
      stretch.gaps.count(passage.end, at + 1) > reach
    }
}

pub fn Marks.new() -> Marks {
  claim every stretch: Stretch { result.are_from(stretch) }

  Marks {}
}

// Reads the marks that say how far a passage is widened, and returns it widened. Passages have to
// come in order. The range's ends stop it, as the reach does, but aren't sentences' edges.
pub fn Marks.widen(
  edit self,
  edit cursor: WordCursor,
  stretch: Stretch,
  passage: Span,
  reach: Int,
  range: Range,
) -> Span {
  spec rule = Widening { mark: old cursor.word, reach, range }

  proved require stretch.can_show(passage) and reach >= 0 and @are_from(stretch)
  proved require range.holds(passage.start, passage.end)
  claim terminates
  claim if succeeds {
    @are_from(stretch)
      and stretch.can_show(result)
      and result.holds(passage)
      and range.holds(result.start, result.end)
      and every_read_worked()
  }

  claim cursor.word == rule.mark
  claim every index: Index {
    if is_true_of(index, stretch)
        and (old self).are_ready(index, stretch, old cursor, reach, range, passage.start) {
      succeeds
        and @are_ready(index, stretch, cursor, reach, range, passage.start)
        and every at: Int {
          rule.widens_to(index.text, passage.start, passage.end, at)
            == (result.start <= at < result.end and not stretch.gaps.has(at))
        }
    }
  }

  limits = stretch.within_reach(passage, reach, range)
  @read(edit cursor, stretch, passage, limits, proof_only(reach), proof_only(range))
  sentences = @sentences_of(stretch, passage)
  proof is_exact(self, stretch, rule, passage, limits, sentences)
  stretch.gaps.trim(Span {
    start: max(sentences.start, limits.start),
    end: min(sentences.end, limits.end),
  })
}

// Reads the marks inside `limits`, up to the first that ends the passage's sentence for certain.
fn Marks.read(
  edit self,
  edit cursor: WordCursor,
  stretch: Stretch,
  passage: Span,
  limits: Span,
  reach: ProofOnly<Int>,
  range: ProofOnly<Range>,
) {
  proved require stretch.is_reach(limits, passage, reach, range) and @are_from(stretch)
  claim terminates
  claim if succeeds {
    @are_from(stretch) and every_read_worked() and @go_past(stretch, passage, reach, range)
  }

  claim cursor.word == old cursor.word
  claim every index: Index {
    if is_true_of(index, stretch)
        and (old self).are_ready(index, stretch, old cursor, reach, range, passage.start) {
      succeeds and @are_ready(index, stretch, cursor, reach, range, passage.start)
    }
  }

  // A mark on the word before the limit makes the limit a sentence's start.
  @unread = max(@unread, max(limits.start - 1, stretch.span.start))
  while @unread < limits.end and (@certain.last() else -1) < passage.end - 1 {
    decreases limits.end - @unread

    mark = cursor.seek_in(stretch, @unread)
    if mark < limits.end { @add(stretch, mark) } else { @unread = limits.end }
  }
}

fn Marks.add(edit self, stretch: Stretch, mark: Position) {
  proved require @are_from(stretch) and @unread <= mark
  proved require stretch.span.start <= mark < stretch.span.end and not stretch.gaps.has(mark)
  claim @are_from(stretch) and @all == old @all + [mark] and @unread == mark + 1

  @unread = mark + 1
  @all.push(mark)
  if stretch.uncertain_word_in(Span { start: mark, end: mark + 1 }) is none { @certain.push(mark) }
}

// Returns the sentences that the passage touches. Where a mark wasn't read, they seem to go on.
pub fn Marks.sentences_of(self, stretch: Stretch, passage: Span) -> Span {
  proved require stretch.can_show(passage) and @are_from(stretch)
  claim stretch.can_show(result) and result.holds(passage)
  claim @give(stretch, passage, result)
  claim every text: Contents {
    every rule: Widening {
      if stretch.is_in(text) and @are_in(text, rule.mark) {
        every at: Int {
          if rule.is_in_sentences(text, passage.start, passage.end, at) {
            result.start <= at < result.end
          }
        }
      }
    }
  }

  proof edges_agree(stretch, passage)
  stretch.gaps.trim(@edges_around(stretch, passage))
}

fn Marks.edges_around(self, stretch: Stretch, passage: Span) -> Span {
  proved require stretch.span.holds(passage) and @are_from(stretch)
  claim stretch.span.holds(result) and result.holds(passage)
  claim result.start == stretch.span.start or @has_edge(stretch, passage, result.start - 1)
  claim result.end == stretch.span.end or @has_edge(stretch, passage, result.end - 1)
  claim every at in result.start..passage.start { not @has_edge(stretch, passage, at) }
  claim every at in passage.end - 1..result.end - 1 { not @has_edge(stretch, passage, at) }

  nearest = between(@all, stretch, passage)
  if stretch.uncertain.is_empty() { return nearest }

  // A mark in another uncertain section may not be there, so the sentence may go on.
  bounds = stretch.up_to_other_sections(passage)
  widest = between(@certain, stretch, passage)
  Span {
    start: if nearest.start > bounds.start { nearest.start } else { widest.start },
    end: if nearest.end <= bounds.end { nearest.end } else { widest.end },
  }
}

// Returns a position that no later passage is widened back past.
pub fn Marks.floor(self, stretch: Stretch, passage: Span, reach: Int, range: Range) -> Position {
  proved require stretch.span.holds(passage) and reach >= 0 and @are_from(stretch)
  proved require range.holds(passage.start, passage.end)
  claim every text: Contents {
    every mark: Int {
      if stretch.is_in(text) and @are_in(text, mark) {
        Widening { mark, reach, range }.has_floor(text, passage.start, result)
      }
    }
  }

  proof all_counts_agree(stretch)
  max(stretch.within_reach(passage, reach, range).start, between(@certain, stretch, passage).start)
}

// Widens the passage to the nearest of these marks on each side, or else to the stretch's ends.
fn between(marks: [Position], stretch: Stretch, passage: Span) -> Span {
  proved require stretch.span.holds(passage) and rise_until(marks, stretch.span.end)
  proved require every mark in marks { stretch.span.start <= mark }
  claim stretch.span.holds(result) and result.holds(passage)
  claim result.start == stretch.span.start or any mark in marks { mark + 1 == result.start }
  claim result.end == stretch.span.end or any mark in marks { mark + 1 == result.end }
  claim every mark in marks {
    not result.start <= mark < passage.start and not passage.end <= mark + 1 < result.end
  }

  before = marks.get(marks.partition_point(mark => mark < passage.start) - 1)
  after = marks.get(marks.partition_point(mark => mark < passage.end - 1))
  Span {
    start: if before is some(mark) { mark + 1 } else { stretch.span.start },
    end: if after is some(mark) { mark + 1 } else { stretch.span.end },
  }
}
