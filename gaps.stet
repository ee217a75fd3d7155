// The inapplicable parts of a task, and how to count words as if they weren't there.

import ./layout { Position, Span, end_of_manual }

// `rank` is what its first position would be if the gaps before it were closed up.
data Gap { span: Span, rank: Position }

// They're in order, and none touches the next.
pub type Gaps { gaps: List<Gap> = [] }
  claim every j in 0..@gaps.size {
    every i in 0..j {
      @gaps[i].span.end < @gaps[j].span.start and @gaps[i].rank < @gaps[j].rank
    }
  }
  claim every i in 0..@gaps.size {
    gap = @gaps[i]
    gap.rank <= gap.span.start
      and gap.rank
        == gap.span.start - if i == 0 { 0 } else { @gaps[i - 1].span.end - @gaps[i - 1].rank }
  }

pub spec fn Gaps.has(self, at: Int) -> Bool {
  any gap in @gaps { gap.span.start <= at < gap.span.end }
}

// Returns what this position would be if the gaps were closed up.
pub spec fn Gaps.rank(self, at: Int) -> Int {
  opaque

  decreases max(at, 0)

  if at <= 0 {
    at
  } else {
    @rank(at - 1) + if @has(at - 1) { 0 } else { 1 }
  }
}

// Returns how many words of the range are outside the gaps. It isn't positive for a backward range.
pub spec fn Gaps.count(self, start: Int, end: Int) -> Int { @rank(end) - @rank(start) }

pub spec fn covers(spans: [Span], at: Int) -> Bool {
  any span in spans { span.start <= at < span.end }
}

// Returns whether the spans are in order inside a range, and touch neither each other nor its ends.
pub spec fn are_apart(spans: [Span], start: Int, end: Int) -> Bool {
  (every span in spans { start < span.start and span.end < end }) and every j in 0..spans.size {
    every i in 0..j { spans[i].end < spans[j].start }
  }
}

pub fn Gaps.new() -> Gaps {
  claim every at: Int { not result.has(at) }

  Gaps {}
}

// Adds a gap after the others, and joins it to the last if they touch.
pub fn Gaps.add(edit self, span: Span) {
  proved require every at: Int {
    if @has(at) { at < span.start }
  }

  claim every at: Int {
    @has(at) == ((old self).has(at) or span.start <= at < span.end)
  }

  prove if @gaps.last() is some(last) { @has(last.span.end - 1) }
  if edit @gaps.last() is some(last) and last.span.end == span.start {
    last.span.end = span.end
  } else {
    @gaps.push(Gap { span, rank: @rank_of(span.start) })
  }
}

// Returns the end of the gap that has this position, if one does.
pub fn Gaps.end_of(self, at: Position) -> Position? {
  claim match result {
    some(end) => at < end and not @has(end) and every inside in at..end { @has(inside) }
    none => not @has(at)
  }

  if @gaps.is_empty() { return none }
  gap = try @gaps.get(@gaps.partition_point(gap => gap.span.end <= at))
  if gap.span.start <= at { gap.span.end } else { none }
}

// Returns the start of the gap that has this position, if one does.
fn Gaps.start_of(self, at: Position) -> Position? {
  claim match result {
    some(start) => start <= at
      and not @has(start - 1)
      and every inside in start..=at { @has(inside) }
    none => not @has(at)
  }

  gap = try @gaps.get(@gaps.partition_point(gap => gap.span.end <= at))
  if gap.span.start <= at { gap.span.start } else { none }
}

// Takes any gap off each end of a span, which has to have a word outside them.
pub fn Gaps.trim(self, span: Span) -> Span {
  proved require any at in span.start..span.end { not @has(at) }
  claim span.holds(result) and not @has(result.start) and not @has(result.end - 1)
  claim every at in span.start..span.end { @has(at) or result.start <= at < result.end }

  Span { start: @end_of(span.start) else span.start, end: @start_of(span.end - 1) else span.end }
}

// Returns the gaps between the span's first word and its last.
pub inline fn Gaps.inside(self, span: Span) -> List<Span> {
  claim if not @has(span.start) and not @has(span.end - 1) {
    are_apart(result, span.start, span.end)
      and every at in span.start..span.end { covers(result, at) == @has(at) }
  }

  if @gaps.is_empty() { return [] }
  first = @gaps.partition_point(gap => gap.span.start < span.start)
  end = @gaps.partition_point(gap => gap.span.start < span.end)
  @gaps[first..end].map(gap => gap.span)
}

// Goes back from `end` as far as it can without passing `limit` or more than this many words.
pub inline fn Gaps.go_back(self, end: Position, words: Int, limit: Position) -> Position {
  proved require words >= 0 and limit <= end
  claim limit <= result <= end
  claim every at: Int { (result <= at) == (limit <= at and @count(at, end) <= words) }

  if @gaps.is_empty() { return end - min(words, end - limit) }
  rank = @rank_of(end)
  if rank - @rank_of(limit) <= words { limit } else { @word_at(rank - words - 1) + 1 }
}

// Goes on from `start` as far as it can without passing `limit` or more than this many words.
pub inline fn Gaps.go_ahead(self, start: Position, words: Int, limit: Position) -> Position {
  proved require words >= 0 and start <= limit
  claim start <= result <= limit
  claim every at: Int {
    (at <= result) == (at <= limit and @count(start, at) <= words)
  }

  if @gaps.is_empty() { return start + min(words, limit - start) }
  rank = @rank_of(start)
  if @rank_of(limit) - rank <= words { limit } else { @word_at(rank + words) }
}

fn Gaps.rank_of(self, at: Position) -> Position {
  claim result == @rank(at)

  passed = @gaps.partition_point(gap => gap.span.start <= at)
  proof rank_after(self, passed, at)
  gap = @gaps.get(passed - 1) else return at
  gap.rank + max(at - gap.span.end, 0)
}

// Returns the position of the word that has this rank.
fn Gaps.word_at(self, rank: Position) -> Position {
  proved require rank < @rank(end_of_manual)
  claim @rank(result) == rank and @rank(result + 1) == rank + 1

  passed = @gaps.partition_point(gap => gap.rank <= rank)
  spec at = if passed == 0 {
    rank
  } else {
    @gaps[passed - 1].span.end + rank - @gaps[passed - 1].rank
  }

  proof {
    rank_after(self, passed, at)
    rank_after(self, passed, at + 1)
  }

  gap = @gaps.get(passed - 1) else return rank
  gap.span.end + (rank - gap.rank)
}

pub proof fn rank_rises(gaps: Gaps, earlier: Int, later: Int) {
  about gaps.rank(earlier), gaps.rank(later)

  decreases max(later - earlier, 0)

  claim if earlier <= later { 0 <= gaps.count(earlier, later) <= later - earlier }

  if earlier < later { rank_rises(gaps, earlier, later - 1) }
}

// A position's rank follows from that of the last gap before it.
proof fn rank_after(all: Gaps, passed: Int, at: Int) {
  require 0 <= passed <= all.gaps.size and 0 <= at
  require passed == 0 or all.gaps[passed - 1].span.start <= at
  require passed == all.gaps.size or at <= all.gaps[passed].span.start
  decreases (at, passed)
  claim all.rank(at)
    == if passed == 0 {
      at
    } else {
      all.gaps[passed - 1].rank + max(at - all.gaps[passed - 1].span.end, 0)
    }

  if passed > 0 and at == all.gaps[passed - 1].span.start {
    rank_after(all, passed - 1, at)
  } else if at > 0 {
    rank_after(all, passed, at - 1)
  }
}
