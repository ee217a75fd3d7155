// Finds a query's matches with cursors that only move forward.
//
// Each part of a query has a Matcher, which answers one question: of the matches in this stretch
// that start at or after `from`, which ends first? That end never falls as `from` rises, so no part
// has to look back.

import ./layout { Position, Span, Stretch }
import ./problem { Problem }
import ./query { Query }
import ./viewer { Manual }
import ./word_cursor { WordCursor }

type Outcome =
  | found(Span)
  // The stretch has no more matches, and any later one has a word at or after this position.
  | not_before(Position)

type Rule = word(WordCursor) | in_order(Parts)

type Parts { max_words: Int, parts: List<Matcher> } where max_words >= 1

// `last` is the latest answer. It's given again for as long as it holds, because the cursors may
// have moved past the `from` that was asked for.
pub type Matcher { rule: Rule, last: Outcome = :not_before(0) }

// A match that has no smaller one inside it. Its highlights are in order, with no repeats.
pub data Match { span: Span, highlights: List<Int> }

// Checks a query and prepares to search for it. This doesn't call the viewer.
pub fn Matcher.new(manual: Manual, query: Query) -> Matcher {
  rule: Rule = match query {
    :word(word) => :word(WordCursor(manual, word))
    :phrase([]) => fail Problem.empty_query
    // A phrase is its words in order, with no room for any others.
    :phrase(words) => :in_order(Parts {
      max_words: words.size,
      parts: words.map(word => Matcher { rule: :word(WordCursor(manual, word)) }),
    })
  }

  Matcher { rule }
}

// Returns the first of the stretch's tightest matches that starts at or after `from`. Stretches
// have to be searched in order, and `from` mustn't fall.
pub fn Matcher.next_tightest(edit self, stretch: Stretch, from: Position) -> Match? {
  :found(span) = @find(stretch, from) else return none
  var highlights = List<Int>()
  @add_highlights(edit highlights)
  Match { span, highlights }
}

// Once a stretch has no more matches, the tasks that end by this position have none either.
pub fn Matcher.skip_to(self) -> Position {
  match @last {
    :found(_) => 0
    :not_before(position) => position
  }
}

fn Matcher.find(edit self, stretch: Stretch, from: Position) -> Outcome {
  still_holds = match @last {
    :found(span) => from <= span.start and span.end <= stretch.span.end
    :not_before(position) => position >= stretch.span.end
  }

  if not still_holds {
    @last = match edit @rule {
      :word(cursor) => find_word(edit cursor, stretch, from)
      :in_order(parts) => parts.find_in_order(stretch, from)
    }
  }

  @last
}

fn find_word(edit cursor: WordCursor, stretch: Stretch, from: Position) -> Outcome {
  position = cursor.seek(from)
  if position >= stretch.span.end { return :not_before(position) }
  :found(Span { start: position, end: position + 1 })
}

fn Parts.find_in_order(edit self, stretch: Stretch, from: Position) -> Outcome {
  var earliest = from
  loop {
    var start = stretch.span.end, end = earliest
    for edit part in @parts {
      outcome = part.find(stretch, end)
      :found(span) = outcome else return outcome
      (start, end) = (min(start, span.start), span.end)
    }

    if end - start <= @max_words { return :found(Span { start, end }) }

    // No match ends sooner than this attempt did, so none that's short enough starts before here.
    earliest = end - @max_words
  }
}

// Adds the positions of the words that make up the match that was found last.
fn Matcher.add_highlights(self, edit highlights: List<Int>) {
  :found(span) = @last else panic("each part of a match was found")
  match @rule {
    :word(_) => highlights.push(span.start)
    :in_order(Parts { parts, .. }) => for part in parts { part.add_highlights(edit highlights) }
  }
}
