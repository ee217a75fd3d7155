// Tells whether a task has any of the words that could be part of a query's match.

import ./contents { Index }
import ./layout { Stretch }
import ./matcher { is_true_of }
import ./meaning { can_use, has_a_word_of }
import ./query { Query }
import ./viewer { Manual, every_read_worked }
import ./word_cursor { WordCursor }

pub type Lookout { cursors: List<WordCursor>, pub readonly query: ProofOnly<Query> }
  claim every word: Int {
    can_use(@query, word) == any cursor in @cursors { cursor.word == word }
  }
  claim every method { @query == old @query }
  claim every method {
    if succeeds { every_read_worked() }
  }

// Returns whether it will answer rightly for any stretch from this position on.
pub spec fn Lookout.is_ready(self, index: Index, position: Int) -> Bool {
  every cursor in @cursors { cursor.is_ready(index, position) }
}

pub fn Lookout.new(manual: Manual, query: Query) -> Lookout {
  claim result.query == query and every index: Index { result.is_ready(index, 0) }

  Lookout {
    cursors: words_of(query).map(word => WordCursor(manual, word)),
    query: proof_only(query),
  }
}

fn words_of(query: Query) -> List<Int> {
  claim every word: Int { result.has(word) == can_use(query, word) }

  match query {
    :word(word) => [word]
    :phrase(words) => words
    :any_of(parts) => parts.flat_map(words_of)
    :near(group) | :in_order(group) => group.parts.flat_map(words_of)
    :without(exclusion) => exclusion.wanted.flat_map(words_of)
  }
}

// Returns whether one of the words is in the stretch, outside its gaps. Stretches have to be asked
// about in order.
pub fn Lookout.sees_a_word(edit self, stretch: Stretch) -> Bool {
  claim every index: Index {
    if is_true_of(index, stretch) and (old self).is_ready(index, stretch.span.start) {
      succeeds
        and result == has_a_word_of(index.text, @query, stretch.span.start)
        and @is_ready(index, stretch.span.start)
    }
  }

  for edit cursor in @cursors {
    if cursor.seek_in(stretch, stretch.span.start) < stretch.span.end { return true }
  }

  false
}
