// Tells whether a task has any of the words that could be part of a query's match.
// matcher/exclusion.stet says why an exclusion needs to know.

import ./layout { Stretch, is_true_of }
import ./query { Query }
import ./spec/contents { Contents, Index }
import ./spec/meaning { can_use, has_a_word_of }
import ./viewer { Manual, every_read_worked }
import ./word_cursor { WordCursor }

pub type Lookout { cursors: List<WordCursor>, pub readonly query: ProofOnly<Query> }
  claim every word: Int {
    can_use(@query, word) == any cursor in @cursors { cursor.word == word }
  }
  claim every method { @query == old @query }

// Returns whether it will answer rightly for any stretch from this position on.
pub spec fn Lookout.is_ready(self, index: Index, position: Int) -> Bool {
  every cursor in @cursors { cursor.is_ready(index, position) }
}

pub fn Lookout.new(manual: Manual, query: Query) -> Lookout {
  claim result.query == query and every index: Index { result.is_ready(index, 0) }

  Lookout {
    cursors: words_of(query).map(word => WordCursor(manual, word)),
    query: proof_only(query),
  }
}

fn words_of(query: Query) -> List<Int> {
  claim every word: Int { result.has(word) == can_use(query, word) }

  match query {
    :word(word) => [word]
    :phrase(words) => words
    :any_of(parts) => parts.flat_map(words_of)
    :near(group) | :in_order(group) => group.parts.flat_map(words_of)
    :without(exclusion) => exclusion.wanted.flat_map(words_of)
  }
}

// Returns whether one of the words is in the stretch, outside its gaps. Stretches have to be asked
// about in order.
pub fn Lookout.sees_a_word(edit self, stretch: Stretch) -> Bool {
  claim if succeeds { every_read_worked() }
  claim every index: Index {
    if is_true_of(index, stretch) and (old self).is_ready(index, stretch.span.start) {
      succeeds
        and result == has_a_word_of(index.text, @query, stretch.span.start)
        and @is_ready(index, stretch.span.start)
    }
  }

  for done, edit cursor in @cursors {
    invariant every_read_worked()
    invariant @cursors.size == (old @cursors).size
      and every i in 0..@cursors.size { @cursors[i].word == (old @cursors)[i].word }
    invariant every index: Index {
      if is_true_of(index, stretch) and (old self).is_ready(index, stretch.span.start) {
        @is_ready(index, stretch.span.start)
          and every i in 0..done { is_absent(index.text, @cursors[i].word, stretch) }
      }
    }

    position = cursor.seek_in(stretch, stretch.span.start)
    proof a_word_will_do(@query, stretch, cursor.word, position)
    if position < stretch.span.end { return true }
  }

  proof no_word_is_there(self, stretch)
  false
}

proof fn a_word_will_do(query: Query, stretch: Stretch, word: Int, at: Int) {
  require can_use(query, word), stretch.span.start <= at, not stretch.gaps.has(at)
  claim every text: Contents {
    if stretch.is_in(text) and at < stretch.span.end and text.has(word, at) {
      has_a_word_of(text, query, stretch.span.start)
    }
  }
}

proof fn no_word_is_there(lookout: Lookout, stretch: Stretch) {
  claim every text: Contents {
    if stretch.is_in(text)
        and (every cursor in lookout.cursors { is_absent(text, cursor.word, stretch) }) {
      not has_a_word_of(text, lookout.query, stretch.span.start)
    }
  }
}

spec fn is_absent(text: Contents, word: Int, stretch: Stretch) -> Bool {
  every at in stretch.span.start..stretch.span.end {
    not (text.has(word, at) and text.is_searchable(at))
  }
}
