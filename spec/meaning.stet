// What a query means. These definitions are what the search is proved against, so they share
// only data types with it.

import ../layout { Span }
import ../query { Query }
import ../standard { Standard }
import ./contents { Contents }
import ./goal { opposite_of, weight }

// Returns whether the span is a match, tight or not. A group's may have words to spare at its ends.
pub spec fn matches(text: Contents, query: Query, standard: Standard, span: Span) -> Bool {
  opaque

  decreases (weight(query), 0)
  claim if result { text.can_have_match(span.start, span.end) }

  words_long = text.count(span.start, span.end)
  text.can_have_match(span.start, span.end) and match query {
    :word(word) => span.end - span.start == 1 and text.has(word, span.start)
    :phrase(words) => words_long == words.size and spells(text, words, span.start, span.end)
    :any_of(choices) => any choice in choices { matches(text, choice, standard, span) }
    :near(group) => words_long <= group.max_words and every part in group.parts {
      any inner: Span { span.holds(inner) and matches(text, part, standard, inner) }
    }
    :in_order(group) => words_long <= group.max_words
      and has_in_order(text, group.parts, group.parts.size, standard, span.start, span.end)
    :without(exclusion) => matches(text, :any_of(exclusion.wanted), standard, span)
      and not any other: Span {
        (matches(text, :any_of(exclusion.unwanted), opposite_of(standard), other)
            or (standard is :assured and could_close_up(text, :any_of(exclusion.unwanted), other)))
          and counts_against(text, standard, exclusion.margin, span, other)
      }
  }
}

// Returns whether the span is an uncertain word in a task that has a word of the unwanted query. If
// it turned out inapplicable, that might bring an unwanted match nearer, or complete one.
pub spec fn could_close_up(text: Contents, unwanted: Query, span: Span) -> Bool {
  span.end - span.start == 1
    and text.is_uncertain(span.start)
    and has_a_word_of(text, unwanted, span.start)
}

// Returns whether the task at this position has a searchable word that the query can use.
pub spec fn has_a_word_of(text: Contents, query: Query, position: Int) -> Bool {
  any at: Int {
    text.share_a_task(position, at)
      and text.is_searchable(at)
      and any word: Int { text.has(word, at) and can_use(query, word) }
  }
}

// Returns whether a match of the query could highlight this word.
pub spec fn can_use(query: Query, word: Int) -> Bool {
  match query {
    :word(own) => own == word
    :phrase(words) => words.has(word)
    :any_of(choices) => any choice in choices { can_use(choice, word) }
    :near(group) | :in_order(group) => any part in group.parts { can_use(part, word) }
    :without(exclusion) => any choice in exclusion.wanted { can_use(choice, word) }
  }
}

// Returns whether the range's searchable words are the first ones of this phrase.
pub spec fn spells(text: Contents, words: [Int], start: Int, end: Int) -> Bool {
  every at in start..end {
    if text.is_searchable(at) {
      words.get(text.count(start, at)) is some(word) and text.has(word, at)
    }
  }
}

// Returns whether the range has a match of each of the first `count` parts, one after another.
pub spec fn has_in_order(
  text: Contents,
  parts: [Query],
  count: Int,
  standard: Standard,
  start: Int,
  end: Int,
) -> Bool {
  opaque

  decreases (parts.sum(part => weight(part)), max(count, 0) + 1)
  claim if result { start <= end }

  part = parts.get(count - 1) else return start <= end
  any last: Span {
    matches(text, part, standard, last)
      and last.end <= end
      and has_in_order(text, parts, count - 1, standard, start, last.start)
  }
}

// Returns whether an unwanted match at `other` would exclude the match at `span`. To rule out a
// possible match, its own words have to apply whenever that one does, but those between needn't.
pub spec fn counts_against(
  text: Contents,
  standard: Standard,
  margin: Int,
  span: Span,
  other: Span,
) -> Bool {
  sees_back(text, margin, span.start, other.start)
    and sees_ahead(text, margin, span.end, other.end)
    and (standard is :assured | :certain or applies_with(text, span, other))
}

// Returns whether the margin before a match that starts at `start` goes back to `at`.
pub spec fn sees_back(text: Contents, margin: Int, start: Int, at: Int) -> Bool {
  text.count(at, start) <= margin
    and every between in at..start { text.share_a_task(start, between) }
}

// Returns whether the margin after a match that ends at `end` goes on to `to`.
pub spec fn sees_ahead(text: Contents, margin: Int, end: Int, to: Int) -> Bool {
  text.count(end, to) <= margin and every between in end..to { text.share_a_task(end - 1, between) }
}

// Returns whether `span` has words of each uncertain section that `other` does.
pub spec fn applies_with(text: Contents, span: Span, other: Span) -> Bool {
  every at in other.start..other.end {
    if text.is_uncertain(at) {
      any own in span.start..span.end { text.section_at(own) == text.section_at(at) }
    }
  }
}

// Returns whether the span is a match that contains no other.
pub spec fn is_tightest(text: Contents, query: Query, span: Span) -> Bool {
  matches(text, query, :possible, span) and every inner: Span {
    if span.holds(inner) and matches(text, query, :possible, inner) { inner == span }
  }
}

// Returns whether a match has uncertain text, or such text could exclude it.
pub spec fn is_in_doubt(text: Contents, query: Query, span: Span) -> Bool {
  (any at in span.start..span.end { text.is_uncertain(at) })
    or not matches(text, query, :assured, span)
}

// Every match contains one that's tightest.
pub proof fn has_a_tightest(text: Contents, query: Query, span: Span) {
  require matches(text, query, :possible, span)
  decreases span.end - span.start
  claim any inner: Span { span.holds(inner) and is_tightest(text, query, inner) }

  prove every inner: Span {
    if span.holds(inner) and inner != span and matches(text, query, :possible, inner) {
      any least: Span { inner.holds(least) and is_tightest(text, query, least) }
    }
  } by {
    has_a_tightest(text, query, inner)
  }
}
