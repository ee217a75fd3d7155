// Why an assured match is still a match, however the uncertain text turns out.

import ../layout { Span }
import ../query { Query, is_well_formed }
import ../spec/contents { Contents }
import ../spec/goal { opposite_of, weight }
import ../spec/meaning {
  could_close_up, counts_against, has_a_word_of, matches, sees_ahead, sees_back,
}
import ../standard { Standard }
import ./certainty { carries_over, order_carries_over }

// Returns whether `settled` is the same manual, except that each uncertain word has turned out to
// apply or not to.
pub spec fn can_become(text: Contents, settled: Contents) -> Bool {
  every at: Int {
    settled.task_at(at) == text.task_at(at)
      and (every word: Int { settled.has(word, at) == text.has(word, at) })
      and not settled.is_uncertain(at)
      and (text.is_uncertain(at) or settled.is_searchable(at) == text.is_searchable(at))
  }
}

pub spec fn is_known(text: Contents, start: Int, end: Int) -> Bool {
  every at in start..end { not text.is_uncertain(at) }
}

// Where no text is uncertain, settling keeps each assured match, and makes only conceivable ones.
pub proof fn is_foreseen(
  text: Contents,
  settled: Contents,
  query: Query,
  standard: Standard,
  area: Span,
) {
  require can_become(text, settled), is_well_formed(query), is_known(text, area.start, area.end)
  decreases weight(query)
  claim carries_over(text, settled, query, :assured, standard, area)
  claim carries_over(settled, text, query, standard, :conceivable, area)

  prove every start in area.start..=area.end {
    every end in start..=area.end { text.count(start, end) == settled.count(start, end) }
  } by {
    // Nothing in the area closes up, so its matches keep their lengths.
    counts_stay(text, settled, start, end)
  }

  if query is :any_of(choices) {
    prove every choice in choices {
      carries_over(text, settled, choice, :assured, standard, area)
        and carries_over(settled, text, choice, standard, :conceivable, area)
    } by {
      is_foreseen(text, settled, choice, standard, area)
    }
  }

  if query is :near(group) | :in_order(group) {
    prove every part in group.parts {
      carries_over(text, settled, part, :assured, standard, area)
        and carries_over(settled, text, part, standard, :conceivable, area)
    } by {
      is_foreseen(text, settled, part, standard, area)
    }

    order_carries_over(text, settled, group.parts, group.parts.size, :assured, standard, area)
    order_carries_over(settled, text, group.parts, group.parts.size, standard, :conceivable, area)
  }

  if query is :without(exclusion) {
    is_foreseen(text, settled, :any_of(exclusion.wanted), standard, area)
    unwanted = Query.any_of(exclusion.unwanted)
    margin = exclusion.margin

    // An unwanted match that settling leaves in the margins was an obstacle before.
    prove every span: Span {
      every other: Span {
        if area.holds(span)
            and matches(text, query, :assured, span)
            and matches(settled, unwanted, opposite_of(standard), other) {
          not is_within_margins(settled, margin, span, other)
        }
      }
    } by {
      if is_within_margins(settled, margin, span, other) {
        uses_a_word(settled, unwanted, opposite_of(standard), other)
        prove has_a_word_of(text, unwanted, span.start)
        prove is_far_from_doubt(text, margin, span) by {
          no_word_closes_up(text, unwanted, margin, span)
        }

        margins_are_known(text, settled, margin, span, other)
        margins_stay(text, settled, margin, span, other)
        is_foreseen(text, settled, unwanted, opposite_of(standard), hull(span, other))
      }
    }

    // An assured one with no uncertain text stays in the margins, since what's between can only
    // shrink.
    prove every span: Span {
      every other: Span {
        if area.holds(span)
            and matches(text, unwanted, :assured, other)
            and counts_against(text, :conceivable, margin, span, other) {
          matches(settled, unwanted, opposite_of(standard), other)
            and counts_against(settled, standard, margin, span, other)
        }
      }
    } by {
      counts_fall(text, settled, other.start, span.start)
      counts_fall(text, settled, span.end, other.end)
      is_foreseen(text, settled, unwanted, opposite_of(standard), other)
    }
  }
}

spec fn hull(span: Span, other: Span) -> Span {
  Span { start: min(span.start, other.start), end: max(span.end, other.end) }
}

// Returns whether the other span is inside this one and its margins.
spec fn is_within_margins(text: Contents, margin: Int, span: Span, other: Span) -> Bool {
  sees_back(text, margin, span.start, other.start) and sees_ahead(text, margin, span.end, other.end)
}

// Returns whether the span and its margins have no uncertain word.
spec fn is_far_from_doubt(text: Contents, margin: Int, span: Span) -> Bool {
  every at in 0..Int.max_value() {
    if is_within_margins(text, margin, span, Span { start: at, end: at + 1 }) {
      not text.is_uncertain(at)
    }
  }
}

proof fn no_word_closes_up(text: Contents, unwanted: Query, margin: Int, span: Span) {
  require text.is_in_one_task(span.start, span.end), has_a_word_of(text, unwanted, span.start)
  require every other: Span {
    if is_within_margins(text, margin, span, other) { not could_close_up(text, unwanted, other) }
  }

  claim is_far_from_doubt(text, margin, span)
}

proof fn counts_stay(text: Contents, settled: Contents, start: Int, end: Int) {
  require can_become(text, settled), is_known(text, start, end)
  decreases max(end - start, 0)
  claim if start <= end { text.count(start, end) == settled.count(start, end) }

  if start < end { counts_stay(text, settled, start, end - 1) }
}

proof fn counts_fall(text: Contents, settled: Contents, start: Int, end: Int) {
  require can_become(text, settled)
  decreases max(end - start, 0)
  claim if start <= end { settled.count(start, end) <= text.count(start, end) }

  if start < end { counts_fall(text, settled, start, end - 1) }
}

proof fn margins_stay(text: Contents, settled: Contents, margin: Int, span: Span, other: Span) {
  require can_become(text, settled), margin >= 0
  require is_known(text, hull(span, other).start, hull(span, other).end)
  claim is_within_margins(text, margin, span, other)
    == is_within_margins(settled, margin, span, other)

  counts_stay(text, settled, other.start, span.start)
  counts_stay(text, settled, span.end, other.end)
}

// A margin with no uncertain word goes no further once the manual is settled.
proof fn margins_are_known(
  text: Contents,
  settled: Contents,
  margin: Int,
  span: Span,
  other: Span,
) {
  require can_become(text, settled),
    margin >= 0,
    is_far_from_doubt(text, margin, span),
    is_known(text, span.start, span.end)
  require is_within_margins(settled, margin, span, other)
  require settled.is_searchable(other.start), settled.is_searchable(other.end - 1)
  claim is_known(text, hull(span, other).start, hull(span, other).end)

  known_before(text, settled, margin, span, other.start)
  known_after(text, settled, margin, span, other.end)
}

proof fn known_before(text: Contents, settled: Contents, margin: Int, span: Span, at: Int) {
  require can_become(text, settled), margin >= 0, is_far_from_doubt(text, margin, span), 0 <= at
  require every between in at..span.start { text.share_a_task(span.start, between) }
  require settled.count(at + 1, span.start) < margin
  decreases max(span.start - at, 0)
  claim is_known(text, at, span.start)

  if at < span.start {
    known_before(text, settled, margin, span, at + 1)
    counts_stay(text, settled, at + 1, span.start)
  }
}

proof fn known_after(text: Contents, settled: Contents, margin: Int, span: Span, to: Int) {
  require can_become(text, settled),
    margin >= 0,
    is_far_from_doubt(text, margin, span),
    to <= Int.max_value()
  require every between in span.end..to { text.share_a_task(span.end - 1, between) }
  require settled.count(span.end, to - 1) < margin
  decreases max(to - span.end, 0)
  claim is_known(text, span.end, to)

  if span.end < to {
    known_after(text, settled, margin, span, to - 1)
    counts_stay(text, settled, span.end, to - 1)
    prove text.count(to - 1, to) <= 1
  }
}

// Every match has a word that its query can use.
proof fn uses_a_word(text: Contents, query: Query, standard: Standard, span: Span) {
  require is_well_formed(query), matches(text, query, standard, span)
  decreases weight(query)
  claim has_a_word_of(text, query, span.start)

  if query is :any_of(choices) {
    prove every choice in choices {
      if matches(text, choice, standard, span) { has_a_word_of(text, choice, span.start) }
    } by {
      uses_a_word(text, choice, standard, span)
    }
  }

  if query is :near(group) | :in_order(group) {
    part = group.parts[group.parts.size - 1]
    prove every inner: Span {
      if span.holds(inner) and matches(text, part, standard, inner) {
        has_a_word_of(text, query, span.start)
      }
    } by {
      uses_a_word(text, part, standard, inner)
    }
  }

  if query is :without(exclusion) { uses_a_word(text, :any_of(exclusion.wanted), standard, span) }
}
