// Why each kind of query can work out its first match from its parts' first matches.

import ../layout { Span, Stretch, counts_agree }
import ../spec/contents { Contents }
import ../spec/goal { Goal }
import ../spec/meaning { could_close_up, counts_against, has_in_order, matches, spells }
import ./margins {
  counts_against_in, counts_against_is_the_same, margin_goes_back_to, margin_goes_on_to,
}

pub spec fn meets(text: Contents, goal: Goal, span: Span) -> Bool {
  matches(text, goal.query, goal.standard, span)
}

// Returns whether no match that starts at or after `from` ends before `end`.
pub spec fn none_ends_before(text: Contents, goal: Goal, from: Int, end: Int) -> Bool {
  every span: Span {
    if meets(text, goal, span) and from <= span.start { end <= span.end }
  }
}

// Returns whether no match starts from `from` up to `until`.
pub spec fn none_starts_in(text: Contents, goal: Goal, from: Int, until: Int) -> Bool {
  every span: Span {
    if meets(text, goal, span) and from <= span.start { until <= span.start }
  }
}

// If no more matches end in a stretch by `until`, any more that start in it end after that.
pub proof fn none_is_left(goal: Goal, stretch: Stretch, from: Int, until: Int) {
  require stretch.span.start <= from
  claim every text: Contents {
    if stretch.is_in(text)
        and none_ends_before(text, goal, from, min(stretch.span.end, until) + 1) {
      every span: Span {
        if meets(text, goal, span) and from <= span.start < stretch.span.end { until < span.end }
      }
    }
  }
}

// ---- Choices ----

// A choice's match is a match.
pub proof fn a_choice_will_do(goal: Goal, choice: Int, span: Span) {
  require goal.query is :any_of(_), 0 <= choice < goal.parts().size
  claim every text: Contents {
    if meets(text, goal.part_at(choice), span) { meets(text, goal, span) }
  }
}

// No match ends sooner than all of the choices can.
pub proof fn choices_bound_the_end(goal: Goal, from: Int, end: Int) {
  require goal.query is :any_of(_)
  claim every text: Contents {
    if every i in 0..goal.parts().size { none_ends_before(text, goal.part_at(i), from, end) } {
      none_ends_before(text, goal, from, end)
    }
  }
}

// ---- Nearness, and what it shares with order ----

pub spec fn has_match_within(text: Contents, goal: Goal, start: Int, end: Int) -> Bool {
  any inner: Span {
    start <= inner.start and inner.end <= end and meets(text, goal, inner)
  }
}

// A short enough range with a match of each part is a match.
pub proof fn near_parts_will_do(goal: Goal, stretch: Stretch, span: Span) {
  require goal.query is :near(_)
  require stretch.span.holds(span), stretch.gaps.count(span.start, span.end) <= goal.max_words()
  claim every text: Contents {
    if stretch.is_in(text)
        and text.is_searchable(span.start)
        and text.is_searchable(span.end - 1)
        and every i in 0..goal.parts().size {
          has_match_within(text, goal.part_at(i), span.start, span.end)
        } {
      meets(text, goal, span)
    }
  }
}

// No match ends sooner than any one part can.
pub proof fn a_part_bounds_the_end(goal: Goal, part: Int, from: Int, end: Int) {
  require goal.query is :near(_) | :in_order(_) | :phrase(_), 0 <= part < goal.parts().size
  claim every text: Contents {
    if none_ends_before(text, goal.part_at(part), from, end) {
      none_ends_before(text, goal, from, end)
    }
  } by {
    if goal.query is not :near(_) {
      prove every span: Span {
        if meets(text, goal, span) {
          has_match_within(text, goal.part_at(part), span.start, span.end)
        }
      } by {
        in_order_means(text, goal, span)
        has_fewer_parts(text, goal, goal.parts().size, part + 1, span.start, span.end)
      }
    }
  }
}

// If no match ends before `end`, none starts more than `max_words` before it. This is the jump.
pub proof fn the_end_bounds_the_start(
  goal: Goal,
  stretch: Stretch,
  from: Int,
  end: Int,
  least_start: Int,
) {
  require goal.query is :near(_) | :in_order(_) | :phrase(_)
  require stretch.span.start < least_start <= end <= stretch.span.end
  require stretch.gaps.count(least_start - 1, end) > goal.max_words()
  claim every text: Contents {
    if stretch.is_in(text) and none_ends_before(text, goal, from, end) {
      none_starts_in(text, goal, from, least_start)
    }
  } by {
    counts_agree(text, stretch, least_start - 1, end)
  }
}

// ---- Order ----

// Returns whether the range has the goal's first `count` parts in order.
pub spec fn has_parts(text: Contents, goal: Goal, count: Int, start: Int, end: Int) -> Bool {
  has_in_order(text, goal.parts(), count, goal.standard, start, end)
}

// Returns whether those parts can't all be found from `from` on, and end before `end`.
pub spec fn no_parts_end_before(
  text: Contents,
  goal: Goal,
  count: Int,
  from: Int,
  end: Int,
) -> Bool {
  every start: Int {
    every sooner: Int {
      if from <= start and has_parts(text, goal, count, start, sooner) { end <= sooner }
    }
  }
}

// The next part's match extends the parts so far.
pub proof fn next_part_follows(goal: Goal, done: Int, start: Int, end: Int, span: Span) {
  require 0 <= done < goal.parts().size, end <= span.start
  claim every text: Contents {
    if has_parts(text, goal, done, start, end) and meets(text, goal.part_at(done), span) {
      has_parts(text, goal, done + 1, start, span.end)
    }
  }
}

// If the parts so far can't end before `end`, the next has to be sought from there.
pub proof fn next_part_bounds_the_end(goal: Goal, done: Int, from: Int, end: Int, next_end: Int) {
  require goal.query is :in_order(_) | :phrase(_), 0 <= done < goal.parts().size
  claim every text: Contents {
    if no_parts_end_before(text, goal, done, from, end)
        and none_ends_before(text, goal.part_at(done), end, next_end) {
      no_parts_end_before(text, goal, done + 1, from, next_end)
    }
  }
}

// No match ends sooner than its first parts can.
pub proof fn first_parts_bound_the_end(goal: Goal, count: Int, from: Int, end: Int) {
  require goal.query is :in_order(_) | :phrase(_), 0 <= count <= goal.parts().size
  claim every text: Contents {
    if no_parts_end_before(text, goal, count, from, end) { none_ends_before(text, goal, from, end) }
  } by {
    prove every span: Span {
      if meets(text, goal, span) { has_parts(text, goal, count, span.start, span.end) }
    } by {
      in_order_means(text, goal, span)
      has_fewer_parts(text, goal, goal.parts().size, count, span.start, span.end)
    }
  }
}

proof fn has_fewer_parts(text: Contents, goal: Goal, count: Int, fewer: Int, start: Int, end: Int) {
  require 0 <= fewer <= count <= goal.parts().size
  decreases count
  claim if has_parts(text, goal, count, start, end) { has_parts(text, goal, fewer, start, end) }

  if fewer < count { has_fewer_parts(text, goal, count - 1, fewer, start, end) }
}

// A short enough range with all of the parts in order is a match.
pub proof fn ordered_parts_will_do(goal: Goal, stretch: Stretch, span: Span) {
  require goal.query is :in_order(_) | :phrase(_)
  require stretch.span.holds(span), stretch.gaps.count(span.start, span.end) <= goal.max_words()
  claim every text: Contents {
    if stretch.is_in(text)
        and text.is_searchable(span.start)
        and text.is_searchable(span.end - 1)
        and has_parts(text, goal, goal.parts().size, span.start, span.end) {
      meets(text, goal, span)
    }
  } by {
    in_order_means(text, goal, span)
  }
}

proof fn in_order_means(text: Contents, goal: Goal, span: Span) {
  require goal.query is :in_order(_) | :phrase(_)
  claim meets(text, goal, span)
    == (text.can_have_match(span.start, span.end)
      and text.count(span.start, span.end) <= goal.max_words()
      and has_parts(text, goal, goal.parts().size, span.start, span.end))

  if goal.query is :phrase(words) {
    phrase_is_in_order(text, goal, words, words.size, span.start, span.end)
  }
}

proof fn phrase_is_in_order(
  text: Contents,
  goal: Goal,
  words: [Int],
  count: Int,
  start: Int,
  end: Int,
) {
  require goal.query is :phrase(given) and given == words
  require 0 <= count <= words.size, 0 <= start, end <= Int.max_value()
  decreases (count, max(end - start, 0))
  claim if has_parts(text, goal, count, start, end) { count <= text.count(start, end) }
  claim if start <= end and text.count(start, end) == count {
    has_parts(text, goal, count, start, end) == spells(text, words, start, end)
  }

  if count > 0 {
    prove every last: Span {
      if has_parts(text, goal, count - 1, start, last.start) and text.is_searchable(last.start) {
        count <= text.count(start, last.start + 1)
      }
    } by {
      phrase_is_in_order(text, goal, words, count - 1, start, last.start)
    }
  }

  if start < end and text.count(start, end) == count {
    if text.is_searchable(end - 1) {
      phrase_is_in_order(text, goal, words, count - 1, start, end - 1)
      prove meets(text, goal.part(goal.parts()[count - 1]), Span { start: end - 1, end })
        == text.has(words[count - 1], end - 1)
    } else {
      phrase_is_in_order(text, goal, words, count, start, end - 1)
    }
  }
}

// ---- Exclusions ----

// Returns whether the window has just the text within the margins of a match at `span`.
pub spec fn is_window(goal: Goal, stretch: Stretch, span: Span, window: Span) -> Bool {
  every at: Int {
    margin_goes_back_to(stretch, goal.margin(), span.start, at) == (window.start <= at)
      and margin_goes_on_to(stretch, goal.margin(), span.end, at) == (at <= window.end)
  }
}

// Returns whether the span rules out each wanted match that it counts against.
pub spec fn is_obstacle(text: Contents, goal: Goal, span: Span) -> Bool {
  meets(text, goal.unwanted(), span)
    or (goal.standard is :assured and could_close_up(text, goal.unwanted().query, span))
}

// Returns whether an obstacle at `other` would exclude the wanted match at `span`.
pub spec fn excludes(text: Contents, goal: Goal, span: Span, other: Span) -> Bool {
  opaque

  counts_against(text, goal.standard, goal.margin(), span, other)
}

pub spec fn is_clear(text: Contents, goal: Goal, span: Span) -> Bool {
  every other: Span {
    if is_obstacle(text, goal, other) { not excludes(text, goal, span, other) }
  }
}

// Every match is a wanted one.
pub proof fn wanted_bounds_the_end(goal: Goal, from: Int, end: Int) {
  require goal.query is :without(_)
  claim every text: Contents {
    if none_ends_before(text, goal.wanted(), from, end) { none_ends_before(text, goal, from, end) }
  }
}

// A wanted match stands if no obstacle excludes it.
pub proof fn a_clear_match_will_do(goal: Goal, span: Span) {
  require goal.query is :without(_)
  claim every text: Contents {
    if meets(text, goal.wanted(), span) and is_clear(text, goal, span) { meets(text, goal, span) }
  }
}

// Only what's in a match's window can exclude it.
pub proof fn excludes_from_window(goal: Goal, stretch: Stretch, span: Span, window: Span) {
  require goal.margin() >= 0, stretch.span.holds(span), is_window(goal, stretch, span, window)
  claim every text: Contents {
    every other: Span {
      if stretch.is_in(text) and excludes(text, goal, span, other) {
        window.holds(other)
          and (goal.standard is :assured | :certain or stretch.has_sections_of(span, other))
      }
    }
  } by {
    counts_against_is_the_same(text, stretch, goal.standard, goal.margin(), span, other)
  }
}

// Returns whether a match that starts here is early enough for the unwanted one to exclude it.
pub spec fn starts_early_enough(goal: Goal, stretch: Stretch, start: Int, unwanted: Span) -> Bool {
  margin_goes_back_to(stretch, goal.margin(), start, unwanted.start)
    and (goal.standard is :assured | :certain or every section in stretch.uncertain {
      if section.overlaps(unwanted) { start < section.end }
    })
}

// An obstacle to the first wanted match excludes each that starts early enough.
pub proof fn excludes_all_early_starts(
  goal: Goal,
  stretch: Stretch,
  from: Int,
  first: Span,
  unwanted: Span,
  until: Int,
) {
  require goal.query is :without(_),
    goal.margin() >= 0,
    stretch.span.start <= from,
    until <= stretch.span.end
  require counts_against_in(stretch, goal.standard, goal.margin(), first, unwanted)
  require every start in from..until { starts_early_enough(goal, stretch, start, unwanted) }

  claim every text: Contents {
    if stretch.is_in(text)
        and none_ends_before(text, goal.wanted(), from, first.end)
        and is_obstacle(text, goal, unwanted) {
      none_starts_in(text, goal, from, until)
    }
  } by {
    prove every span: Span {
      if from <= span.start < until and meets(text, goal.wanted(), span) {
        counts_against(text, goal.standard, goal.margin(), span, unwanted)
      }
    } by {
      prove starts_early_enough(goal, stretch, span.start, unwanted)
      counts_against_is_the_same(text, stretch, goal.standard, goal.margin(), span, unwanted)
    }
  }
}
