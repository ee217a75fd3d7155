// How certain matches and possible ones compare.

import ./contents { Contents }
import ./goal { weight }
import ./layout { Span, Stretch, end_of_manual }
import ./matcher { Standard }
import ./meaning { has_in_order, matches }
import ./query { Query }

pub spec fn has_an_exclusion(query: Query) -> Bool {
  match query {
    :word(_) | :phrase(_) => false
    :any_of(choices) => any choice in choices { has_an_exclusion(choice) }
    :near(group) | :in_order(group) => any part in group.parts { has_an_exclusion(part) }
    :without(_) => true
  }
}

// Returns whether each match in this area by one standard is a match by the other.
pub spec fn carries_over(
  text: Contents,
  query: Query,
  one: Standard,
  other: Standard,
  area: Span,
) -> Bool {
  every span: Span {
    if area.holds(span) and matches(text, query, one, span) { matches(text, query, other, span) }
  }
}

pub spec fn everywhere() -> Span { Span { start: 0, end: end_of_manual } }

// A certain match is a possible one, and only an exclusion beside uncertain text makes them differ.
pub proof fn compare_standards(query: Query, stretch: Stretch) {
  claim every text: Contents { carries_over(text, query, :certain, :possible, everywhere()) } by {
    certain_is_possible(text, query)
  }

  claim every text: Contents {
    if stretch.is_in(text) and (stretch.uncertain.is_empty() or not has_an_exclusion(query)) {
      carries_over(text, query, :possible, :certain, stretch.span)
    }
  } by {
    possible_is_certain(text, query, stretch)
  }
}

proof fn certain_is_possible(text: Contents, query: Query) {
  decreases weight(query)
  claim carries_over(text, query, :certain, :possible, everywhere())

  if query is :any_of(choices) {
    prove every choice in choices {
      carries_over(text, choice, :certain, :possible, everywhere())
    } by {
      certain_is_possible(text, choice)
    }
  }

  if query is :near(group) | :in_order(group) {
    prove every part in group.parts {
      carries_over(text, part, :certain, :possible, everywhere())
    } by {
      certain_is_possible(text, part)
    }

    order_carries_over(text, group.parts, group.parts.size, :certain, :possible, everywhere())
  }

  if query is :without(exclusion) {
    certain_is_possible(text, :any_of(exclusion.wanted))
    certain_is_possible(text, :any_of(exclusion.unwanted))
  }
}

proof fn possible_is_certain(text: Contents, query: Query, stretch: Stretch) {
  require stretch.is_in(text), stretch.uncertain.is_empty() or not has_an_exclusion(query)
  decreases weight(query)
  claim carries_over(text, query, :possible, :certain, stretch.span)

  if query is :any_of(choices) {
    prove every choice in choices {
      carries_over(text, choice, :possible, :certain, stretch.span)
    } by {
      possible_is_certain(text, choice, stretch)
    }
  }

  if query is :near(group) | :in_order(group) {
    prove every part in group.parts {
      carries_over(text, part, :possible, :certain, stretch.span)
    } by {
      possible_is_certain(text, part, stretch)
    }

    order_carries_over(text, group.parts, group.parts.size, :possible, :certain, stretch.span)
  }

  if query is :without(exclusion) {
    possible_is_certain(text, :any_of(exclusion.wanted), stretch)
    possible_is_certain(text, :any_of(exclusion.unwanted), stretch)
  }
}

proof fn order_carries_over(
  text: Contents,
  parts: [Query],
  count: Int,
  one: Standard,
  other: Standard,
  area: Span,
) {
  require every part in parts { carries_over(text, part, one, other, area) }
  decreases max(count, 0)
  claim every start in area.start..=area.end {
    every end in area.start..=area.end {
      if has_in_order(text, parts, count, one, start, end) {
        has_in_order(text, parts, count, other, start, end)
      }
    }
  }

  if count > 0 { order_carries_over(text, parts, count - 1, one, other, area) }
}
