// How the matches by one standard compare with those by another.

import ../layout { Span, Stretch, end_of_manual }
import ../query { Query }
import ../spec/contents { Contents }
import ../spec/goal { opposite_of, weight }
import ../spec/meaning { has_in_order, matches }
import ../standard { Standard }

pub spec fn has_an_exclusion(query: Query) -> Bool {
  match query {
    :word(_) | :phrase(_) => false
    :any_of(choices) => any choice in choices { has_an_exclusion(choice) }
    :near(group) | :in_order(group) => any part in group.parts { has_an_exclusion(part) }
    :without(_) => true
  }
}

// Returns whether each match in this area by one standard is a match in the other text by the
// other.
pub spec fn carries_over(
  text: Contents,
  other_text: Contents,
  query: Query,
  one: Standard,
  other: Standard,
  area: Span,
) -> Bool {
  every span: Span {
    if area.holds(span) and matches(text, query, one, span) {
      matches(other_text, query, other, span)
    }
  }
}

pub spec fn everywhere() -> Span { Span { start: 0, end: end_of_manual } }

// An assured match is a possible one, and only an exclusion beside uncertain text makes them
// differ.
pub proof fn compare_standards(query: Query, stretch: Stretch) {
  claim every text: Contents {
    carries_over(text, text, query, :assured, :possible, everywhere())
  } by {
    looser_accepts_more(text, query, :assured, :possible)
  }

  claim every text: Contents {
    if stretch.is_in(text) and (stretch.uncertain.is_empty() or not has_an_exclusion(query)) {
      carries_over(text, text, query, :possible, :assured, stretch.span)
    }
  } by {
    standards_agree(text, query, :possible, :assured, stretch)
  }
}

proof fn looser_accepts_more(text: Contents, query: Query, one: Standard, other: Standard) {
  require Int(one) <= Int(other)
  decreases weight(query)
  claim carries_over(text, text, query, one, other, everywhere())

  if query is :any_of(choices) {
    prove every choice in choices {
      carries_over(text, text, choice, one, other, everywhere())
    } by {
      looser_accepts_more(text, choice, one, other)
    }
  }

  if query is :near(group) | :in_order(group) {
    prove every part in group.parts {
      carries_over(text, text, part, one, other, everywhere())
    } by {
      looser_accepts_more(text, part, one, other)
    }

    order_carries_over(text, text, group.parts, group.parts.size, one, other, everywhere())
  }

  if query is :without(exclusion) {
    looser_accepts_more(text, :any_of(exclusion.wanted), one, other)
    looser_accepts_more(text, :any_of(exclusion.unwanted), opposite_of(other), opposite_of(one))
  }
}

proof fn standards_agree(
  text: Contents,
  query: Query,
  one: Standard,
  other: Standard,
  stretch: Stretch,
) {
  require stretch.is_in(text), stretch.uncertain.is_empty() or not has_an_exclusion(query)
  decreases weight(query)
  claim carries_over(text, text, query, one, other, stretch.span)

  if query is :any_of(choices) {
    prove every choice in choices {
      carries_over(text, text, choice, one, other, stretch.span)
    } by {
      standards_agree(text, choice, one, other, stretch)
    }
  }

  if query is :near(group) | :in_order(group) {
    prove every part in group.parts {
      carries_over(text, text, part, one, other, stretch.span)
    } by {
      standards_agree(text, part, one, other, stretch)
    }

    order_carries_over(text, text, group.parts, group.parts.size, one, other, stretch.span)
  }

  if query is :without(exclusion) {
    standards_agree(text, :any_of(exclusion.wanted), one, other, stretch)
    standards_agree(
      text,
      :any_of(exclusion.unwanted),
      opposite_of(other),
      opposite_of(one),
      stretch,
    )
  }
}

pub proof fn order_carries_over(
  text: Contents,
  other_text: Contents,
  parts: [Query],
  count: Int,
  one: Standard,
  other: Standard,
  area: Span,
) {
  require every part in parts { carries_over(text, other_text, part, one, other, area) }
  decreases max(count, 0)
  claim every start in area.start..=area.end {
    every end in area.start..=area.end {
      if has_in_order(text, parts, count, one, start, end) {
        has_in_order(other_text, parts, count, other, start, end)
      }
    }
  }

  if count > 0 {
    order_carries_over(text, other_text, parts, count - 1, one, other, area)
  }
}
