// Why no highlight is in a gap, whatever the viewer answers. A Matcher may give its last answer
// again, so what it found in earlier stretches has to lie before this one.

part of matcher

// Returns whether each word that could be highlighted is before the stretch's end, and in no gap.
pub spec fn Matcher.keeps_to(self, stretch: Stretch) -> Bool {
  opaque

  match @rule {
    :word(_) => if @last is :found(span) {
      span.start < stretch.span.end and not stretch.gaps.has(span.start)
    } else {
      true
    }
    :any_of(choices) => all_keep_to(choices.choices, stretch)
    :near(group) | :in_order(group) => all_keep_to(group.parts, stretch)
    :without(filter) => all_keep_to(filter.wanted.choices, stretch)
  }
}

spec fn all_keep_to(matchers: [Matcher], stretch: Stretch) -> Bool {
  every matcher in matchers { matcher.keeps_to(stretch) }
}

// Returns whether the matcher can go on to any stretch from this position on.
pub spec fn Matcher.is_done_by(self, position: Int) -> Bool {
  every stretch: Stretch {
    if position <= stretch.span.start { @keeps_to(stretch) }
  }
}

spec fn are_done_by(matchers: [Matcher], position: Int) -> Bool {
  every matcher in matchers { matcher.is_done_by(position) }
}

pub proof fn Matcher.moves_on(self, stretch: Stretch) {
  require @keeps_to(stretch)
  claim @is_done_by(stretch.span.end)

  prove every later: Stretch {
    if stretch.span.end <= later.span.start { @keeps_to(later) }
  } by {
    keeps_to_later(self, stretch, later)
  }
}

proof fn keeps_to_later(matcher: Matcher, stretch: Stretch, later: Stretch) {
  require stretch.span.end <= later.span.start
  decreases weight(matcher.goal.query)
  claim if matcher.keeps_to(stretch) { matcher.keeps_to(later) }

  parts: [Matcher] = match matcher.rule {
    :word(_) => []
    :any_of(choices) => choices.choices
    :near(group) | :in_order(group) => group.parts
    :without(filter) => filter.wanted.choices
  }

  prove every part in parts {
    if part.keeps_to(stretch) { part.keeps_to(later) }
  } by {
    keeps_to_later(part, stretch, later)
  }
}
