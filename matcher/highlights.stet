// Collects a match's highlights from its parts' latest answers.

part of matcher

// Returns whether the parts' latest answers make up this match, so that it can be highlighted.
spec fn Rule.explains(self, span: Span) -> Bool {
  match self {
    :word(_) => span.end == span.start + 1
    :any_of(any_of) => one_found(any_of.choices, span)
    :near(group) | :in_order(group) => together_found(group.parts, span.start, span.end)
    :without(filter) => one_found(filter.wanted.choices, span)
  }
}

spec fn one_found(choices: [Matcher], span: Span) -> Bool {
  any choice in choices { choice.last == :found(span) }
}

spec fn together_found(parts: [Matcher], start: Int, end: Int) -> Bool {
  (every part in parts {
    part.last is :found(span) and start <= span.start and span.end <= end
  })
    and (any part in parts { part.last is :found(span) and span.start == start })
    and (any part in parts { part.last is :found(span) and span.end == end })
}

// Returns whether the highlights rise from the range's first word to its last, with no repeats.
pub spec fn run_through(highlights: [Int], start: Int, end: Int) -> Bool {
  highlights.has(start)
    and highlights.has(end - 1)
    and (every at in highlights { start <= at < end })
    and every i in 1..highlights.size { highlights[i - 1] < highlights[i] }
}

// Adds the positions of the words that make up the match that was found last.
fn Matcher.add_highlights(self, edit highlights: List<Int>) {
  proved require @last is :found(_)
  claim never panics except ["deep recursion"]
  claim if @last is :found(span) {
    highlights.has(span.start)
      and highlights.has(span.end - 1)
      and every at in highlights { span.start <= at < span.end or (old highlights).has(at) }
  }

  claim every at in old highlights { highlights.has(at) }
  claim every stretch: Stretch {
    if @keeps_to(stretch) {
      every at in highlights { (old highlights).has(at) or not stretch.gaps.has(at) }
    }
  }

  :found(span) = @last else never
  match @rule {
    :word(_) => highlights.push(span.start)
    :any_of(Choices { choices, .. }) | :without(Filter { wanted: Choices { choices, .. }, .. }) => {
      winner = choices.find_where(choice => choice.last == @last) else never
      choices[winner].add_highlights(edit highlights)
    }
    :near(group) | :in_order(group) => {
      for done, part in group.parts {
        invariant every i in 0..done {
          group.parts[i].last is :found(inner)
            and highlights.has(inner.start)
            and highlights.has(inner.end - 1)
        }

        part.add_highlights(edit highlights)
      }
    }
  }
}
