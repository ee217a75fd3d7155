// Why the marks that were read give the same edges as the manual.

part of sentences

// Returns whether no uncertain section but the passage's own has this word.
spec fn goes_with(stretch: Stretch, passage: Span, at: Int) -> Bool {
  every section in stretch.uncertain {
    if section.start <= at < section.end {
      section.start < passage.end and passage.start < section.end
    }
  }
}

spec fn Marks.has_edge(self, stretch: Stretch, passage: Span, at: Int) -> Bool {
  (any mark in @all { mark == at }) and goes_with(stretch, passage, at)
}

// Returns whether `sentences` has just the words that no edge that was read parts from the passage.
spec fn Marks.give(self, stretch: Stretch, passage: Span, sentences: Span) -> Bool {
  every at in stretch.span.start..stretch.span.end {
    if not stretch.gaps.has(at) {
      (sentences.start <= at)
          == (every before in at..passage.start { not @has_edge(stretch, passage, before) })
        and (at < sentences.end)
          == (every after in passage.end - 1..at { not @has_edge(stretch, passage, after) })
    }
  }
}

proof fn edges_agree(stretch: Stretch, passage: Span) {
  require stretch.span.holds(passage)
  claim every text: Contents {
    every rule: Widening {
      if stretch.is_in(text) {
        every at in stretch.span.start..stretch.span.end {
          rule.is_edge(text, passage.start, passage.end, at)
            == (text.has(rule.mark, at)
              and not stretch.gaps.has(at)
              and goes_with(stretch, passage, at))
        }
      }
    }
  }
}

proof fn is_exact(
  marks: Marks,
  stretch: Stretch,
  rule: Widening,
  passage: Span,
  limits: Span,
  sentences: Span,
) {
  require stretch.can_show(passage),
    marks.are_from(stretch),
    marks.give(stretch, passage, sentences)
  require marks.go_past(stretch, passage, rule.reach, rule.range), rule.reach >= 0
  require stretch.is_reach(limits, passage, rule.reach, rule.range), stretch.span.holds(sentences)
  claim every text: Contents {
    every at: Int {
      if stretch.is_in(text)
          and marks.are_in(text, rule.mark)
          and marks.have_all(text, stretch, rule, passage.start) {
        rule.widens_to(text, passage.start, passage.end, at)
          == (max(sentences.start, limits.start) <= at < min(sentences.end, limits.end)
            and not stretch.gaps.has(at))
      }
    }
  } by {
    edges_agree(stretch, passage)
    counts_agree(text, stretch, at, passage.start)
    counts_agree(text, stretch, passage.end, at + 1)
  }
}
