import ./tests/builders { span }

fn passage_at(at: Int) -> Passage {
  Passage { task: 1, start: at, end: at + 1, highlights: [at], is_uncertain: false, left_out: [] }
}

// Links one-word passages, each with its widened span. It returns each chain's span and positions.
fn linked(passages: [(Int, Span)]) -> List<(Span, List<Int>)> {
  var chains = List<Chain>()
  for (at, widened) in passages {
    link(edit chains, Chain { span: widened, passages: [passage_at(at)] })
  }

  chains.map(chain => (chain.span, chain.passages.map(passage => passage.start)))
}

test "spans that share a word are linked, and those that touch aren't" {
  expect linked([(1, span(0, 3)), (3, span(2, 5)), (5, span(4, 7)), (8, span(7, 9))])
    == [(span(0, 7), [1, 3, 5]), (span(7, 9), [8])]
}

test "a span may link several chains, or lie inside one" {
  expect linked([
    (0, span(0, 1)),
    (1, span(1, 2)),
    (3, span(2, 4)),
    (5, span(1, 9)),
    (7, span(7, 8)),
  ]) == [(span(0, 1), [0]), (span(1, 9), [1, 3, 5, 7])]
}
