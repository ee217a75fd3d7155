// Finds the first match of a `without`.
//
// A Filter takes each wanted match in turn, and looks for an obstacle in its window, which is the
// match with its margins. If there is one, it jumps past all the matches that it would exclude. It
// looks in three places:
// 1. For the assured standard, any uncertain word will do, since the text might close up. That's
//    only so if the task has an unwanted word, which lookout.stet finds out.
// 2. backlog.stet keeps the unwanted matches that spared an earlier wanted match, because of their
//    uncertain text, but may exclude this one.
// 3. The unwanted cursors then read on through the window, and add to that backlog.
//
// All this counts words by the stretch's gaps. proofs/margins.stet shows that it gives the margins
// of spec/meaning.stet, and the end of proofs/first_match.stet that the jump misses nothing.

part of matcher

type Filter {
  wanted: Choices,
  unwanted: Choices,
  backlog: Backlog = Backlog(),
  // It looks for the unwanted words. Only the assured standard needs it.
  lookout: Lookout?,
  margin: Int,
  standard: Standard,
  goal: ProofOnly<Goal>,
  // The latest question that was put to `unwanted`.
  looked: ProofOnly<Ask> = proof_only(no_question()),
} where margin >= 0
  claim @goal.query is :without(exclusion) and @margin == exclusion.margin
  claim @standard == @goal.standard
  claim @wanted.goal == @goal.wanted() and @unwanted.goal == @goal.unwanted()
  claim match @lookout {
    some(lookout) => @standard is :assured and lookout.query == @goal.unwanted().query
    none => @standard is not :assured
  }
  claim every method { @goal == old @goal }
  claim every method {
    if succeeds { every_read_worked() }
  }

fn Filter.find(edit self, stretch: Stretch, from: Position, until: Position) -> Outcome {
  proved require stretch.can_search(from, until)
  decreases (weight(@goal.query), 0)
  claim if succeeds { result.is_within(from, until) }
  claim if succeeds and result is :found(span) { one_found(@wanted.choices, span) }
  claim if succeeds and all_keep_to(old @wanted.choices, stretch) {
    all_keep_to(@wanted.choices, stretch)
  }

  claim every index: Index {
    if is_true_of(index, stretch) and (old self).is_ready(index, ask(stretch, from, until)) {
      succeeds
        and result.answers(index.text, @goal, ask(stretch, from, until))
        and @is_ready(index, result.resumption(ask(stretch, from, until)))
    }
  }

  var earliest = from
  loop {
    decreases stretch.span.end - earliest
    invariant from <= earliest <= stretch.span.end
    invariant if all_keep_to(old @wanted.choices, stretch) { all_keep_to(@wanted.choices, stretch) }
    invariant every index: Index {
      if is_true_of(index, stretch) and (old self).is_ready(index, ask(stretch, from, until)) {
        @is_ready(index, ask(stretch, earliest, until))
          and none_starts_in(index.text, @goal, from, earliest)
      }
    }

    outcome = @wanted.find(stretch, earliest, until)
    proof first_match.wanted_bounds_the_end(@goal, earliest, outcome.least_end())
    :found(span) = outcome else return outcome
    (window, horizon) = (@window(stretch, span), @horizon(stretch, until))
    proof first_match.a_clear_match_will_do(@goal, span)
    unwanted = @find_obstacle(stretch, span, window, horizon) else return outcome

    // Later matches end no sooner, so this excludes each one that starts early enough.
    next = @first_start_spared(stretch, unwanted)
    proof first_match.excludes_all_early_starts(@goal, stretch, earliest, span, unwanted, next)
    earliest = next
  }
}

// Returns an unwanted match that excludes the wanted one at `span`, or for the assured standard, an
// uncertain word that could make way for one. It and its helpers are inline, to save a recursive
// call for each match.
inline fn Filter.find_obstacle(
  edit self,
  stretch: Stretch,
  span: Span,
  window: Span,
  until: Position,
) -> Span? {
  proved require stretch.can_search(window.start, until) and window.end <= until
  proved require window.holds(span) and is_window(@goal, stretch, span, window)
  decreases (weight(@goal.unwanted().query), 2)
  claim identical(@wanted, old @wanted)
  claim if succeeds and result is some(other) {
    window.holds(other) and counts_against_in(stretch, @standard, @margin, span, other)
  }

  claim every index: Index {
    if is_true_of(index, stretch)
        and meets(index.text, @goal.wanted(), span)
        and (old self).can_look(index, ask(stretch, span.start, until)) {
      succeeds and @can_look(index, ask(stretch, span.start, until)) and match result {
        some(other) => is_obstacle(index.text, @goal, other)
        none => is_clear(index.text, @goal, span)
      }
    }
  }

  proof first_match.excludes_from_window(@goal, stretch, span, window)
  if @word_that_could_close_up(stretch, window) is some(word) { return word }
  if @backlog.move_to(stretch, span, window, @goal) is some(passed) { return passed }
  @read_unwanted(stretch, span, window, until)
}

// For the assured standard, returns one of the window's uncertain words, if the task has a word
// that an unwanted match could use.
inline fn Filter.word_that_could_close_up(edit self, stretch: Stretch, window: Span) -> Span? {
  edit lookout = @lookout else return none
  at = try stretch.uncertain_word_in(window)
  if lookout.sees_a_word(stretch) { Span { start: at, end: at + 1 } } else { none }
}

// Reads on through the window, until an unwanted match excludes the wanted one at `span`.
inline fn Filter.read_unwanted(
  edit self,
  stretch: Stretch,
  span: Span,
  window: Span,
  until: Position,
) -> Span? {
  proved require stretch.can_search(window.start, until) and window.end <= until
  proved require window.holds(span) and is_window(@goal, stretch, span, window)
  proved require window.start <= @backlog.resume_at
  decreases (weight(@goal.unwanted().query), 1)
  claim identical(@wanted, old @wanted)
  claim if succeeds and result is some(other) {
    window.holds(other) and counts_against_in(stretch, @standard, @margin, span, other)
  }

  claim every index: Index {
    if is_true_of(index, stretch)
        and meets(index.text, @goal.wanted(), span)
        and (old self).can_look(index, ask(stretch, span.start, until))
        and (old @backlog).spares(index.text, @goal, span) {
      succeeds and @can_look(index, ask(stretch, span.start, until)) and match result {
        some(other) => meets(index.text, @goal.unwanted(), other)
        none => none_excludes_before(index.text, @goal, span, window.end)
      }
    }
  }

  proof first_match.excludes_from_window(@goal, stretch, span, window)
  while @backlog.resume_at < window.end {
    decreases window.end - @backlog.resume_at
    invariant identical(@wanted, old @wanted)
      and @goal == old @goal
      and window.start <= @backlog.resume_at
    invariant every index: Index {
      if is_true_of(index, stretch)
          and (old self).can_look(index, ask(stretch, span.start, until))
          and (old @backlog).spares(index.text, @goal, span) {
        @can_look(index, ask(stretch, span.start, until))
          and @backlog.spares(index.text, @goal, span)
      }
    }

    proof matchers_stay_ready(@unwanted.choices, @looked, ask(stretch, @backlog.resume_at, until))
    @looked = proof_only(ask(stretch, @backlog.resume_at, until))
    :found(unwanted) = @unwanted.find(stretch, @backlog.resume_at, until) else return none
    if unwanted.end > window.end { return none }
    section = @deciding_section(stretch, unwanted) else return unwanted
    if place_of(unwanted, stretch, span, window) is :excluding { return unwanted }

    // It has another uncertain section's words, so it doesn't exclude this match. One beyond that
    // section still might.
    if section.end >= window.end { return none }

    // If its margin covers the section, the section's other unwanted matches exclude nothing more.
    next = if @first_start_spared(stretch, unwanted) == section.end {
      section.end
    } else {
      unwanted.start + 1
    }

    proof backlog.stands_in(@backlog, @goal, stretch, unwanted, section, next)
    @backlog.add(unwanted, next, @goal)
  }

  none
}

// Returns the text in which an unwanted match has to lie to exclude the one at `span`.
fn Filter.window(self, stretch: Stretch, span: Span) -> Span {
  proved require stretch.span.holds(span)
  claim stretch.span.holds(result) and result.holds(span)
  claim is_window(@goal, stretch, span, result)

  Span {
    start: stretch.gaps.go_back(span.start, @margin, stretch.span.start),
    end: stretch.gaps.go_ahead(span.end, @margin, stretch.span.end),
  }
}

// Returns how far the window of a match that ends by `until` can go.
fn Filter.horizon(self, stretch: Stretch, until: Position) -> Position {
  proved require stretch.span.start <= until <= stretch.span.end
  claim until <= result <= stretch.span.end
  claim every text: Contents {
    if stretch.is_in(text) {
      every at: Int {
        is_horizon(text, @margin, until, stretch.span.end, at) == (at == result)
      }
    }
  } by {
    all_counts_agree(stretch)
  }

  claim every at in stretch.span.start..=stretch.span.end {
    (at <= result) == (stretch.gaps.count(until, at) <= @margin)
  }

  // Most stretches are searched to their ends, so this saves counting words for each match.
  if until == stretch.span.end { return until }
  stretch.gaps.go_ahead(until, @margin, stretch.span.end)
}

// Returns the first of an unwanted match's uncertain sections, if it only excludes a match that has
// words of them all.
fn Filter.deciding_section(self, stretch: Stretch, unwanted: Span) -> Span? {
  if is_hopeful(@standard) { stretch.first_uncertain_in(unwanted) } else { none }
}

fn is_hopeful(standard: Standard) -> Bool { standard is :possible | :conceivable }

// Returns the first start that's too late for this unwanted match to exclude.
fn Filter.first_start_spared(self, stretch: Stretch, unwanted: Span) -> Position {
  proved require stretch.span.holds(unwanted)
  claim unwanted.start < result <= stretch.span.end
  claim every start in stretch.span.start..stretch.span.end {
    starts_early_enough(@goal, stretch, start, unwanted) == (start < result)
  }

  bound = @deciding_section(stretch, unwanted)?.end else stretch.span.end
  stretch.gaps.go_ahead(unwanted.start, @margin, bound - 1) + 1
}
