// Finds the first match of a `near`, an `in_order` or a phrase.

part of matcher

type Parts { max_words: Int, parts: List<Matcher>, goal: ProofOnly<Goal> }
  where max_words >= 1 and parts.size >= 1
  claim @max_words == @goal.max_words() and are_parts_of(@parts, @goal)
  claim every method { @goal == old @goal }
  claim every method {
    if succeeds { every_read_worked() }
  }

fn Parts.find_near(edit self, stretch: Stretch, from: Position, until: Position) -> Outcome {
  proved require stretch.can_search(from, until) and @goal.query is :near(_)
  decreases (weight(@goal.query), 0)
  claim if succeeds { result.is_within(from, until) }
  claim if succeeds and result is :found(span) { together_found(@parts, span.start, span.end) }
  claim if succeeds and all_keep_to(old @parts, stretch) { all_keep_to(@parts, stretch) }
  claim every index: Index {
    if is_true_of(index, stretch) and are_ready(old @parts, index, ask(stretch, from, until)) {
      succeeds
        and result.answers(index.text, @goal, ask(stretch, from, until))
        and are_ready(@parts, index, result.resumption(ask(stretch, from, until)))
    }
  }

  proof parts_weigh_less(@goal)
  var earliest = from
  loop {
    decreases stretch.span.end - earliest
    invariant from <= earliest <= stretch.span.end
    invariant if all_keep_to(old @parts, stretch) { all_keep_to(@parts, stretch) }
    invariant every index: Index {
      if is_true_of(index, stretch) and are_ready(old @parts, index, ask(stretch, from, until)) {
        are_ready(@parts, index, ask(stretch, earliest, until))
          and none_starts_in(index.text, @goal, from, earliest)
      }
    }

    var start = stretch.span.end, end = earliest
    for done, edit part in @parts {
      invariant done > 0 or (start == stretch.span.end and end == earliest)
      invariant done == 0 or earliest <= start < end <= until
      invariant done == 0 or together_found(@parts[..done], start, end)
      invariant if all_keep_to(old @parts, stretch) { all_keep_to(@parts, stretch) }
      invariant every index: Index {
        if is_true_of(index, stretch) and are_ready(old @parts, index, ask(stretch, from, until)) {
          are_ready(@parts, index, ask(stretch, earliest, until))
            and none_ends_before(index.text, @goal, earliest, end)
            and (done == 0
              or (index.text.is_searchable(start) and index.text.is_searchable(end - 1)))
            and every i in 0..done { has_match_within(index.text, @goal.part_at(i), start, end) }
        }
      }

      outcome = part.find(stretch, earliest, until)
      proof first_match.a_part_bounds_the_end(@goal, done, earliest, outcome.least_end())
      :found(span) = outcome else return outcome
      (start, end) = (min(start, span.start), max(end, span.end))
    }

    least_start = stretch.gaps.go_back(end, @max_words, start)
    if least_start == start {
      proof first_match.near_parts_will_do(@goal, stretch, Span { start, end })
      return :found(Span { start, end })
    }

    // No match ends sooner than this attempt did, so none that's short enough starts before here.
    proof first_match.the_end_bounds_the_start(@goal, stretch, earliest, end, least_start)
    earliest = least_start
  }
}

// This is like `find_near`, except that each part is sought from the end of the one before.
fn Parts.find_in_order(edit self, stretch: Stretch, from: Position, until: Position) -> Outcome {
  proved require stretch.can_search(from, until)
  proved require @goal.query is :in_order(_) | :phrase(_)
  decreases (weight(@goal.query), 0)
  claim if succeeds { result.is_within(from, until) }
  claim if succeeds and result is :found(span) { together_found(@parts, span.start, span.end) }
  claim if succeeds and all_keep_to(old @parts, stretch) { all_keep_to(@parts, stretch) }
  claim every index: Index {
    if is_true_of(index, stretch)
        and are_ready_in_order(old @parts, index, ask(stretch, from, until)) {
      succeeds
        and result.answers(index.text, @goal, ask(stretch, from, until))
        and are_ready_in_order(@parts, index, result.resumption(ask(stretch, from, until)))
    }
  }

  proof parts_weigh_less(@goal)
  var earliest = from
  loop {
    decreases stretch.span.end - earliest
    invariant from <= earliest <= stretch.span.end
    invariant if all_keep_to(old @parts, stretch) { all_keep_to(@parts, stretch) }
    invariant every index: Index {
      if is_true_of(index, stretch)
          and are_ready_in_order(old @parts, index, ask(stretch, from, until)) {
        are_ready_in_order(@parts, index, ask(stretch, earliest, until))
          and none_starts_in(index.text, @goal, from, earliest)
      }
    }

    var start = stretch.span.end, end = earliest
    for done, edit part in @parts {
      invariant done > 0 or (start == stretch.span.end and end == earliest)
      invariant done == 0 or earliest <= start < end <= until
      invariant done == 0 or together_found(@parts[..done], start, end)
      invariant done == 0 or @parts[done - 1].last.least_end() == end
      invariant if all_keep_to(old @parts, stretch) { all_keep_to(@parts, stretch) }
      invariant every index: Index {
        if is_true_of(index, stretch)
            and are_ready_in_order(old @parts, index, ask(stretch, from, until)) {
          are_ready_in_order(@parts, index, ask(stretch, earliest, until))
            and no_parts_end_before(index.text, @goal, done, earliest, end)
            and (done == 0 or has_parts(index.text, @goal, done, start, end))
            and (done == 0
              or (index.text.is_searchable(start) and index.text.is_searchable(end - 1)))
        }
      }

      outcome = part.find(stretch, end, until)
      proof {
        first_match.next_part_bounds_the_end(@goal, done, earliest, end, outcome.least_end())
        first_match.first_parts_bound_the_end(@goal, done + 1, earliest, outcome.least_end())
      }

      :found(span) = outcome else return outcome
      proof first_match.next_part_follows(
        @goal,
        done,
        min(start, span.start),
        if done == 0 { span.start } else { end },
        span,
      )
      (start, end) = (min(start, span.start), span.end)
    }

    proof first_match.first_parts_bound_the_end(@goal, @parts.size, earliest, end)
    least_start = stretch.gaps.go_back(end, @max_words, start)
    if least_start == start {
      proof first_match.ordered_parts_will_do(@goal, stretch, Span { start, end })
      return :found(Span { start, end })
    }

    proof first_match.the_end_bounds_the_start(@goal, stretch, earliest, end, least_start)
    earliest = least_start
  }
}
