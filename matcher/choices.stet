// Finds the first match of an `any_of`, or of either side of an exclusion.

part of matcher

type Choices { choices: List<Matcher>, goal: ProofOnly<Goal> }
  claim @goal.query is :any_of(_) and are_parts_of(@choices, @goal)
  claim every method { @goal == old @goal }
  claim every method {
    if succeeds { every_read_worked() }
  }

// Of the choices that end first, the one that's listed first wins.
fn Choices.find(edit self, stretch: Stretch, from: Position, until: Position) -> Outcome {
  proved require stretch.can_search(from, until)
  decreases (weight(@goal.query), 0)
  claim if succeeds { result.is_within(from, until) }
  claim if succeeds and result is :found(span) { one_found(@choices, span) }
  claim if succeeds and all_keep_to(old @choices, stretch) { all_keep_to(@choices, stretch) }
  claim every index: Index {
    if is_true_of(index, stretch) and are_ready(old @choices, index, ask(stretch, from, until)) {
      succeeds
        and result.answers(index.text, @goal, ask(stretch, from, until))
        and are_ready(@choices, index, ask(stretch, from, until))
    }
  }

  proof parts_weigh_less(@goal)
  var best = Outcome.not_before(end_of_manual)
  for done, edit choice in @choices {
    invariant if best is :found(_) {
      any i in 0..done { @choices[i].last == best }
    }

    invariant if all_keep_to(old @choices, stretch) { all_keep_to(@choices, stretch) }
    invariant every index: Index {
      if is_true_of(index, stretch) and are_ready(old @choices, index, ask(stretch, from, until)) {
        are_ready(@choices, index, ask(stretch, from, until))
          and (every i in 0..done {
            none_ends_before(index.text, @goal.part_at(i), from, best.least_end())
          })
          and match best {
            :found(span) => meets(index.text, @goal, span)
            :not_before(position) => until <= position
          }
      }
    }

    outcome = choice.find(stretch, from, until)
    proof if outcome is :found(span) { first_match.a_choice_will_do(@goal, done, span) }
    if outcome.is_sooner_than(best) { best = outcome }
  }

  proof first_match.choices_bound_the_end(@goal, from, best.least_end())
  best
}

fn Outcome.is_sooner_than(self, other: Outcome) -> Bool {
  match (self, other) {
    (:found(span), :found(other_span)) => span.end < other_span.end
    (:found(_), :not_before(_)) => true
    (:not_before(_), :found(_)) => false
    (:not_before(position), :not_before(other_position)) => position < other_position
  }
}
