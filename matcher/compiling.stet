// Checks a query, and builds a Matcher for each of its parts.

part of matcher

// Checks a query and prepares to search for it. This doesn't call the viewer.
pub fn Matcher.new(manual: Manual, query: Query, standard: Standard) -> Matcher {
  claim if is_well_formed(query) { succeeds or fails Problem.query_too_deep } else { fails }
  claim if succeeds { result.is_new_for(Goal { query, standard }) }

  compile(manual, query, standard) catch TooDeep(_) { fail Problem.query_too_deep }
}

fn compile(manual: Manual, query: Query, standard: Standard) -> Matcher {
  max_depth max_query_depth
  claim if is_well_formed(query) { succeeds or fails TooDeep } else { fails }
  claim if succeeds { result.is_new_for(Goal { query, standard }) }

  goal: ProofOnly<Goal> = proof_only(Goal { query, standard })
  rule: Rule = match query {
    :word(word) => :word(WordCursor(manual, word))
    :phrase([]) => fail Problem.empty_query
    // A phrase is its words in order, with no room for any others.
    :phrase(words) => :in_order(Parts {
      max_words: words.size,
      parts: words.map(word => compile_word(manual, word, standard)),
      goal,
    })
    :any_of(choices) => :any_of(compile_choices(manual, choices, standard))
    :near(group) => :near(compile_group(manual, group, standard, goal))
    :in_order(group) => :in_order(compile_group(manual, group, standard, goal))
    :without(exclusion) => :without(compile_exclusion(manual, exclusion, standard))
  }

  Matcher { rule, goal }
}

fn compile_word(manual: Manual, word: Int, standard: Standard) -> Matcher {
  claim result.is_new_for(Goal { query: :word(word), standard })

  Matcher {
    rule: :word(WordCursor(manual, word)),
    goal: proof_only(Goal { query: :word(word), standard }),
  }
}

fn compile_choices(manual: Manual, queries: List<Query>, standard: Standard) -> Choices {
  claim if are_well_formed(queries) { succeeds or fails TooDeep } else { fails }
  claim if succeeds {
    result.goal == Goal { query: :any_of(queries), standard } and are_new(result.choices)
  }

  Choices {
    choices: compile_each(manual, queries, standard),
    goal: proof_only(Goal { query: :any_of(queries), standard }),
  }
}

fn compile_group(manual: Manual, group: Group, standard: Standard, goal: ProofOnly<Goal>) -> Parts {
  proved require goal.standard == standard
  proved require goal.query == :near(group) or goal.query == :in_order(group)
  claim if is_well_formed(goal.query) { succeeds or fails TooDeep } else { fails }
  claim if succeeds { result.goal == goal and are_new(result.parts) }

  if group.max_words < 1 { fail Problem.bad_max_words }
  Parts { max_words: group.max_words, parts: compile_each(manual, group.parts, standard), goal }
}

fn compile_exclusion(manual: Manual, exclusion: Exclusion, standard: Standard) -> Filter {
  claim if is_well_formed(:without(exclusion)) { succeeds or fails TooDeep } else { fails }
  claim if succeeds {
    result.goal == Goal { query: :without(exclusion), standard }
      and result.looked == no_question()
      and are_new(result.wanted.choices)
      and are_new(result.unwanted.choices)
      and every index: Index { result.can_look(index, no_question()) }
  }

  if exclusion.margin < 0 { fail Problem.bad_margin }
  Filter {
    wanted: compile_choices(manual, exclusion.wanted, standard),
    unwanted: compile_choices(manual, exclusion.unwanted, opposite(standard)),
    lookout: if standard is :assured { Lookout(manual, :any_of(exclusion.unwanted)) } else { none },
    margin: exclusion.margin,
    standard,
    goal: proof_only(Goal { query: :without(exclusion), standard }),
  }
}

// Returns the standard for unwanted matches. The less it takes to be wanted, the more it takes to
// be unwanted.
table opposite(standard: Standard) -> Standard {
  :assured     => :conceivable
  :certain     => :possible
  :possible    => :certain
  :conceivable => :assured
}

fn compile_each(manual: Manual, queries: [Query], standard: Standard) -> List<Matcher> {
  claim if are_well_formed(queries) { succeeds or fails TooDeep } else { fails }
  claim if succeeds {
    1 <= result.size == queries.size
      and every i in 0..queries.size { result[i].is_new_for(Goal { query: queries[i], standard }) }
  }

  if queries.is_empty() { fail Problem.empty_query }
  queries.map(query => compile(manual, query, standard))
}
