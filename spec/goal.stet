// What each part of a query is looking for. Only proofs use this.

import ../query { Query }
import ../standard { Standard }

pub spec data Goal { query: Query, standard: Standard }

// Returns the goal of a part that's held to the same standard.
pub spec fn Goal.part(self, query: Query) -> Goal { Goal { query, standard: @standard } }

// Returns the choices of an `any_of`, or the parts of a group or a phrase.
pub spec fn Goal.parts(self) -> [Query] {
  match @query {
    :word(_) | :without(_) => []
    :phrase(words) => words.map(word => Query.word(word))
    :any_of(choices) => choices
    :near(group) | :in_order(group) => group.parts
  }
}

pub spec fn Goal.part_at(self, index: Int) -> Goal { @part(@parts().get(index) else @query) }

pub spec fn Goal.margin(self) -> Int {
  if @query is :without(exclusion) { exclusion.margin } else { 0 }
}

pub spec fn Goal.max_words(self) -> Int {
  match @query {
    :phrase(words) => words.size
    :near(group) | :in_order(group) => group.max_words
    :word(_) | :any_of(_) | :without(_) => 0
  }
}

pub spec fn Goal.wanted(self) -> Goal {
  :without(exclusion) = @query else return self
  @part(:any_of(exclusion.wanted))
}

pub spec fn Goal.unwanted(self) -> Goal {
  :without(exclusion) = @query else return self
  Goal { query: :any_of(exclusion.unwanted), standard: opposite_of(@standard) }
}

pub spec fn opposite_of(standard: Standard) -> Standard {
  match standard {
    :assured => :conceivable
    :certain => :possible
    :possible => :certain
    :conceivable => :assured
  }
}

// Returns a number that's greater for a query than for any of its parts.
pub spec fn weight(query: Query) -> Int {
  claim result >= 1

  match query {
    :word(_) => 1
    :phrase(_) => 2
    :any_of(choices) => 1 + choices.sum(choice => weight(choice))
    :near(group) | :in_order(group) => 1 + group.parts.sum(part => weight(part))
    :without(exclusion) =>
      2 + exclusion.wanted.sum(part => weight(part)) + exclusion.unwanted.sum(part => weight(part))
  }
}

pub proof fn parts_weigh_less(goal: Goal) {
  claim every part in goal.parts() { weight(part) < weight(goal.query) }
  claim if goal.query is :without(_) {
    weight(goal.wanted().query) < weight(goal.query)
      and weight(goal.unwanted().query) < weight(goal.query)
  }
}
