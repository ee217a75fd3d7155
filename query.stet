// What a caller can search for. Words are the viewer's own numbers, which are only passed back.

// How many levels a query may have, counting a word or a phrase as one. A search takes some stack
// for each level, and running out would end the caller's process.
export const max_query_depth = 100

pub type Query =
  | word(Int)
  // These words, with nothing between them but inapplicable text.
  | phrase(List<Int>)
  // A match of any one of these.
  | any_of(List<Query>)
  // A match of each part, in any order. They may overlap.
  | near(Group)
  // A match of each part, each one after the end of the one before.
  | in_order(Group)
  // A match that has no unwanted match in it or beside it.
  | without(Exclusion)

pub data Group {
  // How long the whole match may be, counting its first word and its last but no inapplicable ones.
  max_words: Int,
  parts: List<Query>,
}

pub data Exclusion {
  // A match of any one of these is wanted.
  wanted: List<Query>,
  // A match of any one of these excludes it, by lying wholly inside it and its margins.
  unwanted: List<Query>,
  // How many words to look at on each side, as far as the task's ends. Inapplicable words
  // aren't counted.
  margin: Int,
}

// Returns whether a query has no empty list and no bad number. It may still be too deep.
pub spec fn is_well_formed(query: Query) -> Bool {
  match query {
    :word(_) => true
    :phrase(words) => not words.is_empty()
    :any_of(choices) => are_well_formed(choices)
    :near(group) | :in_order(group) => group.max_words >= 1 and are_well_formed(group.parts)
    :without(exclusion) => exclusion.margin >= 0
      and are_well_formed(exclusion.wanted)
      and are_well_formed(exclusion.unwanted)
  }
}

pub spec fn are_well_formed(queries: [Query]) -> Bool {
  not queries.is_empty() and every query in queries { is_well_formed(query) }
}
