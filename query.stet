// What a caller can search for. Words are the viewer's own numbers, which are only passed back.

// How many levels a query may have, counting a word or a phrase as one. A search takes some stack
// for each level, and running out would end the caller's process.
export const max_query_depth = 100

pub type Query =
  | word(Int)
  // These words, one straight after another.
  | phrase(List<Int>)
  // A match of any one of these.
  | any_of(List<Query>)
  // A match of each part, in any order. They may overlap.
  | near(Group)
  // A match of each part, each one after the end of the one before.
  | in_order(Group)
  // A match that has no unwanted match in it or beside it.
  | without(Exclusion)

pub data Group {
  // How long the whole match may be, counting its first word and its last.
  max_words: Int,
  parts: List<Query>,
}

pub data Exclusion {
  // A match of any one of these is wanted.
  wanted: List<Query>,
  // A match of any one of these excludes it, by lying wholly inside it and its margins.
  unwanted: List<Query>,
  // How many words to look at on each side, as far as the task's ends or any inapplicable text.
  margin: Int,
}
