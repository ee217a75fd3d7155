// What a caller can search for. Words are the viewer's own numbers, which are only passed back.

pub type Query =
  | word(Int)
  // These words, one straight after another.
  | phrase(List<Int>)
