// The search and spec/meaning.stet both use this type, so it has no methods for them to share.

// How to treat a match whose exclusion depends on uncertain text. Each standard accepts all that
// the one before it does. A search gives the possible matches, and flags those that aren't assured.
pub type Standard =
  // It's certain, and no uncertain text could exclude it by turning out inapplicable and closing
  // up.
  | assured
  // It isn't excluded even if the uncertain text beside it applies.
  | certain
  // It isn't excluded by a certain match whose text applies whenever its own does.
  | possible
  // The same, but by an assured match.
  | conceivable
