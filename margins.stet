// Proves that an exclusion's margins can be worked out from a stretch alone.

import ./contents { Contents }
import ./layout { Stretch, counts_agree }
import ./matcher { Standard }
import ./meaning { sees_ahead, sees_back }

pub spec fn reaches_back(
  stretch: Stretch,
  standard: Standard,
  margin: Int,
  start: Int,
  at: Int,
) -> Bool {
  stretch.span.start <= at
    and stretch.gaps.count(at, start) <= margin
    and (standard is :assured | :certain or not stretch.has_uncertain_end(at, start))
}

pub spec fn reaches_ahead(
  stretch: Stretch,
  standard: Standard,
  margin: Int,
  end: Int,
  to: Int,
) -> Bool {
  to <= stretch.span.end
    and stretch.gaps.count(end, to) <= margin
    and (standard is :assured | :certain or not stretch.has_uncertain_start(end, to))
}

pub proof fn back_is_the_same(
  text: Contents,
  stretch: Stretch,
  standard: Standard,
  margin: Int,
  start: Int,
  at: Int,
) {
  require stretch.is_in(text), stretch.span.start <= start < stretch.span.end, margin >= 0
  claim sees_back(text, standard, margin, start, at)
    == reaches_back(stretch, standard, margin, start, at)

  counts_agree(text, stretch, at, start)
}

pub proof fn ahead_is_the_same(
  text: Contents,
  stretch: Stretch,
  standard: Standard,
  margin: Int,
  end: Int,
  to: Int,
) {
  require stretch.is_in(text), stretch.span.start < end <= stretch.span.end, margin >= 0
  claim sees_ahead(text, standard, margin, end, to)
    == reaches_ahead(stretch, standard, margin, end, to)

  counts_agree(text, stretch, end, to)
}
