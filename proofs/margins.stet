// Proves that an exclusion's margins can be worked out from a stretch alone.

import ../layout { Span, Stretch, counts_agree }
import ../spec/contents { Contents }
import ../spec/meaning { applies_with, counts_against, sees_ahead, sees_back }
import ../standard { Standard }

pub spec fn margin_goes_back_to(stretch: Stretch, margin: Int, start: Int, at: Int) -> Bool {
  stretch.span.start <= at and stretch.gaps.count(at, start) <= margin
}

pub spec fn margin_goes_on_to(stretch: Stretch, margin: Int, end: Int, to: Int) -> Bool {
  to <= stretch.span.end and stretch.gaps.count(end, to) <= margin
}

// This is `counts_against`, for a match in the stretch.
pub spec fn counts_against_in(
  stretch: Stretch,
  standard: Standard,
  margin: Int,
  span: Span,
  other: Span,
) -> Bool {
  margin_goes_back_to(stretch, margin, span.start, other.start)
    and margin_goes_on_to(stretch, margin, span.end, other.end)
    and (standard is :assured | :certain or stretch.has_sections_of(span, other))
}

pub proof fn counts_against_is_the_same(
  text: Contents,
  stretch: Stretch,
  standard: Standard,
  margin: Int,
  span: Span,
  other: Span,
) {
  require stretch.is_in(text), stretch.span.holds(span), margin >= 0
  claim counts_against(text, standard, margin, span, other)
    == counts_against_in(stretch, standard, margin, span, other)

  back_is_the_same(text, stretch, margin, span.start, other.start)

  // The margin after the match is the mirror image.
  ahead_is_the_same(text, stretch, margin, span.end, other.end)
  if stretch.span.holds(other) { sections_are_the_same(text, stretch, span, other) }
}

proof fn back_is_the_same(text: Contents, stretch: Stretch, margin: Int, start: Int, at: Int) {
  require stretch.is_in(text), stretch.span.start <= start < stretch.span.end, margin >= 0
  claim sees_back(text, margin, start, at) == margin_goes_back_to(stretch, margin, start, at)

  counts_agree(text, stretch, at, start)
}

proof fn ahead_is_the_same(text: Contents, stretch: Stretch, margin: Int, end: Int, to: Int) {
  require stretch.is_in(text), stretch.span.start < end <= stretch.span.end, margin >= 0
  claim sees_ahead(text, margin, end, to) == margin_goes_on_to(stretch, margin, end, to)

  counts_agree(text, stretch, end, to)
}

proof fn sections_are_the_same(text: Contents, stretch: Stretch, span: Span, other: Span) {
  require stretch.is_in(text), stretch.span.holds(span), stretch.span.holds(other)
  claim applies_with(text, span, other) == stretch.has_sections_of(span, other)
}

// The text within `bounds` has no uncertain section but the span's own. Any other span that has an
// uncertain section, and goes beyond them, has one on that side which isn't.
pub proof fn has_only_own_sections(stretch: Stretch, span: Span, bounds: Span, other: Span) {
  require stretch.stops_at_other_sections(bounds, span), stretch.span.holds(other)

  spec has_doubt = any section in stretch.uncertain { section.overlaps(other) }
  claim if bounds.holds(other) { stretch.has_sections_of(span, other) }
  claim if has_doubt and other.start < bounds.start {
    any section in stretch.uncertain { section.overlaps(other) and section.end <= span.start }
  }

  claim if has_doubt and bounds.end < other.end {
    any section in stretch.uncertain { section.overlaps(other) and span.end <= section.start }
  }

  prove (bounds.start <= other.start) == not stretch.has_uncertain_end(other.start, span.start)

  // The last word settles the other side, as the first does this one.
  spec last = other.end - 1
  prove (last < bounds.end) == not stretch.has_uncertain_start(span.end, last + 1)
}
