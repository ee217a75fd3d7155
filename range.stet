// The part of a manual that a caller wants results from.

import ./layout { end_of_manual }

// The positions from `start` up to, but not including, `end`. It may be empty, or go past the
// manual's end.
pub data Range { start: Int, end: Int }

pub const whole_manual = Range { start: 0, end: end_of_manual }

pub spec fn Range.is_well_formed(self) -> Bool { 0 <= @start <= @end }

// Returns whether the words from `start` up to `end` are all in the range.
pub spec fn Range.holds(self, start: Int, end: Int) -> Bool { @start <= start and end <= @end }
