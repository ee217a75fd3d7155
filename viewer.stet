// What the library asks of the manual viewer. Words are numbered from 0 through the whole manual,
// and each range of positions includes its start but not its end.

// The viewer's index of one manual, as it applies to one aircraft. It's only passed back.
pub foreign type Manual

// The viewer's place in the list of one word's positions. It's only passed back.
pub foreign type Cursor

// A maintenance task, which may have no words. Tasks don't overlap, and text that's in none of them
// isn't searched.
pub data Task { id: Int, start: Int, end: Int }

// Whether text applies to the aircraft. `uncertain` comes first so that it's what C gets by
// default.
pub type Applicability = uncertain | applies | inapplicable

// Text that has one applicability, from the position that was asked for up to `end`. An uncertain
// section has to apply as a whole or not at all, so never join two that have different conditions.
// A word in one could then exclude a passage in the other, with no flag.
pub data Section { end: Int, applicability: Applicability }

// An answer of `unreadable` fails the search.
pub port Viewer {
  // Returns a number that changes whenever the index or what applies does, as it would for another
  // aircraft. A token from before the change is then refused.
  revision(manual: Manual) -> u64

  // Returns the first task that ends after `position`.
  next_task(manual: Manual, position: Int) -> unreadable | task(Task) | no_more

  // Returns the section that holds `position`, which is inside a task. It may run past that task.
  section_at(manual: Manual, position: Int) -> unreadable | section(Section)

  // Makes a new cursor, before the word's first position. A word may have several open at once.
  open_cursor(manual: Manual, word: Int) -> unreadable | opened(Cursor)

  // Moves the cursor to the word's first position that's at or after `target`. The target is always
  // past the cursor's last answer, and a cursor that had no more isn't asked again.
  advance(cursor: Cursor, target: Int) -> unreadable | at(Int) | no_more

  // Each cursor is closed once, before the search that opened it returns or fails.
  close_cursor(cursor: Cursor)
}

// Returns whether one of these calls gave the task `id`, and it holds all of `start` to `end`.
pub spec fn gave_task(calls: [CallOf<Viewer.next_task>], id: Int, start: Int, end: Int) -> Bool {
  any call in calls {
    call.result is some(:task(task)) and task.id == id and task.start <= start and end <= task.end
  }
}

// Returns whether one of these calls said that the word at `position` has this applicability.
spec fn said(calls: [CallOf<Viewer.section_at>], position: Int, verdict: Applicability) -> Bool {
  any call in calls {
    call.result is some(:section(section))
      and call.args.position <= position < section.end
      and section.applicability == verdict
  }
}

// Returns whether these calls said of a word that's left out that it's inapplicable, or of one
// that's shown that it applies, or else that it's uncertain if it's flagged.
pub spec fn allowed(
  calls: [CallOf<Viewer.section_at>],
  position: Int,
  is_left_out: Bool,
  is_flagged: Bool,
) -> Bool {
  if is_left_out { return said(calls, position, :inapplicable) }
  said(calls, position, :applies) or (said(calls, position, :uncertain) and is_flagged)
}

// Returns whether the viewer has yet to answer that it can't read its index.
pub spec fn every_read_worked() -> Bool {
  Viewer.next_task never returned :unreadable
    and Viewer.section_at never returned :unreadable
    and Viewer.open_cursor never returned :unreadable
    and Viewer.advance never returned :unreadable
}
