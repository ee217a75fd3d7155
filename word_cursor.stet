// One of the viewer's cursors. This is the only module that opens, moves or closes them.

import ./layout { Position, Stretch, end_of_manual }
import ./problem { Problem }
import ./spec/contents { Index, viewer_shows }
import ./viewer { Cursor, Manual, Viewer, every_read_worked }

unique type OpenCursor { handle: Cursor } cleanup Viewer.close_cursor(handle)

// The viewer's cursor isn't opened until it's first needed.
pub type WordCursor {
  manual: Manual,
  pub readonly word: Int,
  open: OpenCursor? = none,
  position: Int = -1,
}
  // It keeps the cursor that it opened, and never goes back.
  claim every method {
    @word == old @word
      and @position >= old @position
      and (old @open is none or identical(@open, old @open))
  }

// Returns whether `position` is one of the word's places or the end, and the word has no searchable
// place from `target` up to it.
pub spec fn is_next(index: Index, word: Int, target: Int, position: Int) -> Bool {
  target <= position
    and (every at in target..position {
      not (index.text.has(word, at) and index.text.is_searchable(at))
    })
    and (position == end_of_manual or index.text.has(word, position))
}

// Returns whether the cursor is on its own word, and has passed none of its searchable places from
// `target` on.
pub spec fn WordCursor.is_ready(self, index: Index, target: Int) -> Bool {
  (@position < target or is_next(index, @word, target, @position))
    and if @open is some(open) { index.cursors.get(open.handle) == @word } else { true }
}

pub fn WordCursor.new(manual: Manual, word: Int) -> WordCursor {
  claim result.word == word and every index: Index { result.is_ready(index, 0) }

  WordCursor { manual, word }
}

// Returns the word's first position at or after `target`, or `end_of_manual`. The cursor can't go
// back, so a target mustn't be less than an earlier one.
pub fn WordCursor.seek(edit self, target: Position) -> Position {
  // `position` is the cursor's last answer, and a new target is past it. So a cursor that had no
  // more isn't asked again.
  claim before Viewer.advance(_, asked) { asked > old @position and not Viewer.advance called }
  claim if succeeds {
    every Viewer.advance(_, _) returned answer {
      @position == if answer is :at(position) { position } else { end_of_manual }
    }
  }

  claim if succeeds { Viewer.advance called or @position == old @position }

  claim every index: Index {
    if viewer_shows(index) and (old self).is_ready(index, target) {
      succeeds and is_next(index, @word, target, result) and @is_ready(index, target)
    }
  }

  if @position >= target { return @position }

  @position = match Viewer.advance(@handle(), target) {
    :at(position) => if position >= target { position } else { fail Problem.bad_position }
    :no_more => end_of_manual
    :unreadable => fail Problem.unreadable
  }

  @position
}

// This is like `seek`, but jumps over each of the stretch's gaps that it lands in.
pub inline fn WordCursor.seek_in(edit self, stretch: Stretch, target: Position) -> Position {
  claim if succeeds { target <= result and not stretch.gaps.has(result) }
  claim if succeeds { every_read_worked() }
  claim every index: Index {
    if viewer_shows(index) and stretch.is_in(index.text) and (old self).is_ready(index, target) {
      succeeds and is_next(index, @word, target, result) and @is_ready(index, target)
    }
  }

  var position = @seek(target)
  while stretch.gaps.end_of(position) is some(end) {
    decreases end_of_manual - position

    position = @seek(end)
  }

  position
}

fn WordCursor.handle(edit self) -> Cursor {
  if @open is some(open) { return open.handle }

  :opened(handle) = Viewer.open_cursor(@manual, @word) else fail Problem.unreadable
  @open = OpenCursor { handle }
  handle
}
