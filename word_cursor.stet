// One of the viewer's cursors. This is the only module that opens, moves or closes them.

import ./layout { Position, end_of_manual }
import ./problem { Problem }
import ./viewer { Cursor, Manual, Viewer }

unique type OpenCursor { handle: Cursor } cleanup Viewer.close_cursor(handle)

// The viewer's cursor isn't opened until it's first needed.
pub type WordCursor { manual: Manual, word: Int, open: OpenCursor? = none, position: Int = -1 }

pub fn WordCursor.new(manual: Manual, word: Int) -> WordCursor { WordCursor { manual, word } }

// Returns the word's first position at or after `target`, or `end_of_manual`. The cursor can't go
// back, so a target mustn't be less than an earlier one.
pub fn WordCursor.seek(edit self, target: Position) -> Position {
  if @position >= target { return @position }

  @position = match Viewer.advance(@handle(), target) {
    :at(position) => if position >= target { position } else { fail Problem.bad_position }
    :no_more => end_of_manual
    :unreadable => fail Problem.unreadable
  }

  @position
}

fn WordCursor.handle(edit self) -> Cursor {
  if @open is some(open) { return open.handle }

  :opened(handle) = Viewer.open_cursor(@manual, @word) else fail Problem.unreadable
  @open = OpenCursor { handle }
  handle
}
