// A page's excerpts, as they're collected from one task after another.

import ./excerpt { Chain, Excerpt, link }
import ./finder { Finder }
import ./layout { Position, Stretch, end_of_manual }
import ./sentences { Marks }
import ./viewer { Manual }
import ./word_cursor { WordCursor }

pub type ExcerptDraft {
  // No passage that starts before this position belongs on the page.
  pub readonly first: Position,
  pub readonly page_size: Int,
  pub readonly reach: Int,
  pub readonly excerpts: List<Excerpt> = [],
}

pub fn ExcerptDraft.new(first: Position, page_size: Int, reach: Int) -> ExcerptDraft {
  require page_size >= 1 and reach >= 0

  ExcerptDraft { first, page_size, reach }
}

// Collects the page, with a cursor on the sentence mark. Like `add_stretch`, it returns the start
// of the first passage whose excerpt doesn't fit, if there is one.
pub fn ExcerptDraft.fill(
  edit self,
  manual: Manual,
  edit finder: Finder,
  edit cursor: WordCursor,
) -> Position? {
  var position = @first, last_task_end: Position = 0
  while position < end_of_manual {
    task = layout.read_next(manual, position, last_task_end) else break
    if task.stretch is some(stretch)
        and @add_stretch(stretch, edit finder, edit cursor) is some(next) {
      return next
    }

    last_task_end = task.task_end
    position = max(task.resume_at, finder.skip(task.task_end))
  }

  none
}

fn ExcerptDraft.add_stretch(
  edit self,
  stretch: Stretch,
  edit finder: Finder,
  edit cursor: WordCursor,
) -> Position? {
  room = @page_size - @excerpts.size
  var marks = Marks(), chains = List<Chain>()
  var from: Position = max(stretch.span.start, @first)
  while finder.next_passage(stretch, from) is some(passage) {
    span = passage.span()
    if room == 0 { return span.start }

    from = span.start + 1
    link(edit chains, passage, marks.widen(edit cursor, stretch, span, @reach))

    // One chain too many isn't enough to end the page, since a later passage may still link it to
    // the last one that fits.
    if chains.size > room and chains[room - 1].span.end <= marks.floor(stretch, span, @reach) {
      break
    }
  }

  next = chains.get(room).map(chain => Position(chain.passages[0].start))
  chains.truncate(room)
  for chain in take chains {
    @excerpts.push(Excerpt(stretch, marks, chain.span, take chain.passages))
  }

  next
}
