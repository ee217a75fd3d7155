// Searches a maintenance manual through its viewer's index.

import ./layout { Position, end_of_manual }
import ./matcher { Matcher }
import ./problem { Problem }
import ./query { Query }
import ./viewer { Manual }

// A match that has no smaller match inside it.
pub data Passage {
  // The id of the task that it's in.
  task: Int,
  // The position of its first word.
  start: Int,
  // The position after its last word.
  end: Int,
  // The positions of the words that make it a match, in rising order.
  highlights: List<Int>,
  // Whether it depends on text that may not apply to the aircraft.
  is_uncertain: Bool,
}

// Returns the passages that match the query, in the manual's order.
export fn search(manual: Manual, query: Query) -> List<Passage> fails Problem {
  var matcher = Matcher(manual, query), passages = List<Passage>()
  var position: Position = 0, last_task_end: Position = 0
  while position < end_of_manual {
    task = layout.read_next(manual, position, last_task_end) else break
    for stretch in task.stretches {
      var from = stretch.span.start
      while matcher.next_tightest(stretch, from) is some(found) {
        passages.push(Passage {
          task: stretch.task,
          start: found.span.start,
          end: found.span.end,
          highlights: found.highlights,
          is_uncertain: stretch.is_uncertain(found.span),
        })

        from = found.span.start + 1
      }
    }

    last_task_end = task.task_end
    position = max(task.resume_at, matcher.skip_to())
  }

  passages
}
