// Searches a maintenance manual through its viewer's index.

import ./finder { Finder, Passage }
import ./layout { Position, end_of_manual }
import ./problem { Problem }
import ./query { Query }
import ./viewer { Manual }

// Returns the passages that match the query, in the manual's order.
export fn search(manual: Manual, query: Query) -> List<Passage> fails Problem {
  var finder = Finder(manual, query), passages = List<Passage>()
  var position: Position = 0, last_task_end: Position = 0
  while position < end_of_manual {
    task = layout.read_next(manual, position, last_task_end) else break
    for stretch in task.stretches {
      var from = stretch.span.start
      while finder.next_passage(stretch, from) is some(passage) {
        from = passage.start + 1
        passages.push(passage)
      }
    }

    last_task_end = task.task_end
    position = max(task.resume_at, finder.skip_to())
  }

  passages
}
