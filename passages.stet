// Searches a maintenance manual through its viewer's index.

// A panic would end the viewer's process, so each index and sum has to be proved safe.
must only panic explicitly

import ./finder { Finder, Passage }
import ./layout { Position, end_of_manual }
import ./problem { Problem }
import ./query { Query }
import ./token { Fingerprint, Token }
import ./viewer { Manual, Viewer }

pub data Page {
  // In the manual's order.
  passages: List<Passage>,
  // It's there only if more passages follow.
  next: Token?,
}

// Returns the first `page_size` passages that match the query, or with an earlier page's token, the
// ones that follow that page. The size may differ from page to page.
export fn search(manual: Manual, query: Query, page_size: Int, token: Token?) -> Page
    fails Problem {
  if page_size < 1 { fail Problem.bad_page_size }
  var finder = Finder(manual, query), passages = List<Passage>()
  fingerprint = Fingerprint(Viewer.revision(manual), query)
  first: Position = if token is some(given) { fingerprint.position_of(given) } else { 0 }

  var position = first, last_task_end: Position = 0
  while position < end_of_manual {
    task = layout.read_next(manual, position, last_task_end) else break
    for stretch in task.stretches {
      if stretch.span.end <= first { continue }

      var from: Position = max(stretch.span.start, first)
      while finder.next_passage(stretch, from) is some(passage) {
        // The token leads straight to a passage, so the last page is never an empty one.
        if passages.size == page_size {
          return Page { passages, next: fingerprint.token_at(passage.start) }
        }

        from = passage.start + 1
        passages.push(passage)
      }
    }

    last_task_end = task.task_end
    position = max(task.resume_at, finder.skip_to())
  }

  Page { passages, next: none }
}
