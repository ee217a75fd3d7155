// Searches a maintenance manual through its viewer's index.

// A panic would end the viewer's process, so each index and sum has to be proved safe.
must only panic explicitly

import ./finder { Finder, Passage }
import ./layout { Position, end_of_manual }
import ./matcher { run_through }
import ./problem { Problem }
import ./query { Query }
import ./token { Fingerprint, Token }
import ./viewer { Manual, Viewer, gave_task, said }

pub data Page {
  // In the manual's order.
  passages: List<Passage>,
  // It's there only if more passages follow.
  next: Token?,
}

// Returns whether the viewer's answers put each passage inside its task, and say that each of its
// words applies, or else is uncertain and the passage is flagged.
spec fn are_safe_to_show(
  passages: [Passage],
  tasks: [CallOf<Viewer.next_task>],
  sections: [CallOf<Viewer.section_at>],
) -> Bool {
  every passage in passages {
    passage.start < passage.end
      and gave_task(tasks, passage.task, passage.start, passage.end)
      and every at in passage.start..passage.end {
        said(sections, at, :applies) or (said(sections, at, :uncertain) and passage.is_uncertain)
      }
  }
}

// Returns the first `page_size` passages that match the query, or with an earlier page's token, the
// ones that follow that page. The size may differ from page to page.
export fn search(manual: Manual, query: Query, page_size: Int, token: Token?) -> Page
    fails Problem {
  claim if succeeds {
    are_safe_to_show(result.passages, Viewer.next_task.calls, Viewer.section_at.calls)
  }

  // A passage's highlights are inside it, so none is in another task or in inapplicable text.
  claim if succeeds {
    every passage in result.passages { run_through(passage.highlights, passage.start, passage.end) }
  }

  // A page is never overfull, and only the last one may be short.
  claim if succeeds {
    result.passages.size <= page_size and (result.next is none or result.passages.size == page_size)
  }

  if page_size < 1 { fail Problem.bad_page_size }
  var finder = Finder(manual, query), passages = List<Passage>()
  fingerprint = Fingerprint(Viewer.revision(manual), query)
  first: Position = if token is some(given) { fingerprint.position_of(given) } else { 0 }

  var position = first, last_task_end: Position = 0
  while position < end_of_manual {
    invariant are_safe_to_show(passages, Viewer.next_task.calls, Viewer.section_at.calls)

    task = layout.read_next(manual, position, last_task_end) else break
    for stretch in task.stretches {
      if stretch.span.end <= first { continue }

      var from: Position = max(stretch.span.start, first)
      while finder.next_passage(stretch, from) is some(passage) {
        // The token leads straight to a passage, so the last page is never an empty one.
        if passages.size == page_size {
          return Page { passages, next: fingerprint.token_at(passage.start) }
        }

        from = passage.start + 1
        passages.push(passage)
      }
    }

    last_task_end = task.task_end
    position = max(task.resume_at, finder.skip_to())
  }

  Page { passages, next: none }
}
