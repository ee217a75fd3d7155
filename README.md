# passages
A library that a C manual viewer calls to search for phrases, nearby words and exclusions. The viewer keeps the index. The library moves its cursors forward, jumps over what can't match, and returns the tightest passages, each inside one maintenance task, with the words to highlight.

## Try it
    stet release passages.stet --lib c -o out
    cc -O2 -iquote out demo/main.c demo/index.c out/passages_rt.c out/libpassages.a -pthread -o out/search
    out/search demo/manual.txt K200 '(near 8 "axle nut" "torque limit")'

That searches a made-up manual for the aircraft K200, and prints:

    32-41-11 Main wheel installation
      *axle* *nut* to the *torque* *limit*
    32-41-12 Nose wheel installation
      *torque* *limit* for the nose *axle* *nut*
    32-42-27 Brake installation (CHECK APPLICABILITY)
      *axle* *nut* has a *torque* *limit*

## Calling it
Number the manual's words from 0, and define these six functions. out/passages.h has the details, and demo/index.c is a viewer to start from.

| `passages_Viewer_…` | What it does |
|-|-|
| `revision(manual)` | Returns a number that changes when the index or the aircraft does |
| `next_task(manual, position)` | Returns the first task that ends after the position |
| `section_at(manual, position)` | Says whether the text there applies, doesn't or is uncertain, and where that ends |
| `open_cursor(manual, word)` | Starts a new cursor on a word's positions |
| `advance(cursor, target)` | Moves it forward to the first one at or after the target |
| `close_cursor(cursor)` | Frees it |

Then build a query from your own word numbers, and fetch its pages.

```c
#include <stdio.h>
#include "passages.h"

bool print_torque_limits(void *manual, int64_t part, int64_t torque, int64_t limit) {
  int64_t words[] = {torque, limit};
  passages_Query parts[] = {
      {.kind = passages_Query_word, .word = part},
      {.kind = passages_Query_phrase, .phrase = {.data = words, .size = 2}},
  };
  passages_Query query = {.kind = passages_Query_near, .near = {.max_words = 8, .parts = {.data = parts, .size = 2}}};

  passages_TokenOrNone token = {.is_some = false};
  do {
    passages_PageOrProblem result = passages_search(manual, &query, 20, token);
    if (result.kind == passages_PageOrProblem_failed) return false;  // result.failed says why.
    for (size_t i = 0; i < result.ok.passages.size; i++) {
      const passages_Passage *found = &result.ok.passages.data[i];
      printf("task %lld, word %lld%s\n", (long long)found->task, (long long)found->start,
             found->is_uncertain ? " (check applicability)" : "");
    }
    token = result.ok.next;
    passages_drop_Page(&result.ok);
  } while (token.is_some);
  return true;
}
```

| Query | It matches |
|-|-|
| `word` | One word |
| `phrase` | Words that come one straight after another |
| `any_of` | Any of several queries |
| `near` | Several queries in any order, within `max_words` from the first word to the last. They may share words |
| `in_order` | The same, but each after the end of the one before. With no words to spare, it's a phrase whose parts can have choices |
| `without` | A `wanted` query, unless an `unwanted` one lies wholly inside it and the `margin` words on each side |

- Inapplicable text is a wall that nothing reaches across. A passage is flagged if it has uncertain text, or if uncertain text could exclude it. NOTES.md has the finer points.
- The library keeps nothing between calls, so threads may search at once if your functions allow it. A token is refused with another query or revision.
- Leave a call 1 MB of stack if you can, though the tests run the deepest query in 256 KB.
- Queries nest up to 100 levels. A deeper one, an empty list, a bad number or an unreadable index is returned as a problem. A `kind` that doesn't exist, a query that contains itself or overflows the stack, or running out of memory aborts the process, unless the call is inside `passages_TRY`.
- Each page starts by reading its first task's sections, and may scan to the end of its last task. So small pages are cheap as long as tasks aren't huge.

On a generated manual of 20 million words, finding all 530 places where a rare word is near the commonest took under 1 ms, and finding 1.6 million passages for two common words took 0.4 s.

## What's proved
These hold for every query and every page, whatever the viewer answers:
- Each passage lies inside a task that the viewer gave, and has that task's id.
- The viewer said of each word in a passage that it applies, or else that it's uncertain, and then the passage is flagged.
- A page has no more passages than were asked for, and one with a token has exactly that many.
- No index is out of range, and no arithmetic overflows.

## What's only tested
- That the passages are exactly the tightest matches, with the right highlights. Random nested queries are compared with a plain search that tries every range of words.
- That uncertain text never hides a match, and that a passage it could exclude is flagged. The tests settle the uncertain sections in every possible way.
- That pages of any sizes add up to the whole list, and that another search's token is refused.
- That cursors only move forward and are all closed, that a failed read fails the search, and that a search ends.
- The C side: the demo, the large manual, threads and stack size, in test/.

One thing is checked at run time and not proved: that the parts of a match are still at hand when its highlights are collected. If they weren't, the call would abort.
