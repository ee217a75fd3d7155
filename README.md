# passages
This library lets a manual viewer that's written in C search for phrases, nearby words and exclusions. The viewer keeps the index, and says which text applies to the aircraft. The library returns the tightest passages that match, each inside one maintenance task, with the words to highlight. It can also widen them into excerpts that a mechanic can read, and keep to one part of a manual.

> **Never show a passage or an excerpt without removing its `left_out` ranges.** It may run across text that's for another aircraft, and that text may have the wrong figure.

## Try it
These commands build the library and the demo viewer, and search a made-up manual for the aircraft K200.

    stet release passages.stet --lib c -o out
    cc -O2 -iquote out demo/*.c out/passages_rt.c out/libpassages.a -pthread -o out/search
    out/search demo/manual.txt K200 '(near 8 "axle nut" "torque limit")'

The search prints:

    32-41-11 Main wheel installation
      *axle* *nut* to the *torque* *limit*
    32-41-12 Nose wheel installation
      *torque* *limit* for the nose *axle* *nut*
    32-42-27 Brake installation (CHECK APPLICABILITY)
      *axle* *nut* has a *torque* *limit*

## Calling it
Number the manual's words from 0, and define these six functions. demo/viewer.c has a set to copy, and out/passages.h has the details.

| `passages_Viewer_…` | What it does |
|-|-|
| `revision(manual)` | Returns a number that changes when the index or the aircraft does |
| `next_task(manual, position)` | Returns the first task that ends after the position |
| `section_at(manual, position)` | Says whether the section there applies, doesn't or is uncertain, and where it ends |
| `open_cursor(manual, word)` | Starts a new cursor on a word's positions |
| `advance(cursor, target)` | Moves it forward to the first one at or after the target |
| `close_cursor(cursor)` | Frees it |

Keep uncertain sections apart if they have different conditions. The library takes each to apply as a whole or not at all, so joining two could hide a passage.

Then build a query from your own word numbers, and fetch its pages. This program borrows the demo's index, and finds "axle nut" near "tighten".

```c
#include <stdio.h>
#include "manual_file.h"
#include "passages.h"

static void print_words(const Index *index, int64_t start, int64_t end) {
  for (int64_t at = start; at < end; at++) printf("%s ", index->words[at].text);
}

static void print_passage(const Index *index, const passages_Passage *passage) {
  int64_t at = passage->start;
  for (size_t i = 0; i < passage->left_out.size; i++) {  // DON'T SHOW THESE. They're for other aircraft.
    print_words(index, at, passage->left_out.data[i].start);
    printf("[...] ");
    at = passage->left_out.data[i].end;
  }
  print_words(index, at, passage->end);
  puts(passage->is_uncertain ? "(check applicability)" : "(applies)");
}

int main(void) {
  Index index;
  Refusal refusal;
  if (!load_manual(&index, "demo/manual.txt", "K200", &refusal)) return 1;

  int64_t words[] = {index_word_id(&index, "axle", 4), index_word_id(&index, "nut", 3)};
  passages_Query parts[] = {
      {.kind = passages_Query_phrase, .phrase = {.data = words, .size = 2}},
      {.kind = passages_Query_word, .word = index_word_id(&index, "tighten", 7)},
  };
  passages_Query query = {.kind = passages_Query_near, .near = {.max_words = 4, .parts = {.data = parts, .size = 2}}};

  passages_TokenOrNone token = {.is_some = false};
  do {
    passages_PageOrProblem result = passages_search(&index, &query, 20, token);
    if (result.kind == passages_PageOrProblem_failed) return 1;  // result.failed says why.
    for (size_t i = 0; i < result.ok.passages.size; i++) print_passage(&index, &result.ok.passages.data[i]);
    token = result.ok.next;
    passages_drop_Page(&result.ok);
  } while (token.is_some);
  index_free(&index);
}
```

Save it as out/example.c, and run:

    cc -iquote out -iquote demo out/example.c demo/viewer.c demo/index.c demo/manual_file.c demo/text.c \
      out/passages_rt.c out/libpassages.a -pthread -o out/example
    out/example

It leaves out the K100's line, and prints:

```text
axle nut. [...] Tighten (applies)
Tighten the axle nut (applies)
```

### Queries
| Query | It matches | In the demo |
|-|-|-|
| `word` | One word | `nut` |
| `phrase` | Words that come one straight after another | `"axle nut"` |
| `any_of` | Any of several queries | `(any nut bolt)` |
| `near` | Several queries in any order, within `max_words` from the first word to the last. They may share words | `(near 8 nut limit)` |
| `in_order` | The same, but each after the end of the one before | `(order 8 nut limit)` |
| `without` | A `wanted` query, unless an `unwanted` one lies wholly inside it and the `margin` words on each side | `(without 2 nut nose)` |

Each task is searched by itself, as if its inapplicable words had been deleted. They match nothing, exclude nothing, aren't counted and don't break a phrase. Positions are still the manual's own.

### Uncertain text
Uncertain words count as present. A passage is flagged by `is_uncertain` if it has any, or if uncertain text could exclude it, either by applying or by closing up. The flag errs toward being set, and NOTES.md says where.

- **An unwanted match that has or runs across an uncertain section only flags a passage,** unless the passage has words of that section. That's so even if it would exclude the passage either way. Uncertain text that only lies between the two doesn't stop the exclusion.
- **A match that needs an uncertain section gone isn't given, and nothing warns of it.** So "torque limit" isn't found if an uncertain word comes between the two. NOTES.md has two more such cases.

### Tokens and limits
- A page has a token only if more results follow. A token is refused as `stale_token` with another query or revision. That may also mean another range, mark, reach or call, though its message doesn't say so.
- Another manual with the same revision takes a token, so revisions should differ between manuals.
- The library keeps nothing between calls, so threads may search at once if your functions allow it. Don't change the index or the aircraft during a call, and leave it 1 MB of stack if you can.
- Queries nest up to 100 levels. A deeper one, an empty list, a bad number or an unreadable index is returned as a problem. So is a task that's backward or out of order, a section that ends too soon, or a cursor that stops short. Other false answers, such as a skipped position, aren't noticed.
- A `kind` or an applicability that doesn't exist, a query that contains itself or is thousands of levels deep, or running out of memory or stack aborts the process, unless the call is inside `passages_TRY`.
- A search jumps over what can't match. But each page reads all the sections of the tasks that it visits, even in a small range, and may scan to the end of its last task. So small pages are slow if tasks are huge. Each passage also takes a look at every choice of an `any_of`.

On a generated manual of 20 million words, finding a rare word near the commonest took under 1 ms. Finding 1.6 million passages for two common words took 0.4 s, and their excerpts about three times as long.

## Excerpts
`passages_search_excerpts(manual, query, mark, reach, page_size, token)` widens each passage to the edges of the sentences that it touches, by at most `reach` words a side. The mark is a word number of your choice, under which you also index each sentence's last word. The page size counts excerpts, and `passages_drop_ExcerptPage` frees a page.

**Remove an excerpt's `left_out` ranges too.** Show which words are `uncertain`, and where it's cut, since the rest of a sentence may be "Do not". `print_excerpt` in demo/main.c does all three, with `[...]`, `[? ?]` and `...`. To see that, put `--excerpts 4` first in the demo's arguments.

- A task's ends are edges too. A mark in an uncertain section is an edge only for a passage that has words of that section.
- Inapplicable words are as if deleted, with their marks, and an excerpt never starts or ends on one.
- Widened passages that share a word become one excerpt, however long the chain, so the reach doesn't limit an excerpt's length. Those that only touch stay apart.
- An excerpt has its passages just as a search gives them, all their highlights, and a range for each uncertain section. It's flagged if it has such a range or a flagged passage.
- An end is cut unless the excerpt gets to a sentence's edge on that side for each of its passages.

## Searching part of a manual
`passages_search_in_range` and `passages_search_excerpts_in_range` also take a pointer to a `passages_Range`, after the query. It includes its start but not its end, and the search jumps straight to it.

- You get just the passages that lie wholly inside the range. Text outside it can still exclude or flag them.
- Widening stops at the range's ends. If a sentence goes on past one, the excerpt is cut there.
- A negative start, or an end before the start, is the problem `bad_range`. A range that's empty or past the manual's end gives an empty page.

## What's proved
The proofs are about the library's four calls, and not the demo. With a range, they speak of the matches inside it. The main claims are in passages.stet, what follows from them is in proved.stet, and spec/ defines their terms.

**Whatever the viewer answers:**
- Each result, whether a passage or an excerpt, lies inside the range and inside a task that the viewer gave, and has that task's id.
- The viewer said that each word in a result's `left_out` ranges is inapplicable. It said that each other word applies, or else that it's uncertain. Then the result is flagged, and an excerpt lists the word.
- A result's ranges and highlights lie inside it, in order. A passage's highlights include its first and last words, and none is left out.
- Passages come in the manual's order, and none is given twice, even on different pages.
- A page's excerpts are in order, and share no word. Each has at least one passage, and its highlights and flag follow from its passages and ranges.
- A page has no more than was asked for, and one with a token has exactly that many.
- If a read fails, so does the call. An empty list in a query, or a bad `max_words`, margin, page size, range or reach, is refused.
- A cursor is only asked for a position past its last answer, and isn't asked again once it has no more.
- Collecting a page comes to an end, as long as your functions return. No index is out of range, and no arithmetic overflows.

The rest depend on your viewer **answering truly**. Its answers have to describe one unchanging manual, a section has to have the same end wherever in it the library asks, no read may fail, and one search's cursors on different words need different handles. Nothing proves that of your viewer, or that its uncertain sections and sentence marks are right.

**If the viewer answers truly:**
- Each passage is a match, and contains no smaller one. **For a flagged passage, it's only proved that it may be a match.** One with no flag is a match however the uncertain text turns out.
- Every match contains a passage that's given, apart from a match that needs an uncertain section gone.
- No passage of a `without` has an unwanted match with no uncertain text within its margin, unless uncertain text could exclude that match itself. A nested `without` keeps the same rule.
- A passage is flagged if it has uncertain text, or such text could exclude it. Otherwise it's flagged only where NOTES.md says.
- A result's `left_out` ranges cover just its inapplicable words, and an excerpt's uncertain ranges are just its part of each uncertain section.
- Pages of any sizes, and pages of excerpts, add up to the same passages as one large page. A range has the same passages as the whole manual has inside it. This doesn't compare their highlights.
- A page has a token only if another passage follows, and a good request is never refused unless its query is too deep.
- An excerpt takes in all of its widened passages, and goes no further at either end. No word is in two excerpts, even on different pages.
- Except beyond a cut end, an excerpt shows the whole of each sentence that a passage touches, however the uncertain sections outside that passage turn out.

## What's only tested
`stet test --scripts` runs all of the tests, and needs a C compiler and Python 3. Those in tests/ compare random searches with plain models and count the viewer's calls. Those in test/ run the demo and other C callers. They check:
- Which words are highlighted between a passage's first and last, and that they're the same in pages, in excerpts and in a range.
- That the definitions in spec/ say what's intended, and that a viewer can answer truly.
- That a manual gives the same results as a copy with its inapplicable words deleted.
- That however uncertain text turns out, no match was hidden, apart from those that need it to close up.
- That excerpts are joined and cut only where they should be, and are the same in pages, all at once and in a range that covers the manual.
- That a search jumps over what can't match, keeps to its range, and reads marks only near a passage.
- That a damaged or stale token is refused. It's proved that its check is always compared, but that's a 64-bit hash, so two searches could share one.
- That each cursor is closed once, even if the search fails, and that checking a query and freeing its cursors come to an end.
- That threads can search at once, and that a query of 100 levels runs, in 256 KB of stack.
- That the demo reads a manual as this page says, or refuses it.

## The demo
The rest of this page only matters if you give the demo a manual of your own. Run it with no arguments to see its usage.

### Its manual
A manual is a UTF-8 text file such as demo/manual.txt. Any line may be indented, and may end with a carriage return.

| A line | What it means |
|-|-|
| `= Main wheel` | A title, which starts a task. It needs the space after the sign |
| `Lock the nut.` | Text for every aircraft |
| `[K100 K200] Torque 450` | Text for just those aircraft. Spaces or commas divide the names |
| `[?] Torque 430` | Text that may or may not apply. Each such line is an uncertain section of its own |
| `[K100 ?] Torque 430` | Text that applies to a K100, and is uncertain for all the others |

- **Any `[` at a line's start begins a list,** so a line that begins `[CAUTION]` is never shown. A bracket later in a line is just text, even after a page break. But a list ends at the first `]`, so in `[K200 Torque 450 [see note]`, the last bracket closes it.
- **A list covers only its own line.** If a paragraph wraps, repeat the list, or the rest applies to every aircraft.
- **Names match exactly,** apart from typeset marks. So k200 isn't K200, and nor is `K200?`.
- **Titles aren't searched,** and nor is text before the first one. A formula's line such as `= 450 Nm` is a title.

The demo refuses a manual that isn't valid UTF-8, or has a zero byte or a carriage return inside a line. It also does if a list isn't closed on its line, or is followed by another `[` or a title. It then gives the line's number and the reason on standard error, and exits with 1.

A sentence ends at a word whose last character is `.`, `!` or `?`, if that word ends its line or the next begins with A to Z. **So an abbreviation as in "Ref. Task 12", or a step's number such as `1.`, can end a sentence.** The excerpt then stops early, and isn't shown as cut.

### Its words and queries
Spaces and line ends divide words. Marks between two digits, and a point just before a digit, are part of the word, so 45, 4.5, .45 and 4/5 all differ. Other ASCII punctuation is ignored, so nm finds "Nm," and 5 finds "-5". But nut doesn't find "nut/bolt", and a dash on its own breaks a phrase.

In a query, two inch marks make a phrase, and `(near 10mm socket)` has a count of 10.

Tabs, form feeds and Unicode spaces, even those of no width, count as plain spaces, and never start a line. Typeset quotes, apostrophes, hyphens, dashes, the minus sign and the ellipsis are read as their plain forms in a manual, a query and an aircraft's name, and are printed as they're written. demo/text.c lists them all.

**Other characters outside ASCII must match exactly,** and only A to Z match their small letters. So écrou neither finds nor excludes "Écrou", and 1/2 doesn't find "1/2″".
