# passages
A library that a C manual viewer calls to search for phrases, nearby words and exclusions. The viewer keeps the index. The library moves its cursors forward, jumps over what can't match, and returns the tightest passages, each inside one maintenance task, with the words to highlight. A second call widens them into excerpts that a mechanic can read. Either can be kept to a range of positions.

## Try it
    stet release passages.stet --lib c -o out
    cc -O2 -iquote out demo/*.c out/passages_rt.c out/libpassages.a -pthread -o out/search
    out/search demo/manual.txt K200 '(near 8 "axle nut" "torque limit")'

That searches a made-up manual for the aircraft K200, and prints:

    32-41-11 Main wheel installation
      *axle* *nut* to the *torque* *limit*
    32-41-12 Nose wheel installation
      *torque* *limit* for the nose *axle* *nut*
    32-42-27 Brake installation (CHECK APPLICABILITY)
      *axle* *nut* has a *torque* *limit*

For excerpts, begin the arguments with `--excerpts REACH`:

    out/search --excerpts 4 demo/manual.txt K200 '(near 8 "axle nut" "torque limit")'

The demo prints `...` at a cut end, and `[?` and `?]` around each uncertain range:

    32-41-11 Main wheel installation
      Tighten the *axle* *nut* to the *torque* *limit* of 450 Nm.
    32-41-12 Nose wheel installation
      The *torque* *limit* for the nose *axle* *nut* is 210 Nm.
    32-42-27 Brake installation (CHECK APPLICABILITY)
      ... [? bulletin 17, a new *axle* *nut* has a *torque* *limit* of 430 Nm. ?]

In the demo, a sentence ends at a word whose last character is `.`, `!` or `?`, if that word ends its line or the next begins with A to Z. So "max. 450 Nm" stays in one sentence. The rule has limits:
- **An abbreviation ends a sentence if it ends a line or comes before a capital,** as in "Ref. Task 12", or "max." with its figure on the next line. The excerpt then stops early, and isn't shown as cut.
- A sentence runs on into the next if its stop is inside a quote or a bracket, or it has none, as a heading may not. It also does if the next one is on the same line and begins with a digit, a bracket, or a small or accented letter. The excerpt is then longer than it need be.

### The demo's manual
A manual is a UTF-8 text file such as demo/manual.txt. Any line may be indented, and may end with a carriage return.

| A line | What it means |
|-|-|
| `= Main wheel` | A title, which starts a task. It needs the space after the sign |
| `Lock the nut.` | Text for every aircraft |
| `[K100 K200] Torque 450` | Text for just those aircraft. Spaces or commas divide the names, and the list ends at the first `]` |
| `[?] Torque 430` | Text that may or may not apply. Each such line is an uncertain section of its own |
| `[K100 ?] Torque 430` | Text that applies to a K100, and is uncertain for the others |

The format has limits:
- **Any other `[` at a line's start is a list too.** So a line that begins `[CAUTION]` or `[1]` is for no real aircraft, and is never shown. A bracket later in a line is just text, even after a page break.
- **A list covers only its own line.** If a paragraph wraps, repeat the list on each line, or the rest applies to every aircraft.
- **Names match exactly,** so k200 isn't K200, and nor is `K200?`. A typeset mark still counts as its plain form.
- **A question mark stands for the aircraft that aren't named.** There's no way to say "uncertain for a K200, and for no other".
- **Titles aren't searched,** so their words neither match nor exclude. Nor is text before the first title, so a file with no title has no matches.

The demo refuses a manual that isn't valid UTF-8, or has a zero byte, or a carriage return anywhere but as a line's last character. It also does if a line's list isn't closed on that line, or if the next thing after it is another `[` or a title. It then prints no results, gives the first bad line's number and the reason on standard error, and exits with 1, whatever the aircraft and the query.

### The demo's words
Spaces and line ends divide words. Any marks between two digits, and a point just before a digit, are part of the word, in the manual and in a query. So 45, 4.5, .45 and 4/5 are all different, and 10+/-2 isn't 102. Other ASCII punctuation is ignored, so nm finds "Nm," and 5 finds "-5".

A tab, a vertical tab, a form feed and any Unicode space count as a plain space, anywhere in a manual or a query. Those spaces are U+0085, U+00A0, U+1680, U+2000 to U+200A, U+2028, U+2029, U+202F, U+205F and U+3000, and the zero-width U+180E, U+200B, U+2060 and U+FEFF. None of them starts a new line.

Typeset marks are read just as their plain forms, in a manual, a query and an aircraft's name, and are printed as they're written. So 10-12 finds "10–12", typeset quotes make a phrase in a query, and an ellipsis can end a sentence.

| Read as | Typeset marks |
|-|-|
| `"` | The quotes “ ” „ ‟ « » (U+201C to U+201F, U+00AB, U+00BB) |
| `'` | The quotes and apostrophes ‘ ’ ‚ ‛ ‹ › ʼ (U+2018 to U+201B, U+2039, U+203A, U+02BC) |
| `-` | The hyphens and dashes ‐ ‑ ‒ – — ― (U+2010 to U+2015), the soft hyphen (U+00AD) and the minus sign − (U+2212) |
| `...` | The ellipsis … (U+2026) |

**Other characters outside ASCII, accented capitals among them, must match exactly.** Only A to Z match their small letters. So écrou neither finds nor excludes "Écrou", and 1/2 doesn't find "1/2″", which ends in a double prime.

## Calling it
Number the manual's words from 0, and define these six functions. out/passages.h has the details, and demo/viewer.c is a viewer to start from.

| `passages_Viewer_…` | What it does |
|-|-|
| `revision(manual)` | Returns a number that changes when the index or the aircraft does |
| `next_task(manual, position)` | Returns the first task that ends after the position |
| `section_at(manual, position)` | Says whether the section there applies, doesn't or is uncertain, and where it ends |
| `open_cursor(manual, word)` | Starts a new cursor on a word's positions |
| `advance(cursor, target)` | Moves it forward to the first one at or after the target |
| `close_cursor(cursor)` | Frees it |

Keep uncertain sections apart if they have different conditions. The library takes each to apply as a whole or not at all, so joining two could hide a passage.

Then build a query from your own word numbers, and fetch its pages.

**Never show a passage without removing its `left_out` ranges.** A passage may reach across text that's for another aircraft, and that text may have the wrong figure. The demo prints `[...]` in place of each range, as this example does.

```c
#include <stdio.h>
#include "passages.h"

void print_words(void *manual, int64_t start, int64_t end);  // Your own.

static void print_passage(void *manual, const passages_Passage *passage) {
  int64_t at = passage->start;
  for (size_t i = 0; i < passage->left_out.size; i++) {  // DON'T SHOW THESE. They're for other aircraft.
    print_words(manual, at, passage->left_out.data[i].start);
    printf(" [...] ");
    at = passage->left_out.data[i].end;
  }
  print_words(manual, at, passage->end);
  puts(passage->is_uncertain ? " (check applicability)" : "");
}

bool print_torque_limits(void *manual, int64_t part, int64_t torque, int64_t limit) {
  int64_t words[] = {torque, limit};
  passages_Query parts[] = {
      {.kind = passages_Query_word, .word = part},
      {.kind = passages_Query_phrase, .phrase = {.data = words, .size = 2}},
  };
  passages_Query query = {.kind = passages_Query_near, .near = {.max_words = 8, .parts = {.data = parts, .size = 2}}};

  passages_TokenOrNone token = {.is_some = false};
  do {
    passages_PageOrProblem result = passages_search(manual, &query, 20, token);
    if (result.kind == passages_PageOrProblem_failed) return false;  // result.failed says why.
    for (size_t i = 0; i < result.ok.passages.size; i++) print_passage(manual, &result.ok.passages.data[i]);
    token = result.ok.next;
    passages_drop_Page(&result.ok);
  } while (token.is_some);
  return true;
}
```

| Query | It matches |
|-|-|
| `word` | One word |
| `phrase` | Words that come one straight after another |
| `any_of` | Any of several queries |
| `near` | Several queries in any order, within `max_words` from the first word to the last. They may share words |
| `in_order` | The same, but each after the end of the one before. With no words to spare, it's a phrase whose parts can have choices |
| `without` | A `wanted` query, unless an `unwanted` one lies wholly inside it and the `margin` words on each side |

- Each task is searched as if its inapplicable words had been deleted. They match nothing, exclude nothing, don't count toward `max_words` or a margin, and don't break a phrase. Positions are still the manual's own, and nothing reaches past a task's ends.
- Uncertain text between a passage and an unwanted match counts toward the margin, and doesn't stop the exclusion, even a nested one. **But an unwanted match that has or reaches across an uncertain section only flags a passage, unless the passage has words of that section.** That's so even if it would exclude the passage either way, as nose near wheel would with an uncertain word between the two.
- A passage is flagged if it has uncertain text, or if uncertain text could exclude it, either by applying or by turning out inapplicable and closing up. The second errs toward a flag: it's enough that a margin has uncertain text, and that the task has one of the unwanted words outside its inapplicable text. NOTES.md has the finer points.
- **Otherwise, a match that would only exist if an uncertain section were gone isn't given, and nothing warns of it.** Uncertain words count as present, so "torque limit" isn't found if an uncertain word comes between the two. Nor is a passage that reaches across an uncertain section which has an unwanted match, or one that's excluded only because uncertain words keep an exclusion inside the unwanted query out of range.
- The library keeps nothing between calls, so threads may search at once if your functions allow it. A token is refused with another query or revision. The revision is read once in each call, so don't change the index or the aircraft during one.
- Leave a call 1 MB of stack if you can, though the tests run the deepest query in 256 KB.
- Queries nest up to 100 levels. A deeper one, an empty list, a bad number or an unreadable index is returned as a problem. A `kind` that doesn't exist, a query that contains itself or is thousands of levels deep, or running out of memory aborts the process, unless the call is inside `passages_TRY`.
- After each task, a search jumps to where it has met all the words that a match needs, so the order of a query's parts matters little. Inside a task, a part that's listed first may be scanned to the task's end.
- Each page starts by reading its first task's sections, and may scan to the end of its last task. So small pages are cheap as long as tasks aren't huge.
- Each passage takes a look at every choice of an `any_of`. With 1,000 choices, that's about 10 microseconds a passage.

On a generated manual of 20 million words, finding all 534 places where a rare word is near the commonest took under 1 ms, and finding 1.6 million passages for two common words took 0.4 s.

## Excerpts
`search_excerpts` takes what a search takes, and also a sentence mark and a reach. The mark is a word number of your choice, under which you also index each sentence's last word. You define no more functions.

**Never show an excerpt without removing its `left_out` ranges.** Show too which words are uncertain, and where it's cut, since the rest of a sentence may be "Do not".

```c
static bool is_in(const passages_SpanList *ranges, size_t next, int64_t at) {
  return next < ranges->size && ranges->data[next].start <= at;
}

static void print_excerpt(void *manual, const passages_Excerpt *excerpt) {
  if (excerpt->is_start_cut) printf("... ");
  size_t gap = 0, doubt = 0;
  for (int64_t at = excerpt->start; at < excerpt->end; at++) {
    if (is_in(&excerpt->left_out, gap, at)) {  // DON'T SHOW THESE. They're for other aircraft.
      printf("[...] ");
      at = excerpt->left_out.data[gap++].end;
    }

    bool is_uncertain = is_in(&excerpt->uncertain, doubt, at);
    if (is_uncertain && excerpt->uncertain.data[doubt].start == at) printf("[? ");
    print_words(manual, at, at + 1);
    printf(" ");
    if (is_uncertain && excerpt->uncertain.data[doubt].end == at + 1) printf("?] "), doubt++;
  }
  if (excerpt->is_end_cut) printf("... ");
  puts(excerpt->is_uncertain ? "(check applicability)" : "");
}

bool print_excerpts(void *manual, const passages_Query *query, int64_t sentence_mark) {
  int64_t reach = 30, page_size = 20;
  passages_TokenOrNone token = {.is_some = false};
  do {
    passages_ExcerptPageOrProblem result = passages_search_excerpts(manual, query, sentence_mark, reach, page_size, token);
    if (result.kind == passages_ExcerptPageOrProblem_failed) return false;  // result.failed says why.
    for (size_t i = 0; i < result.ok.excerpts.size; i++) print_excerpt(manual, &result.ok.excerpts.data[i]);
    token = result.ok.next;
    passages_drop_ExcerptPage(&result.ok);
  } while (token.is_some);
  return true;
}
```

- Each passage is widened on both sides to the edges of the sentences that it touches, by at most `reach` words a side. A task's ends are edges too, and are the only ones if the mark occurs nowhere.
- Inapplicable words are as if deleted, with their marks, and an excerpt never starts or ends on one. Uncertain words count toward the reach. A mark in an uncertain section is an edge only for a passage that has words of that section.
- Widened passages that share a word become one excerpt, however long the chain, so the reach doesn't limit an excerpt's length. Those that only touch stay apart.
- An excerpt has its passages just as a search gives them, all their highlights in one rising list, and one uncertain range for each uncertain section. It's flagged if it has such a range or a flagged passage. An end is cut unless the excerpt reaches a sentence's edge on that side for each of its passages.
- The page size counts excerpts. Otherwise pages, failures and cursors are as for a search. A token is also refused with another mark or reach, or by the other call, and a negative reach is a problem.
- It jumps as a search does, and asks for marks only within a passage's reach, and at the word before that. With a reach as long as a task, each page reads its first task's marks from the start. A page goes on until no later passage could join its last excerpt, which may be the end of that task.

On the generated manual, excerpts with a reach of 10 took about three times as long as the search for two common words, and still about 1 ms for the rare one.

## Searching part of a manual
`search_in_range` and `search_excerpts_in_range` also take a range of positions, after the query. It includes its start but not its end, and may cover many tasks or part of one.

```c
bool print_chapter_passages(void *manual, const passages_Query *query, int64_t chapter_start, int64_t chapter_end) {
  passages_Range range = {.start = chapter_start, .end = chapter_end};
  passages_TokenOrNone token = {.is_some = false};
  do {
    passages_PageOrProblem result = passages_search_in_range(manual, query, &range, 20, token);
    if (result.kind == passages_PageOrProblem_failed) return false;  // result.failed says why.
    for (size_t i = 0; i < result.ok.passages.size; i++) print_passage(manual, &result.ok.passages.data[i]);
    token = result.ok.next;
    passages_drop_Page(&result.ok);
  } while (token.is_some);
  return true;
}
```

For excerpts, call `passages_search_excerpts_in_range(manual, query, &range, sentence_mark, reach, page_size, token)`.

- You get just those of the search's passages that lie wholly inside the range. Text outside it can still exclude or flag them.
- Excerpts are made from those passages alone, and widening stops at the range's ends. If a sentence goes on past one, the excerpt is cut there.
- A page has a token only if more follows inside the range. The token is refused with another range, or with none.
- A negative start, or an end before the start, is the problem `bad_range`. A range that's empty or past the manual's end gives an empty page.
- It jumps to the range's start and stops at its end, even inside a task. Beyond them, it only searches an exclusion's margins, and looks up the mark on the word before the range, and whether the task has an unwanted word at all. But it reads all the sections of a task that it starts or ends in, so a huge task still costs something for each of its sections.

## What's proved
These are about the library's four calls, and not the demo. With a range, "match" and "the whole list" mean those that lie inside it. The main claims are in passages.stet, and what follows from them is in proved.stet.

Some depend on your viewer **answering truly**. That means that its answers all describe one unchanging manual, a section has the same end wherever in it the library asks, no read fails, and one search's cursors on different words have different handles. Nothing proves that your viewer does that, that its uncertain sections each apply as a whole, or that its marks are where sentences really end.

Where passages are said below to be the same, that's proved of their tasks, positions, flags and words to leave out. That their highlights are the same is only tested.

**For all four calls, whatever the viewer answers:**
- Each result, whether a passage or an excerpt, lies inside the range, and inside a task that the viewer gave. It has that task's id.
- The viewer said that each word in a result's `left_out` ranges is inapplicable. It said that each other word applies, or else that it's uncertain, and then the result is flagged.
- Those ranges are in order between the result's first and last words, and none touches the next.
- Passages come in the manual's order, and none is given twice, even on different pages.
- A passage's highlights are in order, lie inside it and outside its `left_out` ranges, and include its first and last words.
- A page has no more than was asked for, and one with a token has exactly that many.
- If a read fails, so does the call. An empty list in a query, or a bad `max_words`, margin, page size, range or reach, is refused.
- A cursor is only asked for a position past its last answer, and isn't asked again once it has no more.
- Collecting a page comes to an end, as long as your functions return.
- No index is out of range, and no arithmetic overflows.

**For passages, if the viewer answers truly:**
- Each passage is a match, with inapplicable words not counted, and contains no smaller one. **For a flagged passage, it's only proved that it may be a match.** It can be given even though it's excluded however the uncertain text turns out, as when the unwanted match reaches across that text.
- No passage of a `without` has an unwanted match with no uncertain text within its margin, whatever lies between them in the task. That leaves out an unwanted match that uncertain text could itself exclude. A nested `without` keeps the same rule for its own matches.
- However the uncertain text turns out, a passage with no flag is still a match.
- Every match, with uncertain words counted as present, contains a passage of the whole list. That leaves out a match that needs an uncertain section gone.
- A passage's `left_out` ranges cover every inapplicable word in it, and no other.
- A passage is flagged if it has uncertain text, or such text could exclude it. Otherwise it's flagged only where "Calling it" and NOTES.md say that a flag errs toward being set.
- Pages of any sizes add up to the same passages as one large page, and a page has a token only if another passage follows.
- A range has the same passages as the whole manual has inside it. One that covers the manual has them all.
- A good request, for passages or excerpts, is never refused unless its query is too deep. That 100 levels are allowed is only tested.

**For excerpts, whatever the viewer answers:**
- Each has a passage, and its passages and ranges lie inside it, in order. Its highlights are just its passages', in order and each once.
- Each word that it shows is in an uncertain range, unless the viewer said that it applies. It's flagged just if it has such a range or a flagged passage.
- A page's excerpts are in order, and share no word.

**For excerpts, if the viewer answers truly:**
- In pages of any sizes, they have the same passages as the search.
- No word is in two excerpts, even on different pages.
- An excerpt takes in all of its widened passages, and goes no further at either end. So widened passages that share a word are in one excerpt.
- Its `left_out` ranges cover just its inapplicable words, and its uncertain ranges are just its part of each uncertain section.
- Except beyond a cut end, it shows the whole of each sentence that a passage touches, however the uncertain sections outside that passage turn out.
- Only tested: that excerpts are joined and cut no more than they have to be, and that they're the same in pages as all at once.

spec/meaning.stet defines a match, spec/widening.stet a widened passage, and spec/contents.stet a true answer.

## What's only tested
- Which words are highlighted between a passage's first and last, including which of two tied choices is used. Random searches are compared with a plain way to choose them, on manuals of up to hundreds of words.
- That meaning.stet says what's intended. Random nested queries are compared with a separate plain search, which tries every range of words.
- That a manual gives the same passages, highlights and flags as a copy with its inapplicable words deleted. Random searches are run on both.
- That however uncertain text turns out, no match was hidden, apart from those that need it to close up. The tests settle the uncertain sections in every possible way.
- That excerpts are joined and cut only where they should be, and that widening.stet says what's intended. Random excerpts are compared, whole and in pages, with plain ones that are made a word at a time.
- That a range which covers the manual gives the very same excerpts as no range. Random ranges of every size are also compared with the plain excerpts.
- That a search jumps to its range and stops at the end. The tests count the viewer's calls for two words out of 100,000 tasks, and out of one task of that length, and check which tasks random ranges read.
- That a viewer can answer truly. The tests' own does.
- That a search jumps, over tasks, inside them, over inapplicable sections and over an uncertain section's unwanted matches. The tests count its reads for each kind of query, and check which tasks random searches read. They also check that excerpts read the same tasks, and ask for marks only in those with a passage.
- That a token is refused if it's damaged, or from another query, revision, range, mark, reach or call. It's proved that its check is always compared, but that's a 64-bit hash, so two searches could share one.
- That each cursor is closed once, even if the search fails.
- That checking a query and freeing its cursors come to an end.
- That the demo reads a manual as this page says, or refuses it. Generated and damaged manuals are compared with a plain reader in test/demo_manuals.py, which needs Python 3, and typeset text with plain text.
- The rest of the C side: the large manual, threads and stack size, in test/.

## What's checked at run time
- A task that ends before it starts or is out of order, a section that ends too soon, or a cursor that stops short is returned as a problem. Other false answers, such as a cursor that skips a position, aren't noticed.
- Running out of stack or memory aborts the call, as described above. So does a section whose applicability isn't one of the three.
