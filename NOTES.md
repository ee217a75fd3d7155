# Notes

## Rules that must always hold
A result is a passage or an excerpt.

1. A result never runs from one task into another. Once its `left_out` ranges are removed, it has no word that doesn't apply to my aircraft, and it still has every highlight.
2. If a passage depends on text that may or may not apply, I'm told so. However the uncertain sections turn out, a passage with no flag is still a match. An excerpt lists each uncertain word that it shows.
3. No passage contains a smaller match, and every match in my range contains a passage that I'm given. Uncertain words count as present when a match is measured.
4. Passages come in the manual's order, each just once.
5. I get the passages, highlights and flags that I'd get if my aircraft's manual had been printed without the inapplicable text.
6. Within the margin, an unwanted match with no uncertain text excludes a passage, whatever lies between them in the task. The exception is an unwanted match that's itself in doubt, because uncertain text could exclude it inside the unwanted query. That one only flags the passage.
7. The excerpts' passages are exactly the search's list for the same range, each lies inside its excerpt, and no word is in two excerpts.
8. Unless an excerpt's end is cut, I see the whole of each sentence that a passage touches, however the uncertain sections outside that passage turn out.
9. No result has a word outside my range, and a range that covers the whole manual gives the same results as no range.
10. Fetching in pages gives exactly the results that I'd get all at once.
11. If the index can't be read, I get an error, and never a list with something missing.
12. The viewer's cursors are only moved forward, and each one that's opened is closed.
13. Every call ends, whatever the viewer answers.
14. The demo reads all of my manual as README.md says, or refuses it.

## Other rules
- A passage is flagged for text that may close up if a margin has uncertain text, and the task has a word that an unwanted match could use, outside its inapplicable text. A word that only an exclusion inside the unwanted query names doesn't count.
- Where an exclusion is inside another query, a flag errs toward being set, and a flagged passage may be one that wouldn't match however the uncertain text turned out.
- A passage that runs across an uncertain section which has an unwanted match isn't given. Nor is one that's excluded only because uncertain words keep an exclusion inside the unwanted query out of range.
- Highlights are the words of one match, and not every query word in the passage. Each part uses its match that ends first, and of choices that tie, the first listed.
- Passages may overlap, though none contains another.
- An excerpt that starts or ends just at a sentence's edge isn't cut there, even if that took all of the reach. Nor is one that gets to a passage's edge only because another passage was widened that far.
- A result's `left_out` ranges never touch each other or its ends.
- Marks are only asked for within a passage's reach, and at the word before that. Outside a range, a search reads only an exclusion's margins, the mark on the word before, the sections of the tasks at its ends, and whether those tasks have an unwanted word.
- For a token, no range and a range that covers the whole manual are different ranges.
- A request with several faults is refused for the first of these: its range, its page size, its reach, its query and its token.
- The demo takes guillemets for quotes and a soft hyphen for a hyphen, but a prime isn't a quote. Unicode's line and paragraph separators are spaces.
