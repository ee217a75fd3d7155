# Notes

## Open questions for the owner
- Does "names match exactly" rule out reading typeset marks as plain ones in the demo's lists of aircraft? For now it doesn't, so a line for `[K–200]`, with a dash, applies to a K-200. Otherwise it would vanish with no warning.

## Rules that must always hold
1. A passage never runs from one task into another.
2. Once a passage's listed ranges are left out, what remains is all in one task, has no word that doesn't apply to my aircraft, and includes every highlight.
3. If a passage depends on text that may or may not apply, I'm told so.
4. No passage contains a smaller match, and every match in my range contains a passage that I'm given. Uncertain words count as present when a match is measured.
5. Fetching in pages gives exactly the list that I'd get all at once.
6. If the index can't be read, I get an error, and never a list with something missing.
7. The viewer's cursors are only moved forward, and each one that's opened is closed.
8. Passages come in the manual's order, each just once, and their highlights lie inside them.
9. A search ends, whatever the viewer answers.
10. I get the passages, highlights and flags that I'd get if my aircraft's manual had been printed without the inapplicable text.
11. However the uncertain sections turn out, a passage with no flag is still a match.
12. In pages or all at once, the excerpts' passages are exactly the search's list for the same range, each lies inside its excerpt, and no word is in two excerpts.
13. Once an excerpt's ranges are left out, what remains is in one task, has no inapplicable word, and has no uncertain word that isn't listed.
14. Unless an excerpt's end is cut, I see the whole of each sentence that a passage touches, however the uncertain sections outside that passage turn out.
15. Nothing that I'm given has a word outside my range, in pages or all at once.
16. A range that covers the whole manual gives the same passages and excerpts as no range.
17. Within the margin, an unwanted match with no uncertain text excludes a passage, whatever lies between them in the task.
18. The demo reads all of my manual as README.md says, or refuses it.

Rules 5, 6, 7 and 9 hold for excerpts too.

## Other rules
- An unwanted match that's itself in doubt, because uncertain text could exclude it inside the unwanted query, flags a passage and doesn't exclude it.
- The flag for text that may close up looks for any word that an unwanted match could use. So a word that only an exclusion inside the unwanted query names doesn't count.
- Where an exclusion is inside another query, a flag errs toward being set, and a flagged passage may be one that wouldn't match however the uncertain text turned out.
- Highlights are the words of one match, and not every query word in the passage. Each part uses its match that ends first, and of choices that tie, the first listed.
- Passages may overlap, though none contains another.
- An excerpt that starts or ends just at a sentence's edge isn't cut there, even if that took all of the reach. Nor is one that gets to a passage's edge only because another passage was widened that far.
- A range only chooses among the whole manual's passages. So text outside it still excludes and flags them.
- A range's end isn't a sentence's edge. An excerpt that stops there is cut, unless its sentences stop there too.
- For a token, no range and a range that covers the whole manual are different ranges.
