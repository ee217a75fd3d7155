# Notes

## Open questions for the owner
- **Should an uncertain section in the middle of a passage exclude it?** With round brackets for uncertain text, take nut near limit, without nose, in `nut ( nose ) limit`. That gives nothing, as before, since the passage has words of the same section, and the match would only exist if the section were gone. But it now would exist, and the mechanic gets no warning. The same goes for nut without (nose without not), with margins of 1, in `not ( a b ) nose nut`. The alternative is to give such passages, flagged.

## Rules that must always hold
1. A passage never runs from one task into another.
2. Once a passage's listed ranges are left out, what remains is all in one task, has no word that doesn't apply to my aircraft, and includes every highlight.
3. If a passage depends on text that may or may not apply, I'm told so.
4. No passage contains a smaller match, and every match contains a passage that I'm given. Uncertain words count as present when a match is measured.
5. Fetching in pages gives exactly the list that I'd get all at once.
6. If the index can't be read, I get an error, and never a list with something missing.
7. The viewer's cursors are only moved forward, and each one that's opened is closed.
8. Passages come in the manual's order, each just once, and their highlights lie inside them.
9. A search ends, whatever the viewer answers.
10. I get the passages, highlights and flags that I'd get if my aircraft's manual had been printed without the inapplicable text.
11. However the uncertain sections turn out, a passage with no flag is still a match.

## Other rules
- Uncertain text flags a passage and doesn't exclude it, unless the passage has words of that same section.
- The flag for text that may close up looks for any word that an unwanted match could use. So a word that only an exclusion inside the unwanted query names doesn't count.
- Where an exclusion is inside another query, a flag errs toward being set, and a flagged passage may be one that wouldn't match however the uncertain text turned out.
- Highlights are the words of one match, and not every query word in the passage. Each part uses its match that ends first, and of choices that tie, the first listed.
- Passages may overlap, though none contains another.
