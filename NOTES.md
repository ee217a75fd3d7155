# Notes

## Open questions for the owner
- **May a passage reach across inapplicable text?** SPEC.md says that a match never "uses" such text. Here that text is a wall, like the end of a task, so a passage can't show another aircraft's figure between its highlights. The price is that a part name before an inapplicable paragraph isn't near a phrase after it. So if "axle nut" is followed by the K100's torque limit and then the K200's, a K100 gets the passage, and a K200 gets nothing and no warning. The alternative is to step over such text, and have the viewer leave it out of the passage.
- **May uncertain text exclude a passage?** Here it doesn't, since that could hide a passage which applies. The passage is returned and flagged.
- **How short is "short"?** SPEC.md gives no number, so each nearness query says how many words its passage may have.
- **Will tasks or lists of choices be huge?** Here both are taken to be modest. Each page reads all of its first task's sections, so paging through one task of a million words took 150 ms, against 1.4 ms all at once. An `any_of` with 1,000 words took 3.5 s for 322,000 passages, against 0.08 s for 100 words and 32,000. The alternatives are to keep state between pages, and a heap of choices.
- **May a query that's thousands of levels deep abort the viewer?** Here it does outside `passages_TRY`, from under 4,000 levels on a stack of 256 KB, since Stet tests a C argument before the library sees it. The alternative is to pass a query as a flat list.

## Rules that must always hold
1. A passage never runs from one task into another.
2. A passage never includes text that doesn't apply to my aircraft, and the words in such text never exclude one.
3. If a passage depends on text that may or may not apply, I'm told so.
4. No passage contains a smaller match, and every match contains a passage that I'm given.
5. Fetching in pages gives exactly the list that I'd get all at once.
6. If the index can't be read, I get an error, and never a list with something missing.
7. The viewer's cursors are only moved forward, and each one that's opened is closed.
8. Passages come in the manual's order, each just once, and their highlights lie inside them.
9. A search ends, whatever the viewer answers.

## Other rules
- An exclusion's margin stops at inapplicable text, as nearness does, so a word on the far side excludes nothing.
- Uncertain text does exclude a passage that's itself in the same uncertain section, since the two apply together or not at all.
- Where an exclusion is inside another query, a flag errs toward being set, and a flagged passage may be one that wouldn't match however the uncertain text turned out.
- Highlights are the words of one match, and not every query word in the passage. Each part uses its match that ends first, and of choices that tie, the first listed.
- Passages may overlap, though none contains another.
