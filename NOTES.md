# Notes

## Open questions for the owner
- **May a passage reach across inapplicable text?** SPEC.md says that a match never "uses" such text. Here that text is a wall, like the end of a task, so a passage can't show another aircraft's figure between its highlights. The price is that a part name before an inapplicable paragraph isn't near a phrase after it.
- **May uncertain text exclude a passage?** Here it doesn't, since that could hide a passage which applies. The passage is returned and flagged.
- **How short is "short"?** SPEC.md gives no number, so each nearness query says how many words its passage may have.

## Rules that must always hold
1. A passage never runs from one task into another.
2. A passage never includes text that doesn't apply to my aircraft, and the words in such text never exclude one.
3. If a passage depends on text that may or may not apply, I'm told so.
4. No passage contains a smaller match, and every match contains a passage that I'm given.
5. Fetching in pages gives exactly the list that I'd get all at once.
6. If the index can't be read, I get an error, and never a list with something missing.
7. The viewer's cursors are only moved forward, and each one that's opened is closed.
8. Passages come in the manual's order, each just once, and their highlights lie inside them.
9. A search ends, whatever the viewer answers.

## Other rules
- An exclusion's margin stops at inapplicable text, as nearness does, so a word on the far side excludes nothing.
- Uncertain text does exclude a passage that's itself in the same uncertain section, since the two apply together or not at all.
- Where exclusions are nested, a flag errs toward being set.
- Highlights are the words of one match, and not every query word in the passage. Each part uses its match that ends first, and of choices that tie, the first listed.
- Passages may overlap, though none contains another.
