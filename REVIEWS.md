# Reviews

## 2027-01-07, at 6b34322
I called the released library from C, and ran the demo.
- About 200,000 random nested queries agreed with a separate model written from README.md, for all four calls, whole and in pages. They had ranges, ties, empty tasks, words with several numbers, positions up to the largest number, and failing reads. Where an exclusion met uncertain text, I checked only that no match was missed, that none was smaller, and that unflagged passages were still matches.
- No token was taken with another range, call or revision, or with a damaged position. README.md's C examples run.
- On a million words, ordinary queries took under 0.3 s, and ones 99 levels deep under 9 s.
- I gave the demo odd text, and files that were empty or badly laid out.

### Bugs, worst first
Each is `search MANUAL K200 QUERY`, with the manual written as for `printf`.

1. **The demo doesn't ignore punctuation outside ASCII, so it misses passages and exclusions with no warning.**
   - Input: `= Wheel\nThe “nose” axle nut is 210 Nm.\n` and `(without 2 "axle nut" nose)`.
   - Right answer: no passages, as with straight quotes. README.md says "Other punctuation is ignored".
   - It gave `*axle* *nut*`, unflagged, which is the wrong nut. Likewise `"torque limit"` doesn't find `“torque limit”`, `pilot's` doesn't find `pilot’s`, and `nm` doesn't find `Nm…`.
2. **The demo shows another aircraft's figure, or joins two tasks, if a line starts with a no-break space or a form feed.** Text taken from a PDF has a form feed at each new page.
   - Input: `= Wheel\nInstall the nut.\n\f[K100] Torque 400\n` and `400`. It's the same with `\xc2\xa0` for `\f`.
   - Right answer: no passages, or an error. demo/index.h says that any line may be indented, and SPEC.md that a match never uses inapplicable text.
   - It gave `*400*`, unflagged. And in `= Wheel\nInstall the nut.\n\f= Brake\nTorque limit 60\n`, `(near 9 nut "torque limit")` gave `*nut.* = Brake *Torque* *limit*` under Wheel.
3. **The library gives a passage that's excluded however the uncertain text turns out.**
   - Input: `= Wheel\nnose\n[?] steerable\naxle nut\n` and `(without 5 "axle nut" nose)`.
   - Right answer: no passages. "nose" applies, and is inside the margin with "steerable" or without it. The demo finds nothing in either of those manuals. README.md's rule for `without` excludes it, and NOTES.md allows such a passage only where an exclusion is inside another query.
   - It gave `*axle* *nut*`, flagged. Checking applicability won't tell the mechanic that it's the wrong nut. Such a passage also displaces a sure one: `(any "axle nut" (without 5 nut nose))` gave a flagged `*nut*` in place of an unflagged `*axle* *nut*`.
   - The test "a passage that uncertain text would exclude is kept and flagged" expects this of `nut ( x ) nose`. So the owner may prefer to change the rule.

### For the owner to decide
I saw each of these. They're documented or arguable, but could hurt a user.
- **Uncertain text hides matches with no warning.** In `torque\n[?] dry\nlimit`, `"torque limit"` finds nothing. Nor does `(without 0 (near 9 nut limit) nose)` in `nut\n[?] nose\nlimit`. The owner has accepted this before.
- **The demo takes any bracket at a line's start for a list of aircraft.** `[CAUTION] Do not\nreuse the nut.` gives the excerpt `reuse the *nut.*`, with no cut or flag. Lines that start `[1]`, `[k200]`, `[K200?]` or `[K100][K200]` vanish too, and so does every K200 line if the aircraft is typed as `k200`.
- **The demo refuses no badly laid out line.** `[K100 Torque 400` applies to every aircraft. `=\tBrake` and `[K100] = Brake` start no task, so passages cross them. Whatever follows a lone carriage return on a line is dropped.
- **An abbreviation can take "Do not" off a demo excerpt.** `Do not use Ref. Task 12 on the nut.` gives `Task 12 on the *nut.*`, and it isn't shown as cut.
- **The demo's words can surprise.** `-5` finds `+5`. `nut` doesn't find `nut/bolt`, nor `450` a figure that's joined to its unit by a no-break space. A dash on its own is a word, so it breaks a phrase, and `&` finds it.
- **Small pages of one huge task take quadratic time.** In a task of a million words and 100,000 sections, 250,000 passages took 0.03 s at once, and 75 s in pages of 20. A range of 100 words there took 100,000 reads and 9 ms, which is the open question in NOTES.md.

## 2027-01-07, second review, at 0d9a9ff
The code is the same as in the review above, so its findings stand. I looked where it didn't, and found no new bug in the library.
- I ran 2.4 million random queries with exclusions on small manuals with uncertain text, and compared each with a separate model for every way that the text could turn out. No unflagged passage was wrong, and no match was lost with all the text present. Some flagged passages never match, as in bug 3 above. Apart from those that need text to close up, matches were lost only with an exclusion inside an unwanted query, as README.md warns.
- From C, I tried null handles, the least and greatest word numbers, a viewer that searches from inside its own functions, coroutine stacks, queries up to 1,999 levels deep, and one that contains itself. All did as README.md says. Running out of memory inside `passages_TRY` left no cursor open, and failed reads leaked nothing under valgrind.
- The library from before ranges gives the same positions, flags, tokens and numbers of reads for five queries on 20 million words, and is no faster. Its demo compiles with today's header.
- I gave the demo other encodings, accented text, lists, formulas, mistyped queries, two manuals in one file, and 5 million words. I also tried 1,000 choices, a phrase of 5,000 words, and an excerpt of 300,000 passages. None took minutes.

### Bugs, worst first
All three are in the demo. Each is `search MANUAL K200 QUERY`, with the manual written as for `printf`.

1. **An accented capital makes a different word, so the demo misses passages and exclusions with no warning.**
   - Input: `= Rad\nÄußere Mutter: 210 Nm.\n` and `(without 2 mutter äußere)`.
   - Right answer: no passages, as when the manual has `äußere`. demo/index.h says that a word's letters are put in lower case, and in README.md nm finds "Nm,".
   - It gave `*Mutter:*`, unflagged, which is the wrong nut. Likewise `écrou` doesn't find `Écrou` at a sentence's start, nor `ø10` `Ø10`.
2. **The demo drops text at a zero byte, and says that a UTF-16 manual has no matches.** Windows tools often save text that way.
   - Input: demo/manual.txt after `iconv -t UTF-16`, and `nut`.
   - Right answer: the manual's passages, or an error. Rule 6 in NOTES.md is "If the index can't be read, I get an error, and never a list with something missing".
   - It printed "No passages match." and exited with 0. And with `--excerpts 9`, `= Wheel\nYou must\0 not\nreuse the nut.\n` gave `You must reuse the *nut.*`, with no cut or flag.
3. **If a query's count is left out, the demo takes one from the front of the next word, and runs a different search.**
   - Input: `= Wheel\nUse a 10mm socket.\n= Brake\nLeave 3 mm under the socket.\n` and `(near 10mm socket)`.
   - Right answer: "expected a number", as test/hosts.sh requires for `(near 4.5 mm)`. Anywhere else, 10mm is one word.
   - It gave `*mm* under the *socket.*` under Brake, and nothing under Wheel. And `(near 1e3 nut limit)` finds nothing in `nut limit`.

### For the owner to decide
I saw each of these. They're documented or arguable, but could hurt a user.
- **The demo can't say "K200 only, and uncertain", and takes each attempt without complaint.** `[K200] [?] Torque 430` and `[K200 ?] Torque 430` both give a K200 `*430*` with no flag. The second also gives it to a K100, flagged, as `[?] [K100] Torque 400` gives 400 to a K200.
- **A wrapped line loses its list of aircraft.** In `[K100] Tighten it to the\ntorque limit of 400 Nm.`, a K200 gets the excerpt `*torque* *limit* of 400 Nm.`, with no cut or flag. README.md doesn't give the file's format.
- **A step's number ends a demo sentence.** `Do not:\n1. Reuse the nut.` gives the excerpt `Reuse the *nut.*`, and it isn't shown as cut. README.md warns only of abbreviations.
- **The demo doesn't search titles.** Under `= Nose wheel`, `(without 50 "axle nut" nose)` still finds the nut in `The axle nut is 210 Nm.`, and `installation` finds nothing in demo/manual.txt. A formula's line such as `  = 450 Nm` becomes a title, so `450` finds nothing. A file with no title has no matches, and gives no error.
- **Two inch marks in a demo query make a phrase.** `(order 9 1/2" socket 3/8" drive)` finds nothing in `Use a 1/2" socket and a 3/8" drive.`
- **A token is taken by another manual that has the same revision.** With two manuals both at revision 1, and nut numbered alike, the first one's token skipped three of the second's four passages. README.md asks only that the number change with the index or the aircraft, and not that it differ between manuals.
