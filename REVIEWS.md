# Reviews

## 2027-01-07, at 6b34322
I called the released library from C, and ran the demo.
- About 200,000 random nested queries agreed with a separate model written from README.md, for all four calls, whole and in pages. They had ranges, ties, empty tasks, words with several numbers, positions up to the largest number, and failing reads. Where an exclusion met uncertain text, I checked only that no match was missed, that none was smaller, and that unflagged passages were still matches.
- No token was taken with another range, call or revision, or with a damaged position. README.md's C examples run.
- On a million words, ordinary queries took under 0.3 s, and ones 99 levels deep under 9 s.
- I gave the demo odd text, and files that were empty or badly laid out.

### Bugs, worst first
Each is `search MANUAL K200 QUERY`, with the manual written as for `printf`.

1. **The demo doesn't ignore punctuation outside ASCII, so it misses passages and exclusions with no warning.**
   - Input: `= Wheel\nThe “nose” axle nut is 210 Nm.\n` and `(without 2 "axle nut" nose)`.
   - Right answer: no passages, as with straight quotes. README.md says "Other punctuation is ignored".
   - It gave `*axle* *nut*`, unflagged, which is the wrong nut. Likewise `"torque limit"` doesn't find `“torque limit”`, `pilot's` doesn't find `pilot’s`, and `nm` doesn't find `Nm…`.
2. **The demo shows another aircraft's figure, or joins two tasks, if a line starts with a no-break space or a form feed.** Text taken from a PDF has a form feed at each new page.
   - Input: `= Wheel\nInstall the nut.\n\f[K100] Torque 400\n` and `400`. It's the same with `\xc2\xa0` for `\f`.
   - Right answer: no passages, or an error. demo/index.h says that any line may be indented, and SPEC.md that a match never uses inapplicable text.
   - It gave `*400*`, unflagged. And in `= Wheel\nInstall the nut.\n\f= Brake\nTorque limit 60\n`, `(near 9 nut "torque limit")` gave `*nut.* = Brake *Torque* *limit*` under Wheel.
3. **The library gives a passage that's excluded however the uncertain text turns out.**
   - Input: `= Wheel\nnose\n[?] steerable\naxle nut\n` and `(without 5 "axle nut" nose)`.
   - Right answer: no passages. "nose" applies, and is inside the margin with "steerable" or without it. The demo finds nothing in either of those manuals. README.md's rule for `without` excludes it, and NOTES.md allows such a passage only where an exclusion is inside another query.
   - It gave `*axle* *nut*`, flagged. Checking applicability won't tell the mechanic that it's the wrong nut. Such a passage also displaces a sure one: `(any "axle nut" (without 5 nut nose))` gave a flagged `*nut*` in place of an unflagged `*axle* *nut*`.
   - The test "a passage that uncertain text would exclude is kept and flagged" expects this of `nut ( x ) nose`. So the owner may prefer to change the rule.

### For the owner to decide
I saw each of these. They're documented or arguable, but could hurt a user.
- **Uncertain text hides matches with no warning.** In `torque\n[?] dry\nlimit`, `"torque limit"` finds nothing. Nor does `(without 0 (near 9 nut limit) nose)` in `nut\n[?] nose\nlimit`. The owner has accepted this before.
- **The demo takes any bracket at a line's start for a list of aircraft.** `[CAUTION] Do not\nreuse the nut.` gives the excerpt `reuse the *nut.*`, with no cut or flag. Lines that start `[1]`, `[k200]`, `[K200?]` or `[K100][K200]` vanish too, and so does every K200 line if the aircraft is typed as `k200`.
- **The demo refuses no badly laid out line.** `[K100 Torque 400` applies to every aircraft. `=\tBrake` and `[K100] = Brake` start no task, so passages cross them. Whatever follows a lone carriage return on a line is dropped.
- **An abbreviation can take "Do not" off a demo excerpt.** `Do not use Ref. Task 12 on the nut.` gives `Task 12 on the *nut.*`, and it isn't shown as cut.
- **The demo's words can surprise.** `-5` finds `+5`. `nut` doesn't find `nut/bolt`, nor `450` a figure that's joined to its unit by a no-break space. A dash on its own is a word, so it breaks a phrase, and `&` finds it.
- **Small pages of one huge task take quadratic time.** In a task of a million words and 100,000 sections, 250,000 passages took 0.03 s at once, and 75 s in pages of 20. A range of 100 words there took 100,000 reads and 9 ms, which is the open question in NOTES.md.
