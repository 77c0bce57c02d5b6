# Reviews

## 2027-01-08, at 208ab0a

One bug, in reading the text. No wrong number was found for a file that was read as it was meant.

### What was tried
- 14,681 random files against a new exact model, which cuts the ground into triangles. They had shapes on a small grid, so that sides and corners often coincide, turned at several angles and moved far from the origin, with about 15,000 undercuts in all. The properties, kern, pressures, verdicts, counts and exit codes all agreed, and each corner that was named was a worst one. Each accepted undercut gave the same report as a washout of its rectangle. Nothing panicked.
- By hand: the edges of the rules for depths, sides and lost names, pairs of mistakes in one file, byte order marks, CRLF, CR, UTF-16, odd spaces, a file cut short, a full disk, and the report piped back in.
- Large files: 10,000 depths took 2 s, 2,000 nested undercuts of one name 19 s, and a jagged washout that crosses a round footing of 720 corners again and again 4 s.

### Bug: a no-break space after a combination's name drops its first term, and a footing that lifts passes
The input, where the space after `storm` is U+00A0, as in text pasted from a web page or a word processor:

    printf '%s\n' 'outline 0,0 6000,0 6000,4000 0,4000' \
      'force dead 3600 3000,2000' \
      'moment wind 3000,0' \
      'combination service 1*dead 1*wind' \
      $'combination storm\xc2\xa01.5*wind 1*dead' | tmp/main --rounded -

**The right answer** is that `storm` FAILS, with exit code 1, or else that line 5 is refused, with exit code 2. The line reads `combination storm 1.5*wind 1*dead` in an editor. The dead load gives 150 kPa, and the wind takes 4,500 / 24 = 187.5 kPa from x = 0, which leaves -37.5 kPa. With a plain space the program says just that. NOTES.md says that a name is one word, and passing without the wind is the harm that the owner's rule on lost names was meant to stop.

**The program** exits with 0, with no warning:

      combination storm 1.5*wind passes
        force (kN)      3600
        resultant (mm)  (3000, 2000)
        least (kPa)     150
        greatest (kPa)  150

    2 load checks, 0 failed

So the wind is left out, while the heading reads as if it had been counted. U+2002, U+2003, U+2009, U+202F and U+3000 do the same. It takes another combination that names `wind`, as most real files have, since otherwise the wind is refused as unused. The same space between two terms is refused. Rule 14 of NOTES.md says that such a file keeps its old report, so that rule will need an exception.

### For the owner to decide
README.md or NOTES.md allows each of these, but each could hurt a user. All were seen. "The pad" is `outline 0,0 6000,0 6000,4000 0,4000`.

These can give exit code 0 for a footing that's unsafe:
1. **A lost name is caught only if it's spelled exactly.** In the file above, make the last line `combination 1.5*Wind 1*dead`. It passes without its wind. So it does with `1.5*wnd`, with a typographic minus in `−1.5*wind`, or with a no-break or zero-width space beside or inside `1.5*wind`, which can't be seen. Should those be refused too?
2. **A combination with no limit passes at any pressure, even where others have one.** With only `bearing a 200`, combination `b` passes at 1,350 kPa, and the last line says "0 overloaded". Should a file that limits some combinations have to limit all?
3. **Names that only look alike are separate washouts.** On the pad, `load a 3700,2000` fails under `undercut A 6000,0 6000,4000 300` with `undercut A 0,0 6000,0 300`. It passes if one A is Cyrillic. It also passes if they're named `scour-1` and one has an en dash or a no-break hyphen, which README.md doesn't mention. The report does show two blocks.
4. **A washout that misses the footing gets no warning.** On the pad, `load a 3900,2000` fails under `washout s 5500,0 6000,0 6000,4000 5500,4000`, and passes if 5500 is mistyped as 55000.
5. **Deleting a statement's first line joins its other lines to the one above.** README.md says so of shapes, and it's true of combinations too. Take `combination b 1*dead 1*brake`, then `combination c`, then `1.5*wind` on a line of its own. Without the middle line, `b` gains the wind, which may cancel its braking.
6. **A file that's cut short in its last number is accepted.** On the pad, `load a 3000,2000` fails under `undercut s 6000,0 6000,4000 1600`, and passes if the depth is cut to two digits. The report never shows an undercut's depth or corners, so it's hard to notice, as is a depth given in meters.

These cost a user time:

7. **Undercuts are refused on nearly every skewed footing,** and not only at 45°. The pad turned by 10° and rounded to millimeters, `outline 0,0 5909,1042 5214,4981 -695,3939`, refuses `undercut s 0,0 5909,1042 500`. This is the open question in NOTES.md.
8. **An undercut along a whole side leaves a sliver of ground at a corner that's wider than square,** and its tip counts as a corner. On the pad, `load a 3000,2900` passes after `undercut s 0,0 6000,0 1000`. Move the corner 0,4000 to -1,4000, and it fails there, lifting at (0, 0). That's the rectangle that the ticket asks for.
9. **Each depth that's tried costs as much as the whole footing.** With 50 depths, 40 round holes of 32 corners took 10 s, and 200 such holes took 216 s. That's the growth that README.md describes.

## 2027-01-08, at 14b71fd

A second review of the same code, in the places that the first left. One more bug, a narrow one in washouts' names. No wrong number was found. The bug above hasn't been fixed yet.

### What was tried
- Very long numbers: 4,000 small footings were stretched, skewed and moved by fractions of up to 2,048 bits, many of them next to a power of two. Each report matched, byte for byte, that of the model in test/reference.py under the same map.
- 60,000 files with one or two slips of typing. None panicked, and the 9,245 that were accepted were read as a second, plain reader read them, but for names with a Unicode space in them. In 60,000 more, a statement's first line was commented out, and no other statement changed (rule 8 of NOTES.md).
- Rules 12 and 14: 40,000 of the mistyped files were also run through a build from before undercuts (3e4049e), and half of those through one from before combinations (f4df238). The reports and exit codes differed only where a name was lost.
- Rule 9: 42,615 pairs of a short name and its upper, lower or title case, with every letter that has a case. 149 were accepted. 21 of those have a dotless ı, and the rest put an accent after a Greek iota subscript, which a user is unlikely to type.
- By hand: 28 spellings of numbers, such as `-0`, `.5` and `1e3`, odd arguments and file names, links, closed streams, input that comes a byte at a time, a slow reader, a limit on the report's size, the report appended to its own input, and signals while it reads, computes and writes.
- Times for shapes as a drawing program exports them, with up to 13 decimals. A caisson of 80 cells with 20 washouts and 100 combinations took 7 s, a washout of 800 grid squares 3 s, and a combination of 100,000 terms under 1 s.

### Bug: washout names that differ only in capitals are checked apart if they have both ı and i
The input, where the second name is the first in capitals, as Unicode's own rule gives it (Python's `upper`, say):

    printf '%s\n' 'outline 0,0 6000,0 6000,4000 0,4000' \
      'load a 3700,2000' \
      'undercut kıyı-dibi 6000,0 6000,4000 300' \
      'undercut KIYI-DIBI 0,0 6000,0 300' | tmp/main --rounded -

**The right answer** is that line 4 is refused, with exit code 2, as it is for `KIYI-DİBİ`. Rule 9 of NOTES.md says that no report has two washouts whose names differ only in capital and small letters, and README.md says that they're refused. Each letter here is one that the program matches in other names: it refuses `taşkın` with `TAŞKIN`, and `flood-ii` with `FLOOD-II`. With one name on both lines, `a` FAILS, with a least pressure of -0.138 at (0, 4000).

**The program** prints `Washout kıyı-dibi` and `Washout KIYI-DIBI` as two blocks. The load passes in both, at 0.105 and 0.057, the last line is `3 load checks, 0 failed`, and it exits with 0. So a footing that lifts passes. `taşkın-ii` with `TAŞKIN-II` does the same, and so does `washout` in place of `undercut`. Older builds accept such files too, so rules 12 and 14 will need an exception.

### For the owner to decide
These go on from the list above. All were seen, and "the pad" is the same.

These can give exit code 0 for a footing that's unsafe. For 10 to 12, take the pad with `force dead 3600 3000,2000`, `moment wind 4500,0` and `combination s 1*dead 1*wind`, which FAILS at -37.5 kPa.

10. **A moment with a thousands separator is read as two small moments.** `moment wind 4,500` means 4 and 500 kN m, and `s` passes. A force, a weight or a limit that's written so is refused. README.md warns of separators only for positions, and the report never shows a moment.
11. **A line that's pasted twice counts twice.** With the `force` line repeated, `s` passes under the doubled dead load. A repeated load, combination or limit is refused. Should an action's line that repeats another exactly be refused too?
12. **A missing space makes the first term part of the name.** Beside another combination that names the wind, `combination storm:1.5*wind 1*dead` and `combination storm1.5*wind 1*dead` pass without it. That's the harm of the first review's bug, in plain ASCII, and a fix for Unicode spaces alone would leave it. Should a name that ends in a term for an action be refused?
13. **Capitals that drop their accents make a separate washout.** In the bug's file, `διάβρωση` with `ΔΙΑΒΡΩΣΗ` passes, though that's how Greek is normally put in capitals. So does `érosion` with `EROSION`. A test expects accents to keep names apart.

These cost a user time:

14. **On a skewed footing, rounding a washout's corner by 1 mm can change the verdict.** README.md says to round the corners by hand there. On the outline of item 7, `load a 2400,3300` passes after `washout s 0,0 5909,1042 5736,2027 -174,985`, at 0.271. With 5735 for 5736 it fails, at -0.174, lifting at the tip of a sliver that's left along the next side. That errs on the safe side. README.md could say to draw a washout well past the outline.
15. **Long decimals can make a run 20 to 50 times slower.** A ring of 540 corners, with a jagged washout of 200 points and 1,000 combinations, took 3 s in whole millimeters and 76 s with 13 decimals. With 1,000 points and 10 combinations it took 1 s and 62 s. Those times are with `--rounded`. README.md's times don't mention decimals.
