# Reviews

## 2027-01-08, at 208ab0a

One bug, in reading the text. No wrong number was found for a file that was read as it was meant.

### What was tried
- 14,681 random files against a new exact model, which cuts the ground into triangles. They had shapes on a small grid, so that sides and corners often coincide, turned at several angles and moved far from the origin, with about 15,000 undercuts in all. The properties, kern, pressures, verdicts, counts and exit codes all agreed, and each corner that was named was a worst one. Each accepted undercut gave the same report as a washout of its rectangle. Nothing panicked.
- By hand: the edges of the rules for depths, sides and lost names, pairs of mistakes in one file, byte order marks, CRLF, CR, UTF-16, odd spaces, a file cut short, a full disk, and the report piped back in.
- Large files: 10,000 depths took 2 s, 2,000 nested undercuts of one name 19 s, and a jagged washout that crosses a round footing of 720 corners again and again 4 s.

### Bug: a no-break space after a combination's name drops its first term, and a footing that lifts passes
The input, where the space after `storm` is U+00A0, as in text pasted from a web page or a word processor:

    printf '%s\n' 'outline 0,0 6000,0 6000,4000 0,4000' \
      'force dead 3600 3000,2000' \
      'moment wind 3000,0' \
      'combination service 1*dead 1*wind' \
      $'combination storm\xc2\xa01.5*wind 1*dead' | tmp/main --rounded -

**The right answer** is that `storm` FAILS, with exit code 1, or else that line 5 is refused, with exit code 2. The line reads `combination storm 1.5*wind 1*dead` in an editor. The dead load gives 150 kPa, and the wind takes 4,500 / 24 = 187.5 kPa from x = 0, which leaves -37.5 kPa. With a plain space the program says just that. NOTES.md says that a name is one word, and passing without the wind is the harm that the owner's rule on lost names was meant to stop.

**The program** exits with 0, with no warning:

      combination storm 1.5*wind passes
        force (kN)      3600
        resultant (mm)  (3000, 2000)
        least (kPa)     150
        greatest (kPa)  150

    2 load checks, 0 failed

So the wind is left out, while the heading reads as if it had been counted. U+2002, U+2003, U+2009, U+202F and U+3000 do the same. It takes another combination that names `wind`, as most real files have, since otherwise the wind is refused as unused. The same space between two terms is refused. Rule 14 of NOTES.md says that such a file keeps its old report, so that rule will need an exception.

### For the owner to decide
README.md or NOTES.md allows each of these, but each could hurt a user. All were seen. "The pad" is `outline 0,0 6000,0 6000,4000 0,4000`.

These can give exit code 0 for a footing that's unsafe:
1. **A lost name is caught only if it's spelled exactly.** In the file above, make the last line `combination 1.5*Wind 1*dead`. It passes without its wind. So it does with `1.5*wnd`, with a typographic minus in `−1.5*wind`, or with a no-break or zero-width space beside or inside `1.5*wind`, which can't be seen. Should those be refused too?
2. **A combination with no limit passes at any pressure, even where others have one.** With only `bearing a 200`, combination `b` passes at 1,350 kPa, and the last line says "0 overloaded". Should a file that limits some combinations have to limit all?
3. **Names that only look alike are separate washouts.** On the pad, `load a 3700,2000` fails under `undercut A 6000,0 6000,4000 300` with `undercut A 0,0 6000,0 300`. It passes if one A is Cyrillic. It also passes if they're named `scour-1` and one has an en dash or a no-break hyphen, which README.md doesn't mention. The report does show two blocks.
4. **A washout that misses the footing gets no warning.** On the pad, `load a 3900,2000` fails under `washout s 5500,0 6000,0 6000,4000 5500,4000`, and passes if 5500 is mistyped as 55000.
5. **Deleting a statement's first line joins its other lines to the one above.** README.md says so of shapes, and it's true of combinations too. Take `combination b 1*dead 1*brake`, then `combination c`, then `1.5*wind` on a line of its own. Without the middle line, `b` gains the wind, which may cancel its braking.
6. **A file that's cut short in its last number is accepted.** On the pad, `load a 3000,2000` fails under `undercut s 6000,0 6000,4000 1600`, and passes if the depth is cut to two digits. The report never shows an undercut's depth or corners, so it's hard to notice, as is a depth given in meters.

These cost a user time:

7. **Undercuts are refused on nearly every skewed footing,** and not only at 45°. The pad turned by 10° and rounded to millimeters, `outline 0,0 5909,1042 5214,4981 -695,3939`, refuses `undercut s 0,0 5909,1042 500`. This is the open question in NOTES.md.
8. **An undercut along a whole side leaves a sliver of ground at a corner that's wider than square,** and its tip counts as a corner. On the pad, `load a 3000,2900` passes after `undercut s 0,0 6000,0 1000`. Move the corner 0,4000 to -1,4000, and it fails there, lifting at (0, 0). That's the rectangle that the ticket asks for.
9. **Each depth that's tried costs as much as the whole footing.** With 50 depths, 40 round holes of 32 corners took 10 s, and 200 such holes took 216 s. That's the growth that README.md describes.
