# Notes

## Open questions about the spec
None.

## Rules that must always hold
1. A load passes exactly when no corner has negative pressure, which is exactly when it's inside the kern or on its edge.
2. A failure names the corner that would lift the most, if any ground is left.
3. The ground's pressure balances the load or the combination, in force and in both moments.
4. The area, center, second moments and kern are exact. Nothing is rounded before it's printed.
5. No result depends on which corner is listed first, or on which way round the corners go. That includes which flaw is named in a shape that has several.
6. Ground under a hole or a washout carries nothing, and is taken away only once where they overlap. An undercut gives the same report as a washout of its rectangle.
7. In a report, every washout has less ground than full support.
8. A combination never passes while any point of the ground that's left has pressure below 0 or above its limit. If its force is downward, it fails exactly when a load at its resultant does, and names the same corners.
9. In a report, either every combination has a limit or none has.
10. No word that holds a `*` is ever taken as a combination's name.
11. No report has two washouts whose names differ only in capital and small letters, counting i, ı, I and İ as one letter.
12. Commenting out a statement's first line never changes another statement: either the file is refused, or that one statement is left out.

## Other rules
These are the ones that neither SPEC.md nor README.md gives.

### The footing and its ground
- Holes may overlap and touch the outline.
- Two sides of the outline that are in line, with a notch between them, are two sides, so one undercut can't span both. A hole that touches a side doesn't divide it.
- The footing stays one rigid body, even where its support is in several pieces.
- The corners that count include a hole's, and the new ones that a washout cuts. A corner of the footing that hangs over the gap has no pressure, so it isn't checked.
- A point in the middle of a straight side isn't a corner, and is never named, unless the corner of a hole or a washout touches it there from inside.
- A load or a force may stand anywhere, even over a hole or outside the outline.

### Names
- A name is one word with no comma, # or control character, so a comment after one needs a space first. Any but a combination's may have a `*`. No two loads have the same name.
- An action may share its name with a load, a combination or a washout. A combination adds up only actions, and never loads or other combinations.
- Capitals matter in the names of actions and combinations, so `Dead` and `dead` are two actions.
- Two names are refused if they differ only in unseen characters, or in how an accent, a ligature or a superscript is written.
- Capital and small letters in washouts' names are matched as Unicode does it, so ß counts as ss and ς as σ. A dot above an i doesn't count, since that's how Unicode writes İ in small letters. Names that differ both in capitals and in one of the ways above are refused as well.

### Reading the file
- Only a line feed ends a line. A comment that goes on after any other line break, such as a lone carriage return or U+2028, is refused, since what follows could look like a line of its own.
- A `bearing` with one word gives the limit for every combination, even if one is named by that number. A combination's own limit may be above or below that one.

### Which mistake is reported
- Only the first mistake in the input is reported. A statement is judged as a whole, with the lines under it that don't begin with a letter, and a hole's or an undercut's place only once the outline has been read.
- Whether an action, a combination or a limit is unknown, unused or missing is judged only once the whole file has been read, since a line that can't be read may have been meant to supply it. The earliest such line is then reported, unless a bad hole or a bad undercut comes before it. A missing outline comes after those.
- A wrong term, number or name is blamed on the line that it's written on, even if its statement began above. A combination that has a load's name is blamed on its own line, whichever comes first. One that lacks a limit is blamed on the line that it begins on.
- If a statement tries to go on after a comment line, a wrong word above the comment is the first mistake. Its shape, its number of words and a `bearing`'s only word aren't judged, since the file can't show where it was meant to end.

### The report
- A file with no loads or combinations succeeds, with exit code 0 and "0 load checks", so that the properties can be had alone.
- Loads, combinations and washouts are reported in the file's order, and tied corners by x and then y.
- Decimals have three places, with halves rounded to even. A tiny negative number shows as -0.000.
