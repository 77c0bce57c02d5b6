# Where a Footing Lifts

This command tells an engineer whether a load would lift a corner of a footing, such as a bridge pier's, off the ground. You give it the footing's outline, its holes and its loads. It computes the exact area, center and second moments, and the *kern*, which is the region where a load can stand and keep the whole base pressed down. It then repeats all of that for each *washout*, which is a portion of the ground that has been washed away.

It can also check combinations of real forces, both for lifting and against what the ground can bear. It assumes throughout that pressure varies as a flat plane.

## Checking a footing

The file examples/pier.txt describes a footing with two loads and one washout. Its positions are in millimeters.

    # A pier's footing, with a pointed nose upstream and a shaft for a drain.
    outline 0,0 6000,0 8000,2000 6000,4000 0,4000
    hole 1000,1500 2000,1500 2000,2500 1000,2500

    load dead 3600,2000
    load wind 4300,1850

    # The river undercuts one side of the nose.
    washout scour 5000,0 9000,0 9000,4000

From the top of this project, build the program and run it on that file:

    stet build
    tmp/main --rounded examples/pier.txt

It prints this report:

    Full support
      area (mm^2)       27000000
      center (mm)       (3598.765, 2000)
      Ixx (mm^4)        34583333333333.333
      Iyy (mm^4)        114653292181069.959
      Ixy (mm^4)        0
      kern (mm)         (2633.941, 1708.976)
                        (3598.765, 1359.568)
                        (4778.731, 2000)
                        (3598.765, 2640.432)
                        (2633.941, 2291.024)
      load dead at (3600, 2000) passes
        least pressure  0.999
      load wind at (4300, 1850) passes
        least pressure  0.171

    Washout scour
      area (mm^2)       24750000
      center (mm)       (3324.916, 2079.125)
      Ixx (mm^4)        31751297699214.366
      Iyy (mm^4)        91314218574635.241
      Ixy (mm^4)        5509539842873.176
      kern (mm)         (2401.457, 2361.547)
                        (2473.718, 1751.557)
                        (3209.027, 1411.262)
                        (4434.557, 2146.076)
                        (3431.984, 2696.154)
      load dead at (3600, 2000) passes
        least pressure  0.592
      load wind at (4300, 1850) FAILS
        least pressure  -0.360
        lifts most at   (0, 4000)

    4 load checks, 1 failed

Both loads pass on full support. After the scour, the wind would lift the corner at (0, 4000), so the program exits with 1.

- The report has a *block* for full support, and one for each washout.
- Ixx, Iyy and Ixy are the integrals of y², x² and xy, measured from the center. The kern's corners are listed counterclockwise.
- The least pressure is a multiple of the average over the ground that's left, so 1 is even, and below 0 lifts.
- A failure names the corner that would lift the most, and any that tie with it. Where no ground is left, every load and combination fails, even one with no force, and no corner is named.

Leave out `--rounded` to get exact fractions, with decimals beside them. Give `-` in place of the file to read standard input.

The program exits with 0 if every check passes, and with 1 if any fails or overloads the ground. If the input is wrong, it names one mistake, prints no report and exits with 2. It exits with 3 if the report couldn't be written. A closed pipe, as after `| head`, gives 3 with no message.

Before you rely on a result, read the [limits](#limits) and [what's proved](#whats-proved-and-whats-tested).

## The input

| Statement | Meaning |
|-|-|
| `outline X,Y X,Y X,Y ...` | These are the footing's corners. |
| `hole X,Y X,Y X,Y ...` | This shape is cut out of the footing. |
| `load NAME X,Y` | The resultant of all the downward forces stands here, the footing's own weight included. |
| `washout NAME X,Y X,Y X,Y ...` | The ground under this shape is washed away. |

- A position is `x,y` in millimeters, with no spaces or thousands separators. A number may be whole, a decimal or a fraction: `1200`, `-12.5`, `4000/3`.
- A `#` starts a comment, which runs to the end of the line.
- There's one outline, and any number of holes, loads, washouts and [undercuts](#undercuts), and of the statements for [combinations](#combinations). They may come in any order. A shape lists its corners in order, either way round, and may go on over several lines.
- A shape is refused if it crosses or touches itself, or lists a corner twice, though it may end by repeating its first corner. A hole that reaches outside the outline is refused, and so are holes that leave nothing.
- A statement can't go on after a line that holds only a comment, and the first line that tries to is refused. So to switch a shape off, comment out every line of it. To annotate a long one, use blank lines, or comments after its corners. This can't catch a shape's first line being deleted outright: its other lines then still join the shape above.

## Washouts

A washout may reach outside the footing, overlap a hole or cut the support in two. Each is checked by itself against the whole footing, but those with the same name wash away together.

- A name is refused if its washouts and undercuts together take no ground from under the footing. Touching its edge, or lying in a hole, takes none. One piece may miss if another of that name doesn't. This is reported on the first of their lines, and only if the file has no other mistake.
- Two washout names that differ only in capital and small letters, such as `Flood` and `flood` or `érosion` and `ÉROSION`, are refused. For this, i, ı, I and İ count as one letter, so `kır` and `kir` are refused too. This doesn't apply to a load's name.

### Undercuts

    undercut NAME X,Y X,Y DEPTH

An undercut gives a washout as it was measured: the two ends of the stretch that's undercut, in either order, and how many millimeters it reaches in under the footing, square to the side. On a pad of 6 m by 4 m, these two lines give the same report:

    undercut scour 6000,0 6000,4000 500
    washout scour 6000,0 6000,4000 5500,4000 5500,0

- Both points lie on one side of the outline, and may be its corners. A side runs from corner to corner, whatever points are listed along it. A hole's sides don't count.
- The rectangle may reach over a hole or out of the footing.
- In all else it's a washout. Its block is headed `Washout NAME`, its name follows the same rules, and it washes away together with the washouts and undercuts of that name. It may come before the outline.

It's refused if its depth isn't above 0, or if its points are the same or aren't exactly on one side.

It's also refused on a side whose length is irrational, such as one at 45°. The rectangle's inner corners then aren't fractions, and nothing here is rounded before it's printed. Write a `washout` there, with corners that you've rounded yourself. Level and upright sides always work, and so do slopes such as 3 in 4 or 5 in 12.

## Combinations

A load gives only a position, so its pressures are multiples of the average. A combination adds up real forces, so its pressures are in kPa, and can be checked against what the ground can bear.

| Statement | Meaning |
|-|-|
| `force NAME V X,Y` | A force of V kN acts downward at X,Y. |
| `moment NAME A,B` | These are moments in kN m. A presses down the side with greater x, and B the side with greater y. |
| `weight NAME P` | A weight of P kPa lies over the whole footing, less its holes. A washout takes none of it away. |
| `combination NAME FACTOR*NAME ...` | This is the sum of one or more actions, each times its factor. The first `*` ends the factor. |
| `bearing P` | P is the greatest pressure allowed, in kPa, for every combination. |
| `bearing NAME P` | P is one combination's own limit, in place of that one. |

All the forces, moments and weights with one name add up to an *action*. Any number may be zero or negative, except a limit. Plain loads are never checked against a limit.

A moment is named for the way that it moves the resultant, and not for the axis that it turns about. So with 3,600 kN, `moment wind 1800,0` moves it 500 mm toward greater x, and `moment wind 0,-1800` moves it 500 mm toward lesser y.

These are refused:
- A combination that names an unknown action, or one action twice, or has the name of a load or another combination.
- A combination whose name has a `*`, as in `combination 1.5*wind 1*dead`, since its first term may have been taken into its name. Write `1.2D+1.6L` for `1.2*D+1.6*L`.
- An action that no combination names. A factor of 0 counts as naming it.
- A limit that isn't above 0, is given twice, names no known combination, or is in a file without combinations.
- A combination with no limit, neither its own nor the general one, in a file that has any `bearing`.

An unused action or a missing limit is reported only if no term and no `bearing` has an unknown name.

### A worked pier

This is examples/storm.txt:

    # A pier on a pad of 6 m by 4 m.
    outline 0,0 6000,0 6000,4000 0,4000

    weight dead 25               # a meter of concrete: 600 kN in all
    force dead 3000 3000,2000    # the column and the deck
    moment wind 1200,0           # presses down the side at x = 6000

    combination service 1*dead
    combination storm 1*dead 1.5*wind
    combination reversed 0.9*dead -1.5*wind

    bearing 200
    bearing storm 250

    washout scour 5500,0 6000,0 6000,4000 5500,4000

`dead` is 25 kPa × 24 m² + 3,000 kN = 3,600 kN at the center, or 150 kPa everywhere. `storm` adds 1.5 × 1,200 = 1,800 kN m. The pad's section modulus is 4 × 6² / 6 = 24 m³, so that adds 75 kPa at x = 6000, and takes as much from x = 0. With `--rounded`, the block for full support ends like this:

      combination service passes
        force (kN)      3600
        resultant (mm)  (3000, 2000)
        least (kPa)     150
        greatest (kPa)  150
        allowed (kPa)   200
      combination storm passes
        force (kN)      3600
        resultant (mm)  (3500, 2000)
        least (kPa)     75
        greatest (kPa)  225
        allowed (kPa)   250
      combination reversed OVERLOADS
        force (kN)      3240
        resultant (mm)  (2444.444, 2000)
        least (kPa)     60
        greatest (kPa)  210
        allowed (kPa)   200
        greatest at     (0, 0)
                        (0, 4000)

After the scour, the same 3,600 kN stands on 22 m², and `service` and `storm` overload. The last line is `6 load checks, 0 failed, 3 overloaded`. Each combination counts once in each block, and the third count appears only if the file has a `bearing`.

- The pressure is the flat plane that balances the total force and both moments on the ground that's left, even if that force is zero or upward. `resultant` appears only if it's downward.
- A combination `FAILS` if any corner has negative pressure. Its rows then end with `least` and `lifts most at`, since a plane understates the greatest pressure once a corner lifts. Where no ground is left, it fails and has no rows.
- Otherwise it `OVERLOADS` if any corner is above its limit. Otherwise it `passes`, also when it's exactly at the limit, or the file has no `bearing`.

## Limits

None of these is refused, so watch for them:
- `moment wind 4,500` means 4 and 500 kN m, and not 4,500. No number has a thousands separator.
- An action's line that's repeated counts twice.
- Only a plain `*` is refused in a combination's name. So `combination 1.5×wind 1*dead` has the name `1.5×wind`, and no wind. That goes unnoticed if another combination names the wind.
- Washout names that differ in an accent or a kind of dash are separate, as `érosion` and `EROSION` are. So are those with look-alike letters from different alphabets, such as a Latin and a Cyrillic A.
- Draw a washout well past the outline, since a sliver of ground that's left still counts, and its tip is a corner.
- Long decimals slow a run. Coordinates with 13 decimals have taken 20 to 50 times as long as whole millimeters.

## What's proved, and what's tested

In short, the mechanics are proved, and the steps that feed them are only tested.

- **It's proved** that the properties are exact, that the pressure balances each load and combination, and that each verdict and each worst corner is right. It's also proved that the report has every check, and that the exit code agrees with it.
- **It's only tested** that the file is read as it was meant, that a combination gets the right terms and limit, that holes and washouts are cut out of the outline correctly, and that the rows are rounded and laid out properly. The tests compare whole reports with those of an independent model.

So each proved rule holds for what was read, and for the ground that was found. The proofs also rest on a few facts that are checked on every run, and are listed below.

### In detail

The proofs cover every run that finishes. They don't rule out a panic or a very long run, and they rely on the library's arithmetic.

**Proved of each file that's accepted:**
- No combination's name holds a `*`.
- Either every combination has a limit or none has.
- The ground that's found after each washout has less area than full support.

**Proved of each shape:**
- It's accepted exactly when it has at least three corners, repeats none, and doesn't touch or cross itself. It's then kept with the sides that were listed. A last corner that repeats the first is dropped before this, in reading.
- Whichever corner is listed first, and whichever way round they go, it's accepted or refused alike, and is stored the same. Everything is computed from that stored form.

**Proved of each undercut,** given the sides that were found for the outline:
- It's refused if its points are the same, or aren't both on one side. Neither reason is ever given wrongly.
- If it's carried out, it's a rectangle with the stretch as one edge, square to the side and exactly as deep as asked. That it goes in under the footing, and not outward, is only tested.

**Proved of the ground under the footing,** on full support and after each washout:
- The area, center and second moments are exactly what the textbook's formulas for a polygon give for the ground's edges.
- The corners that are checked are the ends of those edges, all of them and no others.
- The plane of pressure balances the load, in force and in both moments.
- A load passes exactly when no corner has negative pressure. No point between the corners has any then, either. A load at the center always passes.
- A failure names the corner with the least pressure, along with any that tie with it, and no other.
- A load passes exactly when it's in the kern or on its edge, which is to say beyond none of the kern's sides.

**Proved of each combination,** given its limit and the sum of its terms:
- Its weight is spread over the footing's full support, and its force and moments are the same after every washout.
- The plane of pressure, in kPa, balances that force and both moments, whether the force is downward, zero or upward.
- It fails exactly when a corner has negative pressure, and otherwise overloads exactly when one is above its limit. If it passes, no point between the corners is below 0 or above the limit.
- The least and greatest pressures are those of the corners. A failure or an overload names the worst corner, along with any that tie with it, and no other.
- If its force is downward, it fails exactly when a load at its resultant does, and names the same corners.

**Proved of the report:**
- It has a block for full support and for each washout, and each block has every load and then every combination, in order.
- A load's line says "passes" or "FAILS" as its verdict does, and a combination's may say "OVERLOADS" too. Both say "FAILS" if no ground is left.
- Each result's row contains its exact value, with x before y, unless you ask for `--rounded`. That covers the area, center, second moments, kern, pressures and worst corners, and a combination's force, resultant and limit. The decimals are only tested, and they're all that `--rounded` shows.
- The last line gives the number of checks and of failures, and of overloads if any combination has a limit. The exit code is 1 if any failed or overloaded and 0 if none did, unless the output was lost, which gives 3. Input that's refused gives 2, and no report.

**Checked on every run,** and not proved. The proofs above rest on these, and the program panics, with exit code 101 and no report, if one is false. No known input does that.
- The edges that were found join up, with no loose end.
- The footing has some ground under it before any washout.
- An undercut's rectangle doesn't touch or cross itself.
- The supported area is positive, and so is the determinant of the pressure's equations.
- The convex hull of the corners turns left at each of its own, and has the center inside it.
- A sort left its points in order, and reducing a fraction left no remainder.

**Only tested:**
- Finding the edges that holes and washouts leave, which includes cutting out the right shapes, storing each shape counterclockwise, and refusing holes that stick out or leave nothing.
- That each of the kern's listed corners is a real one, and that they go around it once.
- Reading the file, and which mistake or flaw is named. That includes refusing a statement that goes on after a comment line, and washout names that differ only in capitals. It also includes that no good file is refused for a `*`, a missing limit or a washout that misses.
- Finding the outline's sides from corner to corner.
- That a good undercut is carried out unless its side's length is irrational, and that it joins the washout of its name.
- Which statements add up to an action, which actions and factors to a combination, and which limit it gets. Each single conversion, sum and product in that is proved exact.
- Rounding, and putting fractions in lowest terms. Telling whether two points are the same relies on lowest terms too.
- That the rows show their labels, keep their order and hold nothing more, such as a stray sign or digit.
- The position that a load's line shows.

test/reference.py compares the whole report, byte for byte, with an independent model's on 300 random footings. Each has several loads, many on or just past the kern's edge, and up to three washouts, with its numbers written in every form that the input allows. A name that takes no ground has to be refused. Each footing is also run with seven combinations, whose forces are downward, zero or upward, and many of whose limits are at or just beside the greatest pressure. Another 300 footings, most of them turned at an angle, get twelve undercuts each, which have to be carried out or refused as the model says. The tests in src/ add textbook shapes and generated ones.

## Speed

There's no limit on sizes. Each support takes a time that grows with the square of the number of corners, and faster if many slanting sides cross, since the fractions then get very long. A round footing with one washout took about a second with 2,000 corners, and 45 seconds with 15,000. With 600 corners, 200 separate washouts took 9 seconds. An undercut takes about as long as a washout of its rectangle. A million loads on 36 corners took 18 seconds and 360 MB. A million combinations take about two and a half times as long as that many loads, and 1.1 GB.

## Working on it

A change has to pass `stet prove --thorough`, and then `stet test --thorough --scripts`. NOTES.md lists the rules that it has to keep.

Start at `parse` in src/input.stet, which reads a file and decides which mistake is reported. To add a statement, start at `Draft.add` in src/draft.stet. src/report.stet runs the checks and words their results. Each rule's tests are in the .tests file for its subject, such as src/names.tests or src/limits.tests.
