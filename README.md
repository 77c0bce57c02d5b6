# Where a Footing Lifts

Computes the exact area, center, second moments and kern of an irregular footing, and checks whether each load would lift a corner. It then repeats all of that with portions of the ground washed away. Pressure is assumed to vary as a flat plane.

Build it with `stet build`, which writes tmp/main.

    tmp/main examples/pier.txt              # exact fractions, with decimals beside them
    tmp/main --rounded examples/pier.txt    # decimals only
    tmp/main - < examples/pier.txt

It exits with 0 if every load passes, 1 if any fails, 2 if the input is wrong, and 3 if the report couldn't be written.

## The input

    # A pier's footing, with a pointed nose upstream and a shaft for a drain.
    outline 0,0 6000,0 8000,2000 6000,4000 0,4000
    hole 1000,1500 2000,1500 2000,2500 1000,2500

    load dead 3600,2000
    load wind 4300,1850

    # The river undercuts one side of the nose.
    washout scour 5000,0 9000,0 9000,4000

- A position is `x,y` in millimeters, with no spaces or thousands separators. A number may be whole, a decimal or a fraction: `1200`, `-12.5`, `4000/3`.
- There's one outline, and any number of holes, loads and washouts. A shape lists its corners in order, either way round, and may go on over several lines.
- A load is where the resultant of all the downward forces stands, the footing's own weight included.
- A washout may reach outside the footing, overlap a hole or cut the support in two. Each is checked by itself, but those with the same name wash away together.

## The report

There's a block for full support, and one for each washout. With `--rounded`, the example's ends like this:

    Washout scour
      area (mm^2)       24750000
      center (mm)       (3324.916, 2079.125)
      Ixx (mm^4)        31751297699214.366
      Iyy (mm^4)        91314218574635.241
      Ixy (mm^4)        5509539842873.176
      kern (mm)         (2401.457, 2361.547)
                        (2473.718, 1751.557)
                        (3209.027, 1411.262)
                        (4434.557, 2146.076)
                        (3431.984, 2696.154)
      load dead at (3600, 2000) passes
        least pressure  0.592
      load wind at (4300, 1850) FAILS
        least pressure  -0.360
        lifts most at   (0, 4000)

    4 load checks, 1 failed

Ixx, Iyy and Ixy are the integrals of y², x² and xy, measured from the center. The kern's corners are listed counterclockwise. The least pressure is a multiple of the average over the ground that's left, so 1 is even, and below 0 lifts.

## What's proved, and what's tested

Proved, given the corners and the integrals that were found for the supported area:
- The plane of pressure balances the load, in force and in both moments.
- A load passes exactly when none of those corners has negative pressure.
- A failure names the corner with the least pressure, along with any that tie with it, and no other.

It's also proved that a shape with distinct corners, if it's accepted, is stored the same whichever is listed first. Everything is computed from that stored form.

Only tested:
- Finding what holes and washouts leave, and its corners, area, center, second moments and kern. These are compared exactly with textbook shapes, and with an independent model on 300 random footings (test/reference.py).
- That a load passes exactly when it's in the kern, and that the corners' direction doesn't matter.
- Reading the file, refusing bad shapes, printing the report and choosing the exit code.

Each time a fraction is reduced, the program checks that the division left no remainder.

## Speed

There's no limit on sizes. The time grows with the square of the number of corners. A round footing with one washout took half a second with 2,000 corners, and 45 seconds with 15,000. A million loads on 36 corners took 12 seconds and 360 MB.
