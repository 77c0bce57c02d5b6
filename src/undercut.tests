import server/scenarios { CommandResult }
import ./helpers { Sketch, number, points, shape }
import ./region { Region }
import ./input { complaint, complaint_of, design_of, square }
import ./main { pad, pad_exact, pad_rounded, refusal, run_tool }

// --- An undercut's rectangle

fn cut_under(outline: Str, ends: Str, depth: Str) -> Polygon {
  [one, other] = points(ends) else panic("not two points")
  (first, second) = each((one, other), (other, one))
  Undercut { one: first, other: second, depth: number(depth) }.rectangle(
    shape(outline).whole_sides()
  )
}

test "it reaches in under each side, whichever way round the outline goes" {
  outline = each("0,0 6,0 6,4 0,4", "6,4 6,1 6,0 3,0 0,0 0,2 0,4")
  (ends, corners) = each(
    ("1,0 5,0", "1,0 5,0 5,0.5 1,0.5"),
    ("6,0 6,4", "6,0 6,4 5.5,4 5.5,0"),
    ("6,4 1/3,4", "6,4 1/3,4 1/3,3.5 6,3.5"),
    ("0,2 0,3", "0,2 0,3 0.5,3 0.5,2"),
  )
  expect cut_under(outline, ends, "0.5") == shape(corners)
}

test "its depth is square to a slanting side, and may go right through" {
  expect cut_under("0,0 4,0 0,3", "4,0 0,3", "10") == shape("4,0 0,3 -6,-5 -2,-8")
  expect cut_under("0,0 12,5 0,5", "1,5/12 6,2.5", "1")
    == shape("1,5/12 6,2.5 73/13,89/26 8/13,209/156")
}

// The sides at y = 4 are in line, and the footing's center is in the notch between them.
const notched = "0,0 6,0 6,4 5,4 5,1 1,1 1,4 0,4"

test "in a notch it reaches under the footing, and not toward the center" {
  expect cut_under(notched, "1,1 1,4", "1/2") == shape("1,1 1,4 0.5,4 0.5,1")
  expect cut_under(notched, "2,1 4,1", "1/2") == shape("2,1 4,1 4,0.5 2,0.5")
}

test "both points have to be on one side" {
  ends = each("0,0 6,4", "0,1 1,0", "0,4 6,4", "1,4 5,4", "0,1 5,1", "0,0 6.001,0", "1,0 2,0.001")
  expect cut_under(notched, ends, "1") fails :off_side
}

test "the points have to differ" {
  expect cut_under(notched, "1,0 2/2,0.0", "1") fails :same_points
}

test "corners that would be irrational are never rounded" {
  (outline, ends) = each(
    ("0,0 4,0 0,4", "4,0 0,4"),
    ("0,0 4,0 0,3.000000000000000000001", "4,0 0,3.000000000000000000001"),
    ("0,0 100000000000000000000,1 0,1", "0,0 100000000000000000000,1"),
  )
  expect cut_under(outline, ends, "1") fails :inexact
}

// One that went outward would let every load pass as if nothing had been washed away.
test "an undercut always takes ground, and no level or upright side refuses one" (sketch: Sketch) {
  outline = sketch.polygon() else return
  for edge in outline.edges() {
    undercut = Undercut { one: edge.from, other: edge.to, depth: number("1/1000") }
    rectangle = undercut.rectangle(outline.whole_sides()) catch :inexact {
      expect not edge.line().a.is_zero() and not edge.line().b.is_zero()
      continue
    }

    expect Region.difference([outline], [rectangle]).corners()
      != Region.difference([outline], []).corners()
  }
}

// --- Reading an undercut

test "an undercut is read as a washout of its rectangle, before or after the outline" {
  (first, last) = each((square, ""), ("", square))
  others = "washout b 0,0 1,0 0,1\nwashout a 0,0 2,0 0,2\n"
  design = design_of("{first}undercut a 6,1\n6,5 1.5\n{others}undercut b 0,6 6,6 7\n{last}")
  expect design.washouts.keys() == ["a", "b"]
  expect design.washouts["a"].portions == [shape("0,0 2,0 0,2"), shape("6,1 6,5 4.5,5 4.5,1")]
  expect design.washouts["b"].portions == [shape("0,0 1,0 0,1"), shape("0,6 6,6 6,-1 0,-1")]
}

const off_side = "the undercut's points aren't both on one side of the outline"

test "an undercut that can't be carried out is refused, before or after the outline" {
  form = "an undercut has a name, two positions x,y and a depth"
  (operands, message) = each(
    ("", "an undercut needs a name first, with no comma in it"),
    ("0,0 6,0 1", "an undercut needs a name first, with no comma in it"),
    ("a 0,0", form),
    ("a 0,0 6,0", form),
    ("a 0,0 6,0 1 2", form),
    ("a 0,0 1", `expected a point such as 1200,-350.5, but found "1"`),
    ("a 0,0 6,0 6,6 1", `expected a number such as 1200 or -12.5, but found "6,6"`),
    ("a 0,0 6,0 1 mm", `expected a number such as 1200 or -12.5, but found "mm"`),
    ("a 0,0 6,0 0.0", `expected a depth above 0, but found "0.0"`),
    ("a 0,0 6,0 -1/2", `expected a depth above 0, but found "-1/2"`),
    ("a 1,0 1.0,0 1", "the undercut's two points are the same"),
    ("a 5,0 6,1 1", off_side),
    ("a 1,1 2,1 1", off_side),
  )
  footing = square + "hole 1,1 2,1 1,2\n"
  expect complaint("{footing}undercut {operands}") == "line 3: {message}"
  expect complaint("undercut {operands}\n{footing}") == "line 1: {message}"
}

expect complaint("outline 0,0 6,0 0,6\nundercut a 6,0 0,6 1")
  .starts_with("line 2: this side's length isn't a fraction")

expect complaint_of("undercut a\n0,0 6,0\n0") == `line 4: expected a depth above 0, but found "0"`
expect complaint_of("undercut a\n0,0 6,6\n1") == "line 2: {off_side}"
expect complaint_of("hole 2,0 4,0 3,1\nundercut a 0,0 6,0 1") == "accepted"

test "an undercut's place is judged once the outline has been read" {
  stray = "undercut a 0,0 6,6 1\n"
  expect complaint(stray) == "there's no outline"
  expect complaint("{stray}laod a 1,1\n{square}").starts_with("line 2: ")
  expect complaint("{stray}{square}laod a 1,1") == "line 1: {off_side}"
}

test "an undercut that can't be carried out is refused, with its line" with scenarios {
  (statements, message) = each(
    (
      "load dead 3000,2000\nundercut scour 0,0 6000,4000 500\n",
      "line 3: the undercut's points aren't both on one side of the outline",
    ),
    (
      "undercut scour 6000,0 6000,4000 0\nload dead 3000,2000\n",
      `line 2: expected a depth above 0, but found "0"`,
    ),
  )
  expect run_tool("-", pad + statements) == refusal(message)
}

// --- Undercuts in the report

test "an undercut washes away the strip under a side" with scenarios {
  design = """
    outline 0,0 6000,0 6000,4000 0,4000
    load dead 3000,2000
    load wind 3800,2000
    undercut scour 6000,0 6000,4000 500

    """
  expected = """
    {pad_rounded}
      load dead at (3000, 2000) passes
        least pressure  1
      load wind at (3800, 2000) passes
        least pressure  0.200

    Washout scour
      area (mm^2)       22000000
      center (mm)       (2750, 2000)
      Ixx (mm^4)        29333333333333.333
      Iyy (mm^4)        55458333333333.333
      Ixy (mm^4)        0
      kern (mm)         (1833.333, 2000)
                        (2750, 1333.333)
                        (3666.667, 2000)
                        (2750, 2666.667)
      load dead at (3000, 2000) passes
        least pressure  0.727
      load wind at (3800, 2000) FAILS
        least pressure  -0.145
        lifts most at   (0, 0)
                        (0, 4000)

    4 load checks, 1 failed

    """
  expect run_tool("--rounded -", design) == CommandResult { exit_code: 1, stdout: expected }
}

test "an undercut may come first, and span a point that's listed along its side" with scenarios {
  design = """
    undercut bank 4000,0 2000,0 1000
    outline 0,4000 6000,4000 6000,0 3000,0 0,0
    load dead 3000,2000

    """
  expected = """
    {pad_exact}
      load dead at (3000, 2000) passes
        least pressure  1

    Washout bank
      area (mm^2)       22000000
      center (mm)       (3000, 23500/11) ~ (3000, 2136.364)
      Ixx (mm^4)        888500000000000/33 ~ 26924242424242.424
      Iyy (mm^4)        214000000000000/3 ~ 71333333333333.333
      Ixy (mm^4)        0
      kern (mm)         (190000/99, 23500/11) ~ (1919.192, 2136.364)
                        (3000, 182000/123) ~ (3000, 1479.675)
                        (404000/99, 23500/11) ~ (4080.808, 2136.364)
                        (3000, 382000/141) ~ (3000, 2709.220)
      load dead at (3000, 2000) passes
        least pressure  1408/1777 ~ 0.792

    2 load checks, 0 failed

    """
  expect run_tool("-", design) == CommandResult { exit_code: 0, stdout: expected }
}

test "undercuts and washouts of one name wash away together" with scenarios {
  design = """
    outline 0,0 6000,0 6000,4000 0,4000
    hole 5000,1500 5800,1500 5800,2500 5000,2500
    weight D 25
    force D 2400 3000,2000
    force L 600 3000,2000
    combination 1.2D+1.6L 1.2*D 1.6*L
    bearing 300
    undercut flood 6000,4000 6000,0 500
    undercut flood 0,0 6000,0 250
    washout flood 5000,-100 6100,-100 6100,1000

    """
  expected = """
    Full support
      area (mm^2)       23200000
      center (mm)       (2917.241, 2000)
      Ixx (mm^4)        31933333333333.333
      Iyy (mm^4)        67190436781609.195
      Ixy (mm^4)        0
      kern (mm)         (1977.778, 2000)
                        (2917.241, 1311.782)
                        (3910.008, 2000)
                        (2917.241, 2688.218)
      combination 1.2D+1.6L passes
        force (kN)      4536
        resultant (mm)  (2987.302, 2000)
        least (kPa)     181.719
        greatest (kPa)  210.098
        allowed (kPa)   300

    Washout flood
      area (mm^2)       20113750
      center (mm)       (2686.343, 2129.128)
      Ixx (mm^4)        24082616354606.871
      Iyy (mm^4)        48693239820364.127
      Ixy (mm^4)        216962839329.827
      kern (mm)         (1825.935, 2125.294)
                        (2680.578, 1489.148)
                        (3587.529, 2133.144)
                        (2692.084, 2766.296)
                        (2155.808, 2390.319)
      combination 1.2D+1.6L OVERLOADS
        force (kN)      4536
        resultant (mm)  (2987.302, 2000)
        least (kPa)     103.933
        greatest (kPa)  347.202
        allowed (kPa)   300
        greatest at     (5500, 400)

    2 load checks, 0 failed, 1 overloaded

    """
  expect run_tool("--rounded -", design) == CommandResult { exit_code: 1, stdout: expected }
  expect run_tool("--rounded -", design.replace("1.2D+1.6L", "1.2*D+1.6*L"))
    == refusal(`line 6: expected a combination's name, with no * in it, but found "1.2*D+1.6*L"`)
}

test "an undercut's depth is square to a slanting side" with scenarios {
  design = """
    outline 0,0 6000,0 7500,2000 6000,4000 0,4000
    load dead 3400,2000
    undercut nose 6000,0 7500,2000 500

    """
  expected = """
    Full support
      area (mm^2)       27000000
      center (mm)       (3388.889, 2000)
      Ixx (mm^4)        34000000000000
      Iyy (mm^4)        105041666666666.667
      Ixy (mm^4)        0
      kern (mm)         (2442.568, 1770.270)
                        (3388.889, 1370.370)
                        (4536.885, 2000)
                        (3388.889, 2629.630)
                        (2442.568, 2229.730)
      load dead at (3400, 2000) passes
        least pressure  0.990

    Washout nose
      area (mm^2)       25750000
      center (mm)       (3235.437, 2041.262)
      Ixx (mm^4)        32626992313915.858
      Iyy (mm^4)        91693497168284.790
      Ixy (mm^4)        3221723300970.874
      kern (mm)         (2372.168, 1787.244)
                        (3171.561, 1394.382)
                        (4336.034, 2079.932)
                        (3296.730, 2661.990)
                        (2428.297, 2233.366)
      load dead at (3400, 2000) passes
        least pressure  0.773

    2 load checks, 0 failed

    """
  expect run_tool("--rounded -", design) == CommandResult { exit_code: 0, stdout: expected }
}

test "an undercut may start at an inner corner, or reach right through" with scenarios {
  design = """
    outline 0,0 6000,0 6000,2000 2000,2000 2000,4000 0,4000
    load dead 2500,1500
    undercut inner 2000,2000 6000,2000 1000/2
    undercut all 0,0 0,4000 7000

    """
  expected = """
    Full support
      area (mm^2)       16000000
      center (mm)       (2500, 1500)
      Ixx (mm^4)        17333333333333.333
      Iyy (mm^4)        49333333333333.333
      Ixy (mm^4)        -12000000000000
      kern (mm)         (1619.048, 1714.286)
                        (2148.148, 1185.185)
                        (2800, 1066.667)
                        (3733.333, 1200)
                        (2000, 2222.222)
      load dead at (2500, 1500) passes
        least pressure  1

    Washout inner
      area (mm^2)       14000000
      center (mm)       (2285.714, 1464.286)
      Ixx (mm^4)        17148809523809.524
      Iyy (mm^4)        41523809523809.524
      Ixy (mm^4)        -12857142857142.857
      kern (mm)         (1487.179, 1711.538)
                        (1888.889, 1188.131)
                        (2647.887, 981.221)
                        (3583.333, 1062.500)
                        (1658.537, 2300.813)
      load dead at (2500, 1500) passes
        least pressure  0.599

    Washout all
      no ground is left under the footing
      load dead at (2500, 1500) FAILS

    3 load checks, 1 failed

    """
  expect run_tool("--rounded -", design) == CommandResult { exit_code: 1, stdout: expected }
}
