// What a washout leaves, and the rule that it has to take some ground.
import server/scenarios { CommandResult }
import ./helpers { Step }
import ./input { bad_statements, complaint, complaint_of, late_mistakes, square }
import ./main { pad, pad_rounded, rectangle, refusal, run_tool }

// --- Washouts in the report

test "the check is repeated for each washout" with scenarios {
  design = rectangle + "load dead 3,2\nwashout west 0,0 2,0 2,4 0,4\nwashout all 0,0 20,0 0,20"
  expected = """
    Full support
      area (mm^2)       24
      center (mm)       (3, 2)
      Ixx (mm^4)        32
      Iyy (mm^4)        72
      Ixy (mm^4)        0
      kern (mm)         (2, 2)
                        (3, 4/3) ~ (3, 1.333)
                        (4, 2)
                        (3, 8/3) ~ (3, 2.667)
      load dead at (3, 2) passes
        least pressure  1

    Washout west
      area (mm^2)       16
      center (mm)       (4, 2)
      Ixx (mm^4)        64/3 ~ 21.333
      Iyy (mm^4)        64/3 ~ 21.333
      Ixy (mm^4)        0
      kern (mm)         (10/3, 2) ~ (3.333, 2)
                        (4, 4/3) ~ (4, 1.333)
                        (14/3, 2) ~ (4.667, 2)
                        (4, 8/3) ~ (4, 2.667)
      load dead at (3, 2) FAILS
        least pressure  -1/2 ~ -0.500
        lifts most at   (6, 0)
                        (6, 4)

    Washout all
      no ground is left under the footing
      load dead at (3, 2) FAILS

    3 load checks, 2 failed

    """
  expect run_tool("-", design) == CommandResult { exit_code: 1, stdout: expected }
}

test "a channel that cuts the support in two can widen the kern" with scenarios {
  design = """
    outline 0,0 6000,0 6000,4000 0,4000
    load edge 4000,2000
    load past 4000.001,2000
    load far 4500,2000
    washout channel 2000,-100 4000,-100 4000,4100 2000,4100

    """
  expected = """
    {pad_rounded}
      load edge at (4000, 2000) passes
        least pressure  0
      load past at (4000.001, 2000) FAILS
        least pressure  -0.000
        lifts most at   (0, 0)
                        (0, 4000)
      load far at (4500, 2000) FAILS
        least pressure  -0.500
        lifts most at   (0, 0)
                        (0, 4000)

    Washout channel
      area (mm^2)       16000000
      center (mm)       (3000, 2000)
      Ixx (mm^4)        21333333333333.333
      Iyy (mm^4)        69333333333333.333
      Ixy (mm^4)        0
      kern (mm)         (1555.556, 2000)
                        (3000, 1333.333)
                        (4444.444, 2000)
                        (3000, 2666.667)
      load edge at (4000, 2000) passes
        least pressure  0.308
      load past at (4000.001, 2000) passes
        least pressure  0.308
      load far at (4500, 2000) FAILS
        least pressure  -0.038
        lifts most at   (0, 0)
                        (0, 4000)

    6 load checks, 3 failed

    """
  expect run_tool("--rounded -", design) == CommandResult { exit_code: 1, stdout: expected }
}

// --- Washouts that take no ground

fn takes_nothing(line: Int, name: Str) -> Text {
  "line {line}: the washout {name} takes no ground from under the footing"
}

// The two corners are on a grid of 6 by 6.
data Patch { xs: (Step, Step), ys: (Step, Step), is_flood: Bool }

fn Patch.covers(self, x: Int, y: Int) -> Bool {
  (@xs.0 <= x) != (@xs.1 <= x) and (@ys.0 <= y) != (@ys.1 <= y)
}

fn Patch.name(self) -> Str {
  if @is_flood { "flood" } else { "ice" }
}

test "a name is refused, on its first line, just if none of its pieces covers any ground" (
  drawn: [Patch?; 4],
) {
  // The outline is an L, and the hole fills the square at its corner.
  var text = "outline 1,1 5,1 5,2 2,2 2,5 1,5\nhole 1,1 2,1 2,2 1,2\n"
  ground = [(2, 1), (3, 1), (4, 1), (1, 2), (1, 3), (1, 4)]
  patches = drawn
    .filter_map(patch => patch)
    .filter(patch => patch.xs.0 != patch.xs.1 and patch.ys.0 != patch.ys.1)
  for patch in patches {
    ((left, right), (low, high)) = (patch.xs, patch.ys)
    text += "washout {patch.name()}\n{left},{low} {right},{low} {right},{high} {left},{high}\n"
  }

  missing = patches.find_where(patch => not patches.any(piece => {
    piece.is_flood == patch.is_flood and ground.any(((x, y)) => piece.covers(x, y))
  }))

  expect complaint(text)
    == if missing is some(at) { takes_nothing(3 + 2 * at, patches[at].name()) } else { "accepted" }
}

test "an undercut that's all in a hole takes no ground, and a sliver is enough" {
  hole = "hole 1,0 5,0 5,2 1,2\n"
  (undercut, beside) = ("undercut a 1,0 5,0 2\n", "washout a 6,6 7,6 6,7\n")
  pieces = each(undercut, undercut + beside, beside + undercut)
  expect complaint_of(hole + pieces) == takes_nothing(3, "a")
  expect complaint(pieces + hole + square) == takes_nothing(1, "a")
  expect complaint_of("{hole}{pieces}undercut a 1,0 5,0 2.000000000000000000001") == "accepted"
}

test "a washout that takes no ground is reported only if there's no other mistake" {
  mistakes = bad_statements + late_mistakes + [
    "hole 0,0 6,0 6,6 0,6",
    "bearing 1",
    "weight a 1\ncombination b 1*a\ncombination c 1*a\nbearing b 1",
  ]
  other = mistakes[each(0..mistakes.size)]
  far = "washout far 7,7 8,7 7,8\n"
  expect complaint_of(far + other) == complaint_of("\n{other}")
  expect complaint(far) == "there's no outline"
}

test "a washout that misses the footing doesn't pass for a check" with scenarios {
  statements = "load a 3900,2000\nwashout s 55000,0 6000,0 6000,4000 55000,4000\n"
  in_a_hole =
    "washout s 1100,1100 1900,1100 1900,1900\nhole 1000,1000 2000,1000 2000,2000 1000,2000\n"
  more = each("", in_a_hole)
  expect run_tool("--rounded -", pad + statements + more)
    == refusal("line 3: the washout s takes no ground from under the footing")
}

test "one piece of a washout may miss, and an accent keeps two names apart" with scenarios {
  design = """
    outline 0,0 6000,0 6000,4000 0,4000
    force D 3000 3000,2000
    force L 600 3000,2000
    combination D+L 1*D 1*L
    combination 1.2D+1.6L 1.2*D 1.6*L
    bearing D+L 200
    bearing 1.2D+1.6L 300
    washout érosion 7000,0 8000,0 8000,4000
    undercut érosion 6000,0 6000,4000 500
    undercut EROSION 0,0 6000,0 100

    """
  expected = """
    {pad_rounded}
      combination D+L passes
        force (kN)      3600
        resultant (mm)  (3000, 2000)
        least (kPa)     150
        greatest (kPa)  150
        allowed (kPa)   200
      combination 1.2D+1.6L passes
        force (kN)      4560
        resultant (mm)  (3000, 2000)
        least (kPa)     190
        greatest (kPa)  190
        allowed (kPa)   300

    Washout érosion
      area (mm^2)       22000000
      center (mm)       (2750, 2000)
      Ixx (mm^4)        29333333333333.333
      Iyy (mm^4)        55458333333333.333
      Ixy (mm^4)        0
      kern (mm)         (1833.333, 2000)
                        (2750, 1333.333)
                        (3666.667, 2000)
                        (2750, 2666.667)
      combination D+L OVERLOADS
        force (kN)      3600
        resultant (mm)  (3000, 2000)
        least (kPa)     119.008
        greatest (kPa)  208.264
        allowed (kPa)   200
        greatest at     (5500, 0)
                        (5500, 4000)
      combination 1.2D+1.6L passes
        force (kN)      4560
        resultant (mm)  (3000, 2000)
        least (kPa)     150.744
        greatest (kPa)  263.802
        allowed (kPa)   300

    Washout EROSION
      area (mm^2)       23400000
      center (mm)       (3000, 2050)
      Ixx (mm^4)        29659500000000
      Iyy (mm^4)        70200000000000
      Ixy (mm^4)        0
      kern (mm)         (2000, 2050)
                        (3000, 1400)
                        (4000, 2050)
                        (3000, 2700)
      combination D+L passes
        force (kN)      3600
        resultant (mm)  (3000, 2000)
        least (kPa)     142.012
        greatest (kPa)  165.680
        allowed (kPa)   200
      combination 1.2D+1.6L passes
        force (kN)      4560
        resultant (mm)  (3000, 2000)
        least (kPa)     179.882
        greatest (kPa)  209.862
        allowed (kPa)   300

    6 load checks, 0 failed, 1 overloaded

    """
  expect run_tool("--rounded -", design) == CommandResult { exit_code: 1, stdout: expected }
}
