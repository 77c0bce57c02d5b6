// These tests run the real main on a simulated machine.
import server/scenarios { CommandResult, run_command }

const rectangle = "outline 0,0 6,0 6,4 0,4\n"
pub const pad = "outline 0,0 6000,0 6000,4000 0,4000\n"

pub const pad_rounded = """
  Full support
    area (mm^2)       24000000
    center (mm)       (3000, 2000)
    Ixx (mm^4)        32000000000000
    Iyy (mm^4)        72000000000000
    Ixy (mm^4)        0
    kern (mm)         (2000, 2000)
                      (3000, 1333.333)
                      (4000, 2000)
                      (3000, 2666.667)
  """

pub const pad_exact = pad_rounded
  .replace("(3000, 1333.333)", "(3000, 4000/3) ~ (3000, 1333.333)")
  .replace("(3000, 2666.667)", "(3000, 8000/3) ~ (3000, 2666.667)")

pub fn run_tool(arguments: Str, input: Str = "", files: [(Str, [u8])] = []) -> CommandResult {
  var outcome = CommandResult {}
  scenarios.run(main, autostart: false, files: files, () => {
    outcome = run_command(arguments, input: input)
  })

  outcome
}

fn run_on_file(contents: Str) -> CommandResult {
  run_tool("design.txt", files: [("design.txt", contents)])
}

pub fn refusal(message: Str) -> CommandResult {
  CommandResult { exit_code: 2, stderr: "footing: {message}\n" }
}

test "the check is repeated for each washout" with scenarios {
  design = rectangle + "load dead 3,2\nwashout west 0,0 2,0 2,4 0,4\nwashout all 0,0 20,0 0,20"
  expected = """
    Full support
      area (mm^2)       24
      center (mm)       (3, 2)
      Ixx (mm^4)        32
      Iyy (mm^4)        72
      Ixy (mm^4)        0
      kern (mm)         (2, 2)
                        (3, 4/3) ~ (3, 1.333)
                        (4, 2)
                        (3, 8/3) ~ (3, 2.667)
      load dead at (3, 2) passes
        least pressure  1

    Washout west
      area (mm^2)       16
      center (mm)       (4, 2)
      Ixx (mm^4)        64/3 ~ 21.333
      Iyy (mm^4)        64/3 ~ 21.333
      Ixy (mm^4)        0
      kern (mm)         (10/3, 2) ~ (3.333, 2)
                        (4, 4/3) ~ (4, 1.333)
                        (14/3, 2) ~ (4.667, 2)
                        (4, 8/3) ~ (4, 2.667)
      load dead at (3, 2) FAILS
        least pressure  -1/2 ~ -0.500
        lifts most at   (6, 0)
                        (6, 4)

    Washout all
      no ground is left under the footing
      load dead at (3, 2) FAILS

    3 load checks, 2 failed

    """
  expect run_tool("-", design) == CommandResult { exit_code: 1, stdout: expected }
}

test "it exits with 0 if no load fails" with scenarios {
  passing = run_on_file(rectangle + "load dead 3,2\n")
  expect passing.exit_code == 0 and passing.stdout.ends_with("\n1 load check, 0 failed\n")
  unloaded = run_tool("-", rectangle)
  expect unloaded.exit_code == 0 and unloaded.stdout.ends_with("\n0 load checks, 0 failed\n")
}

test "one failure anywhere is enough to exit with 1" with scenarios {
  harmless = "washout chip 0,0 0.1,0 0,0.1\n"
  harmful = "washout west 0,0 2,0 2,4 0,4\n"
  loads = each("load a 3,2\nload b 3.5,2\n", "load b 3.5,2\nload a 3,2\n")
  washouts = each(harmless + harmful, harmful + harmless)
  run = run_tool("-", rectangle + loads + washouts)
  expect run.exit_code == 1 and run.stdout.ends_with("\n6 load checks, 1 failed\n")
  expect run.stdout.count("FAILS") == 1 and run.stdout.count("passes") == 5
}

test "the report is the same from another corner, and with Windows line endings" with scenarios {
  relisted = "outline 6,4 6,0 0,0 0,4\r\nload dead 3,2\r\n"
  expect run_tool("-", relisted) == run_on_file(rectangle + "load dead 3,2\n")
}

test "--rounded leaves out the fractions, and hides no failure" with scenarios {
  run = run_tool("--rounded -", rectangle + "load edge 4.000001,2")
  expect run.exit_code == 1 and not run.stdout.has('/')
  expect run.stdout.contains("load edge at (4.000, 2) FAILS\n    least pressure  -0.000\n")
}

test "bad input exits with 2, and prints no report" with scenarios {
  expect run_tool("x")
    == CommandResult { exit_code: 2, stderr: "footing: \"x\": no such file or folder\n" }
  expect run_tool("-", "outline 0,0 2,2 2,0 0,2") == CommandResult {
    exit_code: 2,
    stderr: "footing: line 1: the outline crosses itself at (1, 1)\n",
  }

  expect run_tool("").exit_code == 2
}

// A thorough run also damages this input, which has every part of the format.
test "the README's example gives the verdicts that it shows" with scenarios {
  pier = """
    outline 0,0 6000,0 8000,2000  # a pointed nose
      6000.0,4000 0,8000/2 0,0
    hole 1000,1500 2000,1500 2000,2500 1000,2500
    load dead 3600,2000
    load wind 4300,1850
    washout scour 5000,0 9000,0 9000,4000
    """
  ending = """
      load dead at (3600, 2000) passes
        least pressure  0.592
      load wind at (4300, 1850) FAILS
        least pressure  -0.360
        lifts most at   (0, 4000)

    4 load checks, 1 failed

    """
  run = run_tool("--rounded -", pier)
  expect run.exit_code == 1 and run.stdout.ends_with(ending)
}

test "a washout that misses the footing doesn't pass for a check" with scenarios {
  statements = "load a 3900,2000\nwashout s 55000,0 6000,0 6000,4000 55000,4000\n"
  in_a_hole =
    "washout s 1100,1100 1900,1100 1900,1900\nhole 1000,1000 2000,1000 2000,2000 1000,2000\n"
  more = each("", in_a_hole)
  expect run_tool("--rounded -", pad + statements + more)
    == refusal("line 3: the washout s takes no ground from under the footing")
}

test "a mistyped term is blamed, and not the actions that it leaves unused" with scenarios {
  statements = "force dead 3600 3000,2000\nmoment wind 3000,0\ncombination storm 1*dead+1.5*wind\n"
  expect run_tool("--rounded -", pad + statements)
    == refusal("line 4: there's no force, moment or weight named dead+1.5*wind")
}

test "the README's worked pier gives the pressures that it shows" with scenarios {
  pier = """
    # A pier on a pad of 6 m by 4 m.
    outline 0,0 6000,0 6000,4000 0,4000

    weight dead 25               # a meter of concrete: 600 kN in all
    force dead 3000 3000,2000    # the column and the deck
    moment wind 1200,0           # presses down the side at x = 6000

    combination service 1*dead
    combination storm 1*dead 1.5*wind
    combination reversed 0.9*dead -1.5*wind

    bearing 200
    bearing storm 250

    washout scour 5500,0 6000,0 6000,4000 5500,4000

    """
  on_full_support = """
      combination service passes
        force (kN)      3600
        resultant (mm)  (3000, 2000)
        least (kPa)     150
        greatest (kPa)  150
        allowed (kPa)   200
      combination storm passes
        force (kN)      3600
        resultant (mm)  (3500, 2000)
        least (kPa)     75
        greatest (kPa)  225
        allowed (kPa)   250
      combination reversed OVERLOADS
        force (kN)      3240
        resultant (mm)  (2444.444, 2000)
        least (kPa)     60
        greatest (kPa)  210
        allowed (kPa)   200
        greatest at     (0, 0)
                        (0, 4000)

    """
  run = run_tool("--rounded -", pier)
  expect run.exit_code == 1 and run.stdout.contains(on_full_support)
  expect run.stdout.ends_with("\n6 load checks, 0 failed, 3 overloaded\n")
}

test "one piece of a washout may miss, and an accent keeps two names apart" with scenarios {
  design = """
    outline 0,0 6000,0 6000,4000 0,4000
    force D 3000 3000,2000
    force L 600 3000,2000
    combination D+L 1*D 1*L
    combination 1.2D+1.6L 1.2*D 1.6*L
    bearing D+L 200
    bearing 1.2D+1.6L 300
    washout érosion 7000,0 8000,0 8000,4000
    undercut érosion 6000,0 6000,4000 500
    undercut EROSION 0,0 6000,0 100

    """
  expected = """
    {pad_rounded}
      combination D+L passes
        force (kN)      3600
        resultant (mm)  (3000, 2000)
        least (kPa)     150
        greatest (kPa)  150
        allowed (kPa)   200
      combination 1.2D+1.6L passes
        force (kN)      4560
        resultant (mm)  (3000, 2000)
        least (kPa)     190
        greatest (kPa)  190
        allowed (kPa)   300

    Washout érosion
      area (mm^2)       22000000
      center (mm)       (2750, 2000)
      Ixx (mm^4)        29333333333333.333
      Iyy (mm^4)        55458333333333.333
      Ixy (mm^4)        0
      kern (mm)         (1833.333, 2000)
                        (2750, 1333.333)
                        (3666.667, 2000)
                        (2750, 2666.667)
      combination D+L OVERLOADS
        force (kN)      3600
        resultant (mm)  (3000, 2000)
        least (kPa)     119.008
        greatest (kPa)  208.264
        allowed (kPa)   200
        greatest at     (5500, 0)
                        (5500, 4000)
      combination 1.2D+1.6L passes
        force (kN)      4560
        resultant (mm)  (3000, 2000)
        least (kPa)     150.744
        greatest (kPa)  263.802
        allowed (kPa)   300

    Washout EROSION
      area (mm^2)       23400000
      center (mm)       (3000, 2050)
      Ixx (mm^4)        29659500000000
      Iyy (mm^4)        70200000000000
      Ixy (mm^4)        0
      kern (mm)         (2000, 2050)
                        (3000, 1400)
                        (4000, 2050)
                        (3000, 2700)
      combination D+L passes
        force (kN)      3600
        resultant (mm)  (3000, 2000)
        least (kPa)     142.012
        greatest (kPa)  165.680
        allowed (kPa)   200
      combination 1.2D+1.6L passes
        force (kN)      4560
        resultant (mm)  (3000, 2000)
        least (kPa)     179.882
        greatest (kPa)  209.862
        allowed (kPa)   300

    6 load checks, 0 failed, 1 overloaded

    """
  expect run_tool("--rounded -", design) == CommandResult { exit_code: 1, stdout: expected }
}

test "a file may begin with a byte order mark, and have no loads" with scenarios {
  expected = """
    Full support
      area (mm^2)       9000000
      center (mm)       (2000, 1000)
      Ixx (mm^4)        4500000000000
      Iyy (mm^4)        18000000000000
      Ixy (mm^4)        -4500000000000
      kern (mm)         (1500, 750)
                        (3000, 750)
                        (1500, 1500)

    0 load checks, 0 failed

    """
  expect run_on_file("\u{feff}outline 0,0 0,3000 6000,0\r\n")
    == CommandResult { exit_code: 0, stdout: expected }
}

test "a channel that cuts the support in two can widen the kern" with scenarios {
  design = """
    outline 0,0 6000,0 6000,4000 0,4000
    load edge 4000,2000
    load past 4000.001,2000
    load far 4500,2000
    washout channel 2000,-100 4000,-100 4000,4100 2000,4100

    """
  expected = """
    {pad_rounded}
      load edge at (4000, 2000) passes
        least pressure  0
      load past at (4000.001, 2000) FAILS
        least pressure  -0.000
        lifts most at   (0, 0)
                        (0, 4000)
      load far at (4500, 2000) FAILS
        least pressure  -0.500
        lifts most at   (0, 0)
                        (0, 4000)

    Washout channel
      area (mm^2)       16000000
      center (mm)       (3000, 2000)
      Ixx (mm^4)        21333333333333.333
      Iyy (mm^4)        69333333333333.333
      Ixy (mm^4)        0
      kern (mm)         (1555.556, 2000)
                        (3000, 1333.333)
                        (4444.444, 2000)
                        (3000, 2666.667)
      load edge at (4000, 2000) passes
        least pressure  0.308
      load past at (4000.001, 2000) passes
        least pressure  0.308
      load far at (4500, 2000) FAILS
        least pressure  -0.038
        lifts most at   (0, 0)
                        (0, 4000)

    6 load checks, 3 failed

    """
  expect run_tool("--rounded -", design) == CommandResult { exit_code: 1, stdout: expected }
}

test "of several mistakes, just the first is printed" with scenarios {
  (design, message) = each(
    (
      "{pad}washout s 0,0 2000,2000 2000,0 0,2000\nload a 3000,2000\n",
      "line 2: the washout crosses itself at (1000, 1000)",
    ),
    (
      "hole 5000,1000 7000,1000 5000,2000\n{pad}undercut u 0,0 6000,4000 500\nlaod a 3000,2000\n",
      "line 1: the hole reaches outside the outline",
    ),
    (
      "{pad}washout far 7000,0 8000,0 8000,100\nweight ice 2\nundercut u 0,0 6000,4000 500\n"
        + "force dead 3600 3000,2000\ncombination c 1*dead 1*wnd\n",
      "line 4: the undercut's points aren't both on one side of the outline",
    ),
    (
      "{pad}force dead 3600 3000,2000\ncombination storm 1*dead\nbearing storm\n"
        + "# from the soil report\n  250\n",
      "line 6: a statement can't go on after a comment line",
    ),
    (
      "{pad}load a 3000,2000\nwashout far 7000,0 8000,0 8000,100\n"
        + "hole 0,0 6000,0 6000,4000\nhole 0,0 6000,4000 0,4000\n",
      "the holes leave nothing of the footing",
    ),
  )
  expect run_tool("-", design) == refusal(message)
}
