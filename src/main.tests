// The command's arguments, exit codes and examples. The helpers here run the real main on a
// simulated machine, for other tests too.
import server/scenarios { CommandResult, run_command }

pub const rectangle = "outline 0,0 6,0 6,4 0,4\n"
pub const pad = "outline 0,0 6000,0 6000,4000 0,4000\n"

pub const pad_rounded = """
  Full support
    area (mm^2)       24000000
    center (mm)       (3000, 2000)
    Ixx (mm^4)        32000000000000
    Iyy (mm^4)        72000000000000
    Ixy (mm^4)        0
    kern (mm)         (2000, 2000)
                      (3000, 1333.333)
                      (4000, 2000)
                      (3000, 2666.667)
  """

pub const pad_exact = pad_rounded
  .replace("(3000, 1333.333)", "(3000, 4000/3) ~ (3000, 1333.333)")
  .replace("(3000, 2666.667)", "(3000, 8000/3) ~ (3000, 2666.667)")

pub fn run_tool(arguments: Str, input: Str = "", files: [(Str, [u8])] = []) -> CommandResult {
  var outcome = CommandResult {}
  scenarios.run(main, autostart: false, files: files, () => {
    outcome = run_command(arguments, input: input)
  })

  outcome
}

fn run_on_file(contents: Str) -> CommandResult {
  run_tool("design.txt", files: [("design.txt", contents)])
}

pub fn refusal(message: Str) -> CommandResult {
  CommandResult { exit_code: 2, stderr: "footing: {message}\n" }
}

// --- Exit codes

test "it exits with 0 if no load fails" with scenarios {
  passing = run_on_file(rectangle + "load dead 3,2\n")
  expect passing.exit_code == 0 and passing.stdout.ends_with("\n1 load check, 0 failed\n")
  unloaded = run_tool("-", rectangle)
  expect unloaded.exit_code == 0 and unloaded.stdout.ends_with("\n0 load checks, 0 failed\n")
}

test "one failure anywhere is enough to exit with 1" with scenarios {
  harmless = "washout chip 0,0 0.1,0 0,0.1\n"
  harmful = "washout west 0,0 2,0 2,4 0,4\n"
  loads = each("load a 3,2\nload b 3.5,2\n", "load b 3.5,2\nload a 3,2\n")
  washouts = each(harmless + harmful, harmful + harmless)
  run = run_tool("-", rectangle + loads + washouts)
  expect run.exit_code == 1 and run.stdout.ends_with("\n6 load checks, 1 failed\n")
  expect run.stdout.count("FAILS") == 1 and run.stdout.count("passes") == 5
}

test "bad input exits with 2, and prints no report" with scenarios {
  expect run_tool("x")
    == CommandResult { exit_code: 2, stderr: "footing: \"x\": no such file or folder\n" }
  expect run_tool("-", "outline 0,0 2,2 2,0 0,2") == CommandResult {
    exit_code: 2,
    stderr: "footing: line 1: the outline crosses itself at (1, 1)\n",
  }

  expect run_tool("").exit_code == 2
}

// --- Files and options

test "the report is the same from another corner, and with Windows line endings" with scenarios {
  relisted = "outline 6,4 6,0 0,0 0,4\r\nload dead 3,2\r\n"
  expect run_tool("-", relisted) == run_on_file(rectangle + "load dead 3,2\n")
}

test "a file may begin with a byte order mark, and have no loads" with scenarios {
  expected = """
    Full support
      area (mm^2)       9000000
      center (mm)       (2000, 1000)
      Ixx (mm^4)        4500000000000
      Iyy (mm^4)        18000000000000
      Ixy (mm^4)        -4500000000000
      kern (mm)         (1500, 750)
                        (3000, 750)
                        (1500, 1500)

    0 load checks, 0 failed

    """
  expect run_on_file("\u{feff}outline 0,0 0,3000 6000,0\r\n")
    == CommandResult { exit_code: 0, stdout: expected }
}

test "--rounded leaves out the fractions, and hides no failure" with scenarios {
  run = run_tool("--rounded -", rectangle + "load edge 4.000001,2")
  expect run.exit_code == 1 and not run.stdout.has('/')
  expect run.stdout.contains("load edge at (4.000, 2) FAILS\n    least pressure  -0.000\n")
}

// --- README.md's examples

const pier_file: [u8] = embed "../examples/pier.txt"

test "the README's first example prints the report that it shows" with scenarios {
  expected = """
    Full support
      area (mm^2)       27000000
      center (mm)       (3598.765, 2000)
      Ixx (mm^4)        34583333333333.333
      Iyy (mm^4)        114653292181069.959
      Ixy (mm^4)        0
      kern (mm)         (2633.941, 1708.976)
                        (3598.765, 1359.568)
                        (4778.731, 2000)
                        (3598.765, 2640.432)
                        (2633.941, 2291.024)
      load dead at (3600, 2000) passes
        least pressure  0.999
      load wind at (4300, 1850) passes
        least pressure  0.171

    Washout scour
      area (mm^2)       24750000
      center (mm)       (3324.916, 2079.125)
      Ixx (mm^4)        31751297699214.366
      Iyy (mm^4)        91314218574635.241
      Ixy (mm^4)        5509539842873.176
      kern (mm)         (2401.457, 2361.547)
                        (2473.718, 1751.557)
                        (3209.027, 1411.262)
                        (4434.557, 2146.076)
                        (3431.984, 2696.154)
      load dead at (3600, 2000) passes
        least pressure  0.592
      load wind at (4300, 1850) FAILS
        least pressure  -0.360
        lifts most at   (0, 4000)

    4 load checks, 1 failed

    """
  expect run_tool("--rounded pier.txt", files: [("pier.txt", pier_file)])
    == CommandResult { exit_code: 1, stdout: expected }
}

// A thorough run also damages this input, which has every part of the format.
test "that example gives the same verdicts when it's written another way" with scenarios {
  pier = """
    outline 0,0 6000,0 8000,2000  # a pointed nose
      6000.0,4000 0,8000/2 0,0
    hole 1000,1500 2000,1500 2000,2500 1000,2500
    load dead 3600,2000
    load wind 4300,1850
    washout scour 5000,0 9000,0 9000,4000
    """
  ending = """
      load dead at (3600, 2000) passes
        least pressure  0.592
      load wind at (4300, 1850) FAILS
        least pressure  -0.360
        lifts most at   (0, 4000)

    4 load checks, 1 failed

    """
  run = run_tool("--rounded -", pier)
  expect run.exit_code == 1 and run.stdout.ends_with(ending)
}

test "the README's worked pier gives the pressures that it shows" with scenarios {
  pier = """
    # A pier on a pad of 6 m by 4 m.
    outline 0,0 6000,0 6000,4000 0,4000

    weight dead 25               # a meter of concrete: 600 kN in all
    force dead 3000 3000,2000    # the column and the deck
    moment wind 1200,0           # presses down the side at x = 6000

    combination service 1*dead
    combination storm 1*dead 1.5*wind
    combination reversed 0.9*dead -1.5*wind

    bearing 200
    bearing storm 250

    washout scour 5500,0 6000,0 6000,4000 5500,4000

    """
  on_full_support = """
      combination service passes
        force (kN)      3600
        resultant (mm)  (3000, 2000)
        least (kPa)     150
        greatest (kPa)  150
        allowed (kPa)   200
      combination storm passes
        force (kN)      3600
        resultant (mm)  (3500, 2000)
        least (kPa)     75
        greatest (kPa)  225
        allowed (kPa)   250
      combination reversed OVERLOADS
        force (kN)      3240
        resultant (mm)  (2444.444, 2000)
        least (kPa)     60
        greatest (kPa)  210
        allowed (kPa)   200
        greatest at     (0, 0)
                        (0, 4000)

    """
  run = run_tool("--rounded -", pier)
  expect run.exit_code == 1 and run.stdout.contains(on_full_support)
  expect run.stdout.ends_with("\n6 load checks, 0 failed, 3 overloaded\n")
}
