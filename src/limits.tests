// The `bearing` statement, from which limit a combination gets to what the report says of it.
import server/scenarios { CommandResult }
import ./input { complaint_of, design_of, late_mistakes, square }
import ./main { pad, pad_exact, pad_rounded, refusal, run_tool }

// --- Which limit a combination gets

fn limits_of(statements: Str) -> Text {
  design = design_of("{square}{statements}\nweight a 1\ncombination c 1*a\ncombination 7 1*a")
  design.combinations
    .map((_, found) => found.limit.map(limit => limit.exact()) else "none")
    .join(" ")
}

expect limits_of("") == "none none"
expect limits_of("bearing 7# a remark") == "7 7"
expect limits_of("bearing 7\n  0.5\nbearing c 3") == "3 1/2"
expect limits_of("bearing c 300\nbearing 200") == "300 200"
expect limits_of("bearing 200\nbearing c 100") == "100 200"

test "a combination's own limit replaces the general one, and may be reached" with scenarios {
  design = """
    outline 0,0 6000,0 6000,4000 0,4000
    bearing 200
    combination storm 1*dead 1.5*wind
    combination gust 1*dead 1.5*wind
    combination calm 1*dead 0*wind
    bearing gust 225
    force dead 1800 2000,2000
    force dead 1800 4000,2000
    moment wind 1200,0

    """
  expected = """
    {pad_rounded}
      combination storm OVERLOADS
        force (kN)      3600
        resultant (mm)  (3500, 2000)
        least (kPa)     75
        greatest (kPa)  225
        allowed (kPa)   200
        greatest at     (6000, 0)
                        (6000, 4000)
      combination gust passes
        force (kN)      3600
        resultant (mm)  (3500, 2000)
        least (kPa)     75
        greatest (kPa)  225
        allowed (kPa)   225
      combination calm passes
        force (kN)      3600
        resultant (mm)  (3000, 2000)
        least (kPa)     150
        greatest (kPa)  150
        allowed (kPa)   200

    3 load checks, 0 failed, 1 overloaded

    """
  expect run_tool("--rounded -", design) == CommandResult { exit_code: 1, stdout: expected }
}

// --- Limits in the report

test "pressures are exact, and a combination fails where no ground is left" with scenarios {
  design = """
    outline 0,0 3000,0 3000,1000 1000,1000 1000,2000 0,2000
    weight dead 24
    force column 500 1200,700
    moment column -12.5,10
    combination light 1*dead 2/3*column
    combination heavy 1.35*dead 1.5*column
    bearing heavy 200
    bearing light 150
    washout all -1,-1 3001,-1 3001,2001 -1,2001

    """
  expected = """
    Full support
      area (mm^2)       4000000
      center (mm)       (1250, 750)
      Ixx (mm^4)        3250000000000/3 ~ 1083333333333.333
      Iyy (mm^4)        9250000000000/3 ~ 3083333333333.333
      Ixy (mm^4)        -750000000000
      kern (mm)         (17000/21, 6000/7) ~ (809.524, 857.143)
                        (29000/27, 16000/27) ~ (1074.074, 592.593)
                        (1400, 1600/3) ~ (1400, 533.333)
                        (5600/3, 600) ~ (1866.667, 600)
                        (1000, 10000/9) ~ (1000, 1111.111)
      combination light passes
        force (kN)      1288/3 ~ 429.333
        resultant (mm)  (191875/161, 117000/161) ~ (1191.770, 726.708)
        least (kPa)     973/12 ~ 81.083
        greatest (kPa)  8177/60 ~ 136.283
        allowed (kPa)   150
      combination heavy OVERLOADS
        force (kN)      4398/5 ~ 879.600
        resultant (mm)  (869375/733, 531000/733) ~ (1186.050, 724.420)
        least (kPa)     12867/80 ~ 160.838
        greatest (kPa)  22803/80 ~ 285.038
        allowed (kPa)   200
        greatest at     (0, 0)

    Washout all
      no ground is left under the footing
      combination light FAILS
      combination heavy FAILS

    4 load checks, 2 failed, 1 overloaded

    """
  expect run_tool("-", design) == CommandResult { exit_code: 1, stdout: expected }
  expect run_tool("-", design.replace("bearing light 150\n", ""))
    == refusal("line 5: the combination light needs a limit, since the file has a bearing")
}

test "a limit that's a fraction is compared exactly" with scenarios {
  design = """
    outline 0,0 6000,0 6000,4000 0,4000
    force dead 1000 3000,2000
    moment wind 0,-100
    combination calm 1*dead
    combination storm 1*dead 4/3*wind
    bearing 125/3
    washout all -1,-1 6001,-1 6001,4001 -1,4001

    """
  expected = """
    {pad_exact}
      combination calm passes
        force (kN)      1000
        resultant (mm)  (3000, 2000)
        least (kPa)     125/3 ~ 41.667
        greatest (kPa)  125/3 ~ 41.667
        allowed (kPa)   125/3 ~ 41.667
      combination storm OVERLOADS
        force (kN)      1000
        resultant (mm)  (3000, 5600/3) ~ (3000, 1866.667)
        least (kPa)     100/3 ~ 33.333
        greatest (kPa)  50
        allowed (kPa)   125/3 ~ 41.667
        greatest at     (0, 0)
                        (6000, 0)

    Washout all
      no ground is left under the footing
      combination calm FAILS
      combination storm FAILS

    4 load checks, 2 failed, 1 overloaded

    """
  expect run_tool("-", design) == CommandResult { exit_code: 1, stdout: expected }
}

test "a limit adds the third count even if nothing overloads, and isn't for loads" with scenarios {
  run = run_tool("-", pad + "load a 3500,2000\nweight w 1\ncombination c 0*w\nbearing 0.001")
  expect run.exit_code == 0 and run.stdout.ends_with("\n2 load checks, 0 failed, 0 overloaded\n")
}

// --- Limits that are refused

test "a limit that's malformed, isn't above 0 or names no combination is refused" {
  (statement, message) = each(
    ("bearing", "a bearing has one number, which may follow a combination's name"),
    ("bearing c 1 2", "a bearing has one number, which may follow a combination's name"),
    ("bearing c", `expected a number such as 1200 or -12.5, but found "c"`),
    ("bearing 200 kPa", `expected a number such as 1200 or -12.5, but found "kPa"`),
    ("bearing 0", `expected a limit above 0, but found "0"`),
    ("bearing c -0.1", `expected a limit above 0, but found "-0.1"`),
    ("bearing C 1", "there's no combination named C"),
    ("bearing a 1", "there's no combination named a"),
  )
  expect complaint_of("{statement}\nweight a 1\nload a 1,1\ncombination c 1*a")
    == "line 2: {message}"
}

expect complaint_of("bearing 1\nbearing 1")
  == "line 3: there's already a limit for every combination"

expect complaint_of("bearing c 1\nbearing c 1") == "line 3: there's already a limit for c"

test "a limit is refused in a file without combinations" with scenarios {
  expect run_tool("--rounded -", pad + "load wind 3500,2000\nbearing 200\n")
    == refusal("line 3: a limit is only for combinations, and there are none")
}

test "a mistyped bearing is blamed, and not the combination that it was meant for" with scenarios {
  statements = """
    force dead 3600 3000,2000
    moment wind 3000,0
    combination service 1*dead
    combination storm 1*dead 1*wind
    bearing service 200
    bearing stom 300

    """
  expect run_tool("--rounded -", pad + statements)
    == refusal("line 7: there's no combination named stom")
}

// --- Limits that are missing

fn unlimited(line: Int, name: Str) -> Text {
  "line {line}: the combination {name} needs a limit, since the file has a bearing"
}

test "with any bearing, each combination gets a limit, or the first without one is blamed" (
  has_own: List<Bool>,
  has_general: Bool,
) {
  var statements = "weight w 1\ncombination limited 1*w\nbearing limited 1\n"
  for at in 0..has_own.size { statements += "combination\n{at} 1*w\n" }
  for at, is_given in has_own {
    if is_given { statements += "bearing {at} 1\n" }
  }

  if has_general { statements += "bearing 2" }
  if not has_general and has_own.find(false) is some(at) {
    expect complaint_of(statements) == unlimited(5 + 2 * at, "{at}")
  } else {
    expect design_of(square + statements).combinations.all((_, found) => found.limit is not none)
  }
}

test "a missing limit gives way to an unknown name, and to no other mistake below it" {
  statements = "weight a 1\ncombination free 1*a\ncombination held 1*a\nbearing held 1\n"
  other = (late_mistakes + ["hole 0,0 6,0 6,6 0,6"])[each(0..=late_mistakes.size)]
  expect complaint_of(statements + other)
    == if other.contains("unknown") {
      complaint_of("\n\n\n\n{other}")
    } else {
      unlimited(3, "free")
    }
}

test "a missing limit isn't reported before a mistake above it, or an unreadable line" {
  statements = "combination free 1*a\ncombination held 1*a\nbearing held 1\nweight a 1"
  above = late_mistakes[each(0..late_mistakes.size)]
  expect complaint_of("{above}\n{statements}") == complaint_of(above)
  expect complaint_of("{statements}\nbaering free 1").starts_with("line 6: ")
}

test "a combination whose limit was forgotten doesn't pass at any pressure" with scenarios {
  statements = """
    force dead 3600 3000,2000
    combination a 1*dead
    combination b 9*dead
    bearing a 200

    """
  expect run_tool("--rounded -", pad + statements)
    == refusal("line 4: the combination b needs a limit, since the file has a bearing")
}
