// Actions, and the combinations that add them up. limits.tests has their limits.
import server/scenarios { CommandResult }
import ./input { bad_statements, complaint_of, design_of, square }
import ./main { pad, pad_rounded, refusal, run_tool }

// --- Adding up

fn force_of(statements: Str) -> Text {
  design = design_of(square + statements)
  design.combinations["c"].action.on(design.full_support.section).kilonewtons().exact()
}

expect force_of("combination c 2*a\n  -1/2*A\nforce a 1 0,0\nforce A 8 0,0\nforce a 2 1,1") == "2"
expect force_of("force 2*b 5 0,0\ncombination c 3*2*b") == "15"
expect force_of("weight\n  1\n  1000000\ncombination c .5*1") == "18"
expect force_of("force c 1 0,0\nload a 1,1\nforce a 1 0,0\ncombination c 1*c 0*a") == "1"

test "combinations add up their actions, and come after the loads" with scenarios {
  design = """
    outline 0,0 6000,0 6000,4000 0,4000
    weight dead 25
    force dead 3000 3000,2000
    moment wind 1200,0
    combination storm 1*dead 1.5*wind
    load old 3500,2000
    combination back 0.9*dead
      -1.5*wind

    """
  expected = """
    {pad_rounded}
      load old at (3500, 2000) passes
        least pressure  0.500
      combination storm passes
        force (kN)      3600
        resultant (mm)  (3500, 2000)
        least (kPa)     75
        greatest (kPa)  225
      combination back passes
        force (kN)      3240
        resultant (mm)  (2444.444, 2000)
        least (kPa)     60
        greatest (kPa)  210

    3 load checks, 0 failed

    """
  expect run_tool("--rounded -", design) == CommandResult { exit_code: 0, stdout: expected }
}

test "a combination is checked even if its force is upward or zero" with scenarios {
  design = """
    outline 0,0 6000,0 6000,4000 0,4000
    weight dead 25
    weight water -10
    force anchor -600 3200,2100
    moment wind 300,0
    combination uplift 1*dead 1*water 1*anchor
    combination couple 1*dead 2.5*water 1*wind
    combination afloat 1*dead 2.5*water

    """
  expected = """
    {pad_rounded}
      combination uplift FAILS
        force (kN)      -240
        least (kPa)     -18.750
        lifts most at   (6000, 4000)
      combination couple FAILS
        force (kN)      0
        least (kPa)     -12.500
        lifts most at   (0, 0)
                        (0, 4000)
      combination afloat passes
        force (kN)      0
        least (kPa)     0
        greatest (kPa)  0

    3 load checks, 2 failed

    """
  expect run_tool("--rounded -", design) == CommandResult { exit_code: 1, stdout: expected }
}

test "a washout takes away no weight, and overlapping holes take it away once" with scenarios {
  design = """
    outline 0,0 6000,0 6000,4000 0,4000
    hole 500,1000 1500,1000 1500,3000 500,3000
    hole 1000,1000 2000,1000 2000,3000 1000,3000
    weight dead 40
    force dead 2000 3000,2000
    moment wind 0,800
    combination service 1*dead
    combination storm 1*dead 1*wind
    bearing 250
    washout scour 5000,-1000 7000,-1000 7000,5000 5000,5000

    """
  expected = """
    Full support
      area (mm^2)       21000000
      center (mm)       (3250, 2000)
      Ixx (mm^4)        31000000000000
      Iyy (mm^4)        60937500000000
      Ixy (mm^4)        0
      kern (mm)         (2194.805, 2000)
                        (3250, 1261.905)
                        (4142.857, 2000)
                        (3250, 2738.095)
      combination service passes
        force (kN)      2840
        resultant (mm)  (3073.944, 2000)
        least (kPa)     112.674
        greatest (kPa)  161.905
        allowed (kPa)   250
      combination storm passes
        force (kN)      2840
        resultant (mm)  (3073.944, 2281.690)
        least (kPa)     61.061
        greatest (kPa)  213.518
        allowed (kPa)   250

    Washout scour
      area (mm^2)       17000000
      center (mm)       (2720.588, 2000)
      Ixx (mm^4)        25666666666666.667
      Iyy (mm^4)        35589460784313.725
      Ixy (mm^4)        0
      kern (mm)         (1802.151, 2000)
                        (2720.588, 1245.098)
                        (3490.090, 2000)
                        (2720.588, 2754.902)
      combination service passes
        force (kN)      2840
        resultant (mm)  (3073.944, 2000)
        least (kPa)     90.345
        greatest (kPa)  231.332
        allowed (kPa)   250
      combination storm OVERLOADS
        force (kN)      2840
        resultant (mm)  (3073.944, 2281.690)
        least (kPa)     28.008
        greatest (kPa)  293.670
        allowed (kPa)   250
        greatest at     (5000, 4000)

    4 load checks, 0 failed, 1 overloaded

    """
  expect run_tool("--rounded -", design) == CommandResult { exit_code: 1, stdout: expected }
}

// --- Malformed statements

test "a malformed action or combination is refused" {
  (statement, message) = each(
    ("force 1,1", "a force needs a name first, with no comma in it"),
    ("force a", "a force has a name, a number and one position x,y"),
    ("force a 5", "a force has a name, a number and one position x,y"),
    ("force a 5 1,1 2,2", "a force has a name, a number and one position x,y"),
    ("force a 1,1", `expected a number such as 1200 or -12.5, but found "1,1"`),
    ("force a 5 1", `expected a point such as 1200,-350.5, but found "1"`),
    ("moment a", "a moment has a name and one pair a,b"),
    ("moment a 1,1 2,2", "a moment has a name and one pair a,b"),
    ("moment a 5", `expected two moments such as 1200,-350.5, but found "5"`),
    ("weight 25", "a weight has a name and one number"),
    ("weight a 1 2", "a weight has a name and one number"),
    ("weight a#1 2", "a name can't have a #, which starts a comment"),
    ("combination c", "a combination needs a term such as 1.5*wind"),
    ("combination c 1*a#1", "a name can't have a #, which starts a comment"),
    ("combination c 1*a 0*a", "this combination already names a"),
  )
  expect complaint_of("{statement}\nweight a 1\ncombination d 1*a") == "line 2: {message}"
}

test "a malformed term is blamed on its own line" {
  term = each("1", "1*", "*a", "-a", "-*a", "1/0*a", "1,5*a", "1*a,", "+")
  expect complaint_of("weight a 1\ncombination c\n{term}")
    == "line 4: expected a term such as 1.5*wind, but found \"{term}\""
}

// --- Names that are unknown, unused or taken

expect complaint_of("weight a 1\ncombination c 1*a\n  0*b")
  == "line 4: there's no force, moment or weight named b"

expect complaint_of("load b 1,1\ncombination c 1*b").starts_with("line 3: there's no force")
expect complaint_of("combination c 1*c").starts_with("line 2: there's no force")

expect complaint_of("weight a 1\ncombination c 1*a\nmoment b 1,1\nweight b 1")
  == "line 4: no combination names the action b"

test "an unknown action is refused, and so is one that no combination names" with scenarios {
  (statements, message) = each(
    (
      "combination storm 1*dead 1.5*wind\n",
      "line 3: there's no force, moment or weight named wind",
    ),
    (
      "combination service 1*dead\nweight Dead 25\nforce Dead 900 6000,2000\n",
      "line 4: no combination names the action Dead",
    ),
  )
  expect run_tool("--rounded -", pad + "force dead 3000 3000,2000\n" + statements)
    == refusal(message)
}

expect complaint_of("combination c 1*a\ncombination c 2*a")
  == "line 3: there's already a combination named c"

expect complaint_of("load c 1,1\ncombination c 1*a") == "line 3: there's already a load named c"

expect complaint_of("combination c 1*a\nload c 1,1")
  == "line 2: this combination has the name of the load on line 3"

// --- No * in a combination's name

fn starred(line: Int, name: Str) -> Text {
  "line {line}: expected a combination's name, with no * in it, but found \"{name}\""
}

test "a combination's name can't have a * anywhere, though a load's or a washout's may" {
  name =
    each("1.2*D+1.6*L", "1*d", "1*D2", "1*2*D", "x*D", "1/0*D", "*D", "1*", "D*1", "1*P", "1*c")
  others = "weight D 1\nweight L 1\nload P 1,1\ncombination c 1*D"
  expect complaint_of("{others}\ncombination {name} 1*L") == starred(6, name)
  expect complaint_of("load {name} 1,1\nwashout {name} 0,0 1,0 0,1") == "accepted"
}

test "a name with a * is refused, and the action after the * isn't blamed as unused" {
  action = each("wind", "2*ice", "D+1.6*L", "7")
  name = "{each("1", "1.5", "-.5", "+2/3", "0")}*{action}"
  (combination, weight) = ("combination {name} 1*dead\n", "weight {action} 1\n")
  (statements, line) = each((combination + weight, 2), (weight + combination, 3))
  other_use = each("", "combination c 1*{action}")
  expect complaint_of("{statements}weight dead 1\n{other_use}") == starred(line, name)
}

test "a name with a * is blamed on the line that it's written on, before any later mistake" {
  later = (bad_statements + ["combination 1*a 2*b"])[each(0..=bad_statements.size)]
  expect complaint_of("weight a 1\nweight b 1\ncombination\n1*a\n1*b\n{later}") == starred(5, "1*a")
}

// Another combination names each action, so that none is refused as unused.
const two_forces = "force dead 10 3,3\nforce wind 1 3,3\ncombination both 1*dead 1*wind\n"

// The last line is meant to add up to 12 kN.
fn is_refused_or_whole(last_line: Str) -> Bool {
  design = design_of(square + two_forces + last_line) catch mistake { return mistake.line == 5 }
  design.combinations.value_at(1).action.on(design.full_support.section).kilonewtons().exact()
    == "12"
}

test "a combination keeps its first term or is refused, whatever comes after its name" {
  expect is_refused_or_whole("combination storm2*wind 1*dead")

  // Unicode has no whitespace beyond these.
  for code in 0..=0x3000 {
    char = Char.of(u32(code)) else panic("these are all characters")
    expect (code, is_refused_or_whole("combination storm{char}2*wind 1*dead")) == (code, true)
  }
}

test "a combination with no name is refused, however its first term is mistyped" {
  term = "2*wind"
  at = each(0..=term.size)
  typed = each("", "W", "-", "\u{2212}", "\u{a0}", "\u{200b}")
  end = if at < term.size and term[at] != '*' { at + each(0, 1) } else { at }
  expect complaint_of("{two_forces}combination {term[..at]}{typed}{term[end..]} 1*dead")
    .starts_with("line 5: ")
}

// README.md warns of this.
test "a sign that only looks like a * is a part of the name" {
  design = design_of("{square}{two_forces}combination 1.5×wind 1*dead")
  action = design.combinations["1.5×wind"].action
  expect action.on(design.full_support.section).kilonewtons().exact() == "10"
}

test "a combination whose name has a * can't pass without its wind" with scenarios {
  statements = """
    force dead 3000 3000,2000
    moment wind 2500,0
    combination service 1*dead 1*wind
    combination 1.5*wind 1*dead

    """
  expect run_tool("-", pad + statements)
    == refusal(`line 5: expected a combination's name, with no * in it, but found "1.5*wind"`)
}

test "a combination can't pass with its first term taken into its name" with scenarios {
  statements = """
    force dead 3600 3000,2000
    moment wind 3000,0
    combination service 1*dead 1*wind

    """
  name = each("storm\u{a0}1.5*wind", "storm:1.5*wind", "1.5*Wind")
  expect run_tool("--rounded -", "{pad}{statements}combination {name} 1*dead\n")
    == refusal("line 5: expected a combination's name, with no * in it, but found \"{name}\"")
}
