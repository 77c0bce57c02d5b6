// How lines make up statements, and what a comment may do.
import server/scenarios { CommandResult }
import ./footing { Footing }
import ./helpers { point, shape }
import ./input { bad_lines, complaint, complaint_of, design_of, square }
import ./main { pad, pad_rounded, refusal, run_tool }

// --- Lines and words

test "statements come in any order, and may have comments and run over several lines" {
  design = design_of("""
    # A pier
    load wind 4.5,3  # from the west
    washout flood 0,0 1,0 0,1
    outline 0,0 6,0

      6,6\t0,6 0,0  # The far side
      # The drain
    hole 2,2 3,2 2,3
    load dead 3,3
    washout flood
    6,6 5,6 6,5
    """)
  expect design.footing == Footing(shape("0,0 6,0 6,6 0,6"), [shape("2,2 3,2 2,3")])
  expect design.loads.keys() == ["wind", "dead"]
  expect design.loads.values() == [point("9/2,3"), point("3,3")]
  expect design.washouts.keys() == ["flood"]
  expect design.washouts["flood"].portions == [shape("0,0 1,0 0,1"), shape("6,6 5,6 6,5")]
}

expect complaint([0xff]) == "line 1: this isn't UTF-8 text"
expect complaint(square + "load a{Char(0x1b)}[2J 1,1") == "line 2: this has a control character"

test "an unreadable line in the middle of a shape isn't taken for the shape's end" {
  expect complaint("outline 0,0 6,0\n  0,6{Char(1)}") == "line 2: this has a control character"
}

test "a stray line isn't blamed on the load above it" {
  expect complaint(square + "load a 1,1\n\n// The wind").starts_with("line 4: ")
}

// --- Line breaks in comments

test "a comment can't hide a load behind a carriage return" {
  expect complaint("outline 0,0 6,0 0,6 # the pad\rload a 9,9\r")
    == "line 1: this comment has a line break that isn't a line feed"
  expect complaint("outline 0,0 6,0 0,6 # the pad\r") == "accepted"
}

test "a comment can't hide a load behind a word processor's line break" {
  line_break = each("\u{b}", "\u{2028}")
  remark = each("", " From the west")
  expect complaint(square + "#{remark}{line_break}load wind 9,9").starts_with("line 2: ")
}

test "a comment may hold any character but one that leaves the line" {
  // Unicode has no whitespace beyond these.
  for code in 0..=0x3000 {
    char = Char.of(u32(code)) else panic("these are all characters")
    if char == '\n' { continue }

    stays_on_line =
      not char.is_space() or char == '\t' or unicode.category(char) is :space_separator
    outcome = complaint("outline 0,0 6,0 0,6 # From the west{char}load wind 9,9")
    expect (code, outcome == "accepted") == (code, stays_on_line)
  }
}

test "a comment may be in another encoding, and still can't hide a load" {
  latin_1 = concat([square, "# caf", [0xe9, 0x85]])
  expect complaint(latin_1) == "accepted"
  expect complaint(concat([latin_1, "\u{2028}load wind 9,9"])).starts_with("line 2: ")
}

// --- Going on after a comment line

fn goes_on_at(line: Int) -> Text { "line {line}: a statement can't go on after a comment line" }

// Any of these shapes is still a valid one with the last corners of a later one added to it.
const joinable: List<Text> = [
  "outline 0,0 60,0 60,60 0,60",
  "hole 10,10 50,10 50,50 10,50",
  "washout a 9,9 51,9 9,51",
  "washout b 20,40 8,30 7,20",
  "hole 15,25 4,18 3,15",
  "load c 2,12",
  "undercut a 0,0 60,0 5",
]

test "commenting out a statement's first line changes no other statement" {
  var others = joinable
  words = others.remove(each(0..joinable.size)).words().list()
  at = each(0..=others.size)
  kept = each(1..=words.size)
  (first_line, rest) = (words[..kept].join(" "), words[kept..].join(" "))
  (mark, gap) = each(("#", "\n"), (" \t# ", "\n\n  "), ("## ", " # a remark\r\n \r\n\t"))

  var statements = copy others
  statements.insert(at, "{mark}{first_line}{gap}{rest}")
  design = design_of(statements.join("\n")) catch _ {
    expect not rest.is_empty() or words[0] == "outline"
    return
  }

  expect design == design_of(others.join("\n"))
}

test "a comment line may come before a statement, and before no other word" {
  // Cut short, these shapes are flat, cross themselves, stick out or leave nothing.
  text = """
    outline 0,0 3,0 6,0 6,6 4,6 4,2 2,2 2,6 0,6
    hole 1,3 1,1 5,1 5,3 4.5,1.5 1.5,1.5
    hole 4,2 2,2 2,6 0,6 0,0 6,0 6,6 4,6 5,3
    washout 1 4,5 5,5 4,6 4,5
    undercut 1 1,0 5,0 1
    load 2 3,1
    force 3 10 1,1
    moment 3 1,1
    weight 4 25
    combination 5 1*3 2*4
    combination 0 1*3
    bearing 0 200
    bearing 100
    """
  var lines = text.words().map(word => copy word)
  at = each(0..lines.size)
  is_keyword = lines[at][0].is_letter()
  remark = each("#", "\t # 1,1", "#load d 1,1\n", "# One\n \n# Two")
  lines.insert(at, remark)
  if is_keyword {
    expect design_of(lines.join("\n")) == design_of(text)
  } else {
    expect complaint(lines.join("\n")) == goes_on_at(at + 2 + remark.count("\n"))
  }
}

expect complaint("# outline\n0,0 6,0 0,6") == goes_on_at(2)

// An unseen character is read as a word, which here would be the washout's name.
expect complaint(square + "washout\n\u{a0} # washout b\n0,0 1,0 0,1") == goes_on_at(4)

test "a mistake above the comment line is still the first, and one below it isn't" {
  above = each("hole 1,x", "laod a", "load 1,1", "outline 0,0", "hole 5,5 7,5 5,6\nload a")
  expect complaint("{square}{above}\n# A remark\n1,1").starts_with("line 2: ")

  below = bad_lines[each(0..bad_lines.size)]
  expect complaint("{square}# A remark\n1,1\n{below}") == goes_on_at(3)
}

test "a statement that's cut short by a comment line is blamed just for a wrong word" {
  above = "load a 1,1\nweight w 1\ncombination c 1*w\nbearing 1\nbearing c 1\n"
  (statement, is_wrong) = each(
    ("outline", true),
    ("load a", true),
    ("combination c", true),
    ("force f x", true),
    ("undercut u 0,0 x", true),
    ("undercut u 0,0 6,0 1 0", true),
    ("bearing c x", true),
    ("hole 1,1 2,2 3,3", false),
    ("load b 1,1 2,2", false),
    ("combination d", false),
    ("undercut u 0,0 6,6 1", false),
    ("bearing x", false),
    ("bearing 2", false),
    ("bearing c 2", false),
  )
  expect complaint_of("{above}{statement}\n# A remark\n1")
    == if is_wrong { complaint_of(above + statement) } else { goes_on_at(9) }
}

test "a shape that's half commented out doesn't join the one above" with scenarios {
  (design, line) = each(
    (pad + "# washout scour\n  -1000,5000 -3000,5000 -3000,-1000\nload wind 1800,2000\n", 3),
    (
      pad
        + "load wind 2700,1700\nwashout a\n  0,500 0,0 2500,0 2500,500\n"
        + "#washout b\n  6000,3000 6000,4000 3500,4000 3500,3000\n",
      6,
    ),
    ("outline 0,0 6000,0\n  # the far side\n\n  6000,4000 0,4000\nload wind 3000,2000\n", 4),
  )
  expect run_tool("--rounded -", design)
    == refusal("line {line}: a statement can't go on after a comment line")
}

test "a shape may be annotated, and one that's all commented out is left out" with scenarios {
  design = """
    # A pier.
    outline  # in plan
      0,0 6000,0  # the near side

      6000,4000 0,4000
    # washout scour
    #   -1000,5000 -3000,5000 -3000,-1000
    load wind 1800,2000
    # The end.

    """
  expected = """
    {pad_rounded}
      load wind at (1800, 2000) FAILS
        least pressure  -0.200
        lifts most at   (6000, 0)
                        (6000, 4000)

    1 load check, 1 failed

    """
  expect run_tool("--rounded -", design) == CommandResult { exit_code: 1, stdout: expected }
}
