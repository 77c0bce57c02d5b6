// Which mistake is reported, if there are several. The helpers here are for all tests that read a
// file.
import server/scenarios
import ./main { pad, refusal, run_tool }

pub const square = "outline 0,0 6,0 6,6 0,6\n"

pub fn design_of(text: [u8]) -> Design { parse(text.split('\n').map(line => copy line)) }

pub fn complaint(text: [u8]) -> Text {
  _ = design_of(text) catch mistake { return mistake.message() }
  "accepted"
}

// The statements begin on line 2.
pub fn complaint_of(statements: Str) -> Text { complaint(square + statements) }

pub const bad_statements: List<Text> = [
  "laod a 1,1",
  "load b",
  "hole 5,5 7,5 5,6",
  "hole 1,1 2,2",
  "undercut u 0,0 6,6 1",
  "combination 2*w 1*w",
  "load c\u{1} 1,1",
]

// These don't begin with a letter, so they're read as a part of the statement above.
const stray_lines: List<Text> = ["// The wind", "\u{a0}load d 1,1", "\u{feff}load d 1,1", "1,x"]

pub const bad_lines = bad_statements + stray_lines

pub const late_mistakes: List<Text> = [
  "hole 5,5 7,5 5,6",
  "weight unused 1",
  "combination c 1*unknown",
  "bearing unknown 1",
  "undercut u 0,0 6,6 1",
]

// --- Mistakes that are found while reading

test "a bad line is blamed, whatever good statement it follows" {
  good = each("", "hole 1,1 2,1 1,2", "load a 1,1", "washout a 0,0 1,0 0,1", "undercut a 0,0 1,0 1")
  bad = bad_lines[each(0..bad_lines.size)]
  expect complaint("{square}{good}\n{bad}\nload z 1,1").starts_with("line 3: ")
}

test "of two mistakes, the earlier is reported" {
  mistakes = bad_lines + ["hole 0,0 6,0 6,6 0,6"]
  earlier = square + mistakes[each(0..mistakes.size)]
  later = bad_statements[each(0..bad_statements.size)]
  expect complaint("{earlier}\n{later}") == complaint(earlier)
}

test "holes that leave nothing are reported before a later one that sticks out" {
  expect complaint(square + "hole 0,0 6,0 6,6 0,6\nhole 5,5 7,5 5,6")
    == "the holes leave nothing of the footing"
}

test "a hole below a combination isn't blamed before the load that takes that one's name" {
  expect complaint_of("combination c 1*a\nhole 5,5 7,5 5,6\nload c 1,1")
    == "line 2: this combination has the name of the load on line 4"
}

test "of several mistakes, just the first is printed" with scenarios {
  (design, message) = each(
    (
      "{pad}washout s 0,0 2000,2000 2000,0 0,2000\nload a 3000,2000\n",
      "line 2: the washout crosses itself at (1000, 1000)",
    ),
    (
      "hole 5000,1000 7000,1000 5000,2000\n{pad}undercut u 0,0 6000,4000 500\nlaod a 3000,2000\n",
      "line 1: the hole reaches outside the outline",
    ),
    (
      "{pad}washout far 7000,0 8000,0 8000,100\nweight ice 2\nundercut u 0,0 6000,4000 500\n"
        + "force dead 3600 3000,2000\ncombination c 1*dead 1*wnd\n",
      "line 4: the undercut's points aren't both on one side of the outline",
    ),
    (
      "{pad}force dead 3600 3000,2000\ncombination storm 1*dead\nbearing storm\n"
        + "# from the soil report\n  250\n",
      "line 6: a statement can't go on after a comment line",
    ),
    (
      "{pad}load a 3000,2000\nwashout far 7000,0 8000,0 8000,100\n"
        + "hole 0,0 6000,0 6000,4000\nhole 0,0 6000,4000 0,4000\n",
      "the holes leave nothing of the footing",
    ),
  )
  expect run_tool("-", design) == refusal(message)
}

// --- Mistakes that only the whole file shows

test "of two mistakes that only the whole file shows, the earlier is reported, as a rule" {
  var mistakes = late_mistakes + ["hole 0,0 6,0 6,6 0,6"]
  earlier = mistakes.remove(each(0..mistakes.size))
  later = mistakes[each(0..mistakes.size)]
  expect complaint_of(earlier) != "accepted"

  // An unused action gives way to an unknown name.
  blamed = if earlier.contains("unused") and later.contains("unknown") {
    "\n{later}"
  } else {
    earlier
  }

  expect complaint_of("{earlier}\n{later}") == complaint_of(blamed)
}

test "a mistake between an unused action and an unknown name is reported" {
  between = each("hole 5,5 7,5 5,6", "undercut u 0,0 6,6 1", "bearing 200")
  expect complaint_of("weight unused 1\n{between}\nbearing unknown 1").starts_with("line 3: ")
}

test "a misspelled statement is blamed, and not the name that it leaves unmatched" {
  expect complaint_of("combination c 1*a\nwieght a 1").starts_with("line 3: ")
  expect complaint_of("weight a 1\ncombinaton c 1*a").starts_with("line 3: ")
}

// Each ? follows a name that another line supplies. Without them, this is accepted.
const cross_referenced: List<Text> = [
  "force dead 9 3,3",
  "moment wind 1,0",
  "weight ice 1",
  "combination calm 1*dead?",
  "combination storm 1.5*wind? 1*ice? 1*dead?",
  "bearing calm? 200",
  "bearing storm? 300",
]

test "a name that's mistyped where it's used is blamed there, in any order of lines" (
  swaps: List<(u8, u8)>,
) {
  var lines = cross_referenced
  for (one, other) in swaps { lines.swap(one % lines.size, other % lines.size) }
  text = lines.join("\n")
  expect complaint_of(text.replace("?", "")) == "accepted"

  for at, byte in text.bytes {
    if byte != '?' { continue }

    for slip in ["s", "+1*dead", ";"] {
      mistyped = "{text[..at]}{slip}{text[at..]}".replace("?", "")
      expect complaint_of(mistyped).starts_with("line {2 + text[..at].count("\n")}: there's no ")
    }
  }
}

test "a mistyped term is blamed, and not the actions that it leaves unused" with scenarios {
  statements = "force dead 3600 3000,2000\nmoment wind 3000,0\ncombination storm 1*dead+1.5*wind\n"
  expect run_tool("--rounded -", pad + statements)
    == refusal("line 4: there's no force, moment or weight named dead+1.5*wind")
}
