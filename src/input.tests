pub const square = "outline 0,0 6,0 6,6 0,6\n"

pub fn design_of(text: [u8]) -> Design { parse(text.split('\n').map(line => copy line)) }

pub fn complaint(text: [u8]) -> Text {
  _ = design_of(text) catch mistake { return mistake.message() }
  "accepted"
}

pub const bad_statements: List<Text> = [
  "laod a 1,1",
  "load b",
  "hole 5,5 7,5 5,6",
  "hole 1,1 2,2",
  "undercut u 0,0 6,6 1",
  "combination 2*w 1*w",
  "load c\u{1} 1,1",
]

// These don't begin with a letter, so they're read as a part of the statement above.
const stray_lines: List<Text> = ["// The wind", "\u{a0}load d 1,1", "\u{feff}load d 1,1", "1,x"]

pub const bad_lines = bad_statements + stray_lines

test "a bad line is blamed, whatever good statement it follows" {
  good = each("", "hole 1,1 2,1 1,2", "load a 1,1", "washout a 0,0 1,0 0,1", "undercut a 0,0 1,0 1")
  bad = bad_lines[each(0..bad_lines.size)]
  expect complaint("{square}{good}\n{bad}\nload z 1,1").starts_with("line 3: ")
}

test "of two mistakes, the earlier is reported" {
  mistakes = bad_lines + ["hole 0,0 6,0 6,6 0,6"]
  earlier = square + mistakes[each(0..mistakes.size)]
  later = bad_statements[each(0..bad_statements.size)]
  expect complaint("{earlier}\n{later}") == complaint(earlier)
}

test "holes that leave nothing are reported before a later one that sticks out" {
  expect complaint(square + "hole 0,0 6,0 6,6 0,6\nhole 5,5 7,5 5,6")
    == "the holes leave nothing of the footing"
}

// The statements begin on line 2.
pub fn complaint_of(statements: Str) -> Text { complaint(square + statements) }

pub const late_mistakes: List<Text> = [
  "hole 5,5 7,5 5,6",
  "weight unused 1",
  "combination c 1*unknown",
  "bearing unknown 1",
  "undercut u 0,0 6,6 1",
]

test "of two mistakes that only the whole file shows, the earlier is reported, as a rule" {
  var mistakes = late_mistakes + ["hole 0,0 6,0 6,6 0,6"]
  earlier = mistakes.remove(each(0..mistakes.size))
  later = mistakes[each(0..mistakes.size)]
  expect complaint_of(earlier) != "accepted"

  // An unused action gives way to an unknown name.
  blamed = if earlier.contains("unused") and later.contains("unknown") {
    "\n{later}"
  } else {
    earlier
  }

  expect complaint_of("{earlier}\n{later}") == complaint_of(blamed)
}

test "a mistake between an unused action and an unknown name is reported" {
  between = each("hole 5,5 7,5 5,6", "undercut u 0,0 6,6 1", "bearing 200")
  expect complaint_of("weight unused 1\n{between}\nbearing unknown 1").starts_with("line 3: ")
}

test "a misspelled statement is blamed, and not the name that it leaves unmatched" {
  expect complaint_of("combination c 1*a\nwieght a 1").starts_with("line 3: ")
  expect complaint_of("weight a 1\ncombinaton c 1*a").starts_with("line 3: ")
}

// Each ? follows a name that another line supplies. Without them, this is accepted.
const cross_referenced: List<Text> = [
  "force dead 9 3,3",
  "moment wind 1,0",
  "weight ice 1",
  "combination calm 1*dead?",
  "combination storm 1.5*wind? 1*ice? 1*dead?",
  "bearing calm? 200",
  "bearing storm? 300",
]

test "a name that's mistyped where it's used is blamed there, in any order of lines" (
  swaps: List<(u8, u8)>,
) {
  var lines = cross_referenced
  for (one, other) in swaps { lines.swap(one % lines.size, other % lines.size) }
  text = lines.join("\n")
  expect complaint_of(text.replace("?", "")) == "accepted"

  for at, byte in text.bytes {
    if byte != '?' { continue }

    for slip in ["s", "+1*dead", ";"] {
      mistyped = "{text[..at]}{slip}{text[at..]}".replace("?", "")
      expect complaint_of(mistyped).starts_with("line {2 + text[..at].count("\n")}: there's no ")
    }
  }
}

test "a hole below a combination isn't blamed before the load that takes that one's name" {
  expect complaint_of("combination c 1*a\nhole 5,5 7,5 5,6\nload c 1,1")
    == "line 2: this combination has the name of the load on line 4"
}
