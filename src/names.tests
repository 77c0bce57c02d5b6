// Which names are read, and which pairs of them are refused.
import server/scenarios { CommandResult }
import ./input { complaint, complaint_of, design_of, square }
import ./main { pad, pad_rounded, refusal, run_tool }

fn two_named(keyword: Str, first: Str, second: Str) -> Text {
  corners = if keyword == "load" { "1,1" } else { "0,0 1,0 0,1" }
  "{square}{keyword} {first} {corners}\n{keyword} {second} {corners}"
}

// --- A name is read whole

test "washouts whose names differ after a # aren't taken for one" {
  west = "washout pier#1\n  0,0 2,0 2,6 0,6\n"
  east = "washout pier#2\n  4,0 6,0 6,6 4,6\n"
  expect complaint(square + west + east).starts_with("line 2: ")
}

test "a name is kept whole or refused, however its statement is laid out" {
  name = "a{Char(u8(each(0x21..0x7f)))}1"
  gap = each(" ", "\n", " # a remark\n")
  (keyword, corners) = each(("load", "1,1"), ("washout", "0,0 1,0 0,1"))
  design = design_of("{square}{keyword} {name}{gap}{corners}# a remark") catch _ {
    expect name.has(',') or name.has('#')
    return
  }

  expect design.loads.keys() + design.washouts.keys() == [name]
}

// --- Names that look the same

test "portions whose names look the same aren't checked apart" {
  (name, twin) = each(("\u{e9}rosion", "e\u{301}rosion"), ("flood", "flood\u{a0}"))
  portions = "washout {name} 0,0 1,0 1,6 0,6\nwashout {twin} 1,0 2,0 2,6 1,6"
  expect complaint(square + portions).starts_with("line 3: ")
}

test "no two names in a design look the same" {
  name = "flot-\u{1ec7}"
  unseen = ["\u{a0}", "\u{ad}", "\u{200b}", "\u{2009}", "\u{2060}", "\u{fe0f}", "\u{feff}"]
  twins = ["\u{fb02}ot-\u{1ec7}", "flot-e\u{323}\u{302}", "flot-e\u{302}\u{323}"].map(
    twin => copy twin
  ) + unseen.flat_map(mark => [mark + name, "flot-e{mark}\u{323}\u{302}", name + mark])
  twin = twins[each(0..twins.size)]
  keyword = each("load", "washout")
  expect complaint(two_named(keyword, name, twin)).starts_with("line 3: ")
  expect complaint(two_named(keyword, twin, name)).starts_with("line 3: ")
}

test "names that look different are kept apart, as they were written" {
  (first, second) =
    each(("P", "q"), ("re", "re\u{301}"), ("\u{6771}", "\u{897f}"), ("a\u{200c}b", "a"))
  design = design_of(two_named(each("load", "washout"), first, second))
  expect design.loads.keys() + design.washouts.keys() == [first, second]
}

test "the names of actions and combinations can't look like any other" {
  first = each("load é 1,1", "weight é 1", "combination é 1*a", "combination c 1*é")
  twin = "e\u{301}"
  second = each(
    "moment {twin} 1,1",
    "combination {twin} 1*a",
    "combination d 1*{twin}",
    "bearing {twin} 1",
  )
  expect complaint_of("{first}\n{second}")
    .starts_with("line 3: this name looks like the one on line 2")
}

// --- Capitals

const recased = "line 3: this name differs from the one on line 2 only in capital and small letters"

test "no two washouts differ only in the case of a letter, in any alphabet" {
  // Unicode has no capitals beyond these.
  for code in 0..0x1f000 {
    char = Char.of(u32(code)) else continue
    name = "{char}"
    for twin in [unicode.upper(name), unicode.lower(name), "{unicode.title_char(char)}"] {
      if twin == name { continue }

      outcome = complaint(two_named("washout", name, twin))
      expect (name, twin, outcome.starts_with("line 3: ")) == (name, twin, true)
    }
  }
}

test "no two washouts differ only in capitals, however else one is disguised" {
  (name, twin) = each(
    ("\u{e9}rosion", "E\u{301}rosion"),
    ("\u{fb02}ood", "FLOOD\u{a0}"),
    ("Straße-Nord", "STRASSE-nord"),
    ("σεισμός", "ΣΕΙΣΜΌΣ"),
    ("taşkın-iki", "TAŞKIN-İKİ"),
    ("kır", "kir"),
  )
  expect complaint(two_named("washout", name, twin)) == recased
  expect complaint(two_named("washout", twin, name)) == recased
}

// The ways to write each of a few letters. An İ in small letters is an i and a dot above.
const spellings: List<List<Text>> = [
  ["i", "ı", "I", "İ", "I\u{307}", "i\u{307}"],
  ["î", "Î", "ı\u{302}", "İ\u{302}"],
  ["į", "Į", "ı\u{328}", "İ\u{328}"],
  ["z", "Z"],
  ["ż", "Ż"],
  ["ß", "ss", "SS", "ẞ"],
  ["σ", "ς", "Σ"],
]

data Spelled { letter: u8, way: u8 }

fn Spelled.ways(self) -> List<Text> { spellings[@letter % spellings.size] }
fn Spelled.text(self) -> Text { @ways()[@way % @ways().size] }

test "no two washouts have the same letters, however each of those is written" (
  letters: List<(Spelled, u8)>,
) {
  name = "k" + letters.map(((letter, _)) => letter.text()).join("")
  twin = "K" + letters.map(((letter, way)) => Spelled { ..letter, way }.text()).join("")
  expect complaint(two_named("washout", name, twin)) == recased
}

test "two washouts of one letter each are refused just if it's the same letter" {
  (one, other) = (each(0..spellings.size), each(0..spellings.size))
  for first in spellings[one] {
    for second in spellings[other] {
      outcome = complaint(two_named("washout", "k{first}", "K{second}"))
      expect (first, second, outcome)
        == (first, second, if one == other { recased } else { "accepted" })
    }
  }
}

test "washouts whose letters differ are kept apart, as they were written" {
  // The first pairs set a Latin letter against a Cyrillic and a Greek one.
  (first, second) =
    each(("A", "\u{410}"), ("O", "\u{3bf}"), ("cote", "CÔTE"), ("a-1", "a\u{2013}1"))
  expect design_of(two_named("washout", first, second)).washouts.keys() == [first, second]
}

data Named { is_load: Bool, is_flood: Bool, has_capital: Bool }

test "the first washout that recases another is blamed, whatever comes between" (
  statements: List<Named>,
) {
  var text: Text = square, washouts = List<(Named, Int)>(), loads = List<Named>()
  for named in statements {
    if named.is_load and loads.has(named) { continue }

    line = 2 + loads.size + washouts.size
    word = if named.is_flood { "flood" } else { "ice" }
    name = if named.has_capital { word.upper_ascii() } else { word }
    if named.is_load {
      text += "load {name} 1,1\n"
      loads.push(named)
      continue
    }

    text += "washout {name} 0,0 1,0 0,1\n"
    twin = Named { ..named, has_capital: not named.has_capital }
    if washouts.first_where(((other, _)) => other == twin) is some((_, earlier)) {
      expect complaint(text)
        .starts_with("line {line}: this name differs from the one on line {earlier} ")
      return
    }

    washouts.push((named, line))
  }

  expect complaint(text) == "accepted"
}

test "an undercut's name follows the rules for a washout's" {
  (washout, undercut) = ("0,0 1,0 0,1", "0,0 1,0 1")
  (first, second) = each(
    ("washout Flood {washout}", "undercut flood {undercut}"),
    ("undercut Flood {undercut}", "washout flood {washout}"),
    ("undercut Flood {undercut}", "undercut flood {undercut}"),
  )
  expect complaint_of("{first}\n{second}") == recased
  expect complaint_of("load é 1,1\nundercut e\u{301} {undercut}")
    .starts_with("line 3: this name looks like the one on line 2")
}

test "portions whose names differ only in capitals aren't checked apart" with scenarios {
  (south, north) = ("0,0 1500,0 1500,2000 0,2000", "0,2000 1500,2000 1500,4000 0,4000")
  (statements, earlier, later) = each(
    ("load wind 2900,2000\nwashout Flood {south}\nwashout flood {north}\n", 3, 4),
    (
      "load a 3700,2000\nundercut kıyı-dibi 6000,0 6000,4000 300\nundercut KIYI-DIBI 0,0 6000,0 300\n",
      3,
      4,
    ),
    ("washout érosion {south}\nload wind 2900,2000\n\nwashout ÉROSION {north}\n", 2, 5),
  )
  expect run_tool("--rounded -", pad + statements) == refusal(
    "line {later}: this name differs from the one on line {earlier} only in capital and small letters"
  )
}

expect design_of(square + "load P 1,1\nload p 1,1").loads.keys() == ["P", "p"]
expect design_of(square + "load kır 1,1\nload kir 1,1").loads.keys() == ["kır", "kir"]

test "a load's name may differ from any other only in capitals" with scenarios {
  statements = """
    load W 3000,2000
    load w 3750,2000
    load Flood 2900,2000
    washout flood 0,0 1500,0 1500,2000 0,2000
    washout flood 0,2000 1500,2000 1500,4000 0,4000

    """
  expected = """
    {pad_rounded}
      load W at (3000, 2000) passes
        least pressure  1
      load w at (3750, 2000) passes
        least pressure  0.250
      load Flood at (2900, 2000) passes
        least pressure  0.900

    Washout flood
      area (mm^2)       18000000
      center (mm)       (3750, 2000)
      Ixx (mm^4)        24000000000000
      Iyy (mm^4)        30375000000000
      Ixy (mm^4)        0
      kern (mm)         (3000, 2000)
                        (3750, 1333.333)
                        (4500, 2000)
                        (3750, 2666.667)
      load W at (3000, 2000) passes
        least pressure  0
      load w at (3750, 2000) passes
        least pressure  1
      load Flood at (2900, 2000) FAILS
        least pressure  -0.133
        lifts most at   (6000, 0)
                        (6000, 4000)

    6 load checks, 1 failed

    """
  expect run_tool("--rounded -", pad + statements)
    == CommandResult { exit_code: 1, stdout: expected }
}
