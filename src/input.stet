// Reads the file that describes a footing. README.md gives its format.
import ./footing { Footing }
import ./geometry { Point }
import ./polygon { Flaw, Polygon }

// The loads and washouts are by name, in the file's order.
pub data Design { footing: Footing, loads: Map<Text, Point>, washouts: Map<Text, List<Polygon>> }

pub data Mistake { message: Text }

type Word { text: Text, line: Int }
type Statement { keyword: Word, operands: List<Word> }

pub fn parse(lines: [List<u8>]) -> Design {
  var outline: Polygon? = none
  var holes = List<(Word, Polygon)>()
  var loads = Map<Text, Point>(), washouts = Map<Text, List<Polygon>>()
  for statement in statements(lines) {
    Statement { keyword, operands } = statement
    match keyword.text {
      "outline" => {
        if outline is not none { fail keyword.mistake("there's already an outline") }
        outline = parse_polygon(keyword, operands)
      }
      "hole" => holes.push((keyword, parse_polygon(keyword, operands)))
      "washout" => {
        name = statement.name()
        washouts.get_or_insert(name, []).push(parse_polygon(keyword, operands[1..]))
      }
      "load" => {
        name = statement.name()
        if loads.has(name) { fail keyword.mistake("there's already a load named {name}") }
        [_, position] = operands else fail keyword.mistake("a load has a name and one position x,y")
        loads[name] = position.point()
      }
      else => fail keyword.unexpected("outline, hole, load or washout")
    }
  }

  footing = build_footing(outline else fail Mistake { message: "there's no outline" }, holes)
  Design { footing, loads, washouts }
}

// A line that begins with a letter starts a statement, and any other continues the one above.
fn statements(lines: [List<u8>]) -> List<Statement> {
  var found = List<Statement>()
  for at, line in lines {
    words = split_words(line, at + 1)
    first = words.first() else continue
    if first.text[0].is_letter() or found.is_empty() {
      found.push(Statement { keyword: first, operands: words[1..] })
    } else {
      found[found.size - 1].operands.extend(words)
    }
  }

  found
}

// Words are printed in the report and in messages, so none may hold a control character.
fn split_words(bytes: [u8], line: Int) -> List<Word> {
  (before_comment, _) = bytes.cut('#')
  text = before_comment.utf8() else fail mistake_on(line, "this isn't UTF-8 text")
  if text.words().any(word => word.chars.any(char => char.is_unsafe_to_print())) {
    fail mistake_on(line, "this has a control character")
  }

  text.words().map(word => Word { text: word, line })
}

// A name has no comma, so that a missing one can't swallow the first corner.
fn Statement.name(self) -> Text {
  if @operands.first() is some(word) and not word.text.has(',') { return word.text }
  fail @keyword.mistake("a {@keyword.text} needs a name first, with no comma in it")
}

fn Word.point(self) -> Point {
  Point.parse(@text) else fail @unexpected("a point such as 1200,-350.5")
}

fn parse_polygon(keyword: Word, corners: [Word]) -> Polygon {
  var points = corners.map(corner => corner.point())

  // Drawing programs often close a shape by repeating its first corner.
  if points is [first, .., last] and first == last { _ = points.pop() }
  Polygon.of(points) catch flaw { fail keyword.mistake("the {keyword.text} {describe(flaw)}") }
}

fn describe(flaw: Flaw) -> Text {
  match flaw {
    :too_few_corners => "needs at least three corners"
    :repeats(corner) => "lists the corner {corner.exact()} twice"
    :touches_itself(point) => "touches itself at {point.rounded()}"
    :crosses_itself(point) => "crosses itself at {point.rounded()}"
  }
}

fn build_footing(take outline: Polygon, holes: [(Word, Polygon)]) -> Footing {
  Footing(outline, holes.map(((_, hole)) => hole)) catch problem {
    fail match problem {
      :sticks_out(index) => holes[index].0.mistake("the hole reaches outside the outline")
      :leave_nothing => Mistake { message: "the holes leave nothing of the footing" }
    }
  }
}

fn Word.unexpected(self, wanted: Str) -> Mistake {
  @mistake("expected {wanted}, but found \"{@text}\"")
}

fn Word.mistake(self, message: Str) -> Mistake { mistake_on(@line, message) }
fn mistake_on(line: Int, message: Str) -> Mistake { Mistake { message: "line {line}: {message}" } }
