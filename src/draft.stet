// Reads each statement into a draft of the design. combinations.stet has the statements about
// actions, combinations and limits.
part of input

// What has been read so far.
type Draft {
  outline: Polygon? = none,
  holes: List<HoleDraft> = [],
  loads: Map<Text, Point> = Map(),
  actions: Map<Text, ActionDraft> = Map(),
  combinations: Map<CombinationName, CombinationDraft> = Map(),
  general_limit: LimitDraft? = none,
  own_limits: Map<Text, LimitDraft> = Map(),
  washouts: Map<Text, WashoutDraft> = Map(),
  undercuts: List<UndercutDraft> = [],
  names: Names = Names(),
}

type HoleDraft { line: Int, shape: Polygon }

// All the washouts and undercuts that share a name, and the line of the first.
type WashoutDraft { line: Int, portions: List<Polygon> = [] }

// It can only join the washout of its name once the outline has been read.
type UndercutDraft { line: Int, name: Text, undercut: Undercut }

const keywords =
  "outline, hole, load, washout, undercut, force, moment, weight, combination or bearing"

fn Draft.add(edit self, statement: Statement) {
  match statement.keyword.text {
    "outline" => @add_outline(statement)
    "hole" => @add_hole(statement)
    "load" => @add_load(statement)
    "washout" => @add_washout(statement)
    "undercut" => @add_undercut(statement)
    "force" => @add_action(statement, parse_force)
    "moment" => @add_action(statement, parse_moment)
    "weight" => @add_action(statement, parse_weight)
    "combination" => @add_combination(statement)
    "bearing" => @add_limit(statement)
    else => fail statement.keyword.unexpected(keywords)
  }
}

fn Draft.add_outline(edit self, statement: Statement) {
  keyword = statement.keyword
  if @outline is not none { fail keyword.mistake("there's already an outline") }
  @outline = parse_polygon(keyword, statement.points())
}

fn Draft.add_hole(edit self, statement: Statement) {
  keyword = statement.keyword
  @holes.push(HoleDraft { line: keyword.line, shape: parse_polygon(keyword, statement.points()) })
}

fn Draft.add_load(edit self, statement: Statement) {
  keyword = statement.keyword
  name = @names.admit(statement.name())
  if @loads.has(name) { fail keyword.mistake("there's already a load named {name}") }
  if @combinations.get(name) is some(namesake) {
    fail mistake_on(
      namesake.line,
      "this combination has the name of the load on line {keyword.line}",
    )
  }

  positions = statement.points(skip: 1)
  [position] = positions else fail keyword.mistake("a load has a name and one position x,y")
  @loads[name] = position
}

fn Draft.add_washout(edit self, statement: Statement) {
  name = @start_washout(statement)
  @washouts[name].portions.push(parse_polygon(statement.keyword, statement.points(skip: 1)))
}

fn Draft.add_undercut(edit self, statement: Statement) {
  name = @start_washout(statement)
  undercut = parse_undercut(statement)
  @undercuts.push(UndercutDraft { line: statement.keyword.line, name, undercut })
}

// A new name gets an empty washout, which keeps its line and its place in the report.
fn Draft.start_washout(edit self, statement: Statement) -> Text {
  name = @names.admit_washout(statement.name())
  if not @washouts.has(name) {
    @washouts[name] = WashoutDraft { line: statement.keyword.line }
  }

  name
}

// Adds each undercut's rectangle to the washout of its name.
fn Draft.place_undercuts(edit self, outline: Polygon) {
  sides = outline.whole_sides()
  for draft in @undercuts {
    rectangle = draft.undercut.rectangle(sides) catch obstacle {
      fail mistake_on(draft.line, obstacle.reason)
    }

    @washouts[draft.name].portions.push(rectangle)
  }
}

fn parse_polygon(keyword: Word, take points: List<Point>) -> Polygon {
  // Drawing programs often close a shape by repeating its first corner.
  if points is [first, .., last] and first == last { _ = points.pop() }
  Polygon.of(points) catch flaw { fail keyword.mistake("the {keyword.text} {describe(flaw)}") }
}

fn describe(flaw: Flaw) -> Text {
  match flaw {
    :too_few_corners => "needs at least three corners"
    :repeats(corner) => "lists the corner {corner.exact()} twice"
    :touches_itself(point) => "touches itself at {point.rounded()}"
    :crosses_itself(point) => "crosses itself at {point.rounded()}"
  }
}

fn parse_undercut(statement: Statement) -> Undercut {
  form = "an undercut has a name, two positions x,y and a depth"
  one = statement.required_operand(1, form).point()
  other = statement.required_operand(2, form).point()
  [depth] = statement.parse_operands(3, parse_depth) else fail statement.keyword.mistake(form)
  Undercut { one, other, depth }
}

fn parse_depth(word: Word) -> Depth {
  Depth.of(word.number()) else fail word.unexpected("a depth above 0")
}
