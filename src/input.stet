// Reads the file that describes a footing. README.md gives its format.
import ./action { Action }
import ./bearing { Limit }
import ./contact { Contact }
import ./footing { Footing }
import ./fraction { Fraction }
import ./geometry { Point }
import ./mistake { Mistake, mistake_on }
import ./names { Names }
import ./polygon { Flaw, Polygon }
import ./statement { Statement, each_statement }
import ./undercut { Depth, Undercut }
import ./washout { Washout }
import ./word { Word }

part combinations

// The loads, combinations and washouts are by name, in the file's order.
pub type Design {
  pub readonly footing: Footing,
  pub readonly full_support: Contact,
  pub readonly loads: Map<Text, Point>,
  pub readonly combinations: Map<CombinationName, Combination>,
  pub readonly washouts: Map<Text, Washout>,
}
  // Finding the ground is slow, so it's kept with the shapes that it was found from.
  claim @footing.contact([]) == @full_support
  claim every _, washout in @washouts { @footing.contact(washout.portions) == washout.ground }

  // Every washout has less ground than full support.
  claim every _, washout in @washouts { washout.leaves_less_than(@full_support) }

  // A report that counts overloads leaves no combination out of that count.
  claim (every _, combination in @combinations { combination.limit is not none })
    or (every _, combination in @combinations { combination.limit is none })

// What has been read so far.
type Draft {
  outline: Polygon? = none,
  holes: List<HoleDraft> = [],
  loads: Map<Text, Point> = Map(),
  actions: Map<Text, ActionDraft> = Map(),
  combinations: Map<CombinationName, CombinationDraft> = Map(),
  general_limit: LimitDraft? = none,
  own_limits: Map<Text, LimitDraft> = Map(),
  washouts: Map<Text, WashoutDraft> = Map(),
  undercuts: List<UndercutDraft> = [],
  names: Names = Names(),
}

type HoleDraft { line: Int, shape: Polygon }

// All the washouts and undercuts that share a name, and the line of the first.
type WashoutDraft { line: Int, portions: List<Polygon> = [] }

// It can only join the washout of its name once the outline has been read.
type UndercutDraft { line: Int, name: Text, undercut: Undercut }

const keywords =
  "outline, hole, load, washout, undercut, force, moment, weight, combination or bearing"

// Only one mistake is reported, and this is the only function that chooses between the kinds. Each
// check that it calls gives its first mistake, or else all of them.
pub fn parse(lines: [List<u8>]) -> Design {
  var draft = Draft {}, mistakes = List<Mistake>()
  {
    // Reading stops at a wrong statement. The names aren't matched then, since that statement may
    // have been meant to supply one.
    each_statement(lines, statement => draft.add(statement))

    // A name that's unknown may be a slip for one that then seems to be left out.
    mistakes = draft.unknown_names()
    if mistakes.is_empty() { mistakes = draft.unused_actions() + draft.missing_limits() }
    if draft.needless_limit() is some(mistake) { mistakes.push(mistake) }
  } catch mistake {
    mistakes.push(mistake)
  }

  // Undercuts and holes can't be judged without an outline, so a missing one comes after the above.
  outline = draft.outline.take()
    else fail earliest(mistakes) else Mistake { reason: "there's no outline" }

  // The earliest line is blamed, and that may be an undercut or a hole that was read before.
  draft.place_undercuts(outline) catch mistake { mistakes.push(mistake) }
  first = earliest(mistakes)
  if first is some(mistake) { draft.holes.retain(hole => hole.line < mistake.position()) }
  footing = build_footing(outline, draft.holes)
  if first is some(mistake) { fail mistake }

  // A washout that takes no ground comes last.
  combinations = draft.combine()
  Draft { loads, washouts, .. } = take draft
  full_support = footing.contact([]) else panic("a footing's holes leave something of it")
  washed = build_washouts(footing, full_support, washouts)
  Design { footing, full_support, loads, combinations, washouts: washed }
}

fn earliest(mistakes: [Mistake]) -> Mistake? { mistakes.min_by(mistake => mistake.position()) }

// A washout that takes nothing is likely to have a mistyped number.
fn build_washouts(
  footing: Footing,
  full_support: Contact,
  drafts: Map<Text, WashoutDraft>,
) -> Map<Text, Washout> {
  claim if succeeds {
    every _, washout in result {
      footing.contact(washout.portions) == washout.ground and washout.leaves_less_than(full_support)
    }
  }

  var washouts = Map<Text, Washout>()
  for name, draft in drafts {
    washouts[name] = Washout.of(footing, full_support, draft.portions)
      else fail mistake_on(draft.line, "the washout {name} takes no ground from under the footing")
  }

  washouts
}

fn Draft.add(edit self, statement: Statement) {
  keyword = statement.keyword
  match keyword.text {
    "outline" => {
      if @outline is not none { fail keyword.mistake("there's already an outline") }
      @outline = parse_polygon(keyword, statement.points())
    }
    "hole" => @holes.push(HoleDraft {
      line: keyword.line,
      shape: parse_polygon(keyword, statement.points()),
    })
    "washout" => {
      name = @start_washout(statement)
      @washouts[name].portions.push(parse_polygon(keyword, statement.points(skip: 1)))
    }
    "undercut" => {
      name = @start_washout(statement)
      @undercuts.push(UndercutDraft {
        line: keyword.line,
        name,
        undercut: parse_undercut(statement),
      })
    }
    "load" => {
      name = @names.admit(statement.name())
      if @loads.has(name) { fail keyword.mistake("there's already a load named {name}") }
      if @combinations.get(name) is some(namesake) {
        fail mistake_on(
          namesake.line,
          "this combination has the name of the load on line {keyword.line}",
        )
      }

      positions = statement.points(skip: 1)
      [position] = positions else fail keyword.mistake("a load has a name and one position x,y")
      @loads[name] = position
    }
    "force" => @add_action(statement, parse_force)
    "moment" => @add_action(statement, parse_moment)
    "weight" => @add_action(statement, parse_weight)
    "combination" => @add_combination(statement)
    "bearing" => @add_limit(statement)
    else => fail keyword.unexpected(keywords)
  }
}

// Adds each undercut's rectangle to the washout of its name.
fn Draft.place_undercuts(edit self, outline: Polygon) {
  sides = outline.whole_sides()
  for draft in @undercuts {
    rectangle = draft.undercut.rectangle(sides) catch obstacle {
      fail mistake_on(draft.line, obstacle.reason)
    }

    @washouts[draft.name].portions.push(rectangle)
  }
}

// A new name gets an empty washout, which keeps its line and its place in the report.
fn Draft.start_washout(edit self, statement: Statement) -> Text {
  name = @names.admit_washout(statement.name())
  if not @washouts.has(name) {
    @washouts[name] = WashoutDraft { line: statement.keyword.line }
  }

  name
}

fn parse_polygon(keyword: Word, take points: List<Point>) -> Polygon {
  // Drawing programs often close a shape by repeating its first corner.
  if points is [first, .., last] and first == last { _ = points.pop() }
  Polygon.of(points) catch flaw { fail keyword.mistake("the {keyword.text} {describe(flaw)}") }
}

fn parse_undercut(statement: Statement) -> Undercut {
  form = "an undercut has a name, two positions x,y and a depth"
  one = statement.required_operand(1, form).point()
  other = statement.required_operand(2, form).point()
  [depth] = statement.parse_operands(3, parse_depth) else fail statement.keyword.mistake(form)
  Undercut { one, other, depth }
}

fn parse_depth(word: Word) -> Depth {
  Depth.of(word.number()) else fail word.unexpected("a depth above 0")
}

fn describe(flaw: Flaw) -> Text {
  match flaw {
    :too_few_corners => "needs at least three corners"
    :repeats(corner) => "lists the corner {corner.exact()} twice"
    :touches_itself(point) => "touches itself at {point.rounded()}"
    :crosses_itself(point) => "crosses itself at {point.rounded()}"
  }
}

fn build_footing(take outline: Polygon, holes: [HoleDraft]) -> Footing {
  Footing(outline, holes.map(hole => hole.shape)) catch problem {
    fail match problem {
      :sticks_out(index) => mistake_on(holes[index].line, "the hole reaches outside the outline")
      :leave_nothing => Mistake { reason: "the holes leave nothing of the footing" }
    }
  }
}
