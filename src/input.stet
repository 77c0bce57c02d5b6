// Reads the file that describes a footing. README.md gives its format.
import unicode
import ./action { Action }
import ./bearing { Limit }
import ./contact { Contact }
import ./footing { Footing }
import ./fraction { Fraction }
import ./geometry { Point }
import ./mistake { Mistake, mistake_on }
import ./polygon { Flaw, Polygon }
import ./undercut { Depth, Undercut }

part combinations

// The loads, combinations and washouts are by name, in the file's order.
pub type Design {
  pub readonly footing: Footing,
  pub readonly full_support: Contact,
  pub readonly loads: Map<Text, Point>,
  pub readonly combinations: Map<CombinationName, Combination>,
  pub readonly washouts: Map<Text, Washout>,
}
  // Finding the ground is slow, so it's kept with the shapes that it was found from.
  claim @footing.contact([]) == @full_support
  claim every _, washout in @washouts { @footing.contact(washout.portions) == washout.ground }

  // Every washout has less ground than full support.
  claim every _, washout in @washouts { washout.leaves_less_than(@full_support) }

  // A report that counts overloads leaves no combination out of that count.
  claim (every _, combination in @combinations { combination.limit is not none })
    or (every _, combination in @combinations { combination.limit is none })

// The shapes that wash away together, and the ground that they leave, if any.
pub data Washout { portions: List<Polygon>, ground: Contact? }

spec fn Washout.leaves_less_than(self, whole: Contact) -> Bool {
  left = @ground else return true
  not whole.section.integral(:one).is_at_most(left.section.integral(:one))
}

type Word { text: Text, line: Int, touches_comment: Bool = false }

// If it tries to go on after a comment line, its operands stop there, and `overrun` says so.
type Statement { keyword: Word, operands: List<Word>, overrun: Mistake? = none }

// What has been read so far.
type Draft {
  outline: Polygon? = none,
  holes: List<HoleDraft> = [],
  loads: Map<Text, Point> = Map(),
  actions: Map<Text, ActionDraft> = Map(),
  combinations: Map<CombinationName, CombinationDraft> = Map(),
  general_limit: LimitDraft? = none,
  own_limits: Map<Text, LimitDraft> = Map(),
  washouts: Map<Text, WashoutDraft> = Map(),
  undercuts: List<UndercutDraft> = [],
  names_by_look: Map<Text, Word> = Map(),
  washouts_by_letters: Map<Text, Word> = Map(),
}

type HoleDraft { line: Int, shape: Polygon }

// All the washouts and undercuts that share a name, and the line of the first.
type WashoutDraft { line: Int, portions: List<Polygon> = [] }

// It can only join the washout of its name once the outline has been read.
type UndercutDraft { line: Int, name: Text, undercut: Undercut }

const keywords =
  "outline, hole, load, washout, undercut, force, moment, weight, combination or bearing"

// Only one mistake is reported, and this is the only function that chooses between the kinds. Each
// check that it calls gives its first mistake, or else all of them.
pub fn parse(lines: [List<u8>]) -> Design {
  var draft = Draft {}, mistakes = List<Mistake>()
  {
    // Reading stops at a wrong statement. The names aren't matched then, since that statement may
    // have been meant to supply one.
    each_statement(lines, statement => draft.add(statement))

    // A name that's unknown may be a slip for one that then seems to be left out.
    mistakes = draft.unknown_names()
    if mistakes.is_empty() { mistakes = draft.unused_actions() + draft.missing_limits() }
    if draft.needless_limit() is some(mistake) { mistakes.push(mistake) }
  } catch mistake {
    mistakes.push(mistake)
  }

  // Undercuts and holes can't be judged without an outline, so a missing one comes after the above.
  outline = draft.outline.take()
    else fail earliest(mistakes) else Mistake { reason: "there's no outline" }

  // The earliest line is blamed, and that may be an undercut or a hole that was read before.
  draft.place_undercuts(outline) catch mistake { mistakes.push(mistake) }
  first = earliest(mistakes)
  if first is some(mistake) { draft.holes.retain(hole => hole.line < mistake.position()) }
  footing = build_footing(outline, draft.holes)
  if first is some(mistake) { fail mistake }

  // A washout that takes no ground comes last.
  combinations = draft.combine()
  Draft { loads, washouts, .. } = take draft
  full_support = footing.contact([]) else panic("a footing's holes leave something of it")
  washed = wash_away(footing, full_support, washouts)
  Design { footing, full_support, loads, combinations, washouts: washed }
}

fn earliest(mistakes: [Mistake]) -> Mistake? { mistakes.min_by(mistake => mistake.position()) }

// A washout that takes nothing is likely to have a mistyped number.
fn wash_away(
  footing: Footing,
  full_support: Contact,
  drafts: Map<Text, WashoutDraft>,
) -> Map<Text, Washout> {
  claim if succeeds {
    every _, washout in result {
      footing.contact(washout.portions) == washout.ground and washout.leaves_less_than(full_support)
    }
  }

  full_area = full_support.section.area()
  var washouts = Map<Text, Washout>()
  for name, draft in drafts {
    ground = footing.contact(draft.portions)
    if ground is some(left) and left.section.area().compare(full_area) >= 0 {
      fail mistake_on(draft.line, "the washout {name} takes no ground from under the footing")
    }

    washouts[name] = Washout { portions: draft.portions, ground }
  }

  washouts
}

fn Draft.add(edit self, statement: Statement) {
  keyword = statement.keyword
  match keyword.text {
    "outline" => {
      if @outline is not none { fail keyword.mistake("there's already an outline") }
      @outline = parse_polygon(keyword, statement.points())
    }
    "hole" => @holes.push(HoleDraft {
      line: keyword.line,
      shape: parse_polygon(keyword, statement.points()),
    })
    "washout" => {
      name = @admit_washout(statement)
      @washouts[name].portions.push(parse_polygon(keyword, statement.points(skip: 1)))
    }
    "undercut" => {
      name = @admit_washout(statement)
      @undercuts.push(UndercutDraft {
        line: keyword.line,
        name,
        undercut: parse_undercut(statement),
      })
    }
    "load" => {
      name = @admit(statement.name())
      if @loads.has(name) { fail keyword.mistake("there's already a load named {name}") }
      if @combinations.get(name) is some(namesake) {
        fail mistake_on(
          namesake.line,
          "this combination has the name of the load on line {keyword.line}",
        )
      }

      positions = statement.points(skip: 1)
      [position] = positions else fail keyword.mistake("a load has a name and one position x,y")
      @loads[name] = position
    }
    "force" => @add_action(statement, parse_force)
    "moment" => @add_action(statement, parse_moment)
    "weight" => @add_action(statement, parse_weight)
    "combination" => @add_combination(statement)
    "bearing" => @add_limit(statement)
    else => fail keyword.unexpected(keywords)
  }
}

// Adds each undercut's rectangle to the washout of its name.
fn Draft.place_undercuts(edit self, outline: Polygon) {
  sides = outline.whole_sides()
  for draft in @undercuts {
    rectangle = draft.undercut.rectangle(sides) catch obstacle {
      fail mistake_on(draft.line, obstacle.reason)
    }

    @washouts[draft.name].portions.push(rectangle)
  }
}

// Portions wash away together by name, so names that look the same have to be the same.
fn Draft.admit(edit self, name: Word) -> Text {
  first = @names_by_look.get_or_insert(look_of(name.text), name)
  if first.text != name.text {
    fail name.mistake("this name looks like the one on line {first.line}, but has other characters")
  }

  name.text
}

// A new name gets an empty washout, which keeps its line and its place in the report.
fn Draft.admit_washout(edit self, statement: Statement) -> Text {
  name = statement.name()
  admitted = @admit(name)

  // Flood and flood are likely to be meant as one washout, while W and w may well be two loads.
  first = @washouts_by_letters.get_or_insert(letters_of(name.text), name)
  if first.text != name.text {
    fail name.mistake(
      "this name differs from the one on line {first.line} only in capital and small letters"
    )
  }

  if not @washouts.has(admitted) {
    @washouts[admitted] = WashoutDraft { line: statement.keyword.line }
  }

  admitted
}

// Turkish pairs I with ı and İ with i, where other languages pair I with i, so all four count as i.
// The key has İ as an i and a dot above, which other accents may come between.
fn letters_of(name: Str) -> Text {
  key = unicode.nfd(unicode.name_key(look_of(name))).replace("ı", "i")
  unicode.graphemes(key)
    .map(letter => if letter.has('i') { letter.replace("\u{307}", "") } else { copy letter })
    .join("")
}

// Leaves out what can't be seen, and writes each accent and ligature in one way.
fn look_of(name: Str) -> Text {
  seen = unicode.split_where(name, char => char.is_space() or unicode.is_default_ignorable(char))
  unicode.nfkc(seen.join(""))
}

// A line that begins with a letter starts a statement, and any other continues the one above. Each
// statement is handled before the next is read, so that mistakes are found in order.
fn each_statement(lines: [List<u8>], handle: fn(Statement) fails Mistake) {
  var pending: Statement? = none, follows_comment = false
  for at, line in lines {
    lead = line.trim_start().first() else continue
    if lead.is_letter() {
      if pending.take() is some(finished) { handle(finished) }
    } else if follows_comment and lead != '#' {
      // The comment may have been this line's statement, so it mustn't join the one above.
      overrun = mistake_on(at + 1, "a statement can't go on after a comment line")
      if pending is some(unfinished) { handle(Statement { ..unfinished, overrun }) }
      fail overrun
    }

    follows_comment = holds_only_comment(line)
    words = split_words(line, at + 1)
    first = words.first() else continue
    if edit pending is some(statement) {
      statement.operands.extend(words)
    } else {
      pending = Statement { keyword: first, operands: words[1..] }
    }
  }

  if pending is some(finished) { handle(finished) }
}

fn holds_only_comment(line: [u8]) -> Bool {
  (before_comment, comment) = line.cut('#')
  comment is not none and before_comment.utf8_lossy().is_blank()
}

// Words are printed in the report and in messages, so none may hold a control character.
fn split_words(bytes: [u8], line: Int) -> List<Word> {
  (before_comment, comment) = bytes.cut('#')

  // A load on what looks like the next line would silently go unchecked.
  if comment is some(remark) and has_line_break(remark.utf8_lossy()) {
    fail mistake_on(line, "this comment has a line break that isn't a line feed")
  }

  text = before_comment.utf8() else fail mistake_on(line, "this isn't UTF-8 text")
  if text.words().any(word => word.chars.any(char => char.is_unsafe_to_print())) {
    fail mistake_on(line, "this has a control character")
  }

  var words = text.words().map(word => Word { text: word, line })
  if comment is not none and text == text.trim_end() and edit words.last() is some(last) {
    last.touches_comment = true
  }

  words
}

// Returns true if an editor may show some of the comment on a later line.
fn has_line_break(comment: Str) -> Bool {
  lines =
    unicode.split_where(comment, char => char is '\n'..='\r' | '\u{85}' | '\u{2028}' | '\u{2029}')
  lines[1..].any(line => not line.is_blank())
}

fn Statement.name(self) -> Word {
  if @operands.is_empty() and @overrun is some(mistake) { fail mistake }

  // A name has no comma, so that a missing one can't swallow the first corner.
  if @operands.first() is some(word) and not word.text.has(',') { return word.as_name() }

  article = if @keyword.text == "undercut" { "an" } else { "a" }
  fail @keyword.mistake("{article} {@keyword.text} needs a name first, with no comma in it")
}

fn Word.as_name(self) -> Word {
  // Otherwise pier#1 and pier#2 would both be read as pier.
  if @touches_comment {
    fail @mistake("a name can't have a #, which starts a comment")
  }

  self
}

// A bad word is an earlier mistake than an overrun, but a part of a statement can't be judged.
fn Statement.parse_operands<T>(
  self,
  skip: Size,
  parse_word: fn(Word) -> T fails Mistake,
) -> List<T> {
  parsed = @operands[skip..].map(parse_word)
  if @overrun is some(mistake) { fail mistake }
  parsed
}

fn Statement.points(self, skip: Size = 0) -> List<Point> {
  @parse_operands(skip, word => word.point())
}

// A statement that was cut short can't be blamed for its number of words.
fn Statement.miscounted(self, form: Str) -> Mistake { @overrun else @keyword.mistake(form) }

fn Word.point(self) -> Point {
  Point.parse(@text) else fail @unexpected("a point such as 1200,-350.5")
}

fn parse_polygon(keyword: Word, take points: List<Point>) -> Polygon {
  // Drawing programs often close a shape by repeating its first corner.
  if points is [first, .., last] and first == last { _ = points.pop() }
  Polygon.of(points) catch flaw { fail keyword.mistake("the {keyword.text} {describe(flaw)}") }
}

fn parse_undercut(statement: Statement) -> Undercut {
  form = "an undercut has a name, two positions x,y and a depth"
  ends = statement.operands[1..].first_items(2).map(word => word.point())
  [one, other] = ends else fail statement.miscounted(form)
  [depth] = statement.parse_operands(3, word => word.depth()) else fail statement.miscounted(form)
  Undercut { one, other, depth }
}

fn Word.depth(self) -> Depth { Depth.of(@number()) else fail @unexpected("a depth above 0") }

fn describe(flaw: Flaw) -> Text {
  match flaw {
    :too_few_corners => "needs at least three corners"
    :repeats(corner) => "lists the corner {corner.exact()} twice"
    :touches_itself(point) => "touches itself at {point.rounded()}"
    :crosses_itself(point) => "crosses itself at {point.rounded()}"
  }
}

fn build_footing(take outline: Polygon, holes: [HoleDraft]) -> Footing {
  Footing(outline, holes.map(hole => hole.shape)) catch problem {
    fail match problem {
      :sticks_out(index) => mistake_on(holes[index].line, "the hole reaches outside the outline")
      :leave_nothing => Mistake { reason: "the holes leave nothing of the footing" }
    }
  }
}

fn Word.unexpected(self, wanted: Str) -> Mistake {
  @mistake("expected {wanted}, but found \"{@text}\"")
}

fn Word.mistake(self, message: Str) -> Mistake { mistake_on(@line, message) }
