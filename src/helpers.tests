// Short ways to write shapes and forces in tests.
import ./action { Action }
import ./contact { Contact }
import ./fraction { Fraction }
import ./geometry { Point }
import ./polygon { Polygon }
import ./region { Region }

pub fn number(text: Str) -> Fraction { Fraction.parse(text) else panic("not a number") }
pub fn point(text: Str) -> Point { Point.parse(text) else panic("not a point") }
pub fn points(text: Str) -> List<Point> { text.words().map(word => point(word)) }
pub fn shape(text: Str) -> Polygon { Polygon.of(points(text)) }
pub fn force(size: Str, at: Str) -> Action { Action.of_force(number(size), point(at)) }
pub fn moments(a: Str, b: Str) -> Action { Action.of_moments(number(a), number(b)) }

pub fn cut(outline: Str, cuts: [Str]) -> Region {
  Region.difference([shape(outline)], cuts.map(corners => shape(corners)))
}

pub fn ground(outline: Str, cuts: [Str]) -> Contact {
  Contact.of(cut(outline, cuts)) else panic("no ground is left")
}

// Generated shapes lie on a small grid, so that their corners and edges often coincide.
pub type Step = Int where 0 <= it <= 6
pub data Peg { x: Step, y: Step }

pub fn Peg.point(self) -> Point { point("{@x},{@y}") }

pub data Sketch { pegs: [Peg; 7] }

// Grows a polygon a peg at a time, leaving out each peg that would spoil it.
pub fn Sketch.polygon(self) -> Polygon? {
  var corners = [@pegs[0], @pegs[1]].map(peg => peg.point())
  var grown: Polygon? = none
  for peg in @pegs[2..] {
    grown = Polygon.of(corners + [peg.point()]) catch _ { continue }
    corners.push(peg.point())
  }

  grown
}

// A generated outline, with up to three shapes cut out of it.
pub data Site { outline: Sketch, cuts: [Sketch?; 3] }

pub fn Site.kept(self) -> List<Polygon> { [@outline].filter_map(sketch => sketch.polygon()) }
pub fn Site.removed(self) -> List<Polygon> { @cuts.filter_map(sketch => (try sketch).polygon()) }
pub fn Site.region(self) -> Region { Region.difference(@kept(), @removed()) }
