// Short ways to write shapes in tests.
import ./geometry { Point }

pub fn point(text: Str) -> Point { Point.parse(text) else panic("not a point") }
pub fn points(text: Str) -> List<Point> { text.words().map(word => point(word)) }

// Generated shapes lie on a small grid, so that their corners and edges often coincide.
pub type Step = Int where 0 <= it <= 6
pub data Peg { x: Step, y: Step }

pub fn Peg.point(self) -> Point { point("{@x},{@y}") }
