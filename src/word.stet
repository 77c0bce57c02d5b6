// A word of the input, and the kinds of value that several statements read from one.
import ./fraction { Fraction }
import ./geometry { Point }
import ./mistake { Mistake, mistake_on }

pub data Word { text: Text, line: Int, touches_comment: Bool = false }

pub fn Word.number(self) -> Fraction {
  Fraction.parse(@text) else fail @unexpected("a number such as 1200 or -12.5")
}

pub fn Word.point(self) -> Point {
  Point.parse(@text) else fail @unexpected("a point such as 1200,-350.5")
}

pub fn Word.as_name(self) -> Word {
  // Otherwise pier#1 and pier#2 would both be read as pier.
  if @touches_comment {
    fail @mistake("a name can't have a #, which starts a comment")
  }

  self
}

pub fn Word.unexpected(self, wanted: Str) -> Mistake {
  @mistake("expected {wanted}, but found \"{@text}\"")
}

pub fn Word.mistake(self, reason: Str) -> Mistake { mistake_on(@line, reason) }
