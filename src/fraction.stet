// Exact fractions of any size, as they're read, compared and printed.
import big { Integer, Nat }
import system
import ./ratio { Ratio }

// The places that `rounded` keeps.
const decimal_places = 3

// A fraction is only put in lowest terms when it's printed, since that's far slower than comparing
// two. So use `compare`, and not `==`.
pub data Fraction { numerator: Integer, denominator: Integer } where denominator.sign() > 0

pub spec fn Fraction.ratio(self) -> Ratio {
  Ratio { above: @numerator.value(), below: @denominator.value() }
}

pub spec fn Fraction.is_at_most(self, other: Fraction) -> Bool {
  @numerator.value() * other.denominator.value() <= other.numerator.value() * @denominator.value()
}

pub fn Fraction.is_negative(self) -> Bool {
  claim result == (@numerator.value() < 0)

  proof @numerator.equals_by_value(Integer.from_int(0))
  @numerator.sign() < 0
}

pub fn Fraction.negated(self) -> Fraction {
  claim result.ratio() == @ratio().negated()

  Fraction { ..self, numerator: @numerator.neg() }
}

// Returns -1, 0 or 1, as this fraction is less than, equal to or greater than the other.
pub fn Fraction.compare(self, other: Fraction) -> Int {
  claim (result <= 0) == @is_at_most(other)
  claim (result >= 0) == other.is_at_most(self)

  @numerator.mul(other.denominator).compare(other.numerator.mul(@denominator))
}

pub fn find_least(fractions: [Fraction]) -> Size {
  require fractions.size > 0

  claim result < fractions.size
  claim every other in fractions { fractions[result].is_at_most(other) }

  var best: Size = 0
  for at, candidate in fractions {
    if candidate.compare(fractions[best]) < 0 { best = at }
  }

  best
}

// Divides a number by one of its factors.
pub fn exact_quotient(number: Integer, factor: Integer) -> Integer {
  claim factor.value() != 0
  claim result.value() * factor.value() == number.value()

  division = number.div_rem_truncated(factor) else panic("a factor is never zero")
  if not division.remainder.is_zero() { panic("a factor leaves no remainder") }
  division.quotient
}

// Returns the greatest common divisor.
pub fn common_factor(a: Integer, b: Integer) -> Integer {
  claim result.value() >= 0

  a.magnitude.gcd(b.magnitude).to_integer()
}

// Reads a whole number, a decimal or a fraction, such as 1200, -12.5 or 4000/3.
pub fn Fraction.parse(text: Str) -> Fraction? {
  if text.cut('/') is (above, some(below)) {
    denominator = (try Nat.parse_decimal(below, system.no_limit)).to_integer()
    if denominator.is_zero() { return none }
    return Fraction { numerator: try Integer.parse_decimal(above, system.no_limit), denominator }
  }

  (whole, after_point) = text.cut('.')
  decimals = after_point else ""
  if not decimals.bytes.all(byte => byte.is_digit()) { return none }
  Fraction {
    numerator: try Integer.parse_decimal("{whole}{decimals}", system.no_limit),
    denominator: Integer.from_int(10).pow(decimals.size),
  }
}

// Reads two numbers with a comma between them, such as 1200,-350.5.
pub fn Fraction.parse_pair(text: Str) -> (Fraction, Fraction)? {
  (before, after) = text.cut(',')
  (try Fraction.parse(before), try Fraction.parse(try after))
}

// Returns the fraction in lowest terms, such as 4000/3, or a whole number by itself.
pub fn Fraction.exact(self) -> Text {
  claim any printed: Fraction {
    printed.ratio().equals(@ratio()) and result == printed.spelled()
  }

  factor = common_factor(@numerator, @denominator)
  reduced = Fraction {
    numerator: exact_quotient(@numerator, factor),
    denominator: exact_quotient(@denominator, factor),
  }

  above = reduced.numerator.decimal()
  is_whole = reduced.denominator.compare(Integer.from_int(1)) == 0
  text = if is_whole { above } else { "{above}/{reduced.denominator.decimal()}" }
  prove reduced.ratio().equals(@ratio()) and text == reduced.spelled()
  text
}

spec fn Fraction.spelled(self) -> [u8] {
  above = signed_decimal(@numerator.value())
  if @denominator.value() == 1 { above } else { above + "/" + signed_decimal(@denominator.value()) }
}

// Returns the nearest decimal, such as 1333.333, or a whole number by itself. A negative number
// always keeps its sign, so that a corner that barely lifts shows -0.000.
pub fn Fraction.rounded(self) -> Text {
  division = @numerator.div_rem_truncated(@denominator) else panic("a denominator is never zero")
  if division.remainder.is_zero() { return "{division.quotient}" }

  scaled = @numerator.abs().mul_int(10.pow(decimal_places))
  units = scaled.div_rounded(@denominator, :half_even) else panic("a denominator is never zero")
  digits = units.decimal().pad_start(decimal_places + 1, '0')
  point = digits.size - decimal_places
  sign = if @is_negative() { "-" } else { "" }
  "{sign}{digits[..point]}.{digits[point..]}"
}
