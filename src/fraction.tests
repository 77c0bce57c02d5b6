import ./helpers { number }

expect number("1200").exact() == "1200"
expect number("+007").exact() == "7"
expect number("-0").exact() == "0"
expect number("-12.50").exact() == "-25/2"
expect number("-0.1").exact() == "-1/10"
expect number(".5").exact() == "1/2"
expect number("8000/6").exact() == "4000/3"
expect number("-6/3").exact() == "-2"

test "what isn't a number is refused" {
  text =
    each("", "-", ".", ".-5", "1.-5", "1.2.3", "1e3", "1/0", "1/-2", "1/", "/2", "1.5/2", "3mm")
  expect Fraction.parse(text) is none
}

test "a number may have any length" {
  digits = "9".repeat(6000)
  expect number(digits).exact() == digits
}

expect number("4000/3").rounded() == "1333.333"
expect number("-2/3").rounded() == "-0.667"
expect number("6/3").rounded() == "2"
expect number("0.99999").rounded() == "1.000"
expect number("-0.00001").rounded() == "-0.000"

test "a half is rounded to even, and a hair more or less to the nearest" {
  expect number("0.0005").rounded() == "0.000" and number("0.0015").rounded() == "0.002"
  expect number("-0.0025").rounded() == "-0.002" and number("-0.0035").rounded() == "-0.004"
  expect number("0.00050000000000000000000001").rounded() == "0.001"
  expect number("0.00149999999999999999999999").rounded() == "0.001"
}

type Denominator = Int where 1 <= it <= 1000

test "what's printed exactly reads back the same" (above: Int, below: Denominator) {
  fraction = number("{above}/{below}")
  expect number(fraction.exact()).compare(fraction) == 0
}
