import ./helpers { cut, force, moments, number }

const pad = "0,0 6000,0 6000,4000 0,4000"

fn total(action: Action, holes: [Str] = []) -> Text {
  thrust = action.on(Section.of(cut(pad, holes)))
  place = thrust.resultant().map(resultant => resultant.exact()) else "no resultant"
  "{thrust.kilonewtons().exact()}, {place}"
}

expect total(force("2.5", "1/3,-7")) == "5/2, (1/3, -7)"
expect total(force("100", "0,0").plus(force("300", "4000,2000"))) == "400, (3000, 1500)"

test "a moment in kN m moves the resultant toward greater x and y" {
  wind = moments("1", "0.5")
  expect total(force("10", "0,0").plus(wind)) == "10, (100, 50)"
  expect total(force("10", "0,0").plus(wind.times(number("-3/2")))) == "10, (-150, -75)"
}

test "a weight stands at the center of the footing, less its holes" {
  concrete = Action.of_weight(number("25"))
  expect total(concrete) == "600, (3000, 2000)"
  expect total(concrete, ["500,1000 2000,1000 2000,3000 500,3000"]) == "525, (3250, 2000)"
}

test "a force that's zero or upward has no resultant" {
  expect total(force("-1", "5,5")) == "-1, no resultant"
  expect total(force("1", "5,5").plus(force("-1", "0,0"))) == "0, no resultant"
}

test "a long sum of decimals keeps a short denominator" {
  var sum = Action.nothing()
  for _ in 0..1000 {
    sum = sum.plus(force("0.1", "1,1")).plus(force("0.25", "1,1"))
  }

  expect total(sum) == "350, (1, 1)" and sum.denominator.to_int() == 100
}

expect moments("1200.000000", "0.500000").denominator.to_int() == 2
