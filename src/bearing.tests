import ./action { Action }
import ./helpers { Peg, Site, force, ground, moments, number, points }

const pad = "0,0 6000,0 6000,4000 0,4000"

fn bearing(action: Action, limit: Str?, holes: [Str] = []) -> Bearing {
  contact = ground(pad, holes)
  var allowed: Limit? = none
  if limit is some(text) { allowed = number(text) }
  Bearing.of(contact, action.on(contact.section), allowed)
}

test "a pressure at the limit passes, and the least step above it overloads" {
  storm = force("3600", "3500,2000")
  expect bearing(storm, none).outcome == :passes and bearing(storm, "225").outcome == :passes
  found = bearing(storm, "224.999999999999999999999999999999")
  expect found.outcome == :overloads and found.worst == points("6000,0 6000,4000")
  expect found.least.exact() == "75" and found.greatest.exact() == "225"
}

test "of several corners above the limit, only the worst is named" {
  expect bearing(force("3600", "3100,1900"), "1").worst == points("6000,0")
}

test "lifting comes before overloading" {
  found = bearing(force("3600", "5000,2000"), "1")
  expect found.outcome == :lifts and found.worst == points("0,0 0,4000")
}

test "even pressure names every corner, a hole's too" {
  (weight, outcome) = each(("2", Outcome.overloads), ("-2", Outcome.lifts))
  found = bearing(Action.of_weight(number(weight)), "1", ["1,1 2,1 1,2"])
  expect found.outcome == outcome
  expect found.worst == points("0,0 0,4000 1,1 1,2 2,1 6000,0 6000,4000")
}

test "with no force, any moment lifts, and none passes" {
  expect bearing(moments("0", "0.000001"), none).worst == points("0,0 6000,0")
  expect bearing(Action.nothing(), "1").outcome == :passes
}

test "a downward force fails as a load in its place does, and an upward one always" (
  site: Site,
  at: Peg,
) {
  contact = Contact.of(site.region()) else return
  downward = Action.of_force(number("7/3"), at.point())
  found = Bearing.of(contact, downward.on(contact.section), none)
  verdict = contact.check(at.point())
  expect (found.outcome == :passes) == verdict.passes() and found.worst == verdict.lifting_most

  upward = downward.times(number("-1"))
  expect Bearing.of(contact, upward.on(contact.section), none).outcome == :lifts
}
