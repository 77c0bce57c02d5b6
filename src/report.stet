// Checks every load and combination on full support and after each washout, and words the results.
import ./action { Thrust }
import ./bearing { Bearing, Limit, Outcome, outcome_of }
import ./contact { Contact }
import ./geometry { Point }
import ./input { Combination, Design }
import ./kern
import ./rows { Style }
import ./washout { Washout }

// The whole report or a part of it, with the numbers of checks that failed and overloaded there.
pub type Report {
  pub readonly text: Text,
  pub readonly failures: Int,
  pub readonly overloads: Int = 0,
}

type NamedLoad = MapEntry<Text, Point>
type NamedWashout = MapEntry<Text, Washout>

// A Combination gives its weight in kPa. Here that has been spread over the footing, and is a part
// of the thrust.
type SpreadCombination { name: Text, thrust: Thrust, limit: Limit? }

// No load passes where no ground is left.
spec fn passes(ground: Contact?, load: Point) -> Bool {
  ground is some(contact) and contact.carries(load)
}

// Nor does any combination.
spec fn outcome_on(ground: Contact?, combination: SpreadCombination) -> Outcome {
  contact = ground else return :lifts
  outcome_of(contact, combination.thrust, combination.limit)
}

spec fn failures_on(
  ground: Contact?,
  loads: [NamedLoad],
  combinations: [SpreadCombination],
) -> Int {
  loads.count(load => not passes(ground, load.value))
    + combinations.count(combination => outcome_on(ground, combination) == :lifts)
}

spec fn failures_after(
  washouts: [NamedWashout],
  design: Design,
  combinations: [SpreadCombination],
) -> Int {
  washouts.sum(
    washout => failures_on(washout.value.ground, design.loads.entry_list(), combinations)
  )
}

spec fn overloads_on(ground: Contact?, combinations: [SpreadCombination]) -> Int {
  combinations.count(combination => outcome_on(ground, combination) == :overloads)
}

spec fn overloads_after(washouts: [NamedWashout], combinations: [SpreadCombination]) -> Int {
  washouts.sum(washout => overloads_on(washout.value.ground, combinations))
}

pub fn Report.of(design: Design, style: Style) -> Report {
  spec washouts = design.washouts.entry_list()
  spec intact = design.full_support
  spec spread = spread_weights(design)
  spec checks = (design.loads.size + design.combinations.size) * (1 + washouts.size)

  // Every load and combination is checked on full support and after every washout, and each failure
  // or overload counts once.
  claim result.failures
    == failures_on(intact, design.loads.entry_list(), spread)
      + failures_after(washouts, design, spread)
  claim result.overloads == overloads_on(intact, spread) + overloads_after(washouts, spread)

  // There's a block for each of those in order, and then the counts.
  claim result.text
    == check_block("Full support", intact, design.loads, spread, style).text
      + washouts.flat_map(
        washout => check_block(
          washout_title(washout.key),
          washout.value.ground,
          design.loads,
          spread,
          style,
        ).text.bytes
      )
      + decimal_with_commas(checks)
      + (if checks == 1 { " load check, " } else { " load checks, " })
      + decimal_with_commas(result.failures)
      + " failed"
      + (if spread.any(one => one.limit is not none) {
        ", " + decimal_with_commas(result.overloads) + " overloaded"
      } else {
        ""
      })
      + "\n"

  combinations = spread_weights(design)
  var report = check_block("Full support", design.full_support, design.loads, combinations, style)
  spec first = report
  for at in 0..design.washouts.size {
    invariant report.text
      == first.text + washouts[..at].flat_map(
        washout => check_block(
          washout_title(washout.key),
          washout.value.ground,
          design.loads,
          combinations,
          style,
        ).text.bytes
      )

    title = washout_title(design.washouts.key_at(at))
    ground = design.washouts.value_at(at).ground
    report.add(check_block(title, ground, design.loads, combinations, style))
  }

  count = ((design.loads.size + combinations.size) * (1 + design.washouts.size)).with_noun(
    "load check",
    "load checks",
  )
  report.text += "{count}, {report.failures.with_commas()} failed"

  // Every `bearing` that's accepted gives some combination a limit.
  if combinations.any(one => one.limit is not none) {
    report.text += ", {report.overloads.with_commas()} overloaded"
  }

  report.text += "\n"
  report
}

// Concrete over a gap still weighs, so every block has the thrusts that full support does.
fn spread_weights(design: Design) -> List<SpreadCombination> {
  spec given = design.combinations.entry_list()
  claim result.size == given.size
  claim every at in 0..given.size {
    result[at].name == given[at].key
      and result[at].thrust == given[at].value.action.on(design.full_support.section)
      and result[at].limit == given[at].value.limit
  }

  var spread = List<SpreadCombination>()
  for at in 0..design.combinations.size {
    Combination { action, limit } = design.combinations.value_at(at)
    spread.push(SpreadCombination {
      name: design.combinations.key_at(at),
      thrust: action.on(design.full_support.section),
      limit,
    })
  }

  spread
}

fn Report.add(edit self, part: Report) {
  @text += part.text
  @failures += part.failures
  @overloads += part.overloads
}

fn washout_title(name: Str) -> Text { "Washout {name}" }

// A block is the part of the report for one ground: full support, or what a washout leaves.
fn check_block(
  title: Str,
  ground: Contact?,
  loads: Map<Text, Point>,
  combinations: [SpreadCombination],
  style: Style,
) -> Report {
  spec entries = loads.entry_list()
  claim result.failures == failures_on(ground, entries, combinations)
  claim result.overloads == overloads_on(ground, combinations)
  claim result.text
    == title
      + "\n"
      + describe_ground(ground, style)
      + entries.flat_map(load => check_load(ground, load.key, load.value, style).text.bytes)
      + combinations.flat_map(one => check_combination(ground, one, style).text.bytes)
      + "\n"

  var report = Report { text: "{title}\n{describe_ground(ground, style)}", failures: 0 }
  spec heading = report.text
  for at in 0..loads.size {
    invariant report.text
      == heading
        + entries[..at].flat_map(load => check_load(ground, load.key, load.value, style).text.bytes)

    report.add(check_load(ground, loads.key_at(at), loads.value_at(at), style))
  }

  for combination in combinations { report.add(check_combination(ground, combination, style)) }

  report.text += "\n"
  report
}

fn describe_ground(ground: Contact?, style: Style) -> Text {
  // Each property has its own label, and is of the same ground that the loads are checked on.
  claim if ground is some(contact) {
    result
      == style.number_row("area (mm^2)", contact.section.area()).bytes
        + style.point_rows("center (mm)", [contact.section.center()])
        + style.number_row("Ixx (mm^4)", contact.section.ixx())
        + style.number_row("Iyy (mm^4)", contact.section.iyy())
        + style.number_row("Ixy (mm^4)", contact.section.ixy())
        + style.point_rows("kern (mm)", kern.corners(contact))
  }

  contact = ground else return "  no ground is left under the footing\n"
  section = contact.section
  var text = style.number_row("area (mm^2)", section.area())
  text += style.point_rows("center (mm)", [section.center()])
  text += style.number_row("Ixx (mm^4)", section.ixx())
  text += style.number_row("Iyy (mm^4)", section.iyy())
  text += style.number_row("Ixy (mm^4)", section.ixy())
  text += style.point_rows("kern (mm)", kern.corners(contact))
  text
}

fn check_load(ground: Contact?, name: Str, position: Point, style: Style) -> Report {
  spec word = if passes(ground, position) { "passes" } else { "FAILS" }
  claim result.failures == Int(not passes(ground, position)) and result.overloads == 0
  claim result.text.starts_with(
    "  load " + name.bytes + " at " + style.place(position) + " " + word + "\n"
  )

  // It ends with the verdict's least pressure, and the corners that it names.
  claim if ground is some(contact) {
    result.text.ends_with(
      style.number_row("  least pressure", contact.check(position).least_pressure).bytes
        + style.point_rows("  lifts most at", contact.check(position).lifting_most)
    )
  }

  verdict = ground.map(contact => contact.check(position))
  has_passed = verdict is some(found) and found.passes()
  outcome = if has_passed { "passes" } else { "FAILS" }
  var text = "  load {name} at {style.place(position)} {outcome}\n"
  if verdict is some(found) {
    text += style.number_row("  least pressure", found.least_pressure)
    text += style.point_rows("  lifts most at", found.lifting_most)
  }

  Report { text, failures: Int(not has_passed) }
}

fn check_combination(ground: Contact?, combination: SpreadCombination, style: Style) -> Report {
  spec expected = outcome_on(ground, combination)
  spec word = match expected {
    :passes => "passes"
    :lifts => "FAILS"
    :overloads => "OVERLOADS"
  }

  spec heading = "  combination " + combination.name.bytes + " " + word + "\n"
  claim result.failures == Int(expected == :lifts)
  claim result.overloads == Int(expected == :overloads)
  claim if ground is some(contact) {
    result.text
      == heading
        + describe_thrust(combination.thrust, style)
        + describe_bearing(
          Bearing.of(contact, combination.thrust, combination.limit),
          combination.limit,
          style,
        )
  } else {
    result.text == heading
  }

  bearing = ground.map(contact => Bearing.of(contact, combination.thrust, combination.limit))
  outcome = bearing?.outcome else Outcome.lifts
  var text = "  combination {combination.name} {outcome.word}\n"
  if bearing is some(found) {
    text += describe_thrust(combination.thrust, style)
    text += describe_bearing(found, combination.limit, style)
  }

  Report { text, failures: Int(outcome == :lifts), overloads: Int(outcome == :overloads) }
}

fn describe_thrust(thrust: Thrust, style: Style) -> Text {
  spec force = style.number_row("  force (kN)", thrust.kilonewtons())
  claim if thrust.resultant() is some(point) {
    result == force.bytes + style.point_rows("  resultant (mm)", [point])
  } else {
    result == force
  }

  var text = style.number_row("  force (kN)", thrust.kilonewtons())
  if thrust.resultant() is some(point) { text += style.point_rows("  resultant (mm)", [point]) }
  text
}

fn describe_bearing(bearing: Bearing, limit: Limit?, style: Style) -> Text {
  spec least = style.number_row("  least (kPa)", bearing.least)
  claim if bearing.outcome == :lifts {
    result == least.bytes + style.point_rows("  lifts most at", bearing.worst)
  } else {
    result
      == least.bytes
        + style.number_row("  greatest (kPa)", bearing.greatest)
        + (if limit is some(allowed) { style.number_row("  allowed (kPa)", allowed) } else { "" })
        + style.point_rows("  greatest at", bearing.worst)
  }

  var text = style.number_row("  least (kPa)", bearing.least)

  // A plane understates the greatest pressure once a corner lifts.
  if bearing.outcome == :lifts {
    return text + style.point_rows("  lifts most at", bearing.worst)
  }

  text += style.number_row("  greatest (kPa)", bearing.greatest)
  if limit is some(allowed) { text += style.number_row("  allowed (kPa)", allowed) }
  text += style.point_rows("  greatest at", bearing.worst)
  text
}
