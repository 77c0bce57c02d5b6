// Checks every load on full support and after each washout, and words the results.
import ./contact { Contact }
import ./geometry { Point }
import ./input { Design }
import ./kern
import ./polygon { Polygon }
import ./rows { Style }

// The whole report or a part of it, with the number of load checks that failed there.
pub type Report { pub readonly text: Text, pub readonly failures: Int }

type Load = MapEntry<Text, Point>
type Washout = MapEntry<Text, List<Polygon>>

// No load passes where no ground is left.
spec fn passes(ground: Contact?, load: Point) -> Bool {
  ground is some(contact) and contact.carries(load)
}

spec fn failures_on(ground: Contact?, loads: [Load]) -> Int {
  loads.count(load => not passes(ground, load.value))
}

spec fn failures_after(washouts: [Washout], design: Design) -> Int {
  washouts.sum(
    washout => failures_on(design.footing.contact(washout.value), design.loads.entry_list())
  )
}

pub fn Report.of(design: Design, style: Style) -> Report {
  spec washouts = design.washouts.entry_list()
  spec intact = design.footing.contact([])
  spec checks = design.loads.size * (1 + washouts.size)

  // Every load is checked on full support and after every washout, and each failure counts once.
  claim result.failures
    == failures_on(intact, design.loads.entry_list()) + failures_after(washouts, design)

  // There's a block for each of those in order, and then the counts.
  claim result.text
    == check_case("Full support", intact, design.loads, style).text
      + washouts.flat_map(
        washout => check_washout(design, washout.key, washout.value, style).text.bytes
      )
      + decimal_with_commas(checks)
      + (if checks == 1 { " load check, " } else { " load checks, " })
      + decimal_with_commas(result.failures)
      + " failed\n"

  var report = check_case("Full support", design.footing.contact([]), design.loads, style)
  spec first = report
  for at in 0..design.washouts.size {
    invariant report.text
      == first.text + washouts[..at].flat_map(
        washout => check_washout(design, washout.key, washout.value, style).text.bytes
      )

    report.add(
      check_washout(design, design.washouts.key_at(at), design.washouts.value_at(at), style)
    )
  }

  count = (design.loads.size * (1 + design.washouts.size)).with_noun("load check", "load checks")
  report.text += "{count}, {report.failures.with_commas()} failed\n"
  report
}

fn Report.add(edit self, part: Report) {
  @text += part.text
  @failures += part.failures
}

fn check_washout(design: Design, name: Str, portions: [Polygon], style: Style) -> Report {
  spec ground = design.footing.contact(portions)
  claim design.footing.contact(portions) returns _
  claim result.failures == failures_on(ground, design.loads.entry_list())
  claim result == check_case("Washout {name}", ground, design.loads, style)

  check_case("Washout {name}", design.footing.contact(portions), design.loads, style)
}

fn check_case(title: Str, ground: Contact?, loads: Map<Text, Point>, style: Style) -> Report {
  spec entries = loads.entry_list()
  claim result.failures == failures_on(ground, entries)
  claim result.text
    == title
      + "\n"
      + describe_ground(ground, style)
      + entries.flat_map(load => check_load(ground, load.key, load.value, style).text.bytes)
      + "\n"

  var report = Report { text: "{title}\n{describe_ground(ground, style)}", failures: 0 }
  for at in 0..loads.size {
    invariant report.failures == failures_on(ground, entries[..at])

    report.add(check_load(ground, loads.key_at(at), loads.value_at(at), style))
  }

  report.text += "\n"
  report
}

fn describe_ground(ground: Contact?, style: Style) -> Text {
  // Each property has its own label, and is of the same ground that the loads are checked on.
  claim if ground is some(contact) {
    result
      == style.number_row("area (mm^2)", contact.section.area()).bytes
        + style.point_rows("center (mm)", [contact.section.center()])
        + style.number_row("Ixx (mm^4)", contact.section.ixx())
        + style.number_row("Iyy (mm^4)", contact.section.iyy())
        + style.number_row("Ixy (mm^4)", contact.section.ixy())
        + style.point_rows("kern (mm)", kern.corners(contact))
  }

  contact = ground else return "  no ground is left under the footing\n"
  section = contact.section
  var text = style.number_row("area (mm^2)", section.area())
  text += style.point_rows("center (mm)", [section.center()])
  text += style.number_row("Ixx (mm^4)", section.ixx())
  text += style.number_row("Iyy (mm^4)", section.iyy())
  text += style.number_row("Ixy (mm^4)", section.ixy())
  text += style.point_rows("kern (mm)", kern.corners(contact))
  text
}

fn check_load(ground: Contact?, name: Str, position: Point, style: Style) -> Report {
  spec word = if passes(ground, position) { "passes" } else { "FAILS" }
  claim result.failures == Int(not passes(ground, position))
  claim result.text.starts_with(
    "  load " + name.bytes + " at " + style.place(position) + " " + word + "\n"
  )

  // It ends with the verdict's least pressure, and the corners that it names.
  claim if ground is some(contact) {
    result.text.ends_with(
      style.number_row("  least pressure", contact.check(position).least_pressure).bytes
        + style.point_rows("  lifts most at", contact.check(position).lifting_most)
    )
  }

  verdict = ground.map(contact => contact.check(position))
  has_passed = verdict is some(found) and found.passes()
  outcome = if has_passed { "passes" } else { "FAILS" }
  var text = "  load {name} at {style.place(position)} {outcome}\n"
  if verdict is some(found) {
    text += style.number_row("  least pressure", found.least_pressure)
    text += style.point_rows("  lifts most at", found.lifting_most)
  }

  Report { text, failures: Int(not has_passed) }
}
