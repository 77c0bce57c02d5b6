// Checks every load on full support and after each washout, and words the results.
import ./contact { Contact, Verdict }
import ./fraction { Fraction }
import ./geometry { Point }
import ./input { Design }
import ./kern

const label_width = 16

pub type Report { rounded_only: Bool, pub readonly text: Text = "", pub readonly failures: Int = 0 }

pub fn Report.of(design: Design, rounded_only: Bool) -> Report {
  var report = Report { rounded_only }
  report.add_case("Full support", design.footing.contact([]), design.loads)
  for name, portions in design.washouts {
    report.add_case("Washout {name}", design.footing.contact(portions), design.loads)
  }

  checks = design.loads.size * (1 + design.washouts.size)
  failed = report.failures.with_commas()
  report.text += "{checks.with_noun("load check", "load checks")}, {failed} failed\n"
  report
}

fn Report.add_case(edit self, title: Str, ground: Contact?, loads: Map<Text, Point>) {
  @text += "{title}\n"
  if ground is some(contact) {
    @add_properties(contact)
    for name, position in loads { @add_verdict(name, position, contact.check(position)) }
  } else {
    @text += "  no ground is left under the footing\n"
    for name, position in loads { @add_load(name, position, passes: false) }
  }

  @text += "\n"
}

fn Report.add_properties(edit self, contact: Contact) {
  section = contact.section
  @add_number("area (mm^2)", section.area())
  @add_points("center (mm)", [section.center()])
  @add_number("Ixx (mm^4)", section.ixx())
  @add_number("Iyy (mm^4)", section.iyy())
  @add_number("Ixy (mm^4)", section.ixy())
  @add_points("kern (mm)", kern.corners(contact))
}

fn Report.add_verdict(edit self, name: Str, position: Point, verdict: Verdict) {
  @add_load(name, position, verdict.passes())
  @add_number("  least pressure", verdict.least_pressure)
  @add_points("  lifts most at", verdict.lifting_most)
}

fn Report.add_load(edit self, name: Str, position: Point, passes: Bool) {
  outcome = if passes { "passes" } else { "FAILS" }
  place = if @rounded_only { position.rounded() } else { position.exact() }
  @text += "  load {name} at {place} {outcome}\n"
  if not passes { @failures += 1 }
}

fn Report.add_number(edit self, label: Str, number: Fraction) {
  @add_row(label, number.exact(), number.rounded())
}

fn Report.add_points(edit self, label: Str, points: [Point]) {
  for at, point in points {
    @add_row(if at == 0 { label } else { "" }, point.exact(), point.rounded())
  }
}

fn Report.add_row(edit self, label: Str, exact: Str, rounded: Str) {
  value = if @rounded_only or rounded == exact { "{rounded}" } else { "{exact} ~ {rounded}" }
  @text += "  {label.pad_end(label_width)}  {value}\n"
}
