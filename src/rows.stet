// How the report lays out numbers and points.
import ./fraction { Fraction }
import ./geometry { Point }

const label_width = 16

pub data Style { rounded_only: Bool }

// The text has the exact form, unless only the rounded one was asked for.
spec fn Style.shows(self, text: [u8], exact: [u8], rounded: [u8]) -> Bool {
  text.contains(if @rounded_only { rounded } else { exact })
}

pub fn Style.place(self, point: Point) -> Text {
  if @rounded_only { point.rounded() } else { point.exact() }
}

pub fn Style.number_row(self, label: Str, number: Fraction) -> Text {
  claim @shows(result, number.exact(), number.rounded())

  @row(label, number.exact(), number.rounded())
}

// Only the first row has the label, and no points make no rows.
pub fn Style.point_rows(self, label: Str, points: [Point]) -> Text {
  claim every point in points { @shows(result, point.exact(), point.rounded()) }
  claim if points.is_empty() { result == "" }

  var rows = ""
  for at, point in points {
    rows += @row(if at == 0 { label } else { "" }, point.exact(), point.rounded())
  }

  rows
}

fn Style.row(self, label: Str, exact: Str, rounded: Str) -> Text {
  claim @shows(result, exact, rounded)

  value = if @rounded_only or rounded == exact { "{rounded}" } else { "{exact} ~ {rounded}" }
  "  {label.pad_end(label_width)}  {value}\n"
}
