// How the report lays out numbers and points.
import ./fraction { Fraction }
import ./geometry { Point }

const label_width = 16

pub data Style { rounded_only: Bool }

pub fn Style.place(self, point: Point) -> Text {
  if @rounded_only { point.rounded() } else { point.exact() }
}

pub fn Style.number_row(self, label: Str, number: Fraction) -> Text {
  @row(label, number.exact(), number.rounded())
}

// Only the first row has the label, and no points make no rows.
pub fn Style.point_rows(self, label: Str, points: [Point]) -> Text {
  var rows = ""
  for at, point in points {
    rows += @row(if at == 0 { label } else { "" }, point.exact(), point.rounded())
  }

  rows
}

fn Style.row(self, label: Str, exact: Str, rounded: Str) -> Text {
  value = if @rounded_only or rounded == exact { "{rounded}" } else { "{exact} ~ {rounded}" }
  "  {label.pad_end(label_width)}  {value}\n"
}
