// What's wrong with the input. `input.parse` decides which mistake is reported.

// A mistake of the whole file has no line.
pub data Mistake { line: Int? = none, reason: Text }

pub fn mistake_on(line: Int, reason: Str) -> Mistake { Mistake { line, reason } }

pub fn Mistake.message(self) -> Text {
  if @line is some(line) { "line {line}: {@reason}" } else { @reason }
}

// A mistake of the whole file counts as coming after every line.
pub fn Mistake.position(self) -> Int { @line else Int.max_value() }
