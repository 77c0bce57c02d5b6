// Why an undercut's rectangle is square to its side, and has the right depth.
part of undercut

// A step that's square, leftward and of the right length stays so however its fractions are
// written.
proof fn equal_steps_reach_alike(
  step: (Ratio, Ratio),
  same: (Ratio, Ratio),
  side: Edge,
  depth: Depth,
) {
  require reaches_in(step, side, depth)
  require step.0.below > 0, step.1.below == step.0.below
  require same.0.below > 0, same.1.below == same.0.below
  require same.0.equals(step.0), same.1.equals(step.1)

  claim reaches_in(same, side, depth)

  (run, rise) = offset(side.from, side.to)
  (x, y, size) = (step.0.above, step.1.above, step.0.below)
  (new_x, new_y, new_size) = (same.0.above, same.1.above, same.0.below)
  (above, below) = (depth.ratio().above, depth.ratio().below)
  spelled_out(run, rise, step.0, step.1, depth.ratio())
  spelled_out(run, rise, same.0, same.1, depth.ratio())
  rescaled(run.above, rise.above, x, y, size, new_x, new_y, new_size, above, below)
}

proof fn spelled_out(run: Ratio, rise: Ratio, x: Ratio, y: Ratio, depth: Ratio) {
  require run.below > 0, rise.below == run.below, x.below > 0, y.below == x.below, depth.below > 0

  claim (run.times(x).plus(rise.times(y)).above == 0)
    == (run.above * x.above + rise.above * y.above == 0)
  claim rise.times(x).minus(run.times(y)).is_negative()
    == (rise.above * x.above < run.above * y.above)
  claim x.times(x).plus(y.times(y)).equals(depth.times(depth))
    == ((x.above * x.above + y.above * y.above) * depth.below * depth.below
      == depth.above * depth.above * x.below * x.below)

  squares = x.above * x.above + y.above * y.above
  size = x.below * x.below
  cancels(squares * depth.below * depth.below, depth.above * depth.above * size, size)
}

proof fn rescaled(
  run: Int,
  rise: Int,
  x: Int,
  y: Int,
  size: Int,
  new_x: Int,
  new_y: Int,
  new_size: Int,
  above: Int,
  below: Int,
) {
  require size > 0, new_size > 0, new_x * size == x * new_size, new_y * size == y * new_size

  claim if run * x + rise * y == 0 { run * new_x + rise * new_y == 0 }
  claim if rise * x < run * y { rise * new_x < run * new_y }
  claim if (x * x + y * y) * below * below == above * above * size * size {
    (new_x * new_x + new_y * new_y) * below * below == above * above * new_size * new_size
  }

  (squares, new_squares) = (x * x + y * y, new_x * new_x + new_y * new_y)
  prove new_squares * size * size == squares * new_size * new_size
  cancels(new_squares * below * below, above * above * new_size * new_size, size * size)
}

proof fn cancels(a: Int, b: Int, factor: Int) {
  require factor > 0
  claim (a * factor == b * factor) == (a == b)
}

// The side's own direction, turned a quarter to the left and scaled to the depth.
spec fn quarter_turn(side: Edge, length: Int, depth: Depth) -> (Ratio, Ratio) {
  (run, rise) = offset(side.from, side.to)
  scale = depth.ratio().over(whole(length))
  (whole(-rise.above).times(scale), whole(run.above).times(scale))
}

proof fn quarter_turn_reaches_in(side: Edge, length: Int, depth: Depth) {
  spec along = offset(side.from, side.to)

  require length > 0,
    length * length == along.0.above * along.0.above + along.1.above * along.1.above

  claim reaches_in(quarter_turn(side, length, depth), side, depth)

  (x, y) = quarter_turn(side, length, depth)
  turned_numbers(along.0.above, along.1.above, x, y, length, depth.ratio())
  spelled_out(along.0, along.1, x, y, depth.ratio())
}

proof fn turned_numbers(run: Int, rise: Int, x: Ratio, y: Ratio, length: Int, depth: Ratio) {
  require length > 0, length * length == run * run + rise * rise, depth.above > 0
  require x.above == -rise * depth.above,
    y.above == run * depth.above,
    x.below == depth.below * length

  claim run * x.above + rise * y.above == 0
  claim rise * x.above < run * y.above
  claim (x.above * x.above + y.above * y.above) * depth.below * depth.below
    == depth.above * depth.above * x.below * x.below
}
