import ./helpers { shape }

fn square_with(holes: [Str]) -> Footing {
  Footing(shape("0,0 6,0 6,6 0,6"), holes.map(hole => shape(hole)))
}

fn area_left(footing: Footing, washed_away: [Str]) -> Text? {
  contact = try footing.contact(washed_away.map(portion => shape(portion)))
  contact.section.area().exact()
}

test "a hole has to be within the outline" {
  expect square_with(["1,1 2,1 1,2", each("5,5 7,5 5,6", "7,7 8,7 8,8")]) fails :sticks_out(1)
}

test "of any number of holes, the first that sticks out is named" (strays: List<Bool>) {
  holes = strays.map(is_stray => if is_stray { "5,5 7,5 5,6" } else { "1,1 2,1 1,2" })
  _ = square_with(holes) catch problem {
    expect problem is :sticks_out(index) and strays.find(true) == index
    return
  }

  expect not strays.has(true)
}

test "a hole can't bridge a notch, even with all its corners inside" {
  expect Footing(shape("0,0 6,0 6,2 2,2 2,6 0,6"), [shape("1,1 5,1 1,5")]) fails :sticks_out(0)
}

test "holes have to leave something" {
  expect square_with(["0,0 6,0 6,6", "0,0 6,6 0,6"]) fails :leave_nothing
}

test "holes may overlap, and touch the outline" {
  expect area_left(square_with(["0,0 2,0 2,2 0,2", "1,1 3,1 3,3 1,3"]), []) == "29"
}

test "ground under both a hole and a washout is taken away once" {
  expect area_left(square_with(["2,2 4,2 4,4 2,4"]), ["-1,-1 3,-1 3,7 -1,7"]) == "16"
}

test "a washout may take all that the holes left" {
  expect area_left(square_with(["0,0 6,0 6,6"]), ["0,0 6,6 0,6"]) is none
}
