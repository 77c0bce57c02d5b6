// The messages for a wrong keyword, shape or load.
import ./input { complaint, square }

// --- Keywords

const all_keywords =
  "outline, hole, load, washout, undercut, force, moment, weight, combination or bearing"

expect complaint("") == "there's no outline"
expect complaint(square + square) == "line 2: there's already an outline"
expect complaint("0,0") == "line 1: expected {all_keywords}, but found \"0,0\""

expect complaint(square + "laod a 1,1") == "line 2: expected {all_keywords}, but found \"laod\""

// --- Shapes

expect complaint("outline 0,0\n6, 0")
  == `line 2: expected a point such as 1200,-350.5, but found "6,"`

expect complaint("outline 0,0 1,1 0,0") == "line 1: the outline needs at least three corners"
expect complaint("outline 0,0 1,0 1,0 0,1") == "line 1: the outline lists the corner (1, 0) twice"
expect complaint(square + "hole 1,1 2,2 3,3") == "line 2: the hole touches itself at (2, 2)"

expect complaint(square + "washout a 0,0 2,2 2,0 0,2")
  == "line 2: the washout crosses itself at (1, 1)"

expect complaint(square + "hole 1,1 2,1 1,2\nhole 5,5 7,5 5,6")
  == "line 3: the hole reaches outside the outline"

expect complaint(square + "hole 0,0 6,0 6,6 0,6") == "the holes leave nothing of the footing"

expect complaint(square + "washout 0,0 1,0 1,1 0,1")
  == "line 2: a washout needs a name first, with no comma in it"

// --- Loads

expect complaint(square + "load a 1,1\nload a 2,2") == "line 3: there's already a load named a"
expect complaint(square + "load a 1,1\n2,2") == "line 2: a load has a name and one position x,y"
expect complaint(square + "load") == "line 2: a load needs a name first, with no comma in it"
