import ./helpers { solid }

// The ends of a box on each axis, in a block of 10 by 10 by 10 cubes of 2.5 mm.
fn box_ends(typed: Str) -> List<(Int, Int)> {
  box = read_box(typed, 2.5, solid(10, 10, 10))
  Axis.all.map(axis => (box.low.along(axis), box.high.along(axis)))
}

test "a range takes in the cubes that it overlaps, but not those that it only touches" {
  expect box_ends("x=2.5-7.5")[0] == (1, 3)
  expect box_ends("x=2.499-7.501")[0] == (0, 4)
  expect box_ends("x=3-3.001")[0] == (1, 2)
}

test "a box's ranges come in any order, may reach past the model, and may be left out" {
  expect box_ends("z=0-5,x=20-99,y=5-10") == [(8, 10), (2, 4), (0, 2)]
  expect box_ends("y=5-9223372036854775.807") == [(0, 10), (2, 10), (0, 10)]
}

test "a box that's mistyped is refused" {
  for typed in [
    "", "x", "x=", "x=1", "x=1-", "x=-1-2", "x=1-2-3", "x=1-2,", "w=1-2", "x=1-2.0001",
  ] {
    expect box_ends(typed) fails Mistake.bad_box
  }

  expect box_ends("x=0-5,y=0-5,x=0-5") fails Mistake.repeated_axis
  expect box_ends(each("x=3-3", "y=0-5,x=4-3")) fails Mistake.not_rising
}

test "a box that's buried, or outside the model, is refused" {
  expect box_ends(
    each("x=2.5-22.5,y=2.5-22.5,z=2.5-22.5", "z=25-30", "z=9000000000-9000000001")
  ) fails Mistake.no_surface
}
