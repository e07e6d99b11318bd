import ./helpers { solid }

// The ends of a box on each axis, in a block of 10 by 10 by 10 cubes of 2.5 mm.
fn box_ends(typed: Str) -> List<(Int, Int)> {
  box = read_box(typed, 2.5, solid(10, 10, 10))
  Axis.all.map(axis => (box.low.along(axis), box.high.along(axis)))
}

test "a range takes in the cubes that it overlaps, but not those that it only touches" {
  expect box_ends("x=2.5-7.5")[0] == (1, 3)
  expect box_ends("x=2.499-7.501")[0] == (0, 4)
  expect box_ends("x=3-3.001")[0] == (1, 2)
}

test "a box's ranges come in any order, may reach past the model, and may be left out" {
  expect box_ends("z=0-5,x=20-99,y=5-10") == [(8, 10), (2, 4), (0, 2)]
  expect box_ends("y=5-9223372036854775.807") == [(0, 10), (2, 10), (0, 10)]
}

test "a box that's mistyped is refused" {
  for typed in [
    "", "x", "x=", "x=1", "x=1-", "x=-1-2", "x=1-2-3", "x=1-2,", "w=1-2", "x=1-2.0001",
  ] {
    expect box_ends(typed) fails Mistake.bad_box
  }

  expect box_ends("x=0-5,y=0-5,x=0-5") fails Mistake.repeated_axis
  expect box_ends(each("x=3-3", "y=0-5,x=4-3")) fails Mistake.not_rising
}

test "a box that's buried, or outside the model, is refused" {
  expect box_ends(
    each("x=2.5-22.5,y=2.5-22.5,z=2.5-22.5", "z=25-30", "z=9000000000-9000000001")
  ) fails Mistake.no_surface
}

fn seam_in_block(typed: Str) -> Seam { read_seam(typed, 2.5, solid(10, 10, 10)) }

test "a plane moves to the nearest boundary between cubes, or the lower if it's halfway" {
  expect ["y=5", "y=6.25", "y=6.251", "y=1.251"].map(typed => seam_in_block(typed).plane())
    == [2, 2, 3, 1]
}

test "ranges narrow a seam, in any order" {
  expect seam_in_block(each("z=5,x=0-3,y=20-99", "y=20-99,z=5,x=0-3")).lows
    == Block { low: Point { x: 0, y: 8, z: 1 }, high: Point { x: 2, y: 10, z: 2 } }
}

test "a seam that's mistyped is refused" {
  for typed in ["", "z", "z=", "5", "z=-5", "z=5,", "z=5.0001", "z=5-10", "z=5,x=5", "z=5,w=0-5"] {
    expect seam_in_block(typed) fails Mistake.bad_seam
  }

  expect seam_in_block(each("z=5,z=0-9", "z=5,x=0-5,x=5-9")) fails Mistake.repeated_axis
  expect seam_in_block("z=5,x=5-5") fails Mistake.not_rising
}

test "a seam with no pair is refused" {
  expect seam_in_block(each("z=0", "z=1.25", "z=23.751", "z=5,x=25-30")) fails Mistake.no_pair
  expect read_seam("z=1,x=1-3", 1, model.parse("##.\n\n#..\n")) fails Mistake.no_pair
  expect read_seam("z=9223372036854775.807", 0.001, solid(2, 2, 2)) fails Mistake.no_pair
}
