// A piece's surface as a binary STL file, in millimeters, turned the way that it's to be printed.
import ./check { Approved }
import ./plan { Peg }
import ./setup { Setup }
import ./space { Axis, Block, Direction, Point }

// The corners are in micrometers, and go counterclockwise as they're seen from outside.
type Triangle = [Point; 3]

// The corners of one side of a cube, counterclockwise as they're seen from outside.
fn square(cube: Point, side: Direction) -> [Point; 4] {
  first = if side.is_positive { cube.moved(side) } else { cube }
  (along, across) = side.axis.others()

  // x, z and y make a left-handed set.
  is_reversed = side.is_positive == (side.axis == :y)
  (a, b) = if is_reversed {
    (across.forward(), along.forward())
  } else {
    (along.forward(), across.forward())
  }

  [first, first.moved(a), first.moved(a).moved(b), first.moved(b)]
}

fn has_corner(block: Block, corner: Point) -> Bool {
  Axis.all.all(axis => block.low.along(axis) <= corner.along(axis) <= block.high.along(axis))
}

// A hole is exactly its cubes, so its wall is too. The clearance comes off the peg's sides and tip.
fn shrunk(corner: Point, peg: Peg, setup: Setup) -> Point {
  (cube, gap) = (setup.cube.units, setup.clearance.units)
  var moved = corner
  for axis in Axis.all {
    (low, high) = (peg.block.low.along(axis), peg.block.high.along(axis))
    is_lengthwise = axis == peg.direction.axis
    start = low * cube + if is_lengthwise and peg.direction.is_positive { 0 } else { gap }
    end = high * cube - if is_lengthwise and not peg.direction.is_positive { 0 } else { gap }
    moved = moved.placed(axis, start + (end - start) * (corner.along(axis) - low) / (high - low))
  }

  moved
}

// Each open side of a cube is two triangles. They aren't merged, so that they meet corner to corner
// and a slicer finds no cracks.
fn each_triangle(approved: Approved, index: Int, add: fn(Triangle)) {
  (plan, setup) = (approved.plan, approved.setup)
  piece = plan.pieces[index]
  pegs = plan.pegs().filter(peg => peg.from == index)
  bounds = Block {
    low: piece.bounds.low.scaled(setup.cube.units),
    high: piece.bounds.high.scaled(setup.cube.units),
  }

  piece.bounds.each(cube => {
    if plan.owner(cube) != index { return }
    for side in Direction.all {
      if plan.owner(cube.moved(side)) == index { continue }
      corners = square(cube, side).map(corner => {
        exact = if pegs.first_where(peg => has_corner(peg.block, corner)) is some(peg) {
          shrunk(corner, peg, setup)
        } else {
          corner.scaled(setup.cube.units)
        }

        piece.pose.orientation.turned_corner(exact, bounds)
      })

      add([corners[0], corners[1], corners[2]])
      add([corners[0], corners[2], corners[3]])
    }
  })
}

// Every triangle is square to an axis, so the signs of the cross product are its unit normal.
fn normal(triangle: Triangle) -> [Int; 3] {
  a = Block { low: triangle[0], high: triangle[1] }.size()
  b = Block { low: triangle[0], high: triangle[2] }.size()
  [(a.y * b.z - a.z * b.y).sign(), (a.z * b.x - a.x * b.z).sign(), (a.x * b.y - a.y * b.x).sign()]
}

const header_size = 80

pub fn file(approved: Approved, index: Int) -> List<u8> {
  var body = List<u8>(), count: u32 = 0
  each_triangle(approved, index, triangle => {
    for part in normal(triangle) { body.put_le32(F32(part).bits()) }
    for corner in triangle {
      for part in [corner.x, corner.y, corner.z] { body.put_le32(F32(F64(part) / 1000.0).bits()) }
    }

    body.put_le16(0)
    count += 1
  })

  concat(["piece {index + 1}, in millimeters".pad_end(header_size), count.le_bytes(), body])
}
