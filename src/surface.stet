// A piece's surface in micrometers, where it lies in the sculpture.
import ./check { Approved }
import ./plan { Peg, Plan }
import ./setup { Setup }
import ./space { Axis, Block, Direction, Point }

// One side of a cube.
pub data Side { cube: Point, direction: Direction }

// The corners go counterclockwise, as they're seen from outside.
pub fn Side.corners(self) -> [Point; 4] {
  first = if @direction.is_positive { @cube.moved(@direction) } else { @cube }
  (along, across) = @direction.axis.others()

  // x, z and y make a left-handed set.
  is_reversed = @direction.is_positive == (@direction.axis == :y)
  (a, b) = if is_reversed {
    (across.forward(), along.forward())
  } else {
    (along.forward(), across.forward())
  }

  [first, first.moved(a), first.moved(a).moved(b), first.moved(b)]
}

// The sides of the piece's cubes that don't lie against another of its cubes.
fn open_sides(plan: Plan, index: Int) -> List<Side> {
  var sides = List<Side>()
  plan.pieces[index].bounds.each(cube => {
    if plan.owner(cube) != index { return }
    for direction in Direction.all {
      if plan.owner(cube.moved(direction)) != index { sides.push(Side { cube, direction }) }
    }
  })

  sides
}

// Where a corner of one of the peg's cubes goes, along one axis.
fn shrunk(corner: Point, axis: Axis, peg: Peg, setup: Setup) -> Int {
  (cube, gap) = (setup.cube.units, setup.clearance.units)
  (low, high) = (peg.block.low.along(axis), peg.block.high.along(axis))
  is_lengthwise = axis == peg.direction.axis
  start = low * cube + if is_lengthwise and peg.direction.is_positive { 0 } else { gap }
  end = high * cube - if is_lengthwise and not peg.direction.is_positive { 0 } else { gap }
  start + (end - start) * (corner.along(axis) - low) / (high - low)
}

// A hole is exactly its cubes, so its wall is too. The clearance comes off the peg's sides and tip.
fn measured(corner: Point, pegs: [Peg], setup: Setup) -> Point {
  peg = pegs.first_where(each => each.block.has_corner(corner))
    else return corner.scaled(setup.cube.units)
  Point {
    x: shrunk(corner, :x, peg, setup),
    y: shrunk(corner, :y, peg, setup),
    z: shrunk(corner, :z, peg, setup),
  }
}

// An open side, and its corners in micrometers.
pub data Tile { side: Side, corners: [Point; 4] }

fn tile(side: Side, pegs: [Peg], setup: Setup) -> Tile {
  [a, b, c, d] = side.corners()
  Tile {
    side,
    corners: [
      measured(a, pegs, setup),
      measured(b, pegs, setup),
      measured(c, pegs, setup),
      measured(d, pegs, setup),
    ],
  }
}

fn bounds_of(tiles: [Tile]) -> Block {
  var bounds = Block { low: tiles[0].corners[0], high: tiles[0].corners[0] }
  for each in tiles {
    for corner in each.corners { bounds = bounds.joined(Block { low: corner, high: corner }) }
  }

  bounds
}

// `bounds` comes from the tiles and not from the piece's cubes. A peg is shorter than its cubes, so
// a piece that stands on its pegs would otherwise hover over the bed.
pub data Surface { tiles: List<Tile>, bounds: Block }

// The tiles aren't merged, so that they meet corner to corner and a slicer finds no cracks.
pub fn of_piece(approved: Approved, index: Int) -> Surface {
  pegs = approved.plan.pegs().filter(peg => peg.from == index)
  tiles = open_sides(approved.plan, index).map(side => tile(side, pegs, approved.setup))
  Surface { bounds: bounds_of(tiles), tiles }
}
