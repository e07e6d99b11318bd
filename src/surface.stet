// A piece's surface in micrometers, where it lies in the sculpture.
part surface_proofs

import ./check { Approved }
import ./plan { Peg, Plan }
import ./print_rules
import ./rules
import ./setup { Setup }
import ./space { Axis, Block, Direction, Point }

// One side of a cube.
pub data Side { cube: Point, direction: Direction }

// The corners go counterclockwise, as they're seen from outside.
pub fn Side.corners(self) -> [Point; 4] {
  claim print_rules.goes_around(result, self)

  first = if @direction.is_positive { @cube.moved(@direction) } else { @cube }
  (along, across) = @direction.axis.others()

  // x, z and y make a left-handed set.
  is_reversed = @direction.is_positive == (@direction.axis == :y)
  (a, b) = if is_reversed {
    (across.forward(), along.forward())
  } else {
    (along.forward(), across.forward())
  }

  [first, first.moved(a), first.moved(a).moved(b), first.moved(b)]
}

spec fn times_listed(sides: [Side], side: Side) -> Int { sides.count(each => each == side) }

fn add_open_sides(edit sides: List<Side>, cube: Point, plan: Plan, index: Int) {
  claim every side: Side {
    times_listed(sides, side)
      == times_listed(old sides, side)
        + Int(side.cube == cube and print_rules.is_open(side, plan, index))
  }

  if plan.owner(cube) != index { return }
  for at, direction in Direction.all {
    invariant every side: Side {
      times_listed(sides, side)
        == times_listed(old sides, side) + Int(
          side.cube == cube and Int(side.direction) < at and print_rules.is_open(side, plan, index)
        )
    }

    is_open = plan.owner(cube.moved(direction)) != index
    if is_open { sides.push(Side { cube, direction }) }
  }
}

// Whether the list has each open side of the cubes that come before x, y, z, and no other side.
spec fn is_listed_up_to(sides: [Side], plan: Plan, index: Int, x: Int, y: Int, z: Int) -> Bool {
  every side: Side {
    cube = side.cube
    is_earlier = cube.z < z or (cube.z == z and (cube.y < y or (cube.y == y and cube.x < x)))
    times_listed(sides, side) == Int(is_earlier and print_rules.is_open(side, plan, index))
  }
}

// The sides of the piece's cubes that don't lie against another of its cubes.
fn open_sides(plan: Plan, index: Int) -> List<Side> {
  proved require rules.has_true_bounds(plan)
  claim every side: Side {
    times_listed(result, side) == Int(print_rules.is_open(side, plan, index))
  }

  Block { low, high } = plan.pieces[index].bounds
  prove every side: Side {
    if print_rules.is_open(side, plan, index) { plan.pieces[index].bounds.has(side.cube) }
  }

  var sides = List<Side>()
  for z in low.z..high.z {
    for y in low.y..high.y {
      for x in low.x..high.x {
        invariant is_listed_up_to(sides, plan, index, x, y, z)

        add_open_sides(edit sides, Point { x, y, z }, plan, index)
      }
    }
  }

  sides
}

// The peg has some length and width left when the clearance has come off.
spec fn is_solid(peg: Peg, setup: Setup) -> Bool {
  setup.leaves_peg() and rules.has_stated_size(peg, setup.limits())
}

// Where a corner of one of the peg's cubes goes, along one axis.
fn shrunk(corner: Point, axis: Axis, peg: Peg, setup: Setup) -> Int {
  claim if is_solid(peg, setup) and peg.block.has_corner(corner) {
    print_rules.is_on_peg(result, corner, axis, peg, setup)
  }

  (cube, gap) = (setup.cube.units, setup.clearance.units)
  (low, high) = (peg.block.low.along(axis), peg.block.high.along(axis))
  is_lengthwise = axis == peg.direction.axis
  start = low * cube + if is_lengthwise and peg.direction.is_positive { 0 } else { gap }
  end = high * cube - if is_lengthwise and not peg.direction.is_positive { 0 } else { gap }
  start + share(end - start, corner.along(axis) - low, high - low)
}

fn share(length: Int, part: Int, whole: Int) -> Int {
  claim if length >= 0 and 0 <= part <= whole and whole > 0 { 0 <= result <= length }

  length * part / whole
}

// What's needed to measure one piece.
data Ruler { plan: read Plan, piece: Int, pegs: List<Peg>, setup: Setup }

spec fn Ruler.is_true(self) -> Bool {
  every peg: Peg { @pegs.has(peg) == print_rules.carries(@plan, @piece, peg) }
    and every peg in @pegs { is_solid(peg, @setup) }
}

// A hole is exactly its cubes, so its wall is too. The clearance comes off the peg's sides and tip.
fn Ruler.measured(self, corner: Point) -> Point {
  claim if @is_true() {
    print_rules.is_measured(result, corner, @plan, @piece, @setup)
  }

  if @pegs.first_where(each => each.block.has_corner(corner)) is some(peg) {
    Point {
      x: shrunk(corner, :x, peg, @setup),
      y: shrunk(corner, :y, peg, @setup),
      z: shrunk(corner, :z, peg, @setup),
    }
  } else {
    corner.scaled(@setup.cube.units)
  }
}

// An open side, and its corners in micrometers.
pub data Tile { side: Side, corners: [Point; 4] }

fn Ruler.tile(self, side: Side) -> Tile {
  claim result.side == side
  claim if @is_true() { print_rules.is_true_tile(result, @plan, @piece, @setup) }

  [a, b, c, d] = side.corners()
  Tile { side, corners: [@measured(a), @measured(b), @measured(c), @measured(d)] }
}

fn Tile.bounds(self) -> Block {
  claim every corner in @corners { print_rules.is_within(corner, result) }
  claim every side: Direction {
    any corner in @corners { print_rules.lies_on(corner, result, side) }
  }

  [a, b, c, d] = @corners
  Block.of_point(a).joined(Block.of_point(b)).joined(Block.of_point(c)).joined(Block.of_point(d))
}

fn bounds_of(tiles: [Tile]) -> Block {
  claim print_rules.holds_tiles(result, tiles)
  claim every side: Direction { print_rules.reaches(tiles, result, side) }

  var bounds = tiles[0].bounds()
  for at, tile in tiles {
    invariant print_rules.holds_tiles(bounds, tiles[..at])
    invariant every side: Direction { print_rules.reaches(tiles, bounds, side) }

    bounds = bounds.joined(tile.bounds())
  }

  bounds
}

// `bounds` comes from the tiles and not from the piece's cubes. A peg is shorter than its cubes, so
// a piece that stands on its pegs would otherwise hover over the bed.
pub data Surface { tiles: List<Tile>, bounds: Block }

// The tiles aren't merged, so that they meet corner to corner and a slicer finds no cracks.
pub fn of_piece(approved: Approved, index: Int) -> Surface {
  claim print_rules.is_whole_surface(result.tiles, approved.plan, index, approved.setup)
  claim print_rules.has_printable_bounds(
    result,
    approved.plan.pieces[index].pose.orientation,
    approved.setup.printer,
  )

  pegs = approved.plan.pegs().filter(peg => peg.from == index)
  ruler = Ruler { plan: approved.plan, piece: index, pegs, setup: approved.setup }
  prove ruler.is_true()
  tiles = open_sides(approved.plan, index).map(side => ruler.tile(side))
  bounds = bounds_of(tiles)
  proof fits_printer(approved, index, tiles, bounds)
  Surface { bounds, tiles }
}
