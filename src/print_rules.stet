// What ties a piece's STL file to the checked plan. Like those in rules.stet, these never run.
import ./orientation { Orientation }
import ./plan { Peg, Plan }
import ./rules
import ./setup { PrinterSize, Setup }
import ./space { Axis, Block, Direction, Point }
import ./surface { Side, Surface, Tile }

// An offset, whose parts have no limit.
spec data Vector { x: Int, y: Int, z: Int }

spec fn between(from: Point, to: Point) -> Vector {
  Vector { x: to.x - from.x, y: to.y - from.y, z: to.z - from.z }
}

spec fn toward(direction: Direction) -> Vector {
  match direction {
    :right => Vector { x: 1, y: 0, z: 0 }
    :left => Vector { x: -1, y: 0, z: 0 }
    :back => Vector { x: 0, y: 1, z: 0 }
    :front => Vector { x: 0, y: -1, z: 0 }
    :top => Vector { x: 0, y: 0, z: 1 }
    :bottom => Vector { x: 0, y: 0, z: -1 }
  }
}

spec fn cross(a: Vector, b: Vector) -> Vector {
  Vector { x: a.y * b.z - a.z * b.y, y: a.z * b.x - a.x * b.z, z: a.x * b.y - a.y * b.x }
}

pub spec fn is_on_side(corner: Point, side: Side) -> Bool {
  every axis: Axis {
    offset = corner.along(axis) - side.cube.along(axis)
    if axis == side.direction.axis {
      offset == Int(side.direction.is_positive)
    } else {
      0 <= offset <= 1
    }
  }
}

// The points go once around the side, turning left at each corner as it's seen from outside.
pub spec fn goes_around(corners: [Point; 4], side: Side) -> Bool {
  every at in 0..4 {
    (a, b, c) = (corners[at], corners[(at + 1) % 4], corners[(at + 2) % 4])
    is_on_side(a, side) and cross(between(a, b), between(b, c)) == toward(side.direction)
  }
}

// The side belongs to a cube of the piece, and the cube beyond it doesn't.
pub spec fn is_open(side: Side, plan: Plan, piece: Int) -> Bool {
  opaque
  plan.owner(side.cube) == piece and every beyond: Point {
    if between(side.cube, beyond) == toward(side.direction) { plan.owner(beyond) != piece }
  }
}

pub spec fn carries(plan: Plan, piece: Int, peg: Peg) -> Bool {
  peg.from == piece and any joint in plan.joints { joint.pegs.has(peg) }
}

// Whether the point is inside the block or on its surface.
pub spec fn is_within(point: Point, block: Block) -> Bool {
  every axis: Axis {
    block.low.along(axis) <= point.along(axis) <= block.high.along(axis)
  }
}

// The peg is its hole less the clearance, on every side but its foot. `place` is as far across that
// as `corner` is across the hole, rounded down to a micrometer.
pub spec fn is_on_peg(place: Int, corner: Point, axis: Axis, peg: Peg, setup: Setup) -> Bool {
  opaque
  (low, high) = (peg.block.low.along(axis), peg.block.high.along(axis))
  (cube, gap) = (setup.cube.units, setup.clearance.units)
  start = low * cube + if peg.direction == axis.forward() { 0 } else { gap }
  end = high * cube - if peg.direction.opposite() == axis.forward() { 0 } else { gap }
  low < high
    and start <= place <= end
    and place - start == (end - start) * (corner.along(axis) - low) / (high - low)
}

// `place` is the corner in micrometers. It's exact unless it's on one of the piece's own pegs.
pub spec fn is_measured(place: Point, corner: Point, plan: Plan, piece: Int, setup: Setup) -> Bool {
  opaque
  if any peg: Peg { carries(plan, piece, peg) and is_within(corner, peg.block) } {
    any peg: Peg {
      carries(plan, piece, peg)
        and is_within(corner, peg.block)
        and every axis: Axis { is_on_peg(place.along(axis), corner, axis, peg, setup) }
    }
  } else {
    every axis: Axis { place.along(axis) == corner.along(axis) * setup.cube.units }
  }
}

pub spec fn is_true_tile(tile: Tile, plan: Plan, piece: Int, setup: Setup) -> Bool {
  opaque
  any corners: [Point; 4] {
    goes_around(corners, tile.side) and every at in 0..4 {
      is_measured(tile.corners[at], corners[at], plan, piece, setup)
    }
  }
}

// Each open side of the piece has one tile, which is in its true place, and there are no others.
pub spec fn is_whole_surface(tiles: [Tile], plan: Plan, piece: Int, setup: Setup) -> Bool {
  (every side: Side {
    tiles.count(tile => tile.side == side) == Int(is_open(side, plan, piece))
  }) and every tile in tiles { is_true_tile(tile, plan, piece, setup) }
}

pub spec fn holds_tiles(bounds: Block, tiles: [Tile]) -> Bool {
  every tile in tiles {
    every corner in tile.corners { is_within(corner, bounds) }
  }
}

pub spec fn lies_on(corner: Point, bounds: Block, side: Direction) -> Bool {
  corner.along(side.axis)
    == (if side.is_positive { bounds.high } else { bounds.low }).along(side.axis)
}

pub spec fn reaches(tiles: [Tile], bounds: Block, side: Direction) -> Bool {
  any tile in tiles {
    any corner in tile.corners { lies_on(corner, bounds, side) }
  }
}

// The bounds are what's set on the bed. So the piece touches the bed, and is inside the printer.
pub spec fn has_printable_bounds(shape: Surface, way: Orientation, printer: PrinterSize) -> Bool {
  holds_tiles(shape.bounds, shape.tiles)
    and (every side: Direction { reaches(shape.tiles, shape.bounds, side) })
    and rules.fits_turned(shape.bounds, way, printer.micrometers())
}
