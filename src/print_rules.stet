// What ties a piece's STL file to the checked plan. Like those in rules.stet, these never run.
import ./orientation { Orientation }
import ./plan { Peg, Plan }
import ./rules
import ./setup { PrinterSize, Setup }
import ./space { Axis, Block, Direction, Point }
import ./surface { Side, Surface, Tile }

// An offset, whose parts have no limit.
spec data Vector { x: Int, y: Int, z: Int }

spec fn between(from: Point, to: Point) -> Vector {
  Vector { x: to.x - from.x, y: to.y - from.y, z: to.z - from.z }
}

spec fn toward(direction: Direction) -> Vector {
  match direction {
    :right => Vector { x: 1, y: 0, z: 0 }
    :left => Vector { x: -1, y: 0, z: 0 }
    :back => Vector { x: 0, y: 1, z: 0 }
    :front => Vector { x: 0, y: -1, z: 0 }
    :top => Vector { x: 0, y: 0, z: 1 }
    :bottom => Vector { x: 0, y: 0, z: -1 }
  }
}

spec fn cross(a: Vector, b: Vector) -> Vector {
  Vector { x: a.y * b.z - a.z * b.y, y: a.z * b.x - a.x * b.z, z: a.x * b.y - a.y * b.x }
}

pub spec fn is_on_side(corner: Point, side: Side) -> Bool {
  every axis: Axis {
    offset = corner.along(axis) - side.cube.along(axis)
    if axis == side.direction.axis {
      offset == Int(side.direction.is_positive)
    } else {
      0 <= offset <= 1
    }
  }
}

// The points go once around the side, turning left at each corner as it's seen from outside.
pub spec fn goes_around(corners: [Point; 4], side: Side) -> Bool {
  every at in 0..4 {
    (a, b, c) = (corners[at], corners[(at + 1) % 4], corners[(at + 2) % 4])
    is_on_side(a, side) and cross(between(a, b), between(b, c)) == toward(side.direction)
  }
}

pub spec fn is_beyond(cube: Point, side: Side) -> Bool {
  between(side.cube, cube) == toward(side.direction)
}

// The side belongs to a cube of the piece, and the cube beyond it doesn't.
pub spec fn is_open(side: Side, plan: Plan, piece: Int) -> Bool {
  opaque
  plan.owner(side.cube) == piece and every beyond: Point {
    if is_beyond(beyond, side) { plan.owner(beyond) != piece }
  }
}

pub spec fn carries(plan: Plan, piece: Int, peg: Peg) -> Bool {
  peg.from == piece and any joint in plan.joints { joint.pegs.has(peg) }
}

// Whether the point is inside the block or on its surface.
pub spec fn is_within(point: Point, block: Block) -> Bool {
  every axis: Axis {
    block.low.along(axis) <= point.along(axis) <= block.high.along(axis)
  }
}

// The peg is its hole less the clearance, on every side but its foot. `place` is as far across that
// as `corner` is across the hole, rounded down to a micrometer.
pub spec fn is_on_peg(place: Int, corner: Point, axis: Axis, peg: Peg, setup: Setup) -> Bool {
  opaque
  (low, high) = (peg.block.low.along(axis), peg.block.high.along(axis))
  (cube, gap) = (setup.cube.units, setup.clearance.units)
  start = low * cube + if peg.direction == axis.forward() { 0 } else { gap }
  end = high * cube - if peg.direction.opposite() == axis.forward() { 0 } else { gap }
  low < high
    and start <= place <= end
    and place - start == (end - start) * (corner.along(axis) - low) / (high - low)
}

// `place` is the corner in micrometers. It's exact unless it's on one of the piece's own pegs.
pub spec fn is_measured(place: Point, corner: Point, plan: Plan, piece: Int, setup: Setup) -> Bool {
  opaque
  if any peg: Peg { carries(plan, piece, peg) and is_within(corner, peg.block) } {
    any peg: Peg {
      carries(plan, piece, peg)
        and is_within(corner, peg.block)
        and every axis: Axis { is_on_peg(place.along(axis), corner, axis, peg, setup) }
    }
  } else {
    every axis: Axis { place.along(axis) == corner.along(axis) * setup.cube.units }
  }
}

pub spec fn is_true_tile(tile: Tile, plan: Plan, piece: Int, setup: Setup) -> Bool {
  opaque
  any corners: [Point; 4] {
    goes_around(corners, tile.side) and every at in 0..4 {
      is_measured(tile.corners[at], corners[at], plan, piece, setup)
    }
  }
}

// Each open side of the piece has one tile, which is in its true place, and there are no others.
pub spec fn is_whole_surface(tiles: [Tile], plan: Plan, piece: Int, setup: Setup) -> Bool {
  (every side: Side {
    tiles.count(tile => tile.side == side) == Int(is_open(side, plan, piece))
  }) and every tile in tiles { is_true_tile(tile, plan, piece, setup) }
}

pub spec fn holds_tiles(bounds: Block, tiles: [Tile]) -> Bool {
  every tile in tiles {
    every corner in tile.corners { is_within(corner, bounds) }
  }
}

pub spec fn lies_on(corner: Point, bounds: Block, side: Direction) -> Bool {
  corner.along(side.axis)
    == (if side.is_positive { bounds.high } else { bounds.low }).along(side.axis)
}

pub spec fn reaches(tiles: [Tile], bounds: Block, side: Direction) -> Bool {
  any tile in tiles {
    any corner in tile.corners { lies_on(corner, bounds, side) }
  }
}

// The bounds are what's set on the bed. So the piece touches the bed, and is inside the printer.
pub spec fn has_printable_bounds(shape: Surface, way: Orientation, printer: PrinterSize) -> Bool {
  holds_tiles(shape.bounds, shape.tiles)
    and (every side: Direction { reaches(shape.tiles, shape.bounds, side) })
    and rules.fits_turned(shape.bounds, way, printer.micrometers())
}

// How far the point is into the bounds, going one step that way.
spec fn depth(point: Point, bounds: Block, step: Vector) -> Int {
  step.x * (point.x - if step.x > 0 { bounds.low.x } else { bounds.high.x })
    + step.y * (point.y - if step.y > 0 { bounds.low.y } else { bounds.high.y })
    + step.z * (point.z - if step.z > 0 { bounds.low.z } else { bounds.high.z })
}

// `printed` is where the point goes when the bounds are set in the printer's corner, with the sides
// that the plan names up and to the right. The third direction follows from those two by the
// right-hand rule, so a mirror image doesn't pass.
pub spec fn is_turned(printed: Point, point: Point, bounds: Block, way: Orientation) -> Bool {
  opaque
  (up, right) = (toward(way.up), toward(way.right))
  printed.x == depth(point, bounds, right)
    and printed.y == depth(point, bounds, cross(up, right))
    and printed.z == depth(point, bounds, up)
}

// A file has its lengths in millimeters, as 32-bit floats.
pub spec fn has_length(bytes: [u8], at: Int, micrometers: Int) -> Bool {
  bytes.le32(at) == F32(F64(micrometers) / 1000.0).bits()
}

pub spec fn has_point(bytes: [u8], at: Int, point: Point) -> Bool {
  has_length(bytes, at, point.x)
    and has_length(bytes, at + 4, point.y)
    and has_length(bytes, at + 8, point.z)
}

// A triangle takes 50 bytes, and its corners come after its normal.
pub spec fn has_triangle(bytes: [u8], at: Int, a: Point, b: Point, c: Point) -> Bool {
  has_point(bytes, at + 12, a) and has_point(bytes, at + 24, b) and has_point(bytes, at + 36, c)
}

// The two triangles make up the tile, and go around the same way as it does.
pub spec fn spells_tile(bytes: [u8], tile: Tile, bounds: Block, way: Orientation) -> Bool {
  opaque
  any printed: [Point; 4] {
    (every at in 0..4 { is_turned(printed[at], tile.corners[at], bounds, way) })
      and has_triangle(bytes, 0, printed[0], printed[1], printed[2])
      and has_triangle(bytes, 50, printed[0], printed[2], printed[3])
  }
}

// After a title of 80 bytes, the file has the number of triangles, and then just those of the
// tiles.
pub spec fn spells_surface(bytes: [u8], shape: Surface, way: Orientation) -> Bool {
  bytes.size == 84 + 100 * shape.tiles.size
    and (bytes.le32(80) is some(count) and count == 2 * shape.tiles.size)
    and every at, tile in shape.tiles {
      spells_tile(bytes[84 + 100 * at..184 + 100 * at], tile, shape.bounds, way)
    }
}

// All that's claimed of a piece's STL file.
pub spec fn prints_piece(bytes: [u8], plan: Plan, piece: Int, setup: Setup) -> Bool {
  0 <= piece < plan.pieces.size and any shape: Surface {
    way = plan.pieces[piece].pose.orientation
    is_whole_surface(shape.tiles, plan, piece, setup)
      and has_printable_bounds(shape, way, setup.printer)
      and spells_surface(bytes, shape, way)
  }
}
