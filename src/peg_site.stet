// Whether a peg can stand at a place on a joining face.
import ./plan
import ./setup { Limits }
import ./space { Block, Direction, Point }

// The side of the square that a peg and its wall take up on a joining face.
pub fn side(limits: Limits) -> Int { limits.peg_width + 2 * limits.wall }

// Returns the hole for a peg that points this way, if there's room for it. `corner` is the lowest
// cube of the square that the peg and its wall would take up, in the layer that the peg stands on.
// That square has to be all base, so that the hole's mouth is covered, and the hole and its wall
// have to be all solid.
pub fn hole_at(
  corner: Point,
  direction: Direction,
  limits: Limits,
  is_base: fn(Point) -> Bool,
  is_solid: fn(Point) -> Bool,
) -> Block? {
  (along, across) = direction.axis.others()
  mouth =
    corner.moved(direction).moved(along.forward(), limits.wall).moved(across.forward(), limits.wall)
  hole = Block.of_cube(mouth)
    .extended(along.forward(), limits.peg_width - 1)
    .extended(across.forward(), limits.peg_width - 1)
    .extended(direction, limits.peg_length - 1)
  socket = plan.socket(hole, direction, limits.wall)
  base = socket.layer(direction.axis, corner.along(direction.axis))

  // The corners go first, since they quickly rule out most places.
  has_room = corners_pass(socket, is_solid) and base.all(is_base) and socket.all(is_solid)
  if has_room { hole } else { none }
}

fn corners_pass(block: Block, passes: fn(Point) -> Bool) -> Bool {
  for z in [block.high.z - 1, block.low.z] {
    for y in [block.high.y - 1, block.low.y] {
      for x in [block.high.x - 1, block.low.x] {
        if not passes(Point { x, y, z }) { return false }
      }
    }
  }

  true
}
