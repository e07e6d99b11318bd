// What ties a piece's STL file to the checked plan. Like those in rules.stet, these never run.
import ./plan { Peg, Plan }
import ./space { Axis, Block, Direction, Point }
import ./surface { Side, Tile }

// An offset, whose parts have no limit.
spec data Vector { x: Int, y: Int, z: Int }

spec fn between(from: Point, to: Point) -> Vector {
  Vector { x: to.x - from.x, y: to.y - from.y, z: to.z - from.z }
}

spec fn toward(direction: Direction) -> Vector {
  match direction {
    :right => Vector { x: 1, y: 0, z: 0 }
    :left => Vector { x: -1, y: 0, z: 0 }
    :back => Vector { x: 0, y: 1, z: 0 }
    :front => Vector { x: 0, y: -1, z: 0 }
    :top => Vector { x: 0, y: 0, z: 1 }
    :bottom => Vector { x: 0, y: 0, z: -1 }
  }
}

spec fn cross(a: Vector, b: Vector) -> Vector {
  Vector { x: a.y * b.z - a.z * b.y, y: a.z * b.x - a.x * b.z, z: a.x * b.y - a.y * b.x }
}

spec fn is_on_side(corner: Point, side: Side) -> Bool {
  every axis: Axis {
    offset = corner.along(axis) - side.cube.along(axis)
    if axis == side.direction.axis {
      offset == Int(side.direction.is_positive)
    } else {
      0 <= offset <= 1
    }
  }
}

// The points go once around the side, turning left at each corner as it's seen from outside.
pub spec fn goes_around(corners: [Point; 4], side: Side) -> Bool {
  every at in 0..4 {
    (a, b, c) = (corners[at], corners[(at + 1) % 4], corners[(at + 2) % 4])
    is_on_side(a, side) and cross(between(a, b), between(b, c)) == toward(side.direction)
  }
}

// The side belongs to a cube of the piece, and the cube beyond it doesn't.
pub spec fn is_open(side: Side, plan: Plan, piece: Int) -> Bool {
  opaque
  plan.owner(side.cube) == piece and every beyond: Point {
    if between(side.cube, beyond) == toward(side.direction) { plan.owner(beyond) != piece }
  }
}
