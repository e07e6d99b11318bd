// The rules that a plan has to keep, as they'd be said of any point in space. They never run.
// check.stet has the code that tests a plan, which is proved to pass only plans that keep them.
import ./model { Model }
import ./plan { Plan, no_piece }
import ./space { Point }

// A point has one owner, so no cube can be in two pieces.
pub spec fn covers_model(plan: Plan, model: Model) -> Bool {
  every point: Point {
    if model.has(point) {
      0 <= plan.owner(point) < plan.pieces.size
    } else {
      plan.owner(point) == no_piece
    }
  }
}

// Two cubes of a piece are never further apart than the printer is wide, deep or tall.
pub spec fn fits_printer(plan: Plan, printer: Point) -> Bool {
  every index, piece in plan.pieces {
    every a: Point, b: Point {
      if plan.owner(a) == index and plan.owner(b) == index {
        way = piece.pose.orientation
        a.along(way.right.axis) - b.along(way.right.axis) < printer.x
          and a.along(way.back.axis) - b.along(way.back.axis) < printer.y
          and a.along(way.up.axis) - b.along(way.up.axis) < printer.z
      }
    }
  }
}

// Whether two cubes share a face.
pub spec fn touches(a: Point, b: Point) -> Bool {
  opaque
  (a.x - b.x).abs() + (a.y - b.y).abs() + (a.z - b.z).abs() == 1
}

pub spec fn spares_marks(plan: Plan, model: Model) -> Bool {
  every point: Point, next: Point {
    if model.cells.at(point) == :marked and touches(point, next) and model.has(next) {
      plan.owner(next) == plan.owner(point)
    }
  }
}

// Whether you can get from one cube to the other in at most that many moves, face to face, without
// leaving the piece.
pub spec fn can_walk(plan: Plan, from: Point, to: Point, moves: Int) -> Bool {
  decreases moves

  if from == to { return true }
  if moves <= 0 { return false }
  any next: Point {
    touches(from, next)
      and plan.owner(next) == plan.owner(from)
      and can_walk(plan, next, to, moves - 1)
  }
}

// The piece has a cube that all of its others can walk to.
pub spec fn is_connected(plan: Plan, piece: Int) -> Bool {
  any root: Point {
    plan.owner(root) == piece and every point: Point {
      if plan.owner(point) == piece {
        any moves: Int { can_walk(plan, point, root, moves) }
      }
    }
  }
}
