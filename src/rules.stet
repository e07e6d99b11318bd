// The rules that a plan has to keep, as they'd be said of any point in space. They never run.
// check.stet has the code that tests a plan, which is proved to pass only plans that keep them.
part gluing_proofs

import ./grid { Grid }
import ./model { Model }
import ./orientation { Orientation }
import ./places { Seam }
import ./plan { Joint, Peg, Plan, no_piece }
import ./setup { Limits }
import ./space { Axis, Block, Point }

// A point has one owner, so no cube can be in two pieces.
pub spec fn covers_model(plan: Plan, model: Model) -> Bool {
  every point: Point {
    if model.has(point) {
      0 <= plan.owner(point) < plan.pieces.size
    } else {
      plan.owner(point) == no_piece
    }
  }
}

// The output looks for a piece's cubes only in its bounds.
pub spec fn has_true_bounds(plan: Plan) -> Bool {
  every index, piece in plan.pieces {
    every point: Point {
      if plan.owner(point) == index { piece.bounds.has(point) }
    }
  }
}

// The size that the plan states for each piece fits the printer.
pub spec fn bounds_fit(plan: Plan, printer: Point) -> Bool {
  every piece in plan.pieces { fits_turned(piece.bounds, piece.pose.orientation, printer) }
}

pub spec fn fits_turned(block: Block, way: Orientation, printer: Point) -> Bool {
  block.high.along(way.right.axis) - block.low.along(way.right.axis) <= printer.x
    and block.high.along(way.back.axis) - block.low.along(way.back.axis) <= printer.y
    and block.high.along(way.up.axis) - block.low.along(way.up.axis) <= printer.z
}

// Two cubes of a piece are never further apart than the printer is wide, deep or tall.
pub spec fn fits_printer(plan: Plan, printer: Point) -> Bool {
  every index, piece in plan.pieces {
    every a: Point, b: Point {
      if plan.owner(a) == index and plan.owner(b) == index {
        way = piece.pose.orientation
        a.along(way.right.axis) - b.along(way.right.axis) < printer.x
          and a.along(way.back.axis) - b.along(way.back.axis) < printer.y
          and a.along(way.up.axis) - b.along(way.up.axis) < printer.z
      }
    }
  }
}

// Whether two cubes share a face.
pub spec fn touches(a: Point, b: Point) -> Bool {
  opaque
  (a.x - b.x).abs() + (a.y - b.y).abs() + (a.z - b.z).abs() == 1
}

// Whether there's a cube here that has a side with no cube against it.
pub spec fn is_on_surface(model: Model, point: Point) -> Bool {
  model.has(point) and any next: Point { touches(point, next) and not model.has(next) }
}

pub spec fn spares_marks(plan: Plan, model: Model) -> Bool {
  every point: Point, next: Point {
    if model.cells.at(point) == :marked and touches(point, next) and model.has(next) {
      plan.owner(next) == plan.owner(point)
    }
  }
}

// Whether a peg that stands on the plane between two cubes has one of them.
spec fn peg_crosses_at(plan: Plan, axis: Axis, low: Point, high: Point) -> Bool {
  any joint in plan.joints {
    joint.axis == axis
      and joint.plane == high.along(axis)
      and any peg in joint.pegs { peg.block.has(low) or peg.block.has(high) }
  }
}

// The cubes on the seam's two sides are in different pieces, except where a peg crosses it.
pub spec fn parts_seam(plan: Plan, model: Model, seam: Seam) -> Bool {
  every low: Point {
    if seam.lows.has(low) {
      high = low.moved(seam.axis.forward())
      not (model.has(low) and model.has(high))
        or plan.owner(low) != plan.owner(high)
        or peg_crosses_at(plan, seam.axis, low, high)
    }
  }
}

// Whether you can get from one cube to the other in at most that many moves, face to face, without
// leaving the piece.
pub spec fn can_walk(plan: Plan, from: Point, to: Point, moves: Int) -> Bool {
  decreases moves

  if from == to { return true }
  if moves <= 0 { return false }
  any next: Point {
    touches(from, next)
      and plan.owner(next) == plan.owner(from)
      and can_walk(plan, next, to, moves - 1)
  }
}

// The piece has a cube that all of its others can walk to.
pub spec fn is_connected(plan: Plan, piece: Int) -> Bool {
  any root: Point {
    plan.owner(root) == piece and every point: Point {
      if plan.owner(point) == piece {
        any moves: Int { can_walk(plan, point, root, moves) }
      }
    }
  }
}

// Whether no side of the box between two cubes is longer than `distance`. In a straight line, any
// other cube is at least that far away.
pub spec fn is_near(a: Point, b: Point, distance: Int) -> Bool {
  (a.x - b.x).abs() <= distance and (a.y - b.y).abs() <= distance and (a.z - b.z).abs() <= distance
}

spec fn is_past_mouth(point: Point, joint: Joint, peg: Peg) -> Bool {
  (point.along(joint.axis) >= joint.plane) == peg.direction.is_positive
}

// The peg stands on the joint's plane, and points straight from one of its parts into the other.
pub spec fn crosses_joint(joint: Joint, peg: Peg) -> Bool {
  peg.direction.axis == joint.axis
    and if peg.direction.is_positive {
      peg.block.low.along(joint.axis) == joint.plane
        and joint.first <= peg.from < joint.middle <= peg.into < joint.end
    } else {
      peg.block.high.along(joint.axis) == joint.plane
        and joint.first <= peg.into < joint.middle <= peg.from < joint.end
    }
}

pub spec fn has_stated_size(peg: Peg, limits: Limits) -> Bool {
  every axis: Axis {
    peg.block.high.along(axis) - peg.block.low.along(axis)
      == if axis == peg.direction.axis { limits.peg_length } else { limits.peg_width }
  }
}

// The hole is all on one side of the joint, and holds nothing but its peg. On that side, everything
// else that's near the hole is the piece that it's in: not air, another piece or another hole.
pub spec fn has_wall(plan: Plan, joint: Joint, peg: Peg, wall: Int) -> Bool {
  peg.from != peg.into
    and 0 <= peg.into
    and (every hole: Point {
      if peg.block.has(hole) { is_past_mouth(hole, joint, peg) }
    })
    and every hole: Point, near: Point {
      if peg.block.has(hole) and is_near(hole, near, wall) and is_past_mouth(near, joint, peg) {
        plan.owner(near) == if peg.block.has(near) { peg.from } else { peg.into }
      }
    }
}

// The piece that has the peg lies against the hole's mouth, and all of the wall around it.
pub spec fn covers_mouth(plan: Plan, joint: Joint, peg: Peg, wall: Int) -> Bool {
  layer = if peg.direction.is_positive { joint.plane - 1 } else { joint.plane }
  every hole: Point, near: Point {
    if peg.block.has(hole) and is_near(hole, near, wall) and near.along(joint.axis) == layer {
      plan.owner(near) == peg.from
    }
  }
}

// Neither the hole nor its wall takes in a marked cube.
pub spec fn avoids_marks(model: Model, joint: Joint, peg: Peg, wall: Int) -> Bool {
  every hole: Point, near: Point {
    if peg.block.has(hole) and is_near(hole, near, wall) and is_past_mouth(near, joint, peg) {
      model.cells.at(near) != :marked
    }
  }
}

// The two parts only meet on the joint's plane, and at its pegs. So every hole is a peg's.
pub spec fn is_flat(plan: Plan, joint: Joint) -> Bool {
  every low: Point, high: Point {
    if joint.is_low(plan.owner(low)) and joint.is_high(plan.owner(high)) and touches(low, high) {
      (low.along(joint.axis) < joint.plane and joint.plane <= high.along(joint.axis))
        or any peg in joint.pegs { peg.block.has(low) or peg.block.has(high) }
    }
  }
}

// There's somewhere to put the glue: a cube of each part, face to face across the joint's plane.
pub spec fn parts_meet(plan: Plan, joint: Joint) -> Bool {
  any low: Point, high: Point {
    joint.is_low(plan.owner(low))
      and joint.is_high(plan.owner(high))
      and touches(low, high)
      and low.along(joint.axis) < joint.plane <= high.along(joint.axis)
  }
}

// Nothing is in the way when the two parts come together from far apart, along the joint's axis.
pub spec fn slides_shut(plan: Plan, joint: Joint) -> Bool {
  every low: Point, high: Point {
    if joint.is_low(plan.owner(low))
        and joint.is_high(plan.owner(high))
        and low.placed(joint.axis, 0) == high.placed(joint.axis, 0) {
      low.along(joint.axis) < high.along(joint.axis)
    }
  }
}

// Whether the pieces `first..end` are a single piece, or were glued into one part by these joints.
pub spec fn is_built(done: [Joint], first: Int, end: Int) -> Bool {
  end == first + 1 or any joint in done { joint.first == first and joint.end == end }
}

// Each joint takes two parts that are ready, and they end as one. With one joint fewer than there
// are pieces, none can be spare.
pub spec fn is_in_order(plan: Plan) -> Bool {
  plan.joints.size == plan.pieces.size - 1
    and is_built(plan.joints, 0, plan.pieces.size)
    and every step, joint in plan.joints {
      is_built(plan.joints[..step], joint.first, joint.middle)
        and is_built(plan.joints[..step], joint.middle, joint.end)
    }
}

pub spec fn peg_holds(plan: Plan, model: Model, joint: Joint, peg: Peg, limits: Limits) -> Bool {
  crosses_joint(joint, peg)
    and has_stated_size(peg, limits)
    and has_wall(plan, joint, peg, limits.wall)
    and covers_mouth(plan, joint, peg, limits.wall)
    and avoids_marks(model, joint, peg, limits.wall)
}

pub spec fn joint_holds(plan: Plan, model: Model, joint: Joint, limits: Limits) -> Bool {
  0 <= joint.first < joint.middle < joint.end <= plan.pieces.size
    and is_flat(plan, joint)
    and parts_meet(plan, joint)
    and slides_shut(plan, joint)
    and every peg in joint.pegs { peg_holds(plan, model, joint, peg, limits) }
}

pub spec fn all_hold(plan: Plan, model: Model, limits: Limits) -> Bool {
  covers_model(plan, model)
    and (every index in 0..plan.pieces.size { is_connected(plan, index) })
    and has_true_bounds(plan)
    and bounds_fit(plan, limits.printer)
    and fits_printer(plan, limits.printer)
    and spares_marks(plan, model)
    and is_in_order(plan)
    and every joint in plan.joints { joint_holds(plan, model, joint, limits) }
}
