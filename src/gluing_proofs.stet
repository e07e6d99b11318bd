// What the artist gets from the rules about joints: no step leaves her with two loose parts.
part of rules

spec fn is_in_part(cube: Point, plan: Plan, first: Int, end: Int) -> Bool {
  first <= plan.owner(cube) < end
}

// Whether the cubes that are true in `lifted` could be taken from the rest of the pieces
// `first..end`, without parting any two that share a face.
spec fn parts_no_face(lifted: Grid<Bool>, plan: Plan, first: Int, end: Int) -> Bool {
  every a: Point, b: Point {
    if is_in_part(a, plan, first, end) and is_in_part(b, plan, first, end) and touches(a, b) {
      lifted.at(a) == lifted.at(b)
    }
  }
}

spec fn is_all_or_none(lifted: Grid<Bool>, plan: Plan, first: Int, end: Int) -> Bool {
  every a: Point, b: Point {
    if is_in_part(a, plan, first, end) and is_in_part(b, plan, first, end) {
      lifted.at(a) == lifted.at(b)
    }
  }
}

// After any step, whatever she lifts of what she has just glued, the rest of it comes too.
pub proof fn step_leaves_one_body(
  plan: Plan,
  model: Model,
  limits: Limits,
  step: Int,
  lifted: Grid<Bool>,
) {
  require all_hold(plan, model, limits), 0 <= step < plan.joints.size
  require parts_no_face(lifted, plan, plan.joints[step].first, plan.joints[step].end)
  claim is_all_or_none(lifted, plan, plan.joints[step].first, plan.joints[step].end)
  decreases step

  joint = plan.joints[step]
  prove joint_holds(plan, model, joint, limits)
  prove every earlier in 0..step {
    if joint.first <= plan.joints[earlier].first and plan.joints[earlier].end <= joint.end {
      is_all_or_none(lifted, plan, plan.joints[earlier].first, plan.joints[earlier].end)
    }
  } by {
    step_leaves_one_body(plan, model, limits, earlier, lifted)
  }

  piece_is_one_body(plan, joint.first, lifted)
  piece_is_one_body(plan, joint.middle, lifted)
  prove is_all_or_none(lifted, plan, joint.first, joint.middle)
  prove is_all_or_none(lifted, plan, joint.middle, joint.end)
}

proof fn piece_is_one_body(plan: Plan, piece: Int, lifted: Grid<Bool>) {
  require is_connected(plan, piece), parts_no_face(lifted, plan, piece, piece + 1)
  claim is_all_or_none(lifted, plan, piece, piece + 1)

  prove every from: Point, to: Point, moves: Int {
    if plan.owner(from) == piece and can_walk(plan, from, to, moves) {
      lifted.at(from) == lifted.at(to)
    }
  } by {
    walk_stays_lifted(plan, piece, lifted, moves)
  }
}

proof fn walk_stays_lifted(plan: Plan, piece: Int, lifted: Grid<Bool>, moves: Int) {
  require parts_no_face(lifted, plan, piece, piece + 1)
  claim every from: Point, to: Point {
    if plan.owner(from) == piece and can_walk(plan, from, to, moves) {
      lifted.at(from) == lifted.at(to)
    }
  }

  decreases moves

  if moves > 0 { walk_stays_lifted(plan, piece, lifted, moves - 1) }
}
