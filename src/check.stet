// Tests a finished plan against the rules, trusting nothing about the search that made it.
import ./grid { Grid }
import ./model { Model }
import ./places { Seam }
import ./plan { Joint, Peg, Plan, joined_bounds, no_piece, socket }
import ./rules
import ./setup { Limits, Setup }
import ./space { Block, Direction, Point }

fn covers_model(plan: Plan, model: Model) -> Bool {
  claim if result { rules.covers_model(plan, model) }

  plan.owners.bounds == model.cells.bounds
    and plan.owners.outside == no_piece
    and model.cells.outside == :empty
    and model.cells.bounds.all(point => {
      owner = plan.owner(point)
      if model.has(point) { 0 <= owner < plan.pieces.size } else { owner == no_piece }
    })
}

fn stays_in_bounds(plan: Plan) -> Bool {
  claim if result { rules.has_true_bounds(plan) }

  plan.owners.outside == no_piece and plan.owners.bounds.all(point => {
    if plan.pieces.get(plan.owner(point)) is some(piece) { piece.bounds.has(point) } else { true }
  })
}

fn fits_printer(plan: Plan, printer: Point) -> Bool {
  claim if result {
    rules.fits_printer(plan, printer)
      and rules.bounds_fit(plan, printer)
      and rules.has_true_bounds(plan)
  }

  stays_in_bounds(plan)
    and plan.pieces.all(piece => piece.pose.orientation.fits(piece.bounds.size(), printer))
}

fn spares_marks(plan: Plan, model: Model) -> Bool {
  claim if result { rules.spares_marks(plan, model) }

  model.cells.outside == :empty and model.cells.bounds.all(point => {
    model.cells.at(point) != :marked or Direction.all.all(direction => {
      next = point.moved(direction)
      not model.has(next) or plan.owner(next) == plan.owner(point)
    })
  })
}

fn parts_seam(plan: Plan, model: Model, seam: Seam) -> Bool {
  claim if result { rules.parts_seam(plan, model, seam) }

  seam.lows.all(low => {
    high = low.moved(seam.axis.forward())
    if not model.has(low) or plan.owner(low) != plan.owner(high) { return true }
    plan.joints.any(joint => {
      joint.axis == seam.axis
        and joint.plane == high.along(seam.axis)
        and joint.pegs.any(peg => peg.block.has(low) or peg.block.has(high))
    })
  })
}

// Counts the cubes on the shortest walk from each cube to its piece's root. It's 0 if there's none.
fn walk_lengths(plan: Plan, roots: [Point]) -> Grid<u32> {
  var lengths = grid.blank(plan.owners.bounds, u32(0))
  for index, root in roots {
    lengths.set(root, 1)
    grid.flood(root, (point, next) => {
      is_new = plan.owner(next) == index and lengths.at(next) == 0
      if is_new { lengths.set(next, lengths.at(point) + 1) }
      is_new
    })
  }

  lengths
}

spec fn leads_downhill(plan: Plan, lengths: Grid<u32>, point: Point) -> Bool {
  any next: Point {
    rules.touches(point, next)
      and plan.owner(next) == plan.owner(point)
      and lengths.at(next) < lengths.at(point)
  }
}

fn has_nearer_neighbor(plan: Plan, lengths: Grid<u32>, point: Point) -> Bool {
  claim if result { leads_downhill(plan, lengths, point) }

  for direction in Direction.all {
    next = point.moved(direction)
    if plan.owner(next) == plan.owner(point) and lengths.at(next) < lengths.at(point) {
      return true
    }
  }

  false
}

// Going to a nearer neighbor again and again has to end, and it can only end at the root.
proof fn walks_to_root(plan: Plan, lengths: Grid<u32>, root: Point, moves: Int) {
  require every point: Point {
    if plan.owner(point) == plan.owner(root) {
      point == root or leads_downhill(plan, lengths, point)
    }
  }

  claim every point: Point {
    if plan.owner(point) == plan.owner(root) and lengths.at(point) <= moves {
      rules.can_walk(plan, point, root, moves)
    }
  }

  decreases moves

  if moves > 0 { walks_to_root(plan, lengths, root, moves - 1) }
}

fn is_connected(plan: Plan) -> Bool {
  claim if result {
    every index in 0..plan.pieces.size { rules.is_connected(plan, index) }
  }

  var roots = List<Point>()
  for index, piece in plan.pieces {
    roots.push(piece.bounds.first_where(point => plan.owner(point) == index) else return false)
  }

  lengths = walk_lengths(plan, roots)
  leads_to_roots = plan.owners.outside == no_piece and plan.owners.bounds.all(point => {
    root = roots.get(plan.owner(point)) else return true
    point == root or has_nearer_neighbor(plan, lengths, point)
  })

  if not leads_to_roots { return false }

  prove every index in 0..roots.size { rules.is_connected(plan, index) } by {
    walks_to_root(plan, lengths, roots[index], 1 << 32)
  }

  true
}

fn crosses_joint(joint: Joint, peg: Peg) -> Bool {
  claim if result { rules.crosses_joint(joint, peg) }

  peg.direction.axis == joint.axis
    and if peg.direction.is_positive {
      peg.block.low.along(joint.axis) == joint.plane
        and joint.is_low(peg.from)
        and joint.is_high(peg.into)
    } else {
      peg.block.high.along(joint.axis) == joint.plane
        and joint.is_high(peg.from)
        and joint.is_low(peg.into)
    }
}

fn has_stated_size(peg: Peg, limits: Limits) -> Bool {
  claim if result { rules.has_stated_size(peg, limits) }

  square = Point { x: limits.peg_width, y: limits.peg_width, z: limits.peg_width }
  peg.block.size() == square.placed(peg.direction.axis, limits.peg_length)
}

fn has_wall(plan: Plan, joint: Joint, peg: Peg, wall: Int) -> Bool {
  claim if result and rules.crosses_joint(joint, peg) { rules.has_wall(plan, joint, peg, wall) }

  peg.into >= 0 and socket(peg.block, peg.direction, wall).all(point => {
    plan.owner(point) == if peg.block.has(point) { peg.from } else { peg.into }
  })
}

fn covers_mouth(plan: Plan, joint: Joint, peg: Peg, wall: Int) -> Bool {
  claim if result { rules.covers_mouth(plan, joint, peg, wall) }

  layer = if peg.direction.is_positive { joint.plane - 1 } else { joint.plane }
  peg.block.grown(wall).layer(joint.axis, layer).all(point => plan.owner(point) == peg.from)
}

fn avoids_marks(model: Model, peg: Peg, wall: Int) -> Bool {
  claim every joint: Joint {
    if result and rules.crosses_joint(joint, peg) { rules.avoids_marks(model, joint, peg, wall) }
  }

  socket(peg.block, peg.direction, wall).all(point => model.cells.at(point) != :marked)
}

spec fn holds_parts(bounds: Block, plan: Plan, joint: Joint) -> Bool {
  every point: Point {
    if joint.is_low(plan.owner(point)) or joint.is_high(plan.owner(point)) { bounds.has(point) }
  }
}

fn is_flat(plan: Plan, joint: Joint, bounds: Block) -> Bool {
  claim if result and holds_parts(bounds, plan, joint) { rules.is_flat(plan, joint) }

  bounds.all(
    low => not joint.is_low(plan.owner(low)) or Direction.all.all(direction => {
      high = low.moved(direction)
      not joint.is_high(plan.owner(high))
        or low.along(joint.axis) < joint.plane <= high.along(joint.axis)
        or joint.pegs.any(peg => peg.block.has(low) or peg.block.has(high))
    })
  )
}

fn parts_meet(plan: Plan, joint: Joint, bounds: Block) -> Bool {
  claim if result { rules.parts_meet(plan, joint) }

  bounds.layer(joint.axis, joint.plane - 1).first_where(low => {
    joint.is_low(plan.owner(low)) and joint.is_high(plan.owner(low.moved(joint.axis.forward())))
  }) is not none
}

// For each column of cubes along the joint's axis, finds where the low part ends.
fn low_part_ends(plan: Plan, joint: Joint, bounds: Block) -> Grid<Int> {
  var ends = grid.blank(bounds.layer(joint.axis, 0), Int.min_value())
  bounds.each(point => {
    if joint.is_low(plan.owner(point)) {
      ends.set(point.placed(joint.axis, 0), point.along(joint.axis))
    }
  })

  ends
}

fn slides_shut(plan: Plan, joint: Joint, bounds: Block) -> Bool {
  claim if result and holds_parts(bounds, plan, joint) { rules.slides_shut(plan, joint) }

  ends = low_part_ends(plan, joint, bounds)
  bounds.all(point => {
    owner = plan.owner(point)
    is_past_end = point.along(joint.axis) > ends.at(point.placed(joint.axis, 0))
    if is_past_end { not joint.is_low(owner) } else { not joint.is_high(owner) }
  })
}

fn is_built(done: [Joint], first: Int, end: Int) -> Bool {
  claim if result { rules.is_built(done, first, end) }

  end == first + 1 or done.any(joint => joint.first == first and joint.end == end)
}

fn is_in_order(plan: Plan) -> Bool {
  claim if result { rules.is_in_order(plan) }

  for step, joint in plan.joints {
    done = plan.joints[..step]
    if not is_built(done, joint.first, joint.middle) { return false }
    if not is_built(done, joint.middle, joint.end) { return false }
  }

  plan.joints.size == plan.pieces.size - 1 and is_built(plan.joints, 0, plan.pieces.size)
}

pub table Rule | description: Str {
  covers_model | "every cube is in exactly one piece"
  connected    | "each piece is connected"
  fits_printer | "each piece fits the printer"
  spares_marks | "no cut crosses a marked surface"
  parts_seams  | "each seam that was asked for is cut"
  peg_crosses  | "each peg crosses its joint"
  hole_size    | "each hole is the size that the plan states"
  walls        | "each hole has its wall"
  covers_mouth | "each hole's mouth is covered all around"
  avoids_marks | "no hole or wall takes in a marked cube"
  in_order     | "the gluing order ends with one sculpture"
  flat         | "each joint is flat"
  parts_meet   | "the two parts of each joint touch"
  slides_shut  | "each joint slides shut"
}

fn broken_peg_rule(plan: Plan, model: Model, joint: Joint, peg: Peg, limits: Limits) -> Rule? {
  claim if result is none { rules.peg_holds(plan, model, joint, peg, limits) }

  if not crosses_joint(joint, peg) { return :peg_crosses }
  if not has_stated_size(peg, limits) { return :hole_size }
  if not has_wall(plan, joint, peg, limits.wall) { return :walls }
  if not covers_mouth(plan, joint, peg, limits.wall) { return :covers_mouth }
  if not avoids_marks(model, peg, limits.wall) { return :avoids_marks }
  none
}

fn broken_joint_rule(plan: Plan, model: Model, joint: Joint, limits: Limits) -> Rule? {
  claim if result is none and rules.has_true_bounds(plan) {
    rules.joint_holds(plan, model, joint, limits)
  }

  if not (0 <= joint.first < joint.middle < joint.end <= plan.pieces.size) { return :in_order }
  bounds = joined_bounds(plan.pieces, joint.first, joint.end)
  prove every point: Point {
    if joint.first <= plan.owner(point) < joint.end {
      bounds.holds(plan.pieces[plan.owner(point)].bounds)
    }
  }

  for peg in joint.pegs {
    if broken_peg_rule(plan, model, joint, peg, limits) is some(rule) { return rule }
  }

  if not is_flat(plan, joint, bounds) { return :flat }
  if not parts_meet(plan, joint, bounds) { return :parts_meet }
  if not slides_shut(plan, joint, bounds) { return :slides_shut }
  none
}

fn broken_rule(plan: Plan, model: Model, limits: Limits) -> Rule? {
  claim if result is none { rules.all_hold(plan, model, limits) }

  if not covers_model(plan, model) { return :covers_model }
  if not is_connected(plan) { return :connected }
  if not fits_printer(plan, limits.printer) { return :fits_printer }
  if not spares_marks(plan, model) { return :spares_marks }
  if not is_in_order(plan) { return :in_order }
  for joint in plan.joints {
    if broken_joint_rule(plan, model, joint, limits) is some(rule) { return rule }
  }

  none
}

// Only this module can make one, and the output is made from nothing else.
pub type Approved {
  pub readonly plan: Plan,
  pub readonly model: Model,
  pub readonly setup: Setup,
  pub readonly seams: List<Seam>,
}
  claim rules.all_hold(@plan, @model, @setup.limits())
  claim every seam in @seams { rules.parts_seam(@plan, @model, seam) }
  claim @setup.leaves_peg()

// Fails with the first rule that the plan breaks.
pub fn approve(take plan: Plan, take model: Model, setup: Setup, seams: [Seam] = []) -> Approved {
  require setup.problem() is none
  claim if succeeds {
    result.model == old model and result.setup == setup and result.seams == seams
  }

  claim if succeeds { identical(result.plan, old plan) }

  if broken_rule(plan, model, setup.limits()) is some(rule) { fail rule }
  if not seams.all(seam => parts_seam(plan, model, seam)) { fail Rule.parts_seams }
  Approved { plan, model, setup, seams }
}
