// Tests a finished plan against the rules, trusting nothing about the search that made it.
import ./grid { Grid }
import ./model { Model }
import ./plan { Joint, Peg, Plan, no_piece, socket }
import ./rules
import ./setup { Limits }
import ./space { Direction, Point }

fn covers_model(plan: Plan, model: Model) -> Bool {
  claim if result { rules.covers_model(plan, model) }

  plan.owners.bounds == model.cells.bounds
    and plan.owners.outside == no_piece
    and model.cells.outside == :empty
    and model.cells.bounds.all(point => {
      owner = plan.owner(point)
      if model.has(point) { 0 <= owner < plan.pieces.size } else { owner == no_piece }
    })
}

fn stays_in_bounds(plan: Plan) -> Bool {
  claim if result {
    every index, piece in plan.pieces {
      every point: Point {
        if plan.owner(point) == index { piece.bounds.has(point) }
      }
    }
  }

  plan.owners.outside == no_piece and plan.owners.bounds.all(point => {
    if plan.pieces.get(plan.owner(point)) is some(piece) { piece.bounds.has(point) } else { true }
  })
}

fn fits_printer(plan: Plan, printer: Point) -> Bool {
  claim if result { rules.fits_printer(plan, printer) }

  stays_in_bounds(plan)
    and plan.pieces.all(piece => piece.pose.orientation.fits(piece.bounds.size(), printer))
}

fn spares_marks(plan: Plan, model: Model) -> Bool {
  claim if result { rules.spares_marks(plan, model) }

  model.cells.outside == :empty and model.cells.bounds.all(point => {
    model.cells.at(point) != :marked or Direction.all.all(direction => {
      next = point.moved(direction)
      not model.has(next) or plan.owner(next) == plan.owner(point)
    })
  })
}

// Counts the cubes on the shortest walk from each cube to its piece's root. It's 0 if there's none.
fn walk_lengths(plan: Plan, roots: [Point]) -> Grid<u32> {
  var lengths = grid.blank(plan.owners.bounds, u32(0))
  for index, root in roots {
    lengths.set(root, 1)
    grid.flood(root, (point, next) => {
      is_new = plan.owner(next) == index and lengths.at(next) == 0
      if is_new { lengths.set(next, lengths.at(point) + 1) }
      is_new
    })
  }

  lengths
}

spec fn leads_downhill(plan: Plan, lengths: Grid<u32>, point: Point) -> Bool {
  any next: Point {
    rules.touches(point, next)
      and plan.owner(next) == plan.owner(point)
      and lengths.at(next) < lengths.at(point)
  }
}

fn has_nearer_neighbor(plan: Plan, lengths: Grid<u32>, point: Point) -> Bool {
  claim if result { leads_downhill(plan, lengths, point) }

  for direction in Direction.all {
    next = point.moved(direction)
    if plan.owner(next) == plan.owner(point) and lengths.at(next) < lengths.at(point) {
      prove rules.touches(point, next)
      return true
    }
  }

  false
}

// Going to a nearer neighbor again and again has to end, and it can only end at the root.
proof fn walks_to_root(plan: Plan, lengths: Grid<u32>, root: Point, moves: Int) {
  require every point: Point {
    if plan.owner(point) == plan.owner(root) {
      point == root or leads_downhill(plan, lengths, point)
    }
  }

  claim every point: Point {
    if plan.owner(point) == plan.owner(root) and lengths.at(point) <= moves {
      rules.can_walk(plan, point, root, moves)
    }
  }

  decreases moves

  if moves > 0 { walks_to_root(plan, lengths, root, moves - 1) }
  prove every point: Point, next: Point {
    if moves > 0
        and rules.touches(point, next)
        and plan.owner(next) == plan.owner(point)
        and rules.can_walk(plan, next, root, moves - 1) {
      rules.can_walk(plan, point, root, moves)
    }
  }
}

fn is_connected(plan: Plan) -> Bool {
  claim if result {
    every index in 0..plan.pieces.size { rules.is_connected(plan, index) }
  }

  var roots = List<Point>()
  for index, piece in plan.pieces {
    invariant roots.size == index and every done, root in roots { plan.owner(root) == done }

    roots.push(piece.bounds.first_where(point => plan.owner(point) == index) else return false)
  }

  lengths = walk_lengths(plan, roots)
  leads_to_roots = plan.owners.outside == no_piece and plan.owners.bounds.all(point => {
    root = roots.get(plan.owner(point)) else return true
    point == root or has_nearer_neighbor(plan, lengths, point)
  })

  if not leads_to_roots { return false }

  prove every index in 0..roots.size { rules.is_connected(plan, index) } by {
    walks_to_root(plan, lengths, roots[index], 1 << 32)
  }

  true
}

// Whether the peg stands on the joint's plane, and reaches from one of its parts into the other.
fn crosses_joint(joint: Joint, peg: Peg) -> Bool {
  peg.direction.axis == joint.axis
    and if peg.direction.is_positive {
      peg.block.low.along(joint.axis) == joint.plane
        and joint.is_low(peg.from)
        and joint.is_high(peg.into)
    } else {
      peg.block.high.along(joint.axis) == joint.plane
        and joint.is_high(peg.from)
        and joint.is_low(peg.into)
    }
}

fn has_wall(plan: Plan, joint: Joint, peg: Peg, wall: Int) -> Bool {
  claim if result { rules.has_wall(plan, joint, peg, wall) }

  crosses_joint(joint, peg)
    and peg.into >= 0
    and socket(peg.block, peg.direction, wall).all(point => {
      plan.owner(point) == if peg.block.has(point) { peg.from } else { peg.into }
    })
}

pub type Rule = covers_model | connected | fits_printer | spares_marks | walls

pub fn broken_rule(plan: Plan, model: Model, limits: Limits) -> Rule? {
  claim if result is none {
    rules.covers_model(plan, model)
      and (every index in 0..plan.pieces.size { rules.is_connected(plan, index) })
      and rules.fits_printer(plan, limits.printer)
      and rules.spares_marks(plan, model)
      and (every joint in plan.joints {
        every peg in joint.pegs { rules.has_wall(plan, joint, peg, limits.wall) }
      })
  }

  if not covers_model(plan, model) { return :covers_model }
  if not is_connected(plan) { return :connected }
  if not fits_printer(plan, limits.printer) { return :fits_printer }
  if not spares_marks(plan, model) { return :spares_marks }
  for joint in plan.joints {
    if not joint.pegs.all(peg => has_wall(plan, joint, peg, limits.wall)) { return :walls }
  }

  none
}
