// Finds places for a face's pegs. They would replace those that it has, so it's taken to be bare.
import ./peg_site { Survey }
import ./plan { Joint, Peg }
import ./setup { Limits }
import ./space { Direction, Point }
import ./workbench { Face, Workbench }

// A peg sticks out until its own joint is glued, so it mustn't be in the way of an earlier joint.
fn obstructs(bench: Workbench, peg: Peg, earlier: Joint) -> Bool {
  is_low = earlier.is_low(peg.from)
  if not is_low and not earlier.is_high(peg.from) { return false }
  behind = if is_low { earlier.axis.forward().opposite() } else { earlier.axis.forward() }
  path = peg.block.extended(behind, bench.owners.bounds.size().along(earlier.axis))
  not path.all(point => {
    if is_low {
      not earlier.is_high(bench.owners.at(point))
    } else {
      not earlier.is_low(bench.owners.at(point))
    }
  })
}

fn new_survey(bench: Workbench, face: Face, direction: Direction) -> Survey {
  layer = bench.drafts[face.carrier(direction)].body.layer(direction.axis, face.base(direction))
  Survey(layer, direction, bench.limits)
}

// The peg whose square has its corner in this cube's column, if there's room for it.
fn peg_at(bench: Workbench, face: Face, edit survey: Survey, cube: Point) -> Peg? {
  direction = survey.direction
  (from, into) = (face.carrier(direction), face.carrier(direction.opposite()))
  hole = try survey.hole_at(
    cube.placed(direction.axis, face.base(direction)),
    point => bench.owner_with(face, [], point) == from,
    point => bench.owner_with(face, [], point) == into and bench.model.at(point) == :plain,
  )
  peg = Peg { block: hole, direction, from, into }
  if bench.joints[..face.step].any(earlier => obstructs(bench, peg, earlier)) { none } else { peg }
}

// Returns the possible peg whose place has the highest score.
fn best_peg(bench: Workbench, face: Face, direction: Direction, score: fn(Point) -> Int) -> Peg? {
  var survey = new_survey(bench, face, direction)
  for cube in face.cubes.sorted_by(each => -score(each)) {
    if peg_at(bench, face, edit survey, cube) is some(peg) { return peg }
  }

  none
}

fn has_wall_between(a: Peg, b: Peg, limits: Limits) -> Bool {
  a.block.grown(limits.wall).overlap(b.block) is none
}

// Two pegs that point this way, far apart, or as many as there's room for. A square peg can hold a
// face in line alone.
pub fn find(bench: Workbench, face: Face, direction: Direction) -> List<Peg> {
  corner = face.cubes.last() else panic("a face has a cube")
  first = best_peg(bench, face, direction, cube => cube.squared_distance(corner)) else return []
  second = best_peg(bench, face, direction, cube => cube.squared_distance(first.block.low))
    else panic("a peg is possible")
  if has_wall_between(first, second, bench.limits) { return [first, second] }

  // On a small face, the first may be in the middle. If any two fit, those at the ends of an axis
  // do.
  (along, across) = direction.axis.others()
  for axis in [along, across] {
    (some(low), some(high)) = (
      best_peg(bench, face, direction, cube => -cube.along(axis)),
      best_peg(bench, face, direction, cube => cube.along(axis)),
    ) else panic("a peg is possible")
    if has_wall_between(low, high, bench.limits) { return [low, high] }
  }

  [first]
}

// The face's pegs at the same places on its other side, if there's room for them all.
pub fn flipped(bench: Workbench, face: Face) -> List<Peg>? {
  pegs = face.pegs.filter_map(peg => {
    var survey = new_survey(bench, face, peg.direction.opposite())
    peg_at(bench, face, edit survey, peg.block.grown(bench.limits.wall).low)
  })

  if pegs.size == face.pegs.size { pegs } else { none }
}
