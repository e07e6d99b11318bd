// Puts pegs on the joining faces, once all of the cuts are known.
import ./grid { Grid }
import ./model { Cell }
import ./orientation { Pose, fits_somehow, fitting }
import ./peg_site
import ./plan { Joint, Peg }
import ./setup { Limits }
import ./space { Block, Direction, Point }

// A piece that's still getting its pegs. `bounds` holds its cubes and its pegs so far. `room` also
// holds those that the search left room for, and always fits the printer. `poses` are without pegs.
pub data Draft { bounds: Block, room: Block, poses: List<Pose>, peg_directions: List<Direction> }

// Roughly the least support that the piece would need. Pegs that point down lift it off the bed.
fn Draft.support(self, limits: Limits) -> Int? {
  size = @room.size()
  @poses
    .filter_map(pose => {
      up = pose.orientation.up
      _ = try fitting(up, size, limits.printer)
      lifted = if @peg_directions.has(up.opposite()) {
        pose.footprint * limits.peg_length
      } else {
        0
      }

      sideways = @peg_directions.count(direction => direction.axis != up.axis)
      pose.support + lifted + sideways * limits.peg_width * limits.peg_length * size.along(up.axis)
    })
    .min()
}

// Where two pieces meet. `cubes` are those of the low piece.
data Face { low: Int, high: Int, cubes: List<Point> }

// A plan that's getting its pegs.
pub data Workbench {
  model: read Grid<Cell>,
  owners: Grid<i32>,
  drafts: List<Draft>,
  joints: List<Joint>,
  limits: Limits,
}

fn Workbench.faces(self, joint: Joint) -> List<Face> {
  var bounds = @drafts[joint.first].bounds, found = Map<(Int, Int), Face>()
  for draft in @drafts[joint.first..joint.middle] { bounds = bounds.joined(draft.bounds) }
  bounds.layer(joint.axis, joint.plane - 1).each(point => {
    (low, high) = (Int(@owners.at(point)), Int(@owners.at(point.moved(joint.axis.forward()))))
    if joint.is_low(low) and joint.is_high(high) {
      found.get_or_insert((low, high), Face { low, high, cubes: [] }).cubes.push(point)
    }
  })

  found.values()
}

fn Face.carrier(self, direction: Direction) -> Int {
  if direction.is_positive { @low } else { @high }
}

// How much more support the face's carrier would need if its pegs pointed this way.
fn Workbench.extra_support(self, face: Face, direction: Direction) -> Int {
  draft = @drafts[face.carrier(direction)]
  layer = face.cubes[0].along(direction.axis) + if direction.is_positive { 0 } else { 1 }
  pegged = Draft {
    ..draft,
    room: draft.room.joined(
      draft.bounds.layer(direction.axis, layer).extended(direction, @limits.peg_length)
    ),
    peg_directions: draft.peg_directions + [direction],
  }

  before = draft.support(@limits) else panic("a draft's room fits the printer")
  after = pegged.support(@limits) else return Int.max_value()
  after - before
}

// A peg sticks out until its own joint is glued, so it mustn't be in the way of an earlier joint.
fn Workbench.obstructs(self, peg: Peg, earlier: Joint) -> Bool {
  is_low = earlier.is_low(peg.from)
  if not is_low and not earlier.is_high(peg.from) { return false }
  behind = if is_low { earlier.axis.forward().opposite() } else { earlier.axis.forward() }
  path = peg.block.extended(behind, @owners.bounds.size().along(earlier.axis))
  not path.all(point => {
    if is_low {
      not earlier.is_high(@owners.at(point))
    } else {
      not earlier.is_low(@owners.at(point))
    }
  })
}

// Returns the possible peg whose place has the highest score.
fn Workbench.find_peg(
  self,
  step: Int,
  face: Face,
  direction: Direction,
  score: fn(Point) -> Int,
) -> Peg? {
  (from, into) = (face.carrier(direction), face.carrier(direction.opposite()))
  for cube in face.cubes.sorted_by(each => -score(each)) {
    hole = peg_site.hole_at(
      if direction.is_positive { cube } else { cube.moved(direction.opposite()) },
      direction,
      @limits,
      point => @owners.at(point) == from,
      point => @owners.at(point) == into and @model.at(point) == :plain,
    ) else continue
    peg = Peg { block: hole, direction, from, into }
    if fits_somehow(@drafts[from].room.joined(hole).size(), @limits.printer)
        and not @joints[..step].any(earlier => @obstructs(peg, earlier)) {
      return peg
    }
  }

  none
}

// A face gets two pegs if it can, far apart. A square peg can hold it in line alone.
fn Workbench.find_pegs(self, step: Int, face: Face, direction: Direction) -> List<Peg> {
  corner = face.cubes.last() else panic("a face has a cube")
  first = @find_peg(step, face, direction, cube => cube.squared_distance(corner)) else return []
  second = @find_peg(step, face, direction, cube => cube.squared_distance(first.block.low))
    else panic("a peg is possible")
  if has_wall_between(first, second, @limits) { return [first, second] }

  // On a small face, the first may be in the middle. If any two fit, those at the ends of an axis
  // do.
  (along, across) = direction.axis.others()
  for axis in [along, across] {
    (some(low), some(high)) = (
      @find_peg(step, face, direction, cube => -cube.along(axis)),
      @find_peg(step, face, direction, cube => cube.along(axis)),
    ) else panic("a peg is possible")
    if has_wall_between(low, high, @limits) { return [low, high] }
  }

  [first]
}

fn has_wall_between(a: Peg, b: Peg, limits: Limits) -> Bool {
  a.block.grown(limits.wall).overlap(b.block) is none
}

fn Workbench.add_peg(edit self, step: Int, peg: Peg) {
  peg.block.each(point => @owners.set(point, i32(peg.from)))
  edit draft = @drafts[peg.from]
  draft.bounds = draft.bounds.joined(peg.block)
  draft.room = draft.room.joined(peg.block)
  draft.peg_directions.push_unique(peg.direction)
  @joints[step].pegs.push(peg)
}

// Returns whether the face got any pegs.
fn Workbench.peg_face(edit self, step: Int, face: Face) -> Bool {
  forward = @joints[step].axis.forward()
  for direction in [forward, forward.opposite()].sorted_by(each => @extra_support(face, each)) {
    found = @find_pegs(step, face, direction)
    for peg in found { @add_peg(step, peg) }
    if not found.is_empty() { return true }
  }

  false
}

pub fn Workbench.add_pegs(edit self) {
  var bare = List<(Int, Face)>()
  for step in 0..@joints.size {
    for face in @faces(@joints[step]) {
      if not @peg_face(step, face) { bare.push((step, face)) }
    }
  }

  // Every face has had its turn, so the room that was kept and not used is free for any of them.
  for edit draft in @drafts { draft.room = draft.bounds }
  for (step, face) in bare { _ = @peg_face(step, face) }
}
