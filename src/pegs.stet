// Puts pegs on the joining faces, once all of the cuts are known.
import parallel
import ./grid { Grid }
import ./model { Cell }
import ./orientation { Overhang, Pose, fitting }
import ./peg_site { Survey }
import ./plan { Joint, Peg, Piece, shape_of }
import ./setup { Limits }
import ./space { Block, Direction, Point }

// A piece that's still getting its pegs. `body` holds its cubes, and `room` also holds the pegs
// that the search left room for. `poses` are without pegs. `overhangs` has one for each of them,
// with the pegs and holes so far.
pub data Draft {
  body: Block,
  room: Block,
  poses: List<Pose>,
  pegs: List<Peg> = [],
  overhangs: List<Overhang> = [],
}

// Holds the piece's room and its pegs so far. It fits the printer, unless they're only being tried.
fn Draft.bounds(self) -> Block {
  var bounds = @room
  for peg in @pegs { bounds = bounds.joined(peg.block) }
  bounds
}

// Roughly the least support that the piece would need with these bounds and pegs, if it would fit.
// Pegs that point down lift it off the bed.
fn Draft.rough_support(self, bounds: Block, peg_directions: [Direction], limits: Limits) -> Int? {
  size = bounds.size()
  @poses
    .filter_map(pose => {
      up = pose.orientation.up
      _ = try fitting(up, size, limits.printer)
      lifted = if peg_directions.has(up.opposite()) {
        pose.footprint * limits.peg_length
      } else {
        0
      }

      sideways = peg_directions.count(direction => direction.axis != up.axis)
      pose.support + lifted + sideways * limits.peg_width * limits.peg_length * size.along(up.axis)
    })
    .min()
}

// Exactly the least support that the piece needs, if it fits. Its kept room has to be released.
fn Draft.least_support(self, limits: Limits) -> Int? {
  bounds = @bounds()
  List
    .filled_by(@poses.size, index => (@poses[index].orientation.up, @overhangs[index]))
    .filter(((up, _)) => fitting(up, bounds.size(), limits.printer) is not none)
    .map(((up, overhang)) => overhang.support(bounds, up))
    .min()
}

// Where two pieces meet, in the joint `step`. `cubes` are those of the low piece. `has_best_side`
// is whether its pegs went on the side that needed less support, with neither side ruled out by the
// printer.
data Face {
  step: Int,
  low: Int,
  high: Int,
  cubes: List<Point>,
  pegs: List<Peg> = [],
  has_best_side: Bool = false,
}

fn Face.is_settled(self) -> Bool { @has_best_side and @pegs.size == 2 }

// A plan that's getting its pegs.
pub data Workbench {
  model: read Grid<Cell>,
  owners: Grid<i32>,
  drafts: List<Draft>,
  joints: List<Joint>,
  limits: Limits,
}

fn Workbench.faces(self, step: Int) -> List<Face> {
  joint = @joints[step]
  var bounds = @drafts[joint.first].body, found = Map<(Int, Int), Face>()
  for draft in @drafts[joint.first..joint.middle] { bounds = bounds.joined(draft.body) }
  bounds.layer(joint.axis, joint.plane - 1).each(point => {
    (low, high) = (Int(@owners.at(point)), Int(@owners.at(point.moved(joint.axis.forward()))))
    if joint.is_low(low) and joint.is_high(high) {
      found.get_or_insert((low, high), Face { step, low, high, cubes: [] }).cubes.push(point)
    }
  })

  found.values()
}

fn Face.carrier(self, direction: Direction) -> Int {
  if direction.is_positive { @low } else { @high }
}

// The position of the layer that its pegs would stand on.
fn Face.base(self, direction: Direction) -> Int {
  @cubes[0].along(direction.axis) + if direction.is_positive { 0 } else { 1 }
}

// Roughly how much more support the face's carrier would need if its pegs pointed this way. It's
// none if the carrier wouldn't fit the printer.
fn Workbench.extra_support(self, face: Face, direction: Direction) -> Int? {
  draft = @drafts[face.carrier(direction)]
  layer = face.base(direction)
  bounds = draft.bounds()
  pegged =
    bounds.joined(bounds.layer(direction.axis, layer).extended(direction, @limits.peg_length))
  directions = Direction.all.filter(each => draft.pegs.any(peg => peg.direction == each))
  before = draft.rough_support(bounds, directions, @limits) else panic("a draft fits the printer")
  after = try draft.rough_support(pegged, directions + [direction], @limits)
  after - before
}

// A peg sticks out until its own joint is glued, so it mustn't be in the way of an earlier joint.
fn Workbench.obstructs(self, peg: Peg, earlier: Joint) -> Bool {
  is_low = earlier.is_low(peg.from)
  if not is_low and not earlier.is_high(peg.from) { return false }
  behind = if is_low { earlier.axis.forward().opposite() } else { earlier.axis.forward() }
  path = peg.block.extended(behind, @owners.bounds.size().along(earlier.axis))
  not path.all(point => {
    if is_low {
      not earlier.is_high(@owners.at(point))
    } else {
      not earlier.is_low(@owners.at(point))
    }
  })
}

fn Workbench.survey(self, face: Face, direction: Direction) -> Survey {
  layer = @drafts[face.carrier(direction)].body.layer(direction.axis, face.base(direction))
  Survey(layer, direction, @limits)
}

// The peg whose square has its corner in this cube's column, if there's room for it.
fn Workbench.peg_at(self, face: Face, edit survey: Survey, cube: Point) -> Peg? {
  direction = survey.direction
  (from, into) = (face.carrier(direction), face.carrier(direction.opposite()))
  hole = try survey.hole_at(
    cube.placed(direction.axis, face.base(direction)),
    point => @owners.at(point) == from,
    point => @owners.at(point) == into and @model.at(point) == :plain,
  )
  peg = Peg { block: hole, direction, from, into }
  if @joints[..face.step].any(earlier => @obstructs(peg, earlier)) { none } else { peg }
}

// Returns the possible peg whose place has the highest score.
fn Workbench.find_peg(self, face: Face, direction: Direction, score: fn(Point) -> Int) -> Peg? {
  var survey = @survey(face, direction)
  for cube in face.cubes.sorted_by(each => -score(each)) {
    if @peg_at(face, edit survey, cube) is some(peg) { return peg }
  }

  none
}

// A face gets two pegs if it can, far apart. A square peg can hold it in line alone.
fn Workbench.find_pegs(self, face: Face, direction: Direction) -> List<Peg> {
  corner = face.cubes.last() else panic("a face has a cube")
  first = @find_peg(face, direction, cube => cube.squared_distance(corner)) else return []
  second = @find_peg(face, direction, cube => cube.squared_distance(first.block.low))
    else panic("a peg is possible")
  if has_wall_between(first, second, @limits) { return [first, second] }

  // On a small face, the first may be in the middle. If any two fit, those at the ends of an axis
  // do.
  (along, across) = direction.axis.others()
  for axis in [along, across] {
    (some(low), some(high)) = (
      @find_peg(face, direction, cube => -cube.along(axis)),
      @find_peg(face, direction, cube => cube.along(axis)),
    ) else panic("a peg is possible")
    if has_wall_between(low, high, @limits) { return [low, high] }
  }

  [first]
}

fn has_wall_between(a: Peg, b: Peg, limits: Limits) -> Bool {
  a.block.grown(limits.wall).overlap(b.block) is none
}

// What a piece needs in each of its poses, in the columns that run through the block.
fn Workbench.overhangs(self, piece: Int, block: Block) -> List<Overhang> {
  reach = @drafts[piece].bounds().joined(block)
  parallel.map(@drafts[piece].poses, pose => {
    up = pose.orientation.up
    columns = block
      .joined(block.layer(up.axis, reach.last_layer(up)))
      .joined(block.layer(up.axis, reach.last_layer(up.opposite())))
    orientation.overhang(columns, up, point => @owners.at(point) == piece)
  })
}

fn Workbench.add_peg(edit self, step: Int, peg: Peg) {
  peg.block.each(point => @owners.set(point, i32(peg.from)))
  @drafts[peg.from].pegs.push(peg)
  @joints[step].pegs.push(peg)
}

fn Workbench.remove_peg(edit self, step: Int, peg: Peg) {
  peg.block.each(point => @owners.set(point, i32(peg.into)))
  @drafts[peg.from].pegs.retain(each => each != peg)
  @joints[step].pegs.retain(each => each != peg)
}

// Takes a face's pegs off for a look, and puts them back. The overhangs still count them meanwhile.
fn Workbench.while_bare<T: Owned>(edit self, face: Face, look: fn(Workbench) -> T) -> T {
  for peg in face.pegs { @remove_peg(face.step, peg) }
  seen = look(self)
  for peg in face.pegs { @add_peg(face.step, peg) }
  seen
}

// Gives a face these pegs in place of its own. A peg only changes the support in the columns that
// run through it or beside it, so just those are counted again.
fn Workbench.repeg(edit self, edit face: Face, pegs: [Peg]) {
  (pieces, had) = ([face.low, face.high], replace(edit face.pegs, copy pegs))
  for turn, peg in had + pegs {
    near = peg.block.grown(1)
    before = pieces.map(piece => @overhangs(piece, near))
    if turn < had.size { @remove_peg(face.step, peg) } else { @add_peg(face.step, peg) }
    for side, piece in pieces {
      after = @overhangs(piece, near)
      for index, edit overhang in @drafts[piece].overhangs {
        overhang = overhang.plus(after[index]).minus(before[side][index])
      }
    }
  }
}

// A piece as it would be printed with its pegs and holes so far, once its kept room is released.
pub fn Workbench.piece(self, index: Int) -> Piece {
  bounds = @drafts[index].bounds()
  shape = shape_of(@owners, index, bounds)
  pose = orientation.best_pose(shape, @limits.printer) else panic("a draft fits the printer")
  Piece { bounds, pose }
}

// The support that a face's two pieces need, if they fit.
fn Workbench.support(self, face: Face) -> Int? {
  (try @drafts[face.low].least_support(@limits)) + (try @drafts[face.high].least_support(@limits))
}

// Gives a face these pegs, if its pieces then fit and need less support. Returns whether it did.
fn Workbench.repeg_if_cheaper(edit self, edit face: Face, pegs: [Peg]) -> Bool {
  (had, before) = (copy face.pegs, @support(face) else panic("a draft fits the printer"))
  if before == 0 { return false }
  counted = [face.low, face.high].map(piece => (piece, copy @drafts[piece].overhangs))
  @repeg(edit face, pegs)
  if @support(face) is some(after) and after < before { return true }

  // Most tries end here, and this is quicker than counting again.
  for peg in pegs { @remove_peg(face.step, peg) }
  for peg in had { @add_peg(face.step, peg) }
  for (piece, overhangs) in take counted { @drafts[piece].overhangs = overhangs }
  face.pegs = had
  false
}

// Tries the sides in order of support, and takes the first that has room for more pegs than the
// face has. If it had to pass over its best side, as many will do there, so long as that really
// saves support. Returns whether the pegs changed.
fn Workbench.peg_face(edit self, edit face: Face) -> Bool {
  had = copy face.pegs
  forward = @joints[face.step].axis.forward()
  sides = @while_bare(face, bench => {
    [forward, forward.opposite()]
      .filter_map(direction => (try bench.extra_support(face, direction), direction))
      .sorted_by(side => side.0)
  })

  for rank, (_, direction) in sides {
    was_passed_over =
      rank == 0 and not face.has_best_side and had.any(peg => peg.direction != direction)
    if had.size == 2 and not was_passed_over { continue }
    found = @while_bare(face, bench => bench.find_pegs(face, direction))
    if found.size > had.size { @repeg(edit face, found) }
    if was_passed_over and found.size == had.size { _ = @repeg_if_cheaper(edit face, found) }
    if face.pegs != had {
      face.has_best_side = rank == 0 and sides.size == 2
      return true
    }
  }

  false
}

// Moves a face's pegs to its other side, at the same places, if there's room for them and it saves
// support. Returns whether they moved.
fn Workbench.swap_sides(edit self, edit face: Face) -> Bool {
  swapped = @while_bare(face, bench => face.pegs.filter_map(peg => {
    var survey = bench.survey(face, peg.direction.opposite())
    bench.peg_at(face, edit survey, peg.block.grown(bench.limits.wall).low)
  }))

  swapped.size == face.pegs.size and @repeg_if_cheaper(edit face, swapped)
}

// A face that gets one peg at its first turn only looks to its other side for two later, so that
// they can't cost another face its only peg.
pub fn Workbench.add_pegs(edit self) {
  var bare = parallel.filled_by(@drafts.size, piece => @overhangs(piece, @drafts[piece].body))
  for piece, overhangs in take bare { @drafts[piece].overhangs = overhangs }

  var faces = List<Face>()
  for step in 0..@joints.size { faces.append(@faces(step)) }
  for edit face in faces { _ = @peg_face(edit face) }

  // Every face has had its turn, so the room that was kept and not used is free for any of them.
  // Bare faces go first.
  for edit draft in @drafts { draft.room = draft.body }
  faces.sort_by(face => face.pegs.size)

  // Pegs that move leave room for others, and change what their pieces' other pegs cost. This ends,
  // since each change adds a peg or saves support. Swaps come last, for the same reason as above.
  loop {
    var has_changed = false
    for edit face in faces {
      if not face.is_settled() and @peg_face(edit face) { has_changed = true }
    }

    if has_changed { continue }
    for edit face in faces {
      if @swap_sides(edit face) { has_changed = true }
    }

    if not has_changed { return }
  }
}
