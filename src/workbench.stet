// A plan whose cuts are all known, while it's getting its pegs.
import ./grid { Grid }
import ./model { Cell }
import ./orientation { Overhang, Pose }
import ./plan { Joint, Peg, Piece, shape_of }
import ./setup { Limits }
import ./space { Block, Direction, Point }

// A piece that's still getting its pegs. `body` holds its cubes, and `room` also holds the pegs
// that the search left room for. `poses` are without pegs. `overhangs` has one for each of them,
// with the pegs and holes so far.
pub data Draft {
  body: Block,
  room: Block,
  poses: List<Pose>,
  pegs: List<Peg> = [],
  overhangs: List<Overhang> = [],
}

// Holds the piece's room and its pegs so far. It fits the printer, unless they're only being tried.
pub fn Draft.bounds(self) -> Block {
  var bounds = @room
  for peg in @pegs { bounds = bounds.joined(peg.block) }
  bounds
}

// Where two pieces meet, in the joint `step`. `cubes` are those of the low piece. `has_best_side`
// is whether its pegs went on the side that needed less support, with neither side ruled out by the
// printer.
pub data Face {
  step: Int,
  low: Int,
  high: Int,
  cubes: List<Point>,
  pegs: List<Peg> = [],
  has_best_side: Bool = false,
}

// The piece that would carry the face's pegs if they pointed this way.
pub fn Face.carrier(self, direction: Direction) -> Int {
  if direction.is_positive { @low } else { @high }
}

// The position of the layer that they would stand on.
pub fn Face.base(self, direction: Direction) -> Int {
  @cubes[0].along(direction.axis) + if direction.is_positive { 0 } else { 1 }
}

pub data Workbench {
  model: read Grid<Cell>,
  owners: Grid<i32>,
  drafts: List<Draft>,
  joints: List<Joint>,
  limits: Limits,
}

pub fn Workbench.faces(self, step: Int) -> List<Face> {
  joint = @joints[step]
  var bounds = @drafts[joint.first].body, found = Map<(Int, Int), Face>()
  for draft in @drafts[joint.first..joint.middle] { bounds = bounds.joined(draft.body) }
  bounds.layer(joint.axis, joint.plane - 1).each(point => {
    (low, high) = (Int(@owners.at(point)), Int(@owners.at(point.moved(joint.axis.forward()))))
    if joint.is_low(low) and joint.is_high(high) {
      found.get_or_insert((low, high), Face { step, low, high, cubes: [] }).cubes.push(point)
    }
  })

  found.values()
}

// The piece that would have a cube, if the face had these pegs in place of its own.
pub fn Workbench.owner_with(self, face: Face, pegs: [Peg], cube: Point) -> Int {
  for peg in pegs {
    if peg.block.has(cube) { return peg.from }
  }

  for peg in face.pegs {
    if peg.block.has(cube) { return peg.into }
  }

  @owners.at(cube)
}

// A piece as it would be, if the face had these pegs in place of its own.
pub fn Workbench.draft_with(self, face: Face, pegs: [Peg], piece: Int) -> Draft {
  draft = @drafts[piece]
  others = draft.pegs.filter(peg => not face.pegs.has(peg))
  Draft { ..draft, pegs: others + pegs.filter(peg => peg.from == piece) }
}

pub fn Workbench.add_peg(edit self, step: Int, peg: Peg) {
  peg.block.each(point => @owners.set(point, i32(peg.from)))
  @drafts[peg.from].pegs.push(peg)
  @joints[step].pegs.push(peg)
}

pub fn Workbench.remove_peg(edit self, step: Int, peg: Peg) {
  peg.block.each(point => @owners.set(point, i32(peg.into)))
  @drafts[peg.from].pegs.retain(each => each != peg)
  @joints[step].pegs.retain(each => each != peg)
}

// A piece as it would be printed with its pegs and holes so far, once its kept room is released.
pub fn Workbench.piece(self, index: Int) -> Piece {
  bounds = @drafts[index].bounds()
  shape = shape_of(@owners, index, bounds)
  pose = orientation.best_pose(shape, @limits.printer) else panic("a draft fits the printer")
  Piece { bounds, pose }
}
