// A plan whose cuts are all known, while it's getting its pegs.
import ./grid { Grid }
import ./model { Cell }
import ./orientation { Pose }
import ./plan { Joint, Peg, Piece, shape_of }
import ./setup { Limits }
import ./space { Block, Direction, Point }

// A piece that's still getting its pegs. `body` holds its cubes, and `kept_room` also holds the
// pegs that the search left room for. `poses` are without pegs.
pub data Draft { body: Block, kept_room: Block, poses: List<Pose>, pegs: List<Peg> = [] }

// Holds the piece and its pegs so far.
pub fn Draft.bounds(self) -> Block {
  var bounds = @body
  for peg in @pegs { bounds = bounds.joined(peg.block) }
  bounds
}

// Where two pieces meet, in the joint `step`. `cubes` are those of the low piece.
pub data Face { step: Int, low: Int, high: Int, cubes: List<Point>, pegs: List<Peg> = [] }

// The piece that would carry the face's pegs if they pointed this way.
pub fn Face.carrier(self, direction: Direction) -> Int {
  if direction.is_positive { @low } else { @high }
}

// The position of the layer that they would stand on.
pub fn Face.base(self, direction: Direction) -> Int {
  @cubes[0].along(direction.axis) + if direction.is_positive { 0 } else { 1 }
}

pub data Workbench {
  model: read Grid<Cell>,
  owners: Grid<i32>,
  drafts: List<Draft>,
  joints: List<Joint>,
  limits: Limits,
}

fn Workbench.faces_of(self, step: Int) -> List<Face> {
  joint = @joints[step]
  var bounds = @drafts[joint.first].body, found = Map<(Int, Int), Face>()
  for draft in @drafts[joint.first..joint.middle] { bounds = bounds.joined(draft.body) }
  bounds.layer(joint.axis, joint.plane - 1).each(point => {
    (low, high) = (Int(@owners.at(point)), Int(@owners.at(point.moved(joint.axis.forward()))))
    if joint.is_low(low) and joint.is_high(high) {
      found.get_or_insert((low, high), Face { step, low, high, cubes: [] }).cubes.push(point)
    }
  })

  found.values()
}

// Every face, in the order for gluing.
pub fn Workbench.faces(self) -> List<Face> {
  var faces = List<Face>()
  for step in 0..@joints.size { faces.append(@faces_of(step)) }
  faces
}

// The piece that would have a cube, if the face had these pegs in place of its own.
pub fn Workbench.owner_with(self, face: Face, pegs: [Peg], cube: Point) -> Int {
  for peg in pegs {
    if peg.block.has(cube) { return peg.from }
  }

  for peg in face.pegs {
    if peg.block.has(cube) { return peg.into }
  }

  @owners.at(cube)
}

// A piece as it would be, if the face had these pegs in place of its own.
pub fn Workbench.draft_with(self, face: Face, pegs: [Peg], piece: Int) -> Draft {
  draft = @drafts[piece]
  others = draft.pegs.filter(peg => not face.pegs.has(peg))
  Draft { ..draft, pegs: others + pegs.filter(peg => peg.from == piece) }
}

// Gives a face these pegs in place of its own.
pub fn Workbench.repeg(edit self, edit face: Face, pegs: [Peg]) {
  for piece in [face.low, face.high] { @drafts[piece] = @draft_with(face, pegs, piece) }
  for peg in face.pegs { peg.block.each(cube => @owners.set(cube, i32(peg.into))) }
  for peg in pegs { peg.block.each(cube => @owners.set(cube, i32(peg.from))) }
  @joints[face.step].pegs.retain(peg => not face.pegs.has(peg))
  @joints[face.step].pegs.extend(pegs)
  face.pegs = copy pegs
}

// A piece as it would be printed with its pegs and holes so far.
pub fn Workbench.piece(self, index: Int) -> Piece {
  bounds = @drafts[index].bounds()
  shape = shape_of(@owners, index, bounds)
  pose = orientation.best_pose(shape, @limits.printer) else panic("a draft fits the printer")
  Piece { bounds, pose }
}
