// What the program decides: the pieces, how each is printed, and how they go together.
import ./grid { Grid }
import ./model { Cell }
import ./orientation { Pose }
import ./space { Axis, Block, Direction, Point }

pub const no_piece: i32 = -1

// `bounds` includes the piece's pegs.
pub data Piece { bounds: Block, pose: Pose }

// The cubes in `bounds` that are printed with the piece.
pub fn shape_of(owners: Grid<i32>, piece: Int, bounds: Block) -> Grid<Cell> {
  var shape = grid.blank(bounds, Cell.empty)
  bounds.each(point => {
    if owners.at(point) == piece { shape.set(point, :plain) }
  })

  shape
}

// The block that holds the pieces `first..end`.
pub fn joined_bounds(pieces: [Piece], first: Int, end: Int) -> Block {
  claim every index in first..end { result.holds(pieces[index].bounds) }

  var bounds = pieces[first].bounds
  for index in first..end { bounds = bounds.joined(pieces[index].bounds) }
  bounds
}

// A peg is printed with the piece `from`, and fills a hole in the piece `into`. `block` is both the
// peg and its hole, and `direction` is the way that the peg points.
pub data Peg { block: Block, direction: Direction, from: Int, into: Int }

// The hole and the wall around it, which is on every side but the hole's mouth.
pub fn socket(hole: Block, direction: Direction, wall: Int) -> Block {
  hole.grown(wall).extended(direction.opposite(), -wall)
}

// Gluing two parts together, on the plane where `axis` reaches `plane`. The part on the low side
// has the pieces `first..middle`, and the one on the high side has `middle..end`. `is_seam` is
// whether the artist asked for it.
pub data Joint {
  axis: Axis,
  plane: Int,
  is_seam: Bool = false,
  first: Int,
  middle: Int,
  end: Int,
  pegs: List<Peg>,
}

pub fn Joint.is_low(self, piece: Int) -> Bool { @first <= piece < @middle }

pub fn Joint.is_high(self, piece: Int) -> Bool { @middle <= piece < @end }

// `owners` has the index of the piece that each cube is printed with. The joints are in the order
// for gluing.
pub data Plan { owners: Grid<i32>, pieces: List<Piece>, joints: List<Joint> }

pub fn Plan.owner(self, point: Point) -> Int {
  claim never panics

  @owners.at(point)
}

pub fn Plan.pegs(self) -> List<Peg> { @joints.flat_map(joint => joint.pegs) }
