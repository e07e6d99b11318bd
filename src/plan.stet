// What the program decides: the pieces, how each is printed, and how they go together.
import ./grid { Grid }
import ./orientation { Pose }
import ./space { Block, Point }

pub const no_piece: i32 = -1

// `bounds` includes the piece's pegs.
pub data Piece { bounds: Block, pose: Pose }

// `owners` has the index of the piece that each cube is printed with.
pub data Plan { owners: Grid<i32>, pieces: List<Piece> }

pub fn Plan.owner(self, point: Point) -> Int {
  claim never panics

  @owners.at(point)
}
