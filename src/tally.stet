// An exact, running count of the support that a workbench's pieces need. The tally owns the bench,
// so no peg can change without being counted.
import parallel
import ./orientation { Overhang, fitting }
import ./plan { Peg }
import ./space { Block, Point }
import ./workbench { Draft, Face, Workbench }

// `overhangs` has a list for each draft, with one for each of its poses.
pub type Tally { pub readonly bench: Workbench, overhangs: List<List<Overhang>> }

// What a piece needs in each of its poses, in the columns that run through the block.
fn count_columns(draft: Draft, block: Block, is_cube: pure fn(Point) -> Bool) -> List<Overhang> {
  reach = draft.bounds().joined(block)
  parallel.map(draft.poses, pose => {
    up = pose.orientation.up
    columns = block
      .joined(block.layer(up.axis, reach.last_layer(up)))
      .joined(block.layer(up.axis, reach.last_layer(up.opposite())))
    orientation.overhang(columns, up, is_cube)
  })
}

pub fn Tally.new(take bench: Workbench) -> Tally {
  overhangs = parallel.filled_by(bench.drafts.size, piece => {
    draft = bench.drafts[piece]
    count_columns(draft, draft.bounds(), cube => bench.owners.at(cube) == piece)
  })

  Tally { bench, overhangs }
}

pub fn Tally.into_bench(take self) -> Workbench { take @bench }

// A piece's count in the columns that run through the block, if the face had these pegs.
fn Tally.count_with(self, face: Face, pegs: [Peg], piece: Int, block: Block) -> List<Overhang> {
  draft = @bench.draft_with(face, pegs, piece)
  count_columns(draft, block, cube => @bench.owner_with(face, pegs, cube) == piece)
}

// A piece's overhangs, if the face had these pegs in place of its own. A peg only changes the
// columns that run through it or beside it, so just those are counted, for one peg at a time.
fn Tally.overhangs_with(self, face: Face, pegs: [Peg], piece: Int) -> List<Overhang> {
  var overhangs = copy @overhangs[piece], so_far = copy face.pegs
  for turn, peg in face.pegs + pegs {
    near = peg.block.grown(1)
    before = @count_with(face, so_far, piece, near)
    if turn < face.pegs.size { so_far.retain(each => each != peg) } else { so_far.push(peg) }
    after = @count_with(face, so_far, piece, near)
    for pose, edit overhang in overhangs {
      overhang = overhang.plus(after[pose]).minus(before[pose])
    }
  }

  overhangs
}

// The least support of any pose that fits the printer, if there is one.
fn least_support(draft: Draft, overhangs: [Overhang], printer: Point) -> Int? {
  bounds = draft.bounds()
  List
    .filled_by(draft.poses.size, index => (draft.poses[index].orientation.up, overhangs[index]))
    .filter(((up, _)) => fitting(up, bounds.size(), printer) is not none)
    .map(((up, overhang)) => overhang.support(bounds, up))
    .min()
}

// Whether the face's two pieces would fit, and need less support, with these pegs for its own.
pub fn Tally.would_save_support(self, face: Face, pegs: [Peg]) -> Bool {
  (pieces, printer) = ([face.low, face.high], @bench.limits.printer)
  before = pieces.sum(piece => {
    least_support(@bench.drafts[piece], @overhangs[piece], printer)
      else panic("a draft fits the printer")
  })

  var after = 0
  for piece in pieces {
    if after >= before { return false }
    draft = @bench.draft_with(face, pegs, piece)
    after += least_support(draft, @overhangs_with(face, pegs, piece), printer) else return false
  }

  after < before
}

// Gives a face these pegs in place of its own.
pub fn Tally.repeg(edit self, edit face: Face, pegs: [Peg]) {
  for piece in [face.low, face.high] { @overhangs[piece] = @overhangs_with(face, pegs, piece) }
  @bench.repeg(edit face, pegs)
}
