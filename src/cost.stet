// How good a way of dividing the model is.
import ./candidates { Candidate }
import ./model { Model }
import ./setup { Limits }
import ./space { Direction }

// `seam` is how much the seams show, and `support` is in cubes.
pub data Cost { bare_joints: Int = 0, pieces: Int = 0, seam: Int = 0, support: Int = 0 }

pub fn Cost.plus(self, other: Cost) -> Cost {
  Cost {
    bare_joints: @bare_joints + other.bare_joints,
    pieces: @pieces + other.pieces,
    seam: @seam + other.seam,
    support: @support + other.support,
  }
}

// What one cube's length of seam counts for. It shows far less in a crease than in the open.
const open_seam = 3
const crease_seam = 1

// Support that would fill a tenth of the printer is as bad as an open seam around its bed.
fn Cost.blemish(self, limits: Limits) -> F64 {
  (x, y, z) = (F64(limits.printer.x), F64(limits.printer.y), F64(limits.printer.z))
  F64(@seam) / (F64(open_seam) * 2.0 * (x + y)) + F64(@support) / (0.1 * x * y * z)
}

// Pegs on every joint come first, then fewer pieces, and then the seams and the support.
pub fn Cost.is_below(self, other: Cost, limits: Limits) -> Bool {
  mine = (@bare_joints, @pieces)
  theirs = (other.bare_joints, other.pieces)
  if mine == theirs { @blemish(limits) < other.blemish(limits) } else { mine < theirs }
}

pub fn seam_of(candidate: Candidate, model: Model) -> Int {
  (low, high) = (candidate.halves[0].cubes, candidate.halves[1].cubes)
  var seam = 0
  low.bounds.layer(candidate.axis, candidate.plane - 1).each(below => {
    above = below.moved(candidate.axis.forward())
    if low.at(below) == :empty or high.at(above) == :empty { return }
    for side in Direction.all {
      if side.axis == candidate.axis { continue }
      seam += match (model.has(below.moved(side)), model.has(above.moved(side))) {
        (true, true) => 0
        (false, false) => open_seam
        else => crease_seam
      }
    }
  })

  seam
}
