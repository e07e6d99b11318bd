// Makes a whole plan: the cuts, then the pegs, and then each piece's pose.
import parallel
import ./grid { Grid }
import ./model { Cell, Model }
import ./orientation
import ./pegs
import ./places { Seam }
import ./plan { Joint, Piece, Plan, no_piece }
import ./search { Division, Tries }
import ./setup { Limits }
import ./space { Block }
import ./workbench { Draft, Workbench }

// Numbers the pieces so that each part is a range of them, and lists each joint after those inside
// its two parts.
fn lay_out(edit bench: Workbench, division: Division) {
  first = bench.drafts.size
  match division {
    :whole(leaf) => {
      leaf.cubes.bounds.each(point => {
        if leaf.cubes.at(point) != :empty { bench.owners.set(point, i32(first)) }
      })

      bench.drafts.push(Draft { body: leaf.cubes.bounds, kept_room: leaf.room, poses: leaf.poses })
    }
    :split(split) => {
      lay_out(edit bench, split.halves[0])
      middle = bench.drafts.size
      lay_out(edit bench, split.halves[1])
      bench.joints.push(Joint {
        axis: split.parting.axis,
        plane: split.parting.plane,
        is_seam: split.parting.is_seam,
        first,
        middle,
        end: bench.drafts.size,
        pegs: [],
      })
    }
  }
}

pub fn make_plan(model: Model, limits: Limits, tries: Tries? = none, seams: [Seam] = []) -> Plan {
  division = search.divide(model, limits, tries, seams)
  var bench = Workbench {
    model: model.cells,
    owners: grid.blank(model.cells.bounds, no_piece),
    drafts: [],
    joints: [],
    limits,
  }

  lay_out(edit bench, division)
  bench = pegs.add_pegs(bench)
  pieces = parallel.filled_by(bench.drafts.size, index => bench.piece(index))
  Plan { owners: take bench.owners, pieces, joints: take bench.joints }
}
