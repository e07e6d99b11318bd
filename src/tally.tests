import ./grid
import ./helpers { random_model, small_pegs }
import ./model { Model }
import ./peg_places
import ./plan { Joint, no_piece, shape_of }
import ./space { origin }

const size = Point { x: 7, y: 7, z: 10 }

// The model as two pieces, which meet halfway up.
fn halved(sculpture: Model) -> Workbench {
  (limits, whole) = (small_pegs(7, 7, 7), Block { low: origin, high: size })
  var owners = grid.blank(whole, no_piece)
  whole.each(cube => {
    if sculpture.has(cube) { owners.set(cube, i32(cube.z / 5)) }
  })

  drafts = [whole.extended(:top, -5), whole.extended(:bottom, -5)].map(body => Draft {
    body,
    kept_room: body,
    poses: orientation.poses(shape_of(owners, body.low.z / 5, body), limits.printer),
  })

  joint = Joint { axis: :z, plane: 5, first: 0, middle: 1, end: 2, pegs: [] }
  Workbench { model: sculpture.cells, owners, drafts, joints: [joint], limits }
}

fn fresh_support(bench: Workbench) -> Int {
  bench.piece(0).pose.support + bench.piece(1).pose.support
}

type Fill = Int where 93 <= it <= 100

test "the running count is what a fresh one would be, however the pegs move" (
  seed: u16,
  filled: Fill,
  point_up: [Bool; 3],
) {
  sculpture = random_model(seed, size, filled, 0)
  var counted = Tally(halved(sculpture))
  var face = copy counted.bench.faces()[0]
  for is_up in point_up {
    pegs = peg_places.find(counted.bench, face, if is_up { :top } else { :bottom })
    (before, would_save) = (fresh_support(counted.bench), counted.would_save_support(face, pegs))
    counted.repeg(edit face, pegs)
    expect counted.overhangs == Tally(counted.bench).overhangs
    expect would_save == (fresh_support(counted.bench) < before)
  }
}
