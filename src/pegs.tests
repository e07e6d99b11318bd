import ./helpers { small_pegs }
import ./plan { no_piece }
import ./space { origin }

fn block(left: Int, right: Int, bottom: Int, top: Int) -> Block {
  Block { low: Point { x: left, y: 0, z: bottom }, high: Point { x: right, y: 3, z: top } }
}

// Piece 0 is a floor with a wall on its left. Piece 1 is a shelf, which slides onto the wall from
// the right. Then piece 2 comes down onto the floor, where the shelf has passed. It's too tall for
// a peg.
fn floor_pegs(shelf_height: Int) -> List<Peg> {
  whole = Block { low: origin, high: Point { x: 6, y: 3, z: 9 } }
  blocks = [
    (0, block(0, 6, 0, 2)),
    (0, block(0, 1, 2, 6)),
    (1, block(1, 2, shelf_height, 6)),
    (2, block(3, 6, 2, 9)),
  ]
  var cells = grid.blank(whole, Cell.empty), owners = grid.blank(whole, no_piece)
  for (piece, cubes) in blocks {
    cubes.each(cube => {
      cells.set(cube, :plain)
      owners.set(cube, i32(piece))
    })
  }

  pose = Pose { orientation: :upright, support: 0, footprint: 1 }
  var bench = Workbench {
    model: cells,
    owners,
    drafts: [block(0, 6, 0, 6), blocks[2].1, blocks[3].1].map(bounds => Draft {
      bounds,
      room: bounds,
      poses: [pose],
      peg_directions: [],
    }),
    joints: [
      Joint { axis: :x, plane: 1, first: 0, middle: 1, end: 2, pegs: [] },
      Joint { axis: :z, plane: 2, first: 0, middle: 2, end: 3, pegs: [] },
    ],
    limits: small_pegs(7, 7, 7),
  }

  bench.add_pegs()
  bench.joints[1].pegs
}

test "a peg isn't put where an earlier piece has to slide past" {
  expect floor_pegs(4).map(peg => peg.block.low) == [Point { x: 4, y: 1, z: 2 }]
  expect floor_pegs(3).is_empty()
}
