import ./grid
import ./helpers { small_pegs }
import ./model { Cell }
import ./orientation { Pose }
import ./plan { Joint, Peg, no_piece }
import ./space { Point, origin }

fn block(left: Int, right: Int, bottom: Int, top: Int) -> Block {
  Block { low: Point { x: left, y: 0, z: bottom }, high: Point { x: right, y: 3, z: top } }
}

// Returns the pegs of the last joint. Each piece is a list of blocks.
fn last_pegs(pieces: [List<Block>], take joints: List<Joint>) -> List<Peg> {
  whole = Block { low: origin, high: Point { x: 6, y: 3, z: 9 } }
  var cells = grid.blank(whole, Cell.empty), owners = grid.blank(whole, no_piece)
  var drafts = List<Draft>()
  for index, blocks in pieces {
    var bounds = blocks[0]
    for cubes in blocks {
      bounds = bounds.joined(cubes)
      cubes.each(cube => {
        cells.set(cube, :plain)
        owners.set(cube, i32(index))
      })
    }

    pose = Pose { orientation: :upright, support: 0, footprint: 1 }
    drafts.push(Draft { body: bounds, kept_room: bounds, poses: [pose] })
  }

  bench = add_pegs(Workbench { model: cells, owners, drafts, joints, limits: small_pegs(7, 7, 7) })
  bench.joints[bench.joints.size - 1].pegs
}

// A floor has a wall at one end, and a shelf slides onto that wall over the floor. Then a post
// comes down onto the floor, where the shelf has passed. The post is too tall for a peg.
fn floor_pegs(is_wall_on_left: Bool, shelf_height: Int) -> List<Peg> {
  floor = block(0, 6, 0, 2)
  pieces: List<List<Block>> = if is_wall_on_left {
    [[floor, block(0, 1, 2, 6)], [block(1, 2, shelf_height, 6)], [block(3, 6, 2, 9)]]
  } else {
    [[block(4, 5, shelf_height, 6)], [floor, block(5, 6, 2, 6)], [block(0, 3, 2, 9)]]
  }

  last_pegs(pieces, [
    Joint {
      axis: :x,
      plane: if is_wall_on_left { 1 } else { 5 },
      first: 0,
      middle: 1,
      end: 2,
      pegs: [],
    },
    Joint { axis: :z, plane: 2, first: 0, middle: 2, end: 3, pegs: [] },
  ])
}

test "a peg isn't put where an earlier piece has to slide past" {
  (is_wall_on_left, x) = each((true, 4), (false, 1))
  expect floor_pegs(is_wall_on_left, 4).map(peg => peg.block.low) == [Point { x, y: 1, z: 2 }]
  expect floor_pegs(is_wall_on_left, 3).is_empty()
}

test "a piece that's too thin for a hole gets the peg, whichever side it's on" {
  (plane, direction) = each((2, Direction.top), (4, :bottom))
  pegs = last_pegs(
    [[block(0, 3, 0, plane)], [block(0, 3, plane, 6)]],
    [Joint { axis: :z, plane, first: 0, middle: 1, end: 2, pegs: [] }],
  )
  expect pegs.map(peg => peg.direction) == [direction]
}
