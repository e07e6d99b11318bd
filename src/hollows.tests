import ./helpers { body_of, random_model }
import ./space { origin }

const box = Block { low: origin, high: Point { x: 4, y: 4, z: 4 } }

fn box_without(gaps: [(Int, Int, Int)]) -> Hollows? {
  sealed(box, point => box.has(point) and not gaps.has((point.x, point.y, point.z)))
}

test "a gap is opened by a face, and not by an edge or a corner" {
  alone = Hollows { count: 1, bounds: Block.of_cube(Point { x: 1, y: 1, z: 1 }) }
  expect box_without([]) is none
  expect box_without([(1, 1, 1), each((0, 0, 1), (0, 0, 0))]) == alone
  expect box_without([(1, 1, 1), each((0, 1, 1), (1, 0, 1), (1, 1, 0))]) is none
  expect box_without([(2, 2, 2), each((3, 2, 2), (2, 3, 2), (2, 2, 3))]) is none
}

test "gaps are one hollow only if they're joined face to face" {
  expect box_without([(1, 1, 1), (2, 1, 1), (2, 2, 1)])?.count == 1
  expect box_without([(1, 1, 1), (2, 2, 2)]) == Hollows { count: 2, bounds: box.grown(-1) }
}

type Fill = Int where 50 <= it <= 100

test "the hollows are the gaps that the air around a piece can't reach" (seed: u16, filled: Fill) {
  piece = random_model(seed, Point { x: 5, y: 6, z: 7 }, filled, 0)
  around = piece.cells.bounds.grown(1)
  air = body_of(around.low, point => around.has(point) and not piece.has(point))
  var shut = Set<Point>(), count = 0
  around.each(point => {
    if piece.has(point) or air.has(point) or shut.has(point) { return }
    shut.add_all(body_of(point, each => not piece.has(each)))
    count += 1
  })

  found = sealed(piece.shape().bounds, point => piece.has(point))
  expect (found?.count else 0) == count
  hollows = found else return
  for axis in space.Axis.all {
    positions = shut.keys().map(point => point.along(axis))
    expect positions.min() == hollows.bounds.low.along(axis)
    expect positions.max() == hollows.bounds.high.along(axis) - 1
  }
}
