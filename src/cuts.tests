import ./helpers { body_of, cubes_of, neighbors, random_model, small_pegs }
import ./space { Block, Point }

const limits = small_pegs(9, 9, 9)

// The plane and the two volumes of each cut along z that can be made.
fn possible(text: Str) -> List<(Int, Int, Int)> {
  shape = model.parse(text).cells
  stack = slices.slice(shape, :z, limits)
  find(stack)
    .filter(cut => cut.make(shape, stack) is not none)
    .map(cut => (cut.plane, cut.low.volume, cut.high.volume))
}

test "a post can be cut between any two layers that aren't marked" {
  expect possible("#\n\n#\n\n#\n") == [(1, 1, 2), (2, 2, 1)]
  expect possible("#\n\n#\n\n*\n") == [(1, 1, 2)]
}

test "one prong can be cut off, even if the other is marked at that height" {
  expect possible("###\n\n#.#\n") == [(1, 4, 1), (1, 4, 1)]
  expect possible("###\n\n#.*\n") == [(1, 4, 1)]
}

test "a ring is cut on both sides at once, or not at all" {
  expect possible("###\n\n#.#\n\n###\n") == [(1, 3, 5), (2, 5, 3)]
  expect possible("###\n\n#.*\n\n###\n").is_empty()
}

test "a stub under an overhang isn't cut off, since it couldn't be slid back on" {
  expect possible("###\n\n*.#\n\n*..\n\n***\n").is_empty()
  expect possible("###\n\n*.#\n\n*..\n\n**.\n") == [(1, 7, 1)]
}

fn mass_of(cubes: [Point]) -> Mass {
  var bounds = Block.of_cube(cubes[0])
  for cube in cubes { bounds = bounds.joined(Block.of_cube(cube)) }
  Mass { bounds, volume: cubes.size }
}

type Fill = Int where 35 <= it <= 90

test "every cut gives two connected halves, just as it said" (seed: u16, filled: Fill, axis: Axis) {
  sculpture = random_model(seed, Point { x: 4, y: 4, z: 4 }, filled, 3)
  whole = cubes_of(sculpture.cells)
  shape = sculpture.shape()
  stack = slices.slice(shape, axis, limits)
  for cut in find(stack) {
    (low, high) = cut.make(shape, stack) else continue
    (lows, highs) = (cubes_of(low), cubes_of(high))
    expect lows.union(highs) == whole and not lows.has_any(highs)
    expect (mass_of(lows.keys()), mass_of(highs.keys())) == (cut.low, cut.high)
    for half in [lows, highs] {
      expect body_of(half.keys()[0], point => half.has(point)) == half
    }

    on_face = lows.keys().filter(cube => neighbors(cube).any(next => highs.has(next)))
    expect mass_of(on_face) == cut.section.cubes
    expect on_face.all(cube => cube.along(axis) == cut.plane - 1)
  }
}

test "a cut is made just if no cube of its high half is under one of its low half" (
  seed: u16,
  filled: Fill,
  axis: Axis,
) {
  shape = random_model(seed, Point { x: 4, y: 5, z: 6 }, filled, 0).shape()
  stack = slices.slice(shape, axis, limits)
  for cut in find(stack) {
    (low, high) = cut.make(shape, Slices { ..stack, gaps: [] }) else panic("nothing is in the way")
    (lows, highs) = (cubes_of(low), cubes_of(high))
    is_blocked = lows.any(cube => highs.any(other => {
      other.placed(axis, 0) == cube.placed(axis, 0) and other.along(axis) < cube.along(axis)
    }))

    expect (cut.make(shape, stack) is none) == is_blocked
  }
}
