import ./helpers {
  flat_cuts, model_text, random_model, random_net, seams_of, small_pegs, solid, studded_block,
  with_z_swapped,
}
import ./space { Point }

fn leaves(division: Division) -> List<Leaf> {
  match division {
    :whole(found) => [found]
    :split(split) => split.halves.flat_map(half => leaves(half))
  }
}

fn heights(sculpture: Model, limits: Limits) -> List<Int> {
  leaves(divide(sculpture, limits)).map(found => found.cubes.bounds.size().z)
}

// A post that's 3 by 3, and marked from the layer `low` up to `high`.
fn marked_post(height: Int, low: Int, high: Int) -> Model {
  model.parse(model_text(3, 3, height, point => if low <= point.z < high { "*" } else { "#" }))
}

test "a model that fits, turned if need be, isn't cut" {
  expect heights(solid(3, 3, 10), small_pegs(10, 3, 3)) == [10]
}

test "a cut leaves room for its pegs" {
  expect heights(solid(3, 3, 18), small_pegs(3, 3, 10)).sorted() == [8, 10]
  expect heights(solid(3, 3, 19), small_pegs(3, 3, 10)).size == 3
}

test "a post that's too thin for pegs uses the printer's whole height" {
  expect heights(solid(1, 1, 30), small_pegs(3, 3, 10)) == [10, 10, 10]
}

test "a block takes no more pieces than a regular grid of cuts would" {
  expect leaves(divide(solid(26, 26, 26), small_pegs(10, 10, 10))).size == 27
}

test "the cuts go around a marked area that only just fits" {
  expect heights(marked_post(20, 6, 14), small_pegs(3, 3, 10)) == [5, 10, 5]
}

test "a marked area that's too large is named" {
  expect divide(marked_post(20, 6, 15), small_pegs(3, 3, 10)) fails NoPlan.marked_area(Block {
    low: Point { x: 0, y: 0, z: 5 },
    high: Point { x: 3, y: 3, z: 16 },
  })
}

test "marks that each fit, but leave no plane free between them, are reported" {
  staggered = model.parse("*###*###*\n#########\n##*###*##\n")
  expect divide(staggered, small_pegs(3, 3, 3)) fails NoPlan.uncuttable(_)
}

test "the search makes 40 small cuts in a row, and gives up at the next" {
  limits = Limits { ..small_pegs(16, 16, 16), peg_width: 4, peg_length: 6, wall: 2 }
  expect leaves(divide(model.parse(studded_block(15, 9, 14, 40)), limits, 0)).size == 81
  expect divide(model.parse(studded_block(13, 11, 14, 41)), limits, 0) fails NoPlan.gave_up(_)
}

fn has_flat_cut(shape: Grid<Cell>) -> Bool {
  Axis.all.any(axis => {
    (low, high) = (shape.bounds.low.along(axis), shape.bounds.high.along(axis))
    List
      .filled_by(high - low, step => low + step)
      .any(plane => { not flat_cuts(shape, axis, plane).is_empty() })
  })
}

// The parts that are too large and have no cut, when the best cut is made for as long as it takes.
fn dead_ends(part: Part, limits: Limits) -> List<Block> {
  if fits_somehow(part.cubes.bounds.size(), limits.printer) { return [] }
  best = part.rank_cuts(1, limits, :with_rings).best
  candidate = best.first() else {
    expect not has_flat_cut(part.cubes)
    return [part.cubes.bounds]
  }

  candidate.halves.flat_map(half => dead_ends(half, limits))
}

type Studs = Int where 1 <= it <= 60
type Marked = Int where 1 <= it <= 30

test "a part is only said to have no cut if it has none" (studs: Studs, seed: u16, marked: Marked) {
  sculpture = if each(true, false) {
    model.parse(studded_block(61, 3, 1, studs))
  } else {
    random_model(seed, Point { x: 5, y: 6, z: 7 }, 60, marked)
  }

  limits = small_pegs(61, 3, 3)
  _ = divide(sculpture, limits, 0) catch reason {
    if reason is :uncuttable(bounds) {
      expect dead_ends(Part.new(sculpture.shape()), limits).has(bounds)
    }

    return
  }
}

type Share = Int where 10 <= it <= 60

test "the search only runs out of cuts in a marked net where the slow model does" (
  seed: u16,
  axis: Axis,
  marked: Share,
) {
  _ = dead_ends(Part(random_net(seed, axis, marked).shape()), small_pegs(1, 1, 1))
}

// A ring around a rectangle that's 4 deep, which goes up or down every `pitch` cubes along its
// front and its back. It's marked, except for the two uprights that are `free` from the left.
fn crown(uprights: Int, pitch: Int, height: Int, free: Int, axis: Axis) -> Model {
  width = pitch * (uprights + 1) + 1
  size = with_z_swapped(Point { x: width, y: 4, z: height }, axis)
  model.parse(model_text(size.x, size.y, size.z, place => {
    Point { x, y, z } = with_z_swapped(place, axis)
    is_side = y is 0 | 3
    if is_side and x % pitch == 0 and 0 < x < width - 1 {
      if x == free * pitch { "#" } else { "*" }
    } else if (is_side or x == 0 or x == width - 1)
        and z == min(x / pitch, uprights) % 2 * (height - 1) {
      "*"
    } else {
      "."
    }
  }))
}

type Uprights = Int where 3 <= it <= 40
type Pitch = Int where 2 <= it <= 4

test "a crown is cut in two, along any axis and however often it goes up and down" (
  uprights: Uprights,
  pitch: Pitch,
  height: Pitch,
  free: u8,
  axis: Axis,
) {
  ring = crown(uprights, pitch, height, 1 + free % uprights, axis)
  expect leaves(divide(ring, small_pegs(pitch * (uprights + 1), 4, 4))).size == 2
}

test "a crown's plain studs aren't cut off on the way to the cut that divides it" {
  ring = crown(7, 2, 2, 4, :z)
  studded = model.parse(model_text(17, 4, 4, point => {
    if point.z >= 2 and point.y == 0 and point.x % 4 == 3 { return "#" }
    match ring.cells.at(point) {
      :empty => "."
      :plain => "#"
      :marked => "*"
    }
  }))

  expect leaves(divide(studded, small_pegs(10, 4, 4))).size == 2
}

type Fill = Int where 40 <= it <= 100

test "the second pass never makes a division worse" (seed: u16, filled: Fill) {
  sculpture = random_model(seed, Point { x: 5, y: 5, z: 7 }, filled, 0)
  limits = small_pegs(4, 4, 5)
  expect not divide(sculpture, limits, 0)
    .cost()
    .is_below(divide(sculpture, limits, 3).cost(), limits)
}

test "the second pass finds a division with fewer pieces" {
  hook = model.parse("#####\n....#\n#####\n")
  limits = small_pegs(3, 2, 1)
  expect leaves(divide(hook, limits, 0)).size == 4
  expect leaves(divide(hook, limits)).size == 3
}

test "a seam goes into a crease, and not across the open surface near it" {
  collar_top = each(9, 10, 11, 12)
  post = model.parse(model_text(9, 9, 26, point => {
    is_core = 2 <= point.x <= 6 and 2 <= point.y <= 6
    if is_core or point.z < collar_top { "#" } else { "." }
  }))

  expect heights(post, small_pegs(20, 20, 20)) == [collar_top, 26 - collar_top]
}

test "each leg of a table is cut once, and no stub is cut off at the crease" {
  furniture = model.parse(model_text(8, 8, 14, point => {
    if point.z >= 12 or (point.x is 0 | 7 and point.y is 0 | 7) { "#" } else { "." }
  }))

  expect leaves(divide(furniture, small_pegs(9, 9, 9), 0)).size == 5
}

test "a joint counts as bare if later cuts leave its faces too narrow for a peg" {
  division = divide(solid(4, 4, 18), small_pegs(2, 4, 10), 0)
  expect division is :split(first) and first.parting.axis == :z
  expect division.cost().bare_joints == leaves(division).size - 1
}

// A post that's 7 by 7, with studs on both ends. One edge is marked, except on either side of the
// planes between its slabs, so those are the only cuts that go through it.
fn studded_post(slabs: [Int]) -> Model {
  height = slabs.sum()
  planes = List.filled_by(slabs.size - 1, index => 1 + slabs[..index + 1].sum())
  model.parse(model_text(7, 7, height + 2, point => {
    if point.z == 0 or point.z > height {
      if point.x > 0 and (point.x + point.y) % 2 == 1 { "#" } else { "." }
    } else if point.x + point.y > 0 or planes.has(point.z) or planes.has(point.z + 1) {
      "#"
    } else {
      "*"
    }
  }))
}

test "a rough surface isn't picked off in crumbs, when the marks only allow uneven cuts" {
  expect heights(studded_post([5, 6, 5]), small_pegs(9, 9, 10)) == [6, 6, 6]
}

type Slab = Int where 3 <= it <= 7
type Slabs = List<Slab> where 2 <= it.size <= 5

test "a post whose slabs each fit takes no more pieces than it has slabs" (slabs: Slabs) {
  limits = Limits { ..small_pegs(each(7, 9), 9, 12), peg_length: each(2, 4) }
  expect leaves(divide(studded_post(slabs), limits, 0)).size <= slabs.size
}

test "limbs that each need uneven cuts are mostly cut one by one, and not split apart first" {
  brush = model.parse(model_text(13, 13, 25, point => {
    if point.z == 0 {
      "#"
    } else if point.x % 2 == 1 or point.y % 2 == 1 {
      "."
    } else if point.z is 1 | 7 | 8 | 16 | 17 {
      "#"
    } else {
      "*"
    }
  }))

  // The fewest possible is 99. Giving each of the 49 limbs its own bit of the base takes 147.
  expect leaves(divide(brush, small_pegs(14, 14, 14), 0)).size <= 110
}

// The heights of the pieces from the bottom up, and the number of bare joints.
fn with_seams(sculpture: Model, typed: Str, limits: Limits, tries: Tries?) -> (List<Int>, Int) {
  division = divide(sculpture, limits, tries, seams_of(typed, sculpture))
  (leaves(division).map(found => found.cubes.bounds.size().z), division.cost().bare_joints)
}

test "a part is cut again to make room for a seam's pegs, but not if the other side has room" {
  (limits, tries) = (small_pegs(3, 3, 10), each(some(0), none))
  expect with_seams(solid(3, 3, 18), "z=10", limits, tries) == ([10, 8], 0)
  expect with_seams(solid(3, 3, 18), "z=8", limits, tries) == ([8, 10], 0)
  (heights, bare_joints) = with_seams(solid(3, 3, 20), "z=10", limits, tries)
  expect heights.size == 3 and bare_joints == 0
}

test "a row of seams that only just leaves room for pegs adds no piece, in any order" {
  planes = each([10, 18, 26], [8, 18, 26], [8, 16, 26], [8, 16, 24])
  order = each([0, 1, 2], [2, 1, 0], [1, 0, 2], [1, 2, 0], [2, 0, 1], [0, 2, 1])
  typed = order.map(index => "z={planes[index]}").join(" ")
  (heights, bare_joints) = with_seams(solid(3, 3, 34), typed, small_pegs(3, 3, 10), 0)
  expect heights.size == 4 and bare_joints == 0
}

test "the room for a seam's pegs moves to the other side, if the marks keep the first whole" {
  (heights, bare_joints) = with_seams(marked_post(20, 0, 7), "z=10", small_pegs(3, 3, 10), none)
  expect heights.size == 3 and heights[0] == 10 and bare_joints == 0
}

test "the search passes up a crease, if a cut there would leave no room for a seam's holes" {
  // The seam is halfway up a plinth that's 4 tall, and a post stands on the plinth.
  post = model.parse(model_text(9, 9, 22, point => {
    if point.z < 4 or (2 <= point.x <= 6 and 2 <= point.y <= 6) { "#" } else { "." }
  }))

  limits = small_pegs(18, 18, 18)
  (heights, bare_joints) = with_seams(post, "z=2", limits, none)
  expect heights.size == 3 and bare_joints == 0
}
