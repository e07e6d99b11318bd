import ./check
import ./grid
import ./helpers {
  Wish, approved_for, model_text, peg_counts, random_model, seams_for, setup_of, small_pegs, solid,
}
import ./model { Cell, Model }
import ./orientation { Pose }
import ./places { Seam }
import ./plan { Joint, Peg, Plan, no_piece }
import ./setup { Setup }
import ./space { Point, origin }
import ./search

fn slab(left: Int, right: Int, bottom: Int, top: Int) -> Block {
  Block { low: Point { x: left, y: 0, z: bottom }, high: Point { x: right, y: 3, z: top } }
}

// Returns the pegs of the last joint. Each piece is a list of blocks.
fn last_pegs(pieces: [List<Block>], take joints: List<Joint>) -> List<Peg> {
  whole = Block { low: origin, high: Point { x: 6, y: 3, z: 9 } }
  var cells = grid.blank(whole, Cell.empty), owners = grid.blank(whole, no_piece)
  var drafts = List<Draft>()
  for index, blocks in pieces {
    var bounds = blocks[0]
    for cubes in blocks {
      bounds = bounds.joined(cubes)
      cubes.each(cube => {
        cells.set(cube, :plain)
        owners.set(cube, i32(index))
      })
    }

    pose = Pose { orientation: :upright, support: 0, footprint: 1 }
    drafts.push(Draft { body: bounds, kept_room: bounds, poses: [pose] })
  }

  bench = add_pegs(Workbench { model: cells, owners, drafts, joints, limits: small_pegs(7, 7, 7) })
  bench.joints[bench.joints.size - 1].pegs
}

// A floor has a wall at one end, and a shelf slides onto that wall over the floor. Then a post
// comes down onto the floor, where the shelf has passed. The post is too tall for a peg.
fn floor_pegs(is_wall_on_left: Bool, shelf_height: Int) -> List<Peg> {
  floor = slab(0, 6, 0, 2)
  pieces: List<List<Block>> = if is_wall_on_left {
    [[floor, slab(0, 1, 2, 6)], [slab(1, 2, shelf_height, 6)], [slab(3, 6, 2, 9)]]
  } else {
    [[slab(4, 5, shelf_height, 6)], [floor, slab(5, 6, 2, 6)], [slab(0, 3, 2, 9)]]
  }

  last_pegs(pieces, [
    Joint {
      axis: :x,
      plane: if is_wall_on_left { 1 } else { 5 },
      first: 0,
      middle: 1,
      end: 2,
      pegs: [],
    },
    Joint { axis: :z, plane: 2, first: 0, middle: 2, end: 3, pegs: [] },
  ])
}

test "a peg isn't put where an earlier piece has to slide past" {
  (is_wall_on_left, x) = each((true, 4), (false, 1))
  expect floor_pegs(is_wall_on_left, 4).map(peg => peg.block.low) == [Point { x, y: 1, z: 2 }]
  expect floor_pegs(is_wall_on_left, 3).is_empty()
}

test "a piece that's too thin for a hole gets the peg, whichever side it's on" {
  (plane, direction) = each((2, Direction.top), (4, :bottom))
  pegs = last_pegs(
    [[slab(0, 3, 0, plane)], [slab(0, 3, plane, 6)]],
    [Joint { axis: :z, plane, first: 0, middle: 1, end: 2, pegs: [] }],
  )
  expect pegs.map(peg => peg.direction) == [direction]
}

test "every face between two pieces gets its pegs" {
  made = approved_for(solid(18, 18, 18), setup_of(10, 10, 10)).plan
  expect made.pieces.size == 8
  expect peg_counts(made) == [2, 2, 4, 2, 2, 4, 8]
}

test "a joint gets a peg in the room that was kept for another joint, and not used" {
  expect peg_counts(approved_for(solid(3, 9, 9), setup_of(4, 6, 4)).plan)[2] == 1
}

test "pegs move to the side with less support, if only room that wasn't used kept them off it" {
  made = approved_for(solid(8, 7, 9), setup_of(7, 5, 7), 0).plan
  expect peg_counts(made) == [2, 2, 4]
  expect made.pieces.all(piece => piece.pose.support == 0)
}

test "pegs don't move to a side that only looks better, and would need more support" {
  made = approved_for(solid(12, 3, 9), setup_of(8, 5, 7, peg_length: 3), 0).plan
  expect made.pieces.sum(piece => piece.pose.support) == 2
}

test "a face gets the room that another face's pegs leave when they move" {
  made = approved_for(solid(3, 10, 10), setup_of(6, 7, 9, peg_length: 3), 0).plan
  expect peg_counts(made) == [2, 2, 3]
}

test "the pegs go on the piece that can print them pointing up" {
  // A post stands on a plinth, or hangs from one. It tapers to its far end, so it's best printed on
  // its cut face, and only fits the printer upright.
  is_hanging = each(false, true)
  sculpture = model.parse(model_text(9, 9, 20, point => {
    height = if is_hanging { 19 - point.z } else { point.z }
    reach = max((point.x - 4).abs(), (point.y - 4).abs())
    if height < 12 or reach <= (19 - height) / 2 { "#" } else { "." }
  }))

  made = approved_for(sculpture, setup_of(9, 9, 13)).plan
  expect made.joints[0].pegs.map(peg => made.pieces[peg.from].pose.orientation.up == peg.direction)
    == [true, true]
}

// The plan with this peg added to that joint, if the check would still pass it.
fn with_peg(made: Plan, step: Int, peg: Peg, sculpture: Model, chosen: Setup) -> Plan? {
  if not peg.block.all(cube => made.owner(cube) == peg.into) { return none }
  bounds = made.pieces[peg.from].bounds.joined(peg.block)
  way = try orientation.Orientation.all.first_where(
    each => each.fits(bounds.size(), chosen.limits().printer)
  )
  var pegged = copy made
  peg.block.each(cube => pegged.owners.set(cube, i32(peg.from)))
  pegged.pieces[peg.from].bounds = bounds
  pegged.pieces[peg.from].pose.orientation = way
  pegged.joints[step].pegs.push(peg)
  approved = check.approve(pegged, sculpture, chosen) catch _ { return none }
  approved.plan
}

// The plan with these pegs taken off that joint, and their holes filled.
fn without_pegs(made: Plan, step: Int, pegs: [Peg]) -> Plan {
  var bare = copy made
  bare.joints[step].pegs.retain(peg => not pegs.has(peg))
  for peg in pegs {
    peg.block.each(cube => bare.owners.set(cube, i32(peg.into)))
    bare.pieces[peg.from].bounds = bounds_of(bare, peg.from)
  }

  bare
}

fn bounds_of(made: Plan, piece: Int) -> Block {
  var bounds: Block? = none
  made.owners.bounds.each(cube => {
    if made.owner(cube) != piece { return }
    bounds = Block.of_cube(cube).joined(bounds else Block.of_cube(cube))
  })

  bounds else panic("a piece has a cube")
}

// Every peg that would stand on the joint's plane and point into the other part.
fn conceivable_pegs(made: Plan, joint: Joint, limits: Limits) -> List<Peg> {
  var found = List<Peg>()
  up: Direction = joint.axis.forward()
  (along, across) = joint.axis.others()
  made.owners.bounds.layer(joint.axis, joint.plane - 1).each(below => {
    above = below.moved(up)
    (low, high) = (made.owner(below), made.owner(above))
    if not joint.is_low(low) or not joint.is_high(high) { return }
    for (mouth, direction, from, into) in [
      (above, up, low, high),
      (below, up.opposite(), high, low),
    ] {
      block = Block.of_cube(mouth)
        .extended(direction, limits.peg_length - 1)
        .extended(along.forward(), limits.peg_width - 1)
        .extended(across.forward(), limits.peg_width - 1)
      found.push(Peg { block, direction, from, into })
    }
  })

  found
}

// Whether the check would pass the plan with that many of these pegs added to the joint.
fn has_room(
  made: Plan,
  step: Int,
  pegs: [Peg],
  count: Int,
  sculpture: Model,
  chosen: Setup,
) -> Bool {
  for index, peg in pegs {
    pegged = with_peg(made, step, peg, sculpture, chosen) else continue
    if count == 1 or has_room(pegged, step, pegs[index + 1..], count - 1, sculpture, chosen) {
      return true
    }
  }

  false
}

// Takes each face's pegs off in turn, and tries to put one more than it had on each of its sides.
fn expect_no_face_short(sculpture: Model, chosen: Setup, seams: [Seam] = []) {
  made = approved_for(sculpture, chosen, 0, seams).plan
  for step, joint in made.joints {
    conceivable = conceivable_pegs(made, joint, chosen.limits())
    for (from, into) in Set.of(conceivable.map(peg => (peg.from, peg.into))) {
      had = joint.pegs.filter(peg => [(from, into), (into, from)].has((peg.from, peg.into)))
      expect had.size <= 2 and had.all(peg => peg.from == had[0].from)
      if had.size == 2 { continue }
      bare = without_pegs(made, step, had)
      side = conceivable_pegs(bare, joint, chosen.limits())
        .filter(peg => (peg.from, peg.into) == (from, into))
      expect not has_room(bare, step, side, had.size + 1, sculpture, chosen)
    }
  }
}

type BlockSide = Int where 6 <= it <= 10
type TightSide = Int where 3 <= it <= 7

test "no face of a block has fewer pegs, up to two, than the check would pass on either side" (
  size: [BlockSide; 3],
  printer: [TightSide; 3],
) {
  set_time_limit(120s)
  expect_no_face_short(
    solid(size[0], size[1], size[2]),
    setup_of(printer[0], printer[1], printer[2], peg_length: each(1, 2)),
  )
}

type Small = Int where 1 <= it <= 2
type PittedFill = Int where 90 <= it <= 99

test "no face of a pitted block has fewer pegs, up to two, than the check would pass on either side" (
  seed: u16,
  filled: PittedFill,
  printer: [TightSide; 3],
  peg_length: Small,
) {
  set_time_limit(120s)
  expect_no_face_short(
    random_model(seed, Point { x: 7, y: 8, z: 9 }, filled, 0),
    setup_of(printer[0], printer[1], printer[2], peg_length: peg_length),
  )
}

type RoomySide = Int where 6 <= it <= 10

test "no face goes short of pegs when they're wide, the walls are thick or there are marks" (
  seed: u16,
  printer: [RoomySide; 3],
  pegs: [Small; 3],
) {
  set_time_limit(120s)
  expect_no_face_short(
    random_model(seed, Point { x: 8, y: 9, z: 11 }, 99, 1),
    setup_of(printer[0], printer[1], printer[2], pegs[0], pegs[1], pegs[2]),
  ) catch search.NoPlan(_) {}
}

test "no face of a seam goes short of pegs" (printer: [RoomySide; 3], wishes: [Wish; 2]) {
  set_time_limit(120s)
  block = solid(7, 8, 9)
  expect_no_face_short(
    block,
    setup_of(printer[0], printer[1], printer[2]),
    seams_for(wishes, block),
  )
}

// The least support that all of the pieces could be printed with.
fn least_support(made: Plan, limits: Limits) -> Int {
  List
    .filled_by(made.pieces.size, piece => {
      shape = plan.shape_of(made.owners, piece, bounds_of(made, piece))
      orientation.best_pose(shape, limits.printer)?.support else panic("the check passed it")
    })
    .sum()
}

// The plan with a face's pegs on its other side, at the same places, if the check would pass it.
fn with_pegs_moved(made: Plan, step: Int, pegs: [Peg], sculpture: Model, chosen: Setup) -> Plan? {
  var moved = without_pegs(made, step, pegs)
  conceivable = conceivable_pegs(moved, moved.joints[step], chosen.limits())
  for peg in pegs {
    axis = peg.direction.axis
    other = conceivable.first_where(each => {
      each.from == peg.into and each.block.layer(axis, 0) == peg.block.layer(axis, 0)
    }) else panic("a peg's place is on its face")

    moved = try with_peg(moved, step, other, sculpture, chosen)
  }

  moved
}

fn expect_no_cheaper_side(sculpture: Model, chosen: Setup, seams: [Seam] = []) {
  made = approved_for(sculpture, chosen, 0, seams).plan
  support = made.pieces.sum(piece => piece.pose.support)
  for step, joint in made.joints {
    for _, pegs in joint.pegs.group_by(peg => (peg.from, peg.into)) {
      moved = with_pegs_moved(made, step, pegs, sculpture, chosen) else continue
      expect least_support(moved, chosen.limits()) >= support
    }
  }
}

test "moving a face's pegs to its other side never saves support, in a block that may be pitted" (
  seed: u16,
  filled: PittedFill,
  printer: [RoomySide; 3],
  pegs: [Small; 2],
) {
  set_time_limit(120s)
  expect_no_cheaper_side(
    random_model(seed, Point { x: 8, y: 9, z: 11 }, each(filled, 100), 0),
    setup_of(printer[0], printer[1], printer[2], pegs[0], pegs[1]),
  )
}

type Margin = Int where 0 <= it <= 3

test "a tower with ledges and seams has enough pegs on each face, on the side that saves support" (
  margins: [Margin; 4],
  printer: [RoomySide; 3],
  wishes: [Wish; 2],
  peg_length: Small,
) {
  set_time_limit(120s)
  tower = model.parse(model_text(9, 9, 12, point => {
    margin = margins[point.z / 3]
    if [point.x, point.y].all(at => margin <= at < 9 - margin) { "#" } else { "." }
  }))

  chosen = setup_of(printer[0], printer[1], printer[2], peg_length: peg_length)
  seams = seams_for(wishes, tower)
  expect_no_cheaper_side(tower, chosen, seams)
  expect_no_face_short(tower, chosen, seams)
}
