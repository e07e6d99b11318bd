import ./check
import ./helpers { model_text, random_model, seams_of, setup_of, solid }
import ./plan { Peg }
import ./setup { Length, PrinterSize, Setup }
import ./space { Axis, Direction, Point }

fn approved_plan(sculpture: Model, chosen: Setup) -> Plan {
  check.approve(make_plan(sculpture, chosen.limits()), sculpture, chosen).plan
}

fn peg_counts(made: Plan) -> List<Int> { made.joints.map(joint => joint.pegs.size) }

test "a wide face gets two pegs at opposite corners, a narrow one gets one, and a thin one none" {
  wide = approved_plan(solid(7, 7, 18), setup_of(7, 7, 10))
  expect wide.joints[0].pegs.map(peg => (peg.block.low.x, peg.block.low.y)) == [(1, 1), (5, 5)]
  expect peg_counts(approved_plan(solid(3, 3, 18), setup_of(7, 7, 10))) == [1]
  expect peg_counts(approved_plan(solid(2, 7, 18), setup_of(7, 7, 10))) == [0]
}

test "every face between two pieces gets its pegs" {
  made = approved_plan(solid(18, 18, 18), setup_of(10, 10, 10))
  expect made.pieces.size == 8
  expect peg_counts(made) == [2, 2, 4, 2, 2, 4, 8]
}

// A post that's 5 by 5, and has to be cut once. These cubes are left out of every layer.
fn grooved_post(grooves: [(Int, Int)]) -> Text {
  model_text(5, 5, 8, point => if grooves.has((point.x, point.y)) { "." } else { "#" })
}

test "a face gets two pegs, even if the first place that's found would leave no second" {
  post = model.parse(grooved_post([(0, 0), (2, 4)]))
  expect peg_counts(approved_plan(post, setup_of(5, 5, 6))) == [2]
}

test "a face gets as many pegs as it has room for, up to two" {
  first = each(0..25)
  grooves = [first, each(first..25)].map(at => (at % 5, at / 5))
  post = model.parse(grooved_post(grooves)) catch _ { return }  // A corner may have come loose.
  var places = List<Point>()
  post.cells.bounds.layer(:z, 0).each(place => {
    if Block.of_cube(place).grown(1).layer(:z, 0).all(cube => post.has(cube)) { places.push(place) }
  })

  // Two holes can share a wall.
  has_pair = places.any(a => places.any(b => a.x - b.x >= 2 or a.y - b.y >= 2))
  made = make_plan(post, setup_of(5, 5, 6).limits(), 0)
  expect peg_counts(made) == [if has_pair { 2 } else { min(places.size, 1) }]
}

test "a joint gets a peg in the room that was kept for another joint, and not used" {
  expect peg_counts(approved_plan(solid(3, 9, 9), setup_of(4, 6, 4)))[2] == 1
}

test "pegs move to the side with less support, if only room that wasn't used kept them off it" {
  made = make_plan(solid(8, 7, 9), setup_of(7, 5, 7).limits(), 0)
  expect peg_counts(made) == [2, 2, 4]
  expect made.pieces.all(piece => piece.pose.support == 0)
}

test "pegs don't move to a side that only looks better, and would need more support" {
  made = make_plan(solid(12, 3, 9), setup_of(8, 5, 7, peg_length: 3).limits(), 0)
  expect made.pieces.sum(piece => piece.pose.support) == 2
}

test "a face gets the room that another face's pegs leave when they move" {
  made = make_plan(solid(3, 10, 10), setup_of(6, 7, 9, peg_length: 3).limits(), 0)
  expect peg_counts(made) == [2, 2, 3]
}

test "the pegs go on the piece that can print them pointing up" {
  // A post stands on a plinth, or hangs from one. It tapers to its far end, so it's best printed on
  // its cut face, and only fits the printer upright.
  is_hanging = each(false, true)
  sculpture = model.parse(model_text(9, 9, 20, point => {
    height = if is_hanging { 19 - point.z } else { point.z }
    reach = max((point.x - 4).abs(), (point.y - 4).abs())
    if height < 12 or reach <= (19 - height) / 2 { "#" } else { "." }
  }))

  made = approved_plan(sculpture, setup_of(9, 9, 13))
  expect made.joints[0].pegs.map(peg => made.pieces[peg.from].pose.orientation.up == peg.direction)
    == [true, true]
}

test "a hole keeps clear of a hollow, and of a buried mark" {
  obstacle = each(".", "*")
  sculpture = model.parse(model_text(3, 3, 18, point => {
    if point.x == 1 and point.y == 1 and point.z is 6 | 11 { obstacle } else { "#" }
  }))

  made = approved_plan(sculpture, setup_of(3, 3, 10))
  expect made.joints.all(joint => joint.pegs.size == 1)
}

// Where the pegs stand in a post that's cut once, at z = 8 or z = 10. It has this symbol in place
// of one cube of its front left edge.
fn peg_places(symbol: Str, height: Int) -> List<(Int, Int)> {
  sculpture = model.parse(model_text(7, 7, 18, point => {
    if point == Point { x: 0, y: 0, z: height } { symbol } else { "#" }
  }))

  made = approved_plan(sculpture, setup_of(7, 7, 10))
  expect made.joints.size == 1
  made.pegs().map(peg => (peg.block.low.x, peg.block.low.y))
}

test "a peg moves aside for a mark or a gap, in its wall or around its mouth" {
  (symbol, height) = (each("*", "."), each(6..=11))
  is_in_way = 7 <= height <= 10
  expect peg_places(symbol, height) == if is_in_way { [(2, 1), (1, 5)] } else { [(1, 1), (5, 5)] }
}

type Side = Int where 1 <= it <= 12
type Small = Int where 1 <= it <= 2
type Fill = Int where 30 <= it <= 100

test "any model without marks gets a plan that keeps the rules" (
  seed: u16,
  filled: Fill,
  printer: [Side; 3],
  pegs: [Small; 3],
) {
  sculpture = random_model(seed, Point { x: 6, y: 7, z: 8 }, filled, 0)
  _ = approved_plan(
    sculpture,
    setup_of(printer[0], printer[1], printer[2], pegs[0], pegs[1], pegs[2]),
  )
}

test "a model with marks gets a plan that keeps the rules, or none" (
  seed: u16,
  filled: Fill,
  side: Side,
) {
  sculpture = random_model(seed, Point { x: 5, y: 6, z: 12 }, filled, 1)
  chosen = setup_of(side, 6, 7)
  made = make_plan(sculpture, chosen.limits(), 1) catch search.NoPlan(_) { return }
  _ = check.approve(made, sculpture, chosen)
}

type Place = Int where 1 <= it <= 6
data Wish { axis: Axis, plane: Place, start: Place? }

// The seams that have a pair. A wish with a start is narrowed to two rows of cubes.
fn seams_for(wishes: [Wish], sculpture: Model) -> List<Seam> {
  wishes.filter_map(wish => {
    range = wish.start.map(start => ",{wish.axis.others().0.name}={start}-{start + 2}") else ""
    some(places.read_seam("{wish.axis.name}={wish.plane}{range}", 1, sculpture)) catch _ { none }
  })
}

test "any seams get a plan that keeps the rules, or are refused" (
  seed: u16,
  filled: Fill,
  side: Side,
  wishes: [Wish; 3],
) {
  sculpture = random_model(seed, Point { x: 7, y: 7, z: 7 }, filled, 0)
  (chosen, seams) = (setup_of(side, 6, 7, peg_length: 1), seams_for(wishes, sculpture))
  made = make_plan(sculpture, chosen.limits(), 1, seams) catch reason {
    expect filled < 100 and reason is :blocked_seam(blocked) and blocked.obstacle == :no_slide
    return
  }

  _ = check.approve(made, sculpture, chosen, seams)

  // A step is called a seam just if it parts one of a seam's pairs.
  for joint in made.joints {
    expect joint.is_seam == seams.any(seam => {
      (seam.axis, seam.plane()) == (joint.axis, joint.plane) and not seam.lows.all(low => {
        high = low.moved(seam.axis.forward())
        not (joint.is_low(made.owner(low)) and joint.is_high(made.owner(high)))
          and not joint.pegs.any(peg => peg.block.has(low) or peg.block.has(high))
      })
    })
  }
}

// The plan with this peg added to that joint, if the check would still pass it.
fn with_peg(made: Plan, step: Int, peg: Peg, sculpture: Model, chosen: Setup) -> Plan? {
  if not peg.block.all(cube => made.owner(cube) == peg.into) { return none }
  bounds = made.pieces[peg.from].bounds.joined(peg.block)
  way = try orientation.Orientation.all.first_where(
    each => each.fits(bounds.size(), chosen.limits().printer)
  )
  var pegged = copy made
  peg.block.each(cube => pegged.owners.set(cube, i32(peg.from)))
  pegged.pieces[peg.from].bounds = bounds
  pegged.pieces[peg.from].pose.orientation = way
  pegged.joints[step].pegs.push(peg)
  approved = check.approve(pegged, sculpture, chosen) catch _ { return none }
  approved.plan
}

// The plan with these pegs taken off that joint, and their holes filled.
fn without_pegs(made: Plan, step: Int, pegs: [Peg]) -> Plan {
  var bare = copy made
  bare.joints[step].pegs.retain(peg => not pegs.has(peg))
  for peg in pegs {
    peg.block.each(cube => bare.owners.set(cube, i32(peg.into)))
    bare.pieces[peg.from].bounds = bounds_of(bare, peg.from)
  }

  bare
}

fn bounds_of(made: Plan, piece: Int) -> Block {
  var bounds: Block? = none
  made.owners.bounds.each(cube => {
    if made.owner(cube) != piece { return }
    bounds = Block.of_cube(cube).joined(bounds else Block.of_cube(cube))
  })

  bounds else panic("a piece has a cube")
}

// Every peg that would stand on the joint's plane and point into the other part.
fn conceivable_pegs(made: Plan, joint: Joint, limits: Limits) -> List<Peg> {
  var found = List<Peg>()
  up: Direction = joint.axis.forward()
  (along, across) = joint.axis.others()
  made.owners.bounds.layer(joint.axis, joint.plane - 1).each(below => {
    above = below.moved(up)
    (low, high) = (made.owner(below), made.owner(above))
    if not joint.is_low(low) or not joint.is_high(high) { return }
    for (mouth, direction, from, into) in [
      (above, up, low, high),
      (below, up.opposite(), high, low),
    ] {
      block = Block.of_cube(mouth)
        .extended(direction, limits.peg_length - 1)
        .extended(along.forward(), limits.peg_width - 1)
        .extended(across.forward(), limits.peg_width - 1)
      found.push(Peg { block, direction, from, into })
    }
  })

  found
}

// Whether the check would pass the plan with that many of these pegs added to the joint.
fn has_room(
  made: Plan,
  step: Int,
  pegs: [Peg],
  count: Int,
  sculpture: Model,
  chosen: Setup,
) -> Bool {
  for index, peg in pegs {
    pegged = with_peg(made, step, peg, sculpture, chosen) else continue
    if count == 1 or has_room(pegged, step, pegs[index + 1..], count - 1, sculpture, chosen) {
      return true
    }
  }

  false
}

// Takes each face's pegs off in turn, and tries to put one more than it had on each of its sides.
fn expect_no_face_short(sculpture: Model, chosen: Setup, seams: [Seam] = []) {
  made = check.approve(make_plan(sculpture, chosen.limits(), 0, seams), sculpture, chosen).plan
  for step, joint in made.joints {
    conceivable = conceivable_pegs(made, joint, chosen.limits())
    for (from, into) in Set.of(conceivable.map(peg => (peg.from, peg.into))) {
      had = joint.pegs.filter(peg => [(from, into), (into, from)].has((peg.from, peg.into)))
      expect had.size <= 2 and had.all(peg => peg.from == had[0].from)
      if had.size == 2 { continue }
      bare = without_pegs(made, step, had)
      side = conceivable_pegs(bare, joint, chosen.limits())
        .filter(peg => (peg.from, peg.into) == (from, into))
      expect not has_room(bare, step, side, had.size + 1, sculpture, chosen)
    }
  }
}

type BlockSide = Int where 6 <= it <= 10
type TightSide = Int where 3 <= it <= 7

test "no face of a block has fewer pegs, up to two, than the check would pass on either side" (
  size: [BlockSide; 3],
  printer: [TightSide; 3],
) {
  set_time_limit(120s)
  expect_no_face_short(
    solid(size[0], size[1], size[2]),
    setup_of(printer[0], printer[1], printer[2], peg_length: each(1, 2)),
  )
}

type PittedFill = Int where 90 <= it <= 99

test "no face of a pitted block has fewer pegs, up to two, than the check would pass on either side" (
  seed: u16,
  filled: PittedFill,
  printer: [TightSide; 3],
  peg_length: Small,
) {
  set_time_limit(120s)
  expect_no_face_short(
    random_model(seed, Point { x: 7, y: 8, z: 9 }, filled, 0),
    setup_of(printer[0], printer[1], printer[2], peg_length: peg_length),
  )
}

type RoomySide = Int where 6 <= it <= 10

test "no face goes short of pegs when they're wide, the walls are thick or there are marks" (
  seed: u16,
  printer: [RoomySide; 3],
  pegs: [Small; 3],
) {
  set_time_limit(120s)
  expect_no_face_short(
    random_model(seed, Point { x: 8, y: 9, z: 11 }, 99, 1),
    setup_of(printer[0], printer[1], printer[2], pegs[0], pegs[1], pegs[2]),
  ) catch search.NoPlan(_) {}
}

test "no face of a seam goes short of pegs" (printer: [RoomySide; 3], wishes: [Wish; 2]) {
  set_time_limit(120s)
  block = solid(7, 8, 9)
  expect_no_face_short(
    block,
    setup_of(printer[0], printer[1], printer[2]),
    seams_for(wishes, block),
  )
}

// The least support that all of the pieces could be printed with.
fn least_support(made: Plan, limits: Limits) -> Int {
  List
    .filled_by(made.pieces.size, piece => {
      shape = plan.shape_of(made.owners, piece, bounds_of(made, piece))
      orientation.best_pose(shape, limits.printer)?.support else panic("the check passed it")
    })
    .sum()
}

// The plan with a face's pegs on its other side, at the same places, if the check would pass it.
fn with_pegs_moved(made: Plan, step: Int, pegs: [Peg], sculpture: Model, chosen: Setup) -> Plan? {
  var moved = without_pegs(made, step, pegs)
  conceivable = conceivable_pegs(moved, moved.joints[step], chosen.limits())
  for peg in pegs {
    axis = peg.direction.axis
    other = conceivable.first_where(each => {
      each.from == peg.into and each.block.layer(axis, 0) == peg.block.layer(axis, 0)
    }) else panic("a peg's place is on its face")

    moved = try with_peg(moved, step, other, sculpture, chosen)
  }

  moved
}

fn expect_no_cheaper_side(sculpture: Model, chosen: Setup, seams: [Seam] = []) {
  made = check.approve(make_plan(sculpture, chosen.limits(), 0, seams), sculpture, chosen).plan
  support = made.pieces.sum(piece => piece.pose.support)
  for step, joint in made.joints {
    for _, pegs in joint.pegs.group_by(peg => (peg.from, peg.into)) {
      moved = with_pegs_moved(made, step, pegs, sculpture, chosen) else continue
      expect least_support(moved, chosen.limits()) >= support
    }
  }
}

test "moving a face's pegs to its other side never saves support, in a block that may be pitted" (
  seed: u16,
  filled: PittedFill,
  printer: [RoomySide; 3],
  pegs: [Small; 2],
) {
  set_time_limit(120s)
  expect_no_cheaper_side(
    random_model(seed, Point { x: 8, y: 9, z: 11 }, each(filled, 100), 0),
    setup_of(printer[0], printer[1], printer[2], pegs[0], pegs[1]),
  )
}

type Margin = Int where 0 <= it <= 3

test "a tower with ledges and seams has enough pegs on each face, on the side that saves support" (
  margins: [Margin; 4],
  printer: [RoomySide; 3],
  wishes: [Wish; 2],
  peg_length: Small,
) {
  set_time_limit(120s)
  tower = model.parse(model_text(9, 9, 12, point => {
    margin = margins[point.z / 3]
    if [point.x, point.y].all(at => margin <= at < 9 - margin) { "#" } else { "." }
  }))

  chosen = setup_of(printer[0], printer[1], printer[2], peg_length: peg_length)
  seams = seams_for(wishes, tower)
  expect_no_cheaper_side(tower, chosen, seams)
  expect_no_face_short(tower, chosen, seams)
}

test "the longest lengths that are allowed don't overflow" {
  huge: Length = 1_000_000
  tiny: Length = 0.001
  chosen = Setup {
    printer: each(
      PrinterSize { width: huge, depth: huge, height: huge },
      PrinterSize { width: 0.003, depth: 0.003, height: 0.006 },
      PrinterSize { width: 0.002, depth: huge, height: huge },
    ),
    cube: tiny,
    peg_width: each(tiny, huge),
    peg_length: each(tiny, huge),
    wall: each(tiny, huge),
    clearance: 0,
  }

  _ = approved_plan(solid(3, 3, 9), chosen)
}
