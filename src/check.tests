// The proofs show that the check passes no bad plan. These tests show that it passes good ones, and
// that the rules mean what they should.
import ./helpers { model_text, seams_of, setup_of }
import ./orientation { Pose }
import ./plan { Piece }
import ./space { Block }

const limits = Limits { printer: Point { x: 3, y: 3, z: 3 }, peg_width: 1, peg_length: 1, wall: 1 }

// Reads one layer in which each cube is drawn as the index of its piece.
fn drawn_plan(rows: [Str], take joints: List<Joint> = []) -> Plan {
  size = Point { x: rows[0].size, y: rows.size, z: 1 }
  layer = Block { low: space.origin, high: size }
  var owners = grid.blank(layer, no_piece)
  var bounds = Map<Int, Block>()
  layer.each(point => {
    index = rows[size.y - 1 - point.y][point.x].to_digit(10) else return
    owners.set(point, i32(index))
    cube = Block.of_cube(point)
    bounds[index] = cube.joined(bounds.get(index) else cube)
  })

  pose = Pose { orientation: :upright, support: 0, footprint: 0 }
  pieces = List.filled_by(bounds.size, index => {
    Piece { bounds: bounds.get(index) else panic("a number is skipped"), pose }
  })

  Plan { owners, pieces, joints }
}

fn plain_joint(axis: space.Axis, plane: Int, first: Int, middle: Int, end: Int) -> Joint {
  Joint { axis, plane, first, middle, end, pegs: [] }
}

fn judge(sculpture: Str, rows: [Str], joints: [Joint] = [plain_joint(:x, 2, 0, 1, 2)]) -> Rule? {
  broken_rule(drawn_plan(rows, copy joints), model.parse(sculpture), limits)
}

test "a good plan passes" { expect judge("*####\n##..#", ["00111", "00..1"]) is none }

test "a cube can't be lost or added" {
  expect judge("###", ["00."]) == :covers_model
  expect judge("##.", ["000"]) == :covers_model
  expect judge("###", ["00"]) == :covers_model
}

test "a piece can't be in two parts, even if they meet at an edge" {
  expect judge("###", ["010"]) == :connected
  expect judge("##\n##", ["01", "10"]) == :connected
}

test "a piece has to fit the way that it's turned" {
  expect judge("####", ["0000"]) == :fits_printer
  var plan = drawn_plan(["000"])
  tall = Limits { ..limits, printer: Point { x: 1, y: 1, z: 3 } }
  expect broken_rule(plan, model.parse("###"), tall) == :fits_printer
  plan.pieces[0].pose.orientation = :on_left
  expect broken_rule(plan, model.parse("###"), tall) is none
}

test "a piece's bounds aren't taken on trust" {
  var plan = drawn_plan(["0000"])
  plan.pieces[0].bounds.high.x = 3
  expect broken_rule(plan, model.parse("####"), limits) == :fits_printer
}

test "a cut can't cross a marked area, or run along its edge" {
  expect judge(each("#**#", "#*##", "##*#"), ["0011"]) == :spares_marks
  expect judge("*##*", ["0011"]) is none
}

// Two solid pieces, 5 by 5, that meet at z = 3. The lower has a peg at each place.
fn pegged_plan(places: [(Int, Int)], length: Int) -> Plan {
  whole = Block { low: space.origin, high: Point { x: 5, y: 5, z: 6 } }
  pegs = places.map(((x, y)) => Peg {
    block: Block.of_cube(Point { x, y, z: 3 }).extended(:top, length - 1),
    direction: :top,
    from: 0,
    into: 1,
  })

  var owners = grid.blank(whole, no_piece)
  whole.each(point => {
    is_lower = point.z < 3 or pegs.any(peg => peg.block.has(point))
    owners.set(point, if is_lower { 0 } else { 1 })
  })

  piece = Piece { bounds: whole, pose: Pose { orientation: :upright, support: 0, footprint: 0 } }
  Plan {
    owners,
    pieces: [piece, piece],
    joints: [Joint { axis: :z, plane: 3, first: 0, middle: 1, end: 2, pegs }],
  }
}

fn judge_walls(plan: Plan, wall: Int, peg_length: Int = 1, peg_width: Int = 1) -> Rule? {
  solid = model.parse(("#####\n".repeat(5) + "\n").repeat(6))
  printer = Point { x: 6, y: 6, z: 6 }
  broken_rule(plan, solid, Limits { printer, peg_width, peg_length, wall })
}

test "a wall of exactly the minimum passes" {
  expect judge_walls(pegged_plan([(2, 2)], 1), 2) is none
  expect judge_walls(pegged_plan([(1, 1), (3, 1)], 2), 1, peg_length: 2) is none
}

test "a hole can't break through, or come too near a side, the far end or another hole" {
  expect judge_walls(pegged_plan([(0, 2)], 1), 1) == :walls
  expect judge_walls(pegged_plan([(2, 2)], 3), 1, peg_length: 3) == :walls
  expect judge_walls(pegged_plan([each((1, 2), (3, 2), (2, 1), (2, 3))], 1), 2) == :walls
  expect judge_walls(pegged_plan([(2, 2)], 2), 2, peg_length: 2) == :walls
  expect judge_walls(pegged_plan([(1, 1), (2, 2)], 1), 1) == :walls
}

test "a hole can't be deeper, shallower, wider or narrower than the plan states" {
  expect judge_walls(pegged_plan([(2, 2)], 2), 1, peg_length: 1) == :hole_size
  expect judge_walls(pegged_plan([(2, 2)], each(0, 1)), 1, peg_length: 2) == :hole_size
  expect judge_walls(pegged_plan([(2, 2)], 1), 1, peg_width: 2) == :hole_size

  (side, beside) = each((Direction.right, (3, 2)), (:back, (2, 3)))
  var slot = pegged_plan([(2, 2), beside], 1)
  peg = slot.joints[0].pegs[0]
  slot.joints[0].pegs = [Peg { ..peg, block: peg.block.extended(side, 1) }]
  expect judge_walls(slot, 1, peg_width: each(1, 2)) == :hole_size
}

test "a peg has to stand on its joint, and point into the other part" {
  var plan = pegged_plan([(2, 2)], 1)
  peg = plan.joints[0].pegs[0]
  plan.joints[0].pegs = [
    each(
      Peg { ..peg, direction: :bottom },
      Peg { ..peg, direction: :right },
      Peg { ..peg, from: 1, into: 0 },
      Peg { ..peg, block: peg.block.layer(:z, 4) },
    ),
  ]
  expect judge_walls(plan, 1) == :peg_crosses
}

// Judges a peg in the middle, when the model has this symbol in place of one of its cubes.
fn judge_with(symbol: Str, place: Point) -> Rule? {
  var plan = pegged_plan([(2, 2)], 1)
  if symbol == "." { plan.owners.set(place, no_piece) }
  sculpture = model.parse(model_text(5, 5, 6, point => if point == place { symbol } else { "#" }))
  broken_rule(plan, sculpture, Limits { ..limits, printer: Point { x: 6, y: 6, z: 6 } })
}

test "a hole's mouth has to be covered as far as its wall goes" {
  (x, y) = (each(0..5), each(0..5))
  if x == 2 and y == 2 {
    expect judge_with(".", Point { x, y, z: 2 }) == :connected
  } else if 1 <= x <= 3 and 1 <= y <= 3 {
    expect judge_with(".", Point { x, y, z: 2 }) == :covers_mouth
  } else {
    expect judge_with(".", Point { x, y, z: 2 }) is none
  }
}

test "a hole's wall can't take in a marked cube, even at a corner" {
  expect judge_with("*", Point { x: each(1, 3), y: each(1, 2, 3), z: 4 }) == :avoids_marks
  expect judge_with("*", each(Point { x: 0, y: 2, z: 4 }, Point { x: 2, y: 2, z: 5 })) is none
}

fn approve_seams(plan: Plan, text: Str, typed: Str) {
  sculpture = model.parse(text)
  _ = approve(plan, sculpture, setup_of(6, 6, 6, peg_length: 1), seams_of(typed, sculpture))
}

test "every pair of every seam has to be parted" {
  (fork, one_prong) = ("####\n#...\n####", ["0011", "0...", "0000"])
  plan = drawn_plan(one_prong, [plain_joint(:x, 2, 0, 1, 2)])
  approve_seams(plan, fork, "x=2,y=1-3")
  expect approve_seams(plan, fork, each("x=2", "x=3,y=1-3", "x=2,y=1-3 y=1")) fails Rule.parts_seams
}

test "a peg may cross a seam" {
  block = model_text(5, 5, 6, _ => "#")
  approve_seams(pegged_plan([(2, 2)], 1), block, "z=3")
  expect approve_seams(pegged_plan([(2, 2)], 1), block, "z=2,x=2-3,y=2-3") fails Rule.parts_seams
}

test "a hole that isn't listed is found" {
  var plan = pegged_plan([(0, 2)], 1)
  plan.joints[0].pegs.clear()
  expect judge_walls(plan, 1) == :flat
}

test "a joint has to lie on its plane" {
  expect judge("####\n####", ["0011", "0111"]) == :flat
  expect judge("####", ["0111"]) == :flat
}

test "two parts that don't touch can't be glued, on any plane" {
  (arch, plane) = ("###\n#.#", each(0, 1, 2, 3, 77))
  legs_first = [plain_joint(:x, plane, 0, 1, 2), plain_joint(:y, 1, 0, 2, 3)]
  expect judge(arch, ["222", "0.1"], legs_first) == :parts_meet

  // These legs meet at an edge, which holds no glue.
  legs_at_edge = [plain_joint(:x, 1, 0, 1, 2), plain_joint(:y, 1, 0, 2, 3)]
  expect judge("##\n#.", ["21", "0."], legs_at_edge) == :parts_meet
}

test "an arch can be glued a leg at a time" {
  leg_by_leg = [plain_joint(:y, 1, 1, 2, 3), plain_joint(:y, 1, 0, 1, 3)]
  expect judge("###\n#.#", ["222", "0.1"], leg_by_leg) is none
}

test "a part can't be glued into a gap that's too tight to slide it in" {
  wide = Limits { ..limits, printer: Point { x: 9, y: 9, z: 9 } }
  joints: List<Joint> = [plain_joint(:x, 1, 0, 1, 2)]
  expect broken_rule(
    drawn_plan(["01..", "0...", "0000"], joints),
    model.parse("##..\n#...\n####"),
    wide,
  ) is none
  expect broken_rule(
    drawn_plan(["01.0", "0..0", "0000"], joints),
    model.parse("##.#\n#..#\n####"),
    wide,
  ) == :slides_shut
}

test "each joint takes parts that are ready, and none is missing or spare" {
  (pair, whole) = (plain_joint(:x, 1, 0, 1, 2), plain_joint(:x, 2, 0, 2, 3))
  expect judge("###", ["012"], [pair, whole]) is none
  expect judge("###", ["012"], [whole, pair]) == :in_order
  expect judge("###", ["012"], [pair]) == :in_order
  expect judge("###", ["012"], [pair, pair, whole]) == :in_order
  expect judge("###", ["012"], [pair, plain_joint(:x, 2, 1, 2, 3)]) == :in_order
}
