import ./helpers { approved_for, model_text, peg_counts, setup_of, solid }
import ./model
import ./space { Block }

test "a wide face gets two pegs at opposite corners, a narrow one gets one, and a thin one none" {
  wide = approved_for(solid(7, 7, 18), setup_of(7, 7, 10)).plan
  expect wide.joints[0].pegs.map(peg => (peg.block.low.x, peg.block.low.y)) == [(1, 1), (5, 5)]
  expect peg_counts(approved_for(solid(3, 3, 18), setup_of(7, 7, 10)).plan) == [1]
  expect peg_counts(approved_for(solid(2, 7, 18), setup_of(7, 7, 10)).plan) == [0]
}

// A post that's 5 by 5, and has to be cut once. These cubes are left out of every layer.
fn grooved_post(grooves: [(Int, Int)]) -> Text {
  model_text(5, 5, 8, point => if grooves.has((point.x, point.y)) { "." } else { "#" })
}

test "a face gets two pegs, even if the first place that's found would leave no second" {
  post = model.parse(grooved_post([(0, 0), (2, 4)]))
  expect peg_counts(approved_for(post, setup_of(5, 5, 6)).plan) == [2]
}

test "a face gets as many pegs as it has room for, up to two" {
  first = each(0..25)
  grooves = [first, each(first..25)].map(at => (at % 5, at / 5))
  post = model.parse(grooved_post(grooves)) catch _ { return }  // A corner may have come loose.
  var places = List<Point>()
  post.cells.bounds.layer(:z, 0).each(place => {
    if Block.of_cube(place).grown(1).layer(:z, 0).all(cube => post.has(cube)) { places.push(place) }
  })

  // Two holes can share a wall.
  has_pair = places.any(a => places.any(b => a.x - b.x >= 2 or a.y - b.y >= 2))
  made = approved_for(post, setup_of(5, 5, 6), 0).plan
  expect peg_counts(made) == [if has_pair { 2 } else { min(places.size, 1) }]
}

test "a hole keeps clear of a hollow, and of a buried mark" {
  obstacle = each(".", "*")
  sculpture = model.parse(model_text(3, 3, 18, point => {
    if point.x == 1 and point.y == 1 and point.z is 6 | 11 { obstacle } else { "#" }
  }))

  made = approved_for(sculpture, setup_of(3, 3, 10)).plan
  expect made.joints.all(joint => joint.pegs.size == 1)
}

// Where the pegs stand in a post that's cut once, at z = 8 or z = 10. It has this symbol in place
// of one cube of its front left edge.
fn places_beside(symbol: Str, height: Int) -> List<(Int, Int)> {
  sculpture = model.parse(model_text(7, 7, 18, point => {
    if point == Point { x: 0, y: 0, z: height } { symbol } else { "#" }
  }))

  made = approved_for(sculpture, setup_of(7, 7, 10)).plan
  expect made.joints.size == 1
  made.pegs().map(peg => (peg.block.low.x, peg.block.low.y))
}

test "a peg moves aside for a mark or a gap, in its wall or around its mouth" {
  (symbol, height) = (each("*", "."), each(6..=11))
  is_in_way = 7 <= height <= 10
  expect places_beside(symbol, height)
    == if is_in_way { [(2, 1), (1, 5)] } else { [(1, 1), (5, 5)] }
}
