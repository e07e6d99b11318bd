import random
import ./helpers { random_model }
import ./model { Model }

// Goes through every cube of the square, from the layer that the peg stands on to the hole's floor.
fn has_room(sculpture: Model, corner: Point, direction: Direction, limits: Limits) -> Bool {
  (along, across) = direction.axis.others()
  square = Block.of_cube(corner)
    .extended(along.forward(), side(limits) - 1)
    .extended(across.forward(), side(limits) - 1)
  square.all(point => sculpture.has(point)) and square.all(point => {
    List
      .filled_by(limits.peg_length + limits.wall, depth => point.moved(direction, depth + 1))
      .all(cube => sculpture.cells.at(cube) == :plain)
  })
}

type Small = Int where 1 <= it <= 2
type Layer = Int where 0 <= it <= 9

test "a survey finds just the places that have room, in whatever order it's asked" (
  seed: u16,
  direction: Direction,
  layer: Layer,
  pegs: [Small; 3],
) {
  size = Point { x: 10, y: 10, z: 10 }
  sculpture = random_model(seed, size, 99, 1)
  limits = Limits { printer: size, peg_width: pegs[0], peg_length: pegs[1], wall: pegs[2] }
  corners = sculpture.cells.bounds.layer(direction.axis, layer)
  var survey = Survey(corners, direction, limits), order = List<Point>()
  var rng = random.new(u64(seed))
  corners.each(corner => order.push(corner))
  rng.shuffle(edit order)
  for corner in order {
    hole = survey.hole_at(
      corner,
      point => sculpture.has(point),
      point => sculpture.cells.at(point) == :plain,
    )
    expect (hole is not none) == has_room(sculpture, corner, direction, limits)
  }
}
