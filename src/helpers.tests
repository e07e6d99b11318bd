// Models and limits for the tests of several modules.
import graph
import random
import ./check { Approved }
import ./grid { Grid }
import ./model { Cell, Model }
import ./places { Seam }
import ./plan { Plan }
import ./planner
import ./search { Tries }
import ./setup { Length, Limits, Millimeters, PrinterSize, Setup }
import ./space { Axis, Block, Direction, Point }

// Writes a model's text, with the symbol that `symbol_at` gives for each cube.
pub fn model_text(x: Int, y: Int, z: Int, symbol_at: fn(Point) -> Str) -> Text {
  var text = ""
  for layer in 0..z {
    for row in reverse 0..y {
      for column in 0..x { text.add(symbol_at(Point { x: column, y: row, z: layer })) }
      text.add("\n")
    }

    text.add("\n")
  }

  text
}

pub fn solid(x: Int, y: Int, z: Int) -> Model { model.parse(model_text(x, y, z, _ => "#")) }

// A closed box, whose walls are one cube thick.
pub fn hollow_box(x: Int, y: Int, z: Int) -> Text {
  inside = Block { low: space.origin, high: Point { x, y, z } }.grown(-1)
  model_text(x, y, z, point => if inside.has(point) { "." } else { "#" })
}

// Two legs that are `span` apart, under a flat top.
pub fn arch(leg_width: Int = 2, span: Int = 3, depth: Int = 3, leg_height: Int = 5) -> Text {
  model_text(span + 2 * leg_width, depth, leg_height + 1, point => {
    if point.z < leg_height and leg_width <= point.x < leg_width + span { "." } else { "#" }
  })
}

// The usual arch, with its legs joined in the bottom layer too.
pub fn ring() -> Text { model_text(7, 3, 1, _ => "#") + arch(leg_height: 4) }

// A marked block with studs on its top and underneath, on every other cube of every other row, up
// to `studs` at each end. It can only be made shorter by cutting each one's tip off.
pub fn studded_block(x: Int, y: Int, z: Int, studs: Int) -> Text {
  model_text(x, y, z + 4, point => {
    if 2 <= point.z < z + 2 { return "*" }
    number = point.y / 2 * x.ceil_div(2) + point.x / 2
    if point.x % 2 == 0 and point.y % 2 == 0 and number < studs { "#" } else { "." }
  })
}

// A peg and its wall take up 3 by 3 cubes, and go 3 deep.
pub fn small_pegs(x: Int, y: Int, z: Int) -> Limits {
  Limits { printer: Point { x, y, z }, peg_width: 1, peg_length: 2, wall: 1 }
}

// The biggest connected body in a block of random cubes. `filled` and `marked` are percentages.
pub fn random_model(seed: Int, size: Point, filled: Int, marked: Int) -> Model {
  var rng = random.new(u64(seed)), cubes = Set<Point>()
  block = Block { low: space.origin, high: size }
  block.each(point => {
    if point == space.origin or rng.below(100) < filled { cubes.add(point) }
  })

  var body = Set<Point>()
  for start in cubes {
    if body.size * 2 > cubes.size { break }
    if body.has(start) { continue }
    reached = body_of(start, point => cubes.has(point))
    if reached.size > body.size { body = reached }
  }

  model.parse(model_text(size.x, size.y, size.z, point => {
    if not body.has(point) { "." } else if rng.below(100) < marked { "*" } else { "#" }
  }))
}

// The cubes that can be reached from `start`, found without the program's own helpers.
pub fn body_of(start: Point, is_cube: fn(Point) -> Bool) -> Set<Point> {
  var body = Set.of([start]), waiting: List<Point> = [start]
  while waiting.pop() is some(point) {
    for next in neighbors(point) {
      if is_cube(next) and not body.has(next) {
        body.add(next)
        waiting.push(next)
      }
    }
  }

  body
}

pub fn neighbors(point: Point) -> List<Point> {
  [(1, 0, 0), (-1, 0, 0), (0, 1, 0), (0, -1, 0), (0, 0, 1), (0, 0, -1)].map(((x, y, z)) => Point {
    x: point.x + x,
    y: point.y + y,
    z: point.z + z,
  })
}

fn mm(count: Int) -> Length { Millimeters.units(count * 1000) }

// The cubes are 1 mm, so each measurement is also a number of cubes.
pub fn setup_of(
  x: Int,
  y: Int,
  z: Int,
  peg_width: Int = 1,
  peg_length: Int = 2,
  wall: Int = 1,
) -> Setup {
  Setup {
    printer: PrinterSize { width: mm(x), depth: mm(y), height: mm(z) },
    cube: 1,
    peg_width: mm(peg_width),
    peg_length: mm(peg_length),
    wall: mm(wall),
    clearance: 0,
  }
}

// Reads seams that have spaces between them, for cubes of 1 mm.
pub fn seams_of(typed: Str, sculpture: Model) -> List<Seam> {
  typed.words().map(word => places.read_seam(word, 1, sculpture))
}

type Place = Int where 1 <= it <= 6
pub data Wish { axis: Axis, plane: Place, start: Place? }

// The seams that have a pair. A wish with a start is narrowed to two rows of cubes.
pub fn seams_for(wishes: [Wish], sculpture: Model) -> List<Seam> {
  wishes.filter_map(wish => {
    range = wish.start.map(start => ",{wish.axis.others().0.name}={start}-{start + 2}") else ""
    some(places.read_seam("{wish.axis.name}={wish.plane}{range}", 1, sculpture)) catch _ { none }
  })
}

// The program's plan, once it has passed the check.
pub fn approved_for(
  sculpture: Model,
  chosen: Setup,
  tries: Tries? = none,
  seams: [Seam] = [],
) -> Approved {
  check.approve(
    planner.make_plan(sculpture, chosen.limits(), tries, seams),
    sculpture,
    chosen,
    seams,
  )
}

// How many pegs each joint has.
pub fn peg_counts(made: Plan) -> List<Int> { made.joints.map(joint => joint.pegs.size) }

// Swaps z with another axis.
pub fn with_z_swapped(point: Point, axis: Axis) -> Point {
  point.placed(:z, point.along(axis)).placed(axis, point.z)
}

// A net that's three cubes thick along `axis`, with 4 by 4 crossings. Each bar between two
// crossings is marked, and lies on one face or the other, on both or on neither. Where both faces
// have a bar, they're mostly joined by a post, and `marked` percent of those are marked too.
pub fn random_net(seed: Int, axis: Axis, marked: Int) -> Model {
  var rng = random.new(u64(seed)), symbols = Map<Point, Str>()
  crossings = Block { low: space.origin, high: Point { x: 4, y: 4, z: 1 } }
  crossings.each(crossing => {
    for side in [Direction.right, :back] {
      if not crossings.has(crossing.moved(side)) { continue }
      chance = rng.below(20)
      faces: List<Int> = if chance == 0 {
        [0, 2]
      } else if chance < 7 {
        []
      } else {
        [chance % 2 * 2]
      }

      for z in faces {
        for step in 0..3 {
          symbols[crossing.scaled(2).placed(:z, z).moved(side, step)] = "*"
        }
      }
    }
  })

  crossings.each(crossing => {
    post = crossing.scaled(2).placed(:z, 1)
    if symbols.has(post.moved(:top)) and symbols.has(post.moved(:bottom)) and rng.below(5) > 0 {
      symbols[post] = if rng.below(100) < marked { "*" } else { "#" }
      symbols[post.moved(:bottom)] = "#"
    }
  })

  bodies = symbols.keys().map(start => body_of(start, point => symbols.has(point)))
  body = bodies.max_by(each => each.size) else panic("a net has a bar")
  size = with_z_swapped(Point { x: 7, y: 7, z: 3 }, axis)
  model.parse(model_text(size.x, size.y, size.z, point => {
    if body.has(with_z_swapped(point, axis)) {
      symbols.get(with_z_swapped(point, axis)) else "."
    } else {
      "."
    }
  }))
}

pub fn cubes_of(shape: Grid<Cell>) -> Set<Point> {
  var cubes = Set<Point>()
  shape.bounds.each(point => {
    if shape.at(point) != :empty { cubes.add(point) }
  })

  cubes
}

// Whether two halves are each connected, spare the marks and slide together.
fn is_flat_cut(shape: Grid<Cell>, low: Set<Point>, high: Set<Point>, axis: Axis) -> Bool {
  not low.is_empty()
    and not high.is_empty()
    and low.all(cube => {
      above = cube.moved(axis.forward())
      not high.has(above) or (shape.at(cube) == :plain and shape.at(above) == :plain)
    })
    and [low, high].all(half => body_of(half.key_at(0), point => half.has(point)).size == half.size)
    and low.all(cube => high.all(other => {
      other.placed(axis, 0) != cube.placed(axis, 0) or other.along(axis) > cube.along(axis)
    }))
}

// The slow model of a plane's flat cuts, which returns their low halves. Cubes have to stay
// together unless they meet across the plane and are plain. It tries every way to put such groups
// in two halves.
pub fn flat_cuts(shape: Grid<Cell>, axis: Axis, plane: Int) -> List<Set<Point>> {
  whole = cubes_of(shape)
  var groups = List<Set<Point>>()
  for start in whole {
    if groups.any(group => group.has(start)) { continue }
    groups.push(graph.reachable([start], cube => neighbors(cube).filter(next => {
      whole.has(next)
        and ((cube.along(axis) < plane) == (next.along(axis) < plane)
          or shape.at(cube) == :marked
          or shape.at(next) == :marked)
    })))
  }

  List.filled_by(1 << groups.size, choice => choice).filter_map(choice => {
    var low = Set<Point>()
    for bit, group in groups {
      if ((choice >> bit) & 1) == 1 { low.add_all(group) }
    }

    if is_flat_cut(shape, low, whole.difference(low), axis) { low } else { none }
  })
}
