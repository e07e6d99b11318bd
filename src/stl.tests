import ./helpers { approved_for, neighbors, random_model, setup_of, solid }
import ./model
import ./planner
import ./setup { Setup }
import ./space { Axis }

fn number_at(bytes: [u8], at: Int) -> Int {
  value = F32.from_bits(bytes.le32(at) else panic("the file is cut short"))
  (F64(value) * 1000.0).round().to_int() else panic("not a number")
}

// Reads a file back, in micrometers. The first point of each four is the normal.
fn read_back(bytes: [u8]) -> List<List<Point>> {
  count = Int(bytes.le32(80) else panic("no header"))
  expect bytes.size == 84 + 50 * count
  List.filled_by(count, index => List.filled_by(4, corner => {
    at = 84 + 50 * index + 12 * corner
    Point { x: number_at(bytes, at), y: number_at(bytes, at + 4), z: number_at(bytes, at + 8) }
  }))
}

fn triple_product(a: Point, b: Point, c: Point) -> Int {
  a.x * (b.y * c.z - b.z * c.y) + a.y * (b.z * c.x - b.x * c.z) + a.z * (b.x * c.y - b.y * c.x)
}

// In cubic micrometers. It's negative if the surface is inside out, as a mirror image's would be.
fn volume(facets: [List<Point>]) -> Int { facets.sum(f => triple_product(f[1], f[2], f[3])) / 6 }

fn is_watertight(facets: [List<Point>]) -> Bool {
  var edges = Map<(Point, Point), Int>()
  for f in facets {
    for edge in [(f[1], f[2]), (f[2], f[3]), (f[3], f[1])] { edges.increment(edge) }
  }

  edges.all((edge, count) => edges.get((edge.1, edge.0)) == count)
}

fn minus(a: Point, b: Point) -> Point { Point { x: a.x - b.x, y: a.y - b.y, z: a.z - b.z } }

fn cross(a: Point, b: Point) -> Point {
  Point { x: a.y * b.z - a.z * b.y, y: a.z * b.x - a.x * b.z, z: a.x * b.y - a.y * b.x }
}

fn around(points: [Point]) -> Block {
  var bounds = Block.of_point(points[0])
  for point in points { bounds = bounds.joined(Block.of_point(point)) }
  bounds
}

// Turns a corner back as a person would, from just the two sides that the plan names, and rounds it
// to the nearest millimeter.
fn turned_back(corner: Point, way: Orientation) -> Point {
  (up, right) = (space.origin.moved(way.up), space.origin.moved(way.right))
  back = cross(up, right)
  (x, y, z) = ((corner.x + 500) / 1000, (corner.y + 500) / 1000, (corner.z + 500) / 1000)
  Point {
    x: x * right.x + y * back.x + z * up.x,
    y: x * right.y + y * back.y + z * up.y,
    z: x * right.z + y * back.z + z * up.z,
  }
}

// How many triangles are on each side of a cube, which is given by its middle, in half cubes, and
// the way that it faces.
type Skin = Map<(Point, Point), Int>

fn printed_skin(facets: [List<Point>], way: Orientation) -> Skin {
  triangles = facets.map(facet => facet[1..].map(corner => turned_back(corner, way)))
  start = around(triangles.flat_map(corners => corners)).low
  var skin = Skin()
  for corners in triangles {
    square = around(corners)
    middle = minus(minus(square.low, start), minus(start, square.high))
    skin.increment((middle, cross(minus(corners[1], corners[0]), minus(corners[2], corners[0]))))
  }

  skin
}

fn planned_skin(approved: Approved, index: Int) -> Skin {
  var cubes = List<Point>(), skin = Skin()
  approved.model.cells.bounds.each(cube => {
    if approved.plan.owner(cube) == index { cubes.push(cube) }
  })

  start = around(cubes).low
  for cube in cubes {
    for next in neighbors(cube) {
      if approved.plan.owner(next) == index { continue }
      middle = minus(minus(Block.of_cube(cube).high, start), minus(start, next))
      skin[(middle, minus(next, cube))] = 2
    }
  }

  skin
}

fn expect_planned_shape(approved: Approved, index: Int) {
  way = approved.plan.pieces[index].pose.orientation
  expect printed_skin(read_back(file(approved, index)), way) == planned_skin(approved, index)
}

test "a piece that differs from its mirror image keeps its hand, however it's turned" {
  screw = model.parse("..#\n###\n\n..#\n...\n")
  chosen = setup_of(3, 3, 3)
  var made = planner.make_plan(screw, chosen.limits())
  made.pieces[0].pose.orientation = each(Orientation.all)
  expect_planned_shape(check.approve(made, screw, chosen), 0)
}

test "a peg is smaller than its hole by the clearance, and the hole is its full size" {
  approved =
    approved_for(solid(4, 4, 18), Setup { ..setup_of(4, 4, 10, peg_width: 2), clearance: 0.25 }, 0)
  expect approved.plan.pegs().map(peg => peg.from) == [0]
  expect volume(read_back(file(approved, 0))) == 4000 * 4000 * 8000 + 1500 * 1500 * 1750
  expect volume(read_back(file(approved, 1))) == 4000 * 4000 * 10_000 - 2000 * 2000 * 2000
}

test "a piece that stands on a peg is on the bed, and not above it by the clearance" {
  chosen = Setup { ..setup_of(3, 3, 6, peg_length: 1), clearance: 0.15 }
  post = solid(3, 3, 13)
  var made = planner.make_plan(post, chosen.limits(), 0)
  peg = made.pegs()[0]
  made.pieces[peg.from].pose.orientation =
    Orientation.all.first_where(way => way.up == peg.direction.opposite()) else panic("no way")
  approved = check.approve(made, post, chosen)
  heights =
    read_back(file(approved, peg.from)).flat_map(facet => facet[1..].map(corner => corner.z))
  expect heights.min() == 0
}

test "a file doesn't begin like the text form of STL, and its normals point outward" {
  bytes = file(approved_for(solid(1, 1, 1), setup_of(1, 1, 1), 0), 0)
  expect not bytes.starts_with("solid")
  for facet in read_back(bytes) {
    axis = Axis.all.first_where(each => facet[0].along(each) != 0) else panic("no normal")
    expect facet[1..].all(corner => 2 * corner.along(axis) - 1000 == facet[0].along(axis))
  }
}

type Fill = Int where 85 <= it <= 100

test "each piece is watertight, inside the printer and as planned, and they add up to the model" (
  seed: u16,
  filled: Fill,
) {
  sculpture = random_model(seed, Point { x: 4, y: 5, z: 8 }, filled, 0)
  approved =
    approved_for(sculpture, Setup { ..setup_of(6, 5, 4, peg_length: 1), clearance: 0.1 }, 0)
  var total = 0
  for index in 0..approved.plan.pieces.size {
    facets = read_back(file(approved, index))
    expect is_watertight(facets)
    expect_planned_shape(approved, index)
    corners = facets.flat_map(facet => copy facet[1..])
    expect corners.all(at => 0 <= at.x <= 6000 and 0 <= at.y <= 5000 and 0 <= at.z <= 4000)
    expect corners.any(at => at.z == 0)
    total += volume(facets)
  }

  shaved = 1000 * 1000 * 1000 - 800 * 800 * 900
  expect total == sculpture.cube_count * 1000 * 1000 * 1000 - approved.plan.pegs().size * shaved
}
