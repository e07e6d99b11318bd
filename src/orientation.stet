// The ways to set a piece on the printer's bed, and how much support each one needs.
import ./grid { Grid }
import ./model { Cell }
import ./print_rules
import ./space { Block, Direction, Point, origin }

// Each column is the side of the sculpture that faces that way in the printer. A further half turn
// on the bed would change neither the fit nor the support, so twelve of the 24 rotations are
// enough.
pub table Orientation | up: Direction | right: Direction | back: Direction {
  upright             | :top          | :right           | :back
  upright_turned      | :top          | :back            | :left
  upside_down         | :bottom       | :right           | :front
  upside_down_turned  | :bottom       | :back            | :right
  on_left             | :right        | :bottom          | :back
  on_left_turned      | :right        | :back            | :top
  on_right            | :left         | :top             | :back
  on_right_turned     | :left         | :back            | :bottom
  on_front            | :back         | :right           | :bottom
  on_front_turned     | :back         | :top             | :right
  on_back             | :front        | :right           | :top
  on_back_turned      | :front        | :top             | :left
}

spec fn is_right_handed(a: Point, b: Point, c: Point) -> Bool {
  c.x == a.y * b.z - a.z * b.y and c.y == a.z * b.x - a.x * b.z and c.z == a.x * b.y - a.y * b.x
}

// A piece is never mirrored.
claim every way: Orientation {
  is_right_handed(origin.moved(way.right), origin.moved(way.back), origin.moved(way.up))
}

// The width, depth and height in the printer of a block of this size.
pub fn Orientation.turned_size(self, size: Point) -> Point {
  Point { x: size.along(@right.axis), y: size.along(@back.axis), z: size.along(@up.axis) }
}

// How far a corner is into `bounds`, going that way.
fn depth(corner: Point, bounds: Block, direction: Direction) -> Int {
  axis = direction.axis
  if direction.is_positive {
    corner.along(axis) - bounds.low.along(axis)
  } else {
    bounds.high.along(axis) - corner.along(axis)
  }
}

// Where a corner of a cube goes when a piece with these bounds is set at the printer's origin.
pub fn Orientation.turned_corner(self, corner: Point, bounds: Block) -> Point {
  claim print_rules.is_turned(result, corner, bounds, self)

  Point {
    x: depth(corner, bounds, @right),
    y: depth(corner, bounds, @back),
    z: depth(corner, bounds, @up),
  }
}

pub fn Orientation.turned_cube(self, cube: Point, bounds: Block) -> Point {
  claim if bounds.has(cube) {
    Block { low: origin, high: @turned_size(bounds.size()) }.has(result)
  }

  // Measured from a high side, a cube's nearest corner is its highest.
  @turned_corner(cube, Block { low: bounds.low, high: bounds.grown(-1).high })
}

pub fn Orientation.fits(self, size: Point, printer: Point) -> Bool {
  turned = @turned_size(size)
  turned.x <= printer.x and turned.y <= printer.y and turned.z <= printer.z
}

pub fn fitting(up: Direction, size: Point, printer: Point) -> Orientation? {
  Orientation.all.first_where(way => way.up == up and way.fits(size, printer))
}

pub fn fits_somehow(size: Point, printer: Point) -> Bool {
  Orientation.all.any(way => way.fits(size, printer))
}

// `support` is the support material and `footprint` the area on the bed, both in cubes.
pub data Pose { orientation: Orientation, support: Int, footprint: Int }

// The support that some cubes need, wherever the bed is. `on_bed` is how many of its columns stand
// on the bed, and `at_zero` is what it would come to if the bed were at height 0.
pub data Overhang { at_zero: Int = 0, on_bed: Int = 0 }

pub fn Overhang.plus(self, other: Overhang) -> Overhang {
  Overhang { at_zero: @at_zero + other.at_zero, on_bed: @on_bed + other.on_bed }
}

pub fn Overhang.minus(self, other: Overhang) -> Overhang {
  Overhang { at_zero: @at_zero - other.at_zero, on_bed: @on_bed - other.on_bed }
}

fn height(position: Int, up: Direction) -> Int {
  if up.is_positive { position } else { -position }
}

// The support for a piece that has these bounds.
pub fn Overhang.support(self, bounds: Block, up: Direction) -> Int {
  @at_zero - @on_bed * height(bounds.last_layer(up.opposite()), up)
}

// Counts the cubes in `columns`, which has to reach down as far as the piece does. Support runs
// from a cube down to the next one or the bed. A printer can bridge a slope of 45 degrees, so a
// cube that's over a gap needs none if there is a cube beside that gap.
pub fn overhang(columns: Block, up: Direction, is_cube: fn(Point) -> Bool) -> Overhang {
  down = up.opposite()
  var found = Overhang {}
  columns.each(cube => {
    if not is_cube(cube) { return }
    var gap = cube.moved(down), length = 0
    if is_cube(gap) { return }
    if Direction.all.any(side => side.axis != up.axis and is_cube(gap.moved(side))) { return }
    while columns.has(gap) and not is_cube(gap) {
      length += 1
      gap = gap.moved(down)
    }

    found = found.plus(
      if columns.has(gap) {
        Overhang { at_zero: length }
      } else {
        Overhang { at_zero: height(cube.along(up.axis), up), on_bed: 1 }
      }
    )
  })

  found
}

// The shape has to reach each side of its bounds.
pub fn pose(shape: Grid<Cell>, orientation: Orientation) -> Pose {
  (bounds, up) = (shape.bounds, orientation.up)
  var footprint = 0
  bounds.layer(up.axis, bounds.last_layer(up.opposite()))
    .each(cube => { footprint += Int(shape.at(cube) != :empty) })

  support = overhang(bounds, up, cube => shape.at(cube) != :empty).support(bounds, up)
  Pose { orientation, support, footprint }
}

// Returns a pose for each side that can be up when the shape fits.
pub fn poses(shape: Grid<Cell>, printer: Point) -> List<Pose> {
  size = shape.bounds.size()
  Direction.all.filter_map(up => fitting(up, size, printer)).map(way => pose(shape, way))
}

// Returns the pose that needs the least support, of those that fit. A tie goes to the one that
// stands the most firmly.
pub fn best_pose(shape: Grid<Cell>, printer: Point) -> Pose? {
  poses(shape, printer).min_by(each => (each.support, -each.footprint))
}
