// The places that the artist types in millimeters, and the cubes that they come to.
import ./grid { Grid }
import ./model { Cell, Model }
import ./setup { Length, Millimeters }
import ./space { Axis, Block, Point }

pub table Mistake | message: Str {
  bad_box         | "needs one to three ranges in mm, with at most three decimals, such as x=80-176,z=264-360"
  bad_seam        | "needs a plane and up to two ranges in mm, with at most three decimals, such as z=196,x=80-176"
  repeated_axis   | "an axis is named twice"
  not_rising      | "a range has to rise"
  no_surface      | "the box has none of the model's surface in it"
  no_pair         | "no two cubes face each other there"
}

type Place = Millimeters where it >= 0

// As in x=80-176.
data Range { axis: Axis, low: Place, high: Place }

// As in z=196.
data Plane { axis: Axis, place: Place }

fn read_place(text: Str) -> Place? { Place.of(try Millimeters.read(text)) }

fn read_range(text: Str) -> Range? {
  (name, some(ends)) = text.cut('=') else return none
  [low, high] = ends.split('-').list() else return none
  Range { axis: try Axis.from_name(name), low: try read_place(low), high: try read_place(high) }
}

fn read_plane(text: Str) -> Plane? {
  (name, some(place)) = text.cut('=') else return none
  Plane { axis: try Axis.from_name(name), place: try read_place(place) }
}

fn require_sound(ranges: [Range]) {
  if Set.of(ranges.map(range => range.axis)).size < ranges.size { fail Mistake.repeated_axis }
  if ranges.any(range => range.low >= range.high) { fail Mistake.not_rising }
}

// A cube that only touches the range doesn't overlap it.
spec fn overlaps(point: Point, range: Range, cube: Length) -> Bool {
  point.along(range.axis) * cube.units < range.high.units
    and range.low.units < (point.along(range.axis) + 1) * cube.units
}

fn narrowed(block: Block, range: Range, cube: Length) -> Block {
  claim every point: Point {
    result.has(point) == (block.has(point) and overlaps(point, range, cube))
  }

  (axis, low, high) =
    (range.axis, range.low.units / cube.units, range.high.units.ceil_div(cube.units))
  Block {
    low: block.low.placed(axis, max(block.low.along(axis), low)),
    high: block.high.placed(axis, min(block.high.along(axis), high)),
  }
}

fn cubes_within(bounds: Block, ranges: [Range], cube: Length) -> Block {
  claim every point: Point {
    result.has(point)
      == (bounds.has(point) and every range in ranges { overlaps(point, range, cube) })
  }

  var block = bounds
  for range in ranges { block = narrowed(block, range, cube) }
  block
}

// Reads a box such as x=80-176,z=264-360, and returns the cubes that it takes in.
pub fn read_box(typed: Str, cube: Length, model: Model) -> Block {
  ranges = typed.split(',').map(term => read_range(term) else fail Mistake.bad_box)
  require_sound(ranges)
  box = cubes_within(model.cells.bounds, ranges, cube)
  if box.all(point => not model.is_on_surface(point)) { fail Mistake.no_surface }
  box
}

// The boundary between cubes that's nearest to a place, or the lower of two that are as near.
fn nearest_boundary(place: Place, cube: Length) -> Int {
  claim -cube.units < 2 * (place.units - result * cube.units) <= cube.units

  place.units / cube.units + Int(2 * (place.units % cube.units) > cube.units)
}

// A seam parts each cube in `lows` from the next one along its axis. `lows` is one layer thick.
pub data Seam { typed: Text, axis: Axis, lows: Block }

pub fn Seam.plane(self) -> Int { @lows.high.along(@axis) }

pub fn Seam.has_pair_in(self, cubes: Grid<Cell>) -> Bool {
  lows = @lows.overlap(cubes.bounds) else return false
  not lows.all(low => cubes.at(low) == :empty or cubes.at(low.moved(@axis.forward())) == :empty)
}

// Reads a seam such as z=196,x=80-176.
pub fn read_seam(typed: Str, cube: Length, model: Model) -> Seam {
  terms = typed.split(',').list()
  planes = terms.filter_map(term => read_plane(term))
  ranges = terms.filter_map(term => read_range(term))
  if planes.size != 1 or ranges.size != terms.size - 1 { fail Mistake.bad_seam }
  (axis, place) = (planes[0].axis, planes[0].place)
  if ranges.any(range => range.axis == axis) { fail Mistake.repeated_axis }
  require_sound(ranges)
  window = cubes_within(model.cells.bounds, ranges, cube)
  seam = Seam { typed, axis, lows: window.layer(axis, nearest_boundary(place, cube) - 1) }
  if not seam.has_pair_in(model.cells) { fail Mistake.no_pair }
  seam
}
