// The artist's measurements in millimeters, and what they come to in whole cubes.
import ./space { Point }

pub type Millimeters = Decimal(3)

// A kilometer is far beyond any printer, and keeps the arithmetic in range.
pub type Gap = Millimeters where 0 <= it <= 1_000_000, "has to be from 0 to 1,000,000 mm"

pub type Length = Millimeters
  where 0 < it <= 1_000_000, "has to be above 0, and at most 1,000,000 mm"

pub data PrinterSize { width: Length, depth: Length, height: Length }

pub spec fn PrinterSize.micrometers(self) -> Point {
  Point { x: @width.units, y: @depth.units, z: @height.units }
}

pub PrinterSize is Shown {
  fn text(self) -> Text {
    "{millimeters(@width)}x{millimeters(@depth)}x{millimeters(@height)}"
  }
}

pub PrinterSize is FromText {
  misfit = "needs WIDTHxDEPTHxHEIGHT in mm, such as 120x120x150"

  fn read(text: Str) -> PrinterSize? {
    [width, depth, height] = text.split('x').list() else return none
    PrinterSize { width: try length(width), depth: try length(depth), height: try length(height) }
  }
}

fn length(text: Str) -> Length? { Length.of(try Millimeters.read(text)) }

fn millimeters(size: Millimeters) -> Text { size.text().without_trailing_zeros() }

// `clearance` is the gap between a peg and each side of its hole.
pub data Setup {
  printer: PrinterSize,
  cube: Length,
  peg_width: Length,
  peg_length: Length,
  wall: Length,
  clearance: Gap,
}

// All of these are counted in cubes.
pub data Limits { printer: Point, peg_width: Int, peg_length: Int, wall: Int }
  where peg_width >= 1, peg_length >= 1, wall >= 1

spec fn is_most_that_fit(count: Int, cube: Length, room: Length) -> Bool {
  count * cube.units <= room.units < (count + 1) * cube.units
}

spec fn is_fewest_that_cover(count: Int, cube: Length, wanted: Length) -> Bool {
  (count - 1) * cube.units < wanted.units <= count * cube.units
}

// Rounding is always on the safe side: the printer never grows, and a wall never shrinks.
pub fn Setup.limits(self) -> Limits {
  claim is_most_that_fit(result.printer.x, @cube, @printer.width)
  claim is_most_that_fit(result.printer.y, @cube, @printer.depth)
  claim is_most_that_fit(result.printer.z, @cube, @printer.height)
  claim is_fewest_that_cover(result.wall, @cube, @wall)
  claim is_fewest_that_cover(result.peg_width, @cube, @peg_width)
  claim is_fewest_that_cover(result.peg_length, @cube, @peg_length)

  cube = @cube.units
  Limits {
    printer: Point {
      x: @printer.width.units / cube,
      y: @printer.depth.units / cube,
      z: @printer.height.units / cube,
    },
    peg_width: @peg_width.units.ceil_div(cube),
    peg_length: @peg_length.units.ceil_div(cube),
    wall: @wall.units.ceil_div(cube),
  }
}

// The length of a row of cubes, as in "12.5".
pub fn Setup.span(self, cubes: Int) -> Text { millimeters(Millimeters.units(@cube.units * cubes)) }

// The size of a block of cubes, as in "10 x 12.5 x 5 mm".
pub fn Setup.size_text(self, size: Point) -> Text {
  "{@span(size.x)} x {@span(size.y)} x {@span(size.z)} mm"
}

pub type CubicCentimeters = Decimal(2)

// A hundredth of a cubic centimeter, in cubic micrometers.
const hundredth = 10_000_000_000

// The volume of that many cubes, rounded up. It can't overflow if they'd fit in a printer.
pub fn Setup.volume(self, cubes: Int) -> CubicCentimeters {
  claim (result.units - 1) * hundredth
    < cubes * @cube.units * @cube.units * @cube.units
    <= result.units * hundredth

  side = i128(@cube.units)
  CubicCentimeters.units(Int((cubes * side * side * side + hundredth - 1).floor_div(hundredth)))
}

pub table SetupError | message: LogLine {
  cube_too_large     | "a single cube doesn't fit the printer"
  peg_too_thin       | "--clearance leaves nothing of the peg"
}

// The clearance comes off both sides of a peg, and off its tip.
pub spec fn Setup.leaves_peg(self) -> Bool {
  @limits().peg_width * @cube.units - 2 * @clearance.units > 0
    and @limits().peg_length * @cube.units - @clearance.units > 0
}

pub fn Setup.problem(self) -> SetupError? {
  claim (result is none)
    == (@leaves_peg()
      and [@printer.width, @printer.depth, @printer.height].all(side => @cube <= side))

  if @cube > min(@printer.width, min(@printer.depth, @printer.height)) { return :cube_too_large }
  limits = @limits()
  leaves_peg = 2 * @clearance.units < limits.peg_width * @cube.units
    and @clearance.units < limits.peg_length * @cube.units
  if leaves_peg { none } else { :peg_too_thin }
}
