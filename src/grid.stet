// A value for each point in space, which is only stored for the points of one block.
import ./space { Axis, Block, Direction, Point }

pub type Grid<T> { pub readonly bounds: Block, pub readonly outside: T, cells: List<T> }
  claim @cells.size
    == (@bounds.high.x - @bounds.low.x) * (@bounds.high.y - @bounds.low.y)
      * (@bounds.high.z - @bounds.low.z)

// Returns a grid that has `outside` at every point.
pub fn blank<T: Plain>(bounds: Block, outside: T) -> Grid<T> {
  Grid { bounds, outside, cells: List.filled(bounds.volume(), outside) }
}

proof fn fits_table(row: Int, rows: Int, column: Int, columns: Int) {
  require 0 <= row < rows, 0 <= column < columns
  claim 0 <= row * columns, row * columns + column < rows * columns, rows <= rows * columns
}

fn Grid.index(self, point: Point) -> Int {
  require @bounds.has(point)
  claim never panics
  claim 0 <= result < @cells.size

  // No two points share a cell.
  claim result % @bounds.size().x == point.x - @bounds.low.x
  claim result / @bounds.size().x % @bounds.size().y == point.y - @bounds.low.y
  claim result / @bounds.size().x / @bounds.size().y == point.z - @bounds.low.z

  (low, size) = (@bounds.low, @bounds.size())
  proof fits_table(point.z - low.z, size.z, point.y - low.y, size.y)
  proof fits_table(
    (point.z - low.z) * size.y + (point.y - low.y),
    size.z * size.y,
    point.x - low.x,
    size.x,
  )
  row = (point.z - low.z) * size.y + (point.y - low.y)
  proof index_splits(point.z - low.z, point.y - low.y, size.y)
  row * size.x + (point.x - low.x)
}

pub fn Grid.at<T: Plain>(self, point: Point) -> T {
  claim never panics

  if @bounds.has(point) { @cells[@index(point)] } else { @outside }
}

pub fn Grid.set<T: Plain>(edit self, point: Point, value: T) {
  require @bounds.has(point)
  claim @bounds == old @bounds and identical(@at(point), value)
  claim every other: Point {
    if other != point { identical(@at(other), (old self).at(other)) }
  }

  @cells[@index(point)] = value
}

// Visits the position and the value of each point on the line through `point`, from low to high.
// That's about twice as quick as calling `at` for each.
pub fn Grid.each_along<T: Plain>(self, point: Point, axis: Axis, visit: fn(Int, T)) {
  (low, size) = (@bounds.low.along(axis), @bounds.size())
  stride = Point { x: 1, y: size.x, z: size.x * size.y }.along(axis)
  var index = @index(point.placed(axis, low))
  for position in low..@bounds.high.along(axis) {
    visit(position, @cells[index])
    index += stride
  }
}

// Visits `start`, and spreads from each cube that it has visited to those that share a face with
// it. `enter` gets the cube that it's coming from and the next one, and returns whether to go on
// from there. It has to return true at most once for each cube.
pub fn flood(start: Point, enter: fn(Point, Point) -> Bool) {
  var waiting = Deque<Point>()
  waiting.push_back(start)
  while waiting.pop_front() is some(point) {
    for direction in Direction.all {
      next = point.moved(direction)
      if enter(point, next) { waiting.push_back(next) }
    }
  }
}
