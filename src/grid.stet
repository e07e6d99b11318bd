// A value for each point in space, which is only stored for the points of one block.
import ./space { Block, Direction, Point }

pub type Grid<T> { pub readonly bounds: Block, outside: T, cells: List<T> }

// Returns a grid that has `outside` at every point.
pub fn blank<T: Plain>(bounds: Block, outside: T) -> Grid<T> {
  Grid { bounds, outside, cells: List.filled(bounds.volume(), outside) }
}

fn Grid.index(self, point: Point) -> Int {
  (low, size) = (@bounds.low, @bounds.size())
  ((point.z - low.z) * size.y + (point.y - low.y)) * size.x + (point.x - low.x)
}

pub fn Grid.at<T: Plain>(self, point: Point) -> T {
  if @bounds.has(point) { @cells[@index(point)] } else { @outside }
}

pub fn Grid.set<T: Plain>(edit self, point: Point, value: T) {
  require @bounds.has(point)

  @cells[@index(point)] = value
}

// Visits `start`, and spreads from each cube that it has visited to those that share a face with
// it. `enter` gets the cube that it's coming from and the next one, and returns whether to go on
// from there. It has to return true at most once for each cube.
pub fn flood(start: Point, enter: fn(Point, Point) -> Bool) {
  var waiting = Deque<Point>()
  waiting.push_back(start)
  while waiting.pop_front() is some(point) {
    for direction in Direction.all {
      next = point.moved(direction)
      if enter(point, next) { waiting.push_back(next) }
    }
  }
}
