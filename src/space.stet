// Points, directions and blocks, counted in cubes. x runs to the right, y to the back and z up.

pub type Axis = x | y | z

// The two axes that lie in a plane square to this one. A grid is quicker to read along the first.
pub fn Axis.others(self) -> (Axis, Axis) {
  match self {
    :x => (:y, :z)
    :y => (:x, :z)
    :z => (:x, :y)
  }
}

pub table Direction | axis: Axis | is_positive: Bool {
  top               | :z         | true
  bottom            | :z         | false
  right             | :x         | true
  left              | :x         | false
  back              | :y         | true
  front             | :y         | false
}

pub table Axis.forward(self) -> Direction {
  :x => :right
  :y => :back
  :z => :top
}

pub table Direction.opposite(self) -> Direction {
  :top    => :bottom
  :bottom => :top
  :right  => :left
  :left   => :right
  :back   => :front
  :front  => :back
}

// A cube's position, which is also that of its lowest corner, or a size.
pub data Point { x: Int, y: Int, z: Int }

pub const origin = Point { x: 0, y: 0, z: 0 }

pub fn Point.along(self, axis: Axis) -> Int {
  match axis {
    :x => @x
    :y => @y
    :z => @z
  }
}

pub fn Point.placed(self, axis: Axis, position: Int) -> Point {
  match axis {
    :x => Point { ..self, x: position }
    :y => Point { ..self, y: position }
    :z => Point { ..self, z: position }
  }
}

pub fn Point.moved(self, direction: Direction, distance: Int = 1) -> Point {
  match direction {
    :top => Point { ..self, z: @z + distance }
    :bottom => Point { ..self, z: @z - distance }
    :right => Point { ..self, x: @x + distance }
    :left => Point { ..self, x: @x - distance }
    :back => Point { ..self, y: @y + distance }
    :front => Point { ..self, y: @y - distance }
  }
}

// The shortest side of a size.
pub fn Point.least(self) -> Int { min(@x, min(@y, @z)) }

pub fn Point.squared_distance(self, other: Point) -> Int {
  (@x - other.x).pow(2) + (@y - other.y).pow(2) + (@z - other.z).pow(2)
}

pub fn Point.scaled(self, factor: Int) -> Point {
  Point { x: @x * factor, y: @y * factor, z: @z * factor }
}

fn lowest(a: Point, b: Point) -> Point {
  Point { x: min(a.x, b.x), y: min(a.y, b.y), z: min(a.z, b.z) }
}

fn highest(a: Point, b: Point) -> Point {
  Point { x: max(a.x, b.x), y: max(a.y, b.y), z: max(a.z, b.z) }
}

// The cubes from `low` up to `high`, which isn't included.
pub data Block { low: Point, high: Point }

pub fn Block.of_point(point: Point) -> Block { Block { low: point, high: point } }

pub fn Block.of_cube(point: Point) -> Block {
  Block { low: point, high: Point { x: point.x + 1, y: point.y + 1, z: point.z + 1 } }
}

pub fn Block.holds(self, inner: Block) -> Bool {
  lowest(@low, inner.low) == @low and highest(@high, inner.high) == @high
}

// The smallest block that holds both.
pub fn Block.joined(self, other: Block) -> Block {
  claim every point: Point {
    if @has(point) or other.has(point) { result.has(point) }
  }

  Block { low: lowest(@low, other.low), high: highest(@high, other.high) }
}

// The cubes that are in both blocks, if there are any.
pub fn Block.overlap(self, other: Block) -> Block? {
  (low, high) = (highest(@low, other.low), lowest(@high, other.high))
  if low.x < high.x and low.y < high.y and low.z < high.z { Block { low, high } } else { none }
}

pub fn Block.has(self, point: Point) -> Bool {
  @low.x <= point.x < @high.x and @low.y <= point.y < @high.y and @low.z <= point.z < @high.z
}

// Whether the point is a corner of one of the block's cubes.
pub fn Block.has_corner(self, point: Point) -> Bool {
  @low.x <= point.x <= @high.x and @low.y <= point.y <= @high.y and @low.z <= point.z <= @high.z
}

pub fn Block.size(self) -> Point {
  Point { x: @high.x - @low.x, y: @high.y - @low.y, z: @high.z - @low.z }
}

pub fn Block.volume(self) -> Int {
  size = @size()
  size.x * size.y * size.z
}

// The position of the block's last layer of cubes in that direction.
pub fn Block.last_layer(self, direction: Direction) -> Int {
  if direction.is_positive { @high.along(direction.axis) - 1 } else { @low.along(direction.axis) }
}

// Moves one side of the block outward.
pub fn Block.extended(self, side: Direction, distance: Int) -> Block {
  if side.is_positive {
    Block { low: @low, high: @high.moved(side, distance) }
  } else {
    Block { low: @low.moved(side, distance), high: @high }
  }
}

// The layer of cubes at that position, as wide as the block is.
pub fn Block.layer(self, axis: Axis, position: Int) -> Block {
  Block { low: @low.placed(axis, position), high: @high.placed(axis, position + 1) }
}

pub fn Block.grown(self, margin: Int) -> Block {
  Block {
    low: Point { x: @low.x - margin, y: @low.y - margin, z: @low.z - margin },
    high: Point { x: @high.x + margin, y: @high.y + margin, z: @high.z + margin },
  }
}

pub fn Block.each(self, visit: fn(Point)) {
  for z in @low.z..@high.z {
    for y in @low.y..@high.y {
      for x in @low.x..@high.x { visit(Point { x, y, z }) }
    }
  }
}

pub fn Block.all(self, passes: fn(Point) -> Bool) -> Bool {
  claim result == every point: Point {
    if @has(point) { passes(point) }
  }

  @first_where(point => not passes(point)) is none
}

// Returns the first cube that passes the test, looking from the bottom layer up.
pub fn Block.first_where(self, passes: fn(Point) -> Bool) -> Point? {
  claim if result is some(found) { @has(found) and passes(found) }
  claim if result is none {
    every point: Point {
      if @has(point) { not passes(point) }
    }
  }

  for z in @low.z..@high.z {
    invariant every point: Point {
      if @has(point) and point.z < z { not passes(point) }
    }

    for y in @low.y..@high.y {
      invariant every point: Point {
        if @has(point) and point.z == z and point.y < y { not passes(point) }
      }

      for x in @low.x..@high.x {
        invariant every point: Point {
          if @has(point) and point.z == z and point.y == y and point.x < x { not passes(point) }
        }

        if passes(Point { x, y, z }) { return Point { x, y, z } }
      }
    }
  }

  none
}
