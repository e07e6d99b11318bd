// The sculpture, and the text that it's read from.
import ./grid { Grid }
import ./rules
import ./space { Block, Direction, Point, origin }

pub table Cell | symbol: u8 {
  empty        | '.'
  plain        | '#'
  marked       | '*'
}

// The grid starts at the origin, and its cubes are all joined.
pub type Model { pub readonly cells: Grid<Cell>, pub readonly cube_count: Int }

pub type ModelError =
  | bad_symbol(line: Int, column: Int)
  | wrong_width(line: Int, found: Int, expected: Int)
  | wrong_depth(line: Int, found: Int, expected: Int)
  | no_cubes
  | loose_cube(line: Int, column: Int)

pub fn ModelError.message(self) -> Text {
  match self {
    :bad_symbol(line, column) =>
      "line {line}, column {column}: expected . for a gap, # for a cube or * for a marked cube"
    :wrong_width(line, found, expected) =>
      "line {line}: this row is {found} wide, but the first row is {expected} wide"
    :wrong_depth(line, found, expected) =>
      "line {line}: this layer has {found.with_noun("row")}, but the first layer has {expected}"
    :no_cubes => "the model has no cubes"
    :loose_cube(line, column) =>
      "line {line}, column {column}: this cube isn't joined to the model's main body, face to face"
  }
}

pub fn Model.has(self, point: Point) -> Bool { @cells.at(point) != :empty }

// Whether there's a cube here that has a side with no cube against it.
pub fn Model.is_on_surface(self, point: Point) -> Bool {
  claim result == rules.is_on_surface(self, point)

  @has(point) and Direction.all.any(side => not @has(point.moved(side)))
}

// The surface that's inside is marked, and everything else is as it was.
spec fn is_protected(after: Model, before: Model, is_inside: fn(Point) -> Bool) -> Bool {
  every point: Point {
    if is_inside(point) and rules.is_on_surface(before, point) {
      after.cells.at(point) == :marked
    } else {
      after.cells.at(point) == before.cells.at(point)
    }
  }
}

// Marks the surface within a box.
pub fn Model.protect(edit self, box: Block) {
  claim is_protected(self, old self, point => box.has(point))

  for z in box.low.z..box.high.z {
    // Each loop has marked all of the box's surface that comes before its position.
    invariant is_protected(self, old self, point => box.has(point) and point.z < z)

    for y in box.low.y..box.high.y {
      invariant is_protected(
        self,
        old self,
        point => box.has(point) and (point.z, point.y) < (z, y),
      )

      for x in box.low.x..box.high.x {
        invariant is_protected(
          self,
          old self,
          point => box.has(point) and (point.z, point.y, point.x) < (z, y, x),
        )

        if @is_on_surface(Point { x, y, z }) { @cells.set(Point { x, y, z }, :marked) }
      }
    }
  }
}

// The cubes without the empty rows and layers around them.
pub fn Model.shape(self) -> Grid<Cell> {
  first = @cells.bounds.first_where(point => @has(point)) else panic("a model has a cube")
  var bounds = Block.of_cube(first)
  @cells.bounds.each(point => {
    if @has(point) { bounds = bounds.joined(Block.of_cube(point)) }
  })

  var shape = grid.blank(bounds, Cell.empty)
  bounds.each(point => shape.set(point, @cells.at(point)))
  shape
}

type Row { line: Int, symbols: Str }

// Groups the rows into layers, which blank lines separate.
fn read_layers(text: Str) -> List<List<Row>> {
  var layers = List<List<Row>>(), rows = List<Row>()
  for index, line in text.trim_prefix("\u{feff}").lines() {
    if line.starts_with(";") { continue }
    if not line.is_blank() {
      rows.push(Row { line: index + 1, symbols: line.trim_end() })
    } else if not rows.is_empty() {
      layers.push(replace(edit rows, []))
    }
  }

  if not rows.is_empty() { layers.push(rows) }
  layers
}

fn cell_of(symbol: u8) -> Cell? { Cell.all.first_where(cell => cell.symbol == symbol) }

// Returns the model's size, if the layers all have it and every symbol is known.
fn measure(layers: [List<Row>]) -> Point {
  first = layers.first() else fail ModelError.no_cubes
  size = Point { x: first[0].symbols.size, y: first.size, z: layers.size }
  for rows in layers {
    for row in rows {
      if row.symbols.bytes.find_where(symbol => cell_of(symbol) is none) is some(index) {
        fail ModelError.bad_symbol(row.line, index + 1)
      }

      if row.symbols.size != size.x {
        fail ModelError.wrong_width(row.line, row.symbols.size, size.x)
      }
    }

    if rows.size != size.y { fail ModelError.wrong_depth(rows[0].line, rows.size, size.y) }
  }

  size
}

// Cubes that are joined face to face. `start` is one of them.
type Body { start: Point, size: Int }

fn find_bodies(cells: Grid<Cell>) -> List<Body> {
  var reached = grid.blank(cells.bounds, false), bodies = List<Body>()
  cells.bounds.each(start => {
    if cells.at(start) == :empty or reached.at(start) { return }
    var size = 1
    reached.set(start, true)
    grid.flood(start, (_, next) => {
      if cells.at(next) == :empty or reached.at(next) { return false }
      reached.set(next, true)
      size += 1
      true
    })

    bodies.push(Body { start, size })
  })

  bodies
}

// The layers go from the bottom up. Each is drawn as it's seen from above, so its last row is the
// front.
pub fn parse(text: Str) -> Model {
  layers = read_layers(text)
  size = measure(layers)
  var cells = grid.blank(Block { low: origin, high: size }, Cell.empty)
  for z, rows in layers {
    for index, row in rows {
      for x, symbol in row.symbols.bytes {
        cell = cell_of(symbol) else panic("measure has checked the symbols")
        cells.set(Point { x, y: size.y - 1 - index, z }, cell)
      }
    }
  }

  bodies = find_bodies(cells)
  largest = bodies.max_by(body => body.size) else fail ModelError.no_cubes
  if bodies.first_where(body => body.start != largest.start)?.start is some(loose) {
    fail ModelError.loose_cube(layers[loose.z][size.y - 1 - loose.y].line, loose.x + 1)
  }

  Model { cells, cube_count: largest.size }
}

// Writes cubes the way that `parse` reads them.
pub fn layers_text(cells: Grid<Cell>) -> List<u8> {
  (low, high) = (cells.bounds.low, cells.bounds.high)
  var text = List<u8>()
  for z in low.z..high.z {
    if z > low.z { text.push('\n') }
    for y in reverse low.y..high.y {
      for x in low.x..high.x { text.push(cells.at(Point { x, y, z }).symbol) }
      text.push('\n')
    }
  }

  text
}
