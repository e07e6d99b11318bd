// A picture of the pieces, glued and pulled apart, seen from the front, the right and above.
//
// From there a cube is a hexagon of six triangles, and all of the cubes' triangles line up in
// columns. So each triangle can simply be given to the nearest cube that covers it.
import markup
import ./check { Approved }
import ./space { Direction }

// A triangle lies between `column` and the next, and reaches one row above and below `row`.
data Spot { column: Int, row: Int }

data Paint { piece: Int, side: Direction, is_marked: Bool }

data Hit { nearness: Int, paint: Paint }

type View { hits: Map<Spot, Hit> }

// A triangle's width and half of its height, in the length of a cube's edge.
const column_width = 0.866
const row_height = 0.5

// Where each of a cube's triangles is from its center, and the side that it shows.
const hexagon: [(Int, Int, Direction); 6] = [
  (-1, -1, :top),
  (0, -1, :top),
  (-1, 0, :front),
  (-1, 1, :front),
  (0, 0, :right),
  (0, 1, :right),
]

// `spread` is how much further apart the pieces' centers are moved, in percent.
fn view(approved: Approved, spread: Int) -> View {
  plan = approved.plan
  var hits = Map<Spot, Hit>()
  for index, piece in plan.pieces {
    (low, high) = (piece.bounds.low, piece.bounds.high)
    piece.bounds.each(cube => {
      if plan.owner(cube) != index { return }
      x = cube.x + (low.x + high.x) * spread / 200
      y = cube.y + (low.y + high.y) * spread / 200
      z = cube.z + (low.z + high.z) * spread / 200
      for (column, row, side) in hexagon {
        if plan.owner(cube.moved(side)) == index { continue }
        is_marked = approved.model.cells.at(cube) == :marked
        hit = Hit { nearness: x - y + z, paint: Paint { piece: index, side, is_marked } }
        edit nearest =
          hits.get_or_insert(Spot { column: x + y + column, row: x - y - 2 * z + row }, hit)
        if hit.nearness > nearest.nearness { nearest = hit }
      }
    })
  }

  View { hits }
}

// Each piece's hue is a golden angle on from the last, so that neighbors differ.
fn Paint.color(self) -> Text {
  lightness = match @side {
    :top => 72
    :front => 58
    else => 44
  }

  "hsl({@piece * 137 % 360},{if @is_marked { 12 } else { 62 }}%,{lightness}%)"
}

// The outline of the triangles in a column, from `first` down to the row `last`.
fn strip(first: Spot, last: Int) -> Text {
  (left, right) = (first.column, first.column + 1)
  top = (first.row - left).floor_mod(2)
  bottom = (last - left).floor_mod(2)
  "M{left} {first.row - top}V{last + bottom}L{right} {last + 1 - bottom}V{first.row - 1 + top}Z"
}

fn View.shapes(self) -> List<Html> {
  var outlines = Map<Paint, Text>()
  for spot, hit in @hits {
    if @hits.get(Spot { ..spot, row: spot.row - 1 })?.paint == hit.paint { continue }
    var last = spot.row
    while @hits.get(Spot { ..spot, row: last + 1 })?.paint == hit.paint { last += 1 }
    outlines.get_or_insert(hit.paint, "").add(strip(spot, last))
  }

  var shapes = List<Html>()
  for paint, outline in outlines {
    shapes.push("<path fill=\"{paint.color()}\" d=\"{outline}\"/>\n")
  }

  shapes
}

// Returns a spot near the middle of what shows of each piece.
fn View.label_spots(self) -> Map<Int, Spot> {
  var spots = Map<Int, List<Spot>>()
  for spot, hit in @hits { spots.get_or_insert(hit.paint.piece, []).push(spot) }
  Map.of_pairs(spots.map((piece, shown) => {
    column = shown.sum(spot => spot.column) / shown.size
    row = shown.sum(spot => spot.row) / shown.size
    nearest = shown.min_by(spot => 3 * (spot.column - column).pow(2) + (spot.row - row).pow(2))
    (piece, nearest else panic("a list has the spot that began it"))
  }))
}

const panel_width = 600.0
const panel_height = 900.0
const margin = 20.0

// Draws a view in the middle of the panel that begins at `left`.
fn View.panel(self, left: F64) -> Html {
  (columns, rows) = (@hits.map((spot, _) => spot.column), @hits.map((spot, _) => spot.row))
  (some(first_column), some(last_column), some(first_row), some(last_row)) =
    (columns.min(), columns.max(), rows.min(), rows.max()) else panic("a model has a cube")
  scale = min(
    (panel_width - 2.0 * margin) / (F64(last_column + 1 - first_column) * column_width),
    (panel_height - 2.0 * margin) / (F64(last_row + 2 - first_row) * row_height),
  )
  (across, down) = (scale * column_width, scale * row_height)
  x = left + panel_width / 2.0 - F64(first_column + last_column + 1) / 2.0 * across
  y = panel_height / 2.0 - F64(first_row + last_row) / 2.0 * down
  var labels = List<Html>()
  for piece, spot in @label_spots() {
    label_x = (x + (F64(spot.column) + 0.5) * across).to_fixed(1)
    label_y = (y + F64(spot.row) * down + 6.0).to_fixed(1)
    labels.push("<text x=\"{label_x}\" y=\"{label_y}\">{piece + 1}</text>\n")
  }

  "<g transform=\"matrix({across} 0 0 {down} {x} {y})\">\n{@shapes()}</g>\n{labels}"
}

pub fn svg(approved: Approved) -> Text {
  page: Html = """
    <svg xmlns="http://www.w3.org/2000/svg" viewBox="0 0 {2.0 * panel_width} {panel_height}" font-family="sans-serif" font-size="18" font-weight="bold" text-anchor="middle">
    <title>The pieces, glued and pulled apart. Marked surfaces are gray.</title>
    <rect width="{2.0 * panel_width}" height="{panel_height}" fill="white"/>
    {view(approved, 0).panel(0.0)}{view(approved, 60).panel(panel_width)}</svg>

    """
  page.text()
}
