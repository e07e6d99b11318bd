// A piece's surface as a binary STL file, in millimeters, turned the way that it's to be printed.
import ./check { Approved }
import ./orientation { Orientation }
import ./print_rules
import ./space { Block, Point }
import ./surface { Surface, Tile }

// The corners are in micrometers, and go counterclockwise as they're seen from outside.
type Triangle = [Point; 3]

// Every triangle is square to an axis, so the signs of the cross product are its unit normal.
fn normal(triangle: Triangle) -> [Int; 3] {
  a = Block { low: triangle[0], high: triangle[1] }.size()
  b = Block { low: triangle[0], high: triangle[2] }.size()
  [(a.y * b.z - a.z * b.y).sign(), (a.z * b.x - a.x * b.z).sign(), (a.x * b.y - a.y * b.x).sign()]
}

fn put_length(edit bytes: List<u8>, micrometers: Int) {
  bytes.put_le32(F32(F64(micrometers) / 1000.0).bits())
}

fn put_point(edit bytes: List<u8>, point: Point) {
  claim bytes.size == old bytes.size + 12 and bytes[..old bytes.size] == old bytes
  claim print_rules.has_point(bytes, old bytes.size, point)

  put_length(edit bytes, point.x)
  put_length(edit bytes, point.y)
  put_length(edit bytes, point.z)
}

fn put_triangle(edit bytes: List<u8>, triangle: Triangle) {
  claim bytes.size == old bytes.size + 50 and bytes[..old bytes.size] == old bytes
  claim print_rules.has_triangle(bytes, old bytes.size, triangle[0], triangle[1], triangle[2])

  for part in normal(triangle) { bytes.put_le32(F32(part).bits()) }
  put_point(edit bytes, triangle[0])
  put_point(edit bytes, triangle[1])
  put_point(edit bytes, triangle[2])
  bytes.put_le16(0)
}

proof fn spells_tile_as(
  bytes: [u8],
  tile: Tile,
  bounds: Block,
  way: Orientation,
  printed: [Point; 4],
) {
  require every at in 0..4 {
    print_rules.is_turned(printed[at], tile.corners[at], bounds, way)
  }

  require print_rules.has_triangle(bytes, 0, printed[0], printed[1], printed[2])
  require print_rules.has_triangle(bytes, 50, printed[0], printed[2], printed[3])
  claim print_rules.spells_tile(bytes, tile, bounds, way)
}

fn put_tile(edit bytes: List<u8>, tile: Tile, bounds: Block, way: Orientation) {
  claim bytes.size == old bytes.size + 100 and bytes[..old bytes.size] == old bytes
  claim print_rules.spells_tile(bytes[old bytes.size..], tile, bounds, way)

  [a, b, c, d] = tile.corners
  printed = [
    way.turned_corner(a, bounds),
    way.turned_corner(b, bounds),
    way.turned_corner(c, bounds),
    way.turned_corner(d, bounds),
  ]
  put_triangle(edit bytes, [printed[0], printed[1], printed[2]])
  put_triangle(edit bytes, [printed[0], printed[2], printed[3]])
  spec added = bytes[old bytes.size..]
  prove print_rules.has_triangle(added, 50, printed[0], printed[2], printed[3])
  proof spells_tile_as(added, tile, bounds, way, printed)
}

const header_size = 80

fn encode(title: Str, shape: Surface, way: Orientation) -> List<u8> {
  require title.size <= header_size
  claim print_rules.spells_surface(result, shape, way)

  var bytes = concat([title])
  bytes.grow_to(header_size, ' ')
  bytes.put_le32(u32(2 * shape.tiles.size))
  for done, tile in shape.tiles {
    invariant bytes.size == 84 + 100 * done

    // The header's count of triangles is never written over.
    invariant bytes.le32(80) is some(count) and count == 2 * shape.tiles.size

    // Adding a tile leaves the bytes of the earlier ones alone.
    invariant every at in 0..done {
      print_rules.spells_tile(
        bytes[84 + 100 * at..184 + 100 * at],
        shape.tiles[at],
        shape.bounds,
        way,
      )
    }

    put_tile(edit bytes, tile, shape.bounds, way)
  }

  bytes
}

pub fn file(approved: Approved, index: Int) -> List<u8> {
  claim print_rules.prints_piece(result, approved.plan, index, approved.setup)

  way = approved.plan.pieces[index].pose.orientation
  encode("piece {index + 1}, in millimeters", surface.of_piece(approved, index), way)
}
