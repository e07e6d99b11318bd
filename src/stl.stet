// A piece's surface as a binary STL file, in millimeters, turned the way that it's to be printed.
import ./check { Approved }
import ./space { Block, Point }
import ./surface

// The corners are in micrometers, and go counterclockwise as they're seen from outside.
type Triangle = [Point; 3]

// Every triangle is square to an axis, so the signs of the cross product are its unit normal.
fn normal(triangle: Triangle) -> [Int; 3] {
  a = Block { low: triangle[0], high: triangle[1] }.size()
  b = Block { low: triangle[0], high: triangle[2] }.size()
  [(a.y * b.z - a.z * b.y).sign(), (a.z * b.x - a.x * b.z).sign(), (a.x * b.y - a.y * b.x).sign()]
}

fn put_triangle(edit bytes: List<u8>, triangle: Triangle) {
  for part in normal(triangle) { bytes.put_le32(F32(part).bits()) }
  for corner in triangle {
    for part in [corner.x, corner.y, corner.z] { bytes.put_le32(F32(F64(part) / 1000.0).bits()) }
  }

  bytes.put_le16(0)
}

const header_size = 80

// Each tile is two triangles.
pub fn file(approved: Approved, index: Int) -> List<u8> {
  shape = surface.of_piece(approved, index)
  way = approved.plan.pieces[index].pose.orientation
  var bytes = "piece {index + 1}, in millimeters".pad_end(header_size).into_bytes()
  bytes.put_le32(u32(2 * shape.tiles.size))
  for tile in shape.tiles {
    corners = tile.corners.map(corner => way.turned_corner(corner, shape.bounds))
    put_triangle(edit bytes, [corners[0], corners[1], corners[2]])
    put_triangle(edit bytes, [corners[0], corners[2], corners[3]])
  }

  bytes
}
