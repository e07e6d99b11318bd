// Whether a peg can stand at a place on a joining face.
import ./grid { Grid }
import ./plan
import ./setup { Limits }
import ./space { Block, Direction, Point }

// The side of the square that a peg and its wall take up on a joining face.
pub fn side(limits: Limits) -> Int { limits.peg_width + 2 * limits.wall }

// A search for the places where a peg could point this way. `ruled_out` has the corners whose
// square takes in a cube that's known to be in the way. A large peg covers thousands of cubes, and
// without that, every place near a pinhole would go through them to find it again.
pub type Survey { pub readonly direction: Direction, limits: Limits, ruled_out: Grid<Bool> }

// `corners` are the places that may be asked about, in the layer that the peg stands on.
pub fn Survey.new(corners: Block, direction: Direction, limits: Limits) -> Survey {
  Survey { direction, limits, ruled_out: grid.blank(corners, false) }
}

fn Survey.rule_out(edit self, cube: Point) {
  (axis, bounds) = (@direction.axis, @ruled_out.bounds)
  lowest = Block.of_cube(cube).grown(side(@limits) - 1).low
  square = Block { ..Block.of_cube(cube), low: lowest }.layer(axis, bounds.low.along(axis))
  corners = square.overlap(bounds) else panic("the cube is in one of the corners' squares")
  corners.each(corner => @ruled_out.set(corner, true))
}

// Returns the hole for a peg, if there's room for it. `corner` is the lowest cube of the square
// that the peg and its wall would take up. That square has to be all base, so that the hole's mouth
// is covered, and the hole and its wall have to be all solid. Neither test may change its answers
// during a survey.
pub fn Survey.hole_at(
  edit self,
  corner: Point,
  is_base: fn(Point) -> Bool,
  is_solid: fn(Point) -> Bool,
) -> Block? {
  if @ruled_out.at(corner) { return none }
  (direction, limits) = (@direction, @limits)
  (along, across) = direction.axis.others()
  mouth =
    corner.moved(direction).moved(along.forward(), limits.wall).moved(across.forward(), limits.wall)
  hole = Block.of_cube(mouth)
    .extended(along.forward(), limits.peg_width - 1)
    .extended(across.forward(), limits.peg_width - 1)
    .extended(direction, limits.peg_length - 1)
  socket = plan.socket(hole, direction, limits.wall)
  base = socket.layer(direction.axis, corner.along(direction.axis))

  // The corners go first, since they quickly rule out most places.
  if not corners_pass(socket, is_solid) { return none }

  // Places are mostly tried from low to high, so a cube in a high row rules out the most.
  for row in reverse socket.low.along(across)..socket.high.along(across) {
    obstacle = base.layer(across, row).first_where(point => not is_base(point))
      else socket.layer(across, row).first_where(point => not is_solid(point))
    if obstacle is some(cube) {
      @rule_out(cube)
      return none
    }
  }

  hole
}

// Whether any of these corners has room for a hole that passes the test.
pub fn has_hole(
  corners: Block,
  direction: Direction,
  limits: Limits,
  is_base: fn(Point) -> Bool,
  is_solid: fn(Point) -> Bool,
  passes: fn(Block) -> Bool,
) -> Bool {
  var survey = Survey(corners, direction, limits), is_found = false
  corners.each(corner => {
    is_found =
      is_found or (survey.hole_at(corner, is_base, is_solid) is some(hole) and passes(hole))
  })

  is_found
}

fn corners_pass(block: Block, passes: fn(Point) -> Bool) -> Bool {
  for z in [block.high.z - 1, block.low.z] {
    for y in [block.high.y - 1, block.low.y] {
      for x in [block.high.x - 1, block.low.x] {
        if not passes(Point { x, y, z }) { return false }
      }
    }
  }

  true
}
