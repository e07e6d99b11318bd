// Ranks the cuts of a part by how promising they look, without trying them out.
import parallel
import ./cuts { Cut }
import ./grid { Grid }
import ./model { Cell }
import ./orientation { Orientation }
import ./rings
import ./setup { Limits }
import ./slices { Section }
import ./space { Axis, Block, Direction, Point }

// Pegs may stand on the part's cubes in `base`, and point this way.
pub data PegRoom { base: Block, direction: Direction }

// The room for each side of a section that could carry its pegs.
pub fn possible_rooms(section: Section, axis: Axis) -> List<PegRoom> {
  (low, forward) = (section.cubes.bounds, axis.forward())
  var rooms = List<PegRoom>()
  if section.takes_forward_peg { rooms.push(PegRoom { base: low, direction: forward }) }
  if section.takes_backward_peg {
    high = low.layer(axis, low.high.along(axis))
    rooms.push(PegRoom { base: high, direction: forward.opposite() })
  }

  rooms
}

// Some of the model that's connected, and may still need cutting.
pub type Part { pub readonly cubes: Grid<Cell>, peg_rooms: List<PegRoom> }

// Keeps the rooms that are on these cubes.
pub fn Part.new(take cubes: Grid<Cell>, peg_rooms: [PegRoom] = []) -> Part {
  kept = peg_rooms.filter(room => {
    base = room.base.overlap(cubes.bounds) else return false
    not base.all(point => cubes.at(point) == :empty)
  })

  Part { cubes, peg_rooms: kept }
}

fn with_pegs(bounds: Block, peg_rooms: [PegRoom], limits: Limits) -> Block {
  var reach = bounds
  for room in peg_rooms {
    base = room.base.overlap(bounds) else continue
    reach = reach.joined(base.extended(room.direction, limits.peg_length))
  }

  reach
}

// The part's bounds, with room for the pegs that it may get.
pub fn Part.reach(self, limits: Limits) -> Block { with_pegs(@cubes.bounds, @peg_rooms, limits) }

// Each piece in a row but the last gives up a peg's length.
fn pieces_in_row(length: Int, room: Int, peg_length: Int) -> Int {
  if length <= room {
    1
  } else if room > 2 * peg_length {
    (length - peg_length).ceil_div(room - peg_length)
  } else {
    length.ceil_div(room)
  }
}

// How many pieces a solid block of this size would take along each axis, if it's turned to take
// the fewest in all.
fn rows(size: Point, printer: Point, peg_length: Int) -> Point {
  counts = Orientation.all.map(way => {
    turned = way.turned_size(size)
    size
      .placed(way.right.axis, pieces_in_row(turned.x, printer.x, peg_length))
      .placed(way.back.axis, pieces_in_row(turned.y, printer.y, peg_length))
      .placed(way.up.axis, pieces_in_row(turned.z, printer.z, peg_length))
  })

  counts.min_by(each => product(each)) else panic("there are orientations")
}

fn product(counts: Point) -> Int { counts.x * counts.y * counts.z }

// Chooses a side for the pegs of each section that these parts were cut at, so that they should
// need the fewest pieces. It goes from low to high, and a tie goes to the low side, whose other end
// is settled by then.
pub fn choose_rooms(choices: [List<PegRoom>], parts: [Block], limits: Limits) -> List<PegRoom> {
  var reaches = copy parts, chosen = List<PegRoom>()
  rising = choices
    .filter(rooms => not rooms.is_empty())
    .sorted_by(rooms => rooms[0].base.low.along(rooms[0].direction.axis))
  for rooms in rising {
    best = rooms.min_by(room => {
      var extra = 0
      for index, bounds in parts {
        if room.base.overlap(bounds) is none { continue }
        reach = reaches[index].joined(with_pegs(bounds, [room], limits))
        extra += pieces_for(reach, limits) - pieces_for(reaches[index], limits)
      }

      extra
    }) else panic("there's a room")

    for index, edit reach in reaches {
      reach = reach.joined(with_pegs(parts[index], [best], limits))
    }

    chosen.push(best)
  }

  chosen
}

fn pieces_for(block: Block, limits: Limits) -> Int {
  product(rows(block.size(), limits.printer, limits.peg_length))
}

// What a cut does toward fitting the printer, from the most to the least.
pub type Progress =
  | divides  // Each half should need fewer pieces than the whole.
  | trims    // It takes a good length off a long end, as a cut through one of four legs does.
  | nibbles

// Whether `half` is at a long end of the part, and a cut that went all the way across where it
// stops would divide the part, or at least leave half of the printer's shortest side on each side.
fn trims_end(half: Block, part: Part, counts: Point, peg_length: Int, limits: Limits) -> Bool {
  Direction.all.any(side => {
    axis = side.axis
    if counts.along(axis) == 1 or half.last_layer(side) != part.cubes.bounds.last_layer(side) {
      return false
    }

    (whole, taken) = (part.reach(limits).size(), half.size().along(axis))
    left = part.cubes.bounds.size().along(axis) - taken
    if 2 * min(taken, left) >= limits.printer.least() { return true }
    left > 0 and [taken, whole.along(axis) - taken].all(length => {
      product(rows(whole.placed(axis, length), limits.printer, peg_length)) < product(counts)
    })
  })
}

// How much a cut that only nibbles is worth. That grows with what it takes off, and with how much
// it shortens the part where that's too long.
fn bite(cut: Cut, whole: Block, counts: Point) -> Int {
  length = max(cut.low.bounds.size().along(cut.axis), cut.high.bounds.size().along(cut.axis))
  shortening = if counts.along(cut.axis) > 1 { whole.size().along(cut.axis) - length } else { 0 }
  min(cut.low.volume, cut.high.volume) * (1 + shortening)
}

// `peg_room` is none if the section has no room for a peg. `pieces` is an estimate for both halves.
data Rated { cut: Cut, peg_room: PegRoom?, pieces: Int, bite: Int, progress: Progress }

fn rate(part: Part, cut: Cut, peg_room: PegRoom?, limits: Limits) -> Rated {
  var low = with_pegs(cut.low.bounds, part.peg_rooms, limits)
  var high = with_pegs(cut.high.bounds, part.peg_rooms, limits)
  var peg_length = 0
  if peg_room is some(room) {
    edit carrier = if room.direction.is_positive { low } else { high }
    carrier = carrier.joined(room.base.extended(room.direction, limits.peg_length))
    peg_length = limits.peg_length
  }

  counts = rows(part.reach(limits).size(), limits.printer, peg_length)
  low_pieces = product(rows(low.size(), limits.printer, peg_length))
  high_pieces = product(rows(high.size(), limits.printer, peg_length))
  progress: Progress = if max(low_pieces, high_pieces) < product(counts) {
    :divides
  } else if [cut.low, cut.high].any(
    mass => trims_end(mass.bounds, part, counts, peg_length, limits)
  ) {
    :trims
  } else {
    :nibbles
  }

  Rated {
    cut,
    peg_room,
    pieces: low_pieces + high_pieces,
    bite: bite(cut, part.cubes.bounds, counts),
    progress,
  }
}

// A cut is rated once for each side that could carry its pegs.
fn ratings(part: Part, cut: Cut, limits: Limits) -> List<Rated> {
  rooms = possible_rooms(cut.section, cut.axis)
  if rooms.is_empty() { return [rate(part, cut, none, limits)] }
  rooms.map(room => rate(part, cut, room, limits))
}

// A guess at how much a cut's seam would show, for the size of what it takes off. It's least for a
// narrow neck between two large halves, and a ledge that's two cubes wide all around halves it.
// One cube is only a step on a slope.
fn exposure(cut: Cut) -> F64 {
  width = F64(cut.section.cubes.volume).sqrt()
  in_crease = (F64(cut.section.ledge) / (4.0 * width) - 1.0).clamp(0.0, 1.0)
  width * (1.0 - in_crease / 2.0) / F64(min(cut.low.volume, cut.high.volume)).pow(1.0 / 3.0)
}

// Lower is better. Progress comes first, or the search would shave off slivers to put off a cut
// that it dislikes. Nibbles don't go by their pieces, since a crumb adds the fewest, but leaves
// everything still to do.
fn Rated.rank(self) -> (Int, Bool, Int, F64) {
  is_bare = @peg_room is none
  (
    Int(@progress),
    @progress == :divides and is_bare,
    if @progress == :nibbles { -@bite } else { @pieces },
    exposure(@cut) * if is_bare { 1.5 } else { 1.0 },
  )
}

// Two cuts are alike if they go through the same limb, close together.
fn is_alike(a: Cut, b: Cut, limits: Limits) -> Bool {
  distance = limits.printer.least() / 6
  forward = a.axis.forward()
  nearby = a.section.cubes.bounds.extended(forward, distance).extended(forward.opposite(), distance)
  a.axis == b.axis and nearby.overlap(b.section.cubes.bounds) is not none
}

// A cut that has been made. `halves` are the low one and the high one. `work` is what it took
// to find, in the time that it takes to look at one cell.
pub data Candidate {
  axis: Axis,
  plane: Int,
  has_peg_room: Bool,
  progress: Progress,
  halves: [Part; 2],
  work: Int,
}

// This was measured on thin and porous models, which have many contacts for their size.
const work_per_contact = 150

// Which cuts to look for.
pub type Scope =
  | quick       // Those that cuts.stet finds.
  | with_rings  // Also those that rings.stet has to search for.

// `has_given_up` is whether a search through rings stopped at its limit, so there may be more cuts.
pub data Ranking { best: List<Candidate>, has_given_up: Bool }

// Finds up to `count` cuts that can be made, the most promising first, and no two alike.
pub fn Part.rank_cuts(self, count: Int, limits: Limits, scope: Scope = :quick) -> Ranking {
  stacks = parallel.map(Axis.all, axis => slices.slice(@cubes, axis, limits))
  in_rings = parallel.map(stacks, stack => if scope == :with_rings {
    rings.find(stack)
  } else {
    rings.Found {}
  })

  all_cuts = stacks.flat_map(stack => cuts.find(stack)) + in_rings.flat_map(each => each.cuts)
  var rated = all_cuts.flat_map(cut => ratings(self, cut, limits))
  rated.sort_by(each => each.rank())
  contact_count = stacks.sum(stack => stack.contacts.sum(plane => plane.size))
  work =
    @cubes.bounds.volume() + work_per_contact * (contact_count + in_rings.sum(each => each.steps))
  var found = List<Candidate>(), made = List<Cut>()
  for each in rated {
    if found.size == count { break }
    if made.any(cut => is_alike(cut, each.cut, limits)) { continue }
    (low, high) = each.cut.make(@cubes, stacks[Int(each.cut.axis)]) else continue
    var peg_rooms = copy @peg_rooms
    if each.peg_room is some(room) { peg_rooms.push(room) }
    made.push(each.cut)
    found.push(Candidate {
      axis: each.cut.axis,
      plane: each.cut.plane,
      has_peg_room: each.peg_room is not none,
      progress: each.progress,
      halves: [Part(low, peg_rooms), Part(high, peg_rooms)],
      work,
    })
  }

  Ranking { best: found, has_given_up: in_rings.any(each => not each.is_complete) }
}
