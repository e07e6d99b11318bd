// Cuts the model in two, again and again, until every part fits the printer. The artist's seams are
// cut first, and never moved. Then `divide` goes through three stages:
//
// 1. `start` makes a first pass, which takes the most promising cut each time. If that's refused,
//    it makes another, with the cuts through rings.
// 2. A second pass goes over those cuts from the top, and at each one tries a few others, finishing
//    each try as the first pass would. It keeps the best.
// 3. If there are seams, and a joint is still bare, `guard_seams` makes both passes again, and
//    avoids the cuts that leave no room for a seam's holes.
import parallel
import ./candidates { Candidate, Part, PegRoom, Scope }
import ./cost { Cost }
import ./grid { Grid }
import ./model { Cell, Model }
import ./orientation { Pose, fits_somehow, poses }
import ./peg_site
import ./places { Seam }
import ./seams { BlockedSeam, SeamCut, Seamed }
import ./setup { Limits }
import ./space { Axis, Block, Direction }

// `room` fits the printer. It holds the cubes, and the pegs that the search has left room for.
// `poses` are those of the cubes alone.
pub data Leaf { cubes: Grid<Cell>, room: Block, poses: List<Pose>, cost: Cost }

// A cut, whether it's the search's or a seam, apart from what becomes of its halves. `layer` holds
// the cubes on its low side. `cost` and `work` are its own.
pub data Parting {
  axis: Axis,
  plane: Int,
  is_seam: Bool = false,
  layer: Block,
  has_peg_room: Bool,
  cost: Cost,
  work: Int,
}

// `cost` takes in the halves, and `work` is what the first pass takes to find all of its cuts.
pub data Split { parting: Parting, halves: List<Division>, cost: Cost, work: Int }

pub type Division = whole(Leaf) | split(Split)

// Each block is the bounds of what's too large for the printer.
pub type NoPlan =
  | marked_area(Block)
  | uncuttable(Block)
  | gave_up(Block)
  | too_many_ways(Block)
  | blocked_seam(BlockedSeam)

// How many other cuts the second pass tries in place of each cut.
pub type Tries = Int where 0 <= it <= 1000

// Unless it's told otherwise, the second pass does about this much work, which takes seconds.
const usual_work = 1_000_000_000
const most_usual_tries = 16

// A nibble can open the way for a cut that divides. But a rough part has thousands that don't, so
// the search gives up after this many with no such cut between them.
pub const most_nibbles = 40

fn Division.cost(self) -> Cost {
  match self {
    :whole(leaf) => leaf.cost
    :split(split) => split.cost
  }
}

fn Division.work(self) -> Int {
  if self is :split(split) { split.work } else { 0 }
}

// The work that each try adds to the second pass.
fn Division.work_per_try(self) -> Int {
  :split(split) = self else return 0
  split.work + split.halves.sum(half => half.work_per_try())
}

// What it costs when a cut leaves no room for a seam's holes. If they're guarded, that counts as a
// bare joint.
type SeamHoles = ignored | guarded

// `seam_rooms` are where the pegs of the artist's seams are meant to stand.
data Search {
  model: read Model,
  limits: Limits,
  seam_rooms: List<PegRoom>,
  scope: Scope,
  seam_holes: SeamHoles = :ignored,
}

fn Search.leaf(self, part: Part, room: Block) -> Division {
  found = poses(part.cubes, @limits.printer)
  support = found.map(pose => pose.support).min() else panic("a leaf fits the printer")
  :whole(Leaf { cubes: part.cubes, room, poses: found, cost: Cost { pieces: 1, support } })
}

// Whether any of the leaves that have cubes in this layer passes the test.
fn Division.any_leaf_in(self, layer: Block, passes: fn(Leaf) -> Bool) -> Bool {
  match self {
    :whole(leaf) => leaf.cubes.bounds.overlap(layer) is not none and passes(leaf)
    :split(split) => split.halves.any(half => half.any_leaf_in(layer, passes))
  }
}

// Whether a peg that stands on `from`, in this layer, could point this way into `into`.
fn Search.takes_peg(
  self,
  from: Division,
  into: Division,
  layer: Block,
  direction: Direction,
) -> Bool {
  axis = direction.axis
  position = layer.low.along(axis)
  next_position = layer.low.moved(direction).along(axis)
  from.any_leaf_in(
    layer,
    carrier => into.any_leaf_in(carrier.cubes.bounds.layer(axis, next_position), host => {
      corners =
        carrier.cubes.bounds.overlap(host.cubes.bounds.layer(axis, position)) else return false
      peg_site.has_hole(
        corners,
        direction,
        @limits,
        point => carrier.cubes.at(point) == :plain,
        point => host.cubes.at(point) == :plain,
        hole => fits_somehow(carrier.room.joined(hole).size(), @limits.printer),
      )
    }),
  )
}

// A face that had room for a peg may have lost it to the later cuts, so this asks the pieces.
// `layer` holds the cubes on the face's low side.
fn Search.is_bare(self, halves: [Division], layer: Block, axis: Axis) -> Bool {
  forward = axis.forward()
  next_layer = layer.layer(axis, layer.high.along(axis))
  not @takes_peg(halves[0], halves[1], layer, forward)
    and not @takes_peg(halves[1], halves[0], next_layer, forward.opposite())
}

// Whether these parts, taken as one, could hold the hole for a peg that stands in the room.
fn Search.holds_hole(self, parts: [Part], room: PegRoom) -> Bool {
  parts.any(part => {
    corners =
      room.base.overlap(part.cubes.bounds.extended(room.direction.opposite(), 1)) else return false
    peg_site.has_hole(
      corners,
      room.direction,
      @limits,
      point => @model.cells.at(point) == :plain,
      point => parts.any(each => each.cubes.at(point) == :plain),
      _ => true,
    )
  })
}

// The seams that had room for a hole before this cut, and have none after it.
fn Search.spoiled_seams(self, candidate: Candidate) -> Int {
  @seam_rooms.count(room => {
    not @holds_hole(candidate.halves[..1], room)
      and not @holds_hole(candidate.halves[1..], room)
      and @holds_hole(candidate.halves, room)
  })
}

fn Search.parting(self, candidate: Candidate) -> Parting {
  spoiled = if @seam_holes == :guarded { @spoiled_seams(candidate) } else { 0 }
  Parting {
    axis: candidate.axis,
    plane: candidate.plane,
    layer: candidate.halves[0].cubes.bounds.layer(candidate.axis, candidate.plane - 1),
    has_peg_room: candidate.has_peg_room,
    cost: Cost { bare_joints: spoiled, seam: cost.seam_of(candidate, @model) },
    work: candidate.work,
  }
}

// How much the seam shows isn't counted, since no choice changes it. Only its pieces are asked
// whether it has room for a peg.
fn seam_parting(cut: SeamCut) -> Parting {
  Parting {
    axis: cut.axis,
    plane: cut.plane,
    is_seam: true,
    layer: cut.section.cubes.bounds,
    has_peg_room: true,
    cost: Cost {},
    work: cut.bounds.volume(),
  }
}

fn Search.split(self, parting: Parting, take halves: List<Division>) -> Division {
  is_bare = not parting.has_peg_room or @is_bare(halves, parting.layer, parting.axis)
  joint = parting.cost.plus(Cost { bare_joints: Int(is_bare) })
  :split(Split {
    parting,
    cost: joint.plus(halves[0].cost()).plus(halves[1].cost()),
    work: parting.work + halves.sum(half => half.work()),
    halves,
  })
}

// `nibbles` is how many the part has had since a cut last divided it.
fn Search.finish(self, candidate: Candidate, nibbles: Int = 0) -> Division {
  after = match candidate.progress {
    :divides => 0
    :trims => nibbles
    :nibbles => nibbles + 1
  }

  @split(@parting(candidate), parallel.map(candidate.halves, half => @first_pass(half, after)))
}

// This never goes back on a cut, since making a part smaller puts no new mark in the way.
fn Search.first_pass(self, part: Part, nibbles: Int = 0) -> Division {
  reach = part.reach(@limits)
  if fits_somehow(reach.size(), @limits.printer) { return @leaf(part, reach) }

  ranking = part.rank_cuts(1, @limits, @scope)
  bounds = part.cubes.bounds
  if fits_somehow(bounds.size(), @limits.printer)
      and not ranking.best.any(candidate => candidate.progress == :divides) {
    // Only its pegs are too long, and no cut would help. The other side may take them.
    return @leaf(part, bounds)
  }

  candidate = ranking.best.first() else {
    if ranking.has_given_up { fail NoPlan.too_many_ways(bounds) }
    fail NoPlan.uncuttable(bounds)
  }

  if candidate.progress == :nibbles and nibbles == most_nibbles { fail NoPlan.gave_up(bounds) }
  @finish(candidate, nibbles)
}

// The first pass, on each of the parts that the seams leave.
fn Search.first_pass_within(self, seamed: Seamed) -> Division {
  match seamed {
    :whole(cubes) => @first_pass(Part(cubes, @seam_rooms))
    :cut(cut) =>
      @split(seam_parting(cut), parallel.map(cut.halves, half => @first_pass_within(half)))
  }
}

// The second pass at one cut. It keeps the best way to divide there, and then improves its halves,
// so the result is never worse than `first`. That's way 0, and `others` follow it, with none for
// each one that failed.
fn Search.improve(
  self,
  take first: Division,
  take others: List<Division?>,
  improve_half: pure fn(way: Int, side: Int, take half: Division) -> Division,
) -> Division {
  var best = first, chosen = 0
  for index, way in take others {
    if way is some(division) and division.cost().is_below(best.cost(), @limits) {
      (best, chosen) = (division, index + 1)
    }
  }

  :split(split) = best else panic("a cut gives a split")
  halves = parallel.map([0, 1], side => improve_half(chosen, side, split.halves[side]))
  refined = @split(split.parting, halves)

  // A half's new cuts may have left no room for this joint's pegs.
  if best.cost().is_below(refined.cost(), @limits) { best } else { refined }
}

// `first` is what the first pass made of the part, which began with its best candidate.
fn Search.second_pass(self, part: Part, take first: Division, tries: Tries) -> Division {
  if first is :whole(_) { return first }
  ranked = part.rank_cuts(1 + tries, @limits, @scope).best
  others = parallel.map(ranked[1..], candidate => some(@finish(candidate)) catch _ { none })
  @improve(first, others, (way, side, half) => @second_pass(ranked[way].halves[side], half, tries))
}

// The same search with the room for a seam's pegs on its other side, if that could carry them.
fn Search.with_room_swapped(self, cut: SeamCut) -> Search? {
  [low, high] = cut.possible_rooms() else return none
  seam_rooms =
    @seam_rooms.map(room => if room == low { high } else if room == high { low } else { room })
  Search { ..self, seam_rooms }
}

// A seam can't move, so the only other thing to try there is its pegs on the other side.
fn Search.second_pass_within(self, seamed: Seamed, take first: Division, tries: Tries) -> Division {
  cut = match seamed {
    :whole(cubes) => return @second_pass(Part(cubes, @seam_rooms), first, tries)
    :cut(found) => found
  }

  var searches: List<Search> = [self]
  if @with_room_swapped(cut) is some(swapped) { searches.push(swapped) }
  others = searches[1..].map(search => some(search.first_pass_within(seamed)) catch _ { none })
  @improve(first, others, (way, side, half) => {
    searches[way].second_pass_within(cut.halves[side], half, tries)
  })
}

// Finds marked cubes that, with their neighbors, have to be in one piece that's too large.
fn oversize_marked_area(model: Model, limits: Limits) -> Block? {
  cells = model.cells
  var seen = grid.blank(cells.bounds, false), oversize: Block? = none
  cells.bounds.each(start => {
    if cells.at(start) != :marked or seen.at(start) or oversize is not none { return }
    var bounds = Block.of_cube(start)
    seen.set(start, true)
    grid.flood(start, (point, next) => {
      is_tied = cells.at(point) == :marked or cells.at(next) == :marked
      if not is_tied or not model.has(next) or seen.at(next) { return false }
      seen.set(next, true)
      bounds = bounds.joined(Block.of_cube(next))
      true
    })

    if not fits_somehow(bounds.size(), limits.printer) { oversize = bounds }
  })

  oversize
}

// Returns the first pass's division, and the search that found it. Few models need the slow search
// through rings, but none is refused without it. It starts again from the top, since the quick one
// may have nibbled at a ring that it couldn't cut.
fn start(model: Model, limits: Limits, seamed: Seamed) -> (Division, Search) {
  quick = Search { model, limits, seam_rooms: seamed.peg_rooms(limits), scope: :quick }
  first = quick.first_pass_within(seamed) catch _ {
    thorough = Search { ..quick, scope: :with_rings }
    return (thorough.first_pass_within(seamed), thorough)
  }

  (first, quick)
}

// A seam can't move away from a cut that leaves it bare, so the cut has to. This is only a last
// resort, since it also blames a cut for a seam that has its pegs elsewhere.
fn Search.guard_seams(self, seamed: Seamed, tries: Tries) -> Division {
  careful = Search { ..self, seam_holes: :guarded }
  careful.second_pass_within(seamed, careful.first_pass_within(seamed), tries)
}

// With no number of tries, it takes as many as the model's size leaves time for.
pub fn divide(model: Model, limits: Limits, tries: Tries? = none, asked: [Seam] = []) -> Division {
  seamed = seams.cut(model.shape(), asked, limits) catch e { fail NoPlan.blocked_seam(e) }
  if oversize_marked_area(model, limits) is some(bounds) { fail NoPlan.marked_area(bounds) }
  (first, search) = start(model, limits, seamed)
  if first is :whole(_) { return first }

  count = tries else min(usual_work / first.work_per_try(), most_usual_tries)
  if count == 0 { return first }
  best = search.second_pass_within(seamed, first, count)
  if search.seam_rooms.is_empty() or best.cost().bare_joints == 0 { return best }

  guarded = search.guard_seams(seamed, count)
  if guarded.cost().is_below(best.cost(), limits) { guarded } else { best }
}
