// Cuts the model in two, again and again, until every part fits the printer.
//
// A first pass takes the most promising cut each time. A second goes over its cuts from the top,
// and at each one tries a few others, finishing each try as the first pass would. It keeps the
// best.
import parallel
import ./cost { Cost }
import ./grid { Grid }
import ./model { Cell, Model }
import ./options { Option, Part }
import ./orientation { Pose, fits_somehow, poses }
import ./setup { Limits }
import ./space { Axis, Block }

// `room` fits the printer. It holds the cubes, and the pegs that the search has left room for.
// `poses` are those of the cubes alone.
pub data Leaf { cubes: Grid<Cell>, room: Block, poses: List<Pose>, cost: Cost }

// `work` is what the first pass takes to find all of its cuts.
pub data Split { axis: Axis, plane: Int, halves: List<Division>, cost: Cost, work: Int }

pub type Division = whole(Leaf) | split(Split)

// Each holds the bounds of what's too large for the printer.
pub type NoPlan = marked_area(Block) | uncuttable(Block)

// How many other cuts the second pass tries in place of each cut.
pub type Tries = Int where 0 <= it <= 1000

// Unless it's told otherwise, the second pass does about this much work, which takes seconds.
const usual_work = 1_000_000_000
const most_usual_tries = 16

fn Division.cost(self) -> Cost {
  match self {
    :whole(leaf) => leaf.cost
    :split(split) => split.cost
  }
}

fn Division.work(self) -> Int {
  if self is :split(split) { split.work } else { 0 }
}

// The work that each try adds to the second pass.
fn Division.work_per_try(self) -> Int {
  :split(split) = self else return 0
  split.work + split.halves.sum(half => half.work_per_try())
}

data Search { model: read Model, limits: Limits }

fn Search.leaf(self, part: Part, has_peg_room: Bool) -> Division {
  room = if has_peg_room { part.reach(@limits) } else { part.cubes.bounds }
  found = poses(part.cubes, @limits.printer)
  support = found.map(pose => pose.support).min() else panic("a leaf fits the printer")
  :whole(Leaf { cubes: part.cubes, room, poses: found, cost: cost.of_piece(support, has_peg_room) })
}

fn Search.split(self, option: Option, take halves: List<Division>) -> Division {
  :split(Split {
    axis: option.axis,
    plane: option.plane,
    cost: cost.of_cut(option, @model).plus(halves[0].cost()).plus(halves[1].cost()),
    work: option.work + halves.sum(half => half.work()),
    halves,
  })
}

fn Search.finish(self, option: Option) -> Division {
  @split(option, parallel.map(option.halves, half => @first_pass(half)))
}

// This never goes back on a cut, since making a part smaller puts no new mark in the way.
fn Search.first_pass(self, part: Part) -> Division {
  if fits_somehow(part.reach(@limits).size(), @limits.printer) { return @leaf(part, true) }

  best = part.options(1, @limits)
  bounds = part.cubes.bounds
  if fits_somehow(bounds.size(), @limits.printer)
      and not best.any(option => option.progress == :divides) {
    // Only its pegs are too long, and no cut would help. The other side may take them.
    return @leaf(part, false)
  }

  @finish(best.first() else fail NoPlan.uncuttable(bounds))
}

// `first` is what the first pass made of the part. The result is never worse.
fn Search.second_pass(self, part: Part, take first: Division, tries: Tries) -> Division {
  if first is :whole(_) { return first }
  candidates = part.options(1 + tries, @limits)
  var results = parallel.map(candidates[1..], option => some(@finish(option)) catch _ { none })
  var best = first, chosen = 0
  for index, result in take results {
    if result is some(division) and division.cost().is_below(best.cost(), @limits) {
      (best, chosen) = (division, index + 1)
    }
  }

  :split(split) = best else panic("a cut gives a split")
  option = candidates[chosen]
  @split(
    option,
    parallel.map([0, 1], side => @second_pass(option.halves[side], split.halves[side], tries)),
  )
}

// Finds marked cubes that, with their neighbors, have to be in one piece that's too large.
fn oversize_marked_area(model: Model, limits: Limits) -> Block? {
  cells = model.cells
  var seen = grid.blank(cells.bounds, false), oversize: Block? = none
  cells.bounds.each(start => {
    if cells.at(start) != :marked or seen.at(start) or oversize is not none { return }
    var bounds = Block.of_cube(start)
    seen.set(start, true)
    grid.flood(start, (point, next) => {
      is_tied = cells.at(point) == :marked or cells.at(next) == :marked
      if not is_tied or not model.has(next) or seen.at(next) { return false }
      seen.set(next, true)
      bounds = bounds.joined(Block.of_cube(next))
      true
    })

    if not fits_somehow(bounds.size(), limits.printer) { oversize = bounds }
  })

  oversize
}

// With no number of tries, it takes as many as the model's size leaves time for.
pub fn divide(model: Model, limits: Limits, tries: Tries? = none) -> Division {
  if oversize_marked_area(model, limits) is some(bounds) { fail NoPlan.marked_area(bounds) }
  search = Search { model, limits }
  whole = Part.new(model.shape())
  first = search.first_pass(whole)
  if first is :whole(_) { return first }
  count = tries else min(usual_work / first.work_per_try(), most_usual_tries)
  if count == 0 { first } else { search.second_pass(whole, first, count) }
}
