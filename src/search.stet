// Cuts the model in two, again and again, until every part fits the printer.
import ./grid { Grid }
import ./model { Cell, Model }
import ./options { Part }
import ./orientation { Pose, fits_somehow, poses }
import ./setup { Limits }
import ./space { Axis, Block }

// `room` fits the printer. It holds the cubes, and the pegs that the search has left room for.
// `poses` are those of the cubes alone.
pub data Leaf { cubes: Grid<Cell>, room: Block, poses: List<Pose> }

pub data Split { axis: Axis, plane: Int, low: Division, high: Division }

pub type Division = whole(Leaf) | split(Split)

// Each holds the bounds of what's too large for the printer.
pub type NoPlan = marked_area(Block) | uncuttable(Block)

fn leaf(part: Part, room: Block, limits: Limits) -> Division {
  :whole(Leaf { cubes: part.cubes, room, poses: poses(part.cubes, limits.printer) })
}

// Takes the most promising cut each time. It never goes back on one, since making a part smaller
// doesn't put a mark in the way of its later cuts.
fn first_division(part: Part, limits: Limits) -> Division {
  (bounds, reach) = (part.cubes.bounds, part.reach(limits))
  if fits_somehow(reach.size(), limits.printer) { return leaf(part, reach, limits) }

  best = part.best_option(limits)
  if fits_somehow(bounds.size(), limits.printer) and best?.makes_progress != true {
    // Only its pegs are too long, and no cut would help. The other side may take them.
    return leaf(part, bounds, limits)
  }

  option = best else fail NoPlan.uncuttable(bounds)
  :split(Split {
    axis: option.axis,
    plane: option.plane,
    low: first_division(option.low, limits),
    high: first_division(option.high, limits),
  })
}

// Finds marked cubes that, with their neighbors, have to be in one piece that's too large.
fn oversize_marked_area(model: Model, limits: Limits) -> Block? {
  cells = model.cells
  var seen = grid.blank(cells.bounds, false), oversize: Block? = none
  cells.bounds.each(start => {
    if cells.at(start) != :marked or seen.at(start) or oversize is not none { return }
    var bounds = Block.of_cube(start)
    seen.set(start, true)
    grid.flood(start, (point, next) => {
      is_tied = cells.at(point) == :marked or cells.at(next) == :marked
      if not is_tied or not model.has(next) or seen.at(next) { return false }
      seen.set(next, true)
      bounds = bounds.joined(Block.of_cube(next))
      true
    })

    if not fits_somehow(bounds.size(), limits.printer) { oversize = bounds }
  })

  oversize
}

pub fn divide(model: Model, limits: Limits) -> Division {
  if oversize_marked_area(model, limits) is some(bounds) { fail NoPlan.marked_area(bounds) }
  first_division(Part.new(model.shape()), limits)
}
