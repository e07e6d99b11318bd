// The gaps that are shut inside a piece, where support or resin would be trapped.
import ./grid { Grid }
import ./space { Block, Direction, Point }

// `bounds` is the smallest block that holds them all.
pub data Hollows { count: Int, bounds: Block }

// Clears the unbroken row of gaps that `gap` is in, and returns it.
fn clear_row(edit gaps: Grid<Bool>, gap: Point) -> Block {
  var row = Block.of_cube(gap)
  gaps.set(gap, false)
  for side in [Direction.left, :right] {
    var next = gap.moved(side)
    while gaps.at(next) {
      gaps.set(next, false)
      row = row.extended(side, 1)
      next = next.moved(side)
    }
  }

  row
}

// Clears the gaps that are joined to `start`, and returns their bounds. A piece can be mostly air,
// so this goes by rows, which is about three times as quick as `grid.flood`.
fn clear_group(edit gaps: Grid<Bool>, start: Point) -> Block {
  var bounds = Block.of_cube(start), waiting = Deque<Block>()
  waiting.push_back(clear_row(edit gaps, start))
  while waiting.pop_front() is some(row) {
    bounds = bounds.joined(row)
    for side in [Direction.front, :back, :bottom, :top] {
      Block { low: row.low.moved(side), high: row.high.moved(side) }.each(next => {
        if gaps.at(next) { waiting.push_back(clear_row(edit gaps, next)) }
      })
    }
  }

  bounds
}

// Finds the sealed hollows of a piece whose cubes are all in `bounds`, if it has any.
pub fn sealed(bounds: Block, is_cube: fn(Point) -> Bool) -> Hollows? {
  var gaps = grid.blank(bounds, false), found: Hollows? = none
  bounds.each(point => gaps.set(point, not is_cube(point)))
  bounds.each(start => {
    if not gaps.at(start) { return }
    group = clear_group(edit gaps, start)

    // A group that reaches a side of the bounds is open to the outside.
    if not bounds.holds(group.grown(1)) { return }
    before = found else Hollows { count: 0, bounds: group }
    found = Hollows { count: before.count + 1, bounds: before.bounds.joined(group) }
  })

  found
}
