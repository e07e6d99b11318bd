// A shape as a stack of layers along one axis. Each layer is a few flat regions, and regions in
// neighboring layers have contacts. This graph is far smaller than the shape, and is all that's
// needed to tell what any cut along the axis would do.
import graph { UnionFind }
import ./grid { Grid }
import ./model { Cell }
import ./peg_site { Survey }
import ./setup { Limits }
import ./space { Axis, Block, Point }

// The bounds and the number of some cubes.
pub data Mass { bounds: Block, volume: Int }

pub fn Mass.joined(self, other: Mass) -> Mass {
  Mass { bounds: @bounds.joined(other.bounds), volume: @volume + other.volume }
}

// Where cubes rest on others across a plane. `cubes` are those on the low side. A peg that points
// forward stands on the low side, and one that points backward on the high side. `ledge` is the
// area around the section that has cubes on just one side of the plane, which makes a crease.
pub data Section {
  cubes: Mass,
  ledge: Int,
  touches_mark: Bool,
  takes_forward_peg: Bool,
  takes_backward_peg: Bool,
}

pub fn Section.joined(self, other: Section) -> Section {
  Section {
    cubes: @cubes.joined(other.cubes),
    ledge: @ledge + other.ledge,
    touches_mark: @touches_mark or other.touches_mark,
    takes_forward_peg: @takes_forward_peg or other.takes_forward_peg,
    takes_backward_peg: @takes_backward_peg or other.takes_backward_peg,
  }
}

// `low` and `high` are indexes of regions.
pub data Contact { low: Int, high: Int, section: Section }

// An unbroken line of cubes, from `start` up to `end` in its row.
pub data Run { first: Point, row: Int, start: Int, end: Int, has_mark: Bool, region: Int }

// Two regions that face each other across a gap, in some column of cubes along the axis.
pub data Gap { under: Int, over: Int }

// `contacts[i]` are those on the plane `first_plane + i`.
pub data Slices {
  axis: Axis,
  first_plane: Int,
  runs: List<Run>,
  regions: List<Mass>,
  contacts: List<List<Contact>>,
  gaps: List<Gap> = [],
}

// The cubes of a run from `start` up to `end`.
pub fn Run.stretch(self, along: Axis, start: Int, end: Int) -> Block {
  Block.of_cube(@first.placed(along, start)).extended(along.forward(), end - start - 1)
}

fn find_runs(shape: Grid<Cell>, axis: Axis, layer: Int) -> List<Run> {
  (along, across) = axis.others()
  (low, high) = (shape.bounds.low, shape.bounds.high)
  var runs = List<Run>()
  for row in low.along(across)..high.along(across) {
    row_start = low.placed(axis, layer).placed(across, row)
    var end = Int.min_value()
    shape.each_along(row_start, along, (position, cell) => {
      if cell == :empty { return }
      if position != end {
        first = row_start.placed(along, position)
        runs.push(Run { first, row, start: position, end: position, has_mark: false, region: 0 })
      }

      end = position + 1
      edit run = runs[runs.size - 1]
      run.end = end
      if cell == :marked { run.has_mark = true }
    })
  }

  runs
}

// Calls `meet` with the indexes of each two runs that overlap, where the second is `row_step` rows
// on from the first.
fn each_overlap(firsts: [Run], seconds: [Run], row_step: Int, meet: fn(Int, Int)) {
  var i = 0, j = 0
  while i < firsts.size and j < seconds.size {
    (a, b) = (firsts[i], seconds[j])
    if a.row + row_step == b.row and a.start < b.end and b.start < a.end { meet(i, j) }
    if (a.row + row_step, a.end) < (b.row, b.end) { i += 1 } else { j += 1 }
  }
}

// Adds a layer's regions, and gives each run the index of its own.
fn add_regions(edit regions: List<Mass>, edit runs: [Run], along: Axis) {
  var sets = UnionFind.new()
  each_overlap(runs, runs, 1, (i, j) => { _ = sets.union(i, j) })

  // A set's root is its first run.
  for index, root in sets.labels(runs.size) {
    run = runs[index]
    mass = Mass { bounds: run.stretch(along, run.start, run.end), volume: run.end - run.start }
    if root == index {
      runs[index].region = regions.size
      regions.push(mass)
    } else {
      region = runs[root].region
      runs[index].region = region
      regions[region] = regions[region].joined(mass)
    }
  }
}

// Whether a peg's square can have its corner on this line of the low side's cubes.
fn takes_peg(shape: Grid<Cell>, line: Block, edit survey: Survey, limits: Limits) -> Bool {
  direction = survey.direction
  (along, _) = direction.axis.others()
  first = if direction.is_positive { line.low } else { line.low.moved(direction.opposite()) }
  for offset in 0..=line.size().along(along) - peg_site.side(limits) {
    hole = survey.hole_at(
      first.moved(along.forward(), offset),
      point => shape.at(point) == :plain,
      point => shape.at(point) == :plain,
    )
    if hole is not none { return true }
  }

  false
}

fn find_contacts(
  shape: Grid<Cell>,
  axis: Axis,
  plane: Int,
  regions: [Mass],
  lows: [Run],
  highs: [Run],
  limits: Limits,
) -> List<Contact> {
  (along, _) = axis.others()
  forward = axis.forward()
  var sections = Map<(Int, Int), Section>()
  var forwards = Survey(shape.bounds.layer(axis, plane - 1), forward, limits)
  var backwards = Survey(shape.bounds.layer(axis, plane), forward.opposite(), limits)
  each_overlap(lows, highs, 0, (i, j) => {
    (low, high) = (lows[i], highs[j])
    line = low.stretch(along, max(low.start, high.start), min(low.end, high.end))
    cubes = Mass { bounds: line, volume: line.volume() }
    edit section = sections.get_or_insert((low.region, high.region), Section {
      cubes: Mass { ..cubes, volume: 0 },
      ledge: regions[low.region].volume + regions[high.region].volume,
      touches_mark: false,
      takes_forward_peg: false,
      takes_backward_peg: false,
    })

    section.cubes = section.cubes.joined(cubes)
    section.ledge -= 2 * cubes.volume
    if (low.has_mark or high.has_mark) and not section.touches_mark {
      section.touches_mark = not line.extended(forward, 1).all(point => shape.at(point) == :plain)
    }

    // No cut will be made through a mark, so its pegs don't matter.
    if section.touches_mark { return }
    section.takes_forward_peg =
      section.takes_forward_peg or takes_peg(shape, line, edit forwards, limits)
    section.takes_backward_peg =
      section.takes_backward_peg or takes_peg(shape, line, edit backwards, limits)
  })

  sections.map((ends, section) => Contact { low: ends.0, high: ends.1, section })
}

// Goes up every column of the shape's cubes. It visits each stretch of a run that has one region
// next under it, with or without a gap between them, or that has nothing under it.
pub fn Slices.climb_columns(
  self,
  bounds: Block,
  visit: fn(run: Run, start: Int, end: Int, under: Int?),
) {
  (along, across) = @axis.others()
  (low, size) = (bounds.low, bounds.size())
  var latest = List.filled(size.along(along) * size.along(across), -1)
  for run in @runs {
    row_start = (run.row - low.along(across)) * size.along(along) - low.along(along)
    var start = run.start, previous = latest[row_start + run.start]
    for offset, edit under in latest[row_start + run.start..row_start + run.end] {
      if under != previous {
        visit(run, start, run.start + offset, Size.of(previous))
        (start, previous) = (run.start + offset, under)
      }

      under = run.region
    }

    visit(run, start, run.end, Size.of(previous))
  }
}

fn find_gaps(stack: Slices, bounds: Block) -> List<Gap> {
  var gaps = Set<Gap>()
  stack.climb_columns(bounds, (run, _, _, below) => {
    under = below else return
    if stack.regions[under].bounds.high.along(stack.axis) < run.first.along(stack.axis) {
      gaps.add(Gap { under, over: run.region })
    }
  })

  gaps.keys()
}

pub fn slice(shape: Grid<Cell>, axis: Axis, limits: Limits) -> Slices {
  (along, _) = axis.others()
  first_layer = shape.bounds.low.along(axis)
  var slices = Slices { axis, first_plane: first_layer + 1, runs: [], regions: [], contacts: [] }
  var below = List<Run>()
  for layer in first_layer..shape.bounds.high.along(axis) {
    var runs = find_runs(shape, axis, layer)
    add_regions(edit slices.regions, edit runs, along)
    if layer > first_layer {
      slices.contacts.push(find_contacts(shape, axis, layer, slices.regions, below, runs, limits))
    }

    slices.runs.extend(runs)
    below = runs
  }

  slices.gaps = find_gaps(slices, shape.bounds)
  slices
}

pub fn Slices.contacts_on(self, plane: Int) -> [Contact] { @contacts[plane - @first_plane] }

// The sets of regions that stay joined if some of a plane's contacts are cut. `is_parted` tells
// which, by their indexes.
pub fn Slices.parted_at(self, plane: Int, is_parted: fn(Int) -> Bool) -> UnionFind {
  var sets = UnionFind.new()
  for index, contacts in @contacts {
    for at, contact in contacts {
      if @first_plane + index == plane and is_parted(at) { continue }
      _ = sets.union(contact.low, contact.high)
    }
  }

  sets
}

// Copies the shape's cubes into parts that have these bounds. `part_of` takes a region.
pub fn Slices.copy_parts(
  self,
  shape: Grid<Cell>,
  bounds: [Block],
  part_of: fn(Int) -> Int,
) -> List<Grid<Cell>> {
  (along, _) = @axis.others()
  var parts = bounds.map(block => grid.blank(block, Cell.empty))
  for run in @runs {
    edit part = parts[part_of(run.region)]
    run.stretch(along, run.start, run.end).each(point => {
      part.set(point, if run.has_mark { shape.at(point) } else { :plain })
    })
  }

  parts
}
