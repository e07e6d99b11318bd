// Cuts the model at the artist's seams, before the search makes any cut of its own.
import graph { UnionFind }
import ./candidates { PegRoom }
import ./grid { Grid }
import ./lumps { Web }
import ./model { Cell }
import ./places { Seam }
import ./run_on { Obstacle }
import ./setup { Limits }
import ./slices { Section, Slices }
import ./space { Axis, Block }

// `bounds` holds both of the `halves`, which are the low one and the high one.
pub data SeamCut { axis: Axis, plane: Int, section: Section, bounds: Block, halves: List<Seamed> }

pub type Seamed = whole(Grid<Cell>) | cut(SeamCut)

pub data BlockedSeam { typed: Text, obstacle: Obstacle }

fn Seamed.bounds(self) -> Block {
  match self {
    :whole(cubes) => cubes.bounds
    :cut(cut) => cut.bounds
  }
}

pub fn SeamCut.possible_rooms(self) -> List<PegRoom> { candidates.possible_rooms(@section, @axis) }

fn Seamed.list_rooms_and_parts(self, edit choices: List<List<PegRoom>>, edit parts: List<Block>) {
  :cut(cut) = self else return parts.push(@bounds())
  choices.push(cut.possible_rooms())
  for half in cut.halves { half.list_rooms_and_parts(edit choices, edit parts) }
}

// The most promising room for the pegs of each cut that can have any.
pub fn Seamed.peg_rooms(self, limits: Limits) -> List<PegRoom> {
  var choices = List<List<PegRoom>>(), parts = List<Block>()
  @list_rooms_and_parts(edit choices, edit parts)
  candidates.choose_rooms(choices, parts, limits)
}

// The cubes of each set of lumps, by its root.
fn gather(shape: Grid<Cell>, stack: Slices, web: Web, roots: [Int]) -> Map<Int, Seamed> {
  var bounds = Map<Int, Block>()
  for index, lump in web.lumps {
    edit block = bounds.get_or_insert(roots[index], lump.mass.bounds)
    block = block.joined(lump.mass.bounds)
  }

  order = Map.of_pairs(List.filled_by(bounds.size, index => (bounds.key_at(index), index)))
  parts = stack.copy_parts(shape, bounds.values(), region => {
    order.get(roots[web.of_region[region]]) else panic("every root has a part")
  })

  var found = Map<Int, Seamed>()
  for index, cubes in take parts { found[bounds.key_at(index)] = :whole(cubes) }
  found
}

// Makes all of the cuts at once, and then puts the parts together again from the last cut back.
fn cut_part(shape: Grid<Cell>, seam: Seam, limits: Limits) -> Seamed {
  stack = slices.slice(shape, seam.axis, limits)
  web = Web(shape, stack, seam.lows)
  cuts = run_on.find(web) catch obstacle { fail BlockedSeam { typed: seam.typed, obstacle } }
  parted = Set.of(cuts.flat_map(cut => cut))
  var sets = UnionFind.new()
  for index, link in web.links {
    if not parted.has(index) { _ = sets.union(link.low, link.high) }
  }

  var parts = gather(shape, stack, web, sets.labels(web.lumps.size))
  for cut in reverse cuts {
    link = web.links[cut[0]]
    var section = link.section
    for index in cut[1..] { section = section.joined(web.links[index].section) }
    halves = [link.low, link.high].map(lump => {
      parts.swap_remove(sets.find(lump)) else panic("a cut has two halves")
    })

    _ = sets.union(link.low, link.high)
    bounds = halves[0].bounds().joined(halves[1].bounds())
    parts[sets.find(link.low)] =
      :cut(SeamCut { axis: seam.axis, plane: seam.plane(), section, bounds, halves })
  }

  parts.swap_remove(sets.find(0)) else panic("the parts end as one")
}

fn Seamed.add(edit self, seam: Seam, limits: Limits) {
  match edit self {
    :whole(cubes) => if seam.has_pair_in(cubes) { self = cut_part(cubes, seam, limits) }
    :cut(cut) => for edit half in cut.halves { half.add(seam, limits) }
  }
}

// Each seam has its turn in every part before the next, so a failure names the first that's stuck.
pub fn cut(take shape: Grid<Cell>, seams: [Seam], limits: Limits) -> Seamed {
  var seamed = Seamed.whole(shape)
  for seam in seams { seamed.add(seam, limits) }
  seamed
}
