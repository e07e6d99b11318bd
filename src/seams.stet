// Cuts the model at the artist's seams, before the search makes any cut of its own.
import graph { UnionFind }
import ./candidates { PegRoom }
import ./grid { Grid }
import ./lumps { Groups }
import ./model { Cell }
import ./places { Seam }
import ./run_on { Obstacle }
import ./seam_web { SeamWeb }
import ./setup { Limits }
import ./slices { Section }
import ./space { Axis, Block }

// `bounds` holds both of the `halves`, which are the low one and the high one.
pub data SeamCut { axis: Axis, plane: Int, section: Section, bounds: Block, halves: List<Seamed> }

pub type Seamed = whole(Grid<Cell>) | cut(SeamCut)

pub data BlockedSeam { typed: Text, obstacle: Obstacle }

fn Seamed.bounds(self) -> Block {
  match self {
    :whole(cubes) => cubes.bounds
    :cut(cut) => cut.bounds
  }
}

pub fn SeamCut.possible_rooms(self) -> List<PegRoom> { candidates.possible_rooms(@section, @axis) }

fn Seamed.list_rooms_and_parts(self, edit choices: List<List<PegRoom>>, edit parts: List<Block>) {
  :cut(cut) = self else return parts.push(@bounds())
  choices.push(cut.possible_rooms())
  for half in cut.halves { half.list_rooms_and_parts(edit choices, edit parts) }
}

// The most promising room for the pegs of each cut that can have any.
pub fn Seamed.peg_rooms(self, limits: Limits) -> List<PegRoom> {
  var choices = List<List<PegRoom>>(), parts = List<Block>()
  @list_rooms_and_parts(edit choices, edit parts)
  candidates.choose_rooms(choices, parts, limits)
}

// Makes all of the cuts at once, and then puts the parts together again from the last cut back.
fn cut_part(shape: Grid<Cell>, seam: Seam, limits: Limits) -> Seamed {
  stack = slices.slice(shape, seam.axis, limits)
  (plane, crossed) = (seam.plane(), SeamWeb(shape, stack, seam.lows))
  cuts = run_on.find(crossed) catch obstacle { fail BlockedSeam { typed: seam.typed, obstacle } }
  parted = Set.of(crossed.web.contacts(cuts.flat_map(cut => cut)))
  regions = Groups(stack.regions, stack.parted_at(plane, contact => parted.has(contact)))
  loose = stack.copy_parts(shape, regions.masses.map(mass => mass.bounds), region => {
    regions.of_member[region]
  })

  // Each part is kept under the root of the loose ones that are in it.
  var parts = Map<Int, Seamed>(), sets = UnionFind.new()
  for index, cubes in take loose { parts[index] = :whole(cubes) }
  for cut in reverse cuts {
    contact = stack.contacts_on(plane)[crossed.web.links[cut[0]].contacts[0]]
    (low, high) = (regions.of_member[contact.low], regions.of_member[contact.high])
    halves =
      [low, high].map(part => parts.swap_remove(sets.find(part)) else panic("a cut has two halves"))
    _ = sets.union(low, high)
    (section, bounds) = (crossed.web.section(cut), halves[0].bounds().joined(halves[1].bounds()))
    parts[sets.find(low)] = :cut(SeamCut { axis: seam.axis, plane, section, bounds, halves })
  }

  parts.swap_remove(sets.find(0)) else panic("the parts end as one")
}

fn Seamed.add(edit self, seam: Seam, limits: Limits) {
  match edit self {
    :whole(cubes) => if seam.has_pair_in(cubes) { self = cut_part(cubes, seam, limits) }
    :cut(cut) => for edit half in cut.halves { half.add(seam, limits) }
  }
}

// Each seam has its turn in every part before the next, so a failure names the first that's stuck.
pub fn cut(take shape: Grid<Cell>, seams: [Seam], limits: Limits) -> Seamed {
  var seamed = Seamed.whole(shape)
  for seam in seams { seamed.add(seam, limits) }
  seamed
}
