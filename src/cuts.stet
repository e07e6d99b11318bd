// The flat cuts that would divide a connected shape into two connected halves.
//
// A cut doesn't have to go through everything on its plane. It can take off one arm and leave the
// marked face beside it alone. So a cut is some of the contacts on a plane.
import graph { UnionFind }
import ./grid { Grid }
import ./lumps { Groups, Web }
import ./model { Cell }
import ./slices { Section, Mass, Slices }
import ./space { Axis }

// `contacts` are indexes into the plane's contacts.
pub data Cut {
  axis: Axis,
  plane: Int,
  contacts: List<Int>,
  section: Section,
  low: Mass,
  high: Mass,
}

// What would fall off in one piece if a lump were taken away, and the links that hold it on.
data Branch { mass: Mass, links: List<Int> = [] }

fn branches_of(web: Web, hub: Int) -> List<Branch> {
  var sets = UnionFind.new()
  for link in web.links {
    if link.low != hub and link.high != hub { _ = sets.union(link.low, link.high) }
  }

  groups = Groups(web.lumps.map(lump => lump.mass), sets)
  var branches = groups.masses.map(mass => Branch { mass })
  for link in web.lumps[hub].links {
    branches[groups.of_member[web.links[link].other_end(hub)]].links.push(link)
  }

  _ = branches.remove(groups.of_member[hub])
  branches
}

// For each branch, the mass of the hub and all of the other branches.
fn remainders(hub: Mass, branches: [Branch]) -> List<Mass> {
  var found = List<Mass>(), before = hub, after = Mass { ..hub, volume: 0 }
  for branch in branches {
    found.push(before)
    before = before.joined(branch.mass)
  }

  for index, branch in reverse branches {
    found[index] = found[index].joined(after)
    after = after.joined(branch.mass)
  }

  found
}

// Each cut takes one branch off a lump, so both halves are connected, and each is on its own side
// of the section between them.
fn cuts_on_plane(axis: Axis, plane: Int, web: Web) -> List<Cut> {
  var cuts = List<Cut>()
  for hub, lump in web.lumps {
    // A tip is found as a branch of its neighbor.
    if lump.is_tip() and not (hub == 0 and web.lumps.size == 2) { continue }
    if lump.links.all(link => web.links[link].section.touches_mark) { continue }

    is_hub_low = web.links[lump.links[0]].low == hub
    branches = branches_of(web, hub)
    for index, rest in remainders(lump.mass, branches) {
      branch = branches[index]
      section = web.section(branch.links)
      if section.touches_mark { continue }
      (low, high) = if is_hub_low { (rest, branch.mass) } else { (branch.mass, rest) }
      cuts.push(Cut { axis, plane, contacts: web.contacts(branch.links), section, low, high })
    }
  }

  cuts
}

// Returns the cuts along the slices' axis that touch no marked cube, and whose contacts all have a
// lump in common.
pub fn find(stack: Slices) -> List<Cut> {
  var cuts = List<Cut>()
  lumps.each_web(stack, (plane, web) => cuts.append(cuts_on_plane(stack.axis, plane, web)))
  cuts
}

// Returns the low half and the high half, unless one would be in the way as the other slid on.
pub fn Cut.make(self, shape: Grid<Cell>, stack: Slices) -> (Grid<Cell>, Grid<Cell>)? {
  parted = Set.of(@contacts)
  var sets = stack.parted_at(@plane, contact => parted.has(contact))
  low_root = sets.find(stack.contacts_on(@plane)[@contacts[0]].low)

  // A knot has thousands of cuts that wouldn't slide, so that's settled before any cube is copied.
  for gap in stack.gaps {
    if sets.find(gap.over) == low_root and sets.find(gap.under) != low_root { return none }
  }

  var halves = stack.copy_parts(shape, [@low.bounds, @high.bounds], region => {
    Int(sets.find(region) != low_root)
  })

  (halves.remove(0), halves.remove(0))
}
