// The flat cuts that would divide a connected shape into two connected halves.
//
// A cut doesn't have to go through everything on its plane. It can take off one arm and leave the
// marked face beside it alone. So a cut is some of the contacts on a plane.
import graph { UnionFind }
import ./grid { Grid }
import ./model { Cell }
import ./slices { Contact, Section, Mass, Slices }
import ./space { Axis }

// `contacts` are indexes into the plane's contacts.
pub data Cut {
  axis: Axis,
  plane: Int,
  contacts: List<Int>,
  section: Section,
  low: Mass,
  high: Mass,
}

// Cubes that stay joined when a whole plane is cut. `id` is the index of one of its regions.
data Lump { id: Int, mass: Mass }

// Regions, as they're joined into lumps.
type Lumps { sets: UnionFind, masses: List<Mass> }

fn Lumps.of(edit self, region: Int) -> Lump {
  id = @sets.find(region)
  Lump { id, mass: @masses[id] }
}

fn Lumps.join(edit self, contacts: [Contact]) {
  for contact in contacts {
    (a, b) = (@of(contact.low), @of(contact.high))
    if @sets.union(a.id, b.id) { @masses[@sets.find(a.id)] = a.mass.joined(b.mass) }
  }
}

// For each contact of each plane, the lump on its low side.
fn low_lumps(stack: Slices) -> List<List<Lump>> {
  var lumps = Lumps { sets: UnionFind.new(), masses: stack.regions }
  stack.contacts.map(contacts => {
    found = contacts.map(contact => lumps.of(contact.low))
    lumps.join(contacts)
    found
  })
}

fn high_lumps(stack: Slices) -> List<List<Lump>> {
  var lumps = Lumps { sets: UnionFind.new(), masses: stack.regions }, found = List<List<Lump>>()
  for contacts in reverse stack.contacts {
    found.push(contacts.map(contact => lumps.of(contact.high)))
    lumps.join(contacts)
  }

  found.reverse()
  found
}

// The lumps on both sides of one plane. `ends` has the low lump and the high lump of each contact,
// and `edges` has the contacts of each lump.
data PlaneGraph { masses: List<Mass>, ends: List<(Int, Int)>, edges: List<List<Int>> }

fn plane_graph(lows: [Lump], highs: [Lump]) -> PlaneGraph {
  var plane = PlaneGraph { masses: [], ends: [], edges: [] }, indexes = Map<Int, Int>()
  for lump in lows + highs {
    if indexes.has(lump.id) { continue }
    indexes[lump.id] = plane.masses.size
    plane.masses.push(lump.mass)
    plane.edges.push([])
  }

  for contact in 0..lows.size {
    low = indexes.get(lows[contact].id) else panic("every lump has an index")
    high = indexes.get(highs[contact].id) else panic("every lump has an index")
    plane.ends.push((low, high))
    plane.edges[low].push(contact)
    plane.edges[high].push(contact)
  }

  plane
}

fn PlaneGraph.other_end(self, contact: Int, lump: Int) -> Int {
  (low, high) = @ends[contact]
  if low == lump { high } else { low }
}

// Whether the lump has only one neighbor.
fn PlaneGraph.is_tip(self, lump: Int) -> Bool {
  neighbor = @other_end(@edges[lump][0], lump)
  @edges[lump].all(contact => @other_end(contact, lump) == neighbor)
}

// What would fall off in one piece if a lump were taken away, and the contacts that hold it on.
data Branch { mass: Mass, contacts: List<Int> }

fn PlaneGraph.branches(self, hub: Int) -> List<Branch> {
  var sets = UnionFind.new()
  for (low, high) in @ends {
    if low != hub and high != hub { _ = sets.union(low, high) }
  }

  var found = Map<Int, Branch>()
  for lump, mass in @masses {
    if lump == hub { continue }
    edit branch = found.get_or_insert(sets.find(lump), Branch {
      mass: Mass { ..mass, volume: 0 },
      contacts: [],
    })

    branch.mass = branch.mass.joined(mass)
    branch.contacts.extend(@edges[lump].filter(contact => @other_end(contact, lump) == hub))
  }

  found.values()
}

// For each branch, the mass of the hub and all of the other branches.
fn remainders(hub: Mass, branches: [Branch]) -> List<Mass> {
  var found = List<Mass>(), before = hub, after = Mass { ..hub, volume: 0 }
  for branch in branches {
    found.push(before)
    before = before.joined(branch.mass)
  }

  for index, branch in reverse branches {
    found[index] = found[index].joined(after)
    after = after.joined(branch.mass)
  }

  found
}

// Each cut takes one branch off a lump, so both halves are connected, and each is on its own side
// of the section between them.
fn cuts_on_plane(axis: Axis, plane: Int, contacts: [Contact], lumps: PlaneGraph) -> List<Cut> {
  var cuts = List<Cut>()
  for hub, edges in lumps.edges {
    // A tip is found as a branch of its neighbor.
    if lumps.is_tip(hub) and not (hub == 0 and lumps.masses.size == 2) { continue }
    if edges.all(contact => contacts[contact].section.touches_mark) { continue }

    is_hub_low = lumps.ends[edges[0]].0 == hub
    branches = lumps.branches(hub)
    for index, rest in remainders(lumps.masses[hub], branches) {
      branch = branches[index]
      var section = contacts[branch.contacts[0]].section
      for contact in branch.contacts[1..] { section = section.joined(contacts[contact].section) }
      if section.touches_mark { continue }
      (low, high) = if is_hub_low { (rest, branch.mass) } else { (branch.mass, rest) }
      cuts.push(Cut { axis, plane, contacts: branch.contacts, section, low, high })
    }
  }

  cuts
}

// Returns the cuts along the slices' axis that touch no marked cube, and whose contacts all have a
// lump in common.
pub fn find(stack: Slices) -> List<Cut> {
  (lows, highs) = (low_lumps(stack), high_lumps(stack))
  var cuts = List<Cut>()
  for index, contacts in stack.contacts {
    lumps = plane_graph(lows[index], highs[index])
    cuts.append(cuts_on_plane(stack.axis, stack.first_plane + index, contacts, lumps))
  }

  cuts
}

// For each plane, the contacts that any other cut could have. They're neither marked nor a tip's.
pub fn inner_contacts(stack: Slices) -> List<Set<Int>> {
  (lows, highs) = (low_lumps(stack), high_lumps(stack))
  List.filled_by(stack.contacts.size, plane => {
    lumps = plane_graph(lows[plane], highs[plane])
    is_tip = List.filled_by(lumps.masses.size, lump => lumps.is_tip(lump))
    var inner = Set<Int>()
    for contact, (low, high) in lumps.ends {
      if stack.contacts[plane][contact].section.touches_mark { continue }
      if not is_tip[low] and not is_tip[high] { inner.add(contact) }
    }

    inner
  })
}

// Returns the low half and the high half, unless one would be in the way as the other slid on.
pub fn Cut.make(self, shape: Grid<Cell>, stack: Slices) -> (Grid<Cell>, Grid<Cell>)? {
  parted = Set.of(@contacts)
  var sets = stack.parted_at(@plane, contact => parted.has(contact))
  low_root = sets.find(stack.contacts_on(@plane)[@contacts[0]].low)

  // A knot has thousands of cuts that wouldn't slide, so that's settled before any cube is copied.
  for gap in stack.gaps {
    if sets.find(gap.over) == low_root and sets.find(gap.under) != low_root { return none }
  }

  var halves = stack.copy_parts(shape, [@low.bounds, @high.bounds], region => {
    Int(sets.find(region) != low_root)
  })

  (halves.remove(0), halves.remove(0))
}
