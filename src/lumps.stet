// The lumps that a shape would fall into if a plane were cut, and the links that join them across
// it. Every kind of cut is chosen as some of these links.
import graph { UnionFind }
import ./slices { Contact, Mass, Section, Slices }

// Some masses that have been put in groups. `of_member` has the group of each, and `masses` has
// each group's total. The groups are in the order of their first members.
pub data Groups { masses: List<Mass> = [], of_member: List<Int> = [] }

pub fn Groups.new(members: [Mass], sets: UnionFind) -> Groups {
  var groups = Groups {}

  // A set's root is its first member.
  for member, root in sets.labels(members.size) {
    if root == member {
      groups.of_member.push(groups.masses.size)
      groups.masses.push(members[member])
    } else {
      group = groups.of_member[root]
      groups.of_member.push(group)
      groups.masses[group] = groups.masses[group].joined(members[member])
    }
  }

  groups
}

// All of the contacts between two lumps, which can only be cut together. `contacts` are indexes
// into the plane's.
pub data Link { low: Int, high: Int, section: Section, contacts: List<Int> }

pub fn Link.other_end(self, lump: Int) -> Int {
  if lump == @low { @high } else { @low }
}

// `links` are indexes.
pub data Lump { mass: Mass, links: List<Int> = [] }

// Whether the lump has only one neighbor.
pub fn Lump.is_tip(self) -> Bool { @links.size == 1 }

pub data Web { lumps: List<Lump>, links: List<Link> }

// `ends` gives the low lump and the high lump of one of the plane's contacts, by its index.
fn Web.new(masses: [Mass], contacts: [Contact], ends: fn(Int) -> (Int, Int)) -> Web {
  var web = Web { lumps: masses.map(mass => Lump { mass }), links: [] }
  var link_between = Map<(Int, Int), Int>()
  for index, contact in contacts {
    (low, high) = ends(index)
    if low == high { continue }
    at = link_between.get_or_insert((low, high), web.links.size)
    if at == web.links.size {
      web.links.push(Link { low, high, section: contact.section, contacts: [index] })
      for lump in [low, high] { web.lumps[lump].links.push(at) }
    } else {
      edit link = web.links[at]
      link.section = link.section.joined(contact.section)
      link.contacts.push(index)
    }
  }

  web
}

// The web whose lumps are these groups of regions, on the plane that has these contacts.
pub fn Web.of_regions(regions: Groups, contacts: [Contact]) -> Web {
  Web(regions.masses, contacts, index => {
    (regions.of_member[contacts[index].low], regions.of_member[contacts[index].high])
  })
}

// Regions, as they're joined into lumps one plane after another. A lump's mass is kept at its root.
type Sweep { sets: UnionFind, masses: List<Mass> }

// The lumps on one side of a plane, and the one that each of its contacts is on.
data Side { masses: List<Mass> = [], of_contact: List<Int> = [] }

// Returns the side that the sweep has come from, where `behind` gives each contact's region. Then
// it joins the regions across the plane.
fn Sweep.cross(edit self, contacts: [Contact], behind: fn(Contact) -> Int) -> Side {
  var side = Side {}, of_root = Map<Int, Int>()
  for contact in contacts {
    root = @sets.find(behind(contact))
    lump = of_root.get_or_insert(root, side.masses.size)
    if lump == side.masses.size { side.masses.push(@masses[root]) }
    side.of_contact.push(lump)
  }

  for contact in contacts {
    (a, b) = (@sets.find(contact.low), @sets.find(contact.high))
    if @sets.union(a, b) { @masses[@sets.find(a)] = @masses[a].joined(@masses[b]) }
  }

  side
}

// Visits each plane, from low to high, with the web that's left if all of it is cut. One sweep from
// each end finds the lumps for them all.
pub fn each_web(stack: Slices, visit: fn(plane: Int, web: Web)) {
  var downward = Sweep { sets: UnionFind.new(), masses: stack.regions }, highs = List<Side>()
  for contacts in reverse stack.contacts { highs.push(downward.cross(contacts, each => each.high)) }
  highs.reverse()

  var upward = Sweep { sets: UnionFind.new(), masses: stack.regions }
  for index, contacts in stack.contacts {
    (low, high) = (upward.cross(contacts, each => each.low), highs[index])
    web = Web(low.masses + high.masses, contacts, contact => {
      (low.of_contact[contact], low.masses.size + high.of_contact[contact])
    })

    visit(stack.first_plane + index, web)
  }
}

// What a cut through these links goes through.
pub fn Web.section(self, links: [Int]) -> Section {
  var section = @links[links[0]].section
  for link in links[1..] { section = section.joined(@links[link].section) }
  section
}

pub fn Web.contacts(self, links: [Int]) -> List<Int> {
  var contacts = List<Int>()
  for link in links { contacts.extend(@links[link].contacts) }
  contacts
}
