// The flat cuts that go through a ring in places that have no lump in common, as they may in a
// crown that goes up and down many times. cuts.stet quickly finds all of the others. These take a
// search, since a mesh of rings has more of them than could ever be listed.
import parallel
import ./cuts { Cut }
import ./halving { Halving }
import ./lumps { Groups, Link, Web }
import ./slices { Mass, Slices }
import ./space { Axis }

// How many ways to try on one plane, after the first through each link. A single ring only needs
// those: if the first doesn't work, there's no second.
pub const most_ways = 2000

// A plane's search stops once it has this many cuts to choose from.
const enough_cuts = 200

// A cut, as the lumps of its low half and the links around them.
data Way { lows: Set<Int>, links: List<Int> }

// The search of one plane.
data Ways { found: List<Way> = [], tried: Int = 0, is_complete: Bool = true }

// Finds each cut through the link whose low half has these `lumps`, and none of the `highs`.
fn Ways.grow(edit self, halving: Halving, link: Link, lumps: [Int], take highs: Set<Int>) {
  low = halving.low_half(link, lumps) else return
  if not halving.body(link.low, lump => not highs.has(lump)).has_all(low) { return }
  if halving.cut_around(low) is some(links) { @found.push(Way { lows: low, links }) }
  for next in low.keys().flat_map(lump => halving.linked(lump, _ => true)) {
    if low.has(next) or highs.has(next) { continue }
    if @tried == most_ways or @found.size == enough_cuts {
      @is_complete = false
      return
    }

    @tried += 1
    @grow(halving, link, low.keys() + [next], copy highs)
    highs.add(next)
  }
}

// Finds each cut just once, since a link is spared after its turn.
fn search(web: Web, unders: List<Set<Int>>) -> Ways {
  var ways = Ways {}, spared = Set<Int>()
  for index, link in web.links {
    if ways.found.size == enough_cuts { return Ways { ..ways, is_complete: false } }
    ways.grow(Halving { web, unders, spared }, link, [link.low], Set.of([link.high]))
    spared.add(index)
  }

  ways
}

// For each plane, the contacts that these cuts could have. They're neither marked nor a tip's.
fn inner_contacts(stack: Slices) -> List<Set<Int>> {
  var found = List<Set<Int>>()
  lumps.each_web(stack, (plane, web) => {
    var inner = Set<Int>()
    for link in web.links {
      if web.lumps[link.low].is_tip() or web.lumps[link.high].is_tip() { continue }
      inner.extend(
        link.contacts.filter(at => not stack.contacts_on(plane)[at].section.touches_mark)
      )
    }

    found.push(inner)
  })

  found
}

// For each lump, the next ones under it. Those further down are reached by way of these.
fn next_unders(web: Web, regions: Groups, stack: Slices) -> List<Set<Int>> {
  var unders = List.filled(web.lumps.size, Set<Int>())
  for link in web.links { unders[link.high].add(link.low) }
  for gap in stack.gaps {
    (under, over) = (regions.of_member[gap.under], regions.of_member[gap.over])
    if under != over { unders[over].add(under) }
  }

  unders
}

fn Way.cut(self, axis: Axis, plane: Int, web: Web) -> Cut {
  var halves: [Mass?; 2] = [none, none]
  for index, lump in web.lumps {
    edit half = halves[Int(not @lows.has(index))]
    half = half.map(mass => mass.joined(lump.mass)) else lump.mass
  }

  [some(low), some(high)] = halves else panic("a cut has two halves")
  Cut { axis, plane, contacts: web.contacts(@links), section: web.section(@links), low, high }
}

// `is_complete` is false if there may be more cuts. `steps` is roughly how many links were visited.
pub data Found { cuts: List<Cut> = [], is_complete: Bool = true, steps: Int = 0 }

// Returns the cuts along the slices' axis that spare the marks and slide. Some may be among those
// that `cuts.find` returns.
pub fn find(stack: Slices) -> Found {
  inner = inner_contacts(stack)
  on_planes = parallel.filled_by(inner.size, index => {
    if inner[index].size < 2 { return Found {} }
    plane = stack.first_plane + index
    regions = Groups(stack.regions, stack.parted_at(plane, contact => inner[index].has(contact)))
    web = Web.of_regions(regions, stack.contacts_on(plane))
    ways = search(web, next_unders(web, regions, stack))
    Found {
      cuts: ways.found.map(way => way.cut(stack.axis, plane, web)),
      is_complete: ways.is_complete,
      steps: (web.links.size + ways.tried) * web.links.size,
    }
  })

  Found {
    cuts: on_planes.flat_map(found => found.cuts),
    is_complete: on_planes.all(found => found.is_complete),
    steps: on_planes.sum(found => found.steps),
  }
}
