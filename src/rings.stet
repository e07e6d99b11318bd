// The flat cuts that go through a ring in places that have no lump in common, as they may in a
// crown that goes up and down many times. cuts.stet quickly finds all of the others. These take a
// search, since a mesh of rings has more of them than could ever be listed.
import parallel
import ./cuts { Cut }
import ./lumps { Link, Web }
import ./run_on { Attempt }
import ./slices { Mass, Slices }

// How many ways to try on one plane, after the first through each link. A single ring only needs
// those: if the first doesn't work, there's no second.
pub const most_ways = 2000

// A plane's search stops once it has this many cuts to choose from.
const enough_cuts = 200

// The search of one plane. `lows` has the low half of each cut, as lumps.
data Ways { lows: List<Set<Int>> = [], tried: Int = 0, is_complete: Bool = true }

// Finds each cut through the link whose low half has these `lumps`, and none of the `highs`.
fn Ways.grow(edit self, attempt: Attempt, link: Link, lumps: [Int], take highs: Set<Int>) {
  low = attempt.low_half(link, lumps) else return
  if not attempt.body(link.low, lump => not highs.has(lump)).has_all(low) { return }
  if attempt.cut_around(low) is not none { @lows.push(low) }
  for next in low.keys().flat_map(lump => attempt.linked(lump, _ => true)) {
    if low.has(next) or highs.has(next) { continue }
    if @tried == most_ways or @lows.size == enough_cuts {
      @is_complete = false
      return
    }

    @tried += 1
    @grow(attempt, link, low.keys() + [next], copy highs)
    highs.add(next)
  }
}

// Finds each cut just once, since a link is spared after its turn.
fn search(web: Web) -> Ways {
  var ways = Ways {}, spared = Set<Int>()
  for index, link in web.links {
    if ways.lows.size == enough_cuts { return Ways { ..ways, is_complete: false } }
    ways.grow(Attempt { web, spared }, link, [link.low], Set.of([link.high]))
    spared.add(index)
  }

  ways
}

// The cut whose low half has these lumps.
fn cut_of(stack: Slices, plane: Int, web: Web, lows: Set<Int>) -> Cut {
  var halves: [Mass?; 2] = [none, none]
  for index, lump in web.lumps {
    edit half = halves[Int(not lows.has(index))]
    half = half.map(mass => mass.joined(lump.mass)) else lump.mass
  }

  [some(low), some(high)] = halves else panic("a cut has two halves")
  on_plane = stack.contacts_on(plane)
  contacts = List.filled_by(on_plane.size, index => index).filter(index => {
    lows.has(web.of_region[on_plane[index].low]) != lows.has(web.of_region[on_plane[index].high])
  })

  var section = on_plane[contacts[0]].section
  for index in contacts[1..] { section = section.joined(on_plane[index].section) }
  Cut { axis: stack.axis, plane, contacts, section, low, high }
}

// `is_complete` is false if there may be more cuts. `steps` is roughly how many links were visited.
pub data Found { cuts: List<Cut> = [], is_complete: Bool = true, steps: Int = 0 }

// Returns the cuts along the slices' axis that spare the marks and slide. Some may be among those
// that `cuts.find` returns.
pub fn find(stack: Slices) -> Found {
  inner = cuts.inner_contacts(stack)
  on_planes = parallel.filled_by(inner.size, index => {
    if inner[index].size < 2 { return Found {} }
    plane = stack.first_plane + index
    web = Web.parted_at(stack, plane, inner[index])
    ways = search(web)
    Found {
      cuts: ways.lows.map(lows => cut_of(stack, plane, web, lows)),
      is_complete: ways.is_complete,
      steps: (web.links.size + ways.tried) * web.links.size,
    }
  })

  Found {
    cuts: on_planes.flat_map(found => found.cuts),
    is_complete: on_planes.all(found => found.is_complete),
    steps: on_planes.sum(found => found.steps),
  }
}
