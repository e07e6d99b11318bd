// A shape as the lumps that it would fall into if all of a seam's plane were cut, and the links
// that join them across it.
import ./grid { Grid }
import ./model { Cell }
import ./slices { Section, Mass, Slices }
import ./space { Block, Point }

// All of the pairs of cubes that join two lumps, which can only be cut together. `is_asked` is
// whether the seam has any of them, and `mark` is one of their cubes that's marked.
pub data Link { low: Int, high: Int, section: Section, is_asked: Bool = false, mark: Point? = none }

// `links` are indexes. `unders` are the lumps that are lower down in one of this lump's columns of
// cubes, and `overs` are those that are higher up.
pub data Lump {
  mass: Mass,
  links: List<Int> = [],
  unders: Set<Int> = Set(),
  overs: Set<Int> = Set(),
}

// `of_region` has the lump that each of the slices' regions is in.
pub data Web { lumps: List<Lump> = [], of_region: List<Int> = [], links: List<Link> = [] }

// `is_parted` tells which of the plane's contacts to cut, by their indexes.
fn Web.add_lumps(edit self, stack: Slices, plane: Int, is_parted: fn(Int) -> Bool) {
  sets = stack.parted_at(plane, is_parted)

  // A set's root is its first region.
  for region, root in sets.labels(stack.regions.size) {
    mass = stack.regions[region]
    if root == region { @lumps.push(Lump { mass: Mass { ..mass, volume: 0 } }) }
    lump = if root == region { @lumps.size - 1 } else { @of_region[root] }
    @lumps[lump].mass = @lumps[lump].mass.joined(mass)
    @of_region.push(lump)
  }
}

fn Web.add_links(edit self, stack: Slices, plane: Int) {
  var found = Map<(Int, Int), Link>()
  for contact in stack.contacts_on(plane) {
    (low, high) = (@of_region[contact.low], @of_region[contact.high])
    if low == high { continue }
    section =
      found.get((low, high)).map(link => link.section.joined(contact.section)) else contact.section
    found[(low, high)] = Link { low, high, section }
  }

  @links = found.values()
  for index, link in @links {
    for lump in [link.low, link.high] { @lumps[lump].links.push(index) }
  }
}

// Notes what each column of cubes finds where it enters another lump.
fn Web.scan_columns(edit self, shape: Grid<Cell>, stack: Slices, asked: Block) {
  (along, _) = stack.axis.others()
  var passed = Map<Point, List<Int>>()
  link_between = Map.of_pairs(List.filled_by(@links.size, index => {
    ((@links[index].low, @links[index].high), index)
  }))

  stack.climb_columns(shape.bounds, (run, start, end, below_region) => {
    (previous, lump) = (below_region.map(each => @of_region[each]) else -1, @of_region[run.region])
    if previous == lump { return }
    run.stretch(along, start, end).each(cube => {
      edit unders = passed.get_or_insert(cube.placed(stack.axis, 0), [])
      for under in unders {
        @lumps[lump].unders.add(under)
        @lumps[under].overs.add(lump)
      }

      _ = unders.push_unique(lump)

      // Cubes of two lumps only touch across the plane.
      below = cube.moved(stack.axis.forward().opposite())
      if shape.at(below) == :empty { return }
      edit link = @links[link_between.get((previous, lump)) else panic("they have a contact")]
      link.is_asked = link.is_asked or asked.has(below)
      link.mark = link.mark else [below, cube].first_where(each => shape.at(each) == :marked)
    })
  })
}

// `asked` is where the seam's pairs have their low cubes, so it ends at the seam's plane.
pub fn Web.new(shape: Grid<Cell>, stack: Slices, asked: Block) -> Web {
  plane = asked.high.along(stack.axis)
  var web = Web {}
  web.add_lumps(stack, plane, _ => true)
  web.add_links(stack, plane)
  web.scan_columns(shape, stack, asked)
  web
}

// The web that's left if only these of the plane's contacts are cut. It's quick to make, but its
// links know of no seam or mark, and its lumps only know of the next ones under them.
pub fn Web.parted_at(stack: Slices, plane: Int, contacts: Set<Int>) -> Web {
  var web = Web {}
  web.add_lumps(stack, plane, contact => contacts.has(contact))
  web.add_links(stack, plane)
  for link in web.links { web.lumps[link.high].unders.add(link.low) }
  for gap in stack.gaps {
    (under, over) = (web.of_region[gap.under], web.of_region[gap.over])
    if under != over { web.lumps[over].unders.add(under) }
  }

  web
}
