// The web on a seam's plane, with what the seam needs to know of its cubes.
import ./grid { Grid }
import ./lumps { Groups, Web }
import ./model { Cell }
import ./slices { Slices }
import ./space { Block, Point }

// Where the plane crosses a link. `is_asked` is whether the seam has any of its pairs of cubes, and
// `mark` is one of those cubes that's marked.
pub data Crossing { is_asked: Bool = false, mark: Point? = none }

// `crossings` has one for each link. `unders` has, for each lump, all those that are lower down in
// one of its columns of cubes, since the ones between may be cut away first.
pub data SeamWeb { web: Web, crossings: List<Crossing>, unders: List<Set<Int>> }

// `asked` is where the seam's pairs have their low cubes, so it ends at the seam's plane.
pub fn SeamWeb.new(shape: Grid<Cell>, stack: Slices, asked: Block) -> SeamWeb {
  (axis, plane) = (stack.axis, asked.high.along(stack.axis))
  (along, _) = axis.others()
  regions = Groups(stack.regions, stack.parted_at(plane, _ => true))
  web = Web.of_regions(regions, stack.contacts_on(plane))
  link_between = Map.of_pairs(List.filled_by(web.links.size, index => {
    ((web.links[index].low, web.links[index].high), index)
  }))

  var crossings = List.filled(web.links.size, Crossing {})
  var unders = List.filled(web.lumps.size, Set<Int>()), passed = Map<Point, List<Int>>()
  stack.climb_columns(shape.bounds, (run, start, end, under) => {
    (previous, lump) =
      (under.map(region => regions.of_member[region]), regions.of_member[run.region])
    if previous == lump { return }
    run.stretch(along, start, end).each(cube => {
      edit in_column = passed.get_or_insert(cube.placed(axis, 0), [])
      unders[lump].extend(in_column)
      _ = in_column.push_unique(lump)

      // Cubes of two lumps only touch across the plane.
      below = cube.moved(axis.forward().opposite())
      if shape.at(below) == :empty { return }
      low = previous else panic("a cube is under this one")
      edit crossing = crossings[link_between.get((low, lump)) else panic("they have a contact")]
      crossing.is_asked = crossing.is_asked or asked.has(below)
      crossing.mark =
        crossing.mark else [below, cube].first_where(each => shape.at(each) == :marked)
    })
  })

  SeamWeb { web, crossings, unders }
}
