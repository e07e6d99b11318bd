// What follows for a piece's surface from the rules that its plan keeps.
part of surface

// The clearance can't thin a wall or dent the sculpture. It only moves a corner of a side that's
// hidden in the peg's own joint, against the wall of its hole.
pub proof fn clearance_is_hidden(approved: Approved, peg: Peg, side: Side, corner: Point) {
  require print_rules.carries(approved.plan, peg.from, peg),
    print_rules.is_within(corner, peg.block)
  require print_rules.is_open(side, approved.plan, peg.from), print_rules.is_on_side(corner, side)
  claim every beyond: Point {
    if print_rules.is_beyond(beyond, side) { approved.plan.owner(beyond) == peg.into }
  }

  (low, high) = (peg.block.low, peg.block.high)
  prove peg.block.has(low)
  hole = Point {
    x: min(corner.x, high.x - 1),
    y: min(corner.y, high.y - 1),
    z: min(corner.z, high.z - 1),
  }

  prove peg.block.has(hole)
  prove every beyond: Point {
    if print_rules.is_beyond(beyond, side) {
      rules.is_near(hole, beyond, 1) and approved.plan.owner(beyond) != peg.from
    }
  }
}

spec fn is_within_cubes(place: Point, cubes: Block, cube: Int) -> Bool {
  every axis: Axis {
    cubes.low.along(axis) * cube <= place.along(axis) <= cubes.high.along(axis) * cube
  }
}

proof fn peg_is_in_bounds(approved: Approved, index: Int, peg: Peg) {
  require 0 <= index < approved.plan.pieces.size, print_rules.carries(approved.plan, index, peg)
  claim print_rules.is_within(peg.block.low, approved.plan.pieces[index].bounds)
  claim print_rules.is_within(peg.block.high, approved.plan.pieces[index].bounds)

  high = peg.block.high
  last = Point { x: high.x - 1, y: high.y - 1, z: high.z - 1 }
  prove peg.block.has(peg.block.low) and peg.block.has(last)
  prove approved.plan.owner(peg.block.low) == index and approved.plan.owner(last) == index
}

proof fn corner_is_in_bounds(approved: Approved, index: Int, place: Point, corner: Point) {
  require 0 <= index < approved.plan.pieces.size
  require print_rules.is_within(corner, approved.plan.pieces[index].bounds)
  require print_rules.is_measured(place, corner, approved.plan, index, approved.setup)
  claim is_within_cubes(place, approved.plan.pieces[index].bounds, approved.setup.cube.units)

  prove every peg: Peg {
    if print_rules.carries(approved.plan, index, peg) and every axis: Axis {
      print_rules.is_on_peg(place.along(axis), corner, axis, peg, approved.setup)
    } {
      is_within_cubes(place, approved.plan.pieces[index].bounds, approved.setup.cube.units)
    }
  } by {
    peg_is_in_bounds(approved, index, peg)
  }
}

proof fn tile_is_in_bounds(approved: Approved, index: Int, tile: Tile) {
  require 0 <= index < approved.plan.pieces.size
  require print_rules.is_open(tile.side, approved.plan, index)
  require print_rules.is_true_tile(tile, approved.plan, index, approved.setup)
  claim every place in tile.corners {
    is_within_cubes(place, approved.plan.pieces[index].bounds, approved.setup.cube.units)
  }

  bounds = approved.plan.pieces[index].bounds
  prove every place: Point, corner: Point {
    if print_rules.is_on_side(corner, tile.side)
        and print_rules.is_measured(place, corner, approved.plan, index, approved.setup) {
      is_within_cubes(place, bounds, approved.setup.cube.units)
    }
  } by {
    corner_is_in_bounds(approved, index, place, corner)
  }
}

// Each corner is within the piece's bounds, and those fit.
proof fn fits_printer(approved: Approved, index: Int, tiles: [Tile], bounds: Block) {
  require 0 <= index < approved.plan.pieces.size
  require print_rules.is_whole_surface(tiles, approved.plan, index, approved.setup)
  require every side: Direction { print_rules.reaches(tiles, bounds, side) }
  claim rules.fits_turned(
    bounds,
    approved.plan.pieces[index].pose.orientation,
    approved.setup.printer.micrometers(),
  )

  (cubes, cube) = (approved.plan.pieces[index].bounds, approved.setup.cube.units)
  prove every tile in tiles {
    every place in tile.corners { is_within_cubes(place, cubes, cube) }
  } by {
    tile_is_in_bounds(approved, index, tile)
  }

  prove every axis: Axis { cubes.low.along(axis) * cube <= bounds.low.along(axis) } by {
    // One of those corners lies on each side of the surface's bounds.
    prove print_rules.reaches(tiles, bounds, axis.forward().opposite())
  }

  prove every axis: Axis { bounds.high.along(axis) <= cubes.high.along(axis) * cube } by {
    prove print_rules.reaches(tiles, bounds, axis.forward())
  }

  prove rules.fits_turned(
    cubes,
    approved.plan.pieces[index].pose.orientation,
    approved.setup.limits().printer,
  )
}
