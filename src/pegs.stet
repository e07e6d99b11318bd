// Puts pegs on the joining faces, once all of the cuts are known.
import parallel
import ./orientation { Overhang, fitting }
import ./peg_places
import ./plan { Peg }
import ./setup { Limits }
import ./space { Block, Direction }
import ./workbench { Draft, Face, Workbench }

// Roughly the least support that the piece would need with these bounds and pegs, if it would fit.
// Pegs that point down lift it off the bed.
fn rough_support(draft: Draft, bounds: Block, peg_directions: [Direction], limits: Limits) -> Int? {
  size = bounds.size()
  draft.poses
    .filter_map(pose => {
      up = pose.orientation.up
      _ = try fitting(up, size, limits.printer)
      lifted = if peg_directions.has(up.opposite()) {
        pose.footprint * limits.peg_length
      } else {
        0
      }

      sideways = peg_directions.count(direction => direction.axis != up.axis)
      pose.support + lifted + sideways * limits.peg_width * limits.peg_length * size.along(up.axis)
    })
    .min()
}

// Exactly the least support that the piece needs, if it fits. Its kept room has to be released.
fn least_support(draft: Draft, limits: Limits) -> Int? {
  bounds = draft.bounds()
  List
    .filled_by(
      draft.poses.size,
      index => (draft.poses[index].orientation.up, draft.overhangs[index]),
    )
    .filter(((up, _)) => fitting(up, bounds.size(), limits.printer) is not none)
    .map(((up, overhang)) => overhang.support(bounds, up))
    .min()
}

fn is_settled(face: Face) -> Bool { face.has_best_side and face.pegs.size == 2 }

// Roughly how much more support the face's carrier would need if its pegs pointed this way. It's
// none if the carrier wouldn't fit the printer.
fn extra_support(bench: Workbench, face: Face, direction: Direction) -> Int? {
  draft = bench.draft_with(face, [], face.carrier(direction))
  layer = face.base(direction)
  bounds = draft.bounds()
  pegged =
    bounds.joined(bounds.layer(direction.axis, layer).extended(direction, bench.limits.peg_length))
  directions = Direction.all.filter(each => draft.pegs.any(peg => peg.direction == each))
  before =
    rough_support(draft, bounds, directions, bench.limits) else panic("a draft fits the printer")
  after = try rough_support(draft, pegged, directions + [direction], bench.limits)
  after - before
}

// What a piece needs in each of its poses, in the columns that run through the block.
fn overhangs_through(bench: Workbench, piece: Int, block: Block) -> List<Overhang> {
  reach = bench.drafts[piece].bounds().joined(block)
  parallel.map(bench.drafts[piece].poses, pose => {
    up = pose.orientation.up
    columns = block
      .joined(block.layer(up.axis, reach.last_layer(up)))
      .joined(block.layer(up.axis, reach.last_layer(up.opposite())))
    orientation.overhang(columns, up, point => bench.owners.at(point) == piece)
  })
}

// Gives a face these pegs in place of its own. A peg only changes the support in the columns that
// run through it or beside it, so just those are counted again.
fn repeg(edit bench: Workbench, edit face: Face, pegs: [Peg]) {
  (pieces, had) = ([face.low, face.high], replace(edit face.pegs, copy pegs))
  for turn, peg in had + pegs {
    near = peg.block.grown(1)
    before = pieces.map(piece => overhangs_through(bench, piece, near))
    if turn < had.size { bench.remove_peg(face.step, peg) } else { bench.add_peg(face.step, peg) }
    for side, piece in pieces {
      after = overhangs_through(bench, piece, near)
      for index, edit overhang in bench.drafts[piece].overhangs {
        overhang = overhang.plus(after[index]).minus(before[side][index])
      }
    }
  }
}

// The support that a face's two pieces need, if they fit.
fn support(bench: Workbench, face: Face) -> Int? {
  (try least_support(bench.drafts[face.low], bench.limits))
    + (try least_support(bench.drafts[face.high], bench.limits))
}

// Gives a face these pegs, if its pieces then fit and need less support. Returns whether it did.
fn repeg_if_cheaper(edit bench: Workbench, edit face: Face, pegs: [Peg]) -> Bool {
  (had, before) = (copy face.pegs, support(bench, face) else panic("a draft fits the printer"))
  if before == 0 { return false }
  counted = [face.low, face.high].map(piece => (piece, copy bench.drafts[piece].overhangs))
  repeg(edit bench, edit face, pegs)
  if support(bench, face) is some(after) and after < before { return true }

  // Most tries end here, and this is quicker than counting again.
  for peg in pegs { bench.remove_peg(face.step, peg) }
  for peg in had { bench.add_peg(face.step, peg) }
  for (piece, overhangs) in take counted { bench.drafts[piece].overhangs = overhangs }
  face.pegs = had
  false
}

// Tries the sides in order of support, and takes the first that has room for more pegs than the
// face has. If it had to pass over its best side, as many will do there, so long as that really
// saves support. Returns whether the pegs changed.
fn peg_face(edit bench: Workbench, edit face: Face) -> Bool {
  had = copy face.pegs
  forward = bench.joints[face.step].axis.forward()
  sides = [forward, forward.opposite()]
    .filter_map(direction => (try extra_support(bench, face, direction), direction))
    .sorted_by(side => side.0)
  for rank, (_, direction) in sides {
    was_passed_over =
      rank == 0 and not face.has_best_side and had.any(peg => peg.direction != direction)
    if had.size == 2 and not was_passed_over { continue }
    found = peg_places.find(bench, face, direction)
    if found.size > had.size { repeg(edit bench, edit face, found) }
    if was_passed_over and found.size == had.size {
      _ = repeg_if_cheaper(edit bench, edit face, found)
    }

    if face.pegs != had {
      face.has_best_side = rank == 0 and sides.size == 2
      return true
    }
  }

  false
}

// Moves a face's pegs to its other side, at the same places, if there's room for them and it saves
// support. Returns whether they moved.
fn swap_sides(edit bench: Workbench, edit face: Face) -> Bool {
  peg_places.flipped(bench, face) is some(pegs) and repeg_if_cheaper(edit bench, edit face, pegs)
}

// A face that gets one peg at its first turn only looks to its other side for two later, so that
// they can't cost another face its only peg.
pub fn add_pegs(edit bench: Workbench) {
  var bare = parallel.filled_by(
    bench.drafts.size,
    piece => overhangs_through(bench, piece, bench.drafts[piece].body),
  )
  for piece, overhangs in take bare { bench.drafts[piece].overhangs = overhangs }

  var faces = List<Face>()
  for step in 0..bench.joints.size { faces.append(bench.faces(step)) }
  for edit face in faces { _ = peg_face(edit bench, edit face) }

  // Every face has had its turn, so the room that was kept and not used is free for any of them.
  // Bare faces go first.
  for edit draft in bench.drafts { draft.room = draft.body }
  faces.sort_by(face => face.pegs.size)

  // Pegs that move leave room for others, and change what their pieces' other pegs cost. This ends,
  // since each change adds a peg or saves support. Swaps come last, for the same reason as above.
  loop {
    var has_changed = false
    for edit face in faces {
      if not is_settled(face) and peg_face(edit bench, edit face) { has_changed = true }
    }

    if has_changed { continue }
    for edit face in faces {
      if swap_sides(edit bench, edit face) { has_changed = true }
    }

    if not has_changed { return }
  }
}
