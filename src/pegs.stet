// Chooses each face's pegs, once all of the cuts are known.
//
// Support is judged in two ways. A quick guess needs no places for the pegs, so it says which side
// of a face to look at first. The exact count, in tally.stet, says whether pegs that a face already
// has are worth moving.
//
// 1. `first_turn` gives each face pegs on the first side that has room for any.
// 2. `look_again` looks for more pegs, or for new places on a side that the guess now likes better.
// 3. `flip` tries the same places on the other side, whatever the guess says. It catches the
//    guess's mistakes, but can't stand in for step 2, since those places may have no room there.
import ./orientation { fitting }
import ./peg_places
import ./setup { Limits }
import ./space { Block, Direction }
import ./tally { Tally }
import ./workbench { Draft, Face, Workbench }

// Roughly the least support that the piece would need with these bounds and pegs, if it would fit.
// Pegs that point down lift it off the bed.
fn guess_support(draft: Draft, bounds: Block, peg_directions: [Direction], limits: Limits) -> Int? {
  size = bounds.size()
  draft.poses
    .filter_map(pose => {
      up = pose.orientation.up
      _ = try fitting(up, size, limits.printer)
      lifted = if peg_directions.has(up.opposite()) {
        pose.footprint * limits.peg_length
      } else {
        0
      }

      sideways = peg_directions.count(direction => direction.axis != up.axis)
      pose.support + lifted + sideways * limits.peg_width * limits.peg_length * size.along(up.axis)
    })
    .min()
}

// The ways that a face's pegs could point with their carrier still in the printer, starting with
// the one that should add the least support. `room_of` is the space that a piece has to keep.
fn ranked_sides(bench: Workbench, face: Face, room_of: fn(Draft) -> Block) -> List<Direction> {
  (forward, limits) = (bench.joints[face.step].axis.forward(), bench.limits)
  [forward, forward.opposite()]
    .filter_map(side => {
      carrier = bench.draft_with(face, [], face.carrier(side))
      bounds = carrier.bounds().joined(room_of(carrier))
      pegged =
        bounds.joined(bounds.layer(side.axis, face.base(side)).extended(side, limits.peg_length))
      directions = Direction.all.filter(each => carrier.pegs.any(peg => peg.direction == each))
      before =
        guess_support(carrier, bounds, directions, limits) else panic("a draft fits the printer")
      after = try guess_support(carrier, pegged, directions + [side], limits)
      (after - before, side)
    })
    .sorted_by(((added, _)) => added)
    .map(((_, side)) => side)
}

// `was_favorite` is whether the face's places were found on the side that the guess liked better,
// with neither side ruled out by the printer. If not, it missed a side that it may want later.
data Choice { face: Face, was_favorite: Bool = false }

fn is_favorite(side: Direction, ranked: [Direction]) -> Bool { ranked == [side, side.opposite()] }

// The faces that are still waiting may need the room that the search kept for them. A face that
// finds only one peg doesn't look to its other side for two yet, as they could cost another face
// its only peg.
fn first_turn(edit bench: Workbench, take face: Face) -> Choice {
  sides = ranked_sides(bench, face, draft => draft.kept_room)
  for side in sides {
    found = peg_places.find(bench, face, side)
    if found.is_empty() { continue }
    bench.repeg(edit face, found)
    return Choice { face, was_favorite: is_favorite(side, sides) }
  }

  Choice { face }
}

// Takes the first side that has room for more pegs than the face has. On a side that it missed, as
// many will do, if they save support. Every face has had its turn by now, so no room is kept.
// Returns whether the pegs changed.
fn look_again(edit counted: Tally, edit choice: Choice) -> Bool {
  had = copy choice.face.pegs
  if had.size == 2 and choice.was_favorite { return false }
  sides = ranked_sides(counted.bench, choice.face, draft => draft.body)
  for side in sides {
    was_missed =
      side == sides[0] and not choice.was_favorite and had.any(peg => peg.direction != side)
    if had.size == 2 and not was_missed { continue }
    found = peg_places.find(counted.bench, choice.face, side)
    is_better = found.size > had.size
      or (was_missed and found.size == had.size and counted.would_save_support(choice.face, found))
    if not is_better { continue }
    counted.repeg(edit choice.face, found)
    choice.was_favorite = is_favorite(side, sides)
    return true
  }

  false
}

// Moves a face's pegs to its other side, at the same places, if there's room for them and it saves
// support. Returns whether they moved.
fn flip(edit counted: Tally, edit face: Face) -> Bool {
  pegs = peg_places.flipped(counted.bench, face) else return false
  if not counted.would_save_support(face, pegs) { return false }
  counted.repeg(edit face, pegs)
  true
}

pub fn add_pegs(take bench: Workbench) -> Workbench {
  var choices = List<Choice>()
  for face in take bench.faces() { choices.push(first_turn(edit bench, face)) }

  // Bare faces get the first chance at the room that was kept and not used.
  choices.sort_by(choice => choice.face.pegs.size)

  // Pegs that move leave room for others, and change what their pieces' other pegs cost. This ends,
  // since each change adds a peg or saves support.
  var counted = Tally(bench)
  loop {
    var has_changed = false
    for edit choice in choices {
      if look_again(edit counted, edit choice) { has_changed = true }
    }

    // A flip adds no peg, so it waits until it can't take the room that another face would use.
    if has_changed { continue }
    for edit choice in choices {
      if flip(edit counted, edit choice.face) { has_changed = true }
    }

    if not has_changed { return counted.into_bench() }
  }
}
