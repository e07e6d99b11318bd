// The plan in words.
import parallel
import unicode
import ./check { Approved }
import ./hollows
import ./plan { Joint, Plan }
import ./rings { most_ways }
import ./run_on { Obstacle }
import ./search { NoPlan, most_nibbles }
import ./setup { Setup }
import ./space { Axis, Block }

fn place(setup: Setup, bounds: Block) -> Text {
  Axis.all
    .map(
      axis => "{axis.name} {setup.span(bounds.low.along(axis))}-{setup.span(bounds.high.along(axis))}"
    )
    .join(", ")
}

fn summary(approved: Approved) -> Text {
  (plan, setup, limits) = (approved.plan, approved.setup, approved.setup.limits())
  """
    Model:   {approved.model.cube_count.with_noun("cube")} of {setup.span(1)} mm
    Printer: {setup.printer} mm
    Holes:   {setup.span(limits.peg_width)} mm square and {setup.span(limits.peg_length)} mm deep, with walls of at least {setup.span(limits.wall)} mm
    Plan:    {plan.pieces.size.with_noun("piece")}, {plan.joints.size.with_noun("joint")}, {plan.pegs().size.with_noun("peg")}

    """
}

fn piece_table(plan: Plan, setup: Setup) -> Text {
  var peg_counts = List.filled(plan.pieces.size, 0), hole_counts = List.filled(plan.pieces.size, 0)
  for peg in plan.pegs() {
    peg_counts[peg.from] += 1
    hole_counts[peg.into] += 1
  }

  var rows: List<List<Text>> = [
    ["Piece", "Place (mm)", "Side up", "To the right", "Printed size", "Pegs", "Holes", "Support"],
  ]
  for index, piece in plan.pieces {
    way = piece.pose.orientation
    support = piece.pose.support
    rows.push([
      "{index + 1}",
      place(setup, piece.bounds),
      way.up.name,
      way.right.name,
      setup.size_text(way.turned_size(piece.bounds.size())),
      "{peg_counts[index]}",
      "{hole_counts[index]}",
      if support == 0 { "none" } else { "{setup.volume(support)} cm3" },
    ])
  }

  unicode.format_table(rows, [])
}

fn part_name(first: Int, end: Int) -> Text {
  if end == first + 1 { "piece {end}" } else { "pieces {first + 1}-{end}" }
}

fn gluing_step(joint: Joint, setup: Setup) -> Text {
  (high, low) = (part_name(joint.middle, joint.end), part_name(joint.first, joint.middle))
  pegs = if joint.pegs.is_empty() {
    "no room for a peg, so line it up by eye"
  } else {
    joint.pegs.size.with_noun("peg")
  }

  whose = if joint.is_seam { " (your seam)" } else { "" }
  "Glue {high} to {low} from the {joint.axis.forward().name}, at {joint.axis.name} = {setup.span(joint.plane)} mm{whose}: {pegs}."
}

// A line for each piece that has sealed hollows.
fn hollow_warnings(plan: Plan, setup: Setup) -> Text {
  found = parallel.filled_by(plan.pieces.size, index => {
    hollows.sealed(plan.pieces[index].bounds, point => plan.owner(point) == index)
  })

  var out = ""
  for index, each in found {
    sealed = each else continue
    out.add(
      "Piece {index + 1} has {sealed.count.with_noun("sealed hollow")}, within {place(setup, sealed.bounds)} mm: support or resin can't be taken out.\n"
    )
  }

  out
}

pub fn text(approved: Approved) -> Text {
  (plan, setup) = (approved.plan, approved.setup)
  var out = "{summary(approved)}\n{piece_table(plan, setup)}\n"
  if plan.joints.is_empty() {
    out.add("The model fits the printer whole, so there's nothing to glue.\n")
  }

  for index, joint in plan.joints { out.add("{index + 1}. {gluing_step(joint, setup)}\n") }
  warnings = hollow_warnings(plan, setup)
  if not warnings.is_empty() { out.add("\n{warnings}") }
  out
}

fn obstacle_text(obstacle: Obstacle, setup: Setup) -> Text {
  match obstacle {
    :mark(cube) => "it would touch the mark at {place(setup, Block.of_cube(cube))} mm"
    :no_slide => "its parts wouldn't slide together"
  }
}

pub fn refusal(reason: NoPlan, setup: Setup) -> Text {
  match reason {
    :marked_area(bounds) => "a marked area needs a piece of {setup.size_text(bounds.size())}, which doesn't fit the printer. It's at {place(setup, bounds)} mm"
    :uncuttable(bounds) => "found no flat cut that spares the marks and can be glued, in a part of {setup.size_text(bounds.size())}. It's at {place(setup, bounds)} mm"
    :gave_up(bounds) => "gave up on a part of {setup.size_text(bounds.size())}, after {most_nibbles} small cuts that didn't divide it. It's at {place(setup, bounds)} mm"
    :too_many_ways(bounds) => "gave up on a part of {setup.size_text(bounds.size())}, after trying {most_ways.with_commas()} ways to cut through its rings on one plane. It's at {place(setup, bounds)} mm"
    :blocked_seam(seam) => "can't cut the seam {seam.typed}: {obstacle_text(seam.obstacle, setup)}"
  }
}
