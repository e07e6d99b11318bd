// The warnings about sealed hollows.
import server/scenarios { CommandResult, read_file, run_command, write_file }
import ../helpers { hollow_box, model_text }
import ../main { with_tool }

test "the plan warns of a sealed hollow, and still counts the support in it" with scenarios {
  plan = """
    Model:   98 cubes of 10 mm
    Printer: 50x50x50 mm
    Holes:   10 mm square and 10 mm deep, with walls of at least 10 mm
    Plan:    1 piece, 0 joints, 0 pegs

    Piece  Place (mm)              Side up  To the right  Printed size     Pegs  Holes  Support
    1      x 0-50, y 0-50, z 0-50  top      right         50 x 50 x 50 mm  0     0      3.00 cm3

    The model fits the printer whole, so there's nothing to glue.

    Piece 1 has 1 sealed hollow, within x 10-40, y 10-40, z 10-40 mm: support or resin can't be taken out.

    """
  with_tool(() => {
    write_file("box", hollow_box(5, 5, 5))

    expect run_command("box --printer 50x50x50 --cube 10 --out o") == CommandResult { stdout: plan }
    expect read_file("o/plan.txt") == plan
  })
}

test "a piece's sealed hollows share one line, even if they need no support" with scenarios {
  plan = """
    Model:   79 cubes of 2.5 mm
    Printer: 20x20x20 mm
    Holes:   5 mm square and 7.5 mm deep, with walls of at least 2.5 mm
    Plan:    1 piece, 0 joints, 0 pegs

    Piece  Place (mm)                 Side up  To the right  Printed size        Pegs  Holes  Support
    1      x 0-17.5, y 0-10, z 0-7.5  top      right         17.5 x 10 x 7.5 mm  0     0      none

    The model fits the printer whole, so there's nothing to glue.

    Piece 1 has 2 sealed hollows, within x 2.5-7.5, y 2.5-7.5, z 2.5-5 mm: support or resin can't be taken out.

    """
  gaps = [(0, 0, 1), (1, 1, 1), (2, 2, 1), (5, 1, 1), (5, 1, 2)]
  with_tool(() => {
    write_file("pockets", model_text(7, 4, 3, point => {
      if gaps.has((point.x, point.y, point.z)) { "." } else { "#" }
    }))

    expect run_command("pockets --printer 20x20x20 --cube 2.5") == CommandResult { stdout: plan }
  })
}

// A post that's 3 by 3 and 12 tall, with a gap in the middle of these layers.
fn tube(hollow_layers: [Int]) -> Text {
  model_text(3, 3, 12, point => {
    if point.x == 1 and point.y == 1 and hollow_layers.has(point.z) { "." } else { "#" }
  })
}

test "a hollow that a cut opens gets no warning" with scenarios {
  plan = """
    Model:   99 cubes of 1 mm
    Printer: 7x7x7 mm
    Holes:   4 mm square and 6 mm deep, with walls of at least 2 mm
    Plan:    2 pieces, 1 joint, 0 pegs

    Piece  Place (mm)            Side up  To the right  Printed size  Pegs  Holes  Support
    1      x 0-3, y 0-3, z 0-6   right    bottom        6 x 3 x 3 mm  0     0      none
    2      x 0-3, y 0-3, z 6-12  right    bottom        6 x 3 x 3 mm  0     0      none

    1. Glue piece 2 to piece 1 from the top, at z = 6 mm: no room for a peg, so line it up by eye.

    Piece 2 has 1 sealed hollow, within x 1-2, y 1-2, z 9-11 mm: support or resin can't be taken out.

    """
  with_tool(() => {
    write_file("tube", tube([1, 2, 3, 4, 5, 6, 7, 9, 10]))
    expect run_command("tube --printer 7x7x7") == CommandResult { stdout: plan }
  })
}

test "each piece that has sealed hollows gets its line, in order" with scenarios {
  ending = """
    by eye.

    Piece 1 has 2 sealed hollows, within x 1-2, y 1-2, z 1-4 mm: support or resin can't be taken out.
    Piece 2 has 1 sealed hollow, within x 1-2, y 1-2, z 10-11 mm: support or resin can't be taken out.

    """
  with_tool(() => {
    write_file("tube", tube([1, 3, 10]))
    expect run_command("tube --printer 7x7x7").stdout.ends_with(ending)
  })
}
