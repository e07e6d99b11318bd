// Which side of a face gets its pegs.
import server/scenarios { CommandResult, run_command, write_file }
import ../helpers { model_text }
import ../main { with_tool }

test "a face's pegs go on the only side that has room for two" with scenarios {
  plan = """
    Model:   250 cubes of 1 mm
    Printer: 8x8x4 mm
    Holes:   1 mm square and 1 mm deep, with walls of at least 1 mm
    Plan:    3 pieces, 2 joints, 4 pegs

    Piece  Place (mm)            Side up  To the right  Printed size  Pegs  Holes  Support
    1      x 0-7, y 0-3, z 0-5   back     right         7 x 5 x 3 mm  2     0      none
    2      x 0-8, y 2-5, z 0-5   front    right         8 x 5 x 3 mm  2     2      none
    3      x 7-10, y 0-5, z 0-5  left     top           5 x 5 x 3 mm  0     2      none

    1. Glue piece 2 to piece 1 from the back, at y = 2 mm: 2 pegs.
    2. Glue piece 3 to pieces 1-2 from the right, at x = 7 mm: 2 pegs.

    """
  with_tool(() => {
    write_file("block", model_text(10, 5, 5, _ => "#"))
    expect run_command("block --printer 8x8x4 --peg-width 1 --peg-length 1 --wall 1")
      == CommandResult { stdout: plan }
  })
}

test "between sides that both have room for two pegs, the support decides" with scenarios {
  plan = """
    Model:   459 cubes of 10 mm
    Printer: 80x80x80 mm
    Holes:   10 mm square and 10 mm deep, with walls of at least 10 mm
    Plan:    2 pieces, 1 joint, 2 pegs

    Piece  Place (mm)                Side up  To the right  Printed size     Pegs  Holes  Support
    1      x 0-70, y 0-70, z 0-60    bottom   right         70 x 70 x 60 mm  0     2      none
    2      x 0-70, y 0-70, z 50-110  bottom   right         70 x 70 x 60 mm  2     0      none

    1. Glue piece 2 to piece 1 from the top, at z = 60 mm: 2 pegs.

    """
  with_tool(() => {
    write_file("foot", model_text(7, 7, 11, point => {
      if point.z >= 2 or (2 <= point.x <= 4 and 2 <= point.y <= 4) { "#" } else { "." }
    }))

    expect run_command("foot --printer 80x80x80 --cube 10") == CommandResult { stdout: plan }
  })
}

// A plinth, a post and a thin tip, with a seam through the post.
fn mast_plan(options: Str) -> CommandResult {
  write_file("mast", model_text(12, 12, 23, point => {
    margin = if point.z == 0 { 0 } else if point.z < 14 { 3 } else { 5 }
    if [point.x, point.y].all(at => margin <= at < 12 - margin) { "#" } else { "." }
  }))

  run_command("mast --cube 10 --seam z=120 {options}")
}

test "pegs don't go on a piece that they'd make too tall to stand, whatever --up says"
    with scenarios {
  plan = """
    Model:   648 cubes of 10 mm
    Printer: 130x120x120 mm
    Holes:   10 mm square and 10 mm deep, with walls of at least 10 mm
    Plan:    2 pieces, 1 joint, 2 pegs

    Piece  Place (mm)                   Side up  To the right  Printed size        Pegs  Holes  Support
    1      x 0-120, y 0-120, z 0-120    top      right         120 x 120 x 120 mm  0     2      none
    2      x 30-90, y 30-90, z 110-230  top      right         60 x 60 x 120 mm    2     0      26.00 cm3

    1. Glue piece 2 to piece 1 from the top, at z = 120 mm (your seam): 2 pegs.

    """
  turned = plan.replace(
    "top      right         120 x 120 x 120 mm  0     2      none",
    "right    bottom        120 x 120 x 120 mm  0     2      180.00 cm3",
  )
  with_tool(() => {
    expect mast_plan("--printer 130x120x120") == CommandResult { stdout: plan }
    expect mast_plan("--printer 130x120x120 --up 1=right") == CommandResult { stdout: turned }
  })
}

test "pegs go on that piece if it can still stand" with scenarios {
  plan = """
    Model:   648 cubes of 10 mm
    Printer: 130x120x130 mm
    Holes:   10 mm square and 10 mm deep, with walls of at least 10 mm
    Plan:    2 pieces, 1 joint, 2 pegs

    Piece  Place (mm)                   Side up  To the right  Printed size        Pegs  Holes  Support
    1      x 0-120, y 0-120, z 0-130    top      right         120 x 120 x 130 mm  2     0      none
    2      x 30-90, y 30-90, z 120-230  top      right         60 x 60 x 110 mm    0     2      none

    1. Glue piece 2 to piece 1 from the top, at z = 120 mm (your seam): 2 pegs.

    """
  with_tool(() => expect mast_plan("--printer 130x120x130") == CommandResult { stdout: plan })
}

test "pegs go on the side with less support, once the room that wasn't used is free"
    with scenarios {
  plan = """
    Model:   504 cubes of 10 mm
    Printer: 70x50x70 mm
    Holes:   10 mm square and 20 mm deep, with walls of at least 10 mm
    Plan:    4 pieces, 3 joints, 8 pegs

    Piece  Place (mm)                Side up  To the right  Printed size     Pegs  Holes  Support
    1      x 0-30, y 0-70, z 0-60    top      back          70 x 30 x 60 mm  2     2      none
    2      x 10-80, y 0-70, z 0-40   left     back          70 x 40 x 70 mm  2     2      none
    3      x 0-60, y 0-70, z 40-90   right    back          70 x 50 x 60 mm  2     2      none
    4      x 40-80, y 0-70, z 20-90  bottom   back          70 x 40 x 70 mm  2     2      none

    1. Glue piece 2 to piece 1 from the right, at x = 30 mm: 2 pegs.
    2. Glue piece 4 to piece 3 from the right, at x = 40 mm: 2 pegs.
    3. Glue pieces 3-4 to pieces 1-2 from the top, at z = 40 mm: 4 pegs.

    """
  with_tool(() => {
    write_file("block", model_text(8, 7, 9, _ => "#"))
    expect run_command("block --printer 70x50x70 --cube 10 --peg-length 20 --tries 0")
      == CommandResult { stdout: plan }
  })
}
