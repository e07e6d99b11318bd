// These tests run the real main on a simulated machine.
import server/scenarios {
  CommandResult, check_concurrent, read_file, read_file_bytes, run_command, write_file,
}
import ./helpers { arch, hollow_box, model_text, ring, studded_block }

fn with_tool(scene: fn()) {
  post = model_text(3, 3, 18, point => if point.z < 6 { "*" } else { "#" })
  files: List<(Str, [u8])> = [
    ("post", post),
    ("wire", "#\n\n#\n"),
    ("studded", "*###*###*\n#########\n##*###*##\n"),
    ("hook", "#####\n....#\n#####\n"),
    ("typo", "#o\n"),
  ]
  scenarios.run(main, autostart: false, files: files, scene)
}

const cut_post = "post --printer 6x6x20 --cube 2 --peg-width 2 --peg-length 3"

const post_plan = """
  Model:   162 cubes of 2 mm
  Printer: 6x6x20 mm
  Holes:   2 mm square and 4 mm deep, with walls of at least 2 mm
  Plan:    2 pieces, 1 joint, 1 peg

  Piece  Place (mm)             Side up  To the right  Printed size   Pegs  Holes  Support
  1      x 0-6, y 0-6, z 0-20   top      right         6 x 6 x 20 mm  1     0      none
  2      x 0-6, y 0-6, z 16-36  bottom   right         6 x 6 x 20 mm  0     1      none

  1. Glue piece 2 to piece 1 from the top, at z = 16 mm: 1 peg.

  """

fn refused(exit_code: u8, message: Str) -> CommandResult {
  CommandResult { exit_code, stderr: "sculpt-split: {message}\n" }
}

test "the plan is printed" with scenarios {
  with_tool(() => expect run_command(cut_post) == CommandResult { stdout: post_plan })
}

test "the defaults are those that README.md gives" with scenarios {
  with_tool(() => {
    expect run_command("wire --printer 9x9x9").stdout.starts_with("Model:   2 cubes of 1 mm\n")
    expect run_command("wire --printer 9x9x9 --cube 0.001 --clearance 0").stdout
      .contains("4 mm square and 6 mm deep, with walls of at least 2 mm\n")
  })
}

test "--tries sets how hard it searches" with scenarios {
  with_tool(() => {
    expect run_command("hook --printer 3x2x1 --tries 0").stdout.contains("4 pieces")
    expect run_command("hook --printer 3x2x1").stdout.contains("3 pieces")
  })
}

test "a comment doesn't end a layer, in a file that was saved on Windows" with scenarios {
  plan = """
    Model:   11 cubes of 10 mm
    Printer: 30x20x10 mm
    Holes:   10 mm square and 10 mm deep, with walls of at least 10 mm
    Plan:    3 pieces, 2 joints, 0 pegs

    Piece  Place (mm)               Side up  To the right  Printed size     Pegs  Holes  Support
    1      x 0-30, y 0-10, z 0-10   top      right         30 x 10 x 10 mm  0     0      none
    2      x 0-30, y 20-30, z 0-10  top      right         30 x 10 x 10 mm  0     0      none
    3      x 30-50, y 0-30, z 0-10  top      back          30 x 20 x 10 mm  0     0      none

    1. Glue piece 3 to piece 2 from the right, at x = 30 mm: no room for a peg, so line it up by eye.
    2. Glue pieces 2-3 to piece 1 from the right, at x = 30 mm: no room for a peg, so line it up by eye.

    """
  with_tool(() => {
    write_file(
      "hook",
      "; A hook, saved on Windows.\r\n#####\r\n; This comment doesn't end the layer.\r\n....#\r\n#####\r\n",
    )
    expect run_command("hook --printer 30x20x10 --cube 10") == CommandResult { stdout: plan }
  })
}

test "the plan says if a joint has no peg, or there's no joint" with scenarios {
  with_tool(() => {
    expect run_command("wire --printer 1x1x1").stdout
      .ends_with("at z = 1 mm: no room for a peg, so line it up by eye.\n")
    expect run_command("wire --printer 2x1x1").stdout.ends_with("so there's nothing to glue.\n")
  })
}

test "a face's pegs go on the only side that has room for two" with scenarios {
  plan = """
    Model:   250 cubes of 1 mm
    Printer: 8x8x4 mm
    Holes:   1 mm square and 1 mm deep, with walls of at least 1 mm
    Plan:    3 pieces, 2 joints, 4 pegs

    Piece  Place (mm)            Side up  To the right  Printed size  Pegs  Holes  Support
    1      x 0-7, y 0-3, z 0-5   back     right         7 x 5 x 3 mm  2     0      none
    2      x 0-8, y 2-5, z 0-5   front    right         8 x 5 x 3 mm  2     2      none
    3      x 7-10, y 0-5, z 0-5  left     top           5 x 5 x 3 mm  0     2      none

    1. Glue piece 2 to piece 1 from the back, at y = 2 mm: 2 pegs.
    2. Glue piece 3 to pieces 1-2 from the right, at x = 7 mm: 2 pegs.

    """
  with_tool(() => {
    write_file("block", model_text(10, 5, 5, _ => "#"))
    expect run_command("block --printer 8x8x4 --peg-width 1 --peg-length 1 --wall 1")
      == CommandResult { stdout: plan }
  })
}

test "between sides that both have room for two pegs, the support decides" with scenarios {
  plan = """
    Model:   459 cubes of 10 mm
    Printer: 80x80x80 mm
    Holes:   10 mm square and 10 mm deep, with walls of at least 10 mm
    Plan:    2 pieces, 1 joint, 2 pegs

    Piece  Place (mm)                Side up  To the right  Printed size     Pegs  Holes  Support
    1      x 0-70, y 0-70, z 0-60    bottom   right         70 x 70 x 60 mm  0     2      none
    2      x 0-70, y 0-70, z 50-110  bottom   right         70 x 70 x 60 mm  2     0      none

    1. Glue piece 2 to piece 1 from the top, at z = 60 mm: 2 pegs.

    """
  with_tool(() => {
    write_file("foot", model_text(7, 7, 11, point => {
      if point.z >= 2 or (2 <= point.x <= 4 and 2 <= point.y <= 4) { "#" } else { "." }
    }))

    expect run_command("foot --printer 80x80x80 --cube 10") == CommandResult { stdout: plan }
  })
}

// A plinth, a post and a thin tip, with a seam through the post.
fn mast_plan(options: Str) -> CommandResult {
  write_file("mast", model_text(12, 12, 23, point => {
    margin = if point.z == 0 { 0 } else if point.z < 14 { 3 } else { 5 }
    if [point.x, point.y].all(at => margin <= at < 12 - margin) { "#" } else { "." }
  }))

  run_command("mast --cube 10 --seam z=120 {options}")
}

test "pegs don't go on a piece that they'd make too tall to stand, whatever --up says"
    with scenarios {
  plan = """
    Model:   648 cubes of 10 mm
    Printer: 130x120x120 mm
    Holes:   10 mm square and 10 mm deep, with walls of at least 10 mm
    Plan:    2 pieces, 1 joint, 2 pegs

    Piece  Place (mm)                   Side up  To the right  Printed size        Pegs  Holes  Support
    1      x 0-120, y 0-120, z 0-120    top      right         120 x 120 x 120 mm  0     2      none
    2      x 30-90, y 30-90, z 110-230  top      right         60 x 60 x 120 mm    2     0      26.00 cm3

    1. Glue piece 2 to piece 1 from the top, at z = 120 mm (your seam): 2 pegs.

    """
  turned = plan.replace(
    "top      right         120 x 120 x 120 mm  0     2      none",
    "right    bottom        120 x 120 x 120 mm  0     2      180.00 cm3",
  )
  with_tool(() => {
    expect mast_plan("--printer 130x120x120") == CommandResult { stdout: plan }
    expect mast_plan("--printer 130x120x120 --up 1=right") == CommandResult { stdout: turned }
  })
}

test "pegs go on that piece if it can still stand" with scenarios {
  plan = """
    Model:   648 cubes of 10 mm
    Printer: 130x120x130 mm
    Holes:   10 mm square and 10 mm deep, with walls of at least 10 mm
    Plan:    2 pieces, 1 joint, 2 pegs

    Piece  Place (mm)                   Side up  To the right  Printed size        Pegs  Holes  Support
    1      x 0-120, y 0-120, z 0-130    top      right         120 x 120 x 130 mm  2     0      none
    2      x 30-90, y 30-90, z 120-230  top      right         60 x 60 x 110 mm    0     2      none

    1. Glue piece 2 to piece 1 from the top, at z = 120 mm (your seam): 2 pegs.

    """
  with_tool(() => expect mast_plan("--printer 130x120x130") == CommandResult { stdout: plan })
}

test "pegs go on the side with less support, once the room that wasn't used is free"
    with scenarios {
  plan = """
    Model:   504 cubes of 10 mm
    Printer: 70x50x70 mm
    Holes:   10 mm square and 20 mm deep, with walls of at least 10 mm
    Plan:    4 pieces, 3 joints, 8 pegs

    Piece  Place (mm)                Side up  To the right  Printed size     Pegs  Holes  Support
    1      x 0-30, y 0-70, z 0-60    top      back          70 x 30 x 60 mm  2     2      none
    2      x 10-80, y 0-70, z 0-40   left     back          70 x 40 x 70 mm  2     2      none
    3      x 0-60, y 0-70, z 40-90   right    back          70 x 50 x 60 mm  2     2      none
    4      x 40-80, y 0-70, z 20-90  bottom   back          70 x 40 x 70 mm  2     2      none

    1. Glue piece 2 to piece 1 from the right, at x = 30 mm: 2 pegs.
    2. Glue piece 4 to piece 3 from the right, at x = 40 mm: 2 pegs.
    3. Glue pieces 3-4 to pieces 1-2 from the top, at z = 40 mm: 4 pegs.

    """
  with_tool(() => {
    write_file("block", model_text(8, 7, 9, _ => "#"))
    expect run_command("block --printer 70x50x70 --cube 10 --peg-length 20 --tries 0")
      == CommandResult { stdout: plan }
  })
}

test "the plan warns of a sealed hollow, and still counts the support in it" with scenarios {
  plan = """
    Model:   98 cubes of 10 mm
    Printer: 50x50x50 mm
    Holes:   10 mm square and 10 mm deep, with walls of at least 10 mm
    Plan:    1 piece, 0 joints, 0 pegs

    Piece  Place (mm)              Side up  To the right  Printed size     Pegs  Holes  Support
    1      x 0-50, y 0-50, z 0-50  top      right         50 x 50 x 50 mm  0     0      3.00 cm3

    The model fits the printer whole, so there's nothing to glue.

    Piece 1 has 1 sealed hollow, within x 10-40, y 10-40, z 10-40 mm: support or resin can't be taken out.

    """
  with_tool(() => {
    write_file("box", hollow_box(5, 5, 5))

    expect run_command("box --printer 50x50x50 --cube 10 --out o") == CommandResult { stdout: plan }
    expect read_file("o/plan.txt") == plan
  })
}

test "a piece's sealed hollows share one line, even if they need no support" with scenarios {
  plan = """
    Model:   79 cubes of 2.5 mm
    Printer: 20x20x20 mm
    Holes:   5 mm square and 7.5 mm deep, with walls of at least 2.5 mm
    Plan:    1 piece, 0 joints, 0 pegs

    Piece  Place (mm)                 Side up  To the right  Printed size        Pegs  Holes  Support
    1      x 0-17.5, y 0-10, z 0-7.5  top      right         17.5 x 10 x 7.5 mm  0     0      none

    The model fits the printer whole, so there's nothing to glue.

    Piece 1 has 2 sealed hollows, within x 2.5-7.5, y 2.5-7.5, z 2.5-5 mm: support or resin can't be taken out.

    """
  gaps = [(0, 0, 1), (1, 1, 1), (2, 2, 1), (5, 1, 1), (5, 1, 2)]
  with_tool(() => {
    write_file("pockets", model_text(7, 4, 3, point => {
      if gaps.has((point.x, point.y, point.z)) { "." } else { "#" }
    }))

    expect run_command("pockets --printer 20x20x20 --cube 2.5") == CommandResult { stdout: plan }
  })
}

// A post that's 3 by 3 and 12 tall, with a gap in the middle of these layers.
fn tube(hollow_layers: [Int]) -> Text {
  model_text(3, 3, 12, point => {
    if point.x == 1 and point.y == 1 and hollow_layers.has(point.z) { "." } else { "#" }
  })
}

test "a hollow that a cut opens gets no warning" with scenarios {
  plan = """
    Model:   99 cubes of 1 mm
    Printer: 7x7x7 mm
    Holes:   4 mm square and 6 mm deep, with walls of at least 2 mm
    Plan:    2 pieces, 1 joint, 0 pegs

    Piece  Place (mm)            Side up  To the right  Printed size  Pegs  Holes  Support
    1      x 0-3, y 0-3, z 0-6   right    bottom        6 x 3 x 3 mm  0     0      none
    2      x 0-3, y 0-3, z 6-12  right    bottom        6 x 3 x 3 mm  0     0      none

    1. Glue piece 2 to piece 1 from the top, at z = 6 mm: no room for a peg, so line it up by eye.

    Piece 2 has 1 sealed hollow, within x 1-2, y 1-2, z 9-11 mm: support or resin can't be taken out.

    """
  with_tool(() => {
    write_file("tube", tube([1, 2, 3, 4, 5, 6, 7, 9, 10]))
    expect run_command("tube --printer 7x7x7") == CommandResult { stdout: plan }
  })
}

test "each piece that has sealed hollows gets its line, in order" with scenarios {
  ending = """
    by eye.

    Piece 1 has 2 sealed hollows, within x 1-2, y 1-2, z 1-4 mm: support or resin can't be taken out.
    Piece 2 has 1 sealed hollow, within x 1-2, y 1-2, z 10-11 mm: support or resin can't be taken out.

    """
  with_tool(() => {
    write_file("tube", tube([1, 3, 10]))
    expect run_command("tube --printer 7x7x7").stdout.ends_with(ending)
  })
}

test "a model that can't be divided exits with 1, and says where the trouble is" with scenarios {
  with_tool(() => {
    expect run_command("post --printer 6x6x6") == refused(
      1,
      "a marked area needs a piece of 3 x 3 x 7 mm, which doesn't fit the printer. It's at x 0-3, y 0-3, z 0-7 mm",
    )
    expect run_command("studded --printer 3x3x3") == refused(
      1,
      "found no flat cut that spares the marks and can be glued, in a part of 9 x 3 x 1 mm. It's at x 0-9, y 0-3, z 0-1 mm",
    )
  })
}

test "a marked area that's too large is placed in millimeters" with scenarios {
  with_tool(() => {
    write_file("post", model_text(3, 3, 20, point => if 6 <= point.z < 15 { "*" } else { "#" }))
    expect run_command("post --printer 30x30x100 --cube 10") == refused(
      1,
      "a marked area needs a piece of 30 x 30 x 110 mm, which doesn't fit the printer. It's at x 0-30, y 0-30, z 50-160 mm",
    )
  })
}

test "a crown is cut through both of its plain uprights" with scenarios {
  plan = """
    Model:   18 cubes of 10 mm
    Printer: 30x40x20 mm
    Holes:   10 mm square and 10 mm deep, with walls of at least 10 mm
    Plan:    2 pieces, 1 joint, 0 pegs

    Piece  Place (mm)               Side up  To the right  Printed size     Pegs  Holes  Support
    1      x 10-40, y 0-40, z 0-20  top      right         30 x 40 x 20 mm  0     0      none
    2      x 0-30, y 0-40, z 0-20   bottom   right         30 x 40 x 20 mm  0     0      none

    1. Glue piece 2 to piece 1 from the top, at z = 10 mm: no room for a peg, so line it up by eye.

    """
  with_tool(() => {
    write_file("crown", "*.#*\n*..*\n*...\n.#**\n\n**#.\n...*\n*..*\n*#.*\n")
    expect run_command("crown --cube 10 --printer 30x40x20") == CommandResult { stdout: plan }
  })
}

test "a crown that lies on its side is cut too" with scenarios {
  plan = """
    Model:   18 cubes of 10 mm
    Printer: 20x40x30 mm
    Holes:   10 mm square and 10 mm deep, with walls of at least 10 mm
    Plan:    2 pieces, 1 joint, 0 pegs

    Piece  Place (mm)               Side up  To the right  Printed size     Pegs  Holes  Support
    1      x 0-20, y 0-40, z 10-40  bottom   right         20 x 40 x 30 mm  0     0      none
    2      x 0-20, y 0-40, z 0-30   top      right         20 x 40 x 30 mm  0     0      none

    1. Glue piece 2 to piece 1 from the right, at x = 10 mm: no room for a peg, so line it up by eye.

    """
  with_tool(() => {
    write_file("crown", "**\n*.\n**\n.*\n\n.*\n..\n..\n##\n\n##\n..\n..\n*.\n\n*.\n**\n.*\n**\n")
    expect run_command("crown --cube 10 --printer 20x40x30") == CommandResult { stdout: plan }
  })
}

test "a ring whose halves wouldn't slide together has no flat cut" with scenarios {
  with_tool(() => {
    write_file(
      "ring",
      "**..\n#...\n....\n....\n....\n*...\n*..#\n****\n\n.***\n#..*\n*..*\n*..*\n*..*\n*..*\n...#\n....\n",
    )
    expect run_command("ring --cube 10 --printer 20x40x70") == refused(
      1,
      "found no flat cut that spares the marks and can be glued, in a part of 40 x 80 x 20 mm. It's at x 0-40, y 0-80, z 0-20 mm",
    )
  })
}

// The lower half of `caged_mesh`: every other knot of the mesh, a floor that holds one knot on the
// left, and a hook that holds one on the right and reaches under the floor.
fn cage_symbol(x: Int, y: Int, z: Int, width: Int) -> Str {
  (left_y, right_y) = (width / 2 - 2, width / 2 + 2)
  if z == 4 and [(2, left_y), (width - 2, right_y)].has((x, y)) { return "#" }
  is_floor = z == 2 and 2 <= x <= width - 2 and 2 <= y <= width - 2
  is_hook =
    y == right_y and (x == width or (z == 4 and x == width - 1) or (z == 0 and x >= width - 2))
  if is_floor or is_hook or (x, y, z) == (2, left_y, 3) { return "*" }
  for knot_x in 4..width by 4 {
    for knot_y in 4..width by 4 {
      if z != 4 or (knot_x + knot_y) % 8 != 0 or (x != knot_x and y != knot_y) { continue }
      distance = (x - knot_x).abs() + (y - knot_y).abs()
      if distance <= 2 {
        return if distance == 2 { "#" } else { "*" }
      }
    }
  }

  "."
}

// A square mesh, whose upper half is its lower half turned over and around. A cut's low half would
// have to cross it from left to right, and its high half from front to back, so there's none.
// `knots` is a multiple of 4.
fn caged_mesh(knots: Int) -> Text {
  width = 4 * knots + 4
  model_text(width + 1, width + 1, 10, point => if point.z < 5 {
    cage_symbol(point.x, point.y, point.z, width)
  } else {
    cage_symbol(point.y, width - point.x, 9 - point.z, width)
  })
}

test "a mesh is only said to have no flat cut if every way was tried" with scenarios {
  with_tool(() => {
    write_file("small", caged_mesh(4))
    expect run_command("small --printer 99x99x9") == refused(
      1,
      "found no flat cut that spares the marks and can be glued, in a part of 19 x 19 x 10 mm. It's at x 2-21, y 2-21, z 0-10 mm",
    )
    write_file("large", caged_mesh(12))
    expect run_command("large --printer 99x99x9") == refused(
      1,
      "gave up on a part of 51 x 51 x 10 mm, after trying 2,000 ways to cut through its rings on one plane. It's at x 2-53, y 2-53, z 0-10 mm",
    )
  })
}

test "studs are cut off one by one, if nothing else would make a model fit" with scenarios {
  plan = """
    Model:   84 cubes of 1 mm
    Printer: 6x6x6 mm
    Holes:   4 mm square and 6 mm deep, with walls of at least 2 mm
    Plan:    13 pieces, 12 joints, 0 pegs

    Piece  Place (mm)           Side up  To the right  Printed size  Pegs  Holes  Support
    1      x 0-1, y 0-1, z 0-1  top      right         1 x 1 x 1 mm  0     0      none
    2      x 2-3, y 0-1, z 0-1  top      right         1 x 1 x 1 mm  0     0      none
    3      x 4-5, y 0-1, z 0-1  top      right         1 x 1 x 1 mm  0     0      none
    4      x 0-1, y 2-3, z 0-1  top      right         1 x 1 x 1 mm  0     0      none
    5      x 2-3, y 2-3, z 0-1  top      right         1 x 1 x 1 mm  0     0      none
    6      x 4-5, y 2-3, z 0-1  top      right         1 x 1 x 1 mm  0     0      none
    7      x 0-5, y 0-3, z 1-7  back     right         5 x 6 x 3 mm  0     0      none
    8      x 4-5, y 2-3, z 7-8  top      right         1 x 1 x 1 mm  0     0      none
    9      x 2-3, y 2-3, z 7-8  top      right         1 x 1 x 1 mm  0     0      none
    10     x 0-1, y 2-3, z 7-8  top      right         1 x 1 x 1 mm  0     0      none
    11     x 4-5, y 0-1, z 7-8  top      right         1 x 1 x 1 mm  0     0      none
    12     x 2-3, y 0-1, z 7-8  top      right         1 x 1 x 1 mm  0     0      none
    13     x 0-1, y 0-1, z 7-8  top      right         1 x 1 x 1 mm  0     0      none

    1. Glue piece 8 to piece 7 from the top, at z = 7 mm: no room for a peg, so line it up by eye.
    2. Glue piece 9 to pieces 7-8 from the top, at z = 7 mm: no room for a peg, so line it up by eye.
    3. Glue piece 10 to pieces 7-9 from the top, at z = 7 mm: no room for a peg, so line it up by eye.
    4. Glue piece 11 to pieces 7-10 from the top, at z = 7 mm: no room for a peg, so line it up by eye.
    5. Glue piece 12 to pieces 7-11 from the top, at z = 7 mm: no room for a peg, so line it up by eye.
    6. Glue piece 13 to pieces 7-12 from the top, at z = 7 mm: no room for a peg, so line it up by eye.
    7. Glue pieces 7-13 to piece 6 from the top, at z = 1 mm: no room for a peg, so line it up by eye.
    8. Glue pieces 6-13 to piece 5 from the top, at z = 1 mm: no room for a peg, so line it up by eye.
    9. Glue pieces 5-13 to piece 4 from the top, at z = 1 mm: no room for a peg, so line it up by eye.
    10. Glue pieces 4-13 to piece 3 from the top, at z = 1 mm: no room for a peg, so line it up by eye.
    11. Glue pieces 3-13 to piece 2 from the top, at z = 1 mm: no room for a peg, so line it up by eye.
    12. Glue pieces 2-13 to piece 1 from the top, at z = 1 mm: no room for a peg, so line it up by eye.

    """
  with_tool(() => {
    write_file("studs", studded_block(5, 3, 4, 6))
    expect run_command("studs --printer 6x6x6 --tries 0") == CommandResult { stdout: plan }
  })
}

test "a refusal says so if the search only gave up" with scenarios {
  with_tool(() => {
    write_file("studs", studded_block(13, 11, 14, 42))
    expect run_command("studs --printer 16x16x16 --tries 0") == refused(
      1,
      "gave up on a part of 13 x 11 x 18 mm, after 40 small cuts that didn't divide it. It's at x 0-13, y 0-11, z 0-18 mm",
    )
  })
}

test "a seam gets pegs, and their holes may be in a box's buried cubes" with scenarios {
  plan = """
    Model:   200 cubes of 1 mm
    Printer: 10x10x10 mm
    Holes:   1 mm square and 1 mm deep, with walls of at least 1 mm
    Plan:    2 pieces, 1 joint, 2 pegs

    Piece  Place (mm)           Side up  To the right  Printed size  Pegs  Holes  Support
    1      x 0-8, y 0-5, z 0-2  top      right         8 x 5 x 2 mm  2     0      none
    2      x 0-8, y 0-5, z 1-5  bottom   right         8 x 5 x 4 mm  0     2      none

    1. Glue piece 2 to piece 1 from the top, at z = 1 mm (your seam): 2 pegs.

    """
  with_tool(() => {
    write_file("block", model_text(8, 5, 5, _ => "#"))
    expect run_command(
      "block --printer 10x10x10 --peg-width 1 --peg-length 1 --wall 1 --seam z=1 --protect z=2-5"
    ) == CommandResult { stdout: plan }
  })
}

test "a seam that's halfway through a cube moves down, and is cut though the model fits"
    with scenarios {
  plan = """
    Model:   98 cubes of 10 mm
    Printer: 50x50x50 mm
    Holes:   10 mm square and 10 mm deep, with walls of at least 10 mm
    Plan:    2 pieces, 1 joint, 0 pegs

    Piece  Place (mm)               Side up  To the right  Printed size     Pegs  Holes  Support
    1      x 0-50, y 0-50, z 0-20   top      right         50 x 50 x 20 mm  0     0      none
    2      x 0-50, y 0-50, z 20-50  bottom   right         50 x 50 x 30 mm  0     0      none

    1. Glue piece 2 to piece 1 from the top, at z = 20 mm (your seam): no room for a peg, so line it up by eye.

    """
  with_tool(() => {
    write_file("box", hollow_box(5, 5, 5))

    expect run_command("box --printer 50x50x50 --cube 10 --seam z=25")
      == CommandResult { stdout: plan }
  })
}

test "seams are cut in the order given, and one that's already cut adds nothing" with scenarios {
  plan = """
    Model:   126 cubes of 1 mm
    Printer: 10x10x10 mm
    Holes:   4 mm square and 6 mm deep, with walls of at least 2 mm
    Plan:    3 pieces, 2 joints, 0 pegs

    Piece  Place (mm)           Side up  To the right  Printed size  Pegs  Holes  Support
    1      x 0-2, y 0-3, z 0-7  right    bottom        7 x 3 x 2 mm  0     0      none
    2      x 2-6, y 0-3, z 0-5  back     right         4 x 5 x 3 mm  0     0      none
    3      x 2-6, y 0-3, z 5-7  top      right         4 x 3 x 2 mm  0     0      none

    1. Glue piece 3 to piece 2 from the top, at z = 5 mm (your seam): no room for a peg, so line it up by eye.
    2. Glue pieces 2-3 to piece 1 from the right, at x = 2 mm (your seam): no room for a peg, so line it up by eye.

    """
  with_tool(() => {
    write_file("wall", model_text(6, 3, 7, _ => "#"))
    expect run_command("wall --printer 10x10x10 --seam x=2 --seam z=5,x=2-6 --seam x=2")
      == CommandResult { stdout: plan }
  })
}

test "a narrowed seam runs on through its limb, and spares the other" with scenarios {
  plan = """
    Model:   81 cubes of 1 mm
    Printer: 10x10x10 mm
    Holes:   4 mm square and 6 mm deep, with walls of at least 2 mm
    Plan:    2 pieces, 1 joint, 0 pegs

    Piece  Place (mm)           Side up  To the right  Printed size  Pegs  Holes  Support
    1      x 0-2, y 0-3, z 0-2  top      right         2 x 3 x 2 mm  0     0      none
    2      x 0-7, y 0-3, z 0-6  back     right         7 x 6 x 3 mm  0     0      none

    1. Glue piece 2 to piece 1 from the top, at z = 2 mm (your seam): no room for a peg, so line it up by eye.

    """
  with_tool(() => {
    write_file("arch", arch())
    expect run_command("arch --printer 10x10x10 --seam z=2,x=0-1") == CommandResult { stdout: plan }
  })
}

test "a narrowed seam runs on through the other side of a ring" with scenarios {
  plan = """
    Model:   90 cubes of 1 mm
    Printer: 10x10x10 mm
    Holes:   4 mm square and 6 mm deep, with walls of at least 2 mm
    Plan:    2 pieces, 1 joint, 0 pegs

    Piece  Place (mm)           Side up  To the right  Printed size  Pegs  Holes  Support
    1      x 0-7, y 0-3, z 0-2  top      right         7 x 3 x 2 mm  0     0      none
    2      x 0-7, y 0-3, z 2-6  bottom   right         7 x 3 x 4 mm  0     0      none

    1. Glue piece 2 to piece 1 from the top, at z = 2 mm (your seam): no room for a peg, so line it up by eye.

    """
  with_tool(() => {
    write_file("ring", ring())
    expect run_command("ring --printer 10x10x10 --seam z=2,x=0-1") == CommandResult { stdout: plan }
  })
}

test "the search splits what the seams leave too large, and its steps aren't called seams"
    with scenarios {
  plan = """
    Model:   48 cubes of 1 mm
    Printer: 7x7x7 mm
    Holes:   4 mm square and 6 mm deep, with walls of at least 2 mm
    Plan:    3 pieces, 2 joints, 0 pegs

    Piece  Place (mm)            Side up  To the right  Printed size  Pegs  Holes  Support
    1      x 0-2, y 0-2, z 0-2   top      right         2 x 2 x 2 mm  0     0      none
    2      x 0-2, y 0-2, z 2-5   right    bottom        3 x 2 x 2 mm  0     0      none
    3      x 0-2, y 0-2, z 5-12  right    bottom        7 x 2 x 2 mm  0     0      none

    1. Glue piece 3 to piece 2 from the top, at z = 5 mm: no room for a peg, so line it up by eye.
    2. Glue pieces 2-3 to piece 1 from the top, at z = 2 mm (your seam): no room for a peg, so line it up by eye.

    """
  with_tool(() => {
    write_file("column", model_text(2, 2, 12, _ => "#"))
    expect run_command("column --printer 7x7x7 --protect z=6.5-9.5 --seam z=2")
      == CommandResult { stdout: plan }
  })
}

test "a seam through both legs of an arch has a step for each" with scenarios {
  steps = """
    1. Glue piece 3 to piece 2 from the top, at z = 2 mm (your seam): no room for a peg, so line it up by eye.
    2. Glue pieces 2-3 to piece 1 from the top, at z = 2 mm (your seam): no room for a peg, so line it up by eye.

    """
  with_tool(() => {
    write_file("arch", arch())
    expect run_command("arch --printer 10x10x10 --seam z=2").stdout.ends_with(steps)
  })
}

test "a cut moves away from a crease, to leave room for a seam's holes" with scenarios {
  plan = """
    Model:   774 cubes of 10 mm
    Printer: 180x180x180 mm
    Holes:   10 mm square and 20 mm deep, with walls of at least 10 mm
    Plan:    3 pieces, 2 joints, 4 pegs

    Piece  Place (mm)                   Side up  To the right  Printed size      Pegs  Holes  Support
    1      x 0-90, y 0-90, z 0-40       top      right         90 x 90 x 40 mm   2     0      none
    2      x 0-90, y 0-90, z 20-120     top      right         90 x 90 x 100 mm  2     2      none
    3      x 20-70, y 20-70, z 100-220  right    bottom        120 x 50 x 50 mm  0     2      none

    1. Glue piece 3 to piece 2 from the top, at z = 100 mm: 2 pegs.
    2. Glue pieces 2-3 to piece 1 from the top, at z = 20 mm (your seam): 2 pegs.

    """
  with_tool(() => {
    write_file("post", model_text(9, 9, 22, point => {
      if point.z < 4 or (2 <= point.x <= 6 and 2 <= point.y <= 6) { "#" } else { "." }
    }))

    expect run_command("post --printer 180x180x180 --cube 10 --peg-length 20 --seam z=20")
      == CommandResult { stdout: plan }
  })
}

test "a seam's pegs go on the side that can be cut again, if the marks keep the other whole"
    with scenarios {
  plan = """
    Model:   180 cubes of 10 mm
    Printer: 30x30x100 mm
    Holes:   10 mm square and 20 mm deep, with walls of at least 10 mm
    Plan:    3 pieces, 2 joints, 2 pegs

    Piece  Place (mm)                 Side up  To the right  Printed size      Pegs  Holes  Support
    1      x 0-30, y 0-30, z 0-100    top      right         30 x 30 x 100 mm  0     1      none
    2      x 0-30, y 0-30, z 80-150   bottom   right         30 x 30 x 70 mm   1     1      none
    3      x 0-30, y 0-30, z 130-200  bottom   right         30 x 30 x 70 mm   1     0      none

    1. Glue piece 3 to piece 2 from the top, at z = 150 mm: 1 peg.
    2. Glue pieces 2-3 to piece 1 from the top, at z = 100 mm (your seam): 1 peg.

    """
  with_tool(() => {
    write_file("post", model_text(3, 3, 20, point => if point.z < 7 { "*" } else { "#" }))
    expect run_command("post --printer 30x30x100 --cube 10 --peg-length 20 --seam z=100")
      == CommandResult { stdout: plan }
  })
}

test "a seam that can't be cut exits with 1, says why and writes nothing" with scenarios {
  with_tool(() => {
    write_file("ring", ring())
    expect run_command(
      "ring --printer 10x10x10 --seam z=2,x=0-1 --protect z=2-3,x=6-20,y=0-1 --out o"
    )
      == refused(
        1,
        "can't cut the seam z=2,x=0-1: it would touch the mark at x 6-7, y 0-1, z 2-3 mm",
      )
    write_file("stub", "###\n\n#.#\n\n..#\n\n###\n")
    expect run_command("stub --printer 10x10x10 --seam z=1.20,x=0-1 --out o")
      == refused(1, "can't cut the seam z=1.20,x=0-1: its parts wouldn't slide together")
    expect read_file("o/plan.txt") is none and read_file("o/piece-1.stl") is none
  })
}

test "a stub under an overhang can't be cut off by a seam" with scenarios {
  with_tool(() => {
    write_file("stub", "###\n\n#.#\n\n..#\n\n###\n")
    expect run_command("stub --printer 100x100x100 --cube 10 --seam z=10,x=0-10")
      == refused(1, "can't cut the seam z=10,x=0-10: its parts wouldn't slide together")
  })
}

test "a bad seam exits with 2 and is quoted, even after one that can't be cut" with scenarios {
  with_tool(() => {
    write_file("ring", ring())
    for (typed, message) in [
      (
        "z=2-3",
        "needs a plane and up to two ranges in mm, with at most three decimals, such as z=196,x=80-176",
      ),
      ("z=2,z=0-3", "an axis is named twice"),
      ("z=2,x=5-2", "a range has to rise"),
      ("z=2,x=2-5", "no two cubes face each other there"),
    ] {
      expect run_command("ring --printer 10x10x10 --protect z=0-1 --seam z=1 --seam {typed}")
        == refused(2, "--seam {typed}: {message}")
    }
  })
}

test "boxes give the same plan and files as stars typed on their surface" with scenarios {
  with_tool(() => {
    write_file("plain", model_text(3, 3, 18, point => if point.z == 17 { "*" } else { "#" }))
    write_file("starred", model_text(3, 3, 18, point => {
      is_boxed = 7 <= point.z <= 8 or (point.x == 0 and point.z <= 1)
      is_buried = point.x == 1 and point.y == 1
      if point.z == 17 or (is_boxed and not is_buried) { "*" } else { "#" }
    }))

    options = "--printer 6x6x24 --cube 2 --peg-width 2 --peg-length 3"
    typed = run_command("starred {options} --out typed")
    expect typed.exit_code == 0 and typed != run_command("plain {options}")
    expect run_command("plain {options} --protect z=15-18 --protect z=0-4,x=0-2 --out o") == typed
    for name in ["piece-1.stl", "piece-1.txt", "piece-2.stl", "piece-2.txt", "preview.svg"] {
      expect read_file_bytes("o/{name}") is some(boxed) and read_file_bytes("typed/{name}") == boxed
    }
  })
}

test "a bad box exits with 2, and is quoted" with scenarios {
  with_tool(() => {
    for (typed, message) in [
      (
        "z=2",
        "needs one to three ranges in mm, with at most three decimals, such as x=80-176,z=264-360",
      ),
      ("z=0-1,z=2-3", "an axis is named twice"),
      ("z=2.50-2.5", "a range has to rise"),
      ("x=1-2,y=1-2,z=1-17", "the box has none of the model's surface in it"),
    ] {
      expect run_command("post --printer 20x20x20 --protect z=0-1 --protect {typed}")
        == refused(2, "--protect {typed}: {message}")
    }
  })
}

test "a piece gets the side up that's named, however much support that needs" with scenarios {
  plan = """
    Model:   81 cubes of 10 mm
    Printer: 100x100x100 mm
    Holes:   10 mm square and 10 mm deep, with walls of at least 10 mm
    Plan:    1 piece, 0 joints, 0 pegs

    Piece  Place (mm)              Side up  To the right  Printed size     Pegs  Holes  Support
    1      x 0-70, y 0-30, z 0-60  top      right         70 x 30 x 60 mm  0     0      15.00 cm3

    The model fits the printer whole, so there's nothing to glue.

    """
  with_tool(() => {
    write_file("arch", arch())
    expect run_command("arch --printer 100x100x100 --cube 10 --up 1=top")
      == CommandResult { stdout: plan }
  })
}

test "a support figure is only rounded up if it isn't a whole hundredth" with scenarios {
  with_tool(() => {
    for (text, row) in [
      (arch(2, 12, 10, 10), "16 x 10 x 11 mm  0     0      1.00 cm3\n"),
      (arch(1, 3, 1, 10), "5 x 1 x 11 mm  0     0      0.01 cm3\n"),
      (arch(1, 3, 1, 11), "5 x 1 x 12 mm  0     0      0.02 cm3\n"),
    ] {
      write_file("arch", text)
      expect run_command("arch --printer 99x99x99 --up 1=top").stdout.contains(row)
    }
  })
}

test "a piece can be stood on its pegs, which stay on it" with scenarios {
  plan = """
    Model:   200 cubes of 10 mm
    Printer: 100x100x100 mm
    Holes:   10 mm square and 10 mm deep, with walls of at least 10 mm
    Plan:    2 pieces, 1 joint, 2 pegs

    Piece  Place (mm)               Side up  To the right  Printed size     Pegs  Holes  Support
    1      x 0-80, y 0-50, z 0-20   bottom   right         80 x 50 x 20 mm  2     0      30.00 cm3
    2      x 0-80, y 0-50, z 10-50  bottom   right         80 x 50 x 40 mm  0     2      none

    1. Glue piece 2 to piece 1 from the top, at z = 10 mm (your seam): 2 pegs.

    """
  with_tool(() => {
    write_file("block", model_text(8, 5, 5, _ => "#"))
    expect run_command(
      "block --printer 100x100x100 --cube 10 --seam z=10 --protect z=20-50 --up 1=bottom"
    ) == CommandResult { stdout: plan }
  })
}

test "pieces can be named in any order, and with leading zeros" with scenarios {
  plan = """
    Model:   126 cubes of 1 mm
    Printer: 10x10x10 mm
    Holes:   4 mm square and 6 mm deep, with walls of at least 2 mm
    Plan:    3 pieces, 2 joints, 0 pegs

    Piece  Place (mm)           Side up  To the right  Printed size  Pegs  Holes  Support
    1      x 0-2, y 0-3, z 0-7  front    right         2 x 7 x 3 mm  0     0      none
    2      x 2-6, y 0-3, z 0-5  back     right         4 x 5 x 3 mm  0     0      none
    3      x 2-6, y 0-3, z 5-7  left     top           2 x 3 x 4 mm  0     0      none

    1. Glue piece 3 to piece 2 from the top, at z = 5 mm (your seam): no room for a peg, so line it up by eye.
    2. Glue pieces 2-3 to piece 1 from the right, at x = 2 mm (your seam): no room for a peg, so line it up by eye.

    """
  with_tool(() => {
    write_file("wall", model_text(6, 3, 7, _ => "#"))
    expect run_command(
      "wall --printer 10x10x10 --seam x=2 --seam z=5,x=2-6 --up 03=left --up 1=front"
    ) == CommandResult { stdout: plan }
  })
}

test "a turned piece's sealed hollow is still placed as it is in the model" with scenarios {
  plan = """
    Model:   82 cubes of 10 mm
    Printer: 60x60x60 mm
    Holes:   10 mm square and 10 mm deep, with walls of at least 10 mm
    Plan:    1 piece, 0 joints, 0 pegs

    Piece  Place (mm)              Side up  To the right  Printed size     Pegs  Holes  Support
    1      x 0-50, y 0-50, z 0-40  top      right         50 x 50 x 40 mm  0     0      2.00 cm3

    The model fits the printer whole, so there's nothing to glue.

    Piece 1 has 1 sealed hollow, within x 10-40, y 10-40, z 10-30 mm: support or resin can't be taken out.

    """
  with_tool(() => {
    write_file("box", hollow_box(5, 5, 4))

    expect run_command("box --printer 60x60x60 --cube 10 --up 1=top")
      == CommandResult { stdout: plan }
  })
}

test "the pieces that the search cuts can be turned too" with scenarios {
  plan = """
    Model:   48 cubes of 1 mm
    Printer: 7x7x7 mm
    Holes:   4 mm square and 6 mm deep, with walls of at least 2 mm
    Plan:    3 pieces, 2 joints, 0 pegs

    Piece  Place (mm)            Side up  To the right  Printed size  Pegs  Holes  Support
    1      x 0-2, y 0-2, z 0-2   top      right         2 x 2 x 2 mm  0     0      none
    2      x 0-2, y 0-2, z 2-5   right    bottom        3 x 2 x 2 mm  0     0      none
    3      x 0-2, y 0-2, z 5-12  bottom   right         2 x 2 x 7 mm  0     0      none

    1. Glue piece 3 to piece 2 from the top, at z = 5 mm: no room for a peg, so line it up by eye.
    2. Glue pieces 2-3 to piece 1 from the top, at z = 2 mm (your seam): no room for a peg, so line it up by eye.

    """
  with_tool(() => {
    write_file("column", model_text(2, 2, 12, _ => "#"))
    expect run_command(
      "column --printer 7x7x7 --protect z=6.5-9.5 --seam z=2 --up 1=top --up 3=bottom"
    ) == CommandResult { stdout: plan }
  })
}

test "a turned piece's files are turned to match, and the others stay as they were" with scenarios {
  with_tool(() => {
    expect run_command("{cut_post} --out before").exit_code == 0
    ran = run_command("{cut_post} --up 1=bottom --out o")
    expect ran.exit_code == 0 and read_file("o/plan.txt") == ran.stdout
    (full, peg) = ("###\n###\n###\n", "...\n.#.\n...\n")
    expect read_file("o/piece-1.txt")
      == "{peg}\n{peg}\n{full}\n{full}{"\n{full.replace("#", "*")}".repeat(6)}"
    for name in ["piece-1.stl", "piece-2.stl", "piece-2.txt", "preview.svg"] {
      expect read_file_bytes("o/{name}") is some(after)
        and (read_file_bytes("before/{name}") == after) == (name != "piece-1.stl")
    }
  })
}

test "naming the sides that are picked anyway changes nothing" with scenarios {
  with_tool(() => {
    expect run_command("{cut_post} --out before").exit_code == 0
    expect run_command("{cut_post} --up 2=bottom --up 1=top --out o")
      == CommandResult { stdout: post_plan }
    for name in ["piece-1.stl", "piece-1.txt", "piece-2.stl", "piece-2.txt", "preview.svg"] {
      expect read_file_bytes("o/{name}") is some(after)
        and read_file_bytes("before/{name}") == after
    }
  })
}

test "a side that doesn't fit exits with 1, names those that do and writes nothing" with scenarios {
  with_tool(() => {
    expect run_command("{cut_post} --up 1=bottom --up 02=left --out o") == refused(
      1,
      "--up 02=left: the piece wouldn't fit the printer that way. Sides that can be up: top, bottom",
    )
    expect read_file("o/plan.txt") is none and read_file("o/piece-1.stl") is none
  })
}

test "every side that would fit is named" with scenarios {
  with_tool(() => {
    write_file("slab", model_text(5, 2, 3, _ => "#"))
    expect run_command("slab --printer 50x50x40 --cube 10 --up 1=left") == refused(
      1,
      "--up 1=left: the piece wouldn't fit the printer that way. Sides that can be up: top, bottom, back, front",
    )
  })
}

test "a bad --up exits with 2, is quoted and writes nothing" with scenarios {
  with_tool(() => {
    write_file("wall", model_text(6, 3, 7, _ => "#"))
    write_file("arch", arch())
    (wall, whole) = ("wall --printer 10x10x10 --seam x=2", "arch --printer 100x100x100 --cube 10")
    for (command, typed, message) in [
      (wall, "3=top", "there's no such piece, in a plan of 2 pieces"),
      (whole, "00=top", "there's no such piece, in a plan of 1 piece"),
      ("{whole} --up 1=top", "1=back", "that piece is named twice"),
      ("{whole} --up 1=top", "01=top", "that piece is named twice"),
      (whole, "1=side", "the side has to be top, bottom, left, right, front or back"),
      (whole, "top", "needs a piece's number and a side, such as 8=top"),
      (whole, "-1=top", "needs a piece's number and a side, such as 8=top"),
    ] {
      expect run_command("{command} --up {typed} --out o") == refused(2, "--up {typed}: {message}")
      expect read_file("o/plan.txt") is none and read_file("o/piece-1.stl") is none
    }
  })
}

test "--up doesn't change why a model has no plan, unless it's bad in itself" with scenarios {
  with_tool(() => {
    for command in ["post --printer 6x6x6", "post --printer 20x20x20 --seam z=3"] {
      refusal = run_command(command)
      expect refusal.exit_code == 1
      expect run_command("{command} --up 1=left --up 0=top --up {"9".repeat(30)}=top") == refusal
      expect run_command("{command} --up 1=side").exit_code == 2
      expect run_command("{command} --up 1=top --up 1=top").exit_code == 2
    }
  })
}

test "a bad model or a bad option exits with 2" with scenarios {
  with_tool(() => {
    expect run_command("gone --printer 9x9x9") == refused(2, "\"gone\": no such file or folder")
    expect run_command("typo --printer 9x9x9") == refused(
      2,
      "typo: line 1, column 2: expected . for a gap, # for a cube or * for a marked cube",
    )
    expect run_command("post --printer 9x9x9 --cube 10")
      == refused(2, "a single cube doesn't fit the printer")
    expect run_command("post --printer 9x9x9 --clearance 2")
      == refused(2, "--clearance leaves nothing of the peg")
    for length in ["1.0004", "1000000.001"] {
      expect run_command("post --printer 9x9x9 --wall {length}").exit_code == 2
    }

    for options in ["", "--printer 9x9", "--printer 9x9x9 --wall 0", "--printer 9x9x9 --cube -1"] {
      expect run_command("post {options}").exit_code == 2
    }
  })
}

test "the folder gets the plan, and each piece as it's to be printed" with scenarios {
  with_tool(() => {
    expect run_command("{cut_post} --out new/pieces") == CommandResult { stdout: post_plan }
    expect read_file("new/pieces/plan.txt") == post_plan
    (full, peg, hole) = ("###\n###\n###\n", "...\n.#.\n...\n", "###\n#.#\n###\n")
    marked = full.replace("#", "*")
    expect read_file("new/pieces/piece-1.txt")
      == "{"{marked}\n".repeat(6)}{full}\n{full}\n{peg}\n{peg}"
    expect read_file("new/pieces/piece-2.txt") == "{"{full}\n".repeat(8)}{hole}\n{hole}"
    expect read_file_bytes("new/pieces/piece-2.stl") is not none
  })
}

test "a folder that has anything in it is left alone" with scenarios {
  with_tool(() => {
    write_file("work/plan.txt", "mine")
    expect run_command("{cut_post} --out work") == refused(2, "work: the folder isn't empty")
    expect read_file("work/plan.txt") == "mine" and read_file("work/piece-1.txt") is none
    expect run_command("{cut_post} --out post").exit_code == 2
  })
}

test "a full disk exits with 3, and leaves no plan" with scenarios {
  with_tool(() => {
    scenarios.main_host().edit_disk(disk => { disk.free_bytes = 1000 })
    ran = run_command("{cut_post} --out o")
    expect ran.exit_code == 3 and ran.stdout == ""
    expect ran.stderr.starts_with("sculpt-split: the output is incomplete: ")
    expect read_file("o/plan.txt") is none
  })
}

test "two runs with the same folder don't mix their pieces" with scenarios {
  with_tool(() => check_concurrent("{cut_post} --out o", "wire --printer 1x1x1 --out o"))
}

test "whatever fails, a folder that has the plan has all of its pieces" with scenarios {
  with_tool(() => {
    simulate(() => {
      exit_code = run_command("wire --printer 1x1x1 --out o").exit_code
      expect exit_code != 0 or read_file("o/plan.txt") is not none
    })

    if read_file("o/plan.txt") is none { return }
    for piece in ["o/piece-1", "o/piece-2"] {
      expect read_file("{piece}.txt") == "#\n"
      expect read_file_bytes("{piece}.stl")?.size == 84 + 50 * 12
    }
  })
}
