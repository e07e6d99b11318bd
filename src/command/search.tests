// The cuts that the search finds, and why it refuses a model.
import server/scenarios { CommandResult, run_command, write_file }
import ../helpers { model_text, studded_block }
import ../main { refused, with_tool }

test "--tries sets how hard it searches" with scenarios {
  with_tool(() => {
    expect run_command("hook --printer 3x2x1 --tries 0").stdout.contains("4 pieces")
    expect run_command("hook --printer 3x2x1").stdout.contains("3 pieces")
  })
}

test "a model that can't be divided exits with 1, and says where the trouble is" with scenarios {
  with_tool(() => {
    expect run_command("post --printer 6x6x6") == refused(
      1,
      "a marked area needs a piece of 3 x 3 x 7 mm, which doesn't fit the printer. It's at x 0-3, y 0-3, z 0-7 mm",
    )
    expect run_command("studded --printer 3x3x3") == refused(
      1,
      "found no flat cut that spares the marks and can be glued, in a part of 9 x 3 x 1 mm. It's at x 0-9, y 0-3, z 0-1 mm",
    )
  })
}

test "a marked area that's too large is placed in millimeters" with scenarios {
  with_tool(() => {
    write_file("post", model_text(3, 3, 20, point => if 6 <= point.z < 15 { "*" } else { "#" }))
    expect run_command("post --printer 30x30x100 --cube 10") == refused(
      1,
      "a marked area needs a piece of 30 x 30 x 110 mm, which doesn't fit the printer. It's at x 0-30, y 0-30, z 50-160 mm",
    )
  })
}

test "a crown is cut through both of its plain uprights" with scenarios {
  plan = """
    Model:   18 cubes of 10 mm
    Printer: 30x40x20 mm
    Holes:   10 mm square and 10 mm deep, with walls of at least 10 mm
    Plan:    2 pieces, 1 joint, 0 pegs

    Piece  Place (mm)               Side up  To the right  Printed size     Pegs  Holes  Support
    1      x 10-40, y 0-40, z 0-20  top      right         30 x 40 x 20 mm  0     0      none
    2      x 0-30, y 0-40, z 0-20   bottom   right         30 x 40 x 20 mm  0     0      none

    1. Glue piece 2 to piece 1 from the top, at z = 10 mm: no room for a peg, so line it up by eye.

    """
  with_tool(() => {
    write_file("crown", "*.#*\n*..*\n*...\n.#**\n\n**#.\n...*\n*..*\n*#.*\n")
    expect run_command("crown --cube 10 --printer 30x40x20") == CommandResult { stdout: plan }
  })
}

test "a crown that lies on its side is cut too" with scenarios {
  plan = """
    Model:   18 cubes of 10 mm
    Printer: 20x40x30 mm
    Holes:   10 mm square and 10 mm deep, with walls of at least 10 mm
    Plan:    2 pieces, 1 joint, 0 pegs

    Piece  Place (mm)               Side up  To the right  Printed size     Pegs  Holes  Support
    1      x 0-20, y 0-40, z 10-40  bottom   right         20 x 40 x 30 mm  0     0      none
    2      x 0-20, y 0-40, z 0-30   top      right         20 x 40 x 30 mm  0     0      none

    1. Glue piece 2 to piece 1 from the right, at x = 10 mm: no room for a peg, so line it up by eye.

    """
  with_tool(() => {
    write_file("crown", "**\n*.\n**\n.*\n\n.*\n..\n..\n##\n\n##\n..\n..\n*.\n\n*.\n**\n.*\n**\n")
    expect run_command("crown --cube 10 --printer 20x40x30") == CommandResult { stdout: plan }
  })
}

test "a ring whose halves wouldn't slide together has no flat cut" with scenarios {
  with_tool(() => {
    write_file(
      "ring",
      "**..\n#...\n....\n....\n....\n*...\n*..#\n****\n\n.***\n#..*\n*..*\n*..*\n*..*\n*..*\n...#\n....\n",
    )
    expect run_command("ring --cube 10 --printer 20x40x70") == refused(
      1,
      "found no flat cut that spares the marks and can be glued, in a part of 40 x 80 x 20 mm. It's at x 0-40, y 0-80, z 0-20 mm",
    )
  })
}

// The lower half of `caged_mesh`: every other knot of the mesh, a floor that holds one knot on the
// left, and a hook that holds one on the right and reaches under the floor.
fn cage_symbol(x: Int, y: Int, z: Int, width: Int) -> Str {
  (left_y, right_y) = (width / 2 - 2, width / 2 + 2)
  if z == 4 and [(2, left_y), (width - 2, right_y)].has((x, y)) { return "#" }
  is_floor = z == 2 and 2 <= x <= width - 2 and 2 <= y <= width - 2
  is_hook =
    y == right_y and (x == width or (z == 4 and x == width - 1) or (z == 0 and x >= width - 2))
  if is_floor or is_hook or (x, y, z) == (2, left_y, 3) { return "*" }
  for knot_x in 4..width by 4 {
    for knot_y in 4..width by 4 {
      if z != 4 or (knot_x + knot_y) % 8 != 0 or (x != knot_x and y != knot_y) { continue }
      distance = (x - knot_x).abs() + (y - knot_y).abs()
      if distance <= 2 {
        return if distance == 2 { "#" } else { "*" }
      }
    }
  }

  "."
}

// A square mesh, whose upper half is its lower half turned over and around. A cut's low half would
// have to cross it from left to right, and its high half from front to back, so there's none.
// `knots` is a multiple of 4.
fn caged_mesh(knots: Int) -> Text {
  width = 4 * knots + 4
  model_text(width + 1, width + 1, 10, point => if point.z < 5 {
    cage_symbol(point.x, point.y, point.z, width)
  } else {
    cage_symbol(point.y, width - point.x, 9 - point.z, width)
  })
}

test "a mesh is only said to have no flat cut if every way was tried" with scenarios {
  with_tool(() => {
    write_file("small", caged_mesh(4))
    expect run_command("small --printer 99x99x9") == refused(
      1,
      "found no flat cut that spares the marks and can be glued, in a part of 19 x 19 x 10 mm. It's at x 2-21, y 2-21, z 0-10 mm",
    )
    write_file("large", caged_mesh(12))
    expect run_command("large --printer 99x99x9") == refused(
      1,
      "gave up on a part of 51 x 51 x 10 mm, after trying 2,000 ways to cut through its rings on one plane. It's at x 2-53, y 2-53, z 0-10 mm",
    )
  })
}

test "studs are cut off one by one, if nothing else would make a model fit" with scenarios {
  plan = """
    Model:   84 cubes of 1 mm
    Printer: 6x6x6 mm
    Holes:   4 mm square and 6 mm deep, with walls of at least 2 mm
    Plan:    13 pieces, 12 joints, 0 pegs

    Piece  Place (mm)           Side up  To the right  Printed size  Pegs  Holes  Support
    1      x 0-1, y 0-1, z 0-1  top      right         1 x 1 x 1 mm  0     0      none
    2      x 2-3, y 0-1, z 0-1  top      right         1 x 1 x 1 mm  0     0      none
    3      x 4-5, y 0-1, z 0-1  top      right         1 x 1 x 1 mm  0     0      none
    4      x 0-1, y 2-3, z 0-1  top      right         1 x 1 x 1 mm  0     0      none
    5      x 2-3, y 2-3, z 0-1  top      right         1 x 1 x 1 mm  0     0      none
    6      x 4-5, y 2-3, z 0-1  top      right         1 x 1 x 1 mm  0     0      none
    7      x 0-5, y 0-3, z 1-7  back     right         5 x 6 x 3 mm  0     0      none
    8      x 4-5, y 2-3, z 7-8  top      right         1 x 1 x 1 mm  0     0      none
    9      x 2-3, y 2-3, z 7-8  top      right         1 x 1 x 1 mm  0     0      none
    10     x 0-1, y 2-3, z 7-8  top      right         1 x 1 x 1 mm  0     0      none
    11     x 4-5, y 0-1, z 7-8  top      right         1 x 1 x 1 mm  0     0      none
    12     x 2-3, y 0-1, z 7-8  top      right         1 x 1 x 1 mm  0     0      none
    13     x 0-1, y 0-1, z 7-8  top      right         1 x 1 x 1 mm  0     0      none

    1. Glue piece 8 to piece 7 from the top, at z = 7 mm: no room for a peg, so line it up by eye.
    2. Glue piece 9 to pieces 7-8 from the top, at z = 7 mm: no room for a peg, so line it up by eye.
    3. Glue piece 10 to pieces 7-9 from the top, at z = 7 mm: no room for a peg, so line it up by eye.
    4. Glue piece 11 to pieces 7-10 from the top, at z = 7 mm: no room for a peg, so line it up by eye.
    5. Glue piece 12 to pieces 7-11 from the top, at z = 7 mm: no room for a peg, so line it up by eye.
    6. Glue piece 13 to pieces 7-12 from the top, at z = 7 mm: no room for a peg, so line it up by eye.
    7. Glue pieces 7-13 to piece 6 from the top, at z = 1 mm: no room for a peg, so line it up by eye.
    8. Glue pieces 6-13 to piece 5 from the top, at z = 1 mm: no room for a peg, so line it up by eye.
    9. Glue pieces 5-13 to piece 4 from the top, at z = 1 mm: no room for a peg, so line it up by eye.
    10. Glue pieces 4-13 to piece 3 from the top, at z = 1 mm: no room for a peg, so line it up by eye.
    11. Glue pieces 3-13 to piece 2 from the top, at z = 1 mm: no room for a peg, so line it up by eye.
    12. Glue pieces 2-13 to piece 1 from the top, at z = 1 mm: no room for a peg, so line it up by eye.

    """
  with_tool(() => {
    write_file("studs", studded_block(5, 3, 4, 6))
    expect run_command("studs --printer 6x6x6 --tries 0") == CommandResult { stdout: plan }
  })
}

test "a refusal says so if the search only gave up" with scenarios {
  with_tool(() => {
    write_file("studs", studded_block(13, 11, 14, 42))
    expect run_command("studs --printer 16x16x16 --tries 0") == refused(
      1,
      "gave up on a part of 13 x 11 x 18 mm, after 40 small cuts that didn't divide it. It's at x 0-13, y 0-11, z 0-18 mm",
    )
  })
}
