// The seams that --seam asks for.
import server/scenarios { CommandResult, read_file, run_command, write_file }
import ../helpers { arch, hollow_box, model_text, ring }
import ../main { refused, with_tool }

test "a seam gets pegs, and their holes may be in a box's buried cubes" with scenarios {
  plan = """
    Model:   200 cubes of 1 mm
    Printer: 10x10x10 mm
    Holes:   1 mm square and 1 mm deep, with walls of at least 1 mm
    Plan:    2 pieces, 1 joint, 2 pegs

    Piece  Place (mm)           Side up  To the right  Printed size  Pegs  Holes  Support
    1      x 0-8, y 0-5, z 0-2  top      right         8 x 5 x 2 mm  2     0      none
    2      x 0-8, y 0-5, z 1-5  bottom   right         8 x 5 x 4 mm  0     2      none

    1. Glue piece 2 to piece 1 from the top, at z = 1 mm (your seam): 2 pegs.

    """
  with_tool(() => {
    write_file("block", model_text(8, 5, 5, _ => "#"))
    expect run_command(
      "block --printer 10x10x10 --peg-width 1 --peg-length 1 --wall 1 --seam z=1 --protect z=2-5"
    ) == CommandResult { stdout: plan }
  })
}

test "a seam that's halfway through a cube moves down, and is cut though the model fits"
    with scenarios {
  plan = """
    Model:   98 cubes of 10 mm
    Printer: 50x50x50 mm
    Holes:   10 mm square and 10 mm deep, with walls of at least 10 mm
    Plan:    2 pieces, 1 joint, 0 pegs

    Piece  Place (mm)               Side up  To the right  Printed size     Pegs  Holes  Support
    1      x 0-50, y 0-50, z 0-20   top      right         50 x 50 x 20 mm  0     0      none
    2      x 0-50, y 0-50, z 20-50  bottom   right         50 x 50 x 30 mm  0     0      none

    1. Glue piece 2 to piece 1 from the top, at z = 20 mm (your seam): no room for a peg, so line it up by eye.

    """
  with_tool(() => {
    write_file("box", hollow_box(5, 5, 5))

    expect run_command("box --printer 50x50x50 --cube 10 --seam z=25")
      == CommandResult { stdout: plan }
  })
}

test "seams are cut in the order given, and one that's already cut adds nothing" with scenarios {
  plan = """
    Model:   126 cubes of 1 mm
    Printer: 10x10x10 mm
    Holes:   4 mm square and 6 mm deep, with walls of at least 2 mm
    Plan:    3 pieces, 2 joints, 0 pegs

    Piece  Place (mm)           Side up  To the right  Printed size  Pegs  Holes  Support
    1      x 0-2, y 0-3, z 0-7  right    bottom        7 x 3 x 2 mm  0     0      none
    2      x 2-6, y 0-3, z 0-5  back     right         4 x 5 x 3 mm  0     0      none
    3      x 2-6, y 0-3, z 5-7  top      right         4 x 3 x 2 mm  0     0      none

    1. Glue piece 3 to piece 2 from the top, at z = 5 mm (your seam): no room for a peg, so line it up by eye.
    2. Glue pieces 2-3 to piece 1 from the right, at x = 2 mm (your seam): no room for a peg, so line it up by eye.

    """
  with_tool(() => {
    write_file("wall", model_text(6, 3, 7, _ => "#"))
    expect run_command("wall --printer 10x10x10 --seam x=2 --seam z=5,x=2-6 --seam x=2")
      == CommandResult { stdout: plan }
  })
}

test "a narrowed seam runs on through its limb, and spares the other" with scenarios {
  plan = """
    Model:   81 cubes of 1 mm
    Printer: 10x10x10 mm
    Holes:   4 mm square and 6 mm deep, with walls of at least 2 mm
    Plan:    2 pieces, 1 joint, 0 pegs

    Piece  Place (mm)           Side up  To the right  Printed size  Pegs  Holes  Support
    1      x 0-2, y 0-3, z 0-2  top      right         2 x 3 x 2 mm  0     0      none
    2      x 0-7, y 0-3, z 0-6  back     right         7 x 6 x 3 mm  0     0      none

    1. Glue piece 2 to piece 1 from the top, at z = 2 mm (your seam): no room for a peg, so line it up by eye.

    """
  with_tool(() => {
    write_file("arch", arch())
    expect run_command("arch --printer 10x10x10 --seam z=2,x=0-1") == CommandResult { stdout: plan }
  })
}

test "a narrowed seam runs on through the other side of a ring" with scenarios {
  plan = """
    Model:   90 cubes of 1 mm
    Printer: 10x10x10 mm
    Holes:   4 mm square and 6 mm deep, with walls of at least 2 mm
    Plan:    2 pieces, 1 joint, 0 pegs

    Piece  Place (mm)           Side up  To the right  Printed size  Pegs  Holes  Support
    1      x 0-7, y 0-3, z 0-2  top      right         7 x 3 x 2 mm  0     0      none
    2      x 0-7, y 0-3, z 2-6  bottom   right         7 x 3 x 4 mm  0     0      none

    1. Glue piece 2 to piece 1 from the top, at z = 2 mm (your seam): no room for a peg, so line it up by eye.

    """
  with_tool(() => {
    write_file("ring", ring())
    expect run_command("ring --printer 10x10x10 --seam z=2,x=0-1") == CommandResult { stdout: plan }
  })
}

test "the search splits what the seams leave too large, and its steps aren't called seams"
    with scenarios {
  plan = """
    Model:   48 cubes of 1 mm
    Printer: 7x7x7 mm
    Holes:   4 mm square and 6 mm deep, with walls of at least 2 mm
    Plan:    3 pieces, 2 joints, 0 pegs

    Piece  Place (mm)            Side up  To the right  Printed size  Pegs  Holes  Support
    1      x 0-2, y 0-2, z 0-2   top      right         2 x 2 x 2 mm  0     0      none
    2      x 0-2, y 0-2, z 2-5   right    bottom        3 x 2 x 2 mm  0     0      none
    3      x 0-2, y 0-2, z 5-12  right    bottom        7 x 2 x 2 mm  0     0      none

    1. Glue piece 3 to piece 2 from the top, at z = 5 mm: no room for a peg, so line it up by eye.
    2. Glue pieces 2-3 to piece 1 from the top, at z = 2 mm (your seam): no room for a peg, so line it up by eye.

    """
  with_tool(() => {
    write_file("column", model_text(2, 2, 12, _ => "#"))
    expect run_command("column --printer 7x7x7 --protect z=6.5-9.5 --seam z=2")
      == CommandResult { stdout: plan }
  })
}

test "a seam through both legs of an arch has a step for each" with scenarios {
  steps = """
    1. Glue piece 3 to piece 2 from the top, at z = 2 mm (your seam): no room for a peg, so line it up by eye.
    2. Glue pieces 2-3 to piece 1 from the top, at z = 2 mm (your seam): no room for a peg, so line it up by eye.

    """
  with_tool(() => {
    write_file("arch", arch())
    expect run_command("arch --printer 10x10x10 --seam z=2").stdout.ends_with(steps)
  })
}

test "a cut moves away from a crease, to leave room for a seam's holes" with scenarios {
  plan = """
    Model:   774 cubes of 10 mm
    Printer: 180x180x180 mm
    Holes:   10 mm square and 20 mm deep, with walls of at least 10 mm
    Plan:    3 pieces, 2 joints, 4 pegs

    Piece  Place (mm)                   Side up  To the right  Printed size      Pegs  Holes  Support
    1      x 0-90, y 0-90, z 0-40       top      right         90 x 90 x 40 mm   2     0      none
    2      x 0-90, y 0-90, z 20-120     top      right         90 x 90 x 100 mm  2     2      none
    3      x 20-70, y 20-70, z 100-220  right    bottom        120 x 50 x 50 mm  0     2      none

    1. Glue piece 3 to piece 2 from the top, at z = 100 mm: 2 pegs.
    2. Glue pieces 2-3 to piece 1 from the top, at z = 20 mm (your seam): 2 pegs.

    """
  with_tool(() => {
    write_file("post", model_text(9, 9, 22, point => {
      if point.z < 4 or (2 <= point.x <= 6 and 2 <= point.y <= 6) { "#" } else { "." }
    }))

    expect run_command("post --printer 180x180x180 --cube 10 --peg-length 20 --seam z=20")
      == CommandResult { stdout: plan }
  })
}

test "a seam's pegs go on the side that can be cut again, if the marks keep the other whole"
    with scenarios {
  plan = """
    Model:   180 cubes of 10 mm
    Printer: 30x30x100 mm
    Holes:   10 mm square and 20 mm deep, with walls of at least 10 mm
    Plan:    3 pieces, 2 joints, 2 pegs

    Piece  Place (mm)                 Side up  To the right  Printed size      Pegs  Holes  Support
    1      x 0-30, y 0-30, z 0-100    top      right         30 x 30 x 100 mm  0     1      none
    2      x 0-30, y 0-30, z 80-150   bottom   right         30 x 30 x 70 mm   1     1      none
    3      x 0-30, y 0-30, z 130-200  bottom   right         30 x 30 x 70 mm   1     0      none

    1. Glue piece 3 to piece 2 from the top, at z = 150 mm: 1 peg.
    2. Glue pieces 2-3 to piece 1 from the top, at z = 100 mm (your seam): 1 peg.

    """
  with_tool(() => {
    write_file("post", model_text(3, 3, 20, point => if point.z < 7 { "*" } else { "#" }))
    expect run_command("post --printer 30x30x100 --cube 10 --peg-length 20 --seam z=100")
      == CommandResult { stdout: plan }
  })
}

test "a seam that can't be cut exits with 1, says why and writes nothing" with scenarios {
  with_tool(() => {
    write_file("ring", ring())
    expect run_command(
      "ring --printer 10x10x10 --seam z=2,x=0-1 --protect z=2-3,x=6-20,y=0-1 --out o"
    )
      == refused(
        1,
        "can't cut the seam z=2,x=0-1: it would touch the mark at x 6-7, y 0-1, z 2-3 mm",
      )
    write_file("stub", "###\n\n#.#\n\n..#\n\n###\n")
    expect run_command("stub --printer 10x10x10 --seam z=1.20,x=0-1 --out o")
      == refused(1, "can't cut the seam z=1.20,x=0-1: its parts wouldn't slide together")
    expect read_file("o/plan.txt") is none and read_file("o/piece-1.stl") is none
  })
}

test "a stub under an overhang can't be cut off by a seam" with scenarios {
  with_tool(() => {
    write_file("stub", "###\n\n#.#\n\n..#\n\n###\n")
    expect run_command("stub --printer 100x100x100 --cube 10 --seam z=10,x=0-10")
      == refused(1, "can't cut the seam z=10,x=0-10: its parts wouldn't slide together")
  })
}

test "a bad seam exits with 2 and is quoted, even after one that can't be cut" with scenarios {
  with_tool(() => {
    write_file("ring", ring())
    for (typed, message) in [
      (
        "z=2-3",
        "needs a plane and up to two ranges in mm, with at most three decimals, such as z=196,x=80-176",
      ),
      ("z=2,z=0-3", "an axis is named twice"),
      ("z=2,x=5-2", "a range has to rise"),
      ("z=2,x=2-5", "no two cubes face each other there"),
    ] {
      expect run_command("ring --printer 10x10x10 --protect z=0-1 --seam z=1 --seam {typed}")
        == refused(2, "--seam {typed}: {message}")
    }
  })
}
