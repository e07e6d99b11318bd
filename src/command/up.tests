// The sides that --up chooses.
import server/scenarios { CommandResult, read_file, read_file_bytes, run_command, write_file }
import ../helpers { arch, hollow_box, model_text }
import ../main { cut_post, post_plan, refused, with_tool }

test "a piece gets the side up that's named, however much support that needs" with scenarios {
  plan = """
    Model:   81 cubes of 10 mm
    Printer: 100x100x100 mm
    Holes:   10 mm square and 10 mm deep, with walls of at least 10 mm
    Plan:    1 piece, 0 joints, 0 pegs

    Piece  Place (mm)              Side up  To the right  Printed size     Pegs  Holes  Support
    1      x 0-70, y 0-30, z 0-60  top      right         70 x 30 x 60 mm  0     0      15.00 cm3

    The model fits the printer whole, so there's nothing to glue.

    """
  with_tool(() => {
    write_file("arch", arch())
    expect run_command("arch --printer 100x100x100 --cube 10 --up 1=top")
      == CommandResult { stdout: plan }
  })
}

test "a support figure is only rounded up if it isn't a whole hundredth" with scenarios {
  with_tool(() => {
    for (text, row) in [
      (arch(2, 12, 10, 10), "16 x 10 x 11 mm  0     0      1.00 cm3\n"),
      (arch(1, 3, 1, 10), "5 x 1 x 11 mm  0     0      0.01 cm3\n"),
      (arch(1, 3, 1, 11), "5 x 1 x 12 mm  0     0      0.02 cm3\n"),
    ] {
      write_file("arch", text)
      expect run_command("arch --printer 99x99x99 --up 1=top").stdout.contains(row)
    }
  })
}

test "a piece can be stood on its pegs, which stay on it" with scenarios {
  plan = """
    Model:   200 cubes of 10 mm
    Printer: 100x100x100 mm
    Holes:   10 mm square and 10 mm deep, with walls of at least 10 mm
    Plan:    2 pieces, 1 joint, 2 pegs

    Piece  Place (mm)               Side up  To the right  Printed size     Pegs  Holes  Support
    1      x 0-80, y 0-50, z 0-20   bottom   right         80 x 50 x 20 mm  2     0      30.00 cm3
    2      x 0-80, y 0-50, z 10-50  bottom   right         80 x 50 x 40 mm  0     2      none

    1. Glue piece 2 to piece 1 from the top, at z = 10 mm (your seam): 2 pegs.

    """
  with_tool(() => {
    write_file("block", model_text(8, 5, 5, _ => "#"))
    expect run_command(
      "block --printer 100x100x100 --cube 10 --seam z=10 --protect z=20-50 --up 1=bottom"
    ) == CommandResult { stdout: plan }
  })
}

test "pieces can be named in any order, and with leading zeros" with scenarios {
  plan = """
    Model:   126 cubes of 1 mm
    Printer: 10x10x10 mm
    Holes:   4 mm square and 6 mm deep, with walls of at least 2 mm
    Plan:    3 pieces, 2 joints, 0 pegs

    Piece  Place (mm)           Side up  To the right  Printed size  Pegs  Holes  Support
    1      x 0-2, y 0-3, z 0-7  front    right         2 x 7 x 3 mm  0     0      none
    2      x 2-6, y 0-3, z 0-5  back     right         4 x 5 x 3 mm  0     0      none
    3      x 2-6, y 0-3, z 5-7  left     top           2 x 3 x 4 mm  0     0      none

    1. Glue piece 3 to piece 2 from the top, at z = 5 mm (your seam): no room for a peg, so line it up by eye.
    2. Glue pieces 2-3 to piece 1 from the right, at x = 2 mm (your seam): no room for a peg, so line it up by eye.

    """
  with_tool(() => {
    write_file("wall", model_text(6, 3, 7, _ => "#"))
    expect run_command(
      "wall --printer 10x10x10 --seam x=2 --seam z=5,x=2-6 --up 03=left --up 1=front"
    ) == CommandResult { stdout: plan }
  })
}

test "a turned piece's sealed hollow is still placed as it is in the model" with scenarios {
  plan = """
    Model:   82 cubes of 10 mm
    Printer: 60x60x60 mm
    Holes:   10 mm square and 10 mm deep, with walls of at least 10 mm
    Plan:    1 piece, 0 joints, 0 pegs

    Piece  Place (mm)              Side up  To the right  Printed size     Pegs  Holes  Support
    1      x 0-50, y 0-50, z 0-40  top      right         50 x 50 x 40 mm  0     0      2.00 cm3

    The model fits the printer whole, so there's nothing to glue.

    Piece 1 has 1 sealed hollow, within x 10-40, y 10-40, z 10-30 mm: support or resin can't be taken out.

    """
  with_tool(() => {
    write_file("box", hollow_box(5, 5, 4))

    expect run_command("box --printer 60x60x60 --cube 10 --up 1=top")
      == CommandResult { stdout: plan }
  })
}

test "the pieces that the search cuts can be turned too" with scenarios {
  plan = """
    Model:   48 cubes of 1 mm
    Printer: 7x7x7 mm
    Holes:   4 mm square and 6 mm deep, with walls of at least 2 mm
    Plan:    3 pieces, 2 joints, 0 pegs

    Piece  Place (mm)            Side up  To the right  Printed size  Pegs  Holes  Support
    1      x 0-2, y 0-2, z 0-2   top      right         2 x 2 x 2 mm  0     0      none
    2      x 0-2, y 0-2, z 2-5   right    bottom        3 x 2 x 2 mm  0     0      none
    3      x 0-2, y 0-2, z 5-12  bottom   right         2 x 2 x 7 mm  0     0      none

    1. Glue piece 3 to piece 2 from the top, at z = 5 mm: no room for a peg, so line it up by eye.
    2. Glue pieces 2-3 to piece 1 from the top, at z = 2 mm (your seam): no room for a peg, so line it up by eye.

    """
  with_tool(() => {
    write_file("column", model_text(2, 2, 12, _ => "#"))
    expect run_command(
      "column --printer 7x7x7 --protect z=6.5-9.5 --seam z=2 --up 1=top --up 3=bottom"
    ) == CommandResult { stdout: plan }
  })
}

test "a turned piece's files are turned to match, and the others stay as they were" with scenarios {
  with_tool(() => {
    expect run_command("{cut_post} --out before").exit_code == 0
    ran = run_command("{cut_post} --up 1=bottom --out o")
    expect ran.exit_code == 0 and read_file("o/plan.txt") == ran.stdout
    (full, peg) = ("###\n###\n###\n", "...\n.#.\n...\n")
    expect read_file("o/piece-1.txt")
      == "{peg}\n{peg}\n{full}\n{full}{"\n{full.replace("#", "*")}".repeat(6)}"
    for name in ["piece-1.stl", "piece-2.stl", "piece-2.txt", "preview.svg"] {
      expect read_file_bytes("o/{name}") is some(after)
        and (read_file_bytes("before/{name}") == after) == (name != "piece-1.stl")
    }
  })
}

test "naming the sides that are picked anyway changes nothing" with scenarios {
  with_tool(() => {
    expect run_command("{cut_post} --out before").exit_code == 0
    expect run_command("{cut_post} --up 2=bottom --up 1=top --out o")
      == CommandResult { stdout: post_plan }
    for name in ["piece-1.stl", "piece-1.txt", "piece-2.stl", "piece-2.txt", "preview.svg"] {
      expect read_file_bytes("o/{name}") is some(after)
        and read_file_bytes("before/{name}") == after
    }
  })
}

test "a side that doesn't fit exits with 1, names those that do and writes nothing" with scenarios {
  with_tool(() => {
    expect run_command("{cut_post} --up 1=bottom --up 02=left --out o") == refused(
      1,
      "--up 02=left: the piece wouldn't fit the printer that way. Sides that can be up: top, bottom",
    )
    expect read_file("o/plan.txt") is none and read_file("o/piece-1.stl") is none
  })
}

test "every side that would fit is named" with scenarios {
  with_tool(() => {
    write_file("slab", model_text(5, 2, 3, _ => "#"))
    expect run_command("slab --printer 50x50x40 --cube 10 --up 1=left") == refused(
      1,
      "--up 1=left: the piece wouldn't fit the printer that way. Sides that can be up: top, bottom, back, front",
    )
  })
}

test "a bad --up exits with 2, is quoted and writes nothing" with scenarios {
  with_tool(() => {
    write_file("wall", model_text(6, 3, 7, _ => "#"))
    write_file("arch", arch())
    (wall, whole) = ("wall --printer 10x10x10 --seam x=2", "arch --printer 100x100x100 --cube 10")
    for (command, typed, message) in [
      (wall, "3=top", "there's no such piece, in a plan of 2 pieces"),
      (whole, "00=top", "there's no such piece, in a plan of 1 piece"),
      ("{whole} --up 1=top", "1=back", "that piece is named twice"),
      ("{whole} --up 1=top", "01=top", "that piece is named twice"),
      (whole, "1=side", "the side has to be top, bottom, left, right, front or back"),
      (whole, "top", "needs a piece's number and a side, such as 8=top"),
      (whole, "-1=top", "needs a piece's number and a side, such as 8=top"),
    ] {
      expect run_command("{command} --up {typed} --out o") == refused(2, "--up {typed}: {message}")
      expect read_file("o/plan.txt") is none and read_file("o/piece-1.stl") is none
    }
  })
}

test "--up doesn't change why a model has no plan, unless it's bad in itself" with scenarios {
  with_tool(() => {
    for command in ["post --printer 6x6x6", "post --printer 20x20x20 --seam z=3"] {
      refusal = run_command(command)
      expect refusal.exit_code == 1
      expect run_command("{command} --up 1=left --up 0=top --up {"9".repeat(30)}=top") == refusal
      expect run_command("{command} --up 1=side").exit_code == 2
      expect run_command("{command} --up 1=top --up 1=top").exit_code == 2
    }
  })
}
