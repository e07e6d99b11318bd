// These tests run the real main on a simulated machine. Those in command/ do too, a subject to a
// file, and use the helpers here.
import server/scenarios { CommandResult, run_command, write_file }
import ./helpers { model_text }

pub fn with_tool(scene: fn()) {
  post = model_text(3, 3, 18, point => if point.z < 6 { "*" } else { "#" })
  files: List<(Str, [u8])> = [
    ("post", post),
    ("wire", "#\n\n#\n"),
    ("studded", "*###*###*\n#########\n##*###*##\n"),
    ("hook", "#####\n....#\n#####\n"),
    ("typo", "#o\n"),
  ]
  scenarios.run(main, autostart: false, files: files, scene)
}

pub const cut_post = "post --printer 6x6x20 --cube 2 --peg-width 2 --peg-length 3"

pub const post_plan = """
  Model:   162 cubes of 2 mm
  Printer: 6x6x20 mm
  Holes:   2 mm square and 4 mm deep, with walls of at least 2 mm
  Plan:    2 pieces, 1 joint, 1 peg

  Piece  Place (mm)             Side up  To the right  Printed size   Pegs  Holes  Support
  1      x 0-6, y 0-6, z 0-20   top      right         6 x 6 x 20 mm  1     0      none
  2      x 0-6, y 0-6, z 16-36  bottom   right         6 x 6 x 20 mm  0     1      none

  1. Glue piece 2 to piece 1 from the top, at z = 16 mm: 1 peg.

  """

pub fn refused(exit_code: u8, message: Str) -> CommandResult {
  CommandResult { exit_code, stderr: "sculpt-split: {message}\n" }
}

test "the plan is printed" with scenarios {
  with_tool(() => expect run_command(cut_post) == CommandResult { stdout: post_plan })
}

test "the defaults are those that README.md gives" with scenarios {
  with_tool(() => {
    expect run_command("wire --printer 9x9x9").stdout.starts_with("Model:   2 cubes of 1 mm\n")
    expect run_command("wire --printer 9x9x9 --cube 0.001 --clearance 0").stdout
      .contains("4 mm square and 6 mm deep, with walls of at least 2 mm\n")
  })
}

test "a comment doesn't end a layer, in a file that was saved on Windows" with scenarios {
  plan = """
    Model:   11 cubes of 10 mm
    Printer: 30x20x10 mm
    Holes:   10 mm square and 10 mm deep, with walls of at least 10 mm
    Plan:    3 pieces, 2 joints, 0 pegs

    Piece  Place (mm)               Side up  To the right  Printed size     Pegs  Holes  Support
    1      x 0-30, y 0-10, z 0-10   top      right         30 x 10 x 10 mm  0     0      none
    2      x 0-30, y 20-30, z 0-10  top      right         30 x 10 x 10 mm  0     0      none
    3      x 30-50, y 0-30, z 0-10  top      back          30 x 20 x 10 mm  0     0      none

    1. Glue piece 3 to piece 2 from the right, at x = 30 mm: no room for a peg, so line it up by eye.
    2. Glue pieces 2-3 to piece 1 from the right, at x = 30 mm: no room for a peg, so line it up by eye.

    """
  with_tool(() => {
    write_file(
      "hook",
      "; A hook, saved on Windows.\r\n#####\r\n; This comment doesn't end the layer.\r\n....#\r\n#####\r\n",
    )
    expect run_command("hook --printer 30x20x10 --cube 10") == CommandResult { stdout: plan }
  })
}

test "the plan says if a joint has no peg, or there's no joint" with scenarios {
  with_tool(() => {
    expect run_command("wire --printer 1x1x1").stdout
      .ends_with("at z = 1 mm: no room for a peg, so line it up by eye.\n")
    expect run_command("wire --printer 2x1x1").stdout.ends_with("so there's nothing to glue.\n")
  })
}

test "a bad model or a bad option exits with 2" with scenarios {
  with_tool(() => {
    expect run_command("gone --printer 9x9x9") == refused(2, "\"gone\": no such file or folder")
    expect run_command("typo --printer 9x9x9") == refused(
      2,
      "typo: line 1, column 2: expected . for a gap, # for a cube or * for a marked cube",
    )
    expect run_command("post --printer 9x9x9 --cube 10")
      == refused(2, "a single cube doesn't fit the printer")
    expect run_command("post --printer 9x9x9 --clearance 2")
      == refused(2, "--clearance leaves nothing of the peg")
    for length in ["1.0004", "1000000.001"] {
      expect run_command("post --printer 9x9x9 --wall {length}").exit_code == 2
    }

    for options in ["", "--printer 9x9", "--printer 9x9x9 --wall 0", "--printer 9x9x9 --cube -1"] {
      expect run_command("post {options}").exit_code == 2
    }
  })
}
