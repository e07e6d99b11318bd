// The boxes that --protect marks.
import server/scenarios { read_file_bytes, run_command, write_file }
import ../helpers { model_text }
import ../main { refused, with_tool }

test "boxes give the same plan and files as stars typed on their surface" with scenarios {
  with_tool(() => {
    write_file("plain", model_text(3, 3, 18, point => if point.z == 17 { "*" } else { "#" }))
    write_file("starred", model_text(3, 3, 18, point => {
      is_boxed = 7 <= point.z <= 8 or (point.x == 0 and point.z <= 1)
      is_buried = point.x == 1 and point.y == 1
      if point.z == 17 or (is_boxed and not is_buried) { "*" } else { "#" }
    }))

    options = "--printer 6x6x24 --cube 2 --peg-width 2 --peg-length 3"
    typed = run_command("starred {options} --out typed")
    expect typed.exit_code == 0 and typed != run_command("plain {options}")
    expect run_command("plain {options} --protect z=15-18 --protect z=0-4,x=0-2 --out o") == typed
    for name in ["piece-1.stl", "piece-1.txt", "piece-2.stl", "piece-2.txt", "preview.svg"] {
      expect read_file_bytes("o/{name}") is some(boxed) and read_file_bytes("typed/{name}") == boxed
    }
  })
}

test "a bad box exits with 2, and is quoted" with scenarios {
  with_tool(() => {
    for (typed, message) in [
      (
        "z=2",
        "needs one to three ranges in mm, with at most three decimals, such as x=80-176,z=264-360",
      ),
      ("z=0-1,z=2-3", "an axis is named twice"),
      ("z=2.50-2.5", "a range has to rise"),
      ("x=1-2,y=1-2,z=1-17", "the box has none of the model's surface in it"),
    ] {
      expect run_command("post --printer 20x20x20 --protect z=0-1 --protect {typed}")
        == refused(2, "--protect {typed}: {message}")
    }
  })
}
