// The folder that --out writes.
import server/scenarios {
  CommandResult, check_concurrent, read_file, read_file_bytes, run_command, write_file,
}
import ../main { cut_post, post_plan, refused, with_tool }

test "the folder gets the plan, and each piece as it's to be printed" with scenarios {
  with_tool(() => {
    expect run_command("{cut_post} --out new/pieces") == CommandResult { stdout: post_plan }
    expect read_file("new/pieces/plan.txt") == post_plan
    (full, peg, hole) = ("###\n###\n###\n", "...\n.#.\n...\n", "###\n#.#\n###\n")
    marked = full.replace("#", "*")
    expect read_file("new/pieces/piece-1.txt")
      == "{"{marked}\n".repeat(6)}{full}\n{full}\n{peg}\n{peg}"
    expect read_file("new/pieces/piece-2.txt") == "{"{full}\n".repeat(8)}{hole}\n{hole}"
    expect read_file_bytes("new/pieces/piece-2.stl") is not none
  })
}

test "a folder that has anything in it is left alone" with scenarios {
  with_tool(() => {
    write_file("work/plan.txt", "mine")
    expect run_command("{cut_post} --out work") == refused(2, "work: the folder isn't empty")
    expect read_file("work/plan.txt") == "mine" and read_file("work/piece-1.txt") is none
    expect run_command("{cut_post} --out post").exit_code == 2
  })
}

test "a full disk exits with 3, and leaves no plan" with scenarios {
  with_tool(() => {
    scenarios.main_host().edit_disk(disk => { disk.free_bytes = 1000 })
    ran = run_command("{cut_post} --out o")
    expect ran.exit_code == 3 and ran.stdout == ""
    expect ran.stderr.starts_with("sculpt-split: the output is incomplete: ")
    expect read_file("o/plan.txt") is none
  })
}

test "two runs with the same folder don't mix their pieces" with scenarios {
  with_tool(() => check_concurrent("{cut_post} --out o", "wire --printer 1x1x1 --out o"))
}

test "whatever fails, a folder that has the plan has all of its pieces" with scenarios {
  with_tool(() => {
    simulate(() => {
      exit_code = run_command("wire --printer 1x1x1 --out o").exit_code
      expect exit_code != 0 or read_file("o/plan.txt") is not none
    })

    if read_file("o/plan.txt") is none { return }
    for piece in ["o/piece-1", "o/piece-2"] {
      expect read_file("{piece}.txt") == "#\n"
      expect read_file_bytes("{piece}.stl")?.size == 84 + 50 * 12
    }
  })
}
