// These tests run the real main on a simulated machine.
import server/scenarios { CommandResult, run_command }

fn with_tool(scene: fn()) {
  scenarios.run(main, autostart: false, files: [("post", "#\n\n#\n"), ("typo", "#o\n")], scene)
}

test "a model is read" with scenarios {
  with_tool(() => {
    expect run_command("post") == CommandResult { stdout: "2 cubes\n" }
  })
}

test "a model that can't be read exits with 2" with scenarios {
  with_tool(() => {
    expect run_command("gone")
      == CommandResult { exit_code: 2, stderr: "sculpt-split: \"gone\": no such file or folder\n" }
    expect run_command("typo") == CommandResult {
      exit_code: 2,
      stderr: "sculpt-split: typo: line 1, column 2: expected . for a gap, # for a cube or * for a marked cube\n",
    }
  })
}
