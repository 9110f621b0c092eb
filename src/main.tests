// These tests run the real main on a simulated machine.
import server/scenarios { CommandResult, run_command }

fn with_tool(scene: fn()) {
  scenarios.run(main, autostart: false, files: [("five", "stakes 5\n")], scene)
}

test "prints the plan" with scenarios {
  with_tool(() => {
    expect run_command("five") == CommandResult { stdout: "1 4 2 3\n2 5 3 4\n" }
    expect run_command("- --array dipole", input: "stakes 4")
      == CommandResult { stdout: "2 1 3 4\n" }
  })
}

test "a wrong site or option is refused" with scenarios {
  with_tool(() => {
    expect run_command("x")
      == CommandResult { exit_code: 2, stderr: "wallsurvey: \"x\": no such file or folder\n" }
    expect run_command("-", input: "stakes 5\nstake 6 100") == CommandResult {
      exit_code: 2,
      stderr: "wallsurvey: line 2: expected a stake, from 1 to 5\n",
    }

    expect run_command("five --levels 0").exit_code == 2
    expect run_command("five --array pole").exit_code == 2
  })
}
