// These tests run the real main on a simulated machine.
import server/scenarios { CommandResult, run_command }

const short_mission = "area a 4\nobserve x a 2\ncontact north 2\n"

fn with_tool(scene: fn()) {
  scenarios.run(main, autostart: false, files: [("short", short_mission)], scene)
}

test "a mission comes from a file or from standard input" with scenarios {
  with_tool(() => {
    expect run_command("short") == CommandResult { stdout: "observations: 1, contacts: 1\n" }
    expect run_command("", input: short_mission) == run_command("short")
  })
}

test "a mission that's wrong or missing gets a message and no report" with scenarios {
  with_tool(() => {
    expect run_command("", input: "\narea a")
      == CommandResult { exit_code: 1, stderr: "onboard: line 2: expected: area NAME BLOCKS\n" }
    expect run_command("x")
      == CommandResult { exit_code: 2, stderr: "onboard: \"x\": no such file or folder\n" }
  })
}
