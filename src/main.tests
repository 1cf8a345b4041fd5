// The command's files, options and exit codes. These tests run the real main on a simulated
// machine, with the real C model. So do those in main_SUBJECT.tests, which share the helpers here.
import server/scenarios { CommandResult, run_command }

const storm: Str = embed "../missions/solar-storm.txt"
const storm_report: Str = embed "../test/solar-storm.out"
const storm_observations: Str = embed "../test/solar-storm-observations.out"
const storm_contacts: Str = embed "../test/solar-storm-contacts.out"
const readme: Str = embed "../README.md"

pub fn with_tool(scene: fn()) {
  scenarios.run(main, autostart: false, files: [("storm", storm)], scene)
}

pub fn expect_report(options: Str, mission: Str, expected: Str) {
  with_tool(() => {
    expect run_command(options, input: "{mission}\n") == CommandResult { stdout: "{expected}\n" }
  })
}

pub fn expect_stopped(mission: Str, version: Version, expected: Text) {
  expect outcome_of(mission_file.parse(mission), version) fails Failure {
    exit_code: 4,
    message: expected,
  }
}

// The part of README.md that lies between the first `opening` and the next `closing`.
fn readme_between(opening: Str, closing: Str) -> Str {
  rest = readme.cut_text(opening).1 else panic("README.md has no such part")
  rest.cut_text(closing).0
}

test "README.md's first example runs as shown" with scenarios {
  expect_report("", readme_between("<<END\n", "\nEND"), readme_between("```text\n", "\n```"))
}

test "a mission comes from a file or from standard input" with scenarios {
  with_tool(() => {
    expect run_command("storm") == CommandResult { stdout: storm_report }
    expect run_command("", input: storm) == CommandResult { stdout: storm_report }
  })
}

test "the options add every observation and every contact" with scenarios {
  with_tool(() => {
    expect run_command("--contacts --observations storm")
      == CommandResult { stdout: "{storm_report}\n{storm_observations}\n{storm_contacts}" }
    expect run_command("--contacts storm")
      == CommandResult { stdout: "{storm_report}\n{storm_contacts}" }
  })
}

test "a mission that's wrong or missing gets a message and no report" with scenarios {
  with_tool(() => {
    expect run_command("", input: "\narea a")
      == CommandResult { exit_code: 1, stderr: "onboard: line 2: expected: area NAME BLOCKS\n" }
    expect run_command("absent.txt")
      == CommandResult { exit_code: 2, stderr: "onboard: \"absent.txt\": no such file or folder\n" }
  })
}

test "a version that breaks a rule is named, with the rule" {
  recorder.Recorders.contents.answer_next([])
  message = "the old version was stopped: it doesn't hold the blocks that it should"
  expect_stopped(storm, :legacy, message)
}
