// The command's files, options and exit codes. These tests run the real main on a simulated
// machine, with the real C model. So do those in main_SUBJECT.tests, which share the helpers here.
import server/scenarios { CommandResult, run_command }

const storm: Str = embed "../missions/solar-storm.txt"
const storm_report: Str = embed "../test/solar-storm.out"
const storm_observations: Str = embed "../test/solar-storm-observations.out"
const storm_contacts: Str = embed "../test/solar-storm-contacts.out"

pub fn with_tool(scene: fn()) {
  scenarios.run(main, autostart: false, files: [("storm", storm)], scene)
}

pub fn expect_report(options: Str, mission: Str, expected: Str) {
  with_tool(() => {
    expect run_command(options, input: "{mission}\n") == CommandResult { stdout: "{expected}\n" }
  })
}

test "a mission comes from a file or from standard input" with scenarios {
  with_tool(() => {
    expect run_command("storm") == CommandResult { stdout: storm_report }
    expect run_command("", input: storm) == CommandResult { stdout: storm_report }
  })
}

test "the options add every observation and every contact" with scenarios {
  with_tool(() => {
    expect run_command("--contacts --observations storm")
      == CommandResult { stdout: "{storm_report}\n{storm_observations}\n{storm_contacts}" }
    expect run_command("--contacts storm")
      == CommandResult { stdout: "{storm_report}\n{storm_contacts}" }
  })
}

test "a mission that's wrong or missing gets a message and no report" with scenarios {
  with_tool(() => {
    expect run_command("", input: "\narea a")
      == CommandResult { exit_code: 1, stderr: "onboard: line 2: expected: area NAME BLOCKS\n" }
    expect run_command("x")
      == CommandResult { exit_code: 2, stderr: "onboard: \"x\": no such file or folder\n" }
  })
}

test "a version that breaks a rule is named, with the rule" {
  recorder.Recorders.contents.answer_next([])
  expect outcome_of(mission_file.parse(storm), :legacy) fails Failure {
    exit_code: 4,
    message: "the old version was stopped: it doesn't hold the blocks that it should",
  }
}

test "a recorder that doesn't fit in memory stops the run" {
  recorder.Recorders.open.answer_next(recorder.OutOfMemory {})
  expect outcome_of(mission_file.parse(storm), :replacement) fails Failure {
    exit_code: 4,
    message: "the new version was stopped: there isn't enough memory for the areas",
  }
}

test "a new size that doesn't fit in memory stops the run in the same way" {
  recorder.Recorders.resize.answer_next(recorder.OutOfMemory {})
  expect outcome_of(mission_file.parse("area a 1\nresize a 2"), :legacy) fails Failure {
    exit_code: 4,
    message: "the old version was stopped: there isn't enough memory for the areas",
  }
}

test "any other call that's refused memory stops the run in the same way" {
  call = each(0..7)
  match call {
    0 => recorder.Recorders.check_room.answer_next(recorder.OutOfMemory {})
    1 => recorder.Recorders.record.answer_next(recorder.OutOfMemory {})
    2 => recorder.Recorders.contents.answer_next(recorder.OutOfMemory {})
    3 => recorder.Recorders.area_contents.answer_next(recorder.OutOfMemory {})
    4 => recorder.Recorders.play_back.answer_next(recorder.OutOfMemory {})
    5 => recorder.Recorders.acknowledge.answer_next(recorder.OutOfMemory {})
    else => recorder.Recorders.erase.answer_next(recorder.OutOfMemory {})
  }

  version = if call < 6 { Version.legacy } else { Version.replacement }
  mission = "area a 30000\nobserve x a 30000\nresize a 20000\ncontact north 20000"
  expect outcome_of(mission_file.parse(mission), version) fails Failure {
    exit_code: 4,
    message: "the {version.title} version was stopped: there isn't enough memory for the areas",
  }
}
