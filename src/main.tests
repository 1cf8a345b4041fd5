// These tests run the real main on a simulated machine, with the real C model.
import server/scenarios { CommandResult, run_command }
import ./model { Step }

const storm: Str = embed "../missions/solar-storm.txt"
const storm_report: Str = embed "../test/solar-storm.out"
const storm_observations: Str = embed "../test/solar-storm-observations.out"
const storm_contacts: Str = embed "../test/solar-storm-contacts.out"

fn with_tool(scene: fn()) {
  scenarios.run(main, autostart: false, files: [("storm", storm)], scene)
}

test "a mission comes from a file or from standard input" with scenarios {
  with_tool(() => {
    expect run_command("storm") == CommandResult { stdout: storm_report }
    expect run_command("", input: storm) == CommandResult { stdout: storm_report }
  })
}

test "the options add every observation and every contact" with scenarios {
  with_tool(() => {
    expect run_command("--contacts --observations storm")
      == CommandResult { stdout: "{storm_report}\n{storm_observations}\n{storm_contacts}" }
    expect run_command("--contacts storm")
      == CommandResult { stdout: "{storm_report}\n{storm_contacts}" }
  })
}

test "the report says so when the versions get the same observations home" with scenarios {
  mission = each("", "area a 4\nobserve both a 2\ncontact north 2\nobserve neither a 1")
  with_tool(() => {
    expect run_command("", input: mission).stdout.starts_with(
      "Only the new version gets home: nothing\n\nOnly the old version gets home: nothing\n\nTotals"
    )
  })
}

test "a mission that's wrong or missing gets a message and no report" with scenarios {
  with_tool(() => {
    expect run_command("", input: "\narea a")
      == CommandResult { exit_code: 1, stderr: "onboard: line 2: expected: area NAME BLOCKS\n" }
    expect run_command("x")
      == CommandResult { exit_code: 2, stderr: "onboard: \"x\": no such file or folder\n" }
  })
}

// The first observation gets home in both versions, and the second only in the new one.
test "the report doesn't give one observation another's name" with scenarios {
  mission = """
    area a 3
    observe flare a 1
    contact north 1
    observe dust a 2
    observe flare\u{200e} a 1
    contact south 1
    """

  with_tool(() => {
    expect run_command("", input: mission) == CommandResult {
      exit_code: 1,
      stderr: "onboard: line 5: a name can't have a control character or a direction mark\n",
    }
  })
}

test "a version that breaks a rule is named, with the rule" {
  recorder.Recorders.contents.answer_next([])
  expect outcome_of(mission_file.parse(storm), :legacy) fails Failure {
    exit_code: 4,
    message: "the old version was stopped: it doesn't hold the blocks that it should",
  }
}

test "a recorder that doesn't fit in memory stops the run" {
  recorder.Recorders.open.answer_next(recorder.OutOfMemory {})
  expect outcome_of(mission_file.parse(storm), :replacement) fails Failure {
    exit_code: 4,
    message: "the new version was stopped: there isn't enough memory for the areas",
  }
}

// Tries the mission as it's given, and without its deadlines.
fn expect_model_report(given: [Step]) {
  steps = each(copy given, model.without_deadlines(given))
  with_tool(() => {
    ran = run_command("--observations --contacts --timing", input: model.mission_text(steps))
    expect ran.exit_code == 0 and ran.stderr == ""
    expect ran.stdout.lines().map(line => line.words().list().join(" ")).join("\n")
      == model.expected_report(steps)
  })
}

test "the report matches a plain model" (steps: List<Step>) with scenarios {
  expect_model_report(model.valid(steps, 8))
}

test "the report matches a plain model with larger sizes" (steps: List<Step>) with scenarios {
  expect_model_report(model.valid(steps, 300))
}

test "the report matches a plain model on long missions" with scenarios {
  expect_model_report(model.busy_mission(each(0..30), 150, 8))
}

test "the report matches a plain model on missions of hundreds of blocks" with scenarios {
  expect_model_report(model.busy_mission(each(0..8), 40, 300))
}

// The drawn missions seldom send this many blocks from one area in a contact.
test "the report matches a plain model when a contact empties a large area" with scenarios {
  expect_model_report([
    :area(300),
    :observe(0, 290, true, none),
    :contact(300, [(280, 281)]),
    :observe(0, 289, false, none),
    :contact(300, []),
  ])
}

test "the report matches a plain model at the largest capacity" with scenarios {
  most = u32.max_value()
  expect_model_report([
    :area(9),
    :observe(0, 9, false, none),
    :missed(most),
    :contact(most, [(7, most), (2, 2)]),
    :contact(most, [(most, most), (1, 1)]),
  ])
}
