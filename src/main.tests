// These tests run the real main on a simulated machine, with the real C model.
import server/scenarios { CommandResult, run_command }
import ./model { Step }

const storm: Str = embed "../missions/solar-storm.txt"
const storm_report: Str = embed "../test/solar-storm.out"
const storm_observations: Str = embed "../test/solar-storm-observations.out"
const storm_contacts: Str = embed "../test/solar-storm-contacts.out"

pub fn with_tool(scene: fn()) {
  scenarios.run(main, autostart: false, files: [("storm", storm)], scene)
}

pub fn expect_report(options: Str, mission: Str, expected: Str) {
  with_tool(() => {
    expect run_command(options, input: "{mission}\n") == CommandResult { stdout: "{expected}\n" }
  })
}

test "a mission comes from a file or from standard input" with scenarios {
  with_tool(() => {
    expect run_command("storm") == CommandResult { stdout: storm_report }
    expect run_command("", input: storm) == CommandResult { stdout: storm_report }
  })
}

test "the options add every observation and every contact" with scenarios {
  with_tool(() => {
    expect run_command("--contacts --observations storm")
      == CommandResult { stdout: "{storm_report}\n{storm_observations}\n{storm_contacts}" }
    expect run_command("--contacts storm")
      == CommandResult { stdout: "{storm_report}\n{storm_contacts}" }
  })
}

test "the report says so when the versions get the same observations home" with scenarios {
  mission = each("", "area a 4\nobserve both a 2\ncontact north 2\nobserve neither a 1")
  with_tool(() => {
    expect run_command("", input: mission).stdout.starts_with(
      "Only the new version gets home: nothing\n\nOnly the old version gets home: nothing\n\nTotals"
    )
  })
}

test "a mission that's wrong or missing gets a message and no report" with scenarios {
  with_tool(() => {
    expect run_command("", input: "\narea a")
      == CommandResult { exit_code: 1, stderr: "onboard: line 2: expected: area NAME BLOCKS\n" }
    expect run_command("x")
      == CommandResult { exit_code: 2, stderr: "onboard: \"x\": no such file or folder\n" }
  })
}

// The first observation gets home in both versions, and the second only in the new one.
test "the report doesn't give one observation another's name" with scenarios {
  mission = """
    area a 3
    observe flare a 1
    contact north 1
    observe dust a 2
    observe flare\u{200e} a 1
    contact south 1
    """

  with_tool(() => {
    expect run_command("", input: mission) == CommandResult {
      exit_code: 1,
      stderr: "onboard: line 5: a name can't have a control character or a direction mark\n",
    }
  })
}

test "a version that breaks a rule is named, with the rule" {
  recorder.Recorders.contents.answer_next([])
  expect outcome_of(mission_file.parse(storm), :legacy) fails Failure {
    exit_code: 4,
    message: "the old version was stopped: it doesn't hold the blocks that it should",
  }
}

test "a recorder that doesn't fit in memory stops the run" {
  recorder.Recorders.open.answer_next(recorder.OutOfMemory {})
  expect outcome_of(mission_file.parse(storm), :replacement) fails Failure {
    exit_code: 4,
    message: "the new version was stopped: there isn't enough memory for the areas",
  }
}

test "a new size that doesn't fit in memory stops the run in the same way" {
  recorder.Recorders.resize.answer_next(recorder.OutOfMemory {})
  expect outcome_of(mission_file.parse("area a 1\nresize a 2"), :legacy) fails Failure {
    exit_code: 4,
    message: "the old version was stopped: there isn't enough memory for the areas",
  }
}

test "any other call that's refused memory stops the run in the same way" {
  call = each(0..7)
  match call {
    0 => recorder.Recorders.check_room.answer_next(recorder.OutOfMemory {})
    1 => recorder.Recorders.record.answer_next(recorder.OutOfMemory {})
    2 => recorder.Recorders.contents.answer_next(recorder.OutOfMemory {})
    3 => recorder.Recorders.area_contents.answer_next(recorder.OutOfMemory {})
    4 => recorder.Recorders.play_back.answer_next(recorder.OutOfMemory {})
    5 => recorder.Recorders.acknowledge.answer_next(recorder.OutOfMemory {})
    else => recorder.Recorders.erase.answer_next(recorder.OutOfMemory {})
  }

  version = if call < 6 { Version.legacy } else { Version.replacement }
  mission = "area a 30000\nobserve x a 30000\nresize a 20000\ncontact north 20000"
  expect outcome_of(mission_file.parse(mission), version) fails Failure {
    exit_code: 4,
    message: "the {version.title} version was stopped: there isn't enough memory for the areas",
  }
}

// Tries the mission as it's given, without its deadlines, and without its resizes.
fn expect_model_report(given: [Step]) {
  steps = each(copy given, model.without_deadlines(given), model.without_resizes(given))
  with_tool(() => {
    ran = run_command("--observations --contacts --timing", input: model.mission_text(steps))
    expect ran.exit_code == 0 and ran.stderr == ""
    expect ran.stdout.lines().map(line => line.words().list().join(" ")).join("\n")
      == model.expected_report(steps)
  })
}

test "the report matches a plain model" (steps: List<Step>) with scenarios {
  expect_model_report(model.valid(steps, 8))
}

test "the report matches a plain model with larger sizes" (steps: List<Step>) with scenarios {
  expect_model_report(model.valid(steps, 300))
}

test "the report matches a plain model on long missions" with scenarios {
  expect_model_report(model.busy_mission(each(0..30), 150, 8))
}

test "the report matches a plain model on missions of hundreds of blocks" with scenarios {
  expect_model_report(model.busy_mission(each(0..8), 40, 300))
}

// The drawn missions seldom send this many blocks from one area in a contact.
test "the report matches a plain model when a contact empties a large area" with scenarios {
  expect_model_report([
    :area(300),
    :observe(0, 290, true, none),
    :contact(300, [(280, 281)]),
    :observe(0, 289, false, none),
    :contact(300, []),
  ])
}

test "the report matches a plain model at the largest capacity" with scenarios {
  most = u32.max_value()
  expect_model_report([
    :area(9),
    :observe(0, 9, false, none),
    :missed(most),
    :contact(most, [(7, most), (2, 2)]),
    :contact(most, [(most, most), (1, 1)]),
  ])
}

test "a wrong deadline is a mistake at its line" with scenarios {
  with_tool(() => {
    expect run_command("", input: "area a 4\nobserve x a 2 within 0\n") == CommandResult {
      exit_code: 1,
      stderr: "onboard: line 2: expected a number from 1 to 4294967295, but found 0\n",
    }

    twice = "area a 4\nobserve within a 1 within 1\nobserve x a 2 within 1 within 2\n"
    expect run_command("", input: twice) == CommandResult {
      exit_code: 1,
      stderr: "onboard: line 3: expected: observe NAME AREA BLOCKS [protected] [within N]\n",
    }
  })
}

test "a wrong resize is a mistake at its line" with scenarios {
  with_tool(() => {
    expect run_command("", input: "area a 4\nresize b 2\narea b 4\n") == CommandResult {
      exit_code: 1,
      stderr: "onboard: line 2: no area named b comes before this line\n",
    }

    expect run_command("", input: "area a 4\nresize a 2\nresize a 0\n") == CommandResult {
      exit_code: 1,
      stderr: "onboard: line 3: expected a number from 1 to 4294967295, but found 0\n",
    }
  })
}

test "a name with an invisible character is a mistake at its line" with scenarios {
  line = each("observe storm\u{200b} a 1\ncontact north 2", "contact nor\u{ad}th 2")
  with_tool(() => {
    expect run_command("", input: "area a 9\nobserve storm a 2\n{line}\n") == CommandResult {
      exit_code: 1,
      stderr: "onboard: line 3: a name can't have an invisible character\n",
    }
  })
}

test "a comment may have invisible characters, and a mission a byte order mark" with scenarios {
  mission = """
    \u{feff}area a 9  # pasted\u{200b} from\u{ad} a\u{2060} plan\u{feff}
    observe storm a 2
    contact north 2
    """

  expected = """
    Only the new version gets home: nothing

    Only the old version gets home: nothing

    Totals                       old  new
    observations made              1    1
      home                         1    1
    protected observations made    0    0
      home                         0    0
    blocks recorded                2    2
      delivered                    2    2
      still waiting                0    0
      lost (overwritten)           0    0
      lost (no room)               0    0
    blocks sent                    2    2
      already delivered            0    0

    Observation  kind     blocks  old          new
    storm        routine       2  2 delivered  2 delivered
    """

  expect_report("--observations", mission, expected)
}

test "areas of the largest size get their report" with scenarios {
  mission = """
    area a 4294967295
    area b 2
    observe x a 3
    observe y b 3
    resize b 4294967295
    observe z b 2
    resize a 4294967294
    contact north 7
    """

  expected = """
    Only the new version gets home: nothing

    Only the old version gets home: nothing

    Totals                       old  new
    observations made              3    3
      home                         2    2
    protected observations made    0    0
      home                         0    0
    blocks recorded                8    8
      delivered                    7    7
      still waiting                0    0
      lost (overwritten)           1    1
      lost (no room)               0    0
    blocks sent                    7    7
      already delivered            0    0

    Observation  kind     blocks  old                                new
    x            routine       3  3 delivered                        3 delivered
    y            routine       3  2 delivered, 1 lost (overwritten)  2 delivered, 1 lost (overwritten)
    z            routine       2  2 delivered                        2 delivered
    """

  expect_report("--observations", mission, expected)
}

test "a full area of a million blocks gets its report" with scenarios {
  mission = """
    area a 1000000
    observe survey a 600000
    observe log a 1500 protected
    observe map a 398000
    contact north 2000 lose 2 700-709 1600
    observe flood a 1200 within 2
    contact south 1000 missed
    contact east 2000 lose 1500-1510
    observe storm a 5000
    contact west 6000
    """

  expected = """
    Only the new version gets home:
    observation  kind       blocks  in the old version
    log          protected    1500  1500 waiting
    flood        routine      1200  1200 waiting
    storm        routine      5000  5000 waiting

    Only the old version gets home: nothing

    Only the new version is on time:
    observation  kind     due  in the old version
    flood        routine    3  overdue

    Only the old version is on time: nothing

    Totals                            old      new
    observations made                   5        5
      home                              0        3
    protected observations made         1        1
      home                              0        1
    blocks recorded               1005700  1005700
      delivered                      8687     9977
      still waiting                994000   994000
      lost (overwritten)             3013     1723
      lost (no room)                    0        0
    blocks sent                     11000    11000
      already delivered              2280        0
    observations with a deadline        1        1
      on time                           0        1
      late                              0        0
      lost                              0        0
      overdue                           1        0
      not yet due                       0        0

    Observation  kind       blocks  old                                                      new
    survey       routine    600000  8687 delivered, 588300 waiting, 3013 lost (overwritten)  598277 waiting, 1723 lost (overwritten)
    log          protected    1500  1500 waiting                                             1500 delivered
    map          routine    398000  398000 waiting                                           2277 delivered, 395723 waiting
    flood        routine      1200  1200 waiting                                             1200 delivered
    storm        routine      5000  5000 waiting                                             5000 delivered

    Contact         capacity  version  sent  acknowledged  in order
    north               2000  old      2000          1988  2000 survey
                              new      2000          1988  1500 log, 500 map
    south (missed)      1000  old      1000             0  1000 survey
                              new      1000             0  11 log, 989 flood
    east                2000  old      2000          1989  2000 survey
                              new      2000          1989  11 log, 1200 flood, 789 map
    west                6000  old      6000          6000  6000 survey
                              new      6000          6000  5000 storm, 1000 map

    Observation  kind       due  old      new
    survey       routine      -  lost     lost
    log          protected    -  waiting  home at contact 3 (east)
    map          routine      -  waiting  waiting
    flood        routine      3  overdue  on time at contact 3 (east)
    storm        routine      -  waiting  home at contact 4 (west)
    """

  expect_report("--observations --contacts --timing", mission, expected)
}
