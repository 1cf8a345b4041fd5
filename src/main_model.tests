// Compares the whole report with that of the plain model in model.tests.
import server/scenarios { run_command }
import ./main { with_tool }
import ./model { Step }

// Tries the mission as it's given, without its deadlines, and without its resizes.
fn expect_model_report(given: [Step]) {
  steps = each(copy given, model.without_deadlines(given), model.without_resizes(given))
  with_tool(() => {
    ran = run_command("--observations --contacts --timing", input: model.mission_text(steps))
    expect ran.exit_code == 0 and ran.stderr == ""
    expect ran.stdout.lines().map(line => line.words().list().join(" ")).join("\n")
      == model.expected_report(steps)
  })
}

test "the report matches a plain model" (steps: List<Step>) with scenarios {
  expect_model_report(model.valid(steps, 8))
}

test "the report matches a plain model with larger sizes" (steps: List<Step>) with scenarios {
  expect_model_report(model.valid(steps, 300))
}

test "the report matches a plain model on long missions" with scenarios {
  expect_model_report(model.busy_mission(each(0..30), 150, 8))
}

test "the report matches a plain model on missions of hundreds of blocks" with scenarios {
  expect_model_report(model.busy_mission(each(0..8), 40, 300))
}

// The drawn missions seldom send this many blocks from one area in a contact.
test "the report matches a plain model when a contact empties a large area" with scenarios {
  expect_model_report([
    :area(300),
    :observe(0, 290, true, none),
    :contact(300, [(280, 281)]),
    :observe(0, 289, false, none),
    :contact(300, []),
  ])
}

test "the report matches a plain model at the largest capacity" with scenarios {
  most = u32.max_value()
  expect_model_report([
    :area(9),
    :observe(0, 9, false, none),
    :missed(most),
    :contact(most, [(7, most), (2, 2)]),
    :contact(most, [(most, most), (1, 1)]),
  ])
}
