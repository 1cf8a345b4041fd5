// onboard [--observations] [--contacts] [--timing] [MISSION]
//
// Runs a mission under the old recorder and the new, and reports what each one gets home.
import cli
import io
import system
import ./mission { Mission }
import ./mission_file
import ./replay { Outcome, Version }
import ./report { Comparison }
import ./recorder
import ./ledger

// Compares what the old and new recorders get home. With no MISSION, it reads standard input.
data Options {
  mission: cli.File?,
  observations: Bool,  // also show what became of every observation's blocks
  contacts: Bool,      // also show what each version sent in every contact
  timing: Bool,        // also show when every observation was due, and when it got home
}

Options is cli.Cli { mission as "MISSION" }

type Failure { exit_code: u8, message: Text }

fn outcome_of(mission: Mission, version: Version) -> Outcome {
  proved require mission.has_its_areas()

  replay.run(mission, version) catch e {
    reason = match e {
      recorder.OutOfMemory(_) => "there isn't enough memory for the areas"
      ledger.Violation(violation) => violation.message
    }

    fail Failure { exit_code: 4, message: "the {version.title} version was stopped: {reason}" }
  }
}

fn run(options: Options) {
  // Both versions run the mission that was read, and each outcome is reported under its own name.
  claim before replay.run(given, _) { last mission_file.parse returned parsed and parsed == given }
  claim before Comparison.summary(compared) {
    last mission_file.parse returned parsed
      and parsed == compared.mission
      and is_outcome(:legacy, compared.legacy)
      and is_outcome(:replacement, compared.replacement)
  }

  // Nothing is printed if either version was stopped.
  claim if replay.run failed _ { fails }
  claim before io.with_stdout { replay.run never failed }

  contents = io.reader_or_stdin(options.mission?.path()).read_all() catch e {
    fail Failure { exit_code: 2, message: "{e}" }
  }

  mission = mission_file.parse(contents) catch e {
    fail Failure { exit_code: 1, message: "line {e.line_number}: {e.message}" }
  }

  legacy = outcome_of(mission, :legacy)
  replacement = outcome_of(mission, :replacement)
  comparison = Comparison { mission, legacy, replacement }
  var output = comparison.summary()
  if options.observations { output.add("\n{comparison.every_observation()}") }
  if options.contacts { output.add("\n{comparison.every_contact()}") }
  if options.timing { output.add("\n{comparison.every_standing()}") }

  io.with_stdout(add => add(output)) catch e {
    fail Failure { exit_code: 3, message: "the report is incomplete: {e.text()}" }
  }
}

spec fn is_outcome(version: Version, outcome: Outcome) -> Bool {
  any replay.run(_, ran) returned given { ran == version and given == outcome }
}

fn main() -> u8 {
  // A version that's stopped leaves no report, or part of one, and the exit code says so.
  claim if replay.run failed _ { result == 4 and io.printed() == "".bytes }

  options = cli.read<Options>("onboard") catch e { return cli.report(e) }
  run(options) catch failure {
    return io.report(failure.exit_code, "onboard: {system.unquoted_line(failure.message)}")
  }

  0
}
