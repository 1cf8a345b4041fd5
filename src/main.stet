// onboard [MISSION]
//
// Reads a mission, and says what's in it.
import cli
import io
import system
import ./mission_file

// Reads a mission from the file, or else from standard input.
data Options { mission: cli.File? }

Options is cli.Cli { mission as "MISSION" }

type Failure { exit_code: u8, message: Text }

fn run(options: Options) {
  contents = io.reader_or_stdin(options.mission?.path()).read_all() catch e {
    fail Failure { exit_code: 2, message: "{e}" }
  }

  mission = mission_file.parse(contents) catch e {
    fail Failure { exit_code: 1, message: "line {e.line_number}: {e.message}" }
  }

  output = "observations: {mission.observations().size}, contacts: {mission.contacts().size}\n"
  io.with_stdout(add => add(output)) catch e {
    fail Failure { exit_code: 3, message: "the report is incomplete: {e.text()}" }
  }
}

fn main() -> u8 {
  options = cli.read<Options>("onboard") catch e { return cli.report(e) }
  run(options) catch failure {
    return io.report(failure.exit_code, "onboard: {system.unquoted_line(failure.message)}")
  }

  0
}
