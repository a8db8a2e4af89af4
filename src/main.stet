// backtime SCRIPT
//
// Reads a marked news script and prints its timing sheet. Only this module reads or writes.
import cli
import io
import system
import ./parser
import ./plan { Plan }
import ./report

// Times a marked news script, gives each story its latest start, and proposes drops.
data Options {
  script: cli.FileOrDash,  // the script, or - for standard input
}

Options is cli.Cli { script as "SCRIPT" }

table Exit    | code: u8 {
  fits        | 0
  overruns    | 1
  bad_input   | 2
  lost_output | 3
}

type Failure { exit: Exit, message: Text }

fn run(options: Options) -> Exit {
  source = io.reader_or_stdin(options.script.path()).read_all() catch e {
    fail Failure { exit: :bad_input, message: e.unquoted() }
  }

  script = parser.parse(source) catch mistake {
    fail Failure { exit: :bad_input, message: "line {mistake.line}: {mistake.message}" }
  }

  plans = script.segments.map(segment => Plan(segment))
  io.write_stdout(report.write(script.title, plans)) catch e {
    fail Failure { exit: :lost_output, message: "the timing sheet is incomplete: {e.unquoted()}" }
  }

  if plans.any(plan => plan.outcome is :over(_)) { :overruns } else { :fits }
}

fn main() -> u8 {
  options = cli.read<Options>("backtime") catch e { return cli.report(e) }
  exit = run(options) catch failure {
    return io.report(failure.exit.code, "backtime: {system.unquoted_line(failure.message)}")
  }

  exit.code
}
