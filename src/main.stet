// backtime SCRIPT [--prompter FILE [--spell-figures]]
//
// Reads a marked news script prints its timing sheet and saves its prompter copy. Only this module
// reads or writes.
import cli
import file_details
import io
import system
import ./drops { kept_time }
import ./parser
import ./plan { Plan, available_time }
import ./prompter
import ./report
import ./script { Script }

// Times a marked news script, gives each story its latest start, and proposes drops.
data Options {
  script: cli.FileOrDash,  // the script, or - for standard input
  prompter: cli.File?,     // save the prompter copy, without the drops
  spell_figures: Bool,     // write its figures as words
} where prompter is not none or not spell_figures, "--spell-figures needs --prompter"

Options is cli.Cli { script as "SCRIPT", prompter as "--prompter FILE" }

table Exit    | code: u8 {
  fits        | 0
  overruns    | 1
  bad_input   | 2
  lost_output | 3
}

type Failure { exit: Exit, message: Text }

// The prompter copy has lost its markings and its drops, so it mustn't replace the script.
fn read_script(options: Options) -> List<u8> {
  redirected = if options.script.path() is none { io.open_stdin() } else { none }
  if options.prompter is some(output)
      and is_the_script(output.path(), options.script.path(), redirected) {
    fail Failure { exit: :bad_input, message: "--prompter would overwrite the script" }
  }

  if redirected is some(file) { return file.read_all() }
  io.reader_or_stdin(options.script.path()).read_all()
}

fn is_the_script(output: Path, named: Path?, redirected: io.File?) -> Bool {
  if named is some(path) { return io.is_same_file(path, output) }
  redirected is some(file)
    and file_details.metadata(output, true) is some(existing)
    and file_details.metadata_of(file).is_same_file(existing)
}

fn exit_for(plans: [Plan]) -> Exit {
  claim result
    == if plans.any(plan => kept_time(plan.slots) > available_time(plan.segment)) {
      :overruns
    } else {
      :fits
    }

  if plans.any(plan => plan.outcome is :over(_)) { :overruns } else { :fits }
}

spec fn covers(plans: [Plan], script: Script) -> Bool {
  plans.map(plan => plan.segment) == script.segments
}

fn run(options: Options) -> Exit {
  // The sheet, the prompter copy and the exit code come from the same plans, of every segment.
  claim before report.write(_, plans) {
    any parser.parse(_) returned script { covers(plans, script) }
  }

  claim before report.write(_, plans) {
    every prompter.write(_, prompted, _) returned _ { prompted == plans }
  }

  claim if succeeds {
    any report.write(_, plans) returned _ { result == exit_for(plans) }
  }

  claim if succeeds and options.prompter is not none {
    prompter.write returned _ and io.save_or_print returned _
  }

  source = read_script(options) catch io.Error(e) {
    fail Failure { exit: :bad_input, message: e.unquoted() }
  }

  script = parser.parse(source) catch mistake {
    fail Failure { exit: :bad_input, message: "line {mistake.line}: {mistake.message}" }
  }

  plans = script.segments.map(segment => Plan(segment))
  if options.prompter is some(output) {
    text = prompter.write(
      script.title,
      plans,
      if options.spell_figures { :in_words } else { :as_written },
    )
    io.save_or_print(output.path(), add => add(text)) catch e {
      fail Failure { exit: :lost_output, message: "can't save the prompter copy: {e.unquoted()}" }
    }
  }

  io.write_stdout(report.write(script.title, plans)) catch e {
    fail Failure { exit: :lost_output, message: "the timing sheet is incomplete: {e.unquoted()}" }
  }

  exit_for(plans)
}

fn main() -> u8 {
  claim if run(_) returned :fits { result == 0 }
  claim if run(_) returned :overruns { result == 1 }

  options = cli.read<Options>("backtime") catch e { return cli.report(e) }
  exit = run(options) catch failure {
    return io.report(failure.exit.code, "backtime: {system.unquoted_line(failure.message)}")
  }

  exit.code
}
