// backtime SCRIPT [--prompter FILE [--spell-figures]]
//
// Reads a marked news script prints its timing sheet and saves its prompter copy. Only this module
// reads or writes.
import cli
import file_details
import io
import system
import ./parser
import ./plan { Plan }
import ./prompter
import ./report

// Times a marked news script, gives each story its latest start, and proposes drops.
data Options {
  script: cli.FileOrDash,  // the script, or - for standard input
  prompter: cli.File?,     // save the prompter copy, without the drops
  spell_figures: Bool,     // write its figures as words
} where prompter is not none or not spell_figures, "--spell-figures needs --prompter"

Options is cli.Cli { script as "SCRIPT", prompter as "--prompter FILE" }

table Exit    | code: u8 {
  fits        | 0
  overruns    | 1
  bad_input   | 2
  lost_output | 3
}

type Failure { exit: Exit, message: Text }

// The prompter copy has lost its markings and its drops, so it mustn't replace the script.
fn read_script(options: Options) -> List<u8> {
  redirected = if options.script.path() is none { io.open_stdin() } else { none }
  if options.prompter is some(output)
      and is_the_script(output.path(), options.script.path(), redirected) {
    fail Failure { exit: :bad_input, message: "--prompter would overwrite the script" }
  }

  if redirected is some(file) { return file.read_all() }
  io.reader_or_stdin(options.script.path()).read_all()
}

fn is_the_script(output: Path, named: Path?, redirected: io.File?) -> Bool {
  if named is some(path) { return io.is_same_file(path, output) }
  redirected is some(file)
    and file_details.metadata(output, true) is some(existing)
    and file_details.metadata_of(file).is_same_file(existing)
}

fn run(options: Options) -> Exit {
  source = read_script(options) catch io.Error(e) {
    fail Failure { exit: :bad_input, message: e.unquoted() }
  }

  script = parser.parse(source) catch mistake {
    fail Failure { exit: :bad_input, message: "line {mistake.line}: {mistake.message}" }
  }

  plans = script.segments.map(segment => Plan(segment))
  if options.prompter is some(output) {
    text = prompter.write(
      script.title,
      plans,
      if options.spell_figures { :in_words } else { :as_written },
    )
    io.save_or_print(output.path(), add => add(text)) catch e {
      fail Failure { exit: :lost_output, message: "can't save the prompter copy: {e.unquoted()}" }
    }
  }

  io.write_stdout(report.write(script.title, plans)) catch e {
    fail Failure { exit: :lost_output, message: "the timing sheet is incomplete: {e.unquoted()}" }
  }

  if plans.any(plan => plan.outcome is :over(_)) { :overruns } else { :fits }
}

fn main() -> u8 {
  options = cli.read<Options>("backtime") catch e { return cli.report(e) }
  exit = run(options) catch failure {
    return io.report(failure.exit.code, "backtime: {system.unquoted_line(failure.message)}")
  }

  exit.code
}
