// backtime SCRIPT [--prompter FILE [--spell-figures]] [--from PLACE --at HH:MM:SS] [--kill LINE]...
//
// Reads a marked news script, prints its timing sheet and saves its prompter copy. Only this module
// reads or writes.
import cli
import io
import system
import ./changes
import ./drops { kept_time }
import ./kills
import ./parser
import ./plan { Plan, available_time }
import ./prompter
import ./recognition
import ./report
import ./retiming { Position, Retiming }
import ./script { Place, Script, Segment }

// Times a marked news script, gives each story its latest start, and proposes drops.
data Options {
  script: cli.FileOrDash,  // the script, or - for standard input
  prompter: cli.File?,     // save the prompter copy, without the drops
  spell_figures: Bool,     // write its figures as words
  from: Text?,             // retime from this story's title or line's number
  at: Text?,               // when that place is reached
  kill: List<Text>,        // take out the clip on this line
}
  where prompter is not none or not spell_figures, "--spell-figures needs --prompter",
    at is not none or from is none, "--from needs --at",
    from is not none or at is none, "--at needs --from"

Options is cli.Cli {
  script as "SCRIPT",
  prompter as "--prompter FILE",
  from as "--from PLACE",
  at as "--at HH:MM:SS",
  kill as "--kill LINE"
}

table Exit    | code: u8 {
  fits        | 0
  overruns    | 1
  bad_input   | 2
  lost_output | 3
}

type Failure { exit: Exit, message: Text }

// This goes by what's in the file, since a script that arrives through a pipe has no name.
fn holds_a_script(path: Path) -> Bool {
  io.stat(path) is some(stat) and stat.kind is :file and recognition.is_script(io.read(path))
}

// The prompter copy has lost its markings and its drops, so it mustn't replace a script.
fn save_prompter_copy(path: Path, text: Str) {
  claim before io.save_or_print(_, _) { holds_a_script(path) returned false }
  claim if succeeds { io.save_or_print returned _ }

  if holds_a_script(path) {
    fail Failure { exit: :bad_input, message: "--prompter would overwrite a script" }
  }

  io.save_or_print(path, add => add(text))
}

fn exit_for(plans: [Plan]) -> Exit {
  claim result
    == if plans.any(plan => kept_time(plan.slots) > available_time(plan.segment)) {
      :overruns
    } else {
      :fits
    }

  if plans.any(plan => plan.outcome is :over(_)) { :overruns } else { :fits }
}

spec fn covers(plans: [Plan], segments: [Segment]) -> Bool {
  plans.map(plan => plan.segment) == segments
}

// Returns none if there's nothing to kill, which saves copying the script.
fn after_kills(script: Script, names: [Text], place: Place?) -> List<Segment>? {
  claim if succeeds { (result is none) == names.is_empty() }
  claim if succeeds and result is some(segments) {
    kills.apply(script.segments, names, place) returned segments
  }

  if names.is_empty() { return none }
  kills.apply(script.segments, names, place) catch e {
    fail Failure { exit: :bad_input, message: e.message }
  }
}

fn run(options: Options) -> Exit {
  // The sheet, the prompter copy and the exit code come from the same plans, of every segment
  // that's left after the kills.
  claim before report.write(_, plans, _, _) {
    any parser.parse(_) returned script {
      any after_kills(written, names, above) returned killed {
        remaining = killed else script.segments
        written == script
          and names == options.kill
          and if options.from is some(from) and options.at is some(at) {
            any Position.new(whole, place, time) returned position {
              whole == script
                and place == from
                and time == at
                and above == position.place
                and any Retiming.new(segments, reached) returned left {
                  segments == remaining and reached == position and covers(plans, left.segments)
                }
            }
          } else {
            above is none and covers(plans, remaining)
          }
      }
    }
  }

  claim before report.write(_, plans, _, _) {
    every prompter.write(_, prompted, _) returned _ { prompted == plans }
  }

  claim if succeeds {
    any report.write(_, plans, _, _) returned _ { result == exit_for(plans) }
  }

  claim if succeeds and options.prompter is not none {
    prompter.write returned _ and save_prompter_copy returned _
  }

  source = io.reader_or_stdin(options.script.path()).read_all() catch e {
    fail Failure { exit: :bad_input, message: e.unquoted() }
  }

  script = parser.parse(source) catch mistake {
    fail Failure { exit: :bad_input, message: "line {mistake.line}: {mistake.message}" }
  }

  position: Position? = if options.from is some(from) and options.at is some(at) {
    Position(script, from, at) catch e { fail Failure { exit: :bad_input, message: e.message } }
  } else {
    none
  }

  killed = after_kills(script, options.kill, position?.place)
  remaining = killed else script.segments
  retimed = position.map(reached => Retiming(remaining, reached))
  plans = (retimed?.segments else remaining).map(segment => Plan(segment))
  if options.prompter is some(output) {
    text = prompter.write(
      script.title,
      plans,
      if options.spell_figures { :in_words } else { :as_written },
    )
    save_prompter_copy(output.path(), text) catch io.Error(e) {
      fail Failure { exit: :lost_output, message: "can't save the prompter copy: {e.unquoted()}" }
    }
  }

  sheet = report.write(script.title, plans, changes.list_all(script.segments, plans), retimed)
  io.write_stdout(sheet) catch e {
    fail Failure { exit: :lost_output, message: "the timing sheet is incomplete: {e.unquoted()}" }
  }

  exit_for(plans)
}

fn main() -> u8 {
  claim if run(_) returned :fits { result == 0 }
  claim if run(_) returned :overruns { result == 1 }

  options = cli.read<Options>("backtime") catch e { return cli.report(e) }
  exit = run(options) catch failure {
    return io.report(failure.exit.code, "backtime: {system.unquoted_line(failure.message)}")
  }

  exit.code
}
