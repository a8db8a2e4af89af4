// The timing sheet for master control.
import unicode
import ./clock { show_length, show_time }
import ./plan { Outcome, Plan }

fn story_table(plan: Plan) -> Text {
  var rows: List<List<Text>> = [["Story", "Length", "Latest start"]], first = 0
  for passages in plan.segment.passages.chunks_by(passage => passage.heading.line) {
    end = first + passages.size
    length = plan.lengths[first..end].sum()
    rows.push([
      passages[0].heading.title,
      show_length(length),
      show_time(plan.latest_starts[first]),
    ])
    first = end
  }

  unicode.format_table(rows, [:left, :right, :right])
}

fn describe(outcome: Outcome) -> Text {
  match outcome {
    :over(seconds) => "OVERRUN of {count_seconds(seconds)}."
    :on_time => "On time."
    :under(seconds) => "Fits, with {count_seconds(seconds)} to fill."
  }
}

fn count_seconds(seconds: Int) -> Text { seconds.with_noun("second", "seconds") }

fn segment_report(plan: Plan) -> Text {
  segment = plan.segment
  "{show_time(segment.start)} to {show_time(segment.deadline)} ({segment.ending})\n"
    + "{story_table(plan)}{describe(plan.outcome)}\n"
}

pub fn write(title: Text?, plans: [Plan]) -> Text {
  sections = plans.map(segment_report).join("\n")
  if title is some(text) { "{text}\n\n{sections}" } else { sections }
}
