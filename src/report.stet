// The timing sheet for master control.
import unicode
import ./changes { Change }
import ./clock { Length, show_length, show_time }
import ./plan { Outcome, Plan }
import ./passage { Optional, Passage, Priority }
import ./retiming { Retiming }
import ./script { Extent, Kill }

fn story_row(plan: Plan, first: Size, end: Size, retimed: Retiming?) -> List<Text> {
  heading = plan.segment.passages[first].heading
  is_rest = retimed is some(left) and heading.line < left.place.line
  slots = plan.slots[first..end]
  kept = if plan.segment.passages[first].is_story_emptied() {
    "killed"
  } else if slots.all(slot => slot.is_dropped) {
    "dropped"
  } else {
    show_length(slots.sum(slot => slot.airtime()))
  }

  [
    if is_rest { "{heading.title} (rest)" } else { heading.title },
    show_length(slots.sum(slot => slot.length)),
    kept,
    show_time(plan.latest_starts[first]),
    show_time(plan.uncut_starts[first]),
  ]
}

fn story_table(plan: Plan, retimed: Retiming?) -> Text {
  due_times: List<Int>? = if retimed is none { none } else { plan.due_times() }
  var rows: List<List<Text>> = [["Story", "Written", "Kept", "Latest start", "If uncut"]], first = 0
  if due_times is not none { rows[0].push("Due") }
  for passages in plan.segment.passages.chunks_by(passage => passage.heading.line) {
    var row = story_row(plan, first, first + passages.size, retimed)
    if due_times is some(times) { row.push(show_time(times[first])) }
    rows.push(row)
    first += passages.size
  }

  unicode.format_table(rows, [:left, :right, :right, :right, :right, :right])
}

fn labelled(story: Str, label: Str) -> Text {
  if label.is_empty() { story } else { "{story}: {label}" }
}

table describe_extent(extent: Extent) -> Str {
  :clip         => ""
  :introduction => " (clip and introduction)"
  :passage      => " (and its passage)"
}

fn describe_kill(kill: Kill) -> Text {
  "  line {kill.clip.line}, saves {show_length(kill.saving)}"
    + " - {labelled(kill.story, kill.clip.title)}{describe_extent(kill.extent)}\n"
}

fn kill_list(kills: [Kill]) -> Text {
  if kills.is_empty() { return "" }
  "Killed:\n" + kills.map(describe_kill).join("")
}

fn describe_drop(passage: Passage, optional: Optional, saving: Length) -> Text {
  // An introduction may be above the marked line, so the sheet says that it goes too.
  note = if passage.has_introduced_clip() { " (clip and introduction)" } else { "" }
  "  priority {optional.priority}, line {optional.line}, saves {show_length(saving)}"
    + " - {labelled(passage.heading.title, optional.label)}{note}\n"
}

// Lists the drops by priority, and then in the script's order.
fn drop_list(plan: Plan) -> Text {
  :over(seconds) = plan.uncut_outcome else return ""
  var drops = List<(Priority, Text)>()
  for at, passage in plan.segment.passages {
    if plan.slots[at].is_dropped and passage.marking is :optional(optional) {
      drops.push((optional.priority, describe_drop(passage, optional, plan.slots[at].length)))
    }
  }

  if drops.is_empty() { return "" }
  "As written it's {count_seconds(seconds)} over. Drop:\n"
    + drops.sorted_by(drop => drop.0).map(drop => drop.1).join("")
}

fn describe_change(change: Change) -> Text {
  fate = if change.is_dropped { "now out" } else { "back in" }
  "  {fate}, line {change.optional.line} - {labelled(change.story, change.optional.label)}\n"
}

fn change_list(changed: [Change]) -> Text {
  if changed.is_empty() { return "" }
  "Changes from the plan:\n" + changed.map(describe_change).join("")
}

fn describe(outcome: Outcome) -> Text {
  match outcome {
    :over(seconds) => "OVERRUN of {count_seconds(seconds)}."
    :on_time => "On time."
    :under(seconds) => "Fits, with {count_seconds(seconds)} to fill."
  }
}

fn count_seconds(seconds: Int) -> Text { seconds.with_noun("second", "seconds") }

fn segment_report(plan: Plan, retimed: Retiming?, changed: [Change]) -> Text {
  segment = plan.segment
  "{show_time(segment.start)} to {show_time(segment.deadline)} ({segment.ending})\n"
    + "{story_table(plan, retimed)}{kill_list(segment.kills)}{drop_list(plan)}"
    + "{change_list(changed)}{describe(plan.outcome)}\n"
}

// Takes a list of changes for each plan.
pub fn write(
  title: Text?,
  plans: [Plan],
  changed: [List<Change>],
  retimed: Retiming? = none,
) -> Text {
  var sheet = if title is some(text) { "{text}\n\n" } else { "" }
  for at, plan in plans {
    if at > 0 { sheet.add("\n") }
    sheet.add(segment_report(plan, retimed, changed[at]))
  }

  sheet
}
