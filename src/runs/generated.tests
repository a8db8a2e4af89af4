// Runs the real main on generated scripts, and compares all that it does with the model.
import server/scenarios { CommandResult, read_file, run_command }
import ../main { with_tool }
import ../model { Bulletin, Model, Story, Stretch }

fn expect_run_to_match(model: Model, options: Str = "") {
  with_tool(() => {
    expect run_command("- --prompter old.txt {options}", input: model.source())
      == CommandResult { exit_code: if model.overruns { 1 } else { 0 }, stdout: model.sheet }
    expect read_file("old.txt") == model.prompter_copy()
  })
}

test "the exit code, the sheet and the saved copy match the model's" (generated: Bulletin)
    with scenarios {
  expect_run_to_match(Model(generated))
}

test "a retimed run's exit code, sheet and saved copy match the model's" (
  generated: Bulletin,
  pick: Size,
  share: u8,
) with scenarios {
  whole = Model(generated)
  places = whole.places()
  if places.is_empty() { return }
  line = places[pick % places.size]
  (at, model) = whole.retimed(line, share)
  expect_run_to_match(model, "--from {line} --at {at}")
}

fn compare_run_with_kills(scripted: Bulletin, bits: u16) {
  whole = Model(scripted)
  killed = whole.pick_clips(bits)
  options = killed.reversed().map(line => "--kill {line}").join(" ")
  expect_run_to_match(whole.after_kills(killed), options)
}

test "a run with kills has the model's exit code, sheet and saved copy" (
  generated: Bulletin,
  bits: u16,
) with scenarios {
  compare_run_with_kills(generated, bits)
}

// Generated scripts seldom have a kill that makes a passage stay, as this one's first clip's does.
fn row_with_optional_middle() -> Bulletin {
  story: Story = [
    (:talk(:anna, 0), :required),
    (:clip(1), :required),
    (:clip(2), :optional(1, false)),
    (:clip(3), :required),
  ]

  Bulletin { start: 0, stretches: [Stretch { stories: [story], share: 150, break_seconds: 0 }] }
}

test "the kills in a row of clips are carried out as the model's are" with scenarios {
  compare_run_with_kills(row_with_optional_middle(), u16(each(1..8)))
}
