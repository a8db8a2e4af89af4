// Compares what the program makes of generated scripts with what the model does.
import ./changes
import ./kills
import ./model {
  Bulletin, Marking, Model, Part, Story, Stretch, clip_lines, introduced_by, is_to_come,
  marked_with, parts_of,
}
import ./parser
import ./plan { Plan }
import ./prompter
import ./report
import ./retiming { Position, Retiming }
import ./script { Place, Script }

fn sheet_for(script: Script, plans: [Plan], retimed: Retiming? = none) -> Text {
  report.write(script.title, plans, changes.list_all(script.segments, plans), retimed)
}

fn compare_with_model(bulletin: Bulletin) {
  model = Model(bulletin)
  script = parser.parse(model.source())
  plans = script.segments.map(segment => Plan(segment))
  expect sheet_for(script, plans) == model.sheet
  expect prompter.write(script.title, plans, :as_written) == model.prompter_copy()
  expect prompter.write(script.title, plans, :in_words)
    == model.prompter_copy().replace("} 21 [", "} twenty-one [")

  for lines in model.refused {
    expect parser.parse(lines.join("\n")) fails parser.Mistake {
      line: lines.size,
      message: "this clip and its introduction have to be in the same @optional passage",
    }
  }
}

test "the timing sheet and the prompter copy match a plain model" (bulletin: Bulletin) {
  compare_with_model(bulletin)
}

fn compare_retimings_with_model(bulletin: Bulletin, share: u8) {
  whole = Model(bulletin)
  script = parser.parse(whole.source())
  places = whole.places()
  for line in 0..=whole.lines.size + 1 {
    if not places.has(line) {
      expect not script.places.any(place => place.line == line)
      continue
    }

    (at, model) = whole.retimed(line, share)
    retimed = Retiming(script.segments, Position(script, "{line}", at))
    plans = retimed.segments.map(segment => Plan(segment))
    expect sheet_for(script, plans, retimed) == model.sheet
    expect prompter.write(script.title, plans, :as_written) == model.prompter_copy()
  }
}

test "retiming from every line matches a plain model" (bulletin: Bulletin, share: u8) {
  set_time_limit(120s)
  compare_retimings_with_model(bulletin, share)
}

// Looks at the prompter copy itself, whatever the model's rules for kills say.
fn check_clips_and_introductions(whole: Model, killed: [Int], place: Int?, prompted: Str) {
  for line in killed { expect not prompted.contains(" of {line}]") }
  for story in whole.sections.flat_map(section => section.stories) {
    for at, words in story.parts {
      row = introduced_by(story.parts, at)
      if is_to_come(words.line, place) and not row.is_empty() {
        expect prompted.contains("\{{words.line}.")
          == row.any(line => prompted.contains(" of {line}]"))
      }
    }
  }
}

fn check_killed_passages(whole: Model, killed: [Int], place: Int?, prompted: Str) {
  parts = whole.sections.flat_map(section => parts_of(section.stories))
  for placed in parts {
    clips = clip_lines(marked_with(parts, placed.mark else continue))
    if not clips.is_empty() and clips.all(line => is_to_come(line, place) and killed.has(line)) {
      expect not placed.texts().any(text => prompted.contains(text))
    }
  }
}

fn compare_kills_at(whole: Model, killed: [Int], place: Int?, share: u8) {
  script = parser.parse(whole.source())
  names = killed.map(line => "{line}")
  from: Place? = script.places.first_where(found => found.line == place)
  remaining = kills.apply(script.segments, names, from)
  (at, model) = match place {
    some(line) => whole.retimed(line, share, killed)
    none => ("", whole.after_kills(killed))
  }

  retimed = place.map(line => Retiming(remaining, Position(script, "{line}", at)))
  plans = (retimed?.segments else remaining).map(segment => Plan(segment))
  prompted = prompter.write(script.title, plans, :as_written)
  expect sheet_for(script, plans, retimed) == model.sheet
  expect prompted == model.prompter_copy()
  check_clips_and_introductions(whole, killed, place, prompted)
  check_killed_passages(whole, killed, place, prompted)
}

fn compare_kills_with_model(whole: Model, killed: [Int], share: u8) {
  compare_kills_at(whole, killed, none, share)
  for line in whole.places() { compare_kills_at(whole, killed, line, share) }
}

test "kills match a plain model, from the top and from every place" (
  bulletin: Bulletin,
  bits: u16,
  share: u8,
) {
  set_time_limit(120s)
  whole = Model(bulletin)
  compare_kills_with_model(whole, whole.pick_clips(bits), share)
}

fn any_marking() -> Marking { each(Marking.required, :optional(1, false), :as_before) }

fn any_part() -> (Part, Marking) {
  (each(Part.talk(:anna, 2), :live(:punctuation(:ben)), :clip(3)), any_marking())
}

// Generated stories seldom have a run of clips, or a choice between passages of one priority.
test "every story of three parts and a clip matches the model" {
  set_time_limit(120s)
  last = (Part.clip(2), any_marking())
  story: Story = [any_part(), any_part(), any_part(), last]
  stretch = Stretch { stories: [story], share: each(0, 150), break_seconds: 0 }
  compare_with_model(Bulletin { start: 0, stretches: [stretch] })
}

test "every story of two parts and a clip matches the model when it's retimed" {
  set_time_limit(120s)
  last = (Part.clip(2), any_marking())
  next: Story = [(:talk(:ben, 0), :optional(1, true))]
  stretch = Stretch {
    stories: [[any_part(), any_part(), last], next],
    share: 150,
    break_seconds: 0,
  }

  for share in [0, 100, 255] {
    compare_retimings_with_model(Bulletin { start: 0, stretches: [stretch] }, u8(share))
  }
}

fn compare_every_choice_of_kills(story: Story) {
  next: Story = [(:talk(:ben, 0), :optional(1, true))]
  stretch = Stretch { stories: [story, next], share: 120, break_seconds: 0 }
  whole = Model(Bulletin { start: 0, stretches: [stretch] })
  for bits in 1..1 << whole.pick_clips(0xffff).size {
    compare_kills_with_model(whole, whole.pick_clips(u16(bits)), 100)
  }
}

test "every choice of kills from an introduction, a part and two clips matches the model" {
  set_time_limit(120s)
  story: Story = [
    (:talk(:anna, 2), each(Marking.required, :optional(2, false))),
    (each(Part.talk(:ben, 0), :pictures(1, []), :clip(4)), any_marking()),
    (:clip(3), any_marking()),
    (:clip(2), any_marking()),
  ]

  compare_every_choice_of_kills(story)
}

test "every choice of kills from three clips with parts between them matches the model" {
  set_time_limit(120s)
  after = each(Part.talk(:ben, 0), :pictures(1, [:direction]))
  story: Story = [
    (:talk(:anna, 2), :required),
    (:clip(3), each(Marking.required, :optional(2, false))),
    (after, any_marking()),
    (:clip(2), any_marking()),
    (after, :as_before),
    (:clip(4), each(Marking.required, :as_before)),
  ]

  compare_every_choice_of_kills(story)
}

test "every choice of kills from a row of four clips matches the model" {
  set_time_limit(120s)
  story: Story = [
    (:talk(:anna, 2), :required),
    (:clip(1), :required),
    (:clip(4), each(Marking.required, :optional(1, true))),
    (:live(:direction), any_marking()),
    (:clip(3), any_marking()),
    (:clip(2), any_marking()),
  ]

  compare_every_choice_of_kills(story)
}

// Generated stories seldom add up to a whole second from fractions.
test "stories that run to thirds of a second are due when the model says" {
  var stories = List<Story>()
  for _ in 0..4 { stories.push([(:talk(:anna, each(0, 1, 2)), :required)]) }
  stretch = Stretch { stories, share: 255, break_seconds: 0 }
  compare_retimings_with_model(Bulletin { start: 0, stretches: [stretch] }, 0)
}

const any_lines = [
  "@story S",
  "@clip 0:09",
  "@pictures 0:02",
  "@optional 1",
  "@optional 2",
  "@end",
  "",
  "[CAM 1]",
  "A: £5m \{hint}",
  "more words",
  "@break 0:00:05 0:00",
  "[",
  "]",
]

test "any lines are either refused or timed, without a panic" (
  choices: List<u8>,
  noise: Text,
  pick: Size,
) {
  middle = choices.map(choice => any_lines[Int(choice) % any_lines.size]).join("\n")
  source = "@presenter A 9\n@start 0:00:00\n@story S\nA: {noise}\n{middle}\n@finish 0:00:09"
  script = parser.parse(source) catch _ { return }
  plans = script.segments.map(segment => Plan(segment))
  expect sheet_for(script, plans).contains("(Finish)")
  expect prompter.write(none, plans, :in_words).ends_with("== 00:00:09 Finish ==\n")

  position = Position(script, "{script.places[pick % script.places.size].line}", "0:00:07")
  retimed = Retiming(script.segments, position)
  expect sheet_for(script, retimed.segments.map(segment => Plan(segment)), retimed)
    .starts_with("00:00:07 to ")
}
