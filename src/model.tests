// Compares whole generated scripts with a plain model. The model counts in exact ticks, and drops
// as an editor would: by priority until it fits, and then putting back what there's room for.
import unicode
import ./parser
import ./plan { Plan }
import ./prompter
import ./report

const ticks_a_second = 21

table Reader | label: Str | ticks_a_word: Int {
  anna       | "ANNA"     | 7  // 180 words a minute
  ben        | "BEN"      | 9  // 140 words a minute
}

type Small = Int where 0 <= it <= 9
type Rank = Int where 1 <= it <= 3
type Paragraph = said(Reader, extra_words: Small) | direction | punctuation(Reader)
type Paragraphs = List<Paragraph> where it.size <= 4

type Part =
  | talk(Reader, extra_words: Small)
  | live(Paragraph)
  | pictures(Small, Paragraphs)
  | clip(Small)

type Marking = required | optional(Rank, has_label: Bool) | as_before
type Story = List<(Part, Marking)>
type Stories = List<Story> where it.size <= 4

// The share sets the time available, from nothing to a little more than the stories need.
type Stretch { stories: Stories, share: u8, break_seconds: Small }
type Stretches = List<Stretch> where 1 <= it.size <= 3
type SecondOfDay = Int where 0 <= it < 86_400

pub type Bulletin { start: SecondOfDay, stretches: Stretches }

// What's said has four words and the extra ones. The hint tells it from any other paragraph.
fn Paragraph.text(self, tag: Str) -> Text {
  match self {
    :said(reader, extra) => "{reader.label}: Item \{{tag}} 21 [CAM 2]'stop'{" la".repeat(extra)}"
    :direction => "[CAM {tag}]"
    :punctuation(reader) => "{reader.label}: [ROLL {tag}]."
  }
}

fn Paragraph.ticks(self) -> Int {
  if self is :said(reader, extra) { (4 + extra) * reader.ticks_a_word } else { 0 }
}

fn Part.paragraphs(self) -> List<Paragraph> {
  match self {
    :talk(reader, extra) => [:said(reader, extra)]
    :live(paragraph) => [paragraph]
    :pictures(_, paragraphs) => paragraphs
    :clip(_) => []
  }
}

fn Part.is_spoken(self) -> Bool { @paragraphs().any(paragraph => paragraph is :said(_, _)) }

// Measures it in units of the caller's choice, with each paragraph rounded down.
fn Part.length(self, units_a_second: Int) -> Int {
  spoken = @paragraphs().sum(paragraph => paragraph.ticks() * units_a_second / ticks_a_second)
  match self {
    :pictures(seconds, _) | :clip(seconds) => max(spoken, seconds * units_a_second)
    :talk(_, _) | :live(_) => spoken
  }
}

// An @optional line.
type Mark { rank: Rank, label: Text, line: Int }

// A part, with the line that it starts on.
type Placed { part: Part, line: Int, mark: Mark? }

fn Placed.texts(self) -> List<Text> {
  paragraphs = @part.paragraphs()
  List.filled_by(paragraphs.size, at => paragraphs[at].text("{@line}.{at}"))
}

fn Placed.source(self) -> List<Text> {
  spaced = @texts().flat_map(text => [text, ""])
  match @part {
    :pictures(seconds, _) => ["@pictures 0:0{seconds}"] + spaced + ["@end"]
    :clip(seconds) => ["@clip 0:0{seconds} of {@line}"]
    :talk(_, _) | :live(_) => spaced
  }
}

fn Placed.prompter_blocks(self) -> List<Text> {
  match @part {
    :pictures(seconds, _) => ["[PICTURES 0:0{seconds}.0]"] + @texts() + ["[END OF PICTURES]"]
    :clip(seconds) => ["[CLIP 0:0{seconds}.0 of {@line}]"]
    :talk(_, _) | :live(_) => @texts()
  }
}

// Gives a clip's mark to its introduction if need be. Returns false if they can't be kept together.
fn introduce(edit story: List<Placed>, mark: Mark?) -> Bool {
  words = story.find_last_where(placed => placed.part.is_spoken()) else return true
  if story[words].mark is not none { return story[words].mark == mark }
  if mark is none or story[words..].any(placed => placed.part is :clip(_)) { return true }
  if story[words..].any(placed => placed.mark is not none and placed.mark != mark) { return false }
  for at in words..story.size { story[at].mark = mark }
  true
}

fn length_of(parts: [Placed], units_a_second: Int = ticks_a_second) -> Int {
  parts.sum(placed => placed.part.length(units_a_second))
}

fn marked_with(parts: [Placed], mark: Mark) -> List<Placed> {
  parts.filter(placed => placed.mark == mark)
}

fn without(parts: [Placed], drops: [Mark]) -> List<Placed> {
  parts.filter(placed => not drops.any(mark => placed.mark == mark))
}

fn model_drops(parts: [Placed], available: Int) -> List<Mark> {
  var marks = parts.filter_map(placed => placed.mark), drops = List<Mark>()
  marks.dedup()
  marks.retain(mark => length_of(marked_with(parts, mark)) > 0)

  // Passages are compared to the microsecond, which can part two that have the same ticks.
  marks.sort_by(mark => (mark.rank, length_of(marked_with(parts, mark), 1_000_000), -mark.line))
  for mark in marks {
    if length_of(without(parts, drops)) > available { drops.push(mark) }
  }

  for mark in drops.reversed() {
    others = drops.filter(other => other != mark)
    if length_of(without(parts, others)) <= available { drops = others }
  }

  drops.sorted_by(mark => (mark.rank, mark.line))
}

fn model_time(ticks: Int) -> Text {
  seconds = ticks.floor_div(ticks_a_second).floor_mod(86_400)
  [seconds / 3600, seconds / 60 % 60, seconds % 60].map(part => part.zero_pad(2)).join(":")
}

fn model_length(ticks: Int) -> Text {
  tenths = (20 * ticks + ticks_a_second) / (2 * ticks_a_second)
  "{tenths / 600}:{(tenths % 600 / 10).zero_pad(2)}.{tenths % 10}"
}

fn model_seconds(spare: Int) -> Text {
  spare.floor_div(ticks_a_second).abs().with_noun("second", "seconds")
}

fn model_verdict(spare: Int) -> Text {
  if spare < 0 { return "OVERRUN of {model_seconds(spare)}." }
  if spare < ticks_a_second { "On time." } else { "Fits, with {model_seconds(spare)} to fill." }
}

// Neighbouring stories share a title, and still have to be told apart.
fn story_title(at: Int) -> Text { "Story {at / 2}" }

fn model_table(stories: [List<Placed>], drops: [Mark], deadline: Int) -> Text {
  var rows: List<List<Text>> = [["Story", "Written", "Kept", "Latest start", "If uncut"]]
  for at, story in stories {
    kept = without(story, drops)
    rest = stories[at..].flat_map(parts => parts)
    rows.push([
      story_title(at),
      model_length(length_of(story)),
      if kept.is_empty() and not story.is_empty() {
        "dropped"
      } else {
        model_length(length_of(kept))
      },
      model_time(deadline - length_of(without(rest, drops))),
      model_time(deadline - length_of(rest)),
    ])
  }

  unicode.format_table(rows, [:left, :right, :right, :right, :right])
}

fn model_drop_line(stories: [List<Placed>], mark: Mark) -> Text {
  story =
    stories.find_where(parts => not marked_with(parts, mark).is_empty()) else panic("no story")
  parts = marked_with(stories[story], mark)
  var line = "  priority {mark.rank}, line {mark.line}, saves {model_length(length_of(parts))}"
  line.add(" - {story_title(story)}")
  if not mark.label.is_empty() { line.add(": {mark.label}") }
  if parts.find_last_where(placed => placed.part is :clip(_)) is some(clip)
      and parts[..clip].any(placed => placed.part.is_spoken()) {
    line.add(" (clip and introduction)")
  }

  line + "\n"
}

// A script, and all that should come of it.
pub type Model {
  lines: List<Text> = ["@programme News", "@presenter ANNA 180", "@presenter BEN 140"],
  pub readonly sheet: Text = "News\n",
  blocks: List<Text> = ["News"],
  pub readonly overruns: Bool = false,

  // A clip that should be refused is left out of the script, and ends one of these instead.
  refused: List<List<Text>> = [],
}

pub fn Model.source(self) -> Text { @lines.join("\n") }

pub fn Model.prompter_copy(self) -> Text { @blocks.join("\n\n") + "\n" }

fn Model.write_story(edit self, title: Str, parts: Story) -> List<Placed> {
  @lines.push("@story {title}")
  var story = List<Placed>(), open: Mark? = none
  for (part, marking) in parts {
    var lines = copy @lines, mark = copy open
    if marking is not :as_before and mark.take() is not none { lines.push("@end") }
    if marking is :optional(rank, has_label) {
      label = if has_label { "Spare" } else { "" }
      lines.push("@optional {rank} {label}")
      mark = Mark { rank, label, line: lines.size }
    }

    placed = Placed { part, line: lines.size + 1, mark }
    lines.append(placed.source())
    if part is :clip(_) and not introduce(edit story, mark) {
      @refused.push(lines)
      continue
    }

    story.push(placed)
    @lines = lines
    open = mark
  }

  if open is not none { @lines.push("@end") }
  story
}

// Returns the stretch's fixed time.
fn Model.add_stretch(edit self, stretch: Stretch, start: Int, ending: Str) -> Int {
  var stories = List<List<Placed>>()
  for at, story in stretch.stories { stories.push(@write_story(story_title(at), story)) }
  parts = stories.flat_map(story => story)
  available = length_of(parts) * stretch.share / 200 / ticks_a_second * ticks_a_second
  deadline = start + available
  drops = model_drops(parts, available)
  spare = available - length_of(without(parts, drops))
  if spare < 0 { @overruns = true }

  @sheet.add("\n{model_time(start)} to {model_time(deadline)} ({ending})\n")
  @sheet.add(model_table(stories, drops, deadline))
  if not drops.is_empty() {
    @sheet.add("As written it's {model_seconds(available - length_of(parts))} over. Drop:\n")
  }

  for mark in drops { @sheet.add(model_drop_line(stories, mark)) }
  @sheet.add("{model_verdict(spare)}\n")

  for at, story in stories {
    kept = without(story, drops)
    if story.is_empty() or not kept.is_empty() { @blocks.push("== {story_title(at)} ==") }
    @blocks.append(kept.flat_map(placed => placed.prompter_blocks()))
  }

  @blocks.push("== {model_time(deadline)} {ending} ==")
  deadline
}

pub fn Model.new(bulletin: Bulletin) -> Model {
  var model = Model {}, start: Int = bulletin.start * ticks_a_second
  model.lines.push("@start {model_time(start)}")
  for at, stretch in bulletin.stretches {
    if at == bulletin.stretches.size - 1 {
      finish = model.add_stretch(stretch, start, "Finish")
      model.lines.push("@finish {model_time(finish)}")
    } else {
      deadline = model.add_stretch(stretch, start, "Break: Adverts")
      model.lines.push("@break {model_time(deadline)} 0:0{stretch.break_seconds} Adverts")
      start = deadline + stretch.break_seconds * ticks_a_second
    }
  }

  model
}

fn compare_with_model(bulletin: Bulletin) {
  model = Model(bulletin)
  script = parser.parse(model.source())
  plans = script.segments.map(segment => Plan(segment))
  expect report.write(script.title, plans) == model.sheet
  expect prompter.write(script.title, plans, :as_written) == model.prompter_copy()
  expect prompter.write(script.title, plans, :in_words)
    == model.prompter_copy().replace("} 21 [", "} twenty-one [")

  for lines in model.refused {
    expect parser.parse(lines.join("\n")) fails parser.Mistake {
      line: lines.size,
      message: "this clip and its introduction have to be in the same @optional passage",
    }
  }
}

test "the timing sheet and the prompter copy match a plain model" (bulletin: Bulletin) {
  compare_with_model(bulletin)
}

test "what can't be seen at the start of a line changes nothing" (bulletin: Bulletin) {
  model = Model(bulletin)
  for unseen in ["\u{feff}", "\u{200b}", " \u{200e}\u{a0}", "\u{2060}\t"] {
    lines = model.lines.map(line => "{unseen}{line}")
    expect parser.parse(lines.join("\n")) == parser.parse(model.source())
  }
}

test "a marker that has run on from the line above is never lost" (bulletin: Bulletin, pick: Size) {
  lines = Model(bulletin).lines.filter(line => not line.is_empty())
  marked = List.filled_by(lines.size - 1, at => at + 1).filter(at => lines[at].starts_with("@"))
  at = marked[pick % marked.size]

  // The last two end a line in some editors, so a note doesn't reach past them.
  for gap in [" ", "", " [ROLL VT]", "\n// note\u{2028}", "\n// note\u{2029}"] {
    expect parser.parse(
      lines[..at].join("\n") + gap + lines[at..].join("\n")
    ) fails parser.Mistake { .. }
  }
}

fn any_part() -> (Part, Marking) {
  (
    each(Part.talk(:anna, 2), :live(:punctuation(:ben)), :clip(3)),
    each(Marking.required, :optional(1, false), :as_before),
  )
}

// Generated stories seldom have a run of clips, or a choice between passages of one priority.
test "every story of three parts and a clip matches the model" {
  set_time_limit(120s)
  last = (Part.clip(2), each(Marking.required, :optional(1, false), :as_before))
  story: Story = [any_part(), any_part(), any_part(), last]
  stretch = Stretch { stories: [story], share: each(0, 150), break_seconds: 0 }
  compare_with_model(Bulletin { start: 0, stretches: [stretch] })
}

const any_lines = [
  "@story S",
  "@clip 0:09",
  "@pictures 0:02",
  "@optional 1",
  "@optional 2",
  "@end",
  "",
  "[CAM 1]",
  "A: £5m \{hint}",
  "more words",
  "@break 0:00:05 0:00",
  "[",
  "]",
]

test "any lines are either refused or timed, without a panic" (choices: List<u8>, noise: Text) {
  middle = choices.map(choice => any_lines[Int(choice) % any_lines.size]).join("\n")
  source = "@presenter A 9\n@start 0:00:00\n@story S\nA: {noise}\n{middle}\n@finish 0:00:09"
  script = parser.parse(source) catch _ { return }
  plans = script.segments.map(segment => Plan(segment))
  expect report.write(none, plans).contains("(Finish)")
  expect prompter.write(none, plans, :in_words).ends_with("== 00:00:09 Finish ==\n")
}
