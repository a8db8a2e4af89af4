// A plain model of the whole program, which shares no code with it. It writes a script for a
// generated bulletin, and says what should come of that. It counts in exact ticks, and drops as an
// editor would: by priority until it fits, and then putting back what there's room for.
import unicode

const ticks_a_second = 21

pub table Reader | label: Str | ticks_a_word: Int {
  anna           | "ANNA"     | 7  // 180 words a minute
  ben            | "BEN"      | 9  // 140 words a minute
}

type Small = Int where 0 <= it <= 9
type Rank = Int where 1 <= it <= 3
pub type Paragraph = said(Reader, extra_words: Small) | direction | punctuation(Reader)
type Paragraphs = List<Paragraph> where it.size <= 4

pub type Part =
  | talk(Reader, extra_words: Small)
  | live(Paragraph)
  | pictures(Small, Paragraphs)
  | clip(Small)

pub type Marking = required | optional(Rank, has_label: Bool) | as_before
pub type Story = List<(Part, Marking)>
type Stories = List<Story> where it.size <= 4

// The share sets the time available, from nothing to a little more than the stories need.
pub data Stretch { stories: Stories, share: u8, break_seconds: Small }
type Stretches = List<Stretch> where 1 <= it.size <= 3
type SecondOfDay = Int where 0 <= it < 86_400

pub data Bulletin { start: SecondOfDay, stretches: Stretches }

// What's said has four words and the extra ones. The hint tells it from any other paragraph.
fn Paragraph.text(self, tag: Str) -> Text {
  match self {
    :said(reader, extra) => "{reader.label}: Item \{{tag}} 21 [CAM 2]'stop'{" la".repeat(extra)}"
    :direction => "[CAM {tag}]"
    :punctuation(reader) => "{reader.label}: [ROLL {tag}]."
  }
}

fn Paragraph.ticks(self) -> Int {
  if self is :said(reader, extra) { (4 + extra) * reader.ticks_a_word } else { 0 }
}

fn Part.paragraphs(self) -> List<Paragraph> {
  match self {
    :talk(reader, extra) => [:said(reader, extra)]
    :live(paragraph) => [paragraph]
    :pictures(_, paragraphs) => paragraphs
    :clip(_) => []
  }
}

fn Part.is_spoken(self) -> Bool { @paragraphs().any(paragraph => paragraph is :said(_, _)) }

// Measures it in units of the caller's choice, with each paragraph rounded down.
fn Part.length(self, units_a_second: Int) -> Int {
  spoken = @paragraphs().sum(paragraph => paragraph.ticks() * units_a_second / ticks_a_second)
  match self {
    :pictures(seconds, _) | :clip(seconds) => max(spoken, seconds * units_a_second)
    :talk(_, _) | :live(_) => spoken
  }
}

// An @optional line.
pub data Mark { rank: Rank, label: Text, line: Int }

// A part, with the line that it starts on.
pub data Placed { part: Part, line: Int, mark: Mark? }

pub fn Placed.texts(self) -> List<Text> {
  paragraphs = @part.paragraphs()
  List.filled_by(paragraphs.size, at => paragraphs[at].text("{@line}.{at}"))
}

fn Placed.source(self) -> List<Text> {
  spaced = @texts().flat_map(text => [text, ""])
  match @part {
    :pictures(seconds, _) => ["@pictures 0:0{seconds}"] + spaced + ["@end"]
    :clip(seconds) => ["@clip 0:0{seconds} of {@line}"]
    :talk(_, _) | :live(_) => spaced
  }
}

fn Placed.prompter_blocks(self) -> List<Text> {
  match @part {
    :pictures(seconds, _) => ["[PICTURES 0:0{seconds}.0]"] + @texts() + ["[END OF PICTURES]"]
    :clip(seconds) => ["[CLIP 0:0{seconds}.0 of {@line}]"]
    :talk(_, _) | :live(_) => @texts()
  }
}

// Gives a clip's mark to its introduction if need be. Returns false if they can't be kept together.
fn introduce(edit story: List<Placed>, mark: Mark?) -> Bool {
  words = story.find_last_where(placed => placed.part.is_spoken()) else return true
  if story[words].mark is not none { return story[words].mark == mark }
  if mark is none or story[words..].any(placed => placed.part is :clip(_)) { return true }
  if story[words..].any(placed => placed.mark is not none and placed.mark != mark) { return false }
  for at in words..story.size { story[at].mark = mark }
  true
}

fn length_of(parts: [Placed], units_a_second: Int = ticks_a_second) -> Int {
  parts.sum(placed => placed.part.length(units_a_second))
}

pub fn marked_with(parts: [Placed], mark: Mark) -> List<Placed> {
  parts.filter(placed => placed.mark == mark)
}

fn without(parts: [Placed], drops: [Mark]) -> List<Placed> {
  parts.filter(placed => not drops.any(mark => placed.mark == mark))
}

fn model_drops(parts: [Placed], available: Int) -> List<Mark> {
  var marks = parts.filter_map(placed => placed.mark), drops = List<Mark>()
  marks.dedup()
  marks.retain(mark => length_of(marked_with(parts, mark)) > 0)

  // Passages are compared to the microsecond, which can part two that have the same ticks.
  marks.sort_by(mark => (mark.rank, length_of(marked_with(parts, mark), 1_000_000), -mark.line))
  for mark in marks {
    if length_of(without(parts, drops)) > available { drops.push(mark) }
  }

  for mark in drops.reversed() {
    others = drops.filter(other => other != mark)
    if length_of(without(parts, others)) <= available { drops = others }
  }

  drops.sorted_by(mark => (mark.rank, mark.line))
}

fn model_time(ticks: Int) -> Text {
  seconds = ticks.floor_div(ticks_a_second).floor_mod(86_400)
  [seconds / 3600, seconds / 60 % 60, seconds % 60].map(part => part.zero_pad(2)).join(":")
}

fn model_length(ticks: Int) -> Text {
  tenths = (20 * ticks + ticks_a_second) / (2 * ticks_a_second)
  "{tenths / 600}:{(tenths % 600 / 10).zero_pad(2)}.{tenths % 10}"
}

fn model_seconds(spare: Int) -> Text {
  spare.floor_div(ticks_a_second).abs().with_noun("second", "seconds")
}

fn model_verdict(spare: Int) -> Text {
  if spare < 0 { return "OVERRUN of {model_seconds(spare)}." }
  if spare < ticks_a_second { "On time." } else { "Fits, with {model_seconds(spare)} to fill." }
}

// Neighbouring stories share a title, and still have to be told apart.
fn story_title(at: Int) -> Text { "Story {at / 2}" }

// A story, with the line of its @story, its lines in the list of kills, and the marks of the
// passages that those kills hold.
pub data PlacedStory {
  title: Text,
  line: Int,
  parts: List<Placed>,
  kills: Text = "",
  held: List<Mark> = [],
}

// What's on air between two times. It has a place if it's on a retimed sheet.
pub data Section {
  stories: List<PlacedStory>,
  start: Int,
  deadline: Int,
  ending: Text,
  place: Int? = none,
}

pub fn parts_of(stories: [PlacedStory]) -> List<Placed> { stories.flat_map(story => story.parts) }

fn Section.drops(self) -> List<Mark> { model_drops(parts_of(@stories), @deadline - @start) }

fn model_table(section: Section, drops: [Mark]) -> Text {
  var rows: List<List<Text>> = [["Story", "Written", "Kept", "Latest start", "If uncut", "Due"]]
  for at, story in section.stories {
    kept = without(story.parts, drops)
    rest = parts_of(section.stories[at..])
    rows.push([
      story.title + if section.place is some(line) and line > story.line { " (rest)" } else { "" },
      model_length(length_of(story.parts)),
      if kept.is_empty() and not story.parts.is_empty() {
        "dropped"
      } else if kept.is_empty() and not story.kills.is_empty() {
        "killed"
      } else {
        model_length(length_of(kept))
      },
      model_time(section.deadline - length_of(without(rest, drops))),
      model_time(section.deadline - length_of(rest)),
      model_time(section.start + length_of(without(parts_of(section.stories[..at]), drops))),
    ])
  }

  if section.place is none {
    for edit row in rows { row.truncate(5) }
  }

  unicode.format_table(rows, [:left, :right, :right, :right, :right, :right])
}

fn model_name(stories: [PlacedStory], mark: Mark) -> Text {
  story = stories.first_where(story => not marked_with(story.parts, mark).is_empty())
    else panic("no story")
  if mark.label.is_empty() { story.title } else { "{story.title}: {mark.label}" }
}

fn model_drop_line(stories: [PlacedStory], mark: Mark) -> Text {
  parts = marked_with(parts_of(stories), mark)
  var line = "  priority {mark.rank}, line {mark.line}, saves {model_length(length_of(parts))}"
  line.add(" - {model_name(stories, mark)}")
  if parts.find_last_where(placed => placed.part is :clip(_)) is some(clip)
      and parts[..clip].any(placed => placed.part.is_spoken()) {
    line.add(" (clip and introduction)")
  }

  line + "\n"
}

// A script, and all that should come of it.
pub type Model {
  pub readonly lines: List<Text> = ["@programme News", "@presenter ANNA 180", "@presenter BEN 140"],
  pub readonly sheet: Text = "News\n",
  blocks: List<Text> = ["News"],
  pub readonly overruns: Bool = false,
  pub readonly sections: List<Section> = [],

  // A clip that should be refused is left out of the script, and ends one of these instead.
  pub readonly refused: List<List<Text>> = [],
}

pub fn Model.source(self) -> Text { @lines.join("\n") }

pub fn Model.prompter_copy(self) -> Text { @blocks.join("\n\n") + "\n" }

fn Model.write_story(edit self, title: Str, parts: Story) -> List<Placed> {
  @lines.push("@story {title}")
  var story = List<Placed>(), open: Mark? = none
  for (part, marking) in parts {
    var lines = copy @lines, mark = copy open
    if marking is not :as_before and mark.take() is not none { lines.push("@end") }
    if marking is :optional(rank, has_label) {
      label = if has_label { "Spare" } else { "" }
      lines.push("@optional {rank} {label}")
      mark = Mark { rank, label, line: lines.size }
    }

    placed = Placed { part, line: lines.size + 1, mark }
    lines.append(placed.source())
    if part is :clip(_) and not introduce(edit story, mark) {
      @refused.push(lines)
      continue
    }

    story.push(placed)
    @lines = lines
    open = mark
  }

  if open is not none { @lines.push("@end") }
  story
}

fn Model.add_section(edit self, section: Section, changed: Str = "") {
  (parts, drops) = (parts_of(section.stories), section.drops())
  available = section.deadline - section.start
  spare = available - length_of(without(parts, drops))
  if spare < 0 { @overruns = true }

  @sheet.add("\n{model_time(section.start)} to {model_time(section.deadline)} ({section.ending})\n")
  @sheet.add(model_table(section, drops))
  killed = section.stories.map(story => story.kills).join("")
  if not killed.is_empty() { @sheet.add("Killed:\n{killed}") }
  if not drops.is_empty() {
    @sheet.add("As written it's {model_seconds(available - length_of(parts))} over. Drop:\n")
  }

  for mark in drops { @sheet.add(model_drop_line(section.stories, mark)) }
  if not changed.is_empty() { @sheet.add("Changes from the plan:\n{changed}") }
  @sheet.add("{model_verdict(spare)}\n")

  for story in section.stories {
    kept = without(story.parts, drops)
    if (story.parts.is_empty() and story.kills.is_empty()) or not kept.is_empty() {
      @blocks.push("== {story.title} ==")
    }

    @blocks.append(kept.flat_map(placed => placed.prompter_blocks()))
  }

  @blocks.push("== {model_time(section.deadline)} {section.ending} ==")
  @sections.push(section)
}

// Returns the stretch's fixed time.
fn Model.add_stretch(edit self, stretch: Stretch, start: Int, ending: Str) -> Int {
  var stories = List<PlacedStory>()
  for at, story in stretch.stories {
    line = @lines.size + 1
    stories.push(PlacedStory {
      title: story_title(at),
      line,
      parts: @write_story(story_title(at), story),
    })
  }

  available = length_of(parts_of(stories)) * stretch.share / 200 / ticks_a_second * ticks_a_second
  @add_section(Section { stories, start, deadline: start + available, ending })
  start + available
}

pub fn Model.new(bulletin: Bulletin) -> Model {
  var model = Model {}, start: Int = bulletin.start * ticks_a_second
  model.lines.push("@start {model_time(start)}")
  for at, stretch in bulletin.stretches {
    if at == bulletin.stretches.size - 1 {
      finish = model.add_stretch(stretch, start, "Finish")
      model.lines.push("@finish {model_time(finish)}")
    } else {
      deadline = model.add_stretch(stretch, start, "Break: Adverts")
      model.lines.push("@break {model_time(deadline)} 0:0{stretch.break_seconds} Adverts")
      start = deadline + stretch.break_seconds * ticks_a_second
    }
  }

  model
}

// The lines that it can be retimed from.
pub fn Model.places(self) -> List<Int> {
  parts = @sections.flat_map(section => parts_of(section.stories))
  List.filled_by(@lines.size, at => at + 1).filter(line => {
    @lines[line - 1].cut(' ').0 is "@story" | "@optional"
      or parts.any(placed => placed.line == line)
  })
}

// Leaves out what's above the place, and takes the mark off a passage that has begun.
fn Section.left_from(self, place: Int, start: Int) -> Section {
  current = @stories.find_last_where(story => story.line <= place) else panic("no story")
  begun = parts_of(@stories)
    .filter(placed => placed.line < place and placed.part.length(ticks_a_second) > 0)
    .filter_map(placed => placed.mark)
  var stories = copy @stories[current..]
  stories[0].parts.retain(placed => placed.line >= place)
  for edit placed in stories[0].parts {
    if placed.mark is some(mark) and begun.has(mark) { placed.mark = none }
  }

  Section { ..self, stories, start, place }
}

pub fn is_to_come(line: Int, place: Int?) -> Bool { place is not some(from) or line >= from }

pub fn clip_lines(parts: [Placed]) -> List<Int> {
  parts.filter(placed => placed.part is :clip(_)).map(placed => placed.line)
}

// The lines of the clips that the part at `words` introduces.
pub fn introduced_by(parts: [Placed], words: Int) -> List<Int> {
  if not parts[words].part.is_spoken() { return [] }
  clip_lines(parts[words + 1..].split_where(placed => placed.part.is_spoken()).list()[0])
}

// The clips of a part's optional passage, if they're all killed.
fn killed_with_passage(parts: [Placed], placed: Placed, lines: [Int]) -> List<Int> {
  clips = clip_lines(marked_with(parts, placed.mark else return []))
  if clips.all(line => lines.has(line)) { clips } else { [] }
}

// The line of the kill that takes a part with it, if there's one.
fn killer(parts: [Placed], at: Int, lines: [Int]) -> Int? {
  if lines.has(parts[at].line) { return parts[at].line }
  clips = killed_with_passage(parts, parts[at], lines)
  if clips.last() is some(last) {
    return clips.first_where(line => line > parts[at].line) else last
  }

  row = introduced_by(parts, try parts[..at + 1].find_last_where(placed => placed.part.is_spoken()))
  if row.all(line => lines.has(line)) {
    row.first_where(line => line > parts[at].line)
  } else {
    none
  }
}

// The mark of a row's first remaining clip, if the row would be refused without its killed clips.
fn mark_to_hold(parts: [Placed], words: Int, lines: [Int]) -> Mark? {
  row = introduced_by(parts, words).filter(line => not lines.has(line))
  last = try row.last()
  var story = List<Placed>()
  for placed in parts[words..].filter(
    placed => placed.line <= last and not lines.has(placed.line)
  ) {
    if placed.part is :clip(_) and not introduce(edit story, placed.mark) {
      return (try parts.first_where(clip => clip.line == row[0])).mark
    }

    story.push(placed)
  }

  none
}

fn PlacedStory.after_kills(self, lines: [Int], place: Int?) -> PlacedStory {
  held = range_of(@parts.size).filter_map(words => mark_to_hold(@parts, words, lines))
  var story = PlacedStory { ..self, parts: [], held }, saved = Map<Int, Int>()
  for at, placed in @parts {
    if is_to_come(placed.line, place) and killer(@parts, at, lines) is some(line) {
      saved.get_or_insert(line, 0) += placed.part.length(ticks_a_second)
      continue
    }

    mark: Mark? = if held.any(other => placed.mark == other) { none } else { placed.mark }
    if placed.part is :clip(_) { expect introduce(edit story.parts, mark) }
    story.parts.push(Placed { ..placed, mark })
  }

  for line, ticks in saved {
    is_last = @parts.any(placed => killed_with_passage(@parts, placed, lines).last() == line)
    has_introduction = range_of(@parts.size).any(at => {
      is_to_come(@parts[at].line, place)
        and introduced_by(@parts, at).first() == line
        and killer(@parts, at, lines) == line
    })

    note = if is_last {
      " (and its passage)"
    } else if has_introduction {
      " (clip and introduction)"
    } else {
      ""
    }

    story.kills.add("  line {line}, saves {model_length(ticks)} - {@title}: of {line}{note}\n")
  }

  story
}

fn range_of(size: Size) -> List<Int> { List.filled_by(size, at => at) }

fn Section.after_kills(self, lines: [Int], place: Int?) -> Section {
  to_come = lines.filter(line => is_to_come(line, place))
  Section { ..self, stories: @stories.map(story => story.after_kills(to_come, place)) }
}

// Takes a section as it's written, as it is after the kills, and what's left of that.
fn model_changes(whole: Section, remaining: Section, left: Section, place: Int?) -> Text {
  var marks = parts_of(remaining.stories)
    .filter(placed => is_to_come(placed.line, place))
    .filter_map(placed => placed.mark)
  marks.dedup()
  marks.append(remaining.stories.flat_map(story => story.held))
  marks.sort_by(mark => mark.line)
  (before, now) = (whole.drops(), left.drops())
  marks
    .filter(mark => now.has(mark) != before.has(mark))
    .map(mark => {
      fate = if now.has(mark) { "now out" } else { "back in" }
      "  {fate}, line {mark.line} - {model_name(whole.stories, mark)}\n"
    })
    .join("")
}

// Returns a value for --at, and all that should come of it. The share sets the time, from the
// segment's start to a little past its end.
pub fn Model.retimed(self, place: Int, share: u8, killed: [Int] = []) -> (Text, Model) {
  current = @sections.find_last_where(section => section.stories.any(story => story.line <= place))
    else panic("no story")
  whole = @sections[current]
  seconds = ((whole.deadline - whole.start) / ticks_a_second + 1) * share / 200
  remaining = whole.after_kills(killed, place)
  left = remaining.left_from(place, whole.start + seconds * ticks_a_second)

  var model = Model { lines: @lines }
  model.add_section(left, model_changes(whole, remaining, left, place))
  for later in @sections[current + 1..] {
    model.add_after_kills(Section { ..later, place }, killed)
  }

  (model_time(left.start), model)
}

fn Model.add_after_kills(edit self, whole: Section, killed: [Int]) {
  remaining = whole.after_kills(killed, none)
  @add_section(remaining, model_changes(whole, remaining, remaining, none))
}

pub fn Model.after_kills(self, killed: [Int]) -> Model {
  var model = Model { lines: @lines }
  for section in @sections { model.add_after_kills(section, killed) }
  model
}

// Picks a clip for each bit that's set.
pub fn Model.pick_clips(self, bits: u16) -> List<Int> {
  lines = @sections.flat_map(section => clip_lines(parts_of(section.stories)))
  range_of(lines.size).filter(at => ((bits >> (at % 16)) & 1) == 1).map(at => lines[at])
}
