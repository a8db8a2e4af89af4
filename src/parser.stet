// Reads a marked script, and stops at its first mistake.
import unicode
import ./clock
import ./draft { Draft }
import ./markers { Marker }
import ./passage { Heading, Marking, Optional }
import ./script { Place, Script, Segment }
import ./speech { Presenter, Speech }
import ./story { Clip, Item, Paragraph, Pictures }
import ./strays
import ./wording { BracketError, Wording, ends_in_aside }
import ./wrapping { Joiner, Line }

pub data Mistake { line: Int, message: Text }

// Something that began on an earlier line and hasn't ended yet.
type Open<T> { line: Int, value: T }

type OpenStory { draft: Draft, speaker: Presenter? = none }

type Stage = before_start | on_air(since: Int) | finished

type Parser {
  strays: strays.Checker,
  line: Int = 0,
  stage: Stage = :before_start,
  script: Script = Script { title: none, segments: [], places: [] },
  presenters: Map<Text, Presenter> = Map(),
  stories: List<Draft> = [],
  story: OpenStory? = none,
  optional: Optional? = none,
  pictures: Open<Pictures>? = none,
  paragraph: Open<Text>? = none,
  name_line: Int? = none,  // A paragraph begins at its reader's name, which may be above its text.
  joiner: Joiner = Joiner(),
}

fn Parser.mistake(self, message: Str) -> Mistake { Mistake { line: @line, message } }

fn current_story(story: OpenStory?, line: Int) -> edit OpenStory fails Mistake {
  story else fail Mistake { line, message: "this needs a @story above it" }
}

fn next_place(draft: Draft, line: Int) -> Place {
  Place { line, story_line: draft.heading.line, items_above: draft.entries.size }
}

fn Parser.add_item(edit self, take item: Item, line: Int) {
  edit story = current_story(edit @story, line)
  @script.places.push(next_place(story.draft, line))
  marking: Marking = if @optional is some(optional) { :optional(optional) } else { :unmarked }
  story.draft.add(item, marking) catch _ {
    fail Mistake {
      line,
      message: "this clip and its introduction have to be in the same @optional passage",
    }
  }
}

fn Parser.read_paragraph(self, text: Str, line: Int) -> Paragraph {
  wording = Wording(text) catch e { fail Mistake { line, message: e.message } }
  markers.check_none_in(wording.spoken) catch e { fail Mistake { line, message: e.message } }
  if unicode.trim(wording.spoken).is_empty() { return :directions(text) }
  story = current_story(@story, line)
  speaker = story.speaker
    else fail Mistake { line, message: "a story's first words need a presenter, as in ANNA: Hello" }
  :speech(Speech(speaker, wording))
}

fn Parser.end_paragraph(edit self) {
  @strays.end_paragraph()
  name_line = @name_line.take()
  open = @paragraph.take() else return
  paragraph = @read_paragraph(open.value, open.line)
  if edit @pictures is some(pictures) {
    pictures.value.paragraphs.push(paragraph)
  } else {
    @add_item(:live(paragraph), name_line else open.line)
  }
}

// Adds a line to the text that's open, or else opens one.
fn add_text(edit open: Open<Text>?, text: Str, line: Int) {
  if edit open is some(earlier) {
    earlier.value.add(" {text}")
  } else if not text.is_empty() {
    open = Open { line, value: copy text }
  }
}

// A misspelled name is refused, or its words would be timed at the last speaker's pace.
fn Parser.find_presenter(self, name: Str, line: Int) -> Presenter? {
  if @presenters.get(name) is some(presenter) { return presenter }
  capitals = unicode.upper(unicode.trim(name.cut('(').0))
  if @presenters.has(capitals) {
    fail Mistake { line, message: "write this presenter's name as {capitals}:" }
  }

  if markers.is_in_capitals(name) {
    fail Mistake {
      line,
      message: "{name} has no @presenter line. If it's to be read, put the reader's name first",
    }
  }

  none
}

// Adds lines that asides join into one, and that have one reader.
fn Parser.add_joined_lines(edit self, lines: [Line]) {
  (line, text) = (lines[0].number, wrapping.joined(lines))
  if ends_in_aside(text, starts_in_aside: false) {
    fail Mistake { line, message: BracketError.unclosed.message }
  }

  if markers.split_label(text) is some(label)
      and @find_presenter(label.name, line) is some(presenter) {
    @end_paragraph()
    edit story = current_story(edit @story, line)
    story.speaker = presenter
    @name_line = line
    @strays.add_lines_with_reader(lines)
    add_text(edit @paragraph, label.rest, line)
  } else {
    @strays.add_lines(lines)
    add_text(edit @paragraph, text, line)
  }
}

fn Parser.empty_joiner(edit self) {
  lines = @joiner.take_lines()
  var rest = lines[..]
  while not rest.is_empty() {
    count =
      wrapping.count_with_one_reader(rest, (name, line) => @find_presenter(name, line) is not none)
    @add_joined_lines(rest[..count]) catch strays.Stray(stray) {
      @end_paragraph()  // A mistake in its earlier lines comes first.
      fail Mistake { line: stray.line, message: stray.message }
    }

    rest = rest[count..]
  }
}

fn Parser.add_words(edit self, line: Str) {
  is_closed = @joiner.add(line, @line)
  if is_closed { @empty_joiner() }
}

// A blank line or a marker ends the paragraph, even inside an aside.
fn Parser.end_words(edit self) {
  @empty_joiner()
  @end_paragraph()
}

fn Parser.end_story(edit self) {
  story = @story.take() else return
  @stories.push(story.draft)
}

fn Parser.segment_start(self) -> Int {
  :on_air(start) = @stage else fail @mistake("this needs a @start above it")
  start
}

// Returns when the segment ends.
fn Parser.end_segment(edit self, time_of_day: Int, ending: Str) -> Int {
  @end_story()
  start = @segment_start()
  deadline = clock.next_time(time_of_day, start)
    else fail @mistake("this time isn't in the twelve hours from {clock.show_time(start)}")
  @script.segments.push(Segment(start, replace(edit @stories, []), deadline, ending))
  deadline
}

fn Parser.end_block(edit self) {
  if @pictures.take() is some(pictures) {
    @add_item(:pictures(pictures.value), pictures.line)
  } else if @optional.take() is none {
    fail @mistake("there's nothing for this @end to end")
  }
}

// Pictures hold only paragraphs. An optional passage can hold clips and pictures too.
fn Parser.check_nesting(self, marker: Marker) {
  if @pictures is some(open) and marker is not :end {
    fail @mistake("the @pictures on line {open.line} need an @end before this")
  }

  if @optional is some(open) and marker is not :end | :clip(_, _) | :pictures(_) {
    fail @mistake("the @optional on line {open.line} needs an @end before this")
  }
}

fn Parser.add_marker(edit self, take marker: Marker) {
  @check_nesting(marker)
  match take marker {
    :programme(title) => {
      if @script.title is not none { fail @mistake("there's already a @programme") }
      @script.title = title
    }
    :presenter(presenter) => {
      if @presenters.has(presenter.name) { fail @mistake("{presenter.name} already has a pace") }
      @presenters[presenter.name] = presenter
    }
    :start(time) => {
      if @stage is not :before_start { fail @mistake("there's already a @start") }
      @stage = :on_air(time)
    }
    :story(title) => {
      _ = @segment_start()
      @end_story()
      draft = Draft(Heading { title, line: @line })
      @script.places.push(next_place(draft, @line))
      @story = OpenStory { draft }
    }
    :clip(length, title) => @add_item(:clip(Clip { title, length, line: @line }), @line)
    :pictures(pictures) => @pictures = Open { line: @line, value: pictures }
    :optional(priority, label) => {
      story = current_story(@story, @line)
      @script.places.push(next_place(story.draft, @line))
      @optional = Optional { priority, label, line: @line }
    }
    :end => @end_block()
    :fixed_break(time, length, title) => {
      deadline = @end_segment(time, if title.is_empty() { "Break" } else { "Break: {title}" })
      @stage = :on_air(deadline + length)
    }
    :finish(time) => {
      _ = @end_segment(time, "Finish")
      @stage = :finished
    }
  }
}

fn tidy(line: Str) -> Text { markers.trim(line).replace("\t", " ").replace("\u{a0}", " ") }

fn Parser.add_line(edit self, bytes: [u8]) {
  @line += 1
  text = bytes.utf8() else fail @mistake("this line isn't UTF-8")
  line = tidy(text)
  if line.char_list().any(c => unicode.category(c) is :control or c is '\u{2028}' | '\u{2029}') {
    fail @mistake("this line has a control character in it")
  }

  if line.starts_with("//") { return }
  if line.is_empty() { return @end_words() }
  if @stage is :finished { fail @mistake("nothing can follow the @finish") }
  if not line.starts_with("@") { return @add_words(line) }

  @end_words()
  @add_marker(markers.parse(line) catch e { fail @mistake(e.message) })
}

// A name can stray into words that are above its @presenter line. A bad line is reported in its
// turn.
fn presenter_names(source: [u8]) -> List<Text> {
  source.split('\n').filter_map(line => {
    if not line.contains("@presenter") { return none }
    marker = markers.parse(tidy(try line.utf8())) catch _ { return none }
    if marker is :presenter(presenter) { presenter.name } else { none }
  })
}

pub fn parse(source: [u8]) -> Script {
  var parser = Parser { strays: strays.Checker(presenter_names(source)) }
  for line in (source.strip_suffix("\n") else source).split('\n') { parser.add_line(line) }
  if parser.stage is not :finished { fail parser.mistake("the script has to end with a @finish") }
  parser.script
}
