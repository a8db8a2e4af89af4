// Takes killed clips out of a script, with the introductions that only they need.
import ./draft { Draft, Entry, is_clip, is_spoken }
import ./passage { Heading, Passage }
import ./script { Kill, Place, Segment }

// The message names the option and the line.
pub data Refusal { message: Text }

fn is_killed(entry: Entry, lines: Set<Int>) -> Bool {
  entry.item is :clip(clip) and lines.has(clip.line)
}

// Finds the last clip that the entry at `words` introduces, if every one of them is killed.
fn end_of_killed_row(entries: [Entry], words: Size, lines: Set<Int>) -> Int? {
  if not is_spoken(entries[words]) { return none }
  var last: Int? = none
  for at in words + 1..entries.size {
    if is_spoken(entries[at]) { break }
    if is_clip(entries[at]) {
      if not is_killed(entries[at], lines) { return none }
      last = at
    }
  }

  last
}

// Says of each of a story's entries whether it goes. An introduction that has been read can't.
fn losses(entries: [Entry], lines: Set<Int>, items_over: Size) -> List<Bool> {
  var goes = entries.map(entry => is_killed(entry, lines))
  for words in 0..entries.size {
    last = end_of_killed_row(entries, words, lines) else continue
    for at in max(words, items_over)..last { goes[at] = true }
  }

  goes
}

// Whatever else goes is counted toward the next clip.
fn list_kills(story: Str, entries: [Entry], goes: [Bool]) -> List<Kill> {
  var kills = List<Kill>(), saving = 0
  for at, entry in entries {
    if not goes[at] { continue }
    saving += entry.item.length()
    if entry.item is :clip(clip) {
      kills.push(Kill { story, clip, saving: replace(edit saving, 0) })
    }
  }

  kills
}

// The markings were accepted with the row's first clip there, so it's that kill which parts them.
fn refuse_row(above: [Entry]) -> Refusal {
  words = above.find_last_where(is_spoken) else panic("the row has an introduction")
  :clip(first) = (above[words..].first_where(is_clip) else panic("a clip was killed")).item
    else panic("it's a clip")
  Refusal {
    message: "--kill: without line {first.line}, its introduction and the clips that share it"
      + " would have to be in the same @optional passage",
  }
}

// What remains is marked afresh, since another clip may now be the first after an introduction.
fn remainder(heading: Heading, entries: [Entry], goes: [Bool]) -> Draft {
  var draft = Draft(Heading { ..heading, has_kill: goes.has(true) })
  for at, entry in entries {
    if not goes[at] {
      draft.add(entry.item, entry.optional) catch _ { fail refuse_row(entries[..at]) }
    }
  }

  draft
}

fn entries_in(passages: [Passage]) -> List<Entry> {
  passages.flat_map(passage => passage.items.map(item => Entry {
    item,
    optional: passage.optional,
  }))
}

fn kill_in_segment(segment: Segment, lines: Set<Int>, place: Place?) -> Segment {
  var stories = List<Draft>(), kills = List<Kill>()
  for passages in segment.passages.chunks_by(passage => passage.heading.line) {
    heading = passages[0].heading
    entries = entries_in(passages)
    items_over = if place is some(from) and from.story_line == heading.line {
      from.items_above
    } else {
      0
    }

    goes = losses(entries, lines, items_over)
    kills.append(list_kills(heading.title, entries, goes))
    stories.push(remainder(heading, entries, goes))
  }

  Segment(segment.start, stories, segment.deadline, segment.ending, kills)
}

fn clip_lines(segments: [Segment]) -> Set<Int> {
  var lines = Set<Int>()
  for segment in segments {
    for passage in segment.passages {
      for item in passage.items {
        if item is :clip(clip) { lines.add(clip.line) }
      }
    }
  }

  lines
}

fn find_clip(clips: Set<Int>, name: Str) -> Int? {
  line = try name.parse_digits(10)
  if clips.has(line) { line } else { none }
}

// Leaves out the clips that are over.
fn lines_to_kill(segments: [Segment], names: [Text], place: Place?) -> Set<Int> {
  clips = clip_lines(segments)
  var lines = Set<Int>()
  for name in names {
    line = find_clip(clips, name)
      else fail Refusal { message: "--kill: line {name} has to be a @clip" }
    if place is not some(from) or line >= from.line { lines.add(line) }
  }

  lines
}

// Takes the values of --kill. Nothing above the place changes, so it's still found as before.
pub fn apply(segments: [Segment], names: [Text], place: Place?) -> List<Segment> {
  lines = lines_to_kill(segments, names, place)
  segments.map(segment => kill_in_segment(segment, lines, place))
}
