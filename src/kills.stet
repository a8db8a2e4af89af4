// Takes killed clips out of a script, with the introductions and the passages that only they need.
//
// A row is the clips that share an introduction. A row or an optional passage is killed when all of
// its clips are, and then it goes. A passage is held when a kill makes it stay.
part proofs/kills

import ./draft { Draft, Entry, entries_of, introduces, is_clip, is_in_another_passage, is_spoken }
import ./passage {
  Heading, Marking, Optional, Passage, has_speech, keeps_clips_with_introductions, leads_into,
}
import ./script { Extent, Kill, Place, Segment }

// The message names the option and the line.
pub data Refusal { message: Text }

fn is_killed(entry: Entry, lines: Set<Int>) -> Bool {
  entry.item is :clip(clip) and lines.has(clip.line)
}

spec fn is_row_killed(entries: [Entry], words: Int, lines: Set<Int>) -> Bool {
  every clip in 0..entries.size {
    if introduces(entries, words, clip) { is_killed(entries[clip], lines) }
  }
}

// The entry at `at` is the introduction at `words`, or lies between that and one of its clips, and
// all of those are killed.
spec fn leads_to_kills(entries: [Entry], words: Int, at: Int, lines: Set<Int>) -> Bool {
  words <= at
    and is_row_killed(entries, words, lines)
    and any clip in at + 1..entries.size { introduces(entries, words, clip) }
}

// It's the marking of an optional passage that has clips, and all of those are killed.
spec fn is_passage_killed(entries: [Entry], marking: Marking, lines: Set<Int>) -> Bool {
  marking is :optional(_)
    and (any entry in entries { entry.marking == marking and is_clip(entry) })
    and every entry in entries {
      if entry.marking == marking and is_clip(entry) { is_killed(entry, lines) }
    }
}

spec fn are_killed_passages(passages: Set<Optional>, entries: [Entry], lines: Set<Int>) -> Bool {
  every optional: Optional {
    passages.has(optional) == is_passage_killed(entries, :optional(optional), lines)
  }
}

fn killed_passages(entries: [Entry], lines: Set<Int>) -> Set<Optional> {
  claim are_killed_passages(result, entries, lines)

  var with_kill = Set<Optional>(), with_clip_left = Set<Optional>()
  for at, entry in entries {
    invariant every optional: Optional {
      with_kill.has(optional) == any done in entries[..at] {
        done.marking == :optional(optional) and is_killed(done, lines)
      }
    }

    invariant every optional: Optional {
      with_clip_left.has(optional) == any done in entries[..at] {
        done.marking == :optional(optional) and is_clip(done) and not is_killed(done, lines)
      }
    }

    if is_clip(entry) and entry.marking is :optional(optional) {
      if is_killed(entry, lines) { with_kill.add(optional) } else { with_clip_left.add(optional) }
    }
  }

  with_kill.difference(with_clip_left)
}

fn is_in(entry: Entry, passages: Set<Optional>) -> Bool {
  entry.marking is :optional(optional) and passages.has(optional)
}

// Finds the last clip that the entry at `words` introduces, if every one of them is killed.
fn end_of_killed_row(entries: [Entry], words: Size, lines: Set<Int>) -> Int? {
  require words < entries.size
  claim if result is some(last) {
    introduces(entries, words, last) and is_row_killed(entries, words, lines)
  }

  claim every clip in 0..entries.size {
    if introduces(entries, words, clip) and is_row_killed(entries, words, lines) {
      result is some(last) and clip <= last
    }
  }

  if not is_spoken(entries[words]) { return none }
  var last: Int? = none
  for at in words + 1..entries.size {
    if is_spoken(entries[at]) { break }
    if is_clip(entries[at]) {
      if not is_killed(entries[at], lines) { return none }
      last = at
    }
  }

  last
}

// Says of each of a story's entries whether it goes. What's above the place can't.
fn losses(
  entries: [Entry],
  lines: Set<Int>,
  passages: Set<Optional>,
  items_over: Size,
) -> List<Bool> {
  proved require clips_share_markings(entries) and are_killed_passages(passages, entries, lines)
  claim result.size == entries.size
  claim every at in 0..entries.size {
    result[at]
      == (is_killed(entries[at], lines)
        or (at >= items_over
          and (is_passage_killed(entries, entries[at].marking, lines)
            or any words in 0..entries.size { leads_to_kills(entries, words, at, lines) })))
  }

  // No other clip goes, and none is left without its introduction.
  claim every at in 0..entries.size {
    if is_clip(entries[at]) { result[at] == is_killed(entries[at], lines) }
  }

  claim every words in 0..entries.size {
    every clip in 0..entries.size {
      if introduces(entries, words, clip) and not result[clip] { not result[words] }
    }
  }

  // No introduction that's still to be read is left without a clip.
  claim every words in items_over..entries.size {
    every clip in 0..entries.size {
      if introduces(entries, words, clip) and not result[words] {
        any other in 0..entries.size { introduces(entries, words, other) and not result[other] }
      }
    }
  }

  // Nothing still to come of an optional passage outlasts its clips.
  claim every at in items_over..entries.size {
    if is_passage_killed(entries, entries[at].marking, lines) { result[at] }
  }

  var goes = List.filled_by(entries.size, at => {
    is_killed(entries[at], lines) or (at >= items_over and is_in(entries[at], passages))
  })

  for words in 0..entries.size {
    invariant goes.size == entries.size
    invariant every at in 0..entries.size {
      goes[at]
        == (is_killed(entries[at], lines)
          or (at >= items_over
            and (is_passage_killed(entries, entries[at].marking, lines)
              or any done in 0..words { leads_to_kills(entries, done, at, lines) })))
    }

    last = end_of_killed_row(entries, words, lines) else continue
    for at in max(words, items_over)..last { goes[at] = true }
  }

  goes
}

// Finds where a clip's passage ends, if it's the last clip there.
fn end_of_passage_after(entries: [Entry], clip: Size) -> Int? {
  for at in clip + 1..entries.size {
    if entries[at].marking != entries[clip].marking { return at }
    if is_clip(entries[at]) { return none }
  }

  entries.size
}

// Each kill saves what goes above its clip, back to the previous kill. The last clip of a killed
// passage also saves the rest of that passage.
fn list_kills(story: Str, entries: [Entry], goes: [Bool], passages: Set<Optional>) -> List<Kill> {
  var kills = List<Kill>(), start = 0
  for at, entry in entries {
    :clip(clip) = entry.item else continue
    if not goes[at] { continue }
    passage_end: Int? = if is_in(entry, passages) {
      end_of_passage_after(entries, at)
    } else {
      none
    }

    end = passage_end else at + 1
    var saving = 0, has_introduction = false
    for saved in start..end {
      if not goes[saved] { continue }
      saving += entries[saved].item.length()
      if is_spoken(entries[saved]) { has_introduction = true }
    }

    kills.push(Kill {
      story,
      clip,
      saving,
      extent: extent_of(passage_end is not none, has_introduction),
    })

    start = end
  }

  kills
}

table extent_of(ends_passage: Bool, has_introduction: Bool) -> Extent {
  true  | _     => :passage
  false | true  => :introduction
  false | false => :clip
}

// Takes what follows an unmarked introduction, without its killed clips. The first clip's passage
// can't take the introduction in if another passage is in the way, or a later clip is outside it.
fn passage_to_hold(row: [Entry]) -> Optional? {
  first = try row.find_where(is_clip)
  marking = row[first].marking
  :optional(optional) = marking else return none
  must_hold = row[..first].any(entry => is_in_another_passage(entry, marking))
    or row[first..].any(entry => is_clip(entry) and entry.marking != marking)
  if must_hold { optional } else { none }
}

// Finds the passages that now have to stay, or an introduction could be parted from its clips.
fn held_passages(entries: [Entry], lines: Set<Int>) -> Set<Optional> {
  var held = Set<Optional>()
  for words, entry in entries {
    if not is_spoken(entry) or entry.marking is not :unmarked { continue }
    after = entries[words + 1..]
    end = after.find_where(is_spoken) else after.size

    // The rule is to hold a passage if deleting just the killed clips would get the script refused.
    // So the rest of a killed passage is still in the way here, though it's about to go.
    row = after[..end].filter(later => not is_killed(later, lines))
    if passage_to_hold(row) is some(optional) { held.add(optional) }
  }

  held
}

// What remains is marked afresh, since another clip may now be the first after an introduction.
fn remainder(heading: Heading, entries: [Entry], goes: [Bool], held: Set<Optional>) -> Draft {
  require goes.size == entries.size
  claim result.entries.map(entry => entry.item)
    == range_list(0, entries.size).filter(at => not goes[at]).map(at => entries[at].item)

  var draft = Draft(Heading { ..heading, has_kill: goes.has(true) })
  for at, entry in entries {
    if not goes[at] {
      marking: Marking = match entry.marking {
        :optional(optional) if held.has(optional) => :held(optional)
        else => entry.marking
      }

      draft.add(entry.item, marking) catch _ {
        panic("a passage that can't take its introduction is held")
      }
    }
  }

  draft
}

fn entries_in(passages: [Passage]) -> List<Entry> {
  claim result == entries_of(passages)

  passages.flat_map(passage => passage.items.map(item => Entry { item, marking: passage.marking }))
}

spec fn plays(segment: Segment, line: Int) -> Bool {
  any passage in segment.passages {
    any item in passage.items { item is :clip(clip) and clip.line == line }
  }
}

spec fn has_none_of(passages: [Passage], lines: Set<Int>) -> Bool {
  every passage in passages {
    every item in passage.items { not (item is :clip(clip) and lines.has(clip.line)) }
  }
}

fn kill_in_segment(segment: Segment, lines: Set<Int>, place: Place?) -> Segment {
  claim result.start == segment.start
    and result.deadline == segment.deadline
    and result.ending == segment.ending
  claim every line in lines { not plays(result, line) }

  var stories = List<Draft>(), kills = List<Kill>()
  proof chunks_are_stories(segment.passages)
  for passages in segment.passages.chunks_by(passage => passage.heading) {
    invariant every story in stories {
      every entry in story.entries { not is_killed(entry, lines) }
    }

    heading = passages[0].heading
    entries = entries_in(passages)
    items_over = if place is some(from) and from.story_line == heading.line {
      from.items_above
    } else {
      0
    }

    proof entries_share_markings(passages, passages.size)
    killed = killed_passages(entries, lines)
    goes = losses(entries, lines, killed, items_over)
    kills.append(list_kills(heading.title, entries, goes, killed))
    stories.push(remainder(heading, entries, goes, held_passages(entries, lines)))
  }

  prove every story in stories { has_none_of(story.passages(), lines) }
  Segment(segment.start, stories, segment.deadline, segment.ending, kills)
}

fn clip_lines(segments: [Segment]) -> Set<Int> {
  claim every line: Int {
    result.has(line) == any segment in segments { plays(segment, line) }
  }

  Set.of(segments.flat_map(segment => segment.passages.flat_map(passage => {
    passage.items.filter_map(item => if item is :clip(clip) { clip.line } else { none })
  })))
}

fn find_clip(clips: Set<Int>, name: Str) -> Int? {
  line = try name.parse_digits(10)
  if clips.has(line) { line } else { none }
}

spec fn is_a_clip(segments: [Segment], name: Str) -> Bool {
  name.parse_digits(10) is some(line) and any segment in segments { plays(segment, line) }
}

spec fn is_over(line: Int, place: Place?) -> Bool { place is some(from) and line < from.line }

// Leaves out the clips that are over.
fn lines_to_kill(segments: [Segment], names: [Text], place: Place?) -> Set<Int> {
  claim succeeds == every name in names { is_a_clip(segments, name) }
  claim if succeeds {
    every name in names {
      name.parse_digits(10) is some(line) and (is_over(line, place) or result.has(line))
    }
  }

  claim if succeeds {
    every line in result {
      not is_over(line, place) and any name in names { name.parse_digits(10) == line }
    }
  }

  clips = clip_lines(segments)
  var lines = Set<Int>()
  for at, name in names {
    invariant every done in names[..at] {
      done.parse_digits(10) is some(found) and (is_over(found, place) or lines.has(found))
    }

    line = find_clip(clips, name)
      else fail Refusal { message: "--kill: line {name} has to be a @clip" }
    if place is not some(from) or line >= from.line { lines.add(line) }
  }

  lines
}

// Takes the values of --kill. Nothing above the place changes, so it's still found as before.
pub fn apply(segments: [Segment], names: [Text], place: Place?) -> List<Segment> {
  // Any clip can be killed, whatever the markings.
  claim succeeds == every name in names { is_a_clip(segments, name) }

  claim if succeeds {
    result.size == segments.size and every at in 0..segments.size {
      result[at].start == segments[at].start and result[at].deadline == segments[at].deadline
    }
  }

  claim if succeeds {
    every name in names {
      name.parse_digits(10) is some(line)
        and (is_over(line, place) or every segment in result { not plays(segment, line) })
    }
  }

  lines = lines_to_kill(segments, names, place)
  segments.map(segment => kill_in_segment(segment, lines, place))
}
