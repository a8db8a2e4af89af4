// What's left of a programme that's on air, from a place that's reached at a given time.
import ./clock { show_time }
import ./passage { has_speech, leads_into, leads_straight_into }
import ./plan { Plan }
import ./script { Place, Script, Segment, is_left_from }

// The message names the option that's at fault.
pub data Refusal { message: Text }

// A place, and when it's reached.
pub data Position { place: Place, time: Int }

pub type Retiming {
  pub readonly place: Place,
  pub readonly segments: List<Segment>,  // The first begins at the place.
}

// Lists the lines of the stories that have this title.
fn story_lines(script: Script, title: Str) -> List<Int> {
  var lines = List<Int>()
  for segment in script.segments {
    for passage in segment.passages {
      if passage.heading.title == title { lines.push(passage.heading.line) }
    }
  }

  lines.dedup()
  lines
}

fn find_story(script: Script, title: Str) -> Int {
  match story_lines(script, title) {
    [] => fail Refusal { message: "--from: no story is called \"{title}\"" }
    [line] => line
    lines => fail Refusal {
      message: "--from: the stories on lines {lines.map(line => "{line}").join(", ")}"
        + " are called \"{title}\", so give a line's number",
    }
  }
}

fn find_place(script: Script, name: Str) -> Place {
  is_number = not name.is_empty() and name.bytes.all(byte => byte.is_digit())
  line: Int? = if is_number { name.to_int() } else { find_story(script, name) }
  script.places.first_where(place => place.line == line) else fail Refusal {
    message: "--from: line {name} has to be a @story, @optional, @clip or @pictures,"
      + " or a paragraph's first line, and not inside pictures",
  }
}

fn find_time(text: Str, start: Int) -> Int {
  time_of_day = clock.parse_time(text) else fail Refusal { message: "--at: expected HH:MM:SS" }
  clock.next_time(time_of_day, start)
    else fail Refusal { message: "--at: {text} isn't in the twelve hours from {show_time(start)}" }
}

fn find_segment(segments: [Segment], place: Place) -> Size {
  segments.find_where(segment => {
    segment.passages.any(passage => passage.heading.line == place.story_line)
  }) else panic("a place is in a story")
}

// Takes the values of --from and --at.
pub fn Position.new(script: Script, from: Str, at: Str) -> Position {
  claim if succeeds { script.places.has(result.place) }

  place = find_place(script, from)
  segment = script.segments[find_segment(script.segments, place)]
  Position { place, time: find_time(at, segment.start) }
}

pub fn Retiming.new(whole: [Segment], position: Position) -> Retiming {
  claim result.place == position.place
  claim {
    current = whole.size - result.segments.size
    0 <= current < whole.size
      and is_left_from(result.segments[0], whole[current], result.place)
      and result.segments[0].start == position.time
      and result.segments[1..] == whole[current + 1..]
  }

  current = find_segment(whole, position.place)
  var segments: List<Segment> = [whole[current].rest(position.place, position.time)]
  segments.extend(whole[current + 1..])
  Retiming { place: position.place, segments }
}

// A passage is only dropped if none of it has been on air, and so all of its time is saved.
pub proof fn nothing_is_cut_off(whole: Segment, left: Segment, place: Place) {
  require is_left_from(left, whole, place)

  spec first = whole.passages.size - left.passages.size
  claim if Plan(left) returns plan {
    every at in 0..plan.slots.size {
      if plan.slots[at].is_dropped {
        whole.passages[first + at].marking is :optional(_)
          and plan.slots[at].length == whole.passages[first + at].length()
      }
    }
  }

  prove if left.passages[0].marking is :optional(_) {
    left.passages[0].length() == whole.passages[first].length()
  }
}

// The first clip after an introduction that has been read is played, whether or not they share a
// passage.
pub proof fn a_clip_that_was_introduced_is_played(whole: Segment, left: Segment, place: Place) {
  require is_left_from(left, whole, place)

  spec first = whole.passages.size - left.passages.size
  spec items_over = whole.passages[first].items.size - left.passages[0].items.size
  claim if Plan(left) returns plan {
    (if has_speech(whole.passages[first].items[..items_over]) { not plan.slots[0].is_dropped })
      and every words in 0..=first {
        every clip in first..whole.passages.size {
          if leads_straight_into(whole.passages, words, clip) {
            not plan.slots[clip - first].is_dropped
          }
        }
      }
  }
}
