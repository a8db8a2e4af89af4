// A whole script, once it has been read.
import ./clock { Length }
import ./draft { Draft }
import ./passage {
  Passage, keeps_clips_with_introductions, leads_into, leads_straight_into, marking_after,
}
import ./story { Clip }

// The most that goes with a killed clip. A passage goes with the last of its clips.
pub type Extent = clip | introduction | passage

// A clip that won't play. The saving includes whatever goes with it.
pub data Kill { story: Text, clip: Clip, saving: Length, extent: Extent }

// What's on air between two fixed times. It ends with a break, or with the finish.
pub type Segment {
  pub readonly start: Int,
  pub readonly passages: List<Passage>,
  pub readonly deadline: Int,
  pub readonly ending: Text,
  pub readonly kills: List<Kill>,  // These have been taken out of the passages.
  is_retimed: Bool = false,        // It begins at a place, and not at its own start.
}
  claim keeps_clips_with_introductions(@passages)

// A line that the programme can be retimed from, and how many of its story's items are above it.
pub data Place { line: Int, story_line: Int, items_above: Size }

pub data Script { title: Text?, segments: List<Segment>, places: List<Place> }

// The stories' lines have to rise, so that no heading is taken for another's.
pub fn Segment.new(
  start: Int,
  stories: [Draft],
  deadline: Int,
  ending: Str,
  take kills: List<Kill> = [],
) -> Segment {
  require every at in 1..stories.size { stories[at - 1].heading.line < stories[at].heading.line }
  claim result.start == start and result.deadline == deadline and result.ending == ending
  claim result.passages == stories.flat_map(story => story.passages())

  var passages = List<Passage>()
  for at, story in stories {
    // Each story keeps its own clips with their introductions, and no story leads into the next.
    invariant keeps_clips_with_introductions(passages)
    invariant if at > 0 {
      every passage in passages { passage.heading.line <= stories[at - 1].heading.line }
    }

    invariant passages == stories[..at].flat_map(done => done.passages())

    passages.append(story.passages())
  }

  Segment { start, passages, deadline, ending, kills }
}

pub fn Segment.is_as_written(self) -> Bool { @kills.is_empty() and not @is_retimed }

// What's left from partway through the passage at `first`, which is reached at `time`.
fn Segment.cut(self, first: Size, items_over: Size, time: Int) -> Segment {
  require first < @passages.size and items_over <= @passages[first].items.size
  claim result.start == time and result.deadline == @deadline and result.ending == @ending
  claim result.passages == [@passages[first].rest(items_over)] + @passages[first + 1..]

  var passages: List<Passage> = [@passages[first].rest(items_over)]
  passages.extend(@passages[first + 1..])
  Segment {
    start: time,
    passages,
    deadline: @deadline,
    ending: @ending,
    kills: @kills,
    is_retimed: true,
  }
}

// Says that `left` has the passages of `whole` without the earlier stories, and without the items
// of the place's story that are above it. Only the first passage's marking can change.
pub spec fn is_left_from(left: Segment, whole: Segment, place: Place) -> Bool {
  story =
    whole.passages.find_where(passage => passage.heading.line == place.story_line) else return false
  first = whole.passages.size - left.passages.size
  if not (story <= first < whole.passages.size) { return false }
  (was, now) = (whole.passages[first], left.passages[0])
  items_over = place.items_above - whole.passages[story..first].sum(passage => passage.items.size)
  left.deadline == whole.deadline
    and left.ending == whole.ending
    and left.passages[1..] == whole.passages[first + 1..]
    and was.heading.line == place.story_line
    and 0 <= items_over <= was.items.size
    and now.heading == was.heading
    and now.items == was.items[items_over..]
    and now.marking == marking_after(was.marking, was.items[..items_over])
}

// What's left from a place in one of its stories, which is reached at `time`. A passage that's over
// is left out, unless the story would then have none.
pub fn Segment.rest(self, place: Place, time: Int) -> Segment {
  claim result.start == time and is_left_from(result, self, place)

  var first = @passages.find_where(passage => passage.heading.line == place.story_line)
    else panic("the place is in this segment")
  var items_over = place.items_above
  while items_over >= @passages[first].items.size
      and @passages.get(first + 1)?.heading.line == place.story_line {
    items_over -= @passages[first].items.size
    first += 1
  }

  @cut(first, items_over, time)
}
