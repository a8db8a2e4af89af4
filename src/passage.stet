// The parts of a story that stay or go as one.
import ./clock { Length }
import ./story { Item }

// The line tells apart two stories that have the same title.
pub data Heading { title: Text, line: Int, has_kill: Bool = false }

pub type Priority = Int where it >= 1  // 1 is the first to go.

// The marker that makes a passage optional.
pub data Optional { priority: Priority, label: Text, line: Int }

// Only an optional passage can be dropped. A held one was optional, but now has to stay, because it
// has begun or because a kill has left it the first clip after an introduction that it can't take.
pub type Marking = unmarked | optional(Optional) | held(Optional)

// A run of one story's items, which stay or go together. Every story has at least one passage, even
// if that's empty.
pub data Passage { heading: Heading, items: List<Item>, marking: Marking }

pub fn Passage.priority(self) -> Priority? {
  claim (result is none) == (@marking is not :optional(_))
  claim if @marking is :optional(optional) { result == optional.priority }

  if @marking is :optional(optional) { optional.priority } else { none }
}

pub fn Passage.length(self) -> Length {
  // The plan's claims rest on this, so they wouldn't notice an item that it left out.
  claim result == @items.map(item => item.length()).sum()

  @items.sum(item => item.length())
}

// Says whether kills have left nothing of its story, since only then is a passage empty.
pub fn Passage.is_story_emptied(self) -> Bool { @heading.has_kill and @items.is_empty() }

pub fn Passage.has_introduced_clip(self) -> Bool {
  claim result
    == any clip in 0..@items.size { @items[clip] is :clip(_) and has_speech(@items[..clip]) }

  words = @items.find_where(item => item.is_spoken()) else return false
  @items[words..].any(item => item is :clip(_))
}

// Words count even at a pace that rounds them down to nothing, since they may introduce a clip.
fn takes_time(item: Item) -> Bool { item.length() > 0 or item.is_spoken() }

// What's left once its first items are over. If it has begun, the rest has to stay.
pub fn Passage.rest(self, items_over: Size) -> Passage {
  require items_over <= @items.size
  claim result.heading == @heading and result.items == @items[items_over..]
  claim result.marking == marking_after(@marking, @items[..items_over])

  Passage {
    heading: @heading,
    items: @items[items_over..],
    marking: match @marking {
      :optional(optional) if @items[..items_over].any(takes_time) => :held(optional)
      else => @marking
    },
  }
}

pub spec fn has_begun(items_over: [Item]) -> Bool {
  any item in items_over { item.length() > 0 or item.is_spoken() }
}

pub spec fn marking_after(marking: Marking, items_over: [Item]) -> Marking {
  if has_begun(items_over) and marking is :optional(optional) { :held(optional) } else { marking }
}

pub spec fn has_speech(items: [Item]) -> Bool {
  any item in items { item.is_spoken() }
}

pub spec fn has_clip(items: [Item]) -> Bool {
  any item in items { item is :clip(_) }
}

// There's a clip with nothing spoken before it.
pub spec fn opens_with_clip(items: [Item]) -> Bool {
  any at in 0..items.size { items[at] is :clip(_) and not has_speech(items[..at]) }
}

// There's speech with no clip after it.
pub spec fn closes_with_speech(items: [Item]) -> Bool {
  any at in 0..items.size { items[at].is_spoken() and not has_clip(items[at..]) }
}

// The passage at `clip` has a clip whose introduction is in an earlier one, at `words`.
pub spec fn leads_into(passages: [Passage], words: Int, clip: Int) -> Bool {
  0 <= words < clip < passages.size
    and passages[words].heading == passages[clip].heading
    and has_speech(passages[words].items)
    and opens_with_clip(passages[clip].items)
    and every between in words + 1..clip { not has_speech(passages[between].items) }
}

// That clip is also the first since the introduction.
pub spec fn leads_straight_into(passages: [Passage], words: Int, clip: Int) -> Bool {
  leads_into(passages, words, clip)
    and closes_with_speech(passages[words].items)
    and every between in words + 1..clip { not has_clip(passages[between].items) }
}

// A clip that shares a passage with its introduction stays or goes with it. If they're in different
// passages, the introduction has to stay, and so does the first clip after it.
pub spec fn keeps_clips_with_introductions(passages: [Passage]) -> Bool {
  every words in 0..passages.size {
    every clip in 0..passages.size {
      if leads_into(passages, words, clip) {
        passages[words].marking is not :optional(_)
          and if leads_straight_into(passages, words, clip) {
            passages[clip].marking is not :optional(_)
          }
      }
    }
  }
}
