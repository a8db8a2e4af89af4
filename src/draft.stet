// A story as it's being read, which keeps each clip in one passage with its introduction.
part proofs/draft

import ./passage {
  Heading, Marking, Passage, has_clip, has_speech, keeps_clips_with_introductions, leads_into,
  leads_straight_into,
}
import ./story { Item }

pub data Entry { item: Item, marking: Marking }

pub fn is_clip(entry: Entry) -> Bool { entry.item is :clip(_) }

pub fn is_spoken(entry: Entry) -> Bool { entry.item.is_spoken() }

pub fn is_in_another_passage(entry: Entry, marking: Marking) -> Bool {
  entry.marking is not :unmarked and entry.marking != marking
}

// A clip's introduction is the last thing that's spoken before it.
pub spec fn introduces(entries: [Entry], words: Int, clip: Int) -> Bool {
  0 <= words < clip < entries.size
    and is_spoken(entries[words])
    and is_clip(entries[clip])
    and every between in words + 1..clip { not is_spoken(entries[between]) }
}

spec fn is_first_clip(entries: [Entry], words: Int, clip: Int) -> Bool {
  introduces(entries, words, clip)
    and every between in words..clip { not is_clip(entries[between]) }
}

pub type Draft {
  pub readonly heading: Heading,
  pub readonly entries: List<Entry> = [],
  last_spoken: Int? = none,
}
  // This saves a search for each clip in a long run of them.
  claim @last_spoken == @entries.find_last_where(is_spoken)

  // If an introduction can be dropped, so is every clip that it leads into, and all between them.
  claim every words in 0..@entries.size {
    every clip in 0..@entries.size {
      if introduces(@entries, words, clip) and @entries[words].marking is :optional(_) {
        every at in words..=clip { @entries[at].marking == @entries[words].marking }
      }
    }
  }

  // The first clip after an introduction is never dropped without it.
  claim every words in 0..@entries.size {
    every clip in 0..@entries.size {
      if is_first_clip(@entries, words, clip) and @entries[clip].marking is :optional(_) {
        @entries[clip].marking == @entries[words].marking
      }
    }
  }

// The markings would let a clip and its introduction be dropped separately.
pub data Separated {}

pub fn Draft.new(take heading: Heading) -> Draft {
  claim result.heading == heading and result.entries.is_empty()

  Draft { heading }
}

// An optional clip takes an unmarked introduction into its passage. It doesn't work the other way,
// or one optional sentence could cost a report that nobody had marked.
pub fn Draft.add(edit self, take item: Item, marking: Marking) {
  spec earlier = (old @entries)
  spec added = earlier + [Entry { item: old item, marking }]

  claim @heading == old @heading

  // The item goes on the end, and no earlier one is lost or moved.
  claim if succeeds {
    @entries.size == added.size
      and @entries[earlier.size].marking == marking
      and every at in 0..added.size { @entries[at].item == added[at].item }
  }

  // A marking that the script gave is never changed. The only entries that gain one are a clip's
  // introduction and what lies between them, and it's the clip's.
  claim if succeeds {
    every at in 0..earlier.size {
      if @entries[at].marking != earlier[at].marking {
        earlier[at].marking is :unmarked
          and @entries[at].marking == marking
          and earlier.find_last_where(is_spoken) is some(words)
          and words <= at
          and introduces(added, words, earlier.size)
          and (is_first_clip(added, words, earlier.size) or earlier[words].marking == marking)
      }
    }
  }

  // Only a clip is refused, when it or its introduction is optional, and another passage is in the
  // way.
  claim if fails {
    @entries == earlier
      and earlier.find_last_where(is_spoken) is some(words)
      and introduces(added, words, earlier.size)
      and (earlier[words].marking is :optional(_)
        or (marking is :optional(_) and is_first_clip(added, words, earlier.size)))
      and any entry in earlier[words..] { is_in_another_passage(entry, marking) }
  }

  if item is :clip(_) and @last_spoken is some(words) {
    // Any earlier clip has already settled the markings as far as itself.
    previous = @entries.find_last_where(entry => is_spoken(entry) or is_clip(entry))
      else panic("the introduction is spoken")
    if @entries[words].marking is :optional(_) or (marking is :optional(_) and previous == words) {
      if @entries[previous..].any(entry => is_in_another_passage(entry, marking)) {
        fail Separated {}
      }

      for at in previous..@entries.size { @entries[at].marking = marking }
    }
  }

  entry = Entry { item, marking }
  if is_spoken(entry) { @last_spoken = @entries.size }
  @entries.push(entry)
}

// The bounds cut the entries wherever the marking changes, and nowhere else.
spec fn are_runs(entries: [Entry], bounds: [Int]) -> Bool {
  bounds.size >= 1
    and bounds[0] == 0
    and bounds[bounds.size - 1] == entries.size
    and (every run in 1..bounds.size { 0 <= bounds[run - 1] < bounds[run] <= entries.size })
    and (every run in 1..bounds.size {
      every at in bounds[run - 1]..bounds[run] {
        entries[at].marking == entries[bounds[run - 1]].marking
      }
    })
    and every run in 1..bounds.size - 1 {
      entries[bounds[run]].marking != entries[bounds[run] - 1].marking
    }
}

fn run_bounds(entries: [Entry]) -> List<Int> {
  claim are_runs(entries, result)

  var bounds: List<Int> = [0]
  for end in 1..entries.size {
    if entries[end].marking != entries[end - 1].marking { bounds.push(end) }
  }

  if not entries.is_empty() { bounds.push(entries.size) }
  bounds
}

pub spec fn entries_of(passages: [Passage]) -> [Entry] {
  passages.flat_map(passage => passage.items.map(item => Entry { item, marking: passage.marking }))
}

pub fn Draft.passages(self) -> List<Passage> {
  // Every item is there once, in order, with its marking.
  claim entries_of(result) == @entries
  claim result.size >= 1 and every passage in result { passage.heading == @heading }
  claim every at in 1..result.size { result[at - 1].marking != result[at].marking }
  claim keeps_clips_with_introductions(result)

  if @entries.is_empty() {
    return [Passage { heading: @heading, items: [], marking: :unmarked }]
  }

  bounds = run_bounds(@entries)
  passages = List.filled_by(bounds.size - 1, run => Passage {
    heading: @heading,
    items: @entries[bounds[run]..bounds[run + 1]].map(entry => entry.item),
    marking: @entries[bounds[run]].marking,
  })

  proof passages_hold_the_entries(@entries, bounds, passages, passages.size)
  prove every words in 0..passages.size {
    every clip in 0..passages.size {
      if leads_into(passages, words, clip) {
        passages[words].marking is not :optional(_)
          and if leads_straight_into(passages, words, clip) {
            passages[clip].marking is not :optional(_)
          }
      }
    }
  } by {
    parted_introduction_stays(self, bounds, passages, words, clip)
  }

  passages
}
