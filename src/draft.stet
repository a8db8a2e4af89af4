// A story as it's being read, which keeps each clip in one passage with its introduction.
import ./script { Heading, Optional, Passage }
import ./story { Item }

pub data Entry { item: Item, optional: Optional? }

fn is_clip(entry: Entry) -> Bool { entry.item is :clip(_) }

fn is_spoken(entry: Entry) -> Bool { entry.item.is_spoken() }

// A clip's introduction is the last thing that's spoken before it.
spec fn introduces(entries: [Entry], words: Int, clip: Int) -> Bool {
  0 <= words < clip < entries.size
    and is_spoken(entries[words])
    and is_clip(entries[clip])
    and every between in words + 1..clip { not is_spoken(entries[between]) }
}

pub type Draft { pub readonly entries: List<Entry> = [], last_spoken: Int? = none }
  // This saves a search for each clip in a long run of them.
  claim @last_spoken == @entries.find_last_where(is_spoken)

  // If an introduction can be dropped, so is every clip that it leads into.
  claim every words in 0..@entries.size {
    every clip in 0..@entries.size {
      if introduces(@entries, words, clip) and @entries[words].optional is not none {
        @entries[clip].optional == @entries[words].optional
      }
    }
  }

  // The first clip after an introduction is never dropped without it.
  claim every words in 0..@entries.size {
    every clip in 0..@entries.size {
      if introduces(@entries, words, clip)
          and every between in words..clip { not is_clip(@entries[between]) } {
        @entries[clip].optional == @entries[words].optional
      }
    }
  }

// The markings would let a clip and its introduction be dropped separately.
pub data Separated {}

pub fn Draft.new() -> Draft { Draft {} }

// An optional clip takes an unmarked introduction into its passage. It doesn't work the other way,
// or one optional sentence could cost a report that nobody had marked.
pub fn Draft.add(edit self, take item: Item, optional: Optional?) {
  if item is :clip(_) and @last_spoken is some(words) {
    if @entries[words].optional is not none {
      if @entries[words].optional != optional { fail Separated {} }
    } else if optional is not none and not @entries[words..].any(is_clip) {
      if @entries[words..].any(entry => entry.optional is not none and entry.optional != optional) {
        fail Separated {}
      }

      for at in words..@entries.size { @entries[at].optional = optional }
    }
  }

  entry = Entry { item, optional }
  if is_spoken(entry) { @last_spoken = @entries.size }
  @entries.push(entry)
}

pub fn Draft.passages(self, heading: Heading) -> List<Passage> {
  if @entries.is_empty() { return [Passage { heading, items: [], optional: none }] }
  @entries.chunks_by(entry => entry.optional.map(optional => optional.line)).map(run => {
    Passage { heading, items: run.map(entry => entry.item), optional: run[0].optional }
  })
}
