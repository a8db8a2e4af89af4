// A whole script, once it has been read.
import ./clock { Length }
import ./story { Item }

// The line tells apart two stories that have the same title.
pub data Heading { title: Text, line: Int }

pub type Priority = Int where it >= 1  // 1 is the first to go.

// The marker that makes a passage optional.
pub data Optional { priority: Priority, label: Text, line: Int }

// A run of one story's items, which stay or go together. Every story has at least one passage, even
// if that's empty.
pub data Passage { heading: Heading, items: List<Item>, optional: Optional? }

// What's on air between two fixed times. It ends with a break, or with the finish.
pub data Segment { start: Int, passages: List<Passage>, deadline: Int, ending: Text }

pub data Script { title: Text?, segments: List<Segment> }

pub fn Passage.length(self) -> Length { @items.sum(item => item.length()) }

pub fn Passage.has_introduced_clip(self) -> Bool {
  words = @items.find_where(item => item.is_spoken()) else return false
  @items[words..].any(item => item is :clip(_))
}
