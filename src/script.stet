// A whole script, once it has been read.
import ./passage { Passage }

// What's on air between two fixed times. It ends with a break, or with the finish.
pub data Segment { start: Int, passages: List<Passage>, deadline: Int, ending: Text }

pub data Script { title: Text?, segments: List<Segment> }
