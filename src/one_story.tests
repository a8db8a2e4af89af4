// Helpers for the tests that need only one story's lines.
import ./clock { second }
import ./script { Segment }

// Makes a script whose @story is line 4, so the first of these lines is line 5. ANNA takes a second
// a word unless she has another pace, and BEN half a second.
pub fn in_story(lines: Str, pace: Int = 60) -> Text {
  "@presenter ANNA {pace}\n@presenter BEN 120\n@start 0:00:00\n@story One\n{lines}\n@finish 0:10:00\n"
}

// Gives each passage's priority, or 0 if it has to stay, and its seconds.
pub fn outline(segment: Segment) -> List<(Int, Int)> {
  segment.passages.map(passage => (passage.priority() else 0, passage.length() / second))
}
