import ./clock { second }
import ./parser

// The story's first line is line 4, and its reader takes a second a word.
fn killed(story: Str, lines: Str, from: Int? = none) -> Segment {
  script = parser.parse("@presenter A 60\n@start 0:00:00\n@story S\n{story}\n@finish 0:01:00")
  place: Place? = script.places.first_where(place => place.line == from)
  segment = apply(script.segments, lines.words().map(line => copy line), place)[0]
  if place is some(reached) { segment.rest(reached, 0) } else { segment }
}

// Gives each passage's priority, or 0 if it has to stay, and its seconds.
fn outline(segment: Segment) -> List<(Int, Int)> {
  segment.passages.map(passage => (passage.priority() else 0, passage.length() / second))
}

// Gives each kill's line, and the seconds that it saves.
fn savings(segment: Segment) -> List<(Int, Int)> {
  segment.kills.map(kill => (kill.clip.line, kill.saving / second))
}

test "a killed clip takes its introduction, and what lies between them" {
  segment = killed("A: a\n\nb c\n@pictures 0:04\n@end\n[ROLL VT]\n@clip 0:10\n[CAM 1]", "10")
  expect outline(segment) == [(0, 1)] and savings(segment) == [(10, 16)]
  expect segment.passages[0].items.size == 2
}

test "pictures with speech over them are an introduction, and punctuation isn't" {
  expect savings(killed("A: a\n@pictures 0:05\nb\n@end\n@clip 0:10", "8")) == [(8, 15)]
  expect killed("A: ---\n@clip 0:10", "5").passages[0].items.size == 1
}

test "a shared introduction only goes with the last of its clips" {
  story = "A: a b\n@clip 0:10\n@clip 0:20"
  expect outline(killed(story, "5")) == [(0, 22)] and savings(killed(story, "5")) == [(5, 10)]
  expect outline(killed(story, "6")) == [(0, 12)] and savings(killed(story, "6")) == [(6, 20)]
  both = killed(story, each("5 6", "6 5 06"))
  expect outline(both) == [(0, 0)] and savings(both) == [(5, 12), (6, 20)]
}

test "an optional clip that's now the first takes the introduction into its passage" {
  story = "A: a\n\nb c\n@clip 0:10\n@optional 1\n@clip 0:20\n@end"
  expect outline(killed(story, "7")) == [(0, 1), (1, 22)]
  expect outline(killed(story, "7", from: 7)) == [(0, 20)]
  expect outline(killed(story, "7 9", from: 8)) == [(0, 0)]
}

test "the next clip's passage stays if a later clip needs the introduction too" {
  row = "A: a\n@clip 0:10\n@optional 1\n@clip 0:20\n@end\n"
  expect outline(killed(row + "@clip 0:30", "5")) == [(0, 1), (0, 20), (0, 30)]
  expect outline(killed(row + "@optional 2\n@clip 0:30\n@end", "5")) == [(0, 1), (0, 20), (2, 30)]
  last = each("@clip 0:30", "@optional 2\n@clip 0:30\n@end")
  expect savings(killed(row + last, "5 7")) == [(5, 10), (7, 20)]
}

test "the next clip's passage stays if another lies between it and the introduction" {
  between = "A: a\n@clip 0:10\n@optional 1\n@pictures 0:04\n@end\n"
  last = "@end\n@optional 2\n@clip 0:30\n\nb\n@end"
  expect outline(killed(between + last, "5")) == [(0, 1), (1, 4), (0, 31)]
  expect outline(killed("{between}@clip 0:20\n{last}", "5 9")) == [(0, 1), (0, 31)]
}

test "what's above the place is neither killed nor saved" {
  story = "A: a b\n@pictures 0:04\n@end\n@clip 0:10\nc"
  expect savings(killed(story, "7", from: each(3, 4))) == [(7, 16)]
  expect savings(killed(story, "7", from: 5)) == [(7, 14)]
  expect savings(killed(story, "7", from: 7)) == [(7, 10)]
  expect savings(killed(story, "7", from: 8)) == []
  expect outline(killed(story, "7", from: each(3, 4, 5, 7, 8))) == [(0, 1)]
}

test "the rest of a passage goes with its only clip, even if it has begun" {
  story = "@optional 1\nA: a\n@clip 0:10\nb c\n@end"
  expect outline(killed(story, "6", from: 5)) == [(0, 0)]
  expect outline(killed(story, "6", from: 6)) == [(0, 0)]
  expect savings(killed(story, "6", from: 5)) == [(6, 13)]
  expect savings(killed(story, "6", from: 6)) == [(6, 12)]
}

test "a passage stays if one of its clips isn't killed, or is above the place" {
  story = "@optional 1\nA: a\n@clip 0:10\n@clip 0:20\nb c\n@end"
  expect outline(killed(story, "7")) == [(1, 13)]
  expect outline(killed(story, "6", from: 6)) == [(0, 22)]
  expect outline(killed(story, each("7", "6 7"), from: 7)) == [(0, 2)]
}

test "what follows a passage's last clip counts toward it, and not toward the next in the row" {
  story = "A: a\n@clip 0:10\n@optional 1\n@clip 0:20\n@pictures 0:04\n@end\n@end\n@clip 0:30"
  expect savings(killed(story, "5 7 11")) == [(5, 11), (7, 24), (11, 30)]
}

test "only a clip's line can be killed, even above the place" {
  name = each("0", "3", "4", "5", "7", "99", "+6", "-6", "6.0", "Report", "9".repeat(30))
  expect killed(
    "A: a\n@optional 1\n@clip 0:10 Report\n@end\nb",
    "6 {name}",
    from: 8,
  ) fails Refusal { message: "--kill: line {name} has to be a @clip" }
}
