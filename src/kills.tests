import ./clock { second }
import ./one_story { in_story, outline }
import ./parser

fn killed(story: Str, lines: Str, from: Int? = none) -> Segment {
  script = parser.parse(in_story(story))
  place: Place? = script.places.first_where(place => place.line == from)
  segment = apply(script.segments, lines.words().map(line => copy line), place)[0]
  if place is some(reached) { segment.rest(reached, 0) } else { segment }
}

// Gives each kill's line, and the seconds that it saves.
fn savings(segment: Segment) -> List<(Int, Int)> {
  segment.kills.map(kill => (kill.clip.line, kill.saving / second))
}

test "a killed clip takes its introduction, and what lies between them" {
  segment = killed("ANNA: a\n\nb c\n@pictures 0:04\n@end\n[ROLL VT]\n@clip 0:10\n[CAM 1]", "11")
  expect outline(segment) == [(0, 1)] and savings(segment) == [(11, 16)]
  expect segment.passages[0].items.size == 2
}

test "pictures with speech over them are an introduction, and punctuation isn't" {
  expect savings(killed("ANNA: a\n@pictures 0:05\nb\n@end\n@clip 0:10", "9")) == [(9, 15)]
  expect killed("ANNA: ---\n@clip 0:10", "6").passages[0].items.size == 1
}

test "a shared introduction only goes with the last of its clips" {
  story = "ANNA: a b\n@clip 0:10\n@clip 0:20"
  expect outline(killed(story, "6")) == [(0, 22)] and savings(killed(story, "6")) == [(6, 10)]
  expect outline(killed(story, "7")) == [(0, 12)] and savings(killed(story, "7")) == [(7, 20)]
  both = killed(story, each("6 7", "7 6 07"))
  expect outline(both) == [(0, 0)] and savings(both) == [(6, 12), (7, 20)]
}

test "an optional clip that's now the first takes the introduction into its passage" {
  story = "ANNA: a\n\nb c\n@clip 0:10\n@optional 1\n@clip 0:20\n@end"
  expect outline(killed(story, "8")) == [(0, 1), (1, 22)]
  expect outline(killed(story, "8", from: 8)) == [(0, 20)]
  expect outline(killed(story, "8 10", from: 9)) == [(0, 0)]
}

test "the next clip's passage stays if a later clip needs the introduction too" {
  row = "ANNA: a\n@clip 0:10\n@optional 1\n@clip 0:20\n@end\n"
  expect outline(killed(row + "@clip 0:30", "6")) == [(0, 1), (0, 20), (0, 30)]
  expect outline(killed(row + "@optional 2\n@clip 0:30\n@end", "6")) == [(0, 1), (0, 20), (2, 30)]
  last = each("@clip 0:30", "@optional 2\n@clip 0:30\n@end")
  expect savings(killed(row + last, "6 8")) == [(6, 10), (8, 20)]
}

test "the next clip's passage stays if another lies between it and the introduction" {
  between = "ANNA: a\n@clip 0:10\n@optional 1\n@pictures 0:04\n@end\n"
  last = "@end\n@optional 2\n@clip 0:30\n\nb\n@end"
  expect outline(killed(between + last, "6")) == [(0, 1), (1, 4), (0, 31)]
  expect outline(killed("{between}@clip 0:20\n{last}", "6 10")) == [(0, 1), (0, 31)]
}

test "what's above the place is neither killed nor saved" {
  story = "ANNA: a b\n@pictures 0:04\n@end\n@clip 0:10\nc"
  expect savings(killed(story, "8", from: each(4, 5))) == [(8, 16)]
  expect savings(killed(story, "8", from: 6)) == [(8, 14)]
  expect savings(killed(story, "8", from: 8)) == [(8, 10)]
  expect savings(killed(story, "8", from: 9)) == []
  expect outline(killed(story, "8", from: each(4, 5, 6, 8, 9))) == [(0, 1)]
}

test "the rest of a passage goes with its only clip, even if it has begun" {
  story = "@optional 1\nANNA: a\n@clip 0:10\nb c\n@end"
  expect outline(killed(story, "7", from: 6)) == [(0, 0)]
  expect outline(killed(story, "7", from: 7)) == [(0, 0)]
  expect savings(killed(story, "7", from: 6)) == [(7, 13)]
  expect savings(killed(story, "7", from: 7)) == [(7, 12)]
}

test "a passage stays if one of its clips isn't killed, or is above the place" {
  story = "@optional 1\nANNA: a\n@clip 0:10\n@clip 0:20\nb c\n@end"
  expect outline(killed(story, "8")) == [(1, 13)]
  expect outline(killed(story, "7", from: 7)) == [(0, 22)]
  expect outline(killed(story, each("8", "7 8"), from: 8)) == [(0, 2)]
}

test "what follows a passage's last clip counts toward it, and not toward the next in the row" {
  story = "ANNA: a\n@clip 0:10\n@optional 1\n@clip 0:20\n@pictures 0:04\n@end\n@end\n@clip 0:30"
  expect savings(killed(story, "6 8 12")) == [(6, 11), (8, 24), (12, 30)]
}

test "only a clip's line can be killed, even above the place" {
  name = each("0", "4", "5", "6", "8", "99", "+7", "-7", "7.0", "Report", "9".repeat(30))
  expect killed(
    "ANNA: a\n@optional 1\n@clip 0:10 Report\n@end\nb",
    "7 {name}",
    from: 9,
  ) fails Refusal { message: "--kill: line {name} has to be a @clip" }
}
