import ./clock { second }
import ./parser

// Cuts a story whose first line is line 4, and whose reader takes a second a word unless it has
// another pace. Gives each passage's priority, or 0 if it has to stay, and its seconds.
fn outline_from(line: Int, story: Str, pace: Int = 60) -> List<(Int, Int)> {
  script = parser.parse("@presenter A {pace}\n@start 0:00:00\n@story S\n{story}\n@finish 0:01:00")
  place = script.places.first_where(place => place.line == line) else panic("no such place")
  script.segments[0].rest(place, 0).passages
    .map(passage => { (passage.priority() else 0, passage.length() / second) })
}

test "what's above a place is left out, and a passage that has begun has to stay" {
  story = "A: a\n\nb c\n@optional 1\nd e f\n\ng\n@end\n@story T\n@clip 0:09"
  expect outline_from(each(3, 4), story) == [(0, 3), (1, 4), (0, 9)]
  expect outline_from(6, story) == [(0, 2), (1, 4), (0, 9)]
  expect outline_from(each(7, 8), story) == [(1, 4), (0, 9)]
  expect outline_from(10, story) == [(0, 1), (0, 9)]
  expect outline_from(12, story) == [(0, 9)]
}

test "a clip has to stay once its introduction has been read" {
  story = "A: a b\n\n[ROLL VT]\n@optional 1\n@clip 0:10\n@end"
  expect outline_from(4, story) == [(1, 12)]
  expect outline_from(each(6, 7, 8), story, pace: each(60, 999_999_999)) == [(0, 10)]
}

test "a later clip in a row can still go" {
  expect outline_from(each(6, 7), "A: a\n@clip 0:05\n@optional 1\n@clip 0:10\n@end") == [(1, 10)]
}

test "a passage hasn't begun if nothing above the place takes time" {
  above = each("[CAM 1]", "A: ---", "@clip 0:00")
  expect outline_from(6, "@optional 1\n{above}\nA: a b\n@end") == [(1, 2)]
  expect outline_from(7, "@optional 1\n@pictures 0:01\n@end\nA: a b\n@end") == [(0, 2)]
}

test "a story with nothing left still has a passage" {
  expect outline_from(5, "A: a\n@optional 1\n@end\n@story T\n@clip 0:09") == [(0, 0), (0, 9)]
}
