import ./one_story { in_story, outline }
import ./parser

fn outline_from(line: Int, story: Str, pace: Int = 60) -> List<(Int, Int)> {
  script = parser.parse(in_story(story, pace))
  place = script.places.first_where(place => place.line == line) else panic("no such place")
  outline(script.segments[0].rest(place, 0))
}

test "what's above a place is left out, and a passage that has begun has to stay" {
  story = "ANNA: a\n\nb c\n@optional 1\nd e f\n\ng\n@end\n@story T\n@clip 0:09"
  expect outline_from(each(4, 5), story) == [(0, 3), (1, 4), (0, 9)]
  expect outline_from(7, story) == [(0, 2), (1, 4), (0, 9)]
  expect outline_from(each(8, 9), story) == [(1, 4), (0, 9)]
  expect outline_from(11, story) == [(0, 1), (0, 9)]
  expect outline_from(13, story) == [(0, 9)]
}

test "a clip has to stay once its introduction has been read" {
  story = "ANNA: a b\n\n[ROLL VT]\n@optional 1\n@clip 0:10\n@end"
  expect outline_from(5, story) == [(1, 12)]
  expect outline_from(each(7, 8, 9), story, pace: each(60, 999_999_999)) == [(0, 10)]
}

test "a later clip in a row can still go" {
  expect outline_from(each(7, 8), "ANNA: a\n@clip 0:05\n@optional 1\n@clip 0:10\n@end") == [(1, 10)]
}

test "a passage hasn't begun if nothing above the place takes time" {
  above = each("[CAM 1]", "ANNA: ---", "@clip 0:00")
  expect outline_from(7, "@optional 1\n{above}\nANNA: a b\n@end") == [(1, 2)]
  expect outline_from(8, "@optional 1\n@pictures 0:01\n@end\nANNA: a b\n@end") == [(0, 2)]
}

test "a story with nothing left still has a passage" {
  expect outline_from(6, "ANNA: a\n@optional 1\n@end\n@story T\n@clip 0:09") == [(0, 0), (0, 9)]
}
