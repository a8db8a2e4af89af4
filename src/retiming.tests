import ./clock { minute }
import ./parser

const late_news = """
  @presenter ANNA 60
  @start 23:58:00
  @story Headlines
  ANNA: Good evening,
  and welcome.
  @optional 1
  @pictures 0:05
  Over pictures.
  @end
  @end
  // A note

  @break 23:59:00 2:00
  @story 3
  @story Top 10
  @story Headlines
  @finish 00:05:00
  """

fn retimed(from: Str, at: Str) -> Retiming {
  script = parser.parse(late_news)
  Retiming(script.segments, Position(script, from, at))
}

fn refusal(from: Str, at: Str) -> Text {
  _ = retimed(from, at) catch Refusal(e) { return e.message }
  "not refused"
}

test "a place is a title, unless it's only digits" {
  expect retimed("Top 10", "00:01:00").place.line == 15
  expect retimed(each("3", "003"), "00:01:00").place.line == 3
  title = each("top 10", "Top", "Top 10 ", "", "+3", "3 ")
  expect refusal(title, "00:01:00") == "--from: no story is called \"{title}\""
}

test "a title that stories share is refused with their lines" {
  expect refusal("Headlines", "00:01:00")
    == "--from: the stories on lines 3, 16 are called \"Headlines\", so give a line's number"
}

test "any other line is refused" {
  for line in 0..20 {
    expect refusal("{line}", "00:01:00")
      .starts_with(if line is 3 | 4 | 6 | 7 | 14..=16 { "not" } else { "--from: line {line} has" })
  }

  expect refusal("9".repeat(30), "00:01:00").starts_with("--from: line 999")
}

// Gives the start and the fixed end of each segment that's left, in minutes.
fn minutes_left(from: Str, at: Str) -> List<(Int, Int)> {
  retimed(from, at).segments.map(segment => (segment.start / minute, segment.deadline / minute))
}

test "the time is in the twelve hours from the segment's start, and moves no fixed time" {
  expect minutes_left("4", "23:58:00") == [(1438, 1439), (1441, 1445)]
  expect minutes_left("4", "11:57:59") == [(2157, 1439), (1441, 1445)]
  expect minutes_left("15", "0:02:00") == [(1442, 1445)]

  time = each("00:00:59", "12:01:00", "23:58:00")
  expect refusal("15", time) == "--at: {time} isn't in the twelve hours from 00:01:00"
  expect refusal("15", each("00:02", "24:02:00", "noon", "")) == "--at: expected HH:MM:SS"
}
