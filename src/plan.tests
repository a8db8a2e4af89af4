import ./parser

fn plan_for(stories: Str) -> Plan {
  source = "@presenter A 180\n@start 0:00:00\n{stories}\n@finish 0:00:10"
  Plan(parser.parse(source).segments[0])
}

test "fractions of a second don't build up" {
  plan = plan_for("@story S\nA: word\n".repeat(6))
  expect plan.latest_starts.map(start => start / second) == [8, 8, 8, 9, 9, 9]
}

test "a story is due in the second that it's reached, however the thirds before it were rounded" {
  story = each("@story S\nA: word\n", "@story S\n@pictures 0:00\nA: word\n@end\n")
  expect plan_for(story.repeat(7)).due_times().map(time => time / second) == [0, 0, 0, 1, 1, 1, 2]
}

test "thirds of a second that fit exactly aren't an overrun" {
  expect plan_for("@story S\n{"A: word\n".repeat(30)}").outcome == :on_time
  expect plan_for("@story S\n{"A: word\n".repeat(31)}").outcome == :over(1)
  expect plan_for("@story S\n{"A: word\n".repeat(26)}").outcome == :under(1)
}

expect plan_for("").outcome == :under(10)
expect plan_for("@story S\n@clip 0:12").latest_starts == [-2 * second]
