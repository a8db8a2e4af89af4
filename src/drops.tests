// Takes each passage's length and priority, or 0 if it has to stay. Returns the lengths that go.
fn dropped(passages: [(Length, Int)], available: Int) -> List<Int> {
  var slots = passages.map(((length, priority)) => Slot { length, priority: Priority.of(priority) })
  propose(edit slots, available)
  slots.filter(slot => slot.is_dropped).map(slot => Int(slot.length))
}

test "drops by priority, until it fits" {
  passages: List<(Length, Int)> = [(50, 0), (11, 3), (12, 1), (13, 2)]
  expect dropped(passages, 86) == []
  expect dropped(passages, 85) == [12]
  expect dropped(passages, 73) == [13]
  expect dropped(passages, 72) == [12, 13]
  expect dropped(passages, 60) == [11, 12, 13]
  expect dropped(passages, 0) == [11, 12, 13]
}

test "a short passage stays if a longer one has to go anyway" {
  expect dropped([(5, 1), (30, 2)], 15) == [30]
}

test "among equals, the shorter goes first" {
  expect dropped([(6, 1), (40, 1)], 41) == [6]
  expect dropped([(40, 1), (6, 1)], 41) == [6]
}

test "of two that are alike, the later goes" {
  var slots = List.filled(3, Slot { length: 5, priority: 1 })
  propose(edit slots, 10)
  expect slots.map(slot => slot.is_dropped) == [false, false, true]
}

expect dropped([(9, 0), (0, 1)], 5) == []
expect dropped([], 0) == []
