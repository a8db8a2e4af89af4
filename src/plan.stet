// Works backward from a segment's fixed end.
import ./clock { Length, second }
import ./script { Segment }

// How a segment ends, in whole seconds. It's on time if it ends within its last second.
pub type Outcome = over(Int) | on_time | under(Int)

pub data Plan {
  segment: Segment,

  // These have an entry for each of the segment's passages.
  lengths: List<Length>,
  latest_starts: List<Int>,
  outcome: Outcome,
}

// Says that `start` is the last whole second from which `length` ends by the deadline.
spec fn is_latest_start(start: Int, length: Int, deadline: Int) -> Bool {
  start.floor_mod(1_000_000) == 0 and start + length <= deadline < start + 1_000_000 + length
}

fn latest_starts(lengths: [Length], deadline: Int) -> List<Int> {
  claim result.size == lengths.size
  claim every at in 0..lengths.size { is_latest_start(result[at], lengths[at..].sum(), deadline) }

  // Only what's stored is rounded, so that the fractions don't build up.
  var starts = List.filled(lengths.size, 0), exact = deadline
  for at, length in reverse lengths {
    exact -= length
    starts[at] = exact - exact.floor_mod(second)
  }

  starts
}

// Says that an overrun is never hidden or understated, and that spare time is never overstated.
spec fn is_honest(outcome: Outcome, length: Int, available: Int) -> Bool {
  match outcome {
    :over(seconds) =>
      seconds > 0 and (seconds - 1) * 1_000_000 < length - available <= seconds * 1_000_000
    :on_time => 0 <= available - length < 1_000_000
    :under(seconds) =>
      seconds > 0 and seconds * 1_000_000 <= available - length < (seconds + 1) * 1_000_000
  }
}

fn outcome_of(length: Int, available: Int) -> Outcome {
  claim is_honest(result, length, available)

  if length > available { return :over((length - available).ceil_div(second)) }
  spare = (available - length) / second
  if spare == 0 { :on_time } else { :under(spare) }
}

pub fn Plan.new(segment: Segment) -> Plan {
  lengths = segment.passages.map(passage => passage.length())
  Plan {
    segment,
    lengths,
    latest_starts: latest_starts(lengths, segment.deadline),
    outcome: outcome_of(lengths.sum(), segment.deadline - segment.start),
  }
}
