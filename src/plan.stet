// Fits a segment to its fixed end, and works backward from there.
import ./clock { Length, second }
import ./drops { Slot, kept_time, kept_time_from, required_time }
import ./passage { leads_into, leads_straight_into }
import ./script { Segment }

// How a segment ends, in whole seconds. It's on time if it ends within its last second.
pub type Outcome = over(Int) | on_time | under(Int)

pub type Plan {
  pub readonly segment: Segment,

  // Each list has an entry for each of the segment's passages.
  pub readonly slots: List<Slot>,
  pub readonly latest_starts: List<Int>,
  pub readonly outcome: Outcome,

  // These are for the script as it was written, with nothing dropped.
  pub readonly uncut_starts: List<Int>,
  pub readonly uncut_outcome: Outcome,
}
  claim @slots.size == @segment.passages.size
    and @latest_starts.size == @slots.size
    and @uncut_starts.size == @slots.size

  claim every at in 0..@slots.size {
    is_latest_start(@latest_starts[at], kept_time(@slots[at..]), @segment.deadline)
      and is_latest_start(@uncut_starts[at], written_time(@slots[at..]), @segment.deadline)
  }

  claim is_honest(@outcome, kept_time(@slots), available_time(@segment))
  claim is_honest(@uncut_outcome, written_time(@slots), available_time(@segment))

  // The sheet only lists drops if the script is over as it's written, so none may be made
  // otherwise.
  claim if @uncut_outcome is not :over(_) {
    every slot in @slots { not slot.is_dropped }
  }

  // A clip that's kept has its introduction, and an introduction that's kept has its first clip.
  claim every words in 0..@slots.size {
    every clip in 0..@slots.size {
      if leads_into(@segment.passages, words, clip) {
        not @slots[words].is_dropped
          and if leads_straight_into(@segment.passages, words, clip) { not @slots[clip].is_dropped }
      }
    }
  }

pub spec fn available_time(segment: Segment) -> Int { segment.deadline - segment.start }

spec fn written_time(slots: [Slot]) -> Int { slots.sum(slot => slot.length) }

// Says that `start` is the last whole second from which `length` ends by the deadline.
spec fn is_latest_start(start: Int, length: Int, deadline: Int) -> Bool {
  start.floor_mod(1_000_000) == 0 and start + length <= deadline < start + 1_000_000 + length
}

fn latest_starts(lengths: [Length], deadline: Int) -> List<Int> {
  claim result.size == lengths.size
  claim every at in 0..lengths.size { is_latest_start(result[at], lengths[at..].sum(), deadline) }

  // Only what's stored is rounded, so that the fractions don't build up.
  var starts = List.filled(lengths.size, 0), exact = deadline
  for at, length in reverse lengths {
    exact -= length
    starts[at] = exact - exact.floor_mod(second)
  }

  starts
}

// Says that an overrun is never hidden or understated, and that spare time is never overstated.
spec fn is_honest(outcome: Outcome, length: Int, available: Int) -> Bool {
  match outcome {
    :over(seconds) =>
      seconds > 0 and (seconds - 1) * 1_000_000 < length - available <= seconds * 1_000_000
    :on_time => 0 <= available - length < 1_000_000
    :under(seconds) =>
      seconds > 0 and seconds * 1_000_000 <= available - length < (seconds + 1) * 1_000_000
  }
}

fn outcome_of(length: Int, available: Int) -> Outcome {
  claim is_honest(result, length, available)

  if length > available { return :over((length - available).ceil_div(second)) }
  spare = (available - length) / second
  if spare == 0 { :on_time } else { :under(spare) }
}

pub fn Plan.new(segment: Segment) -> Plan {
  spec available = available_time(segment)
  claim result.segment == segment
  claim every at in 0..result.slots.size {
    result.slots[at].length == segment.passages[at].length()
      and result.slots[at].priority == segment.passages[at].priority()
  }

  claim every at in 0..result.slots.size {
    if result.slots[at].is_dropped {
      segment.passages[at].marking is :optional(optional)
        and kept_time(result.slots) + result.slots[at].length > available
        and kept_time_from(result.slots, optional.priority) + result.slots[at].length > available
    }
  }

  claim if result.outcome is :over(_) { kept_time(result.slots) == required_time(result.slots) }

  var slots =
    segment.passages.map(passage => Slot { length: passage.length(), priority: passage.priority() })

  lengths = slots.map(slot => slot.length)
  drops.propose(edit slots, segment.deadline - segment.start)
  airtimes = slots.map(slot => slot.airtime())
  Plan {
    segment,
    slots,
    latest_starts: latest_starts(airtimes, segment.deadline),
    outcome: outcome_of(airtimes.sum(), segment.deadline - segment.start),
    uncut_starts: latest_starts(lengths, segment.deadline),
    uncut_outcome: outcome_of(lengths.sum(), segment.deadline - segment.start),
  }
}

spec fn kept_rounding(plan: Plan, end: Int) -> Int {
  range_list(0, min(end, plan.slots.size)).sum(at => if plan.slots[at].is_dropped {
    0
  } else {
    plan.segment.passages[at].items.sum(item => item.rounding())
  })
}

// The second in which each passage is reached. What rounding took off the paragraphs is put back,
// or three thirds of a second would fall short of a whole one.
pub fn Plan.due_times(self) -> List<Int> {
  claim result.size == @slots.size
  claim every at in 0..result.size {
    reached = @segment.start + kept_time(@slots[..at]) + kept_rounding(self, at)
    result[at].floor_mod(1_000_000) == 0 and result[at] <= reached < result[at] + 1_000_000
  }

  var times = List<Int>(), time = @segment.start
  for at, slot in @slots {
    times.push(time - time.floor_mod(second))
    if not slot.is_dropped {
      time += slot.length + @segment.passages[at].items.sum(item => item.rounding())
    }
  }

  times
}
