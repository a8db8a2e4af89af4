// Chooses which optional passages to drop.
import ./clock { Length }
import ./passage { Priority }

// A passage's place on air. It has no priority if it has to stay.
pub data Slot { length: Length, priority: Priority?, is_dropped: Bool = false }

pub fn Slot.airtime(self) -> Length {
  claim (@is_dropped and result == 0) or (not @is_dropped and result == @length)

  if @is_dropped { 0 } else { @length }
}

fn Slot.can_go(self) -> Bool { @priority is not none and @length > 0 }

fn Slot.rank(self) -> Int { @priority else 0 }

// Lists the slots from the last priority to the first. Among equals the longest comes first, which
// tends to leave the least time to fill.
fn keeping_order(slots: [Slot]) -> List<Int> {
  claim every at in result { 0 <= at < slots.size }
  claim every at in 0..slots.size { result.has(at) }
  claim every later in 0..result.size {
    every earlier in 0..later { slots[result[earlier]].rank() >= slots[result[later]].rank() }
  }

  List.filled_by(slots.size, at => at).sorted_by(at => (-slots[at].rank(), -slots[at].length))
}

pub spec fn kept_time(slots: [Slot]) -> Int { slots.sum(slot => slot.airtime()) }

pub spec fn required_time(slots: [Slot]) -> Int {
  slots.sum(slot => if slot.priority is none { slot.length } else { 0 })
}

// What's kept, leaving out the passages that should go before those of this priority.
pub spec fn kept_time_from(slots: [Slot], priority: Int) -> Int {
  slots.sum(slot => if slot.priority is some(other) and other < priority {
    0
  } else {
    slot.airtime()
  })
}

// Starts with every optional passage out, and puts back each one that fits, from the last priority
// to the first.
pub fn propose(edit slots: List<Slot>, available: Int) {
  claim slots.size == (old slots).size
  claim every at in 0..slots.size {
    slots[at].length == (old slots)[at].length and slots[at].priority == (old slots)[at].priority
  }

  // It fits if it can, and otherwise everything that can go has gone.
  claim kept_time(slots) <= max(available, required_time(slots))

  // Only optional passages go, and only if dropping all of the earlier priorities wouldn't make
  // room.
  claim every slot in slots {
    if slot.is_dropped {
      slot.priority is some(priority) and kept_time_from(slots, priority) + slot.length > available
    }
  }

  // Nothing is dropped that there's room for, or that saves no time.
  claim every slot in slots {
    if slot.is_dropped {
      slot.length > 0 and kept_time(slots) + slot.length > available
    }
  }

  for edit slot in slots { slot.is_dropped = slot.can_go() }
  var kept = slots.sum(slot => slot.airtime())
  order = keeping_order(slots)
  for turn, at in order {
    invariant kept == kept_time(slots)
    invariant every slot in slots {
      if slot.is_dropped { slot.can_go() }
    }

    // A passage is out until its turn.
    invariant every i in 0..slots.size {
      if slots[i].can_go() and not slots[i].is_dropped { order[..turn].has(i) }
    }

    invariant every i in order[..turn] {
      if slots[i].is_dropped {
        kept_time_from(slots, slots[i].rank()) + slots[i].length > available
      }
    }

    if slots[at].is_dropped {
      prove kept_time_from(slots, slots[at].rank()) == kept
      if kept + slots[at].length <= available {
        slots[at].is_dropped = false
        kept += slots[at].length
      }
    }
  }
}
