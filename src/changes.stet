// How a segment's drops differ from the gallery's plan, which is the sheet with no options.
import ./passage { Optional }
import ./plan { Plan }
import ./script { Segment }

// An optional passage whose fate isn't the one in the gallery's plan.
pub data Change { story: Text, optional: Optional, is_dropped: Bool }

fn dropped_lines(plan: Plan) -> Set<Int> {
  var lines = Set<Int>()
  for at, passage in plan.segment.passages {
    if plan.slots[at].is_dropped and passage.optional is some(optional) { lines.add(optional.line) }
  }

  lines
}

// Takes a segment as it's written, and the plan for what's left of it. The first passage loses its
// marking if it has begun, so that's given apart.
pub fn list(written: Segment, plan: Plan, first_marking: Optional?) -> List<Change> {
  planned_drops = dropped_lines(Plan(written))
  var changes = List<Change>()
  for at, passage in plan.segment.passages {
    optional = (if at == 0 { first_marking } else { passage.optional }) else continue
    is_dropped = plan.slots[at].is_dropped
    if not passage.items.is_empty() and is_dropped != planned_drops.has(optional.line) {
      changes.push(Change { story: passage.heading.title, optional, is_dropped })
    }
  }

  // A passage that a kill has made stay has no marking in the plan.
  for passage in written.passages {
    optional = passage.optional else continue
    if plan.segment.held.has(optional) and planned_drops.has(optional.line) {
      changes.push(Change { story: passage.heading.title, optional, is_dropped: false })
    }
  }

  changes.sorted_by(change => change.optional.line)
}
