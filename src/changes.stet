// How a segment's drops differ from the gallery's plan, which is the sheet with no options.
import ./passage { Optional }
import ./plan { Plan }
import ./script { Segment }

// An optional passage whose fate isn't the one in the gallery's plan.
pub data Change { story: Text, optional: Optional, is_dropped: Bool }

fn dropped_lines(plan: Plan) -> Set<Int> {
  var lines = Set<Int>()
  for at, passage in plan.segment.passages {
    if plan.slots[at].is_dropped and passage.marking is :optional(optional) {
      lines.add(optional.line)
    }
  }

  lines
}

// Takes a segment as it's written, and the plan for what's left of it.
fn list(written: Segment, plan: Plan) -> List<Change> {
  if plan.segment.is_as_written() { return [] }  // This saves planning it a second time.
  planned_drops = dropped_lines(Plan(written))
  var changes = List<Change>()
  for at, passage in plan.segment.passages {
    :optional(optional) | :held(optional) = passage.marking else continue
    is_dropped = plan.slots[at].is_dropped
    if not passage.items.is_empty() and is_dropped != planned_drops.has(optional.line) {
      changes.push(Change { story: passage.heading.title, optional, is_dropped })
    }
  }

  changes
}

// Lists each plan's changes. The plans are for the last of the written segments.
pub fn list_all(written: [Segment], plans: [Plan]) -> List<List<Change>> {
  first = written.size - plans.size
  List.filled_by(plans.size, at => list(written[first + at], plans[at]))
}
