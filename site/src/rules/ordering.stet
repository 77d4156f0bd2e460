// Puts a build's steps in an order in which they can be done.
import ./steps { Step }

// A step doesn't wait for a part that it fits itself, even if another fits it by mistake.
pub fn waits_for(step: Step, other: Step) -> Bool {
  step.topic != other.topic
    and (step.after.has(other.topic)
      or step.spans.any(
        span => span.used_part() is some(part) and other.fits(part) and not step.fits(part)
      ))
}

fn is_held_up(step: Step, steps: [Step]) -> Bool { steps.any(other => waits_for(step, other)) }

// The first of these steps waits for none of the others, unless they all do. Then no order works.
spec fn starts_well(steps: [Step]) -> Bool {
  steps.is_empty() or not is_held_up(steps[0], steps) or steps.all(step => is_held_up(step, steps))
}

// Keeps the writer's order, except that a step is held back until those that it waits for are done.
// Steps that wait for each other in a circle are all kept, for the proofreader to report.
pub fn in_order(steps: List<Step>) -> List<Step> {
  claim is_permutation(result, steps)
  claim every at in 0..result.size { starts_well(result[at..]) }

  var waiting = copy steps, ordered = List<Step>()
  while not waiting.is_empty() {
    invariant is_permutation(ordered + waiting, steps)
    invariant every at in 0..ordered.size { starts_well(ordered[at..] + waiting) }

    next = waiting.find_where(step => not is_held_up(step, waiting)) else 0
    ordered.push(waiting.remove(next))
  }

  ordered
}
