// Puts a build's steps in an order in which they can be done.
import ./precedence
import ./steps { Step }

// A step doesn't wait for a part that it fits itself, even if another fits it by mistake.
pub fn waits_for(step: Step, other: Step) -> Bool {
  claim result == precedence.must_follow(step, other)

  step.topic != other.topic
    and (step.after.has(other.topic)
      or step.spans.any(
        span => span.used_part() is some(part) and other.fits(part) and not step.fits(part)
      ))
}

fn is_held_up(step: Step, steps: [Step]) -> Bool {
  claim result == precedence.is_waiting(step, steps)

  steps.any(other => waits_for(step, other))
}

// How many steps this one waits for, directly or through others, counting itself.
fn backlog(at: Int, steps: [Step]) -> Int {
  var reached: List<Int> = [at], visited = 0
  while visited < reached.size {
    for position, other in steps {
      if not reached.has(position) and waits_for(steps[reached[visited]], other) {
        reached.push(position)
      }
    }

    visited += 1
  }

  reached.size
}

// When all the steps wait, one has to go out of turn, and the proofreader will blame it. A step
// that's only stuck behind a circle has a longer backlog than those in it, so it's never chosen.
fn first_in_a_circle(steps: [Step]) -> Int {
  List.filled_by(steps.size, at => at).min_by(at => backlog(at, steps))
    else panic("there are no steps")
}

// Keeps the writer's order, except that a step is held back until those that it waits for are done.
// Steps that wait for each other in a circle are all kept, for the proofreader to report.
pub fn in_order(steps: List<Step>) -> List<Step> {
  spec listed = steps.map(step => step.topic)
  claim is_permutation(result, steps)
  claim every at in 0..result.size { precedence.starts_well(result[at..]) }
  claim every at in 0..result.size { precedence.starts_fairly(result[at..], listed) }

  // A writer whose order works never finds it changed.
  claim if precedence.is_workable(steps) { result == steps }

  var waiting = copy steps, ordered = List<Step>()
  while not waiting.is_empty() {
    invariant is_permutation(ordered + waiting, steps)
    invariant every at in 0..ordered.size { precedence.starts_well(ordered[at..] + waiting) }
    invariant every later in 0..waiting.size {
      every earlier in 0..later {
        precedence.is_listed_before(listed, waiting[earlier].topic, waiting[later].topic)
      }
    }

    invariant every at in 0..ordered.size {
      precedence.starts_fairly(ordered[at..] + waiting, listed)
    }

    // An order that works is taken from the front, a step at a time.
    invariant if precedence.is_workable(steps) { ordered + waiting == steps }

    next = waiting.find_where(step => not is_held_up(step, waiting)) else first_in_a_circle(waiting)
    prove if precedence.is_workable(steps) { next == 0 } by {
      prove identical(waiting, steps[ordered.size..])
    }

    ordered.push(waiting.remove(next))
  }

  ordered
}
