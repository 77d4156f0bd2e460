// Finds everything that keeps a draft from being a finished manual.
import ./draft { Draft }
import ./fasteners { Fastener }
import ./notation { Mistake, Target }
import ./parts { Part }
import ./promises
import ./steps { Span }

pub type Fault =
  | vanished(Target)
  | mistake(Mistake)
  | not_in_build(Part)
  | used_too_soon(Part)
  | never_fitted(Part)
  | fitted_again(Part)
  | miscounted(Fastener, used: Int, packed: Int)
  | out_of_turn(after: Text)
  | bad_title

// `topic` is none for a fault of the whole manual.
pub data Problem { topic: Text?, fault: Fault }

pub fn problems(draft: Draft) -> List<Problem> {
  claim if result.is_empty() {
    every at in 0..draft.steps.size { is_sound_step(draft, at) }
  }

  claim if result.is_empty() { promises.leaves_no_part_over(draft.steps, draft.build) }
  claim if result.is_empty() { promises.empties_the_bag(draft.steps, draft.build) }

  var found = List<Problem>()
  for at, step in draft.steps {
    invariant if found.is_empty() {
      every earlier in 0..at { is_sound_step(draft, earlier) }
    }

    found += without_repeats(step_faults(draft, at))
      .map(fault => Problem { topic: step.topic, fault })
  }

  found + (unfitted_parts(draft) + miscounts(draft)).map(fault => Problem { topic: none, fault })
}

pub spec fn is_sound_step(draft: Draft, at: Int) -> Bool {
  require 0 <= at < draft.steps.size

  promises.references_are_present(draft.steps, draft.steps[at])
    and promises.fits_before_use(draft.steps, at)
    and promises.fits_loose_parts(draft.steps, at, draft.build)
}

fn without_repeats(faults: [Fault]) -> List<Fault> {
  claim result.is_empty() == faults.is_empty()

  var kept = List<Fault>()
  for fault in faults {
    if not kept.has(fault) { kept.push(fault) }
  }

  kept
}

fn step_faults(draft: Draft, at: Size) -> List<Fault> {
  require at < draft.steps.size
  claim if result.is_empty() { is_sound_step(draft, at) }

  step = draft.steps[at]
  var faults = step.spans.filter_map(span => span_fault(draft, at, span))
  for later in draft.steps[at + 1..] {
    if step.after.has(later.topic) { faults.push(:out_of_turn(later.topic)) }
  }

  if not notation.is_plain_title(step.title) { faults.push(:bad_title) }
  faults
}

// What's wrong with one span of the step at this position, if anything.
pub fn span_fault(draft: Draft, at: Size, span: Span) -> Fault? {
  match span {
    :reference(target, number) if number is none or number != draft.number_of(target) =>
      Fault.vanished(target)
    :mistake(mistake) => Fault.mistake(mistake)
    :fit(part) | :part(part) | :fasten(_, _, some(part)) if not part.is_in(draft.build) =>
      Fault.not_in_build(part)
    :fit(part) if draft.steps[..at].any(it => it.fits(part)) => Fault.fitted_again(part)
    :part(part) | :fasten(_, _, some(part)) if not draft.steps[..at + 1].any(it => it.fits(part)) =>
      Fault.used_too_soon(part)
    else => none
  }
}

fn unfitted_parts(draft: Draft) -> List<Fault> {
  claim result.is_empty() == promises.leaves_no_part_over(draft.steps, draft.build)

  Part.all
    .filter(part => part.is_in(draft.build) and draft.fitted_in(part) is none)
    .map(part => Fault.never_fitted(part))
}

fn miscounts(draft: Draft) -> List<Fault> {
  claim result.is_empty() == promises.empties_the_bag(draft.steps, draft.build)

  Fastener.all.filter_map(fastener => {
    (used, packed) = (draft.fastens(fastener), fastener.packed(draft.build))
    if used == packed { none } else { some(Fault.miscounted(fastener, used, packed)) }
  })
}
