// Finds everything that keeps a draft from being a finished manual.
import ./draft { Draft }
import ./fasteners { Fastener }
import ./notation { Mistake, Target }
import ./options { Build }
import ./parts { Part }
import ./promises
import ./steps { Span, Step }

pub type Fault =
  | vanished(Target)
  | mistake(Mistake)
  | not_in_build(Part)
  | used_too_soon(Part)
  | never_fitted(Part)
  | fitted_again(Part)
  | fitted_twice(Part)  // Within one step.
  | miscounted(Fastener, used: Int, packed: Int)
  | overdrawn(Fastener, taken: Int, packed: Int)  // By one step, against what its own parts have.
  | over_piece_limit(Fastener, Part, counted: Int, packed: Int)  // For one piece, by all the steps.
  | out_of_turn(after: Text)
  | bad_title
  | blank_figure
  | joined_numbers  // As in "1[4 m6-nut]", which would be printed as "14 M6 nuts".

// `topic` is none for a fault of the whole manual.
pub data Problem { topic: Text?, fault: Fault }

pub fn problems(draft: Draft) -> List<Problem> {
  spec is_sound = promises.is_sound(draft.steps, draft.build, draft.style)
  claim if result.is_empty() { is_sound }
  claim if is_sound and promises.has_distinct_names(draft.steps) { result.is_empty() }

  var found = List<Problem>()
  for at, step in draft.steps {
    invariant if found.is_empty() {
      every earlier in 0..at {
        promises.is_sound_step(draft.steps, earlier, draft.build, draft.style)
      }
    }

    found += without_repeats(step_faults(draft, at))
      .map(fault => Problem { topic: step.topic, fault })
  }

  found + (unfitted_parts(draft) + miscounts(draft)).map(fault => Problem { topic: none, fault })
}

fn without_repeats(faults: [Fault]) -> List<Fault> {
  claim result.is_empty() == faults.is_empty()

  var kept = List<Fault>()
  for fault in faults {
    if not kept.has(fault) { kept.push(fault) }
  }

  kept
}

fn step_faults(draft: Draft, at: Size) -> List<Fault> {
  require at < draft.steps.size
  claim if result.is_empty() {
    promises.is_sound_step(draft.steps, at, draft.build, draft.style)
  }

  claim if promises.is_sound(draft.steps, draft.build, draft.style)
      and promises.has_distinct_names(draft.steps) {
    result.is_empty()
  }

  step = draft.steps[at]
  prove if promises.is_sound(draft.steps, draft.build, draft.style) {
    promises.is_sound_step(draft.steps, at, draft.build, draft.style)
  }

  var faults = step.spans.filter_map(span => span_fault(draft, at, span)) + missed_turns(draft, at)
  faults += overdrafts(step, draft.build)
  if not notation.is_plain_title(step.title) { faults.push(:bad_title) }
  if has_joined_numbers(step) { faults.push(:joined_numbers) }
  if step.has_figure()
      and not draft.steps[..at + 1].any(it => it.spans.any(span => span is :fit(_))) {
    faults.push(:blank_figure)
  }

  faults
}

fn has_joined_numbers(step: Step) -> Bool {
  claim result != promises.keeps_numbers_apart(step)

  for at in 1..step.spans.size {
    (left, right) = (step.spans[at - 1], step.spans[at])
    if left is :reference(_, _) and starts_with_digit(right) { return true }
    if right is :fasten(_, _, _) and left is :words(text) and text.bytes.last() is some('0'..='9') {
      return true
    }
  }

  false
}

fn starts_with_digit(span: Span) -> Bool {
  span is :fasten(_, _, _) or (span is :words(text) and text.bytes.first() is some('0'..='9'))
}

fn overdrafts(step: Step, build: Build) -> List<Fault> {
  claim result.is_empty() == promises.takes_its_own_fasteners(step, build)

  counted = step.spans.filter_map(span => if span is :fasten(fastener, _, _) {
    some(fastener)
  } else {
    none
  })

  // A fastener that the step doesn't count can't be overdrawn.
  prove every fastener: Fastener {
    if not counted.has(fastener) { promises.takes_no_more_than_its_own(step, fastener, build) }
  } by {
    prove every span in step.spans { promises.printed_count(span, fastener) == 0 }
    prove step.spans.sum(span => promises.printed_count(span, fastener)) == 0
  }

  counted.filter_map(fastener => overdraft(step, fastener, build))
}

fn overdraft(step: Step, fastener: Fastener, build: Build) -> Fault? {
  claim (result is none) == promises.takes_no_more_than_its_own(step, fastener, build)

  named = step.named_parts()
  taken = step.fastens(fastener)
  packed = Part.all.sum(part => if named.has(part) { fastener.packed_for(part, build) } else { 0 })
  if taken <= packed { none } else { Fault.overdrawn(fastener, taken, packed) }
}

fn missed_turns(draft: Draft, at: Size) -> List<Fault> {
  require at < draft.steps.size
  claim result.is_empty() == promises.keeps_its_turn(draft.steps, at)

  draft.steps[at + 1..].filter_map(later => {
    if draft.steps[at].after.has(later.topic) { some(Fault.out_of_turn(later.topic)) } else { none }
  })
}

// What's wrong with one span of the step at this position, if anything.
pub fn span_fault(draft: Draft, at: Size, span: Span) -> Fault? {
  claim if promises.is_sound(draft.steps, draft.build, draft.style)
      and promises.has_distinct_names(draft.steps) {
    if at < draft.steps.size and draft.steps[at].spans.has(span) { result is none }
  }

  match span {
    :reference(target, number) if number is none or number != draft.number_of(target) =>
      Fault.vanished(target)
    :mistake(mistake) => Fault.mistake(mistake)
    :fit(part) | :part(part) | :fasten(_, _, some(part)) if not part.is_in(draft.build) =>
      Fault.not_in_build(part)
    :fit(part) if draft.steps[..at].any(it => it.fits(part)) => Fault.fitted_again(part)
    :fit(part) if draft.steps[at].spans.count(it => it == :fit(part)) > 1 =>
      Fault.fitted_twice(part)
    :part(part) | :fasten(_, _, some(part)) if not draft.steps[..at + 1].any(it => it.fits(part)) =>
      Fault.used_too_soon(part)
    :fasten(fastener, _, some(part)) if draft.style.has_piece_limits =>
      piece_limit_fault(draft, fastener, part)
    else => none
  }
}

// README.md's rule 9.
fn piece_limit_fault(draft: Draft, fastener: Fastener, part: Part) -> Fault? {
  proved require part.is_in(draft.build)
  claim (result is none) == promises.keeps_piece_limit(draft.steps, fastener, part, draft.build)

  total = draft.fastens_per(fastener, part)
  if total <= fastener.packed_for(part, draft.build) { return none }
  counted = total / part.quantity(draft.build)
  Fault.over_piece_limit(fastener, part, counted, fastener.packed_for_one(part, draft.build))
}

fn unfitted_parts(draft: Draft) -> List<Fault> {
  claim result.is_empty() == promises.leaves_no_part_over(draft.steps, draft.build)

  Part.all
    .filter(part => part.is_in(draft.build) and draft.fitted_in(part) is none)
    .map(part => Fault.never_fitted(part))
}

fn miscounts(draft: Draft) -> List<Fault> {
  claim result.is_empty() == promises.empties_the_bag(draft.steps, draft.build)

  Fastener.all.filter_map(fastener => {
    (used, packed) = (draft.fastens(fastener), fastener.packed(draft.build))
    if used == packed { none } else { some(Fault.miscounted(fastener, used, packed)) }
  })
}
