// What a finished manual promises its reader. These are stated apart from the proofreader that
// enforces them, so that one slip can't change both. The rules' numbers are README.md's.
import ./fasteners { Fastener }
import ./notation { Target }
import ./options { Build }
import ./parts { Part }
import ./steps { Span, Step }
import ./style { Style }

// Rule 1. Each reference in the step has a number, which is that of the step or figure that it
// names.
pub spec fn references_are_present(steps: [Step], step: Step) -> Bool {
  every span in step.spans {
    match span {
      :reference(target, some(number)) => is_numbered(steps, target, number)
      :reference(_, none) | :mistake(_) => false
      else => true
    }
  }
}

// Each reference in the step has its target's number, and lacks one only if that target is absent.
pub spec fn references_are_numbered(steps: [Step], step: Step) -> Bool {
  every span in step.spans {
    if span is :reference(target, printed) {
      every number: Int { (printed == number) == is_numbered(steps, target, number) }
    }
  }
}

pub spec fn is_numbered(steps: [Step], target: Target, number: Int) -> Bool {
  match target {
    :step(topic) => 1 <= number <= steps.size and steps[number - 1].topic == topic
    :figure(name) if name == "overview" => number == 1
    :figure(topic) => any at in 0..steps.size {
      steps[at].topic == topic
        and steps[at].picture != :omitted
        and number == 2 + steps[..at].count(step => step.picture != :omitted)
    }
  }
}

// Part of rule 6. A step's figure is of the parts that have been fitted, so it's blank if there are
// none.
spec fn has_no_blank_figure(steps: [Step], at: Int) -> Bool {
  require 0 <= at < steps.size

  steps[at].picture == :omitted or any earlier in 0..=at {
    any part: Part { steps[earlier].spans.has(:fit(part)) }
  }
}

// Rule 2. The counts that are printed in the steps add up to just what's packed, for every
// fastener.
pub spec fn empties_the_bag(steps: [Step], build: Build) -> Bool {
  every fastener: Fastener { printed_total(steps, fastener) == fastener.packed(build) }
}

pub spec fn printed_total(steps: [Step], fastener: Fastener) -> Int {
  steps.flat_map(step => step.spans).sum(span => printed_count(span, fastener))
}

pub spec fn printed_count(span: Span, fastener: Fastener) -> Int {
  match span {
    :fasten(printed, count, _) if printed == fastener => Int(count)
    else => 0
  }
}

// Rule 8.
pub spec fn takes_its_own_fasteners(step: Step, build: Build) -> Bool {
  every fastener: Fastener { takes_no_more_than_its_own(step, fastener, build) }
}

// The step's counts together are no more than is packed for the parts that it names. Each part
// counts once, however often it's named.
pub spec fn takes_no_more_than_its_own(step: Step, fastener: Fastener, build: Build) -> Bool {
  packed = Part.all.sum(part => if step.spans.has(:fit(part)) or uses(step, part) {
    fastener.packed_for(part, build)
  } else {
    0
  })

  step.spans.sum(span => printed_count(span, fastener)) <= packed
}

// Rule 9, the piece limit. Over the whole manual, the counts that are written "per" this part add
// up to no more than is packed for one piece of it. A span has the total, which is its count times
// the pieces.
pub spec fn keeps_piece_limit(steps: [Step], fastener: Fastener, part: Part, build: Build) -> Bool {
  total_per(steps, fastener, part) <= part.quantity(build) * fastener.packed_for_one(part, build)
}

pub spec fn keeps_all_piece_limits(steps: [Step], build: Build) -> Bool {
  every fastener: Fastener {
    every part: Part { keeps_piece_limit(steps, fastener, part, build) }
  }
}

// The same, for just the fasteners and parts that one step counts in that way.
pub spec fn step_keeps_piece_limits(steps: [Step], step: Step, build: Build) -> Bool {
  every span in step.spans {
    if span is :fasten(fastener, _, some(part)) { keeps_piece_limit(steps, fastener, part, build) }
  }
}

// A limit that no step counts toward is kept, so checking each step is enough.
pub proof fn steps_cover_all_piece_limits(steps: [Step], build: Build) {
  require every step in steps { step_keeps_piece_limits(steps, step, build) }
  claim keeps_all_piece_limits(steps, build)
}

pub spec fn total_per(steps: [Step], fastener: Fastener, part: Part) -> Int {
  steps.flat_map(step => step.spans).sum(span => count_per(span, fastener, part))
}

spec fn count_per(span: Span, fastener: Fastener, part: Part) -> Int {
  if span is :fasten(_, _, per) and per == part { printed_count(span, fastener) } else { 0 }
}

// Whatever the step at this position takes from the bag is for some part that's on the bench by
// then.
pub spec fn has_a_place_for_each_fastener(steps: [Step], at: Int, build: Build) -> Bool {
  require 0 <= at < steps.size

  every span in steps[at].spans {
    if span is :fasten(fastener, count, _) and count > 0 {
      any part: Part {
        fastener.packed_for(part, build) > 0
          and any earlier in 0..=at { steps[earlier].spans.has(:fit(part)) }
      }
    }
  }
}

pub proof fn own_fasteners_have_places(steps: [Step], at: Int, build: Build) {
  require 0 <= at < steps.size
  require takes_its_own_fasteners(steps[at], build) and fits_before_use(steps, at)
  claim has_a_place_for_each_fastener(steps, at, build)
}

// Rule 7. A reference is printed with its number last, and a count with its number first. The
// reader sees just that number only if no other digit touches it.
pub spec fn keeps_numbers_apart(step: Step) -> Bool {
  every at in 1..step.spans.size {
    match (step.spans[at - 1], step.spans[at]) {
      (:reference(_, _), :fasten(_, _, _)) => false
      (:reference(_, _), :words(text)) => text.is_empty() or text[0] is not '0'..='9'
      (:words(text), :fasten(_, _, _)) => text.is_empty() or text[text.size - 1] is not '0'..='9'
      else => true
    }
  }
}

// A step uses each part that it names in brackets, whether alone or after "per".
pub spec fn uses(step: Step, part: Part) -> Bool {
  any span in step.spans {
    span == :part(part) or (span is :fasten(_, _, per) and per == part)
  }
}

// Rule 3. The step at this position only uses a part that it fits itself, or that an earlier step
// has.
pub spec fn fits_before_use(steps: [Step], at: Int) -> Bool {
  require 0 <= at < steps.size

  every part: Part {
    if uses(steps[at], part) {
      any earlier in 0..=at { steps[earlier].spans.has(:fit(part)) }
    }
  }
}

// Half of rule 4. The step at this position only fits parts that the build has, and that aren't
// fitted yet, whether by an earlier step or by its own words.
pub spec fn fits_loose_parts(steps: [Step], at: Int, build: Build) -> Bool {
  require 0 <= at < steps.size

  every part: Part {
    if steps[at].spans.has(:fit(part)) {
      part.is_in(build)
        and steps[at].spans.count(span => span == :fit(part)) == 1
        and every earlier in 0..at { not steps[earlier].spans.has(:fit(part)) }
    }
  }
}

// The other half of rule 4.
pub spec fn leaves_no_part_over(steps: [Step], build: Build) -> Bool {
  every part: Part {
    if part.is_in(build) { steps.any(step => step.spans.has(:fit(part))) }
  }
}

// Rule 5. The step at this position is behind every topic that it "comes after".
pub spec fn keeps_its_turn(steps: [Step], at: Int) -> Bool {
  require 0 <= at < steps.size

  every later in at + 1..steps.size { not steps[at].after.has(steps[later].topic) }
}

// A reference could mean either of two steps with one name. No library gives such a draft.
pub spec fn has_distinct_names(steps: [Step]) -> Bool { steps.all_distinct(step => step.topic) }

// All that's asked of a draft before it's called finished.
pub spec fn is_sound(steps: [Step], build: Build, style: Style) -> Bool {
  empties_the_bag(steps, build)
    and leaves_no_part_over(steps, build)
    and every at in 0..steps.size { is_sound_step(steps, at, build, style) }
}

pub spec fn is_sound_step(steps: [Step], at: Int, build: Build, style: Style) -> Bool {
  require 0 <= at < steps.size

  references_are_present(steps, steps[at])
    and has_no_blank_figure(steps, at)
    and keeps_numbers_apart(steps[at])
    and takes_its_own_fasteners(steps[at], build)
    and (style is :totals_only | :counts_per_piece
      or step_keeps_piece_limits(steps, steps[at], build))
    and fits_before_use(steps, at)
    and fits_loose_parts(steps, at, build)
    and keeps_its_turn(steps, at)
    and notation.is_plain_title(steps[at].title)
}
