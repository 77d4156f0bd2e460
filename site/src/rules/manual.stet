// A finished manual, which is all that the page will print.
import ./draft { Draft }
import ./options { Build }
import ./precedence
import ./promises
import ./proofreading
import ./steps { ParsedLibrary }

// `finish` is the only way to get one of these.
pub type Manual { pub readonly pages: Draft }
  claim every step in @pages.steps { promises.references_are_present(@pages.steps, step) }
  claim promises.empties_the_bag(@pages.steps, @pages.build)
  claim every step in @pages.steps { promises.takes_its_own_fasteners(step, @pages.build) }
  claim if @pages.style is not :totals_only | :counts_per_piece {
    promises.keeps_all_piece_limits(@pages.steps, @pages.build)
  }
  // Nobody is told to drive in a screw that has nowhere to go yet.
  claim every at in 0..@pages.steps.size {
    promises.has_a_place_for_each_fastener(@pages.steps, at, @pages.build)
  }
  claim every at in 0..@pages.steps.size { promises.fits_before_use(@pages.steps, at) }
  // Nobody is told to fit a part that they don't have or have fitted, or is left with one over.
  claim every at in 0..@pages.steps.size {
    promises.fits_loose_parts(@pages.steps, at, @pages.build)
  }
  claim promises.leaves_no_part_over(@pages.steps, @pages.build)

pub fn finish(draft: Draft) -> Manual? {
  claim if result is some(manual) {
    manual.pages == draft and promises.is_sound(draft.steps, draft.build, draft.style)
  }

  // A writer who has done nothing wrong can always print.
  claim if promises.is_sound(draft.steps, draft.build, draft.style)
      and promises.has_distinct_names(draft.steps) {
    result is not none
  }

  if not proofreading.problems(draft).is_empty() { return none }
  prove every at in 0..draft.steps.size {
    promises.has_a_place_for_each_fastener(draft.steps, at, draft.build)
  } by {
    promises.own_fasteners_have_places(draft.steps, at, draft.build)
  }

  if draft.style.has_piece_limits {
    proof promises.steps_cover_all_piece_limits(draft.steps, draft.build)
  }

  Manual { pages: draft }
}

// Rule 5. Nobody is told to do a step ahead of one that its writer said it comes after, however
// many of the topics between them the build lacks.
pub proof fn keeps_the_writers_order(parsed: ParsedLibrary, build: Build, run: Int) {
  require parsed.topics.all_distinct(it => it.topic.name)

  spec topics = parsed.topics
  claim if Draft.compose(parsed, build) returns made {
    if promises.is_sound(made.steps, build, made.style) {
      every at in 0..made.steps.size {
        precedence.is_behind_all(made.steps, at, topics, build, run)
      }
    }
  }

  made = Draft.compose(parsed, build)
  prove every at in 0..made.steps.size {
    if promises.keeps_its_turn(made.steps, at) {
      precedence.is_behind_all(made.steps, at, topics, build, run)
    }
  } by {
    prove every source in topics {
      if source.topic.name == made.steps[at].topic {
        every name: Text {
          if precedence.comes_after(source.topic, name, topics, build, run) {
            made.steps[at].after.has(name)
          }
        }
      }
    } by {
      precedence.predecessors_are_listed(made.steps[at].after, source.topic, topics, build, run)
    }
  }
}
