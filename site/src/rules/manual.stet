// A finished manual, which is all that the page will print.
import ./draft { Draft }
import ./promises
import ./proofreading

// `finish` is the only way to get one of these.
pub type Manual { pub readonly pages: Draft }
  claim every step in @pages.steps { promises.references_are_present(@pages.steps, step) }
  claim promises.empties_the_bag(@pages.steps, @pages.build)
  claim every step in @pages.steps { promises.takes_its_own_fasteners(step, @pages.build) }
  // Nobody is told to drive in a screw that has nowhere to go yet.
  claim every at in 0..@pages.steps.size {
    promises.has_a_place_for_each_fastener(@pages.steps, at, @pages.build)
  }
  claim every at in 0..@pages.steps.size { promises.fits_before_use(@pages.steps, at) }
  // Nobody is told to fit a part that they don't have or have fitted, or is left with one over.
  claim every at in 0..@pages.steps.size {
    promises.fits_loose_parts(@pages.steps, at, @pages.build)
  }
  claim promises.leaves_no_part_over(@pages.steps, @pages.build)

pub fn finish(draft: Draft) -> Manual? {
  claim if result is some(manual) {
    manual.pages == draft and promises.is_sound(draft.steps, draft.build)
  }

  // A writer who has done nothing wrong can always print.
  claim if promises.is_sound(draft.steps, draft.build)
      and promises.has_distinct_names(draft.steps) {
    result is not none
  }

  if not proofreading.problems(draft).is_empty() { return none }
  prove every at in 0..draft.steps.size {
    promises.has_a_place_for_each_fastener(draft.steps, at, draft.build)
  } by {
    promises.own_fasteners_have_places(draft.steps, at, draft.build)
  }

  Manual { pages: draft }
}
