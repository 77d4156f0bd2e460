// Puts the proofreader's findings into a writer's words.
import ./library { Library }
import ./proofreading { Fault, Problem }

pub fn explain(problem: Problem, library: Library) -> Text {
  subject = if problem.topic is some(name) { quote(name, library) } else { "" }
  match problem.fault {
    :vanished(:step(name)) | :vanished(:figure(name)) if library.topic(name) is none =>
      "{subject} refers to “{name}”, but no topic has that name."
    :vanished(:figure(name)) if library.topic(name)?.picture == :omitted =>
      "{subject} refers to the figure of {quote(name, library)}, which has none."
    :vanished(:step(name)) =>
      "{subject} refers to the step {quote(name, library)}, which has vanished from the build."
    :vanished(:figure(name)) =>
      "{subject} refers to the figure of {quote(name, library)}, which has vanished from the build."
    :mistake(:unreadable(text)) =>
      "{subject} has a bracket that can't be read: {text.first_chars(40)}"
    :mistake(:unopened) => "{subject} has a bracket that has lost its “[”."
    :mistake(:typed_number(text)) =>
      "{subject} says “{text}”, which won't be renumbered. Name the topic in brackets instead."
    :mistake(:typed_count(text)) => "{subject} says “{text}”, which can't be checked against the bag. Use brackets, or drop the count."
    :not_in_build(part) => "{subject} mentions the {part.one}, but the build has none."
    :used_too_soon(part) => "{subject} uses the {part.one} before any step can fit it."
    :fitted_again(part) => "{subject} fits the {part.one}, which an earlier step has fitted."
    :fitted_twice(part) =>
      "{subject} fits the {part.one} twice. Check its tags, or write [{part.key}] the second time."
    :never_fitted(part) => "No step fits the {part.one}."
    :miscounted(fastener, used, packed) if used > packed =>
      "The steps use more {fastener.one}s than the bag holds."
    :miscounted(fastener, _, _) => "The steps leave {fastener.one}s in the bag."
    :overdrawn(fastener, taken, 0) =>
      "{subject} takes {taken} {fastener.noun(taken)}, and its parts have none."
    :overdrawn(fastener, taken, packed) =>
      "{subject} takes {taken} {fastener.noun(taken)}, and its parts have {packed}."
    :over_piece_limit(fastener, part, counted, packed) => "{subject} counts {fastener.one}s per piece. The manual gives {counted} for each {part.one}, where the factory packs {packed}."
    :out_of_turn(name) => "{subject} can't come after {quote(name, library)}, because steps wait for each other in a circle."
    :bad_title => "{subject} needs a title in plain words, with no references or counts."
    :joined_numbers =>
      "{subject} has a number that touches a bracket's, so the two would read as one."
    :blank_figure =>
      "{subject} has a blank figure, since no part is fitted yet. Choose “No figure”."
  }
}

// A miscount's numbers. They're kept out of its explanation, since they differ from build to build.
pub fn tally(fault: Fault) -> Text? {
  if fault is :miscounted(_, used, packed) { "{used} used, {packed} packed." } else { none }
}

fn quote(name: Str, library: Library) -> Text { "“{library.topic(name)?.heading() else name}”" }
