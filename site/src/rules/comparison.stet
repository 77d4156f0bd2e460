// How one build's manual differs from another's.
import ./draft { Draft }
import ./fasteners { Fastener }

pub type Shift = kept | added | renumbered(was: Int)

// What became of the step that's now at this position.
pub fn shift(before: Draft, topic: Str, position: Size) -> Shift {
  was = before.position_of(topic) else return :added
  if was == position { :kept } else { :renumbered(was + 1) }
}

// The steps are given by their titles. `bag` has how many more of each fastener there are.
pub data Comparison {
  added: List<Text>,
  removed: List<Text>,
  renumbered: Int,
  bag: List<(Fastener, Int)>,
}

pub fn compare(before: Draft, now: Draft) -> Comparison {
  Comparison {
    added: titles_only_in(now, before),
    removed: titles_only_in(before, now),
    renumbered: now.steps.count(
      step => before.position_of(step.topic) is some(was) and was != now.position_of(step.topic)
    ),
    bag: Fastener.all
      .map(it => (it, it.packed(now.build) - it.packed(before.build)))
      .filter(((_, more)) => more != 0),
  }
}

fn titles_only_in(draft: Draft, other: Draft) -> List<Text> {
  draft.steps.filter(step => other.position_of(step.topic) is none).map(step => step.title)
}
