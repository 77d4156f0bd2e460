// The numbers on parts and the letters on fasteners, which the drawings and the text share.
import ./draft { Draft }
import ./fasteners { Fastener }
import ./parts { Part }

// The build's parts in the order that they're fitted, and its fasteners in the order of first use.
// Any that the steps leave out come last.
pub type Callouts { pub readonly parts: List<Part>, pub readonly fasteners: List<Fastener> }

pub fn Callouts.new(draft: Draft) -> Callouts {
  claim is_permutation(result.parts, Part.all.filter(part => part.is_in(draft.build)))
  claim is_permutation(result.fasteners, Fastener.all.filter(it => it.packed(draft.build) > 0))

  spans = draft.steps.flat_map(step => step.spans)
  var parts = Part.all.filter(part => part.is_in(draft.build))
  parts.sort_by(part => spans.find(:fit(part)) else spans.size)
  var fasteners = Fastener.all.filter(it => it.packed(draft.build) > 0)
  fasteners.sort_by(
    it => spans.find_where(span => span is :fasten(used, _, _) and used == it) else spans.size
  )
  Callouts { parts, fasteners }
}

// A part that isn't in the build has no number, and is shown with a question mark.
pub fn Callouts.number(self, part: Part) -> Text {
  if @parts.find(part) is some(at) { "{at + 1}" } else { "?" }
}

// There's no I or O, since those look like a part's 1 or 0.
const letters = "ABCDEFGHJKLMNPQRSTUVWXYZ"

pub fn Callouts.letter(self, fastener: Fastener) -> Text {
  if @fasteners.find(fastener) is some(at) { letters[at..at + 1] } else { "?" }
}
