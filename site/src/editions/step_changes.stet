// Names the steps that differ, on paper, between two manuals of one build.
import ../rules/callouts { Callouts }
import ../rules/draft { Draft }
import ./paper { Figure, Paper, Piece, PrintedStep }
import ./yardstick { Yardstick }

pub table Kind | label: Str {
  new          | "New"
  gone         | "Gone"
  changed      | "Changed"
  renumbered   | "Only renumbered"
}

// A step that's gone has its old number and title. `was` is the old number of one that has moved.
pub data StepChange { kind: Kind, number: Int, title: Text, was: Int? = none }

// The steps are in the order of the manual, and then come those that are gone.
pub fn between(before: Draft, now: Draft) -> List<StepChange> {
  pairing = Pairing(before, now)
  var found = List<StepChange>()
  for at, step in pairing.now.steps {
    (number, title) = (step.number, step.title)
    position = pairing.partners[at] else {
      found.push(StepChange { kind: :new, number, title })
      continue
    }

    earlier = pairing.before.steps[position]
    if earlier == step { continue }
    found.push(StepChange {
      kind: if pairing.renumbered(earlier) == step { :renumbered } else { :changed },
      number,
      title,
      was: if position == at { none } else { some(earlier.number) },
    })
  }

  for at, step in pairing.before.steps {
    if not pairing.partners.has(at) {
      found.push(StepChange { kind: :gone, number: step.number, title: step.title })
    }
  }

  found
}

// `partners` has where each of the new manual's steps was in the old one, and `callouts` are the
// new one's.
type Pairing { before: Paper, now: Paper, partners: List<Int?>, callouts: Callouts }

// The ways to know a step again, with the surest first. A topic's name isn't on paper, and a step
// that's deleted and written again may have another.
type Likeness = same_print | same_topic | same_title

fn Pairing.new(before: Draft, now: Draft) -> Pairing {
  measure = Yardstick(now)
  (old_paper, new_paper) = (measure.paper(before), measure.paper(now))
  var partners = List<Int?>.filled(now.steps.size, none)
  for likeness in Likeness.all {
    for at, step in new_paper.steps {
      for position, earlier in old_paper.steps {
        is_alike = match likeness {
          :same_print => earlier == step
          :same_topic => before.steps[position].topic == now.steps[at].topic
          :same_title => earlier.title == step.title
        }

        if is_alike and partners[at] is none and not partners.has(position) {
          partners[at] = position
        }
      }
    }
  }

  Pairing { before: old_paper, now: new_paper, partners, callouts: Callouts(now) }
}

// What a step of the old manual has become.
fn Pairing.successor(self, earlier: PrintedStep) -> PrintedStep? {
  @now.steps[try @partners.find(earlier.number - 1)]
}

// A step of the old manual with the new one's numbers and letters. It's none if the step has a
// figure or a reference that the new one has no number for.
fn Pairing.renumbered(self, earlier: PrintedStep) -> PrintedStep? {
  var step = PrintedStep { ..earlier, number: (try @successor(earlier)).number }
  if edit step.figure is some(figure) { figure.number = try @figure_number(figure.number) }
  for edit paragraph in step.paragraphs {
    for edit piece in paragraph { piece = try @renumbered_piece(piece) }
  }

  step
}

fn Pairing.renumbered_piece(self, piece: Piece) -> Piece? {
  match piece {
    :part(part, is_bold, _) => Piece.part(part, is_bold, @callouts.number(part))
    :fasteners(fastener, count, _) => Piece.fasteners(fastener, count, @callouts.letter(fastener))
    :step(some(number)) => Piece.step((try @successor(@before.steps[number - 1])).number)
    :figure(some(number)) => Piece.figure(try @figure_number(number))
    else => piece
  }
}

// Figure 1 is the exploded drawing, which is no step's.
fn Pairing.figure_number(self, old_number: Int) -> Int? {
  if old_number == 1 { return 1 }
  owner = try @before.steps.first_where(step => step.figure?.number == old_number)
  @successor(owner)?.figure?.number
}
