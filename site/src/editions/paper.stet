// What a manual puts on paper, and nothing of its tags, names or brackets. The rest of a manual
// follows from its build and steps. To compare two, use yardstick.stet, which evens their spacing.
import ../drawing/scene { Subject }
import ../rules/callouts { Callouts }
import ../rules/draft { Draft }
import ../rules/fasteners { Fastener }
import ../rules/notation { Mistake }
import ../rules/parts { Part }
import ../rules/steps { Span }

pub type Piece =
  | words(Text)
  | part(Part, is_bold: Bool, callout: Text)
  | fasteners(Fastener, count: u32, letter: Text)
  | step(number: Int?)
  | figure(number: Int?)
  | mistake(Mistake)

pub data Figure { number: Int, fitted: List<Part>, loose: List<Part>, is_upside_down: Bool }
pub data PrintedStep { number: Int, title: Text, paragraphs: List<List<Piece>>, figure: Figure? }
pub data Paper { steps: List<PrintedStep> }

pub fn Paper.of(draft: Draft) -> Paper {
  callouts = Callouts(draft)
  Paper {
    steps: List.filled_by(draft.steps.size, at => PrintedStep {
      number: at + 1,
      title: draft.steps[at].title,
      paragraphs: draft.steps[at].paragraphs().map(spans => pieces(spans, draft, callouts)),
      figure: figure(draft, at),
    }),
  }
}

fn figure(draft: Draft, at: Size) -> Figure? {
  number = try draft.figure_number(at)
  subject = Subject.at_step(draft, at)
  Figure {
    number,
    fitted: subject.fitted,
    loose: subject.loose,
    is_upside_down: subject.is_upside_down and not subject.looks_the_same_either_way_up(),
  }
}

// A count for each piece looks just as if it had been typed, so it joins the words that follow it.
fn pieces(spans: [Span], draft: Draft, callouts: Callouts) -> List<Piece> {
  var found = List<Piece>(), note = ""
  for span in spans {
    if not note.is_empty() and span is not :words(_) { found.push(:words(note)) }
    found.push(match span {
      :paragraph => continue
      :words(text) => :words("{note}{text}")
      :fit(part) => :part(part, true, callouts.number(part))
      :part(part) => :part(part, false, callouts.number(part))
      :fasten(fastener, count, _) => :fasteners(fastener, count, callouts.letter(fastener))
      :reference(:step(_), number) => :step(number)
      :reference(:figure(_), number) => :figure(number)
      :mistake(mistake) => :mistake(mistake)
    })

    note = draft.per_piece_note(span)
  }

  if not note.is_empty() { found.push(:words(note)) }
  found
}
