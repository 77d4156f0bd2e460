// What a manual puts on paper, and nothing of how it was written. Two manuals of one build print
// the same just when their papers are equal. The rest of a manual follows from its build and steps.
import ../drawing/scene { Subject }
import ../rules/callouts { Callouts }
import ../rules/draft { Draft }
import ../rules/fasteners { Fastener }
import ../rules/notation { Mistake }
import ../rules/parts { Part }
import ../rules/steps { Span }
import ../rules/style { Matching }

pub type Piece =
  | words(Text)
  | part(Part, is_bold: Bool, callout: Text)
  | fasteners(Fastener, count: u32, letter: Text)
  | step(number: Int?)
  | figure(number: Int?)
  | mistake(Mistake)

pub data Figure { number: Int, fitted: List<Part>, loose: List<Part>, is_upside_down: Bool }
pub data PrintedStep { number: Int, title: Text, paragraphs: List<List<Piece>>, figure: Figure? }
pub data Paper { steps: List<PrintedStep> }

// `matching` goes by the style of the later of the two manuals that are being compared.
pub fn Paper.of(draft: Draft, matching: Matching = :exact) -> Paper {
  callouts = Callouts(draft)
  Paper {
    steps: List.filled_by(draft.steps.size, at => PrintedStep {
      number: at + 1,
      title: spaced(draft.steps[at].title, true, true, matching),
      paragraphs: draft.steps[at].paragraphs()
        .map(spans => pieces(with_notes(spans, draft), callouts, matching)),
      figure: figure(draft, at),
    }),
  }
}

fn figure(draft: Draft, at: Size) -> Figure? {
  number = try draft.figure_number(at)
  subject = Subject.at_step(draft, at)
  Figure {
    number,
    fitted: subject.fitted,
    loose: subject.loose,
    is_upside_down: subject.is_upside_down and not subject.looks_the_same_either_way_up(),
  }
}

// A count for each piece looks just as if it had been typed, so it joins the words that follow it.
fn with_notes(spans: [Span], draft: Draft) -> List<Span> {
  var found = List<Span>(), note = ""
  for span in spans {
    if span is :words(text) {
      found.push(:words("{note}{text}"))
    } else {
      if not note.is_empty() { found.push(:words(note)) }
      found.push(span)
    }

    note = draft.per_piece_note(span)
  }

  if not note.is_empty() { found.push(:words(note)) }
  found
}

// A paragraph's first span only marks its beginning.
fn pieces(spans: [Span], callouts: Callouts, matching: Matching) -> List<Piece> {
  var found = List<Piece>()
  for at, span in spans {
    piece: Piece = match span {
      :paragraph => continue
      :words(text) => :words(spaced(text, at == 1, at == spans.size - 1, matching))
      :fit(part) => :part(part, true, callouts.number(part))
      :part(part) => :part(part, false, callouts.number(part))
      :fasten(fastener, count, _) => :fasteners(fastener, count, callouts.letter(fastener))
      :reference(:step(_), number) => :step(number)
      :reference(:figure(_), number) => :figure(number)
      :mistake(mistake) => :mistake(mistake)
    }

    if piece is not :words("") { found.push(piece) }
  }

  found
}

// A browser prints a run of spaces, tabs and line breaks as one space, and none at either end of a
// line. Any other character may show, as a box or in where a line breaks.
fn spaced(text: Str, starts_line: Bool, ends_line: Bool, matching: Matching) -> Text {
  if matching == :loose { return loosely_spaced(text, starts_line, ends_line) }
  var printed = text.replace("\t", " ").replace("\n", " ").replace("\r", " ")
  while printed.contains("  ") { printed = printed.replace("  ", " ") }
  if starts_line and printed.starts_with(" ") { printed = "{printed[1..]}" }
  if ends_line and printed.ends_with(" ") { printed.truncate(printed.size - 1) }
  printed
}

const no_break_space = "\u{a0}"

// The older styles also take a page break or a no-break space for a space. A file's editions are
// compared again when it's opened, and have to get the revisions that they were issued with.
fn loosely_spaced(text: Str, starts_line: Bool, ends_line: Bool) -> Text {
  var printed = text.words().list().join(" ")
  if not starts_line and text.trim_start().size < text.size { printed = " {printed}" }
  if text.trim_end().size < text.size and not text.trim().is_empty() { printed.add(" ") }
  printed = printed.replace(no_break_space, " ")
  if ends_line { printed.trim_end() } else { printed }
}
