// One step of the manual, with its text and its figure.
import icons { Icon }
import ../drawing/scene { Subject }
import ../rules/callouts { Callouts }
import ../rules/draft { Draft }
import ../rules/options { Build }
import ../rules/proofreading
import ../rules/steps { Span }
import ../state/model
import ../state/workspace
import ./figure { Figure }

pub view Instruction(draft: Draft, at: Size, callouts: Callouts) {
  step = draft.steps.get(at) else return

  <section class="step" id="step-{at + 1}">
    <div class="words">
      <h4><span class="step-number">"{at + 1}"</span>" {step.title}"</h4>
      for position, paragraph in step.paragraphs() key position {
        <p>
          for index, span in paragraph key index {
            note = draft.per_piece_note(span)
            if proofreading.span_fault(draft, at, span) is none {
              <Phrase span={span} build={draft.build} callouts={callouts} note={note}/>
            } else {
              <mark><Phrase span={span} build={draft.build} callouts={callouts} note={note}/></mark>
            }
          }
        </p>
      }
    </div>
    if draft.figure_number(at) is some(number) {
      <Figure
        number={number}
        title={step.title}
        subject={Subject.at_step(draft, at)}
        callouts={callouts}
      />
    }
    if model.is_working {
      <button
        class="ghost icon small"
        aria-label="Edit step {at + 1}"
        data-tip="Edit this step"
        on.click={workspace.open_topic(step.topic)}
      >
        <Icon name={icons.pencil}/>
      </button>
    }
  </section>
}

view Phrase(span: Span, build: Build, callouts: Callouts, note: Str) {
  match span {
    :paragraph => {}
    :words(text) | :mistake(:unreadable(text)) => "{text}"
    :mistake(:typed_number(text)) | :mistake(:typed_count(text)) => "{text}"
    :mistake(:unopened) => "]"
    :fit(part) => {
      <b>{part.noun(build)}</b>
      <span class="unbroken">" "<span class="callout">{callouts.number(part)}</span></span>
    }
    // A count for each of a part that the build lacks shows that part, and not "0 bolts".
    :part(part) | :fasten(_, 0, some(part)) => {
      "{part.noun(build)}"
      <span class="unbroken">" "<span class="callout">{callouts.number(part)}</span></span>
    }
    :fasten(fastener, count, _) => {
      <span class="unbroken">
        <b>"{count}"</b>
        " {fastener.noun(count)} "
        <span class="letter">{callouts.letter(fastener)}</span>
      </span>
      {note}
    }
    :reference(:step(_), some(number)) => <a href="#step-{number}">"step {number}"</a>
    :reference(:figure(_), some(number)) => <a href="#figure-{number}">"figure {number}"</a>
    :reference(:step(_), none) => "step ??"
    :reference(:figure(_), none) => "figure ??"
  }
}
