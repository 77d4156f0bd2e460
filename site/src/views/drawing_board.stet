// The large exploded drawing, with its key.
import extra/zoomable { Zoomable }
import ../drawing/scene { Subject }
import ../rules/callouts { Callouts }
import ../rules/draft { Draft }
import ../rules/parts { Part }
import ./figure { Drawing }

const glide_ms = 700.0

pub view DrawingBoard(draft: Draft) {
  var percent_apart = 100
  var pointed: Part? = none
  live callouts = Callouts(draft)
  live subject = Subject.exploded(draft.build, F64(@percent_apart) / 100.0)

  action glide_to(goal: Int) {
    restart if running

    from = F64(@percent_apart)
    start = await Window.next_frame()
    while not Window.matches_media("(prefers-reduced-motion: reduce)") {
      progress = (await Window.next_frame() - start) / glide_ms
      if progress >= 1.0 { break }
      eased = progress * progress * (3.0 - 2.0 * progress)
      @percent_apart = (from + (F64(goal) - from) * eased).to_int_clamped(0, 100)
    }

    @percent_apart = goal
  }

  <div class="board light">
    <Zoomable label="Exploded drawing">
      <Drawing
        subject={@subject}
        callouts={@callouts}
        label="The bench and its parts"
        lit={@pointed}
        on.point={@pointed = value}
      />
    </Zoomable>
  </div>
  <div class="controls">
    <button class="small" on.click={glide_to(if @percent_apart == 100 { 0 } else { 100 })}>
      if @percent_apart == 100 { "Assemble" } else { "Explode" }
    </button>
    <input
      type="range"
      aria-label="How far apart"
      min="0"
      max="100"
      value={edit @percent_apart}
      on.input={glide_to.stop()}
    />
  </div>
  <ul class="legend" aria-label="Parts, each linked to the step that fits it">
    for part in @callouts.parts {
      <li
        class.lit={@pointed == part}
        on.pointerenter={@pointed = part}
        on.pointerleave={@pointed = none}
        on.focusin={@pointed = part}
        on.focusout={@pointed = none}
      >
        <span class="callout">{@callouts.number(part)}</span>
        " {part.noun(draft.build)} "
        if draft.fitted_in(part) is some(step) {
          <a href="#step-{step}">"step {step}"</a>
        } else {
          <small class="danger" tabindex="0">"no step"</small>
        }
      </li>
    }
  </ul>
}
