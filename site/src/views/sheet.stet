// The manual as it's printed.
import ../drawing/scene { Subject }
import ../editions/stamp { Stamp }
import ../rules/callouts { Callouts }
import ../rules/comparison
import ../rules/draft { Draft }
import ./figure { Drawing, Figure }
import ./hardware { BagList }
import ./instructions { Instruction }

// On the screen, the list of steps also shows how it differs from the `previous` one.
pub view Sheet(draft: Draft, stamp: Stamp?, previous: Draft?) {
  live callouts = Callouts(draft)
  live bag_total = @callouts.fasteners.sum(fastener => fastener.packed(draft.build))

  <article class="sheet light" aria-label="Assembly manual">
    <Cover draft={draft} stamp={stamp} previous={previous} callouts={@callouts}/>
    <section>
      <h3>
        "In the bag " <small>"{@bag_total} fasteners, actual size when printed at 100%"</small>
      </h3>
      <BagList build={draft.build} callouts={@callouts}/>
    </section>
    <section class="fresh-page">
      <h3>"In the box"</h3>
      <Figure
        number={1}
        title="Exploded view"
        subject={Subject.exploded(draft.build, 1.0)}
        callouts={@callouts}
      />
      <ul class="parts">
        for part in @callouts.parts {
          <li>
            <span class="callout">{@callouts.number(part)}</span>
            " {part.one} "
            <b>"×{part.quantity(draft.build)}"</b>
          </li>
        }
      </ul>
    </section>
    <section class="fresh-page">
      <h3>"Assembly"</h3>
      for at, step in draft.steps key step.topic {
        <Instruction draft={draft} at={at} callouts={@callouts}/>
      }
    </section>
    <footer>
      "{draft.build.code()} · "
      if stamp is some(it) { <span class="stamp">{it.words()}</span>" · " }
      "End of manual. The bag should now be empty."
    </footer>
  </article>
}

view Cover(draft: Draft, stamp: Stamp?, previous: Draft?, callouts: Callouts) {
  <header>
    <div>
      <p class="kicker">"Workbench assembly manual"</p>
      <h2>{draft.build.code()}</h2>
      if stamp is some(it) { <p class="stamp">{it.words()}</p> }
      <p class="specification">{draft.build.summary()}</p>
    </div>
    <Drawing
      subject={Subject.assembled(draft.build)}
      callouts={callouts}
      label="The finished bench"
    />
  </header>
  <section>
    <h3>"Steps"</h3>
    if draft.steps.is_empty() { <p>"No topic has anything to say about this build."</p> }
    <ol class="contents">
      for at, step in draft.steps key step.topic {
        <li>
          <a href="#step-{at + 1}"><b>"{at + 1}"</b>" {step.title}"</a>
          match previous.map(before => comparison.shift(before, step.topic, at)) {
            some(:added) => <small class="shift added">"new"</small>
            some(:renumbered(was)) => <small class="shift">"was {was}"</small>
            else => {}
          }
        </li>
      }
    </ol>
  </section>
}
