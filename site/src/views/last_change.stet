// What the latest change of options did to the manual.
import ../rules/comparison
import ../rules/draft { Draft }

pub view LastChange(before: Draft, now: Draft) {
  live change = comparison.compare(before, now)

  <section aria-label="What changed">
    <h2>"Changed from {before.build.code()}"</h2>
    <ul class="changes">
      for at, title in @change.added key at { <li class="more">"+ {title}"</li> }
      for at, title in @change.removed key at { <li class="less">"− {title}"</li> }
      <li>"{@change.renumbered.with_noun("step", "steps")} renumbered"</li>
      for (fastener, more) in @change.bag key fastener {
        <li class={if more > 0 { "more" } else { "less" }}>
          "{if more > 0 { "+" } else { "−" }} {more.abs()} {fastener.noun(more.abs())}"
        </li>
      }
    </ul>
  </section>
}
