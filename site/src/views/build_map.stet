// A square for every build. The rows go by width, legs and drawers, and the columns by the rest.
import ../rules/audit { Outcome }
import ../rules/options { Build, Group }
import ../state/model

const columns = 36
const cell = 12
const block_gap = 4
const left = 104
const top = 30

// The squares are in blocks of four by four.
fn offset(index: Int) -> Int { index * cell + index / 4 * block_gap }

fn short_name(build: Build, group: Group) -> Str { build.choices[Int(group)].short }

pub view BuildMap(outcomes: List<Outcome>) {
  var pointed: Int? = none
  live chosen = outcomes.find_where(outcome => outcome.build == model.build)
  live most_steps = max(1, outcomes.map(outcome => outcome.steps).max() else 1)

  <svg
    viewBox="0 0 {left + offset(columns)} {top + offset(outcomes.size / columns)}"
    role="img"
    aria-label="A map of every build"
    on.pointerleave={@pointed = none}
  >
    for at, outcome in outcomes key at {
      (row, column) = (at / columns, at % columns)
      (x, y) = (left + offset(column), top + offset(row))
      if row == 0 and column % 12 == 0 {
        <text class="major" x={x} y="10">{outcome.build.choices[Int(Group.casters)].label}</text>
      }
      if row == 0 and column % 4 == 0 {
        <text x={x} y="24">{short_name(outcome.build, :power)}</text>
      }
      if column == 0 and row % 4 == 0 {
        <text class="major" y={y + 9}>{short_name(outcome.build, :legs)}</text>
        <text y={y + 22}>{short_name(outcome.build, :width)}</text>
      }
      if column == 0 {
        <text x={x - 5} y={y + 9} text-anchor="end">{short_name(outcome.build, :drawers)}</text>
      }
      // A square is a shortcut for the pointer. The keyboard reaches every build by the options.
      <rect
        role="presentation"
        class="build"
        class.failing={not outcome.is_finished}
        x={x}
        y={y}
        width={cell - 1}
        height={cell - 1}
        rx="2"
        fill-opacity={F64(outcome.steps) / F64(@most_steps)}
        on.pointerenter={@pointed = at}
        on.click={model.show(outcome.build)}
      />
    }
    if @chosen is some(at) {
      <rect
        class="chosen"
        x={left + offset(at % columns) - 1}
        y={top + offset(at / columns) - 1}
        width={cell + 1}
        height={cell + 1}
        rx="3"
      />
    }
    <text class="major" x={left - 5} y="24" text-anchor="end">"Drawers"</text>
  </svg>
  <p class="lead caption">
    if outcomes.get(@pointed else outcomes.size) is some(outcome) {
      <b>"{outcome.build.code()}, {outcome.steps.with_noun("step", "steps")}."</b>
      " {outcome.build.summary()}"
    } else {
      "Each square is a build. Click one to open it. A stronger green has more steps, and red can't be printed."
    }
  </p>
}
