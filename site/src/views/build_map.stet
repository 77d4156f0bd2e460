// A square for every build. The rows go by width, legs and drawers, and the columns by the rest.
import ../rules/options { Build, Group }
import ../state/model

const columns = 36
const cell = 12
const block_gap = 4
const left = 104
const top = 30

// The squares are in blocks of four by four.
fn offset(index: Int) -> Int { index * cell + index / 4 * block_gap }

fn short_name(build: Build, group: Group) -> Str { build.choices[Int(group)].short }

pub type Mark = finished | failing | same | differs

// `remark` follows the build's code in the caption, and `strength` runs from 0 to 1.
pub data Square { build: Build, mark: Mark, remark: Text, strength: F64 = 1.0 }

// `legend` says what the marks mean.
pub view BuildMap(squares: List<Square>, legend: Str) {
  var pointed: Int? = none
  live chosen = squares.find_where(square => square.build == model.build)

  <svg
    viewBox="0 0 {left + offset(columns)} {top + offset(squares.size / columns)}"
    role="img"
    aria-label="A map of every build"
    on.pointerleave={@pointed = none}
  >
    for at, square in squares key at {
      (row, column) = (at / columns, at % columns)
      (x, y) = (left + offset(column), top + offset(row))
      if row == 0 and column % 12 == 0 {
        <text class="major" x={x} y="10">{square.build.choices[Int(Group.casters)].label}</text>
      }
      if row == 0 and column % 4 == 0 {
        <text x={x} y="24">{short_name(square.build, :power)}</text>
      }
      if column == 0 and row % 4 == 0 {
        <text class="major" y={y + 9}>{short_name(square.build, :legs)}</text>
        <text y={y + 22}>{short_name(square.build, :width)}</text>
      }
      if column == 0 {
        <text x={x - 5} y={y + 9} text-anchor="end">{short_name(square.build, :drawers)}</text>
      }
      // A square is a shortcut for the pointer. The keyboard reaches every build by the options.
      <rect
        role="presentation"
        class="build {square.mark.name}"
        x={x}
        y={y}
        width={cell - 1}
        height={cell - 1}
        rx="2"
        fill-opacity={square.strength}
        on.pointerenter={@pointed = at}
        on.click={model.show(square.build)}
      />
    }
    if @chosen is some(at) {
      <rect
        class="chosen"
        x={left + offset(at % columns) - 1}
        y={top + offset(at / columns) - 1}
        width={cell + 1}
        height={cell + 1}
        rx="3"
      />
    }
    <text class="major" x={left - 5} y="24" text-anchor="end">"Drawers"</text>
  </svg>
  <p class="lead caption">
    if squares.get(@pointed else squares.size) is some(square) {
      <b>"{square.build.code()}, {square.remark}."</b>
      " {square.build.summary()}"
    } else {
      "Each square is a build. Click one to open it. {legend}"
    }
  </p>
}
