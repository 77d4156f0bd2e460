// What the factory packs, beside what the steps use.
import fields
import extra/data_table { column }
import ../rules/callouts { Callouts }
import ../rules/draft { Draft }
import ../rules/fasteners { Fastener }

data Tally { letter: Text, fastener: Text, steps: Text, used: Int, packed: Int }
Tally is fields.Fields

fn tally(fastener: Fastener, draft: Draft, callouts: Callouts) -> Tally {
  var uses = List<Text>()
  for at, step in draft.steps {
    if step.fastens(fastener) > 0 { uses.push("{step.fastens(fastener)} in step {at + 1}") }
  }

  Tally {
    letter: callouts.letter(fastener),
    fastener: fastener.one,
    steps: uses.join(", "),
    used: draft.fastens(fastener),
    packed: fastener.packed(draft.build),
  }
}

pub view BagCheck(draft: Draft) {
  live callouts = Callouts(draft)
  live unpacked = Fastener.all.filter(it => it.packed(draft.build) == 0 and draft.fastens(it) > 0)
  live tallies = (@callouts.fasteners + @unpacked).map(it => tally(it, draft, @callouts))
  live columns = [
    column("letter", "Letter"),
    column("fastener", "Fastener"),
    column("steps", "Where", sortable: false),
    column("used", "Used", numeric: true),
    column("packed", "Packed", numeric: true),
  ]
  live table = data_table.table(@tallies, row => row.fastener, @columns)

  <p class="lead">
    "The factory packs the bag from the bench's parts. The steps have to use exactly that, with nothing short and nothing over."
  </p>
  <data_table.Table table={@table} label="Fasteners used and packed" cards={false}>
    view cell(row, field) {
      match field {
        "letter" => <span class="letter">{row.letter}</span>
        "steps" => for use in row.steps.split_text(", ") { <div class="muted">"{use} "</div> }
        "used" => <span
          class="badge"
          class.success={row.used == row.packed}
          class.danger={row.used != row.packed}
        >
          "{row.used}"
        </span>
        else => "{@table.cell_text(row, field)}"
      }
    }
  </data_table.Table>
}
