// Where editions are issued and looked back on.
import fields
import icons { Icon }
import extra/data_table { column }
import ../rules/options { Build }
import ../state/archive
import ../state/issuing
import ../state/model
import ./edition_changes { EditionChanges, WorkingChanges }

pub view Editions() {
  // The edition whose changes are shown, or none for the working passages.
  var shown: Int? = none

  if archive.is_unreadable {
    <p class="alert warning" role="alert">
      "The editions saved in this browser can't be read. They're left as they are, so none can be added."
    </p>
  }
  <form on.submit={issuing.issue()}>
    <input
      aria-label="Note for the next edition"
      placeholder="Note for the next edition"
      value={issuing.note}
      readonly={issuing.issue.running}
      on.input={issuing.write_note(value)}
    />
    <button aria-busy={issuing.issue.running}>"Issue edition"</button>
  </form>
  <EditionTable shown={edit @shown}/>
  if @shown is some(number) and number <= archive.current.issued.size {
    <EditionChanges number={number}/>
  } else {
    <WorkingChanges/>
  }
  if model.build is some(build) { <Revisions build={build}/> }
}

data Row { edition: Int, date: Text, note: Text, differ: Int }
Row is fields.Fields

view EditionTable(edit shown: Int?) {
  live rows = archive.current.issued.reversed().map(it => Row {
    edition: it.edition.number,
    date: "{it.edition.date}",
    note: it.edition.note,
    differ: it.revised.size,
  })

  live columns = [
    column("date", "Edition", sortable: false, width: 100),
    column("note", "Note", sortable: false),
    column("differ", "Reprints", width: 88, numeric: true),
  ]
  live table = data_table.table(@rows, row => "{row.edition}", @columns, is_paged: false)

  if @rows.is_empty() { return }
  <data_table.Table table={@table} label="Editions" class="issued" cards={false}>
    view cell(row, field) {
      match field {
        "date" => <div class="edition">
          <button class="link" aria-pressed={@shown == row.edition} on.click={@shown = row.edition}>
            "Edition {row.edition}"
          </button>
          <small class="muted">{row.date}</small>
        </div>
        "differ" => <button
          class="small"
          aria-label="Download the reprint list of edition {row.edition}"
          data-tip="Download the reprint list"
          on.click={issuing.download_reprint_list(row.edition)}
        >
          <Icon name={icons.download}/>"{row.differ}"
        </button>
        else => <span class="note">{row.note}</span>
      }
    }
  </data_table.Table>
  if @shown is not none {
    <button class="small" on.click={@shown = none}>"Show the working passages' changes"</button>
  }
}

view Revisions(build: Build) {
  <section aria-label="Revisions">
    <h2>"Revisions of {build.code()}"</h2>
    if model.revisions.is_empty() { <p class="lead">"None has been issued yet."</p> }
    <ul class="revisions">
      for revision in model.revisions.reversed() {
        <li>
          <a
            href="?model={build.code()}&revision={revision.number}"
            aria-current={if model.recalled?.revision == revision { "page" }}
          >
            "Revision {revision.number}"
          </a>
          " "<small class="muted">"{revision.date}, edition {revision.edition}"</small>
        </li>
      }
    </ul>
  </section>
}
