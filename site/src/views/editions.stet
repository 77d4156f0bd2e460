// Where editions are issued and looked back on.
import ../rules/options { Build }
import ../state/archive
import ../state/issuing
import ../state/model

pub view Editions() {
  if archive.is_unreadable {
    <p class="alert warning" role="alert">
      "The editions saved in this browser can't be read. They're left as they are, so none can be added."
    </p>
  }
  <form on.submit={issuing.issue()}>
    <input
      aria-label="Note for the next edition"
      placeholder="Note for the next edition"
      value={issuing.note}
      readonly={issuing.issue.running}
      on.input={issuing.write_note(value)}
    />
    <button disabled={issuing.issue.running}>"Issue edition"</button>
  </form>
  if model.build is some(build) { <Revisions build={build}/> }
}

view Revisions(build: Build) {
  <section aria-label="Revisions">
    <h2>"Revisions of {build.code()}"</h2>
    if model.revisions.is_empty() { <p class="lead">"None has been issued yet."</p> }
    <ul class="revisions">
      for revision in model.revisions.reversed() {
        <li>
          <a
            href="?model={build.code()}&revision={revision.number}"
            aria-current={if model.recalled?.revision == revision { "page" }}
          >
            "Revision {revision.number}"
          </a>
          " "<small class="muted">"{revision.date}, edition {revision.edition}"</small>
        </li>
      }
    </ul>
  </section>
}
